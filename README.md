# Too Soon for Fish Soup

This is a web app for a ferry's cook and crew. The cook logs each dinner and who ate it, and the diners rate it. From those ratings, the app learns how long each dish needs to rest before people are glad to see it again. It suggests well-liked dishes for those who are aboard tonight, and says which dishes it's too soon for. The cook can also plan the next four weeks' dinners, and list the stores for them.

## Try it
You need Stet, and Node 22.15 or later. Run this in the project's folder:

    ADMIN_EMAIL=admin@example.com ADMIN_PASSWORD=fish-soup-on-mondays stet run --watch

1. Open http://127.0.0.1:8081, and sign in with that address and password. You're called Admin, and can do all that a cook can.
2. On **Tonight**, tick **Admin** under "Aboard tonight".
3. Press **Log a dinner**. Type `Fish soup` as the dish, set **Day** to 30 days ago, and press **Log dinner**. You're already ticked as a diner, since you're aboard.
4. The dinner's screen asks how it was. Choose **Seconds!**, which is a 5, and press **Send rating**.
5. Go back to **Tonight**, and repeat steps 3 and 4 for 20 days ago and for 10 days ago. A dish needs three ratings before it's suggested.
6. Go back to **Tonight**. Fish soup is under "They'd be glad to see", with 5.0 and "Someone aboard last had it 10 days ago."

The app saves all this in the folder data/. To start empty again, stop it and delete that folder. It also starts without the two settings, but nobody can sign in until there's an admin.

## Using it
**Invite the cooks and the crew** under People, since nobody can join by themselves. Each gets a link with which to choose a password. `stet run` prints those mails in place of sending them.

**Each day,** the crew tick themselves aboard on Tonight, or a cook brings a whole shift aboard. The cook presses **Serve** on a suggestion, or **Log a dinner** for any other dish, and ticks who ate it. Each diner is then asked to rate it from 1 to 5, on Tonight and under Rate.

**If someone was listed at dinners that they never ate,** a cook presses **Was ashore** on Dinners, and chooses the person and up to 28 days that have come. That takes them off those days' dinners, and the gaps, advice, warnings and reminders follow. They stay at a dinner that they've rated, or where nobody else is listed, and the cook is shown each of those. Their tick and the plan's lists don't change. To undo it, press **Correct** on each dinner and tick them again, under **Those who have left** if they're no longer in the crew.

**Plan** has today and the next 27 days. Everyone can read it, and cooks change it. Today's diners are those ticked aboard, and a cook ticks who is expected on later days. A person's *servings* are the dinners that they ate, and the planned days on which they're expected. A cook may plan a dish that's too soon after one, and the day then says for whom and until when.

**Fill** takes the plan's empty days in order, and gives each the well-liked dish whose nearest serving, before or after, is furthest away for those expected. That has to be at least the dish's rest, and at least 3 days. **Stores** adds up each dish's portions, and names the days on which someone is expected and no dish is planned.

**A dish's or a person's name** isn't made new by capitals, extra spaces, invisible characters or the choice of ', ’ or ‘. A new name is refused if nothing in it is visible, or if it has a character that changes the text's direction (U+202A to U+202E, U+2066 to U+2069). Names that are already saved stay as they are.

NOTES.md has the finer rules.

## How it learns
A dish is suggested if it has had its rest for everyone aboard, and it's *well liked*. That means that it has three or more ratings, and their average, rounded to a tenth as on the screen, is 3.5 or more. So 3.45 is enough, as from six 3s and five 4s. If the dish suffers from quick repeats, that average leaves out the ratings that came too soon.

To find the rest, each rating is paired with its *gap*, which is the days since that diner last ate that dish. A first serving counts as 42 days, and so does any longer gap. The app lines up all diners' ratings of a dish by gap, and looks for the places where they step up.

- A dish **suffers from quick repeats** if those score at least half a point lower, with three or more ratings on each side. The fewer the ratings, the larger the drop has to be, as the table shows. Its rest is halfway between the two sides, rounded up. Of several such steps the most convincing counts, and of equals the earliest.
- A dish can recover in stages. So the ratings whose gap is at least that rest are then searched by themselves, in the same way, until no step convinces. The last step sets the rest, and divides all the ratings into too soon and rested.
- Good leftovers can hide a drop. So if no step convinces among all the ratings, those with a gap of 1 day are left out, and the others are searched in the same way, stages included. If a step convinces then, the dish suffers, with that rest. Its too-soon average leaves out the next-day ratings too, as its screen says, though its chart still shows them.
- Otherwise it's **fine after** the shortest gap, of a week or less, at which it has held up. That takes three or more ratings at that gap or under, and three or more beyond it. And for every longer wait, the quick repeats have to be less than half a point below the ratings that came after at least that wait, if there are three of those.
- So a drop of half a point that's too weak to convince doesn't accuse a dish, but doesn't clear it at that gap either. It may still be fine after a longer one.
- For any other dish the app is **still learning**, and gives it a week.

| Quick repeats rated | Rested ratings | Smallest drop that convinces |
|-|-|-|
| 3 | 3 | 1⅔ points |
| 6 | 6 | 1 point |
| 12 | 12 | ¾ of a point |
| 24 or more | 24 or more | ½ a point |
| 3 | however many | over 1 point |

In general, with *a* and *b* ratings on the two sides, drop² × *ab* / (*a* + *b*) has to reach 3. The drop is first rounded down to a thousandth.

## Limits
These matter in the galley:
- Any dinner that's logged for today replaces today's planned dish for everyone, even if it's one person's omelette.
- Dishes can't be merged. If a dish has been logged under two names, each keeps its own dinners and its own rest.
- Look-alike letters from other alphabets count as different, so "Liv" with a Cyrillic і is a new name.
- Two leavers of one name look the same, as "Tor (left)", wherever a cook chooses between them.

These matter for accounts:
- **Disable** and **Withdraw invitation** don't ask first, and can't be fully undone. Enabling someone doesn't bring back their tick, their days in the plan or an invitee's link. Someone who is invited again after a withdrawal starts without their earlier dinners.
- Only the server's log says that a mail was refused. The cook is still told that it's on its way.
- Any admin can demote or disable another.
- Until an invitation is accepted, whoever may withdraw it can correct its address, and so could send its link to themselves.

The learning can be wrong:
- It can't tell boredom from a burnt pot, so each dish's screen charts the ratings behind its verdict.
- All diners' ratings are pooled, so a difference in taste can pass for boredom. That happens when the shift that likes a dish less is the one that gets its quick repeats.
- Each further search is another chance for noise to pass for a step, which makes a rest too long for about one simulated dish in 17.
- A later step has to convince without the earlier ratings, so more bad ratings can shorten a rest that relied on those. Three 4s after 1 day, three 4s after 3 and six 5s after 20 give 12 days. With six more 1s after 1 day, the rest is 2.
- The search without next-day ratings lets chance accuse a few more dishes. Leftovers that are eaten later than the next day can still hide a drop.

Scores are discreet, but not secret, and the rating form warns that a shipmate may work out yours:
- The chart, the rest and the rested average count different gaps apart, and everyone can see each diner's gap. So a swap between different gaps can show.
- An average takes three ratings, and not three people. They may all be yours, or include the shipmate's own.
- Anyone can watch an average change, or compare two. So a dinner's only rating can be worked out from the dish's average.

## What's proved
`stet prove --thorough` proves the rules below, which are all about the server. They show that an answer is right if there is one, and they trust the store to return what was saved. They also rely on the steps under "What's only tested".

**Every change** keeps these rules (src/state.stet). They don't vouch for data that another release saved. A person in them is an account, and nothing proves that an account stays with one person.
- Only someone listed at a dinner can rate it, in their own name, and once.
- A rating is never changed or moved to another dish, and its author stays listed. It goes only when its dinner is deleted.
- Only a cook or an admin changes the dinners, the dishes, the plan or someone else's tick.
- A dinner's dish is a saved one, its diners are or were crew, and it isn't dated after today.
- A dish is only planned for today or the next 27 days, and while it isn't retired. People are only put down as expected for the next 27.
- Someone who is marked as having left is expected on none of those days.
- Nobody gets a name that counts as the same as a current shipmate's.

**Tonight's advice** is proved from the saved data to the server's reply.
- Each rating is paired with its own author's gap. That runs from their last serving, rated or not, and dinners that they didn't eat never change it (src/track_record.stet, src/gaps.stet, src/servings.stet).
- A dish suffers, is fine or is still being learned exactly as "How it learns" says. The days shown for it are found that way too, apart from the choice between equally convincing steps (src/learning.stet, src/evidence.stet).
- A suffering dish's ratings average at least half a point lower before its rest than after, not counting next-day ratings if it was found without them. Those after its rest show no convincing step of their own.
- A dish that would suffer without its next-day ratings also suffers with them.
- A whole point's drop, with six ratings on each side, always marks a dish as suffering. A dish that always gets the same score is never marked so.
- A dish's average is that of its ratings, or its rested ones if it suffers, to the nearest tenth (src/track_record.stet).
- If anyone is aboard, every dish that isn't retired is judged. It's suggested exactly when it has three or more ratings, that average is at least 3.45 before rounding, and nobody aboard has eaten it within its rest. It's named as too soon exactly when it suffers and someone aboard has eaten it within its rest (src/tonight.stet, src/advice.stet).

**The plan** keeps these rules (src/plan.stet, src/filling.stet, src/schedule.stet).
- Planning a dish, choosing who is expected and Fill change no dinner, rating, dish or tick, so they never change tonight's advice.
- Fill never replaces or clears a dish from today on. Afterwards no day is too soon for anyone, unless it already was.
- Each day that it fills is at least the dish's rest, and at least 3 days, from every other serving of that dish for everyone expected.
- A day's warning names exactly those for whom its dish is too soon, on Plan and on Tonight.

**"Was ashore"** keeps these rules (src/ashore.stet).
- It only takes the chosen person off dinners, and only on the chosen days. It changes no dinner's day or dish, no rating, dish or tick, and nothing in the plan.
- On those days, the person stays at just the dinners that they've rated or that have nobody else. The reply lists exactly those, and counts the ones that they were taken off.
- It's only accepted for 1 to 28 days that have come, and its check on the days passes every such run.

**Ticks, ratings and addresses** keep these rules.
- A tick changes just that person, and is always accepted from them or a cook, unless they've left. A crew change brings one shift aboard and sends the other ashore, apart from leavers, and moves nobody else (src/crew.stet).
- A listed diner who hasn't rated passes the check on who may rate, and an accepted rating is saved as it was given (src/access.stet, src/ratings.stet).
- A saved rating is only read in two ways. Its author, a cook or an admin can read all of it. Its score alone is read to average a dinner, and to learn about a dish (src/access.stet, src/main.stet).
- An invitation changes no dinner, rating or plan, and nobody else's name, shift or tick, and only gives a role to someone new (src/people.stet). That the person is new is checked on every call.
- Someone else's address is only changed while they're invited and not disabled, and only by a higher role or an admin. That changes no name, shift, tick, dinner or rating (src/main.stet, src/people.stet, src/access.stet).

## What's checked as it runs
The store refuses a second dish of one name, and a dish's second dinner of one day. Every change is checked for a new name that shows nothing or changes the text's direction. Types refuse a score outside 1 to 5, a list of diners that's empty or has someone twice, and an average of fewer than three ratings.

## What's only tested
Nothing in this list is proved.
- **The screens.** All that the page shows or does is only tested, including listing a leaver again.
- **Getting an answer.** Unless a rule above says so, it's only tested that the server answers and accepts an allowed change. The same goes for races, lost replies and crashes.
- **Today's date.** Working out which day it is in Norway is only tested.
- **Names.** It's only tested which names count as the same, which are refused, and which dish a name means.
- **The rest that's used.** It's only tested that the advice and the plan wait for the number of days that was learned, or a week for a dish that's still being learned (share/rest.stet).
- **The advice.** It's only tested that a dish's dinners are fetched once each, newest first, and that the earliest of equally convincing steps counts. So are the order of suggestions, and for whom and how long a dish is too soon.
- **Dishes and Dinners.** Those screens use the same code as Tonight, but their replies are only tested. That includes the chart, and each dinner's average and gaps.
- **The plan.** Its proofs rely on who is expected on a day, and on whether the day's dish still counts, which are only tested. So are which dish Fill takes, that it fills every day that it can, a warning's date, and the stores.
- **"Was ashore".** The reason, day and dish that it gives for each dinner where the person stays are only tested.
- **Accounts and mail.** Signing in, passwords and invitations' links are only tested. So is that disabling someone, or withdrawing their invitation, marks them as having left.
- **Addresses.** It's only tested that an address that's already invited is refused, with nothing mailed and its link still working. The same goes for a correction keeping the person's role, mailing a new link and ending the earlier ones.
- **Privacy.** Two scenes test that a shipmate's replies stay the same when others change their notes, or swap scores at one dinner after the same gap. One has a chart and a learned rest, and also changes the only two scores of a dish that the shipmate didn't eat (src/privacy.tests). Nothing more is promised.

`stet test --thorough --scripts` runs the tests, and two of its scripts need Python 3. Most are scenes, which run the real page against the real server. src/voyage.tests plays made-up voyages on the server and in a plain model, and compares their dinners, advice, plans and stores. The scripts try the built server on ten years of dinners, and on an older store whose names look alike.

## The code
src/ is the server, site/ is the page, and share/ is what both use. Start at src/state.stet, which has the data and its rules. Then read access.stet, gaps.stet, learning.stet and advice.stet, and for the plan, schedule.stet and filling.stet. evidence.stet defines what learning is proved to do, and src/proofs/ has the steps. share/spelling.stet says when two names count as the same.

The page uses Stet's look, data tables, combobox, dialogs, menus, toasts, tooltips and icons. Diners and those expected are checkboxes and not a MultiSelect, so that the cook sees who is left out too. A planned dish is picked with a plain select and not the combobox, since it has to be on the menu, and a phone has its own picker. So is the person who was ashore. A run of days is two date fields and not the range slider, whose 28 steps are hard to hit on a phone. The plan's days are a list and not a data table, since they're never sorted or searched. The chart is plain SVG, since Stet has no part for charts.

## Putting it online
Stet's pages are experimental, and `stet doc KNOWN.pages` lists their known bugs.

For a hosting service, run `stet release --verify --target x86_64-linux-gnu` and then `stet deploy docker`, which adds a Dockerfile and out/backup. Ship everything in out/, and give it these settings. `stet doc DEPLOY BACKUPS` has the rest.
- HOST=0.0.0.0 serves other machines, and PORT is 8080 by default. HOSTS lists the names that people call it by, separated by commas, such as notes.example.com or a router's nas.lan or nas.fritz.box. The server refuses any other, apart from an address or a local name such as localhost.
- STET_BEHIND_PROXY=https says that a proxy in front of it handles TLS. With no proxy, as on a local network, set it to `none`. Passwords and cookies then travel unencrypted.
- DATA is the folder that it saves in, which has to be on a disk that lasts. After the first start, set DATA_THERE=1, so that it won't start empty if that disk is missing. Back it up with `out/backup --from FOLDER --to NEW_FOLDER`, and never with cp.
- ADMIN_EMAIL and ADMIN_PASSWORD add an admin. Use an address that's yours, since its mail can reset the password. If no admin can sign in, a new address adds another.
- SMTP is the mail relay's HOST:PORT, and SMTP_LOGIN is user:password@HOST if it needs a login. MAIL_FROM is the sender's address, and SITE_URL is where a mail's links lead.
