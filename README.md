# Too Soon for Fish Soup

A ferry crew's dinner ratings, which teach the cook how long each dish needs to rest. The cook logs each dinner and who ate it, and the diners rate it. For those ticked as aboard tonight, the app suggests well-liked dishes, and names the ones that it's too soon for, for whom, and until when. The cook can also plan the next four weeks' dinners, and list the stores for them.

    ADMIN_EMAIL=you@example.com ADMIN_PASSWORD=… stet run --watch

Open http://127.0.0.1:8081, sign in, and invite cooks and crew under People. `stet run` prints their invitations in place of mailing them. It starts without the two settings too, but nobody can sign in until there's an admin. Any admin can demote or disable another. Until an invitation is accepted, whoever may withdraw it can correct its address, and so could send its link to themselves. Running and testing need Node 22.15 or later, and two test scripts need Python 3.

## How it learns
Each rating is paired with its *gap*: the days since that diner last ate that dish. A first serving counts as 42 days, and so does any longer gap. The app lines up a dish's ratings by gap, and looks for the places where they step up. All diners' ratings are pooled, so a difference in taste can pass for boredom, as when the shift that likes a dish less is the one that gets its quick repeats.

- A dish **suffers from quick repeats** if those score at least half a point lower, with three or more ratings on each side. The fewer the ratings, the larger the drop has to be, as the table shows. Its rest is halfway between the two sides, rounded up. Of several such steps the most convincing counts, and of equals the earliest.
- A dish can recover in stages. So the ratings whose gap is at least that rest are then searched by themselves, in the same way, until no step convinces. The last step sets the rest, and divides all the ratings into too soon and rested. Each search is another chance for noise to pass for a step, which makes a rest too long for about one simulated dish in 17. And a later step has to convince without the earlier ratings, so more bad ratings can still shorten a rest that relied on those.
- Good leftovers can hide a drop. So if no step convinces among all the ratings, those with a gap of 1 day are left out, and the others are searched in the same way, stages included. If a step convinces then, the dish suffers, with that rest. Its too-soon average leaves out the next-day ratings too, as its screen says, though its chart still shows them. The second try lets chance accuse a few more dishes, and leftovers that are eaten later than the next day can still hide a drop.
- Otherwise it's **fine after** the shortest gap, of a week or less, at which it has held up. That takes three or more ratings at that gap or under, and three or more beyond it. And for every longer wait, the quick repeats have to be less than half a point below the ratings that came after at least that wait, if there are three of those.
- So a drop of half a point that's too weak to convince doesn't accuse a dish, but doesn't clear it at that gap either. It may still be fine after a longer one.
- For any other dish the app is **still learning**, and gives it a week.

| Quick repeats rated | Rested ratings | Smallest drop that convinces |
|-|-|-|
| 3 | 3 | 1⅔ points |
| 6 | 6 | 1 point |
| 12 | 12 | ¾ of a point |
| 24 or more | 24 or more | ½ a point |
| 3 | however many | over 1 point |

In general, with *a* and *b* ratings on the two sides, drop² × *ab* / (*a* + *b*) has to reach 3. The drop is first rounded down to a thousandth.

A dish is suggested if it has had its rest for everyone aboard, and its average, rounded to a tenth as on the screen, is 3.5 or more. So 3.45 is enough, as from six 3s and five 4s. If the dish suffers, that average leaves out the ratings that came too soon. The app can't tell boredom from a burnt pot, so each dish's screen charts the ratings behind its verdict.

## Someone who was ashore
If someone was listed at dinners that they never ate, a cook presses **Was ashore** on Dinners, and chooses the person and up to 28 days that have come. That takes them off those days' dinners, and the gaps, advice, warnings and reminders follow. They stay at a dinner that they've rated, or where nobody else is listed, and the cook is shown each of those. Their tick and the plan's lists don't change. To undo it, **Correct** each dinner and tick them again, under **Those who have left** if they're no longer in the crew.

## Planning
Plan has today and the next 27 days. Everyone can read it, and cooks change it. Today's diners are those ticked aboard, and a cook ticks who is expected on later days.

A person's *servings* are the dinners that they ate, and the planned days on which they're expected. A cook may plan a dish that's too soon after one, and the day then says for whom and until when. **Fill** takes the empty days in order, and gives each the well-liked dish whose nearest serving, before or after, is furthest away for those expected. That has to be at least the dish's rest, and at least 3 days. **Stores** adds up each dish's portions, and names the days on which someone is expected and no dish is planned. Once a dinner is logged for today, it takes the place of today's planned dish. NOTES.md has the details.

## Names
Capitals, extra spaces, invisible characters and the choice of ', ’ or ‘ don't make a dish's or a person's name new. A new name is refused if nothing in it is visible, or if it has a character that changes the text's direction (U+202A to U+202E, U+2066 to U+2069). Look-alike letters from other alphabets still count as different, so "Liv" with a Cyrillic і is a new name. Names that are already saved stay as they are.

## What's proved
`stet prove --thorough` proves the rules below. All of them are about the server, so what the screens show is only tested. The proofs trust the store to return what was saved. They show that an answer is right if there is one. That the server does answer, and accepts an allowed change, is only tested unless a rule says otherwise.

**Every change** keeps these rules (src/state.stet). They don't vouch for data that another release saved.
- Only someone listed at a dinner can rate it, in their own name, and once.
- A rating is never changed or moved to another dish, and its author stays listed. It goes only when its dinner is deleted.
- Only a cook or an admin changes the dinners, the dishes, the plan or someone else's tick.
- A dinner's dish is a saved one, its diners are or were crew, and it isn't dated after today. Working out today in Norway is only tested.
- A dish is only planned for today or the next 27 days, and while it isn't retired. People are only put down as expected for the next 27.
- Someone who is marked as having left is expected on none of those days. That disabling them, or withdrawing their invitation, marks them so is only tested.
- Nobody gets the name of a current shipmate. Telling which names look the same is only tested.

A person in these rules is an account, and nothing proves that an account stays with one person.

**Tonight's advice** is proved from the saved data to the server's reply. The Dishes screens use the same code, but their replies are only tested.
- Each rating is paired with its own author's gap. That runs from their last serving, rated or not, and dinners that they didn't eat never change it (src/track_record.stet, src/gaps.stet, src/servings.stet). That a dish's dinners are fetched once each, newest first, is only tested.
- A dish suffers, is fine or is still being learned exactly as "How it learns" says, and the days shown for it are found that way too (src/learning.stet, src/evidence.stet). Choosing between equally convincing steps is only tested.
- A suffering dish's ratings average at least half a point lower before its rest than after, not counting next-day ratings if it was found without them. Those after its rest show no convincing step of their own.
- A dish that would suffer without its next-day ratings also suffers with them.
- A whole point's drop, with six ratings on each side, always marks a dish as suffering. A dish that always gets the same score is never marked so.
- A dish's average is that of its ratings, or its rested ones if it suffers, to the nearest tenth (src/track_record.stet).
- If anyone is aboard, every dish that isn't retired is judged. It's suggested exactly when it has three or more ratings, that average is at least 3.45 before rounding, and nobody aboard has eaten it within its rest. It's named as too soon exactly when it suffers and someone aboard has eaten it within its rest (src/tonight.stet, src/advice.stet).

One step is only tested, for both the advice and the plan: that the rest which they wait for is the number of days that was learned, or a week for a dish that's still being learned (share/rest.stet).

**The plan** (src/plan.stet, src/filling.stet, src/schedule.stet):
- Planning a dish, choosing who is expected and Fill change no dinner, rating, dish or tick, so they never change tonight's advice.
- Fill never replaces or clears a dish from today on. Afterwards no day is too soon for anyone, unless it already was.
- Each day that it fills is at least the dish's rest, and at least 3 days, from every other serving of that dish for everyone expected.
- A day's warning names exactly those for whom its dish is too soon, on Plan and on Tonight.

Working out who is expected on a day, and whether its planned dish still counts, is only tested, and those rules rely on it. Also only tested are which dish Fill takes, that it fills every day that it can, a warning's date, and the stores.

**"Was ashore"** (src/ashore.stet):
- It only takes the chosen person off dinners, and only on the chosen days. It changes no dinner's day or dish, no rating, dish or tick, and nothing in the plan.
- On those days, the person stays at just the dinners that they've rated or that have nobody else. The reply names exactly those, and counts the ones that they were taken off. The reason, day and dish that it gives for each are only tested.
- It's only accepted for 1 to 28 days that have come, and its check on the days passes every such run.

**Ticks, ratings and addresses:**
- A tick changes just that person, and is always accepted from them or a cook, unless they've left. A crew change brings one shift aboard and sends the other ashore, apart from leavers, and moves nobody else (src/crew.stet).
- A listed diner who hasn't rated passes the check on who may rate, and an accepted rating is saved as it was given (src/access.stet, src/ratings.stet).
- A saved rating is only read in two ways. Its author, a cook or an admin can read all of it. Its score alone is read to average a dinner, and to learn about a dish (src/access.stet, src/main.stet). What a shipmate can tell from those is only tested, as described below.
- An invitation changes no dinner, rating or plan, and nobody else's name, shift or tick, and only gives a role to someone new (src/people.stet). That the person is new is checked on every call. Refusing an address that's already invited, mailing nothing then and leaving its link working are only tested.
- Someone else's address is only changed while they're invited and not disabled, and only by a higher role or an admin. That changes no name, shift, tick, dinner or rating (src/main.stet, src/people.stet, src/access.stet). That it keeps their role, mails a new link and ends the earlier ones is only tested.

## What's checked as it runs
The store refuses a second dish of one name, and a dish's second dinner of one day. Every change is checked for a new name that shows nothing or changes the text's direction. Types refuse a score outside 1 to 5, a list of diners that's empty or has someone twice, and an average of fewer than three ratings.

## What's only tested
`stet test --thorough --scripts` plays made-up voyages on the server and in a plain model (src/voyage.tests). Besides the advice, that covers the chart, each dinner's average and gaps, and for whom and how long a dish is too soon. The cook changes the plan at every step, so it covers the lists, the warnings, filling and the stores too. Now and then the cook also takes someone off a run of days. Other tests cover the order of suggestions, which names count as the same and which are refused, the screens, listing a leaver again, accounts and invitations, races, lost replies and crashes. The built server is tried on ten years of dinners, and on an older store whose names look alike.

## What a shipmate can tell
Scores are discreet, but not secret. Two scenes test that a shipmate's replies stay the same when others change their notes, or swap scores at one dinner **after the same gap**. One has a chart and a learned rest, and also changes the only two scores of a dish that the shipmate didn't eat (src/privacy.tests).

Nothing more is promised, and the rating form warns that a shipmate may work out your score:
- The chart, the rest and the rested average count different gaps apart, and everyone can see each diner's gap. So a swap between different gaps can show.
- An average takes three ratings, and not three people. They may all be yours, or include the shipmate's own.
- Anyone can watch an average change, or compare two. So a dinner's only rating can be worked out from the dish's average.

## The code
src/ is the server. Start at state.stet, which has the data and its rules, and then read access, gaps, learning and advice.stet, and for the plan, schedule and filling.stet. evidence.stet defines what learning is proved to do, and src/proofs/ has the steps. site/ is the page, and share/ is what both use.

The page uses Stet's look, data tables, combobox, dialogs, menus, toasts, tooltips and icons. Diners and those expected are checkboxes and not a MultiSelect, so that the cook sees who is left out too. A planned dish is picked with a plain select and not the combobox, since it has to be on the menu, and a phone has its own picker. So is the person who was ashore. A run of days is two date fields and not the range slider, whose 28 steps are hard to hit on a phone. The plan's days are a list and not a data table, since they're never sorted or searched. The chart is plain SVG, since Stet has no part for charts.

## Putting it online
Stet's pages are experimental, and `stet doc KNOWN.pages` lists their known bugs.

For a hosting service, run `stet release --verify --target x86_64-linux-gnu` and then `stet deploy docker`, which adds a Dockerfile and out/backup. Ship everything in out/, and give it these settings. `stet doc DEPLOY BACKUPS` has the rest.
- HOST=0.0.0.0 serves other machines, and PORT is 8080 by default. HOSTS lists the names that people call it by, separated by commas, such as notes.example.com or a router's nas.lan or nas.fritz.box. The server refuses any other, apart from an address or a local name such as localhost.
- STET_BEHIND_PROXY=https says that a proxy in front of it handles TLS. With no proxy, as on a local network, set it to `none`. Passwords and cookies then travel unencrypted.
- DATA is the folder that it saves in, which has to be on a disk that lasts. After the first start, set DATA_THERE=1, so that it won't start empty if that disk is missing. Back it up with `out/backup --from FOLDER --to NEW_FOLDER`, and never with cp.
- ADMIN_EMAIL and ADMIN_PASSWORD add an admin. Use an address that's yours, since its mail can reset the password. If no admin can sign in, a new address adds another.
- SMTP is the mail relay's HOST:PORT, and SMTP_LOGIN is user:password@HOST if it needs a login. MAIL_FROM is the sender's address, and SITE_URL is where a mail's links lead.
