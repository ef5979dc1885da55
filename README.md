# Too Soon for Fish Soup

A ferry crew's dinner ratings, which teach the cook how long each dish needs to rest. The cook logs each dinner and who ate it, and the diners rate it. For those ticked as aboard tonight, the app suggests well-liked dishes, and names the ones that it's too soon for, for whom, and until when.

    ADMIN_EMAIL=you@example.com ADMIN_PASSWORD=… stet run --watch

Open http://127.0.0.1:8081, sign in, and invite cooks and crew under People. `stet run` prints their invitations in place of mailing them. It starts without the two settings too, but nobody can sign in until there's an admin. Any admin can demote or disable another. Running and testing need Node 22.15 or later, and one test script needs Python 3.

## How it learns
Each rating is paired with its *gap*: the days since that diner last ate that dish. A first serving counts as 42 days, and so does any longer gap. The app lines up a dish's ratings by gap, and looks for the place where they step up.

- A dish **suffers from quick repeats** if those score at least half a point lower, with three or more ratings on each side. The fewer the ratings, the larger the drop has to be, as the table shows. Its rest is halfway between the two sides, rounded up. Of several such steps the most convincing counts, and of equals the earliest.
- Otherwise it's **fine after** the shortest gap, of a week or less, at which it has held up. That takes three or more ratings at that gap or under, which average less than half a point below those that came after any longer wait. A wait counts if three or more ratings came after it, and there has to be one.
- So a drop of half a point that's too weak to convince doesn't accuse a dish, but doesn't clear it at that gap either. It may still be fine after a longer one.
- For any other dish the app is **still learning**, and gives it a week.

| Quick repeats rated | Rested ratings | Smallest drop that convinces |
|-|-|-|
| 3 | 3 | 1⅔ points |
| 6 | 6 | 1 point |
| 12 | 12 | ¾ of a point |
| 24 or more | 24 or more | ½ a point |
| 3 | however many | over 1 point |

In general, with *a* and *b* ratings on the two sides, drop² × *ab* / (*a* + *b*) has to reach 3. The drop is first rounded down to a thousandth.

A dish is suggested if it has had its rest for everyone aboard, and its average, rounded to a tenth as on the screen, is 3.5 or more. So 3.45 is enough, as from six 3s and five 4s. If the dish suffers, that average leaves out the ratings that came too soon. The app can't tell boredom from a burnt pot, so each dish's screen charts the ratings behind its verdict.

## What's proved
`stet prove --thorough` shows that, whichever mutation is called:
- Only someone listed at a dinner can rate it, in their own name, and once.
- A rating is never changed, moved to another dish or left without its diner. It goes only when its dinner is deleted.
- Only a cook or an admin changes the dinners, the dishes or someone else's tick.
- A dinner's dish and diners are known, and it isn't dated after today. Working out today in Norway is only tested.

It also proves these of the functions that decide. Fetching their rows, and saving or showing their answers, is only tested.
- A gap runs from that person's own last serving, and dinners that they didn't eat never change it (src/gaps.stet).
- Given a dish's rest and average, it's suggested exactly when it's well liked and rested for everyone aboard. It's named as too soon exactly when it suffers from repeats and isn't rested (src/advice.stet).
- A listed diner who hasn't rated may do so, and a whole rating opens only for its author, a cook or an admin (src/access.stet).

## What's only tested
`stet test --thorough --scripts` covers learning a dish's rest, the averages, the screens, accounts, races, lost replies, crashes, and ten years of dinners on the built server. It also tests that a shipmate gets the same replies when two others swap scores and change their notes.

Scores are discreet, but not secret. Someone who watches an average change, or compares two, may work out a shipmate's.

## The code
src/ is the server. Start at state.stet, which has the data and its rules, and then read access, gaps, learning and advice.stet. site/ is the page, and share/ is what both use.

The page uses Stet's look, data tables, combobox, dialogs, menus, toasts, tooltips and icons. Diners are checkboxes and not a MultiSelect, so that the cook sees who is left out too. The chart is plain SVG, since Stet has no part for charts.

## Putting it online
Stet's pages are experimental, and `stet doc KNOWN.pages` lists their known bugs.

For a hosting service, run `stet release --verify --target x86_64-linux-gnu` and then `stet deploy docker`, which adds a Dockerfile and out/backup. Ship everything in out/, and give it these settings. `stet doc DEPLOY BACKUPS` has the rest.
- HOST=0.0.0.0 serves other machines, and PORT is 8080 by default. HOSTS lists the names that people call it by, separated by commas, such as notes.example.com or a router's nas.lan or nas.fritz.box. The server refuses any other, apart from an address or a local name such as localhost.
- STET_BEHIND_PROXY=https says that a proxy in front of it handles TLS. With no proxy, as on a local network, set it to `none`. Passwords and cookies then travel unencrypted.
- DATA is the folder that it saves in, which has to be on a disk that lasts. After the first start, set DATA_THERE=1, so that it won't start empty if that disk is missing. Back it up with `out/backup --from FOLDER --to NEW_FOLDER`, and never with cp.
- ADMIN_EMAIL and ADMIN_PASSWORD add an admin. Use an address that's yours, since its mail can reset the password. If no admin can sign in, a new address adds another.
- SMTP is the mail relay's HOST:PORT, and SMTP_LOGIN is user:password@HOST if it needs a login. MAIL_FROM is the sender's address, and SITE_URL is where a mail's links lead.
