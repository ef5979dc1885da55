# Notes

## Open questions
- **May more bad ratings still shorten a rest, where the later step doesn't convince by itself?** They can, since earlier ratings take no part in a later search. Three 4s after 1 day, three 4s after 3 and six 5s after 20 give 12 days. Add six 1s after 1 day, and it gets 2, as the three 4s that are left are too few to convince.

## Rules that must always hold
Who may see and do what:
- A visitor sees nothing. People get in only by invitation.
- The crew see the dishes, the dinners, who ate them, who is aboard, and the advice. They tick themselves aboard or ashore, and rate what they ate.
- Only a cook logs, corrects or deletes a dinner, changes the menu, or ticks someone else aboard. Cooks also invite crew and put them on a shift.
- An admin can do all that a cook can, and gives out roles.
- Whoever may withdraw an invitation may correct its address. That never changes who ate what, and leaves no earlier link working.
- Nobody can change the address of someone else who has accepted their invitation.
- Only you and the cooks can read your rating and its note, so cooks see who gave which score. Shipmates see averages, and never one of fewer than three ratings.

Dinners and ratings:
- Only people listed at a dinner can rate it, and only in their own name.
- A rating is final. Nobody rates a dinner twice, and nobody changes a rating.
- A rating stays for as long as its dinner does, and its author stays listed there.
- A rating is never moved to another dish.
- A dinner has a known dish and at least one diner. Each diner is one of the crew, and is listed once.
- No dinner is logged for a day that hasn't come, and no dish is logged twice for one day.
- No two dishes have the same name, and nobody gets a current shipmate's.

Advice:
- The gap before a repeat is counted from that person's own last serving, whether or not they rated it.
- A dinner that you didn't eat never counts toward your boredom.
- A dish is never suggested while it's too soon for someone aboard.
- The ratings that came after a suffering dish's rest never show a convincing step of their own.
- A dish is never called fine after a gap if its ratings up to that gap are half a point below those from some longer wait on, with three or more of each.
- What someone ashore has eaten never holds a dish back.

## Other rules
- Days are Norway's, wherever the server or the phone is.
- Scores run from 1 to 5, and may come with a note of up to 300 characters.
- There's no deadline for rating, but people are only reminded of the last two weeks' dinners.
- A day can have several dishes, each logged as a dinner with its own diners.
- A new dinner starts with those aboard ticked. Only its own list decides who ate it, and who may rate it. Someone who has left is only offered if they're already listed or ticked, and is marked "(left)".
- Logging a dish by a new name adds it to the menu. Capitals, extra spaces and invisible characters don't make a name new, whether it's a dish's or a person's.
- A dish is retired, and never deleted. It keeps its history, and is left out of the advice. It can still be logged, which doesn't put it back on the menu.
- A rated dinner's day can still be corrected, and so can its other diners. The gaps follow.
- A rated dinner may be deleted, and its ratings go with it.
- All diners' ratings of a dish are pooled. Nobody is compared with just their own scores.
- A first serving counts as fully rested.
- A drop that's too weak to convince still stops a dish from being called fine after that gap.
- An average takes three ratings, and not three people.
- Everyone shares one set of ticks, which stay until they're changed. With nobody aboard, there's no advice.
- A crew change brings one shift aboard and sends the other ashore. Relief crew stay where they are.
- Suggestions come best liked first, and ties go by name. Names are sorted without regard to capitals or accents, so Å goes with A.
- An invitation or a change of name is refused if a current shipmate has that name. Someone who is enabled after theirs was taken gets a number, as in "Ola 2", and so does a second "Admin". They can change it.
- Correcting an address keeps the person's name, role, shift, tick and dinners. It mails a link that lasts a new week, even if the address is the same or the invitation had expired, and frees the old address.
- A correction is refused if the address is malformed or someone else's, or if the person has accepted, been withdrawn or is disabled. If someone else has corrected it since the form was opened, the form shows that before it saves.
- Someone who is disabled, or whose invitation is withdrawn, can't be ticked aboard. Their dinners and ratings still count. Enabling them brings back their history, but inviting them after a withdrawal starts a new one.
