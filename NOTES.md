# Notes

## Open questions
None.

## Rules that must always hold
Who may see and do what:
- A visitor sees nothing. People get in only by invitation.
- The crew see the dishes, the dinners, who ate them, who is aboard, the advice, and the plan with its stores. They tick themselves aboard or ashore, and rate what they ate.
- Only a cook logs, corrects or deletes a dinner, uses "Was ashore", changes the menu or the plan, or ticks someone else aboard. Cooks also invite crew and put them on a shift. An admin can do all that, and gives out roles.
- Inviting someone never changes anyone who is already invited or in the crew.
- Someone else's address can only be corrected until they accept, by whoever may withdraw their invitation. That never changes who ate what, and leaves no earlier link working.
- Only you and the cooks can read your rating and its note, so cooks see who gave which score. Shipmates see averages, and never one of fewer than three ratings.

Dinners, ratings and names:
- Only people listed at a dinner can rate it, in their own name, and once.
- A rating is final. It's never changed or moved to another dish, it stays for as long as its dinner does, and its author stays listed there.
- A dinner has a known dish and at least one diner. Each diner is or was one of the crew, and is listed once.
- No dinner is logged for a day that hasn't come, and no dish is logged twice for one day.
- "Was ashore" takes nobody off a dinner but the chosen person, and changes no dinner outside the chosen days.
- No dish gets another's name, and nobody gets a current shipmate's. No new name is all invisible, or has a character that changes the text's direction.
- What's already saved still opens, with every name, dinner and rating as it was.

Advice:
- The gap before a repeat is counted from that person's own last serving, whether or not they rated it. A dinner that they didn't eat never counts toward their boredom.
- A dish is never suggested while it's too soon for someone aboard, and what someone ashore has eaten never holds it back.
- The ratings that came after a suffering dish's rest never show a convincing step of their own.
- A dish that would suffer without its next-day ratings also suffers with them.
- A dish is never called fine after a gap if its ratings up to that gap are half a point below those from some longer wait on, with three or more of each.

The plan:
- Filling never plans a dish that's too soon for someone expected, never makes another planned day too soon, and never replaces a dish, even one that another cook has just planned.
- A plan is never a dinner. Nobody can rate it, and it changes no tick, gap, rest, average or suggestion for tonight.
- Nothing is planned outside today and the next 27 days. A planned day that has passed is dropped, and never counts as eaten.
- A day has one planned dish at most, which wasn't retired when it was planned.
- Someone who has left the crew is never aboard, and is on no day's list.

## Other rules
Dinners and ratings:
- Days are Norway's, wherever the server or the phone is.
- A day can have several dishes, each logged as a dinner with its own diners. Only that list decides who ate it, and not the ticks.
- A rating may come with a note of up to 300 characters. A dish's screen has the five latest notes that its reader may see.
- There's no deadline for rating, but people are only reminded of the last two weeks' dinners.
- A rated dinner's day and its other diners can still be corrected, and the gaps follow. It may also be deleted, and its ratings go with it.
- "Was ashore" starts with nobody and no days chosen. Its days may include today, or be any time ago. It tells the cook how many dinners the person was taken off, or that they were at none. Those where they stay aren't counted, and each is named with its reason and a link.
- A run of days includes its first and last. It's refused whole, with the reason, if it's backwards, or has days that the plan or "Was ashore" doesn't allow.

Dishes and names:
- Logging a dinner by a new name adds that dish to the menu, unless the dinner is refused. A name that counts as a known dish's logs that dish and keeps its saved spelling, even if it's typed with a direction character.
- In a name, control characters count as invisible. A blank that takes up room, such as U+2800 or a Hangul filler, counts both as nothing and as a space.
- Older names that now count as the same, or that would be refused, can be saved unchanged. A dinner goes to the dish that's spelled most like what was typed, and of equals to one that isn't retired.
- A taken name is refused in an invitation or a change of name. But someone who is enabled after theirs was taken gets a number, as in "Ola 2", and so does a second "Admin". The numbered name loses any direction characters, and they can change it.
- Names are sorted without regard to capitals or accents, so Å goes with A.
- A dish is retired, and never deleted. It keeps its history, and is left out of the advice and of Fill. It can still be logged, which doesn't put it back on the menu. Where it's already planned it stays, marked as retired, and counts for warnings and stores.

The crew:
- Everyone shares one set of ticks, which stay until they're changed. A crew change brings one shift aboard and sends the other ashore, and relief crew stay where they are.
- An invitation is refused if its address is already invited, in any capitals, even if the name is the same, the link has expired or the invitee is disabled. The reason names whose address it is, and says that "Correct address" sends them a new link, and whether that takes enabling them or an admin.
- Correcting an address keeps everything else about the person, and frees the old address. It mails a link that lasts a new week, even if the address is the same or the invitation had expired. It's refused if the address is malformed or someone else's, or if the person has been withdrawn or is disabled.
- Someone has left if they're disabled, or their invitation is withdrawn. Their dinners and ratings still count, and are still theirs if they're enabled again.
- A form marks a leaver "(left)". "Was ashore" offers them all. So does a correction, once "Those who have left" is pressed, and listing one doesn't bring them back to the crew. Otherwise a leaver only has a box if they're already listed or ticked.
- If someone else changes an address or a day's dish while its form is open, the form shows that before it saves.

Advice:
- With nobody aboard, there's no advice.
- Suggestions come best liked first, as shown, and ties go by name. Fill breaks its ties in the same way.
- A dish that was found to suffer without its next-day ratings is too soon on the next day too, and its chart marks those ratings so.

The plan:
- Later days start with nobody expected. A list is set for a run of them. It replaces their lists, even another cook's, and keeps their dishes. When a day comes, the ticks take the place of its list.
- A shift's shortcut ticks that shift and unticks the other, and leaves relief crew as they are. A list holds people, so it doesn't follow a change of shift.
- A dish can be planned by hand though nobody is expected.
- A planned dish is too soon for someone expected who has a serving of it fewer days earlier than the rest that Tonight uses. The warning gives the date when the last of their rests ends.
- Fill counts each of its choices as a serving from then on, and counts no serving, or one over 14 days away, as 14 days. It tells the cook which days stayed empty because no dish qualified, and which because nobody is expected.
- The forms for lists, Fill and Stores start with a fortnight.
- Stores list dishes by name, with a portion for each person expected on each of their days. A dish that nobody is expected for is listed with 0.
- Tonight shows today's planned dish with any warning, and a cook's "Serve" opens the dinner form with it.
- While any dinner is logged for today, Plan shows that instead, and Stores doesn't name today as having no dish. Today's planned dish then counts for nothing, isn't on Tonight, and can't be set, cleared or filled. It comes back if no dinner is left on that day.
