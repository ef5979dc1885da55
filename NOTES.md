# Notes

## Open questions
None.

## Rules that must always hold
Who may see and do what:
- A visitor sees nothing. People get in only by invitation.
- The crew see the dishes, the dinners, who ate them, who is aboard, the advice, and the plan with its stores. They tick themselves aboard or ashore, and rate what they ate.
- Only a cook logs, corrects or deletes a dinner, uses "Was ashore", changes the menu or the plan, or ticks someone else aboard. Cooks also invite crew and put them on a shift.
- An admin can do all that a cook can, and gives out roles.
- Inviting someone never changes anyone who is already invited or in the crew.
- Whoever may withdraw an invitation may correct its address. That never changes who ate what, and leaves no earlier link working.
- Nobody can change the address of someone else who has accepted their invitation.
- Only you and the cooks can read your rating and its note, so cooks see who gave which score. Shipmates see averages, and never one of fewer than three ratings.

Dinners and ratings:
- Only people listed at a dinner can rate it, and only in their own name.
- A rating is final. Nobody rates a dinner twice, and nobody changes a rating.
- A rating stays for as long as its dinner does, and its author stays listed there.
- A rating is never moved to another dish.
- A dinner has a known dish and at least one diner. Each diner is one of the crew, and is listed once.
- No dinner is logged for a day that hasn't come, and no dish is logged twice for one day.
- "Was ashore" takes nobody off a dinner but the chosen person, and changes no dinner outside the chosen days.
- No dish gets another's name, and nobody gets a current shipmate's.
- No new name is all invisible, or has a character that changes the text's direction.
- What's already saved still opens, with every name, dinner and rating as it was.

Advice:
- The gap before a repeat is counted from that person's own last serving, whether or not they rated it.
- A dinner that you didn't eat never counts toward your boredom.
- A dish is never suggested while it's too soon for someone aboard.
- The ratings that came after a suffering dish's rest never show a convincing step of their own.
- A dish that would suffer without its next-day ratings also suffers with them.
- A dish is never called fine after a gap if its ratings up to that gap are half a point below those from some longer wait on, with three or more of each.
- What someone ashore has eaten never holds a dish back.

The plan:
- Filling never plans a dish that's too soon for someone expected, never makes another planned day too soon, and never replaces a dish, even one that another cook has just planned.
- A plan is never a dinner. Nobody can rate it, and it changes no tick, gap, rest, average or suggestion for tonight.
- Nothing is planned outside today and the next 27 days. A planned day that has passed is dropped, and never counts as eaten.
- A day has one planned dish at most, which wasn't retired when it was planned.
- Someone who has left the crew is on no day's list.

## Other rules
- Days are Norway's, wherever the server or the phone is.
- Scores run from 1 to 5, and may come with a note of up to 300 characters.
- There's no deadline for rating, but people are only reminded of the last two weeks' dinners.
- A day can have several dishes, each logged as a dinner with its own diners.
- A new dinner starts with those aboard ticked. Only its own list decides who ate it, and who may rate it. Its form only offers someone who has left if they're already ticked.
- A correction can list anyone who has left, whether disabled or withdrawn, which doesn't bring them back to the crew. Those who aren't listed or ticked only show after "Those who have left" is pressed. On both forms a leaver is marked "(left)".
- Logging a dish by a new name adds it to the menu. Capitals, extra spaces, invisible characters and the choice of ', ’ or ‘ don't make a name new, whether it's a dish's or a person's. The saved spelling stays.
- Control characters count as invisible. A blank that takes up room, such as U+2800 or a Hangul filler, counts both as nothing and as a space, so it can't stand in for one either.
- A dinner whose dish is typed with a direction character goes to the dish of that name if there is one, and is otherwise refused.
- Older data may have names that now count as the same, or that would be refused. They all stay, and can be saved unchanged. A dinner goes to the dish that's spelled most like what was typed, and of equals to one that isn't retired.
- A dish is retired, and never deleted. It keeps its history, and is left out of the advice. It can still be logged, which doesn't put it back on the menu.
- A rated dinner's day can still be corrected, and so can its other diners. The gaps follow.
- A rated dinner may be deleted, and its ratings go with it.
- "Was ashore" takes one person off the dinners from a first to a last day, both included, and tells the cook how many that was, or that they were at none. Someone who has left can be chosen, and is marked "(left)". The form starts with nobody and no days chosen.
- It's refused, with the reason, if the last day is before the first or hasn't come, or if there are more than 28 days. They may include today, or be any time ago.
- The person stays listed at a dinner that they've rated, or where they're the only diner. Those aren't counted, and each is named with its reason and a link.
- It changes no tick and none of the plan's lists, and remembers nothing, so the person can be listed on those days again.
- All diners' ratings of a dish are pooled. Nobody is compared with just their own scores.
- A first serving counts as fully rested.
- A dish that was found to suffer without its next-day ratings is too soon on the next day too, and its chart marks those ratings so.
- A drop that's too weak to convince still stops a dish from being called fine after that gap.
- A later step has to convince by itself, without the ratings before it, even where more bad ratings then shorten a rest. Three 4s after 1 day, three 4s after 3 and six 5s after 20 give 12 days. Add six 1s after 1 day, and it gets 2.
- An average takes three ratings, and not three people.
- Everyone shares one set of ticks, which stay until they're changed. With nobody aboard, there's no advice.
- A crew change brings one shift aboard and sends the other ashore. Relief crew stay where they are.
- Suggestions come best liked first, and ties go by name. Names are sorted without regard to capitals or accents, so Å goes with A.
- An invitation or a change of name is refused if a current shipmate has that name. Someone who is enabled after theirs was taken gets a number, as in "Ola 2", and so does a second "Admin". The numbered name loses any direction characters. They can change it.
- An invitation is refused if its address is already invited, in any capitals, even if the name is the same, the link has expired or the invitee is disabled. Nothing is mailed. The reason names whose address it is, and says that "Correct address" sends them a new link, and whether that takes enabling them or an admin.
- Correcting an address keeps the person's name, role, shift, tick and dinners. It mails a link that lasts a new week, even if the address is the same or the invitation had expired, and frees the old address.
- A correction is refused if the address is malformed or someone else's, or if the person has accepted, been withdrawn or is disabled. If someone else has corrected it since the form was opened, the form shows that before it saves.
- Someone who is disabled, or whose invitation is withdrawn, can't be ticked aboard. Their dinners and ratings still count. Enabling them brings back their history, but inviting them after a withdrawal starts a new one.

The plan:
- Those expected today are those ticked aboard, whatever list the day had before it came. Later days start with nobody.
- A list is set for a run of later days. It replaces their lists, even another cook's, and keeps their dishes.
- A shift's shortcut ticks that shift and unticks the other, and leaves relief crew as they are. A list holds people, so it doesn't follow a change of shift.
- Someone who is disabled, or whose invitation is withdrawn, is taken off every list. Enabling them doesn't put them back.
- A run includes its first and last days. It's refused whole if it ends before it starts, or has a day outside the plan.
- A dish can be planned by hand though nobody is expected, or it's too soon. If another cook has changed that day's dish since the form was opened, the form shows that before it saves.
- A dish that's retired after it was planned stays, marked as retired. It still counts for warnings and stores.
- A person's servings are the dinners that they ate, and the planned days on which they're expected. A planned dish is too soon for someone expected who has a serving of it fewer days earlier than the rest that Tonight uses. The day names them all, and the date when the last of their rests ends.
- Fill takes a run's days in order, and chooses for each that has no dish and has someone expected. Each choice counts as a serving from then on.
- A dish qualifies for Fill if it's well liked and not retired, and each serving for anyone expected, before or after, is at least its rest and at least 3 days away. The one whose nearest serving is furthest away wins, counting none or over 14 days as 14. Ties go to the best liked as shown, and then by name.
- Fill tells the cook which days stayed empty because no dish qualified, and which because nobody is expected.
- The forms for lists, Fill and Stores start with a fortnight.
- Stores list a run's planned dishes by name, with a portion for each person expected on each of their days. A dish that nobody is expected for is listed with 0.
- Stores also name the run's days on which someone is expected and no dish is planned, apart from today once a dinner is logged for it.
- Tonight shows today's planned dish with any warning, and a cook's "Serve" opens the dinner form with it.
- While any dinner is logged for today, Plan shows that instead. Today's planned dish then counts for nothing, isn't on Tonight, and can't be set, cleared or filled. It comes back if no dinner is left on that day.
