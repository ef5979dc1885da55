# Reviews

## 2027-01-08, at 07ff91c
I read the server and the page, and tried the built program by HTTP and in Chromium. That covered a visitor and each role, odd names and dates, double clicks, forms left open during someone else's change, going offline, ratings that race "Was ashore", and a kill and restart. Scenes covered screens and forms left open over midnight. With ten years of three dinners a day, 60 crew and 150 dishes, the slowest call that I timed was Fill, at 0.6 s. I saw no panic, and no wrong gap, advice, plan or stores. I found two bugs.

### Bugs
**1. Inviting someone at another invitee's address gives them that person's dinners, with no warning.**
- Input: a cook invites Jon at jon@example.com, ticks him aboard, and lists him at yesterday's cod. Before he accepts, the cook invites Siv under People, at the same address. That happens if either address is mistyped, or if two people share a mailbox.
- Right answer: it's refused, as it is once Jon has accepted, or the cook is asked first. Either way Jon stays in the crew and at his dinner. SPEC.md lets only those listed at a meal rate it, and counts only a person's own servings. Siv was never listed.
- What it did: it said "The invitation is on its way." Jon was gone from People and from the crew. Siv was ticked aboard and listed at the cod in his place. After accepting she was asked to rate it, and her 1 was saved, which is final.

**2. After "Was ashore", someone who has left can't be listed at those dinners again.**
- Input: Per and Nils, who is only invited, are listed with others at a soup two days ago. The cook disables Per and withdraws Nils's invitation. She uses "Was ashore" on "Per (left)" and on "Nils (left)" for that day, sees that it was the wrong day, and opens Correct on the soup.
- Right answer: she can tick them again. The ticket lets her choose someone who has left, and says "I can list the person there again". NOTES.md says so too. Its other rule, that a leaver is only offered if already listed or ticked, conflicts with that here.
- What it did: the form had a box for each of them before, and has none afterwards. So one mistake takes a leaver off up to 28 days of dinners, and changes the gaps behind their later ratings. The only way back for Per is to enable him, which lets him sign in meanwhile. For Nils the page has none.

### For the owner to decide
README.md or NOTES.md already names each of these gaps. I tried them, and each could hurt someone.
- **More bad ratings can shorten a rest.** Soup had three 4s after 1 day, three 4s after 3 and six 5s after 20, so it needed 12 days. After six more 1s at 1 day it needed 2, and Tonight suggested it to people who had it 3 days ago.
- **A rating for a dinner that someone never ate stays.** "Was ashore" left Ola at the tacos that he had given a 1, and at a pizza where he was the only diner. The cook is told, but can only be rid of that rating by deleting the dinner, with everyone else's. This is the open question in NOTES.md.
- **A shipmate can work out a score.** Liv saw cod go from 5.0 of three ratings to 4.0 of four, so the new one was a 1. The dinner's screen shows that it had two diners, and with one she'd know whose it was.
- **A cook can become an invitee.** Kari corrected Nils's address to one of her own, chose his password, and rated his dinner as him.
- **Taste can pass for boredom.** Shift A gave komle 5s, at first and after 20 days. Shift B gave it 2s, both at first and after 3 days. It was said to suffer, and was suggested at 4.0 with only shift B aboard.

One more is named nowhere: two leavers called Tor are both "Tor (left)" under "Was ashore", so the cook has to guess. Bug 2 makes a wrong guess hard to undo.

## 2027-01-08, at 722c425
I looked where the review above didn't, by HTTP and in Chromium, and found one small bug. The code hasn't changed, so the two above are still open. I tried:
- Two cooks in one form, a rating that arrives during "Delete", and half-filled forms after a reload or Back.
- A shared tablet, a session that ends under an open form, and a cook who is demoted with ratings on screen.
- Long names on a phone, other languages and time zones, sorting, searching, odd links, and random clicking.
- A mail relay that refuses, defers or hangs, with a restart while mail was waiting.
- An upgrade from ab71aab's data, a downgrade and a log that was cut short. The upgrade kept what had been learned, and the server refused the other two with the reason.
- Twenty open pages while all twenty people rated, after ten years of dinners. No rating took over 0.03 s, and the page that I watched kept up.

I saw no panic and no lost data. I couldn't try a backup, since `stet deploy docker` needs a tool that wasn't installed.

### Bugs
**1. A shipmate can take another's name by adding an invisible character.**
- Input: Liv and Ola are in the crew. Under "Your account", Ola saves his name as "Liv" followed by U+2800, the blank braille character. He then gives the soup a 1, with the note "Awful".
- Right answer: the name is refused, as it is with U+200B or U+3164. NOTES.md says that nobody gets a current shipmate's name, and that invisible characters don't make a name new.
- What it did: it said "Your name has been saved." The cook's dinner form had two boxes called "Liv", and the soup's screen showed her "Awful" as from "Liv". U+202E followed by "viL" also gives two boxes called "Liv". A name of just U+00AD is accepted too, and gives a box with no name. It takes a prank, and not a slip, but a cook has no way to change the name back.

### For the owner to decide
Each of these follows README.md and NOTES.md, or isn't ruled out by them. I tried them, and each could hurt someone.
- **Good leftovers can hide boredom.** Fårikål had thirty 5s when rested and six 3s after 4 days, so it needed 14 days. With 24 more 5s for next-day leftovers, it became "Fine after 1 day", and its screen said that it doesn't wear thin. Tonight suggested it to people who had it 4 days ago, while its own chart showed 3.0 at that gap.
- **One side dish cancels today's plan for everyone.** Soup was planned today for six, and the cook logged an omelette for Liv alone. The soup went from Tonight and Stores, and Fill then planned it for tomorrow with no warning.
- **A second spelling splits a dish, and can't be merged.** "Shepherd’s pie", with a curly apostrophe, was logged beside "Shepherd's pie". The form did say that it would be added. The next day, Tonight suggested the old one as last eaten 30 days ago. Once the dinner had a rating, both Correct and Rename were refused, which leaves deleting it with its ratings.
- **"Withdraw invitation" and "Disable" don't ask first, and can't be fully undone.** Nils had cod yesterday. After he was withdrawn and invited again, Tonight suggested cod with him aboard. Disabling Per and enabling him at once took him off the plan's lists, and Stores fell from 12 portions to 10. Doing that to an invitee ends their link, and nothing says so.
- **The cook isn't told when an invitation can't be mailed.** The relay refused one address with a 550, and couldn't take bjørn@example.com. Both invitations were accepted like any other, and only the server's log said that it had given up.
