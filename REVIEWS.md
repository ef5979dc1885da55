# Reviews

## 2027-01-08, at 07ff91c
I read the server and the page, and tried the built program by HTTP and in Chromium. That covered a visitor and each role, odd names and dates, double clicks, forms left open during someone else's change, going offline, ratings that race "Was ashore", and a kill and restart. Scenes covered screens and forms left open over midnight. With ten years of three dinners a day, 60 crew and 150 dishes, the slowest call that I timed was Fill, at 0.6 s. I saw no panic, and no wrong gap, advice, plan or stores. I found two bugs.

### Bugs
**1. Inviting someone at another invitee's address gives them that person's dinners, with no warning.**
- Input: a cook invites Jon at jon@example.com, ticks him aboard, and lists him at yesterday's cod. Before he accepts, the cook invites Siv under People, at the same address. That happens if either address is mistyped, or if two people share a mailbox.
- Right answer: it's refused, as it is once Jon has accepted, or the cook is asked first. Either way Jon stays in the crew and at his dinner. SPEC.md lets only those listed at a meal rate it, and counts only a person's own servings. Siv was never listed.
- What it did: it said "The invitation is on its way." Jon was gone from People and from the crew. Siv was ticked aboard and listed at the cod in his place. After accepting she was asked to rate it, and her 1 was saved, which is final.

**2. After "Was ashore", someone who has left can't be listed at those dinners again.**
- Input: Per and Nils, who is only invited, are listed with others at a soup two days ago. The cook disables Per and withdraws Nils's invitation. She uses "Was ashore" on "Per (left)" and on "Nils (left)" for that day, sees that it was the wrong day, and opens Correct on the soup.
- Right answer: she can tick them again. The ticket lets her choose someone who has left, and says "I can list the person there again". NOTES.md says so too. Its other rule, that a leaver is only offered if already listed or ticked, conflicts with that here.
- What it did: the form had a box for each of them before, and has none afterwards. So one mistake takes a leaver off up to 28 days of dinners, and changes the gaps behind their later ratings. The only way back for Per is to enable him, which lets him sign in meanwhile. For Nils the page has none.

### For the owner to decide
README.md or NOTES.md already names each of these gaps. I tried them, and each could hurt someone.
- **More bad ratings can shorten a rest.** Soup had three 4s after 1 day, three 4s after 3 and six 5s after 20, so it needed 12 days. After six more 1s at 1 day it needed 2, and Tonight suggested it to people who had it 3 days ago.
- **A rating for a dinner that someone never ate stays.** "Was ashore" left Ola at the tacos that he had given a 1, and at a pizza where he was the only diner. The cook is told, but can only be rid of that rating by deleting the dinner, with everyone else's. This is the open question in NOTES.md.
- **A shipmate can work out a score.** Liv saw cod go from 5.0 of three ratings to 4.0 of four, so the new one was a 1. The dinner's screen shows that it had two diners, and with one she'd know whose it was.
- **A cook can become an invitee.** Kari corrected Nils's address to one of her own, chose his password, and rated his dinner as him.
- **Taste can pass for boredom.** Shift A gave komle 5s, at first and after 20 days. Shift B gave it 2s, both at first and after 3 days. It was said to suffer, and was suggested at 4.0 with only shift B aboard.

One more is named nowhere: two leavers called Tor are both "Tor (left)" under "Was ashore", so the cook has to guess. Bug 2 makes a wrong guess hard to undo.
