# Reviews

## 2027-01-09, at 1659c43: no bug found

### What I tried
- **The built server.** Ten people with 500 readings and 61 heavy days each, and 30 top-ups. Closing that cycle and bringing it back, a stranger and a visitor, amounts and dates out of range, one top-up sent eight times at once, 40 racing for the last 29 places, and a kill and restart. No answer was wrong or slow, and nothing was lost.
- **120 random walks of 150 steps,** mixing readings, flags, leaving, rejoining, top-ups, renewal days and five time zones. Raising a flag never lowered the forecast, leaving never lowered the use so far, and the safe amount always gave "should last".
- **The counter form.** Commas, other digits and huge numbers, in English and German. Unsaved typing through a reload, a closed tab, a link and Back, while the figure changed or the plan renewed. A question left open through those changes, and a second person signing in on the same device.
- **The rest of the page.** A top-up whose reply is lost, an "As of" day that another device rules out, a date that goes back, an address with capitals, 27 months of History, and the longest name and note at a phone's width.

### For the owner to decide
NOTES.md allows each of these, so none is a bug, but each can mislead a family. The worst is first. Each plan is in UTC, has 40 GB and renews on the 1st unless I say otherwise, and the time is 09:00.

1. **After a renewal, a counter can be saved as a total.** This is the open question in NOTES.md. Bo saves a figure of 10 GB on Mar 1, and types 28 on Mar 30. On Apr 20 Ann reads 7 GB, and Bo types his counter, 36, of which 8 is April's. The page warns that his figure is out of date, but saves 36 GB without asking. The board says "The data has run out" with 43 GB known, where 15 GB "should last". Two hours later he saves the right figure, 28, and his true total is refused. Should the form take no reading until an old figure is replaced or cleared?
2. **Correcting a mistyped figure doesn't correct the board.** Bo saves 41.4 for 61.4. On Mar 15 Ann reads 7 GB, and he types 71.4. He's told that his total is 30 GB, and isn't asked. The board says "It may run out tomorrow" with 37 GB known, where 17 GB "could be close". Two hours later he corrects the figure, but 71.5 is refused, as is any counter below 91.4 until the renewal. The ticket calls a figure easy to mistype. Should a correction be able to lower the readings that were made with it?
3. **Inviting a leaver back drops their heavy days.** With 30 GB, Bo reads 2 GB on Mar 10 and flags 15 GB for Mar 12. On Mar 18 Ann reads 5 GB and removes him. His estimate is 17.3 GB, and it "could be close". She invites him back, and it's 2.3 GB and "should last". When he accepts, it's 17.3 GB again and "may run out around Mar 28". Should someone who is invited back keep their heavy days?
4. **An earlier first day can hide use.** With renewal day 2, Bo's total is 5 GB on Mar 1. On Mar 8 it's 7 GB, counted from Mar 2. Ann changes the day to 10 and brings the readings back. The cycle now starts on Feb 10, but his 7 GB replaces his 5, so nothing that he used from Feb 10 to Mar 1 is counted or estimated. Should the board ask for fresh totals after such a change?
5. **One person's leaving rewrites another's past.** Bo reads 2 GB on Mar 10, and Ann has no reading. She removes him on Mar 18, and her estimated use so far doubles from 11.2 to 22.4 GB. "It could be close" becomes "It may run out around Mar 28". Should the others' even share only grow from the hour that someone leaves?
