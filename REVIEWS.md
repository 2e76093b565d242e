# Reviews

## 2027-01-09, at 1659c43: no bug found

### What I tried
- **The built server.** Ten people with 500 readings and 61 heavy days each, and 30 top-ups. Closing that cycle and bringing it back, a stranger and a visitor, amounts and dates out of range, one top-up sent eight times at once, 40 racing for the last 29 places, and a kill and restart. No answer was wrong or slow, and nothing was lost.
- **120 random walks of 150 steps,** mixing readings, flags, leaving, rejoining, top-ups, renewal days and five time zones. Raising a flag never lowered the forecast, leaving never lowered the use so far, and the safe amount always gave "should last".
- **The counter form.** Commas, other digits and huge numbers, in English and German. Unsaved typing through a reload, a closed tab, a link and Back, while the figure changed or the plan renewed. A question left open through those changes, and a second person signing in on the same device.
- **The rest of the page.** A top-up whose reply is lost, an "As of" day that another device rules out, a date that goes back, an address with capitals, 27 months of History, and the longest name and note at a phone's width.

### For the owner to decide
NOTES.md allows each of these, so none is a bug, but each can mislead a family. The worst is first. Each plan is in UTC, has 40 GB and renews on the 1st unless I say otherwise, and the time is 09:00.

1. **After a renewal, a counter can be saved as a total.** This is the open question in NOTES.md. Bo saves a figure of 10 GB on Mar 1, and types 28 on Mar 30. On Apr 20 Ann reads 7 GB, and Bo types his counter, 36, of which 8 is April's. The page warns that his figure is out of date, but saves 36 GB without asking. The board says "The data has run out" with 43 GB known, where 15 GB "should last". Two hours later he saves the right figure, 28, and his true total is refused. Should the form take no reading until an old figure is replaced or cleared?
2. **Correcting a mistyped figure doesn't correct the board.** Bo saves 41.4 for 61.4. On Mar 15 Ann reads 7 GB, and he types 71.4. He's told that his total is 30 GB, and isn't asked. The board says "It may run out tomorrow" with 37 GB known, where 17 GB "could be close". Two hours later he corrects the figure, but 71.5 is refused, as is any counter below 91.4 until the renewal. The ticket calls a figure easy to mistype. Should a correction be able to lower the readings that were made with it?
3. **Inviting a leaver back drops their heavy days.** With 30 GB, Bo reads 2 GB on Mar 10 and flags 15 GB for Mar 12. On Mar 18 Ann reads 5 GB and removes him. His estimate is 17.3 GB, and it "could be close". She invites him back, and it's 2.3 GB and "should last". When he accepts, it's 17.3 GB again and "may run out around Mar 28". Should someone who is invited back keep their heavy days?
4. **An earlier first day can hide use.** With renewal day 2, Bo's total is 5 GB on Mar 1. On Mar 8 it's 7 GB, counted from Mar 2. Ann changes the day to 10 and brings the readings back. The cycle now starts on Feb 10, but his 7 GB replaces his 5, so nothing that he used from Feb 10 to Mar 1 is counted or estimated. Should the board ask for fresh totals after such a change?
5. **One person's leaving rewrites another's past.** Bo reads 2 GB on Mar 10, and Ann has no reading. She removes him on Mar 18, and her estimated use so far doubles from 11.2 to 22.4 GB. "It could be close" becomes "It may run out around Mar 28". Should the others' even share only grow from the hour that someone leaves?

## 2027-01-09, at a66dafa: one small bug

Each plan here is in UTC, has 40 GB and renews on the 1st unless I say otherwise, and the time is 09:00.

### The bug: a refusal names a day on which the change is still refused
- **Input.** Ann reads 10 GB on Mar 30, and 1 GB on Apr 1. On Apr 2 she changes the renewal day to 2 and chooses "Start afresh", records a 5 GB top-up, and then tries renewal day 5. That's refused, with "You can make this change from Apr 5." Nobody changes anything, and she tries again on Apr 5.
- **The right answer.** The change is accepted on Apr 5, or the first refusal doesn't promise that day. NOTES.md says that the refusal says "from which day the change can be made".
- **What it did.** On Apr 5, Apr 15 and May 1 it said "These dates would leave the 5 GB top-up from Apr 2 in no cycle", and named no other day. It went through once she had entered a reading, which neither message suggests. No data is lost.

### What I tried
I looked where the review above didn't.
- **Upgrades.** The servers built at a020ec5, aa01db8 and 5242c0c each saved 25 families' random readings, flags, leavings and new dates. Today's started on that data with the same readings and History, and took 1,500 more random steps on each without a server error.
- **The data folder.** A journal that's cut short, damaged or missing stops the start with a clear message, and so does a second server. A folder that's reached through a link works.
- **The day that a refusal names,** by waiting for it and trying again, in generated walks. That found the bug, and 200 more walks found no other cause.
- **Accounts.** Nineteen odd addresses, signing up over a staff invitation, staff inviting an existing account or an invited admin, and disabling someone whose page is open.
- **The page.** Sorting History, an open board as the hour for taking back ends, terms changed in two places, a hand-over under an open form, old names for time zones, devices in other zones and languages, random clicks, dark mode and a width of 320 pixels.
- **Not tried:** `stet deploy docker`, out/backup and the verifying step of a release, which need tools that weren't installed. The release itself builds and runs.

### For the owner to decide
NOTES.md or README.md allows each of these, or says nothing against it. The worst is first.

1. **Declining an invitation removes that phone's use.** Ann invites Gran on Mar 1, and reads 16 GB on Mar 20. Gran's estimate is 12.5 GB, and it "may run out around Mar 28". Gran doesn't want the app and declines. She vanishes from the board with no notice, and it "should last" with 13.6 GB to spare. Should the holder be told, or the estimate stay as a leaver's does?
2. **A family that lives on top-ups is told that it should last.** With an allowance of 10 GB and a 40 GB top-up, Ann reads 3 GB and Bo 45 on Mar 30. She records 15 GB on Apr 1, and reads 2 GB on Apr 20. Bo is silent, and the limit on a first guess puts him at 6.5 GB, so the 25 GB "should last". At March's pace he has already used about 30. Should that limit go by last cycle's pool?
3. **A reading "As of" a heavy day counts half of that day twice.** Ann is alone, reads 12 GB on Mar 19, and flags 12 GB for Mar 20. Her phone shows 25 GB at 23:00 that night. If she types it then, the next morning's board says "should last", with 6.1 GB to spare. If she types it that morning as of Mar 20, it "may run out around Mar 29", and 8.2 GB is the amount to be safe. The form doesn't say that an earlier day means noon. Should it say so, or ask the time?
4. **Someone who was let in by mistake can't be taken out of the forecast.** On Mar 20 Ann and Bo each read 9 GB, and it "should last". Cy, who isn't on their phone bill, accepts an invitation and is removed at once. He's estimated at 8.3 GB until the renewal, and it "could be close". Should the holder be able to say that someone never shared the data?
5. **Someone who was removed can still write on the family's pages.** Bo has a reading, is removed, and changes his name to "Ann, call me". The board shows that, and 40 days later History still follows his name. Should a leaver keep the name that they left with?
6. **A second flag replaces the first with no warning.** Ann flags 12 GB for a train ride tomorrow, and then 1 GB for something else on that day. Only the 1 GB is left. Should the form say so?
7. **Some accounts can never be invited.** README.md names josé@example.com, and it's also so for a/b=c@example.com. Both can sign up, and the holder is told that they aren't email addresses. Should signing up refuse them too?
