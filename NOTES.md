# Notes

## Rules that always hold

### Who may see and do what
| Person | May see | May do |
|-|-|-|
| A visitor | The sign-in form | Create an account |
| Someone on no plan | Invitations to their own address, each with its plan's name and its sender | Start a plan, or accept or decline an invitation |
| A member | Their own plan's board, pool, readings, heavy days and people's names, and their own starting figure | Enter and take back their own readings, flag their own heavy days, save or clear their own starting figure, and leave |
| The account holder | The same, and the addresses that are invited | The same, and set the plan's terms, change its extra data, invite and remove people, hand the plan over, and close it once they're alone on it |
| The site's staff and admins | Accounts, but nothing of a plan that they aren't on | Invite and disable accounts. Admins also give the site's roles |

Nobody may see or do more than that. Even the holder can't change someone else's readings or heavy
days, or see their starting figure.

### People
- The holder is always on the plan. Anyone else only gets onto it by accepting an invitation.
- An invitation lasts until it's accepted or the holder ends it. Only whoever is invited can decline
  it, and it can't then be accepted. Neither answer changes Known, anyone's estimate or the verdict.
- Someone's leaving never lowers what the board says has been used so far.

### Cycles
- No cycle starts over: no two of a plan's cycles have the same first day, or the same number.
- Each reading and each top-up counts in exactly one cycle, whose dates hold its day. New dates never
  alter, lose or double one.
- Until its plan is closed, a past cycle only changes by giving up days, with their readings and
  top-ups, to an earlier first day.
- A day that a refusal promises is one on which the change goes through, if nothing is entered meanwhile.

### Readings
- A new reading replaces that person's total for the cycle, and is never added to it. Their readings
  never fall within a cycle, and they start the next with none.
- A reading is never dated later than when it's entered, except that it may share the day and hour
  of that person's last one if the plan's clock has gone back.
- A reading that's an hour old is never changed or removed, unless the plan is closed. It only moves
  to another cycle when an earlier first day brings it back.
- A starting figure is for one first day, and is never guessed. While the cycle has another first
  day, the figure isn't subtracted and its owner can't enter a reading. Saving or clearing one never
  alters a reading.

### The pool
- The pool is a cycle's allowance plus its extra data, which is its top-ups and carried-over data.
  The verdict, the run-out dates, what's left and the daily budget go by it.
- A top-up is only added or removed while its cycle runs. Carried-over data is entered for one first
  day, and is never guessed.
- Extra data never changes Known, or its own cycle's estimates or who is named there. It only raises
  the limit on a later first guess. That limit is the later cycle's allowance, plus the extra data of
  the cycle that the guess comes from, divided by the later cycle's days.
- Whenever a top-up of the "to be safe" amount can be recorded, recording it at once makes the board
  say "should last".

### The forecast
- "Known" is the sum of everyone's latest readings. An estimate is always shown apart from it, and is
  marked as one.
- The forecast never says that less has been used than is known, or that the data should last if the
  top of its range reaches the pool.
- Raising a flag never lowers the forecast.
- The person it names is the one whose use since their last reading is most in doubt, among those
  who haven't left.

## Other rules that a user would notice

### People
- An invitation waits for whoever signs in with its address. Someone who declines no longer sees it,
  and is marked "Declined" on the board and the Plan screen. They're estimated and named as any
  invited person is, in later cycles too. Inviting that address again replaces the invitation.
- Someone who leaves or is removed stays listed for that cycle, even with no reading, and their
  readings still count. Their estimate keeps its doubt, its heavy days and the even share that they
  had, up to the hour they left by the plan's present time zone. If they left before the app began
  to save that hour, nothing is estimated.
- A leaver who is invited back keeps their heavy days and their pace from last cycle, and their coming
  heavy days are listed under the invitation's name. Withdrawing it makes them a leaver again, with
  nothing added.
- Closing a plan deletes all of its data, including the starting figures of those who have left.

### Cycles and new dates
- A cycle starts at midnight in the plan's time zone. In a month that's too short for the renewal
  day, it renews on the last day.
- A new allowance applies to the whole of this cycle, and past cycles keep theirs. A new renewal day
  or time zone moves this cycle's dates.
- A later first day closes the cycle if one of its readings is from before that day. If they're all
  within the new dates, the holder says whether the day was wrong, so that they stay, or the plan
  renewed, so that it closes. The fresh cycle has no readings, and takes the top-ups from its first
  day on. The closed one keeps its dates, so the two can overlap. Top-ups alone never close a cycle.
- An earlier first day brings back every reading and top-up in History that's within the new dates.
  The readings count in the order taken, among those entered since, and include a leaver's. A closed
  cycle that overlaps then ends the day before the new first day, even if nothing came back. It
  leaves History if it has no reading or top-up left, so a cycle can be reopened on its own first day.
- The holder is asked before new dates close a cycle, give its readings a later first day, or bring
  anything back. If their answer no longer fits when the change arrives, or there's none, it's
  refused, and they're asked when they retry.
- New dates are refused, with the reason, if a total would fall, a reading would lie after the new
  last day, or a top-up would be in no cycle. One is never handed to a cycle that had already closed.
  The refusal gives that top-up's amount and day, and says that the holder can remove it if it's in
  the running cycle. A later first day is also refused if a closed cycle already has it, which only an
  earlier release's data allows.
- A refusal names the day after the dates that were refused, if the same terms would be accepted all
  through that day, whatever the holder then chose. It names none for a top-up from before the new
  first day. With a new time zone, it says that the day is that zone's.
- A reading, a starting figure, a top-up or carried-over data is refused if the cycle has ended, or
  its first day has moved, since it was typed.

### Readings
- A GB is 1,000 MB. A total or a counter in MB is first rounded to the nearest 0.01 GB, but a negative
  one is always refused.
- A reading can be dated an earlier day of this cycle, but not before that person's latest one.
- Once a reading is taken back, the one before it stands again.
- The page asks before it saves a total that's far above the estimate, and quotes that total.
- A person has one starting figure on each plan, which they can change or clear at any time. It's
  still there if they leave and come back. If it's out of date, the page says so in place of the form
  for a reading, and it applies again if its own first day is put back.
- A counter that's below the starting figure is refused, with a message that gives the figure. A
  reading is also refused if the figure has changed since its form was shown.

### Heavy days
- Once a reading covers a heavy day, the reading counts in its place.
- Whatever is added to today's flag is use to come, spread from that hour until midnight. It never
  explains an earlier reading, so if the plan's clock has gone back, it starts from that reading's
  hour. Lowering a flag undoes the latest raise first.

### Extra data
- A top-up is bought today or on an earlier day of this cycle. They add up, even on the same day, and
  the chart's line steps up as each one's day begins.
- Carrying over is off at first. While it's on, each cycle's board says that none is counted yet until
  the holder enters an amount, and a new amount replaces the last. Turning it off clears this cycle's
  amount, and no other. If the first day moves, the amount stays with a cycle that closes, and is
  otherwise cleared. It never comes back.
- The page asks before it saves more carried-over data than the newest cycle in History had left,
  which is its pool less its Known. It never asks about 0.

### The board and History
- A first guess passes over a cycle in which nobody entered a reading or saved the plan's terms, even
  if it had extra data. It also passes over one that an earlier first day has left with no readings.
- Once there's a reading, and unless the data should last, the board estimates how much to buy.
  "Probably enough" is the least multiple of 0.1 GB that would put the pool above the forecast, and
  is left out if it's above already. "To be safe" does the same for the top of the range. The board
  gives the true amount, even if the limits on top-ups won't let it be recorded.
- Nobody is named while the use of everyone who hasn't left is known to within 0.05 GB.
- An estimate of use is rounded up to 0.1 GB, and what's left is rounded down. The daily use and the
  daily budget are rounded in the same way to 0.01 GB, and a budget below that is "next to nothing".
- History gives each past cycle's pool and its parts, and leaves out any that had no reading or top-up.
