# Notes

## Open questions
None.

## Rules that always hold

### Who may see and do what
| Person | May see | May do |
|-|-|-|
| A visitor | The sign-in form | Create an account |
| Someone on no plan | Invitations to their own address | Start a plan, or accept or decline an invitation |
| A member | Their own plan's board, pool, readings, heavy days and people's names, and their own starting figure | Enter their own readings, save or clear their own starting figure, flag their own heavy days, and leave |
| The account holder | The same, and the addresses that are invited | The same, and set the allowance and renewal day, record and remove top-ups, turn carrying over on or off and enter its figure, invite and remove people, hand the plan over, and close it once they're alone on it |
| The site's staff and admins | Accounts, but nothing of a plan that they aren't on | Invite and disable accounts. Admins also give the site's roles |

### Readings
- A new reading replaces my earlier total for the cycle. It's never added to it.
- My readings never fall within a cycle. Nor does a cycle start over: no two of a plan's cycles have
  the same first day, or the same number.
- Each reading counts in exactly one cycle, whose dates hold its day. Everyone starts the next with
  none.
- A change of dates never alters, loses or doubles anyone's reading.
- A reading is never dated later than when it's entered, except that it may share the day and hour
  of my last one if the plan's clock has gone back.
- A reading that's an hour old is never changed or removed, unless the plan is closed. It only moves
  to another cycle when an earlier first day brings it back.
- Only I can enter or take back my readings and my heavy days. The account holder can't.

### Starting figures
- Known, the forecast and History go by people's totals, and never by their counters.
- Only I can see, save or clear my starting figure. The account holder can't.
- A starting figure is only subtracted in a cycle with the first day that it was saved for, so it
  never carries one cycle's use into the next. The app never guesses the next one.
- No reading of mine is saved while my starting figure is for another first day.
- Saving, changing or clearing one never alters a reading.

### The pool
- The pool is a cycle's allowance, plus its top-ups and carried-over data. The verdict, the run-out
  dates, what's left and the daily budget go by it. Even shares go by the allowance alone.
- A first guess is at most this cycle's allowance, plus the top-ups and carried-over data of the cycle
  that it comes from, divided by this cycle's days.
- Recording or removing extra data never changes Known, or its own cycle's estimates of use or who is
  named there. It only changes a later cycle's through that limit.
- Only the account holder adds or removes a top-up, and only while its cycle runs.
- Each top-up counts in exactly one cycle, whose dates hold its day. New dates never alter, lose or
  double one.
- Carried-over data is never guessed. Only the account holder enters it, for one first day.
- Whenever a top-up of the "to be safe" amount can be recorded, recording it at once makes the board
  say "should last".

### The forecast
- An estimate is always shown apart from readings, and is marked as one.
- "Known" is the sum of everyone's latest readings, and holds no estimate.
- The forecast never says that less has been used than is known.
- Raising a flag never lowers the forecast.
- It never says that the data should last if the top of its range reaches the pool.
- The person it names is the one whose use since their last reading is most in doubt, among those
  who haven't left.
- Someone's leaving never lowers what the board says has been used so far.
- Accepting or declining an invitation never changes Known, anyone's estimate or the verdict.

### The plan
- Only the account holder changes the allowance or the renewal day.
- A day that a refusal promises is one on which the change goes through, if nothing is entered meanwhile.
- Nobody gets onto a plan unless they started it, or were invited and accepted.
- Only I or the account holder can take me off a plan, and the holder is always on it.
- Only the account holder can end an invitation, unless it's accepted. Only whoever is invited can
  decline it, and it can't then be accepted.
- A plan is only closed once its holder is alone on it. Until then, a past cycle only changes by
  giving up days, and their readings and top-ups, to an earlier first day.
- Nobody outside my plan sees anything of it, apart from an invitation's plan and sender.

## Other rules that a user would notice
- A person is on one plan at a time. A plan has up to 10 people, counting those invited,
  even if they've declined.
- A cycle starts at midnight in the plan's time zone. In a month that's too short for the renewal
  day, it renews on the last day.
- Amounts are in GB to two places, up to 10,000. A GB is 1,000 MB. A total in MB is rounded to the
  nearest 0.01 GB, but a negative one is always refused.
- A reading can be dated an earlier day of this cycle, but not before the person's latest one. It
  then counts as taken at noon. A person can enter up to 500 readings in a cycle.
- A reading typed for one cycle is refused if the plan has renewed before it arrives.
- A person can take back their latest reading for an hour after they enter it, and the one before it
  then stands again. The hour ends early if the cycle does, so a typo can stay in History.
- The page asks before it saves a reading whose total is far above the estimate, and quotes that total.
- A starting figure is what a phone's counter showed when the cycle began, from 0 to 10,000 GB. A
  person has one on each plan, which they can change or clear at any time.
- While it applies, the form asks for the counter, and the total is the counter less the figure. A
  counter in MB is rounded first. One that's above 10,000 GB is refused, and so is one below the
  figure, with a message that gives the figure. A total still can't fall, even if the figure is raised.
- Once the cycle has another first day, the page says so in place of the form for a reading, until the
  figure is replaced or cleared. If its own first day is put back before that, it applies again. A
  reading can still be taken back meanwhile.
- A reading is refused if the figure that applies isn't the one that its form showed. A figure is
  refused if the cycle has ended, or its first day has moved, since it was typed.
- A starting figure stays when its owner leaves or is removed, and is there if they come back. It
  doesn't follow them to another plan.
- A new allowance applies to the whole of this cycle. Past cycles keep theirs.
- A new renewal day or time zone moves this cycle's dates.
- If the first day moves later, past one of this cycle's readings, the cycle is closed and a fresh
  one starts with no readings. If they're all within the new dates, the holder says which happened.
  If the day was wrong, they stay. If the plan really renewed, they go to History in the same way.
  A cycle that's closed early keeps its dates, so it can overlap the next.
- If the first day moves earlier, every reading in History that was taken within the new dates counts
  again, in the order taken, along with those entered since. That includes a leaver's, and may reopen
  a closed cycle on its own first day, or give someone more than 500 readings.
- A closed cycle that overlaps those dates keeps its earlier readings and top-ups, and then ends the
  day before the new first day, even if none came back. With no readings left, the cycle before it
  sets the first guess. With no top-up either, it leaves History.
- New dates are refused if someone's total would fall, or a reading would lie after the new last day.
  So is a later first day that a closed cycle already has, which only an earlier release's data
  allows. The refusal says why.
- A refusal names the day after the dates that were refused, if the same terms would be accepted all
  through that day, whatever the holder then chose. Otherwise it names none, and nor does one for a
  top-up from before the new first day. With a new time zone, it says that the day is that zone's.
- The holder is asked before new dates close a cycle, give its readings a later first day, or bring
  readings or top-ups back. If their answer no longer fits when the change arrives, or there's none,
  it's refused, and they're asked when they retry.
- A top-up is 0.01 to 10,000 GB, bought today or on an earlier day of this cycle. They add up, even
  on the same day, and the chart's line steps up as each one's day begins.
- No top-up can be entered while the cycle has 30. Removing one makes room, and new dates can bring
  back more than that.
- A top-up or a carried-over figure is refused if the cycle has ended, or its first day has moved,
  since it was typed.
- If a cycle closes, its top-ups from the new first day on go to the fresh one. An earlier first day
  brings back those within the new dates.
- New dates that would leave a top-up in no cycle are refused, naming its amount and day. If it's in
  the running cycle, the refusal says that the holder can remove it. Top-ups alone never close a
  cycle, and one is never handed to a cycle that had already closed.
- "Unused data carries over" is on the Plan screen, and is off at first. While it's on, each cycle's
  board says that none is counted yet, until the holder enters a figure from 0 to 10,000 GB. A new
  figure replaces the last. Turning it off clears this cycle's figure, and no other.
- The page asks before it saves a figure above what the newest cycle in History had left, which is
  its pool less its Known. It never asks about 0.
- If the first day moves, the figure stays with a cycle that closes, and is otherwise cleared. It
  never comes back.
- A cycle in which nobody entered a reading or saved the plan's terms is passed over for the first
  guess, even if it had extra data.
- Once there's a reading, and unless the data should last, the board estimates how much to buy.
  "Probably enough" is the least multiple of 0.1 GB that would put the pool above the forecast, and
  is left out if it's above already. "To be safe" does the same for the top of the range. The board
  gives the true amount, even if the limits on top-ups won't let it be recorded.
- Someone who is invited counts in the estimate before they join, since their phone is using data.
- An invitation sends no mail. It waits for whoever signs in with that address, until it's withdrawn.
- Someone who declines no longer sees the invitation. They stay on the board and the Plan screen,
  marked "Declined", and are estimated and named as any invited person is, in later cycles too. That
  lasts until the holder withdraws the invitation, or invites that address again, which replaces it.
- Someone who leaves or is removed stays listed for that cycle, even with no reading. Their readings
  still count, and they're estimated up to the hour they left, with their doubt and their heavy days
  until then. Their even share stays what it was for that many people, while the others' grows.
  The hour goes by the plan's present time zone.
- A leaver who is invited back is estimated just as they will be once they accept, with their heavy
  days and their pace from last cycle. Their coming heavy days are listed, under the invitation's name.
  If it's withdrawn, they're estimated up to the hour they left again, and nothing is added for it.
- Nothing is estimated for someone who left before the app began to save that hour.
- Closing a plan deletes all of its figures, including the starting figures of those who have left.
- A heavy day is today or within the next 60 days. Each person has one flag for a day, so a second
  replaces the first. Once a reading covers that day, the reading counts in its place.
- Whatever is added to today's flag is use to come, spread from that hour until midnight. It never
  explains an earlier reading, so if the plan's clock has gone back, it starts from that reading's
  hour. Lowering a flag undoes the latest raise first.
- Nobody is named while the use of everyone who hasn't left is known to within 0.05 GB.
- An estimate of use is rounded up to 0.1 GB, and what's left is rounded down. The daily use and the
  daily budget are rounded in the same way to 0.01 GB, and a budget below that is "next to nothing".
- History shows the last 24 cycles, apart from any that had no reading or top-up, with each one's
  pool and its parts.
