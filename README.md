# Will the Data Last

A board for a family that shares mobile data. Everyone types in their own phone's running total now and then. The board keeps what's known apart from what has probably been used since, charts when the pool may run out, and names the person whose fresh reading would matter most.

    stet run --watch    # serves it at http://127.0.0.1:8081, and needs Node 22.15 or later
    stet test           # runs the tests
    stet prove          # proves the claims

It needs no settings. Create an account, with the code that the terminal prints in place of a mail, and start a plan. That makes you its account holder, and you invite the others from the Plan screen. An invitation sends no mail. Whoever is invited counts in the forecast at once, since their phone is using data, and even if they decline, they count until you withdraw it. One server can hold many families. NOTES.md has the rules, and who may do what.

## A counter that doesn't reset
Most iPhones keep counting when the plan renews. Under "Your reading", open "My phone's counter doesn't reset" and save a starting figure, which is what your counter showed when the cycle began. Then type the counter as it's shown, and the page saves the difference as your total. The rest of the family only sees that total.

**A starting figure is for one cycle.** When the plan renews, or the first day moves, you can't enter a reading until you've replaced or cleared it. The app never guesses it from your last counter.

## Extra data
The pool is a cycle's allowance, plus its top-ups and any data that was carried over. The account holder records a top-up from the board.

For carried-over data, turn on "Unused data carries over" on the Plan screen, and enter your carrier's figure on the board each cycle. The app never guesses it. When the data may not last, the board estimates how much to buy.

## How it estimates
Each person is taken to have kept up their pace since their last reading, plus any heavy days that they've flagged. A pace is their total so far, blended with three days of a first guess, which is their pace last cycle or else an even share of the allowance. Heavy days are left out of that total, but only as far as the readings on either side leave room for them, and never more than half of it. A first guess from last cycle is at most this cycle's whole allowance, plus last cycle's top-ups and carried-over data, divided by this cycle's days. So a typo that's left in History can't run away with the forecast. A pace is allowed to be off by 60% with no reading, and by about 20% near a cycle's end. A heavy day may be off by half. Someone who has left is estimated up to the hour they left, unless they're invited back, when they're estimated as a member is. Of the rest, whoever has the most GB in doubt today is named. A cycle's own extra data changes none of this.

## Limits
**Sizes**
- A person is on one plan at a time. A plan has up to 10 people, counting those who are invited or have declined.
- Amounts are in GB to two places, and go up to 10,000. An allowance, a top-up or a heavy day is at least 0.01 GB.
- A person can enter 500 readings in a cycle, and the holder can record top-ups until it has 30. An earlier first day can bring back more of either.
- A heavy day is today or within the next 60 days. It can have up to 1,000 GB, and a note of 80 characters.
- History shows the last 24 cycles.

**Mistakes that stay**
- You can only take back your latest reading, and only for an hour, or until the cycle ends if that's sooner. After that, your total can't fall until the plan renews, and a typo can stay in History.
- Correcting a starting figure only affects later readings, so check it before you use it.
- A second flag for a day replaces your first with no warning.
- Someone who was let in by mistake stays in the estimate until the renewal.
- Someone who was removed can still change the name that the board and History show.

**Where the forecast can mislead**
- Its percentages are rules of thumb. They haven't been fitted to real use, so the range isn't a statistical guarantee.
- After the first day moves earlier, a total that was counted from the later day replaces the one that comes back from History. What was used before the later day is then missed.
- When someone leaves, the others' even share grows for past days too.
- A reading as of an earlier day counts as taken at noon, so half of that day's flag can count twice.
- A top-up ends when the plan renews, even if your carrier lets it run on. To count what's left of one, enter that as carried-over data in the next cycle.

**Addresses**
- An address such as josé@example.com or a/b=c@example.com can sign up, but can't be invited.

## What's proved, and what's only tested
The proofs start at the request that the server gets, and stop at its reply. So apart from the counter's arithmetic, **the page is only tested,** including that it sends what you typed. They don't rule out a request that panics, and they trust Stet's store and sign-in.

### Proved of every change
These hold for every mutation, and are checked again as each change is saved (src/rules.stet). Closing a plan deletes its data, and is the exception to any rule here that says something is kept.

**People**
- Only the account holder changes the plan or invites someone. They're always on it, and can only close it once they're alone on it.
- You only get onto a plan by starting it, or by accepting an invitation to your address that hasn't been declined. Only you or the holder can take you off it.
- An invitation stays until it's accepted or the holder ends it, even if it's declined.
- When you go off a plan, that hour is saved. It only changes if you come back and go off it again.
- Only you can enter your readings and heavy days, or save or clear your starting figure, and only on your own plan. Readings and heavy days are saved as the plan's, and a starting figure as yours alone.

**Readings**
- A reading is only entered in the cycle that it was taken in. New dates for the running cycle have to hold all of its readings.
- You can't enter a reading while your starting figure is for another first day.
- A reading is never dated in the future, except that it may share the day and hour of your last one if the plan's clock has gone back.
- Your total in a cycle only falls if you take back your latest reading, and a reading that's an hour old is never changed or removed. The next line is the one exception.
- When the holder moves the first day earlier, readings can move from closed cycles to the running one. None is altered, lost or doubled, and a closed cycle keeps just those from before that day.

**Cycles**
- A cycle is saved with the dates that the plan's terms give for that day.
- It only closes when it's over, or when it has readings and its first day moves later. One that's closed early keeps its dates and readings, so it can overlap the next, where your total for the same day can be lower.
- A closed cycle only changes when an earlier first day takes some of its days. It then ends the day before, and can only be deleted if it has no reading or top-up left.
- No cycle starts over: no two of a plan's cycles have the same number or first day. Any first day that an earlier release repeated is left as it is.

**Extra data**
- Only the holder adds or removes a top-up, and only in the running cycle. It can't be added for a day in the future.
- Each top-up counts in exactly one cycle, whose dates hold its day. New dates never alter, lose or double one.
- Only the holder changes a carried-over figure, and only enters one while the setting is on. Turning the setting off clears it.
- A carried-over figure never follows the cycle to another first day. That's proved for when the holder moves the day. That the next cycle starts with none after a renewal is only tested.

The proofs about cycles and top-ups assume that the saved rows agree with one another (src/invariants.stet). Every change is proved to keep that true, and a new release checks it before it starts.

### Proved of the board
These are about the board that the server sends (src/board.stet).
- Everyone on a plan gets its board for the running cycle, and nobody else gets one. Every member is listed on it.
- "Known" is the sum of everyone's latest readings in that cycle, counting those who have left. The readings that are listed add up to it, and each is that person's latest.
- Someone who is marked as having left is never named. Of the rest, the board names whoever has the most in doubt, or nobody if that's 0.05 GB or less. That everyone who has left is marked so is only tested.
- The pool is the cycle's allowance, plus its carried-over figure, plus each of its top-ups once.
- The range at the renewal never goes below what's known.
- The board says that the data has run out if the readings reach the pool, and never otherwise. It never says that the data should last if the top of the range reaches the pool.
- Unless it's waiting for a reading or says that the data should last, it says how much to buy. The amounts are the least multiples of 0.1 GB that would put the pool above the forecast, and above the top of its range.

### Proved of single requests and functions
- **A reading** that's accepted becomes your latest, with the total and any day that were sent. One that's taken "right now" is never dated before your last (src/readings.stet).
- **A starting figure** that's accepted is saved as it was sent, for the first day that it was typed for. Saving or clearing one changes nothing else, and asking for one gives you just your own, for the plan that you're on (src/starting_figures.stet).
- **A counter** in GB is accepted if it's from your figure to 10,000 GB, and refused otherwise. Your total is the difference. That holds for MB too, but rounding them to GB is only tested. No negative amount becomes a total (site/src/reading_card.stet).
- **The figure that the page subtracts** is sent with the total, so the server could work out your counter, though it doesn't save it. The reading is refused unless that figure is your own for this cycle's first day, or you have no figure and none was subtracted (src/readings.stet).
- **New terms** never alter, lose or double a reading. They only close the running cycle, or give its readings a later first day, if the request says that the holder chose that (src/plans.stet).
- **A top-up or a carried-over figure** that's accepted is saved as it was sent, for the first day that it was typed for. Removing a top-up removes no other, and none of this changes a reading (src/top_ups.stet, src/carried_over.stet).
- **The verdict** is always "should last" once there's a reading and the pool is above the range (src/forecast.stet).
- **A cycle** runs from one month's renewal day to the next month's (share/cycle.stet).
- **An invitation** can only be accepted once (src/invitations.stet).
- **Leaving or closing** only acts on the plan that the request names (src/family.stet). Closing deletes its readings, heavy days, top-ups, starting figures and past cycles, and no other plan's (src/state.stet).

### Checked by the compiler
Saved readings, and the amounts of heavy days and top-ups, can only be opened for a member of their plan. A starting figure can only be opened for its owner, and the code for the board and History never asks for one. The rules that check each change are allowed to open any of these. This limits the app's code, and hides nothing from whoever has the server's disk.

### Checked as the program runs
- Only staff set someone else's name.
- A refusal of new dates only names a day once the same change has been tried for that day, on a copy of the plan's rows.
- A closed plan leaves no members, invitations or record of who left.
- A list of readings never falls, whether it's built or loaded. For those that src/tally.stet builds, that's proved too.

### Only tested
- That a fair request is accepted. src/model.tests compares the server with a plain model for that, over generated weeks of readings, starting figures, extra data, renewals and new terms.
- What day and hour it is in a plan's time zone, and which address is a person's. The rules share those helpers with the code.
- The size of each estimate and its doubt. The proofs would hold if all of them were 0, so it's tests that keep the board from saying "should last" too readily.
- That extra data never changes an estimate of use or who is named in its own cycle, and only changes a later one's through the limit on a first guess. src/top_ups.tests compares a plan with a twin that has none, over generated months. That the safe amount makes the data last, where it can be recorded, rests on this too.
- That a carried-over figure stays while its first day does, and never comes back.
- The run-out dates, the daily figures, the chart, History, and that everyone who is invited, has declined or has just left is listed.
- That accepting or declining an invitation never changes Known, an estimate or the verdict, that leaving never lowers the use so far, that raising a flag never lowers the forecast, and the limit on a first guess. Each is tried on generated cases.
- When dates move: that the holder is asked before readings or top-ups come back, that readings come back in the order taken, that a shortened cycle's dates hold the readings that it keeps, and the top-up that a refusal names. src/model.tests also waits for each day that a refusal promises, and tries the change again.
- The limits on people, on a cycle's top-ups and on a heavy day's date, and who may manage accounts.
- That outsiders learn nothing of a plan's readings, heavy days, extra data or terms, and that not even the holder can tell who has a starting figure. src/access.tests plays a scene with and without each secret, and lists any request that it couldn't make up.
- That the page shows estimates apart from readings, and asks about a reading or a carried-over figure that looks too large.

## The code
- src/state.stet is the saved data, and src/access.stet says who may see and do what. src/known.stet defines "Known" for the proofs, and src/same_readings.stet that no reading is altered, lost or doubled.
- src/plans.stet moves a cycle's dates, and src/reopening.stet brings readings back from closed cycles.
- src/starting_figures.stet keeps each person's starting figure, and site/src/reading_card.stet subtracts it.
- src/top_ups.stet and src/carried_over.stet add to the pool.
- src/lines.stet turns that data into phones, src/usage.stet estimates one, and src/forecast.stet adds them up.
- site/src/ is the page, and share/ is what both sides use. The .tests files in src/ open the page for several people at once.

The page uses Stet's look, data tables, dialogs, toasts and combobox. The board's people are a list and not a data table, since each row is mostly a bar and their order is the point. So are the pool's parts, which read as a sum and have nothing to sort. It leaves out widgets/relative_time, since a reading's age is counted in the plan's days and not the device's.

## Putting it online
Stet's pages are experimental, and `stet doc KNOWN.pages` lists their known bugs.

For a hosting service, run `stet release --verify --target x86_64-linux-gnu` and then `stet deploy docker`, which adds a Dockerfile and out/backup. Ship everything in out/, and give it these settings. `stet doc DEPLOY BACKUPS` has the rest.
- HOST=0.0.0.0 serves other machines, and PORT is 8080 by default. HOSTS lists the names that people call it by, separated by commas, such as notes.example.com or a router's nas.lan or nas.fritz.box. The server refuses any other, apart from an address or a local name such as localhost.
- STET_BEHIND_PROXY=https says that a proxy in front of it handles TLS. With no proxy, as on a local network, set it to `none`. Passwords and cookies then travel unencrypted.
- DATA is the folder that it saves in, which has to be on a disk that lasts. After the first start, set DATA_THERE=1, so that it won't start empty if that disk is missing. Back it up with `out/backup --from FOLDER --to NEW_FOLDER`, and never with cp.
- ADMIN_EMAIL and ADMIN_PASSWORD add an admin. An admin is optional, manages accounts at /people and can demote or disable other admins, but sees nothing of a plan that they aren't on. Use an address that's yours, since its mail can reset the password. If no admin can sign in, a new address adds another.
- SMTP is the mail relay's HOST:PORT, and SMTP_LOGIN is user:password@HOST if it needs a login. MAIL_FROM is the sender's address, and SITE_URL is where a mail's links lead.
