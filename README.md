# Will the Data Last

This web app is for a family that shares one mobile data allowance. Now and then, each person types in the running total from their own phone. The board shows what's known to have been used, estimates what has been used since, and says whether the data will last until the plan renews. It also names the person whose fresh reading would help most. One server can hold many families.

## Try it
Start the server from this folder. It needs Node 22.15 or later, and no settings.

    stet run --watch

1. Open http://127.0.0.1:8081, choose **Create an account**, and join as Ann with ann@example.com. The terminal prints the code that would be mailed to her.
2. Start a plan called The Parks, with an allowance of 40 GB. For **Renews on day**, enter the day of the month that it was a week ago. Ann is now the plan's account holder.
3. Choose **Invite your family**, and invite Bo at bo@example.com.
4. Go back to **Board**, type 8 under **Your reading**, and save it.
5. Open the same address in a private window, join as Bo with bo@example.com, and accept Ann's invitation.
6. Type 4 as Bo's reading, set **As of** to three days ago, and save it.

The board now says that 12 GB is known to be used, and that another 2 to 3 GB has probably been used since. It warns that the data may run out in about two weeks, and names Bo, whose reading is three days old.

## Using it
**Readings.** Enter all that you've used since the plan renewed, which is when a new *cycle* begins. Each reading replaces your last. If you expect to use a lot on some day, flag it as a heavy day, and the forecast allows for it.

**Invitations.** The app sends no mail for an invitation, so tell the person yourself. They count in the forecast at once, since their phone is already using data. Even if they decline, they count until you withdraw the invitation.

**A counter that doesn't reset.** Most iPhones keep counting when the plan renews. Open "My phone's counter doesn't reset" and save a starting figure, which is what your counter showed when the cycle began. Then type the counter as it's shown, and the page saves the difference as your total. The rest of the family only sees that total. Each cycle needs a new starting figure.

**Extra data.** The account holder records top-ups on the board. If your carrier carries unused data over, they turn that on from the Plan screen, and enter the carrier's amount on the board each cycle. Both add to the allowance, and the sum is called the *pool*.

NOTES.md has the rest of the rules, and says who may do what.

## How it estimates
Each person is taken to have kept up their pace since their last reading, plus any heavy days that they've flagged. A pace is their total so far, blended with three days of a first guess. That guess is their pace last cycle, or else an even share of the allowance, and it has a limit so that an old typo can't run away with the forecast. Past heavy days are left out of the total as far as the readings leave room for them, up to half of it.

The range allows a pace to be off by 60% with no reading, and by about 20% near a cycle's end. A heavy day may be off by half. Someone who has left is estimated up to the hour they left, unless they're invited back, when they're estimated as a member is.

## Limits
**Sizes**
- A person is on one plan at a time. A plan has up to 10 people, counting those who are invited or have declined.
- Amounts are in GB to two places, and go up to 10,000. An allowance, a top-up or a heavy day is at least 0.01 GB.
- A person can enter 500 readings in a cycle, and the holder can record top-ups until it has 30. An earlier first day can bring back more of either.
- A heavy day is today or within the next 60 days. It can have up to 1,000 GB, and a note of 80 characters.
- History shows the last 24 cycles.

**Mistakes that stay**
- You can only take back your latest reading, and only for an hour, or until the cycle ends if that's sooner. After that, your total can't fall until the plan renews, and a typo can stay in History.
- Correcting a starting figure only affects later readings, so check it before you use it.
- A second flag for a day replaces your first with no warning.
- Someone who was let in by mistake stays in the estimate until the renewal.
- Someone who was removed can still change the name that the board and History show.

**Where the forecast can mislead**
- Its percentages are rules of thumb. They haven't been fitted to real use, so the range isn't a statistical guarantee.
- After the first day moves earlier, a total that was counted from the later day replaces the one that comes back from History. What was used before the later day is then missed.
- When someone leaves, the others' even share grows for past days too.
- A reading as of an earlier day counts as taken at noon, so half of that day's flag can count twice.
- A top-up ends when the plan renews, even if your carrier lets it run on. To count what's left of one, enter that as carried-over data in the next cycle.

**Addresses**
- An address such as josé@example.com or a/b=c@example.com can sign up, but can't be invited.

## What's proved, and what's only tested
`stet prove` proves the claims, and `stet test` runs the tests. The proofs cover the server from each request to its reply. They trust Stet's store and sign-in, and don't rule out a request that panics. Some assume that the saved rows agree with one another, which a new release checks before it starts.

**These are proved of every change to the saved data,** apart from closing a plan, which deletes its data. src/rules.stet has the exact rules, in this order.
- Only the account holder changes the plan or invites someone. Nobody else gets onto it without accepting an invitation, and only you or the holder can take you off the plan.
- No cycle starts over, and a past one only changes by giving up days to an earlier first day.
- Only you enter your readings. Your total only falls in a cycle if you take a reading back in its first hour, or an earlier first day moves readings.
- Only you change your heavy days and your starting figure. You can't enter a reading while that figure is out of date.
- Only the holder changes the extra data, and each top-up counts in exactly one cycle.
- New dates never alter, lose or double a reading or a top-up.

**These are proved of single requests.**
- A reading, a starting figure, a top-up or carried-over data that's accepted is saved as it was sent.
- Only a plan's members get its board. "Known" is the sum of everyone's latest readings, and the pool is the allowance plus the cycle's extra data.
- The range at the renewal is never below Known, and the board never says that the data should last if that range reaches the pool. The amounts to buy are the least, in steps of 0.1 GB, that would put the pool above the forecast and the range.
- Whoever is named has the most in doubt, of those who aren't marked as having left.

The compiler also checks that only a plan's members, and the rules, can open its readings and the amounts of its heavy days and top-ups. A starting figure opens only for its owner and the rules. That hides nothing from whoever has the server's disk.

**These are checked on every change, but not proved.** Only staff set someone else's name, and a closed plan leaves no members or invitations behind.

**These are only tested.**
- The size of each estimate and its doubt. The proofs would hold if all of them were 0. What NOTES.md says of how leaving, invitations, flags and extra data affect the estimates is tried on generated cases.
- The page, apart from its subtraction of a starting figure, which is proved.
- The run-out dates, the daily amounts, the chart, History, and the limits on people, top-ups and heavy days.
- That a fair request is accepted, and that a refusal keeps the day that it promises. src/model.tests compares the server with a plain model for these.
- What day it is in a plan's time zone, and which address is a person's, both of which the rules take on trust.
- That outsiders learn nothing of a plan, and that the holder can't tell who has a starting figure.

## The code
The server is in src/, the page is in site/src/, and share/ has what both use. AGENTS.md says where to find things.

The page uses Stet's look, data tables, dialogs, toasts and combobox. The board's people are a list and not a data table, since each row is mostly a bar and their order is the point. So are the pool's parts, which read as a sum and have nothing to sort. It leaves out widgets/relative_time, since a reading's age is counted in the plan's days and not the device's.

## Putting it online
Stet's pages are experimental, and `stet doc KNOWN.pages` lists their known bugs.

For a hosting service, run `stet release --verify --target x86_64-linux-gnu` and then `stet deploy docker`, which adds a Dockerfile and out/backup. Ship everything in out/, and give it these settings. `stet doc DEPLOY BACKUPS` has the rest.
- HOST=0.0.0.0 serves other machines, and PORT is 8080 by default. HOSTS lists the names that people call it by, separated by commas, such as notes.example.com or a router's nas.lan or nas.fritz.box. The server refuses any other, apart from an address or a local name such as localhost.
- STET_BEHIND_PROXY=https says that a proxy in front of it handles TLS. With no proxy, as on a local network, set it to `none`. Passwords and cookies then travel unencrypted.
- DATA is the folder that it saves in, which has to be on a disk that lasts. After the first start, set DATA_THERE=1, so that it won't start empty if that disk is missing. Back it up with `out/backup --from FOLDER --to NEW_FOLDER`, and never with cp.
- ADMIN_EMAIL and ADMIN_PASSWORD add an admin. An admin is optional, manages accounts at /people and can demote or disable other admins, but sees nothing of a plan that they aren't on. Use an address that's yours, since its mail can reset the password. If no admin can sign in, a new address adds another.
- SMTP is the mail relay's HOST:PORT, and SMTP_LOGIN is user:password@HOST if it needs a login. MAIL_FROM is the sender's address, and SITE_URL is where a mail's links lead.
