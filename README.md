# Will the Data Last

A board for a family that shares mobile data. Everyone types in their own phone's running total now and then. The board keeps what's known apart from what has probably been used since, charts when the pool may run out, and names the person whose fresh reading would matter most.

    stet run --watch    # serves it at http://127.0.0.1:8081, and needs Node 22.15 or later
    stet test           # runs the tests
    stet prove          # proves the claims

It needs no settings. Create an account, with the code that the terminal prints in place of a mail, and start a plan. That makes you its account holder, and you invite the others from the Plan screen. One server can hold many families. NOTES.md has the rules, and who may do what.

## How it estimates
Each person is taken to have kept up their pace since their last reading, plus any heavy days that they've flagged. A pace is their total so far, blended with three days of a first guess, which is their pace last cycle or else an even share of the allowance. It's allowed to be off by 60% with no reading, and by about 20% near a cycle's end. A heavy day may be off by half. Whoever has the most GB in doubt today is named.

Those percentages are rules of thumb. They haven't been fitted to real use, so the range isn't a statistical guarantee.

## What's proved, and what's only tested
Proved for every mutation, and checked again at each change (src/rules.stet):
- People only enter their own readings and heavy days, on their own plan.
- A reading is only saved in the cycle that it was taken in. Once it's an hour old, it's never changed or removed, unless the plan is closed.
- Only the account holder changes the plan or invites someone, and they're always on it.
- Nobody gets onto a plan unless they start it or accept an invitation to their address. Only they or the holder take them off it.

Proved of the functions that decide (src/tally.stet, src/forecast.stet):
- An accepted reading replaces the person's total, and a lower one is refused.
- The forecast's range never goes below what's known. It says that the data has run out just when the readings reach the allowance, and never says that it should last if the top of the range does.
- Nobody has more in doubt than the person who is named.

Checked as each change is saved: a person's saved readings never fall, and new dates never carry a reading into another cycle. The compiler checks that saved readings and heavy days can only be opened for a member of their plan, or by those rules.

Only tested: the size of each estimate, the run-out dates, which cycle is running, the small helpers that the rules share with the code (such as who is on a plan), gathering the right readings for the forecast, that outsiders learn nothing, and everything on the page.

## The code
- src/state.stet is the saved data, and src/access.stet says who may see and do what.
- src/lines.stet turns that data into phones, src/usage.stet estimates one, and src/forecast.stet adds them up.
- site/src/ is the page, and share/ is what both sides use. The .tests files in src/ open the page for several people at once.

The page uses Stet's look, data tables, dialogs, toasts and combobox. The board's people are a list and not a data table, since each row is mostly a bar and their order is the point. It leaves out widgets/relative_time, since a reading's age is counted in the plan's days and not the device's.

## Putting it online
Stet's pages are experimental, and `stet doc KNOWN.pages` lists their known bugs.

For a hosting service, run `stet release --verify --target x86_64-linux-gnu` and then `stet deploy docker`, which adds a Dockerfile and out/backup. Ship everything in out/, and give it these settings. `stet doc DEPLOY BACKUPS` has the rest.
- HOST=0.0.0.0 serves other machines, and PORT is 8080 by default. HOSTS lists the names that people call it by, separated by commas, such as notes.example.com or a router's nas.lan or nas.fritz.box. The server refuses any other, apart from an address or a local name such as localhost.
- STET_BEHIND_PROXY=https says that a proxy in front of it handles TLS. With no proxy, as on a local network, set it to `none`. Passwords and cookies then travel unencrypted.
- DATA is the folder that it saves in, which has to be on a disk that lasts. After the first start, set DATA_THERE=1, so that it won't start empty if that disk is missing. Back it up with `out/backup --from FOLDER --to NEW_FOLDER`, and never with cp.
- ADMIN_EMAIL and ADMIN_PASSWORD add an admin. An admin is optional, manages accounts at /people and can demote or disable other admins, but sees nothing of a plan that they aren't on. Use an address that's yours, since its mail can reset the password. If no admin can sign in, a new address adds another.
- SMTP is the mail relay's HOST:PORT, and SMTP_LOGIN is user:password@HOST if it needs a login. MAIL_FROM is the sender's address, and SITE_URL is where a mail's links lead.
