# When They Travel

Commission for a travel agency. Advisers hand in bookings, and a manager accepts or returns them. A month's sales set the rate for all of that month's bookings, each is payable after its trip departs, and a cancellation reprices the month in which it was sold. Advisers see what's payable, what's waiting, and which single cancellation would drop them a tier. They can ask to change an accepted booking, which a manager approves or declines. Managers issue statements, which wait for those decisions and then never change. A statement that takes money back by repricing a month names that month's canceled trips.

SPEC.md is the brief. NOTES.md has the rules, and the questions that the brief left open.

## Starting it

    ADMIN_EMAIL=you@example.com ADMIN_PASSWORD=a-long-password stet run

Open http://127.0.0.1:8080 and sign in with those. That makes you the first manager, and the first screen leads you to set the tiers and invite advisers. `stet run` prints each invitation's link in place of mailing it. It needs Node 22.15 or later.

    stet prove --thorough               # proves the claims
    stet test --thorough --scripts      # runs the tests, some of them in Chromium
    stet accept                         # records the saved types, after they change

## What's proved
The proofs take the server's clock, and Stet's store, sign-in and time zone data, on trust, and say nothing of a call that panics.

**For every mutation,** including any that's added later (src/rules.stet). These are about changes, so they don't cover rows that another release saved.
- A new statement's amount is the commission earned on its adviser's departed trips, minus their earlier statements. Its number, date and two totals are right, and it has one line for each booking whose commission has changed, with that booking's details, rate and figures, and a reason that fits its status and its last line. The words that are shown for a reason, and the names on a statement, are only tested.
- For each month in which a new statement has a "Month repriced" line that takes money back, it lists each of its adviser's canceled bookings once, and it lists no others. Each entry has that booking's reference, traveler and value, and the day of its last cancellation in the agency's time zone. They go by sale date and then by id. That ids follow the order of handing in, and the grouping under months, are only tested.
- A statement is never changed or removed, and is issued by a manager who isn't its adviser. Once there is one, the currency is fixed, and no change of time zone turns the date back.
- No statement is issued while its adviser has an open request on a booking that was sold in the month of a sale date on its lines.
- A booking's figures count only once a manager who isn't its adviser has accepted, corrected or approved them.
- Only its adviser makes a request or takes it back. It's on an accepted booking, has a reason, differs from the booking, and keeps the reference and the sale date. It's open until the booking's next step, whatever that is. That it holds what the adviser typed is only tested.
- Asking, taking back and declining leave a booking's details and status as they were. Only an open request is decided, by a manager who isn't its adviser. An approval gives the booking just what was asked for, and a decline has a reason.
- A booking stays with the adviser who handed it in, and no other adviser can change it. Its sale isn't dated in the future.
- Each change to a booking is one step that its status allows, by someone who may take it. The step is added to its history, with who took it and when, and nothing there is ever rewritten.
- An adviser can't hand in a booking while 1,000 of theirs are in review, returned or withdrawn, or add to a history of 50 steps except to withdraw, cancel or take back a request. Which bookings are counted toward the 1,000 is only tested.
- An accepted booking's month has tiers, and only a manager changes the tiers. No change by a manager alters the tiers of a month in which they then have a booking that isn't withdrawn.
- A month that has ended with accepted or canceled sales stays under the same set of tiers, and that set can't be changed while a statement has a line in any month that it prices, up to this one. So an ended month with sales that's on a statement keeps its tiers for good. Returning or moving those sales doesn't reopen it, and nor does a new time zone. Setting the server's clock back into that month would.

**For requests** (src/review.stet, src/booking_steps.stet and src/ledger.stet):
- An approval saves just the details that the manager was shown, and no request is decided once its booking has had another step. That a page with out-of-date effects is refused too is only tested.
- The new rate that's foretold for an approval, and the changes to what's earned and what's waiting, are what it would bring, to the cent. Adding those to the adviser's totals for the form and the Review screen is only tested.

**For statements** (src/statements.stet):
- One is issued only with the number, amount, lines, canceled trips and currency that the manager was shown.
- A new one's lines and canceled trips are all bookings of its own adviser's. The canceled trips add no line and alter no amount, since the rules above settle those without them.
- An issued statement is sent as it was saved, and each adviser's list of them has the saved names, numbers, dates and amounts. Joining those lists for the Statements screen is only tested.

**For any bookings and tiers** (src/state.stet, src/ledger.stet, src/books.stet and share/):
- An adviser's sums are made from all of their bookings and statements and nobody else's, with the saved tiers and the date in the agency's time zone.
- A month's rate is the best one in its plan that its accepted sales reach, and a booking's commission is its value at that rate, to the nearest cent.
- Nothing is earned on a trip that hasn't departed or isn't accepted.
- Totaling several advisers' amounts gives the sum of the positive ones as payable, and the rest as owed back. That the screens show those totals is only tested.
- A cancellation reprices only the month of the sale, and never raises a commission.
- Once a statement is issued, the statements add up to exactly what's been earned, and the next starts from what each booking has earned.

**For what the server sends** (src/earnings.stet, src/months.stet, src/home.stet and src/privacy.stet):
- An adviser's earnings and each of their months warn of exactly those accepted trips that haven't departed and whose cancellation would drop the tier. The cost in a warning is all the commission that would be lost.
- Their earnings give the right totals for what's payable, what's waiting and what's on statements. The other figures, such as the tables by month and a manager's view of the team, are only tested.
- Nothing that an adviser can read depends on anyone else's bookings, requests or statements, not even a count or a refusal. That covers the eleven queries that advisers may call today, which src/privacy.stet lists by hand. One that's left off that list is only tested. What a mutation's reply gives away, and that the other queries are refused to advisers, are only tested. Timing is neither proved nor tested.

## What's checked or tested
- **Checked on every save:** a reference belongs to one booking at a time, by the store's unique index, and only a manager sets someone else's name.
- **Checked whenever a statement is made:** its lines add up to its amount. It's proved that none exists without that, and only tested that the real ones pass.
- **Tested against separate sums:** totals, statements and their canceled trips, the cost of each cancellation and the effect of each request, on generated histories (src/slow_model.tests). Statements are also checked on 8,000 bookings in the built server, with a hold and approvals among 2,000 requests, and 1,999 canceled trips on one statement (test/large_agency.py).
- **Tested against a plain list:** that an invitation lasts just while its last sender is a manager, on generated steps (src/people.tests).
- **Tested in scenes:** that each person's fair actions go through and the rest are refused, that nobody gets in uninvited, stale screens, people acting at once, lost replies, restarts, the order of the Review screen, which statements are shown as held, which declines are shown, and that an overlong search is refused. Two runs that differ only in one adviser's sales send another adviser the same replies, from every route.
- Nothing about the page is proved. Its tests read back the figures, lists and bars, and compare them with answers that were worked out by hand. A statement's amounts and canceled trips are measured in Chromium, in windows from 320 to 1,920 pixels wide and with print styles. The CSV's amounts and addresses are also read back for generated advisers. An adviser's first screen shows the three costliest warnings of each month, and links to the rest.

The app records what's owed, and doesn't move money. An adviser can learn that a reference is taken, though not by whom. Any manager can demote or disable any other.

## Finding your way
- share/ has what both sides know: money, tiers, a booking's life and a statement's shape.
- src/ is the server. Start with state.stet, rules.stet and access.stet, and then ledger.stet and books.stet, which do the sums. proposals.stet works out what a request would do, closed_months.stet says which tiers can't be changed, and privacy.stet and src/proofs/ have only proofs. Most of the other files export what the screens call.
- site/src/ is the page, with a file for each screen.

The page uses Stet's look, data tables, dialogs, menus, toasts, tooltips and combobox. The review queue and the short lists of people, risks, pending statements and a request's changes aren't data tables, since each entry is a few lines with its own buttons or links, and has no columns to sort. A statement's canceled trips are a data table for each month, and not one `GroupedTable`, whose groups fold and which draws only the rows in view. Stet has no part for charts, so the tier ladder and the bars are drawn by hand.

## Putting it online
For a hosting service, run `stet release --verify --target x86_64-linux-gnu` and then `stet deploy docker`, which adds a Dockerfile and out/backup. Ship everything in out/, and give it these settings. `stet doc DEPLOY BACKUPS` has the rest.
- HOST=0.0.0.0 serves other machines, and PORT is 8080 by default. HOSTS lists the names that people call it by, separated by commas, such as notes.example.com or a router's nas.lan or nas.fritz.box. The server refuses any other, apart from an address or a local name such as localhost.
- STET_BEHIND_PROXY=https says that a proxy in front of it handles TLS. With no proxy, as on a local network, set it to `none`. Passwords and cookies then travel unencrypted.
- DATA is the folder that it saves in, which has to be on a disk that lasts. After the first start, set DATA_THERE=1, so that it won't start empty if that disk is missing. Back it up with `out/backup --from FOLDER --to NEW_FOLDER`, and never with cp.
- ADMIN_EMAIL and ADMIN_PASSWORD add a manager. Use an address that's yours, since its mail can reset the password. If no manager can sign in, a new address adds another.
- SMTP is the mail relay's HOST:PORT, and SMTP_LOGIN is user:password@HOST if it needs a login. MAIL_FROM is the sender's address, and SITE_URL is where a mail's links lead. Nobody can be invited until these are set.
