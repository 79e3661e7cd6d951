# When They Travel

Commission for a travel agency. Advisers hand in bookings, and a manager accepts or returns them. A month's sales set the rate for all of that month's bookings, each is payable after its trip departs, and a cancellation reprices the month in which it was sold. Advisers see what's payable, what's waiting, and which single cancellation would drop them a tier. They can ask to change an accepted booking, which a manager approves or declines. Managers issue statements, which wait for those decisions and then never change. A statement that takes money back by repricing a month names that month's canceled trips.

A sale date, a departure date or the first month of new tiers needs a year from 2000 to ten years after this one, in the agency's time zone. A date that's already saved isn't checked while it's left as it is.

SPEC.md is the brief. NOTES.md has the rules, including those that the brief left open.

## Starting it

    ADMIN_EMAIL=you@example.com ADMIN_PASSWORD=a-long-password stet run

Open http://127.0.0.1:8080 and sign in with those. That makes you the first manager, and the first screen leads you to set the tiers and invite advisers. `stet run` prints each invitation's link in place of mailing it. It needs Node 22.15 or later.

    stet prove --thorough               # proves the claims
    stet test --thorough --scripts      # runs the tests, some of them in Chromium
    stet accept                         # records the saved types, after they change

## What's proved
The proofs are about what the server saves and sends. They all have these limits:
- They trust the server's clock, and Stet's store, sign-in and time zone data. They say nothing of a call that panics, or of data that another release saved.
- They show that a wrong change is never saved. That a fair one goes through, and holds what the person typed, is only tested.
- Nothing about the page is proved. Below, "what the manager was shown" means what their page sent back.

**Bookings** (src/rules.stet, which covers every mutation, including any that's added later)
- A booking stays with the adviser who handed it in, and no other adviser can change it. Its sale isn't dated in the future.
- No change gives it or its request a date with a year outside the limit above, unless that date was already saved there. A departure may pass between a booking and its open request. That the forms name the allowed years, and let a saved date stay, is only tested.
- Its figures count only once a manager who isn't its adviser has accepted, corrected or approved them.
- Each change is one step that the booking's status allows, by someone who may take it. The history records who and when, and is never rewritten.
- An adviser can't hand in a booking while 1,000 of theirs are in review, returned or withdrawn. Once a history has 50 steps, they can only withdraw, cancel or take back a request. Those two numbers, and which bookings count toward the 1,000, are only tested.

**Requests** (src/rules.stet, src/review.stet and src/ledger.stet)
- Only its adviser asks to change a booking, or takes that back. A request is on an accepted booking, has a reason, and changes something other than the reference or the sale date. The booking's next step ends it.
- Asking, taking back and declining leave the booking's details and status as they were.
- Only an open request is decided, by a manager who isn't its adviser. A decline has a reason.
- An approval gives the booking just the details that were asked for, and that the manager was shown. Refusing a decision from a page that's out of date in any other way is only tested.
- The forecast for an approval has the right new rate, and the right changes to what's earned and waiting. Turning those into the figures on the form and the Review screen is only tested.

**Tiers** (src/rules.stet)
- Only a manager changes the tiers, and never for a month in which they have a booking that isn't withdrawn. They can still move a booking of theirs into that month afterward.
- New tiers start in a year that's within the limit above.
- An accepted booking's month always has tiers.
- A month that has ended with accepted or canceled sales stays under the same set of tiers, even if those sales are returned or moved, or the time zone changes.
- That set's rates and thresholds can still be changed, but only until a statement has a line in a month that it prices. So an ended month with sales that's on a statement keeps its tiers for good.

**Commission** (src/state.stet, src/ledger.stet and share/)
- An adviser's sums use all of their bookings and statements and nobody else's, with the saved tiers and the date in the agency's time zone.
- A month's rate is the best one that its accepted sales reach. A booking's commission is its value at that rate, to the nearest cent.
- Nothing is earned on a trip that hasn't departed or isn't accepted.
- A cancellation reprices only the month of the sale, and never raises a commission.
- Canceling or returning an accepted booking lowers the next statement by exactly the figure that's sent for its page, if nothing else changes first. That the page and its forms show that figure is only tested.
- In a total for several advisers, what's payable and what's owed back are summed separately.

**Statements** (src/rules.stet, src/books.stet and src/statements.stet)
- A new statement's amount is the commission earned on its adviser's departed trips, minus their earlier statements. So once it's issued, their statements add up to exactly what they've earned.
- Its number, date and two totals are right. It has one line for each booking whose commission has changed, with the right details, rate, figures and reason. The people's names on it are only tested.
- Where a "Month repriced" line takes money back, it lists each of the adviser's canceled bookings that were sold in that month, once. It lists no others, so a deduction with any other reason names none.
- Each of those entries has the right reference, traveler, value and day of its last cancellation. They go by sale date. That ties go in the order of handing in is only tested.
- That list adds no line and alters no amount. The lines and the list have only that adviser's bookings.
- It's issued by a manager who isn't its adviser, and only with the number, amount, lines, canceled trips and currency that they were shown.
- It isn't issued while its adviser has an open request in a month of sale that it has a line in.
- It's never changed or removed, and is sent as it was saved. The list on the Statements screen is proved to match for each adviser, and joining those lists is only tested.
- Once there's a statement, the currency is fixed, and no change of time zone turns the date back.

**What an adviser is sent** (src/earnings.stet, src/months.stet, src/home.stet and src/privacy.stet)
- Their totals for what's payable, what's waiting and what's on statements are right.
- They're warned of exactly those accepted trips that haven't departed and whose cancellation would drop a tier. The cost in a warning is all the commission that would be lost.
- Other figures are only tested, such as the tables by month, the rest of those on a booking's own page, and a manager's view of the team.
- What an adviser looks up never depends on anyone else's bookings, requests or statements. That's proved for the eleven queries that advisers may call today, which src/privacy.stet lists by hand. That the rest are refused to them is only tested.
- The reply to a change isn't covered by that proof, and is only tested. It does tell an adviser that a reference is taken, though not by whom. What timing gives away is neither proved nor tested.

## What's checked or tested
- **Checked on every save:** a reference belongs to one booking at a time, by the store's unique index, and only a manager sets someone else's name.
- **Checked whenever a statement is made:** its lines add up to its amount. It's proved that none exists without that, and only tested that the real ones pass.
- **Tested against separate sums:** totals, statements and their canceled trips, the cost of each cancellation and the effect of each request, on generated histories (src/slow_model.tests). Statements are also checked on 8,000 bookings in the built server, with a hold and approvals among 2,000 requests, and 1,999 canceled trips on one statement (test/large_agency.py).
- **Tested against a plain list:** that an invitation lasts just while its last sender is a manager, on generated steps (src/people.tests).
- **Tested in scenes:** that each person's fair actions go through and the rest are refused, that nobody gets in uninvited, stale screens, people acting at once, lost replies, restarts, the order of the Review screen, which statements are shown as held, which declines are shown, and that an overlong search is refused. Two runs that differ only in one adviser's sales send another adviser the same replies, from every route.
- **Tested on the page:** its tests read back the figures, lists and bars, and compare them with answers that were worked out by hand. The amounts on a statement's lines, and its canceled trips, are measured in Chromium, in windows from 320 to 1,920 pixels wide and with print styles. So are each screen's totals up to 999,999,999.99 and ladders of one to eight tiers, from 320 to 1,280 pixels, and which way a change's arrow points in Hebrew and Arabic. Each link in the menu is clicked, for both roles. The CSV's amounts and addresses are also read back for generated advisers. An adviser's first screen shows the three costliest warnings of each month, and links to the rest.

The app records what's owed, and doesn't move money. Any manager can demote or disable any other.

## Finding your way
- share/ has what both sides know: money, tiers, the allowed years, a booking's life and a statement's shape.
- src/ is the server. Start with state.stet, rules.stet and access.stet, and then ledger.stet and books.stet, which do the sums. proposals.stet works out what a request would do, closed_months.stet says which tiers can't be changed, and privacy.stet and src/proofs/ have only proofs. Most of the other files export what the screens call.
- site/src/ is the page, with a file for each screen.

The page uses Stet's look, data tables, dialogs, menus, toasts, tooltips and combobox. The review queue and the short lists of people, risks, pending statements and a request's changes aren't data tables, since each entry is a few lines with its own buttons or links, and has no columns to sort. A statement's canceled trips are a data table for each month, and not one `GroupedTable`, whose groups fold and which draws only the rows in view. Stet has no part for charts, so the tier ladder and the bars are drawn by hand.

## Putting it online
For a hosting service, run `stet release --verify --target x86_64-linux-gnu` and then `stet deploy docker`, which adds a Dockerfile and out/backup. Ship everything in out/, and give it these settings. `stet doc DEPLOY BACKUPS` has the rest.
- HOST=0.0.0.0 serves other machines, and PORT is 8080 by default. HOSTS lists the names that people call it by, separated by commas, such as notes.example.com or a router's nas.lan or nas.fritz.box. The server refuses any other, apart from an address or a local name such as localhost.
- STET_BEHIND_PROXY=https says that a proxy in front of it handles TLS. With no proxy, as on a local network, set it to `none`. Passwords and cookies then travel unencrypted.
- DATA is the folder that it saves in, which has to be on a disk that lasts. After the first start, set DATA_THERE=1, so that it won't start empty if that disk is missing. Back it up with `out/backup --from FOLDER --to NEW_FOLDER`, and never with cp.
- ADMIN_EMAIL and ADMIN_PASSWORD add a manager. Use an address that's yours, since its mail can reset the password. If no manager can sign in, a new address adds another.
- SMTP is the mail relay's HOST:PORT, and SMTP_LOGIN is user:password@HOST if it needs a login. MAIL_FROM is the sender's address, and SITE_URL is where a mail's links lead. Nobody can be invited until these are set.
