# When They Travel

This web app works out what a travel agency owes its advisers in commission.

Advisers hand in their bookings, and a manager accepts or returns each one. An adviser's sales in a month reach a tier, which sets the rate for all of that month's bookings. Each booking is payable only after its trip departs, and if a trip is canceled, the month in which it was sold is repriced. Advisers see what's payable, what's waiting, and which single cancellation would drop them a tier. They can also ask to change an accepted booking, which a manager approves or declines.

A manager issues statements, which never change. Each is the commission now earned on departed trips, minus the earlier statements. The app only records what's owed, and doesn't move money.

SPEC.md is the brief, and NOTES.md has the rules.

## Trying it
This example takes one adviser from her first sale to a deduction. It starts with no saved data, and gives the same figures on any day.

1. **Start the app,** which needs Node 22.15 or later. It saves in the folder data/.

       ADMIN_EMAIL=you@example.com ADMIN_PASSWORD=a-long-password stet run

   Open http://127.0.0.1:8080 and sign in with that address and password. You're now the first manager.

2. **Set the tiers.** Open **Plan**, and press **New tiers**. Set the first month to January 2025, and press **Remove the top tier**. Leave tier 1 at 5%, have tier 2 start at 10000 with a rate of 8, and press **Save tiers**.

3. **Invite an adviser.** Open **People**, enter Ann and ann@example.com, and press **Invite**. `stet run` prints her link in the terminal in place of mailing it. Open that link in a private window, so that you stay signed in as the manager. Choose a password there, and sign in as Ann.

4. **Hand in two bookings.** As Ann, press **Hand in a booking** for each of these.

   | Booking reference | Value | Traveler | Trip | Sale date | Departure date |
   |-|-|-|-|-|-|
   | A1 | 4000 | The Lees | Lisbon | January 10, 2025 | February 20, 2025 |
   | A2 | 7000 | The Lees | Kyoto | January 15, 2025 | June 1 of next year |

5. **Accept them.** As the manager, open **Review**, and press **Accept** on both. January's sales come to $11,000, so both earn 8%. Ann's first screen now shows **$320.00** payable for A1, and **$560.00** waiting for A2. It also warns her that canceling A2 would drop January to 5%, with $680.00 at stake.

6. **Issue a statement.** As the manager, open **Statements**. Press **Issue** beside statement 1, which is for **$320.00**, and then **Issue it**.

7. **Cancel a trip.** As Ann, open **Bookings** and then A2, and press **Record a cancellation**. The form says that $120.00 comes off the next statement. Press **Cancel the booking**.

8. **Read the next statement.** Open **Statements**, and then statement 2. January is down to $4,000, so A1 now earns 5%. That's $200.00, minus the $320.00 on statement 1, so the statement is for **-$120.00**, which Ann owes back. Its one line is for A1, and says "Month repriced". Below that, it lists A2 as the canceled trip.

A sale date, a departure date or the first month of new tiers needs a year from 2000 to ten years after this one, in the agency's time zone. A date that's already saved isn't checked while it's left as it is.

## What's proved, and what's only tested
A proof covers every input, while a test tries only some. In short, it's proved that a statement pays just what has been earned and never changes, that a booking counts only once a manager accepts it, and that what an adviser looks up gives away no other adviser's sales. What the page shows is only tested.

All of the proofs have these limits:
- They're about what the server saves and sends, and nothing about the page is proved. Below, "what the manager was shown" means what their page sent back.
- They show that a wrong change is never saved. That a fair one goes through, and holds what the person typed, is only tested.
- They trust the server's clock, and Stet's store, sign-in and time zone data. They say nothing of a call that panics, or of data that another release saved.

### Commission
**Proved.** An adviser's sums use all of their bookings and statements and nobody else's, with the saved tiers and the date in the agency's time zone. A month's rate is the best one that its accepted sales reach, and a booking's commission is its value at that rate, to the nearest cent. Nothing is earned on a trip that hasn't departed or isn't accepted. In a total for several advisers, what's payable and what's owed back are summed separately.

A cancellation reprices only the month of the sale, and never raises a commission. Canceling or returning an accepted booking lowers the next statement by exactly the figure that's sent for its page, if nothing else changes first.

**Only tested.** The page and its forms show that figure.

### Statements
**Proved.** A new statement's amount is the commission earned on its adviser's departed trips, minus their earlier statements. So once it's issued, their statements add up to exactly what they've earned. Its number, date and two totals are right. It has one line for each booking whose commission has changed, with the right details, rate, figures and reason.

Where a "Month repriced" line takes money back, the statement lists each of the adviser's canceled bookings that were sold in that month, once, and it lists no others. They go by sale date, and each has the right reference, traveler, value and day of its last cancellation. That list adds no line and alters no amount, and both it and the lines have only that adviser's bookings.

A statement is issued by a manager who isn't its adviser, and only with the number, amount, lines, canceled trips and currency that they were shown. It isn't issued while its adviser has an open request in a month of sale that it has a line in. It's never changed or removed, and is sent as it was saved, both by itself and in its adviser's list. Once there's a statement, the currency can't change, and no change of time zone turns the date back.

**Checked whenever one is made.** A statement's lines add up to its amount. It's proved that none exists without that, and only tested that the real ones pass.

**Only tested.** The people's names on a statement are right, canceled trips with the same sale date go in the order of handing in, and the Statements screen joins the advisers' lists properly.

### Bookings
**Proved.** A booking stays with the adviser who handed it in, and no other adviser can change it. Its figures count only once a manager who isn't its adviser has accepted, corrected or approved them. Each change is one step that its status allows, by someone who may take it. The history records who and when, and is never rewritten.

A sale isn't dated in the future. No change gives a booking or its request a date outside the years above, unless that date was already saved there, though a departure may pass between a booking and its open request.

An adviser can't hand in a booking while 1,000 of theirs are in review, returned or withdrawn. Once a history has 50 steps, they can only withdraw, cancel or take back a request.

**Checked on every save.** A reference belongs to one booking at a time, by the store's unique index.

**Only tested.** Those limits are 1,000 and 50, and the right bookings count toward the 1,000. The forms name the allowed years, and let a saved date stay.

### Requests
**Proved.** Only its adviser asks to change a booking, or takes that back. A request is on an accepted booking, has a reason, and changes something other than the reference or the sale date. The booking's next step ends it. Asking, taking back and declining leave the booking's details and status as they were.

Only an open request is decided, by a manager who isn't its adviser, and a decline has a reason. An approval gives the booking just the details that were asked for, and that the manager was shown. Its forecast has the right new rate, and the right changes to what's earned and waiting.

**Only tested.** A decision is refused from a page that's out of date in any other way. The forecast is turned into the right figures on the form and the Review screen.

### Tiers
**Proved.** Only a manager changes the tiers, and never for a month in which they have a booking that isn't withdrawn, though they can still move a booking of theirs into that month afterward. New tiers start within the years above, and an accepted booking's month always has tiers.

A month that has ended with accepted or canceled sales stays under the same set of tiers, even if those sales are returned or moved, or the time zone changes. That set's rates and thresholds can be changed only until a statement has a line in a month that it prices. So an ended month with sales that's on a statement keeps its tiers for good.

### What an adviser is sent
**Proved.** Their totals for what's payable, what's waiting and what's on statements are right. They're warned of exactly those accepted trips that haven't departed and whose cancellation would drop a tier, and the cost in a warning is all the commission that would be lost.

What they look up never depends on anyone else's bookings, requests or statements. That covers the eleven queries that advisers may call today, which src/privacy.stet lists by hand.

**Only tested.** The other queries are refused to them, and the reply to a change gives nothing away, except that a reference is taken, though not by whom. Other figures are right, such as the tables by month, the rest of those on a booking's own page, and a manager's view of the team. Their first screen shows the three costliest warnings of each month, and links to the rest.

**Neither proved nor tested.** Nothing checks what timing gives away.

### People
**Checked on every save.** Only a manager sets someone else's name.

**Only tested.** Nobody gets in uninvited, and an invitation lasts just while its last sender is a manager. Any manager can demote or disable any other.

### How it's tested
- **Separate sums** check the totals, statements and their canceled trips, the cost of each cancellation and the effect of each request, on generated histories (src/slow_model.tests). Invitations are compared with a plain list, and the CSV is read back, on generated input too.
- **Scenes** run the real page and server with a simulated network and clock. They try each person's fair and unfair actions, stale screens, people acting at once, lost replies, restarts and an overlong search, and click each link in both menus. They read back figures, lists and bars, such as the Review screen's order and which holds and declines are shown, and compare them with answers that were worked out by hand. Two runs that differ only in one adviser's sales have to send another adviser the same replies, from every route. The example above is a scene too.
- **Chromium** measures a statement's amounts and canceled trips in windows from 320 to 1,920 pixels wide, and with print styles. From 320 to 1,280 pixels, it measures each screen's totals up to 999,999,999.99, and ladders of one to eight tiers. It also checks which way a change's arrow points in Hebrew and Arabic.
- **The built server** has its statements checked on 8,000 bookings, with a hold and approvals among 2,000 requests, and with 1,999 canceled trips on one statement (test/large_agency.py).

## Working on it

    stet prove --thorough               # proves the claims
    stet test --thorough --scripts      # runs the tests, some of them in Chromium
    stet accept                         # records the saved types, after they change

- share/ has what both sides know, which is money, tiers, the allowed years, a booking's life and a statement's shape.
- src/ is the server. To see how commission is worked out, read ledger.stet and then books.stet. What's proved about those two is in src/proofs/, under the same names.
- src/state.stet is what's saved, and rules.stet has the rules that are proved for every mutation, including any that's added later. access.stet says who may do what, closed_months.stet which tiers can't be changed, and proposals.stet what a request would do. Most of the other files export what the screens call.
- site/src/ is the page, with a file for each screen and its styles beside it.

The page uses Stet's look, data tables, dialogs, menus, toasts, tooltips and combobox. The review queue and the short lists of people, risks, pending statements and a request's changes aren't data tables, since each entry is a few lines with its own buttons or links, and has no columns to sort. A statement's canceled trips are a data table for each month, and not one `GroupedTable`, whose groups fold and which draws only the rows in view. Stet has no part for charts, so the tier ladder and the bars are drawn by hand.

## Putting it online
For a hosting service, run `stet release --verify --target x86_64-linux-gnu` and then `stet deploy docker`, which adds a Dockerfile and out/backup. Ship everything in out/, and give it these settings. `stet doc DEPLOY BACKUPS` has the rest.
- HOST=0.0.0.0 serves other machines, and PORT is 8080 by default. HOSTS lists the names that people call it by, separated by commas, such as notes.example.com or a router's nas.lan or nas.fritz.box. The server refuses any other, apart from an address or a local name such as localhost.
- STET_BEHIND_PROXY=https says that a proxy in front of it handles TLS. With no proxy, as on a local network, set it to `none`. Passwords and cookies then travel unencrypted.
- DATA is the folder that it saves in, which has to be on a disk that lasts. After the first start, set DATA_THERE=1, so that it won't start empty if that disk is missing. Back it up with `out/backup --from FOLDER --to NEW_FOLDER`, and never with cp.
- ADMIN_EMAIL and ADMIN_PASSWORD add a manager. Use an address that's yours, since its mail can reset the password. If no manager can sign in, a new address adds another.
- SMTP is the mail relay's HOST:PORT, and SMTP_LOGIN is user:password@HOST if it needs a login. MAIL_FROM is the sender's address, and SITE_URL is where a mail's links lead. Nobody can be invited until these are set.
