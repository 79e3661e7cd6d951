# When They Travel

Commission for a travel agency. Advisers hand in bookings, and a manager accepts or returns them. A month's sales set the rate for all of that month's bookings, each is payable after its trip departs, and a cancellation reprices the month in which it was sold. Advisers see what's payable, what's waiting, and which single cancellation would drop them a tier. Managers issue statements, which never change.

SPEC.md is the brief. NOTES.md has the rules, and the questions that the brief left open.

## Starting it

    ADMIN_EMAIL=you@example.com ADMIN_PASSWORD=a-long-password stet run

Open http://127.0.0.1:8080 and sign in with those. That makes you the first manager, and the first screen leads you to set the tiers and invite advisers. `stet run` prints each invitation's link in place of mailing it. It needs Node 22.15 or later.

    stet prove --thorough               # proves the claims
    stet test --thorough --scripts      # runs the tests, some of them in Chromium
    stet accept                         # records the saved types, after they change

## What's proved
For every mutation, including any that's added later (src/rules.stet):
- A new statement's amount is the commission earned on departed trips, minus the earlier statements. Gathering an adviser's rows for that sum, and finding today's date, are only tested.
- A statement is never changed or removed, and is issued by a manager who isn't its adviser.
- A booking's figures count only once a manager who isn't its adviser has accepted them.
- A booking stays with the adviser who handed it in, and no other adviser can change it.
- Only a manager changes the tiers, and never those that are found to price a month that has ended. Finding those is only tested.

For any bookings and tiers (src/ledger.stet, src/books.stet and share/):
- A month's rate is the best one in its plan that its accepted sales reach, and a booking's commission is its value at that rate, to the nearest cent.
- Nothing is earned on a trip that hasn't departed or isn't accepted.
- A cancellation reprices only the month of the sale, and never raises a commission.
- The test of whether a booking holds up its tier is true just when canceling it would lower the rate. Which of those bookings a screen lists, and the costs beside them, are only tested.
- Once a statement is issued, the statements add up to exactly what's been earned.

Apart from the rules themselves, one function gives access to an adviser's bookings and statements, and it's proved to admit only that adviser and managers. That each query passes it the real caller is only tested.

## What's checked or tested
- **Checked on every save:** a reference belongs to one booking at a time, by the store's unique index, and a statement's lines add up to its amount.
- **Tested against separate sums:** totals, statements and the cost of each cancellation, on generated histories (src/slow_model.tests), and on 8,000 bookings in the built server (test/large_agency.py).
- **Tested in scenes:** each person's actions and refusals, stale screens, people acting at once, lost replies and restarts. Two runs that differ only in one adviser's sales send another adviser the same replies.
- Nothing about the page is proved. Its tests read back the figures, lists and bars, and compare them with answers that were worked out by hand.

The app records what's owed, and doesn't move money. An adviser can learn that a reference is taken, though not by whom. Any manager can demote or disable any other.

## Finding your way
- share/ has what both sides know: money, tiers, a booking's life and a statement's shape.
- src/ is the server. Start with state.stet, rules.stet and access.stet, and then ledger.stet and books.stet, which do the sums. Most of the other files export what the screens call.
- site/src/ is the page, with a file for each screen.

The page uses Stet's look, data tables, dialogs, menus, toasts, tooltips and combobox. The review queue and the short lists of people, risks and pending statements aren't data tables, since each entry is a few lines with its own buttons or links, and has no columns to sort. Stet has no part for charts, so the tier ladder and the bars are drawn by hand.

## Putting it online
For a hosting service, run `stet release --verify --target x86_64-linux-gnu` and then `stet deploy docker`, which adds a Dockerfile and out/backup. Ship everything in out/, and give it these settings. `stet doc DEPLOY BACKUPS` has the rest.
- HOST=0.0.0.0 serves other machines, and PORT is 8080 by default. HOSTS lists the names that people call it by, separated by commas, such as notes.example.com or a router's nas.lan or nas.fritz.box. The server refuses any other, apart from an address or a local name such as localhost.
- STET_BEHIND_PROXY=https says that a proxy in front of it handles TLS. With no proxy, as on a local network, set it to `none`. Passwords and cookies then travel unencrypted.
- DATA is the folder that it saves in, which has to be on a disk that lasts. After the first start, set DATA_THERE=1, so that it won't start empty if that disk is missing. Back it up with `out/backup --from FOLDER --to NEW_FOLDER`, and never with cp.
- ADMIN_EMAIL and ADMIN_PASSWORD add a manager. Use an address that's yours, since its mail can reset the password. If no manager can sign in, a new address adds another.
- SMTP is the mail relay's HOST:PORT, and SMTP_LOGIN is user:password@HOST if it needs a login. MAIL_FROM is the sender's address, and SITE_URL is where a mail's links lead. Nobody can be invited until these are set.
