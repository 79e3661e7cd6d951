# Notes

## Open questions
There are none.

## Rules that always hold

### Who may do what
- An **adviser** hands in bookings, changes or withdraws their own until they're accepted, and records that one of their own trips is canceled. They can ask to change their own accepted booking, and replace that request or take it back, even once they've become a manager.
- A **manager** accepts, returns, corrects, cancels and reinstates bookings, and can withdraw one that isn't accepted. They also approve or decline requests, set the tiers, issue statements and invite people.
- Advisers see only their own bookings, requests, earnings and statements. Managers see everyone's. Everyone sees the tiers.
- Nobody accepts or corrects their own booking, decides their own request, or issues their own statement.
- No manager sets the tiers for a month in which they have a booking that isn't withdrawn, whether by adding, changing or removing a set.
- Nobody gets in without an invitation, and a visitor sees nothing.
- Every link in a person's menu opens its screen.

### Bookings
- A booking reference belongs to only one adviser, and is only claimed once.
- A booking stays with the adviser who handed it in, and is never deleted.
- Each change to a booking is one step that its status allows, and is added to its history with who made it and when. A history is never rewritten.
- A trip isn't sold in the future, and doesn't depart before it's sold.
- A sale or departure date that's handed in, changed, corrected or asked for has a year from 2000 to ten years after this one, in the agency's time zone. So does the first month of new tiers. A date that's already saved isn't checked while it's left as it is.
- Only bookings that a manager has accepted count, and a manager never accepts figures that they haven't seen.

### Requests
- A request is for a new value, departure date, traveler or trip on an accepted booking, and never for a new reference or sale date. It has a reason, and something in it differs from the booking.
- A booking has one open request at most.
- A request changes no earnings until a manager, who isn't its adviser, approves exactly what they saw. Approval works as a correction does.
- A decline has a reason, and leaves the booking as it was.
- Canceling, returning or correcting a booking ends its request unapproved, and nothing brings it back.
- The history records each request and how it ended.

### Commission
- An adviser's total of accepted sales in a month sets one rate for all of their bookings sold in that month.
- Nothing is payable on a trip until it has departed.
- A canceled trip earns nothing, and the month in which it was sold is repriced without it.
- Selling more never lowers a rate, and a cancellation never raises anyone's commission.
- What's said to come off the next statement is exactly what does, if nothing else changes first.
- Once a month with accepted sales has ended, the set of tiers that prices it is fixed, even if those sales are later canceled, returned or moved to another month. That set isn't removed, and no new one takes the month over.
- A month that has ended with sales, and is on a statement, keeps its tiers for good.
- An accepted booking's month always has tiers.

### Statements
- Each new statement equals the commission now earned on departed trips, minus everything on earlier statements. So nobody is paid twice.
- A statement never changes and is never removed, and a manager never issues one that has changed since they saw it.
- No statement is issued while its adviser has an open request in a month of sale that it has a line in. That goes by the sale dates on its lines, and holds even a statement on which the adviser owes money.
- A statement's lines add up to its amount. There's one for each booking whose commission has changed.
- For each month of sale in which a statement has a "Month repriced" line that takes money back, it lists all of the adviser's canceled bookings that were sold in that month, even one that has a line too.
- That list only explains. It adds no line, and alters no amount.
- A statement names only its own adviser's bookings.

## Other rules that you'd notice
- A trip is payable from the day after it departs, in the agency's time zone. It can still be canceled later, and its commission then comes back on the next statement.
- A statement can be negative, which shows what the adviser owes. It's on the record like any other, so later statements don't deduct it again.
- Any manager can demote or disable any other, even the first. A restart doesn't undo that, and it takes another manager, or a new address in ADMIN_EMAIL.
- Managers don't sell. An adviser who becomes a manager keeps their bookings, and another manager handles those and their statements. One manager is enough to appoint another.
- The server's clock is trusted. Setting it back can reopen an ended month's tiers, and offer a statement that takes back trips that were paid. Issuing that isn't refused.
- References are compared by their letters and digits alone, so `ab-123` is `AB 123`, but O and 0 differ. An adviser who tries a taken one learns that it's taken, but not by whom.
- A canceled booking keeps its reference. A withdrawn one frees it. To move a booking to the right adviser, a manager returns it and withdraws it, and that adviser hands it in.
- A form that refuses a year says which years are allowed, at that field, before any other complaint about the dates. A request gets no forecast while its year would be refused.
- A booking or a request that was saved with a year outside those can still be accepted, approved or handed in again. A new request can keep the departure that the booking or its open request has. Tiers that were saved with such a first month follow the usual rules, so those that have begun can't be removed.
- Returning a booking takes a reason. Returning an accepted one takes it out of its month until it's accepted again.
- A returned booking can come back with any detail changed, even its reference or sale date, and even if it has been paid. Its card on the Review screen shows the new details, and not what changed or that it was paid. Those are on the booking's own page.
- The form for reinstating gives no figures.
- A history shows each person's current name, and not the one that they had at the time. Two managers can have the same name.
- The form for a request, and the manager's view of it, show what approval would do to the month's rate and to all that the adviser has payable and waiting. A decision is refused if the request or those effects aren't what the page showed.
- On the Review screen, a booking's place goes by when it was first handed in, and a request's by when it was last asked. Sending an open request again unchanged does nothing.
- The forms for canceling, returning and correcting warn that they end the request, and are refused if the page hadn't yet shown it. Saving a correction with nothing changed leaves the request open.
- A decline's reason is on its adviser's first screen, even if they're now a manager, until they dismiss it or ask again on that booking. Dismissing isn't a step in the history.
- Wherever a change is shown, its arrow points from the old text to the new, in any script.
- A booking that's accepted late still counts toward the month of its sale, and may raise the rate of trips that have been paid.
- A booking can't be accepted until its month has tiers. A set of tiers lasts from its first month until the next set begins. Only a set that hasn't begun can be removed.
- A fixed set can still be changed until an issued statement has a line in any month that it prices, even this one. That goes by the sale date on the line. The form warns that ended months will be repriced. Advisers aren't told, and the old tiers aren't kept.
- A manager may move their own booking into a month whose tiers they set, while it's in review or returned. Another manager still has to accept it, and is shown the rate that it would get, but not who set it.
- Only managers are shown that a set of tiers is fixed, since that tells that someone has made a sale.
- The time zone can't be changed to one where it's still last month, if that month has ended with sales. Once there's a statement, it can't be changed to one where it's still yesterday. So going back by 24 hours or more takes two moves, by way of a zone between.
- A total that's exactly on a tier's threshold reaches that tier.
- Commission is rounded for each booking, to the nearest cent, with halves going up.
- The warnings about dropping a tier name only trips that haven't departed. Any accepted booking's own page says what canceling it would cost.
- That page, and its forms for canceling and returning, give what would come off the next statement as one figure: the trip's own commission if it has departed, plus what the month's other departed trips lose. It's given even if the rate stays the same, and left out if it's zero.
- A statement is issued only if some booking's commission has changed since the last one. The page sends its lines and canceled trips back to be compared, which limits it to 2 MB, or some thousands of them. One that's larger can't be issued, whole or in parts.
- A line says "Sale date corrected" in place of "Month repriced" if the booking's sale month differs from that on its last line. Any other reason comes first, and issued statements keep their words.
- The team's "Payable now", and the question for "Issue all", give the sum of the advisers' positive amounts. What any of them owes back is totaled separately.
- A held statement can be read, says why it's held, and links to those bookings. It counts in "Payable now". "Issue all" leaves it out, and says whose it is.
- Each line of a statement shows the departure date that its booking had when it was issued.
- Each line's amount is in view at any width, and on paper. Other tables, such as the bookings, the team and a month's, may have to be scrolled sideways to reach their amounts.
- From 320 pixels up, each screen's totals are whole, apart and in view, with their signs beside them, in any currency and up to 999,999,999.99.
- The tier ladder fits its card, with every rate and threshold readable. Where the tiers don't fit side by side, they're stacked from the lowest down, beside an upright bar.
- "Canceled trips in repriced months" is below a statement's lines, and is printed with it. Each entry has the reference, the traveler, the value and the day that the booking was last canceled, in the agency's time zone, and links to it. Months go oldest first, and their trips by sale date and then by when they were first handed in. A month with none is left out, and so is an empty section.
- That section is part of the statement. So it stays as it was issued, whatever is later canceled, reinstated or corrected, and in any new time zone. A statement is refused if its section has changed since the manager's page was drawn, even for the same amount.
- A deduction whose line has any reason but "Month repriced" names no canceled trips, even if a cancellation caused it.
- A statement that was issued before canceled trips were listed has no section for them, and never gains one.
- Two advisers can have the same name. So the last column of a manager's CSV is the adviser's email address, even for old statements and people who have left.
- A manager's lists include everyone who has ever handed in a booking, so someone who has left still gets statements as their trips depart.
- Disabling a manager, or making them an adviser, withdraws their unused invitations for good, and the page lists whom those were for. An invitation is that of the manager who sent it last. One from before senders were recorded is nobody's until it's sent again.
- A manager isn't told if an invitation can't be delivered. Only the server's log has that.
- Only a manager can change their own name. An adviser's is the one on their invitation.
- The agency has one currency, which is fixed once a statement has been issued. Changing it before then converts nothing.
- A search of the bookings can have up to 300 characters.
- An adviser can't change a booking that has 50 steps in its history, or make or replace a request on it. It can still be decided, canceled, or withdrawn and handed in again, and its open request can still be decided or taken back.
- An adviser can't hand in a booking while 1,000 of theirs are in review, returned or withdrawn. Withdrawn ones count for good, and nobody can clear them.
