# Notes

## Rules that always hold

### Who may do what
- An **adviser** hands in bookings, changes or withdraws their own until they're accepted, and records that one of their own trips is canceled. They can ask to change their own accepted booking, and replace that request or take it back, even once they've become a manager.
- A **manager** accepts, returns, corrects, cancels and reinstates bookings, and can withdraw one that isn't accepted. They also approve or decline requests, set the tiers, issue statements and invite people. They don't hand in bookings.
- Advisers see only their own bookings, requests, earnings and statements. Managers see everyone's. Everyone sees the tiers.
- Nobody accepts or corrects their own booking, decides their own request, or issues their own statement. So an adviser who becomes a manager keeps their bookings, and another manager handles those.
- Nobody gets in without an invitation, and a visitor sees nothing.
- Every link in a person's menu opens its screen.

### Bookings
- A booking reference belongs to only one adviser, and is only claimed once. A canceled booking keeps its reference, and a withdrawn one frees it.
- A booking stays with the adviser who handed it in, and is never deleted.
- Each change to a booking is one step that its status allows, and is added to its history with who made it and when. A history is never rewritten.
- Only bookings that a manager has accepted count, and a manager never accepts figures that they haven't seen.

### Dates
- A trip isn't sold in the future, and doesn't depart before it's sold.
- A new sale date, departure date or first month of tiers has a year from 2000 to ten years after this one, in the agency's time zone. A date that's already saved isn't checked while it's left as it is. So its booking or request can still be accepted, approved or handed in again, and a new request can keep the departure that the booking or its open request has.

### Requests
- A request is for a new value, departure date, traveler or trip on an accepted booking, and never for a new reference or sale date. It has a reason, and something in it differs from the booking.
- A booking has one open request at most.
- A request changes no earnings until a manager approves exactly what they saw. Approval works as a correction does.
- A decline has a reason, and leaves the booking as it was.
- Canceling, returning or correcting a booking ends its request unapproved, and nothing brings it back.
- The history records each request and how it ended.

### Tiers
- An accepted booking's month always has tiers, so a booking isn't accepted until it does.
- No manager adds, changes or removes the tiers for a month in which they have a booking that isn't withdrawn.
- A month is **closed** once it has ended with accepted sales, even if those are later canceled, returned or moved to another month. The set of tiers that prices it isn't removed, and no new one takes the month over.
- A set that prices a closed month can be changed unless it's **fixed**, which it is if a statement has a line in any month that it prices, even this one. That goes by the sale date on the line. So a closed month that's on a statement keeps its tiers for good.

### Commission
- An adviser's total of accepted sales in a month sets one rate for all of their bookings sold in that month, even those that are accepted late or have been paid.
- Nothing is payable on a trip until the day after it departs, in the agency's time zone.
- A canceled trip earns nothing, even if it has departed, and the month in which it was sold is repriced without it.
- Selling more never lowers a rate, and a cancellation never raises anyone's commission.
- What's said to come off the next statement is exactly what does, if nothing else changes first.

### Statements
- Each new statement equals the commission now earned on departed trips, minus everything on earlier statements, including any that was negative. So nobody is paid twice, and nothing is taken back twice.
- A statement's lines add up to its amount. There's one for each booking whose commission has changed, and a statement with none isn't issued.
- For each month of sale in which a "Month repriced" line takes money back, a statement lists all of the adviser's canceled bookings that were sold in that month, even one that has a line too. A deduction with any other reason names none, even if a cancellation caused it. The list adds no line, and alters no amount.
- A statement names only its own adviser's bookings.
- A statement never changes and is never removed. That covers the dates and words on its lines and its list of canceled trips, whatever later happens to the bookings or the time zone. One that was issued without such a list never gains one.
- A manager never issues a statement that has changed since they saw it, even for the same amount.
- No statement is issued while its adviser has an open request in a month of sale that it has a line in. That goes by the sale dates on its lines, and holds even a statement on which the adviser owes money.

## Other rules that you'd notice

### People
- One manager is enough to appoint another, or to demote or disable any other, even the first. A restart doesn't undo that. It takes another manager, or a new address in ADMIN_EMAIL.
- Disabling a manager, or making them an adviser, withdraws their unused invitations for good, and the page lists whom those were for. An invitation is that of the manager who sent it last. One from before senders were recorded is nobody's until it's sent again.
- A manager isn't told if an invitation can't be delivered. Only the server's log has that.
- Only a manager can change their own name. An adviser's is the one on their invitation.
- Two people can have the same name, and a history shows each person's current one.
- A manager's lists include everyone who has ever handed in a booking, so someone who has left still gets statements as their trips depart.

### Bookings
- References are compared by their letters and digits alone, so `ab-123` is `AB 123`, but O and 0 differ.
- To move a booking to the right adviser, a manager returns it and withdraws it, and that adviser hands it in.
- Returning a booking takes a reason. Returning an accepted one takes it out of its month until it's accepted again.
- A returned booking can come back with any detail changed, even its reference or sale date, and even if it has been paid. Its card on the Review screen shows the new details, and not what changed or that it was paid. Those are on the booking's own page.
- A form that refuses a year says which years are allowed, at that field, before any other complaint about the dates.
- A search of the bookings can have up to 300 characters.
- An adviser can't change a booking that has 50 steps in its history, or make or replace a request on it. It can still be decided, canceled, or withdrawn and handed in again, and its open request can still be decided or taken back.
- Withdrawn bookings count for good toward an adviser's limit of 1,000 that aren't accepted, and nobody can clear them.

### Requests
- The form for a request, and the manager's view of it, show what approval would do to the month's rate and to all that the adviser has payable and waiting. The form shows none of that while its year would be refused. A decision is refused if the request or those effects aren't what the page showed.
- On the Review screen, a booking's place goes by when it was first handed in, and a request's by when it was last asked. Sending an open request again unchanged does nothing.
- The forms for canceling, returning and correcting warn that they end the request, and are refused if the page hadn't yet shown it. Saving a correction with nothing changed leaves the request open.
- A decline's reason is on its adviser's first screen, even if they're now a manager, until they dismiss it or ask again on that booking. Dismissing isn't a step in the history.

### Tiers
- A set of tiers lasts from its first month until the next set begins. Only a set that hasn't begun can be removed, whatever year it was saved with.
- A total that's exactly on a tier's threshold reaches that tier.
- The form for changing a set that prices a closed month warns that ended months will be repriced. Advisers aren't told of the change, and the old tiers aren't kept.
- Only managers are shown that a set prices a closed month or is fixed, since that tells that someone has made a sale.
- A manager may move their own booking into a month whose tiers they set, while it's in review or returned. Another manager still has to accept it, and is shown the rate that it would get, but not who set it.

### Commission
- Commission is rounded for each booking, to the nearest cent, with halves going up.
- Any accepted booking's page says what canceling it would cost, even once its trip has departed. The form for reinstating gives no figures.
- That page, and its forms for canceling and returning, give what would come off the next statement as one figure: the trip's own commission if it has departed, plus what the month's other departed trips lose. It's given even if the rate stays the same, and left out if it's zero.
- The team's "Payable now", and the question for "Issue all", give the sum of the advisers' positive amounts. What any of them owes back is totaled separately.

### Statements
- A negative statement shows what the adviser owes.
- A line says "Sale date corrected" in place of "Month repriced" if the booking's sale month differs from that on its last line. Any other reason comes first.
- "Canceled trips in repriced months" is below a statement's lines, and is printed with it. Each entry has the reference, the traveler, the value and the day that the booking was last canceled, in the agency's time zone, and links to it. Months go oldest first, and their trips by sale date and then by when they were first handed in. A month with none is left out, and so is an empty section.
- A held statement can be read, says why it's held, and links to those bookings. It counts in "Payable now". "Issue all" leaves it out, and says whose it is.
- To issue a statement, the page sends its lines and canceled trips back to be compared, which limits it to 2 MB, or some thousands of them. One that's larger can't be issued, whole or in parts.
- The last column of a manager's CSV is the adviser's email address, even for old statements and people who have left.

### The currency, the time zone and the clock
- The agency has one currency. Changing it, which is only possible before the first statement, converts nothing.
- The time zone can't be changed to one where it's still last month, if that month is closed. Once there's a statement, it can't be changed to one where it's still yesterday. So going back by 24 hours or more takes two moves, by way of a zone between.
- Setting the server's clock back can reopen a closed month, and offer a statement that takes back trips that were paid. Issuing that isn't refused.

### Layout
- From 320 pixels up, each screen's totals are whole, apart and in view, with their signs beside them, in any currency and up to 999,999,999.99.
- The amount on each of a statement's lines is in view at any width, and on paper. Other tables, such as the bookings, the team and a month's, may have to be scrolled sideways to reach their amounts.
- The tier ladder fits its card, with every rate and threshold readable. Where the tiers don't fit side by side, they're stacked from the lowest down, beside an upright bar.
- Wherever a change is shown, its arrow points from the old text to the new, in any script.
