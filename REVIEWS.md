# Reviews
The four bugs below have since been fixed, and so has the figure for canceling a paid trip. The owner has settled the other questions, and NOTES.md gives each answer as a rule.

## 2027-01-09, at f6c68aa
I found two bugs, both in how the page draws things. I found no wrong amount, lost data, panic, or way to see or change another adviser's rows.

### What I tried
I used the built server over HTTP and in Chromium, and scenes for the clock and the network.
- **Callers:** a visitor and another adviser, eight at once issuing one statement or claiming one reference, two managers editing the same booking or tiers or disabling each other, a lost reply, a kill and restart, and the previous release's data.
- **Input:** years 0 to 9999, odd time zones and page numbers, amounts typed in English and German forms, a formula as a name in the CSV, and Hebrew and Arabic names.
- **The page:** double clicks, dialogs left open while someone else changes the booking or statement, and a tab left open past midnight.
- **Statements:** the longest names and largest values, at 28 widths from 320 to 1,920 pixels and with print styles. Each line's amount and each canceled trip stayed in view.
- **Size:** a month of 2,000 bookings exactly on a threshold, and a statement with 1,000 lines and 1,000 canceled trips. Each page drew all its rows in about 2 seconds.

### Bugs
**1. A booking's history shows a change backward if both texts are in Hebrew or Arabic.**
- Input: Ann hands in a booking with the traveler `דוד כהן` and the trip `القاهرة` (Cairo). The manager accepts it, corrects those to `שרה לוי` and `دبي` (Dubai), and opens the booking.
- Right answer: each arrow in the History points from the old text to the new, as it does for other text. That's the record of what the manager changed.
- What it did: it draws the new text on the left and the old on the right, with the arrow still pointing right. So it reads as a change from Dubai to Cairo, and the traveler's is reversed too. What's saved is right.

**2. On a phone, a statement's totals overlap and run off the screen at ordinary amounts.**
- Input: the currency is ZAR, and the tiers are 5% from 0 and 8% from 10,000. Ann has a departed sale of 1,500,000, which is on statement 1, and then another of 20,000. She opens statement 2 on a phone 390 pixels wide.
- Right answer: "Earned on departed trips" is ZAR 121,600.00 and "Minus earlier statements" is ZAR 120,000.00, and both can be read. These total her whole career, so any adviser would reach them.
- What it did: the first figure's last digit is drawn under the second's "Z", and the second runs 14 pixels off the screen. The same figures fit in dollars. With CHF, in a window of that width, a total of -CHF 1,513.75 also has its minus sign alone on the line above.

### For the owner to decide
Each of these follows NOTES.md or README.md, so I don't count it as a bug. I saw each one, and it could hurt someone.

1. **Should a deduction name its canceled trips when its line has another reason?** Take the ticket's case 1, but also correct A1 from $4,000 to $4,010 before A2 is canceled. The next statement is for -$119.50, with one line, "Value corrected", and no section. So a correction upward gets the blame for what A2 cost. It's the same if a paid sale is moved between two 8% months, which makes no line, and a cancellation later drops its new month: -$120.00, "Sale date corrected", and no section.
2. **Should a promoted adviser be able to choose the rate for their own booking?** Bo is made a manager while his $5,000 booking is in review. He adds tiers of 100% for a month before the first set, and moves his sale date there. Once another manager accepts it, he's owed $5,000. Their card says "at 100%", but not that he set that rate.
3. **Should advisers be told when an ended month's rate is cut?** Before any statement, the manager changed December's tiers to 1% in January. Ann's $880 became $110, and the plan keeps no record of the old tiers. Changing the currency then turned that into 110 rupees.
4. **Should a history keep the name that a manager had at the time?** A manager can rename themselves to another manager's name. Every booking's history then shows that name for what they did earlier.
5. **Should O and 0 count as the same in a reference?** Ann has `AB-100`, and Bo can hand in `AB-1OO`. Only the manager's eye stops one sale from being paid twice.
6. **Should a statement be refused if the clock has gone back?** A trip was paid $200 on the morning after it departed. With the server's clock then set back 10 hours, a statement for -$200 was offered and issued, and it can never be removed.
7. **Should there be a way out of the two size limits?** Both are far off for most agencies.
   - An adviser with 1,000 withdrawn bookings can never hand in another. They're told to ask their manager, who can do nothing about it.
   - A statement with 7,000 ordinary lines can't be issued, and the page says only "the request is too large". One with 6,000 is within the limit. It can't be issued in parts, so that adviser can't be paid.
8. **Should any manager be able to shut out the first one?** A newly invited manager disabled the one from ADMIN_EMAIL, and a restart didn't let them back in. It takes another manager, or a new address in ADMIN_EMAIL.

NOTES.md already asks about statements that were issued before canceled trips were listed. They open unchanged, with no section.

## 2027-01-09, second review, at f6d0b4d
I looked where the review above didn't, and found two more bugs in the page. The code hasn't changed since then, so its two bugs stand too. I found no wrong amount, no save that the app lost, and no way into another adviser's rows.

### What I tried
I used the built server, over HTTP and in Chromium.
- **Getting around:** 82 links as a manager and an adviser, sorting the main tables by each column, searches with accents and apostrophes, and ten screens at four widths.
- **Accounts:** two people on one browser, a session that ends over an open form, a manager demoted with a tab open, old invitation and reset links, another user's idempotency key, a call from another site, and restarts with other ADMIN settings.
- **Forms:** abandoned drafts, the form for tiers, ten browser languages, and a review queue that moves under the pointer or has Enter held down.
- **"Issue all":** on a slow line, and going offline, reloading or leaving the screen partway.
- **Paper:** a three-page statement as a PDF, from the light and dark themes.
- **Mail:** a relay that's down until after a restart, with a refused address and a withdrawn invitation among the mail.
- **Data:** four kills during 1,252 accepted bookings, a second server on one folder, a linked folder, and damaged files. The store refuses a damaged log, unless it was cut short after a kill. It then starts without the missing part, so a statement that was lost is offered again.
- **Size:** 60 advisers with 43,000 bookings. The manager's lists took under 0.1 seconds, a queue of 1,000 drew in 2, and "Issue all" took 11.

### Bugs
**1. The first link in the menu, "Earnings" or "Team", does nothing.**
- Input: sign in as an adviser, open Bookings, and click "Earnings". Or as a manager, click "Team". It needs no data, and is the same at 390 and 1,280 pixels.
- Right answer: the first screen opens. That's where SPEC.md has advisers see what's payable, what's waiting and which cancellation would drop a tier.
- What it did: it stayed on Bookings, with no message. The link has no address, and the click throws "this link has data that doesn't fit in its address, such as an empty part of its path". In a scene, `signed_in("mia").open_tab("/plan").click("Team")` panics with those words. The app's name, "When They Travel", still leads to the first screen.

**2. On a phone, the tier ladder runs off the screen, and can hide the adviser's own tier.**
- Input: eight tiers, from 5% at $0 to 12% at $70,000, in steps of 1% and $10,000. Ann has an accepted sale of $75,000 this month. She opens her first screen, or the month's, on a phone 390 pixels wide.
- Right answer: the ladder fits in its card, and shows that she's at 12%. The form allows eight tiers.
- What it did: the page became 511 pixels wide, and her tier was drawn from 450 to 510, wholly out of sight until she scrolls sideways. Five tiers are enough in other currencies: the page is 437 pixels wide with steps of ZAR 100,000, and 414 with steps of CHF 10,000.

### For the owner to decide
I saw each of these. None breaks a written rule, but each could hurt someone.

1. **Should the Review screen say what changed in a booking that was already paid?** Di was paid $450 on a $9,000 November sale, and $100 on a $2,000 December one. The manager returned the first with "Spell the name right". She also moved its sale to December and changed its reference, neither of which a request may do. The card showed the new details and "up a tier", but not the old ones, or that it had been paid. Accepting it gave her $330 more, and another adviser could then hand in the old reference. Only the booking's own page has the history.
2. **Should canceling a paid trip say all that will be taken back?** In the ticket's case 4, the form says that $560.00 "would be lost", and that $120.00 "comes off the next statement". In fact $680.00 comes off it. The form for reinstating gives no figures at all.
3. **Should a manager be told that an invitation couldn't be delivered?** The relay refused an address for good. Inviting had succeeded, and only the server's log told of the refusal.
4. **Should the other tables keep their amounts in view, as a statement now does?** At 1,024 pixels, a manager's Bookings list has Value cut off and Commission out of sight to the right. At 800, the team's table and a month's also have to be scrolled sideways.
