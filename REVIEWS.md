# Reviews

## 2027-01-09, at f6c68aa
I found two bugs, both in how the page draws things. I found no wrong amount, lost data, panic, or way to see or change another adviser's rows.

### What I tried
I used the built server over HTTP and in Chromium, and scenes for the clock and the network.
- **Callers:** a visitor and another adviser, eight at once issuing one statement or claiming one reference, two managers editing the same booking or tiers or disabling each other, a lost reply, a kill and restart, and the previous release's data.
- **Input:** years 0 to 9999, odd time zones and page numbers, amounts typed in English and German forms, a formula as a name in the CSV, and Hebrew and Arabic names.
- **The page:** double clicks, dialogs left open while someone else changes the booking or statement, and a tab left open past midnight.
- **Statements:** the longest names and largest values, at 28 widths from 320 to 1,920 pixels and with print styles. Each line's amount and each canceled trip stayed in view.
- **Size:** a month of 2,000 bookings exactly on a threshold, and a statement with 1,000 lines and 1,000 canceled trips. Each page drew all its rows in about 2 seconds.

### Bugs
**1. A booking's history shows a change backward if both texts are in Hebrew or Arabic.**
- Input: Ann hands in a booking with the traveler `דוד כהן` and the trip `القاهرة` (Cairo). The manager accepts it, corrects those to `שרה לוי` and `دبي` (Dubai), and opens the booking.
- Right answer: each arrow in the History points from the old text to the new, as it does for other text. That's the record of what the manager changed.
- What it did: it draws the new text on the left and the old on the right, with the arrow still pointing right. So it reads as a change from Dubai to Cairo, and the traveler's is reversed too. What's saved is right.

**2. On a phone, a statement's totals overlap and run off the screen at ordinary amounts.**
- Input: the currency is ZAR, and the tiers are 5% from 0 and 8% from 10,000. Ann has a departed sale of 1,500,000, which is on statement 1, and then another of 20,000. She opens statement 2 on a phone 390 pixels wide.
- Right answer: "Earned on departed trips" is ZAR 121,600.00 and "Minus earlier statements" is ZAR 120,000.00, and both can be read. These total her whole career, so any adviser would reach them.
- What it did: the first figure's last digit is drawn under the second's "Z", and the second runs 14 pixels off the screen. The same figures fit in dollars. With CHF, in a window of that width, a total of -CHF 1,513.75 also has its minus sign alone on the line above.

### For the owner to decide
Each of these follows NOTES.md or README.md, so I don't count it as a bug. I saw each one, and it could hurt someone.

1. **Should a deduction name its canceled trips when its line has another reason?** Take the ticket's case 1, but also correct A1 from $4,000 to $4,010 before A2 is canceled. The next statement is for -$119.50, with one line, "Value corrected", and no section. So a correction upward gets the blame for what A2 cost. It's the same if a paid sale is moved between two 8% months, which makes no line, and a cancellation later drops its new month: -$120.00, "Sale date corrected", and no section.
2. **Should a promoted adviser be able to choose the rate for their own booking?** Bo is made a manager while his $5,000 booking is in review. He adds tiers of 100% for a month before the first set, and moves his sale date there. Once another manager accepts it, he's owed $5,000. Their card says "at 100%", but not that he set that rate.
3. **Should advisers be told when an ended month's rate is cut?** Before any statement, the manager changed December's tiers to 1% in January. Ann's $880 became $110, and the plan keeps no record of the old tiers. Changing the currency then turned that into 110 rupees.
4. **Should a history keep the name that a manager had at the time?** A manager can rename themselves to another manager's name. Every booking's history then shows that name for what they did earlier.
5. **Should O and 0 count as the same in a reference?** Ann has `AB-100`, and Bo can hand in `AB-1OO`. Only the manager's eye stops one sale from being paid twice.
6. **Should a statement be refused if the clock has gone back?** A trip was paid $200 on the morning after it departed. With the server's clock then set back 10 hours, a statement for -$200 was offered and issued, and it can never be removed.
7. **Should there be a way out of the two size limits?** Both are far off for most agencies.
   - An adviser with 1,000 withdrawn bookings can never hand in another. They're told to ask their manager, who can do nothing about it.
   - A statement with 7,000 ordinary lines can't be issued, and the page says only "the request is too large". One with 6,000 is within the limit. It can't be issued in parts, so that adviser can't be paid.
8. **Should any manager be able to shut out the first one?** A newly invited manager disabled the one from ADMIN_EMAIL, and a restart didn't let them back in. It takes another manager, or a new address in ADMIN_EMAIL.

NOTES.md already asks about statements that were issued before canceled trips were listed. They open unchanged, with no section.
