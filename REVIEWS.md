# Reviews

## 2027-01-07, at f168674
No bug found.

Tried on the built server:
- About 11,000 random loads, corrections, removals, rules, year ends, drafts, exports, filings and reopenings in 55 states. Statuses, lines, totals, ids, CSVs and paged lists all agreed with a model written for this review.
- Twelve callers on two copies of the server, fighting over two states and the same card numbers. No card was remitted or refunded twice, and each filed CSV was the one that had been exported. Three corrections of one card at once all took effect.
- Killing the server at seven moments during or just after a correction between two drafts. The cards and the totals always agreed.
- Odd conditions (blank, deeply nested, with nulls, dollars or bad dates), odd bodies and paths, the years 0 and 9999, no token, a wrong one, and compliance staff on admins' routes.
- Years of 250,000 cards, with the longest numbers, balances and conditions, that were filed, wholly refunded and then owed again. The slowest request took 35 seconds, for a rule that changed two such years. Tables that suddenly grew from 100 rows to 50,000 were no slower.

### For the owner to decide
README.md or NOTES.md names each of these but the last. I saw each one happen.
1. **A mistake on a filed card can't be mended.** Under the rule `is_promotional`, file a card of 100 cents whose flag was missed. Correcting the flag gets 409 `card_reported`, so no refund is drafted. Once the feed has the right flag, any batch with that card gets 409 `card_differs`, and its new cards aren't loaded either. This is the open question in NOTES.md.
2. **Money that's owed again is easy to miss, and can't be marked as settled.** File a card, exempt it, file the refund, and withdraw the rule. The card is in that year's `owed_again`, but the list of years says `filed`, and no report has it.
3. **Reopening an export that did go to the state lets its cards go twice.** Export 2023 with a card of 2,500 cents, reopen it, correct the card's date to 2022, and draft and export 2022. Both CSVs remit it. The record in `reopened` has the first one's total, but not its cards.
4. **Two spellings in an old database are both remitted.** With `77-1` and `771` put in by SQL, as the upgrade would leave them, for 100 cents each, the CSV totals 200 with no warning. Only README.md's query finds them.
5. **A card can leave a draft for a year that the reply doesn't mention.** Draft 2024 with a card that went dormant on 2024-09-01, and save a June year end from 2020. The reply has only 2024, now empty. Just the list of years shows that 2025 is `undrafted`. A corrected date does the same, as its ticket asks.
6. **A balance of `25.0` is taken as 25 cents,** by loading and by correcting, though `25.00` gets 400. A feed that wrote round dollars that way would be remitted at a hundredth of its worth.
