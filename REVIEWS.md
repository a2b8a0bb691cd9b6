# Reviews

## 2027-01-07, at f168674
No bug found.

Tried on the built server:
- About 11,000 random loads, corrections, removals, rules, year ends, drafts, exports, filings and reopenings in 55 states. Statuses, lines, totals, ids, CSVs and paged lists all agreed with a model written for this review.
- Twelve callers on two copies of the server, fighting over two states and the same card numbers. No card was remitted or refunded twice, and each filed CSV was the one that had been exported. Three corrections of one card at once all took effect.
- Killing the server at seven moments during or just after a correction between two drafts. The cards and the totals always agreed.
- Odd conditions (blank, deeply nested, with nulls, dollars or bad dates), odd bodies and paths, the years 0 and 9999, no token, a wrong one, and compliance staff on admins' routes.
- Years of 250,000 cards, with the longest numbers, balances and conditions, that were filed, wholly refunded and then owed again. The slowest request took 35 seconds, for a rule that changed two such years. Tables that suddenly grew from 100 rows to 50,000 were no slower.

### For the owner to decide
README.md or NOTES.md names each of these but the last. I saw each one happen.
1. **A mistake on a filed card can't be mended.** Under the rule `is_promotional`, file a card of 100 cents whose flag was missed. Correcting the flag gets 409 `card_reported`, so no refund is drafted. Once the feed has the right flag, any batch with that card gets 409 `card_differs`, and its new cards aren't loaded either. This is the open question in NOTES.md.
2. **Money that's owed again is easy to miss, and can't be marked as settled.** File a card, exempt it, file the refund, and withdraw the rule. The card is in that year's `owed_again`, but the list of years says `filed`, and no report has it.
3. **Reopening an export that did go to the state lets its cards go twice.** Export 2023 with a card of 2,500 cents, reopen it, correct the card's date to 2022, and draft and export 2022. Both CSVs remit it. The record in `reopened` has the first one's total, but not its cards.
4. **Two spellings in an old database are both remitted.** With `77-1` and `771` put in by SQL, as the upgrade would leave them, for 100 cents each, the CSV totals 200 with no warning. Only README.md's query finds them.
5. **A card can leave a draft for a year that the reply doesn't mention.** Draft 2024 with a card that went dormant on 2024-09-01, and save a June year end from 2020. The reply has only 2024, now empty. Just the list of years shows that 2025 is `undrafted`. A corrected date does the same, as its ticket asks.
6. **A balance of `25.0` is taken as 25 cents,** by loading and by correcting, though `25.00` gets 400. A feed that wrote round dollars that way would be remitted at a hundredth of its worth.

## 2027-01-07, at d4fe52b
One bug found. This review looked where the one above didn't.

### Bug: an account that keeps saving rules can't be shut out
**Input,** on a new database:
1. In each of CA, DE, NY and TX, load 10,000 cards that went dormant in 2024, half of them promotional, and draft 2024.
2. Add a compliance account, which is account 2, and make it a token.
3. With that token, run one loop for each state. It sends `PUT /states/:state/rules/2020-01-01`, with `is_promotional` and `false` in turn. Each request takes under a second.
4. Two seconds later, the admin sends `POST /accounts/2/token`.

**The right answer** is a prompt 201, and then 401 for the old token. README.md says "A new token ends the last one", and that's the service's only way to stop a leaked token or someone who has left. NOTES.md lets a write that's already waiting finish, but not new ones begin.

**What it did:** the admin waited 30 seconds and got 503 `it can't be done now`, four times in a row. The old token worked throughout, and saved about 1,250 rule changes in those two minutes. Once the loops stopped, the same request took 3 ms.

One ordinary request is enough, too. File five years of 200,000 cards in CA, and have account 2 save the rule `true` from 2020-01-01, which takes 53 seconds. A replacement that was sent a second later got 503 after 30 seconds, and the old token then loaded a card in DE.

### Also tried, with nothing wrong
- Real upgrades. I built three earlier releases (2b4e9d7, c7bd7df and ff0f220), gave each 1,200 random operations, and opened its database with this one. Every card, rule, report and CSV was the same. After more operations by six callers, every draft matched one worked out from the lists. That also held with ff0f220 running beside this release.
- About 450 database connections cut at random during such operations. The drafts still matched. Of 400 more loads, each 200 was saved, and no 503 was unless it said that it may have been.
- Card numbers in an English collation that ignores hyphens, with lists read one to three items at a time.
- A client that hangs up during a large rule change or export, and then asks again.
- Statistics and query plans left over from tiny tables, followed by 250,000 new cards or 50,000 refunds. Neither was slow. Paging through every line of a full report, among 850,000 cards, took under 20 seconds.
- About 70 more conditions, and 55 more bodies, paths and queries, with repeated keys, exponents, NULs and other date formats.

### More for the owner to decide
I saw each one happen. README.md or NOTES.md gives the rule behind the first five.
1. **Nothing shows that an exported report is out of date.** File a promotional card of 2,500 cents, exempt it, export the refund, and withdraw the rule. The reply shows the same exported report, and an empty `owed_again`. Staff who then file it claim back money that's due, and no report can remit it again.
2. **Two real cards can be taken for one.** A batch of `1-23` and `12-3` with the same details gives `added` 1 and `already_loaded` 1, and only one is reported. That matters if the issuer's hyphens separate parts whose length varies.
3. **Changing ADMIN_TOKEN doesn't shut out whoever had it.** A token that was made for account 1 still worked afterwards. No route lists the accounts, so an admin can't see which others were added either.
4. **A filing that's recorded by mistake fixes a year's days for good.** Export and file an empty report for the current year. A June year end that would change that year then gets 409 `year_reported`, and a filed report can't be reopened.
5. **A repeated batch brings back a card that was removed.** Load a card, remove it, and send the batch again. The card is `added` again.
6. **The record of a reopening can name the wrong admin.** A second admin made a token for account 1, and reopened an export with it. The entry has `reopened_by` 1, and ADMIN_TOKEN went on working, so its holder wouldn't notice.
7. **A correction keeps no history.** A compliance account changed a draft's card from $9,000 to 1 cent. The old balance is gone, and the server's log has the route but not the card. Rules do keep theirs.
8. **Commas in a list of amounts are misread.** `balance_cents in (1,000, 2,500)` is accepted, and exempts a card of 500 cents but not those of 1,000 and 2,500. `balance_cents < 1,000` gets 400.
