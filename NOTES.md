# Notes

## Rules that must always hold
1. No card is remitted twice, however its number is spelt, whichever states load it, and however rules and year ends change. The one limit is two spellings that were stored before they counted as one card.
2. A card that becomes exempt after it was remitted is listed for a refund of what was remitted, and only once, whatever changes later. No other card is.
3. Every report's total is the sum of its lines, in whole cents.
4. When a rule changes, every filed year that it reaches gets a draft of exactly the cards that it changes. None of those went dormant before the rule's effective date.
5. What staff reviewed is what's exported, what's exported is what's recorded as filed, and a filed report never changes. So a draft gets a new id when its lines change or it's reopened, and its old id gets 404.
6. An exported report only becomes a draft again when an admin reopens it by its id. Each time is on record, and no entry ever changes or goes.
7. A year says that its export is out of date exactly when reopening it would change its lines.
8. Every card is in exactly one filing year, and a report only lists cards that went dormant in its year's days. Those days never change while the year has an exported or filed report.
9. A write is saved whole, along with its drafts and its record, or not at all. Writes that race keep all of these rules.
10. A correction changes only the fields that it sends, of only its own card. So two that race on different fields both take effect, so long as each passes the checks.
11. An admin can always end an account's token promptly, however busy that account is. README.md gives the one limit, which the owner accepts.
12. A card or a rule that's already stored is listed and judged as before, even if it would now be refused.

## Other rules
### Cards
- A number has 1 to 64 capital letters, digits and hyphens, with no hyphen first. A balance is 1 cent to $10 million.
- A card may go dormant or expire on the day that it was issued, but no earlier. It can't go dormant after today in UTC.
- A card that's sent again is compared with its details as they were last corrected. Where an old database has several spellings of it, it's compared with its own if that's stored, and otherwise may match any of them.
- An exempt or late card that no exported or filed report lists can be corrected, whatever its year has filed.
- A correction's 400 comes before `card_reported`. That, or a year end's `year_reported`, comes before `year_full`.

### Reports
- A year begins on its first day in UTC, and drafting it any sooner gets 400. It may be filed before it ends.
- A report of a year that can't be drafted now, because it's in the future or before 1900, is still kept up to date, and can be exported, reopened and filed.
- An original may have no lines. An amendment with none is dropped.
- A rule change's reply lists each year that has a report and a day that the rule governs. The year's `unfiled` report has all that's due, whichever change caused it.
- Reopening a draft gives it a new id, and adds nothing to `reopened`. Exports that were taken back before that record was kept aren't in it.

### Requests
- A stored card or rule that would now be refused gets 400 if it's sent again, but can be removed or withdrawn. A correction has to mend all of such a card's dates at once, or it gets 400, even if it alters nothing.
- Dates within a condition may be before 1900.
- A state's writes take turns, and each copy of the server works on eight states at most. A write may take 10 minutes, including its wait, and goes ahead even if its token is replaced meanwhile. A copy of the server that freezes in the middle of one holds up that state's writes for as long.
- The idempotency-key header is ignored. An export, file or reopen that succeeded does no harm if it's repeated, however late. Nor does a repeated write to a card, a rule or a year end, unless that has been changed in between: then the last request wins.
