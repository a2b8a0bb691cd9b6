# Notes

## Open questions about the spec
None.

## Rules that must always hold
1. No card is remitted twice, however its number is spelt, even when two states load it at once. The one limit is that two spellings which were stored before they counted as one both stay, and drafting holds neither back. A card on a filed report never comes back as newly reportable.
2. A card that becomes exempt after it was remitted is listed for a refund of what was remitted, once. No other card is.
3. Every report's total is the sum of its lines, in whole cents.
4. A rule never touches a card that went dormant before the rule's effective date.
5. When a rule changes, every filed year that it reaches gets a draft of exactly the cards that it changes.
6. What I exported is what gets recorded as filed, and a filed report never changes.
7. A draft gets a new id when its lines change or it's reopened, and its old id gets 404. Nobody can export a draft that changed after they reviewed it, and a repeated reopen can't take back a later export.
8. An exported report only becomes a draft again when an admin reopens it by its id, and each time is on record. An entry is saved with its reopening or not at all, and never changes or goes.
9. Every card is in exactly one filing year, and a report only lists cards that went dormant in its year's days.
10. A year's days never change while it has an exported or filed report, even when requests race.
11. No change of year end gets a card remitted twice or refunded twice.
12. A correction is saved whole, along with its drafts, or not at all.
13. Two corrections of different fields of a card both take effect, even if they race, so long as each passes the checks.
14. Correcting a card changes no other card.
15. An admin can always end an account's token promptly, however busy that account is.
16. A card or a rule that's already stored is listed and judged as before, even if it would now be refused.
17. A year says that its export is out of date exactly when reopening it would change its lines.

## Other rules
- A card's filing year is the one of its state's years whose days include its dormancy date. A year ends on the last day of the month that its year end gives, or on December 31 if none governs it, and the next year starts on the day after.
- A year end is saved or withdrawn whole or not at all, along with the cards that it moves and the drafts that they're on. `year_reported` comes before `year_full`.
- A year whose first day hasn't come, in UTC, can't be drafted: it gets 400, and no report is made. The current year may be drafted and filed, and cards that go dormant in it later go on an amendment. A report that a future year already has stays, and can still be exported and filed, even if it's a change of year end that put the year in the future.
- A card that was remitted and claimed back never goes on a report again. If it's made reportable again, its year lists it under `owed_again` for staff to settle with the state.
- A refund is a negative line, so the report's total already has it taken off. Each report also has its two subtotals.
- A rule governs until the next effective date, in whatever order the rules were saved.
- A year with no report gets no amendment. To bring in a year that was filed before this service, load its cards, and its rules and year ends of the time, then draft, export and file it.
- A card that no rule governs is reportable.
- A year has at most one unfiled report, which every change to its cards, rules or days redrafts. So a card that's loaded late goes on an amendment.
- A rule change's reply lists each year that has a report and a day that the rule governs. The year's `unfiled` report has all that's due, whichever change caused it.
- While a report is exported, changes to its year wait. They're drafted when it's filed or reopened. Reopen only a report that never went to the state, or its cards could be remitted again.
- Reopening a draft gives it a new id, and adds nothing to `reopened`. Exports that were taken back before that record was kept aren't in it.
- An original may have no lines. An amendment with none is dropped.
- A card's number has only capital letters, digits and hyphens. Its balance is 1 cent to $10 million, and is refused if it's written with a point, even as `25.0`, since it could be meant as dollars. Its dormancy date can't be before it was issued, or after today in UTC.
- A card needs `expires_on`, where null means never. It may expire on the day that it was issued, but no earlier. A card that was loaded before this rule stays as it is, but has to keep the rule if it's sent again.
- None of a card's dates can be before 1900-01-01 when it's loaded or corrected, nor a rule's when it's saved, and no earlier year can be drafted. Each gets 400, even if it's already stored. Dates within a condition have no such limit.
- A card that's stored with an earlier date can be removed, or have all of its early dates corrected at once. Such a rule can be withdrawn. A report that such a year has is kept up to date, and can be exported, reopened and filed.
- A batch of cards is loaded whole or not at all. A card that's sent again is skipped if its state and details are the same, and refused if they differ. Once a card is corrected, it's compared with its corrected details.
- A correction keeps the fields that it leaves out, and the whole card then has to pass a new card's checks. So an old card that expires before it was issued gets 400 until that's mended, even from a request that alters nothing.
- A corrected card is judged by its new details, and moves to the year that has its new dormancy date. A draft's line shows that date, so correcting it gives the draft a new id, even within one year.
- A card that's on an exported or filed report can't be corrected in any field, though a request that alters no detail gets 200. `card_reported` comes after the checks, and before `year_full`. An exempt or late card that no such report lists can be corrected, whatever its year has filed.
- Where an old database has several spellings of a card, one that's sent again is compared with its own spelling if that's stored, and otherwise may match any of them.
- A state holds at most 250,000 cards for one year, and a condition at most 2,000 bytes.
- A state's writes take turns, and each copy of the server works on eight states at most. A write may take 10 minutes, including its wait. A copy of the server that freezes in the middle of one holds up that state's writes for as long.
- A condition with an amount such as `5.00` is refused, since it could be meant as dollars.
- A rule that was saved with an unclear comma, as in `(2,500)`, still reads it as separating two amounts. Saving that text again gets 400.
- Every account may read and change all cards, rules, year ends and reports. Only an admin manages accounts, or reopens a report, even one that isn't exported. A request that has begun may finish after its token is replaced, even a write that's waiting for its turn.
- Account 1 is the admin of ADMIN_TOKEN. A token that's made for it works beside that setting, and changing one doesn't end the other.
- The idempotency-key header is ignored. An export, file or reopen that succeeded does no harm if it's repeated, however late. Nor does a repeated write to a card, a rule or a year end, unless that has been changed in between: then the last request wins.
