# Notes

## Open questions about the spec
- **Which filing year is a card in?** The spec doesn't say. Here it's the calendar year of the card's dormancy date, in every state. Many states end their year on June 30 instead.
- **What if a card is remitted, claimed back, and then made reportable again?** The state is owed the money, but the spec says that a card on a filed report never reappears as newly reportable. So it goes on no report, and its year lists it under `owed_again` for staff to settle with the state.
- **Is a refund paid by the state, or taken off the amendment?** Here a refund claim is a negative line, so the report's total already has it taken off. Each report also has its two subtotals, for a state that wants the claim made apart.
- **Does a new rule replace one that has a later effective date?** Here it doesn't. Each rule governs until the next effective date, in whatever order they were saved.

## Rules that must always hold
1. No card is remitted twice. A card on a filed report never comes back as newly reportable.
2. A card that becomes exempt after it was remitted is listed for a refund of what was remitted, once. No other card is.
3. Every report's total is the sum of its lines, in whole cents.
4. A rule never touches a card that went dormant before the rule's effective date.
5. When a rule changes, every filed year that it reaches gets a draft of exactly the cards that it changes.
6. What I exported is what gets recorded as filed, and a filed report never changes.
7. A draft gets a new id when its lines change or it's reopened, and its old id gets 404. Nobody can export a draft that changed after they reviewed it, and a repeated reopen can't take back a later export.
8. Only reopening turns an exported report back into a draft.

## Other rules
- A year with no report gets no amendment. To bring in a year that was filed before this service, load its cards and its rules of the time, then draft, export and file it.
- A card that no rule governs is reportable.
- A year has at most one unfiled report, which every change to its cards or rules redrafts. So a card that's loaded late goes on an amendment.
- A rule change's reply lists each year that has a report and a day that the rule governs. The year's `unfiled` report has all that's due, whichever change caused it.
- While a report is exported, changes to its year wait. They're drafted when it's filed or reopened. Reopen only a report that never went to the state, or its cards could be remitted again.
- An original may have no lines. An amendment with none is dropped.
- A card's number is unique across all states, and has only capital letters, digits and hyphens. Its balance is 1 cent to $10 million. Its dormancy date can't be before it was issued, or after today in UTC.
- A batch of cards is loaded whole or not at all. A card that's sent again is skipped if it's the same, and refused if it differs. To correct one, remove it and load it again. Once it's on a filed report, it can't be corrected.
- A state holds at most 250,000 cards for one year, and a condition at most 2,000 bytes.
- A state's writes take turns, and each copy of the server works on eight states at most. A write may take 10 minutes, including its wait. A copy of the server that freezes in the middle of one holds up that state's writes for as long.
- A condition with an amount such as `5.00` is refused, since it could be meant as dollars.
- Every account may read and change all cards, rules and reports. Only an admin manages accounts.
- The idempotency-key header is ignored. A repeated export, file or reopen does no harm, however late it comes. Nor does a repeated write to a card or a rule, unless that card or rule has been changed in between: then the last request wins.
