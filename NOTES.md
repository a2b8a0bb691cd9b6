# Notes

## Open questions about the spec
- **Which filing year is a card in?** The spec doesn't say. Here it's the calendar year of the card's dormancy date, in every state. Many states end their year on June 30 instead.
- **What if a card is remitted, claimed back, and then made reportable again?** The state is owed the money, but the spec says that a card on a filed report never reappears as newly reportable. So it goes on no report, and its year lists it under `owed_again` for staff to settle with the state.
- **Is a refund paid by the state, or taken off the amendment?** Here a refund claim is a negative line, so the report's total already has it taken off. Each report also has its two subtotals, for a state that wants the claim made apart.
- **Does a new rule replace one that has a later effective date?** Here it doesn't. Each rule governs until the next effective date, in whatever order they were saved.

## Rules that must always hold
1. No card is remitted twice. A card on a filed report never comes back as newly reportable.
2. A card that becomes exempt after it was remitted is listed for a refund of what was remitted, once. No other card is.
3. Every report's total is the sum of its lines, in whole cents.
4. A rule never touches a card that went dormant before the rule's effective date.
5. When a rule changes, every filed year that it reaches gets a draft of exactly the cards that it changes.
6. What I exported is what gets recorded as filed, and a filed report never changes.
