// Reads a state's calendar and rules, and a year's cards and ledger.
import error
import sql { Row }
import time { Date, Month, Year }
import server/db { Tx }
import ./access { LockedState }
import ./calendar { Calendar, days_of }
import ./card { Card }
import ./condition
import ./ledger { Ledger, Line, Report, Verdicts }
import ./rulebook { Rulebook }

data SavedYearEnd is Row { from_year: Year, end_month: Month }

pub fn read_calendar(edit tx: Tx, state: Str) -> Calendar {
  saved = tx.all<SavedYearEnd>("select * from {access.year_ends(state)}")
  Map.of(saved, year_end => (year_end.from_year, year_end.end_month))
}

data SavedRule is Row { effective_on: Date, exempt_if: Text }

pub fn read_rulebook(edit tx: Tx, state: Str) -> Rulebook {
  var rules = Rulebook()
  for rule in tx.all<SavedRule>("select * from {access.rules(state)} where ended_at is null") {
    rules[rule.effective_on] = condition.parse(rule.exempt_if) catch _ {
      fail error.new(500, "a saved rule can no longer be read")
    }
  }

  rules
}

pub fn read_cards(edit tx: Tx, state: Str, year: Year) -> List<Card> {
  claim if succeeds {
    last read_calendar(_, state) returned calendar
      and every card in result { days_of(calendar, year).has(card.dormant_on) }
  }

  days = days_of(read_calendar(edit tx, state), year)
  cards = tx.all<Card>("select * from {access.cards(state)} where year = {year}")
  if not cards.all(card => days.has(card.dormant_on)) {
    fail error.new(500, "a card is stored under a year that doesn't have its day")
  }

  cards
}

// What the state's saved rules make of these cards. A transaction only shares its core while it
// waits for a statement. Without the `select 1`, other requests would wait for the whole year to be
// judged, and one of them may be ending this caller's token.
pub fn judge(edit tx: Tx, state: Str, cards: [Card]) -> Verdicts {
  rulebook.judge(read_rulebook(edit tx, state), cards, () => _ = tx.one<Int>("select 1"))
}

// Whatever changes the cards, the rules or the days of one of these years redrafts it in the same
// transaction, so a draft is never out of date. Any other year has nothing to amend yet.
pub fn years_with_reports(edit tx: Tx, locked: LockedState) -> List<Year> {
  tx.all<Year>(
    "select distinct year from {access.reports()} where state = {locked.code} order by year"
  )
}

data SavedReport is Row { number: Int, report: Report }
data SavedLine is Row { card: Text, line: Line }

// The year's reports and lines. Unlike `drafting.update` it takes no lock, so a read can use it.
pub fn read_ledger(edit tx: Tx, state: Str, year: Year) -> Ledger {
  reports =
    tx.all<SavedReport>("select * from {access.reports()} where state = {state} and year = {year}")

  remittances = by_card(
    tx.all<SavedLine>(
      "select * from {access.remittances()} where state = {state} and year = {year}"
    )
  )

  refunds = by_card(
    tx.all<SavedLine>("select * from {access.refunds()} where state = {state} and year = {year}")
  )

  Ledger { reports: Map.of(reports, saved => (saved.number, saved.report)), remittances, refunds }
}

fn by_card(lines: [SavedLine]) -> ledger.Lines { Map.of(lines, saved => (saved.card, saved.line)) }
