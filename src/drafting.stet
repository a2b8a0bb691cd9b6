// Loads, changes and saves a filing year's ledger. Nothing else writes reports or their lines.
import error
import sql { Row }
import time { Date, Month, Year }
import server/db { Tx }
import server/db_group
import ./access { LockedState }
import ./calendar { Calendar, days_of, has_moved }
import ./card { Card }
import ./condition
import ./ledger { Change, Ledger, Line, Report, Verdicts, apply }
import ./rulebook { Rulebook }

fn update(edit tx: Tx, locked: LockedState, year: Year, change: Change) {
  // The ledger's rules are proved of `apply`, so no change may skip it or outlive its refusal.
  claim before apply(_, applied) { identical(applied, change) }
  claim if succeeds { last apply returned _ }

  key = db_group.key([copy locked.code, "{year}"])
  _ = db_group.update(edit tx, key, Ledger {}, tables_of, Ledger.is_valid, ledger => {
    apply(edit ledger, change)
  })
}

fn tables_of(edit ledger: Ledger, edit tables: db_group.Tables) {
  tables.rows("report (state, year, number)", edit ledger.reports)
  tables.rows_by_text("remittance (state, year, card)", edit ledger.remittances)
  tables.rows_by_text("refund (state, year, card)", edit ledger.refunds)
  tables.rows("reopening (state, year, number)", edit ledger.reopenings)
}

// Brings the year's draft up to date with its cards and the state's rules.
pub fn redraft(edit tx: Tx, locked: LockedState, year: Year) {
  claim if succeeds { update returned _ and update.calls.size == 1 }

  // It saves the verdicts of this state's rules on this year's cards, and takes a new id.
  claim before update(_, saved_state, saved_year, change) {
    saved_state.code == locked.code
      and saved_year == year
      and change is :redraft(verdicts, id)
      and last load_rulebook(_, locked.code) returned rules
      and last load_cards(_, locked.code, year) returned cards
      and rulebook.are_verdicts(verdicts, rules, cards)
      and last db_group.next_id returned fresh
      and id == fresh
  }

  verdicts = judge(edit tx, locked.code, load_cards(edit tx, locked.code, year))
  new_id = db_group.next_id(edit tx, "report (id)")
  update(edit tx, locked, year, :redraft(verdicts, new_id))
}

// Follows a correction to the dormancy date of a card that stays in this year.
pub fn redate(edit tx: Tx, locked: LockedState, year: Year, card: Str) {
  claim before update(_, _, _, change) {
    last db_group.next_id returned fresh and change == :redate(card, fresh)
  }

  claim if succeeds { update(_, locked, year, _) returned _ }

  new_id = db_group.next_id(edit tx, "report (id)")
  update(edit tx, locked, year, :redate(card, new_id))
}

pub fn export(edit tx: Tx, locked: LockedState, year: Year, id: Int) {
  claim before update(_, _, _, change) { change == :export(id) }
  claim if succeeds { update(_, locked, year, _) returned _ }

  update(edit tx, locked, year, :export(id))
}

// This and `file` end a hold, so they draft whatever changed during it.
pub fn reopen(edit tx: Tx, locked: LockedState, year: Year, id: Int, account_id: Int, today: Date) {
  claim before update(_, _, _, change) {
    change is :redraft(_, _)
      or (last db_group.next_id returned fresh and change == :reopen(id, fresh, account_id, today))
  }

  claim before redraft {
    any update(_, saved_state, saved_year, change) returned _ {
      saved_state == locked and saved_year == year and change is :reopen(_, _, _, _)
    }
  }

  claim if succeeds {
    redraft(_, locked, year) returned _ and update.calls.size == 2
  }

  new_id = db_group.next_id(edit tx, "report (id)")
  update(edit tx, locked, year, :reopen(id, new_id, account_id, today))
  redraft(edit tx, locked, year)
}

pub fn file(edit tx: Tx, locked: LockedState, year: Year, id: Int, account_id: Int, today: Date) {
  claim before update(_, _, _, change) {
    change == :file(id, account_id, today) or change is :redraft(_, _)
  }

  claim before redraft {
    update(_, locked, year, :file(id, account_id, today)) returned _
  }

  claim if succeeds {
    redraft(_, locked, year) returned _ and update.calls.size == 2
  }

  update(edit tx, locked, year, :file(id, account_id, today))
  redraft(edit tx, locked, year)
}

// Follows a change to the rule of this date. Returns the years that it redrafted.
pub fn redraft_reached(edit tx: Tx, locked: LockedState, effective_on: Date) -> List<Year> {
  claim if succeeds {
    any load_rulebook(_, state) returned rules {
      any load_calendar(_, calendar_state) returned calendar {
        state == locked.code
          and calendar_state == locked.code
          and last years_with_reports(_, locked) returned years
          and every year in years {
            if rulebook.reaches(rules, effective_on, days_of(calendar, year)) {
              redraft(_, locked, year) returned _
            }
          }
      }
    }
  }

  rules = load_rulebook(edit tx, locked.code)
  calendar = load_calendar(edit tx, locked.code)
  reached = years_with_reports(edit tx, locked)
    .filter(year => rulebook.reaches(rules, effective_on, days_of(calendar, year)))
  redraft_each(edit tx, locked, reached)
  reached
}

// Follows a change to the cards of these years.
pub fn redraft_years(edit tx: Tx, locked: LockedState, changed: Set<Year>) {
  claim if succeeds {
    last years_with_reports(_, locked) returned years and every year in years {
      if changed.has(year) { redraft(_, locked, year) returned _ }
    }
  }

  years = years_with_reports(edit tx, locked)
  for year in years {
    if changed.has(year) { redraft(edit tx, locked, year) }
  }
}

// Follows a change of year end, once its cards have moved. Returns the years that it redrafted.
pub fn redraft_moved(edit tx: Tx, locked: LockedState, was: Calendar, now: Calendar) -> List<Year> {
  claim if succeeds {
    last years_with_reports(_, locked) returned years and every year in years {
      if has_moved(was, now, year) { redraft(_, locked, year) returned _ }
    }
  }

  moved = years_with_reports(edit tx, locked).filter(year => has_moved(was, now, year))

  // The database only lets a card be on one draft, so it has to leave its old one first. One change
  // moves all of its cards the same way.
  takes_from_next = moved.any(year => days_of(now, year).last > days_of(was, year).last)
  if takes_from_next {
    redraft_each(edit tx, locked, moved.reversed())
  } else {
    redraft_each(edit tx, locked, moved)
  }

  moved
}

fn redraft_each(edit tx: Tx, locked: LockedState, years: [Year]) {
  claim if succeeds {
    every year in years { redraft(_, locked, year) returned _ }
  }

  for at, year in years {
    invariant every done in years[..at] { redraft(_, locked, done) returned _ }

    redraft(edit tx, locked, year)
  }
}

// Whatever changes the cards, the rules or the days of one of these years redrafts it in the same
// transaction, so a draft is never out of date. Any other year has nothing to amend yet.
pub fn years_with_reports(edit tx: Tx, locked: LockedState) -> List<Year> {
  tx.all<Year>(
    "select distinct year from {access.reports()} where state = {locked.code} order by year"
  )
}

fn load_cards(edit tx: Tx, state: Str, year: Year) -> List<Card> {
  claim if succeeds {
    last load_calendar(_, state) returned calendar
      and every card in result { days_of(calendar, year).has(card.dormant_on) }
  }

  days = days_of(load_calendar(edit tx, state), year)
  cards = tx.all<Card>("select * from {access.cards(state)} where year = {year}")
  if not cards.all(card => days.has(card.dormant_on)) {
    fail error.new(500, "a card is stored under a year that doesn't have its day")
  }

  cards
}

pub fn is_export_out_of_date(edit tx: Tx, state: Str, year: Year) -> Bool {
  // It asks this year's ledger about the same verdicts that `redraft` would save.
  claim if succeeds {
    last read_ledger(_, state, year) returned stored
      and last load_rulebook(_, state) returned rules
      and last load_cards(_, state, year) returned cards
      and last judge returned verdicts
      and rulebook.are_verdicts(verdicts, rules, cards)
      and result == stored.is_export_out_of_date(verdicts)
  }

  verdicts = judge(edit tx, state, load_cards(edit tx, state, year))
  read_ledger(edit tx, state, year).is_export_out_of_date(verdicts)
}

data SavedReport is Row { number: Int, report: Report }
data SavedLine is Row { card: Text, line: Line }

// The year's reports and lines. Unlike `update` it takes no lock, so a read can use it.
fn read_ledger(edit tx: Tx, state: Str, year: Year) -> Ledger {
  reports =
    tx.all<SavedReport>("select * from {access.reports()} where state = {state} and year = {year}")

  remittances = by_card(
    tx.all<SavedLine>(
      "select * from {access.remittances()} where state = {state} and year = {year}"
    )
  )

  refunds = by_card(
    tx.all<SavedLine>("select * from {access.refunds()} where state = {state} and year = {year}")
  )

  Ledger { reports: Map.of(reports, saved => (saved.number, saved.report)), remittances, refunds }
}

fn by_card(lines: [SavedLine]) -> ledger.Lines { Map.of(lines, saved => (saved.card, saved.line)) }

// A transaction only shares its core while it waits for a statement. Without these, other requests
// would wait for the whole year to be judged, and one of them may be ending this caller's token.
fn judge(edit tx: Tx, state: Str, cards: [Card]) -> Verdicts {
  rulebook.judge(load_rulebook(edit tx, state), cards, () => _ = tx.one<Int>("select 1"))
}

// The cards that a filed report claimed back, and that today's rules make reportable. No amendment
// may list them again, so staff have to settle them with the state.
pub fn owed_again(edit tx: Tx, state: Str, year: Year) -> List<Text> {
  numbers = tx.all<Text>("""
    select card from {access.refunds()}
    where state = {state} and year = {year} and report = any(array(
      select report.number from {access.reports()}
      where report.state = {state} and report.year = {year} and report.status = 'filed'))
    """)
  claimed_back =
    tx.all<Card>("select * from {access.all_cards()} where number = any({numbers}) order by number")

  judge(edit tx, state, claimed_back)
    .filter_map((number, verdict) => if verdict.is_exempt { none } else { copy number })
}

data SavedRule is Row { effective_on: Date, exempt_if: Text }

fn load_rulebook(edit tx: Tx, state: Str) -> Rulebook {
  var rules = Rulebook()
  for rule in tx.all<SavedRule>("select * from {access.rules(state)} where ended_at is null") {
    rules[rule.effective_on] = condition.parse(rule.exempt_if) catch _ {
      fail error.new(500, "a saved rule can no longer be read")
    }
  }

  rules
}

data SavedYearEnd is Row { from_year: Year, end_month: Month }

pub fn load_calendar(edit tx: Tx, state: Str) -> Calendar {
  saved = tx.all<SavedYearEnd>("select * from {access.year_ends(state)}")
  Map.of(saved, year_end => (year_end.from_year, year_end.end_month))
}
