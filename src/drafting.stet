// Saves each change to a filing year's ledger, and redrafts the years that other changes reach.
// Nothing else writes reports or their lines.
import time { Date, Year }
import server/db { Tx }
import server/db_group
import ./access { LockedState }
import ./calendar { Calendar, days_of, has_moved }
import ./ledger { Change, Ledger, apply }
import ./queries
import ./rulebook

// ## Changing one year

fn update(edit tx: Tx, locked: LockedState, year: Year, change: Change) {
  // The ledger's rules are proved of `apply`, so no change may skip it or outlive its refusal.
  claim before apply(_, applied) { identical(applied, change) }
  claim if succeeds { last apply returned _ }

  key = db_group.key([copy locked.code, "{year}"])
  _ = db_group.update(edit tx, key, Ledger {}, tables_of, Ledger.is_valid, ledger => {
    apply(edit ledger, change)
  })
}

fn tables_of(edit ledger: Ledger, edit tables: db_group.Tables) {
  tables.rows("report (state, year, number)", edit ledger.reports)
  tables.rows_by_text("remittance (state, year, card)", edit ledger.remittances)
  tables.rows_by_text("refund (state, year, card)", edit ledger.refunds)
  tables.rows("reopening (state, year, number)", edit ledger.reopenings)
}

// Brings the year's draft up to date with its cards and the state's rules.
pub fn redraft(edit tx: Tx, locked: LockedState, year: Year) {
  claim if succeeds { update returned _ and update.calls.size == 1 }

  // It saves the verdicts of this state's rules on this year's cards, and takes a new id.
  claim before update(_, saved_state, saved_year, change) {
    saved_state.code == locked.code
      and saved_year == year
      and change is :redraft(verdicts, id)
      and last queries.read_rulebook(_, locked.code) returned rules
      and last queries.read_cards(_, locked.code, year) returned cards
      and rulebook.are_verdicts(verdicts, rules, cards)
      and last db_group.next_id returned fresh
      and id == fresh
  }

  verdicts = queries.judge(edit tx, locked.code, queries.read_cards(edit tx, locked.code, year))
  new_id = db_group.next_id(edit tx, "report (id)")
  update(edit tx, locked, year, :redraft(verdicts, new_id))
}

// Follows a correction to the dormancy date of a card that stays in this year.
pub fn redate(edit tx: Tx, locked: LockedState, year: Year, card: Str) {
  claim before update(_, _, _, change) {
    last db_group.next_id returned fresh and change == :redate(card, fresh)
  }

  claim if succeeds { update(_, locked, year, _) returned _ }

  new_id = db_group.next_id(edit tx, "report (id)")
  update(edit tx, locked, year, :redate(card, new_id))
}

pub fn export(edit tx: Tx, locked: LockedState, year: Year, id: Int) {
  claim before update(_, _, _, change) { change == :export(id) }
  claim if succeeds { update(_, locked, year, _) returned _ }

  update(edit tx, locked, year, :export(id))
}

// This and `file` end a hold, so they draft whatever changed during it.
pub fn reopen(edit tx: Tx, locked: LockedState, year: Year, id: Int, account_id: Int, today: Date) {
  claim before update(_, _, _, change) {
    change is :redraft(_, _)
      or (last db_group.next_id returned fresh and change == :reopen(id, fresh, account_id, today))
  }

  claim before redraft {
    any update(_, saved_state, saved_year, change) returned _ {
      saved_state == locked and saved_year == year and change is :reopen(_, _, _, _)
    }
  }

  claim if succeeds {
    redraft(_, locked, year) returned _ and update.calls.size == 2
  }

  new_id = db_group.next_id(edit tx, "report (id)")
  update(edit tx, locked, year, :reopen(id, new_id, account_id, today))
  redraft(edit tx, locked, year)
}

pub fn file(edit tx: Tx, locked: LockedState, year: Year, id: Int, account_id: Int, today: Date) {
  claim before update(_, _, _, change) {
    change == :file(id, account_id, today) or change is :redraft(_, _)
  }

  claim before redraft {
    update(_, locked, year, :file(id, account_id, today)) returned _
  }

  claim if succeeds {
    redraft(_, locked, year) returned _ and update.calls.size == 2
  }

  update(edit tx, locked, year, :file(id, account_id, today))
  redraft(edit tx, locked, year)
}

// ## Following a change to the rules, the cards or the year ends
// Each of these picks some of the years that have a report, and gives them to `redraft_each`.

// Follows a change to the rule of this date. Returns the years that it redrafted.
pub fn redraft_reached(edit tx: Tx, locked: LockedState, effective_on: Date) -> List<Year> {
  claim if succeeds {
    any queries.read_rulebook(_, state) returned rules {
      any queries.read_calendar(_, calendar_state) returned calendar {
        state == locked.code
          and calendar_state == locked.code
          and last queries.years_with_reports(_, locked) returned years
          and every year in years {
            if rulebook.reaches(rules, effective_on, days_of(calendar, year)) {
              redraft(_, locked, year) returned _
            }
          }
      }
    }
  }

  rules = queries.read_rulebook(edit tx, locked.code)
  calendar = queries.read_calendar(edit tx, locked.code)
  reached = queries.years_with_reports(edit tx, locked)
    .filter(year => rulebook.reaches(rules, effective_on, days_of(calendar, year)))
  redraft_each(edit tx, locked, reached)
  reached
}

// Follows a change to the cards of these years.
pub fn redraft_years(edit tx: Tx, locked: LockedState, changed: Set<Year>) {
  claim if succeeds {
    last queries.years_with_reports(_, locked) returned years and every year in years {
      if changed.has(year) { redraft(_, locked, year) returned _ }
    }
  }

  years = queries.years_with_reports(edit tx, locked).filter(year => changed.has(year))
  redraft_each(edit tx, locked, years)
}

// Follows a change of year end, once its cards have moved. Returns the years that it redrafted.
pub fn redraft_moved(edit tx: Tx, locked: LockedState, was: Calendar, now: Calendar) -> List<Year> {
  claim if succeeds {
    last queries.years_with_reports(_, locked) returned years and every year in years {
      if has_moved(was, now, year) { redraft(_, locked, year) returned _ }
    }
  }

  moved = queries.years_with_reports(edit tx, locked).filter(year => has_moved(was, now, year))

  // The database only lets a card be on one draft, so it has to leave its old one first. One change
  // moves all of its cards the same way.
  takes_from_next = moved.any(year => days_of(now, year).last > days_of(was, year).last)
  if takes_from_next {
    redraft_each(edit tx, locked, moved.reversed())
  } else {
    redraft_each(edit tx, locked, moved)
  }

  moved
}

fn redraft_each(edit tx: Tx, locked: LockedState, years: [Year]) {
  claim if succeeds {
    every year in years { redraft(_, locked, year) returned _ }
  }

  for at, year in years {
    invariant every done in years[..at] { redraft(_, locked, done) returned _ }

    redraft(edit tx, locked, year)
  }
}
