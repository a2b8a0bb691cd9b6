// Staff say in which month each state's filing years end.
import error
import json { Json }
import sql { Row }
import time { Month, Year }
import server/db { Page, Tx }
import server/http { SignedIn }
import server/owned
import server/verbs { Verbs }
import ./access { LockedState }
import ./calendar { Calendar, days_of, has_moved }
import ./card_years
import ./drafting
import ./limits
import ./queries
import ./year_view { YearView, view_year }

pub fn add_routes(edit router: http.Router<Text>) {
  router.query("GET /states/:state/year-ends", list_year_ends)
  router.with(limits.for_whole_years(), group => {
    group.write("PUT /states/:state/year-ends/:from_year", save_year_end)
    group.write("DELETE /states/:state/year-ends/:from_year", withdraw_year_end)
  })
}

type FromYear = Int where 1900 <= it <= 2100

data YearEnd is Json, Row { from_year: FromYear, end_month: Month }

fn list_year_ends(
  _: SignedIn<Text>,
  edit tx: Tx,
  state: Str,
  paging: owned.Wanted<1000>,
) -> Page<YearEnd> {
  access.require_state(edit tx, state)
  tx.page<YearEnd>(access.year_ends(state), "from_year", paging.page())
}

data NewYearEnd is Json { end_month: Month }

// `years` are the filing years whose days changed, of those that have a report.
data YearEndChange is Json { year_end: YearEnd, years: List<YearView> }

fn save_year_end(
  _: SignedIn<Text>,
  state: Str,
  from_year: FromYear,
  new: NewYearEnd,
) -> YearEndChange {
  year_end = YearEnd { from_year, end_month: new.end_month }
  access.change_state(state, (tx, locked) => put_year_end(edit tx, locked, year_end))
}

// Replaces any year end that the state has from the same year.
fn put_year_end(edit tx: Tx, locked: LockedState, year_end: YearEnd) -> YearEndChange {
  claim before access.year_ends_to_change { queries.read_calendar(_, locked.code) returned _ }
  claim before move_years(_, _, was) {
    queries.read_calendar.calls.size == 1
      and last queries.read_calendar returned loaded
      and identical(was, loaded)
  }

  claim if succeeds {
    after access.year_ends_to_change(changed) returned _ { move_years(_, changed, _) returned _ }
  }

  was = queries.read_calendar(edit tx, locked.code)
  tx.execute("""
    insert into {access.year_ends_to_change(locked)} (state, from_year, end_month)
    values ({locked.code}, {year_end.from_year}, {year_end.end_month})
    on conflict (state, from_year) do update set end_month = excluded.end_month
    """)

  YearEndChange { year_end, years: move_years(edit tx, locked, was) }
}

fn withdraw_year_end(_: SignedIn<Text>, state: Str, from_year: FromYear) -> YearEndChange {
  access.change_state(state, (tx, locked) => drop_year_end(edit tx, locked, from_year))
}

// The year end before it, if there is one, governs its years again.
fn drop_year_end(edit tx: Tx, locked: LockedState, from_year: FromYear) -> YearEndChange {
  claim before access.year_ends_to_change { queries.read_calendar(_, locked.code) returned _ }
  claim before move_years(_, _, was) {
    queries.read_calendar.calls.size == 1
      and last queries.read_calendar returned loaded
      and identical(was, loaded)
  }

  claim if succeeds {
    after access.year_ends_to_change(changed) returned _ { move_years(_, changed, _) returned _ }
  }

  was = queries.read_calendar(edit tx, locked.code)
  year_end = error.found(
    tx.execute_one<YearEnd>(
      "delete from {access.year_ends_to_change(locked)} where from_year = {from_year} returning *"
    )
  )

  YearEndChange { year_end, years: move_years(edit tx, locked, was) }
}

// Follows a change to the state's year ends, or fails, which undoes that change.
fn move_years(edit tx: Tx, locked: LockedState, was: Calendar) -> List<YearView> {
  // No card moves unless every year with an exported or filed report keeps its days.
  claim before card_years.move_cards(_, changed, from, to) {
    changed == locked
      and identical(from, was)
      and last queries.read_calendar(_, locked.code) returned now
      and identical(to, now)
      and last reported_years(_, locked) returned years
      and every year in years { days_of(was, year) == days_of(now, year) }
  }

  // Then the drafts follow their cards.
  claim before drafting.redraft_moved(_, changed, from, to) {
    card_years.move_cards(_, changed, from, to) returned _
  }

  claim if succeeds { last drafting.redraft_moved returned _ }

  now = queries.read_calendar(edit tx, locked.code)
  for year in reported_years(edit tx, locked) {
    if has_moved(was, now, year) {
      fail error.conflict(
        "That would change the days of {year}, which has an exported or filed report.",
        code: "year_reported",
      )
    }
  }

  card_years.move_cards(edit tx, locked, was, now)
  moved = drafting.redraft_moved(edit tx, locked, was, now)
  moved.map(year => view_year(edit tx, locked.code, year))
}

fn reported_years(edit tx: Tx, locked: LockedState) -> List<Year> {
  tx.all<Year>("""
    select distinct year from {access.reports()}
    where state = {locked.code} and status <> 'draft' order by year
    """)
}
