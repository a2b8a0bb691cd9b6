// A filing year as replies show it, with what staff should know before they file.
import json { Json }
import sql { Row }
import time { Date, Year }
import server/db { Tx }
import ./access
import ./calendar { days_of }
import ./card { Card }
import ./ledger { Reopening, Status }
import ./queries
import ./rulebook

pub data ReportView is Row {
  id: Int,
  state: Text,
  year: Year,
  number: Int,
  status: Status,
  reportable_cents: Int,
  refund_cents: Int,
  total_cents: Int,
  filed_by: Int?,
  filed_on: Date?,
}

pub ReportView is Json { writes_null = true }

// `unfiled` is the year's draft or exported report. It's none if there's nothing left to file.
pub data YearView {
  year: Year,
  first_day: Date,
  last_day: Date,
  unfiled: ReportView?,
  export_out_of_date: Bool,
  owed_again: List<Text>,
  reopened: List<Reopening>,
}

pub YearView is Json { writes_null = true }

pub fn view_year(edit tx: Tx, state: Str, year: Year) -> YearView {
  claim if succeeds {
    if result.unfiled is some(report) and report.status is :exported {
      last is_export_out_of_date(_, state, year) returned answer
        and result.export_out_of_date == answer
    } else {
      not result.export_out_of_date
    }
  }

  unfiled = tx.one<ReportView>(
    "select * from {access.reports()} where state = {state} and year = {year} and status <> 'filed'"
  )

  reopened = tx.all<Reopening>(
    "select * from {access.reopenings()} where state = {state} and year = {year} order by number"
  )

  days = days_of(queries.read_calendar(edit tx, state), year)
  owed_again = cards_owed_again(edit tx, state, year)
  export_out_of_date =
    unfiled?.status is some(:exported) and is_export_out_of_date(edit tx, state, year)

  YearView {
    year,
    first_day: days.first,
    last_day: days.last,
    unfiled,
    export_out_of_date,
    owed_again,
    reopened,
  }
}

fn is_export_out_of_date(edit tx: Tx, state: Str, year: Year) -> Bool {
  // It asks this year's ledger about the same verdicts that `drafting.redraft` would save.
  claim if succeeds {
    last queries.read_ledger(_, state, year) returned stored
      and last queries.read_rulebook(_, state) returned rules
      and last queries.read_cards(_, state, year) returned cards
      and last queries.judge returned verdicts
      and rulebook.are_verdicts(verdicts, rules, cards)
      and result == stored.is_export_out_of_date(verdicts)
  }

  verdicts = queries.judge(edit tx, state, queries.read_cards(edit tx, state, year))
  queries.read_ledger(edit tx, state, year).is_export_out_of_date(verdicts)
}

// The cards that a filed report claimed back, and that today's rules make reportable. No amendment
// may list them again, so staff have to settle them with the state.
fn cards_owed_again(edit tx: Tx, state: Str, year: Year) -> List<Text> {
  numbers = tx.all<Text>("""
    select card from {access.refunds()}
    where state = {state} and year = {year} and report = any(array(
      select report.number from {access.reports()}
      where report.state = {state} and report.year = {year} and report.status = 'filed'))
    """)
  claimed_back =
    tx.all<Card>("select * from {access.all_cards()} where number = any({numbers}) order by number")

  queries.judge(edit tx, state, claimed_back)
    .filter_map((number, verdict) => if verdict.is_exempt { none } else { copy number })
}
