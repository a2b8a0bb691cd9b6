// Staff draft a year's original report, and review it and its amendments.
import json { Json }
import sql { Row }
import time { Date, Year }
import server/db { Page, Tx }
import server/http { SignedIn }
import server/owned
import server/verbs { Verbs }
import ./access
import ./drafting
import ./ledger { Status }

pub fn add_routes(edit router: http.Router<Text>) {
  router.query("GET /reports", list_reports)
  router.query("GET /reports/:id", show_report)
  router.query("GET /reports/:id/lines", list_lines)
  router.change("POST /states/:state/years/:year/draft", draft_year)
}

data ReportView is Row {
  id: Int,
  state: Text,
  year: Year,
  number: Int,
  status: Status,
  reportable_cents: Int,
  refund_cents: Int,
  total_cents: Int,
  filed_by: Int?,
  filed_on: Date?,
}

ReportView is Json { writes_null = true }

data ReportFilter is http.Query { state: Text? = none, year: Year? = none, status: Status? = none }

fn list_reports(
  _: SignedIn<Text>,
  edit tx: Tx,
  filter: ReportFilter,
  paging: owned.Wanted<1000>,
) -> Page<ReportView> {
  var rows = access.reports()
  if filter.state is some(state) {
    access.require_state(edit tx, state)
    rows = rows.where("state = {state}")
  }

  if filter.year is some(year) { rows = rows.where("year = {year}") }
  if filter.status is some(status) { rows = rows.where("status = {status}") }
  tx.page<ReportView>(rows, "state, year, number", paging.page())
}

fn show_report(_: SignedIn<Text>, edit tx: Tx, id: Int) -> ReportView { find_report(edit tx, id) }

fn find_report(edit tx: Tx, id: Int) -> ReportView {
  tx.find<ReportView>(access.reports(), id) else fail ledger.no_such_report()
}

type LineKind = reportable | refund
LineKind is Json
LineKind is Row

data LineView is Json, Row { card: Text, kind: LineKind, cents: Int, dormant_on: Date }

fn lines_of(report: ReportView) -> sql.Rows<LineView> {
  """
    select line.card, line.kind, line.cents, card.dormant_on
    from (
      select state, year, report, card, cents, 'reportable' as kind from {access.remittances()}
      union all
      select state, year, report, card, cents, 'refund' as kind from {access.refunds()}
    ) line
    join {access.cards(report.state)} on card.number = line.card
    where line.state = {report.state} and line.year = {report.year} and line.report = {report.number}
    """
}

data LineFilter is http.Query { kind: LineKind? = none }

fn list_lines(
  _: SignedIn<Text>,
  edit tx: Tx,
  id: Int,
  filter: LineFilter,
  paging: owned.Wanted<1000>,
) -> Page<LineView> {
  var rows = lines_of(find_report(edit tx, id))
  if filter.kind is some(kind) { rows = rows.where("kind = {kind}") }
  tx.page<LineView>(rows, "card", paging.page())
}

// `unfiled` is the year's draft or exported report. It's none if there's nothing left to file.
data YearView { year: Year, unfiled: ReportView? }
YearView is Json { writes_null = true }

fn view_year(edit tx: Tx, state: Str, year: Year) -> YearView {
  unfiled = tx.one<ReportView>(
    "select * from {access.reports()} where state = {state} and year = {year} and status <> 'filed'"
  )

  YearView { year, unfiled }
}

fn draft_year(_: SignedIn<Text>, edit tx: Tx, state: Str, year: Year) -> YearView {
  drafting.redraft(edit tx, access.lock_state(edit tx, state), year)
  view_year(edit tx, state, year)
}
