// Staff draft a year's original report. They review, export and file it, and its amendments.
import csv
import error
import json { Json }
import sql { Row }
import time { Date, Year }
import server/db { Page, Tx }
import server/http { SignedIn, Staff }
import server/owned
import server/sheets
import server/verbs { Verbs }
import ./access { LockedState }
import ./calendar { days_of }
import ./drafting
import ./ledger { Status }
import ./limits { first_year }
import ./queries
import ./year_view { ReportView, YearView, view_year }

pub fn add_routes(edit router: http.Router<Text>) {
  router.query("GET /reports", list_reports)
  router.query("GET /reports/:id", show_report)
  router.query("GET /reports/:id/lines", list_lines)
  router.with(limits.for_whole_years(), group => {
    group.query("GET /states/:state/years", list_years)
    group.query("GET /states/:state/years/:year", show_year)
    group.write("POST /states/:state/years/:year/draft", draft_year)
    add_export_route(edit group)
    add_reopen_route(edit group)
    add_file_route(edit group)
  })
}

// Each of these three adds just one route, since main.stet lets nothing else use its handler.
fn add_export_route(edit router: http.Router<Text>) {
  claim before http.Router.adds(_, route, _) { route.text == "POST /reports/:id/export" }

  router.write("POST /reports/:id/export", export_report)
}

fn add_reopen_route(edit router: http.Router<Text>) {
  claim before http.Router.adds(_, route, _) {
    route.text == "POST /reports/:id/reopen" and route.entry is :staff
  }

  router.write("POST /reports/:id/reopen", reopen_report)
}

fn add_file_route(edit router: http.Router<Text>) {
  claim before http.Router.adds(_, route, _) { route.text == "POST /reports/:id/file" }

  router.write("POST /reports/:id/file", file_report)
}

data ReportFilter is http.Query { state: Text? = none, year: Year? = none, status: Status? = none }

fn list_reports(
  _: SignedIn<Text>,
  edit tx: Tx,
  filter: ReportFilter,
  paging: owned.Wanted<1000>,
) -> Page<ReportView> {
  var rows = access.reports()
  if filter.state is some(state) {
    access.require_state(edit tx, state)
    rows = rows.where("state = {state}")
  }

  if filter.year is some(year) { rows = rows.where("year = {year}") }
  if filter.status is some(status) { rows = rows.where("status = {status}") }
  tx.page<ReportView>(rows, "state, year, number", paging.page())
}

fn show_report(_: SignedIn<Text>, edit tx: Tx, id: Int) -> ReportView { find_report(edit tx, id) }

fn find_report(edit tx: Tx, id: Int) -> ReportView {
  tx.find<ReportView>(access.reports(), id) else fail ledger.no_such_report()
}

type LineKind = reportable | refund
LineKind is Json
LineKind is Row

data LineView is Json, Row { card: Text, kind: LineKind, cents: Int, dormant_on: Date }

fn lines_of(report: ReportView) -> sql.Rows<LineView> {
  """
    select line.card, line.kind, line.cents,
      (select dormant_on from {access.all_cards()} where card.number = line.card) as dormant_on
    from (
      select state, year, report, card, cents, 'reportable' as kind from {access.remittances()}
      union all
      select state, year, report, card, cents, 'refund' as kind from {access.refunds()}
    ) line
    where line.state = {report.state} and line.year = {report.year} and line.report = {report.number}
    """
}

data LineFilter is http.Query { kind: LineKind? = none }

fn list_lines(
  _: SignedIn<Text>,
  edit tx: Tx,
  id: Int,
  filter: LineFilter,
  paging: owned.Wanted<1000>,
) -> Page<LineView> {
  var rows = lines_of(find_report(edit tx, id))
  if filter.kind is some(kind) { rows = rows.where("kind = {kind}") }
  tx.page<LineView>(rows, "card", paging.page())
}

fn show_year(_: SignedIn<Text>, edit tx: Tx, state: Str, year: Year) -> YearView {
  access.require_state(edit tx, state)
  view_year(edit tx, state, year)
}

// That of the year's latest report, if it has one.
type YearStatus = undrafted | draft | exported | filed
YearStatus is Json
YearStatus is Row

data YearCount is Row { year: Year, cards: Int, status: YearStatus }

data YearSummary is Json {
  year: Year,
  first_day: Date,
  last_day: Date,
  cards: Int,
  status: YearStatus,
}

// Lists each year that has a card or a report, so that no card is forgotten.
fn list_years(
  _: SignedIn<Text>,
  edit tx: Tx,
  state: Str,
  paging: owned.Wanted<1000>,
) -> Page<YearSummary> {
  access.require_state(edit tx, state)
  counts: sql.Rows<YearCount> = """
    select year, coalesce(counted.cards, 0) as cards, coalesce(latest.status, 'undrafted') as status
    from (select year, count(*) as cards from {access.cards(state)} group by year) counted
    full join (
      select distinct on (year) year, status from {access.reports()} where state = {state}
      order by year, number desc
    ) latest using (year)
    """

  page = tx.page<YearCount>(counts, "year", paging.page())
  calendar = queries.read_calendar(edit tx, state)
  items = page.items.map(count => {
    YearCount { year, cards, status } = count
    days = days_of(calendar, year)
    YearSummary { year, first_day: days.first, last_day: days.last, cards, status }
  })

  Page { items, next: page.next }
}

fn draft_year(_: SignedIn<Text>, state: Str, year: Year) -> YearView {
  // Only this gives a year its first report.
  claim before drafting.redraft(_, _, drafted) { drafted >= 1900 }

  access.change_state(state, (tx, locked) => {
    if year < first_year {
      fail error.with_field(error.bad_request("can't be before {first_year}"), "year")
    }

    days = days_of(queries.read_calendar(edit tx, state), year)
    if days.first > time.date(Clock.now()) { fail error.bad_request("That year hasn't begun.") }

    drafting.redraft(edit tx, locked, year)
    view_year(edit tx, state, year)
  })
}

// Returns the report's state and year. It may be replaced during the wait for that state, so the
// ledger looks for its id again.
fn locate_report(id: Int) -> (Text, Year) {
  report = db.snapshot(tx => find_report(edit tx, id))
  (report.state, report.year)
}

fn export_report(_: SignedIn<Text>, id: Int) -> http.Response {
  claim before drafting.export(_, _, _, exported) { exported == id }
  claim if succeeds { last hold_and_download returned _ }

  (state, year) = locate_report(id)
  access.change_state(state, (tx, locked) => hold_and_download(edit tx, locked, year, id))
}

fn hold_and_download(edit tx: Tx, locked: LockedState, year: Year, id: Int) -> http.Response {
  // The report is held before it's read for its CSV, so no change can come between the two.
  claim before lines_of(report) {
    drafting.export(_, _, _, id) returned _
      and last find_report(_, id) returned found
      and report == found
  }

  drafting.export(edit tx, locked, year, id)

  report = find_report(edit tx, id)
  lines = tx.all<LineView>("select * from {lines_of(report)} line order by kind desc, card")
  sheets.download("{report.state}-{year}-{report.number}-id{id}.csv", to_sheet(report, lines))
}

// It's written for programs, since a sheet for people would put a ' before each long card number.
fn to_sheet(report: ReportView, lines: [LineView]) -> csv.Writer {
  var sheet = csv.Writer.for_programs(',')
  sheet.write_row(["state", "year", "amendment", "kind", "card", "dormant_on", "cents"])

  for line in lines {
    write_row(edit sheet, report, ["{line.kind}", copy line.card, "{line.dormant_on}"], line.cents)
  }

  write_row(edit sheet, report, ["total_reportable", "", ""], report.reportable_cents)
  write_row(edit sheet, report, ["total_refund", "", ""], report.refund_cents)
  write_row(edit sheet, report, ["total", "", ""], report.total_cents)
  sheet
}

fn write_row(edit sheet: csv.Writer, report: ReportView, details: [Text], cents: Int) {
  sheet.write_cell(report.state)
  sheet.write_cell("{report.year}")
  sheet.write_cell("{report.number}")
  for cell in details { sheet.write_cell(cell) }
  sheet.write_cell("{cents}")
  sheet.end_row()
}

fn reopen_report(admin: Staff<Text>, id: Int) -> YearView {
  claim before drafting.reopen(_, _, _, reopened, _, _) { reopened == id }
  claim if succeeds { last drafting.reopen returned _ }

  (state, year) = locate_report(id)
  account_id = access.account_id(http.caller_of_staff(admin))
  access.change_state(state, (tx, locked) => {
    drafting.reopen(edit tx, locked, year, id, account_id, time.date(Clock.now()))
    view_year(edit tx, state, year)
  })
}

fn file_report(caller: SignedIn<Text>, id: Int) -> YearView {
  claim before drafting.file(_, _, _, filed, _, _) { filed == id }
  claim if succeeds { last drafting.file returned _ }

  (state, year) = locate_report(id)
  account_id = access.account_id(caller)
  access.change_state(state, (tx, locked) => {
    drafting.file(edit tx, locked, year, id, account_id, time.date(Clock.now()))
    view_year(edit tx, state, year)
  })
}
