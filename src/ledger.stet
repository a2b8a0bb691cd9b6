// One state's filing year: its original report, its amendments and their lines.
//
// Lines are kept by card and not by report, so a card has room for just one remittance and one
// refund, however many amendments there are.
import error
import json { Json }
import maps
import sql { Row }
import time { Date }
import ./card { Cents }

// A draft follows the cards and the rules. Exporting it holds it still, since from then on it may
// be on its way to the state.
pub type Status = draft | exported | filed
pub Status is Json
pub Status is Row

pub data Report {
  id: Int,  // A draft gets a new id whenever its lines change.
  status: Status,
  reportable_cents: Int,
  refund_cents: Int,  // Negative, like the lines that it adds up.
  total_cents: Int,
  filed_by: Int? = none,
  filed_on: Date? = none,
}

pub Report is Row

// `report` is the number of the report that lists the card. A refund's cents are negative.
pub data Line { report: Int, cents: Int }
pub Line is Row

// By card number.
pub type Lines = Map<Text, Line>

pub data Ledger {
  reports: Map<Int, Report> = Map(),  // By number. The original is 0, and amendments count from 1.
  remittances: Lines = Map(),
  refunds: Lines = Map(),
}

// What today's rules make of a card.
pub data Verdict { cents: Cents, is_exempt: Bool }
pub type Verdicts = Map<Text, Verdict>

pub fn no_such_report() -> error.Error {
  error.new(404, "There's no such report. A draft gets a new id when its lines change.")
}

// ## What's always true of a ledger

pub fn Ledger.is_valid(self) -> Bool { @is_in_order() and @adds_up() and @refunds_are_due() }

// Reports are numbered from 0, only the last may be unfiled, and every line is on one of them.
fn Ledger.is_in_order(self) -> Bool {
  (every number, report in @reports {
    0 <= number < @reports.size and (report.status is :filed or number == @reports.size - 1)
  })
    and (every _, line in @remittances { @reports.has(line.report) })
    and (every _, line in @refunds { @reports.has(line.report) })
}

fn Ledger.adds_up(self) -> Bool {
  every number, report in @reports {
    report.reportable_cents == sum_on(number, @remittances)
      and report.refund_cents == sum_on(number, @refunds)
      and i128(report.total_cents) == i128(report.reportable_cents) + report.refund_cents
  }
}

// A refund is for exactly what an earlier report remitted.
fn Ledger.refunds_are_due(self) -> Bool {
  every card, refund in @refunds {
    @remittances.get(card) is some(paid)
      and paid.report < refund.report
      and i128(paid.cents) + refund.cents == 0
  }
}

fn sum_on(number: Int, lines: Lines) -> i128 {
  maps.sum(lines, line => if line.report == number { line.cents } else { 0 })
}

// ## Drafting

// The number of the report that isn't filed yet, whether or not it has been drafted.
pub fn Ledger.open_number(self) -> Int {
  last = @reports.size - 1
  if @reports.get(last) is some(report) and report.status is not :filed { last } else { last + 1 }
}

// Makes the year's draft the difference between `cards` and what has been filed. An original is
// drafted even if it has no lines, but an amendment isn't. An exported report is left as it is.
pub fn Ledger.redraft(edit self, cards: Verdicts, new_id: Int) {
  number = @open_number()
  if @reports.get(number) is some(report) and report.status is :exported { return }

  var remittances = without_report(number, @remittances), refunds = without_report(number, @refunds)
  for card, verdict in cards {
    match remittances.get(card) {
      none => if not verdict.is_exempt {
        remittances[card] = Line { report: number, cents: verdict.cents }
      }
      some(paid) => if verdict.is_exempt and not refunds.has(card) {
        refunds[card] = Line { report: number, cents: -paid.cents }
      }
    }
  }

  if @reports.has(number) and remittances == @remittances and refunds == @refunds { return }

  @remittances = remittances
  @refunds = refunds
  if number == 0 or has_lines_on(number, @remittances) or has_lines_on(number, @refunds) {
    @reports[number] = new_draft(new_id, sum_on(number, @remittances), sum_on(number, @refunds))
  } else {
    _ = @reports.swap_remove(number)
  }
}

fn without_report(number: Int, take lines: Lines) -> Lines {
  lines.retain((_, line) => line.report != number)
  lines
}

fn has_lines_on(number: Int, lines: Lines) -> Bool { lines.any((_, line) => line.report == number) }

fn new_draft(id: Int, reportable: i128, refund: i128) -> Report {
  Report {
    id,
    status: :draft,
    reportable_cents: Int(reportable),
    refund_cents: Int(refund),
    total_cents: Int(reportable + refund),
  }
}

// ## Exporting and filing
// Each of these is safe to repeat.

pub fn Ledger.export(edit self, id: Int) {
  edit report = @reports[@number_of(id)]
  if report.status is :draft { report.status = :exported }
}

// Takes back an export that never went to the state.
pub fn Ledger.reopen(edit self, id: Int) {
  edit report = @reports[@number_of(id)]
  if report.status is :filed {
    fail error.conflict("That report has been filed.", code: "filed")
  }

  report.status = :draft
}

pub fn Ledger.file(edit self, id: Int, account_id: Int, today: Date) {
  edit report = @reports[@number_of(id)]
  match report.status {
    :draft => fail error.conflict("Export the report before you file it.", code: "not_exported")
    :exported => report = Report { ..report, status: :filed, filed_by: account_id, filed_on: today }
    :filed => {}
  }
}

fn Ledger.number_of(self, id: Int) -> Int {
  for number, report in @reports {
    if report.id == id { return number }
  }

  fail no_such_report()
}
