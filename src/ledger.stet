// One state's filing year: its original report, its amendments and their lines.
//
// Lines are kept by card and not by report, so a card has room for just one remittance and one
// refund, however many amendments there are.
import error
import json { Json }
import maps
import sql { Row }
import time { Date }
import ./card { Cents, max_cents }

// A draft follows the cards and the rules. Exporting it holds it still, since from then on it may
// be on its way to the state.
pub type Status = draft | exported | filed
pub Status is Json
pub Status is Row

pub data Report {
  id: Int,  // A draft gets a new id when its lines or their dates change, or it's reopened.
  status: Status,
  reportable_cents: Int,
  refund_cents: Int,  // Negative, like the lines that it adds up.
  total_cents: Int,
  filed_by: Int? = none,
  filed_on: Date? = none,
}

pub Report is Row

pub type SignedCents = Int where -max_cents <= it <= max_cents

// `report` is the number of the report that lists the card. A refund's cents are negative.
pub data Line { report: Int, cents: SignedCents }
pub Line is Row

// By card number.
pub type Lines = Map<Text, Line>

// An export that was taken back, with the id and the total that it had.
pub data Reopening { id: Int, total_cents: Int, reopened_by: Int, reopened_on: Date }
pub Reopening is Json
pub Reopening is Row

pub data Ledger {
  reports: Map<Int, Report> = Map(),  // By number. The original is 0, and amendments count from 1.
  remittances: Lines = Map(),
  refunds: Lines = Map(),
  reopenings: Map<Int, Reopening> = Map(),  // Numbered from 0, oldest first.
}

// What today's rules make of a card.
pub data Verdict { cents: Cents, is_exempt: Bool }
pub type Verdicts = Map<Text, Verdict>

pub fn no_such_report() -> error.Error {
  error.new(404, "There's no such report. A draft gets a new id when it changes or is reopened.")
}

// ## What's always true of a ledger

pub fn Ledger.is_valid(self) -> Bool {
  @is_in_order()
    and @adds_up()
    and are_due(@refunds, @remittances)
    and every number, _ in @reopenings { 0 <= number < @reopenings.size }
}

// Reports are numbered from 0, only the last may be unfiled, and every line is on one of them.
fn Ledger.is_in_order(self) -> Bool {
  (every number, report in @reports {
    0 <= number < @reports.size and (report.status is :filed or number == @reports.size - 1)
  })
    and (every _, line in @remittances { @reports.has(line.report) })
    and (every _, line in @refunds { @reports.has(line.report) })
}

fn Ledger.adds_up(self) -> Bool {
  every number, report in @reports {
    report.reportable_cents == sum_on(number, @remittances)
      and report.refund_cents == sum_on(number, @refunds)
      and i128(report.total_cents) == i128(report.reportable_cents) + report.refund_cents
  }
}

// A refund is for exactly what an earlier report remitted.
fn are_due(refunds: Lines, remittances: Lines) -> Bool {
  every card, refund in refunds {
    remittances.get(card) is some(paid)
      and paid.report < refund.report
      and refund.cents == -paid.cents
  }
}

fn sum_on(number: Int, lines: Lines) -> i128 {
  // Both the totals and their rule use this, so it has a claim of its own.
  claim result == lines.values().filter(line => line.report == number).sum(line => line.cents)

  maps.sum(lines, line => if line.report == number { line.cents } else { 0 })
}

// The report with this number has been exported or filed, so the state may have it.
spec fn Ledger.is_reported(self, number: Int) -> Bool {
  @reports.get(number) is some(report) and report.status is not :draft
}

// The card's line in `lines`, if that's on a report which the state may have.
spec fn Ledger.reported_line(self, lines: Lines, card: Text) -> Line? {
  if lines.get(card) is some(line) and @is_reported(line.report) { line } else { none }
}

spec fn line_on(number: Int, lines: Lines, card: Text) -> Line? {
  if lines.get(card) is some(line) and line.report == number { line } else { none }
}

// The report with this number lists the same cards in both ledgers, for the same amounts.
spec fn has_same_lines(number: Int, a: Ledger, b: Ledger) -> Bool {
  every card: Text {
    line_on(number, a.remittances, card) == line_on(number, b.remittances, card)
      and line_on(number, a.refunds, card) == line_on(number, b.refunds, card)
  }
}

spec fn Ledger.has_report(self, id: Int, status: Status) -> Bool {
  any _, report in @reports { report.id == id and report.status == status }
}

// A change is data, so that a rule can say which kind of change may do what.
pub type Change =
  | redraft(cards: Verdicts, new_id: Int)
  | redate(card: Text, new_id: Int)
  | export(id: Int)
  | reopen(id: Int, new_id: Int, account_id: Int, today: Date)
  | file(id: Int, account_id: Int, today: Date)

// Every change that's saved goes through here, so these are proved of each route's change.
pub fn apply(edit ledger: Ledger, change: Change) {
  claim if succeeds and (old ledger).is_valid() { ledger.is_valid() }

  // A card on a filed or exported report stays there, so no later report can remit it or refund it
  // again. Nor does such a report gain a line.
  claim every card: Text {
    if succeeds and (old ledger).is_valid() {
      (old ledger).reported_line(ledger.remittances, card)
        == (old ledger).reported_line((old ledger).remittances, card)
    }
  }

  claim every card: Text {
    if succeeds and (old ledger).is_valid() {
      (old ledger).reported_line(ledger.refunds, card)
        == (old ledger).reported_line((old ledger).refunds, card)
    }
  }

  // A filed report never changes, and it's the one that was exported.
  claim every number: Int {
    if succeeds
        and (old ledger).is_valid()
        and (old ledger).reports.get(number) is some(was)
        and was.status is :filed {
      ledger.reports.get(number) == some(was)
    }
  }

  claim every number: Int {
    if succeeds
        and (old ledger).is_valid()
        and ledger.reports.get(number) is some(now)
        and now.status is :filed {
      (old ledger).reports.get(number) is some(was)
        and was.status is not :draft
        and was.id == now.id
    }
  }

  // An exported report stays just as it is, unless it's the one that's being filed or reopened.
  claim every number, was in (old ledger).reports {
    if succeeds and (old ledger).is_valid() and was.status is :exported {
      ledger.reports.get(number) is some(now) and match now.status {
        :draft => change is :reopen(id, _, _, _) and id == was.id
        :exported => now == was
        :filed => change is :file(id, _, _) and id == was.id
      }
    }
  }

  // An export that's taken back adds one entry to the end of the record.
  claim every number, was in (old ledger).reports {
    if succeeds
        and (old ledger).is_valid()
        and was.status is :exported
        and not ledger.is_reported(number) {
      change is :reopen(_, _, reopened_by, reopened_on)
        and ledger.reopenings.size == (old ledger).reopenings.size + 1
        and ledger.reopenings.get((old ledger).reopenings.size)
          == some(Reopening { id: was.id, total_cents: was.total_cents, reopened_by, reopened_on })
    }
  }

  // Nothing else adds one, and no entry ever changes or goes.
  claim if succeeds and (old ledger).is_valid() and ledger.reopenings != (old ledger).reopenings {
    any number, was in (old ledger).reports {
      was.status is :exported and not ledger.is_reported(number)
    }
  }

  claim every number, entry in (old ledger).reopenings {
    if succeeds and (old ledger).is_valid() { ledger.reopenings.get(number) == some(entry) }
  }

  // An id stands for one set of lines. A report that's new, reopened or whose lines change takes
  // the new id, and so does a draft that lists a card whose date was corrected.
  claim every number, now in ledger.reports {
    if succeeds and (old ledger).is_valid() {
      if (old ledger).reports.get(number) is some(was)
          and has_same_lines(number, old ledger, ledger) {
        now.id
          == if change is :reopen(id, new_id, _, _) and id == was.id and was.status is not :filed {
            new_id
          } else if change is :redate(card, new_id)
              and was.status is :draft
              and line_on(number, (old ledger).remittances, card) is not none {
                new_id
              } else {
                was.id
              }
      } else {
        change is :redraft(_, new_id) and now.id == new_id
      }
    }
  }

  // A draft is only exported by its own id, so its lines are the ones that staff reviewed.
  claim every number: Int {
    if succeeds
        and (old ledger).is_valid()
        and ledger.is_reported(number)
        and not (old ledger).is_reported(number) {
      change is :export(id) and (old ledger).reports.get(number) is some(was) and was.id == id
    }
  }

  // Reopening uses up the id that it names, so a repeat of it can't take back a later export.
  claim every _, now in ledger.reports {
    if succeeds
        and (old ledger).is_valid()
        and change is :reopen(id, new_id, _, _)
        and new_id != id {
      now.status is :filed or now.id != id
    }
  }

  // Doing nothing would keep all of those rules, so the rest say that each change does its job.
  claim if change is :redraft(cards, _) and (old ledger).is_valid() {
    succeeds and ledger.is_redrafted(old ledger, cards)
  }

  claim if change is :redate(_, _) and (old ledger).is_valid() {
    succeeds and identical(ledger, Ledger { ..old ledger, reports: ledger.reports })
  }

  claim if change is :export(id) {
    if succeeds {
      ledger.has_report(id, :exported) or ledger.has_report(id, :filed)
    } else {
      every _, report in (old ledger).reports { report.id != id }
    }
  }

  claim if change is :reopen(id, new_id, _, _) {
    if succeeds {
      ledger.has_report(new_id, :draft)
    } else {
      (old ledger).has_report(id, :filed) or not (old ledger).has_report(id, :exported)
    }
  }

  claim if change is :file(id, _, _) {
    if succeeds {
      ledger.has_report(id, :filed)
    } else {
      (old ledger).has_report(id, :draft) or not (old ledger).has_report(id, :exported)
    }
  }

  match change {
    :redraft(cards, new_id) => ledger.redraft(cards, new_id)
    :redate(card, new_id) => ledger.redate(card, new_id)
    :export(id) => ledger.export(id)
    :reopen(id, new_id, account_id, today) => ledger.reopen(id, new_id, account_id, today)
    :file(id, account_id, today) => ledger.file(id, account_id, today)
  }
}

// ## Drafting

// The number of the report that isn't filed yet, whether or not it has been drafted.
pub fn Ledger.open_number(self) -> Int {
  // Both the draft and its rules use this, so it has a claim of its own.
  claim if @is_valid() {
    every number, report in @reports { (report.status is :filed) == (number != result) }
  }

  last = @reports.size - 1
  if @reports.get(last) is some(report) and report.status is not :filed { last } else { last + 1 }
}

// A card that hasn't been remitted is due in full, unless it's exempt.
spec fn Ledger.remittance_due(self, card: Text, cards: Verdicts) -> Line? {
  if @reported_line(@remittances, card) is some(paid) { return paid }
  if cards.get(card) is some(verdict) and not verdict.is_exempt {
    return Line { report: @open_number(), cents: verdict.cents }
  }

  none
}

// A card that was remitted and is now exempt is claimed back, unless it has been already.
spec fn Ledger.refund_due(self, card: Text, cards: Verdicts) -> Line? {
  if @reported_line(@refunds, card) is some(claimed) { return claimed }
  if @reported_line(@remittances, card) is some(paid)
      and cards.get(card) is some(verdict)
      and verdict.is_exempt {
    return Line { report: @open_number(), cents: -paid.cents }
  }

  none
}

// The year has a report, and unless an export holds it, its draft has exactly the lines that are
// due.
spec fn Ledger.is_redrafted(self, was: Ledger, cards: Verdicts) -> Bool {
  @reports.size > 0
    and (was.is_reported(was.open_number()) or every card: Text {
      @remittances.get(card) == was.remittance_due(card, cards)
        and @refunds.get(card) == was.refund_due(card, cards)
    })
}

// Makes the year's draft the difference between `cards` and what has been filed. An original is
// drafted even if it has no lines, but an amendment isn't. An exported report is left as it is.
fn Ledger.redraft(edit self, cards: Verdicts, new_id: Int) {
  spec was = old self
  spec open = was.open_number()
  claim if was.is_valid() { @is_valid() }

  // No other report changes, nor does an exported one, and a draft stays a draft.
  claim every other: Int {
    other == open or @reports.get(other) == was.reports.get(other)
  }

  claim if was.is_valid() {
    if was.is_reported(open) { identical(self, was) } else { not @is_reported(open) }
  }

  // The draft has exactly the lines that are due.
  claim every card: Text {
    if was.is_valid() and not was.is_reported(open) {
      @remittances.get(card) == was.remittance_due(card, cards)
    }
  }

  claim every card: Text {
    if was.is_valid() and not was.is_reported(open) {
      @refunds.get(card) == was.refund_due(card, cards)
    }
  }

  claim if was.is_valid() { @reports.size > 0 }

  // It keeps its id just if it keeps its lines.
  claim if was.is_valid() and @reports.get(open) is some(now) {
    if was.reports.get(open) is some(draft) and has_same_lines(open, was, self) {
      now.id == draft.id
    } else {
      now.id == new_id
    }
  }

  number = @open_number()
  if @reports.get(number) is some(report) and report.status is :exported { return }

  (remittances, refunds) = @redrafted_lines(cards)
  is_unchanged = remittances == @remittances and refunds == @refunds
  prove if was.is_valid() {
    is_unchanged == has_same_lines(number, was, Ledger { ..was, remittances, refunds })
  }

  id = if is_unchanged and @reports.get(number) is some(draft) { draft.id } else { new_id }

  @remittances = remittances
  @refunds = refunds
  if number == 0 or has_lines_on(number, @remittances) or has_lines_on(number, @refunds) {
    @reports[number] = new_draft(id, sum_on(number, @remittances), sum_on(number, @refunds))
  } else {
    _ = @reports.swap_remove(number)
  }
}

// The year's remittances and refunds, if its unfiled report were drafted anew from `cards`.
fn Ledger.redrafted_lines(self, cards: Verdicts) -> (Lines, Lines) {
  spec open = @open_number()
  claim if @is_valid() { are_due(result.1, result.0) }

  // No other report's totals change.
  claim every other: Int {
    other == open or sum_on(other, result.0) == sum_on(other, @remittances)
  }

  claim every other: Int {
    other == open or sum_on(other, result.1) == sum_on(other, @refunds)
  }

  // They're exactly the lines that are due.
  claim every card: Text {
    if @is_valid() and not @is_reported(open) { result.0.get(card) == @remittance_due(card, cards) }
  }

  claim every card: Text {
    if @is_valid() and not @is_reported(open) { result.1.get(card) == @refund_due(card, cards) }
  }

  number = @open_number()
  prove if @is_valid() {
    every other, _ in @reports { other <= number }
  }

  paid = without_report(number, @remittances)
  claimed = without_report(number, @refunds)
  prove if @is_valid() {
    every _, line in paid { line.report < number }
  }

  prove if @is_valid() {
    every _, line in claimed { line.report < number }
  }

  prove if @is_valid() { are_due(claimed, paid) }

  refunds = add_refunds(claimed, number, cards, paid)
  prove if @is_valid() { are_due(refunds, paid) }

  (add_remittances(paid, number, cards), refunds)
}

fn without_report(number: Int, take lines: Lines) -> Lines {
  claim every other: Int {
    other == number or sum_on(other, result) == sum_on(other, old lines)
  }

  claim every card: Text {
    result.get(card)
      == if (old lines).get(card) is some(line) and line.report != number {
        some(line)
      } else {
        none
      }
  }

  lines.retain((_, line) => line.report != number)
  lines
}

fn add_remittances(take lines: Lines, number: Int, cards: Verdicts) -> Lines {
  claim every other: Int {
    other == number or sum_on(other, result) == sum_on(other, old lines)
  }

  claim every card: Text {
    result.get(card)
      == if not (old lines).has(card)
          and cards.get(card) is some(verdict)
          and not verdict.is_exempt {
            some(Line { report: number, cents: verdict.cents })
          } else {
            (old lines).get(card)
          }
  }

  for card, verdict in cards {
    if not verdict.is_exempt and not lines.has(card) {
      lines[card] = Line { report: number, cents: verdict.cents }
    }
  }

  lines
}

fn add_refunds(take lines: Lines, number: Int, cards: Verdicts, paid: Lines) -> Lines {
  claim every other: Int {
    other == number or sum_on(other, result) == sum_on(other, old lines)
  }

  claim every card: Text {
    result.get(card)
      == if not (old lines).has(card)
          and cards.get(card) is some(verdict)
          and verdict.is_exempt
          and paid.get(card) is some(remitted) {
            some(Line { report: number, cents: -remitted.cents })
          } else {
            (old lines).get(card)
          }
  }

  for card, verdict in cards {
    if verdict.is_exempt and not lines.has(card) and paid.get(card) is some(remitted) {
      lines[card] = Line { report: number, cents: -remitted.cents }
    }
  }

  lines
}

fn has_lines_on(number: Int, lines: Lines) -> Bool { lines.any((_, line) => line.report == number) }

fn new_draft(id: Int, reportable: i128, refund: i128) -> Report {
  Report {
    id,
    status: :draft,
    reportable_cents: Int(reportable),
    refund_cents: Int(refund),
    total_cents: Int(reportable + refund),
  }
}

// A line is shown with its card's dormancy date, so a draft changes when that does. A refund's card
// is on a filed report, and can't be corrected.
fn Ledger.redate(edit self, card: Text, new_id: Int) {
  line = @remittances.get(card) else return
  edit report = @reports[line.report]
  if report.status is :draft { report.id = new_id }
}

// ## Exporting and filing
// Each of these is safe to repeat.

fn Ledger.export(edit self, id: Int) {
  edit report = @reports[@number_of(id)]
  if report.status is :draft { report.status = :exported }
}

// Takes back an export that never went to the state.
fn Ledger.reopen(edit self, id: Int, new_id: Int, account_id: Int, today: Date) {
  edit report = @reports[@number_of(id)]
  if report.status is :filed {
    fail error.conflict("That report has been filed.", code: "filed")
  }

  if report.status is :exported {
    @reopenings[@reopenings.size] = Reopening {
      id,
      total_cents: report.total_cents,
      reopened_by: account_id,
      reopened_on: today,
    }
  }

  report = Report { ..report, id: new_id, status: :draft }
}

fn Ledger.file(edit self, id: Int, account_id: Int, today: Date) {
  edit report = @reports[@number_of(id)]
  match report.status {
    :draft => fail error.conflict("Export the report before you file it.", code: "not_exported")
    :exported => report = Report { ..report, status: :filed, filed_by: account_id, filed_on: today }
    :filed => {}
  }
}

fn Ledger.number_of(self, id: Int) -> Int {
  for number, report in @reports {
    if report.id == id { return number }
  }

  fail no_such_report()
}

// ## An export that's out of date

// `draft` is this ledger just after its export was taken back, and before it's redrafted.
spec fn Ledger.reopens_to(self, draft: Ledger) -> Bool {
  @is_reported(@open_number())
    and draft.open_number() == @open_number()
    and identical(draft.remittances, @remittances)
    and identical(draft.refunds, @refunds)
    and every other: Int {
      draft.is_reported(other) == (@is_reported(other) and other != @open_number())
    }
}

// A report is exported, and reopening it would change its lines.
pub fn Ledger.is_export_out_of_date(self, cards: Verdicts) -> Bool {
  claim if result {
    any _, report in @reports { report.status is :exported }
  }

  claim every draft: Ledger {
    if @is_valid() and @reopens_to(draft) { result == not @is_redrafted(draft, cards) }
  }

  number = @open_number()
  report = @reports.get(number) else return false
  if report.status is not :exported { return false }

  prove if @is_valid() {
    every _, line in @remittances { @is_reported(line.report) }
  }

  prove if @is_valid() {
    every _, line in @refunds { @is_reported(line.report) }
  }

  (remittances, refunds) = @redrafted_lines(cards)
  prove every draft: Ledger {
    if @is_valid() and @reopens_to(draft) {
      every card: Text { remittances.get(card) == draft.remittance_due(card, cards) }
    }
  }

  prove every draft: Ledger {
    if @is_valid() and @reopens_to(draft) {
      every card: Text { refunds.get(card) == draft.refund_due(card, cards) }
    }
  }

  is_unchanged = remittances == @remittances and refunds == @refunds
  prove is_unchanged == (every card: Text {
    remittances.get(card) == @remittances.get(card) and refunds.get(card) == @refunds.get(card)
  })

  not is_unchanged
}

// This is only here for its proof. It reopens and redrafts a year, as `drafting.reopen` does.
pub fn out_of_date_just_if_reopening_changes_lines(
  was: Ledger,
  number: Int,
  reopening: Change,
  cards: Verdicts,
  new_id: Int,
) -> ProofOnly<Bool> {
  // A report is exported, and the reopening has its id, which no other report has.
  proved require was.is_valid()
    and was.reports.has(number)
    and was.reports[number].status is :exported
  proved require reopening is :reopen(id, _, _, _)
    and every other, report in was.reports { (report.id == id) == (other == number) }

  claim succeeds and result

  is_out_of_date = was.is_export_out_of_date(cards)
  var now = copy was
  apply(edit now, reopening)
  prove now.open_number() == number and not now.is_reported(number)
  spec draft = now
  prove was.reopens_to(draft)
  prove is_out_of_date == not was.is_redrafted(draft, cards)
  apply(edit now, :redraft(cards, new_id))
  prove every card: Text {
    now.remittances.get(card) == draft.remittance_due(card, cards)
  }

  prove every card: Text { now.refunds.get(card) == draft.refund_due(card, cards) }
  prove every card: Text {
    (line_on(number, was.remittances, card) == line_on(number, now.remittances, card))
      == (was.remittances.get(card) == now.remittances.get(card))
  }

  prove every card: Text {
    (line_on(number, was.refunds, card) == line_on(number, now.refunds, card))
      == (was.refunds.get(card) == now.refunds.get(card))
  }

  proof_only(is_out_of_date == not has_same_lines(number, was, now))
}
