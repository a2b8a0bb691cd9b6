// Cards A, B and C hold 100, 20 and 3 cents. Those named in `exempt` are exempt.
fn verdicts(exempt: Str) -> Verdicts {
  cards: List<(Text, Cents)> = [("A", 100), ("B", 20), ("C", 3)]
  Map.of(cards, ((card, cents)) => (card, Verdict { cents, is_exempt: exempt.contains(card) }))
}

fn Ledger.totals(self, number: Int) -> (Int, Int, Int) {
  report = @reports[number]
  (report.reportable_cents, report.refund_cents, report.total_cents)
}

// A year in which a report was filed for each of these sets of exempt cards.
fn filed_with(exemptions: [Str]) -> Ledger {
  var ledger = Ledger {}
  for number, exempt in exemptions {
    ledger.redraft(verdicts(exempt), number)
    ledger.reports[number].status = :filed
  }

  ledger
}

test "an original lists the cards that aren't exempt, and may be empty" {
  var ledger = Ledger {}
  ledger.redraft(verdicts("B"), 1)
  expect ledger.totals(0) == (103, 0, 103)
  ledger.redraft(verdicts("ABC"), 2)
  expect ledger.totals(0) == (0, 0, 0) and ledger.reports.size == 1 and ledger.is_valid()
}

test "an amendment remits what's now reportable, and claims back what's now exempt" {
  var ledger = filed_with(["B"])
  ledger.redraft(verdicts("A"), 7)
  expect ledger.totals(1) == (20, -100, -80) and ledger.totals(0) == (103, 0, 103)
  expect ledger.refunds.keys() == ["A"] and ledger.is_valid()
}

test "an amendment goes away if its change is undone before it's filed" {
  var ledger = filed_with(["B"])
  ledger.redraft(verdicts("A"), 7)
  ledger.redraft(verdicts("B"), 8)
  expect ledger == filed_with(["B"])
}

test "a card that was claimed back is never remitted or claimed again" {
  var ledger = filed_with(["", "A"])
  ledger.redraft(verdicts(each("", "A")), 7)
  expect ledger == filed_with(["", "A"])
}

test "a draft keeps its id until its lines change" {
  var ledger = Ledger {}
  ledger.redraft(verdicts("B"), 1)
  ledger.redraft(verdicts("B"), 2)
  expect ledger.reports[0].id == 1
  ledger.redraft(verdicts("C"), 3)
  expect ledger.reports[0].id == 3
}

test "a card's new date gives a new id to just a draft that lists it" {
  var ledger = filed_with(["BC"])
  ledger.redraft(verdicts("C"), 7)
  for card in ["A", "C"] { ledger.redate(card, 8) }
  expect ledger.reports[0].id == 0 and ledger.reports[1].id == 7
  ledger.redate("B", 9)
  expect ledger.reports[0].id == 0 and ledger.reports[1].id == 9
}
