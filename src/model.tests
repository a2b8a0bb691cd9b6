// A slow, plain model of one state's filings, from the words of SPEC.md and NOTES.md. It calls none
// of the service's code, and keeps reports as lists of lines.

pub table ModelCard | cents: Int | dormant_on: Str | is_promotional: Bool {
  a                 | 1          | "2023-06-30"    | true
  b                 | 20         | "2023-07-01"    | false
  c                 | 300        | "2023-12-31"    | true
  d                 | 4          | "2024-01-01"    | false
  e                 | 500        | "2024-07-01"    | true
}

// In order of date.
pub table Start | date: Str {
  long_ago      | "2020-01-01"
  mid_2023      | "2023-07-01"
  new_year      | "2024-01-01"
  mid_2024      | "2024-07-01"
}

pub table Exemption | exempt_if: Str {
  nothing           | "false"
  promotional       | "is_promotional"
  small             | "balance_cents < 100"
  never_expiring    | "expires_on = null"
}

pub table FilingYear | value: Int {
  first              | 2023
  second             | 2024
}

pub type Action =
  | save(Start, Exemption)
  | withdraw(Start)
  | load(ModelCard)
  | remove(ModelCard)
  | export(FilingYear)
  | reopen(FilingYear)
  | export_and_file(FilingYear)

pub data ModelLine { card: ModelCard, cents: Int }

pub data Model {
  rules: Map<Start, Exemption> = Map(),
  cards: Set<ModelCard> = Set(),
  filed: List<(FilingYear, List<ModelLine>)> = [],
  exported: Map<FilingYear, List<ModelLine>> = Map(),
}

pub fn Model.apply(edit self, action: Action) {
  match action {
    :save(start, exemption) => @rules[start] = exemption
    :withdraw(start) => _ = @rules.swap_remove(start)
    :load(card) => _ = @cards.add(card)
    :remove(card) => {
      is_exported = @exported.any((_, lines) => lines.any(line => line.card == card))
      if not is_exported and @filed_lines(card).is_empty() { _ = @cards.swap_remove(card) }
    }
    :export(year) => if @unfiled(year) is some(lines) { @exported[year] = lines }
    :reopen(year) => _ = @exported.swap_remove(year)
    :export_and_file(year) => if @unfiled(year) is some(lines) {
      @filed.push((year, lines))
      _ = @exported.swap_remove(year)
    }
  }
}

// The lines of each of the year's reports, in order.
pub fn Model.reports(self, year: FilingYear) -> List<List<ModelLine>> {
  var reports = @filed.filter(report => report.0 == year).map(report => copy report.1)
  if @unfiled(year) is some(lines) { reports.push(lines) }
  reports
}

pub fn Model.owed_again(self, year: FilingYear) -> List<ModelCard> {
  @cards_in(year).filter(card => @filed_lines(card).size == 2 and not @is_exempt(card))
}

fn Model.unfiled(self, year: FilingYear) -> List<ModelLine>? {
  if @exported.get(year) is some(held) { return copy held }

  var lines = List<ModelLine>()
  for card in @cards_in(year) {
    times_filed = @filed_lines(card).size
    if times_filed == 0 and not @is_exempt(card) {
      lines.push(ModelLine { card, cents: card.cents })
    }

    if times_filed == 1 and @is_exempt(card) { lines.push(ModelLine { card, cents: -card.cents }) }
  }

  if lines.is_empty() and @filed.any(report => report.0 == year) { none } else { lines }
}

fn Model.cards_in(self, year: FilingYear) -> List<ModelCard> {
  ModelCard.all.filter(card => @cards.has(card) and card.dormant_on.starts_with("{year.value}"))
}

fn Model.filed_lines(self, card: ModelCard) -> List<ModelLine> {
  @filed.flat_map(report => report.1.filter(line => line.card == card))
}

fn Model.is_exempt(self, card: ModelCard) -> Bool {
  in_effect = Start.all.filter(start => @rules.has(start) and start.date <= card.dormant_on)
  match @rules[in_effect.last() else return false] {
    :nothing => false
    :promotional => card.is_promotional
    :small => card.cents < 100
    :never_expiring => true
  }
}
