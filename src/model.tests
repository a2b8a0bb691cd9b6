// A slow, plain model of two states' filings, from the words of SPEC.md and NOTES.md. It calls none
// of the service's code, and keeps reports as lists of lines.

pub table State | code: Str {
  delaware      | "DE"
  new_york      | "NY"
}

pub table ModelCard | cents: Int | dormant_on: Str | is_promotional: Bool | expires_on: Str? {
  a                 | 1          | "2023-06-30"    | true                 | none
  b                 | 20         | "2023-07-01"    | false                | "2026-01-01"
  c                 | 300        | "2023-12-31"    | true                 | "2030-01-01"
  d                 | 4          | "2024-01-01"    | false                | none
  e                 | 500        | "2024-07-01"    | true                 | "2026-01-01"
  f                 | 60         | "2022-12-31"    | false                | "2030-01-01"
  g                 | 700        | "2022-01-01"    | false                | none
}

pub data Details { cents: Int, dormant_on: Text, is_promotional: Bool, expires_on: Text? }

// What the card is loaded with.
pub fn ModelCard.details(self) -> Details {
  Details {
    cents: @cents,
    dormant_on: @dormant_on,
    is_promotional: @is_promotional,
    expires_on: @expires_on,
  }
}

pub type Field = balance_cents | is_promotional | dormant_on | expires_on

// It sends these fields, with the values that `like` is loaded with.
pub data Correction { fields: Set<Field>, like: ModelCard }

// Ways to write one card's number.
pub table Spelling | prefix: Str | suffix: Str {
  plain            | ""          | ""
  padded           | "00"        | ""
  hyphenated       | "0-"        | "-"
}

pub fn ModelCard.number(self, spelling: Spelling) -> Text {
  "{spelling.prefix}{@name.upper_ascii()}{spelling.suffix}"
}

// In order of date. If 2023 has no rule of its own, an earlier one spans all of it.
pub table Start | date: Str {
  long_ago      | "2020-01-01"
  end_of_2022   | "2022-12-31"
  mid_2023      | "2023-07-01"
  new_year      | "2024-01-01"
  mid_2024      | "2024-07-01"
}

pub table Exemption | exempt_if: Str {
  nothing           | "false"
  everything        | "true"
  promotional       | "is_promotional"
  small             | "balance_cents < 100"
  never_expiring    | "expires_on = null"
  expiring_soon     | "expires_on < 2028-01-01"
}

pub table FilingYear | value: Int {
  first              | 2022
  second             | 2023
  third              | 2024
}

pub table EndMonth | number: Int | last_day: Str {
  january          | 1           | "01-31"
  june             | 6           | "06-30"
  december         | 12          | "12-31"
}

// In order of id. The first is the admin of ADMIN_TOKEN.
pub table Account | id: Int | role: Str {
  first_admin     | 1       | "admin"
  second_admin    | 2       | "admin"
  clerk           | 3       | "compliance"
}

pub data Filing { state: State, year: FilingYear }

// In order of state and year.
pub fn all_filings() -> List<Filing> {
  State.all.flat_map(state => FilingYear.all.map(year => Filing { state, year }))
}

// The last four are done to the year's unfiled report, and are skipped if it has none.
pub type Action =
  | save(State, Start, Exemption)
  | withdraw(State, Start)
  | save_year_end(Filing, EndMonth)
  | withdraw_year_end(Filing)
  | load(State, ModelCard, Spelling)
  | correct(State, ModelCard, Spelling, Correction)
  | remove(State, ModelCard, Spelling)
  | draft(Filing)
  | export(Filing)
  | reopen(Filing, Account)
  | file(Filing)
  | export_and_file(Filing)

pub data LoadedAs { state: State, spelling: Spelling }
pub data ModelLine { card: ModelCard, number: Text, cents: Int, dormant_on: Text }
pub data ModelReport { filing: Filing, number: Int, status: Text, lines: List<ModelLine> }
pub data ModelReopening { filing: Filing, total_cents: Int, by: Account }

pub data Model {
  rules: Map<(State, Start), Exemption> = Map(),
  year_ends: Map<Filing, EndMonth> = Map(),
  cards: Map<ModelCard, LoadedAs> = Map(),
  corrected: Map<ModelCard, Details> = Map(),
  drafted: Set<Filing> = Set(),
  filed: List<ModelReport> = [],
  exported: Map<Filing, ModelReport> = Map(),
  reopened: List<ModelReopening> = [],
}

// Returns the status that the service should answer with, or none if the action is skipped.
pub fn Model.apply(edit self, action: Action) -> Int? {
  match action {
    :save(state, start, exemption) => @rules[(state, start)] = exemption
    :withdraw(state, start) => if @rules.swap_remove((state, start)) is none { return 404 }
    :save_year_end(from, month) => {
      var changed = copy self
      changed.year_ends[from] = month
      return @change_years(changed, from.state)
    }
    :withdraw_year_end(from) => {
      var changed = copy self
      if changed.year_ends.swap_remove(from) is none { return 404 }
      return @change_years(changed, from.state)
    }
    :load(state, card, spelling) => {
      if @cards.get_or_insert(card, LoadedAs { state, spelling }).state != state { return 409 }
      if @details(card) != card.details() { return 409 }
    }
    :correct(state, card, spelling, correction) => {
      if correction.fields.is_empty() { return 400 }
      if @cards.get(card) != some(LoadedAs { state, spelling }) { return 404 }
      return @correct(card, correction)
    }
    :remove(state, card, spelling) => {
      if @cards.get(card) != some(LoadedAs { state, spelling }) { return 404 }
      if @is_reported(card) { return 409 }
      _ = @cards.swap_remove(card)
      _ = @corrected.swap_remove(card)
      return 204
    }
    :draft(filing) => _ = @drafted.add(filing)
    :export(filing) => @exported[filing] = ModelReport {
      ..try @unfiled(filing),
      status: "exported",
    }
    :reopen(filing, account) => {
      _ = try @unfiled(filing)
      if account.role != "admin" { return 403 }
      if @exported.swap_remove(filing) is some(report) {
        total_cents = report.lines.sum(line => line.cents)
        @reopened.push(ModelReopening { filing, total_cents, by: account })
      }
    }
    :file(filing) => {
      report = try @unfiled(filing)
      if @exported.swap_remove(filing) is none { return 409 }
      @filed.push(ModelReport { ..report, status: "filed" })
    }
    :export_and_file(filing) => {
      _ = try @apply(:export(filing))
      return @apply(:file(filing))
    }
  }

  200
}

fn Model.correct(edit self, card: ModelCard, correction: Correction) -> Int {
  var details = @details(card)
  for field in correction.fields {
    match field {
      :balance_cents => details.cents = correction.like.cents
      :is_promotional => details.is_promotional = correction.like.is_promotional
      :dormant_on => details.dormant_on = correction.like.dormant_on
      :expires_on => details.expires_on = correction.like.expires_on
    }
  }

  if details != @details(card) and @is_reported(card) { return 409 }

  @corrected[card] = details
  200
}

pub fn Model.details(self, card: ModelCard) -> Details { @corrected.get(card) else card.details() }

// The years with a report that have this card, or had it.
pub fn Model.years_of(self, was: Model, state: State, card: ModelCard) -> List<Int> {
  @drafted_years(state)
    .filter(year => @cards_in(state, year).has(card) or was.cards_in(state, year).has(card))
}

fn Model.change_years(edit self, changed: Model, state: State) -> Int {
  moved = changed.years_moved(self, state)
  is_reported = @reports().any(report => {
    report.filing.state == state
      and moved.has(report.filing.year.value)
      and report.status != "draft"
  })

  if is_reported { return 409 }

  @year_ends = changed.year_ends
  200
}

// The years with a report whose first or last day isn't what it was.
pub fn Model.years_moved(self, was: Model, state: State) -> List<Int> {
  @drafted_years(state).filter(year => @days(state, year) != was.days(state, year))
}

fn Model.drafted_years(self, state: State) -> List<Int> {
  FilingYear.all.filter(year => @drafted.has(Filing { state, year })).map(year => year.value)
}

fn Model.end_month(self, state: State, year: Int) -> EndMonth {
  saved = all_filings()
    .filter(from => from.state == state and from.year.value <= year and @year_ends.has(from))
  @year_ends[saved.last() else return :december]
}

// The year's first day and its last.
pub fn Model.days(self, state: State, year: Int) -> (Text, Text) {
  first = match @end_month(state, year - 1) {
    :january => "{year - 1}-02-01"
    :june => "{year - 1}-07-01"
    :december => "{year}-01-01"
  }

  (first, "{year}-{@end_month(state, year).last_day}")
}

// Each year that has a card or a report, with its number of cards and its status.
pub fn Model.listed_years(self, state: State) -> List<Text> {
  var listed = List<Text>()
  for year in 2021..=2026 {
    cards = @cards_in(state, year).size
    latest = @reports()
      .filter(report => report.filing.state == state and report.filing.year.value == year)
      .map(report => report.status)
      .last()
    if cards > 0 or latest is not none { listed.push("{year}: {cards} {latest else "undrafted"}") }
  }

  listed
}

// In order of state, year and number.
pub fn Model.reports(self) -> List<ModelReport> {
  var reports = List<ModelReport>()
  for filing in all_filings() {
    reports.append(@filed.filter(report => report.filing == filing))
    if @unfiled(filing) is some(report) { reports.push(report) }
  }

  reports
}

pub fn Model.owed_again(self, filing: Filing) -> List<Text> {
  @cards_in(filing.state, filing.year.value)
    .filter(card => @times_filed(card) == 2 and not @is_exempt(filing.state, card))
    .map(card => @number_of(card))
}

// The year's report is exported, and reopening it now would change its lines.
pub fn Model.is_export_out_of_date(self, filing: Filing) -> Bool {
  held = @exported.get(filing) else return false
  var reopened = copy self
  _ = reopened.apply(:reopen(filing, :first_admin))
  (reopened.unfiled(filing)?.lines else []) != held.lines
}

// The years with a report that end on or after this rule's date, and begin before the next one's.
pub fn Model.years_reached(self, state: State, start: Start) -> List<Int> {
  next = Start.all.first_where(other => @rules.has((state, other)) and other.date > start.date)
  @drafted_years(state).filter(year => {
    (first, last) = @days(state, year)
    start.date <= last and first < (next?.date else "9999-12-31")
  })
}

pub fn Model.unfiled(self, filing: Filing) -> ModelReport? {
  if not @drafted.has(filing) { return none }
  if @exported.get(filing) is some(held) { return copy held }

  var lines = List<ModelLine>()
  for card in @cards_in(filing.state, filing.year.value) {
    (times_filed, is_exempt) = (@times_filed(card), @is_exempt(filing.state, card))
    Details { cents, dormant_on, .. } = @details(card)
    line = ModelLine { card, number: @number_of(card), cents, dormant_on }
    if times_filed == 0 and not is_exempt { lines.push(line) }
    if times_filed == 1 and is_exempt { lines.push(ModelLine { ..line, cents: -cents }) }
  }

  number = @filed.count(report => report.filing == filing)
  if lines.is_empty() and number > 0 { return none }
  ModelReport { filing, number, status: "draft", lines }
}

// In order of number.
fn Model.cards_in(self, state: State, year: Int) -> List<ModelCard> {
  (first, last) = @days(state, year)
  ModelCard.all
    .filter(card => @cards.get(card)?.state == some(state))
    .filter(card => first <= @details(card).dormant_on <= last)
    .sorted_by(card => @number_of(card))
}

pub fn Model.number_of(self, card: ModelCard) -> Text { card.number(@cards[card].spelling) }

fn Model.is_reported(self, card: ModelCard) -> Bool {
  @times_filed(card) > 0
    or @exported.any((_, report) => report.lines.any(line => line.card == card))
}

fn Model.times_filed(self, card: ModelCard) -> Int {
  @filed.count(report => report.lines.any(line => line.card == card))
}

fn Model.is_exempt(self, state: State, card: ModelCard) -> Bool {
  details = @details(card)
  in_effect =
    Start.all.filter(start => @rules.has((state, start)) and start.date <= details.dormant_on)
  match @rules[(state, in_effect.last() else return false)] {
    :nothing => false
    :everything => true
    :promotional => details.is_promotional
    :small => details.cents < 100
    :never_expiring => details.expires_on is none
    :expiring_soon => details.expires_on is some(day) and day < "2028-01-01"
  }
}
