// The histories on which the server is compared with the model, and tests that they go deep enough.
import keys
import random
import server/scenarios
import ../main { fake_keys }
import ../model {
  Account, Action, Correction, EndMonth, Exemption, Field, Filing, FilingYear, Model, ModelCard,
  ModelReport, Spelling, Start, State, all_filings,
}
import ./model_driver { compare_with_model }

with scenarios
with Keys, keys.KeyChecks = fake_keys()

// Loads every card, and files every year of Delaware's. New York gets the cards in `elsewhere`, and
// has no reports.
fn filed_years(elsewhere: [ModelCard]) -> List<Action> {
  loads = ModelCard.all.map(one => {
    Action.load(if elsewhere.has(one) { :new_york } else { :delaware }, one, :plain)
  })

  loads + FilingYear.all.flat_map(year => {
    filing = Filing { state: :delaware, year }
    [Action.draft(filing), :export_and_file(filing)]
  })
}

// Every card is in Delaware, and each of its years has a draft.
fn drafted_years() -> List<Action> {
  filed_years([]).filter(action => action is not :export_and_file(_))
}

// ## Short histories

type Actions = List<Action> where it.size <= 12

test "the service agrees with a plain model" (starts_empty: Bool, actions: Actions) {
  set_time_limit(5m)
  compare_with_model(if starts_empty { [] } else { filed_years([:c, :g]) }, actions)
}

test "the service agrees with a plain model wherever a rule falls beside another" {
  set_time_limit(5m)
  other = each(Start.all)
  changes = Start.all.filter(start => start != other).flat_map(start => {
    [Action.save(:delaware, start, :everything), :withdraw(:delaware, start)]
  })

  compare_with_model(filed_years([]) + [Action.save(:delaware, other, :nothing)], changes)
}

// ## Long histories

// Most of it is in Delaware, so that its years get as far as a second amendment.
fn long_history(seed: u64) -> List<Action> {
  var rng = random.new(seed)
  var history = List<Action>()
  for step in 0..200 {
    state: State = if rng.below(4) == 0 { :new_york } else { :delaware }
    (start, one) =
      (Start.all[rng.below(Start.all.size)], ModelCard.all[rng.below(ModelCard.all.size)])
    filing = Filing { state, year: FilingYear.all[rng.below(FilingYear.all.size)] }
    spelling = Spelling.all[rng.below(Spelling.all.size)]
    action: Action = match rng.below(23) {
      0..=3 => Action.save(state, start, Exemption.all[rng.below(Exemption.all.size)])
      4 | 5 => :withdraw(state, start)
      6..=8 => :load(state, one, spelling)
      9..=11 => :remove(state, one, spelling)
      12 | 13 => :draft(filing)
      14 | 15 => :export(filing)
      16..=18 => :reopen(filing, Account.all[rng.below(Account.all.size)])
      19 => :file(filing)
      else => :export_and_file(filing)
    }

    // By chance alone, few reopenings would find an export.
    if action is :reopen(_, _) and step % 2 == 0 { history.push(:export(filing)) }
    history.push(action)
  }

  history
}

const seeds: List<u64> = [1, 2, 3, 4]

test "the service agrees with a plain model through years of changes" {
  set_time_limit(5m)
  compare_with_model([], long_history(each(seeds)))
}

// A change to the model or to the weights could otherwise leave them too shallow to find anything.
test "the long histories reach second amendments, refunds, reopenings and cards owed again" {
  var reports = List<ModelReport>(), owed_again = 0, reopeners = Set<Account>()
  for seed in seeds {
    var model = Model {}
    for action in long_history(seed) {
      _ = model.apply(action)
      reports.append(model.reports())
      owed_again += all_filings().sum(filing => model.owed_again(filing).size)
    }

    reopeners.extend(model.reopened.map(entry => entry.by))
  }

  expect reopeners == Set.of([Account.first_admin, :second_admin])
  expect owed_again > 0 and reports.any(report => report.number >= 2 and report.status == "filed")
  for state in State.all {
    expect reports.any(
      report => report.filing.state == state and report.lines.any(line => line.cents < 0)
    )
  }
}

// ## Year ends

test "the service agrees with a plain model wherever a year end falls beside another" {
  set_time_limit(5m)
  years = FilingYear.all.map(year => Filing { state: :delaware, year })
  other = Action.save_year_end(each(years), each(EndMonth.january, :june))
  changes = years.flat_map(from => {
    EndMonth.all.map(month => Action.save_year_end(from, month)) + [Action.withdraw_year_end(from)]
  })

  compare_with_model(drafted_years() + [other], changes.flat_map(change => [change, copy other]))
}

// A long history with changes of year end in it. Nothing is filed at first, since a filed year
// stops most of them.
fn history_with_year_ends(seed: u64) -> List<Action> {
  var rng = random.new(seed)
  var history = List<Action>()
  for step, action in long_history(seed + 100).first_items(100) {
    if step % 2 == 0 {
      from = all_filings()[rng.below(4)]
      month = EndMonth.all[rng.below(EndMonth.all.size)]
      history.push(
        if rng.below(3) == 0 { :withdraw_year_end(from) } else { :save_year_end(from, month) }
      )
    }

    if step >= 40 or action is not :file(_) | :export_and_file(_) { history.push(action) }
  }

  // It ends by remitting every card in the year where it has landed, and claiming it back.
  for exemption in [Exemption.nothing, :everything] {
    history.append(Start.all.map(start => Action.save(:delaware, start, exemption)))
    history.append(all_filings()[..3].map(filing => Action.export_and_file(filing)))
  }

  history
}

test "the service agrees with a plain model as year ends change" {
  set_time_limit(5m)
  compare_with_model(drafted_years(), history_with_year_ends(each(seeds)))
}

test "those histories move drafts' lines, are refused, and refund a card outside its calendar year" {
  var moves = 0, refusals = 0, reports = List<ModelReport>()
  for seed in seeds {
    var model = Model {}
    for action in drafted_years() + history_with_year_ends(seed) {
      was = model.reports()
      status = model.apply(action)
      reports.append(model.reports())
      if action is :save_year_end(_, _) | :withdraw_year_end(_) {
        if model.reports() != was { moves += 1 }
        if status == some(409) { refusals += 1 }
      }
    }
  }

  expect moves >= 10 and refusals >= 10
  expect reports.any(report => report.lines.any(line => {
    line.cents < 0 and not line.dormant_on.starts_with("{report.filing.year.value}")
  }))
}

// ## Corrections

// Each step of a history with year ends is followed by a correction to one of Delaware's cards.
// Nothing is exported at first, since that stops most of them.
fn history_with_corrections(seed: u64) -> List<Action> {
  var rng = random.new(seed)
  var history = List<Action>()
  for step, action in history_with_year_ends(seed + 100).last_items(60) {
    if step >= 30 or action is not :export(_) | :file(_) | :export_and_file(_) {
      history.push(action)
    }

    (one, like) =
      (ModelCard.all[rng.below(ModelCard.all.size)], ModelCard.all[rng.below(ModelCard.all.size)])
    fields = Set.of(Field.all.filter(_ => rng.below(2) == 0))
    history.push(:correct(:delaware, one, :plain, Correction { fields, like }))
  }

  history
}

test "the service agrees with a plain model as cards are corrected" {
  set_time_limit(5m)
  compare_with_model(drafted_years(), history_with_corrections(each(seeds)))
}

test "those corrections change one draft or two, redraft an amendment, and are refused" {
  var within = 0, between = 0, amendments = 0, refusals = 0
  for seed in seeds {
    var model = Model {}
    for action in drafted_years() + history_with_corrections(seed) {
      was = model.reports()
      status = model.apply(action)
      if action is not :correct(_, _, _, _) { continue }

      changed = model.reports().filter(report => not was.has(report))
      if changed.size == 1 { within += 1 }
      if changed.size == 2 { between += 1 }
      if status == some(409) { refusals += 1 }
      amendments += changed.count(report => report.number > 0)
    }
  }

  expect within >= 10 and between >= 10 and amendments > 0 and refusals >= 10
}

// ## Exports that go out of date

// An original or an amendment is held while its year's rules and cards change in every way.
fn changes_during_an_export(is_amendment: Bool, start: Start) -> List<Action> {
  filing = Filing { state: :delaware, year: :second }
  var history = drafted_years().filter(action => action != :load(:delaware, :b, :plain))
  if is_amendment { history.push(:export_and_file(filing)) }
  history.append([:save(:delaware, :long_ago, :small), :export(filing)])

  move_to_2023 = Correction { fields: Set.of([Field.dormant_on]), like: :c }
  move_back = Correction { ..move_to_2023, like: :g }
  history + Exemption.all.flat_map(exemption => [
    Action.save(:delaware, start, exemption),
    :load(:delaware, :b, :plain),
    :remove(:delaware, :b, :plain),
    :correct(:delaware, :g, :plain, copy move_to_2023),
    :correct(:delaware, :g, :plain, copy move_back),
  ])
}

test "the service agrees with a plain model about an export that's out of date" {
  set_time_limit(5m)
  history = changes_during_an_export(each(false, true), each(Start.long_ago, :mid_2023))
  compare_with_model([], history)
}

test "each kind of those changes both puts an export out of date, and brings it back" {
  var turns = Set<(Text, Bool)>()
  for is_amendment in [false, true] {
    var model = Model {}
    filing = Filing { state: :delaware, year: :second }
    for action in changes_during_an_export(is_amendment, :long_ago) {
      was = model.is_export_out_of_date(filing)
      _ = model.apply(action)
      kind = match action {
        :save(_, _, _) => "rule"
        :correct(_, _, _, _) => "correction"
        else => "load or removal"
      }

      if model.is_export_out_of_date(filing) != was { _ = turns.add((kind, was)) }
    }
  }

  expect turns.size == 6
}
