// Sends the same actions to the server and to the model in model.tests, and compares them.
import json
import server/scenarios { Reply, TestClient }
import ../main { with_server }
import ../model {
  Account, Action, Correction, Details, Filing, FilingYear, Model, ModelReport, State, all_filings,
}
import ./api {
  act, add_staff, admin, card, correct, draft, export_and_file, flag_in, listed_cards, listed_years,
  load, save_rule, save_year_end, summary, withdraw_year_end, years_in,
}

fn json_of(number: Str, details: Details) -> Text {
  Details { cents, dormant_on, is_promotional, expires_on } = details
  card(number, cents, dormant_on, is_promotional, expires_on: expires_on)
}

fn body_of(correction: Correction) -> Text {
  like = json.parse(json_of("", correction.like.details()))
  var body = json.object()
  for field in correction.fields { body = body.raw(field.name, like.at(field.name).json()) }
  body.finish()
}

fn year_path(filing: Filing) -> Text { "/states/{filing.state.code}/years/{filing.year.value}" }

fn unfiled_id(filing: Filing) -> Int { admin().get(year_path(filing)).int_at("unfiled.id") }

fn perform(action: Action, clients: Map<Account, TestClient>) -> Reply {
  match action {
    :save(state, start, exemption) => save_rule(start.date, exemption.exempt_if, state.code)
    :withdraw(state, start) => admin().delete("/states/{state.code}/rules/{start.date}")
    :save_year_end(from, month) => save_year_end(from.year.value, month.number, from.state.code)
    :withdraw_year_end(from) => withdraw_year_end(from.year.value, from.state.code)
    :load(state, one, spelling) => load([json_of(one.number(spelling), one.details())], state.code)
    :correct(state, one, spelling, correction) =>
      correct(one.number(spelling), body_of(correction), state.code)
    :remove(state, one, spelling) =>
      admin().delete("/states/{state.code}/cards/{one.number(spelling)}")
    :draft(filing) => admin().post("{year_path(filing)}/draft", "")
    :export(filing) => act("export", unfiled_id(filing))
    :reopen(filing, account) => clients[account].post("/reports/{unfiled_id(filing)}/reopen", "")
    :file(filing) => act("file", unfiled_id(filing))
    :export_and_file(filing) => export_and_file(unfiled_id(filing))
  }
}

fn csv_of(report: ModelReport) -> Text {
  (reportable, refunds) =
    (report.lines.filter(line => line.cents > 0), report.lines.filter(line => line.cents < 0))
  rows = reportable.map(line => "reportable,{line.number},{line.dormant_on},{line.cents}")
    + refunds.map(line => "refund,{line.number},{line.dormant_on},{line.cents}")
    + [
      "total_reportable,,,{reportable.sum(line => line.cents)}",
      "total_refund,,,{refunds.sum(line => line.cents)}",
      "total,,,{report.lines.sum(line => line.cents)}",
    ]

  start = "{report.filing.state.code},{report.filing.year.value},{report.number}"
  "state,year,amendment,kind,card,dormant_on,cents\r\n"
    + rows.map(row => "{start},{row}\r\n").join("")
}

// Checks what a successful action returned, against the model as the action left it.
fn compare_reply(reply: Reply, action: Action, was: Model, model: Model) {
  match action {
    :save(state, start, _) | :withdraw(state, start) =>
      expect years_in(reply) == model.years_reached(state, start)
    :save_year_end(from, _) | :withdraw_year_end(from) =>
      expect years_in(reply) == model.years_moved(was, from.state)
    :correct(state, one, spelling, _) => {
      expect reply.json_at("card") == json_of(one.number(spelling), model.details(one))
      expect years_in(reply) == model.years_of(was, state, one)
    }
    :export(filing) => expect reply.body == csv_of(model.exported[filing])
    :draft(filing) | :reopen(filing, _) | :file(filing) | :export_and_file(filing) =>
      expect flag_in(reply) == model.is_export_out_of_date(filing)
    else => {}
  }

  if action is :save(state, _, _) | :withdraw(state, _) | :correct(state, _, _, _) {
    for i, value in years_in(reply) {
      filing = Filing { state, year: FilingYear.all[value - FilingYear.first.value] }
      expect flag_in(reply, "years.{i}.") == model.is_export_out_of_date(filing)
    }
  }
}

// Checks every report against the model's, and returns each by its id, without its status.
fn compare_reports(model: Model) -> Map<Int, ModelReport> {
  (page, expected) = (admin().get("/reports"), model.reports())
  expect page.int_at("items.size") == expected.size

  var by_id = Map<Int, ModelReport>()
  for i, report in expected {
    (listed, lines) = (json.parse(page.json_at("items.{i}")), report.lines)
    expect listed.at("state").text() == report.filing.state.code
    expect listed.at("year").int() == report.filing.year.value
    expect listed.at("number").int() == report.number
      and listed.at("status").text() == report.status
    expect listed.at("reportable_cents").int() == lines.sum(line => max(line.cents, 0))
    expect listed.at("refund_cents").int() == lines.sum(line => min(line.cents, 0))

    id = listed.at("id").int()
    cards = lines.map(line => "{line.number} {line.cents}").join(", ")
    expect summary(id) == "{cards} = {lines.sum(line => line.cents)}"
    by_id[id] = ModelReport { ..report, status: "" }
  }

  for state in State.all { expect listed_years(state.code) == model.listed_years(state) }
  for filing in all_filings() {
    year = admin().get(year_path(filing))
    expect (year.text_at("first_day"), year.text_at("last_day"))
      == model.days(filing.state, filing.year.value)
    expect year.json_at("owed_again") == json.encode(model.owed_again(filing))
    expect flag_in(year) == model.is_export_out_of_date(filing)

    record = model.reopened.filter(entry => entry.filing == filing)
    expect year.int_at("reopened.size") == record.size
    for i, entry in record {
      expect year.int_at("reopened.{i}.total_cents") == entry.total_cents
      expect year.int_at("reopened.{i}.reopened_by") == entry.by.id
    }
  }

  by_id
}

fn compare_cards(model: Model) {
  for state in State.all {
    loaded = model.cards.keys().filter(one => model.cards[one].state == state)
    expect listed_cards(state.code).sorted()
      == loaded.map(one => json_of(model.number_of(one), model.details(one))).sorted()
  }
}

// A report keeps its id while it keeps its lines, unless it's reopened. Otherwise it takes one that
// was never used, and the old one can't be exported.
fn compare_ids(
  was: Map<Int, ModelReport>,
  now: Map<Int, ModelReport>,
  used: Set<Int>,
  reopened: ModelReport?,
) {
  for id, report in now {
    is_kept = was.values().has(report) and reopened != some(report)
    expect if is_kept { was.get(id) == some(report) } else { not used.has(id) }
  }

  for id, _ in was {
    if not now.has(id) { expect act("export", id).status() == 404 }
  }
}

// Nothing is compared until the set-up is done.
pub fn compare_with_model(set_up: [Action], actions: [Action]) {
  with_server(() => {
    var clients = Map.of_pairs([(Account.first_admin, admin())])
    for account in Account.all[1..] { clients[account] = add_staff(account.name, account.role) }

    var model = Model {}, used_ids = Set<Int>()
    for action in set_up {
      expect model.apply(action) == some(perform(action, clients).status())
    }

    var reports = compare_reports(model)
    for action in actions {
      earlier = copy model
      status = model.apply(action) else continue
      reply = perform(action, clients)
      expect reply.status() == status
      if status == 200 { compare_reply(reply, action, earlier, model) }
      if action is :correct(_, _, _, _) { compare_cards(model) }

      used_ids.extend(reports.keys())
      was = replace(edit reports, compare_reports(model))
      reopened = if action is :reopen(filing, _) and status == 200 {
        model.unfiled(filing)
      } else {
        none
      }

      compare_ids(was, reports, used_ids, reopened.map(report => ModelReport {
        ..report,
        status: "",
      }))
    }
  })
}
