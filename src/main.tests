// These tests run the real server beside an empty database, on a simulated network and clock.
import json
import keys { FakeKeys }
import sql
import server/access_test { Customer }
import server/db { Schema }
import server/request_search
import server/scenarios { anonymous, kill, move_clock, start }
import server/test_db
import ./scenes/api {
  act, add_staff, admin, card, correct, draft, drafts, export_and_file, flag_in, is_bad_field,
  is_out_of_date, load, reopened_in, reopening, request_draft, save_rule, save_year_end,
  set_year_end, summary, total_in,
}

with scenarios
with Keys, KeyChecks = fake_keys()

pub const admin_token: Str = "the admin's token for tests"

// The test database accepts any client, so its password is empty.
pub fn fake_keys() -> FakeKeys {
  FakeKeys.with_keys([("DATABASE_URL", "".bytes), ("ADMIN_TOKEN", admin_token.bytes)])
}

pub fn with_server(scene: fn()) { test_db.run(main, database.Migrations.steps, scene) }

// Each earlier release had run this many of the steps in database.stet.
pub table Release    | steps: Size {
  before_spellings   | 7   // It lacks index_card_by_key, and all that follow.
  before_year_ends   | 12  // It lacks create_year_end, and all that follow.
  before_token_index | 14  // It lacks index_account_by_token.
}

// The server runs the later migrations as it starts.
pub fn with_old_rows(release: Release, rows: Sql, scene: fn()) {
  test_db.run(main, database.Migrations.steps[..release.steps], inserts: [rows], scene)
}

// ## Accounts and states

test "only an admin hands out tokens, and a new token ends the last one" {
  with_server(() => {
    ann = add_staff("ann")
    expect ann.get("/states").status() == 200 and anonymous().get("/states").status() == 401
    expect ann.post("/accounts", `{"name":"bo","role":"admin"}`).status() == 403
    expect ann.post("/accounts/2/token", "").status() == 403
    expect admin().post("/accounts/2/token", "").status() == 201
    expect ann.get("/states").status() == 401
    expect admin().post("/accounts/3/token", "").status() == 404
  })
}

test "a stranger can use no route" {
  with_server(() => {
    for path in [
      "/states/DE/cards", "/states/DE/rules", "/states/DE/years/2024", "/reports", "/reports/1",
      "/reports/1/lines", "/states/DE/year-ends", "/states/DE/years",
    ] {
      expect anonymous().get(path).status() == 401
    }

    for path in [
      "/accounts", "/states/DE/cards", "/states/DE/years/2024/draft", "/reports/1/export",
      "/reports/1/reopen", "/reports/1/file",
    ] {
      expect anonymous().post(path, "").status() == 401
    }

    expect anonymous().put("/states/DE/rules/2024-01-01", "").status() == 401
    expect anonymous().delete("/states/DE/rules/2024-01-01").status() == 401
    expect anonymous().put("/states/DE/year-ends/2024", "").status() == 401
    expect anonymous().delete("/states/DE/year-ends/2024").status() == 401
    expect anonymous().delete("/states/DE/cards/A").status() == 401
    expect anonymous().patch("/states/DE/cards/A", "").status() == 401
  })
}

test "the fifty states, DC and five territories are listed" {
  with_server(() => {
    listed = admin().get("/states")
    expect listed.int_at("items.size") == 56 and listed.text_at("items.55") == "WY"
  })
}

// ## Reports

test "an original has the state's reportable cards that went dormant in its year" {
  with_server(() => {
    _ = load([
      card("EARLY", 100, "2024-06-30"),
      card("SMALL", 200, "2024-07-01"),
      card("LARGE", 500, "2024-12-31"),
      card("NEXT", 900, "2025-01-01"),
    ])
    _ = load([card("ELSEWHERE", 100, "2024-08-01")], "NY")
    _ = save_rule("2024-07-01", "balance_cents < 500")

    id = draft(2024)
    expect summary(id) == "EARLY 100, LARGE 500 = 600" and draft(2024) == id
    expect summary(draft(2024, "NY")) == "ELSEWHERE 100 = 100"
    expect summary(draft(2023)) == " = 0"

    expect admin().get("/reports?status=draft").int_at("items.size") == 3
    expect admin().get("/reports?status=filed").int_at("items.size") == 0
    expect admin().get("/reports?state=DE&year=2024").int_at("items.0.id") == id
    expect admin().get("/reports?state=XX").status() == 404
    expect admin().get("/reports/99/lines").status() == 404

    next = admin().get("/reports/{id}/lines?limit=1").text_at("next")
    expect admin().get("/reports/{id}/lines?after={next}").text_at("items.0.card") == "LARGE"
  })
}

test "a year can be drafted and filed from its first day in UTC, and no sooner" {
  with_server(() => {
    for year in [2028, 2090] { expect request_draft(year).status() == 400 }

    expect request_draft(2028, "XX").status() == 404
    expect admin().get("/reports").int_at("items.size") == 0
    _ = export_and_file(draft(2027))

    move_clock(24h * 305 + 14h + 50m)  // It's now ten minutes before 2028.
    expect request_draft(2028).status() == 400
    move_clock(10m)
    _ = export_and_file(draft(2028))
  })
}

// ## Exporting and filing

test "an export is a CSV of the report's lines and totals" {
  with_server(() => {
    _ = load([card("A", 500, "2024-05-01"), card("6006491234567890123", 200, "2024-06-01")])
    _ = export_and_file(draft(2024))
    _ = save_rule("2024-01-01", "balance_cents < 300")
    _ = load([card("B", 350, "2024-07-01")])

    id = draft(2024)
    exported = act("export", id)
    expect exported.header("content-type") == "text/csv; charset=utf-8"
    expect exported.header("content-disposition").contains("DE-2024-1-id{id}.csv")
    expect exported.body.replace("\r\n", "\n") == """
      state,year,amendment,kind,card,dormant_on,cents
      DE,2024,1,reportable,B,2024-07-01,350
      DE,2024,1,refund,6006491234567890123,2024-06-01,-200
      DE,2024,1,total_reportable,,,350
      DE,2024,1,total_refund,,,-200
      DE,2024,1,total,,,150

      """

    _ = act("file", id)
    expect act("export", id).body == exported.body
    expect admin().get("/reports/{id}").text_at("status") == "filed"
    expect admin().get("/reports/{id}/lines?kind=refund").int_at("items.size") == 1
  })
}

test "only an exported report can be filed, and filing is final" {
  with_server(() => {
    _ = load([card("A", 500, "2024-05-01")])
    var id = draft(2024)
    expect act("file", id).text_at("code") == "not_exported"
    _ = act("export", id)
    reopened = act("reopen", id)
    expect reopened.text_at("unfiled.status") == "draft" and act("file", id).status() == 404
    id = reopened.int_at("unfiled.id")
    expect act("file", id).text_at("code") == "not_exported"

    expect export_and_file(id).json_at("unfiled") == "null"
    expect add_staff("ann").post("/reports/{id}/file", "").status() == 200
    expect act("reopen", id).text_at("code") == "filed"
    report = admin().get("/reports/{id}")
    expect report.int_at("filed_by") == 1 and report.text_at("filed_on") == "2027-03-01"
  })
}

test "a rule that changes after an export waits until the report is filed or reopened" {
  with_server(() => {
    _ = load([card("A", 500, "2024-05-01"), card("B", 200, "2024-06-01")])
    id = draft(2024)
    _ = act("export", id)
    _ = save_rule("2024-01-01", "balance_cents < 300")
    expect draft(2024) == id and summary(id) == "A 500, B 200 = 700"

    amendment = act("file", id).int_at("unfiled.id")
    expect summary(amendment) == "B -200 = -200"

    _ = act("export", amendment)
    _ = save_rule("2024-01-01", "balance_cents > 300")
    expect summary(act("reopen", amendment).int_at("unfiled.id")) == "A -500 = -500"
    expect act("export", amendment).status() == 404 and act("file", amendment).status() == 404
  })
}

test "nothing but reopening ends an export's hold" {
  with_server(() => {
    _ = load([card("A", 500, "2024-05-01")])
    id = draft(2024)
    exported = act("export", id).body
    held = admin().get("/reports/{id}").body

    expect save_rule("2024-01-01", "true").json_at("years.0.unfiled") == held
    expect load([card("B", 200, "2024-06-01")]).status() == 200
    expect admin().delete("/states/DE/cards/B").status() == 204
    expect admin().delete("/states/DE/rules/2024-01-01").json_at("years.0.unfiled") == held
    expect act("reopen", draft(2023)).status() == 200
    expect draft(2024) == id and admin().get("/reports/{id}").body == held
    expect act("export", id).body == exported
  })
}

test "filing a report again leaves an exported amendment as it is" {
  with_server(() => {
    _ = load([card("A", 500)])
    original = draft(2024)
    _ = export_and_file(original)
    _ = load([card("B", 200)])
    amendment = draft(2024)
    _ = act("export", amendment)

    again = act("file", original)
    expect again.status() == 200 and again.json_at("reopened") == "[]"
    expect again.text_at("unfiled.status") == "exported" and again.int_at("unfiled.id") == amendment
    expect act("file", amendment).status() == 200
  })
}

test "only an admin reopens an export, and that stays on record" {
  with_server(() => {
    _ = load([card("A", 500), card("B", 200)])
    id = draft(2024)
    _ = act("export", id)
    held = admin().get("/states/DE/years/2024")
    expect add_staff("ann").post("/reports/{id}/reopen", "").status() == 403
    expect admin().get("/states/DE/years/2024").body == held.body
    expect held.text_at("unfiled.status") == "exported" and held.int_at("unfiled.id") == id
    expect reopened_in(2024) == "[]"

    _ = save_rule("2024-01-01", "balance_cents < 300")
    reopened = act("reopen", id)
    record = "[{reopening(id, 700, "2027-03-01")}]"
    expect reopened.int_at("unfiled.total_cents") == 500 and reopened.json_at("reopened") == record
    expect act("reopen", id).status() == 404

    again = act("reopen", reopened.int_at("unfiled.id"))
    expect again.status() == 200
    expect export_and_file(again.int_at("unfiled.id")).json_at("reopened") == record
    kill()
    start([])
    expect reopened_in(2024) == record and reopened_in(2023) == "[]"
  })
}

test "each reopening is listed in order with its own day, even once its amendment is dropped" {
  with_server(() => {
    _ = load([card("A", 500)])
    _ = export_and_file(draft(2024))
    first = save_rule("2024-01-01", "true").int_at("years.0.unfiled.id")
    _ = act("export", first)
    second = act("reopen", first).int_at("unfiled.id")
    _ = act("export", second)

    move_clock(15h)  // It's now just after midnight in UTC.
    _ = save_rule("2024-01-01", "false")
    expect act("reopen", second).json_at("unfiled") == "null"

    record = reopened_in(2024)
    expect record
      == "[{reopening(first, -500, "2027-03-01")},{reopening(second, -500, "2027-03-02")}]"
    expect request_draft(2024).json_at("reopened") == record
    expect save_rule("2024-01-01", "true").json_at("years.0.reopened") == record
    expect admin().delete("/states/DE/rules/2024-01-01").json_at("years.0.reopened") == record
  })
}

// ## Amendments

test "a new rule drafts an amendment for each filed year that it reaches" {
  with_server(() => {
    _ = save_rule("2020-01-01", "is_promotional")
    _ = save_rule("2025-07-01", "is_promotional")
    _ = load([
      card("A", 100, "2022-12-31"),
      card("B", 110, "2023-06-30"),
      card("C", 120, "2023-07-01"),
      card("D", 900, "2023-08-01", is_promotional: true),
      card("E", 800, "2024-08-01"),
      card("F", 130, "2025-06-30"),
      card("G", 140, "2025-07-01"),
      card("H", 150, "2026-01-01"),
    ])
    _ = load([card("N", 100, "2023-08-01")], "NY")
    for year in 2022..=2026 { _ = export_and_file(draft(year)) }
    _ = export_and_file(draft(2023, "NY"))

    changed = save_rule("2023-07-01", "balance_cents < 500")
    expect drafts() == ["DE 2023 #1: C -120, D 900 = 780", "DE 2025 #1: F -130 = -130"]
    expect changed.int_at("years.size") == 3 and changed.json_at("years.1.unfiled") == "null"
    expect changed.int_at("years.0.unfiled.reportable_cents") == 900
    expect changed.int_at("years.0.unfiled.refund_cents") == -120
    expect save_rule("2023-07-01", "balance_cents < 500").body == changed.body

    expect admin().delete("/states/DE/rules/2023-07-01").int_at("years.size") == 3
    expect drafts().is_empty()
  })
}

test "a rule doesn't reach a year that the next rule governs from its first day" {
  with_server(() => {
    _ = load([card("A", 500, "2024-05-01")])
    _ = export_and_file(draft(2024))
    _ = save_rule("2024-01-01", "true")
    expect save_rule("2023-01-01", "false").json_at("years") == "[]"
  })
}

test "a rule that changes before the original is filed redrafts the original" {
  with_server(() => {
    _ = load([
      card("A", 500, "2024-05-01"),
      card("B", 200, "2024-06-01"),
      card("C", 1, "2025-01-01"),
    ])
    reviewed = draft(2024)
    _ = save_rule("2024-01-01", "balance_cents < 300")
    expect drafts() == ["DE 2024 #0: A 500 = 500"] and act("export", reviewed).status() == 404
  })
}

test "an id that was reviewed never stands for other lines, even with the same totals" {
  with_server(() => {
    _ = load([card("A", 500, "2024-05-01", is_promotional: true), card("B", 500, "2024-06-01")])
    _ = export_and_file(draft(2024))
    reviewed = save_rule("2024-01-01", "is_promotional").int_at("years.0.unfiled.id")
    expect save_rule("2024-01-01", "dormant_on < 2024-06-01").int_at("years.0.unfiled.id")
      == reviewed

    swapped = save_rule("2024-01-01", "not is_promotional").int_at("years.0.unfiled.id")
    expect summary(swapped) == "B -500 = -500" and act("export", reviewed).status() == 404

    // The amendment is dropped, and the next one has its number.
    expect save_rule("2024-01-01", "false").json_at("years.0.unfiled") == "null"
    _ = save_rule("2024-01-01", "true")
    expect act("export", reviewed).status() == 404 and act("export", swapped).status() == 404
  })
}

test "a card that's loaded late goes on an amendment, and can be removed until that's exported" {
  with_server(() => {
    _ = load([card("A", 500, "2024-05-01")])
    _ = export_and_file(draft(2024))
    _ = load([
      card("A", 500, "2024-05-01"),
      card("B", 20, "2024-06-01"),
      card("C", 3, "2024-06-01"),
    ])
    expect drafts() == ["DE 2024 #1: B 20, C 3 = 23"]
    expect admin().delete("/states/DE/cards/C").status() == 204
    expect drafts() == ["DE 2024 #1: B 20 = 20"]

    _ = act("export", draft(2024))
    for number in ["A", "B"] {
      expect admin().delete("/states/DE/cards/{number}").text_at("code") == "card_reported"
    }
  })
}

test "a card that's claimed back and then reportable again is flagged, and goes on no report" {
  with_server(() => {
    _ = load([card("A", 500, "2024-05-01", is_promotional: true)])
    _ = export_and_file(draft(2024))
    refund = save_rule("2024-01-01", "is_promotional").int_at("years.0.unfiled.id")
    expect summary(refund) == "A -500 = -500"
    expect export_and_file(refund).json_at("owed_again") == "[]"

    expect save_rule("2024-01-01", "false").json_at("years.0.owed_again") == `["A"]`
    expect admin().get("/states/DE/years/2024").json_at("owed_again") == `["A"]`
    expect drafts().is_empty()

    // Exempt for a second reason, it still isn't deducted a second time.
    expect save_rule("2024-01-01", "expires_on = null").json_at("years.0.owed_again") == "[]"
    expect drafts().is_empty()
  })
}

test "each list is the same a page at a time" {
  with_server(() => {
    _ = load([card("A", 500, "2024-05-01"), card("B", 200, "2024-06-01")])
    _ = export_and_file(draft(2024))
    _ = save_rule("2024-01-01", "true")
    _ = save_rule("2024-01-01", "balance_cents < 300")
    _ = save_rule("2020-01-01", "false")
    _ = load([card("A1", 400, "2024-07-01"), card("C", 400, "2024-07-01")])
    _ = draft(2023, "NY")
    for year in [2022, 2026] { _ = draft(year) }
    for from_year in 2030..=2032 { set_year_end(from_year, 6) }
    for list in [
      "/states/DE/year-ends?",
      "/states/DE/years?",
      "/states/DE/cards?",
      "/states/DE/rules?include_ended=true&",
      "/reports?",
      "/reports/{draft(2024)}/lines?",
    ] {
      whole = admin().get("{list}limit=1000")
      expect whole.int_at("items.size") >= 3

      var after = ""
      for i in 0..whole.int_at("items.size") {
        page = admin().get("{list}limit=1&after={after}")
        expect page.json_at("items.0") == whole.json_at("items.{i}")
        after = json.parse(page.body).at("next").opt_text() else ""
      }

      expect after == ""
    }
  })
}

// ## An export that's out of date

test "an exported refund is out of date while its rule is withdrawn" {
  with_server(() => {
    _ = load([card("A", 2500, is_promotional: true)])
    _ = export_and_file(draft(2024))
    id = save_rule("2020-01-01", "is_promotional").int_at("years.0.unfiled.id")
    exported = act("export", id).body
    expect summary(id) == "A -2500 = -2500" and not is_out_of_date()

    withdrawn = admin().delete("/states/DE/rules/2020-01-01")
    expect flag_in(withdrawn, "years.0.") and is_out_of_date()
    kill()
    start([])
    expect is_out_of_date() and draft(2024) == id and act("export", id).body == exported

    expect not flag_in(save_rule("2020-01-01", "is_promotional"), "years.0.")
    _ = admin().delete("/states/DE/rules/2020-01-01")
    reopened = act("reopen", id)
    expect reopened.json_at("unfiled") == "null" and reopened.json_at("owed_again") == "[]"
    expect not flag_in(reopened)
  })
}

test "an export is out of date while it lacks a reportable card, and can still be filed" {
  with_server(() => {
    _ = save_rule("2020-01-01", "balance_cents < 500")
    _ = load([card("A", 700)])
    id = draft(2024)
    _ = act("export", id)

    _ = load([card("B", 100)])
    expect not is_out_of_date()
    expect flag_in(correct("B", `{"balance_cents":600}`), "years.0.")
    _ = admin().delete("/states/DE/cards/B")
    expect not is_out_of_date()
    _ = load([card("C", 900)])
    expect is_out_of_date() and flag_in(request_draft(2024))

    filed = act("file", id)
    expect filed.status() == 200 and not flag_in(filed)
    expect summary(id) == "A 700 = 700" and drafts() == ["DE 2024 #1: C 900 = 900"]
  })
}

test "an export is out of date if its lines would change, even with the same total" {
  with_server(() => {
    _ = save_rule("2020-01-01", "is_promotional")
    _ = load([card("A", 700, is_promotional: true), card("B", 700)])
    _ = act("export", draft(2024))
    expect flag_in(save_rule("2020-01-01", "not is_promotional"), "years.0.")
  })
}

// ## Amounts and dates that could be misread

test "a card, a rule or a draft from before 1900 is refused" {
  with_server(() => {
    early = card("A", dormant_on: "0024-03-01", issued_on: "0019-03-01")
    expect is_bad_field(load([early]), "cards[0].issued_on")
    for year in [0, 24, 1899] { expect is_bad_field(request_draft(year), "year") }

    expect admin().get("/reports").int_at("items.size") == 0
    expect load([card("A", dormant_on: "1900-01-01", issued_on: "1900-01-01")]).status() == 200
    expect summary(draft(1900)) == "A 100 = 100"
    expect is_bad_field(correct("A", `{"issued_on":"1899-12-31"}`), "issued_on")

    for day in ["1899-12-31", "0020-01-01", "0000-01-01"] {
      expect is_bad_field(save_rule(day, "true"), "effective_on")
    }

    expect admin().get("/states/DE/rules?include_ended=true").int_at("items.size") == 0
    expect total_in(save_rule("1900-01-01", "issued_on > 0019-03-01")) == 0
  })
}

// ## Generated requests

// Staff share everything but the accounts, so a name only keeps one set-up's rows from clashing
// with another's.
fn set_up_staff(name: Str) -> Customer {
  member = add_staff(name)
  state = if name == access_test.names[0] { "DE" } else { "NY" }
  _ = load([card("{state}-A", 500, "2024-05-01"), card("{state}-B", 200, "2023-06-01")], state)
  _ = export_and_file(draft(2024, state))
  _ = act("export", save_rule("2024-01-01", "true", state).int_at("years.0.unfiled.id"))
  _ = draft(2023, state)
  _ = save_year_end(2025, 6, state)

  spare = card("{state}-C", 100, "2023-07-01", expires_on: "2030-01-01")
  _ = load([spare], state)
  _ = admin().delete("/states/{state}/cards/{state}-C")
  _ = load([spare], state)
  _ = correct("{state}-C", `{"balance_cents":150,"dormant_on":"2023-08-01"}`, state)
  for list in ["cards", "years"] {
    next = member.get("/states/{state}/{list}?limit=1").text_at("next")
    _ = member.get("/states/{state}/{list}?after={next}")
  }

  Customer {
    people: [member],
    staff: [admin()],
    staff_only: ["/accounts/*", "/reports/:id/reopen"],
    never_changes: [([member], "select id, name, role, token_hash::text from account")],
  }
}

test "compliance staff can't manage accounts or reopen, and a forged token signs nobody in" {
  set_time_limit(5m)
  access_test.run(with_server, set_up_staff, [:shared("/*")], read_rows: test_db.rows)
}

test "no request gets a 500" (seed: request_search.Seed) {
  set_time_limit(5m)
  request_search.run(with_server, seed, set_up_staff, requests: 250)
}
