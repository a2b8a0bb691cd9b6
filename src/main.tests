// These tests run the real server beside an empty database, on a simulated network and clock.
import json
import keys { FakeKeys }
import sql
import server/access_test { Customer }
import server/db { Schema }
import server/request_search
import server/scenarios { anonymous }
import server/test_db
import ./scenes/api {
  act, add_staff, admin, card, correct, draft, export_and_file, is_bad_field, load, request_draft,
  save_rule, save_year_end, set_year_end, summary, total_in,
}

with scenarios
with Keys, KeyChecks = fake_keys()

pub const admin_token: Str = "the admin's token for tests"

// The test database accepts any client, so its password is empty.
pub fn fake_keys() -> FakeKeys {
  FakeKeys.with_keys([("DATABASE_URL", "".bytes), ("ADMIN_TOKEN", admin_token.bytes)])
}

pub fn with_server(scene: fn()) { test_db.run(main, database.Migrations.steps, scene) }

// Each earlier release had run this many of the steps in database.stet.
pub table Release    | steps: Size {
  before_spellings   | 7   // It lacks index_card_by_key, and all that follow.
  before_year_ends   | 12  // It lacks create_year_end, and all that follow.
  before_token_index | 14  // It lacks index_account_by_token.
}

// The server runs the later migrations as it starts.
pub fn with_old_rows(release: Release, rows: Sql, scene: fn()) {
  test_db.run(main, database.Migrations.steps[..release.steps], inserts: [rows], scene)
}

// ## Accounts and states

test "only an admin hands out tokens, and a new token ends the last one" {
  with_server(() => {
    ann = add_staff("ann")
    expect ann.get("/states").status() == 200 and anonymous().get("/states").status() == 401
    expect ann.post("/accounts", `{"name":"bo","role":"admin"}`).status() == 403
    expect ann.post("/accounts/2/token", "").status() == 403
    expect admin().post("/accounts/2/token", "").status() == 201
    expect ann.get("/states").status() == 401
    expect admin().post("/accounts/3/token", "").status() == 404
  })
}

test "a stranger can use no route" {
  with_server(() => {
    for path in [
      "/states/DE/cards", "/states/DE/rules", "/states/DE/years/2024", "/reports", "/reports/1",
      "/reports/1/lines", "/states/DE/year-ends", "/states/DE/years",
    ] {
      expect anonymous().get(path).status() == 401
    }

    for path in [
      "/accounts", "/states/DE/cards", "/states/DE/years/2024/draft", "/reports/1/export",
      "/reports/1/reopen", "/reports/1/file",
    ] {
      expect anonymous().post(path, "").status() == 401
    }

    expect anonymous().put("/states/DE/rules/2024-01-01", "").status() == 401
    expect anonymous().delete("/states/DE/rules/2024-01-01").status() == 401
    expect anonymous().put("/states/DE/year-ends/2024", "").status() == 401
    expect anonymous().delete("/states/DE/year-ends/2024").status() == 401
    expect anonymous().delete("/states/DE/cards/A").status() == 401
    expect anonymous().patch("/states/DE/cards/A", "").status() == 401
  })
}

test "the fifty states, DC and five territories are listed" {
  with_server(() => {
    listed = admin().get("/states")
    expect listed.int_at("items.size") == 56 and listed.text_at("items.55") == "WY"
  })
}

// ## Amounts and dates that could be misread

test "each list is the same a page at a time" {
  with_server(() => {
    _ = load([card("A", 500, "2024-05-01"), card("B", 200, "2024-06-01")])
    _ = export_and_file(draft(2024))
    _ = save_rule("2024-01-01", "true")
    _ = save_rule("2024-01-01", "balance_cents < 300")
    _ = save_rule("2020-01-01", "false")
    _ = load([card("A1", 400, "2024-07-01"), card("C", 400, "2024-07-01")])
    _ = draft(2023, "NY")
    for year in [2022, 2026] { _ = draft(year) }
    for from_year in 2030..=2032 { set_year_end(from_year, 6) }
    for list in [
      "/states/DE/year-ends?",
      "/states/DE/years?",
      "/states/DE/cards?",
      "/states/DE/rules?include_ended=true&",
      "/reports?",
      "/reports/{draft(2024)}/lines?",
    ] {
      whole = admin().get("{list}limit=1000")
      expect whole.int_at("items.size") >= 3

      var after = ""
      for i in 0..whole.int_at("items.size") {
        page = admin().get("{list}limit=1&after={after}")
        expect page.json_at("items.0") == whole.json_at("items.{i}")
        after = json.parse(page.body).at("next").opt_text() else ""
      }

      expect after == ""
    }
  })
}

test "a card, a rule or a draft from before 1900 is refused" {
  with_server(() => {
    early = card("A", dormant_on: "0024-03-01", issued_on: "0019-03-01")
    expect is_bad_field(load([early]), "cards[0].issued_on")
    for year in [0, 24, 1899] { expect is_bad_field(request_draft(year), "year") }

    expect admin().get("/reports").int_at("items.size") == 0
    expect load([card("A", dormant_on: "1900-01-01", issued_on: "1900-01-01")]).status() == 200
    expect summary(draft(1900)) == "A 100 = 100"
    expect is_bad_field(correct("A", `{"issued_on":"1899-12-31"}`), "issued_on")

    for day in ["1899-12-31", "0020-01-01", "0000-01-01"] {
      expect is_bad_field(save_rule(day, "true"), "effective_on")
    }

    expect admin().get("/states/DE/rules?include_ended=true").int_at("items.size") == 0
    expect total_in(save_rule("1900-01-01", "issued_on > 0019-03-01")) == 0
  })
}

// ## Generated requests

// Staff share everything but the accounts, so a name only keeps one set-up's rows from clashing
// with another's.
fn set_up_staff(name: Str) -> Customer {
  member = add_staff(name)
  state = if name == access_test.names[0] { "DE" } else { "NY" }
  _ = load([card("{state}-A", 500, "2024-05-01"), card("{state}-B", 200, "2023-06-01")], state)
  _ = export_and_file(draft(2024, state))
  _ = act("export", save_rule("2024-01-01", "true", state).int_at("years.0.unfiled.id"))
  _ = draft(2023, state)
  _ = save_year_end(2025, 6, state)

  spare = card("{state}-C", 100, "2023-07-01", expires_on: "2030-01-01")
  _ = load([spare], state)
  _ = admin().delete("/states/{state}/cards/{state}-C")
  _ = load([spare], state)
  _ = correct("{state}-C", `{"balance_cents":150,"dormant_on":"2023-08-01"}`, state)
  for list in ["cards", "years"] {
    next = member.get("/states/{state}/{list}?limit=1").text_at("next")
    _ = member.get("/states/{state}/{list}?after={next}")
  }

  Customer {
    people: [member],
    staff: [admin()],
    staff_only: ["/accounts/*", "/reports/:id/reopen"],
    never_changes: [([member], "select id, name, role, token_hash::text from account")],
  }
}

test "compliance staff can't manage accounts or reopen, and a forged token signs nobody in" {
  set_time_limit(5m)
  access_test.run(with_server, set_up_staff, [:shared("/*")], read_rows: test_db.rows)
}

test "no request gets a 500" (seed: request_search.Seed) {
  set_time_limit(5m)
  request_search.run(with_server, seed, set_up_staff, requests: 250)
}
