// A scene runs the real server beside a new database, on a simulated network and clock. This file
// starts them, and scenes/ has a file of them for each subject.
import json
import keys { FakeKeys }
import sql
import server/db { Schema }
import server/scenarios
import server/test_db
import ./scenes/api {
  admin, card, correct, draft, export_and_file, is_bad_field, load, request_draft, save_rule,
  set_year_end, summary, total_in,
}

with scenarios
with Keys, KeyChecks = fake_keys()

pub const admin_token: Str = "the admin's token for tests"

// The test database accepts any client, so its password is empty.
pub fn fake_keys() -> FakeKeys {
  FakeKeys.with_keys([("DATABASE_URL", "".bytes), ("ADMIN_TOKEN", admin_token.bytes)])
}

pub fn with_server(scene: fn()) { test_db.run(main, database.Migrations.steps, scene) }

// Each earlier release had run this many of the steps in database.stet.
pub table Release    | steps: Size {
  before_spellings   | 7   // It lacks index_card_by_key, and all that follow.
  before_year_ends   | 12  // It lacks create_year_end, and all that follow.
  before_token_index | 14  // It lacks index_account_by_token.
}

// The server runs the later migrations as it starts.
pub fn with_old_rows(release: Release, rows: Sql, scene: fn()) {
  test_db.run(main, database.Migrations.steps[..release.steps], inserts: [rows], scene)
}

// ## Across the routes

test "the fifty states, DC and five territories are listed" {
  with_server(() => {
    listed = admin().get("/states")
    expect listed.int_at("items.size") == 56 and listed.text_at("items.55") == "WY"
  })
}

test "each list is the same a page at a time" {
  with_server(() => {
    _ = load([card("A", 500, "2024-05-01"), card("B", 200, "2024-06-01")])
    _ = export_and_file(draft(2024))
    _ = save_rule("2024-01-01", "true")
    _ = save_rule("2024-01-01", "balance_cents < 300")
    _ = save_rule("2020-01-01", "false")
    _ = load([card("A1", 400, "2024-07-01"), card("C", 400, "2024-07-01")])
    _ = draft(2023, "NY")
    for year in [2022, 2026] { _ = draft(year) }
    for from_year in 2030..=2032 { set_year_end(from_year, 6) }
    for list in [
      "/states/DE/year-ends?",
      "/states/DE/years?",
      "/states/DE/cards?",
      "/states/DE/rules?include_ended=true&",
      "/reports?",
      "/reports/{draft(2024)}/lines?",
    ] {
      whole = admin().get("{list}limit=1000")
      expect whole.int_at("items.size") >= 3

      var after = ""
      for i in 0..whole.int_at("items.size") {
        page = admin().get("{list}limit=1&after={after}")
        expect page.json_at("items.0") == whole.json_at("items.{i}")
        after = json.parse(page.body).at("next").opt_text() else ""
      }

      expect after == ""
    }
  })
}

test "a card, a rule or a draft from before 1900 is refused" {
  with_server(() => {
    early = card("A", dormant_on: "0024-03-01", issued_on: "0019-03-01")
    expect is_bad_field(load([early]), "cards[0].issued_on")
    for year in [0, 24, 1899] { expect is_bad_field(request_draft(year), "year") }

    expect admin().get("/reports").int_at("items.size") == 0
    expect load([card("A", dormant_on: "1900-01-01", issued_on: "1900-01-01")]).status() == 200
    expect summary(draft(1900)) == "A 100 = 100"
    expect is_bad_field(correct("A", `{"issued_on":"1899-12-31"}`), "issued_on")

    for day in ["1899-12-31", "0020-01-01", "0000-01-01"] {
      expect is_bad_field(save_rule(day, "true"), "effective_on")
    }

    expect admin().get("/states/DE/rules?include_ended=true").int_at("items.size") == 0
    expect total_in(save_rule("1900-01-01", "issued_on > 0019-03-01")) == 0
  })
}
