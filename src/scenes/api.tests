// The requests that scenes share, and short ways to read their replies. The admin sends each one,
// and it's about Delaware unless it's given another state.
import json
import sql
import server/db { Db }
import server/scenarios { Reply, TestClient, as_user }
import server/test_db
import ../main { admin_token }

// ## Callers

pub fn with_token(name: Str, token: Str) -> TestClient {
  as_user(name).with_header("authorization", "Bearer {token}")
}

pub fn admin() -> TestClient { with_token("admin", admin_token) }

pub fn add_staff(name: Str, role: Str = "compliance") -> TestClient {
  body = json.object().text("name", name).text("role", role).finish()
  id = admin().post("/accounts", body).int_at("id")
  with_token(name, admin().post("/accounts/{id}/token", "").text_at("token"))
}

// ## Cards

// A card as JSON, just as the service would list it.
pub fn card(
  number: Str,
  cents: Int = 100,
  dormant_on: Str = "2024-03-01",
  is_promotional: Bool = false,
  issued_on: Str = "2019-03-01",
  expires_on: Str? = none,
) -> Text {
  json.object()
    .put("number", number)
    .put("balance_cents", cents)
    .put("is_promotional", is_promotional)
    .put("issued_on", issued_on)
    .put("dormant_on", dormant_on)
    .put("expires_on", if expires_on is some(day) { json.Tree.text(day) } else { json.Tree.null })
    .finish()
}

// `written` is the field's JSON, which is kept character for character.
pub fn with_field(object: Str, field: Str, written: Str) -> Text {
  var tree = json.parse(object).tree()
  _ = tree.put(field, json.parse(written).tree())
  expect tree.json().contains("\"{field}\":{written}")
  tree.json()
}

pub fn without_field(object: Str, field: Str) -> Text {
  var tree = json.parse(object).tree()
  _ = tree.remove(field)
  tree.json()
}

pub fn load(cards: [Text], state: Str = "DE") -> Reply {
  admin().post("/states/{state}/cards", "\{\"cards\":[{cards.join(",")}]}")
}

pub fn correct(number: Str, body: Str, state: Str = "DE") -> Reply {
  admin().patch("/states/{state}/cards/{number}", body)
}

pub fn move_to(number: Str, day: Str) -> Reply {
  correct(number, json.object().put("dormant_on", day).finish())
}

pub fn listed_cards(state: Str = "DE") -> List<Text> {
  page = admin().get("/states/{state}/cards")
  List.filled_by(page.int_at("items.size"), i => page.json_at("items.{i}"))
}

pub fn card_numbers(state: Str = "DE") -> List<Text> {
  page = admin().get("/states/{state}/cards")
  List.filled_by(page.int_at("items.size"), i => page.text_at("items.{i}.number"))
}

pub fn count_cards(state: Str = "DE") -> Int {
  admin().get("/states/{state}/cards").int_at("items.size")
}

// ## Rules and year ends

pub fn save_rule(effective_on: Str, exempt_if: Str, state: Str = "DE") -> Reply {
  body = json.object().put("exempt_if", exempt_if).finish()
  admin().put("/states/{state}/rules/{effective_on}", body)
}

pub fn save_year_end(from_year: Int, end_month: Int, state: Str = "DE") -> Reply {
  body = json.object().put("end_month", end_month).finish()
  admin().put("/states/{state}/year-ends/{from_year}", body)
}

// For a year end that changes no year that has a report.
pub fn set_year_end(from_year: Int, end_month: Int) {
  expect save_year_end(from_year, end_month).json_at("years") == "[]"
}

pub fn withdraw_year_end(from_year: Int, state: Str = "DE") -> Reply {
  admin().delete("/states/{state}/year-ends/{from_year}")
}

pub fn year_ends_of(state: Str = "DE") -> Text {
  admin().get("/states/{state}/year-ends").json_at("items")
}

// ## Reports

pub fn request_draft(year: Int, state: Str = "DE") -> Reply {
  admin().post("/states/{state}/years/{year}/draft", "")
}

// Returns the id of the year's unfiled report.
pub fn draft(year: Int, state: Str = "DE") -> Int {
  request_draft(year, state).int_at("unfiled.id")
}

pub fn act(action: Str, id: Int) -> Reply { admin().post("/reports/{id}/{action}", "") }

pub fn export_and_file(id: Int) -> Reply {
  expect act("export", id).status() == 200
  filed = act("file", id)
  expect filed.status() == 200
  filed
}

// A report's lines and its total, as in "A 500, B -200 = 300".
pub fn summary(id: Int) -> Text {
  page = admin().get("/reports/{id}/lines")
  lines = List.filled_by(page.int_at("items.size"), i => {
    "{page.text_at("items.{i}.card")} {page.int_at("items.{i}.cents")}"
  })

  "{lines.join(", ")} = {admin().get("/reports/{id}").int_at("total_cents")}"
}

pub fn summaries(year: Int) -> List<Text> {
  page = admin().get("/reports?state=DE&year={year}")
  List.filled_by(page.int_at("items.size"), i => summary(page.int_at("items.{i}.id")))
}

// Each draft's state, year, number and summary.
pub fn drafts() -> List<Text> {
  page = admin().get("/reports?status=draft")
  List.filled_by(page.int_at("items.size"), i => {
    (year, number) = (page.int_at("items.{i}.year"), page.int_at("items.{i}.number"))
    "{page.text_at("items.{i}.state")} {year} #{number}: {summary(page.int_at("items.{i}.id"))}"
  })
}

// ## Years

// Each listed year, with its number of cards and its status.
pub fn listed_years(state: Str = "DE") -> List<Text> {
  page = admin().get("/states/{state}/years")
  List.filled_by(page.int_at("items.size"), i => {
    (year, cards) = (page.int_at("items.{i}.year"), page.int_at("items.{i}.cards"))
    "{year}: {cards} {page.text_at("items.{i}.status")}"
  })
}

pub fn years_in(reply: Reply) -> List<Int> {
  List.filled_by(reply.int_at("years.size"), i => reply.int_at("years.{i}.year"))
}

// Each year in the reply, with a summary of its unfiled report.
pub fn drafts_in(reply: Reply) -> List<Text> {
  List.filled_by(reply.int_at("years.size"), i => {
    "{reply.int_at("years.{i}.year")}: {summary(reply.int_at("years.{i}.unfiled.id"))}"
  })
}

pub fn total_in(reply: Reply) -> Int { reply.int_at("years.0.unfiled.total_cents") }

// `at` is the path to a year in the reply, with its final dot.
pub fn days_in(reply: Reply, at: Str = "") -> Text {
  "{reply.text_at("{at}first_day")} to {reply.text_at("{at}last_day")}"
}

pub fn days_of_year(year: Int, state: Str = "DE") -> Text {
  days_in(admin().get("/states/{state}/years/{year}"))
}

// `at` is the path to a year in the reply, with its final dot.
pub fn flag_in(reply: Reply, at: Str = "") -> Bool {
  json.parse(reply.json_at("{at}export_out_of_date")).root().bool()
}

pub fn is_out_of_date() -> Bool { flag_in(admin().get("/states/DE/years/2024")) }

// An entry of `reopened`, for the admin of ADMIN_TOKEN.
pub fn reopening(id: Int, total_cents: Int, day: Str) -> Text {
  json.object()
    .put("id", id)
    .put("total_cents", total_cents)
    .put("reopened_by", 1)
    .put("reopened_on", day)
    .finish()
}

pub fn reopened_in(year: Int) -> Text { admin().get("/states/DE/years/{year}").json_at("reopened") }

// ## Refusals

pub fn is_bad_field(reply: Reply, field: Str) -> Bool {
  reply.status() == 400 and reply.text_at("field") == field
}

pub fn is_refused_for(reply: Reply, year: Int) -> Bool {
  reply.status() == 409 and reply.text_at("code") == "year_reported" and reply.contains(" {year},")
}

// ## Behind the server's back

pub fn write_directly(statement: sql.Statement) {
  with Db = test_db.of_scene() { _ = db.execute(statement) }
}
