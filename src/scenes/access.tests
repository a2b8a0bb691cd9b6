// Who may call each route, and generated requests from each kind of caller.
import keys
import server/access_test { Customer }
import server/request_search
import server/scenarios { anonymous }
import server/test_db
import ../main { fake_keys, with_server }
import ./api {
  act, add_staff, admin, card, correct, draft, export_and_file, load, save_rule, save_year_end,
  with_token,
}

with scenarios
with Keys, keys.KeyChecks = fake_keys()

test "only an admin hands out tokens, and a new token ends the last one" {
  with_server(() => {
    ann = add_staff("ann")
    expect ann.get("/states").status() == 200 and anonymous().get("/states").status() == 401
    expect ann.post("/accounts", `{"name":"bo","role":"admin"}`).status() == 403
    expect ann.post("/accounts/2/token", "").status() == 403
    expect admin().post("/accounts/2/token", "").status() == 201
    expect ann.get("/states").status() == 401
    expect admin().post("/accounts/3/token", "").status() == 404
  })
}

test "a token for account 1 ends its last one, but not ADMIN_TOKEN" {
  with_server(() => {
    first = with_token("first", admin().post("/accounts/1/token", "").text_at("token"))
    second = with_token("second", admin().post("/accounts/1/token", "").text_at("token"))
    expect first.get("/states").status() == 401
    expect second.get("/states").status() == 200 and admin().get("/states").status() == 200
    expect second.post("/accounts", `{"name":"bo","role":"compliance"}`).status() == 201
  })
}

test "a stranger can use no route" {
  with_server(() => {
    for path in [
      "/states/DE/cards", "/states/DE/rules", "/states/DE/years/2024", "/reports", "/reports/1",
      "/reports/1/lines", "/states/DE/year-ends", "/states/DE/years",
    ] {
      expect anonymous().get(path).status() == 401
    }

    for path in [
      "/accounts", "/states/DE/cards", "/states/DE/years/2024/draft", "/reports/1/export",
      "/reports/1/reopen", "/reports/1/file",
    ] {
      expect anonymous().post(path, "").status() == 401
    }

    expect anonymous().put("/states/DE/rules/2024-01-01", "").status() == 401
    expect anonymous().delete("/states/DE/rules/2024-01-01").status() == 401
    expect anonymous().put("/states/DE/year-ends/2024", "").status() == 401
    expect anonymous().delete("/states/DE/year-ends/2024").status() == 401
    expect anonymous().delete("/states/DE/cards/A").status() == 401
    expect anonymous().patch("/states/DE/cards/A", "").status() == 401
  })
}

// Staff share everything but the accounts, so a name only keeps one set-up's rows from clashing
// with another's.
fn set_up_staff(name: Str) -> Customer {
  member = add_staff(name)
  state = if name == access_test.names[0] { "DE" } else { "NY" }
  _ = load([card("{state}-A", 500, "2024-05-01"), card("{state}-B", 200, "2023-06-01")], state)
  _ = export_and_file(draft(2024, state))
  _ = act("export", save_rule("2024-01-01", "true", state).int_at("years.0.unfiled.id"))
  _ = draft(2023, state)
  _ = save_year_end(2025, 6, state)

  spare = card("{state}-C", 100, "2023-07-01", expires_on: "2030-01-01")
  _ = load([spare], state)
  _ = admin().delete("/states/{state}/cards/{state}-C")
  _ = load([spare], state)
  _ = correct("{state}-C", `{"balance_cents":150,"dormant_on":"2023-08-01"}`, state)
  for list in ["cards", "years"] {
    next = member.get("/states/{state}/{list}?limit=1").text_at("next")
    _ = member.get("/states/{state}/{list}?after={next}")
  }

  Customer {
    people: [member],
    staff: [admin()],
    staff_only: ["/accounts/*", "/reports/:id/reopen"],
    never_changes: [([member], "select id, name, role, token_hash::text from account")],
  }
}

test "compliance staff can't manage accounts or reopen, and a forged token signs nobody in" {
  set_time_limit(5m)
  access_test.run(with_server, set_up_staff, [:shared("/*")], read_rows: test_db.rows)
}

test "no request gets a 500" (seed: request_search.Seed) {
  set_time_limit(5m)
  request_search.run(with_server, seed, set_up_staff, requests: 250)
}
