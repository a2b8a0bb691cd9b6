// Writes that meet crashes, outages and lost replies.
import keys
import server/scenarios { Reply, becomes_true }
import ../main { fake_keys, with_server }
import ./api {
  act, admin, card, correct, draft, drafts, export_and_file, listed_cards, listed_years, load,
  reopened_in, reopening, save_rule, save_year_end, summaries, year_ends_of,
}

with scenarios
with Keys, keys.KeyChecks = fake_keys()

// Sends a request while anything may fail, and then waits for the server to answer again.
fn with_faults(request: fn() -> Reply) -> Reply {
  reply = simulate(request)
  expect becomes_true(5m, () => admin().get("/states").end is :status(200))
  reply
}

test "whatever fails, a correction is saved with both of its drafts or not at all" {
  set_time_limit(5m)
  with_server(() => {
    (a, body) = (card("A", 100), `{"balance_cents":150,"dormant_on":"2023-03-01"}`)
    _ = load([a])
    for year in [2023, 2024] { _ = draft(year) }
    was = (listed_cards(), drafts())
    reply = with_faults(() => correct("A", body))

    saved: (List<Text>, List<Text>) =
      ([card("A", 150, "2023-03-01")], ["DE 2023 #0: A 150 = 150", "DE 2024 #0:  = 0"])
    now = (listed_cards(), drafts())
    expect now == saved or (now == was and reply.end is not :status(200))
    expect correct("A", body).status() == 200 and (listed_cards(), drafts()) == saved
  })
}

test "whatever fails, a year end is saved with its cards and drafts or not at all" {
  set_time_limit(5m)
  with_server(() => {
    _ = load([card("A", 500, "2024-09-01")])
    for year in [2024, 2025] { _ = draft(year) }
    was = (drafts(), listed_years())
    _ = with_faults(() => save_year_end(2024, 6))

    moved: (List<Text>, List<Text>) =
      (["DE 2024 #0:  = 0", "DE 2025 #0: A 500 = 500"], ["2024: 0 draft", "2025: 1 draft"])
    expect (drafts(), listed_years()) == if year_ends_of() == "[]" { was } else { moved }
    expect save_year_end(2024, 6).status() == 200 and (drafts(), listed_years()) == moved
  })
}

test "whatever fails, a rule is saved with its amendment or not at all" {
  set_time_limit(5m)
  with_server(() => {
    _ = load([card("A", 500, "2024-05-01"), card("B", 200, "2024-06-01")])
    _ = export_and_file(draft(2024))
    _ = with_faults(() => save_rule("2024-01-01", "balance_cents < 300"))

    is_saved = admin().get("/states/DE/rules").int_at("items.size") == 1
    expect summaries(2024).size == if is_saved { 2 } else { 1 }
    expect save_rule("2024-01-01", "balance_cents < 300").status() == 200
    expect summaries(2024) == ["A 500, B 200 = 700", "B -200 = -200"]
  })
}

test "whatever fails, a reopening is saved with its record or not at all" {
  set_time_limit(5m)
  with_server(() => {
    _ = load([card("A", 500)])
    id = draft(2024)
    _ = act("export", id)
    _ = with_faults(() => act("reopen", id))

    record = "[{reopening(id, 500, "2027-03-01")}]"
    is_held = admin().get("/states/DE/years/2024").text_at("unfiled.status") == "exported"
    expect reopened_in(2024) == if is_held { "[]" } else { record }
    expect act("reopen", id).status() == if is_held { 200 } else { 404 }
    expect reopened_in(2024) == record
  })
}

test "filing again after a lost reply doesn't file the next amendment" {
  set_time_limit(5m)
  with_server(() => {
    _ = load([card("A", 500, "2024-05-01")])
    original = draft(2024)
    _ = act("export", original)
    _ = save_rule("2024-01-01", "true")
    _ = simulate(only: [:lost_reply], () => act("file", original))
    expect act("file", original).status() == 200
    expect drafts() == ["DE 2024 #1: A -500 = -500"]
  })
}

test "reopening again after a lost reply doesn't take back a later export" {
  with_server(() => {
    _ = load([card("A", 500, "2024-05-01"), card("B", 200, "2024-06-01")])
    first = draft(2024)
    _ = act("export", first)
    sent = act("reopen", first).int_at("unfiled.id")
    _ = act("export", sent)
    _ = save_rule("2024-01-01", "balance_cents < 300")

    expect act("reopen", first).status() == 404
    expect act("file", sent).status() == 200
    expect summaries(2024) == ["A 500, B 200 = 700", "B -200 = -200"]
  })
}
