// Writes that are sent at the same time.
import keys
import tasks
import server/scenarios { Reply }
import ../main { fake_keys, with_server }
import ./api {
  act, add_staff, admin, card, correct, count_cards, days_of_year, draft, drafts, listed_cards,
  load, move_to, request_draft, save_rule, save_year_end, summaries, summary,
}

with scenarios
with Keys, keys.KeyChecks = fake_keys()

// Sends two requests at once, and returns their replies in the order given. The test runs with each
// of them started first, and with the server's tasks in many orders.
fn race(one: concurrent fn() -> Reply, other: concurrent fn() -> Reply) -> (Reply, Reply) {
  (one_at, other_at) = each((0, 1), (1, 0))
  replies = simulate(only: [], () => tasks.map_index(2, i => {
    if i == one_at { one() } else { other() }
  }))

  (replies[one_at], replies[other_at])
}

// An export looks its report up before it joins the state's queue, so it only wins against a write
// that starts a little later. So the test also runs with a read before that write.
fn race_export(id: Int, write: concurrent fn() -> Reply) -> (Reply, Reply) {
  is_write_late = each(false, true)
  race(
    () => act("export", id),
    () => {
      if is_write_late { _ = admin().get("/reports") }
      write()
    },
  )
}

test "writes that race leave one draft, which has them all" {
  set_time_limit(5m)
  with_server(() => {
    _ = load([card("A", 500, "2024-05-01"), card("B", 200, "2024-06-01")])
    original = draft(2024)
    _ = act("export", original)
    statuses = simulate(only: [], () => tasks.map_index(4, i => match i {
      0 => save_rule("2024-01-01", "balance_cents < 300").status()
      1 => load([card("C", 400, "2024-07-01"), card("D", 100, "2024-07-01")]).status()
      else => act("file", original).status()
    }))

    expect statuses.all(status => status == 200)
    expect summaries(2024) == ["A 500, B 200 = 700", "B -200, C 400 = 200"]
  })
}

test "a first draft that races a rule follows that rule" {
  set_time_limit(5m)
  with_server(() => {
    _ = load([card("A", 500, "2024-05-01"), card("B", 200, "2024-06-01")])
    (drafted, saved) =
      race(() => request_draft(2024), () => save_rule("2024-01-01", "balance_cents < 300"))

    expect drafted.text_at("unfiled.status") == "draft" and saved.status() == 200
    expect summaries(2024) == ["A 500 = 500"]
  })
}

test "an export that races a rule either holds what was reviewed, or is refused" {
  set_time_limit(5m)
  with_server(() => {
    _ = load([card("A", 500, "2024-05-01"), card("B", 200, "2024-06-01")])
    (exported, _) = race_export(draft(2024), () => save_rule("2024-01-01", "balance_cents < 300"))

    if exported.status() == 200 {
      expect exported.body.contains("total,,,700") and summaries(2024) == ["A 500, B 200 = 700"]
    } else {
      expect exported.status() == 404 and summaries(2024) == ["A 500 = 500"]
    }
  })
}

test "a report that's filed and reopened at once ends up as just one of those" {
  set_time_limit(5m)
  with_server(() => {
    _ = load([card("A", 500, "2024-05-01")])
    id = draft(2024)
    _ = act("export", id)
    _ = save_rule("2024-01-01", "true")
    (filed, reopened) = race(() => act("file", id), () => act("reopen", id))

    if filed.status() == 200 {
      expect reopened.status() == 409 and summaries(2024) == ["A 500 = 500", "A -500 = -500"]
    } else {
      expect filed.status() == 404 and reopened.status() == 200 and summaries(2024) == [" = 0"]
    }
  })
}

test "a card that's removed as its report is exported is either on it or gone" {
  set_time_limit(5m)
  with_server(() => {
    _ = load([card("A", 500, "2024-05-01")])
    (exported, removed) = race_export(draft(2024), () => admin().delete("/states/DE/cards/A"))

    if exported.status() == 200 {
      expect removed.status() == 409 and summaries(2024) == ["A 500 = 500"]
    } else {
      expect exported.status() == 404 and removed.status() == 204 and summaries(2024) == [" = 0"]
    }
  })
}

test "a card that's loaded as its year is first drafted is on that draft" {
  set_time_limit(5m)
  with_server(() => {
    (drafted, loaded) = race(() => request_draft(2024), () => load([card("A", 500, "2024-05-01")]))

    expect drafted.text_at("unfiled.status") == "draft" and loaded.status() == 200
    expect summaries(2024) == ["A 500 = 500"]
  })
}

test "when two states load one card at once, only one gets it" {
  with_server(() => {
    states = ["DE", "NY"]
    statuses = tasks.map_index(2, i => load([card("A", 500, "2024-05-01")], states[i]).status())
    expect statuses.has(200) and statuses.has(409)
  })
}

test "when two states load one card at once, in any spellings, only one remits it" {
  set_time_limit(5m)
  with_server(() => {
    spelling = each("12", "1-2", "012")
    for state in ["DE", "NY"] { _ = draft(2024, state) }
    (delaware, new_york) =
      race(() => load([card("12", 500)]), () => load([card(spelling, 500)], "NY"))

    if delaware.status() == 200 {
      expect new_york.text_at("code") == "card_differs" and count_cards("NY") == 0
      expect summary(draft(2024)) == "12 500 = 500"
    } else {
      expect delaware.text_at("code") == "card_differs" and count_cards() == 0
      expect summary(draft(2024, "NY")) == "{spelling} 500 = 500"
    }
  })
}

test "an export that races a year end either keeps its year's days, or is refused" {
  set_time_limit(5m)
  with_server(() => {
    _ = load([card("A", 500), card("B", 200, "2024-09-01")])
    _ = draft(2025)
    (exported, saved) = race_export(draft(2024), () => save_year_end(2024, 6))

    if exported.status() == 200 {
      expect saved.status() == 409 and days_of_year(2024) == "2024-01-01 to 2024-12-31"
      expect summaries(2024) == ["A 500, B 200 = 700"] and summaries(2025) == [" = 0"]
    } else {
      expect exported.status() == 404 and saved.status() == 200
      expect drafts() == ["DE 2024 #0: A 500 = 500", "DE 2025 #0: B 200 = 200"]
    }
  })
}

test "a card that's loaded as its year end changes is on its new year's draft" {
  set_time_limit(5m)
  with_server(() => {
    for year in [2024, 2025] { _ = draft(year) }
    (loaded, saved) = race(() => load([card("A", 500, "2024-09-01")]), () => save_year_end(2024, 6))

    expect loaded.status() == 200 and saved.status() == 200
    expect drafts() == ["DE 2024 #0:  = 0", "DE 2025 #0: A 500 = 500"]
  })
}

test "corrections of different fields that race all take effect" {
  set_time_limit(5m)
  with_server(() => {
    b = card("B", 200)
    _ = load([card("A", 100), b])
    for year in [2023, 2024] { _ = draft(year) }
    (raised, moved) =
      race(() => correct("A", `{"balance_cents":150}`), () => move_to("A", "2023-03-01"))

    expect raised.status() == 200 and moved.status() == 200
    expect listed_cards() == [card("A", 150, "2023-03-01"), b]
    expect drafts() == ["DE 2023 #0: A 150 = 150", "DE 2024 #0: B 200 = 200"]
  })
}

test "of two corrections that race and can't both pass the checks, one is refused" {
  set_time_limit(5m)
  with_server(() => {
    _ = load([card("A")])
    (reissued, moved) =
      race(() => correct("A", `{"issued_on":"2023-03-01"}`), () => move_to("A", "2022-03-01"))

    if reissued.status() == 200 {
      expect moved.status() == 400 and listed_cards() == [card("A", issued_on: "2023-03-01")]
    } else {
      expect reissued.status() == 400 and moved.status() == 200
      expect listed_cards() == [card("A", dormant_on: "2022-03-01")]
    }
  })
}

test "an export that races a correction either holds what was reviewed, or is refused" {
  set_time_limit(5m)
  with_server(() => {
    _ = load([card("A", 100)])
    (exported, moved) = race_export(draft(2024), () => move_to("A", "2024-09-01"))

    if exported.status() == 200 {
      expect exported.body.contains(",A,2024-03-01,100")
      expect moved.status() == 409 and listed_cards() == [card("A", 100)]
    } else {
      expect exported.status() == 404 and moved.status() == 200
      expect act("export", draft(2024)).body.contains(",A,2024-09-01,100")
    }
  })
}

test "two admins who reopen one export at once leave one record, which names the winner" {
  set_time_limit(5m)
  with_server(() => {
    (bo, id) = (add_staff("bo", "admin"), draft(2024))
    _ = act("export", id)
    (by_admin, by_bo) = race(() => act("reopen", id), () => bo.post("/reports/{id}/reopen", ""))

    year = admin().get("/states/DE/years/2024")
    expect [by_admin.status(), by_bo.status()].sorted() == [200, 404]
    expect year.int_at("reopened.size") == 1
    expect year.int_at("reopened.0.reopened_by") == if by_admin.status() == 200 { 1 } else { 2 }
  })
}
