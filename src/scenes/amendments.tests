// The drafts that follow a change of rule or a late card.
import keys
import server/scenarios
import ../main { fake_keys, with_server }
import ./api {
  act, admin, card, draft, drafts, export_and_file, flag_in, listed_years, load, save_rule, summary,
}

with scenarios
with Keys, keys.KeyChecks = fake_keys()

test "a new rule drafts an amendment for each filed year that it reaches" {
  with_server(() => {
    _ = save_rule("2020-01-01", "is_promotional")
    _ = save_rule("2025-07-01", "is_promotional")
    _ = load([
      card("A", 100, "2022-12-31"),
      card("B", 110, "2023-06-30"),
      card("C", 120, "2023-07-01"),
      card("D", 900, "2023-08-01", is_promotional: true),
      card("E", 800, "2024-08-01"),
      card("F", 130, "2025-06-30"),
      card("G", 140, "2025-07-01"),
      card("H", 150, "2026-01-01"),
    ])
    _ = load([card("N", 100, "2023-08-01")], "NY")
    for year in 2022..=2026 { _ = export_and_file(draft(year)) }
    _ = export_and_file(draft(2023, "NY"))

    changed = save_rule("2023-07-01", "balance_cents < 500")
    expect drafts() == ["DE 2023 #1: C -120, D 900 = 780", "DE 2025 #1: F -130 = -130"]
    expect changed.int_at("years.size") == 3 and changed.json_at("years.1.unfiled") == "null"
    expect changed.int_at("years.0.unfiled.reportable_cents") == 900
    expect changed.int_at("years.0.unfiled.refund_cents") == -120
    expect save_rule("2023-07-01", "balance_cents < 500").body == changed.body

    expect admin().delete("/states/DE/rules/2023-07-01").int_at("years.size") == 3
    expect drafts().is_empty()
  })
}

test "a rule doesn't reach a year that the next rule governs from its first day" {
  with_server(() => {
    _ = load([card("A", 500, "2024-05-01")])
    _ = export_and_file(draft(2024))
    _ = save_rule("2024-01-01", "true")
    expect save_rule("2023-01-01", "false").json_at("years") == "[]"
  })
}

test "a rule that changes before the original is filed redrafts the original" {
  with_server(() => {
    _ = load([
      card("A", 500, "2024-05-01"),
      card("B", 200, "2024-06-01"),
      card("C", 1, "2025-01-01"),
    ])
    reviewed = draft(2024)
    _ = save_rule("2024-01-01", "balance_cents < 300")
    expect drafts() == ["DE 2024 #0: A 500 = 500"] and act("export", reviewed).status() == 404
  })
}

test "an id that was reviewed never stands for other lines, even with the same totals" {
  with_server(() => {
    _ = load([card("A", 500, "2024-05-01", is_promotional: true), card("B", 500, "2024-06-01")])
    _ = export_and_file(draft(2024))
    reviewed = save_rule("2024-01-01", "is_promotional").int_at("years.0.unfiled.id")
    expect save_rule("2024-01-01", "dormant_on < 2024-06-01").int_at("years.0.unfiled.id")
      == reviewed

    swapped = save_rule("2024-01-01", "not is_promotional").int_at("years.0.unfiled.id")
    expect summary(swapped) == "B -500 = -500" and act("export", reviewed).status() == 404

    // The amendment is dropped, and the next one has its number.
    expect save_rule("2024-01-01", "false").json_at("years.0.unfiled") == "null"
    _ = save_rule("2024-01-01", "true")
    expect act("export", reviewed).status() == 404 and act("export", swapped).status() == 404
  })
}

test "a card that's loaded late goes on an amendment, and can be removed until that's exported" {
  with_server(() => {
    _ = load([card("A", 500, "2024-05-01")])
    _ = export_and_file(draft(2024))
    _ = load([
      card("A", 500, "2024-05-01"),
      card("B", 20, "2024-06-01"),
      card("C", 3, "2024-06-01"),
    ])
    expect drafts() == ["DE 2024 #1: B 20, C 3 = 23"]
    expect admin().delete("/states/DE/cards/C").status() == 204
    expect drafts() == ["DE 2024 #1: B 20 = 20"]

    _ = act("export", draft(2024))
    for number in ["A", "B"] {
      expect admin().delete("/states/DE/cards/{number}").text_at("code") == "card_reported"
    }
  })
}

test "a batch redrafts just its own years, of those that have a report and no export" {
  with_server(() => {
    ids = Map.of([2020, 2021, 2022, 2023], year => (year, draft(year)))
    _ = export_and_file(ids[2021])
    exported = act("export", ids[2022]).body
    _ = load([
      card("A", 100, "2021-03-01"),
      card("B", 200, "2022-03-01"),
      card("C", 400, "2023-03-01"),
      card("D", 800, "2024-03-01"),
    ])

    expect drafts() == ["DE 2020 #0:  = 0", "DE 2021 #1: A 100 = 100", "DE 2023 #0: C 400 = 400"]
    expect admin().get("/states/DE/years/2020").int_at("unfiled.id") == ids[2020]
    expect admin().get("/states/DE/years/2023").int_at("unfiled.id") != ids[2023]
    expect flag_in(admin().get("/states/DE/years/2022"))
    expect act("export", ids[2022]).body == exported
    expect listed_years().has("2024: 1 undrafted")
  })
}

test "a card that's claimed back and then reportable again is flagged, and goes on no report" {
  with_server(() => {
    _ = load([card("A", 500, "2024-05-01", is_promotional: true)])
    _ = export_and_file(draft(2024))
    refund = save_rule("2024-01-01", "is_promotional").int_at("years.0.unfiled.id")
    expect summary(refund) == "A -500 = -500"
    expect export_and_file(refund).json_at("owed_again") == "[]"

    expect save_rule("2024-01-01", "false").json_at("years.0.owed_again") == `["A"]`
    expect admin().get("/states/DE/years/2024").json_at("owed_again") == `["A"]`
    expect drafts().is_empty()

    // Exempt for a second reason, it still isn't deducted a second time.
    expect save_rule("2024-01-01", "expires_on = null").json_at("years.0.owed_again") == "[]"
    expect drafts().is_empty()
  })
}
