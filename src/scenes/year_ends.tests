// Each state's own filing years, and changing the month in which they end.
import keys
import server/scenarios { kill, move_clock, start }
import ../main { fake_keys, with_server }
import ./api {
  act, add_staff, admin, card, days_in, days_of_year, draft, drafts, export_and_file,
  is_refused_for, listed_years, load, reopening, request_draft, save_rule, save_year_end,
  set_year_end, summaries, summary, withdraw_year_end, year_ends_of, years_in,
}

with scenarios
with Keys, keys.KeyChecks = fake_keys()

test "a state's year ends are listed in order, and give each of its years its days" {
  with_server(() => {
    set_year_end(2027, 12)
    set_year_end(2020, 6)
    expect year_ends_of() == `[{"from_year":2020,"end_month":6},{"from_year":2027,"end_month":12}]`
    expect year_ends_of("NY") == "[]" and admin().get("/states/XX/year-ends").status() == 404

    expect days_of_year(0) == "0000-01-01 to 0000-12-31"
    expect days_of_year(2019) == "2019-01-01 to 2019-12-31"
    expect days_of_year(2020) == "2020-01-01 to 2020-06-30"
    expect days_of_year(2027) == "2026-07-01 to 2027-12-31"
    expect days_of_year(2024, "NY") == "2024-01-01 to 2024-12-31"
  })
}

test "every reply that shows a year has its days" {
  with_server(() => {
    set_year_end(2020, 6)
    days = "2023-07-01 to 2024-06-30"
    expect days_in(request_draft(2024)) == days
    expect days_in(save_rule("2024-01-01", "true"), "years.0.") == days
    expect days_in(admin().delete("/states/DE/rules/2024-01-01"), "years.0.") == days
    expect days_in(act("reopen", draft(2024))) == days
    expect days_in(export_and_file(draft(2024))) == days
  })
}

// Delaware's years end in June, and it has a card on each side of 2024's first day and of its last.
fn load_june_years() {
  set_year_end(2020, 6)
  _ = load([
    card("A", 100, "2023-06-30"),
    card("B", 200, "2023-07-01"),
    card("C", 400, "2024-06-30"),
    card("D", 800, "2024-07-01"),
  ])
}

test "a state lists each year that has a card, exempt or not, or a report" {
  with_server(() => {
    expect listed_years().is_empty() and admin().get("/states/XX/years").status() == 404
    _ = save_rule("2020-01-01", "true")
    load_june_years()
    _ = act("export", draft(2021))
    _ = draft(2022, "NY")
    expect listed_years()
      == ["2021: 0 exported", "2023: 1 undrafted", "2024: 2 undrafted", "2025: 1 undrafted"]
    expect listed_years("NY") == ["2022: 0 draft"]
    expect admin().get("/states/DE/years").json_at("items.0")
      == `{"year":2021,"first_day":"2020-07-01","last_day":"2021-06-30","cards":0,"status":"exported"}`
  })
}

test "a report has the cards that went dormant in its own state's year" {
  with_server(() => {
    load_june_years()
    id = draft(2024)
    expect days_of_year(2024) == "2023-07-01 to 2024-06-30" and summary(id) == "B 200, C 400 = 600"
    expect listed_years() == ["2023: 1 undrafted", "2024: 2 draft", "2025: 1 undrafted"]
    expect act("export", id).body.contains("\r\nDE,2024,0,reportable,B,2023-07-01,200\r\n")

    _ = load([card("N", 1, "2024-07-01")], "NY")
    expect summary(draft(2024, "NY")) == "N 1 = 1"
  })
}

test "rules, late cards and what's owed again follow the state's years" {
  with_server(() => {
    load_june_years()
    for year in 2023..=2025 { _ = export_and_file(draft(year)) }
    expect years_in(save_rule("2024-07-01", "true")) == [2025]
    expect years_in(save_rule("2023-07-01", "balance_cents < 300")) == [2024]
    expect drafts() == ["DE 2024 #1: B -200 = -200", "DE 2025 #1: D -800 = -800"]

    _ = load([card("E", 1600, "2023-12-31"), card("F", 3200, "2023-12-31")])
    expect admin().delete("/states/DE/cards/F").status() == 204
    amended = admin().get("/states/DE/years/2024")
    expect amended.int_at("unfiled.total_cents") == 1400
    expect admin().get("/states/DE/years/2023").json_at("unfiled") == "null"

    _ = export_and_file(amended.int_at("unfiled.id"))
    expect years_in(admin().delete("/states/DE/rules/2023-07-01")) == [2024]
    expect admin().get("/states/DE/years/2024").json_at("owed_again") == `["B"]`
    expect listed_years() == ["2023: 1 filed", "2024: 3 filed", "2025: 1 draft"]
  })
}

test "a year that ends in February has its leap day, and the next begins on March 1 in UTC" {
  with_server(() => {
    set_year_end(2020, 2)
    _ = load([card("A", 100, "2024-02-29"), card("B", 200, "2024-03-01")])
    expect days_of_year(2024) == "2023-03-01 to 2024-02-29"
    expect summary(draft(2024)) == "A 100 = 100" and summary(draft(2025)) == "B 200 = 200"

    move_clock(-(24h * 365 + 9h + 10m))  // It's now ten minutes before 2026-03-01.
    expect request_draft(2027).status() == 400
    move_clock(10m)
    expect request_draft(2027).status() == 200
  })
}

test "any account saves, replaces and withdraws a year end" {
  with_server(() => {
    (ann, path) = (add_staff("ann"), "/states/DE/year-ends/{each(1900, 2100)}")
    expect ann.put(path, `{"end_month":6}`).int_at("year_end.end_month") == 6
    replaced = ann.put(path, `{"end_month":1}`)
    expect replaced.int_at("year_end.end_month") == 1
    expect year_ends_of() == "[{replaced.json_at("year_end")}]"

    expect ann.delete(path.replace("DE", "NY")).status() == 404
    expect ann.delete(path).body == replaced.body and year_ends_of() == "[]"
  })
}

test "a bad year end is refused" {
  with_server(() => {
    bodies = ["0", "13", `"6"`, "6.5", "null"].map(month => "\{\"end_month\":{month}}")
    for body in bodies + ["\{}"] {
      refused = admin().put("/states/DE/year-ends/2020", body)
      expect refused.status() == 400 and refused.text_at("field") == "end_month"
    }

    for (from_year, state) in [(1899, "DE"), (2101, "DE"), (2020, "XX")] {
      expect save_year_end(from_year, 6, state).status() == 404
      expect withdraw_year_end(from_year, state).status() == 404
    }

    expect year_ends_of() == "[]"
  })
}

test "a change of year end moves cards between drafts, in either direction" {
  with_server(() => {
    _ = load([
      card("A", 100, "2024-03-01"),
      card("B", 200, "2024-09-01"),
      card("C", 400, "2025-03-01"),
      card("D", 800, "2023-09-01"),
    ])
    _ = load([card("N", 1, "2024-09-01")], "NY")
    ids = [draft(2023), draft(2024), draft(2025)]
    calendar_years = drafts()
    expect calendar_years
      == ["DE 2023 #0: D 800 = 800", "DE 2024 #0: A 100, B 200 = 300", "DE 2025 #0: C 400 = 400"]

    saved = save_year_end(2024, 6)
    expect years_in(saved) == [2024, 2025] and listed_years("NY") == ["2024: 1 undrafted"]
    expect days_in(saved, "years.0.") == "2024-01-01 to 2024-06-30"
    expect days_in(saved, "years.1.") == "2024-07-01 to 2025-06-30"
    expect summary(saved.int_at("years.0.unfiled.id")) == "A 100 = 100"
    expect summary(saved.int_at("years.1.unfiled.id")) == "B 200, C 400 = 600"
    expect ids.map(id => admin().get("/reports/{id}").status()) == [200, 404, 404]

    reports = admin().get("/reports").body
    expect years_in(save_year_end(2024, 6)).is_empty() and admin().get("/reports").body == reports
    expect years_in(withdraw_year_end(2024)) == [2024, 2025] and drafts() == calendar_years
    expect withdraw_year_end(2024).status() == 404
  })
}

test "a draft whose days change keeps its id if it keeps its lines" {
  with_server(() => {
    _ = save_rule("2024-07-01", "true")
    _ = load([card("A", 100), card("B", 200, "2024-09-01")])
    id = draft(2024)
    expect save_year_end(2024, 6).int_at("years.0.unfiled.id") == id
    expect listed_years() == ["2024: 1 draft", "2025: 1 undrafted"]
  })
}

test "a draft stays when a change of year end puts its year in the future" {
  with_server(() => {
    set_year_end(2020, 1)
    _ = load([card("A", 100, "2027-02-01")])
    expect summary(draft(2028)) == "A 100 = 100"
    id = withdraw_year_end(2020).int_at("years.0.unfiled.id")
    expect summary(id) == " = 0" and listed_years() == ["2027: 1 undrafted", "2028: 0 draft"]
    expect request_draft(2028).status() == 400
  })
}

test "an exported year keeps its first and last day until it's reopened" {
  with_server(() => {
    _ = load([card("A", 100, "2024-09-01")])
    id = draft(2024)
    _ = act("export", id)
    expect is_refused_for(save_year_end(2024, 6), 2024) and year_ends_of() == "[]"
    expect years_in(save_year_end(2024, 12)).is_empty()
    expect is_refused_for(save_year_end(2023, 6), 2024)
    expect save_year_end(2024, 6, "NY").status() == 200

    _ = act("reopen", id)
    saved = save_year_end(2024, 6)
    expect summary(saved.int_at("years.0.unfiled.id")) == " = 0"
    expect saved.json_at("years.0.reopened") == "[{reopening(id, 100, "2027-03-01")}]"
    expect listed_years() == ["2024: 0 draft", "2025: 1 undrafted"]
  })
}

test "a state moves its year end around the years that it has filed" {
  with_server(() => {
    _ = load([
      card("A", 100, "2024-09-01"),
      card("B", 200, "2025-03-01"),
      card("C", 400, "2025-09-01"),
    ])
    _ = export_and_file(draft(2024))
    set_year_end(2025, 6)
    expect summary(draft(2025)) == "B 200 = 200"
    _ = export_and_file(draft(2026))
    set_year_end(2027, 12)

    for _ in 0..2 {
      expect is_refused_for(withdraw_year_end(2025), 2026)
      expect is_refused_for(save_year_end(2025, 3), 2026)
      expect days_of_year(2025) == "2025-01-01 to 2025-06-30"
      expect days_of_year(2027) == "2026-07-01 to 2027-12-31"
      expect summaries(2025) == ["B 200 = 200"] and summaries(2026) == ["C 400 = 400"]
      expect admin().get("/states/DE/years/2024").json_at("unfiled") == "null"
      kill()
      start([])
    }
  })
}

test "a refusal names the earliest reported year that would change, even if it has no cards" {
  with_server(() => {
    for year in [2026, 2024, 2022] { _ = export_and_file(draft(year)) }
    expect is_refused_for(save_year_end(2023, 6), 2024)
  })
}
