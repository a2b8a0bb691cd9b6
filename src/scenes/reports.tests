// Drafting a year's original, and exporting, filing and reopening a report.
import keys
import server/scenarios { kill, move_clock, start }
import ../main { fake_keys, with_server }
import ./api {
  act, add_staff, admin, card, correct, draft, drafts, export_and_file, flag_in, is_out_of_date,
  load, reopened_in, reopening, request_draft, save_rule, summary,
}

with scenarios
with Keys, keys.KeyChecks = fake_keys()

// ## Drafting

test "an original has the state's reportable cards that went dormant in its year" {
  with_server(() => {
    _ = load([
      card("EARLY", 100, "2024-06-30"),
      card("SMALL", 200, "2024-07-01"),
      card("LARGE", 500, "2024-12-31"),
      card("NEXT", 900, "2025-01-01"),
    ])
    _ = load([card("ELSEWHERE", 100, "2024-08-01")], "NY")
    _ = save_rule("2024-07-01", "balance_cents < 500")

    id = draft(2024)
    expect summary(id) == "EARLY 100, LARGE 500 = 600" and draft(2024) == id
    expect summary(draft(2024, "NY")) == "ELSEWHERE 100 = 100"
    expect summary(draft(2023)) == " = 0"

    expect admin().get("/reports?status=draft").int_at("items.size") == 3
    expect admin().get("/reports?status=filed").int_at("items.size") == 0
    expect admin().get("/reports?state=DE&year=2024").int_at("items.0.id") == id
    expect admin().get("/reports?state=XX").status() == 404
    expect admin().get("/reports/99/lines").status() == 404

    next = admin().get("/reports/{id}/lines?limit=1").text_at("next")
    expect admin().get("/reports/{id}/lines?after={next}").text_at("items.0.card") == "LARGE"
  })
}

test "a year can be drafted and filed from its first day in UTC, and no sooner" {
  with_server(() => {
    for year in [2028, 2090] { expect request_draft(year).status() == 400 }

    expect request_draft(2028, "XX").status() == 404
    expect admin().get("/reports").int_at("items.size") == 0
    _ = export_and_file(draft(2027))

    move_clock(24h * 305 + 14h + 50m)  // It's now ten minutes before 2028.
    expect request_draft(2028).status() == 400
    move_clock(10m)
    _ = export_and_file(draft(2028))
  })
}

// ## Exporting and filing

test "an export is a CSV of the report's lines and totals" {
  with_server(() => {
    _ = load([card("A", 500, "2024-05-01"), card("6006491234567890123", 200, "2024-06-01")])
    _ = export_and_file(draft(2024))
    _ = save_rule("2024-01-01", "balance_cents < 300")
    _ = load([card("B", 350, "2024-07-01")])

    id = draft(2024)
    exported = act("export", id)
    expect exported.header("content-type") == "text/csv; charset=utf-8"
    expect exported.header("content-disposition").contains("DE-2024-1-id{id}.csv")
    expect exported.body.replace("\r\n", "\n") == """
      state,year,amendment,kind,card,dormant_on,cents
      DE,2024,1,reportable,B,2024-07-01,350
      DE,2024,1,refund,6006491234567890123,2024-06-01,-200
      DE,2024,1,total_reportable,,,350
      DE,2024,1,total_refund,,,-200
      DE,2024,1,total,,,150

      """

    _ = act("file", id)
    expect act("export", id).body == exported.body
    expect admin().get("/reports/{id}").text_at("status") == "filed"
    expect admin().get("/reports/{id}/lines?kind=refund").int_at("items.size") == 1
  })
}

test "only an exported report can be filed, and filing is final" {
  with_server(() => {
    _ = load([card("A", 500, "2024-05-01")])
    var id = draft(2024)
    expect act("file", id).text_at("code") == "not_exported"
    _ = act("export", id)
    reopened = act("reopen", id)
    expect reopened.text_at("unfiled.status") == "draft" and act("file", id).status() == 404
    id = reopened.int_at("unfiled.id")
    expect act("file", id).text_at("code") == "not_exported"

    expect export_and_file(id).json_at("unfiled") == "null"
    expect add_staff("ann").post("/reports/{id}/file", "").status() == 200
    expect act("reopen", id).text_at("code") == "filed"
    report = admin().get("/reports/{id}")
    expect report.int_at("filed_by") == 1 and report.text_at("filed_on") == "2027-03-01"
  })
}

test "a rule that changes after an export waits until the report is filed or reopened" {
  with_server(() => {
    _ = load([card("A", 500, "2024-05-01"), card("B", 200, "2024-06-01")])
    id = draft(2024)
    _ = act("export", id)
    _ = save_rule("2024-01-01", "balance_cents < 300")
    expect draft(2024) == id and summary(id) == "A 500, B 200 = 700"

    amendment = act("file", id).int_at("unfiled.id")
    expect summary(amendment) == "B -200 = -200"

    _ = act("export", amendment)
    _ = save_rule("2024-01-01", "balance_cents > 300")
    expect summary(act("reopen", amendment).int_at("unfiled.id")) == "A -500 = -500"
    expect act("export", amendment).status() == 404 and act("file", amendment).status() == 404
  })
}

test "filing a report again leaves an exported amendment as it is" {
  with_server(() => {
    _ = load([card("A", 500)])
    original = draft(2024)
    _ = export_and_file(original)
    _ = load([card("B", 200)])
    amendment = draft(2024)
    _ = act("export", amendment)

    again = act("file", original)
    expect again.status() == 200 and again.json_at("reopened") == "[]"
    expect again.text_at("unfiled.status") == "exported" and again.int_at("unfiled.id") == amendment
    expect act("file", amendment).status() == 200
  })
}

// ## Reopening

test "nothing but reopening ends an export's hold" {
  with_server(() => {
    _ = load([card("A", 500, "2024-05-01")])
    id = draft(2024)
    exported = act("export", id).body
    held = admin().get("/reports/{id}").body

    expect save_rule("2024-01-01", "true").json_at("years.0.unfiled") == held
    expect load([card("B", 200, "2024-06-01")]).status() == 200
    expect admin().delete("/states/DE/cards/B").status() == 204
    expect admin().delete("/states/DE/rules/2024-01-01").json_at("years.0.unfiled") == held
    expect act("reopen", draft(2023)).status() == 200
    expect draft(2024) == id and admin().get("/reports/{id}").body == held
    expect act("export", id).body == exported
  })
}

test "only an admin reopens an export, and that stays on record" {
  with_server(() => {
    _ = load([card("A", 500), card("B", 200)])
    id = draft(2024)
    _ = act("export", id)
    held = admin().get("/states/DE/years/2024")
    expect add_staff("ann").post("/reports/{id}/reopen", "").status() == 403
    expect admin().get("/states/DE/years/2024").body == held.body
    expect held.text_at("unfiled.status") == "exported" and held.int_at("unfiled.id") == id
    expect reopened_in(2024) == "[]"

    _ = save_rule("2024-01-01", "balance_cents < 300")
    reopened = act("reopen", id)
    record = "[{reopening(id, 700, "2027-03-01")}]"
    expect reopened.int_at("unfiled.total_cents") == 500 and reopened.json_at("reopened") == record
    expect act("reopen", id).status() == 404

    again = act("reopen", reopened.int_at("unfiled.id"))
    expect again.status() == 200
    expect export_and_file(again.int_at("unfiled.id")).json_at("reopened") == record
    kill()
    start([])
    expect reopened_in(2024) == record and reopened_in(2023) == "[]"
  })
}

test "each reopening is listed in order with its own day, even once its amendment is dropped" {
  with_server(() => {
    _ = load([card("A", 500)])
    _ = export_and_file(draft(2024))
    first = save_rule("2024-01-01", "true").int_at("years.0.unfiled.id")
    _ = act("export", first)
    second = act("reopen", first).int_at("unfiled.id")
    _ = act("export", second)

    move_clock(15h)  // It's now just after midnight in UTC.
    _ = save_rule("2024-01-01", "false")
    expect act("reopen", second).json_at("unfiled") == "null"

    record = reopened_in(2024)
    expect record
      == "[{reopening(first, -500, "2027-03-01")},{reopening(second, -500, "2027-03-02")}]"
    expect request_draft(2024).json_at("reopened") == record
    expect save_rule("2024-01-01", "true").json_at("years.0.reopened") == record
    expect admin().delete("/states/DE/rules/2024-01-01").json_at("years.0.reopened") == record
  })
}

// ## An export that's out of date

test "an exported refund is out of date while its rule is withdrawn" {
  with_server(() => {
    _ = load([card("A", 2500, is_promotional: true)])
    _ = export_and_file(draft(2024))
    id = save_rule("2020-01-01", "is_promotional").int_at("years.0.unfiled.id")
    exported = act("export", id).body
    expect summary(id) == "A -2500 = -2500" and not is_out_of_date()

    withdrawn = admin().delete("/states/DE/rules/2020-01-01")
    expect flag_in(withdrawn, "years.0.") and is_out_of_date()
    kill()
    start([])
    expect is_out_of_date() and draft(2024) == id and act("export", id).body == exported

    expect not flag_in(save_rule("2020-01-01", "is_promotional"), "years.0.")
    _ = admin().delete("/states/DE/rules/2020-01-01")
    reopened = act("reopen", id)
    expect reopened.json_at("unfiled") == "null" and reopened.json_at("owed_again") == "[]"
    expect not flag_in(reopened)
  })
}

test "an export is out of date while it lacks a reportable card, and can still be filed" {
  with_server(() => {
    _ = save_rule("2020-01-01", "balance_cents < 500")
    _ = load([card("A", 700)])
    id = draft(2024)
    _ = act("export", id)

    _ = load([card("B", 100)])
    expect not is_out_of_date()
    expect flag_in(correct("B", `{"balance_cents":600}`), "years.0.")
    _ = admin().delete("/states/DE/cards/B")
    expect not is_out_of_date()
    _ = load([card("C", 900)])
    expect is_out_of_date() and flag_in(request_draft(2024))

    filed = act("file", id)
    expect filed.status() == 200 and not flag_in(filed)
    expect summary(id) == "A 700 = 700" and drafts() == ["DE 2024 #1: C 900 = 900"]
  })
}

test "an export is out of date if its lines would change, even with the same total" {
  with_server(() => {
    _ = save_rule("2020-01-01", "is_promotional")
    _ = load([card("A", 700, is_promotional: true), card("B", 700)])
    _ = act("export", draft(2024))
    expect flag_in(save_rule("2020-01-01", "not is_promotional"), "years.0.")
  })
}

test "a card that's owed again doesn't put an export out of date" {
  with_server(() => {
    _ = load([card("A")])
    _ = export_and_file(draft(2024))
    _ = export_and_file(save_rule("2020-01-01", "true").int_at("years.0.unfiled.id"))
    _ = load([card("B", 700)])
    _ = act("export", save_rule("2020-01-01", "balance_cents < 500").int_at("years.0.unfiled.id"))

    saved = save_rule("2020-01-01", "false")
    expect saved.json_at("years.0.owed_again") == `["A"]` and not flag_in(saved, "years.0.")
    expect saved.text_at("years.0.unfiled.status") == "exported"
    expect saved.int_at("years.0.unfiled.total_cents") == 700
  })
}
