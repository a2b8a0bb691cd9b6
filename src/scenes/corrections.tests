// Correcting a card, and what that does to its drafts.
import json
import keys
import server/scenarios { kill, start }
import ../main { fake_keys, with_server }
import ./api {
  act, add_staff, admin, card, correct, draft, drafts_in, export_and_file, is_bad_field,
  listed_cards, listed_years, load, move_to, save_rule, set_year_end, summaries, summary, years_in,
}

with scenarios
with Keys, keys.KeyChecks = fake_keys()

test "any account corrects a card, and its draft and later batches follow" {
  with_server(() => {
    (a, b) = (card("A", 150), card("B", 200, "2024-09-01"))
    _ = load([card("A", 100), b])
    reviewed = draft(2024)

    reply = add_staff("ann").patch("/states/DE/cards/A", `{"balance_cents":150}`)
    expect reply.status() == 200 and reply.json_at("card") == a
    expect drafts_in(reply) == ["2024: A 150, B 200 = 350"]
    expect reply.json_at("years.0") == admin().get("/states/DE/years/2024").body
    expect admin().get("/reports/{reviewed}").status() == 404

    again = correct("A", `{"balance_cents":150}`)
    expect again.status() == 200 and again.body == reply.body
    expect load([a]).int_at("already_loaded") == 1
    stale = load([card("A", 100)])
    expect stale.status() == 409 and stale.text_at("code") == "card_differs"

    kill()
    start([])
    expect listed_cards() == [a, b]
  })
}

test "a corrected card is judged by its new details" {
  with_server(() => {
    _ = save_rule("2020-01-01", "is_promotional")
    _ = load([card("A", 100), card("B", 200, "2024-09-01")])
    _ = draft(2024)

    id = correct("B", `{"is_promotional":true}`).int_at("years.0.unfiled.id")
    expect summary(id) == "A 100 = 100"
    expect correct("B", `{"balance_cents":900}`).int_at("years.0.unfiled.id") == id
    expect drafts_in(correct("B", `{"is_promotional":false}`)) == ["2024: A 100, B 900 = 1000"]
  })
}

test "a corrected date moves a card between its state's years, in either direction" {
  with_server(() => {
    set_year_end(2020, 6)
    _ = load([card("A", 100, "2024-06-30"), card("B", 200, "2024-07-01")])
    for year in [2024, 2025] { _ = draft(year) }

    expect drafts_in(move_to("A", "2024-07-01")) == ["2024:  = 0", "2025: A 100, B 200 = 300"]
    expect drafts_in(move_to("A", "2024-06-30")) == ["2024: A 100 = 100", "2025: B 200 = 200"]
    expect drafts_in(move_to("A", "2023-01-15")) == ["2024:  = 0"]
    expect listed_years() == ["2023: 1 undrafted", "2024: 0 draft", "2025: 1 draft"]
  })
}

test "a card that a filed year left out goes on an amendment once it's corrected" {
  with_server(() => {
    _ = save_rule("2020-01-01", "balance_cents < 500")
    _ = load([card("A", 100), card("B", 700, "2024-09-01")])
    _ = export_and_file(draft(2024))

    expect drafts_in(correct("A", `{"balance_cents":600}`)) == ["2024: A 600 = 600"]
    expect summaries(2024) == ["B 700 = 700", "A 600 = 600"]
    expect correct("A", `{"balance_cents":400}`).json_at("years.0.unfiled") == "null"
  })
}

test "a bad correction is refused, and names the field that loading would" {
  with_server(() => {
    a = card("A", 100)
    _ = load([a])
    for body in [
      "",
      "[]",
      `{}`,
      `{"number":"B"}`,
      `{"number":"A"}`,
      `{"balance_cents":5,"state":"NY"}`,
    ] {
      expect correct("A", body).status() == 400
    }

    for (body, field) in [
      (`{"balance_cents":0}`, "balance_cents"),
      (`{"balance_cents":null}`, "balance_cents"),
      (`{"balance_cents":1000000001}`, "balance_cents"),
      (`{"balance_cents":5,"is_promotional":null}`, "is_promotional"),
      (`{"issued_on":null}`, "issued_on"),
      (`{"issued_on":"0000-01-01"}`, "issued_on"),
      (`{"dormant_on":null}`, "dormant_on"),
      (`{"dormant_on":"2027-03-02"}`, "dormant_on"),  // The clock starts on 2027-03-01.
      (`{"dormant_on":"9999-12-31"}`, "dormant_on"),
      (`{"issued_on":"2024-03-02"}`, "dormant_on"),
      (`{"issued_on":"2024-03-02","expires_on":"2024-03-01"}`, "dormant_on"),
      (`{"balance_cents":500,"expires_on":"2019-02-28"}`, "expires_on"),
      (`{"expires_on":""}`, "expires_on"),
    ] {
      refused = correct("A", body)
      expect refused.status() == 400 and refused.text_at("field") == field
    }

    for (number, state) in [("Z", "DE"), ("0A", "DE"), ("a", "DE"), ("A", "NY"), ("A", "XX")] {
      expect correct(number, `{"balance_cents":5}`, state).status() == 404
    }

    expect listed_cards() == [a]
    today = "2027-03-01"
    dates = json.object().put("issued_on", today).put("dormant_on", today).put("expires_on", today)
    expect correct("A", dates.finish()).status() == 200
    expect listed_cards() == [card("A", dormant_on: today, issued_on: today, expires_on: today)]
  })
}

test "an expiry that's left out is kept, and a null one means never" {
  with_server(() => {
    _ = load([card("A", 100)])
    expect correct("A", `{"expires_on":"2030-01-01"}`).json_at("years") == "[]"
    expect correct("A", `{"balance_cents":5}`).text_at("card.expires_on") == "2030-01-01"
    expect listed_cards() == [card("A", 5, expires_on: "2030-01-01")]
    expect correct("A", `{"expires_on":null}`).json_at("card") == card("A", 5)
    expect listed_cards() == [card("A", 5)] and listed_years() == ["2024: 1 undrafted"]
  })
}

test "a draft can't be exported by its old id once a date on it is corrected" {
  with_server(() => {
    _ = load([card("A", 100)])
    reviewed = draft(2024)
    expect correct("A", `{"issued_on":"2019-01-01"}`).int_at("years.0.unfiled.id") == reviewed

    id = move_to("A", "2024-03-02").int_at("years.0.unfiled.id")
    expect act("export", reviewed).status() == 404
    expect act("export", id).body.contains(",A,2024-03-02,100")
  })
}

test "a card on an exported or filed report can't be corrected" {
  with_server(() => {
    _ = load([card("A", 100)])
    for year in [2023, 2025] { _ = draft(year) }
    id = draft(2024)
    exported = act("export", id).body
    if each(false, true) { _ = act("file", id) }
    reports = admin().get("/reports").body

    for body in [
      `{"balance_cents":150}`,
      `{"is_promotional":true}`,
      `{"issued_on":"2019-01-01"}`,
      `{"dormant_on":"2024-03-02"}`,
      `{"dormant_on":"2023-03-01"}`,
      `{"dormant_on":"2025-03-01"}`,
      `{"expires_on":"2030-01-01"}`,
    ] {
      refused = correct("A", body)
      expect refused.status() == 409 and refused.text_at("code") == "card_reported"
    }

    expect years_in(correct("A", `{"balance_cents":100,"expires_on":null}`)) == [2024]
    expect listed_cards() == [card("A", 100)] and admin().get("/reports").body == reports
    expect act("export", id).body == exported
  })
}

test "a bad correction to a reported card is refused for its field" {
  with_server(() => {
    _ = load([card("A")])
    _ = act("export", draft(2024))
    expect is_bad_field(correct("A", `{"expires_on":"2019-02-28"}`), "expires_on")

    refused = correct("A", `{"expires_on":"2019-03-01"}`)
    expect refused.status() == 409 and refused.text_at("code") == "card_reported"
  })
}

test "a correction waits for its new year's export, and reopening frees that export's cards" {
  with_server(() => {
    _ = load([card("A", 100), card("B", 200, "2025-03-01")])
    (id, _) = (draft(2024), draft(2025))
    _ = act("export", id)
    expect drafts_in(move_to("B", "2024-09-01")) == ["2024: A 100 = 100", "2025:  = 0"]

    _ = act("reopen", id)
    expect drafts_in(correct("A", `{"balance_cents":150}`)) == ["2024: A 150, B 200 = 350"]
  })
}
