// Loading and removing cards, and how a balance may be written.
import json
import keys
import server/scenarios
import ../main { fake_keys, with_server }
import ./api {
  admin, card, correct, count_cards, is_bad_field, listed_cards, load, with_field, without_field,
}

with scenarios
with Keys, keys.KeyChecks = fake_keys()

test "loading a card again adds nothing" {
  with_server(() => {
    (a, b) = (card("A", 500, "2024-05-01"), card("B", 900, "2027-03-01"))
    expect load([a]).body == `{"added":1,"already_loaded":0}`
    expect load([a, b, b]).body == `{"added":1,"already_loaded":2}`
    expect load([]).body == `{"added":0,"already_loaded":0}`
    expect count_cards() == 2 and count_cards("NY") == 0
    expect admin().get("/states/DE/cards").json_at("items.0.expires_on") == "null"
  })
}

test "an idempotency key is ignored" {
  with_server(() => {
    client = admin().with_header("idempotency-key", "k1")
    for (number, added) in [("A", 1), ("B", 1), ("A", 0)] {
      loaded = client.post("/states/DE/cards", "\{\"cards\":[{card(number)}]}")
      expect loaded.int_at("added") == added
    }
  })
}

test "a card can't be loaded with other details or in a second state" {
  with_server(() => {
    (a, b) = (card("A", 500, "2024-05-01"), card("B", 900, "2024-05-01"))
    _ = load([a])
    refused = load([b, card("A", 500, "2025-05-01")])
    expect refused.status() == 409 and refused.text_at("field") == "cards[1].number"
    expect load([b, card("B", 901, "2024-05-01")]).status() == 409
    expect load([a], "NY").status() == 409
    expect count_cards() == 1 and count_cards("NY") == 0
  })
}

test "a bad card is refused, along with the rest of its batch" {
  with_server(() => {
    good = card("A", 500, "2024-05-01")
    for bad in [
      card("a", 500, "2024-05-01"),
      card("B ", 500, "2024-05-01"),
      card("-B1", 500, "2024-05-01"),
      card("", 500, "2024-05-01"),
      card("B", 0, "2024-05-01"),
      card("B", 1_000_000_001, "2024-05-01"),
      with_field(card("B"), "balance_cents", "5.5"),
      card("B", issued_on: "0000-01-01"),
      card("B", dormant_on: "2014-12-31", issued_on: "2015-01-01"),
      card("B", 500, "2027-03-02"),  // The clock starts on 2027-03-01.
    ] {
      expect load([good, bad]).status() == 400
    }

    expect load([good], "XX").status() == 404 and admin().get("/states/de/cards").status() == 404
    expect count_cards() == 0
  })
}

test "a card has to say when it expires, which can't be before it was issued" {
  with_server(() => {
    good = card("A", 500)
    silent = load([good, without_field(card("B", 200), "expires_on")])
    expect silent.status() == 400 and silent.text_at("field") == "cards[1].expires_on"
    expect count_cards() == 0

    early = load([card("A", 500, expires_on: "2019-02-28")])
    expect early.status() == 400 and early.text_at("field") == "cards[0].expires_on"
    expect load([card("A", 500, expires_on: "2019-03-01")]).int_at("added") == 1
  })
}

test "a batch is refused for its first bad card, and a card for its first bad date" {
  with_server(() => {
    for (bad, field) in [
      (card("A", dormant_on: "2018-03-01"), "cards[0].dormant_on"),
      (card("A", dormant_on: "9999-01-01", issued_on: "1899-12-31"), "cards[0].issued_on"),
    ] {
      expect is_bad_field(load([without_field(bad, "expires_on")]), field)
    }

    batch = [card("A", expires_on: "2019-02-28"), without_field(card("B"), "expires_on")]
    expect is_bad_field(load(batch), "cards[0].expires_on")
  })
}

// The fields are those that the list shows, so this covers any that's added later.
test "no field of a card is filled in for a feed that leaves it out" {
  with_server(() => {
    _ = load([card("A", 500)], "NY")
    listed = with_field(admin().get("/states/NY/cards").json_at("items.0"), "number", `"B"`)
    for field in json.decode<Map<Text, json.Tree>>(listed).keys() {
      refused = load([card("C"), without_field(listed, field)])
      expect refused.status() == 400 and refused.text_at("field") == "cards[1].{field}"
    }

    expect count_cards() == 0 and load([listed]).int_at("added") == 1
  })
}

test "a card is loaded as it was sent, unless it went dormant or expires before it was issued" {
  with_server(() => {
    days = ["2015-01-01", "2014-12-31", "2015-01-02", "2024-03-01"]
    for dormant_on in days {
      for expires_on in days.map(day => some(day)) + [none] {
        sent = card("A", 500, dormant_on, issued_on: "2015-01-01", expires_on: expires_on)
        is_possible = not sent.contains("2014-12-31")
        expect load([sent]).status() == if is_possible { 200 } else { 400 }
        if is_possible {
          expect admin().get("/states/DE/cards").json_at("items") == "[{sent}]"
          _ = admin().delete("/states/DE/cards/A")
        }
      }
    }
  })
}

test "a card that's removed can be loaded again, with other details and in another state" {
  with_server(() => {
    _ = load([card("A", 500, "2024-05-01")])
    expect admin().delete("/states/NY/cards/A").status() == 404
    expect admin().delete("/states/DE/cards/A").status() == 204
    expect load([card("A", 400, "2024-05-01")], "NY").int_at("added") == 1
  })
}

test "a balance of 25.0 isn't taken for 25 cents" {
  with_server(() => {
    (a, b) = (card("A", 2500), with_field(card("B"), "balance_cents", "25.0"))
    expect is_bad_field(load([a, b]), "cards[1].balance_cents")
    expect count_cards() == 0 and load([a]).status() == 200

    for body in [`{"balance_cents": 30.0}`, `{"balance_cents": 2500.0}`] {
      expect is_bad_field(correct("A", body), "balance_cents")
    }

    expect correct("A", `{"balance_cents": 30}`).int_at("card.balance_cents") == 30
  })
}

test "a balance is only taken from plain digits, and is stored as they were written" {
  with_server(() => {
    _ = load([card("A", 7)])
    for whole in ["0", "1", "25", "2500", "1000000000", "1000000001", "-25"] {
      for fraction in ["", ".0", ".00", ".000000000000000000000", ".5", ".50"] {
        for exponent in ["", "e0", "E2", "e-1"] {
          written = "{whole}{fraction}{exponent}"
          loaded = load([with_field(card("B"), "balance_cents", written)])
          corrected = correct("A", "\{\"balance_cents\":{written}}")
          if written is "1" | "25" | "2500" | "1000000000" {
            cents = written.to_int() else panic("it has only digits")
            expect listed_cards() == [card("A", cents), card("B", cents)]
            _ = admin().delete("/states/DE/cards/B")
          } else {
            expect is_bad_field(loaded, "cards[0].balance_cents")
            expect is_bad_field(corrected, "balance_cents")
          }
        }
      }
    }
  })
}
