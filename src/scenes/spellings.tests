// A card is one card, however its number is spelt.
import keys
import server/scenarios
import ../main { fake_keys, with_server }
import ./api { admin, card, card_numbers, draft, drafts, export_and_file, load }

with scenarios
with Keys, keys.KeyChecks = fake_keys()

test "a card that was remitted goes on no amendment under another spelling" {
  with_server(() => {
    _ = load([card("6006-4912", 2500)])
    _ = export_and_file(draft(2024))
    again = ["60064912", "060064912", "0-6006-49-12"].map(number => card(number, 2500))
    expect load(again).body == `{"added":0,"already_loaded":3}`
    expect admin().get("/states/DE/years/2024").json_at("unfiled") == "null"
    expect card_numbers() == ["6006-4912"]
  })
}

test "another spelling can't have other details or another state, and can't remove the card" {
  with_server(() => {
    _ = load([card("0012", 500)])
    for refused in [load([card("12", 600)]), load([card("1-2", 500)], "NY")] {
      expect refused.status() == 409 and refused.text_at("code") == "card_differs"
    }

    expect load(["120", "A012", "A12"].map(number => card(number, 500))).int_at("added") == 3
    expect admin().delete("/states/DE/cards/12").status() == 404
    expect admin().delete("/states/DE/cards/0012").status() == 204
    expect load([card("12", 600)]).int_at("added") == 1
  })
}

test "two spellings in a batch are one card, which has the first" {
  with_server(() => {
    one_of_two = `{"added":1,"already_loaded":1}`
    expect load([card("77-1", 300), card("771", 300)]).body == one_of_two
    expect card_numbers() == ["77-1"]

    refused = load([card("9", 100), card("88-1", 300), card("881", 301)])
    expect refused.status() == 409 and refused.text_at("field") == "cards[2].number"
    expect card_numbers() == ["77-1"]
    expect load([card("0", 100), card("0-0", 100)]).body == one_of_two
  })
}

// Every number of up to four characters, if there were only these four.
fn short_numbers() -> List<Text> {
  var numbers: List<Text> = ["0", "1", "A"]
  for _ in 0..3 {
    longer = numbers.flat_map(number => ["0", "1", "A", "-"].map(last => "{number}{last}"))
    for number in longer { _ = numbers.push_unique(number) }
  }

  numbers
}

// Two of those numbers are one card just if their digits have the same value in base 16.
fn value_of(number: Str) -> Int {
  Int(number.replace("-", "").parse_digits(16) else panic("it has only hex digits"))
}

test "each card is remitted once, under the first of all the ways to spell it" {
  with_server(() => {
    numbers = if each(false, true) { short_numbers().reversed() } else { short_numbers() }
    cards = numbers.map(number => card(number, value_of(number) + 1))
    for batch in cards.chunks(each(7, cards.size)) { expect load(batch).status() == 200 }

    var first = Map<Int, Text>()
    for number in numbers { _ = first.get_or_insert(value_of(number), number) }
    expect card_numbers() == first.values().sorted()

    id = draft(2024)
    expect admin().get("/reports/{id}").int_at("total_cents") == first.keys().sum(v => v + 1)
    _ = export_and_file(id)
    expect load(cards).int_at("already_loaded") == cards.size and drafts().is_empty()
  })
}
