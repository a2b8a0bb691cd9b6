import time { Date }

fn day(text: Str) -> Date { Date.parse(text) else panic("not a date") }

fn plain_card() -> Card {
  Card {
    number: "A",
    balance_cents: 500,
    is_promotional: false,
    issued_on: day("2019-02-03"),
    dormant_on: day("2024-05-01"),
    expires_on: none,
  }
}

test "a condition can exempt small, promotional or never-expiring cards" {
  card = plain_card()
  expect parse("balance_cents < 501").matches(card)
  expect not parse("balance_cents < 500").matches(card)
  expect parse("is_promotional").matches(Card { ..card, is_promotional: true })
  expect not parse("is_promotional").matches(card)
  expect parse("expires_on = null").matches(card)
  expect not parse("expires_on = null").matches(Card { ..card, expires_on: day("2030-01-01") })
  expect parse("issued_on = 2019-02-03 and dormant_on in (2024-05-01)").matches(card)
  expect parse("true").matches(card) and not parse("false").matches(card)
}

test "a card that never expires is neither before nor after any date" {
  expect not parse("expires_on < 2030-01-01 or expires_on >= 2030-01-01").matches(plain_card())
}

test "a mistake is refused, even in a part that would be skipped" {
  mistake = each(
    "balance < 500",
    "balance = null",
    "balance_cents < 5.00",
    "balance_cents",
    "balance_cents in (1, true)",
    `expires_on < "2030-01-01"`,
    "expires_on < 2030-01-01T00:00:00Z",
    "expires_on < balance_cents",
    "issued_on like dormant_on",
    "^is_promotional",
    "owner.is_promotional",
    "balance_cents <",
  )

  expect parse("true or {mistake}") fails error.Error { status: 400, .. }
}

test "the deepest condition that's accepted can be tested" {
  (before, after) = each(("not ", ""), ("not (true and ", ")"), ("(false or true and ", ")"))
  for depth in 0..120 {
    text = "{before.repeat(depth)}balance_cents != 1{after.repeat(depth)}"
    condition = parse(text) catch error.Error { status: 400, .. } {
      expect depth > 20
      continue
    }

    expect condition.matches(plain_card()) == (depth % 2 == 0 or not before.starts_with("not"))
  }
}

test "any comparison is either refused or decided" (card: Card) {
  operands = [
    "1", "1.5", "true", "null", "2020-01-01", "'x'", "balance_cents", "is_promotional",
    "expires_on",
  ]
  for left in operands {
    for right in operands {
      for test_text in ["= {right}", "!= {right}", "< {right}", "in ({right})", "like {right}"] {
        condition = parse("{left} {test_text}") catch error.Error { status: 400, .. } { continue }
        expect condition.matches(card) != parse("not {left} {test_text}").matches(card)
      }
    }
  }
}
