import time { Date }

fn day(text: Str) -> Date { Date.parse(text) else panic("not a date") }

fn plain_card() -> Card {
  Card {
    number: "A",
    balance_cents: 500,
    is_promotional: false,
    issued_on: day("2019-02-03"),
    dormant_on: day("2024-05-01"),
    expires_on: none,
  }
}

test "a condition can exempt small, promotional or never-expiring cards" {
  card = plain_card()
  expect parse("balance_cents < 501").matches(card)
  expect not parse("balance_cents < 500").matches(card)
  expect parse("is_promotional").matches(Card { ..card, is_promotional: true })
  expect not parse("is_promotional").matches(card)
  expect parse("expires_on = null").matches(card)
  expect not parse("expires_on = null").matches(Card { ..card, expires_on: day("2030-01-01") })
  expect parse("issued_on = 2019-02-03 and dormant_on in (2024-05-01)").matches(card)
  expect parse("true").matches(card) and not parse("false").matches(card)
}

test "a card that never expires is neither before nor after any date" {
  expect not parse("expires_on < 2030-01-01 or expires_on >= 2030-01-01").matches(plain_card())
}

test "a mistake is refused, even in a part that would be skipped" {
  mistake = each(
    "balance < 500",
    "balance = null",
    "balance_cents < 5.00",
    "balance_cents",
    "balance_cents in (1, true)",
    `expires_on < "2030-01-01"`,
    "expires_on < 2030-01-01T00:00:00Z",
    "expires_on < balance_cents",
    "issued_on like dormant_on",
    "^is_promotional",
    "owner.is_promotional",
    "balance_cents <",
  )

  expect parse("true or {mistake}") fails error.Error { status: 400, .. }
}

test "a comma at either end of a new condition is refused like any other mistake" {
  expect check_new(each("", ",", "1,", ",000", "1,000")) fails error.Error { status: 400, .. }
}

test "the deepest condition that's accepted can be tested" {
  (before, after) = each(("not ", ""), ("not (true and ", ")"), ("(false or true and ", ")"))
  for depth in 0..120 {
    text = "{before.repeat(depth)}balance_cents != 1{after.repeat(depth)}"
    condition = parse(text) catch error.Error { status: 400, .. } {
      expect depth > 20
      continue
    }

    expect condition.matches(plain_card()) == (depth % 2 == 0 or not before.starts_with("not"))
  }
}

test "any comparison is either refused or decided" (card: Card) {
  operands = [
    "1", "1.5", "true", "null", "2020-01-01", "'x'", "balance_cents", "is_promotional",
    "expires_on",
  ]
  for left in operands {
    for right in operands {
      for test_text in ["= {right}", "!= {right}", "< {right}", "in ({right})", "like {right}"] {
        condition = parse("{left} {test_text}") catch error.Error { status: 400, .. } { continue }
        expect condition.matches(card) != parse("not {left} {test_text}").matches(card)
      }
    }
  }
}

// ## Against README.md's words

// Whether `a` and `b` are in this order, where none is a date that a card doesn't have.
fn plainly_compare(a: Int?, operator: Str, b: Int?) -> Bool {
  (some(left), some(right)) = (a, b) else return operator == "!="
  match operator {
    "=" => left == right
    "!=" => left != right
    "<" => left < right
    "<=" => left <= right
    ">" => left > right
    else => left >= right
  }
}

const operators: List<Text> = ["=", "!=", "<", "<=", ">", ">="]

test "a balance compares with an amount on either side of it" {
  (operator, cents) = (each(operators), each(-1, 0, 499, 500, 501, 1 << 40))
  expect parse("balance_cents {operator} {cents}").matches(plain_card())
    == plainly_compare(500, operator, cents)
  expect parse("{cents} {operator} balance_cents").matches(plain_card())
    == plainly_compare(cents, operator, 500)
}

test "each of a card's dates compares with a date, and with its other dates" {
  days = ["0001-01-01", "2019-02-02", "2019-02-03", "2024-05-01", "2024-05-02", "9999-12-31"]
  expires_on: Int? = each(none, some(3), some(4))
  card = Card { ..plain_card(), expires_on: expires_on.map(at => day(days[at])) }

  // Each field, and the place of its date in `days`.
  fields: List<(Text, Int?)> = [("issued_on", 2), ("dormant_on", 3), ("expires_on", expires_on)]
  for (field, place) in fields {
    for operator in operators {
      for at, text in days {
        expect parse("{field} {operator} {text}").matches(card)
          == plainly_compare(place, operator, at)
      }

      expect parse("{field} {operator} dormant_on").matches(card)
        == plainly_compare(place, operator, 3)
    }

    expect parse("{field} in ({days[2]}, {days[4]})").matches(card) == (place is some(2 | 4))
    expect parse("{field} = null").matches(card) == (place is none)
    expect parse("{field} != null").matches(card) == (place is not none)
  }
}

test "`not` binds before `and`, and `and` before `or`" {
  (promo, small, lasts) = (each(false, true), each(false, true), each(false, true))
  card = Card {
    ..plain_card(),
    is_promotional: promo,
    balance_cents: if small { 499 } else { 500 },
    expires_on: if lasts { none } else { day("2030-01-01") },
  }

  (p, s, l) = ("is_promotional", "balance_cents < 500", "expires_on = null")
  expect parse("{p} or {s} and {l}").matches(card) == (promo or (small and lasts))
  expect parse("{p} and {s} or {l}").matches(card) == ((promo and small) or lasts)
  expect parse("({p} or {s}) and {l}").matches(card) == ((promo or small) and lasts)
  expect parse("not {s} and {p}").matches(card) == (promo and not small)
  expect parse("not ({s} or {p})").matches(card) == (not small and not promo)
}
