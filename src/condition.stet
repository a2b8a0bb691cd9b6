// A condition on a card's fields, such as `is_promotional or balance_cents < 500`.
import error
import filters { Filter, Name, Operand, Value }
import ./card { Card }

const digits = ascii_set("0123456789")

type Kind = cents | flag | date

table Field      | kind: Kind {
  balance_cents  | :cents
  is_promotional | :flag
  issued_on      | :date
  dormant_on     | :date
  expires_on     | :date
}

// Only `parse` makes one, so it's true or false of every card.
pub type Condition { filter: Filter }

// Fails with 400 if the text isn't a filter, or if there could be a card that it can't decide.
pub fn parse(text: Str) -> Condition {
  filter = filters.parse(text)
  if filter.paths() is none {
    fail error.bad_request("is nested too deeply, or has a stray ^")
  }

  check_filter(filter)
  Condition { filter }
}

// Checks a condition that's about to be saved. One that's already saved only has to parse.
pub fn check_new(text: Str) {
  if has_unclear_comma(text.bytes) {
    fail error.bad_request(
      "has a comma that could be inside an amount, so write 1000, and put a space after a comma in a list"
    )
  }

  _ = parse(text)
}

// A digit, a comma and exactly three digits, such as 2,500, could be one amount or two.
fn has_unclear_comma(text: [u8]) -> Bool {
  for at in 1..text.size {
    if text[at] == ',' and text[at - 1].is_digit() and text.skip(at + 1, digits) == at + 4 {
      return true
    }
  }

  false
}

pub fn Condition.matches(self, card: Card) -> Bool {
  @filter.evaluate(name => field_named(name).map(field => value_of(card, field)), (_, _) => none)
    else panic("a condition that parsed can be tested on any card")
}

fn field_named(name: Name) -> Field? { Field.from_name(name.text) }

fn value_of(card: Card, field: Field) -> Value {
  match field {
    :balance_cents => :int(card.balance_cents)
    :is_promotional => :bool(card.is_promotional)
    :issued_on => :date(card.issued_on)
    :dormant_on => :date(card.dormant_on)
    :expires_on => if card.expires_on is some(day) { :date(day) } else { :null }
  }
}

// Trying the filter on a sample card wouldn't do, since `and` and `or` skip parts of it.
fn check_filter(filter: Filter) {
  match filter {
    :all_of(parts) | :any_of(parts) | :none_of(parts) => for part in parts { check_filter(part) }
    :compare(left, comparison, right) => {
      if comparison is :contains | :starts_with | :like {
        fail error.bad_request("can't search text, since none of its fields is text")
      }

      check_comparable(kind_of(left), kind_of(right))
    }
    :one_of(operand, values) => {
      kind = kind_of(operand)
      for value in values { check_comparable(kind, kind_of_value(value)) }
    }
    :is_null(operand) => _ = kind_of(operand)
    :exists(_, _) => fail unknown_field()
  }
}

fn check_comparable(left: Kind, right: Kind) {
  if left != right {
    fail error.bad_request("compares two kinds of value: {left} and {right}")
  }
}

fn kind_of(operand: Operand) -> Kind {
  match operand {
    :field(name) => (field_named(name) else fail unknown_field()).kind
    :value(value) => kind_of_value(value)
  }
}

fn kind_of_value(value: Value) -> Kind {
  match value {
    :int(_) => :cents
    :bool(_) => :flag
    :date(_) => :date
    // Whoever writes 5.00 means dollars, and would get a threshold of five cents.
    :decimal(_) | :float(_) => fail error.bad_request("needs amounts in whole cents, as in 500")
    :null | :text(_) | :time(_) =>
      fail error.bad_request("can only have cents, true, false and unquoted dates as values")
  }
}

fn unknown_field() -> error.Error {
  error.bad_request(
    "can only name balance_cents, is_promotional, issued_on, dormant_on and expires_on"
  )
}
