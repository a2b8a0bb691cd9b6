// A dormant gift card, as the issuer's books have it.
import json { Json }
import sql { Row }
import time { Date }

const number_characters = ascii_set("ABCDEFGHIJKLMNOPQRSTUVWXYZ0123456789-")

// Lower case is refused, so that one card can't be loaded under two spellings and remitted twice.
// So is a leading hyphen, which a spreadsheet would read as a formula in an export.
pub type CardNumber = Text
  where 1 <= it.size <= 64
      and not it.starts_with("-")
      and it.bytes.all(byte => number_characters.has(byte)),
    "must be 1 to 64 capital letters, digits and hyphens, with no hyphen first"

// Two numbers are one card if they have the same key. The index card_by_key works it out in SQL.
pub fn key_of(number: CardNumber) -> Text {
  unbroken = number.replace("-", "")
  unbroken[unbroken.bytes.skip(0, "0")..]
}

// Up to ten million dollars, so that a full year's total is exact in any JSON reader.
pub const max_cents = 1_000_000_000
pub type Cents = Int where 1 <= it <= max_cents

// Postgres has no year 0. A stored day may be before `limits.first_year`.
pub type Day = Date where it.year >= 1, "must be in the year 1 or later"

pub data Card {
  number: CardNumber,
  balance_cents: Cents,
  is_promotional: Bool,
  issued_on: Day,
  dormant_on: Day,
  expires_on: Day?,  // None if the card never expires.
}

pub Card is Json { writes_null = true }
pub Card is Row
