// Reads a new or a corrected card from a request, and says which cards are good enough to save.
import error
import json { Json }
import time { Date }
import ./card { Card, CardNumber, Cents, Day, max_cents }
import ./limits { first_year }

// ## A good card

// All that a card has to meet to be saved, apart from its fields' types. It fails with 400 for the
// first field at fault. A card that's already stored may not pass.
fn check_card(card: Card, today: Date) {
  // Its other dates can't be before this one, so it's the only one that needs this limit.
  if card.issued_on.year < first_year {
    fail bad_field("issued_on", "can't be before {first_year}-01-01")
  }

  if card.dormant_on < card.issued_on { fail bad_field("dormant_on", "can't be before issued_on") }
  if card.dormant_on > today { fail bad_field("dormant_on", "can't be in the future") }
  if card.expires_on is some(day) and day < card.issued_on {
    fail bad_field("expires_on", "can't be before issued_on")
  }
}

fn bad_field(field: Str, problem: error.Sentence) -> error.Error {
  error.with_field(error.bad_request(problem), field)
}

// ## A new card

// A balance in a request. The JSON reader would take 25.0 for 25 Cents, though it means dollars.
pub data SentCents { cents: Cents }

type WholeNumber = json.Number
  where it.source.to_int() is not none, "must be a whole number of cents, without a point"

pub SentCents is StandIn {
  As = WholeNumber
  rejection = "must be 1 to {max_cents}"
  fn stand_in(self) -> WholeNumber { json.Number.from_int(@cents) }
  fn from_stand_in(take written: WholeNumber) -> SentCents? {
    SentCents { cents: try Cents.of(try written.source.to_int()) }
  }
}

pub data SentCard {
  number: CardNumber,
  balance_cents: SentCents,
  is_promotional: Bool,
  issued_on: Day,
  dormant_on: Day,
  expires_on: Day??,  // None if it's left out, which mustn't be taken for a null.
}

pub SentCard is Json

pub fn to_card(sent: SentCard, today: Date) -> Card {
  card = Card {
    number: sent.number,
    balance_cents: sent.balance_cents.cents,
    is_promotional: sent.is_promotional,
    issued_on: sent.issued_on,
    dormant_on: sent.dormant_on,
    expires_on: if sent.expires_on is some(expiry) { expiry } else { none },
  }

  // If the card has a bad date and also leaves out its expiry, the date is the one that's named.
  check_card(card, today)
  if sent.expires_on is none {
    fail bad_field("expires_on", "is required, and is null if the card never expires")
  }

  card
}

// ## A corrected card

// A field is none if it's left out. Only `expires_on` may be null.
pub data Correction {
  balance_cents: SentCents? = none,
  is_promotional: Bool? = none,
  issued_on: Day? = none,
  dormant_on: Day? = none,
  expires_on: Day?? = none,
}

pub Correction is Json { null_is_none = false }

pub fn corrected(was: Card, correction: Correction, today: Date) -> Card {
  card = Card {
    number: was.number,
    balance_cents: correction.balance_cents?.cents else was.balance_cents,
    is_promotional: correction.is_promotional else was.is_promotional,
    issued_on: correction.issued_on else was.issued_on,
    dormant_on: correction.dormant_on else was.dormant_on,
    expires_on: if correction.expires_on is some(sent) { sent } else { was.expires_on },
  }

  check_card(card, today)
  card
}
