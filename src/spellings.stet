// Matches a batch's cards with those that are stored, however their numbers are spelt.
import error
import sql { Row }
import time { Year }
import server/db { Tx }
import ./access { LockedState }
import ./card { Card, key_of }

pub data CardInState { state: Text, year: Year, card: Card }
pub CardInState is Row

// Finds these cards in any state. Only an old database has several spellings under one key.
pub fn stored_by_key(edit tx: Tx, cards: [Card]) -> Map<Text, List<CardInState>> {
  keys = cards.map(card => key_of(card.number))
  stored = tx.all<CardInState>("""
    select * from {access.all_cards()} where ltrim(replace(number, '-', ''), '0') = any({keys})
    """)
  stored.group_by(row => key_of(row.card.number))
}

pub fn check_stored_as_sent(edit tx: Tx, locked: LockedState, sent: [Card]) {
  stored = stored_by_key(edit tx, sent)
  for index, card in sent {
    if not is_among(stored.get(key_of(card.number)) else [], locked.code, card) {
      clash =
        error.conflict("is loaded with other details, or in another state", code: "card_differs")
      fail error.with_field(clash, "cards[{index}].number")
    }
  }
}

// A card is compared with its own spelling if that's stored, and otherwise may match any.
fn is_among(spellings: [CardInState], state: Str, card: Card) -> Bool {
  own = spellings.filter(row => row.card.number == card.number)
  (if own.is_empty() { spellings } else { own }).any(row => {
    row.state == state and row.card == Card { ..card, number: row.card.number }
  })
}
