// Staff load each state's dormant cards. A card's filing year is the year that it went dormant.
import error
import json { Json }
import sql { Row }
import time { Date, Year }
import server/db { Page, Tx }
import server/http { SignedIn }
import server/owned
import server/verbs { Verbs }
import ./access { LockedState }
import ./card { Card, CardNumber }
import ./drafting
import ./ledger { Status }

pub fn add_routes(edit router: http.Router<Text>) {
  router.query("GET /states/:state/cards", list_cards)
  router.with(http.Options { max_body: 4 << 20 }, group => {
    group.change("POST /states/:state/cards", load_cards)
  })

  router.change("DELETE /states/:state/cards/:number", remove_card)
}

fn list_cards(
  _: SignedIn<Text>,
  edit tx: Tx,
  state: Str,
  paging: owned.Wanted<1000>,
) -> Page<Card> {
  access.require_state(edit tx, state)
  tx.page<Card>(access.cards(state), "number", paging.page())
}

type Batch = List<Card> where it.size <= 10_000, "must have at most 10,000 cards"

data NewCards is Json { cards: Batch }
data Loaded is Json { added: Int, already_loaded: Int }
data CardInState is Row { state: Text, card: Card }

// Loads all of the cards or none. A card that's already there is skipped if nothing about it
// differs.
fn load_cards(_: SignedIn<Text>, edit tx: Tx, state: Str, new: NewCards) -> Loaded {
  today = time.date(Clock.now())
  for index, card in new.cards { check_dates(card, index, today) }

  locked = access.lock_state(edit tx, state)
  rows = new.cards.map(card => CardInState { state, card })
  skipped = tx.insert_all_new(access.cards_to_change(locked), "number", rows)
  check_unchanged(edit tx, locked, new.cards, skipped)
  if skipped.size < new.cards.size {
    redraft_years(edit tx, locked, Set.of(new.cards.map(card => card.dormant_on.year)))
  }

  Loaded { added: new.cards.size - skipped.size, already_loaded: skipped.size }
}

fn check_dates(card: Card, index: Int, today: Date) {
  field = "cards[{index}].dormant_on"
  if card.dormant_on < card.issued_on {
    fail error.with_field(error.bad_request("can't be before issued_on"), field)
  }

  if card.dormant_on > today {
    fail error.with_field(error.bad_request("can't be in the future"), field)
  }
}

// Fails unless this state already has each skipped card exactly as it was sent.
fn check_unchanged(edit tx: Tx, locked: LockedState, sent: [Card], skipped: [Int]) {
  numbers: List<Text> = skipped.map(index => Text(sent[index].number))
  stored = tx.all<Card>("select * from {access.cards(locked.code)} where number = any({numbers})")
  by_number = Map.of(stored, card => (card.number, card))
  for index in skipped {
    if by_number.get(sent[index].number) != some(sent[index]) {
      clash =
        error.conflict("is loaded with other details, or in another state", code: "card_differs")
      fail error.with_field(clash, "cards[{index}].number")
    }
  }
}

// A card that may have gone to the state stays, or it could be loaded again and remitted twice.
fn remove_card(_: SignedIn<Text>, edit tx: Tx, state: Str, number: CardNumber) {
  locked = access.lock_state(edit tx, state)
  card = error.found(tx.one<Card>("select * from {access.cards(state)} where number = {number}"))
  status = tx.one<Status>("""
    select report.status from {access.remittances()}
    join {access.reports()} on (report.state, report.year, report.number)
      = (remittance.state, remittance.year, remittance.report)
    where remittance.card = {number}
    """)
  if status is some(:exported | :filed) {
    fail error.conflict("That card is on an exported or filed report.", code: "card_reported")
  }

  tx.must_change("delete from {access.cards_to_change(locked)} where number = {number}")
  redraft_years(edit tx, locked, Set.of([card.dormant_on.year]))
}

fn redraft_years(edit tx: Tx, locked: LockedState, changed: Set<Year>) {
  for year in drafting.years_with_reports(edit tx, locked) {
    if changed.has(year) { drafting.redraft(edit tx, locked, year) }
  }
}
