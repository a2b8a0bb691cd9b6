// Staff load, correct and remove each state's dormant cards. A card's filing year has the day that
// it went dormant.
import error
import json { Json }
import time
import server/db { Page, Tx }
import server/http { SignedIn }
import server/owned
import server/verbs { Verbs }
import ./access { LockedState }
import ./calendar { Calendar, year_of }
import ./card { Card, CardNumber, key_of }
import ./card_input { Correction, SentCard, corrected, to_card }
import ./card_years
import ./drafting
import ./ledger { Status }
import ./limits
import ./queries
import ./spellings { CardInState }
import ./year_view { YearView, view_year }

pub fn add_routes(edit router: http.Router<Text>) {
  router.query("GET /states/:state/cards", list_cards)
  router.with(http.Options { ..limits.for_whole_years(), max_body: 4 << 20 }, group => {
    group.write("POST /states/:state/cards", load_cards)
    group.write("PATCH /states/:state/cards/:number", correct_card)
    group.write("DELETE /states/:state/cards/:number", remove_card)
  })
}

fn list_cards(
  _: SignedIn<Text>,
  edit tx: Tx,
  state: Str,
  paging: owned.Wanted<1000>,
) -> Page<Card> {
  access.require_state(edit tx, state)
  tx.page<Card>(access.cards(state), "number", paging.page())
}

// ## Loading

spec fn is_as_sent(card: Card, sent: SentCard) -> Bool {
  card.number == sent.number
    and card.balance_cents == sent.balance_cents.cents
    and card.is_promotional == sent.is_promotional
    and card.issued_on == sent.issued_on
    and card.dormant_on == sent.dormant_on
    and some(card.expires_on) == sent.expires_on
}

spec fn has_no_early_date(card: Card) -> Bool {
  card.issued_on.year >= 1900
    and card.dormant_on.year >= 1900
    and (card.expires_on else card.issued_on).year >= 1900
}

type Batch = List<SentCard> where it.size <= 10_000, "must have at most 10,000 cards"

data NewCards is Json { cards: Batch }
data Loaded is Json { added: Int, already_loaded: Int }

// Loads all of the cards or none. A card that's already there is skipped if nothing but its
// spelling differs.
fn load_cards(_: SignedIn<Text>, state: Str, new: NewCards) -> Loaded {
  claim if succeeds {
    last insert_cards(_, _, cards) returned _
      and cards.size == new.cards.size
      and every index in 0..cards.size { is_as_sent(cards[index], new.cards[index]) }
  }

  // No card is loaded that expires before it was issued.
  claim before insert_cards(_, _, cards) {
    every card in cards { (card.expires_on else card.issued_on) >= card.issued_on }
  }

  claim before insert_cards(_, _, cards) {
    every card in cards { has_no_early_date(card) }
  }

  today = time.date(Clock.now())
  var cards = List<Card>()
  for index, sent in new.cards {
    invariant cards.size == index
      and every done in 0..index { is_as_sent(cards[done], new.cards[done]) }

    card = to_card(sent, today) catch e {
      fail error.with_field(e, "cards[{index}].{error.field_of(e)}")
    }

    cards.push(card)
  }

  access.change_state(state, (tx, locked) => insert_cards(edit tx, locked, cards))
}

fn insert_cards(edit tx: Tx, locked: LockedState, cards: [Card]) -> Loaded {
  claim if succeeds and result.added > 0 {
    any queries.read_calendar(_, state) returned calendar {
      state == locked.code and after access.cards_to_change(changed) returned _ {
        any drafting.redraft_years(_, redrafted, years) returned _ {
          redrafted == changed
            and every card in cards { years.has(year_of(calendar, card.dormant_on)) }
        }
      }
    }
  }

  calendar = queries.read_calendar(edit tx, locked.code)

  // The index skips a card that's earlier in the batch, or that another state is loading now. It
  // wouldn't skip one that's only stored as an old duplicate, so look first.
  stored = spellings.stored_by_key(edit tx, cards)
  rows = cards
    .filter(card => not stored.has(key_of(card.number)))
    .sorted_by(card => key_of(card.number))  // So that two states' loads can't deadlock.
    .map(card => CardInState { state: locked.code, year: year_of(calendar, card.dormant_on), card })
  added = tx.insert_all(access.cards_to_change(locked), rows, on_conflict: "do nothing")
  if added < cards.size { spellings.check_stored_as_sent(edit tx, locked, cards) }
  if added > 0 {
    years = Set.of(cards.map(card => year_of(calendar, card.dormant_on)))
    card_years.check_quota(edit tx, locked, years.keys())
    drafting.redraft_years(edit tx, locked, years)
  }

  Loaded { added, already_loaded: cards.size - added }
}

// ## Correcting

// `years` are the card's old and new years, of those that have a report.
data CardChange is Json { card: Card, years: List<YearView> }

fn correct_card(
  _: SignedIn<Text>,
  state: Str,
  number: CardNumber,
  correction: Correction,
) -> CardChange {
  claim if succeeds { last apply_correction(_, _, number, correction) returned _ }

  if correction == Correction {} {
    fail error.bad_request("Send at least one field to correct.")
  }

  access.change_state(state, (tx, locked) => apply_correction(edit tx, locked, number, correction))
}

// The card is read under its state's lock, so a correction builds on any that raced it.
fn apply_correction(
  edit tx: Tx,
  locked: LockedState,
  number: CardNumber,
  correction: Correction,
) -> CardChange {
  // It saves just the stored card with the correction's fields, in the years of its own state.
  claim before update_card(_, changed, calendar, was, card) {
    changed == locked
      and last find_card(_, locked.code, number) returned stored
      and was == stored
      and is_as_corrected(card, stored, correction)
      and last queries.read_calendar(_, locked.code) returned loaded
      and identical(calendar, loaded)
  }

  // No card is saved that went dormant or expires before it was issued.
  claim before update_card(_, _, _, _, card) {
    card.dormant_on >= card.issued_on and (card.expires_on else card.issued_on) >= card.issued_on
  }

  claim before update_card(_, _, _, _, card) { has_no_early_date(card) }

  // The reply's card has been saved, unless no detail changed, and then nothing is.
  claim if succeeds {
    last find_card(_, locked.code, number) returned stored
      and is_as_corrected(result.card, stored, correction)
      and if result.card == stored {
        update_card never called
      } else {
        update_card(_, _, _, _, result.card) returned _
      }
  }

  was = find_card(edit tx, locked.code, number)
  card = corrected(was, correction, time.date(Clock.now()))
  calendar = queries.read_calendar(edit tx, locked.code)
  if card != was { update_card(edit tx, locked, calendar, was, card) }

  own_years = [year_of(calendar, was.dormant_on), year_of(calendar, card.dormant_on)]
  years = queries.years_with_reports(edit tx, locked).filter(year => own_years.has(year))
  CardChange { card, years: years.map(year => view_year(edit tx, locked.code, year)) }
}

spec fn is_as_corrected(card: Card, was: Card, sent: Correction) -> Bool {
  card.number == was.number
    and card.balance_cents == (sent.balance_cents?.cents else was.balance_cents)
    and card.is_promotional == (sent.is_promotional else was.is_promotional)
    and card.issued_on == (sent.issued_on else was.issued_on)
    and card.dormant_on == (sent.dormant_on else was.dormant_on)
    and if sent.expires_on is none {
      card.expires_on == was.expires_on
    } else {
      some(card.expires_on) == sent.expires_on
    }
}

// A card that may have gone to the state keeps the details that it was reported with.
fn update_card(edit tx: Tx, locked: LockedState, calendar: Calendar, was: Card, card: Card) {
  claim before access.cards_to_change { check_unreported(_, card.number) returned _ }

  // It goes on to redraft the card's old and new years.
  claim every day in [was.dormant_on, card.dormant_on] {
    if succeeds {
      after access.cards_to_change(changed) returned _ {
        any drafting.redraft_years(_, redrafted, years) returned _ {
          redrafted == changed and years.has(year_of(calendar, day))
        }
      }
    }
  }

  // A draft that keeps the card can't show another date under the id that was reviewed.
  spec year = year_of(calendar, was.dormant_on)
  claim if succeeds
      and card.dormant_on != was.dormant_on
      and year_of(calendar, card.dormant_on) == year {
    drafting.redate(_, locked, year, card.number) returned _
  }

  check_unreported(edit tx, card.number)

  (old_year, new_year) = (year_of(calendar, was.dormant_on), year_of(calendar, card.dormant_on))
  tx.must_change("""
    update {access.cards_to_change(locked)}
    set balance_cents = {card.balance_cents}, is_promotional = {card.is_promotional},
      issued_on = {card.issued_on}, dormant_on = {card.dormant_on}, expires_on = {card.expires_on},
      year = {new_year}
    where number = {card.number}
    """)

  if new_year != old_year {
    card_years.check_quota(edit tx, locked, [new_year])

    // The database only lets a card be on one draft, so it has to leave its old one first.
    drafting.redraft_years(edit tx, locked, Set.of([old_year]))
  } else if card.dormant_on != was.dormant_on {
    drafting.redate(edit tx, locked, new_year, card.number)
  }

  drafting.redraft_years(edit tx, locked, Set.of([new_year]))
}

// ## Removing

fn remove_card(_: SignedIn<Text>, state: Str, number: CardNumber) {
  claim if succeeds { last delete_card(_, _, number) returned _ }

  access.change_state(state, (tx, locked) => delete_card(edit tx, locked, number))
}

// A card that may have gone to the state stays, or it could be loaded again and remitted twice.
fn delete_card(edit tx: Tx, locked: LockedState, number: CardNumber) {
  claim if succeeds {
    last find_card(_, locked.code, number) returned card
      and any queries.read_calendar(_, state) returned calendar {
        state == locked.code and after access.cards_to_change(changed) returned _ {
          any drafting.redraft_years(_, redrafted, years) returned _ {
            redrafted == changed and years.has(year_of(calendar, card.dormant_on))
          }
        }
      }
  }

  card = find_card(edit tx, locked.code, number)
  check_unreported(edit tx, number)

  year = year_of(queries.read_calendar(edit tx, locked.code), card.dormant_on)
  tx.must_change("delete from {access.cards_to_change(locked)} where number = {number}")
  drafting.redraft_years(edit tx, locked, Set.of([year]))
}

// ## Looking up a stored card

fn check_unreported(edit tx: Tx, number: CardNumber) {
  status = tx.one<Status>("""
    select report.status from {access.remittances()}
    join {access.reports()} on (report.state, report.year, report.number)
      = (remittance.state, remittance.year, remittance.report)
    where remittance.card = {number}
    """)
  if status is some(:exported | :filed) {
    fail error.conflict("That card is on an exported or filed report.", code: "card_reported")
  }
}

fn find_card(edit tx: Tx, state: Str, number: CardNumber) -> Card {
  error.found(tx.one<Card>("select * from {access.cards(state)} where number = {number}"))
}
