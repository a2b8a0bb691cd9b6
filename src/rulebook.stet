// Which of a state's rules governs a card, and whether that makes it exempt.
import error
import time { Date }
import ./calendar { Days }
import ./card { Card }
import ./condition { Condition }
import ./ledger { Verdict, Verdicts }

// A state's rules, by the date from which each applies.
pub type Rulebook = Map<Date, Condition>

// The rule of this date had taken effect on `day`, and no later one had.
spec fn governs(rules: Rulebook, effective_on: Date, day: Date) -> Bool {
  effective_on <= day and every other, _ in rules { other <= effective_on or other > day }
}

spec fn exempts(rules: Rulebook, card: Card) -> Bool {
  any effective_on, condition in rules {
    governs(rules, effective_on, card.dormant_on) and condition.matches(card)
  }
}

// Each verdict has the balance of the card with its number, and what the rules make of that card.
// No card is left out.
pub spec fn are_verdicts(verdicts: Verdicts, rules: Rulebook, cards: [Card]) -> Bool {
  (every card in cards { verdicts.has(card.number) }) and every number, verdict in verdicts {
    any card in cards {
      card.number == number
        and verdict.cents == card.balance_cents
        and verdict.is_exempt == exempts(rules, card)
    }
  }
}

// The slowest condition takes about 7 ms for this many.
const cards_between_pauses = 1_000

// A full year can take seconds, so this calls `pause` every so often.
pub fn judge(rules: Rulebook, cards: [Card], pause: fn() fails error.Error) -> Verdicts {
  claim if succeeds { are_verdicts(result, rules, cards) }

  var verdicts = Verdicts()
  for at, card in cards {
    invariant are_verdicts(verdicts, rules, cards[..at])

    if at > 0 and at % cards_between_pauses == 0 { pause() }
    verdicts[card.number] = Verdict { cents: card.balance_cents, is_exempt: is_exempt(rules, card) }
  }

  verdicts
}

// A card that no rule governs is reportable.
pub fn is_exempt(rules: Rulebook, card: Card) -> Bool {
  claim every effective_on, condition in rules {
    if governs(rules, effective_on, card.dormant_on) { result == condition.matches(card) }
  }

  // No rule reaches back before its effective date.
  claim if result {
    any effective_on, condition in rules {
      effective_on <= card.dormant_on and condition.matches(card)
    }
  }

  effective_on = governing_date(rules, card.dormant_on) else return false
  rules[effective_on].matches(card)
}

fn governing_date(rules: Rulebook, day: Date) -> Date? {
  claim if result is some(found) { rules.has(found) and governs(rules, found, day) }
  claim if result is none {
    every effective_on, _ in rules { effective_on > day }
  }

  var latest: Date? = none
  for effective_on, _ in rules {
    invariant if latest is some(found) { rules.has(found) and found <= day }
    invariant every other, _ in rules {
      _rest.has(other) or other > day or (latest is some(found) and other <= found)
    }

    if effective_on > day { continue }
    if latest is some(found) and found > effective_on { continue }
    latest = effective_on
  }

  latest
}

// A rule reaches each year in which it governs a day. It needn't be in `rules`, since it may have
// just been withdrawn.
pub fn reaches(rules: Rulebook, effective_on: Date, year: Days) -> Bool {
  claim result == (any day: Date { year.has(day) and governs(rules, effective_on, day) })

  first_day = max(effective_on, year.first)
  first_day <= year.last and not rules.any((other, _) => effective_on < other <= first_day)
}

// Say that the rule of one date is saved, replaced or withdrawn.
pub proof fn a_change_stays_in_reach(was: Rulebook, now: Rulebook, effective_on: Date, card: Card) {
  require every other: Date {
    other == effective_on or identical(now.get(other), was.get(other))
  }

  // It doesn't touch a card that went dormant before that date.
  claim if card.dormant_on < effective_on { exempts(now, card) == exempts(was, card) }

  // Any card that it does touch is in a year that it reaches, whatever that year's days are.
  claim every year: Days {
    if year.has(card.dormant_on) and exempts(now, card) != exempts(was, card) {
      reaches(now, effective_on, year)
    }
  }

  prove if exempts(now, card) != exempts(was, card) { governs(now, effective_on, card.dormant_on) }
}
