// Which of a state's rules governs a card, and whether that makes it exempt.
import time { Date }
import ./card { Card }
import ./condition { Condition }

// A state's rules, by the date from which each applies.
pub type Rulebook = Map<Date, Condition>

// The rule of this date had taken effect on `day`, and no later one had.
spec fn governs(rules: Rulebook, effective_on: Date, day: Date) -> Bool {
  effective_on <= day and every other, _ in rules { other <= effective_on or other > day }
}

// A card that no rule governs is reportable.
pub fn is_exempt(rules: Rulebook, card: Card) -> Bool {
  claim every effective_on, condition in rules {
    if governs(rules, effective_on, card.dormant_on) { result == condition.matches(card) }
  }

  // No rule reaches back before its effective date.
  claim if result {
    any effective_on, condition in rules {
      effective_on <= card.dormant_on and condition.matches(card)
    }
  }

  effective_on = governing_date(rules, card.dormant_on) else return false
  rules[effective_on].matches(card)
}

fn governing_date(rules: Rulebook, day: Date) -> Date? {
  claim if result is some(found) { rules.has(found) and governs(rules, found, day) }
  claim if result is none {
    every effective_on, _ in rules { effective_on > day }
  }

  var latest: Date? = none
  for effective_on, _ in rules {
    invariant if latest is some(found) { rules.has(found) and found <= day }
    invariant every other, _ in rules {
      _rest.has(other) or other > day or (latest is some(found) and other <= found)
    }

    if effective_on > day { continue }
    if latest is some(found) and found > effective_on { continue }
    latest = effective_on
  }

  latest
}
