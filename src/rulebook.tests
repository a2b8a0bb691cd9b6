import time { Year }
import ./calendar { days_of }

fn day(text: Str) -> Date { Date.parse(text) else panic("not a date") }

fn dormant_on(text: Str) -> Card {
  Card {
    number: "A",
    balance_cents: 500,
    is_promotional: false,
    issued_on: day("2015-01-01"),
    dormant_on: day(text),
    expires_on: none,
  }
}

test "a rule governs from its own date until the next rule's, in whatever order they were saved" {
  saved = [("2024-07-01", "false"), ("9999-12-31", "true"), ("2022-07-01", "true")]
  rules = Map.of(saved, ((date, text)) => (day(date), condition.parse(text)))
  expect not is_exempt(rules, dormant_on("2022-06-30"))
  expect is_exempt(rules, dormant_on("2022-07-01"))
  expect is_exempt(rules, dormant_on("2024-06-30"))
  expect not is_exempt(rules, dormant_on("2024-07-01"))
}

test "a rule reaches from its own year to the next rule's" {
  saved = ["9999-12-31", "2025-07-01", "2020-01-01", "2022-12-31"]
  rules = Map.of(saved, date => (day(date), condition.parse("true")))
  years: List<Year> = [0, 2021, 2022, 2023, 2024, 2025, 2026, 9999]
  expect years.filter(year => reaches(rules, day("2022-12-31"), days_of(Map(), year)))
    == [2022, 2023, 2024, 2025]
  expect years.filter(year => reaches(rules, day("2022-12-30"), days_of(Map(), year))) == [2022]
  expect years.filter(year => reaches(rules, day("9999-12-31"), days_of(Map(), year))) == [9999]
  expect years.filter(year => reaches(Map(), day("2026-01-01"), days_of(Map(), year)))
    == [2026, 9999]
}

test "a rule reaches a year by that year's own days" {
  rules = Map.of(["2023-07-01", "2024-07-01"], date => (day(date), condition.parse("true")))
  june: calendar.Calendar = Map.of_pairs([(2020, 6)])
  years: List<Year> = [2022, 2023, 2024, 2025, 9999]
  expect years.filter(year => reaches(rules, day("2023-06-30"), days_of(june, year))) == [2023]
  expect years.filter(year => reaches(rules, day("2023-07-01"), days_of(june, year))) == [2024]
  expect not years.any(year => reaches(rules, day("9999-07-01"), days_of(june, year)))
}

test "each card's verdict has its own balance" {
  rules = Map.of_pairs([(day("2024-07-01"), condition.parse("true"))])
  late = Card { ..dormant_on("2024-07-01"), number: "B", balance_cents: 7 }
  verdicts = judge(rules, [dormant_on("2024-06-30"), late], () => {})
  expect verdicts["A"] == Verdict { cents: 500, is_exempt: false }
  expect verdicts["B"] == Verdict { cents: 7, is_exempt: true } and verdicts.size == 2
}

test "a long list is judged whole, with pauses" {
  cards = List.filled_by(2_001, i => Card { ..dormant_on("2024-07-01"), number: "{i}" })
  var pauses = 0
  expect judge(Map(), cards, () => pauses += 1).size == cards.size and pauses == 2
}

test "with no rules, a card is reportable" { expect not is_exempt(Map(), dormant_on("2024-05-01")) }
