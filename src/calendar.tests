fn day(text: Str) -> Date { Date.parse(text) else panic("not a date") }

fn span(year_ends: List<(Year, Month)>, year: Year) -> Text {
  days = days_of(Map.of_pairs(year_ends), year)
  "{days.first} to {days.last}"
}

test "a year that no year end governs is a calendar year" {
  expect span([], 2024) == "2024-01-01 to 2024-12-31"
  expect span([(2020, 6)], 2019) == "2019-01-01 to 2019-12-31"
  expect span([(1900, 6)], 0) == "0000-01-01 to 0000-12-31"
}

test "the year of a switch is short or long, in whatever order the year ends were saved" {
  saved: List<(Year, Month)> = [(2027, 12), (2020, 6), (2028, 1)]
  expect span(saved, 2020) == "2020-01-01 to 2020-06-30"
  expect span(saved, 2026) == "2025-07-01 to 2026-06-30"
  expect span(saved, 2027) == "2026-07-01 to 2027-12-31"
  expect span(saved, 2028) == "2028-01-01 to 2028-01-31"
  expect span(saved, 9999) == "9998-02-01 to 9999-01-31"
}

test "a year that ends in February has its leap day" {
  expect span([(1900, 2)], 2024) == "2023-03-01 to 2024-02-29"
  expect span([(1900, 2)], 2100) == "2099-03-01 to 2100-02-28"
}

test "each day is in the year of the day before, unless that was the year's last" {
  year_ends: List<(Year, Month)> = [(2023, each(1, 2, 6, 12)), (2024, each(1, 2, 11, 12))]
  calendar = Map.of_pairs(year_ends)
  var year: Year = 2022
  for today in day("2022-01-01").through(day("2026-01-01")) {
    if today > days_of(calendar, year).last {
      year += 1
      expect days_of(calendar, year).first == today
    }

    expect year_of(calendar, today) == year
  }
}
