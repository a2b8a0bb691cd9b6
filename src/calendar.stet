// Which days make up each of a state's filing years.
import time { Date, Month, Year, YearMonth }

// A state's year ends: the month in which its years end, by the first year that does.
pub type Calendar = Map<Year, Month>

pub data Days { first: Date, last: Date }

pub fn Days.has(self, day: Date) -> Bool { @first <= day <= @last }

fn end_month(calendar: Calendar, year: Year) -> Month {
  // A year end governs until the next one. A year that none governs ends in December.
  claim every from_year, month in calendar {
    if from_year <= year and every other, _ in calendar { other <= from_year or other > year } {
      result == month
    }
  }

  claim if every from_year, _ in calendar { from_year > year } { result == 12 }

  from_year = calendar.keys().filter(from_year => from_year <= year).max() else return 12
  calendar[from_year]
}

fn last_day(calendar: Calendar, year: Year) -> Date {
  claim result.year == year and result.month == end_month(calendar, year)
  claim result.day == time.days_in_month(year, result.month)

  YearMonth { year, month: end_month(calendar, year) }.last_day()
}

// A year starts on the day after the year before it ends, so the year of a switch is short or long.
pub fn days_of(calendar: Calendar, year: Year) -> Days {
  claim result.last == last_day(calendar, year)
  claim every day: Date {
    (day >= result.first) == (year == 0 or day > last_day(calendar, year - 1))
  }

  first = if year > 0 and end_month(calendar, year - 1) < 12 {
    Date { year: year - 1, month: end_month(calendar, year - 1) + 1, day: 1 }
  } else {
    Date { year, month: 1, day: 1 }
  }

  Days { first, last: last_day(calendar, year) }
}

pub fn year_of(calendar: Calendar, day: Date) -> Year {
  require day.year < 9999  // Or it could be in the year 10000. No card goes dormant in the future.

  // The day is in that year, and in no other.
  claim every year: Year { days_of(calendar, year).has(day) == (year == result) }

  if day.month <= end_month(calendar, day.year) { day.year } else { day.year + 1 }
}
