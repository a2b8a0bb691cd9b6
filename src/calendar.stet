// Which days make up each of a state's filing years.
import time { Date, Month, Year, YearMonth }

// A state's year ends: the month in which its years end, by the first year that does.
pub type Calendar = Map<Year, Month>

pub data Days { first: Date, last: Date }

pub fn Days.has(self, day: Date) -> Bool { @first <= day <= @last }

// The year end of `from_year` had taken effect by `year`, and no later one had.
spec fn governs(calendar: Calendar, from_year: Year, year: Year) -> Bool {
  from_year <= year and every other, _ in calendar { other <= from_year or other > year }
}

fn end_month(calendar: Calendar, year: Year) -> Month {
  // A year that no year end governs ends in December.
  claim (result == 12 and every from_year, _ in calendar { from_year > year })
    or any from_year, month in calendar { governs(calendar, from_year, year) and result == month }

  from_year = calendar.keys().filter(from_year => from_year <= year).max() else return 12
  calendar[from_year]
}

fn last_day(calendar: Calendar, year: Year) -> Date {
  claim result.year == year and result.month == end_month(calendar, year)
  claim result.day == time.days_in_month(year, result.month)

  YearMonth { year, month: end_month(calendar, year) }.last_day()
}

// A year starts on the day after the year before it ends, so the year of a switch is short or long.
pub fn days_of(calendar: Calendar, year: Year) -> Days {
  claim result.last == last_day(calendar, year)
  claim every day: Date {
    (day >= result.first) == (year == 0 or day > last_day(calendar, year - 1))
  }

  first = if year > 0 and end_month(calendar, year - 1) < 12 {
    Date { year: year - 1, month: end_month(calendar, year - 1) + 1, day: 1 }
  } else {
    Date { year, month: 1, day: 1 }
  }

  Days { first, last: last_day(calendar, year) }
}

pub fn has_moved(was: Calendar, now: Calendar, year: Year) -> Bool {
  claim result == (days_of(was, year) != days_of(now, year))

  end_month(was, year) != end_month(now, year)
    or (year > 0 and end_month(was, year - 1) != end_month(now, year - 1))
}

pub fn year_of(calendar: Calendar, day: Date) -> Year {
  require day.year < 9999  // Or it could be in the year 10000. No card goes dormant in the future.

  // The day is in that year, and in no other.
  claim every year: Year { days_of(calendar, year).has(day) == (year == result) }

  if day.month <= end_month(calendar, day.year) { day.year } else { day.year + 1 }
}

// Say that the year end of one year is saved, replaced or withdrawn.
pub proof fn a_change_moves_days_one_way(was: Calendar, now: Calendar, from_year: Year, day: Date) {
  require day.year < 9999
  require every other: Year { other == from_year or now.get(other) == was.get(other) }

  // A day moves by one year at most, and its direction doesn't depend on which day it is.
  spec step = year_of(now, day) - year_of(was, day)
  claim step == 0
    or step == if end_month(now, from_year) < end_month(was, from_year) { 1 } else { -1 }

  // It only moves if both of those years' days change, so a year that keeps its days keeps its
  // cards.
  claim every year in [year_of(was, day), year_of(now, day)] {
    step == 0 or days_of(was, year) != days_of(now, year)
  }

  // The years whose end changes are those that `from_year` governs, or did.
  prove if end_month(now, day.year) != end_month(was, day.year) {
    from_year <= day.year and every other, _ in was { other <= from_year or other > day.year }
  }

  prove if end_month(now, day.year) != end_month(was, day.year) {
    end_month(now, day.year) == end_month(now, from_year)
  }
}
