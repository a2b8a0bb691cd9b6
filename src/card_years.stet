// Keeps each year's cards within its quota, and moves cards when their years' days change.
import error
import time { Year }
import server/db { Tx }
import ./access { LockedState }
import ./calendar { Calendar, days_of, has_moved }
import ./limits

pub fn check_quota(edit tx: Tx, locked: LockedState, years: [Year]) {
  most = limits.max_cards_a_year
  overfull = tx.one<Year>("""
    select year from {access.cards(locked.code)} where year = any({years})
    group by year having count(*) > {most} order by year limit 1
    """)
  if overfull is some(year) {
    fail error.conflict("The state would have over {most} cards in {year}.", code: "year_full")
  }
}

// Follows a change of year end, which moves a card by one year at most.
pub fn move_cards(edit tx: Tx, locked: LockedState, was: Calendar, now: Calendar) {
  for year in years_with_cards(edit tx, locked) {
    if not has_moved(was, now, year) { continue }

    days = days_of(now, year)
    tx.execute("""
      update {access.cards_to_change(locked)}
      set year = case when dormant_on < {days.first} then year - 1 else year + 1 end
      where year = {year} and dormant_on not between {days.first} and {days.last}
      """)
  }

  check_quota(edit tx, locked, years_with_cards(edit tx, locked))
}

fn years_with_cards(edit tx: Tx, locked: LockedState) -> List<Year> {
  tx.all<Year>("select distinct year from {access.cards(locked.code)} order by year")
}
