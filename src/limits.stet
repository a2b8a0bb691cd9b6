// The limits that cards, rules, year ends and reports share.
import server/http

// A new card, rule or draft can't be from an earlier year, which is likely to be a two-digit one.
pub const first_year = 1900

// A year is drafted in memory, so its size has a quota.
pub const max_cards_a_year = 250_000

pub const time_limit = 10m

// For a route that works through whole years, or waits for one that does.
pub fn for_whole_years() -> http.Options { http.Options { time_limit, cpu: 20s, memory: 2 << 30 } }
