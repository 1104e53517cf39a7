// The times of entries in tests. Each is at 08:00 UTC.
import time

// Days are numbered from 1970-01-01, as they are in a saved pen.
pub fn day(number: Int) -> Moment { Moment.epoch() + 8h + 24h * number }

// The date is written as "2026-03-01".
pub fn on(date: Str) -> Moment { time.parse("{date}T08:00:00Z") else panic("it's a date") }
