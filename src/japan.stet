// Best-before dates go by Japan's calendar, wherever the server and the reader are.
import time

// Japan is nine hours ahead of UTC all year.
pub fn today(now: Moment) -> time.Date { time.date(now + 9h) }

pub fn start_of(date: time.Date) -> Moment { date.start_of_day() - 9h }

const first_day = time.Date { year: 0, month: 1, day: 1 }
const last_day = time.Date { year: 9999, month: 12, day: 31 }

// The rules and the mutations both go by `today`, so they'd still agree if it were wrong. A Date
// only has the years 0 to 9999.
pub proof fn a_day_starts_at_midnight_in_japan(now: Moment) {
  require first_day.start_of_day() <= now < last_day.start_of_day()
  claim today(now).start_of_day() - 9h <= now < today(now).start_of_day() + 15h
}

test "the day changes at midnight in Japan" {
  midnight = time.parse("2027-03-01T15:00:00Z") else never
  expect "{today(midnight - 1ms)}" == "2027-03-01"
  expect "{today(midnight)}" == "2027-03-02"
}
