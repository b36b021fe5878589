// Best-before dates go by Japan's calendar, wherever the server and the reader are.
import time

// Japan is nine hours ahead of UTC all year.
pub fn today(now: Moment) -> time.Date { time.date(now + 9h) }

test "the day changes at midnight in Japan" {
  midnight = time.parse("2027-03-01T15:00:00Z") else never
  expect "{today(midnight - 1ms)}" == "2027-03-01"
  expect "{today(midnight)}" == "2027-03-02"
}
