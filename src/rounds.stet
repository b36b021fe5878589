// What the app does by itself.
import server/backend { Tx }
import ./lapses
import ./last_days
import ./notices
import ./requests
import ./state { State }

// Rounds are on the clock's tens of minutes, so there's one at midnight. One that's missed while
// the server is stopped is made as it starts.
pub const period = 10m

// Lapses come first, so the other orders are only judged by how they stand afterward.
pub fn make_round(edit db: State, edit tx: Tx) {
  before = copy db
  lapses.lapse_overdue(edit db, edit tx)
  last_days.follow_the_date(before, edit db, tx.now)
  notices.announce_changes(edit db, edit tx)
  requests.queue_answers(edit db, edit tx)
}
