// What the app does by itself.
import server/backend { Tx }
import server/jobs
import ./lapses
import ./last_days
import ./notices
import ./requests
import ./state { database, State }

// Rounds are on the clock's tens of minutes, so there's one at midnight. One that's missed while
// the server is stopped is made as it starts.
pub fn keep_making_rounds() { jobs.every(database, saved_name, 10m, make_round) }

// The time of the last round is saved under this, which is from when a round only sent mail. With
// another name, an upgraded server wouldn't know that it had missed one, and so wouldn't lapse
// overdue orders as it starts.
const saved_name: Literal = "announce"

// Lapses come first, so the other orders are only judged by how they stand afterward.
fn make_round(edit db: State, edit tx: Tx) {
  before = copy db
  lapses.lapse_overdue(edit db, edit tx)
  last_days.follow_the_date(before, edit db, tx.now)
  notices.announce_changes(edit db, edit tx)
  requests.queue_answers(edit db, edit tx)
}
