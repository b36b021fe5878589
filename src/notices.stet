// Tells a household by email when its order is ready, is put back in the queue, or is reduced or
// canceled by a storekeeper.
import json { Json }
import server/backend { Tx }
import server/jobs
import ./food { Unit }
import ./japan
import ./state { State }

pub type News = ready | waiting_again | canceled | reduced(before: Int, after: Int, unit: Unit)

pub data Notice { number: Int, news: News }

pub Notice is Json { is_saved = true }

pub data Notices {}

pub Notices is jobs.Queue {
  name = "notices"
  Value = Notice
}

pub fn add(db: State, edit tx: Tx, number: Int, news: News) {
  order = db.orders.get(number) else panic("orders aren't removed")
  Notices {}.add(edit tx, order.owner, Notice { number, news })
}

// This runs every few minutes, and not with each change. So it also sees what midnight has changed,
// and a slip that the storekeeper puts right at once seldom sends anything.
pub fn announce_changes(edit db: State, edit tx: Tx) {
  releases = open_orders(db, tx.now)
  for number in db.announced.all().keys() {
    if not releases.has(number) { db.announced.remove(number) }
  }

  for number, is_released in releases { announce(edit db, edit tx, number, is_released) }
}

// Tells the household how its open order stands, unless that's the last that it heard.
pub fn announce(edit db: State, edit tx: Tx, number: Int, is_released: Bool) {
  if is_released == (db.announced.get(number) else false) { return }
  db.announced.put(number, is_released)
  add(db, edit tx, number, if is_released { :ready } else { :waiting_again })
}

// Whether each open order is released, by its number.
fn open_orders(db: State, now: Moment) -> Map<Int, Bool> {
  var releases = Map<Int, Bool>()
  for kind in db.kinds.all().values() {
    released_count = kind.shelf.released_count(japan.today(now))
    for place, ticket in kind.shelf.queue { releases[ticket.number] = place < released_count }
  }

  releases
}

// A mail may be held up, and shouldn't go if things have changed meanwhile.
pub fn is_still_true(db: State, notice: Notice, now: Moment) -> Bool {
  is_released = open_orders(db, now).get(notice.number)
  match notice.news {
    :ready => is_released == true
    :waiting_again => is_released == false
    :canceled | :reduced(_, _, _) => true
  }
}

// News of what has happened never stops being true, so its age has to end it.
pub table is_too_old(news: News, age: Duration) -> Bool {
  :ready or :waiting_again       | _ => false
  :canceled or :reduced(_, _, _) | _ => age >= 24h * 14
}

// Whether the household counts as having been told this. If it comes true again before the next
// round, that round won't send it afresh.
pub fn is_latest(db: State, notice: Notice) -> Bool {
  db.announced.get(notice.number) == (notice.news is :ready)
}
