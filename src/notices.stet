// Tells a household by email when its order is ready, is put back in the queue, has a new last day
// or is near it, lapses, or is reduced or canceled by a storekeeper.
import json { Json }
import time { Date }
import server/backend { Tx }
import server/jobs
import ./food { Unit }
import ./japan
import ./last_days
import ./order { LapseReason }
import ./outlook { Outlook }
import ./shelf { Standing }
import ./state { State }

// `ready` and `waiting_again` also give whatever last day the order has when they're sent.
pub type News =
  | ready
  | waiting_again
  | canceled
  | reduced(before: Int, after: Int, unit: Unit)
  | new_last_day(Date)
  | reminder(Date)
  | lapsed(LapseReason)

pub data AnnouncedDay { date: Date, is_reminded: Bool = false }

pub data Notice { number: Int, news: News }

pub Notice is Json { is_saved = true }

pub data Notices {}

pub Notices is jobs.Queue {
  name = "notices"
  Value = Notice
}

pub fn add(db: State, edit tx: Tx, number: Int, news: News) {
  order = db.orders.get(number) else panic("orders aren't removed")
  Notices {}.add(edit tx, order.owner, Notice { number, news })
}

// This runs every few minutes, and not with each change. So it also sees what midnight has changed,
// and a slip that the storekeeper puts right at once seldom sends anything.
pub fn announce_changes(edit db: State, edit tx: Tx) {
  claim identical(db, State {
    ..old db,
    announced: db.announced,
    announced_days: db.announced_days,
  })

  standings = standings_by_number(db, tx.now)
  for number in db.announced.all().keys() {
    if not standings.has(number) { db.announced.remove(number) }
  }

  for number in db.announced_days.all().keys() {
    if not standings.has(number) { db.announced_days.remove(number) }
  }

  for number, standing in standings {
    announce(edit db, edit tx, number, standing is :released)
    remind(edit db, edit tx, number)
  }
}

// Tells the household how its open order stands and its last day, unless that's the last it heard.
pub fn announce(edit db: State, edit tx: Tx, number: Int, is_released: Bool) {
  new_day = note_last_day(edit db, number)
  if is_released != (db.announced.get(number) else false) {
    db.announced.put(number, is_released)
    add(db, edit tx, number, if is_released { :ready } else { :waiting_again })
  } else if new_day is some(date) {
    add(db, edit tx, number, :new_last_day(date))
  }
}

// Counts the order's last day as announced, and returns it if it wasn't already.
fn note_last_day(edit db: State, number: Int) -> Date? {
  last_day = db.last_days.get(number)?.date
  if last_day == db.announced_days.get(number)?.date { return none }
  match last_day {
    some(date) => db.announced_days.put(number, AnnouncedDay { date })
    none => db.announced_days.remove(number)
  }

  last_day
}

fn remind(edit db: State, edit tx: Tx, number: Int) {
  day = db.last_days.get(number) else return
  reminded = AnnouncedDay { date: day.date, is_reminded: true }
  remind_at = japan.start_of(day.date) - 48h + 9h
  if day.given_at <= remind_at <= tx.now and db.announced_days.get(number) != reminded {
    db.announced_days.put(number, reminded)
    add(db, edit tx, number, :reminder(day.date))
  }
}

// These are just the open orders.
fn standings_by_number(db: State, now: Moment) -> Map<Int, Standing> {
  var standings = Map<Int, Standing>()
  for kind in db.kinds.all().values() {
    for place, standing in kind.shelf.standings(japan.today(now)) {
      standings[kind.shelf.queue[place].number] = standing
    }
  }

  standings
}

// It's none for an order that's closed, or is about to lapse. The mail can't look inside an order,
// so this finds its ticket, and gives its kind's unit too.
pub fn outlook_to_mail(db: State, number: Int, now: Moment) -> (Outlook, Unit)? {
  today = japan.today(now)
  for kind in db.kinds.all().values() {
    outlook = Outlook(db, kind.shelf, kind.shelf.place_of(number) else continue, today)
    if db.last_days.get(number) is some(day) and day.is_due(outlook.standing, today) { return none }
    return (outlook, kind.product.unit)
  }

  none
}

// A mail may be held up, and shouldn't go if things have changed meanwhile.
pub fn is_still_true(news: News, order: Outlook?) -> Bool {
  match news {
    :ready => order?.standing is some(:released)
    :waiting_again => order?.standing is some(:needs_replacements | :needs_aging_food)
    :new_last_day(date) | :reminder(date) => order?.last_day == date
    :canceled | :reduced(_, _, _) | :lapsed(_) => true
  }
}

pub table News.has_happened(self) -> Bool {
  :ready or :waiting_again or :new_last_day(_) or :reminder(_) => false
  :canceled or :reduced(_, _, _) or :lapsed(_)                 => true
}

// News of what has happened never stops being true, so its age has to end it.
pub fn is_too_old(news: News, age: Duration) -> Bool { news.has_happened() and age >= 24h * 14 }

// Whether the household counts as having been told this. If it comes true again before the next
// round, that round won't send it afresh.
pub fn is_latest(db: State, notice: Notice) -> Bool {
  match notice.news {
    :new_last_day(date) | :reminder(date) => db.announced_days.get(notice.number)?.date == date
    else => db.announced.get(notice.number) == (notice.news is :ready)
  }
}
