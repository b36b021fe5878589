// The last day of each order that's ready or short. An order's standing is worked out from its
// shelf, but when it began can't be, so these are saved.
import time { Date }
import ./food { CollectDays }
import ./japan
import ./order { LapseReason }
import ./shelf { Standing }
import ./state { Kind, State }

// It only holds for as long as the order keeps the `standing` that it was given for.
pub data LastDay { date: Date, standing: Standing, given_at: Moment }

// The order was ready, and wasn't collected in time. Nothing saves it now.
pub fn LastDay.is_missed(self, today: Date) -> Bool { @standing is :released and @date < today }

// Whether an order that now has this standing is to lapse.
pub fn LastDay.is_due(self, standing: Standing, today: Date) -> Bool {
  @is_missed(today) or (@date < today and standing is :needs_aging_food)
}

pub fn LastDay.reason(self) -> LapseReason {
  if @standing is :released { :not_collected } else { :not_enough_on_sale }
}

// The last day of an order that had `was`, and now has this standing.
fn next(was: LastDay?, standing: Standing, collect_days: CollectDays?, now: Moment) -> LastDay? {
  spec is_to_lapse = was is some(day)
    and day.date < japan.today(now)
    and (day.standing is :released or standing is :needs_aging_food)

  claim if is_to_lapse {
    result == was
  } else if collect_days is none or standing is :needs_replacements {
    result is none
  } else if was?.standing == standing {
    result == was
  } else {
    result is some(given)
      and given.standing == standing
      and given.date.day_number() - japan.today(now).day_number() == collect_days
  }

  today = japan.today(now)
  if was is some(day) and day.is_due(standing, today) { return was }
  days = try collect_days
  if standing is :needs_replacements { return none }
  if was?.standing == standing { return was }
  date = today.plus_days(days) else panic("the clock is within the calendar")
  LastDay { date, standing, given_at: now }
}

// Whether a day is the same, or has gone or started afresh without having been missed.
spec fn follows_from(was: LastDay?, day: LastDay?, now: Moment) -> Bool {
  today = japan.today(now)
  if day == was { return true }
  if was is some(earlier) and earlier.is_missed(today) { return false }
  given = day else return true
  was?.standing != given.standing and 1 <= given.date.day_number() - today.day_number() <= 60
}

// Whether `after` is `db` with no more than some last days worked out again from `before`'s.
spec fn has_followed(before: State, db: State, after: State, now: Moment) -> Bool {
  identical(after, State { ..db, last_days: after.last_days }) and every number: Int {
    day = after.last_days.row(number)
    day == db.last_days.row(number) or follows_from(before.last_days.row(number), day, now)
  }
}

fn set(edit db: State, number: Int, day: LastDay?) {
  if day == db.last_days.get(number) { return }
  if day is some(given) { db.last_days.put(number, given) } else { db.last_days.remove(number) }
}

// For a new order that's released at once.
pub fn start(edit db: State, number: Int, kind: Kind, now: Moment) {
  set(edit db, number, next(db.last_days.get(number), :released, kind.collect_days, now))
}

// `before` is the State as this change found it, so it doesn't matter how often a change does this.
fn follow(before: State, edit db: State, kind: Kind, now: Moment) {
  claim has_followed(before, old db, db, now)

  for place, standing in kind.shelf.standings(japan.today(now)) {
    invariant has_followed(before, old db, db, now)

    number = kind.shelf.queue[place].number
    set(edit db, number, next(before.last_days.get(number), standing, kind.collect_days, now))
  }
}

// This ends every change, so an order that's released just before midnight counts from that day.
pub fn follow_changes(before: State, edit db: State, now: Moment) {
  claim has_followed(before, old db, db, now)
  claim if every id: Text { old db.kinds.row(id) == before.kinds.row(id) } { identical(db, old db) }

  if db.kinds.all_changes(before.kinds, (_, was, kind) => kind == was) { return }
  for (id, kind) in db.kinds.all().to_list() {
    invariant has_followed(before, old db, db, now)

    if before.kinds.get(id) != kind { follow(before, edit db, kind, now) }
  }
}

// Midnight changes standings without any change being saved.
pub fn follow_the_date(before: State, edit db: State, now: Moment) {
  claim has_followed(before, old db, db, now)

  for kind in db.kinds.all().values() {
    invariant has_followed(before, old db, db, now)

    follow(before, edit db, kind, now)
  }
}

// It's none for a day that was given for a standing that midnight has just ended.
pub fn date_for(db: State, number: Int, standing: Standing) -> Date? {
  day = try db.last_days.get(number)
  if day.standing == standing { day.date } else { none }
}
