// The last day of each order that's ready or short. An order's standing is worked out from its
// shelf, but when it began can't be, so these are saved.
import time { Date }
import ./food { CollectDays }
import ./japan
import ./order { LapseReason }
import ./shelf { Standing }
import ./state { Kind, State }

// It only holds for as long as the order keeps the `standing` that it was given for.
pub data LastDay { date: Date, standing: Standing, given_at: Moment }

// The order was ready, and wasn't collected in time. Nothing saves it now.
pub fn LastDay.is_missed(self, today: Date) -> Bool { @standing is :released and @date < today }

// Whether an order that now has this standing is to lapse.
pub fn LastDay.is_due(self, standing: Standing, today: Date) -> Bool {
  @is_missed(today) or (@date < today and standing is :needs_aging_food)
}

pub fn LastDay.reason(self) -> LapseReason {
  if @standing is :released { :not_collected } else { :not_enough_on_sale }
}

// The last day of an order that had `was`, and now has this standing.
fn next(was: LastDay?, standing: Standing, collect_days: CollectDays?, now: Moment) -> LastDay? {
  today = japan.today(now)
  if was is some(day) and day.is_due(standing, today) { return was }
  days = try collect_days
  if standing is :needs_replacements { return none }
  if was?.standing == standing { return was }
  date = today.plus_days(days) else panic("the clock is within the calendar")
  LastDay { date, standing, given_at: now }
}

pub fn update(edit db: State, number: Int, standing: Standing, kind: Kind, now: Moment) {
  was = db.last_days.get(number)
  day = next(was, standing, kind.collect_days, now)
  if day == was { return }
  if day is some(given) { db.last_days.put(number, given) } else { db.last_days.remove(number) }
}

fn follow(edit db: State, kind: Kind, now: Moment) {
  for place, standing in kind.shelf.standings(japan.today(now)) {
    update(edit db, kind.shelf.queue[place].number, standing, kind, now)
  }
}

// This ends every change, so an order that's released just before midnight counts from that day.
pub fn follow_changes(before: State, edit db: State, now: Moment) {
  if db.kinds.all_changes(before.kinds, (_, was, kind) => kind == was) { return }
  for (id, kind) in db.kinds.all().to_list() {
    if before.kinds.get(id) != kind { follow(edit db, kind, now) }
  }
}

// Midnight changes standings without any change being saved.
pub fn follow_the_date(edit db: State, now: Moment) {
  for kind in db.kinds.all().values() { follow(edit db, kind, now) }
}

// It's none for a day that was given for a standing that midnight has just ended.
pub fn date_for(db: State, number: Int, standing: Standing) -> Date? {
  day = try db.last_days.get(number)
  if day.standing == standing { day.date } else { none }
}
