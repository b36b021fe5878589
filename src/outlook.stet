// How an open order stands today. My orders, Handovers and the mail all go by this.
import time { Date }
import ./last_days
import ./shelf { Shelf, Standing }
import ./state { State }

pub data Outlook {
  standing: Standing,
  turn: Int,  // 1 for the next order of its kind to be released, and 0 for one that is
  last_day: Date?,
  room: Int,  // how much of a short order would fit, and 0 for any other
}

pub fn Outlook.new(db: State, shelf: Shelf, place: Size, today: Date) -> Outlook {
  require place < shelf.queue.size

  standing = shelf.standing(place, today)
  Outlook {
    standing,
    turn: if standing is :released { 0 } else { place + 1 - shelf.released_count(today) },
    last_day: last_days.date_for(db, shelf.queue[place].number, standing),
    room: if standing is :needs_aging_food { shelf.room_for(place, today) } else { 0 },
  }
}
