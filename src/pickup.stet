// Where and when orders are collected, in the storekeeper's own words.
import calls { Edit }
import server/backend { Staff, User }
import ./access
import ./food { Note }
import ./state { State }

export query notice(user: User, db: State) -> Note {
  _ = access.viewer(user)
  db.pickup_notice
}

export mutation set_notice(_: Staff, edit db: State, change: Edit<Note>) -> Note {
  db.pickup_notice = change.over(db.pickup_notice)
  db.pickup_notice
}
