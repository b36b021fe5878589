// Who may see and do what. Queries and mutations ask these functions, and don't test the user
// themselves. What's only for storekeepers takes `Staff`.
import calls
import server/backend { Staff, User }
import server/members { Member }
import server/private_rows
import ./order { Order }
import ./roles { Role }
import ./state { database, Kind, State }

pub fn is_let_in(user: User) -> Bool { user.role >= Role.household.rank() }
pub fn is_storekeeper(user: User) -> Bool { user.role >= Role.storekeeper.rank() }
pub fn is_admin(user: User) -> Bool { user.role >= Role.admin.rank() }

// A mail says no more than its reader could see by signing in.
pub fn may_be_mailed(member: Member) -> Bool {
  not member.disabled and member.role >= Role.household.rank()
}

// Someone who has been let in. Only this module can make one, so a query can't skip the test.
pub check Viewer { id: Text, is_storekeeper: Bool }

pub fn viewer(user: User) -> Viewer {
  claim succeeds == (user.role >= Role.household.rank())
  claim if succeeds {
    result.id == user.id and result.is_storekeeper == (user.role >= Role.storekeeper.rank())
  }

  if not is_let_in(user) {
    fail calls.forbidden("The storekeeper hasn't let you in yet.").with_code("newcomer")
  }

  Viewer { id: user.id, is_storekeeper: is_storekeeper(user) }
}

pub fn storekeeper(staff: Staff) -> Viewer { Viewer { id: staff.id, is_storekeeper: true } }

// Any household's order can lapse. A claim in main.stet keeps this to that job.
pub fn the_app() -> Viewer { Viewer { id: "", is_storekeeper: true } }

// Anyone can take any name, so storekeepers are shown the address too, which never changes. It's
// none for a neighbor who has no account.
pub fn email_of(_: Staff, user_id: Str) -> Text? { database.members().get(user_id)?.name }

// ## Kinds

pub fn kind_to_keep(db: State, _: Staff, id: Str) -> Kind { kind(db, id) }
pub fn kind_to_order(db: State, _: Viewer, id: Str) -> Kind { kind(db, id) }

fn kind(db: State, id: Str) -> Kind {
  db.kinds.get(id) else fail calls.not_found("That kind of food has been removed.")
}

// ## Orders

// The numbers of the viewer's orders, oldest first.
pub fn own_orders(db: State, viewer: Viewer) -> List<Int> {
  claim every number: Int {
    result.has(number) == (db.orders.row(number)?.owner == viewer.id)
  }

  claim every i in 1..result.size { result[i - 1] < result[i] }

  db.orders.all_with_key(it => it.owner, viewer.id).keys()
}

// Returns an order's owner, and the order. Someone else's looks like one that doesn't exist.
pub fn order(db: State, viewer: Viewer, number: Int) -> (Text, Order) {
  claim succeeds
    == (db.orders.row(number) is some(row) and (row.owner == viewer.id or viewer.is_storekeeper))

  stored = db.orders.get(number) else fail calls.not_found()
  reader = private_rows.read_as(if viewer.is_storekeeper { stored.owner } else { viewer.id })
  (stored.owner, stored.read(reader) else fail calls.not_found())
}

// ## Requests

pub fn has_asked(db: State, viewer: Viewer, kind_id: Str) -> Bool {
  db.requests.has((viewer.id, kind_id))
}
