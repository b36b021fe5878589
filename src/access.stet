// Who may see and do what. Queries and mutations ask these functions, and don't test the user
// themselves. What's only for storekeepers takes `Staff`.
import calls
import server/backend { Staff, User }
import ./roles { Role }
import ./state { Kind, State }

pub fn is_let_in(user: User) -> Bool { user.role >= Role.household.rank() }
pub fn is_storekeeper(user: User) -> Bool { user.role >= Role.storekeeper.rank() }
pub fn is_admin(user: User) -> Bool { user.role >= Role.admin.rank() }

pub fn kind_to_keep(db: State, _: Staff, id: Str) -> Kind {
  db.kinds.get(id) else fail calls.not_found("That kind of food has been removed.")
}
