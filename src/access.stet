// Who may see and do what. Queries and mutations ask these functions, and don't test the user
// themselves. What's only for storekeepers takes `Staff`.
import server/backend { User }
import ./roles { Role }

pub fn is_let_in(user: User) -> Bool { user.role >= Role.household.rank() }
pub fn is_storekeeper(user: User) -> Bool { user.role >= Role.storekeeper.rank() }
pub fn is_admin(user: User) -> Bool { user.role >= Role.admin.rank() }
