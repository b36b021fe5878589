// Proves that a household can't tell who else has ordered or asked for more, and that a newcomer
// sees nothing of the pantry. Nothing calls these functions. Add to them when you add an export for
// households.
import calls { Seen }
import time { Date }
import server/backend { Now, Tx, User }
import server/private_rows { Private }
import ./access
import ./food { Quantity }
import ./japan
import ./order { Order }
import ./orders
import ./orders { Listing }
import ./pickup
import ./requests
import ./roles { Role }
import ./sale
import ./slips
import ./slips { Slip }
import ./state { State, UserName }

// What some other household might have ordered instead.
pub data Swap { number: Int, owner: Text, order: Order, name: UserName }

// Gives one order to someone else, with any terms at all, and renames them. It's false if the user
// is a storekeeper, or would own that order before or after.
fn swap_in(edit db: State, user: User, swap: Swap) -> Bool {
  row = db.orders.get(swap.number) else return false
  if user.role >= Role.storekeeper.rank() or user.id == row.owner or user.id == swap.owner {
    return false
  }

  db.orders.put(swap.number, Private(swap.owner, swap.order))
  db.names.put(swap.owner, swap.name)
  true
}

// A refusal could give a secret away too.
type Outcome<T, E> = replied(T) | refused(E)

fn outcome<T, E>(call: fn() -> T fails E) -> Outcome<T, E> {
  :replied(call() catch refusal { return :refused(refusal) })
}

fn try_out<T, E>(db: State, tx: Tx, call: fn(edit State, edit Tx) -> T fails E) -> Outcome<T, E> {
  var draft = copy db, change = copy tx

  // allow(lost-edit): only the reply is compared
  :replied(call(edit draft, edit change) catch refusal { return :refused(refusal) })
}

pub fn the_sale_tells_nothing(edit db: State, user: User, now: Now, swap: Swap) -> ProofOnly<Bool>
    fails nothing {
  claim result

  before = (outcome(() => sale.current(user, now, db)), outcome(() => pickup.notice(user, db)))
  if not swap_in(edit db, user, swap) { return proof_only(true) }
  after = (outcome(() => sale.current(user, now, db)), outcome(() => pickup.notice(user, db)))
  proof_only(identical(before, after))
}

// These are the two halves of `orders.mine`, and the next function proves that it adds nothing.
pub fn own_orders_tell_nothing(
  edit db: State,
  user: User,
  number: Int,
  today: Date,
  swap: Swap,
) -> ProofOnly<Bool> fails nothing {
  claim result

  viewer = access.viewer(user) catch _ { return proof_only(true) }
  before =
    (access.own_orders(db, viewer), outcome(() => slips.for_household(db, viewer, number, today)))
  if not swap_in(edit db, user, swap) { return proof_only(true) }
  after =
    (access.own_orders(db, viewer), outcome(() => slips.for_household(db, viewer, number, today)))
  proof same_members_sorted(before.0, after.0, (a, b) => a < b)
  proof_only(identical(before, after))
}

pub fn mine_is_just_own_orders(db: State, user: User, now: Now, index: Size) -> Bool fails nothing {
  claim result

  viewer = access.viewer(user) catch _ { return true }
  numbers = access.own_orders(db, viewer).reversed()
  mine = orders.mine(user, now, db) catch _ { return false }
  if mine.size != numbers.size { return false }
  if index >= mine.size { return true }
  mine[index]
    == (slips.for_household(db, viewer, numbers[index], japan.today(now)) catch _ { return false })
}

pub fn ordering_tells_nothing(
  edit db: State,
  tx: Tx,
  user: User,
  seen: Seen<Listing>,
  quantity: Quantity,
  swap: Swap,
) -> ProofOnly<Bool> fails nothing {
  claim result

  before = try_out(
    db,
    tx,
    (edit draft, edit change) => orders.place(user, edit draft, edit change, seen, quantity),
  )
  if not swap_in(edit db, user, swap) { return proof_only(true) }
  after = try_out(
    db,
    tx,
    (edit draft, edit change) => orders.place(user, edit draft, edit change, seen, quantity),
  )
  proof_only(identical(before, after))
}

pub fn reducing_tells_nothing(
  edit db: State,
  tx: Tx,
  user: User,
  seen: Seen<Slip>,
  quantity: Quantity,
  swap: Swap,
) -> ProofOnly<Bool> fails nothing {
  claim result

  before = try_out(
    db,
    tx,
    (edit draft, edit change) => orders.reduce(user, edit draft, edit change, seen, quantity),
  )
  if not swap_in(edit db, user, swap) { return proof_only(true) }
  after = try_out(
    db,
    tx,
    (edit draft, edit change) => orders.reduce(user, edit draft, edit change, seen, quantity),
  )
  proof_only(identical(before, after))
}

pub fn canceling_tells_nothing(
  edit db: State,
  tx: Tx,
  user: User,
  seen: Seen<Slip>,
  swap: Swap,
) -> ProofOnly<Bool> fails nothing {
  claim result

  before =
    try_out(db, tx, (edit draft, edit change) => orders.cancel(user, edit draft, edit change, seen))
  if not swap_in(edit db, user, swap) { return proof_only(true) }
  after =
    try_out(db, tx, (edit draft, edit change) => orders.cancel(user, edit draft, edit change, seen))
  proof_only(identical(before, after))
}

// A request that some other household might have made, or withdrawn.
pub data OtherRequest { user_id: Text, kind_id: Text, asked_at: Moment? }

fn put_in(edit db: State, other: OtherRequest) {
  key = (other.user_id, other.kind_id)
  if other.asked_at is some(at) { db.requests.put(key, at) } else { db.requests.remove(key) }
}

pub fn the_sale_tells_of_no_requests(
  edit db: State,
  user: User,
  now: Now,
  other: OtherRequest,
) -> ProofOnly<Bool> fails nothing {
  claim result

  before = outcome(() => sale.current(user, now, db))
  put_in(edit db, other)
  after = outcome(() => sale.current(user, now, db))
  proof_only(identical(before, after))
}

pub fn own_requests_tell_nothing(edit db: State, user: User, other: OtherRequest) -> ProofOnly<Bool>
    fails nothing {
  require other.user_id != user.id
  claim result

  // `a_newcomer_sees_nothing` covers this refusal.
  viewer = access.viewer(user) catch _ { return proof_only(true) }
  before = outcome(() => requests.mine(user, db))
  spec earlier = db
  put_in(edit db, other)
  proof filter_same(
    db.kinds.entries(),
    ((kind_id, _)) => access.has_asked(earlier, viewer, kind_id),
    ((kind_id, _)) => access.has_asked(db, viewer, kind_id),
  )
  after = outcome(() => requests.mine(user, db))
  proof_only(identical(before, after))
}

pub fn asking_tells_nothing(
  edit db: State,
  tx: Tx,
  user: User,
  kind_id: Text,
  other: OtherRequest,
) -> ProofOnly<Bool> fails nothing {
  claim result

  before = (
    try_out(
      db,
      tx,
      (edit draft, edit change) => requests.ask(user, edit draft, edit change, kind_id),
    ),
    try_out(
      db,
      tx,
      (edit draft, edit change) => requests.withdraw(user, edit draft, edit change, kind_id),
    ),
  )

  put_in(edit db, other)
  after = (
    try_out(
      db,
      tx,
      (edit draft, edit change) => requests.ask(user, edit draft, edit change, kind_id),
    ),
    try_out(
      db,
      tx,
      (edit draft, edit change) => requests.withdraw(user, edit draft, edit change, kind_id),
    ),
  )

  proof_only(identical(before, after))
}

pub fn a_newcomer_sees_nothing(db: State, user: User, now: Now) -> Bool fails nothing {
  require user.role < Role.household.rank()
  claim result

  outcome(() => sale.current(user, now, db)) is :refused(_)
    and outcome(() => orders.mine(user, now, db)) is :refused(_)
    and outcome(() => pickup.notice(user, db)) is :refused(_)
    and outcome(() => requests.mine(user, db)) is :refused(_)
}
