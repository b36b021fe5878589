// The rules about the stock that `State.rules` and `State.invariants` hold every change to.
import ./state { State }

// That's all that a household's order does to a kind.
pub fn only_queues_change(before: State, after: State) -> Bool {
  after.kinds.all_changes(before.kinds, (_, old_kind, new_kind) => {
    old_kind is some(was)
      and new_kind is some(kind)
      and kind.product == was.product
      and kind.shelf.lots == was.shelf.lots
      and kind.shelf.minimum == was.shelf.minimum
      and kind.shelf.sale_days == was.shelf.sale_days
  })
}

pub fn book_adds_up(before: State, after: State) -> Bool {
  after.book.totals_match(
    before.book,
    key: line => line.kind_id,
    amount: line => line.change,
    totals: after.kinds,
    totals_before: before.kinds,
    total: kind => kind.shelf.total(),
  )
}
