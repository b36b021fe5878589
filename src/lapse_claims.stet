// All that a round of lapses does. The proofs of `State.rules` can't follow its loop, so they go by
// this.
part of lapses

spec fn are_just_lapses(before: State, after: State, now: Moment) -> Bool {
  only_queues_shrink(before, after)
    and orders_only_lapse(before, after, now)
    and lines_are_true(before, after, now)
    and each_has_one_line(before, after)
}

proof fn lapses_add_up(first: State, second: State, third: State, now: Moment) {
  require are_just_lapses(first, second, now) and are_just_lapses(second, third, now)
  claim only_queues_shrink(first, third)
  claim orders_only_lapse(first, third, now)
  claim lines_are_true(first, third, now)
  claim each_has_one_line(first, third)
}

spec fn only_queues_shrink(before: State, after: State) -> Bool {
  State { kinds, orders, last_days, book, .. } = after
  identical(after, State { ..before, kinds, orders, last_days, book })
    and every id: Text { differs_only_in_queue(before.kinds.row(id), kinds.row(id)) }
}

spec fn orders_only_lapse(before: State, after: State, now: Moment) -> Bool {
  every number: Int {
    day = after.last_days.row(number)
    (identical(after.orders.row(number), before.orders.row(number))
        or has_just_lapsed(before, after, number, now))
      and (day == before.last_days.row(number) or (day is none and is_closed(after, number)))
  }
}

spec fn lines_are_true(before: State, after: State, now: Moment) -> Bool {
  every id: Text {
    identical(after.book.row(id), before.book.row(id))
      or (before.book.row(id) is none
        and after.book.row(id) is some(line)
        and is_true_line(before, after, line, now))
  }
}

spec fn each_has_one_line(before: State, after: State) -> Bool {
  every number: Int {
    lines = order_rules.count_lapse_lines(before, after, number)
    lines == if is_closed(after, number) and not is_closed(before, number) { 1 } else { 0 }
  }
}

spec fn differs_only_in_queue(earlier: Kind?, later: Kind?) -> Bool {
  was = earlier else return later is none
  kind = later else return false
  kind.product == was.product
    and kind.collect_days == was.collect_days
    and kind.shelf.lots == was.shelf.lots
    and kind.shelf.minimum == was.shelf.minimum
    and kind.shelf.sale_days == was.shelf.sale_days
    and kind.shelf.queue.size <= was.shelf.queue.size
}

spec fn is_closed(db: State, number: Int) -> Bool {
  db.orders.row(number) is some(row) and inside(row).outcome is not :open
}

spec fn has_just_lapsed(before: State, after: State, number: Int, now: Moment) -> Bool {
  was = before.orders.row(number) else return false
  day = before.last_days.row(number) else return false
  row = after.orders.row(number) else return false
  inside(was).outcome is :open
    and day.date < japan.today(now)
    and row.owner == was.owner
    and identical(inside(row), Order { ..inside(was), outcome: :lapsed(now, day.reason()) })
}

spec fn is_true_line(before: State, after: State, line: Line, now: Moment) -> Bool {
  number = line.order_number else return false
  was = before.orders.row(number) else return false
  day = before.last_days.row(number) else return false
  kind = before.kinds.row(line.kind_id) else return false
  inside(was).outcome is :open
    and is_closed(after, number)
    and line.cause is :order_lapsed
    and line.lapse == Lapse { quantity: inside(was).quantity, reason: day.reason() }
    and line.at == now
    and line.keeper_id == ""
    and line.kind_id == inside(was).kind_id
    and line.name == kind.product.name
    and line.unit == kind.product.unit
    and line.change == 0
    and line.terms is none
    and line.cut is none
    and line.extension is none
}
