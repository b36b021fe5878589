// These tests break each rule on purpose. The mutations never do, so nothing else would notice if
// one were weakened.
import ./book { Cut, Extension, Lapse, Terms, TermsChange }
import ./dates { day, today }
import ./food { Count, Quantity }
import ./helpers { rice }
import ./shelf { Standing, Ticket, shelf_with }

// There are 12 bags of rice that are nearing their date, and the reserve is 10. Ann's order for two
// is released, and Bo's for one waits.
fn sample_state() -> State {
  var sample = State {}
  sample.kinds.insert("rice", Kind { product: rice, shelf: shelf_with(10, [(12, 30)]) })
  sample.book.insert("1", line(12))
  place(edit sample, "ann", 2)
  place(edit sample, "bo", 1)
  sample
}

fn rice_order(quantity: Int) -> Order {
  Order { kind_id: "rice", product: rice, quantity, placed_at: Moment.epoch() }
}

fn place(edit current: State, owner: Str, quantity: Int) {
  place_as(edit current, owner, current.orders.size() + 1, rice_order(quantity))
}

// The ticket goes wherever its number puts it.
fn place_as(edit current: State, owner: Str, number: Int, order: Order) {
  current.orders.insert(number, Private(owner, order))
  _ = current.kinds.update("rice", kind => {
    older = kind.shelf.queue.count(ticket => ticket.number < number)
    kind.shelf.queue.insert(older, Ticket { number, quantity: order.quantity })
  })
}

// Replaces Ann's order, and keeps her ticket in step with it.
fn replace_anns(edit current: State, owner: Str, order: Order) {
  current.orders.put(1, Private(owner, order))
  _ = current.kinds.update("rice", kind => {
    if order.outcome is :open {
      kind.shelf.queue[0].quantity = order.quantity
    } else {
      kind.shelf.leave_queue(0)
    }
  })
}

fn line(change: Int, days_left: Int = 30) -> Line {
  Line {
    at: today.start_of_day(),
    keeper_id: "keeper",
    kind_id: "rice",
    name: "Rice",
    unit: :bag,
    cause: :corrected,
    change,
    best_before: day(days_left),
    order_number: none,
    unexpired: 10,
    minimum: 10,
  }
}

fn sale_line(number: Int, quantity: Int) -> Line {
  Line { ..line(-quantity), cause: :handed_over, best_before: none, order_number: number }
}

fn write(edit current: State, lines: [Line]) {
  for new_line in lines { current.book.insert("{current.book.size() + 1}", new_line) }
}

// Returns the name of the rule that this edit breaks, or "" if it breaks none.
fn broken_rule(user_id: Str, role: Role, make_edit: fn(edit State)) -> Text {
  broken_from(sample_state(), user_id, role, make_edit)
}

fn broken_from(before: State, user_id: Str, role: Role, make_edit: fn(edit State)) -> Text {
  var after = copy before, tx = saved_state.fake_tx(user_id, today.start_of_day(), role.rank())
  make_edit(edit after)
  saved_state.run_rules(before, after, edit tx)
  if tx.broken_rule is some(rule) { "{rule.text()}" } else { "" }
}

fn by_keeper(make_edit: fn(edit State)) -> Text { broken_rule("keeper", :storekeeper, make_edit) }

fn by_cy(make_edit: fn(edit State)) -> Text { broken_rule("cy", :household, make_edit) }

fn set_stock(edit current: State, quantity: Int) {
  _ = current.kinds.update("rice", kind => { kind.shelf.lots[0].quantity = quantity })
}

test "only a storekeeper can set someone else's name" {
  expect broken_rule("ann", :household, it => it.names.put("ann", "Ann")) == ""
  expect broken_rule("bo", :household, it => it.names.put("ann", "Ann")).contains("name")
  expect by_keeper(it => it.names.put("ann", "Ann")) == ""
}

test "only a storekeeper can change a kind's food, prices or reserve" {
  part = each(0..5)
  broken = broken_rule("ann", :household, current => {
    _ = current.kinds.update("rice", kind => match part {
      0 => kind.shelf.minimum = 0
      1 => kind.shelf.sale_days = 700
      2 => kind.product.sale_price = 0
      3 => kind.collect_days = 60
      else => kind.shelf.lots[0].label = "Mine"
    })
  })

  expect broken.contains("only a storekeeper")
}

test "only a storekeeper can change the pickup notice" {
  expect broken_rule("ann", :household, it => { it.pickup_notice = "Never" }).contains("notice")
}

test "the stock only changes by as much as the stock book says" {
  expect by_keeper(it => set_stock(edit it, 11)).contains("under its date")
  expect by_keeper(it => it.book.insert("2", line(-1))).contains("adds up")
  expect by_keeper(it => {
    set_stock(edit it, 11)
    it.book.insert("2", line(-1))
  }) == ""

  // A start has only this rule to go by.
  before = sample_state()
  var after = copy before
  set_stock(edit after, 11)
  expect not stock_rules.book_adds_up(before, after)
}

// Returns the rule that's broken by moving the lot's date a day later, and writing these lines.
fn redate(lines: [Line]) -> Text {
  by_keeper(current => {
    _ = current.kinds.update("rice", kind => { kind.shelf.lots[0].best_before = day(31) })
    write(edit current, lines)
  })
}

test "a lot's date only moves if the stock book has both the old date and the new" {
  expect redate([line(-12), line(12, days_left: 31)]) == ""
  expect redate([]).contains("under its date")
  expect redate([line(0, days_left: 31)]).contains("under its date")
  expect redate([line(-12), line(12, days_left: 32)]).contains("under its date")
}

test "a lot isn't relabeled without a line" {
  expect by_keeper(it => {
    _ = it.kinds.update("rice", kind => { kind.shelf.lots[0].label = "Shed" })
  }).contains("under its date")
}

// Returns the rule that's broken by lowering the reserve to 0, and writing these lines.
fn give_up_reserve(lines: [Line]) -> Text {
  by_keeper(current => {
    _ = current.kinds.update("rice", kind => { kind.shelf.minimum = 0 })
    write(edit current, lines)
  })
}

test "a reserve only changes if the stock book says what it now is" {
  noted = Line { ..line(0), cause: :reserve_set, minimum: 0 }
  expect give_up_reserve([noted]) == ""
  expect give_up_reserve([]).contains("a new reserve")
  expect give_up_reserve([
    each(
      Line { ..noted, minimum: 9 },
      Line { ..noted, cause: :corrected },
      Line { ..noted, kind_id: "water" },
    ),
  ]).contains("a new reserve")
}

test "a reserve isn't given up unnoticed by removing its kind" {
  var before = State {}
  before.kinds.insert("rice", Kind { product: rice, shelf: shelf_with(10, []) })
  expect broken_from(before, "keeper", :storekeeper, it => it.kinds.remove("rice"))
    .contains("a new reserve")
}

test "the stock book is never rewritten, and nobody writes in another's name" {
  expect by_keeper(it => {
    set_stock(edit it, 11)
    it.book.put("1", line(11))
  }).contains("never rewritten")

  expect broken_rule("other", :storekeeper, it => it.book.insert("2", line(0)))
    .contains("who wrote")
}

test "a line isn't backdated, or slipped in among older ones" {
  expect by_keeper(it => write(edit it, [Line { ..line(0), at: day(-1).start_of_day() }]))
    .contains("the time")
  expect by_keeper(it => it.book.insert("0", line(0))).contains("at the end")
}

fn unordered_state() -> State {
  var sample = State {}
  sample.kinds.insert("rice", Kind { product: rice, shelf: shelf_with(0, [(12, 30)]) })
  write(edit sample, [line(12)])
  sample
}

test "a kind keeps its unit while it has open orders, and stays while it has those or lots" {
  (unordered, noted) = (unordered_state(), [boxed_line()])
  expect by_keeper(it => sell_by_the_box(edit it, noted)).contains("their unit")
  expect broken_from(unordered, "keeper", :storekeeper, it => sell_by_the_box(edit it, noted)) == ""
  expect broken_from(unordered, "keeper", :storekeeper, it => {
    it.kinds.remove("rice")
    write(edit it, [line(-12)])
  }).contains("in use")

  var emptied = State {}
  emptied.kinds.insert("rice", Kind { product: rice, shelf: shelf_with(0, []) })
  expect broken_from(emptied, "keeper", :storekeeper, it => it.kinds.remove("rice")) == ""
  place(edit emptied, "ann", 1)
  expect broken_from(emptied, "keeper", :storekeeper, it => it.kinds.remove("rice"))
    .contains("in use")
}

fn boxed_line() -> Line { Line { ..line(0), cause: :reserve_set, unit: :box } }

fn sell_by_the_box(edit current: State, lines: [Line]) {
  _ = current.kinds.update("rice", kind => { kind.product.unit = :box })
  write(edit current, lines)
}

test "a unit only changes if the stock book says what it now is" {
  noted = boxed_line()
  wrong = each(
    Line { ..noted, unit: :bag },
    Line { ..noted, cause: :corrected },
    Line { ..noted, kind_id: "water" },
  )

  for lines in [List<Line>(), List.filled(1, wrong)] {
    expect broken_from(
      unordered_state(),
      "keeper",
      :storekeeper,
      it => sell_by_the_box(edit it, lines),
    ).contains("a new unit")
  }
}

const rice_terms = Terms {
  name: "Alpha rice",
  category: :rice,
  usual_price: 400,
  sale_price: 150,
  sale_days: 90,
}

fn settings_line(after: Terms, before: Terms = rice_terms) -> Line {
  Line {
    ..line(0),
    name: after.name,
    cause: :settings_changed,
    terms: TermsChange { before, after },
  }
}

// Returns the rule that's broken by giving the rice these terms, and writing these lines.
fn set_terms(terms: Terms, lines: [Line]) -> Text {
  Terms { name, category, usual_price, sale_price, sale_days, collect_days } = terms
  by_keeper(current => {
    _ = current.kinds.update("rice", kind => {
      kind.product = Product { name, category, unit: :bag, usual_price, sale_price }
      kind.shelf.sale_days = sale_days
      kind.collect_days = collect_days
    })

    write(edit current, lines)
  })
}

test "a setting only changes if the stock book says once what it was and what it now is" {
  terms = each(
    Terms { ..rice_terms, name: "Porridge" },
    Terms { ..rice_terms, category: :other },
    Terms { ..rice_terms, usual_price: 401 },
    Terms { ..rice_terms, sale_price: 0 },
    Terms { ..rice_terms, sale_days: 730 },
    Terms { ..rice_terms, collect_days: 7 },
  )

  (noted, untrue) = (settings_line(terms), Terms { ..rice_terms, sale_price: 149 })
  expect set_terms(terms, [noted]) == ""
  wrong_lines: List<List<Line>> = [
    [],
    [noted, noted],
    [settings_line(untrue)],
    [settings_line(terms, before: untrue)],
    [Line { ..noted, terms: none }],
    [Line { ..noted, name: "Water" }],
    [Line { ..noted, kind_id: "water" }],
    [Line { ..noted, cause: :reserve_set }],
    [Line { ..noted, change: -1 }, line(1)],
  ]

  for lines in wrong_lines {
    expect set_terms(terms, lines).contains("change of settings")
  }

  expect set_terms(rice_terms, [noted]).contains("change of settings")
  expect set_terms(rice_terms, [settings_line(rice_terms)]).contains("change of settings")
}

test "only its household or a storekeeper can place or change an order" {
  expect broken_rule("cy", :household, it => place(edit it, "cy", 1)) == ""
  expect broken_rule("cy", :newcomer, it => place(edit it, "cy", 1)).contains("its household")
  expect broken_rule("cy", :household, it => place(edit it, "bo", 1)).contains("its household")
  expect broken_rule("bo", :household, it => replace_anns(edit it, "ann", rice_order(1)))
    .contains("its household")
  expect cut_anns("keeper", 1, [cut_line(1)]) == ""
}

test "only its household makes a request, and only they or the app end it" {
  var asked = sample_state()
  asked.requests.put(("ann", "rice"), Moment.epoch())
  (user_id, role) =
    each(("ann", Role.household), ("ann", Role.newcomer), ("bo", Role.admin), ("", Role.newcomer))
  is_hers = user_id == "ann" and role is :household
  making = broken_rule(user_id, role, it => it.requests.put(("ann", "rice"), Moment.epoch()))
  ending = broken_from(asked, user_id, role, it => it.requests.remove(("ann", "rice")))
  expect making.contains("request") != is_hers
  expect ending.contains("request") != (is_hers or user_id == "")
}

// Says that Ann's order for two has been cut to `left`.
fn cut_line(left: Count) -> Line {
  Line {
    ..line(0),
    name: rice.name,
    cause: if left == 0 { :order_canceled } else { :order_reduced },
    order_number: 1,
    cut: Cut { before: 2, after: left },
  }
}

// Returns the rule that's broken if a storekeeper cuts Ann's order, and writes these lines.
fn cut_anns(keeper_id: Str, left: Count, lines: [Line]) -> Text {
  canceled = Order { ..rice_order(2), outcome: :canceled(Moment.epoch(), keeper_id != "ann") }
  broken_rule(keeper_id, :storekeeper, current => {
    replace_anns(edit current, "ann", if left == 0 { canceled } else { rice_order(left) })
    write(edit current, lines.map(it => Line { ..it, keeper_id }))
  })
}

test "someone else's order is only reduced or canceled if the stock book says so once, and truly" {
  left: Count = each(0, 1)
  noted = cut_line(left)
  expect cut_anns("keeper", left, [noted]) == ""
  wrong_lines: List<List<Line>> = [
    [],
    [noted, noted],
    [cut_line(1 - left)],
    [Line { ..noted, cause: cut_line(1 - left).cause }],
    [Line { ..noted, cut: Cut { before: 3, after: left } }],
    [Line { ..noted, cut: none }],
    [Line { ..noted, order_number: 2 }],
    [Line { ..noted, kind_id: "water" }],
    [Line { ..noted, name: "Water" }],
    [Line { ..noted, unit: :box }],
    [Line { ..noted, change: -1 }, line(1)],
  ]

  for lines in wrong_lines { expect cut_anns("keeper", left, lines).contains("each cut") }
}

test "the stock book has no cut to a storekeeper's own order, and none that didn't happen" {
  left: Count = each(0, 1)
  expect cut_anns("ann", left, []) == ""
  expect cut_anns("ann", left, [cut_line(left)]).contains("each cut")
  expect by_keeper(it => write(edit it, [cut_line(left)])).contains("each cut")

  var before = sample_state()
  replace_anns(edit before, "ann", Order {
    ..rice_order(2),
    outcome: :canceled(Moment.epoch(), false),
  })

  expect broken_from(before, "keeper", :storekeeper, it => write(edit it, [cut_line(left)]))
    .contains("each cut")
}

test "an order keeps its household and its price, and never grows" {
  dearer = Order { ..rice_order(2), product: Product { ..rice, sale_price: 300 } }
  expect by_keeper(it => replace_anns(edit it, "ann", each(dearer, rice_order(3))))
    .contains("keeps its price")
  expect by_keeper(it => replace_anns(edit it, "bo", rice_order(2))).contains("keeps its price")
}

test "a new order takes the next number, and so the last place" {
  expect by_cy(it => place_as(edit it, "cy", 3, rice_order(1))) == ""
  expect by_cy(it => place_as(edit it, "cy", each(-1, 0, 4), rice_order(1))).contains("the back")
}

test "a new order doesn't begin canceled, or take over a canceled one's ticket" {
  canceled = Order { ..rice_order(2), outcome: :canceled(Moment.epoch(), true) }
  expect by_cy(it => it.orders.insert(3, Private("cy", canceled))).contains("the back")
  expect by_keeper(it => {
    it.orders.put(1, Private("ann", canceled))
    it.orders.insert(3, Private("cy", rice_order(2)))
  }).contains("the back")
}

test "a new order has its kind's price and unit, even if a storekeeper places it" {
  product = each(
    Product { ..rice, sale_price: 0 },
    Product { ..rice, sale_price: 151 },
    Product { ..rice, unit: :box },
  )
  order = Order { ..rice_order(1), product }
  expect by_cy(it => place_as(edit it, "cy", 3, order)).contains("listed price")
  expect by_keeper(it => place_as(edit it, "cy", 3, order)).contains("listed price")
}

test "no more is ordered than is nearing its date, counting the other orders" {
  expect by_cy(it => place(edit it, "cy", 9)) == ""
  expect by_cy(it => place(edit it, "cy", each(10, 500))).contains("no more is ordered")
  expect by_cy(it => for _ in 0..2 { place(edit it, "cy", 5) }).contains("no more is ordered")

  // The lot is still fresh on the first of these days, and past its date on the second.
  before = sample_state()
  var after = copy before
  place(edit after, "cy", 1)
  expect not order_rules.new_orders_have_aging_food(before, after, day(each(-61, 31)))
}

test "a closed order isn't opened again" {
  var before = sample_state()
  replace_anns(edit before, "ann", Order {
    ..rice_order(2),
    outcome: :canceled(Moment.epoch(), false),
  })

  expect order_rules.orders_keep_their_terms(sample_state(), before)
  expect not order_rules.orders_keep_their_terms(before, sample_state())
}

test "nobody is dropped from a queue, or given another's place in it" {
  dropped = by_keeper(it => {
    _ = it.kinds.update("rice", kind => kind.shelf.leave_queue(0))
  })

  swapped = by_keeper(it => {
    _ = it.kinds.update("rice", kind => {
      kind.shelf.queue = [Ticket { number: 1, quantity: 1 }, Ticket { number: 2, quantity: 2 }]
    })
  })

  expect dropped.contains("open orders") and swapped.contains("open orders")
}

// ## Handovers

// Each pick is given as its quantity and the days that its lot has left.
fn handed_over(quantity: Int, picks: [(Quantity, Int)]) -> Order {
  Order { ..rice_order(quantity), outcome: :handed_over(Moment.epoch(), shelf_with(0, picks).lots) }
}

// Marks an order as handed over and takes `taken` bags, without any of the counter's checks.
fn force_handover(edit current: State, number: Int, taken: Int) {
  (owner, quantity) = if number == 1 { ("ann", 2) } else { ("bo", 1) }
  current.orders.put(number, Private(owner, handed_over(quantity, [(quantity, 30)])))
  _ = current.kinds.update("rice", kind => kind.shelf.leave_queue(number - 1))
  set_stock(edit current, 12 - taken)
  write(edit current, [sale_line(number, taken)])
}

test "no handover takes unexpired stock below the reserve" {
  expect by_keeper(it => force_handover(edit it, 1, 2)) == ""
  expect by_keeper(it => force_handover(edit it, 1, 3)).contains("below the reserve")

  var after = sample_state()
  force_handover(edit after, 1, 2)
  expect not order_rules.handovers_keep_the_reserve(sample_state(), after, day(31))
}

test "a waiting order isn't handed over, and a released one takes all of its food" {
  expect by_keeper(it => force_handover(edit it, 2, 1)).contains("only a released order")
  expect by_keeper(it => force_handover(edit it, 1, 1)).contains("only a released order")
}

test "food doesn't go as a handover without its order being closed" {
  sale = each(sale_line(1, 2), sale_line(7, 2), Line { ..sale_line(1, 2), order_number: none })
  expect by_keeper(it => {
    set_stock(edit it, 10)
    write(edit it, [sale])
  }).contains("each handover once")
}

test "a handover is in the stock book once, as a handover" {
  expect by_keeper(it => {
    force_handover(edit it, 1, 2)
    it.book.put("2", each(line(-2), Line { ..line(-2), order_number: 1 }))
  }).contains("each handover once")

  expect by_keeper(it => {
    force_handover(edit it, 1, 2)
    write(edit it, [sale_line(1, 2), line(2)])
  }).contains("each handover once")

  var before = sample_state()
  force_handover(edit before, 1, 2)
  expect broken_from(before, "keeper", :storekeeper, it => write(edit it, [
    sale_line(1, 2), line(2),
  ])).contains("each handover once")
}

// Three bags have 5 days left and nine have 30. Ann and then Bo have ordered two each, and there's
// no reserve.
fn two_lots() -> State {
  var sample = State {}
  sample.kinds.insert("rice", Kind { product: rice, shelf: shelf_with(0, [(3, 5), (9, 30)]) })
  sample.book.insert("1", line(12))
  place(edit sample, "ann", 2)
  place(edit sample, "bo", 2)
  sample
}

// Returns the rule that's broken by saving these orders, and leaving these lots.
fn settle(orders: [(Int, Order)], left: [(Quantity, Int)]) -> Text {
  broken_from(two_lots(), "keeper", :storekeeper, current => {
    for (number, order) in orders {
      current.orders.put(number, Private(if number == 1 { "ann" } else { "bo" }, order))
      write(edit current, [sale_line(number, order.quantity)])
    }

    _ = current.kinds.update("rice", kind => {
      kind.shelf.lots = shelf_with(0, left).lots
      kind.shelf.queue.retain(ticket => orders.all(it => it.0 != ticket.number))
    })
  })
}

const wrong_lots = "the lots that are due"

test "a handover takes the earliest food that no older order is due" {
  expect settle([(1, handed_over(2, [(2, 5)]))], [(1, 5), (9, 30)]) == ""
  expect settle([(1, handed_over(2, [(2, 30)]))], [(3, 5), (7, 30)]).contains(wrong_lots)
  expect settle([(2, handed_over(2, [(1, 5), (1, 30)]))], [(2, 5), (8, 30)]) == ""
  expect settle([(2, handed_over(2, [(2, 5)]))], [(1, 5), (9, 30)]).contains(wrong_lots)
}

test "a handover's record names just the lots that were taken" {
  expect settle([(1, handed_over(2, []))], [(1, 5), (9, 30)]).contains(wrong_lots)
  expect settle([(1, handed_over(2, [(2, 30)]))], [(1, 5), (9, 30)]).contains(wrong_lots)
  expect settle([(1, handed_over(2, [(2, 5)]))], [(3, 5), (7, 30)]).contains(wrong_lots)
}

test "a household isn't charged for less than it takes, and two don't get the same bags" {
  expect settle([(1, handed_over(1, [(2, 5)]))], [(1, 5), (9, 30)]).contains(wrong_lots)
  both = [(1, handed_over(2, [(2, 5)])), (2, handed_over(2, [(1, 5), (1, 30)]))]
  expect settle(both, [(1, 5), (9, 30)]).contains(wrong_lots)
}

// ## Sales on the spot

// Adds these orders, already handed over, with their lines, and leaves these lots.
fn force_sales(edit current: State, orders: [Order], left: [(Quantity, Int)]) {
  for order in orders {
    number = current.orders.size() + 1
    current.orders.insert(number, Private("no account", order))
    write(edit current, [sale_line(number, order.quantity)])
  }

  _ = current.kinds.update("rice", kind => { kind.shelf.lots = shelf_with(0, left).lots })
}

fn sell_beside_two_orders(make_edit: fn(edit State)) -> Text {
  broken_from(two_lots(), "keeper", :storekeeper, make_edit)
}

test "a sale on the spot takes the earliest food that no older order is due, and records it" {
  (due, early) = (handed_over(2, [(2, 30)]), handed_over(2, [(2, 5)]))
  expect sell_beside_two_orders(it => force_sales(edit it, [due], [(3, 5), (7, 30)])) == ""
  expect sell_beside_two_orders(it => force_sales(edit it, [early], [(3, 5), (7, 30)]))
    .contains(wrong_lots)
  expect sell_beside_two_orders(it => force_sales(edit it, [each(due, early)], [(1, 5), (9, 30)]))
    .contains(wrong_lots)
}

test "a sale on the spot doesn't pass a waiting order, or take the reserve" {
  expect by_keeper(it => force_sales(edit it, [handed_over(1, [(1, 30)])], [(11, 30)]))
    .contains("only a released order")
  expect by_keeper(it => force_sales(edit it, [handed_over(3, [(3, 30)])], [(9, 30)]))
    .contains("below the reserve")
}

test "a sale on the spot has the listed price and one line, and leaves no ticket" {
  sold = handed_over(2, [(2, 30)])
  free = Order { ..sold, product: Product { ..rice, sale_price: 0 } }
  expect sell_beside_two_orders(it => force_sales(edit it, [free], [(3, 5), (7, 30)]))
    .contains("listed price")
  expect sell_beside_two_orders(it => {
    force_sales(edit it, [sold], [(3, 5), (7, 30)])
    it.book.put("2", line(-2))
  }).contains("each handover once")

  expect sell_beside_two_orders(it => {
    force_sales(edit it, [sold], [(3, 5), (7, 30)])
    _ = it.kinds.update("rice", kind => kind.shelf.join_queue(Ticket { number: 3, quantity: 2 }))
  }).contains(wrong_lots)
}

test "two sales on the spot don't get the same bags" {
  sold = handed_over(2, [(2, 30)])
  expect sell_beside_two_orders(it => {
    force_sales(edit it, [sold, sold], [(3, 5), (7, 30)])
    write(edit it, [line(2)])
  }).contains("the back")
}

// ## Last days and lapses

fn last_day(days_left: Int, standing: Standing = :released) -> LastDay {
  LastDay { date: day(days_left), standing, given_at: Moment.epoch() }
}

// Ann's order has that last day.
fn with_last_day(anns: LastDay) -> State {
  var sample = sample_state()
  sample.last_days.insert(1, anns)
  sample
}

fn by_keeper_given(anns: LastDay, make_edit: fn(edit State)) -> Text {
  broken_from(with_last_day(anns), "keeper", :storekeeper, make_edit)
}

test "a ready order is handed over on its last day, and not after" {
  expect by_keeper_given(last_day(0), it => force_handover(edit it, 1, 2)) == ""
  expect by_keeper_given(last_day(-1), it => force_handover(edit it, 1, 2)).contains("never handed")
}

test "a new last day is 1 to 60 days away, and a missed one isn't dropped or replaced" {
  expect by_keeper(it => it.last_days.put(1, last_day(each(1, 60)))) == ""
  expect by_keeper(it => it.last_days.put(1, last_day(each(-1, 0, 61)))).contains("1 to 60")
  expect by_keeper_given(last_day(0), it => it.last_days.remove(1)) == ""
  expect by_keeper_given(last_day(-1), it => it.last_days.remove(1)).contains("missed")
  expect by_keeper_given(last_day(-1), it => it.last_days.put(1, last_day(5))).contains("missed")
}

const uncollected = Order {
  ..rice_order(2),
  outcome: :lapsed(today.start_of_day(), :not_collected),
}

const lapse_line = Line {
  ..line(0),
  keeper_id: "",
  name: rice.name,
  cause: :order_lapsed,
  order_number: 1,
  lapse: Lapse { quantity: 2, reason: :not_collected },
}

// Returns the rule that's broken if the app itself saves this as Ann's order, with these lines.
fn lapse_anns(before: State, order: Order, lines: [Line]) -> Text {
  broken_from(before, "", :newcomer, current => {
    replace_anns(edit current, "ann", order)
    write(edit current, lines)
  })
}

test "an order lapses whole, for its true reason, and only after its last day has ended" {
  overdue = with_last_day(last_day(-1))
  expect lapse_anns(overdue, uncollected, [lapse_line]) == ""
  for before in [
    sample_state(),
    with_last_day(last_day(0)),
    with_last_day(last_day(-1, standing: :needs_aging_food)),
  ] {
    expect lapse_anns(before, uncollected, [lapse_line]).contains("lapses whole")
  }

  backdated = Order { ..uncollected, outcome: :lapsed(Moment.epoch(), :not_collected) }
  expect lapse_anns(overdue, backdated, [lapse_line]).contains("lapses whole")

  // The rule about cuts would refuse this first.
  var smaller = copy overdue
  replace_anns(edit smaller, "ann", Order { ..uncollected, quantity: 1 })
  expect not order_rules.lapses_are_overdue(overdue, smaller, today.start_of_day())
}

test "an order only lapses if the stock book says so once, and truly" {
  wrong_lines: List<List<Line>> = [
    [],
    [lapse_line, lapse_line],
    [Line { ..lapse_line, lapse: none }],
    [Line { ..lapse_line, lapse: Lapse { quantity: 1, reason: :not_collected } }],
    [Line { ..lapse_line, lapse: Lapse { quantity: 2, reason: :not_enough_on_sale } }],
    [Line { ..lapse_line, kind_id: "water" }],
    [Line { ..lapse_line, name: "Water" }],
    [Line { ..lapse_line, unit: :box }],
    [Line { ..lapse_line, change: -2 }],
    [lapse_line, Line { ..lapse_line, order_number: 2 }],
  ]

  for lines in wrong_lines {
    expect lapse_anns(with_last_day(last_day(-1)), uncollected, lines).contains("each lapse")
  }

  var lapsed = sample_state()
  replace_anns(edit lapsed, "ann", uncollected)
  expect broken_from(lapsed, "", :newcomer, it => write(edit it, [lapse_line]))
    .contains("each lapse")
}

test "by itself the app changes no stock or quantity, and only a lapse's line has no storekeeper" {
  overdue = with_last_day(last_day(-1))
  expect lapse_anns(overdue, rice_order(1), []).contains("its household")
  expect broken_rule("", :newcomer, it => set_stock(edit it, 11)).contains("only a storekeeper")
  unsigned = Line { ..line(0), keeper_id: "" }
  expect lapse_anns(overdue, uncollected, [lapse_line, unsigned]).contains("who wrote")
  expect by_keeper(it => write(edit it, [unsigned])).contains("who wrote")
  expect lapse_anns(overdue, uncollected, [Line { ..lapse_line, keeper_id: "keeper" }])
    .contains("who wrote")
}

fn extension_line(before: Int, after: Int) -> Line {
  Line {
    ..line(0),
    name: rice.name,
    cause: :order_extended,
    order_number: 1,
    extension: Extension { before: day(before), after: day(after) },
  }
}

// Returns the rule that's broken by moving Ann's last day from the fifth, and writing these lines.
fn move_anns(days_left: Int, lines: [Line]) -> Text {
  by_keeper_given(last_day(5), current => {
    current.last_days.put(1, last_day(days_left))
    write(edit current, lines)
  })
}

test "a last day only moves later, and only if the stock book says so once, and truly" {
  noted = extension_line(5, 9)
  expect move_anns(9, [noted]) == ""
  wrong_lines: List<List<Line>> = [
    [],
    [noted, noted],
    [extension_line(4, 9)],
    [extension_line(5, 8)],
    [Line { ..noted, extension: none }],
    [Line { ..noted, kind_id: "water" }],
    [Line { ..noted, change: -1 }, line(1)],
    [noted, Line { ..noted, order_number: 2 }],
  ]

  for lines in wrong_lines { expect move_anns(9, lines).contains("each extension") }
  expect move_anns(5, [noted]).contains("each extension")
  expect move_anns(4, [extension_line(5, 4)]).contains("each extension")
}
