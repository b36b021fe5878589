// What the server saves, and the rules that it follows. Rows are held in memory, and each change is
// synced to a log on disk before the reply is sent.
import time { Date }
import server/members
import server/private_rows { Private }
import server/saved_state
import server/store
import ./access_rules
import ./book { Line }
import ./food { CollectDays, Note, Product }
import ./japan
import ./last_days
import ./last_days { LastDay }
import ./notices { AnnouncedDay }
import ./order { Order }
import ./order_rules
import ./roles { Role }
import ./shelf { Shelf }
import ./stock_rules

// A form shows the message that follows each `where`.
pub type UserName = Text
  where not it.is_blank() and it.char_count() <= 100, "Enter a name of up to 100 characters."

// Without `collect_days`, its orders have no last days.
pub data Kind { product: Product, shelf: Shelf, collect_days: CollectDays? = none }

pub data OrderIndexes { owner: store.Index<Text> }

pub OrderIndexes is store.Indexes<Int, Private<Order>> {
  fn add_keys(edit self, _number: Int, order: Private<Order>) { @owner.add(order.owner) }
}

pub data LineIndexes { handed_over_on: store.Index<Date>, reduced_order: store.Index<Int> }

pub LineIndexes is store.Indexes<Text, Line> {
  fn add_keys(edit self, _id: Text, line: Line) {
    if line.cause is :handed_over { @handed_over_on.add(japan.today(line.at)) }
    if line.cause is :order_reduced and line.order_number is some(number) {
      @reduced_order.add(number)
    }
  }
}

pub type State {
  // By user id. Only storekeepers are shown email addresses as well.
  pub names: store.Table<Text, UserName> = store.Table(),
  pub kinds: store.Table<Text, Kind> = store.Table(),  // by id

  // In the order that they were written.
  pub book: store.Table<Text, Line, store.InMemory, LineIndexes> = store.Table(),

  // By number, counting from 1.
  pub orders: store.Table<Int, Private<Order>, store.InMemory, OrderIndexes> = store.Table(),

  // By the order's number.
  pub last_days: store.Table<Int, LastDay> = store.Table(),

  // Whether a household was last told that its open order is ready, by the order's number.
  pub announced: store.Table<Int, Bool> = store.Table(),

  // The last day that it was last told of, in the same way.
  pub announced_days: store.Table<Int, AnnouncedDay> = store.Table(),

  // When each household asked to be told that there's more, by its user id and the kind's id.
  pub requests: store.Table<(Text, Text), Moment> = store.Table(),
  pub pickup_notice: Note = "",
}

pub State is store.Tables

pub fn State.kind_of(self, open_order: Order) -> Kind {
  @kinds.get(open_order.kind_id) else panic("a kind that has open orders isn't removed")
}

pub const database = saved_state.Database<State>.new()

// Users sign in with an email address that they've shown is theirs. Their session is in a cookie.
pub const store_options: saved_state.Options = saved_state.Options {
  members: members.Options {
    token_transport: :cookie,
    names: :confirmed_emails,
    // So that an admin who leaves can be removed by another.
    top_role: Role.admin.rank(),
  },
}

pub State is saved_state.Stored {
  keeps_members = true
  keeps_jobs = true
  staff_role = Role.storekeeper.rank()  // The lowest rank for an export that takes `Staff`.

  fn add_to_change(before: State, edit after: State, edit tx: saved_state.Tx) {
    last_days.follow_changes(before, edit after, tx.now)
  }

  // This runs after every change, whichever mutation, job or sign-up made it. If a rule is broken,
  // nothing is saved. state.tests breaks each one on purpose.
  //
  // Each rule is named and required here, and not in a helper, since this is where `stet review`
  // looks for one that has been edited or lost.
  fn rules(before: State, after: State, edit tx: saved_state.Tx) {
    // A new table won't compile until it's listed here.
    State {
      names: _,
      kinds: _,
      book: _,
      orders: _,
      last_days: _,
      announced: _,
      announced_days: _,
      requests: _,
      pickup_notice: _,
    } = after

    today = japan.today(tx.now)

    // ## The brief's own rules

    kept_reserve = tx.keeps_rule(
      "no handover takes unexpired stock below the reserve",
      order_rules.handovers_keep_the_reserve(before, after, today),
    )
    proved require kept_reserve

    kept_releases = tx.keeps_rule(
      "only a released order is handed over, and it takes just its aging food",
      order_rules.handovers_were_released(before, after, today),
    )
    proved require kept_releases

    kept_picks = tx.keeps_rule(
      "a handover takes the lots that are due to its order, and records them",
      order_rules.handovers_take_their_own_lots(before, after, today),
    )
    proved require kept_picks

    kept_turns = tx.keeps_rule(
      "a new order joins the back of its queue",
      order_rules.new_orders_wait_their_turn(before, after),
    )
    proved require kept_turns

    kept_supply = tx.keeps_rule(
      "no more is ordered than is nearing its date",
      order_rules.new_orders_have_aging_food(before, after, today),
    )
    proved require kept_supply

    // ## Who may act

    kept_names = tx.keeps_rule(
      "only a storekeeper can set someone else's name",
      access_rules.may_set_the_names(before, after, tx),
    )
    proved require kept_names

    kept_notice = tx.keeps_rule(
      "only a storekeeper can change the pickup notice",
      access_rules.may_change_the_notice(before, after, tx),
    )
    proved require kept_notice

    kept_keepers = tx.keeps_rule(
      "only a storekeeper can change the stock, a price or a reserve",
      access_rules.may_change_the_kinds(before, after, tx),
    )
    proved require kept_keepers

    kept_owners = tx.keeps_rule(
      "only its household or a storekeeper can place or change an order, unless it lapses",
      access_rules.may_change_the_orders(before, after, tx),
    )
    proved require kept_owners

    kept_requests = tx.keeps_rule(
      "only its household makes a request, and only they or the app end it",
      access_rules.may_change_the_requests(before, after, tx),
    )
    proved require kept_requests

    kept_signatures = tx.keeps_rule(
      "a line of the stock book names the storekeeper who wrote it, unless it's a lapse",
      access_rules.lines_are_signed(before, after, tx),
    )
    proved require kept_signatures

    // ## An order's terms

    kept_terms = tx.keeps_rule(
      "an order keeps its price, never grows, and is closed only once",
      order_rules.orders_keep_their_terms(before, after),
    )
    proved require kept_terms

    kept_prices = tx.keeps_rule(
      "a new order has the listed price",
      order_rules.new_orders_have_the_listed_price(before, after),
    )
    proved require kept_prices

    kept_kinds = tx.keeps_rule(
      "a kind isn't removed while it's in use, and its open orders keep their unit",
      stock_rules.kinds_in_use_stay(before, after),
    )
    proved require kept_kinds

    // ## Last days

    kept_in_time = tx.keeps_rule(
      "a ready order is never handed over after its last day",
      order_rules.handovers_are_in_time(before, after, today),
    )
    proved require kept_in_time

    kept_days = tx.keeps_rule(
      "a new last day is 1 to 60 days away, and one that's been missed stays",
      order_rules.last_days_are_fair(before, after, today),
    )
    proved require kept_days

    kept_lapses = tx.keeps_rule(
      "an order lapses whole, and only after its last day has ended",
      order_rules.lapses_are_overdue(before, after, tx.now),
    )
    proved require kept_lapses

    // ## The stock book

    kept_book =
      tx.keeps_rule("the stock book is never rewritten", stock_rules.lines_stay(before, after))
    proved require kept_book

    kept_times = tx.keeps_rule(
      "a line of the stock book has the time that it was written",
      stock_rules.lines_have_the_time(before, after, tx.now),
    )
    proved require kept_times

    // A proof doesn't know that a new id sorts last.
    tx.guard_rule(
      "a line goes at the end of the stock book",
      stock_rules.lines_go_last(before, after),
    )

    kept_reserve_lines = tx.keeps_rule(
      "a new reserve is written in the stock book",
      stock_rules.reserves_are_booked(before, after),
    )
    proved require kept_reserve_lines

    kept_lot_lines = tx.keeps_rule(
      "a change to a lot is written in the stock book, under its date",
      stock_rules.lots_are_booked(before, after),
    )
    proved require kept_lot_lines

    kept_unit_lines = tx.keeps_rule(
      "a new unit is written in the stock book",
      stock_rules.units_are_booked(before, after),
    )
    proved require kept_unit_lines

    kept_settings_lines = tx.keeps_rule(
      "the stock book has each change of settings once, and no other",
      stock_rules.settings_match_the_book(before, after),
    )
    proved require kept_settings_lines

    kept_sales = tx.keeps_rule(
      "the stock book has each handover once, and no other",
      order_rules.handovers_match_the_book(before, after),
    )
    proved require kept_sales

    kept_cuts = tx.keeps_rule(
      "the stock book has each cut to someone else's order once, and no other",
      order_rules.cuts_match_the_book(before, after, tx.user_id),
    )
    proved require kept_cuts

    kept_lapse_lines = tx.keeps_rule(
      "the stock book has each lapse once, and no other",
      order_rules.lapses_match_the_book(before, after),
    )
    proved require kept_lapse_lines

    kept_extensions = tx.keeps_rule(
      "the stock book has each extension once, and no other",
      order_rules.extensions_match_the_book(before, after, today),
    )
    proved require kept_extensions
  }

  // These also run on all the saved rows, when a new release starts.
  fn invariants(before: State, after: State, edit checks: saved_state.Checks) {
    checks.guard_rule(
      "the stock book adds up to the stock",
      stock_rules.book_adds_up(before, after),
    )
    checks.guard_rule(
      "the queues have just the open orders",
      order_rules.queues_match_orders(before, after),
    )
  }
}
