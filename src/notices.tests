import calls { Edit }
import test_tabs { css }
import time
import server/scenarios {
  Checkpoint, PeerResponse, TestClient, checkpoint, kill, set_peer, start, wait,
}
import ./account { household, invited, signed_in }
import ./counter
import ./dates
import ./dates { fresh }
import ./helpers {
  canceling, change_settings, closing_of, deliver, extending, handing_over, mails_to, order_rice,
  ordering, ordering_on_paper, outlook_of, reducing, rice, slip_of, stock, stock_rice, wait_until,
  water, write_off,
}
import ./main { play }
import ./orders
import ./people
import ./pickup
import ./roles { Role }
import ./slips { OwnOrder, Slip }

with scenarios

test "a household is mailed once when its order is released, even across a restart" {
  play(() => {
    (keeper, ann, bo) = (signed_in("admin"), household("ann"), household("bo"))
    _ = keeper.send(Server.pickup.set_notice(Edit.of("", "Saturdays at ten")))
    kind_id = stock(keeper, rice, 10, [(10, 30)])
    _ = (order_rice(ann, kind_id, 2), order_rice(bo, kind_id, 2))
    since = checkpoint()
    wait(30m)
    expect mails_to("ann", since).is_empty()

    deliver(keeper, kind_id, 3, fresh)
    kill()
    start([])
    wait(30m)
    [mail] = mails_to("ann", since) else panic("not just one mail")
    expect mail.contains("Order 1 is ready to collect") and mail.contains("Saturdays at ten")
    expect mail.contains("https://app.example/orders") and mails_to("bo", since).is_empty()
  })
}

test "when midnight takes a release back, the mail and the open screen both say so" with test_tabs {
  play(() => {
    ann = household("ann")
    _ = order_rice(ann, stock(signed_in("admin"), rice, 10, [(4, 0), (11, 30)]), 3)
    wait(5h + 55m)
    (since, tab) = (checkpoint(), ann.open_tab("/orders"))
    expect tab.texts(css(".order .badge")) == ["Ready to collect"]
    wait(6m)
    expect tab.texts(css(".order .badge")) == ["Waiting for replacements"]
    expect mails_to("ann", since).map(it => it.contains("gone back to waiting")) == [true]
  })
}

test "a household that's told its new order is ready hears if midnight takes that back" {
  play(() => {
    ann = household("ann")
    kind_id = stock(signed_in("admin"), rice, 10, [(4, 0), (11, 30)])
    wait(5h + 55m)
    since = checkpoint()
    expect order_rice(ann, kind_id, 3).status is :released
    wait(30m)
    expect mails_to("ann", since).last()?.contains("gone back to waiting") == true
  })
}

test "a household hears of the storekeeper's canceling, but not of its own or of a handover" {
  play(() => {
    (keeper, ann) = (signed_in("admin"), household("ann"))
    kind_id = stock(keeper, rice, 0, [(10, 30)])
    placed = List.filled_by(3, _ => order_rice(ann, kind_id, 1))
    wait(30m)
    since = checkpoint()
    ann.send(canceling(placed[0]))
    keeper.send(canceling(placed[1]))
    keeper.send(handing_over(placed[2]))
    _ = keeper.send(ordering_on_paper(kind_id, 1))
    wait(30m)
    expect since.outgoing_calls("MAIL").map(it => it.body.contains("Order 2 was canceled"))
      == [true]
  })
}

test "a household is mailed both quantities when a storekeeper reduces its order" {
  play(() => {
    (keeper, ann, bo) = (signed_in("admin"), household("ann"), household("bo"))
    kind_id = stock(keeper, rice, 10, [(20, 30)])
    (slip, _) = (order_rice(ann, kind_id, 10), order_rice(bo, kind_id, 4))
    wait(30m)
    since = checkpoint()
    keeper.send(reducing(slip, 1))
    wait(11m)
    [mail] = mails_to("ann", since) else panic("not just one mail")
    expect mail.contains("Order 1 was reduced by the storekeeper from 10 bags to 1 bag")
    expect mail.contains("注文1は備蓄係が10袋から1袋に減らしました")
    expect mails_to("bo", since).map(it => it.contains("Order 2 is ready to collect")) == [true]
  })
}

test "each reduction is mailed, in its own unit, even if the order is closed before it can be" {
  play(() => {
    (keeper, ann) = (signed_in("admin"), household("ann"))
    kind_id = stock(keeper, water, 0, [(2000, 30)])
    set_peer("smtp", :down)
    slip = ann.send(ordering(kind_id, 1200, product: water))
    for left in [6, 2] { keeper.send(reducing(slip_of(ann, slip), left)) }

    keeper.send(handing_over(slip_of(ann, slip)))
    wait(30m)

    since = checkpoint()
    set_peer("smtp", :ok)
    wait(30m)
    mails = mails_to("ann", since)
    expect mails.size == 2
    expect mails.any(it => it.contains("from 1,200 bottles to 6 bottles"))
    expect mails.any(it => it.contains("6本から2本に"))
  })
}

test "a mail that was held up isn't sent once it's untrue" {
  play(() => {
    ann = household("ann")
    set_peer("smtp", :down)
    slip = order_rice(ann, stock(signed_in("admin"), rice, 0, [(10, 30)]), 1)
    wait(30m)
    ann.send(canceling(slip))
    since = checkpoint()
    set_peer("smtp", :ok)
    wait(30m)
    expect mails_to("ann", since).is_empty()
  })
}

test "a mail that was held up still goes if it was only untrue for a few minutes" {
  play(() => {
    (keeper, ann) = (signed_in("admin"), household("ann"))
    kind_id = stock(keeper, rice, 9, [(10, 30)])
    set_peer("smtp", :down)
    _ = order_rice(ann, kind_id, 1)
    wait(11m)

    // All of this comes between two rounds.
    write_off(keeper, kind_id, 1)
    wait(8m)
    deliver(keeper, kind_id, 1, fresh)

    since = checkpoint()
    set_peer("smtp", :ok)
    wait(30m)
    expect mails_to("ann", since).map(it => it.contains("ready to collect")) == [true]
  })
}

test "a mail that was held up gives way to the newer news" {
  play(() => {
    (keeper, ann) = (signed_in("admin"), household("ann"))
    kind_id = stock(keeper, rice, 9, [(10, 30)])
    set_peer("smtp", :down)
    _ = order_rice(ann, kind_id, 1)
    wait(11m)
    write_off(keeper, kind_id, 1)

    since = checkpoint()
    set_peer("smtp", :ok)
    wait(30m)
    deliver(keeper, kind_id, 1, fresh)
    wait(30m)
    expect mails_to("ann", since).map(it => it.contains("ready to collect")) == [false, true]
  })
}

test "a mail still goes after the relay has been down for days, or has refused it" {
  play(() => {
    ann = household("ann")
    kind_id = stock(signed_in("admin"), rice, 0, [(10, 30)])
    (fault, length) = each((PeerResponse.status(550), 1h), (PeerResponse.down, 96h))
    set_peer("smtp", fault)
    _ = order_rice(ann, kind_id, 1)
    wait(length)

    since = checkpoint()
    set_peer("smtp", :ok)
    wait(30m)
    expect mails_to("ann", since).map(it => it.contains("ready to collect")) == [true]
  })
}

test "a cancellation's mail is given up after 14 days, and a ready order's isn't" {
  (length, is_in_time) = each((24h * 13, true), (24h * 15, false))
  play(() => {
    (keeper, ann) = (signed_in("admin"), household("ann"))
    kind_id = stock(keeper, rice, 10, [(20, 30)])
    set_peer("smtp", :status(550))
    (first, _) = (order_rice(ann, kind_id, 1), order_rice(ann, kind_id, 1))
    keeper.send(canceling(first))
    wait(length)

    since = checkpoint()
    set_peer("smtp", :ok)
    wait(30m)
    mails = mails_to("ann", since)
    expect mails.count(it => it.contains("Order 2 is ready")) == 1
    expect mails.any(it => it.contains("Order 1 was canceled")) == is_in_time
    expect mails.size == if is_in_time { 2 } else { 1 }
  })
}

test "a household that has left gets no more mail" {
  play(() => {
    (keeper, (ann, ann_id)) = (signed_in("admin"), invited("ann"))
    kind_id = stock(keeper, rice, 10, [(10, 30)])
    _ = order_rice(ann, kind_id, 1)
    _ = keeper.send(Server.people.set_disabled(ann_id, true))
    since = checkpoint()
    deliver(keeper, kind_id, 1, fresh)
    wait(30m)
    released = keeper.send(Server.counter.open_orders()).released[0].slip
    keeper.send(canceling(released))
    wait(30m)
    expect mails_to("ann", since).is_empty()
  })
}

test "someone who is made a newcomer again isn't mailed the pickup notice" {
  play(() => {
    (keeper, (ann, ann_id)) = (signed_in("admin"), invited("ann"))
    kind_id = stock(keeper, rice, 10, [(10, 30)])
    _ = order_rice(ann, kind_id, 1)
    _ = keeper.send(Server.people.set_role(ann_id, :newcomer))
    since = checkpoint()
    _ = keeper.send(Server.pickup.set_notice(Edit.of("", "The key is under the mat")))
    deliver(keeper, kind_id, 1, fresh)
    wait(30m)
    expect mails_to("ann", since).is_empty()
  })
}

test "each kind of news is mailed to just those who could read it on the site" {
  (role, is_disabled) = (each(0..Role.all.size), each(false, true))
  play(() => {
    (keeper, (ann, ann_id)) = (signed_in("admin"), invited("ann"))
    kind_id = stock(keeper, rice, 10, [(10, 30)])
    slip = order_rice(ann, kind_id, 2)
    _ = keeper.send(Server.people.set_role(ann_id, Role.all[role]))
    _ = keeper.send(Server.people.set_disabled(ann_id, is_disabled))

    since = checkpoint()
    keeper.send(reducing(slip, 1))
    deliver(keeper, kind_id, 1, fresh)
    wait(11m)
    write_off(keeper, kind_id, 1, lot: 1)
    wait(11m)
    keeper.send(canceling(Slip { ..slip, quantity: 1, total: 150 }))
    wait(11m)
    can_read = ann.post_call(Server.orders.mine()).status() == 200
    expect mails_to("ann", since).size == if can_read { 4 } else { 0 }
  })
}

// ## Last days

// The English half of each subject.
fn news_for(name: Str, since: Checkpoint) -> List<Text> {
  mails_to(name, since).map(mail => Text(mail.lines()[0].cut_text(" / ").1 else never))
}

const uncollected = "Order 1 has lapsed, since it wasn't collected"

test "a household is mailed its day once, is reminded two days before, and hears of the lapse" {
  play(() => {
    (keeper, ann, bo) = (signed_in("admin"), household("ann"), household("bo"))
    (kind_id, since) = (stock_rice(keeper), checkpoint())
    (slip, _) = (order_rice(ann, kind_id, 10), order_rice(bo, kind_id, 4))
    wait_until("03-05 12:00")
    ann.send(reducing(slip, 8))
    wait_until("03-13 08:59")
    [mail] = mails_to("ann", since) else panic("not just one mail")
    expect mail.contains("Please collect it by March 15, 2027, or it lapses.")
    expect mail.contains("2027年3月15日までにお受け取りください。")

    wait_until("03-13 09:01")
    expect mails_to("ann", since).size == 2 and mails_to("bo", since).is_empty()
    wait_until("03-16 00:15")
    expect news_for("ann", since) == [
      "Order 1 is ready to collect",
      "Order 1 is near its last day: March 15, 2027",
      uncollected,
    ]
    expect mails_to("bo", since).map(it => it.contains("collect it by March 30, 2027")) == [true]
  })
}

test "of the orders that reach their last day, only a household's uncollected one is mailed" {
  play(() => {
    (keeper, ann, bo) = (signed_in("admin"), household("ann"), household("bo"))
    kind_id = stock_rice(keeper)
    (_, anns) = (order_rice(bo, kind_id, 3), order_rice(ann, kind_id, 3))
    _ = keeper.send(ordering_on_paper(kind_id, 2))
    wait_until("03-15 23:59")
    since = checkpoint()
    keeper.send(handing_over(anns))
    wait(30m)
    expect news_for("bo", since) == [uncollected] and since.outgoing_calls("MAIL").size == 1
  })
}

test "an extension is mailed, and brings a reminder of its own if it's in time for one" {
  (when, new_day, is_reminded) =
    each(("03-14 12:00", 22, true), ("03-14 08:55", 16, true), ("03-14 09:05", 16, false))
  play(() => {
    keeper = signed_in("admin")
    slip = order_rice(household("ann"), stock_rice(keeper), 5)
    wait_until(when)
    since = checkpoint()
    keeper.send(extending(slip, new_day - 1))
    wait_until("03-23 00:15")
    date: Text = "March {new_day}, 2027"
    var expected: List<Text> = ["Order 1 has a new last day: {date}", uncollected]
    if is_reminded { expected.push("Order 1 is near its last day: {date}") }
    expect news_for("ann", since).sorted() == expected.sorted()
  })
}

test "an order that goes back to waiting is mailed no day and no reminder until it's ready" {
  play(() => {
    keeper = signed_in("admin")
    kind_id = stock_rice(keeper)
    _ = order_rice(household("ann"), kind_id, 10)
    wait_until("03-10 12:00")
    since = checkpoint()
    change_settings(keeper, kind_id, it => { it.minimum = 12 })
    wait_until("03-20 12:00")
    deliver(keeper, kind_id, 2, fresh)
    wait(11m)
    [waiting, ready] = mails_to("ann", since) else panic("not just two mails")
    expect waiting.contains("gone back to waiting") and not waiting.contains("2027")
    expect ready.contains("collect it by April 3, 2027")
  })
}

test "a short order is mailed its day, with the news that it's waiting if it was ready" {
  play(() => {
    (keeper, ann, bo) = (signed_in("admin"), household("ann"), household("bo"))
    kind_id = stock_rice(keeper, lots: [(10, 4), (6, 60), (6, fresh)])
    _ = (order_rice(ann, kind_id, 12), order_rice(bo, kind_id, 2))
    wait(30m)
    since = checkpoint()
    wait_until("03-21 00:15")
    expect news_for("ann", since) == [
      "Order 1 has gone back to waiting",
      "Order 1 is near its last day: March 20, 2027",
      "Order 1 has lapsed, since there wasn't enough on sale",
    ]

    expect news_for("bo", since) == [
      "Order 2 has a new last day: March 20, 2027",
      "Order 2 is near its last day: March 20, 2027",
      "Order 2 is ready to collect",
    ]

    for mail in mails_to("ann", since)[..2] {
      expect mail.contains("Please reduce it to 6 bags or fewer by March 20, 2027.")
    }

    for mail in mails_to("bo", since)[..2] {
      expect mail.contains("won't help at present. It lapses after March 20, 2027")
    }
  })
}

test "filling the setting in mails the day, and changing or blanking it mails nothing" {
  play(() => {
    keeper = signed_in("admin")
    kind_id = stock_rice(keeper, collect_days: none)
    _ = order_rice(household("ann"), kind_id, 5)
    wait_until("03-20 12:00")
    since = checkpoint()
    for days in [some(7), some(3), none] {
      change_settings(keeper, kind_id, it => { it.collect_days = days })
      wait(1h)
    }

    wait_until("04-10 12:00")
    expect news_for("ann", since) == ["Order 1 has a new last day: March 27, 2027"]
  })
}

test "after a stop, a lapse is mailed once, with no reminder and no held-up mail that it's ready" {
  play(() => {
    (keeper, ann, bo) = (signed_in("admin"), household("ann"), household("bo"))
    kind_id = stock_rice(keeper)
    set_peer("smtp", each(PeerResponse.ok, PeerResponse.down))
    _ = (order_rice(ann, kind_id, 10), order_rice(bo, kind_id, 4))
    wait_until("03-02 12:00")
    since = checkpoint()
    for restart in ["04-10 12:01", "04-10 13:01"] {
      kill()
      set_peer("smtp", :ok, optional: true)
      wait_until(restart)
      start([])
      wait(30m)
      expect news_for("ann", since) == [uncollected]
      expect mails_to("bo", since).map(it => it.contains("collect it by April 24, 2027")) == [true]
    }
  })
}

test "a day or a reminder that was held up doesn't go once the day has moved" {
  play(() => {
    keeper = signed_in("admin")
    slip = order_rice(household("ann"), stock_rice(keeper, collect_days: 2), 5)
    wait(30m)
    set_peer("smtp", :down)
    keeper.send(extending(slip, 3))
    wait_until("03-02 12:00")
    keeper.send(extending(slip, 9))

    since = checkpoint()
    set_peer("smtp", :ok)
    wait(30m)
    expect news_for("ann", since) == ["Order 1 has a new last day: March 10, 2027"]
  })
}

test "a lapse's mail is given up after 14 days" {
  (until, is_in_time) = each(("03-16 12:00", true), ("03-17 12:00", false))
  play(() => {
    ann = household("ann")
    set_peer("smtp", :status(550))
    _ = order_rice(ann, stock_rice(signed_in("admin"), collect_days: 1), 5)
    wait_until(until)
    since = checkpoint()
    set_peer("smtp", :ok)
    wait(30m)
    expect news_for("ann", since) == if is_in_time { [uncollected] } else { [] }
  })
}

test "someone who is disabled or a newcomer again is mailed no day, reminder or lapse" {
  play(() => {
    (keeper, (ann, ann_id)) = (signed_in("admin"), invited("ann"))
    slip = order_rice(ann, stock_rice(keeper, collect_days: 1), 5)
    wait(30m)
    _ = keeper.send(
      each(Server.people.set_disabled(ann_id, true), Server.people.set_role(ann_id, :newcomer))
    )
    since = checkpoint()
    keeper.send(extending(slip, 4))
    wait_until("03-06 00:15")
    expect keeper.send(Server.counter.open_orders()).released.is_empty()
    expect mails_to("ann", since).is_empty()
  })
}

// ## Generated orders and outages

type Minutes = Int where 1 <= it <= 12
type Days = Int where 1 <= it <= 3  // Eight of these fit in a session.
type Relay = up | down | refusing

table response_of(relay: Relay) -> PeerResponse {
  :up       => :ok
  :down     => :down
  :refusing => :status(550)
}

type Step =
  | order
  | cancel_oldest
  | lose_one
  | deliver_one
  | pause(Minutes)
  | leave_for(Days)
  | relay(Relay)

fn oldest_open(home: TestClient) -> OwnOrder? {
  home.send(Server.orders.mine()).last_where(it => it.stage is :open(_))
}

// Returns the reply, if the step places an order.
fn take_step(keeper: TestClient, ann: TestClient, kind_id: Str, step: Step) -> Slip? {
  match step {
    :order => return order_rice(ann, kind_id, 1)
    :cancel_oldest => if oldest_open(ann) is some(order) { ann.send(canceling(order.slip)) }
    :lose_one => write_off(keeper, kind_id, 1)
    :deliver_one => deliver(keeper, kind_id, 1, fresh)
    :pause(minutes) => wait(1m * minutes)
    :leave_for(days) => wait(24h * days, jumps: 10)
    :relay(relay) => set_peer("smtp", response_of(relay), optional: true)
  }

  none
}

// Whether the last that Ann heard of an order was that it's ready. `placed` is the reply she got.
fn was_told_ready(placed: Slip, since: Checkpoint) -> Bool {
  latest = mails_to("ann", since).last_where(it => it.contains("Order {placed.number} "))
  latest?.contains("ready to collect") else (placed.status is :released)
}

test "in the end, the last that a household heard of each open order is true" (steps: [Step; 8]) {
  set_time_limit(2m)
  play(() => {
    (keeper, ann) = (signed_in("admin"), household("ann"))
    (kind_id, since) = (stock(keeper, rice, 19, [(20, 30)]), checkpoint())
    var placed = List.filled(1, order_rice(ann, kind_id, 1))
    for step in steps {
      if take_step(keeper, ann, kind_id, step) is some(slip) { placed.push(slip) }
    }

    set_peer("smtp", :ok, optional: true)
    wait(30m)
    for slip in placed {
      status = slip_of(ann, slip).status
      if status is not :canceled { expect was_told_ready(slip, since) == (status is :released) }
    }
  })
}

type DayStep = other(Step) | extend_oldest | set_collect_days(Days?)

test "in the end, a household's last mail about each order has its last day, or its lapse" (
  steps: [DayStep; 8],
) {
  set_time_limit(2m)
  play(() => {
    (keeper, ann) = (signed_in("admin"), household("ann"))
    (kind_id, since) = (stock(keeper, rice, 18, [(20, 30)], collect_days: 3), checkpoint())
    _ = order_rice(ann, kind_id, 1)
    for step in steps {
      match step {
        :other(usual) => _ = take_step(keeper, ann, kind_id, usual)
        :extend_oldest => if oldest_open(ann) is some(order)
            and outlook_of(order)?.last_day is some(date) {
          keeper.send(extending(order.slip, time.days_between(dates.today, date) + 1))
        }
        :set_collect_days(days) =>
          change_settings(keeper, kind_id, it => { it.collect_days = days })
      }
    }

    set_peer("smtp", :ok, optional: true)
    wait(30m)
    for order in ann.send(Server.orders.mine()) {
      latest =
        mails_to("ann", since).last_where(it => it.contains("Order {order.slip.number} ")) else ""
      if outlook_of(order)?.last_day is some(date) {
        expect latest.contains("{date.month}月{date.day}日まで")
      }

      is_recent = (closing_of(order)?.at.ms() else 0) > checkpoint().at - (24h * 13).ms()
      if order.slip.status is :lapsed and is_recent { expect latest.contains("has lapsed") }
    }
  })
}

type LongDays = Int where 0 <= it <= 15

// The storekeeper cancels or reduces an order as each spell begins.
data Spell { relay: Relay, begins_with_restart: Bool, is_canceled: Bool, days: LongDays }

test "a cut is mailed once if the relay lets it within 14 days, and isn't tried later" (
  spells: [Spell; 4],
) {
  set_time_limit(2m)
  play(() => {
    ann = household("ann")
    kind_id = stock(signed_in("admin"), rice, 10, [(10, 90)])
    placed = List.filled_by(spells.size, _ => order_rice(ann, kind_id, 2))
    var today = 0, unsent = List<(Int, Text)>()  // the day of each, and what its mail says
    for i, spell in spells {
      if spell.begins_with_restart {
        kill()
        start([])
      }

      since = checkpoint()
      set_peer("smtp", response_of(spell.relay), optional: true)
      if spell.is_canceled {
        signed_in("admin").send(canceling(placed[i]))
        unsent.push((today, "Order {placed[i].number} was canceled"))
      } else {
        signed_in("admin").send(reducing(placed[i], 1))
        unsent.push((today, "Order {placed[i].number} was reduced"))
      }

      unsent.retain(((day, _)) => today - day < 14)
      wait(30m, jumps: 10)

      // These include the mails that were refused.
      tries = mails_to("ann", since)
      expect tries.all(mail => unsent.any(((_, news)) => mail.contains(news)))
      if spell.relay is :up {
        for (_, news) in unsent { expect tries.count(mail => mail.contains(news)) == 1 }
        unsent.clear()
      }

      wait(24h * spell.days, jumps: 10)
      today += spell.days
    }
  })
}
