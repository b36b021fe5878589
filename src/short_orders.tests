// What a household is told to do about an order that's short of aging food.
import calls { Seen }
import test_tabs
import server/scenarios { Checkpoint, TestClient, checkpoint }
import ./account { signed_in }
import ./helpers {
  household, last_days_of, mails_to, order_rice, shown, slip_of, statuses, stock_rice, wait_until,
}
import ./main { play }
import ./orders

with scenarios, test_tabs

const fresh = 1100  // days, which is in 2030

fn advice_on_screen(home: TestClient) -> List<Text> { shown(home, "/orders", ".last-day") }

// The English line of each mail that says there isn't enough.
fn advice_by_mail(name: Str, since: Checkpoint) -> List<Text> {
  mails_to(name, since).flat_map(mail => {
    mail.lines()
      .filter_map(line => line.strip_prefix("There isn't enough on sale. ").map(it => Text(it)))
  })
}

const no_help_on_screen =
  "Reducing it won't help at present. It lapses after Mar 17, 2027 if there still isn't enough."

const no_help_by_mail =
  "Reducing it won't help at present. It lapses after March 17, 2027 if there still isn't enough."

test "when nothing is left on sale, nobody is told to reduce, and the orders lapse" {
  set_time_limit(2m)
  play(() => {
    (keeper, ann, bo) = (signed_in("admin"), household("ann"), household("bo"))
    kind_id = stock_rice(keeper, lots: [(6, 1), (10, fresh)])
    _ = (order_rice(ann, kind_id, 1), order_rice(bo, kind_id, 4))
    since = checkpoint()
    wait_until("03-03 00:15")
    for home in [copy ann, copy bo] {
      expect statuses(home) == [:needs_aging_food] and advice_on_screen(home) == [no_help_on_screen]
      expect not shown(home, "/orders", ".order")[0].contains("fewer")
    }

    wait_until("03-17 23:55")
    expect statuses(ann) + statuses(bo) == [:needs_aging_food, :needs_aging_food]
    wait_until("03-18 00:15")
    expect statuses(ann) + statuses(bo) == [:lapsed, :lapsed]

    // The second is the reminder.
    for name in ["ann", "bo"] {
      expect advice_by_mail(name, since) == [no_help_by_mail, no_help_by_mail]
    }
  })
}

test "a short order is told how much would fit, and a new figure alone sends no mail" {
  set_time_limit(2m)
  play(() => {
    (keeper, ann, bo, cy) = (signed_in("admin"), household("ann"), household("bo"), household("cy"))
    kind_id = stock_rice(keeper, lots: [(4, 1), (5, 60), (10, fresh)])
    (anns, bos, _) =
      (order_rice(ann, kind_id, 2), order_rice(bo, kind_id, 6), order_rice(cy, kind_id, 1))
    expect statuses(ann) + statuses(bo) + statuses(cy) == [:released, :released, :released]
    since = checkpoint()
    wait_until("03-03 00:15")
    expect statuses(ann) == [:released]
    expect advice_on_screen(bo)
      == ["Reduce it to 3 bags or fewer by Mar 17, 2027. It lapses if there still isn't enough."]
    expect advice_by_mail("bo", since) == [
      "Please reduce it to 3 bags or fewer by March 17, 2027. It lapses if there still isn't enough.",
    ]
    expect advice_on_screen(cy) == [no_help_on_screen]
      and advice_by_mail("cy", since) == [no_help_by_mail]

    later = checkpoint()
    ann.send(Server.orders.cancel(Seen.of(slip_of(ann, anns))))
    wait_until("03-03 12:00")
    expect advice_on_screen(bo)
      == ["Reduce it to 5 bags or fewer by Mar 17, 2027. It lapses if there still isn't enough."]
    expect mails_to("bo", later).is_empty()

    bo.send(Server.orders.reduce(Seen.of(slip_of(bo, bos)), 5))
    expect statuses(bo) == [:released] and last_days_of(bo) == ["03-17"]
    expect statuses(cy) == [:needs_aging_food]
  })
}
