// What a household is told to do about an order that's short of aging food.
import test_tabs
import server/scenarios { Checkpoint, TestClient, checkpoint, set_peer }
import ./account { household, signed_in }
import ./dates { fresh }
import ./helpers {
  canceling, deliver, last_days_of, mails_to, order_rice, reducing, slip_of, statuses, stock_rice,
  wait_until,
}
import ./main { play }
import ./page_helpers { shown }

with scenarios, test_tabs

fn advice_on_screen(home: TestClient) -> List<Text> { shown(home, "/orders", ".last-day") }

// The English line of each mail that says there isn't enough.
fn advice_by_mail(name: Str, since: Checkpoint) -> List<Text> {
  mails_to(name, since).flat_map(mail => {
    mail.lines()
      .filter_map(line => line.strip_prefix("There isn't enough on sale. ").map(it => Text(it)))
  })
}

const no_help_on_screen =
  "Reducing it won't help at present. It lapses after Mar 17, 2027 if there still isn't enough."

const no_help_by_mail =
  "Reducing it won't help at present. It lapses after March 17, 2027 if there still isn't enough."

test "when nothing is left on sale, nobody is told to reduce, and the orders lapse" {
  set_time_limit(2m)
  play(() => {
    (keeper, ann, bo) = (signed_in("admin"), household("ann"), household("bo"))
    kind_id = stock_rice(keeper, lots: [(6, 1), (10, fresh)])
    _ = (order_rice(ann, kind_id, 1), order_rice(bo, kind_id, 4))
    since = checkpoint()
    wait_until("03-03 00:15")
    for home in [copy ann, copy bo] {
      expect statuses(home) == [:needs_aging_food] and advice_on_screen(home) == [no_help_on_screen]
      expect not shown(home, "/orders", ".order")[0].contains("fewer")
    }

    wait_until("03-17 23:55")
    expect statuses(ann) + statuses(bo) == [:needs_aging_food, :needs_aging_food]
    wait_until("03-18 00:15")
    expect statuses(ann) + statuses(bo) == [:lapsed, :lapsed]

    // The second is the reminder.
    for name in ["ann", "bo"] {
      expect advice_by_mail(name, since) == [no_help_by_mail, no_help_by_mail]
    }
  })
}

test "a short order is told how much would fit, and a new figure alone sends no mail" {
  set_time_limit(2m)
  play(() => {
    (keeper, ann, bo, cy) = (signed_in("admin"), household("ann"), household("bo"), household("cy"))
    kind_id = stock_rice(keeper, lots: [(4, 1), (5, 60), (10, fresh)])
    (anns, bos, _) =
      (order_rice(ann, kind_id, 2), order_rice(bo, kind_id, 6), order_rice(cy, kind_id, 1))
    expect statuses(ann) + statuses(bo) + statuses(cy) == [:released, :released, :released]
    since = checkpoint()
    wait_until("03-03 00:15")
    expect statuses(ann) == [:released]
    expect advice_on_screen(bo)
      == ["Reduce it to 3 bags or fewer by Mar 17, 2027. It lapses if there still isn't enough."]
    expect advice_by_mail("bo", since) == [
      "Please reduce it to 3 bags or fewer by March 17, 2027. It lapses if there still isn't enough.",
    ]
    expect advice_on_screen(cy) == [no_help_on_screen]
      and advice_by_mail("cy", since) == [no_help_by_mail]

    later = checkpoint()
    ann.send(canceling(slip_of(ann, anns)))
    wait_until("03-03 12:00")
    expect advice_on_screen(bo)
      == ["Reduce it to 5 bags or fewer by Mar 17, 2027. It lapses if there still isn't enough."]
    expect mails_to("bo", later).is_empty()

    bo.send(reducing(slip_of(bo, bos), 5))
    expect statuses(bo) == [:released] and last_days_of(bo) == ["03-17"]
    expect statuses(cy) == [:needs_aging_food]
  })
}

test "a mail that was held up has the figure as it is when it's sent, in both languages" {
  set_time_limit(2m)
  play(() => {
    (keeper, ann, bo) = (signed_in("admin"), household("ann"), household("bo"))
    kind_id = stock_rice(keeper, lots: [(4, 1), (5, 60), (10, fresh)])
    (anns, _) = (order_rice(ann, kind_id, 2), order_rice(bo, kind_id, 6))
    _ = order_rice(bo, kind_id, 1)
    wait_until("03-02 23:00")
    set_peer("smtp", :down)
    wait_until("03-03 00:15")
    ann.send(reducing(slip_of(ann, anns), 1))

    since = checkpoint()
    set_peer("smtp", :ok)
    wait_until("03-03 01:00")
    [second, third] = mails_to("bo", since).sorted() else panic("not just two mails")
    expect second.contains("4 bags or fewer")
      and second.contains("3月17日までに数量を4袋以下に減らして")
    expect third.contains("減らしても解消しません。2027年3月17日を過ぎても")
    expect shown(bo, "/orders?lang=ja", ".last-day") == [
      "いまは数量を減らしても解消しません。2027/03/17を過ぎても不足したままだと失効します。",
      "2027/03/17までに数量を4袋以下に減らしてください。不足したままだと失効します。",
    ]
  })
}

test "with no days to collect, only the screen gives advice, and short orders stay open" {
  set_time_limit(2m)
  play(() => {
    (keeper, ann, bo) = (signed_in("admin"), household("ann"), household("bo"))
    kind_id = stock_rice(keeper, lots: [(6, 1), (1, 60), (10, fresh)], collect_days: none)
    _ = (order_rice(ann, kind_id, 4), order_rice(bo, kind_id, 2))
    expect statuses(ann) + statuses(bo) == [:released, :released]
    wait_until("03-02 23:59")
    since = checkpoint()
    wait_until("03-03 23:59")
    expect advice_on_screen(ann) == ["Reduce it to 1 bag or fewer."]
    expect advice_on_screen(bo) == ["Reducing it won't help at present."]
    for (name, number) in [("ann", 1), ("bo", 2)] {
      [mail] = mails_to(name, since) else panic("not just one mail")
      expect mail.lines().filter(line => not line.is_blank()) == [
        "注文{number}は順番待ちに戻りました / Order {number} has gone back to waiting",
        "https://app.example/orders",
      ]
    }

    expect shown(keeper, "/counter?show=waiting", "td button")
      == ["Reduce", "Cancel", "Reduce", "Cancel"]
    wait_until("04-01 12:00")
    expect statuses(signed_in("ann")) + statuses(signed_in("bo"))
      == [:needs_aging_food, :needs_aging_food]
  })
}

type Few = Int where 1 <= it <= 5
type Left = Int where 0 <= it <= 9

// The figure that some words say to reduce to. Without one, they have to say that it won't help.
fn figure_in(words: Str) -> Int? {
  figure = words.cut_text("educe it to ").1?.cut(' ').0.to_int()
  expect words.contains("won't help") == (figure is none)
  if figure is none {
    expect not words.contains("educe it") and not words.contains("fewer")
  }

  figure
}

test "following the advice ends a shortage, and nothing less or else would" (
  quantities: [Few; 3],
  left: Left,
  has_last_days: Bool,
) {
  set_time_limit(5m)
  play(() => {
    (keeper, ann, since) = (signed_in("admin"), household("ann"), checkpoint())
    kind_id = stock_rice(
      keeper,
      lots: [(15, 0), (6, fresh)],
      collect_days: if has_last_days { 14 } else { none },
    )
    if left > 0 { deliver(keeper, kind_id, left, 60) }
    placed = quantities.map(it => order_rice(ann, kind_id, it))
    wait_until("03-02 00:15")
    cards = shown(ann, "/orders", ".order")

    // A reduction doesn't change what an older order was told.
    for earlier in reverse placed {
      card = cards.first_where(it => it.contains("Order {earlier.number} ")) else panic("no card")
      if slip_of(ann, earlier).status is not :needs_aging_food {
        expect not card.contains("educe it")
        continue
      }

      figure = figure_in(card)
      if has_last_days {
        mail = mails_to("ann", since).last_where(it => it.contains("Order {earlier.number} "))
        expect figure_in(mail else panic("no mail")) == figure
      }

      expect figure is none or 1 <= (figure else 0) < earlier.quantity
      for quantity in reverse 1..Int(earlier.quantity) {
        ann.send(reducing(slip_of(ann, earlier), quantity))
        expect (slip_of(ann, earlier).status is not :needs_aging_food)
          == (quantity <= (figure else 0))
      }
    }
  })
}
