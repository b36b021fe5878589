// Writes and sends the mail for each notice, and the answer to each request. The server doesn't
// know which language a household reads, so each mail is in Japanese and then English.
import error
import smtp
import time { Date }
import zone
import server/jobs { Job, Queue }
import server/mail
import ./access
import ./food { Unit }
import ./mail_settings { Mailer }
import ./notices { News, Notice, Notices }
import ./outlook { Outlook }
import ./requests
import ./requests { Answer, Answers }
import ./state { database }

fn wording(news: News) -> (Text, Text) {
  match news {
    :ready => ("をお渡しできます", "is ready to collect")
    :waiting_again => ("は順番待ちに戻りました", "has gone back to waiting")
    :canceled => ("は備蓄係が取り消しました", "was canceled by the storekeeper")
    :reduced(before, after, unit) => {
      (from, to) = (amount(before, unit), amount(after, unit))
      (
        "は備蓄係が{from.0}から{to.0}に減らしました",
        "was reduced by the storekeeper from {from.1} to {to.1}",
      )
    }
    :new_last_day(date) => {
      day = date_words(date)
      ("の期限は{day.0}になりました", "has a new last day: {day.1}")
    }
    :reminder(date) => {
      day = date_words(date)
      ("の期限（{day.0}）が近づいています", "is near its last day: {day.1}")
    }
    :lapsed(:not_collected) =>
      ("は、お受け取りがなかったため失効しました", "has lapsed, since it wasn't collected")
    :lapsed(:not_enough_on_sale) =>
      ("は、販売分が不足したため失効しました", "has lapsed, since there wasn't enough on sale")
  }
}

// What the household should do about its open order, and by when.
fn what_to_do(order: Outlook, unit: Unit, pickup_notice: Str) -> Text {
  is_released = order.standing is :released
  pickup = if is_released { "{pickup_notice}\n\n" } else { "" }
  day = date_words(order.last_day else return pickup)
  (japanese, english): (Text, Text) = if is_released {
    (
      "{day.0}までにお受け取りください。過ぎると失効します。",
      "Please collect it by {day.1}, or it lapses.",
    )
  } else if order.room >= 1 {
    room = amount(order.room, unit)
    (
      "販売分が不足しています。{day.0}までに数量を{room.0}以下に減らしてください。不足したままだと失効します。",
      "There isn't enough on sale. Please reduce it to {room.1} or fewer by {day.1}. It lapses if there still isn't enough.",
    )
  } else {
    (
      "販売分が不足しています。いまは数量を減らしても解消しません。{day.0}を過ぎても不足したままだと失効します。",
      "There isn't enough on sale. Reducing it won't help at present. It lapses after {day.1} if there still isn't enough.",
    )
  }

  "{japanese}\n{english}\n\n{pickup}"
}

fn date_words(date: Date) -> (Text, Text) {
  ("{date.year}年{date.month}月{date.day}日", zone.format("%B %-d, %Y", date.start_of_day()))
}

// Gives ("3袋", "3 bags"), for example.
fn amount(count: Int, unit: Unit) -> (Text, Text) {
  (japanese, one, several) = unit_words(unit)
  ("{count.with_commas()}{japanese}", count.with_noun(one, several))
}

table unit_words(unit: Unit) -> (Str, Str, Str) {
  :bag    => ("袋", "bag", "bags")
  :bottle => ("本", "bottle", "bottles")
  :can    => ("缶", "can", "cans")
  :pack   => ("パック", "pack", "packs")
  :box    => ("箱", "box", "boxes")
}

// Sends the notices until the server stops. account_mail logs what's wrong with the settings.
pub fn send_notices() {
  (mailer, site_url) = mail_settings.read() catch _ { return }

  // A household counts as told once its notice is queued, so nothing would send one again.
  options = jobs.Options { give_up: :not_ever }
  Notices {}.run_calls(database, :one_peer, job => send(mailer, site_url, job), options: options)
}

fn send(mailer: Mailer, site_url: Href, job: Job<Notice>) {
  (db, notice) = (database.state(), job.value)
  if notices.is_too_old(notice.news, Clock.now() - job.added_at) {
    fail jobs.give_up(error.other("the news is too old to send"))
  }

  // News of what has happened says nothing of how the order now stands.
  found = if notice.news.has_happened() {
    none
  } else {
    notices.outlook_to_mail(db, notice.number, Clock.now())
  }

  if not notices.is_still_true(notice.news, found?.0) {
    if notices.is_latest(db, notice) { fail jobs.again_in(1m) }
    return
  }

  (japanese, english) = wording(notice.news)
  subject: Text = "注文{notice.number}{japanese} / Order {notice.number} {english}"
  advice = found.map(((outlook, unit)) => what_to_do(outlook, unit, db.pickup_notice)) else ""
  owner = db.orders.get(notice.number)?.owner else ""
  send_to(mailer, owner, subject, advice, "{site_url}/orders")
}

// Answers the requests until the server stops.
pub fn send_answers() {
  (mailer, site_url) = mail_settings.read() catch _ { return }
  Answers {}.run(
    database,
    :one_peer,
    job => send_answer(mailer, site_url, job.value),
    requests.end_if_answered,
    options: jobs.Options { give_up: :not_ever },
  )
}

// Returns whether that ends the request.
fn send_answer(mailer: Mailer, site_url: Href, answer: Answer) -> Bool {
  food = requests.food_to_announce(database.state(), answer, Clock.now()) else return false
  subject: Text = "{food}をまた注文できます / {food} can be ordered again"
  advice = "お取り置きはしていません。\nNone is being held for you.\n\n"
  send_to(mailer, answer.user_id, subject, advice, "{site_url}/")
  true
}

fn send_to(mailer: Mailer, user_id: Str, subject: Str, advice: Str, link: Href) {
  // An order that was taken on paper has no account.
  member = database.members().get(user_id) else return
  if not access.may_be_mailed(member) { return }
  address = smtp.Address.parse_international(member.name) else return
  message = smtp.Mail {
    sender: smtp.Mailbox { name: "", address: mailer.sender },
    to: [smtp.Mailbox { name: "", address }],
    subject,
    text: "{subject}\n\n{advice}{link}\n",
  }

  with mail.Transport = mailer.relay { jobs.require_sent(mail.try_send("", message)) }
}
