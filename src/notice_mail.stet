// Writes and sends the mail for each notice. The server doesn't know which language a household
// reads, so each mail is in Japanese and then English.
import error
import smtp
import server/jobs { Job, Queue }
import server/mail
import ./access
import ./food { Unit }
import ./mail_settings { Mailer }
import ./notices { News, Notice, Notices }
import ./state { database }

fn wording(news: News) -> (Text, Text) {
  match news {
    :ready => ("をお渡しできます", "is ready to collect")
    :waiting_again => ("は順番待ちに戻りました", "has gone back to waiting")
    :canceled => ("は備蓄係が取り消しました", "was canceled by the storekeeper")
    :reduced(before, after, unit) => {
      (from, to) = (amount(before, unit), amount(after, unit))
      (
        "は備蓄係が{from.0}から{to.0}に減らしました",
        "was reduced by the storekeeper from {from.1} to {to.1}",
      )
    }
  }
}

// Gives ("3袋", "3 bags"), for example.
fn amount(count: Int, unit: Unit) -> (Text, Text) {
  (japanese, one, several) = unit_words(unit)
  ("{count.with_commas()}{japanese}", count.with_noun(one, several))
}

table unit_words(unit: Unit) -> (Str, Str, Str) {
  :bag    => ("袋", "bag", "bags")
  :bottle => ("本", "bottle", "bottles")
  :can    => ("缶", "can", "cans")
  :pack   => ("パック", "pack", "packs")
  :box    => ("箱", "box", "boxes")
}

// Sends the notices until the server stops. account_mail logs what's wrong with the settings.
pub fn send_notices() {
  (mailer, site_url) = mail_settings.read() catch _ { return }

  // A household counts as told once its notice is queued, so nothing would send one again.
  options = jobs.Options { give_up: :not_ever }
  Notices {}.run_calls(database, :one_peer, job => send(mailer, site_url, job), options: options)
}

fn send(mailer: Mailer, site_url: Href, job: Job<Notice>) {
  (db, notice) = (database.state(), job.value)
  if notices.is_too_old(notice.news, Clock.now() - job.added_at) {
    fail jobs.give_up(error.other("the news is too old to send"))
  }

  if not notices.is_still_true(db, notice, Clock.now()) {
    if notices.is_latest(db, notice) { fail jobs.again_in(1m) }
    return
  }

  // An order that was taken on paper has no account.
  member = database.members().get(db.orders.get(notice.number)?.owner else "") else return
  if not access.may_be_mailed(member) { return }
  address = smtp.Address.parse_international(member.name) else return

  (japanese, english) = wording(notice.news)
  subject: Text = "注文{notice.number}{japanese} / Order {notice.number} {english}"
  link: Href = "{site_url}/orders"
  pickup = if notice.news is :ready { "{db.pickup_notice}\n\n" } else { "" }
  message = smtp.Mail {
    sender: smtp.Mailbox { name: "", address: mailer.sender },
    to: [smtp.Mailbox { name: "", address }],
    subject,
    text: "{subject}\n\n{pickup}{link}\n",
  }

  with mail.Transport = mailer.relay { jobs.require_sent(mail.try_send("", message)) }
}
