// Mail that tells an owner's representatives when something has happened to their list. It never
// has a figure, a verdict or an objection's text, since mail gets forwarded.
import error
import json { Json }
import smtp
import time
import server/backend { Tx }
import server/jobs
import server/mail
import ../share/spelling
import ./mail_settings { Mailer }
import ./state { database, State }

// The address is looked up when it's sent.
data Notice { user_id: Text, list_id: Text, subject: Text, news: Text }
Notice is Json { is_saved = true }

data Notices {}

Notices is jobs.Queue {
  name = "notices"
  Value = Notice
}

// Tells those who act for any owner on this list.
pub fn to_everyone(db: State, edit tx: Tx, list_id: Str, headline: Str, news: Str) {
  owner_ids = db.vessels.all().under(list_id).map(row => row.value().owner_id)
  to_owners(db, edit tx, list_id, owner_ids, headline, news)
}

// Someone who acts for several of these owners gets one mail.
pub fn to_owners(
  db: State,
  edit tx: Tx,
  list_id: Str,
  owner_ids: [Text],
  headline: Str,
  news: Str,
) {
  list = db.lists.get(list_id) else panic("a notice is about a published list")
  subject = "{spelling.tidy(list.terms.title())}: {headline}"
  var told = Set<Text>()
  for owner_id in owner_ids {
    for (user_id, _) in db.representatives.all_with_key(it => it.owner, owner_id).keys() {
      if told.add(user_id) {
        Notices {}.add(edit tx, list_id, Notice { user_id, list_id, subject, news })
      }
    }
  }
}

// Iceland keeps to UTC all year.
pub fn in_icelandic_time(at: Moment) -> Text {
  minutes = (at.ms() / 60_000).floor_mod(24 * 60)
  "{time.date(at)} at {(minutes / 60).zero_pad(2)}:{(minutes % 60).zero_pad(2)}, Icelandic time"
}

// Sends the notices until the server stops. account_mail logs what's wrong with the settings.
pub fn send_all() {
  (mailer, site_url) = (mail_settings.mailer(), mail_settings.site_url()) catch _ { return }
  with mail.Transport = mailer.relay {
    Notices {}.run_calls(database, :one_peer, job => send(mailer, site_url, job))
  }
}

fn send(mailer: Mailer, site_url: Href, job: jobs.Job<Notice>) {
  member = database.members().get(job.value.user_id) else return
  if member.disabled { return }
  address =
    smtp.Address.parse_international(member.name) else fail jobs.give_up(error.other("bad address"))
  link: Href = "{site_url}/lists/{job.value.list_id}"
  message = smtp.Mail {
    sender: smtp.Mailbox { name: "Quota Office", address: mailer.sender },
    to: [smtp.Mailbox { name: "", address }],
    subject: job.value.subject,
    text: "{job.value.news}\n\n{link}\n",
  }

  jobs.require_sent(mail.try_send(job.idempotency_key, message))
}
