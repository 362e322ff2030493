// Mail that tells the desk of a request or an offer to help, and a solver of an answer. It has a
// link, and none of what was said, so that an inbox can't spoil a puzzle.
import error
import json { Json }
import smtp
import server/backend { Tx, User }
import server/jobs
import server/mail
import ./mail_settings { Mailer }
import ./state { State, database }

export query is_on(user: User, db: State) -> Bool { not db.muted.has(user.id) }

export mutation turn(user: User, edit db: State, on: Bool) {
  if on { db.muted.remove(user.id) } else { db.muted.put(user.id, true) }
}

pub type Event = asked | answered | offered

data Notice { recipient_id: Text, puzzle_id: Text, event: Event }

Notice is Json { is_saved = true }

data Notices {}

Notices is jobs.Queue {
  name = "notices"
  Value = Notice
}

// The mail is queued in the same change as the event, so a crash can't lose it.
pub fn notify(edit tx: Tx, recipient_id: Str, puzzle_id: Str, event: Event) {
  Notices {}.add(edit tx, recipient_id, Notice { recipient_id, puzzle_id, event })
}

// Sends the queue until the server stops. account_mail logs what's wrong with the settings.
pub fn send_all() {
  (mailer, site_url) = (mail_settings.mailer(), mail_settings.site_url()) catch _ { return }
  Notices {}.run_calls(database, :one_peer, job => send(mailer, site_url, job))
}

fn send(mailer: Mailer, site_url: Href, job: jobs.Job<Notice>) {
  member = database.members().get(job.value.recipient_id) else return
  if member.disabled or database.state().muted.has(member.id) { return }
  address = smtp.Address.parse_international(member.name)
    else fail jobs.give_up(error.other("that isn't an email address"))

  (subject, link) = subject_and_link(site_url, job.value)
  message = smtp.Mail {
    sender: smtp.Mailbox { name: "Just One Small Hint", address: mailer.sender },
    to: [smtp.Mailbox { name: "", address }],
    subject,
    text: "{link}\n\nYou can turn these emails off on your account's page.\n",
  }

  jobs.require_sent(mail.try_send_smtp(mailer.relay, job.idempotency_key, message))
}

fn subject_and_link(site_url: Href, notice: Notice) -> (Text, Href) {
  match notice.event {
    :asked => ("Someone would like a small hint", "{site_url}/desk/{notice.puzzle_id}")
    :offered => ("Someone has offered to help", "{site_url}/desk/{notice.puzzle_id}")
    :answered => ("Your request has been answered", "{site_url}/puzzles/{notice.puzzle_id}")
  }
}
