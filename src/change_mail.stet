// The mail that tells marketers and admins of a change that bears on what's published. It's queued
// with the change and sent afterwards, so it can neither stop the change nor be lost by a restart.
import error
import json { Json }
import logging
import smtp
import unicode
import server/backend { Tx }
import server/jobs
import server/mail
import server/members { Member }
import ../share/roles
import ./account
import ./account_mail
import ./mail_settings { Mailer }
import ./rows { Event }
import ./state { database, State }

// The address and the link are left until it's sent, when mail is known to be set up.
data Letter { user_id: Text, subject: Text, text: Text }

Letter is Json { is_saved = true }

data Letters {}

Letters is jobs.Queue {
  name = "change_mail"
  Value = Letter
}

// Tells of `event` as the history does, unless `sentences` is empty. That has each one's words and
// its plan's name, and `heading` says why they're listed.
pub fn queue(db: State, edit tx: Tx, event: Event, heading: Str, sentences: [(Text, Text)]) {
  if sentences.is_empty() { return }

  subject = single_spaced("{account.name_of(db, tx.user_id)} {event.action} {event.subject}")
  lines = sentences.map(((words, plan_name)) => single_spaced("- “{words}” ({plan_name})"))
  text = "{subject}.\n{single_spaced(event.detail)}\n\n{heading}\n{lines.join("\n")}"
  readers = tx.members.list().items.filter(it => it.id != tx.user_id and keeps_sentences(it))
  for reader in readers {
    Letters {}.add(edit tx, reader.id, Letter { user_id: reader.id, subject, text })
  }
}

fn keeps_sentences(member: Member) -> Bool { roles.with_rank(member.role).keeps(:sentences) }

// A subject can't have a control character, and in the text a line break could pass for a sentence.
// So each run of those or of spaces becomes one space.
fn single_spaced(text: Str) -> Text {
  printable = unicode.split_where(text, c => unicode.category(c) is :control).join(" ")
  unicode.words(printable).join(" ")
}

// Sends what's queued until the server stops.
pub fn send_queued() {
  (mailer, site_url) = account_mail.read_settings() catch e {
    logging.warn("mail about changes will wait, since mail can't be sent: {e}")
    return
  }

  Letters {}.run_calls(
    database,
    :one_peer,
    job => send(mailer, site_url, job),
    options: jobs.Options { give_up: :not_ever },
  )
}

fn send(mailer: Mailer, site_url: Href, job: jobs.Job<Letter>) {
  reader = database.members().get(job.value.user_id) else return
  if reader.disabled or reader.invited or not keeps_sentences(reader) { return }

  address = smtp.Address.parse_international(reader.name) else fail error.other("bad address")
  link: Href = "{site_url}/corrections"
  letter = smtp.Mail {
    sender: smtp.Mailbox { name: "", address: mailer.sender },
    to: [smtp.Mailbox { name: "", address }],
    subject: job.value.subject,
    text: "{job.value.text}\n\nTo correct: {link}\n",
  }

  jobs.require_sent(
    mail.try_send_smtp(mailer.relay, job.idempotency_key, letter, date: job.added_at)
  )
}
