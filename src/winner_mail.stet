// Mails the winners. Closing a round only saves which mails are due, so it never waits for the
// relay.
import error
import logging
import smtp
import server/backend { Tx }
import server/jobs
import server/mail
import ./auction { Award }
import ./letters { Letter, Notice }
import ./mail_settings { Mailer }
import ./membership
import ./state { database }

data Outbox {}

Outbox is jobs.Queue {
  name = "winner_mail"
  Value = Notice
}

// A day's mails have one owner in the queue, so that they can be dropped together.
fn owner_for(day: Int) -> Text { "day {day}" }

// Each copy is a mail of its own, so that trouble with one address doesn't hold up the other.
pub fn announce(edit tx: Tx, day: Int, awards: [Award], postmaster_id: Str) {
  for position, award in awards {
    if award.messages == 0 or membership.has_left(tx.members, award.member_id) { continue }
    Outbox {}.add(edit tx, owner_for(day), Notice { day, position, copy_to: none })
    if award.member_id != postmaster_id {
      Outbox {}.add(edit tx, owner_for(day), Notice { day, position, copy_to: postmaster_id })
    }
  }
}

pub fn drop_unsent(edit tx: Tx, day: Int) { Outbox {}.remove_for(edit tx, owner_for(day)) }

// Sends what's due until the server stops.
pub fn send_all() {
  (mailer, site_url) = (mail_settings.mailer(), mail_settings.site_url()) catch e {
    logging.warn("the winners won't be mailed, since mail can't be sent: {e}")
    return
  }

  until_dropped = jobs.Options { give_up: :not_ever }
  Outbox {}.run_calls(
    database,
    :one_peer,
    job => send(mailer, site_url, job),
    options: until_dropped,
  )
}

// If this fails, it's called again later.
fn send(mailer: Mailer, site_url: Href, job: jobs.Job<Notice>) {
  letter = letter_now(site_url, job.value) else return
  address = smtp.Address.parse_international(letter.address)
    else fail jobs.give_up(error.other("its address can't be mailed"))

  message = smtp.Mail {
    sender: smtp.Mailbox { name: "", address: mailer.sender },
    to: [smtp.Mailbox { name: "", address }],
    subject: letter.subject,
    text: letter.text,
  }

  // A slow relay may still be taking the mail when the results are entered. The key lets a mailbox
  // hide a repeat, which can only differ by leaving out a standing bid that its member has stopped.
  jobs.require_sent(
    mail.try_send_smtp_if(
      mailer.relay,
      job.idempotency_key,
      message,
      () => letter_now(site_url, job.value) == letter,
    )
  )
}

fn letter_now(site_url: Href, notice: Notice) -> Letter? {
  letters.letter_for(database.state(), database.members(), site_url, notice)
}
