// Mails a holder each decision about a notice or a reclaim, and a buyer the notice that they get.
import error
import json { Json }
import smtp
import time
import zone
import server/backend { Tx }
import server/jobs
import server/mail
import ../share/units { Volume }
import ../share/volumes { acre_feet }
import ../share/years { Note }
import ./access { OpenPermit }
import ./mail_settings { Mailer }
import ./state { database }

pub type Decision =
  | served(last_day: time.Date)
  | passed_on(last_day: time.Date)
  | withdrawn
  | reclaimed(left: Volume)
  | reversed(volume: Volume, is_closed: Bool)

// All of it is fixed by the decision, so a mail that's held up goes to whoever held the permit
// then, and tells them nothing that came later.
data Letter {
  address: Text,
  permit_id: Text,
  number: Text,
  decision: Decision,
  decided_on: time.Date,
  amount: Volume,
  note: Text,
}

Letter is Json { is_saved = true }

data Letters {}

Letters is jobs.Queue {
  name = "notice_letters"
  Value = Letter
}

// The mail is saved with the decision, and sent afterward.
pub fn tell_holder(
  edit tx: Tx,
  opened: OpenPermit,
  decision: Decision,
  amount: Volume,
  note: Note,
) {
  holder = tx.members.get(opened.permit.holder_id) else panic("every holder has an account")
  letter = Letter {
    address: holder.name,
    permit_id: opened.id,
    number: opened.permit.number,
    decision,
    decided_on: time.date(tx.now),
    amount,
    note,
  }

  Letters {}.add(edit tx, holder.id, letter)
}

// Sends the letters until the server stops. If mail isn't set up, they wait for a start when it is.
pub fn send_letters() {
  (mailer, site_url) = mail_settings.read() catch _ { return }
  Letters {}.run_calls(database, :one_peer, job => send(mailer, site_url, job), jobs.Options {
    give_up: :not_ever,
  })
}

// If this fails, it's called again later.
fn send(mailer: Mailer, site_url: Href, job: jobs.Job<Letter>) {
  letter = job.value
  address = smtp.Address.parse_international(letter.address)
    else fail jobs.give_up(error.other("a holder's address can't be mailed"))
  (subject, news) = wording(letter)
  link: Href = "{site_url}/permits/{letter.permit_id}"
  message = smtp.Mail {
    sender: smtp.Mailbox { name: "", address: mailer.sender },
    to: [smtp.Mailbox { name: "", address }],
    subject,
    text: "On {in_words(letter.decided_on)}, {news}\n\nTheir reason: {letter.note}\n\n{link}\n",
  }

  jobs.require_sent(mail.try_send_smtp(mailer.relay, job.idempotency_key, message))
}

// The subject, and what happened. A number that was saved long ago may not be fit for a subject.
fn wording(letter: Letter) -> (Text, Text) {
  (amount, permit) = (acre_feet(letter.amount), "your permit {letter.number}")
  match letter.decision {
    :served(last_day) => (
      "Notice: water may be reclaimed from your permit",
      "an officer served notice that up to {amount} may be reclaimed from {permit}. "
        + time_to_answer(last_day),
    )
    :passed_on(last_day) => (
      "Notice: water may be reclaimed from your new permit",
      "an officer made you the holder of permit {letter.number}. It comes with an officer's notice that up to {amount} may be reclaimed from it. "
        + time_to_answer(last_day),
    )
    :withdrawn => (
      "The notice on your permit is withdrawn",
      "an officer withdrew the notice for {amount} on {permit}.",
    )
    :reclaimed(left) => (
      "Water has been reclaimed from your permit",
      "an officer reclaimed {amount} from {permit}. "
        + (if left == 0 { "That closed it." } else { "That left {acre_feet(left)} a year." }),
    )
    :reversed(volume, is_closed) => (
      "Reclaimed water has been returned to your permit",
      "an officer reversed a reclaim of {amount} from {permit}. That brought it to {acre_feet(volume)} a year"
        + (if is_closed { ", though it stayed closed." } else { "." }),
    )
  }
}

fn time_to_answer(last_day: time.Date) -> Text {
  "You have until the end of {in_words(last_day)}, by UTC, to answer, to report your use or to ask for a year to be excused."
}

fn in_words(day: time.Date) -> Text { zone.format("%-d %B %Y", day.start_of_day()) }
