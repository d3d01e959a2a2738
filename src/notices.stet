// Mail that tells someone of a change to their place. An idle maintainer is the person least
// likely to open the app, so they wouldn't otherwise hear of their retirement.
import error
import smtp
import server/backend { Tx }
import server/jobs
import server/mail
import ./mail_settings { Mailer }
import ./state { Move, Status, database }

// Each job holds the id of an event in the history.
data Notices {}

Notices is jobs.Queue { name = "notices" }

type Notice = welcome | retirement_waits | step_down_waits | farewell

// Returns none for a move that needs no mail.
fn notice_for(move: Move) -> Notice? {
  match move {
    :appointed => :welcome
    :blocked => :retirement_waits
    :step_down_blocked => :step_down_waits
    // A closed account isn't mailed. `send` can't be left to tell, since it may be open by then.
    :closed_out => none
    else => if move.makes_emeritus() { :farewell } else { none }
  }
}

data Letter { subject: Text, text: Text }

fn letter_for(notice: Notice, module: Str) -> Letter {
  match notice {
    :welcome => Letter {
      subject: "You're listed as a maintainer of {module}",
      text: "Log the reviews that you do in {module}, and you'll stay active there.",
    }
    :retirement_waits => Letter {
      subject: "Your place in {module} is waiting for a successor",
      text: "You've gone idle in {module}, and will become emeritus once it can spare you. To stay on, log a recent review there.",
    }
    :step_down_waits => Letter {
      subject: "Your place in {module} is waiting for a successor",
      text: "You've asked to step down from {module}, and will become emeritus once it can spare you.",
    }
    :farewell => Letter {
      subject: "You're now an emeritus maintainer of {module}",
      text: "Thank you for looking after {module}. Log a new review there, and you can have your place back.",
    }
  }
}

// A mail that's held up can arrive after a newer one, so it's only sent while it's still true.
table is_still_true(notice: Notice, status: Status, has_stepped_down: Bool) -> Bool {
  :welcome          | :serving     | _     => true
  :retirement_waits | :retiring(_) | false => true
  :step_down_waits  | :retiring(_) | true  => true
  :farewell         | :emeritus(_) | _     => true
  _                 | _            | _     => false
}

pub fn queue(edit tx: Tx, event_id: Str, person_id: Str, move: Move) {
  if notice_for(move) is not none { Notices {}.add(edit tx, person_id, event_id) }
}

// Sends the notices until the server stops. account_mail logs what's wrong with the settings.
pub fn send_all() {
  (mailer, site_url) = (mail_settings.mailer(), mail_settings.site_url()) catch _ { return }
  Notices {}.run_calls(database, :one_peer, job => send(mailer, site_url, job.value))
}

// If this fails, it's called again later.
fn send(mailer: Mailer, site_url: Href, event_id: Str) {
  event = database.state().history.get(event_id) else panic("the history is never rewritten")
  :moved(person_id, move) = event.what else return
  notice = notice_for(move) else return
  place = database.state().places.get((event.module_id, person_id)) else return
  if not is_still_true(notice, place.status, place.step_down is not none) { return }

  letter = letter_for(notice, database.state().module_name(event.module_id))
  person = database.members().get(person_id) else return
  if person.disabled { return }

  address =
    smtp.Address.parse_international(person.name) else fail jobs.give_up(error.other("bad address"))
  link: Href = "{site_url}/modules/{event.module_id}"
  message = smtp.Mail {
    sender: smtp.Mailbox { name: "", address: mailer.sender },
    to: [smtp.Mailbox { name: "", address }],
    subject: letter.subject,
    text: "{letter.text}\n\n{link}\n",
  }

  with mail.Transport = mailer.relay { jobs.require_sent(mail.try_send("", message)) }
}
