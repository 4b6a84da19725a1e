// The mail that tells a boat's skippers of a request. It's queued in the change that saves the
// request, so it outlasts a restart or a relay that's down.
import error
import json { Json }
import smtp
import server/backend { Tx }
import server/jobs
import server/mail
import server/rules
import ../share/asking { due_text }
import ../share/wording
import ./access
import ./account_mail
import ./logbook { Logbook, OpenRequest, Request }
import ./mail_settings { Mailer }
import ./state { Boat, State, database }
import ./wanted { asked_among }

// This holds its own text, since only someone who is signed in can open a logbook.
data Letter { boat_id: Text, skipper_id: Text, subject: Text, text: Text }
Letter is Json { is_saved = true }

data Letters {}

Letters is jobs.Queue {
  name = "request_mail"
  Value = Letter
}

fn owner_of(boat_id: Str, number: Int) -> Text { "{boat_id} {number}" }

pub fn recipients(db: State, tx: Tx, boat_id: Str, boat: Boat) -> List<Text> {
  boat.skipper_ids.filter(id => access.may_mail(db, boat_id, tx.members.get(id)))
}

// Queues the mail for a request that's about to be added to `book`.
pub fn add(
  edit tx: Tx,
  skipper_ids: [Text],
  boat_id: Str,
  boat: Boat,
  book: Logbook,
  request: Request,
) {
  made = OpenRequest { number: book.entries.size + 1, made_at: tx.now, request }
  title = "{boat.name} {boat.mark}"
  var text = "The quota office asks for these reports from {title}. All times are Iceland's.\n\n"

  // An earlier request may have a report due sooner than this one does.
  for report in asked_among(request.gaps, book.requests() + [made], tx.now) {
    span = wording.span(report.gap.span, tx.now)
    text.add(
      "- {report.gap.step.label} {span}. {due_text(report.due, report.is_overdue, tx.now)}.\n"
    )
  }

  if not request.message.is_blank() { text.add("\n{request.message}\n") }
  for skipper_id in skipper_ids {
    letter = Letter { boat_id, skipper_id, subject: "Reports wanted from {title}", text }
    Letters {}.add(edit tx, owner_of(boat_id, made.number), letter)
  }
}

pub fn drop_unsent(edit tx: Tx, boat_id: Str, number: Int) {
  Letters {}.remove_for(edit tx, owner_of(boat_id, number))
}

// Sends the mail until the server stops. account_mail.stet logs what's wrong with the settings.
pub fn send_all() {
  (mailer, site_url) = account_mail.read_settings() catch _ { return }
  options = jobs.Options { give_up: :not_ever }
  Letters {}.run_calls(database, :one_peer, job => send(mailer, site_url, job), options: options)
}

// If this fails, it's called again later.
fn send(mailer: Mailer, site_url: Href, job: jobs.Job<Letter>) {
  // A mail is handed to the relay only for the address that was just found, and for no other.
  claim before mail.try_send_smtp_if(_, _, sent, _, _, _) {
    last address_for(job.value) returned some(found)
      and sent.to.size == 1
      and sent.to[0].address == found
      and sent.cc.is_empty()
      and sent.bcc.is_empty()
  }

  letter = job.value
  address = address_for(letter) else return
  link: Href = "{site_url}/boats/{letter.boat_id}"
  message = smtp.Mail {
    sender: smtp.Mailbox { name: "", address: mailer.sender },
    to: [smtp.Mailbox { name: "", address }],
    subject: letter.subject,
    text: "{letter.text}\nFile them here:\n{link}\n",
  }

  // A relay can be slow, so this looks again just before it takes the mail.
  jobs.require_sent(mail.try_send_smtp_if(mailer.relay, job.idempotency_key, message, () => {
    address_for(letter) is not none and is_queued(job)
  }))
}

data StillQueued {}

// A cancellation takes its request's mail off the queue, but doesn't stop a try that has begun. The
// queue tells whether it has a job only by removing it, so this change fails, and is never saved.
fn is_queued(job: jobs.Job<Letter>) -> Bool {
  database.change(rules.no_caller(), (_, tx) => {
    if Letters {}.cancel(edit tx, job) { fail StillQueued {} }
  }) catch StillQueued(_) {
    return true
  }

  false
}

// This is none unless they're one of the boat's skippers now.
fn address_for(letter: Letter) -> smtp.Address? {
  claim if succeeds and result is not none { access.may_mail(_, letter.boat_id, _) returned true }

  member = try database.members().get(letter.skipper_id)
  if not access.may_mail(database.state(), letter.boat_id, member) { return none }
  smtp.Address.parse_international(member.name) else fail error.other("a skipper's address is bad")
}
