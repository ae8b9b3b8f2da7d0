// The mail that tells people what has happened in their case. None of it says anything about what's
// in a list.
import error
import json { Json }
import smtp
import time
import server/backend { Tx }
import server/jobs
import server/mail
import ./access { Readers }
import ./addresses
import ./events { Event }
import ./mail_settings
import ./records { Case }
import ./state { database, State }

// Only the mail that serves a holder has a `service_id`, which is as in `State.unmailed`.
data Notice {
  to: Text,
  case_id: Text,
  subject: Text,
  text: Text,
  service_id: Text? = none,
  readers: Readers = :any_place,
}

Notice is Json { is_saved = true }

data Notices {}

Notices is jobs.Queue {
  name = "notices"
  Value = Notice
}

// The panelist is whoever is appointed or has been asked, once the event has happened.
pub type Recipient = complainant | holder | officer | panelist

fn audience(event: Event) -> List<Recipient> {
  claim if event.is_confidential() { result.all(it => it is :officer | :panelist) }
  claim if event is :conflict(_) { result.is_empty() }

  match event {
    :filed => [:complainant]
    :responded => [:complainant, :officer]
    :response_overdue | :both_lists_in | :decision_overdue => [:officer]
    :accepted(_) | :declined(_) | :answer_overdue(_) => [:officer]
    :asked(_, _) => [:panelist]
    :lists_overdue => [:complainant, :holder, :officer]
    :served(_) | :offered(_) | :extended(_) => [:complainant, :holder]
    :appointed(_) | :postponed(_) => [:complainant, :holder, :panelist]
    :closed(_) => [:complainant, :holder, :officer, :panelist]
    :withdrew(_) => [:complainant, :holder, :officer]
    :taken(_) | :exhibit_added(_) | :complainant_sent_list | :holder_sent_list => []
    :conflict(_) | :no_answer(_) => []
  }
}

pub fn announce(
  edit db: State,
  edit tx: Tx,
  case_id: Str,
  case: Case,
  event: Event,
  entry_id: Str,
) {
  if event is :served(_) { db.unmailed.put(case_id, entry_id) }
  deadline = if event is :appointed(_) { case.round?.decision_due } else { event.deadline() }
  by_its_officer = db.people.get(tx.user_id)?.email == case.officer?.email
  for recipient in audience(event) {
    if recipient is :officer and by_its_officer { continue }
    service_id: Text? = if event is :served(_) and recipient is :holder { entry_id } else { none }
    news: Text = if event is :asked(_, _) { request } else { event.sentence() }
    notify(
      edit tx,
      case_id,
      case,
      recipient,
      news,
      deadline,
      service_id: service_id,
      is_confidential: event.is_confidential(),
    )
  }
}

const request = "You're asked to hear this case as its panelist. Please accept or decline."

// The mail is saved with the change, and sent once that has been.
pub fn notify(
  edit tx: Tx,
  case_id: Str,
  case: Case,
  recipient: Recipient,
  news: Str,
  deadline: Moment?,
  service_id: Text? = none,
  is_confidential: Bool = false,
) {
  to = address_of(case, recipient) else return
  readers: Readers = match recipient {
    :panelist => :its_panelist
    else => if is_confidential { :its_officer } else { :any_place }
  }

  subject = "{case.complaint.domain} ({case.complaint.reference})"
  text = if deadline is some(due) { "{news}\nThe deadline is {in_utc(due)}." } else { news }
  Notices {}.add(edit tx, case_id, Notice { to, case_id, subject, text, service_id, readers })
}

fn address_of(case: Case, recipient: Recipient) -> Text? {
  match recipient {
    :complainant => Text(case.complaint.complainant.email)
    :holder => Text(try case.service?.holder.email)
    :officer => Text(try case.officer?.email)
    :panelist => case.engaged_address()
  }
}

fn in_utc(moment: Moment) -> Text {
  clock = time.time_of_day(moment)
  "{time.date(moment)} at {clock.hour.zero_pad(2)}:{clock.minute.zero_pad(2)} UTC"
}

// Sends the notices until the server stops. If mail isn't set up, they wait, and
// `account_mail.send_links` logs why.
pub fn send_queued() {
  (mailer, site_url) = (mail_settings.mailer(), mail_settings.site_url()) catch _ { return }
  Notices {}.run(
    database,
    :one_peer,
    job => send(mailer, site_url, job),
    note_sent,
    options: retries,
  )
}

// A holder hears of a complaint in no other way, and a relay may refuse a mail only because a
// mailbox is full. So each is tried hourly for 90 days, which is the longest deadline.
const retries = jobs.Options { waits: [5s, 1m, 10m, 1h], give_up: :after_tries(24 * 90) }

// Returns true once the relay has accepted the mail, or false if it's no longer wanted.
fn send(mailer: mail_settings.Mailer, site_url: Href, job: jobs.Job<Notice>) -> Bool {
  Notice { to, case_id, subject, text, readers, .. } = job.value

  // They may have lost their place in the case, even since this was queued.
  if not access.may_be_mailed(database.state(), database.members(), case_id, to, readers) {
    return false
  }

  address = addresses.for_mail(to) else fail jobs.give_up(error.other("bad address"))
  link: Href = if readers is :its_panelist {
    "{site_url}/panel/{case_id}"
  } else {
    "{site_url}/cases/{case_id}"
  }

  message = smtp.Mail {
    sender: smtp.Mailbox { name: "Domain Disputes Desk", address: mailer.sender },
    to: [smtp.Mailbox { name: "", address }],
    subject,
    text: "{text}\n\nTo open the case, sign in or create an account as {to}:\n{link}\n",
  }

  jobs.require_sent(mail.try_send_smtp(mailer.relay, job.idempotency_key, message))
  true
}

// The complaint may have been served again meanwhile, and that service has a mail of its own.
fn note_sent(edit db: State, edit _tx: Tx, notice: Notice, is_sent: Bool) {
  if is_sent and notice.service_id is some(id) and db.unmailed.get(notice.case_id) == id {
    db.unmailed.remove(notice.case_id)
  }
}
