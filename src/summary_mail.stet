// Sends the summaries that are owed. Each try works out the news afresh, and that counts as covered
// only once the relay has taken the mail.
import codec
import logging
import settings { Given }
import smtp
import server/backend { Tx }
import server/jobs
import server/mail
import server/members { Member }
import server/rules
import ../share/frequencies { Frequency }
import ./access
import ./mail_settings { MailSetup, Mailer }
import ./news
import ./news { Line }
import ./roles { Role }
import ./state { Occasion, State, database }
import ./summary_text

// Someone who is owed a summary has one job, which holds their user id.
data Summaries {}
Summaries is jobs.Queue { name = "summaries" }

pub fn order(edit db: State, edit tx: Tx, user_id: Str, occasion: Occasion) {
  db.owe_summary(user_id, occasion)
  if (Summaries {}).count_for(tx, user_id) == 0 {
    Summaries {}.add(edit tx, user_id, user_id)
  } else {
    Summaries {}.retry_now_for(edit tx, user_id)
  }
}

// However long the relay has been down, it's tried at least once a minute.
const retries = jobs.Options { waits: jobs.doubling(1s, 1m), give_up: :not_ever }

// Goes on until the server stops.
pub fn send_all() {
  :ready(mailer) = Given<MailSetup>.get().outlet else panic("this only runs if mail can be sent")
  Summaries {}.run(database, :one_peer, job => send(mailer, job.value), save, options: retries)
}

// What to mail to this member now. With no lines, nothing is sent.
pub fn due(db: State, member: Member, now: Moment) -> List<Line> {
  claim if not result.is_empty() {
    not member.disabled
      and not member.invited
      and member.role < Role.coordinator.rank()
      and (db.summary_owed(member.id) == some(:asked) or not db.has_chosen_never(member.id))
  }

  owner = access.recipient(db, member) else return []
  occasion = db.summary_owed(member.id) else return []
  if wants(db.subscription(owner).frequency, occasion) { news.lines(db, owner, now) } else { [] }
}

table wants(frequency: Frequency, occasion: Occasion) -> Bool {
  _        | :asked  => true
  :daily   | _       => true
  :mondays | :monday => true
  _        | _       => false
}

fn due_now(user_id: Str) -> List<Line> {
  due(database.state(), database.members().get(user_id) else return [], Clock.now())
}

// `occasion` is what was owed when the try began.
data Outcome { occasion: Occasion?, covered: List<Line> = [] }

fn send(mailer: Mailer, user_id: Str) -> Outcome {
  occasion = database.state().summary_owed(user_id)
  lines = due_now(user_id)
  if lines.is_empty() { return Outcome { occasion } }
  address = address_of(user_id) else {
    logging.warn("a summary wasn't sent, since its owner's address isn't valid")
    return Outcome { occasion }
  }

  email = smtp.Mail {
    sender: smtp.Mailbox { name: "", address: mailer.sender },
    to: [smtp.Mailbox { name: "", address }],
    subject: summary_text.subject,
    text: summary_text.write(lines, mailer.site_url, stop_code(user_id)),
  }

  // A relay can be slow. If the news has changed by its last moment, this try is dropped.
  verdict = mail.try_send_smtp_if(mailer.relay, "", email, () => due_now(user_id) == lines)
  if verdict is :give_up(reason, _) {
    logging.warn("a summary was refused, so its news waits for the next: {reason}")
    return Outcome { occasion }
  }

  jobs.require_sent(verdict)
  Outcome { occasion, covered: lines }
}

fn address_of(user_id: Str) -> smtp.Address? {
  smtp.Address.parse_international((try database.members().get(user_id)).name)
}

// This is saved before the mail goes, so that its link works even after a crash.
fn stop_code(user_id: Str) -> Text {
  fresh = codec.hex(Random.bytes(16))
  database.change(rules.no_caller(), (db, _) => db.stop_code(user_id, fresh))
}

fn save(edit db: State, edit tx: Tx, user_id: Text, outcome: Outcome) {
  for line in outcome.covered {
    db.cover(user_id, line.thread_id, if line.kind is :replies(it) { it.last_post } else { 0 })
  }

  // They may have asked for one while this try was finding that they didn't want it.
  if db.summary_owed(user_id) == outcome.occasion {
    db.settle_summary(user_id)
  } else {
    Summaries {}.add(edit tx, user_id, user_id)
  }
}
