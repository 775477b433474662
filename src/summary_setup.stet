// When summaries go. That's set by SUMMARY_HOUR, SUMMARY_MINUTE and SUMMARY_ZONE, which main reads
// once, and gives to the rest.
import settings { Given }
import time
import tzdata
import zone { Zone }
import server/backend { Tx }
import server/jobs
import server/rules
import ./mail_settings
import ./state { Occasion, State, database }
import ./summary_mail

pub data Setup { hour: time.Hour, minute: time.MinuteOrSecond, local: Zone }

pub fn from_settings() -> Setup {
  local = settings.parsed("SUMMARY_ZONE", tzdata.load, "a time zone, such as America/Chicago")
  Setup {
    hour: settings.int("SUMMARY_HOUR", 0, max: 23) else 7,
    minute: settings.int("SUMMARY_MINUTE", 0, max: 59) else 0,
    local: local else Zone.new_utc(),
  }
}

pub fn add_jobs(edit router: backend.Router) {
  if not mail_settings.can_send() { return }
  router.background(() => summary_mail.send_all())
  router.background(() => make_rounds(Given<Setup>.get()))
}

// Goes on until the server stops. If it has been down, one round is made for all that were missed.
fn make_rounds(setup: Setup) {
  jobs.daily(
    database,
    "summary rounds",
    setup.local,
    make_round,
    hour: setup.hour,
    minute: setup.minute,
  )
}

// So that even the first round can tell whether a Monday was missed.
pub fn note_first_start() {
  if database.state().last_round is not none { return }
  database.change(rules.no_caller(), (db, tx) => { db.last_round = tx.now })
}

// Whether each owner wants a summary, and may have one, is decided as it's sent.
fn make_round(edit db: State, edit tx: Tx) {
  last_round = db.last_round else panic("main notes the first start")
  occasion = Given<Setup>.get().occasion(last_round, tx.now)
  for user_id in db.owners.all().keys() { summary_mail.order(edit db, edit tx, user_id, occasion) }
  db.last_round = tx.now
}

// A round is Monday's if that day's time has come since the last one, whatever day it is now.
fn Setup.occasion(self, last_round: Moment, now: Moment) -> Occasion {
  mondays = zone.parse_cron("{@minute} {@hour} * * mon") catch _ { panic("both are in range") }
  if mondays.next(@local, last_round) is some(due) and due <= now { :monday } else { :other_day }
}
