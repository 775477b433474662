// How this server is set up to send summaries. main reads that once, and gives it to the rest.
import settings { Given }
import server/backend
import ./account_mail
import ./mail_settings
import ./summary_mail

pub data Setup { can_mail: Bool }

pub fn from_settings() -> Setup { Setup { can_mail: account_mail.can_send() } }

pub fn add_jobs(edit router: backend.Router) {
  if not Given<Setup>.get().can_mail { return }
  router.background(() => summary_mail.send_all(mail_settings.mailer(), mail_settings.site_url()))
}
