// The mail that carries a link to choose a password.
import logging
import settings { Given }
import server/mail
import server/members
import server/password_reset
import ./mail_settings { MailSetup, Mailer }

// Sends the links to choose a password until the server stops.
pub fn send_links<D: members.Database>(database: D) {
  match Given<MailSetup>.get().outlet {
    :ready(mailer) => mail_links(mailer, database)
    :problem(why) =>
      logging.warn("nobody can be invited or reset a password, since mail can't be sent: {why}")
  }
}

fn mail_links<D: members.Database>(mailer: Mailer, database: D) {
  with mail.Transport = mailer.relay {
    password_reset.mail_codes(
      mailer.sender.as_str(),
      database,
      code => link_text(mailer.site_url, code, "an hour"),
      subject: "Reset your password",
      invitation_text: code => link_text(mailer.site_url, code, "a week of being invited"),
      invitation_subject: "You're invited to No Rivals in the Thread",
    )
  }
}

// A browser doesn't send what follows the # to any server, so the code stays out of access logs.
fn link_text(site_url: Href, code: Str, limit: Str) -> Text {
  link: Href = "{site_url}/reset#{code}"
  "{link}\n\nTo choose a password, open that link within {limit}. {closing}"
}

const closing = "If you didn't expect this email, ignore it.\n"
