// Whether mail can be sent, and how. main reads these settings once, and gives them to the rest:
// - SMTP: the mail relay's HOST:PORT. It has to offer TLS, unless it needs no login and has a local
//   address, such as 10.0.0.5 or mail.internal. To print each mail instead, on your own machine,
//   set it to log. `stet run` does that by itself if none of these is set.
// - SMTP_LOGIN: user:password@HOST, if the relay needs a login.
// - MAIL_FROM: the sender's address.
// - SITE_URL: where a mail's links lead, such as https://forum.example.com.
//
// If one is missing or wrong, the server still starts, and sends no mail.
import calls
import error
import settings { Given }
import smtp
import web
import server/mail

// Start a link with `site_url`, as in "{site_url}/threads/{id}", which escapes the values.
pub data Mailer { relay: mail.Relay, sender: smtp.Address, site_url: Href }

// A problem names the setting that's missing or wrong.
pub type Outlet = ready(Mailer) | problem(error.Error)

// A site that can't send mail may still have an address.
pub data MailSetup { outlet: Outlet, site_url: Href? }

pub fn from_settings() -> MailSetup {
  MailSetup {
    outlet: Outlet.ready(mailer()) catch e { :problem(e) },
    site_url: some(site_url()) catch _ { none },
  }
}

pub fn can_send() -> Bool { Given<MailSetup>.get().outlet is :ready(_) }

// Keeps someone from waiting for a mail that can't come.
pub fn check_can_send() {
  if not can_send() { fail calls.forbidden("This site can't send email yet.") }
}

fn mailer() -> Mailer {
  relay = relay_from_settings()
  sender = Env.get("MAIL_FROM") else if prints_mail() { "app@example.com" } else { "" }
  address = smtp.Address.parse(sender)
    else fail error.new(500, "mail: set MAIL_FROM to the sender's address, such as app@example.com")

  Mailer { relay, sender: address, site_url: site_url() }
}

fn site_url() -> Href {
  url = settings.url("SITE_URL") catch invalid { fail error.other("mail: {invalid}") }
  if url is some(public_url) { return "{public_url}" }
  if not prints_mail() {
    fail error.new(500, "mail: set SITE_URL to this app's address, for links in mail")
  }

  port = settings.port("PORT") catch invalid { fail error.other("mail: {invalid}") }
  base: Text = "http://127.0.0.1:{port else 8080}"
  web.join_url(base, "/")
}

fn prints_mail() -> Bool { has_no_settings() or Env.get("SMTP") == "log" }

fn has_no_settings() -> Bool {
  not (settings.has("SMTP")
    or settings.has("SMTP_LOGIN")
    or settings.has("MAIL_FROM")
    or settings.has("SITE_URL"))
}

fn relay_from_settings() -> mail.Relay {
  if has_no_settings() { return mail.log_relay("SMTP") }
  if settings.has("SMTP_LOGIN") { return mail.relay("SMTP").with_login_from_env("SMTP_LOGIN") }

  // relay_plain fails for a relay on any other machine.
  mail.relay_plain("SMTP") catch _ { mail.relay("SMTP") }
}
