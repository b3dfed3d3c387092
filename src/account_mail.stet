// The mail about an account: a link to choose a password, for someone who is invited or has
// forgotten theirs, and the code and the notice for a change of address.
import calls
import error
import logging
import smtp
import server/email_codes
import server/jobs
import server/mail
import server/password_reset
import ./mail_settings { Mailer }
import ./state { database }

// Keeps someone from waiting for a mail that can't come.
pub fn check_can_send() {
  _ = read_settings() catch _ { fail calls.forbidden("This site can't send email yet.") }
}

fn read_settings() -> (Mailer, Href) { (mail_settings.mailer(), mail_settings.site_url()) }

// Sends the links to choose a password until the server stops.
pub fn send_links() {
  (mailer, site_url) = read_settings() catch e {
    logging.warn(
      "nobody can be invited, reset a password or change address, since mail can't be sent: {e}"
    )
    return
  }

  with mail.Transport = mailer.relay {
    password_reset.mail_codes(
      mailer.sender.as_str(),
      database,
      code => link_text(site_url, code, "an hour"),
      subject: "Reset your password",
      invitation_text: code => link_text(site_url, code, "a week of being invited"),
      invitation_subject: "You're invited to Never Both Sides",
    )
  }
}

// A browser doesn't send what follows the # to any server, so the code stays out of access logs.
fn link_text(site_url: Href, code: Str, limit: Str) -> Text {
  link: Href = "{site_url}/reset#{code}"
  "{link}\n\nTo choose a password, open that link within {limit}. {closing}"
}

const closing = "If you didn't expect this email, ignore it.\n"

// Sends the codes for new addresses until the server stops.
pub fn send_codes() {
  (mailer, _) = read_settings() catch _ { return }  // `send_links` logs why.
  email_codes.send_codes(database, (address, code) => {
    text: Text = "{code}\n\nTo sign in with this address, enter that code within an hour. {closing}"
    send(mailer, address, "Your code for Never Both Sides", text)
  })
}

// Each job has an address that an account has stopped using.
pub data AddressNotices {}
pub AddressNotices is jobs.Queue { name = "address_notices" }

// Someone with a stolen password could take an account by moving it, so its old address is told.
pub fn send_notices() {
  (mailer, _) = read_settings() catch _ { return }  // `send_links` logs why.
  AddressNotices {}.run_calls(database, :one_peer, job => {
    address =
      smtp.Address.parse_international(job.value) else fail jobs.give_up(error.other("bad address"))
    send(mailer, address, "Your address for Never Both Sides has changed", notice)
  })
}

const notice = """
  Your account has a new email address, and this one no longer signs in.

  If you didn't change it, ask a coordinator to disable the account at once.

  """

fn send(mailer: Mailer, address: smtp.Address, subject: Str, text: Str) {
  email = smtp.Mail {
    sender: smtp.Mailbox { name: "", address: mailer.sender },
    to: [smtp.Mailbox { name: "", address }],
    subject,
    text,
  }

  jobs.require_sent(mail.try_send_smtp(mailer.relay, "", email))
}
