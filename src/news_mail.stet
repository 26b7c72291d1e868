// Tells someone by mail that there's something to see. Every such mail is the same, so whoever
// reads it over their shoulder can't tell a match from a warning that all members were sent.
import error
import smtp
import server/backend { Tx }
import server/jobs
import server/mail
import ./account_mail
import ./mail_settings { Mailer }
import ./roles
import ./state { database }

// Each job holds an account's id.
data News {}

News is jobs.Queue { name = "news" }

pub fn tell(edit tx: Tx, account_id: Str) {
  if News {}.count_for(tx, account_id) == 0 { News {}.add(edit tx, account_id, account_id) }
}

pub fn tell_secretaries(edit tx: Tx) {
  secretaries = tx.members.list().items.filter(member => roles.is_secretary(member.role))
  for secretary in secretaries { tell(edit tx, secretary.id) }
}

// Sends the mail until the server stops. `account_mail.send_links` logs what's wrong with the
// settings.
pub fn send_all() {
  (mailer, site_url) = account_mail.read_settings() catch _ { return }
  News {}.run_calls(database, :one_peer, job => send(mailer, site_url, job.value))
}

// If this fails, it's called again later.
fn send(mailer: Mailer, site_url: Href, account_id: Str) {
  member = database.members().get(account_id) else return
  if member.disabled or member.invited { return }

  address =
    smtp.Address.parse_international(member.name) else fail jobs.give_up(error.other("bad address"))
  message = smtp.Mail {
    sender: smtp.Mailbox { name: "", address: mailer.sender },
    to: [smtp.Mailbox { name: "", address }],
    subject: "News from your union",
    text: "There's something new for you on the union's site.\n\n{site_url}\n",
  }

  jobs.require_sent(mail.try_send_smtp(mailer.relay, "", message))
}
