// Tells a customer by email that the shop has answered them.
import error
import json { Json }
import smtp
import server/backend { Tx }
import server/jobs
import ../share/quote { Status, reference }
import ./mail_settings
import ./state { database }

// The mail only links to the quote, so its title and its price stay behind the sign-in.
data Notice { email: Text, quote_id: Text, is_confirmed: Bool }
Notice is Json { is_saved = true }

data Notices {}

Notices is jobs.Queue {
  name = "order_notices"
  Value = Notice
}

// Call this in the change that saves the answer, so that a crash can't lose the mail.
pub fn queue(edit tx: Tx, email: Str, quote_id: Str, is_confirmed: Bool) {
  Notices {}.add(edit tx, email, Notice { email, quote_id, is_confirmed })
}

// Sends the queued mail until the server stops. account_mail logs what's wrong with the settings.
pub fn send_queued() {
  (mailer, site_url) = mail_settings.read() catch _ { return }
  Notices {}.run_calls(database, :one_peer, job => {
    notice = job.value
    status: Status = if notice.is_confirmed { :confirmed } else { :declined }

    // A mail can be held up for days, and a declined quote may have been reopened since.
    if not database.state().has_status(notice.quote_id, status) { return }

    address = smtp.Address.parse_international(notice.email)
      else fail jobs.give_up(error.other("bad address"))
    link: Href = "{site_url}/quotes/{notice.quote_id}"
    mailer.send(
      address,
      "Quote {reference(notice.quote_id)} was {status.name}",
      "The shop has {status.name} your booklet. You can read its answer here:\n\n{link}\n",
    )
  })
}
