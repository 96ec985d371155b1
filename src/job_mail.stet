// Sending one mail, from a job.
import error
import smtp
import server/jobs
import server/mail
import ./mail_settings { Mailer }

// If this fails, the job is tried again later, unless the address is at fault.
pub fn send(mailer: Mailer, to: Str, subject: Str, text: Str) {
  address = smtp.Address.parse_international(to)
    else fail jobs.give_up(error.other("their address can't be mailed"))
  message = smtp.Mail {
    sender: smtp.Mailbox { name: "", address: mailer.sender },
    to: [smtp.Mailbox { name: "", address }],
    subject,
    text,
  }

  with mail.Transport = mailer.relay { jobs.require_sent(mail.try_send("", message)) }
}
