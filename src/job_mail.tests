import server/scenarios { Checkpoint, last_as_reply, wait }
import ./account { address_of }

// Names someone once for each mail that they've been sent, in the order of the alphabet.
pub fn mailed(since: Checkpoint, containing: Str = "") -> List<Text> {
  wait(20s)
  mails = since.outgoing_calls("MAIL").filter(mail => mail.contains(containing))
  mails.map(mail => name_at(mail.header("to"))).sorted()
}

// This undoes `address_of`.
fn name_at(address: Str) -> Text {
  name = address.cut('@').0
  name[..1].upper_ascii() + name[1..]
}

pub fn last_mail(name: Str, since: Checkpoint) -> Text {
  wait(20s)
  last_as_reply(since.outgoing_calls("MAIL {address_of(name)}")).body
}
