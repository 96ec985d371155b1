// What the two queues of mail, summons.stet and take_down_mail.stet, have in common.
import error
import smtp
import server/jobs
import server/mail
import server/store
import ./account_mail
import ./mail_settings { Mailer }
import ./state { State }

// Calls `visit` for each row that a change has touched, with its key and as it was and is. A table
// only offers those through `all_changes`, which is meant for a rule and stops at the first false.
// So this always answers true, and has no use for the verdict.
pub inline fn each_change<K: store.SavedKey, V: Copy + Owned + Equal, By: store.Indexes<K, V>>(
  before: store.Table<K, V, store.InMemory, By>,
  after: store.Table<K, V, store.InMemory, By>,
  visit: fn(K, V?, V?),
) {
  _ = after.all_changes(before, (key, old_row, new_row) => {
    visit(key, old_row, new_row)
    true
  })
}

// Returns none if mail can't be sent, so that it waits in its queue. account_mail logs why.
pub fn settings() -> (Mailer, Href)? {
  some(account_mail.read_settings() catch _ { return none })
}

// Gives a name such as "scene 14 (Market)".
pub fn scene_name(db: State, scene_id: Str) -> Text {
  scene = db.scenes.get(scene_id) else panic("no scene is ever removed")
  "scene {scene.number} ({scene.title})"
}

// If this fails, the job is tried again later, unless the address is at fault.
pub fn send(mailer: Mailer, to: Str, subject: Str, text: Str) {
  address = smtp.Address.parse_international(to)
    else fail jobs.give_up(error.other("their address can't be mailed"))
  message = smtp.Mail {
    sender: smtp.Mailbox { name: "", address: mailer.sender },
    to: [smtp.Mailbox { name: "", address }],
    subject,
    text,
  }

  with mail.Transport = mailer.relay { jobs.require_sent(mail.try_send("", message)) }
}
