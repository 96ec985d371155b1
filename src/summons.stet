// The mail that tells someone a conflict has come to them, since they're usually on the stage and
// not at the board. It has a link and no note's words, as a mail can't be taken back.
import error
import json { Json }
import smtp
import server/jobs
import server/mail
import server/saved_state { Tx }
import ./access
import ./mail_settings
import ./mail_settings { Mailer }
import ./reporting
import ./state { database, State }

data Summons { conflict_id: Text, decider_id: Text }
Summons is Json { is_saved = true }

data Outbox {}

Outbox is jobs.Queue {
  name = "summonses"
  Value = Summons
}

// Queues a mail for each open conflict that a change has raised, or has passed to someone else.
pub fn queue_for_change(before: State, after: State, edit tx: Tx) {
  // The invariants are about to refuse such a change, and its lines have no end to walk to.
  if not reporting.all_reach_top(before.crew, after.crew) { return }

  for id in conflicts_to_route(before, after) {
    decider_id = decider_of(after, id) else continue
    if decider_of(before, id) != decider_id {
      Outbox {}.add(edit tx, decider_id, Summons { conflict_id: id, decider_id })
    }
  }
}

// Everyone else waits while a change is saved, so only a change to the crew goes through them all.
fn conflicts_to_route(before: State, after: State) -> List<Text> {
  is_crew_unchanged = after.crew.all_changes(before.crew, (_, _, _) => false)
  if not is_crew_unchanged { return after.conflicts.all_by(it => it.open_since).keys() }

  var raised = List<Text>()
  _ = after.conflicts.all_changes(before.conflicts, (id, old_conflict, _) => {
    if old_conflict is none { raised.push(id) }
    true
  })

  raised
}

fn decider_of(db: State, conflict_id: Str) -> Text? {
  conflict = try db.conflicts.get(conflict_id)
  db.decider(conflict.first, conflict.second)
}

// Sends the queued mail until the server stops. account_mail logs what's wrong with the settings.
pub fn send_queued() {
  (mailer, site_url) = (mail_settings.mailer(), mail_settings.site_url()) catch _ { return }
  Outbox {}.run_calls(database, :one_peer, job => send(mailer, site_url, job.value))
}

// If this fails, it's called again later. By then the conflict may no longer be theirs.
fn send(mailer: Mailer, site_url: Href, summons: Summons) {
  db = database.state()
  conflict = db.conflicts.get(summons.conflict_id) else return
  if not access.may_settle(db, summons.decider_id, conflict) { return }

  scene = db.scenes.get(conflict.scene_id) else panic("no scene is ever removed")
  account = database.members().get(summons.decider_id) else return
  address = smtp.Address.parse_international(account.name)
    else fail jobs.give_up(error.other("the decider's address can't be mailed"))
  link: Href = "{site_url}/conflicts/{summons.conflict_id}"
  message = smtp.Mail {
    sender: smtp.Mailbox { name: "", address: mailer.sender },
    to: [smtp.Mailbox { name: "", address }],
    subject: "Two notes disagree, and you decide",
    text: "{link}\n\nTwo notes on scene {scene.number} ({scene.title}) are on hold until you pick one, write a replacement or rule that both stand.\n",
  }

  with mail.Transport = mailer.relay { jobs.require_sent(mail.try_send("", message)) }
}
