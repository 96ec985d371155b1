// The mail that tells someone a conflict has come to them, since they're usually on the stage and
// not at the board. It has a link and no note's words, as a mail can't be taken back.
import json { Json }
import server/jobs
import server/saved_state { Tx }
import ./access
import ./job_mail
import ./mail_settings { Mailer }
import ./rows { Conflict }
import ./state { database, State }

data Summons { conflict_id: Text, decider_id: Text }
Summons is Json { is_saved = true }

data Outbox {}

Outbox is jobs.Queue {
  name = "summonses"
  Value = Summons
}

// Queues a mail for each open conflict that a change has raised, or has passed to someone else.
pub fn queue_for_change(before: State, after: State, edit tx: Tx) {
  var summonses = List<Summons>()
  job_mail.each_change(
    before.conflicts,
    after.conflicts,
    (conflict_id, old_conflict, new_conflict) => {
      if old_conflict is none
          and new_conflict is some(conflict)
          and after.decider(conflict.first, conflict.second) is some(decider_id) {
        summonses.push(Summons { conflict_id, decider_id })
      }
    },
  )

  job_mail.each_change(before.handovers, after.handovers, ((conflict_id, _), _, new_handover) => {
    if new_handover is some(handover) {
      summonses.push(Summons { conflict_id, decider_id: handover.to.id })
    }
  })

  for summons in summonses { Outbox {}.add(edit tx, summons.decider_id, summons) }
}

// Sends the queued mail until the server stops.
pub fn send_queued() {
  (mailer, site_url) = job_mail.settings() else return
  Outbox {}.run_calls(database, :one_peer, job => send(mailer, site_url, job.value))
}

// If this fails, it's called again later. By then the conflict may no longer be theirs, or its
// notes may be out.
fn send(mailer: Mailer, site_url: Href, summons: Summons) {
  db = database.state()
  conflict = db.conflicts.get(summons.conflict_id) else return
  if not access.may_settle(db, summons.decider_id, conflict) { return }

  account = database.members().get(summons.decider_id) else return
  link: Href = "{site_url}/conflicts/{summons.conflict_id}"
  text = "{link}\n\n{what_to_do(db, conflict)}\n"
  job_mail.send(mailer, account.name, "Two notes disagree, and you decide", text)
}

// Either note may have been overruled in another conflict.
fn what_to_do(db: State, conflict: Conflict) -> Text {
  scene = job_mail.scene_name(db, conflict.scene_id)
  match (db.is_live(conflict.first), db.is_live(conflict.second)) {
    (true, true) => "Two notes on {scene} are on hold until you pick one, write a replacement or rule that both stand."
    (false, false) =>
      "Both notes in a conflict on {scene} have been overruled. Close it, or write a replacement."
    else => "One note on {scene} is on hold until you pick it or write a replacement."
  }
}
