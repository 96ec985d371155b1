// The mail that tells an artist there's something to take down. It has a link to the scene, and its
// job isn't even told which note it's about.
import json { Json }
import server/jobs
import server/members { Member }
import server/saved_state { Tx }
import ./access
import ./job_mail
import ./mail_settings { Mailer }
import ./state { database, State }

data Notice { scene_id: Text, artist_id: Text, is_builder: Bool }
Notice is Json { is_saved = true }

data Outbox {}

Outbox is jobs.Queue {
  name = "take_downs"
  Value = Notice
}

// Queues a mail to the builder of each take-down that a change has made.
pub fn queue_for_change(before: State, after: State, edit tx: Tx) {
  var notices = List<Notice>()
  job_mail.each_change(before.notes, after.notes, (id, _, new_note) => {
    // A note that's out never changes again, so this take-down is new.
    if after.has_take_down(id)
        and new_note is some(note)
        and after.builders.get(id) is some(artist_id) {
      notices.push(Notice { scene_id: note.scene_id, artist_id, is_builder: true })
    }
  })

  for notice in notices { Outbox {}.add(edit tx, notice.artist_id, notice) }
}

// Sends the queued mail until the server stops.
pub fn send_queued() {
  (mailer, site_url) = job_mail.settings() else return
  Outbox {}.run(database, :one_peer, job => send(mailer, site_url, job.value), pass_on)
}

// Returns the ids of those who should be mailed instead. That's decided at each try, since the
// builder may leave while the relay is down.
fn send(mailer: Mailer, site_url: Href, notice: Notice) -> List<Text> {
  accounts = database.members()
  if accounts.get(notice.artist_id) is some(account) and can_take_down(account) {
    scene = job_mail.scene_name(database.state(), notice.scene_id)
    link: Href = "{site_url}/scenes/{notice.scene_id}"
    text = "{link}\n\nA note that was built for {scene} no longer stands. Take its scenery down, or keep it for another note.\n"
    job_mail.send(mailer, account.name, "There's scenery to take down", text)
    return []
  }

  if not notice.is_builder { return [] }
  accounts.list().items.filter(can_take_down).map(account => copy account.id)
}

// Each gets a job of their own, so that a mail that fails isn't sent again to the others.
fn pass_on(edit _db: State, edit tx: Tx, notice: Notice, artist_ids: List<Text>) {
  for artist_id in artist_ids {
    Outbox {}.add(edit tx, artist_id, Notice { ..notice, artist_id, is_builder: false })
  }
}

fn can_take_down(account: Member) -> Bool {
  access.may(account.role, :take_down) and not account.invited and not account.disabled
}
