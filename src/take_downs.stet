// Scenery that's still on the wall after its note was overruled or withdrawn.
import calls
import server/backend { Tx }
import ../share/roles { Role }
import ./access
import ./notes
import ./rows { Closing }
import ./state { State }

// Gives the ids of a scene's take-downs, oldest note first.
pub fn on_scene(db: State, scene_id: Str) -> List<Text> {
  claim every id: Text {
    result.has(id) == (db.has_take_down(id) and db.notes.row(id)?.scene_id == scene_id)
  }

  db.notes.all_with_key(it => it.scene, scene_id).keys().filter(id => db.has_take_down(id))
}

// Returns false if it was already closed, and so nothing has changed.
export mutation mark_down(edit db: State, edit tx: Tx, id: Text) -> Bool {
  claim succeeds == ((old tx).role <= Role.artist.rank and (old db).has_take_down(id))
  claim if succeeds { not db.has_open_take_down(id) }
  claim if not (old db).has_open_take_down(id) { identical(db, old db) }

  access.permit(tx.role, :take_down)
  if closing_of(db, id) is not none { return false }
  db.closings.insert(id, Closing { by: tx.user_id, at: tx.now })
  true
}

// Keeps the scenery for another note, and ticks that. This returns what `mark_down` does.
export mutation keep(edit db: State, edit tx: Tx, id: Text, note_id: Text) -> Bool {
  claim if fails or not (old db).has_open_take_down(id) { identical(db, old db) }

  access.permit(tx.role, :take_down)
  if closing_of(db, id) is not none { return false }
  if notes.note(db, note_id).scene_id != notes.note(db, id).scene_id {
    fail calls.invalid("That note is on another scene.")
  }

  notes.check_stands(db, note_id)
  if db.builders.has(note_id) { fail calls.invalid("That note is already ticked as built.") }

  db.builders.insert(note_id, tx.user_id)
  match db.labels.get(id) {
    some(label) => db.labels.put(note_id, label)
    none => db.labels.remove(note_id)
  }

  db.closings.insert(id, Closing { by: tx.user_id, at: tx.now, kept_for: note_id })
  true
}

// Undoes `mark_down`.
export mutation reopen(edit db: State, edit tx: Tx, id: Text) {
  access.permit(tx.role, :take_down)
  closing = closing_of(db, id) else return
  if closing.kept_for is not none {
    fail calls.invalid("That was kept for another note, and only unticking that note reopens it.")
  }

  db.closings.remove(id)
}

// Undoes `keep`, as the note that it ticked is unticked.
pub fn reopen_if_kept_for(edit db: State, note_id: Str) {
  if db.closings.find(it => it.kept_for, note_id) is some((id, _)) { db.closings.remove(id) }
}

// Returns none if the take-down is open.
fn closing_of(db: State, id: Str) -> Closing? {
  if not db.has_take_down(id) { fail calls.not_found("There's no such take-down.") }
  db.closings.get(id)
}
