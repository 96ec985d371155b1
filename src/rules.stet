// What makes a change to one row fair. `State.rules` puts every changed row through these,
// whichever mutation changed it. They don't ask access.stet, so a mistake there isn't repeated
// here.
import server/saved_state { Tx }
import ../share/roles { Role }
import ./rows { Conflict, Note }
import ./state { State }

pub fn is_fair_new_note(after: State, tx: Tx, id: Str, note: Note) -> Bool {
  note.author_id == tx.user_id
    and note.fate is :live
    and after.scenes.has(note.scene_id)
    and after.wordings.has(id)
    and tx.role >= Role.assistant.rank
}

// All that can happen to a note is that it goes out, once.
pub fn only_goes_out(old_note: Note, new_note: Note?) -> Bool {
  old_note.fate is :live and new_note is some(note) and note == Note { ..old_note, fate: note.fate }
}

pub fn is_fair_withdrawal(before: State, tx: Tx, id: Str, note: Note) -> Bool {
  note.author_id == tx.user_id and not before.is_in_open_conflict(id)
}

pub fn is_fair_pair(after: State, tx: Tx, conflict: Conflict) -> Bool {
  conflict.raised_by == tx.user_id
    and tx.role < Role.assistant.rank
    and is_live_on(after, conflict.scene_id, conflict.first)
    and is_live_on(after, conflict.scene_id, conflict.second)
}

fn is_live_on(db: State, scene_id: Str, note_id: Str) -> Bool {
  db.notes.get(note_id) is some(note) and note.fate is :live and note.scene_id == scene_id
}
