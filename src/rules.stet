// What makes a change to one row fair. `State.rules` puts every changed row through these,
// whichever mutation changed it. They don't ask access.stet, so a mistake there isn't repeated
// here.
import server/saved_state { Tx }
import ../share/roles { Role }
import ./rows { Note }
import ./state { State }

pub fn is_fair_new_note(after: State, tx: Tx, id: Str, note: Note) -> Bool {
  note.author_id == tx.user_id
    and note.fate is :live
    and after.scenes.has(note.scene_id)
    and after.wordings.has(id)
    and tx.role >= Role.assistant.rank
}

// All that can happen to a note is that it goes out, once.
pub fn only_goes_out(old_note: Note, new_note: Note?) -> Bool {
  old_note.fate is :live and new_note is some(note) and note == Note { ..old_note, fate: note.fate }
}

pub fn is_fair_withdrawal(tx: Tx, note: Note) -> Bool { note.author_id == tx.user_id }
