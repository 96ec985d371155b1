// What makes a change to one row fair. `State.rules` puts every changed row through these,
// whichever mutation changed it. They don't ask access.stet, so a mistake there isn't repeated
// here.
import server/saved_state { Tx }
import ../share/roles { Role }
import ./rows { Conflict, Note }
import ./state { State }

pub fn is_fair_new_note(before: State, after: State, tx: Tx, id: Str, note: Note) -> Bool {
  note.author_id == tx.user_id
    and note.fate is :live
    and after.scenes.has(note.scene_id)
    and after.wordings.has(id)
    and match note.settles {
      none => tx.role >= Role.assistant.rank
      some(conflict_id) => {
        just_settled(before, after, conflict_id)?.ruling?.outcome == some(:replaced(id))
      }
    }
}

// All that can happen to a note is that it goes out, once.
pub fn only_goes_out(old_note: Note, new_note: Note?) -> Bool {
  old_note.fate is :live and new_note is some(note) and note == Note { ..old_note, fate: note.fate }
}

pub fn is_fair_withdrawal(before: State, tx: Tx, id: Str, note: Note) -> Bool {
  note.author_id == tx.user_id and not before.is_in_open_conflict(id)
}

pub fn is_fair_tick(after: State, tx: Tx, note_id: Str, builder: Text?) -> Bool {
  tx.role < Role.assistant.rank
    and (builder is none or builder == tx.user_id)
    and after.is_live(note_id)
    and not after.is_in_open_conflict(note_id)
}

pub fn is_fair_pair(after: State, tx: Tx, conflict: Conflict) -> Bool {
  conflict.raised_by == tx.user_id
    and conflict.ruling is none
    and tx.role < Role.assistant.rank
    and is_live_on(after, conflict.scene_id, conflict.first)
    and is_live_on(after, conflict.scene_id, conflict.second)
}

pub fn is_settled_by_decider(
  before: State,
  tx: Tx,
  old_conflict: Conflict,
  new_conflict: Conflict?,
) -> Bool {
  conflict = new_conflict else return false
  old_conflict.ruling is none
    and conflict == Conflict { ..old_conflict, ruling: conflict.ruling }
    and conflict.ruling?.by == tx.user_id
    and before.decider(conflict.first, conflict.second) == tx.user_id
}

pub fn is_carried_out(before: State, after: State, id: Str, conflict: Conflict) -> Bool {
  ruling = conflict.ruling else return true
  (is_first_live, is_second_live) = (after.is_live(conflict.first), after.is_live(conflict.second))
  match ruling.outcome {
    :picked(note_id) => {
      conflict.is_about(note_id)
        and is_first_live == (note_id == conflict.first)
        and is_second_live == (note_id == conflict.second)
    }
    :replaced(note_id) => {
      not is_first_live
        and not is_second_live
        and is_live_on(after, conflict.scene_id, note_id)
        and after.notes.get(note_id)?.settles == id
    }
    :closed => not before.is_live(conflict.first) and not before.is_live(conflict.second)
  }
}

// Returns a conflict if it's this change that settles it.
pub fn just_settled(before: State, after: State, id: Str) -> Conflict? {
  (old_conflict, conflict) = (try before.conflicts.get(id), try after.conflicts.get(id))
  if old_conflict.ruling is none and conflict.ruling is not none { conflict } else { none }
}

fn is_live_on(db: State, scene_id: Str, note_id: Str) -> Bool {
  db.notes.get(note_id) is some(note) and note.fate is :live and note.scene_id == scene_id
}
