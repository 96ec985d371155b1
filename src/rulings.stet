// Settling a conflict.
import calls { Seen }
import server/backend { Tx }
import ./access
import ./conflicts
import ./notes
import ./rows { Conflict, Note, Outcome, Ruling }
import ./state { State }

pub type NoteText = rows.NoteText
pub type Remark = rows.Remark

pub type Choice = pick(Text) | replace(NoteText) | close

// What a decider has to have seen. Either note may be overruled in another of its conflicts while
// they think.
pub data Question { key id: Text, is_first_live: Bool, is_second_live: Bool }

pub fn question(db: State, id: Str, conflict: Conflict) -> Question {
  Question {
    id,
    is_first_live: db.is_live(conflict.first),
    is_second_live: db.is_live(conflict.second),
  }
}

export mutation settle(
  edit db: State,
  edit tx: Tx,
  seen: Seen<Question>,
  choice: Choice,
  remark: Remark,
) {
  id = seen.value.id
  conflict = conflicts.conflict(db, id)
  access.permit_ruling(db, tx.user_id, conflict)
  seen.check_unchanged(
    question(db, id, conflict),
    message: "One of these notes has just been overruled in another conflict. Look again before you decide.",
  )

  outcome = carry_out(edit db, edit tx, id, conflict, choice)
  ruling = Ruling { by: tx.user_id, at: tx.now, outcome, remark }
  db.conflicts.put(id, Conflict { ..conflict, ruling })
}

fn carry_out(edit db: State, edit tx: Tx, id: Str, conflict: Conflict, choice: Choice) -> Outcome {
  match choice {
    :pick(note_id) => {
      if not conflict.is_about(note_id) { fail calls.invalid("That note isn't in this conflict.") }
      if not db.is_live(note_id) {
        fail calls.invalid("That note was overruled, and can't return.")
      }

      overrule(edit db, conflict.other_than(note_id), id)
      :picked(note_id)
    }
    :replace(text) => {
      overrule(edit db, conflict.first, id)
      overrule(edit db, conflict.second, id)
      :replaced(notes.add(edit db, edit tx, conflict.scene_id, text, settles: id))
    }
    :close => {
      if db.is_live(conflict.first) or db.is_live(conflict.second) {
        fail calls.invalid("Pick a note, or write a replacement.")
      }

      :closed
    }
  }
}

// A note that's already out keeps the ruling that put it out.
fn overrule(edit db: State, note_id: Str, conflict_id: Str) {
  note = notes.note(db, note_id)
  if note.fate is :live {
    db.notes.put(note_id, Note { ..note, fate: :overruled(conflict_id) })
  }
}
