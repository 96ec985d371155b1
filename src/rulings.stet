// Settling a conflict.
import calls { Seen }
import server/backend { Tx }
import ./access
import ./conflicts
import ./notes
import ./rules
import ./rows { Conflict, Note, Outcome, Ruling }
import ./specs
import ./state { Notes, State }

pub type NoteText = rows.NoteText
pub type Remark = rows.Remark

pub type Choice = pick(Text) | replace(NoteText) | both_stand | close

// What a decider has to have seen. Either note may be overruled in another of its conflicts while
// they think.
pub data Question { key id: Text, is_first_live: Bool, is_second_live: Bool }

pub fn question(db: State, id: Str, conflict: Conflict) -> Question {
  Question {
    id,
    is_first_live: db.is_live(conflict.first),
    is_second_live: db.is_live(conflict.second),
  }
}

export mutation settle(
  edit db: State,
  edit tx: Tx,
  seen: Seen<Question>,
  choice: Choice,
  remark: Remark,
) {
  // A decider may be an artist. Only their replacement is compared with the saved notes, and no
  // other artist gets that far. privacy.stet proves that nothing else depends on an overruled one.
  claim before access.note_saying(_, _, compared) {
    access.permit_ruling(_, (old tx).user_id, _) returned _
      and choice is :replace(text)
      and compared == text
  }

  // "Both stand" changes no note's fate or tick.
  claim if choice is :both_stand { identical(db, State { ..old db, conflicts: db.conflicts }) }

  id = seen.value.id
  conflict = conflicts.conflict(db, id)
  access.permit_ruling(db, tx.user_id, conflict)
  seen.check_unchanged(
    question(db, id, conflict),
    message: "One of these notes has just been overruled in another conflict. Look again before you decide.",
  )

  outcome = carry_out(edit db, edit tx, id, conflict, choice)
  ruling = Ruling { by: tx.user_id, at: tx.now, outcome, remark }
  db.conflicts.put(id, Conflict { ..conflict, ruling })
}

fn carry_out(edit db: State, edit tx: Tx, id: Str, conflict: Conflict, choice: Choice) -> Outcome {
  proved require db.notes.has(conflict.first) and db.notes.has(conflict.second)
  claim if succeeds { rules.leaves_what_it_says(old db, db, id, conflict, result) }
  claim if succeeds { specs.has_the_right_take_downs(old db, db) }

  // A replacement still isn't a copy once the two notes have been overruled.
  claim if succeeds {
    every new_id: Text {
      if (old db).notes.row(new_id) is none and db.notes.row(new_id) is some(note) {
        rules.has_fresh_words(db, new_id, note)
      }
    }
  }

  match choice {
    :pick(note_id) => {
      if not conflict.is_about(note_id) { fail calls.invalid("That note isn't in this conflict.") }
      if not db.is_live(note_id) {
        fail calls.invalid("That note was overruled, and can't return.")
      }

      overrule(edit db.notes, conflict.other_than(note_id), id)
      :picked(note_id)
    }
    :replace(text) => {
      note_id = notes.add(edit db, edit tx, conflict.scene_id, text, settles: id)
      overrule(edit db.notes, conflict.first, id)
      overrule(edit db.notes, conflict.second, id)
      prove db.notes.row(note_id) is some(note) and rules.has_fresh_words(db, note_id, note)
      :replaced(note_id)
    }
    :both_stand => {
      if not db.is_live(conflict.first) or not db.is_live(conflict.second) {
        fail calls.invalid("One of these notes was overruled, and can't return.")
      }

      :both_stand
    }
    :close => {
      if db.is_live(conflict.first) or db.is_live(conflict.second) {
        fail calls.invalid("Pick a note, or write a replacement.")
      }

      :closed
    }
  }
}

// A note that's already out keeps the ruling that put it out.
fn overrule(edit saved: Notes, note_id: Str, conflict_id: Str) {
  note = saved.get(note_id) else panic("a conflict's notes exist")
  if note.fate is :live {
    saved.put(note_id, Note { ..note, fate: :overruled(conflict_id) })
  }
}
