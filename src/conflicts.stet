// Pairing two notes as a conflict, and finding whom it goes to.
import calls
import server/backend { Tx, User }
import ./access
import ./notes
import ./rows { Conflict, Remark }
import ./shown
import ./shown { Route, ShownConflict }
import ./state { State }

export query one(user: User, db: State, id: Text) -> ShownConflict { shown.conflict(db, user, id) }

// Shows whom two notes would go to, so that an artist can see that before pairing them.
export query route(_user: User, db: State, first: Text, second: Text) -> Route {
  shown.route(db, first, second)
}

export mutation pair(
  edit db: State,
  edit tx: Tx,
  first: Text,
  second: Text,
  reason: Remark,
) -> Text {
  access.permit(tx.role, :pair_notes)
  if first == second { fail calls.invalid("Choose two different notes.") }
  (first_note, second_note) = (notes.note(db, first), notes.note(db, second))
  if first_note.scene_id != second_note.scene_id {
    fail calls.invalid("Those notes are on different scenes.")
  }

  if first_note.fate is not :live or second_note.fate is not :live {
    fail calls.invalid("One of those notes no longer stands, so they no longer conflict.")
  }

  if db.conflicts.all_with_key(it => it.holds, first).values().any(it => it.is_about(second)) {
    fail calls.invalid("Those two notes have already been paired.")
  }

  id = tx.new_id()
  db.conflicts.insert(id, Conflict {
    scene_id: first_note.scene_id,
    first,
    second,
    raised_by: tx.user_id,
    raised_at: tx.now,
    reason,
  })

  id
}

pub fn conflict(db: State, id: Str) -> Conflict {
  db.conflicts.get(id) else fail calls.not_found("There's no such conflict.")
}
