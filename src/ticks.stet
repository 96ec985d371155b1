// Ticking a note as built, labelling the tick, and unticking it.
part of notes

// `seen_on` is the scene whose board the artist is looking at, and `seen_label` is the label that
// it shows. Either is only checked if it's given.
export mutation set_built(
  edit db: State,
  edit tx: Tx,
  id: Text,
  is_built: Bool,
  seen_on: Text? = none,
  seen_label: Label? = none,
) {
  // An artist never removes a label that they weren't shown, and so weren't asked about.
  claim if seen_label is some(seen) and (old db).label(id) != seen {
    db.label(id) == (old db).label(id)
  }

  access.permit(tx.role, :build)
  check_stands(db, id)
  check_board_is_current(db, id, is_built, seen_on, seen_label)
  if is_built { tick(edit db, id, tx.user_id) } else { untick(edit db, id) }
}

fn check_board_is_current(db: State, id: Str, is_built: Bool, seen_on: Text?, seen_label: Label?) {
  // Scenery that was built for one scene mustn't count toward another's being Ready.
  if seen_on is some(scene_id) and note(db, id).scene_id != scene_id {
    fail calls.invalid("That note has been moved to another scene.")
  }

  // Only unticking removes a label.
  if not is_built
      and seen_label is some(seen)
      and db.labels.get(id) is some(label)
      and label != seen {
    fail calls.invalid(
      "That tick has just been given a new label. Look again before you untick it."
    )
  }
}

// The first artist to tick a note keeps the credit.
fn tick(edit db: State, id: Str, artist_id: Str) {
  if not db.builders.has(id) { db.builders.insert(id, artist_id) }
}

fn untick(edit db: State, id: Str) {
  db.builders.remove(id)
  db.labels.remove(id)
  take_downs.reopen_if_kept_for(edit db, id)
}

// A blank label clears it.
export mutation set_label(edit db: State, edit tx: Tx, id: Text, change: Edit<Label>) -> Label {
  access.permit(tx.role, :label)
  if note(db, id).fate is not :live { fail calls.invalid("That note no longer stands.") }
  if not db.builders.has(id) { fail calls.invalid("That note isn't ticked as built.") }

  label = change.over(db.label(id))
  if unicode.trim(label).is_empty() { db.labels.remove(id) } else { db.labels.put(id, label) }
  db.label(id)
}
