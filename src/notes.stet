// Posting, withdrawing, moving, building and labelling notes. A note can't be edited, since artists
// build from its exact words.
import calls { Edit }
import unicode
import server/backend { Tx }
import server/private_rows { Private }
import ../share/roles { Role }
import ./access
import ./copies
import ./crew
import ./rows { Label, Note, NoteText, Wording }
import ./rules
import ./same_words
import ./scenes
import ./state { State }

export mutation post(edit db: State, edit tx: Tx, scene_id: Text, text: NoteText) -> Text {
  // An artist is refused before any words are read, so they can't use this to check a guess.
  claim before access.note_saying(_, _, _) { (old tx).role > Role.artist.rank }

  access.permit(tx.role, :post_notes)
  add(edit db, edit tx, scene_id, text)
}

export mutation withdraw(edit db: State, edit tx: Tx, id: Text) {
  saved = note(db, id)
  access.permit_author(tx.user_id, tx.role, :withdraw, saved, db.status(id, saved))
  db.notes.put(id, Note { ..saved, fate: :withdrawn })
}

// The note keeps its id, and with that its place among the others by time of posting.
export mutation move(edit db: State, edit tx: Tx, id: Text, scene_id: Text) {
  claim succeeds == can_move(old db, old tx, id, scene_id)
  claim if fails or (old db).notes.row(id)?.scene_id == scene_id {
    identical(db, old db)
  } else {
    (old db).notes.row(id) is some(earlier)
      and db.notes.row(id) == Note { ..earlier, scene_id, moved_from: earlier.scene_id }
  }

  // No note is lost or doubled, and nothing else changes.
  claim identical(db, State { ..old db, notes: db.notes })
  claim every other_id: Text {
    other_id == id or db.notes.row(other_id) == (old db).notes.row(other_id)
  }

  // Scenery never counts for a scene that it wasn't built for, and nobody gets out of a conflict by
  // taking their note elsewhere.
  claim if db.builders.row(id) is not none { identical(db, old db) }
  claim every conflict_id: Text {
    if db.conflicts.row(conflict_id) is some(conflict) and conflict.ruling is none {
      db.notes.row(conflict.first) == (old db).notes.row(conflict.first)
        and db.notes.row(conflict.second) == (old db).notes.row(conflict.second)
    }
  }

  // As with `post`, an artist is refused before any words are read.
  claim before access.words_of(_, _, _) { (old tx).role > Role.artist.rank }
  claim before access.note_saying(_, _, _) { (old tx).role > Role.artist.rank }

  saved = note(db, id)
  access.permit_author(tx.user_id, tx.role, :move, saved, db.status(id, saved))
  if db.builders.has(id) {
    fail calls.invalid(
      "That note is ticked as built, so it can't be moved until an artist unticks it."
    )
  }

  if scene_id == saved.scene_id { return }
  scene = scenes.scene(db, scene_id)

  // Otherwise a held or overruled note could be posted on another scene, and moved back.
  text = access.words_of(db, tx.role, id) else panic("every note has words")
  copies.check_is_new(db, scene_id, text, :moved_to(scene.number))
  db.notes.put(id, Note { ..saved, scene_id, moved_from: saved.scene_id })
}

spec fn can_move(db: State, tx: Tx, id: Str, scene_id: Str) -> Bool {
  db.notes.row(id) is some(saved)
    and saved.author_id == tx.user_id
    and tx.role > Role.artist.rank
    and db.status(id, saved) is :stands
    and db.builders.row(id) is none
    and (scene_id == saved.scene_id
      or (db.scenes.row(scene_id) is not none
        and rules.words_key(db, id) is some(key)
        and not any other_id: Text { rules.says(db, other_id, scene_id, key) }))
}

// The first artist to tick a note keeps the credit, and any artist can untick it. That reopens a
// take-down that was kept for it. `seen_on` is the scene whose board the artist is looking at, and
// `seen_label` is the label that it shows.
export mutation set_built(
  edit db: State,
  edit tx: Tx,
  id: Text,
  is_built: Bool,
  seen_on: Text? = none,
  seen_label: Label? = none,
) {
  // An artist never removes a label that they weren't shown, and so weren't asked about.
  claim if seen_label is some(seen) and (old db).label(id) != seen {
    db.label(id) == (old db).label(id)
  }

  access.permit(tx.role, :build)
  check_stands(db, id)

  // Scenery that was built for one scene mustn't count toward another's being Ready.
  if seen_on is some(scene_id) and note(db, id).scene_id != scene_id {
    fail calls.invalid("That note has been moved to another scene.")
  }

  if not is_built {
    if seen_label is some(seen) and db.labels.get(id) is some(label) and label != seen {
      fail calls.invalid(
        "That tick has just been given a new label. Look again before you untick it."
      )
    }

    db.builders.remove(id)
    db.labels.remove(id)
    if db.closings.find(it => it.kept_for, id) is some((take_down_id, _)) {
      db.closings.remove(take_down_id)
    }
  } else if not db.builders.has(id) {
    db.builders.insert(id, tx.user_id)
  }
}

pub fn check_stands(db: State, id: Str) {
  match db.status(id, note(db, id)) {
    :stands => {}
    :on_hold => fail calls.invalid("That note has been put on hold.")
    else => fail calls.invalid("That note no longer stands.")
  }
}

// A blank label clears it.
export mutation set_label(edit db: State, edit tx: Tx, id: Text, change: Edit<Label>) -> Label {
  access.permit(tx.role, :label)
  if note(db, id).fate is not :live { fail calls.invalid("That note no longer stands.") }
  if not db.builders.has(id) { fail calls.invalid("That note isn't ticked as built.") }

  label = change.over(db.label(id))
  if unicode.trim(label).is_empty() { db.labels.remove(id) } else { db.labels.put(id, label) }
  db.label(id)
}

// Saves a note in the caller's name, unless it's a copy, and returns its id.
pub fn add(
  edit db: State,
  edit tx: Tx,
  scene_id: Str,
  text: NoteText,
  settles: Str? = none,
) -> Text {
  // The proofs that no mutation saves a copy rest on these.
  claim if succeeds { rules.words_key(db, result) == same_words.key(text) }
  claim if succeeds {
    every other_id: Text {
      not rules.says(old db, other_id, scene_id, same_words.key(text))
    }
  }

  claim if rules.has_no_copies(old db) { rules.has_no_copies(db) }

  _ = (scenes.scene(db, scene_id), crew.member(db, tx.user_id))
  copies.check_is_new(db, scene_id, text, :written)

  // An exact copy has the same key, and so would have been found.
  prove every other_id: Text {
    if rules.has_exactly(db, other_id, scene_id, text) {
      rules.says(db, other_id, scene_id, same_words.key(text))
    }
  }

  prove every other_id: Text { not rules.has_exactly(db, other_id, scene_id, text) }
  id = tx.new_id()
  db.notes.insert(id, Note { scene_id, author_id: tx.user_id, posted_at: tx.now, settles })
  db.wordings.insert(id, Private(tx.user_id, Wording { text }))
  proof rules.new_words_make_no_copies(old db, db, id, scene_id, text)
  id
}

pub fn note(db: State, id: Str) -> Note {
  db.notes.get(id) else fail calls.not_found("There's no such note.")
}
