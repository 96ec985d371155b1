// Moving a note that was posted on the wrong scene.
part of notes

// The note keeps its id, and with that its place among the others by time of posting.
export mutation move(edit db: State, edit tx: Tx, id: Text, scene_id: Text) {
  claim succeeds == can_move(old db, old tx, id, scene_id)
  claim if fails or (old db).notes.row(id)?.scene_id == scene_id {
    identical(db, old db)
  } else {
    (old db).notes.row(id) is some(earlier)
      and db.notes.row(id) == Note { ..earlier, scene_id, moved_from: earlier.scene_id }
  }

  // No note is lost or doubled, and nothing else changes.
  claim identical(db, State { ..old db, notes: db.notes })
  claim every other_id: Text {
    other_id == id or db.notes.row(other_id) == (old db).notes.row(other_id)
  }

  // Scenery never counts for a scene that it wasn't built for, and nobody gets out of a conflict by
  // taking their note elsewhere.
  claim if db.builders.row(id) is not none { identical(db, old db) }
  claim every conflict_id: Text {
    if db.conflicts.row(conflict_id) is some(conflict) and conflict.ruling is none {
      db.notes.row(conflict.first) == (old db).notes.row(conflict.first)
        and db.notes.row(conflict.second) == (old db).notes.row(conflict.second)
    }
  }

  // As with `post`, an artist is refused before any words are read.
  claim before access.words_of(_, _, _) { (old tx).role > Role.artist.rank }
  claim before access.note_saying(_, _, _) { (old tx).role > Role.artist.rank }

  saved = note(db, id)
  access.permit_author(tx.user_id, tx.role, :move, saved, db.status(id, saved))
  if db.builders.has(id) {
    fail calls.invalid(
      "That note is ticked as built, so it can't be moved until an artist unticks it."
    )
  }

  if scene_id == saved.scene_id { return }
  scene = scenes.scene(db, scene_id)

  // Otherwise a held or overruled note could be posted on another scene, and moved back.
  text = access.words_of(db, tx.role, id) else panic("every note has words")
  copies.check_is_new(db, scene_id, text, :moved_to(scene.number))
  db.notes.put(id, Note { ..saved, scene_id, moved_from: saved.scene_id })
}

spec fn can_move(db: State, tx: Tx, id: Str, scene_id: Str) -> Bool {
  db.notes.row(id) is some(saved)
    and saved.author_id == tx.user_id
    and tx.role > Role.artist.rank
    and db.status(id, saved) is :stands
    and db.builders.row(id) is none
    and (scene_id == saved.scene_id
      or (db.scenes.row(scene_id) is not none
        and note_words.key(db, id) is some(key)
        and not any other_id: Text { note_words.says(db, other_id, scene_id, key) }))
}
