// Posting and withdrawing notes. A note can't be edited, since artists build from its exact words.
import calls { Edit }
import unicode
import server/backend { Tx }
import server/private_rows { Private }
import ../share/roles { Role }
import ./access
import ./copies
import ./crew
import ./note_words
import ./rows { Label, Note, NoteText, Wording }
import ./same_words
import ./scenes
import ./specs
import ./state { State }
import ./take_downs

// These are parts, and not modules, so that their calls' addresses stay under /_calls/notes.
part moves, ticks

export mutation post(edit db: State, edit tx: Tx, scene_id: Text, text: NoteText) -> Text {
  // An artist is refused before any words are read, so they can't use this to check a guess.
  claim before access.note_saying(_, _, _) { (old tx).role > Role.artist.rank }

  access.permit(tx.role, :post_notes)
  add(edit db, edit tx, scene_id, text)
}

export mutation withdraw(edit db: State, edit tx: Tx, id: Text) {
  saved = note(db, id)
  access.permit_author(tx.user_id, tx.role, :withdraw, saved, db.status(id, saved))
  db.notes.put(id, Note { ..saved, fate: :withdrawn })
}

// Saves a note in the caller's name, unless it's a copy, and returns its id.
pub fn add(
  edit db: State,
  edit tx: Tx,
  scene_id: Str,
  text: NoteText,
  settles: Str? = none,
) -> Text {
  // The proofs that no mutation saves a copy rest on these.
  claim if succeeds { note_words.key(db, result) == same_words.key(text) }
  claim if succeeds {
    every other_id: Text {
      not note_words.says(old db, other_id, scene_id, same_words.key(text))
    }
  }

  claim if specs.has_no_copies(old db) { specs.has_no_copies(db) }

  _ = (scenes.scene(db, scene_id), crew.member(db, tx.user_id))
  copies.check_is_new(db, scene_id, text, :written)

  // An exact copy has the same key, and so would have been found.
  prove every other_id: Text {
    if note_words.has_exactly(db, other_id, scene_id, text) {
      note_words.says(db, other_id, scene_id, same_words.key(text))
    }
  }

  prove every other_id: Text { not note_words.has_exactly(db, other_id, scene_id, text) }
  id = tx.new_id()
  db.notes.insert(id, Note { scene_id, author_id: tx.user_id, posted_at: tx.now, settles })
  db.wordings.insert(id, Private(tx.user_id, Wording { text }))
  proof specs.new_words_make_no_copies(old db, db, id, scene_id, text)
  id
}

pub fn note(db: State, id: Str) -> Note {
  db.notes.get(id) else fail calls.not_found("There's no such note.")
}

pub fn check_stands(db: State, id: Str) {
  match db.status(id, note(db, id)) {
    :stands => {}
    :on_hold => fail calls.invalid("That note has been put on hold.")
    else => fail calls.invalid("That note no longer stands.")
  }
}
