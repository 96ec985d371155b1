// Posting, withdrawing and building notes. A note can't be edited, since artists build from its
// exact words.
import calls
import unicode
import server/backend { Tx }
import server/private_rows { Private }
import ../share/roles { Role }
import ./access
import ./crew
import ./rows { Note, NoteText, Wording }
import ./rules
import ./scenes
import ./state { State }

export mutation post(edit db: State, edit tx: Tx, scene_id: Text, text: NoteText) -> Text {
  // An artist is refused before any words are read, so they can't use this to check a guess.
  claim before access.words_of(_, _, _) { (old tx).role > Role.artist.rank }

  access.permit(tx.role, :post_notes)
  if repeats_overruled_note(db, tx.role, scene_id, text) {
    fail calls.invalid("That note was overruled on this scene, and can't return.", field: "text")
  }

  add(edit db, edit tx, scene_id, text)
}

export mutation withdraw(edit db: State, edit tx: Tx, id: Text) {
  saved = note(db, id)
  if access.withdrawal_refusal(tx.user_id, tx.role, saved, db.status(id, saved)) is some(reason) {
    fail calls.forbidden(reason)
  }

  db.notes.put(id, Note { ..saved, fate: :withdrawn })
}

// The first artist to tick a note keeps the credit, and any artist can untick it.
export mutation set_built(edit db: State, edit tx: Tx, id: Text, is_built: Bool) {
  access.permit(tx.role, :build)
  match db.status(id, note(db, id)) {
    :stands => {}
    :on_hold => fail calls.invalid("That note has been put on hold.")
    else => fail calls.invalid("That note no longer stands.")
  }

  if not is_built {
    db.builders.remove(id)
  } else if not db.builders.has(id) {
    db.builders.insert(id, tx.user_id)
  }
}

// Saves a note in the caller's name, and returns its id.
pub fn add(
  edit db: State,
  edit tx: Tx,
  scene_id: Str,
  text: NoteText,
  settles: Str? = none,
) -> Text {
  _ = (scenes.scene(db, scene_id), crew.member(db, tx.user_id))
  id = tx.new_id()
  db.notes.insert(id, Note { scene_id, author_id: tx.user_id, posted_at: tx.now, settles })
  db.wordings.insert(id, Private(tx.user_id, Wording { text }))
  id
}

fn repeats_overruled_note(db: State, rank: Int, scene_id: Str, text: Str) -> Bool {
  claim if rank > Role.artist.rank {
    result == rules.was_overruled(db, scene_id, unicode.name_key(text))
  }

  new_words = unicode.name_key(text)
  db.notes.all_with_key(it => it.scene, scene_id).to_list().any(((id, earlier)) => {
    earlier.fate is :overruled(_)
      and access.words_of(db, rank, id) is some(words)
      and unicode.name_key(words) == new_words
  })
}

pub fn note(db: State, id: Str) -> Note {
  db.notes.get(id) else fail calls.not_found("There's no such note.")
}
