// How the rules and the proofs read a note's saved words. A request reads them by access.stet,
// which is kept apart so that these can check it.
import server/private_rows { Private }
import ./rows { Wording }
import ./same_words
import ./state { State }

// Returns a note's words in the form in which they're compared.
pub fn key(db: State, note_id: Str) -> Text? {
  stored = try db.wordings.get(note_id)
  same_words.key(try stored.read(private_rows.read_as(stored.owner))?.text)
}

// A note has these words on this scene, and it stands, is on hold or was overruled.
pub spec fn says(db: State, note_id: Str, scene_id: Str, wanted: Str) -> Bool {
  db.notes.row(note_id) is some(note)
    and note.scene_id == scene_id
    and note.fate is not :withdrawn
    and key(db, note_id) == wanted
}

pub spec fn has_exactly(db: State, note_id: Str, scene_id: Str, text: Str) -> Bool {
  db.notes.row(note_id) is some(note)
    and note.scene_id == scene_id
    and note.fate is not :withdrawn
    and db.wordings.row(note_id) is some(words)
    and opened(words) == text
}

pub spec fn opened(stored: Private<Wording>) -> Text? {
  stored.read(private_rows.read_as(stored.owner))?.text
}
