// Proves that nothing an artist is sent depends on the words of a note that's out. Nothing calls
// this code. main.stet lists the only exports that read any words, and each query there needs a
// proof here.
import server/backend { User }
import server/private_rows { Private }
import ../share/roles { Role }
import ./boards
import ./conflicts
import ./inbox
import ./rows { Wording }
import ./shown
import ./state { State }

pub data Rewrite { note_id: Text, words: Private<Wording> }

// Each of these rewrites such a note, and finds no difference in the reply or the refusal. If a
// query filters or sorts its lists, the prover is first shown that those agree.
pub fn board_hides_words(
  edit db: State,
  user: User,
  rewrite: Rewrite,
  scene_id: Text,
) -> ProofOnly<Bool> fails nothing {
  claim result

  if not is_hidden_from(db, user, rewrite.note_id) { return proof_only(true) }
  note_ids = db.notes.all_with_key(it => it.scene, scene_id).reversed().keys()
  conflict_ids = db.conflicts.all_with_key(it => it.scene, scene_id).keys()
  lists = (shown.each_note(db, user, note_ids), shown.each_conflict(db, user, conflict_ids))
  before = outcome(() => boards.of_scene(user, db, scene_id))
  db.wordings.put(rewrite.note_id, rewrite.words)
  new_lists = (shown.each_note(db, user, note_ids), shown.each_conflict(db, user, conflict_ids))
  prove identical(lists, new_lists)
  after = outcome(() => boards.of_scene(user, db, scene_id))
  proof_only(identical(before, after))
}

pub fn conflict_hides_words(
  edit db: State,
  user: User,
  rewrite: Rewrite,
  id: Text,
) -> ProofOnly<Bool> fails nothing {
  claim result

  if not is_hidden_from(db, user, rewrite.note_id) { return proof_only(true) }
  before = outcome(() => conflicts.one(user, db, id))
  db.wordings.put(rewrite.note_id, rewrite.words)
  after = outcome(() => conflicts.one(user, db, id))
  proof_only(identical(before, after))
}

pub fn inbox_hides_words(edit db: State, user: User, rewrite: Rewrite) -> ProofOnly<Bool>
    fails nothing {
  claim result

  if not is_hidden_from(db, user, rewrite.note_id) { return proof_only(true) }
  open = db.conflicts.all_by(it => it.open_since).keys()
  settled = db.conflicts.all_by(it => it.settled_at).reversed().limit(inbox.recent_rulings).keys()
  lists = (shown.each_conflict(db, user, open), shown.each_conflict(db, user, settled))
  before = outcome(() => inbox.all(user, db))
  db.wordings.put(rewrite.note_id, rewrite.words)
  new_lists = (shown.each_conflict(db, user, open), shown.each_conflict(db, user, settled))
  prove identical(lists.0, new_lists.0)
  prove identical(lists.1, new_lists.1)
  after = outcome(() => inbox.all(user, db))
  proof_only(identical(before, after))
}

// This doesn't ask access.stet, or a mistake there would change the rule along with the code.
fn is_hidden_from(db: State, user: User, note_id: Str) -> Bool {
  user.role <= Role.artist.rank and db.notes.get(note_id)?.fate is some(:overruled(_) | :withdrawn)
}

type Outcome<T, E> = replied(T) | refused(E)

fn outcome<T, E>(call: fn() -> T fails E) -> Outcome<T, E> {
  :replied(call() catch refusal { return :refused(refusal) })
}
