// Proves that nothing an artist is sent depends on the words of a note that's out. Nothing calls
// this code. main.stet lists the only exports that read any words, and each that an artist can use
// needs a proof here.
//
// Each proof makes one request in two versions of the same moment, which differ only in one note's
// words. It then compares the `real` reply with the `rewritten` one.
//
// The prover has to search through all the code that a request runs, and only just finishes. So an
// unrelated edit, even one that leaks nothing, can lose a proof here. If that happens:
// 1. Look for a real leak first, since that's reported in the same way. access.tests has scenes
//    that may find it.
// 2. Run `stet prove --thorough`, which searches for longer, and commit what it saves in proofs/.
// 3. If the edit gave a claim to a function in shown.stet, move that to a function of its own, as
//    `shown.conflict_places_its_notes` does. Pass a new helper just the tables that it needs.
// 4. Add a `prove` step which says that some part of the two replies is the same, as those below
//    do.
// Don't weaken a proof, or make it a `tested claim`, whose drawn inputs seldom find a leak.
import calls { Edit, Seen }
import server/backend { Tx, User }
import server/private_rows { Private }
import ../share/roles { Role }
import ./access
import ./boards
import ./conflicts
import ./inbox
import ./note_words
import ./notes
import ./rows { Label, Remark, Wording }
import ./rulings
import ./rulings { Choice, Question }
import ./same_words
import ./shown
import ./state { State }
import ./take_downs

// Other words for a note.
pub data Rewrite { note_id: Text, words: Private<Wording> }

// ## Reading

// The prover loses track of a list that a query filters or sorts. So this proof and the inbox's
// build those lists again, and first show that they agree.
pub fn board_hides_words(
  edit db: State,
  user: User,
  rewrite: Rewrite,
  scene_id: Text,
) -> ProofOnly<Bool> fails nothing {
  claim result

  if not is_hidden_from(db, user.role, rewrite.note_id) { return proof_only(true) }
  note_ids = db.notes.all_with_key(it => it.scene, scene_id).reversed().keys()
  conflict_ids = db.conflicts.all_with_key(it => it.scene, scene_id).keys()
  lists = (shown.each_note(db, user, note_ids), shown.each_conflict(db, user, conflict_ids))
  take_down_ids = take_downs.on_scene(db, scene_id)
  work = shown.each_take_down(db, user, take_down_ids)
  real = reply_to(() => boards.of_scene(user, db, scene_id))
  rewrite_unseen(edit db, user, rewrite)
  rewritten_lists =
    (shown.each_note(db, user, note_ids), shown.each_conflict(db, user, conflict_ids))
  rewritten_work = shown.each_take_down(db, user, take_down_ids)
  prove identical(lists.0, rewritten_lists.0)
  prove identical(lists.1, rewritten_lists.1)
  prove identical(work, rewritten_work)
  prove identical(take_down_ids, take_downs.on_scene(db, scene_id))
  rewritten = reply_to(() => boards.of_scene(user, db, scene_id))
  proof_only(identical(real, rewritten))
}

pub fn conflict_hides_words(
  edit db: State,
  user: User,
  rewrite: Rewrite,
  id: Text,
) -> ProofOnly<Bool> fails nothing {
  claim result

  if not is_hidden_from(db, user.role, rewrite.note_id) { return proof_only(true) }
  real = reply_to(() => conflicts.one(user, db, id))
  db.wordings.put(rewrite.note_id, rewrite.words)
  rewritten = reply_to(() => conflicts.one(user, db, id))
  proof_only(identical(real, rewritten))
}

pub fn inbox_hides_words(edit db: State, user: User, rewrite: Rewrite) -> ProofOnly<Bool>
    fails nothing {
  claim result

  if not is_hidden_from(db, user.role, rewrite.note_id) { return proof_only(true) }
  open = db.conflicts.all_by(it => it.open_since).keys()
  settled = db.conflicts.all_by(it => it.settled_at).reversed().limit(inbox.recent_rulings).keys()
  lists = (shown.each_conflict(db, user, open), shown.each_conflict(db, user, settled))
  real = reply_to(() => inbox.all(user, db))
  rewrite_unseen(edit db, user, rewrite)
  rewritten_lists = (shown.each_conflict(db, user, open), shown.each_conflict(db, user, settled))
  prove identical(lists.0, rewritten_lists.0)
  prove identical(lists.1, rewritten_lists.1)
  rewritten = reply_to(() => inbox.all(user, db))
  proof_only(identical(real, rewritten))
}

// The claim spares the prover from working this out again for each note in each list.
fn rewrite_unseen(edit db: State, user: User, rewrite: Rewrite) {
  proved require is_hidden_from(db, user.role, rewrite.note_id)
  claim every id: Text {
    access.words_of(old db, user.role, id) == access.words_of(db, user.role, id)
  }

  db.wordings.put(rewrite.note_id, rewrite.words)
}

// ## Writing

// A decider may be an artist. Their ruling gets the same reply, and saves the same rows, whatever a
// note that's out said. That covers its remark, and every kind of answer.
pub fn ruling_hides_words(
  edit db: State,
  edit tx: Tx,
  rewrite: Rewrite,
  seen: Seen<Question>,
  choice: Choice,
  remark: Remark,
) -> ProofOnly<Bool> fails nothing {
  claim result

  if not is_hidden_from(db, tx.role, rewrite.note_id) { return proof_only(true) }
  var rewritten_db = copy db, rewritten_tx = copy tx

  // allow(lost-edit): The copies are only compared.
  rewritten_db.wordings.put(rewrite.note_id, rewrite.words)
  if would_return(db, tx, seen.value.id, choice, rewrite.note_id)
      or would_return(rewritten_db, tx, seen.value.id, choice, rewrite.note_id) {
    return proof_only(true)
  }

  // A replacement is found to copy the same note in both, or none.
  if choice is :replace(text)
      and db.conflicts.get(seen.value.id) is some(conflict)
      and access.may_settle(db, tx.user_id, conflict) {
    (scene_id, key) = (conflict.scene_id, same_words.key(text))
    prove every id: Text {
      if id != rewrite.note_id { note_words.key(db, id) == note_words.key(rewritten_db, id) }
    }

    prove not note_words.says(db, rewrite.note_id, scene_id, key)
    prove not note_words.says(rewritten_db, rewrite.note_id, scene_id, key)
    prove every id: Text {
      note_words.says(db, id, scene_id, key) == note_words.says(rewritten_db, id, scene_id, key)
    }

    found = access.note_saying(db, scene_id, text)
    rewritten_found = access.note_saying(rewritten_db, scene_id, text)
    prove (found is none) == (rewritten_found is none)
    prove found == rewritten_found
  }

  real = reply_to(() => rulings.settle(edit db, edit tx, seen, choice, remark))

  // allow(lost-edit): The copies are only compared.
  rewritten =
    reply_to(() => rulings.settle(edit rewritten_db, edit rewritten_tx, seen, choice, remark))
  prove identical(real, rewritten)
  prove identical(tx, rewritten_tx)
  prove identical(db.conflicts, rewritten_db.conflicts)
  prove identical(db.notes, rewritten_db.notes) by { cases choice }
  proof_only(
    identical((real, tx), (rewritten, rewritten_tx))
      and differ_only_in_words(db, rewritten_db, rewrite.note_id)
  )
}

// The one exception. The decider of an open conflict offers an overruled note's words as their
// replacement, on that note's own scene. Accepting it would bring the note back.
fn would_return(db: State, tx: Tx, conflict_id: Str, choice: Choice, note_id: Str) -> Bool {
  choice is :replace(text)
    and db.conflicts.get(conflict_id) is some(conflict)
    and conflict.ruling is none
    and db.decider(conflict.first, conflict.second) == tx.user_id
    and db.notes.get(note_id) is some(note)
    and note.fate is :overruled(_)
    and note.scene_id == conflict.scene_id
    and note_words.key(db, note_id) == same_words.key(text)
}

// An artist may be a note's author. Moving it would compare its words with another scene's, so
// they get the same refusal whatever any note said.
pub fn move_hides_words(
  edit db: State,
  edit tx: Tx,
  rewrite: Rewrite,
  id: Text,
  scene_id: Text,
) -> ProofOnly<Bool> fails nothing {
  claim result

  if tx.role > Role.artist.rank { return proof_only(true) }
  real = reply_to(() => notes.move(edit db, edit tx, id, scene_id))
  db.wordings.put(rewrite.note_id, rewrite.words)
  rewritten = reply_to(() => notes.move(edit db, edit tx, id, scene_id))
  proof_only(real is :refused(_) and identical(real, rewritten))
}

// All that an artist can do to a tick or a take-down.
pub type Work =
  | tick(id: Text, is_built: Bool, seen_on: Text?, seen_label: Label?)
  | label(id: Text, change: Edit<Label>)
  | mark_down(id: Text)
  | keep(id: Text, note_id: Text)
  | reopen(id: Text)

// Each of those gets the same reply, and saves the same rows, whatever any note said.
pub fn work_hides_words(
  edit db: State,
  edit tx: Tx,
  rewrite: Rewrite,
  work: Work,
) -> ProofOnly<Bool> fails nothing {
  claim result

  var rewritten_db = copy db, rewritten_tx = copy tx

  // allow(lost-edit): The copies are only compared.
  rewritten_db.wordings.put(rewrite.note_id, rewrite.words)
  real = reply_to(() => do_work(edit db, edit tx, work))

  // allow(lost-edit): The copies are only compared.
  rewritten = reply_to(() => do_work(edit rewritten_db, edit rewritten_tx, work))
  proof_only(
    identical((real, tx), (rewritten, rewritten_tx))
      and differ_only_in_words(db, rewritten_db, rewrite.note_id)
  )
}

type WorkReply = done | labelled(Label) | closed(was_open: Bool)

fn do_work(edit db: State, edit tx: Tx, work: Work) -> WorkReply {
  match work {
    :tick(id, is_built, seen_on, seen_label) =>
      notes.set_built(edit db, edit tx, id, is_built, seen_on: seen_on, seen_label: seen_label)
    :label(id, change) => return :labelled(notes.set_label(edit db, edit tx, id, change))
    :mark_down(id) => return :closed(take_downs.mark_down(edit db, edit tx, id))
    :keep(id, note_id) => return :closed(take_downs.keep(edit db, edit tx, id, note_id))
    :reopen(id) => take_downs.reopen(edit db, edit tx, id)
  }

  :done
}

// ## Helpers

// This doesn't ask access.stet, or a mistake there would change the rule along with the code.
fn is_hidden_from(db: State, rank: Int, note_id: Str) -> Bool {
  rank <= Role.artist.rank and db.notes.get(note_id)?.fate is some(:overruled(_) | :withdrawn)
}

spec fn differ_only_in_words(one: State, other: State, note_id: Str) -> Bool {
  identical(one, State { ..other, wordings: one.wordings }) and every id: Text {
    id == note_id or one.wordings.row(id) == other.wordings.row(id)
  }
}

// A refusal could give the words away too, so it counts as a reply.
type Reply<T, E> = answered(T) | refused(E)

fn reply_to<T, E>(request: fn() -> T fails E) -> Reply<T, E> {
  :answered(request() catch refusal { return :refused(refusal) })
}
