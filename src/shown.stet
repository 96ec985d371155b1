// The rows as one person is shown them.
import server/backend { User }
import ./access
import ./conflicts
import ./crew
import ./notes
import ./reporting
import ./rows { Label, Ruling }
import ./rulings
import ./rulings { Question }
import ./scenes
import ./scenes { Slate }
import ./state { Scenes, State, Status }

pub data Byline { id: Text, name: Text, job: Text }

pub fn byline(db: State, id: Str) -> Byline {
  member = crew.member(db, id)
  Byline { id, name: member.name, job: if member.has_left { "Has left" } else { member.job } }
}

pub data SceneLink { id: Text, number: Text }

// `text` is none if the person may no longer read it. `moved_from` is a scene's number. `now_on` is
// the note's scene, if it's shown under another.
pub data ShownNote {
  key id: Text,
  text: Text?,
  author: Byline,
  posted_at: Moment,
  moved_from: Text?,
  now_on: SceneLink? = none,
  status: Status,
  open_conflicts: Int,
  built_by: Text?,
  label: Label,
  may_withdraw: Bool,
  may_move: Bool,
}

pub fn note(db: State, user: User, id: Str) -> ShownNote {
  saved = notes.note(db, id)
  status = db.status(id, saved)
  is_theirs_to_change = access.may_withdraw_or_move(user.id, user.role, saved, status)
  ShownNote {
    id,
    text: access.words_of(db, user.role, id),
    author: byline(db, saved.author_id),
    posted_at: saved.posted_at,
    moved_from: saved.moved_from.map(scene_id => scenes.number_of(db.scenes, scene_id)),
    status,
    open_conflicts: db.conflicts.count_by(it => it.holds, id),
    built_by: db.builders.get(id).map(artist_id => copy crew.member(db, artist_id).name),
    label: db.label(id),
    may_withdraw: is_theirs_to_change,
    may_move: is_theirs_to_change,
  }
}

// The ids come from an index, and no row that a note or a conflict names is ever removed. The proof
// in privacy.stet can't follow a `map` that may fail.
pub fn each_note(db: State, user: User, ids: [Text]) -> List<ShownNote> {
  ids.map(id => note(db, user, id) catch _ { panic("a note names a row that's missing") })
}

pub fn each_take_down(db: State, user: User, ids: [Text]) -> List<ShownTakeDown> {
  ids.map(id => take_down(db, user, id) catch _ { panic("a take-down names a row that's missing") })
}

pub fn each_conflict(db: State, user: User, ids: [Text]) -> List<ShownConflict> {
  ids.map(id => conflict(db, user, id) catch _ { panic("a conflict names a row that's missing") })
}

pub data ShownClosing { by: Text, at: Moment, kept_for: Text? }

// `overruled_in` is the id of the conflict that the note lost, or none if it was withdrawn.
pub data ShownTakeDown {
  key id: Text,
  note: ShownNote,
  overruled_in: Text?,
  closing: ShownClosing?,
}

fn take_down(db: State, user: User, id: Str) -> ShownTakeDown {
  overruled_in: Text? = if notes.note(db, id).fate is :overruled(conflict_id) {
    conflict_id
  } else {
    none
  }

  closing = db.closings.get(id)
    .map(it => ShownClosing { by: crew.member(db, it.by).name, at: it.at, kept_for: it.kept_for })
  ShownTakeDown { id, note: note(db, user, id), overruled_in, closing }
}

// The way up from each note's author to the decider. A line starts at its author and stops below
// the decider, so it's empty if they're the same person.
pub data Route { decider: Byline, first_line: List<Byline>, second_line: List<Byline> }

pub fn route(db: State, first: Str, second: Str) -> Route {
  claim if succeeds { db.decider(first, second) == result.decider.id }

  (first_note, second_note) = (notes.note(db, first), notes.note(db, second))
  found = db.decider(first, second)

  // No saved state reaches the panic here, or the one in `line_up_to`.
  prove if db.is_valid() {
    found is some(id)
      and reporting.is_at_or_above(db.crew, id, first_note.author_id)
      and reporting.is_at_or_above(db.crew, id, second_note.author_id)
  }

  decider_id = found else panic("the person at the top is above everyone")
  Route {
    decider: byline(db, decider_id),
    first_line: line_up_to(db, first_note.author_id, decider_id),
    second_line: line_up_to(db, second_note.author_id, decider_id),
  }
}

fn line_up_to(db: State, author_id: Str, decider_id: Str) -> List<Byline> {
  line = reporting.line_above(db.crew, author_id)
  end = line.find(decider_id) else panic("a decider is at or above each author")
  line[..end].map(id => byline(db, id))
}

pub type ShownOutcome = picked(ShownNote) | replaced(ShownNote) | both_stand | closed

pub data ShownRuling { by: Byline, at: Moment, outcome: ShownOutcome, remark: Text }

pub type Progress = open(Route) | settled(ShownRuling)

pub data ShownConflict {
  key id: Text,
  scene_id: Text,
  slate: Slate,
  first: ShownNote,
  second: ShownNote,
  raised_by: Byline,
  raised_at: Moment,
  reason: Text,
  progress: Progress,
  question: Question,
  may_settle: Bool,
}

pub fn conflict(db: State, user: User, id: Str) -> ShownConflict {
  saved = conflicts.conflict(db, id)
  ShownConflict {
    id,
    scene_id: saved.scene_id,
    slate: scenes.slate_of(scenes.scene(db, saved.scene_id)),
    first: note_under(db, user, saved.scene_id, saved.first),
    second: note_under(db, user, saved.scene_id, saved.second),
    raised_by: byline(db, saved.raised_by),
    raised_at: saved.raised_at,
    reason: saved.reason,
    progress: match saved.ruling {
      none => :open(route(db, saved.first, saved.second))
      some(made) => :settled(ruling(db, user, saved.scene_id, made))
    },
    question: rulings.question(db, id, saved),
    may_settle: access.may_settle(db, user.id, saved),
  }
}

fn ruling(db: State, user: User, scene_id: Str, saved: Ruling) -> ShownRuling {
  outcome: ShownOutcome = match saved.outcome {
    :picked(id) => :picked(note_under(db, user, scene_id, id))
    :replaced(id) => :replaced(note_under(db, user, scene_id, id))
    :both_stand => :both_stand
    :closed => :closed
  }

  ShownRuling { by: byline(db, saved.by), at: saved.at, outcome, remark: saved.remark }
}

// A ruling stays on the scene that it was made for, and its notes may not.
fn note_under(db: State, user: User, scene_id: Str, id: Str) -> ShownNote {
  now_on = link_if_other(db.scenes, scene_id, notes.note(db, id).scene_id)
  ShownNote { ..note(db, user, id), now_on }
}

fn link_if_other(saved: Scenes, under: Str, id: Str) -> SceneLink? {
  if id == under { return none }
  SceneLink { id, number: scenes.number_of(saved, id) }
}

// Proves that a ruling never shows a note as being on a scene that it has left. Nothing calls this.
// As a claim of `conflict` itself, it would keep the proofs in privacy.stet from looking inside.
pub fn conflict_places_its_notes(db: State, user: User, id: Text) -> ProofOnly<Bool> fails nothing {
  claim result

  shown = conflict(db, user, id) catch _ { return proof_only(true) }
  proof_only(
    says_where_it_is(db, shown.scene_id, shown.first)
      and says_where_it_is(db, shown.scene_id, shown.second)
      and if shown.progress is :settled(made)
          and made.outcome is :picked(winner) | :replaced(winner) {
            says_where_it_is(db, shown.scene_id, winner)
          }
  )
}

// A reader takes a note to be on the scene that it's shown under, unless it names another.
spec fn says_where_it_is(db: State, under: Str, shown: ShownNote) -> Bool {
  db.notes.row(shown.id) is some(saved) and match shown.now_on {
    none => saved.scene_id == under
    some(scene) => {
      scene.id == saved.scene_id
        and scene.id != under
        and db.scenes.row(scene.id)?.number == scene.number
    }
  }
}
