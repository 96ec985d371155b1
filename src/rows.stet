// The rows that the server saves. A form shows the message that follows each `where`.
import time
import unicode
import server/store

// ## The crew

pub type UserName = Text
  where not it.is_blank() and it.char_count() <= 100, "Enter a name of up to 100 characters."

pub type Job = Text where it.char_count() <= 60, "Keep the job to 60 characters."

// Only the person at the top has no boss.
pub data Member { name: UserName, job: Job, boss: Text?, has_left: Bool = false }

// The person at the top is under "", which is nobody's id.
pub data MemberIndexes { boss: store.Index<Text> }

pub MemberIndexes is store.Indexes<Text, Member> {
  fn add_keys(edit self, _id: Text, member: Member) { @boss.add(member.boss else "") }
}

// ## Scenes

pub type SceneNumber = Text
  where not it.is_blank() and it.char_count() <= 8,
    "Enter a number such as 14A, in up to 8 characters."

pub type SceneTitle = Text
  where not it.is_blank() and it.char_count() <= 120, "Enter a title of up to 120 characters."

pub data Scene { number: SceneNumber, title: SceneTitle, shoots_on: time.Date? }

pub data SceneIndexes { number: store.Index<Text> }

pub SceneIndexes is store.Indexes<Text, Scene> {
  fn add_keys(edit self, _id: Text, scene: Scene) {
    @number.add_unique(unicode.name_key(scene.number))
  }
}

// ## Notes

pub type NoteText = Text
  where not it.is_blank() and it.char_count() <= 1_000, "Write a note of up to 1,000 characters."

// A note's words are saved apart from the rest of it, so that they can be private.
pub data Wording { text: NoteText }

// An overruled note has the id of the conflict that it lost.
pub type Fate = live | withdrawn | overruled(Text)

pub data Note {
  scene_id: Text,
  author_id: Text,
  posted_at: Moment,
  fate: Fate = :live,
  settles: Text? = none,     // A replacement has the id of the conflict that it was written for.
  moved_from: Text? = none,  // The id of the scene that it was on before its last move.
}

pub data NoteIndexes { scene: store.Index<Text>, author: store.Index<Text> }

pub NoteIndexes is store.Indexes<Text, Note> {
  fn add_keys(edit self, _id: Text, note: Note) {
    @scene.add(note.scene_id)
    @author.add(note.author_id)
  }
}

// An artist's own name for what they've built, since they can't read its note once that's out.
pub type Label = Text where it.char_count() <= 100, "Keep the label to 100 characters."

// How a take-down was closed. Its scenery was kept for the note with that id, or else taken down.
pub data Closing { by: Text, at: Moment, kept_for: Text? = none }

pub data ClosingIndexes { kept_for: store.Index<Text> }

pub ClosingIndexes is store.Indexes<Text, Closing> {
  fn add_keys(edit self, _id: Text, closing: Closing) {
    if closing.kept_for is some(note_id) { @kept_for.add_unique(note_id) }
  }
}

// ## Conflicts

pub type Remark = Text where it.char_count() <= 500, "Keep this to 500 characters."

// The first two have the id of the note that's left. A conflict is just closed if both of its notes
// were overruled in others. `both_stand` overrules neither.
pub type Outcome = picked(Text) | replaced(Text) | closed | both_stand

pub data Ruling { by: Text, at: Moment, outcome: Outcome, remark: Remark }

// `first` and `second` are the notes' ids. Whom it goes to isn't saved, so that can't fall behind
// the reporting tree.
pub data Conflict {
  scene_id: Text,
  first: Text,
  second: Text,
  raised_by: Text,
  raised_at: Moment,
  reason: Remark,
  ruling: Ruling? = none,  // It's open until it has one.
} where first != second

pub fn Conflict.is_about(self, note_id: Str) -> Bool { @first == note_id or @second == note_id }

pub fn Conflict.other_than(self, note_id: Str) -> Text {
  if @first == note_id { @second } else { @first }
}

// `holds` has each note that a conflict is keeping on hold.
pub data ConflictIndexes {
  scene: store.Index<Text>,
  holds: store.Index<Text>,
  open_since: store.Index<Moment>,
  settled_at: store.Index<Moment>,
}

pub ConflictIndexes is store.Indexes<Text, Conflict> {
  fn add_keys(edit self, _id: Text, conflict: Conflict) {
    @scene.add(conflict.scene_id)
    if conflict.ruling is some(ruling) { return @settled_at.add(ruling.at) }
    @open_since.add(conflict.raised_at)
    @holds.add(conflict.first)
    @holds.add(conflict.second)
  }
}

// Someone as they were called at the time. They may since have been renamed, or their invitation
// withdrawn.
pub data Named { id: Text, name: UserName }

// An open conflict passed from one decider to another, by a producer's change to the crew.
pub data Handover { from: Named, to: Named, by: Named, at: Moment }
