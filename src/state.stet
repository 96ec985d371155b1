// What the server saves, and the rules that it follows. Rows are held in memory, and each change is
// synced to a log on disk before the reply is sent.
import server/members
import server/private_rows { Private }
import server/saved_state
import server/store
import ../share/roles { Role }
import ./handovers
import ./reporting
import ./reporting { Crew }
import ./rows {
  Closing, ClosingIndexes, Conflict, ConflictIndexes, Handover, Label, Note, NoteIndexes, Scene,
  SceneIndexes, Wording,
}
import ./rules
import ./specs
import ./summons
import ./take_down_mail

pub type Scenes = store.Table<Text, Scene, store.InMemory, SceneIndexes>
pub type Notes = store.Table<Text, Note, store.InMemory, NoteIndexes>

pub type State {
  pub crew: Crew = store.Table(),
  pub scenes: Scenes = store.Table(),
  pub notes: Notes = store.Table(),
  pub wordings: store.Table<Text, Private<Wording>> = store.Table(),  // by the note's id
  pub builders: store.Table<Text, Text> = store.Table(),  // The artist who built each note, if any.
  pub labels: store.Table<Text, Label> = store.Table(),  // by the id of a ticked note
  pub conflicts: store.Table<Text, Conflict, store.InMemory, ConflictIndexes> = store.Table(),

  // The key is the take-down's id. One that has no row here is open.
  pub closings: store.Table<Text, Closing, store.InMemory, ClosingIndexes> = store.Table(),

  // The key is the conflict's id, and how many it had before this one.
  pub handovers: store.Table<(Text, Int), Handover> = store.Table(),
}

pub State is store.Tables

pub type Status = stands | on_hold | overruled | withdrawn

// A hold isn't saved on the note, so it can't disagree with the conflicts.
pub fn State.status(self, id: Str, note: Note) -> Status {
  claim (result is :on_hold) == (note.fate is :live and @has_open_conflict_about(id))
  claim (result is :stands) == (note.fate is :live and not @has_open_conflict_about(id))

  match note.fate {
    :live => if @is_in_open_conflict(id) { :on_hold } else { :stands }
    :overruled(_) => :overruled
    :withdrawn => :withdrawn
  }
}

pub fn State.is_live(self, note_id: Str) -> Bool {
  // The rules and the mutations both call this and the next two, so only their claims would notice
  // a mistake in them.
  claim result == (@notes.row(note_id) is some(note) and note.fate is :live)

  @notes.get(note_id)?.fate == some(:live)
}

pub fn State.is_in_open_conflict(self, note_id: Str) -> Bool {
  claim result == @has_open_conflict_about(note_id)

  @conflicts.count_by(it => it.holds, note_id) > 0
}

// A take-down is the tick that a note took out with it, and goes by that note's id. It isn't saved
// apart from those, so it can't be missed or made twice.
pub fn State.has_take_down(self, note_id: Str) -> Bool {
  claim result
    == (@notes.row(note_id)?.fate is some(:overruled(_) | :withdrawn)
      and @builders.row(note_id) is not none)

  @builders.has(note_id) and @notes.get(note_id) is some(note) and note.fate is not :live
}

pub fn State.has_open_take_down(self, note_id: Str) -> Bool {
  claim result == (@has_take_down(note_id) and @closings.row(note_id) is none)

  @has_take_down(note_id) and not @closings.has(note_id)
}

// This is "" if the note has none.
pub fn State.label(self, note_id: Str) -> Label { @labels.get(note_id) else "" }

pub fn State.has_posted(self, id: Str) -> Bool {
  claim result == any note_id: Text { @notes.row(note_id)?.author_id == id }

  @notes.count_by(it => it.author, id) > 0
}

// Returns whom a conflict between two notes goes to, as the tree is now.
pub fn State.decider(self, first: Str, second: Str) -> Text? {
  claim if @notes.row(first) is some(one) and @notes.row(second) is some(other) {
    result == reporting.decider(@crew, one.author_id, other.author_id)
  }

  claim if @is_valid() and @notes.row(first) is some(one) and @notes.row(second) is some(other) {
    result is some(id) and reporting.has_authority(@crew, id, one.author_id, other.author_id)
  }

  (first_note, second_note) = (try @notes.get(first), try @notes.get(second))
  reporting.decider(@crew, first_note.author_id, second_note.author_id)
}

spec fn State.has_open_conflict_about(self, note_id: Str) -> Bool {
  any id: Text {
    @conflicts.row(id) is some(conflict)
      and conflict.ruling is none
      and (conflict.first == note_id or conflict.second == note_id)
  }
}

// What's true of the saved rows between any two changes.
pub spec fn State.is_valid(self) -> Bool {
  reporting.is_one_tree(@crew) and @authors_are_on_crew() and @paired_notes_exist()
}

spec fn State.authors_are_on_crew(self) -> Bool {
  every id: Text {
    if @notes.row(id) is some(note) { @crew.row(note.author_id) is not none }
  }
}

spec fn State.paired_notes_exist(self) -> Bool {
  every id: Text {
    if @conflicts.row(id) is some(conflict) {
      @notes.row(conflict.first) is not none and @notes.row(conflict.second) is not none
    }
  }
}

pub proof fn new_state_is_valid() { claim State {}.is_valid() }

pub const database = saved_state.Database<State>.new()

// People sign in with an email address that they've shown is theirs. Their session is in a cookie.
pub const store_options: saved_state.Options = saved_state.Options {
  members: members.Options {
    token_transport: :cookie,
    names: :confirmed_emails,
    top_role: Role.producer.rank,  // This lets one producer remove another who has left.
  },
}

pub State is saved_state.Stored {
  keeps_members = true
  keeps_jobs = true
  staff_role = Role.producer.rank  // Only a producer can call an export that takes `Staff`.

  fn add_to_change(before: State, edit after: State, edit tx: saved_state.Tx) {
    claim handovers.only_gains_true_handovers(before, old after, after, tx)

    // This isn't among the rules, whose guard would have to route every open conflict again.
    claim if reporting.all_reach_top(before.crew, after.crew) {
      specs.has_every_handover(before, after)
    }

    // The invariants are about to refuse such a change, and its lines have no end to walk to.
    if not reporting.all_reach_top(before.crew, after.crew) { return }

    handovers.record(before, edit after, tx)
    summons.queue_for_change(before, after, edit tx)
    take_down_mail.queue_for_change(before, after, edit tx)
  }

  // This runs after every change, whichever mutation or job made it. If a rule is broken, nothing
  // is saved. `stet prove` also shows that no mutation breaks one that has a `proved require`.
  fn rules(before: State, after: State, edit tx: saved_state.Tx) {
    // A new table won't compile until it's listed here, so that its rules aren't forgotten.
    State {
      crew: _,
      scenes: _,
      notes: _,
      wordings: _,
      builders: _,
      labels: _,
      closings: _,
      conflicts: _,
      handovers: _,
    } = after

    crew_and_scene_rules(before, after, edit tx)
    note_rules(before, after, edit tx)
    tick_rules(before, after, edit tx)
    take_down_rules(before, after, edit tx)
    conflict_rules(before, after, edit tx)
    handover_rules(before, after, edit tx)
    account_rules(after, edit tx)

    // These are about all the rows at once. They're proved, and never run.
    if not tx.skips_proof {
      // `invariants` would refuse a change that broke this. No mutation gets that far.
      proved require if before.is_valid() { after.is_valid() }

      // This isn't part of `is_valid`, so that a copy in older rows doesn't stop a start.
      proved require if specs.has_no_copies(before) { specs.has_no_copies(after) }

      proved require specs.has_the_right_take_downs(before, after)
      proved require specs.take_downs_decide_nothing(before, after)
    }
  }

  // These run after every change too, and on all the rows when a new release starts.
  fn invariants(before: State, after: State, edit checks: saved_state.Checks) {
    State { crew, notes, conflicts, .. } = after

    lines_end = reporting.all_reach_top(before.crew, crew)
    checks.guard_rule("everyone's line of bosses ends at the top", lines_end)
    has_one_top = reporting.has_one_top(crew)
    checks.guard_rule("one person is at the top, and they haven't left", has_one_top)

    authors_exist = notes.all_new_values(before.notes, note => note.author_id, id => crew.has(id))
      and crew.all_changes(
        before.crew,
        (id, _, member) => member is not none or not after.has_posted(id),
      )
    checks.guard_rule("a note's author is on the crew list", authors_exist)

    // `rules` lets no note be removed.
    notes_exist = conflicts.all_new_values(
      before.conflicts,
      conflict => (copy conflict.first, copy conflict.second),
      ((first, second)) => notes.has(first) and notes.has(second),
    )
    checks.guard_rule("a conflict's notes exist", notes_exist)

    // So those guards let no release start on rows that aren't valid.
    proved require if before.is_valid()
        and checks.have_passed()
        and lines_end
        and has_one_top
        and authors_exist
        and notes_exist {
      after.is_valid()
    }
  }
}

// ## The rules for a change

// Each rule has a name, and picks out the changed rows that it's about. Unless a line says it all,
// rules.stet says what makes such a row fair. The prover needs each verdict to have a name, which
// the next line requires.

fn crew_and_scene_rules(before: State, after: State, edit tx: saved_state.Tx) {
  crew_kept = tx.keeps_rule(
    "only a producer changes the crew",
    after.crew.all_changes(before.crew, (_, _, _) => tx.role >= Role.producer.rank),
  )
  proved require crew_kept

  scenes_kept = tx.keeps_rule(
    "only a head or a producer adds or edits a scene, and none is removed",
    after.scenes.all_changes(before.scenes, (_, _, scene) => {
      scene is not none and tx.role >= Role.head.rank
    }),
  )
  proved require scenes_kept
}

fn note_rules(before: State, after: State, edit tx: saved_state.Tx) {
  posts_kept = tx.keeps_rule(
    "a note is posted in its author's own name, by someone who may post it",
    after.notes.all_changes(before.notes, (id, old_note, new_note) => {
      old_note is not none
        or (new_note is some(note) and rules.is_fair_new_note(before, after, tx, id, note))
    }),
  )
  proved require posts_kept

  reposts_kept = tx.keeps_rule(
    "a new or moved note isn't a copy of one on its scene, unless that was withdrawn",
    after.notes.all_changes(before.notes, (id, old_note, new_note) => {
      note = new_note else return true
      old_note?.scene_id == note.scene_id or rules.has_fresh_words(after, id, note)
    }),
  )
  proved require reposts_kept

  notes_kept = tx.keeps_rule(
    "a note only moves or goes out, and once it's out it never returns",
    after.wordings.all_old_rows(before.wordings, _ => false)
      and after.notes.all_changes(before.notes, (_, old_note, new_note) => {
        rules.only_moves_or_goes_out(old_note else return true, new_note)
      }),
  )
  proved require notes_kept

  moves_kept = tx.keeps_rule(
    "only its author moves a note, to a scene that exists, and not while it's ticked or on hold",
    after.notes.all_changes(before.notes, (id, old_note, new_note) => {
      (some(earlier), some(note)) = (old_note, new_note) else return true
      note.scene_id == earlier.scene_id or rules.is_fair_move(before, after, tx, id, note)
    }),
  )
  proved require moves_kept

  withdrawals_kept = tx.keeps_rule(
    "only its author withdraws a note, and not while it's on hold",
    after.notes.all_changes(before.notes, (id, _, new_note) => {
      note = new_note else return true
      note.fate is not :withdrawn or rules.is_fair_withdrawal(before, tx, id, note)
    }),
  )
  proved require withdrawals_kept
}

fn tick_rules(before: State, after: State, edit tx: saved_state.Tx) {
  ticks_kept = tx.keeps_rule(
    "only an artist ticks a note as built, in their own name, and only while it stands",
    after.builders.all_changes(
      before.builders,
      (id, _, builder) => rules.is_fair_tick(after, tx, id, builder),
    ),
  )
  proved require ticks_kept

  credits_kept = tx.keeps_rule(
    "the first artist to tick a note keeps the credit",
    after.builders.all_changes(
      before.builders,
      (_, first, second) => first is none or second is none,
    ),
  )
  proved require credits_kept

  labels_kept = tx.keeps_rule(
    "only an artist changes a label, on a ticked note that isn't out, and it goes with its tick",
    after.labels.all_changes(
      before.labels,
      (id, _, label) => rules.is_fair_label(after, tx, id, label),
    )
      and after.builders.all_changes(
        before.builders,
        (id, _, builder) => rules.loses_label_if_unticked(after, id, builder),
      ),
  )
  proved require labels_kept
}

fn take_down_rules(before: State, after: State, edit tx: saved_state.Tx) {
  closings_kept = tx.keeps_rule(
    "only an artist closes an open take-down, in their own name, or reopens a closed one",
    after.closings.all_changes(before.closings, (id, old_closing, new_closing) => {
      rules.is_fair_closing(before, tx, id, old_closing, new_closing)
    }),
  )
  proved require closings_kept

  keepings_kept = tx.keeps_rule(
    "a take-down is kept for a note on its scene as that's ticked, and reopens as it's unticked",
    after.closings.all_changes(before.closings, (id, old_closing, new_closing) => {
      rules.is_fair_keeping(before, after, id, old_closing, new_closing)
    })
      and after.builders.all_changes(
        before.builders,
        (id, _, builder) => rules.reopens_if_unticked(after, id, builder),
      ),
  )
  proved require keepings_kept
}

fn conflict_rules(before: State, after: State, edit tx: saved_state.Tx) {
  pairs_kept = tx.keeps_rule(
    "a conflict is raised by an artist, between two live notes on one scene",
    after.conflicts.all_changes(before.conflicts, (_, old_conflict, new_conflict) => {
      old_conflict is not none or rules.is_fair_pair(after, tx, new_conflict else return true)
    }),
  )
  proved require pairs_kept

  repeats_kept = tx.keeps_rule(
    "two notes aren't paired again while their conflict is open",
    after.conflicts.all_changes(
      before.conflicts,
      (id, _, conflict) => rules.is_only_open_pair(after, id, conflict else return true),
    ),
  )
  proved require repeats_kept

  deciders_kept = tx.keeps_rule(
    "all that can happen to a conflict is that its decider settles it, once",
    after.conflicts.all_changes(before.conflicts, (_, old_conflict, new_conflict) => {
      rules.is_settled_by_decider(before, tx, old_conflict else return true, new_conflict)
    }),
  )
  proved require deciders_kept

  rulings_kept = tx.keeps_rule(
    "a ruling leaves just the notes that it says stand",
    after.conflicts.all_changes(before.conflicts, (id, _, new_conflict) => {
      rules.is_carried_out(before, after, id, new_conflict else return true)
    }),
  )
  proved require rulings_kept

  losers_kept = tx.keeps_rule(
    "a note is only overruled by the ruling on one of its own conflicts",
    after.notes.all_changes(before.notes, (id, _, new_note) => {
      some(:overruled(conflict_id)) = new_note?.fate else return true
      rules.has_just_lost(before, after, id, conflict_id)
    }),
  )
  proved require losers_kept
}

fn handover_rules(before: State, after: State, edit tx: saved_state.Tx) {
  history_kept = tx.keeps_rule(
    "a handover never changes",
    after.handovers.all_old_rows(before.handovers, _ => false),
  )
  proved require history_kept

  handovers_kept = tx.keeps_rule(
    "a new handover says truly from whom, to whom, when and by whom a conflict has passed",
    after.handovers.all_changes(before.handovers, (key, old_handover, new_handover) => {
      old_handover is not none
        or rules.is_true_handover(before, after, tx, key, new_handover else return true)
    }),
  )
  proved require handovers_kept
}

// These two are only checked, since a proof can't see into the accounts.
fn account_rules(after: State, edit tx: saved_state.Tx) {
  tx.guard_rule(
    "only a producer gives roles",
    tx.members.new_roles().is_empty() or tx.role >= Role.producer.rank,
  )

  // This reads every account, since one can change with no change to its row in the crew.
  tx.guard_rule(
    "the crew and the accounts have the same people, and the same ones have left",
    rules.accounts_match_crew(after, tx),
  )
}
