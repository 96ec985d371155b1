// What makes a change fair, in the order in which `State.rules` asks. That puts every change
// through these, whichever mutation made it. They don't ask access.stet, so a mistake there isn't
// repeated here.
import server/saved_state { Tx }
import ../share/roles { Role }
import ./note_words
import ./rows { Closing, Conflict, Handover, Label, Note, Outcome }
import ./state { State }

// ## Notes

pub fn is_fair_new_note(before: State, after: State, tx: Tx, id: Str, note: Note) -> Bool {
  note.author_id == tx.user_id
    and note.fate is :live
    and note.moved_from is none
    and after.scenes.has(note.scene_id)
    and after.wordings.has(id)
    and match note.settles {
      none => tx.role >= Role.assistant.rank
      some(conflict_id) => {
        just_settled(before, after, conflict_id)?.ruling?.outcome == some(:replaced(id))
      }
    }
}

// No other note on its scene has the same words, unless that one was withdrawn.
pub fn has_fresh_words(after: State, id: Str, note: Note) -> Bool {
  claim result
    == not (note_words.key(after, id) is some(key) and any other_id: Text {
      other_id != id and note_words.says(after, other_id, note.scene_id, key)
    })

  key = note_words.key(after, id) else return true
  on_scene = after.notes.all_with_key(it => it.scene, note.scene_id).to_list()
  prove every (other_id, other) in on_scene {
    after.notes.row(other_id) == other and other.scene_id == note.scene_id
  }

  not on_scene.any(((other_id, other)) => {
    other_id != id and other.fate is not :withdrawn and note_words.key(after, other_id) == key
  })
}

// All that can happen to a note is that it moves, or that it goes out, once.
pub fn only_moves_or_goes_out(old_note: Note, new_note: Note?) -> Bool {
  note = new_note else return false
  if old_note.fate is not :live { return false }
  if note.scene_id == old_note.scene_id { return note == Note { ..old_note, fate: note.fate } }
  note == Note { ..old_note, scene_id: note.scene_id, moved_from: old_note.scene_id }
}

pub fn is_fair_move(before: State, after: State, tx: Tx, id: Str, note: Note) -> Bool {
  note.author_id == tx.user_id
    and tx.role >= Role.assistant.rank
    and not before.is_in_open_conflict(id)
    and not before.builders.has(id)
    and after.scenes.has(note.scene_id)
}

pub fn is_fair_withdrawal(before: State, tx: Tx, id: Str, note: Note) -> Bool {
  note.author_id == tx.user_id
    and tx.role >= Role.assistant.rank
    and not before.is_in_open_conflict(id)
}

// ## Ticks and labels

pub fn is_fair_tick(after: State, tx: Tx, note_id: Str, builder: Text?) -> Bool {
  tx.role < Role.assistant.rank
    and (builder is none or builder == tx.user_id)
    and after.is_live(note_id)
    and not after.is_in_open_conflict(note_id)
}

pub fn is_fair_label(after: State, tx: Tx, note_id: Str, label: Label?) -> Bool {
  tx.role < Role.assistant.rank
    and after.is_live(note_id)
    and (label is none or after.builders.has(note_id))
}

pub fn loses_label_if_unticked(after: State, note_id: Str, builder: Text?) -> Bool {
  builder is not none or not after.labels.has(note_id)
}

// ## Take-downs

pub fn is_fair_closing(
  before: State,
  tx: Tx,
  id: Str,
  old_closing: Closing?,
  new_closing: Closing?,
) -> Bool {
  tx.role < Role.assistant.rank and match (old_closing, new_closing) {
    (none, some(closing)) =>
      before.has_take_down(id) and closing.by == tx.user_id and closing.at == tx.now
    (some(_), none) => true
    else => false
  }
}

// A keeping ends as its note is unticked, and begins as that's ticked. The rule about ticks sees to
// it that the note stands, and is ticked in the caller's name.
pub fn is_fair_keeping(
  before: State,
  after: State,
  id: Str,
  old_closing: Closing?,
  new_closing: Closing?,
) -> Bool {
  if old_closing?.kept_for is some(note_id) { return not after.builders.has(note_id) }
  note_id = new_closing?.kept_for else return true
  before.notes.get(id) is some(out)
    and is_live_on(after, out.scene_id, note_id)
    and not before.builders.has(note_id)
    and after.builders.has(note_id)
    and after.labels.get(note_id) == before.labels.get(id)
}

pub fn reopens_if_unticked(after: State, note_id: Str, builder: Text?) -> Bool {
  builder is not none or after.closings.find(it => it.kept_for, note_id) is none
}

// ## Conflicts

pub fn is_fair_pair(after: State, tx: Tx, conflict: Conflict) -> Bool {
  conflict.raised_by == tx.user_id
    and conflict.ruling is none
    and tx.role < Role.assistant.rank
    and is_live_on(after, conflict.scene_id, conflict.first)
    and is_live_on(after, conflict.scene_id, conflict.second)
}

// No other open conflict is between the same two notes, whichever way round.
pub fn is_only_open_pair(after: State, id: Str, conflict: Conflict) -> Bool {
  claim result
    == (conflict.ruling is not none or every other_id: Text {
      if after.conflicts.row(other_id) is some(other)
          and other.ruling is none
          and other.is_about(conflict.first)
          and other.is_about(conflict.second) {
        other_id == id
      }
    })

  if conflict.ruling is not none { return true }
  holding_first = after.conflicts.all_with_key(it => it.holds, conflict.first).to_list()
  holding_first.all(((other_id, other)) => other_id == id or not other.is_about(conflict.second))
}

pub fn is_settled_by_decider(
  before: State,
  tx: Tx,
  old_conflict: Conflict,
  new_conflict: Conflict?,
) -> Bool {
  conflict = new_conflict else return false
  old_conflict.ruling is none
    and conflict == Conflict { ..old_conflict, ruling: conflict.ruling }
    and conflict.ruling?.by == tx.user_id
    and before.decider(conflict.first, conflict.second) == tx.user_id
}

pub fn is_carried_out(before: State, after: State, id: Str, conflict: Conflict) -> Bool {
  ruling = conflict.ruling else return true
  leaves_what_it_says(before, after, id, conflict, ruling.outcome)
}

pub fn leaves_what_it_says(
  before: State,
  after: State,
  id: Str,
  conflict: Conflict,
  outcome: Outcome,
) -> Bool {
  (is_first_live, is_second_live) = (after.is_live(conflict.first), after.is_live(conflict.second))
  match outcome {
    :picked(note_id) => {
      conflict.is_about(note_id)
        and is_first_live == (note_id == conflict.first)
        and is_second_live == (note_id == conflict.second)
    }
    :replaced(note_id) => {
      not is_first_live
        and not is_second_live
        and is_live_on(after, conflict.scene_id, note_id)
        and after.notes.get(note_id)?.settles == id
    }
    :both_stand => is_first_live and is_second_live
    :closed => not before.is_live(conflict.first) and not before.is_live(conflict.second)
  }
}

pub fn has_just_lost(before: State, after: State, note_id: Str, conflict_id: Str) -> Bool {
  just_settled(before, after, conflict_id) is some(conflict) and conflict.is_about(note_id)
}

// ## Handovers

pub fn is_true_handover(
  before: State,
  after: State,
  tx: Tx,
  key: (Text, Int),
  handover: Handover,
) -> Bool {
  (id, place) = key
  Handover { from, to, by, at } = handover
  conflict = before.conflicts.get(id) else return false
  conflict.ruling is none
    and place == before.handovers.count_under(id)
    and from.id != to.id
    and before.decider(conflict.first, conflict.second) == from.id
    and after.decider(conflict.first, conflict.second) == to.id
    and by.id == tx.user_id
    and at == tx.now
    and before.crew.get(from.id)?.name == from.name
    and after.crew.get(to.id)?.name == to.name
    and after.crew.get(by.id)?.name == by.name
}

// ## Accounts

// Otherwise a conflict could wait for someone who can't sign in, or someone who has left could.
pub fn accounts_match_crew(after: State, tx: Tx) -> Bool {
  accounts = tx.members.list().items
  accounts.size == after.crew.size()
    and accounts.all(account => after.crew.get(account.id)?.has_left == account.disabled)
}

// ## Helpers

// Returns a conflict if it's this change that settles it.
fn just_settled(before: State, after: State, id: Str) -> Conflict? {
  (old_conflict, conflict) = (try before.conflicts.get(id), try after.conflicts.get(id))
  if old_conflict.ruling is none and conflict.ruling is not none { conflict } else { none }
}

fn is_live_on(db: State, scene_id: Str, note_id: Str) -> Bool {
  db.notes.get(note_id) is some(note) and note.fate is :live and note.scene_id == scene_id
}
