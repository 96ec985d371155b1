// What's proved of all the rows at once. None of this runs, so unlike rules.stet it's free to go
// through whole tables.
import ./note_words { has_exactly, opened }
import ./reporting
import ./rows { Conflict }
import ./state { State }

// ## Copies

// Words that are on hold or overruled in one note don't also stand in another. This compares them
// exactly, so that it doesn't share a mistake in `note_words.key`.
pub spec fn has_no_copies(db: State) -> Bool {
  every id: Text {
    every other_id: Text {
      if db.notes.row(id) is some(note)
          and db.notes.row(other_id) is some(other)
          and note.scene_id == other.scene_id
          and note.fate is not :withdrawn
          and other.fate is not :withdrawn
          and db.wordings.row(id) is some(words)
          and db.wordings.row(other_id) is some(other_words)
          and opened(words) == opened(other_words) {
        other_id == id
      }
    }
  }
}

pub proof fn new_words_make_no_copies(
  before: State,
  after: State,
  id: Text,
  scene_id: Str,
  text: Str,
) {
  require has_exactly(after, id, scene_id, text)
  require every other_id: Text { not has_exactly(before, other_id, scene_id, text) }
  require every other_id: Text {
    other_id == id
      or (after.notes.row(other_id) == before.notes.row(other_id)
        and after.wordings.row(other_id) == before.wordings.row(other_id))
  }

  claim if has_no_copies(before) { has_no_copies(after) }
}

// ## Take-downs

// A take-down lasts for good, with its builder and its label. The only way to gain one is for a
// ticked note to go out, and that always makes one.
pub spec fn has_the_right_take_downs(before: State, after: State) -> Bool {
  every id: Text {
    if before.has_take_down(id)
        or (before.is_live(id) and before.builders.row(id) is not none and not after.is_live(id)) {
      after.has_take_down(id)
        and after.builders.row(id) == before.builders.row(id)
        and after.labels.row(id) == before.labels.row(id)
    } else {
      not after.has_take_down(id)
    }
  }
}

// A change that closes or reopens a take-down changes no note and no conflict, and so no hold.
pub spec fn take_downs_decide_nothing(before: State, after: State) -> Bool {
  identical(before.closings, after.closings)
    or (identical(before.notes, after.notes) and identical(before.conflicts, after.conflicts))
}

// ## Handovers

// A change to the crew passes no open conflict to someone else unrecorded.
pub spec fn has_every_handover(before: State, after: State) -> Bool {
  reporting.is_unchanged(before.crew, after.crew) or every id: Text {
    if before.conflicts.row(id) is some(conflict) and conflict.ruling is none {
      has_handover_if_passed(before, after, id, conflict)
    }
  }
}

pub spec fn has_handover_if_passed(
  before: State,
  after: State,
  id: Text,
  conflict: Conflict,
) -> Bool {
  if before.decider(conflict.first, conflict.second) is some(from)
      and after.decider(conflict.first, conflict.second) is some(to)
      and from != to {
    after.handovers.row((id, before.handovers.count_under(id))) is some(handover)
      and handover.from.id == from
      and handover.to.id == to
  }
}
