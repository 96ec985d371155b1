// How far a scene's notes have got.
import ./rows { Note }
import ./state { State }

// `to_build` and `built` together are the notes that stand.
pub data Tally { to_build: Size = 0, built: Size = 0, on_hold: Size = 0, to_take_down: Size = 0 }

pub fn Tally.is_ready(self) -> Bool {
  @built > 0 and @to_build == 0 and @on_hold == 0 and @to_take_down == 0
}

pub fn of_scene(db: State, scene_id: Str) -> Tally {
  claim result.is_ready() == is_ready_to_shoot(db, scene_id)

  // Scenery that nobody wants is never on the wall of a scene that's marked Ready.
  claim if result.is_ready() {
    every id: Text {
      if db.notes.row(id) is some(note)
          and note.scene_id == scene_id
          and db.builders.row(id) is not none {
        note.fate is :live or db.closings.row(id) is not none
      }
    }
  }

  var tally = Tally {}
  notes = db.notes.all_with_key(it => it.scene, scene_id).to_list()
  prove every (id, note) in notes { db.notes.row(id) == note and note.scene_id == scene_id }
  for done, (id, note) in notes {
    invariant (tally.built > 0) == any (other_id, other) in notes[..done] {
      db.status(other_id, other) is :stands and db.builders.row(other_id) is not none
    }

    invariant (tally.to_build + tally.on_hold + tally.to_take_down == 0)
      == every (other_id, other) in notes[..done] { needs_nothing(db, other_id, other) }

    match db.status(id, note) {
      :stands if db.builders.has(id) => tally.built += 1
      :stands => tally.to_build += 1
      :on_hold => tally.on_hold += 1
      :overruled | :withdrawn => if db.has_open_take_down(id) { tally.to_take_down += 1 }
    }
  }

  prove if tally.is_ready() {
    every id: Text {
      if db.notes.row(id) is some(note) and note.scene_id == scene_id {
        notes.has((id, note)) and needs_nothing(db, id, note)
      }
    }
  }

  tally
}

// At least one note stands, all that stand are built, none is on hold, and no take-down is open.
pub spec fn is_ready_to_shoot(db: State, scene_id: Str) -> Bool {
  (any id: Text {
    db.notes.row(id) is some(note) and note.scene_id == scene_id and db.status(id, note) is :stands
  })
    and every id: Text {
      if db.notes.row(id) is some(note) and note.scene_id == scene_id {
        needs_nothing(db, id, note)
      }
    }
}

spec fn needs_nothing(db: State, id: Str, note: Note) -> Bool {
  (db.status(id, note) is not :stands or db.builders.row(id) is not none)
    and db.status(id, note) is not :on_hold
    and not db.has_open_take_down(id)
}
