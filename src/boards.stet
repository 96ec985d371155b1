// A scene's board, which has all that's been said about it.
import server/backend { User }
import ./scenes
import ./scenes { Slate }
import ./shown
import ./shown { ShownConflict, ShownNote, ShownTakeDown }
import ./state { State }
import ./take_downs
import ./tallies

// The newest notes come first. An artist's board has none that were overruled or withdrawn.
pub data Board {
  slate: Slate,
  notes: List<ShownNote>,
  conflicts: List<ShownConflict>,
  take_downs: List<ShownTakeDown>,
  is_ready: Bool,
}

export query of_scene(user: User, db: State, scene_id: Text) -> Board {
  claim if succeeds { result.is_ready == tallies.is_ready_to_shoot(db, scene_id) }

  slate = scenes.slate_of(scenes.scene(db, scene_id))
  note_ids = db.notes.all_with_key(it => it.scene, scene_id).reversed().keys()
  notes = shown.each_note(db, user, note_ids).filter(note => note.text is not none)
  conflict_ids = db.conflicts.all_with_key(it => it.scene, scene_id).keys()
  Board {
    slate,
    notes,
    conflicts: shown.each_conflict(db, user, conflict_ids),
    take_downs: shown.each_take_down(db, user, take_downs.on_scene(db, scene_id)),
    is_ready: tallies.of_scene(db, scene_id).is_ready(),
  }
}
