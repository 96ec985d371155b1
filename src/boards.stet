// A scene's board, which has all that's been said about it.
import server/backend { User }
import ./scenes
import ./scenes { Slate }
import ./shown
import ./shown { ShownConflict, ShownNote }
import ./state { State }

// The newest notes come first. An artist's board has none that were overruled or withdrawn.
pub data Board { slate: Slate, notes: List<ShownNote>, conflicts: List<ShownConflict> }

export query of_scene(user: User, db: State, scene_id: Text) -> Board {
  slate = scenes.slate_of(scenes.scene(db, scene_id))
  note_ids = db.notes.all_with_key(it => it.scene, scene_id).reversed().keys()
  notes = note_ids.map(id => shown.note(db, user, id)).filter(note => note.text is not none)
  conflict_ids = db.conflicts.all_with_key(it => it.scene, scene_id).keys()
  Board { slate, notes, conflicts: conflict_ids.map(id => shown.conflict(db, user, id)) }
}
