// Scenery that's still on the wall after its note was overruled or withdrawn.
import ./state { State }

// Gives the ids of a scene's take-downs, oldest note first.
pub fn on_scene(db: State, scene_id: Str) -> List<Text> {
  db.notes.all_with_key(it => it.scene, scene_id).keys().filter(id => db.has_take_down(id))
}
