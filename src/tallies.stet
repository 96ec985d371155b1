// How far a scene's notes have got.
import ./state { State }

// `to_build` and `built` together are the notes that stand.
pub data Tally { to_build: Size = 0, built: Size = 0, on_hold: Size = 0, to_take_down: Size = 0 }

pub fn Tally.is_ready(self) -> Bool {
  @built > 0 and @to_build == 0 and @on_hold == 0 and @to_take_down == 0
}

pub fn of_scene(db: State, scene_id: Str) -> Tally {
  var tally = Tally {}
  for (id, note) in db.notes.all_with_key(it => it.scene, scene_id).to_list() {
    match db.status(id, note) {
      :stands if db.builders.has(id) => tally.built += 1
      :stands => tally.to_build += 1
      :on_hold => tally.on_hold += 1
      :overruled | :withdrawn => if db.has_open_take_down(id) { tally.to_take_down += 1 }
    }
  }

  tally
}
