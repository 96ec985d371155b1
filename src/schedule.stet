// Every scene, with how far its notes have got.
import fields
import time
import tzdata
import extra/text_order
import server/backend { Now, User }
import ./crew
import ./rows { Scene }
import ./state { State }

const stage_zone = "Europe/Budapest"

// `to_build` and `built` together are the notes that stand. `waiting_for` names the deciders of the
// scene's open conflicts.
pub data SceneRow {
  key id: Text,
  number: Text,
  title: Text,
  shoots_on: time.Date?,
  to_build: Int = 0,
  built: Int = 0,
  on_hold: Int = 0,
  to_take_down: Int = 0,
  waiting_for: Text,
}

pub SceneRow is fields.Fields

// The scenes are in the order of their numbers.
pub data Schedule { today: time.Date, scenes: List<SceneRow> }

export query all(_user: User, db: State, now: Now) -> Schedule {
  zone = tzdata.load(stage_zone) else panic("tzdata has Budapest")
  var scenes = db.scenes.all().to_list().map(((id, scene)) => scene_row(db, id, scene))
  text_order.sort_by(edit scenes, row => row.number)
  Schedule { today: zone.to_local(now).date, scenes }
}

fn scene_row(db: State, id: Str, scene: Scene) -> SceneRow {
  Scene { number, title, shoots_on } = scene
  var row = SceneRow { id, number, title, shoots_on, waiting_for: deciders(db, id).join(", ") }
  for (note_id, note) in db.notes.all_with_key(it => it.scene, id).to_list() {
    match db.status(note_id, note) {
      :stands if db.builders.has(note_id) => row.built += 1
      :stands => row.to_build += 1
      :on_hold => row.on_hold += 1
      :overruled | :withdrawn => if db.has_open_take_down(note_id) { row.to_take_down += 1 }
    }
  }

  row
}

// Names each of them once.
fn deciders(db: State, scene_id: Str) -> List<Text> {
  var ids = List<Text>()
  for conflict in db.conflicts.all_with_key(it => it.scene, scene_id).values() {
    if conflict.ruling is not none { continue }
    id = db.decider(conflict.first, conflict.second) else panic("every conflict has a decider")
    if not ids.has(id) { ids.push(id) }
  }

  ids.map(id => copy crew.member(db, id).name)
}
