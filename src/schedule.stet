// Every scene, with how far its notes have got.
import fields
import time
import tzdata
import extra/text_order
import server/backend { Now, User }
import ./crew
import ./rows { Scene }
import ./state { State }
import ./tallies
import ./tallies { Tally }

const stage_zone = "Europe/Budapest"

// `waiting_for` names the deciders of the scene's open conflicts.
pub data SceneRow {
  key id: Text,
  number: Text,
  title: Text,
  shoots_on: time.Date?,
  to_build: Int,
  built: Int,
  on_hold: Int,
  to_take_down: Int,
  is_ready: Bool,
  waiting_for: Text,
}

pub SceneRow is fields.Fields

// The scenes are in the order of their numbers.
pub data Schedule { today: time.Date, scenes: List<SceneRow> }

export query all(_user: User, db: State, now: Now) -> Schedule {
  zone = tzdata.load(stage_zone) else panic("tzdata has Budapest")
  var scenes = db.scenes.all().to_list().map(((id, scene)) => scene_row(db, id, scene))
  text_order.sort_by(edit scenes, row => row.number)
  Schedule { today: zone.to_local(now).date, scenes }
}

fn scene_row(db: State, id: Str, scene: Scene) -> SceneRow {
  claim if succeeds { result.is_ready == tallies.is_ready_to_shoot(db, id) }

  Scene { number, title, shoots_on } = scene
  tally = tallies.of_scene(db, id)
  Tally { to_build, built, on_hold, to_take_down } = tally
  SceneRow {
    id,
    number,
    title,
    shoots_on,
    to_build,
    built,
    on_hold,
    to_take_down,
    is_ready: tally.is_ready(),
    waiting_for: deciders(db, id).join(", "),
  }
}

// Names each of them once.
fn deciders(db: State, scene_id: Str) -> List<Text> {
  var ids = List<Text>()
  for conflict in db.conflicts.all_with_key(it => it.scene, scene_id).values() {
    if conflict.ruling is not none { continue }
    id = db.decider(conflict.first, conflict.second) else panic("every conflict has a decider")
    if not ids.has(id) { ids.push(id) }
  }

  ids.map(id => copy crew.member(db, id).name)
}
