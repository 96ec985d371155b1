// The film's scenes, which the notes are posted on.
import calls { Edit }
import time
import unicode
import server/backend { Tx }
import ./access
import ./rows { Scene, SceneNumber, SceneTitle }
import ./state { Scenes, State }

// What's written on a scene's slate.
pub data Slate { number: SceneNumber, title: SceneTitle, shoots_on: time.Date? }

export mutation add(edit db: State, edit tx: Tx, slate: Slate) -> Text {
  access.permit(tx.role, :edit_scenes)
  id = tx.new_id()
  save(edit db, id, slate)
  id
}

export mutation change(edit db: State, edit tx: Tx, id: Text, edited: Edit<Slate>) -> Slate {
  access.permit(tx.role, :edit_scenes)
  slate = edited.over(slate_of(scene(db, id)))
  save(edit db, id, slate)
  slate
}

pub fn scene(db: State, id: Str) -> Scene {
  db.scenes.get(id) else fail calls.not_found("There's no such scene.")
}

// This takes only the one table, so that the proofs in privacy.stet needn't look inside it.
pub fn number_of(saved: Scenes, id: Str) -> Text {
  saved.get(id)?.number else panic("no scene is ever removed")
}

pub fn slate_of(saved: Scene) -> Slate {
  Slate { number: saved.number, title: saved.title, shoots_on: saved.shoots_on }
}

fn save(edit db: State, id: Str, slate: Slate) {
  Slate { number, title, shoots_on } = slate
  if db.scenes.find(it => it.number, unicode.name_key(number)) is some((other_id, other))
      and other_id != id {
    fail calls.invalid("Scene {other.number} is already on the board.", field: "number")
  }

  db.scenes.put(id, Scene { number, title, shoots_on })
}
