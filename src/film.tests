// The crew and the scene that most tests start from:
//
//     Producer
//       Ilona, the director
//         Marton, who heads the camera department
//           Bence, his assistant
//         Greta, who heads design
//       Anna, an artist
import calls { Edit, Seen }
import time
import server/scenarios { TestClient }
import ./account { signed_in }
import ./boards
import ./conflicts
import ./crew
import ./main { play }
import ./notes
import ./people { id_of, invited }
import ./rows { Label }
import ./rulings { Choice, Question }
import ./scenes { Slate }
import ./schedule { SceneRow }
import ./shown { ShownNote, ShownTakeDown }
import ./state { Status }

pub data Film {
  producer: TestClient,
  ilona: TestClient,
  marton: TestClient,
  bence: TestClient,
  greta: TestClient,
  anna: TestClient,
  scene_id: Text,
}

pub fn on_set(scene: fn(Film)) { play(() => scene(new_film())) }

pub fn new_film() -> Film {
  producer = signed_in("producer")
  Film {
    ilona: invited("Ilona", :head, job: "Director").0,
    marton: invited("Marton", :head, boss: "Ilona", job: "Cinematographer").0,
    bence: invited("Bence", :assistant, boss: "Marton", job: "Gaffer").0,
    greta: invited("Greta", :head, boss: "Ilona", job: "Designer").0,
    anna: invited("Anna", :artist).0,
    scene_id: producer.send(Server.scenes.add(Slate {
      number: "14",
      title: "Market",
      shoots_on: none,
    })),
    producer,
  }
}

pub fn Film.id_of(self, name: Str) -> Text { id_of(@producer, name) }

pub fn Film.move(self, name: Str, boss: Str) {
  @producer.send(Server.crew.move(@id_of(name), @id_of(boss)))
}

// Adds a scene, and gives the same crew at work on that one.
pub fn Film.on_new_scene(self, number: Str, title: Str, shoots_on: time.Date? = none) -> Film {
  Film { ..self, scene_id: @producer.send(Server.scenes.add(Slate { number, title, shoots_on })) }
}

pub fn Film.move_here(self, author: TestClient, note_id: Str) {
  author.send(Server.notes.move(note_id, @scene_id))
}

pub fn Film.board_address(self) -> Text { "/scenes/{@scene_id}" }

pub fn Film.post(self, author: TestClient, text: Str) -> Text {
  author.send(Server.notes.post(@scene_id, text))
}

// Gives the words of each note on someone's board that has this status.
pub fn Film.notes_seen(self, reader: TestClient, status: Status) -> List<Text> {
  board = reader.send(Server.boards.of_scene(@scene_id))
  board.notes.filter(note => note.status == status).map(note => note.text else "(hidden)")
}

pub fn Film.note(self, id: Str) -> ShownNote {
  notes = @producer.send(Server.boards.of_scene(@scene_id)).notes
  copy (notes.first_where(note => note.id == id) else panic("that note isn't on the board"))
}

pub fn Film.label(self, artist: TestClient, id: Str, label: Label) {
  _ = artist.send(Server.notes.set_label(id, Edit.of(@note(id).label, label)))
}

// Ticks a note and labels it. Returns its id.
pub fn Film.build(self, artist: TestClient, id: Str, label: Label = "") -> Text {
  artist.send(Server.notes.set_built(id, true))
  if not label.is_empty() { @label(artist, id, label) }
  id
}

pub fn Film.take_downs(self, reader: TestClient) -> List<ShownTakeDown> {
  reader.send(Server.boards.of_scene(@scene_id)).take_downs
}

fn Film.row(self) -> SceneRow {
  scenes = @producer.send(Server.schedule.all()).scenes
  copy (scenes.first_where(it => it.id == @scene_id) else panic("the scene isn't listed"))
}

// To build, built, on hold and to take down.
pub fn Film.counts(self) -> (Int, Int, Int, Int) {
  row = @row()
  (row.to_build, row.built, row.on_hold, row.to_take_down)
}

// The list of scenes has to agree with the board.
pub fn Film.is_ready(self) -> Bool {
  is_ready = @producer.send(Server.boards.of_scene(@scene_id)).is_ready
  expect @row().is_ready == is_ready
  is_ready
}

pub fn Film.pair(self, first: Str, second: Str) -> Text {
  @anna.send(Server.conflicts.pair(first, second, ""))
}

// Gives the name of the person whom each open conflict has gone to, from the oldest on.
pub fn Film.deciders(self) -> List<Text> {
  board = @anna.send(Server.boards.of_scene(@scene_id))
  board.conflicts.filter_map(conflict => {
    if conflict.progress is :open(route) { some(copy route.decider.name) } else { none }
  })
}

pub fn Film.question(self, conflict_id: Str) -> Question {
  @anna.send(Server.conflicts.one(conflict_id)).question
}

// Anna looks the conflict up, so that what's refused is the ruling itself, whoever sends it.
pub fn Film.settle(self, decider: TestClient, conflict_id: Str, choice: Choice) {
  settle(decider, conflict_id, choice, shown_to: @anna)
}

// Call this directly if there's no Film, or if Anna mustn't see the notes while they're on hold.
pub fn settle(
  decider: TestClient,
  conflict_id: Str,
  choice: Choice,
  remark: Str = "",
  shown_to: TestClient? = none,
) {
  question = (shown_to else decider).send(Server.conflicts.one(conflict_id)).question
  decider.send(Server.rulings.settle(Seen.of(question), choice, remark))
}
