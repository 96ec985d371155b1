// Plays a random day on the real server, and beside it on a plain model of the brief. They have to
// agree on what's refused, on what an artist sees, and on whom each conflict is waiting for.
import server/scenarios { TestClient }
import ./crew
import ./film { Film, on_set }
import ./notes
import ./rulings { Choice }
import ./boards

// People are places in `names`. Notes and conflicts are places in the model's lists.
const names: [Str] = ["Producer", "Ilona", "Marton", "Bence", "Greta"]

type Person = Int where 0 <= it < 5
type Verdict = first | second | replace | close

// With no `impostor`, it's the model's decider who tries to settle.
type Step =
  | post(author: Person)
  | withdraw(note: u8)
  | pair(first: u8, second: u8)
  | settle(conflict: u8, verdict: Verdict, impostor: Person?)
  | move(person: Person, boss: Person)

type Day = List<Step> where it.size <= 40

data ModelNote { id: Text, author: Int, is_out: Bool = false }
data ModelConflict { id: Text, first: Int, second: Int, is_open: Bool = true }

data Model {
  bosses: List<Int> = [-1, 0, 1, 2, 1],
  notes: List<ModelNote> = [],
  conflicts: List<ModelConflict> = [],
}

fn Model.leads(self, upper: Int, lower: Int) -> Bool {
  lower >= 0 and (upper == lower or @leads(upper, @bosses[lower]))
}

fn Model.decider(self, conflict: ModelConflict) -> Int {
  (a, b) = (@notes[conflict.first].author, @notes[conflict.second].author)
  shared = [0, 1, 2, 3, 4].filter(person => @leads(person, a) and @leads(person, b))
  shared.first_where(person => shared.all(other => @leads(other, person))) else panic("no lowest")
}

fn Model.is_held(self, note: Int) -> Bool {
  @conflicts.any(it => it.is_open and (it.first == note or it.second == note))
}

// Each note's words are its place in the list, and a board has the newest first.
fn Model.live_notes(self, is_held: Bool) -> List<Text> {
  places = List.filled_by(@notes.size, i => Int(i)).reversed()
  places.filter(i => not @notes[i].is_out and @is_held(i) == is_held).map(i => "{i}")
}

fn client(film: Film, person: Int) -> TestClient {
  copy [film.producer, film.ilona, film.marton, film.bence, film.greta][person]
}

fn Model.play(edit self, film: Film, step: Step) {
  match step {
    :post(author) => {
      @notes.push(ModelNote { id: film.post(client(film, author), "{@notes.size}"), author })
    }
    :withdraw(note) => @withdraw(film, Int(note) % @notes.size)
    :pair(first, second) => @pair(film, Int(first) % @notes.size, Int(second) % @notes.size)
    :settle(conflict, verdict, impostor) => {
      @settle(film, Int(conflict) % @conflicts.size, verdict, impostor)
    }
    :move(person, boss) => {
      moving = Server.crew.move(film.id_of(names[person]), film.id_of(names[boss]))
      expect (film.producer.send(moving) fails _) == @leads(person, boss)
      if not @leads(person, boss) { @bosses[person] = boss }
    }
  }
}

fn Model.withdraw(edit self, film: Film, note: Int) {
  ModelNote { id, author, is_out } = copy @notes[note]
  is_refused = is_out or @is_held(note)
  expect (client(film, author).send(Server.notes.withdraw(id)) fails _) == is_refused
  if not is_refused { @notes[note].is_out = true }
}

fn Model.pair(edit self, film: Film, first: Int, second: Int) {
  is_paired =
    @conflicts.any(it => it.is_open and [it.first, it.second].sorted() == [first, second].sorted())
  if first == second or is_paired or @notes[first].is_out or @notes[second].is_out {
    expect film.pair(@notes[first].id, @notes[second].id) fails e and e.kind is :invalid
    return
  }

  @conflicts.push(ModelConflict {
    id: film.pair(@notes[first].id, @notes[second].id),
    first,
    second,
  })
}

fn Model.settle(edit self, film: Film, place: Int, verdict: Verdict, impostor: Person?) {
  conflict = copy @conflicts[place]
  (first, second) = (copy @notes[conflict.first], copy @notes[conflict.second])
  (choice, is_possible) = match verdict {
    :first => (Choice.pick(first.id), not first.is_out)
    :second => (Choice.pick(second.id), not second.is_out)
    :replace => (Choice.replace("{@notes.size}"), true)
    :close => (Choice.close, first.is_out and second.is_out)
  }

  caller: Int = impostor else @decider(conflict)
  is_allowed = conflict.is_open and is_possible and caller == @decider(conflict)
  expect (film.settle(client(film, caller), conflict.id, choice) fails _) != is_allowed
  if not is_allowed { return }

  @conflicts[place].is_open = false
  if verdict != :first { @notes[conflict.first].is_out = true }
  if verdict != :second { @notes[conflict.second].is_out = true }
  if verdict == :replace {
    newest = copy film.anna.send(Server.boards.of_scene(film.scene_id)).notes[0]
    @notes.push(ModelNote { id: newest.id, author: caller })
  }
}

// Every day starts with three notes that all conflict, and two that don't.
const morning: List<Step> = [
  :post(2), :post(3), :post(4), :post(3), :post(1), :pair(0, 1), :pair(1, 2), :pair(2, 0),
]

test "the server agrees with a plain model of the brief" (day: Day) with scenarios {
  set_time_limit(5m)
  on_set(film => {
    var model = Model {}
    for step in morning + day {
      model.play(film, step)
      expect film.notes_seen(film.anna, :stands) == model.live_notes(is_held: false)
      expect film.notes_seen(film.anna, :on_hold) == model.live_notes(is_held: true)
      expect film.deciders()
        == model.conflicts.filter(it => it.is_open).map(it => Text(names[model.decider(it)]))
    }
  })
}
