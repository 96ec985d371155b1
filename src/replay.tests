// Plays random days on the real server, and beside it on model.tests. They have to agree on what's
// refused, and on all that each person is shown.
import calls { Edit, Seen }
import server/scenarios { TestClient, anonymous }
import ../share/roles { Role }
import ./account { address_of, signed_in }
import ./boards
import ./conflicts
import ./crew
import ./film { Film, on_set }
import ./handovers
import ./inbox
import ./model {
  Act, Answer, BoardView, ConflictView, Model, NoteView, TakeDownView, Verdict, View, anna, bence,
  both_live, greta, ilona, market, marton, names, neither_live, only_second_live, places, producer,
  roof, zoli,
}
import ./morning {
  dawn, dusk_or_fog, first_new_conflict, first_new_note, fog_or_noon, morning, noon_or_dusk, rain,
  snow, tram,
}
import ./notes
import ./people { invited }
import ./rows { Label }
import ./rulings { Choice, Question }
import ./schedule
import ./shown { ShownNote }
import ./take_downs

// ## The server's side

// The ids of what the model knows by its place.
pub data Stage {
  clients: List<TestClient>,
  people: List<Text>,
  scenes: List<Text>,
  notes: List<Text> = [],
  conflicts: List<Text> = [],
}

fn new_stage(film: Film) -> Stage {
  second_artist = invited("Zoli").0
  Stage {
    clients: [
      film.producer,
      film.ilona,
      film.marton,
      film.bence,
      film.greta,
      film.anna,
      second_artist,
    ],
    people: names.map(name => film.id_of(name)),
    scenes: [film.scene_id, film.on_new_scene("15", "Roof").scene_id],
  }
}

// Any other failure, such as a 500, fails the test.
pub fn Stage.send(self, model: Model, caller: Int, act: Act) -> Answer {
  @call(@clients[caller], model, act) catch e {
    return Answer.from_name(e.kind.name) else panic("{e.kind.name}: {e.message}")
  }

  :done
}

fn Stage.call(self, client: TestClient, model: Model, act: Act) {
  match act {
    :post(scene, words) => { _ = client.send(Server.notes.post(@scenes[scene], words)) }
    :withdraw(note) => client.send(Server.notes.withdraw(@notes[note]))
    :move_note(note, scene) => client.send(Server.notes.move(@notes[note], @scenes[scene]))
    :tick(note, is_built) => client.send(Server.notes.set_built(@notes[note], is_built))
    :label(note, was, label) => {
      _ = client.send(Server.notes.set_label(@notes[note], Edit<Label>.of(was, label)))
    }
    :mark_down(note) => { _ = client.send(Server.take_downs.mark_down(@notes[note])) }
    :keep(note, for_note) => {
      _ = client.send(Server.take_downs.keep(@notes[note], @notes[for_note]))
    }
    :reopen(note) => client.send(Server.take_downs.reopen(@notes[note]))
    :pair(first, second) => {
      _ = client.send(Server.conflicts.pair(@notes[first], @notes[second], ""))
    }
    :settle(conflict, verdict, (is_first_live, is_second_live)) => {
      choice: Choice = match verdict {
        :first => :pick(@notes[model.conflicts[conflict].first])
        :second => :pick(@notes[model.conflicts[conflict].second])
        :replace(words) => :replace(words)
        :both_stand => :both_stand
        :close => :close
      }

      seen = Seen.of(Question { id: @conflicts[conflict], is_first_live, is_second_live })
      client.send(Server.rulings.settle(seen, choice, ""))
    }
    :move(person, boss) => client.send(Server.crew.move(@people[person], @people[boss]))
    :put_at_top(person) => client.send(Server.crew.put_at_top(@people[person]))
    :set_role(person, role) => client.send(Server.people.set_role(@people[person], role))
    :set_left(person, has_left) => client.send(Server.people.set_left(@people[person], has_left))
  }
}

pub fn Stage.view(self, viewer: Int) -> View {
  client = @clients[viewer]
  (chart, rows) = (client.send(Server.crew.chart()), client.send(Server.schedule.all()).scenes)
  View {
    boards: @scenes.map(id => board_view(client, id)),
    listed_as_ready: rows.map(it => it.is_ready),
    counts: rows.map(it => (it.to_build, it.built, it.on_hold, it.to_take_down)),
    crew: @people.flat_map(id => chart.filter(it => it.id == id)).map(person => {
      boss = chart.first_where(it => person.boss == it.id).map(it => Text(it.card.name))
      (boss, person.role, person.has_left)
    }),
    waiting_for_me: client.send(Server.inbox.waiting_for_me()),
  }
}

fn board_view(client: TestClient, scene_id: Str) -> BoardView {
  board = client.send(Server.boards.of_scene(scene_id))
  conflicts = board.conflicts.map(it => ConflictView {
    notes: (note_view(it.first), note_view(it.second)),
    person: match it.progress {
      :open(route) => route.decider.name
      :settled(ruling) => ruling.by.name
    },
    is_open: it.progress is :open(_),
    may_settle: it.may_settle,
    handovers: client.send(Server.handovers.of_conflict(it.id))
      .map(line => (copy line.from, copy line.to, copy line.by)),
  })

  BoardView {
    notes: board.notes.map(note_view),
    conflicts,
    is_ready: board.is_ready,
    take_downs: board.take_downs.map(it => TakeDownView {
      note: note_view(it.note),
      closed_by: it.closing?.by,
      is_kept: it.closing?.kept_for is not none,
    }),
  }
}

fn note_view(note: ShownNote) -> NoteView {
  NoteView {
    words: note.text,
    author: note.author.name,
    status: note.status,
    builder: note.built_by,
    label: note.label,
    moved_from: note.moved_from,
    now_on: note.now_on?.number,
  }
}

// Sends a request to both, and learns the id of anything that it made.
pub fn Stage.play(edit self, edit model: Model, caller: Int, act: Act) -> Answer {
  answer = @send(model, caller, act)
  expect (act, answer) == (act, model.apply(caller, act))
  if act is :set_left(person, _) { @sign_in_again(edit model, person) }

  client = copy @clients[caller]
  if @notes.size < model.notes.size {
    scene_id = copy @scenes[model.notes[@notes.size].scene]
    @notes.push(client.send(Server.boards.of_scene(scene_id)).notes[0].id)
  }

  if @conflicts.size < model.conflicts.size {
    scene_id = copy @scenes[model.conflicts[@conflicts.size].scene]
    @conflicts.push(client.send(Server.boards.of_scene(scene_id)).conflicts.reversed()[0].id)
  }

  answer
}

pub fn Stage.compare_all_views(self, model: Model) {
  for viewer in model.signed_in() { expect @view(viewer) == model.view(viewer) }
}

// Someone can sign in exactly when they haven't left.
fn Stage.sign_in_again(edit self, edit model: Model, person: Int) {
  if model.people[person].has_left {
    signing_in = Server.account.sign_in(address_of(names[person]), "a-password")
    expect anonymous().send(signing_in) fails e and e.kind is :forbidden
  } else {
    @clients[person] = signed_in(names[person])
    model.people[person].is_signed_in = true
  }
}

pub fn after_morning(scene: fn(edit Stage, edit Model)) {
  on_set(film => {
    var stage = new_stage(film), model = Model {}
    for (caller, act) in morning { expect stage.play(edit model, caller, act) == :done }
    scene(edit stage, edit model)
  })
}

// ## Random steps

// With so few, about half of the new notes repeat one that's already on their scene.
const all_words: [Str] = [
  "Dusk", "Fog", "Noon", "Rain", "Snow", "Dawn", "Wind", "FOG", "dusk", "Haze", "Hail", "Frost",
  "Smoke", "Night", "HAZE", "Fog.", "No\u{200b}on !", "Low sun", "Low\n sun", "Fog?", "RAİN",
  "wınd",
]

type Word = Int where 0 <= it < all_words.size
type Someone = Int where 0 <= it < names.size

// A note, a take-down, a conflict or a caller is counted round those that there are by then.
pub type Wish =
  | post(is_on_roof: Bool, words: Word)
  | withdraw(note: u8)
  | move_note(note: u8, is_to_roof: Bool)
  | tick(note: u8, is_built: Bool)
  | label(note: u8, version: u8)
  | mark_down(take_down: u8)
  | keep(take_down: u8, for_note: u8)
  | reopen(take_down: u8)
  | pair(first: u8, second: u8)
  | pick(conflict: u8, is_first: Bool)
  | replace(conflict: u8, words: Word)
  | both_stand(conflict: u8)
  | close(conflict: u8)
  | move(person: Someone, boss: Someone)
  | put_at_top(person: Someone)
  | set_role(person: Someone, role: Role)
  | set_left(person: Someone, has_left: Bool)

// Most steps are taken by someone who is entitled to, or few would get anywhere.
pub type Trust = entitled | also_entitled | anyone

pub data Step { wish: Wish, trust: Trust, caller: u8 }

// Returns who sends what.
pub fn request(model: Model, step: Step) -> (Int, Act) {
  act = act_for(model, step.wish)
  everyone = places(names.size)
  entitled = model.signed_in().filter(it => model.is_entitled(it, act))
  callers = if step.trust is :anyone or entitled.is_empty() { everyone } else { entitled }
  (callers[Int(step.caller) % callers.size], act)
}

fn act_for(model: Model, wish: Wish) -> Act {
  count = model.notes.size
  match wish {
    :post(is_on_roof, words) => :post(if is_on_roof { roof } else { market }, all_words[words])
    :withdraw(note) => :withdraw(Int(note) % count)
    :move_note(note, is_to_roof) =>
      :move_note(Int(note) % count, if is_to_roof { roof } else { market })
    :tick(note, is_built) => :tick(Int(note) % count, is_built)
    :label(note, version) => {
      place = Int(note) % count
      :label(place, model.notes[place].label, if version == 0 { "" } else { "v{version}" })
    }
    :mark_down(take_down) => :mark_down(note_that_is_out(model, take_down))
    :keep(take_down, for_note) => :keep(note_that_is_out(model, take_down), Int(for_note) % count)
    :reopen(take_down) => :reopen(note_that_is_out(model, take_down))
    :pair(first, second) => :pair(Int(first) % count, Int(second) % count)
    :pick(conflict, is_first) => ruling(model, conflict, if is_first { :first } else { :second })
    :replace(conflict, words) => ruling(model, conflict, :replace(all_words[words]))
    :both_stand(conflict) => ruling(model, conflict, :both_stand)
    :close(conflict) => ruling(model, conflict, :close)
    :move(person, boss) => :move(person, boss)
    :put_at_top(person) => :put_at_top(person)
    :set_role(person, role) => :set_role(person, role)
    :set_left(person, has_left) => :set_left(person, has_left)
  }
}

// It may have gone out unticked, and so have no take-down.
fn note_that_is_out(model: Model, number: u8) -> Int {
  out = places(model.notes.size).filter(it => model.notes[it].out_as is not none)
  out[Int(number) % out.size]
}

fn ruling(model: Model, conflict: u8, verdict: Verdict) -> Act {
  place = Int(conflict) % model.conflicts.size
  :settle(place, verdict, model.live_notes_of(model.conflicts[place]))
}

type Day = List<Step> where it.size <= 40

// After each step, another person looks. At the end, everyone does.
test "the server agrees with a plain model of the brief" (day: Day) with scenarios {
  set_time_limit(5m)
  after_morning((edit stage, edit model) => {
    for turn, step in day {
      (caller, act) = request(model, step)
      _ = stage.play(edit model, caller, act)
      present = model.signed_in()
      viewer = present[turn % present.size]
      expect stage.view(viewer) == model.view(viewer)
    }

    stage.compare_all_views(model)
  })
}

// Random days seldom line these up. The answers were worked out by hand, so they check the model
// too.
test "a day on which people change roles, leave, come back and take over" with scenarios {
  play_day([
    // Bence becomes an artist. He can tick his own note, and can no longer withdraw it.
    (producer, :set_role(bence, :artist), :done),
    (bence, :withdraw(rain), :forbidden),
    (bence, :tick(rain, true), :done),
    (anna, :tick(rain, true), :done),

    // His conflict with Marton passes to Ilona while Marton is away, and then back.
    (producer, :set_left(marton, true), :done),
    (marton, :settle(dusk_or_fog, :first, both_live), :signed_out),
    (producer, :put_at_top(marton), :invalid),
    (producer, :set_left(marton, false), :done),
    (ilona, :settle(dusk_or_fog, :first, both_live), :forbidden),
    (marton, :settle(dusk_or_fog, :first, both_live), :done),
    (greta, :post(market, "FOG"), :invalid),
    (greta, :post(roof, "FOG"), :done),

    // With everyone between gone, the rest is for Anna, an artist who has been put at the top.
    (producer, :put_at_top(anna), :done),
    (producer, :set_left(anna, true), :invalid),
    (producer, :set_role(greta, :producer), :done),
    (greta, :set_left(producer, true), :done),
    (greta, :set_left(ilona, true), :done),
    (anna, :settle(noon_or_dusk, :replace("Fog"), both_live), :invalid),
    (anna, :settle(noon_or_dusk, :replace("Haze"), both_live), :done),
    (anna, :settle(fog_or_noon, :close, only_second_live), :invalid),
    (anna, :settle(fog_or_noon, :close, neither_live), :done),
  ])
}

test "a day on which notes move between scenes" with scenarios {
  // The day adds these, in this order.
  (gretas_rain, haze, second_dawn) = (first_new_note, first_new_note + 1, first_new_note + 2)
  (rain_or_dawn, rain_or_snow) = (first_new_conflict, first_new_conflict + 1)
  play_day([
    // Scenery is kept for Bence's rain, which can't move until that's undone.
    (anna, :keep(tram, rain), :done),
    (bence, :move_note(rain, roof), :invalid),
    (zoli, :tick(rain, false), :done),
    (bence, :move_note(rain, roof), :done),
    (anna, :keep(tram, rain), :invalid),

    // Its words are free on the market, and it can't go back while another note has them.
    (greta, :post(market, "RAIN!"), :done),
    (bence, :move_note(rain, market), :invalid),

    // It wins a conflict on the roof, whose ruling stays there when it goes back.
    (anna, :pair(rain, dawn), :done),
    (bence, :move_note(rain, market), :forbidden),
    (marton, :settle(rain_or_dawn, :first, both_live), :done),
    (greta, :withdraw(gretas_rain), :done),
    (bence, :move_note(rain, market), :done),

    // A replacement moves too. The words that lost on the roof can't be moved there.
    (anna, :pair(rain, snow), :done),
    (ilona, :settle(rain_or_snow, :replace("Haze"), both_live), :done),
    (ilona, :move_note(haze, roof), :done),
    (marton, :post(market, "Dawn"), :done),
    (marton, :move_note(second_dawn, roof), :invalid),
  ])
}

fn play_day(day: [(Int, Act, Answer)]) {
  after_morning((edit stage, edit model) => {
    for (caller, act, answer) in day {
      expect stage.play(edit model, caller, act) == answer
      stage.compare_all_views(model)
    }
  })
}
