// A plain model of the brief and of NOTES.md, which shares no code with the server. replay.tests
// sends the same requests to both. People, scenes, notes and conflicts are places in lists.
import unicode
import ../share/roles { Role }
import ./state { Status }

// This is film.tests's crew, and Zoli, who is a second artist.
pub const names: [Str] = ["Producer", "Ilona", "Marton", "Bence", "Greta", "Anna", "Zoli"]

pub const producer = place_of("Producer", names)
pub const ilona = place_of("Ilona", names)
pub const marton = place_of("Marton", names)
pub const bence = place_of("Bence", names)
pub const greta = place_of("Greta", names)
pub const anna = place_of("Anna", names)
pub const zoli = place_of("Zoli", names)

const scene_numbers: [Str] = ["14", "15"]

pub const market = place_of("14", scene_numbers)
pub const roof = place_of("15", scene_numbers)

pub fn place_of(item: Str, list: [Str]) -> Int { list.find(item) else panic("it isn't listed") }

pub type Verdict = first | second | replace(Text) | both_stand | close

// `seen` says which of a conflict's notes were live on the caller's screen.
pub type Act =
  | post(scene: Int, words: Text)
  | withdraw(note: Int)
  | move_note(note: Int, scene: Int)
  | tick(note: Int, is_built: Bool)
  | label(note: Int, was: Text, label: Text)
  | mark_down(note: Int)
  | keep(note: Int, for_note: Int)
  | reopen(note: Int)
  | pair(first: Int, second: Int)
  | settle(conflict: Int, verdict: Verdict, seen: (Bool, Bool))
  | move(person: Int, boss: Int)
  | put_at_top(person: Int)
  | set_role(person: Int, role: Role)
  | set_left(person: Int, has_left: Bool)

pub const both_live = (true, true)
pub const only_second_live = (false, true)
pub const neither_live = (false, false)

pub type Answer = done | signed_out | forbidden | invalid | not_found

pub data Person { role: Role, boss: Int?, has_left: Bool = false, is_signed_in: Bool = true }

pub type TakeDown = open | taken_down(by: Int) | kept(by: Int, for_note: Int)

pub data Note {
  scene: Int,
  author: Int,
  words: Text,
  moved_from: Int? = none,
  out_as: Status? = none,
  builder: Int? = none,
  label: Text = "",
  take_down: TakeDown? = none,
}

pub data Conflict {
  scene: Int,
  first: Int,
  second: Int,
  settled_by: Int? = none,
  handovers: List<Line> = [],
}

// From whom, to whom and by whom, by their names.
pub type Line = (Text, Text, Text)

pub data Model {
  people: List<Person> = [
    Person { role: :producer, boss: none },
    Person { role: :head, boss: producer },
    Person { role: :head, boss: ilona },
    Person { role: :assistant, boss: marton },
    Person { role: :head, boss: ilona },
    Person { role: :artist, boss: producer },
    Person { role: :artist, boss: producer },
  ],
  notes: List<Note> = [],
  conflicts: List<Conflict> = [],
}

pub fn places(count: Int) -> List<Int> { List.filled_by(count, i => Int(i)) }

pub fn Model.signed_in(self) -> List<Int> {
  places(@people.size).filter(it => @people[it].is_signed_in)
}

fn Model.leads(self, upper: Int, lower: Int) -> Bool {
  upper == lower or (@people[lower].boss is some(boss) and @leads(upper, boss))
}

pub fn Model.decider(self, conflict: Conflict) -> Int {
  (a, b) = (@notes[conflict.first].author, @notes[conflict.second].author)
  present = places(@people.size).filter(person => not @people[person].has_left)
  shared = present.filter(person => @leads(person, a) and @leads(person, b))
  shared.first_where(person => shared.all(other => @leads(other, person))) else panic("no lowest")
}

pub fn Model.status(self, note: Int) -> Status {
  is_held = @conflicts.any(it => it.settled_by is none and (it.first == note or it.second == note))
  @notes[note].out_as else if is_held { :on_hold } else { :stands }
}

pub fn Model.live_notes_of(self, conflict: Conflict) -> (Bool, Bool) {
  (@notes[conflict.first].out_as is none, @notes[conflict.second].out_as is none)
}

// Returns whether this is the caller's to do, whether or not it can be done just now.
pub fn Model.is_entitled(self, caller: Int, act: Act) -> Bool {
  role = @people[caller].role
  match act {
    :post(_, _) => role != :artist
    :withdraw(note) | :move_note(note, _) => role != :artist and @notes[note].author == caller
    :tick(_, _) | :label(_, _, _) | :mark_down(_) | :keep(_, _) | :reopen(_) | :pair(_, _) =>
      role == :artist
    :settle(conflict, _, _) => caller == @decider(@conflicts[conflict])
    :move(_, _) | :put_at_top(_) => role == :producer
    :set_role(person, _) | :set_left(person, _) => role == :producer and person != caller
  }
}

pub fn Model.apply(edit self, caller: Int, act: Act) -> Answer {
  earlier = @conflicts.map(it => @decider(it))
  answer = @carry_out(caller, act)
  for place, from in earlier {
    to = @decider(@conflicts[place])
    if to != from and @conflicts[place].settled_by is none {
      @conflicts[place].handovers.push((names[from], names[to], names[caller]))
    }
  }

  answer
}

fn Model.carry_out(edit self, caller: Int, act: Act) -> Answer {
  if not @people[caller].is_signed_in { return :signed_out }
  if act is :settle(conflict, _, _) and @conflicts[conflict].settled_by is not none {
    return :invalid
  }

  if not @is_entitled(caller, act) { return :forbidden }

  match act {
    :post(scene, words) => {
      if @has_words(scene, words) { return :invalid }
      @notes.push(Note { scene, author: caller, words })
    }
    :withdraw(note) => {
      if @status(note) != :stands { return :forbidden }
      @put_out(note, :withdrawn)
    }
    :move_note(note, scene) => {
      if @status(note) != :stands { return :forbidden }
      if @notes[note].builder is not none { return :invalid }
      if @notes[note].scene == scene { return :done }
      if @has_words(scene, @notes[note].words) { return :invalid }
      @notes[note].moved_from = @notes[note].scene
      @notes[note].scene = scene
    }
    :tick(note, is_built) => {
      if @status(note) != :stands { return :invalid }
      @notes[note].builder = if is_built { some(@notes[note].builder else caller) } else { none }
      if is_built { return :done }
      @notes[note].label = ""
      for edit other in @notes {
        if other.take_down is some(:kept(_, kept_for)) and kept_for == note {
          other.take_down = :open
        }
      }
    }
    :label(note, was, label) => {
      if @notes[note].out_as is not none or @notes[note].builder is none { return :invalid }
      if @notes[note].label != was { return :invalid }
      @notes[note].label = label
    }
    :mark_down(note) => match @notes[note].take_down {
      none => return :not_found
      some(:open) => @notes[note].take_down = :taken_down(caller)
      else => {}
    }
    :keep(note, for_note) => match @notes[note].take_down {
      none => return :not_found
      some(:open) => return @keep(caller, note, for_note)
      else => {}
    }
    :reopen(note) => match @notes[note].take_down {
      none => return :not_found
      some(:kept(_, _)) => return :invalid
      else => @notes[note].take_down = :open
    }
    :pair(first, second) => return @pair(Conflict { scene: @notes[first].scene, first, second })
    :settle(conflict, verdict, seen) => return @settle(caller, conflict, verdict, seen)
    :move(person, boss) => {
      if @leads(person, boss) { return :invalid }
      @people[person].boss = boss
    }
    :put_at_top(person) => {
      if @people[person].has_left { return :invalid }
      for edit other in @people { other.boss = other.boss else person }
      @people[person].boss = none
    }
    :set_role(person, role) => @people[person].role = role
    :set_left(person, has_left) => {
      if has_left and @people[person].boss is none { return :invalid }
      @people[person].has_left = has_left
      if has_left { @people[person].is_signed_in = false }
    }
  }

  :done
}

fn Model.put_out(edit self, note: Int, status: Status) {
  @notes[note].out_as = status
  if @notes[note].builder is not none { @notes[note].take_down = :open }
}

fn Model.keep(edit self, caller: Int, note: Int, for_note: Int) -> Answer {
  if @status(for_note) != :stands or @notes[for_note].builder is not none { return :invalid }
  if @notes[for_note].scene != @notes[note].scene { return :invalid }
  @notes[note].take_down = :kept(caller, for_note)
  @notes[for_note].builder = caller
  @notes[for_note].label = copy @notes[note].label
  :done
}

fn Model.has_words(self, scene: Int, words: Str) -> Bool {
  kept = @notes.filter(it => it.scene == scene and it.out_as != some(:withdrawn))
  kept.any(it => are_same_words(it.words, words))
}

pub fn are_same_words(one: Str, other: Str) -> Bool { bare_words(one) == bare_words(other) }

const invisibles = "\u{ad}\u{200b}\u{200c}\u{200d}\u{200e}\u{200f}\u{2060}\u{feff}"

fn bare_words(text: Str) -> Text {
  var kept = List<Char>()
  for char in text.chars {
    if invisibles.contains("{char}") { continue }
    if not char.is_space() {
      kept.push(char)
    } else if kept.last() is some(last) and last != ' ' {
      kept.push(' ')
    }
  }

  while kept.last() is some('.' | '!' | ' ') { _ = kept.pop() }
  folded = unicode.nfd(unicode.name_key(kept.map(char => "{char}").join("")))
  var bare = ""
  for letter in unicode.graphemes(folded) {
    accents = letter.strip_prefix("i") else letter.strip_prefix("ı")
    bare.add(accents.map(it => "i" + it.replace("\u{307}", "")) else letter)
  }

  bare
}

fn Model.pair(edit self, pair: Conflict) -> Answer {
  notes = [pair.first, pair.second].sorted()
  is_paired =
    @conflicts.any(it => it.settled_by is none and [it.first, it.second].sorted() == notes)
  is_on_one_scene = @notes[pair.first].scene == @notes[pair.second].scene
  if pair.first == pair.second or is_paired or not is_on_one_scene { return :invalid }
  if @live_notes_of(pair) != (true, true) { return :invalid }
  @conflicts.push(pair)
  :done
}

fn Model.settle(
  edit self,
  caller: Int,
  place: Int,
  verdict: Verdict,
  seen: (Bool, Bool),
) -> Answer {
  conflict = copy @conflicts[place]
  (is_first_live, is_second_live) = @live_notes_of(conflict)
  is_possible = match verdict {
    :first => is_first_live
    :second => is_second_live
    :replace(words) => not @has_words(conflict.scene, words)
    :both_stand => is_first_live and is_second_live
    :close => not is_first_live and not is_second_live
  }

  if not is_possible or seen != (is_first_live, is_second_live) { return :invalid }
  @conflicts[place].settled_by = caller
  if verdict == :both_stand { return :done }
  if verdict != :first and is_first_live { @put_out(conflict.first, :overruled) }
  if verdict != :second and is_second_live { @put_out(conflict.second, :overruled) }
  if verdict is :replace(words) {
    @notes.push(Note { scene: conflict.scene, author: caller, words })
  }

  :done
}

// ## What someone is shown

pub data NoteView {
  words: Text?,
  author: Text,
  status: Status,
  builder: Text?,
  label: Text,
  moved_from: Text?,
  now_on: Text?,
}

// `person` is whom it's waiting for, or who settled it.
pub data ConflictView {
  notes: (NoteView, NoteView),
  person: Text,
  is_open: Bool,
  may_settle: Bool,
  handovers: List<Line>,
}

pub data TakeDownView { note: NoteView, closed_by: Text? = none, is_kept: Bool = false }

pub data BoardView {
  notes: List<NoteView>,
  conflicts: List<ConflictView>,
  take_downs: List<TakeDownView>,
  is_ready: Bool,
}

// `counts` has each scene's notes to build, built and on hold, and its open take-downs.
pub data View {
  boards: List<BoardView>,
  counts: List<(Int, Int, Int, Int)>,
  listed_as_ready: List<Bool>,
  crew: List<(Text?, Role, Bool)>,
  waiting_for_me: Int,
}

pub fn Model.view(self, viewer: Int) -> View {
  boards = [market, roof].map(scene => @board(viewer, scene))
  counts = boards.map(board => {
    standing = board.notes.filter(it => it.status == :stands)
    built: Int = standing.count(it => it.builder is not none)
    held: Int = board.notes.count(it => it.status == :on_hold)
    (
      Int(standing.size) - built,
      built,
      held,
      Int(board.take_downs.count(it => it.closed_by is none)),
    )
  })

  View {
    crew: @people.map(it => (it.boss.map(boss => Text(names[boss])), it.role, it.has_left)),
    waiting_for_me: boards.sum(board => board.conflicts.count(it => it.may_settle)),
    listed_as_ready: boards.map(board => board.is_ready),
    boards,
    counts,
  }
}

fn Model.board(self, viewer: Int, scene: Int) -> BoardView {
  newest_first = places(@notes.size).filter(note => @notes[note].scene == scene).reversed()
  notes =
    newest_first.map(note => @note_view(viewer, scene, note)).filter(it => it.words is not none)
  conflicts = @conflicts.filter(it => it.scene == scene).map(it => ConflictView {
    notes: (@note_view(viewer, scene, it.first), @note_view(viewer, scene, it.second)),
    person: names[it.settled_by else @decider(it)],
    is_open: it.settled_by is none,
    may_settle: it.settled_by is none and @decider(it) == viewer,
    handovers: it.handovers,
  })

  take_downs = newest_first.reversed().filter_map(note => @take_down_view(viewer, scene, note))
  standing = notes.filter(it => it.status == :stands)
  is_ready = not standing.is_empty()
    and standing.all(it => it.builder is not none)
    and notes.all(it => it.status != :on_hold)
    and take_downs.all(it => it.closed_by is not none)
  BoardView { notes, conflicts, take_downs, is_ready }
}

fn Model.take_down_view(self, viewer: Int, scene: Int, place: Int) -> TakeDownView? {
  note = @note_view(viewer, scene, place)
  match try @notes[place].take_down {
    :open => TakeDownView { note }
    :taken_down(by) => TakeDownView { note, closed_by: names[by] }
    :kept(by, _) => TakeDownView { note, closed_by: names[by], is_kept: true }
  }
}

fn Model.note_view(self, viewer: Int, under: Int, place: Int) -> NoteView {
  note = @notes[place]
  is_hidden = note.out_as is not none and @people[viewer].role == :artist
  NoteView {
    words: if is_hidden { none } else { some(copy note.words) },
    author: names[note.author],
    status: @status(place),
    builder: note.builder.map(artist => Text(names[artist])),
    label: note.label,
    moved_from: note.moved_from.map(scene => Text(scene_numbers[scene])),
    now_on: if note.scene == under { none } else { some(Text(scene_numbers[note.scene])) },
  }
}
