// These tests break each rule on purpose. The mutations never do, so nothing else would notice if
// one were weakened or removed.

import calls { CallError, Seen }
import clock
import ./conflicts
import ./notes
import ./rulings
import ./rows { Fate, Member, Named, Outcome, Ruling }

const market = Scene { number: "14", title: "Market", shoots_on: none }

// Returns a change in which each of the crew has an account, with the same id every time.
fn new_tx(user_id: Str, role: Role) -> saved_state.Tx {
  with Random = clock.FakeRandom {} {
    var tx = saved_state.fake_tx(user_id, Moment.epoch(), role.rank)
    for name in ["pia", "dan", "cam", "dee", "gil", "ann"] {
      _ = members.add_account(edit tx, name, members.no_password(), database)
    }

    tx
  }
}

// A stranger's id is their name.
fn id_of(name: Str) -> Text { new_tx("", :artist).members.by_name(name)?.id else name }

fn under(boss: Str?) -> Member {
  Member { name: "Someone", job: "", boss: boss.map(name => id_of(name)) }
}

// Pia is at the top, and Dan and Ann report to her. Cam and Dee report to Dan, and Gil to Cam.
// Gil's fog and Dee's snow are in an open conflict about the weather, which is therefore Dan's.
fn sample_state() -> State {
  var db = State {}
  db.crew.insert(id_of("pia"), under(none))
  for (name, boss) in [
    ("dan", "pia"), ("cam", "dan"), ("dee", "dan"), ("gil", "cam"), ("ann", "pia"),
  ] {
    db.crew.insert(id_of(name), under(boss))
  }

  db.scenes.insert("market", market)
  for (id, author) in [("dusk", "cam"), ("fog", "gil"), ("noon", "dee")] {
    post(edit db, id, author)
  }

  post(edit db, "rain", "gil")
  set_fate(edit db, "rain", :withdrawn)
  post(edit db, "snow", "dee")
  pair(edit db, "weather", "fog", "snow")
  db
}

// Dan has picked the fog, so the snow is overruled.
fn settled_state() -> State {
  var db = sample_state()
  settle(edit db, "dan", :picked("fog"), ["snow"])
  db
}

// A note's words are its id, unless they're given.
fn post(edit db: State, id: Str, author: Str, scene_id: Str = "market", text: Str? = none) {
  author_id = id_of(author)
  db.notes.put(id, Note { scene_id, author_id, posted_at: Moment.epoch() })
  db.wordings.put(id, Private(author_id, Wording { text: text else id }))
}

fn pair(edit db: State, id: Str, first: Str, second: Str, scene_id: Str = "market") {
  raised_at = Moment.epoch()
  db.conflicts.put(id, Conflict {
    scene_id,
    first,
    second,
    raised_by: id_of("ann"),
    raised_at,
    reason: "",
  })
}

// Records a ruling on the weather, and overrules the `losers`.
fn settle(edit db: State, by: Str, outcome: Outcome, losers: [Str]) {
  ruling = Ruling { by: id_of(by), at: Moment.epoch(), outcome, remark: "" }
  expect db.conflicts.update("weather", conflict => { conflict.ruling = ruling })
  for id in losers { set_fate(edit db, id, :overruled("weather")) }
}

fn post_replacement(edit db: State, author: Str, text: Str? = none) {
  post(edit db, "new", author, text: text)
  expect db.notes.update("new", note => { note.settles = "weather" })
}

fn set_fate(edit db: State, id: Str, fate: Fate) {
  expect db.notes.update(id, note => { note.fate = fate })
}

// Returns the name of the first rule that an edit breaks. A test that expected only a refusal would
// still pass if its rule were gone and another happened to step in.
fn broken(user: Str, role: Role, make_edit: fn(edit State)) -> Text? {
  broken_after(sample_state(), user, role, make_edit)
}

// The accounts follow the edit to the crew, as they do in a mutation.
fn broken_after(before: State, user: Str, role: Role, make_edit: fn(edit State)) -> Text? {
  var after = copy before, tx = new_tx(id_of(user), role)
  make_edit(edit after)
  for account in tx.members.list().items {
    match after.crew.get(account.id)?.has_left {
      none => members.remove_account(edit tx, account.id, members.allowed_by_app(), database)
      some(true) => members.disable(edit tx, account.id, members.allowed_by_app(), database)
      some(false) => {}
    }
  }

  first_broken(before, after, edit tx)
}

fn first_broken(before: State, after: State, edit tx: saved_state.Tx) -> Text? {
  saved_state.run_rules(before, after, edit tx)
  tx.broken_rule.map(rule => "{rule}")
}

test "only a producer changes the crew" {
  rule = "only a producer changes the crew"
  expect broken("pia", :producer, db => db.crew.put(id_of("gil"), under("dan"))) is none
  expect broken(each("dan", "gil"), :head, db => db.crew.put(id_of("gil"), under("dan"))) == rule
}

test "only a producer gives roles" {
  (db, role) = (sample_state(), each(Role.head, :producer))
  var tx = new_tx(id_of("dan"), role)
  members.set_role(edit tx, id_of("ann"), Role.head.rank, members.allowed_by_app(), database)
  verdict = first_broken(db, db, edit tx)
  if role is :producer {
    expect verdict is none
  } else {
    expect verdict == "only a producer gives roles"
  }
}

test "everyone's line of bosses ends at the top" {
  rule = "everyone's line of bosses ends at the top"
  expect broken("pia", :producer, db => db.crew.put(id_of("cam"), under(each("gil", "cam", "x"))))
    == rule
  expect broken("pia", :producer, db => db.crew.remove(id_of("cam"))) == rule
  expect broken("pia", :producer, db => db.crew.remove(id_of("ann"))) is none
}

test "one person is at the top, and they haven't left" {
  rule = "one person is at the top, and they haven't left"
  expect broken("pia", :producer, db => db.crew.put(id_of("dan"), Member {
    ..under("pia"),
    has_left: true,
  })) is none

  expect broken("pia", :producer, db => db.crew.put(id_of("dan"), under(none))) == rule
  expect broken("pia", :producer, db => {
    db.crew.put(id_of("pia"), Member { ..under(none), has_left: true })
  }) == rule
}

test "the crew and the accounts have the same people, and the same ones have left" {
  before = sample_state()
  var after = copy before, tx = new_tx(id_of("pia"), :producer)
  (ann, permission) = (id_of("ann"), members.allowed_by_app())
  match each(0..6) {
    0 => members.disable(edit tx, ann, permission, database)
    1 => after.crew.put(ann, Member { ..under("pia"), has_left: true })
    2 => members.remove_account(edit tx, ann, permission, database)
    3 => after.crew.remove(ann)
    4 => {
      _ = members.add_account(edit tx, "zoli", members.no_password(), database)
    }
    else => after.crew.put("zoli", under("pia"))
  }

  expect first_broken(before, after, edit tx)
    == "the crew and the accounts have the same people, and the same ones have left"
}

test "a note's author is on the crew list" {
  rule = "a note's author is on the crew list"
  expect broken("pia", :producer, db => db.crew.remove(id_of("gil"))) == rule
  expect broken("zoli", :head, db => post(edit db, "new", "zoli")) == rule
}

test "only a head or a producer adds or edits a scene, and none is removed" {
  rule = "only a head or a producer adds or edits a scene, and none is removed"
  (id, roof) = (each("market", "roof"), Scene { ..market, number: "15" })
  expect broken("ann", each(:head, :producer), db => db.scenes.put(id, roof)) is none
  expect broken("ann", each(:artist, :assistant), db => db.scenes.put(id, roof)) == rule
  expect broken("ann", :producer, db => db.scenes.remove("market")) == rule
}

test "a note is posted in its author's own name, by someone who may post it" {
  rule = "a note is posted in its author's own name, by someone who may post it"
  expect broken("gil", :assistant, db => post(edit db, "new", "gil")) is none
  expect broken("gil", :artist, db => post(edit db, "new", "gil")) == rule
  expect broken("pia", :producer, db => post(edit db, "new", "gil")) == rule
  expect broken("gil", :assistant, db => post(edit db, "new", "gil", scene_id: "nowhere")) == rule
  expect broken("dan", :artist, db => post_replacement(edit db, "dan")) == rule
  expect broken("gil", :assistant, db => {
    post(edit db, "new", "gil")
    db.wordings.remove("new")
  }) == rule
}

test "a new or moved note isn't a copy of one on its scene, unless that was withdrawn" {
  rule = "a new or moved note isn't a copy of one on its scene, unless that was withdrawn"

  // The snow is on hold in the one, and overruled in the other. The dusk stands in both.
  var before = each(sample_state(), settled_state())
  before.scenes.insert("roof", Scene { ..market, number: "15" })
  (author, text) = (each("dee", "gil"), each("snow", " SNOW ", "sn\u{ad}ow.", "dusk"))
  expect broken_after(before, author, :head, db => post(edit db, "new", author, text: text)) == rule
  expect broken_after(before, author, :head, db => post(edit db, "new", author, "roof", text))
    is none

  // The rain was withdrawn.
  words = each("rain", "light snow")
  expect broken_after(before, author, :head, db => post(edit db, "new", author, text: words))
    is none
}

test "a replacement isn't a copy either, and nor are two notes that are posted together" {
  rule = "a new or moved note isn't a copy of one on its scene, unless that was withdrawn"
  expect broken("dan", :head, db => {
    post_replacement(edit db, "dan", text: each("fog", "snow", "dusk"))
    settle(edit db, "dan", :replaced("new"), ["fog", "snow"])
  }) == rule

  expect broken("dan", :head, db => {
    for id in ["new", "newer"] { post(edit db, id, "dan", text: "hail") }
  }) == rule
}

// Runs a real mutation, and expects it to keep every rule.
fn act<T, E>(
  edit db: State,
  user: Str,
  role: Role,
  mutation: fn(edit State, edit saved_state.Tx) -> T fails E,
) -> T {
  var tx = new_tx(id_of(user), role)
  before = copy db
  answer = mutation(edit db, edit tx)
  expect first_broken(before, db, edit tx) is none
  answer
}

fn statuses(db: State, ids: [Str]) -> List<Status> {
  ids.map(id => db.status(id, notes.note(db, id)))
}

test "near copies that an earlier release saved can still be paired, picked and withdrawn" {
  var db = sample_state()
  for text in ["Mist", "Mist."] { post(edit db, text, "cam") }
  expect statuses(db, ["Mist", "Mist."]) == [:stands, :stands]
  expect act(edit db, "cam", :head, (edit now, edit tx) => {
    notes.post(edit now, edit tx, "market", "Mist!")
  }) fails CallError(e) and e.message == "That note already stands on this scene."

  id = act(edit db, "ann", :artist, (edit now, edit tx) => {
    conflicts.pair(edit now, edit tx, "Mist", "Mist.", "")
  })

  seen = Seen.of(rulings.question(db, id, conflicts.conflict(db, id)))
  act(edit db, "cam", :head, (edit now, edit tx) => {
    rulings.settle(edit now, edit tx, seen, :pick("Mist"), "")
  })

  expect statuses(db, ["Mist", "Mist."]) == [:stands, :overruled]
  act(edit db, "cam", :head, (edit now, edit tx) => notes.withdraw(edit now, edit tx, "Mist"))
  expect statuses(db, ["Mist", "Mist."]) == [:withdrawn, :overruled]
}

test "a note only moves or goes out, and once it's out it never returns" {
  rule = "a note only moves or goes out, and once it's out it never returns"
  expect broken("gil", :producer, db => set_fate(edit db, "rain", :live)) == rule
  expect broken_after(settled_state(), "dan", :head, db => set_fate(edit db, "snow", :live)) == rule
  expect broken("gil", :producer, db => db.notes.remove(each("fog", "rain"))) == rule
  expect broken("gil", :producer, db => {
    db.wordings.put("fog", Private(id_of("gil"), Wording { text: "Other words" }))
  }) == rule

  expect broken("gil", :producer, db => {
    _ = db.notes.update("noon", note => { note.author_id = id_of("gil") })
  }) == rule
}

test "only its author withdraws a note, and not while it's on hold" {
  rule = "only its author withdraws a note, and not while it's on hold"
  expect broken("dee", :head, db => set_fate(edit db, "noon", :withdrawn)) is none
  expect broken("pia", :producer, db => set_fate(edit db, "noon", :withdrawn)) == rule
  expect broken("dee", :artist, db => set_fate(edit db, "noon", :withdrawn)) == rule
  expect broken("dee", :head, db => set_fate(edit db, "snow", :withdrawn)) == rule
}

fn state_with_roof() -> State {
  var db = sample_state()
  db.scenes.insert("roof", Scene { ..market, number: "15" })
  db
}

fn move(edit db: State, id: Str, scene_id: Str = "roof") {
  expect db.notes.update(id, note => {
    note.moved_from = copy note.scene_id
    note.scene_id = scene_id
  })
}

test "only its author moves a note, to a scene that exists, and not while it's ticked or on hold" {
  rule =
    "only its author moves a note, to a scene that exists, and not while it's ticked or on hold"
  var before = state_with_roof()
  expect broken_after(before, "dee", :assistant, db => move(edit db, "noon")) is none
  expect broken_after(before, "pia", :producer, db => move(edit db, "noon")) == rule
  expect broken_after(before, "dee", :artist, db => move(edit db, "noon")) == rule
  expect broken_after(before, "dee", :head, db => move(edit db, "noon", "nowhere")) == rule
  expect broken_after(before, "dee", :head, db => move(edit db, "snow")) == rule
  before.builders.put("noon", id_of("ann"))
  expect broken_after(before, "dee", :head, db => move(edit db, "noon")) == rule
}

test "a move changes nothing else about a note, and only a move says where it came from" {
  rule = "a note only moves or goes out, and once it's out it never returns"
  before = state_with_roof()
  expect broken_after(before, "gil", :head, db => move(edit db, "rain")) == rule
  expect broken_after(before, "dee", :head, db => move(edit db, "noon", "market")) == rule
  expect broken_after(before, "dee", :head, db => {
    move(edit db, "noon")
    _ = db.notes.update("noon", note => match each(0..4) {
      0 => note.posted_at = note.posted_at + 1s
      1 => note.author_id = id_of("gil")
      2 => note.fate = :withdrawn
      else => note.moved_from = none
    })
  }) == rule

  expect broken_after(before, "dee", :head, db => {
    post(edit db, "new", "dee")
    move(edit db, "new")
  }) == "a note is posted in its author's own name, by someone who may post it"
}

test "a note isn't moved to a scene that has its words, unless they were withdrawn there" {
  var before = each(sample_state(), settled_state())
  text = each("dusk", "SNOW.", "rain")
  post(edit before, "stray", "dee", "roof", text)
  verdict = broken_after(before, "dee", :head, db => move(edit db, "stray", "market"))
  if text == "rain" {
    expect verdict is none
  } else {
    expect verdict
      == "a new or moved note isn't a copy of one on its scene, unless that was withdrawn"
  }
}

test "only an artist ticks a note as built, in their own name, and only while it stands" {
  rule = "only an artist ticks a note as built, in their own name, and only while it stands"
  expect broken("ann", :artist, db => db.builders.put("dusk", id_of("ann"))) is none
  expect broken("ann", :head, db => db.builders.put("dusk", id_of("ann"))) == rule
  expect broken("ann", :artist, db => db.builders.put("dusk", id_of("zoli"))) == rule
  expect broken("ann", :artist, db => db.builders.put(each("fog", "rain"), id_of("ann"))) == rule
}

test "the first artist to tick a note keeps the credit" {
  var before = sample_state()
  before.builders.put("dusk", id_of("gil"))
  expect broken_after(before, "ann", :artist, db => db.builders.remove("dusk")) is none
  expect broken_after(before, "ann", :artist, db => db.builders.put("dusk", id_of("ann")))
    == "the first artist to tick a note keeps the credit"
}

test "only an artist changes a label, on a ticked note that isn't out, and it goes with its tick" {
  rule =
    "only an artist changes a label, on a ticked note that isn't out, and it goes with its tick"
  var before = sample_state()
  for id in ["dusk", "fog", "rain"] {
    before.builders.put(id, id_of("gil"))
    before.labels.put(id, "rig")
  }

  expect broken_after(before, "ann", :artist, db => db.labels.put(each("dusk", "fog"), "v2"))
    is none
  expect broken_after(before, "ann", :head, db => db.labels.put("dusk", "v2")) == rule
  expect broken_after(before, "ann", :artist, db => db.labels.put(each("noon", "rain"), "v2"))
    == rule
  expect broken_after(before, "ann", :artist, db => db.labels.remove("rain")) == rule
  expect broken_after(before, "ann", :artist, db => db.builders.remove("dusk")) == rule
}

// Gil built the rain before it was withdrawn, and has built the noon.
fn state_with_take_down() -> State {
  var db = sample_state()
  for id in ["rain", "noon"] { db.builders.put(id, id_of("gil")) }
  db.labels.put("rain", "rain pass")
  db
}

fn closed_by(name: Str) -> Closing { Closing { by: id_of(name), at: Moment.epoch() } }

test "only an artist closes an open take-down, in their own name, or reopens a closed one" {
  rule = "only an artist closes an open take-down, in their own name, or reopens a closed one"
  (open, anns) = (state_with_take_down(), closed_by("ann"))
  expect broken_after(open, "ann", :artist, db => db.closings.put("rain", anns)) is none
  expect broken_after(open, "ann", :assistant, db => db.closings.put("rain", anns)) == rule
  expect broken_after(open, "gil", :artist, db => db.closings.put("rain", anns)) == rule
  expect broken_after(open, "ann", :artist, db => db.closings.put("noon", anns)) == rule
  expect broken("ann", :artist, db => db.closings.put("rain", anns)) == rule
  later = Closing { ..anns, at: anns.at + 1s }
  expect broken_after(open, "ann", :artist, db => db.closings.put("rain", later)) == rule

  var closed = copy open
  closed.closings.put("rain", closed_by("gil"))
  expect broken_after(closed, "ann", :artist, db => db.closings.remove("rain")) is none
  expect broken_after(closed, "ann", :assistant, db => db.closings.remove("rain")) == rule
  expect broken_after(closed, "ann", :artist, db => db.closings.put("rain", anns)) == rule
}

fn keep_rain_for(edit db: State, note_id: Str) {
  db.closings.put("rain", Closing { ..closed_by("ann"), kept_for: note_id })
  if not db.builders.has(note_id) { db.builders.put(note_id, id_of("ann")) }
  db.labels.put(note_id, "rain pass")
}

fn untick(edit db: State, note_id: Str) {
  db.builders.remove(note_id)
  db.labels.remove(note_id)
}

test "a take-down is kept for a note on its scene as that's ticked, and reopens as it's unticked" {
  rule =
    "a take-down is kept for a note on its scene as that's ticked, and reopens as it's unticked"
  var open = state_with_take_down()
  post(edit open, "hail", "gil", scene_id: "roof")
  expect broken_after(open, "ann", :artist, db => keep_rain_for(edit db, "dusk")) is none
  expect broken_after(open, "ann", :artist, db => keep_rain_for(edit db, each("noon", "hail")))
    == rule
  expect broken_after(open, "ann", :artist, db => {
    keep_rain_for(edit db, "dusk")
    if each(true, false) { untick(edit db, "dusk") } else { db.labels.remove("dusk") }
  }) == rule

  var kept = copy open
  keep_rain_for(edit kept, "dusk")
  expect broken_after(kept, "ann", :artist, db => db.closings.remove("rain")) == rule
  expect broken_after(kept, "ann", :artist, db => untick(edit db, "dusk")) == rule
  expect broken_after(kept, "ann", :artist, db => {
    untick(edit db, "dusk")
    db.closings.remove("rain")
  }) is none
}

test "a conflict is raised by an artist, between two live notes on one scene" {
  rule = "a conflict is raised by an artist, between two live notes on one scene"
  expect broken("ann", :artist, db => pair(edit db, "new", "dusk", each("noon", "fog"))) is none
  expect broken("ann", :head, db => pair(edit db, "new", "dusk", "noon")) == rule
  expect broken("zoli", :artist, db => pair(edit db, "new", "dusk", "noon")) == rule
  expect broken("ann", :artist, db => pair(edit db, "new", "dusk", each("rain", "nothing"))) == rule
  expect broken("ann", :artist, db => pair(edit db, "new", "rain", "dusk")) == rule
  expect broken("ann", :artist, db => pair(edit db, "new", "dusk", "noon", "roof")) == rule
}

test "two notes aren't paired again while their conflict is open" {
  rule = "two notes aren't paired again while their conflict is open"
  (first, second) = each(("fog", "snow"), ("snow", "fog"))
  expect broken("ann", :artist, db => pair(edit db, "new", first, second)) == rule
  expect broken("ann", :artist, db => pair(edit db, "new", first, "dusk")) is none
  expect broken("ann", :artist, db => {
    pair(edit db, "new", "dusk", "noon")
    pair(edit db, "newer", "noon", "dusk")
  }) == rule
}

test "all that can happen to a conflict is that its decider settles it, once" {
  rule = "all that can happen to a conflict is that its decider settles it, once"
  expect broken("dan", :head, db => settle(edit db, "dan", :picked("fog"), ["snow"])) is none
  other = each("pia", "cam", "dee", "gil")
  expect broken(other, :producer, db => settle(edit db, other, :picked("fog"), ["snow"])) == rule
  expect broken("dan", :head, db => settle(edit db, other, :picked("fog"), ["snow"])) == rule
  expect broken("dan", :producer, db => db.conflicts.remove("weather")) == rule

  expect broken_after(settled_state(), "dan", :head, db => {
    _ = db.conflicts.update("weather", conflict => { conflict.ruling = none })
  }) == rule

  expect broken("dan", :head, db => {
    settle(edit db, "dan", :picked("fog"), ["snow"])
    _ = db.conflicts.update("weather", conflict => { conflict.reason = "Another" })
  }) == rule
}

test "a ruling leaves just the notes that it says stand" {
  rule = "a ruling leaves just the notes that it says stand"
  expect broken("dan", :head, db => settle(edit db, "dan", :picked("fog"), [])) == rule
  outcome: Outcome = each(:picked("fog"), :picked("dusk"), :replaced("dusk"), :closed)
  expect broken("dan", :head, db => settle(edit db, "dan", outcome, ["fog", "snow"])) == rule

  losers: List<Str> = each(["fog", "snow"], ["fog"], ["snow"])
  expect broken("dan", :head, db => settle(edit db, "dan", :both_stand, [])) is none
  expect broken("dan", :head, db => settle(edit db, "dan", :both_stand, losers)) == rule

  verdict = broken("dan", :artist, db => {
    post_replacement(edit db, "dan")
    settle(edit db, "dan", :replaced("new"), losers)
  })

  if losers.size == 2 { expect verdict is none } else { expect verdict == rule }
}

test "a note is only overruled by the ruling on one of its own conflicts" {
  rule = "a note is only overruled by the ruling on one of its own conflicts"
  expect broken("dan", :head, db => set_fate(edit db, "fog", :overruled("weather"))) == rule
  expect broken("dan", :head, db => settle(edit db, "dan", :picked("fog"), ["snow", "noon"]))
    == rule
}

fn named(name: Str) -> Named { Named { id: id_of(name), name: "Someone" } }

// This passes the weather from Dan to Pia.
fn move_dee_under_pia(edit db: State) { db.crew.put(id_of("dee"), under("pia")) }

fn dan_to_pia() -> Handover {
  Handover { from: named("dan"), to: named("pia"), by: named("pia"), at: Moment.epoch() }
}

test "a handover never changes" {
  var before = sample_state()
  key: (Text, Int) = ("weather", 0)
  before.handovers.put(key, dan_to_pia())
  rule = "a handover never changes"
  expect broken_after(before, "pia", :producer, db => db.handovers.remove(key)) == rule
  expect broken_after(before, "pia", :producer, db => {
    db.handovers.put(key, Handover { ..dan_to_pia(), by: named("dan") })
  }) == rule
}

test "a new handover says truly from whom, to whom, when and by whom a conflict has passed" {
  rule = "a new handover says truly from whom, to whom, when and by whom a conflict has passed"
  handover = Handover { ..dan_to_pia(), to: each(named("dan"), named("pia")) }
  expect broken("pia", :producer, db => db.handovers.put(("weather", 0), handover)) == rule
  expect broken("pia", :producer, db => move_dee_under_pia(edit db)) is none
}

// A real move gets its true handover before the rules run, so this asks the rule itself.
fn fits_move(before: State, place: Int, handover: Handover) -> Bool {
  var after = copy before
  move_dee_under_pia(edit after)
  tx = new_tx(id_of("pia"), :producer)
  rules.is_true_handover(before, after, tx, ("weather", place), handover)
}

test "a handover that's wrong in any one part isn't true" {
  truth = dan_to_pia()
  expect fits_move(sample_state(), 0, truth)
  expect not fits_move(sample_state(), 1, truth) and not fits_move(settled_state(), 0, truth)
  for lie in [
    Handover { ..truth, from: named("cam") },
    Handover { ..truth, to: named("cam") },
    Handover { ..truth, by: named("cam") },
    Handover { ..truth, from: Named { ..truth.from, name: "Another" } },
    Handover { ..truth, to: Named { ..truth.to, name: "Another" } },
    Handover { ..truth, by: Named { ..truth.by, name: "Another" } },
    Handover { ..truth, at: truth.at + 1s },
  ] {
    expect not fits_move(sample_state(), 0, lie)
  }
}
