// These tests break each rule on purpose. The mutations never do, so nothing else would notice if
// one were weakened or removed.

import ./rows { Fate, Member, Outcome, Ruling }

const market = Scene { number: "14", title: "Market", shoots_on: none }

fn under(boss: Text?) -> Member { Member { name: "Someone", job: "", boss } }

// Pia is at the top, and Dan and Ann report to her. Cam and Dee report to Dan, and Gil to Cam.
// Gil's fog and Dee's snow are in an open conflict about the weather, which is therefore Dan's.
fn sample_state() -> State {
  var db = State {}
  db.crew.insert("pia", under(none))
  for (id, boss) in [
    ("dan", "pia"), ("cam", "dan"), ("dee", "dan"), ("gil", "cam"), ("ann", "pia"),
  ] {
    db.crew.insert(id, under(boss))
  }

  db.scenes.insert("market", market)
  for (id, author) in [("dusk", "cam"), ("fog", "gil"), ("noon", "dee")] {
    post(edit db, id, author)
  }

  post(edit db, "rain", "gil")
  set_fate(edit db, "rain", :withdrawn)
  post(edit db, "snow", "dee")
  pair(edit db, "weather", "fog", "snow")
  db
}

fn post(edit db: State, id: Str, author_id: Str, scene_id: Str = "market") {
  db.notes.put(id, Note { scene_id, author_id, posted_at: Moment.epoch() })
  db.wordings.put(id, Private(author_id, Wording { text: "Words" }))
}

fn pair(edit db: State, id: Str, first: Str, second: Str, scene_id: Str = "market") {
  raised_at = Moment.epoch()
  db.conflicts.put(id, Conflict {
    scene_id,
    first,
    second,
    raised_by: "ann",
    raised_at,
    reason: "",
  })
}

// Records a ruling on the weather, and overrules the `losers`.
fn settle(edit db: State, by: Str, outcome: Outcome, losers: [Str]) {
  ruling = Ruling { by, at: Moment.epoch(), outcome, remark: "" }
  expect db.conflicts.update("weather", conflict => { conflict.ruling = ruling })
  for id in losers { set_fate(edit db, id, :overruled("weather")) }
}

fn post_replacement(edit db: State, author_id: Str) {
  post(edit db, "new", author_id)
  expect db.notes.update("new", note => { note.settles = "weather" })
}

fn set_fate(edit db: State, id: Str, fate: Fate) {
  expect db.notes.update(id, note => { note.fate = fate })
}

fn is_allowed(user_id: Str, role: Role, make_edit: fn(edit State)) -> Bool {
  is_allowed_after(sample_state(), user_id, role, make_edit)
}

fn is_allowed_after(before: State, user_id: Str, role: Role, make_edit: fn(edit State)) -> Bool {
  var after = copy before, tx = saved_state.fake_tx(user_id, Moment.epoch(), role.rank)
  make_edit(edit after)
  saved_state.run_rules(before, after, edit tx)
  tx.broken_rule is none
}

test "only a producer changes the crew" {
  expect is_allowed("pia", :producer, db => db.crew.put("gil", under("dan")))
  expect not is_allowed(each("dan", "gil"), :head, db => db.crew.put("gil", under("dan")))
}

test "everyone's line of bosses ends at the top" {
  expect not is_allowed("pia", :producer, db => db.crew.put("cam", under(each("gil", "cam", "x"))))
  expect not is_allowed("pia", :producer, db => db.crew.remove("cam"))
  expect is_allowed("pia", :producer, db => db.crew.remove("ann"))
}

test "one person is at the top, and they haven't left" {
  expect not is_allowed("pia", :producer, db => db.crew.put("dan", under(none)))
  expect not is_allowed("pia", :producer, db => {
    db.crew.put("pia", Member { ..under(none), has_left: true })
  })
}

test "a note's author is on the crew list" {
  expect not is_allowed("pia", :producer, db => db.crew.remove("gil"))
  expect not is_allowed("zoli", :head, db => post(edit db, "new", "zoli"))
}

test "only a head or a producer adds or edits a scene, and none is removed" {
  (id, roof) = (each("market", "roof"), Scene { ..market, number: "15" })
  expect is_allowed("ann", each(:head, :producer), db => db.scenes.put(id, roof))
  expect not is_allowed("ann", each(:artist, :assistant), db => db.scenes.put(id, roof))
  expect not is_allowed("ann", :producer, db => db.scenes.remove("market"))
}

test "a note is posted in its author's own name, by someone who may post it" {
  expect is_allowed("gil", :assistant, db => post(edit db, "new", "gil"))
  expect not is_allowed("gil", :artist, db => post(edit db, "new", "gil"))
  expect not is_allowed("pia", :producer, db => post(edit db, "new", "gil"))
  expect not is_allowed("gil", :assistant, db => post(edit db, "new", "gil", scene_id: "nowhere"))
}

test "a note never changes, and once it's out it never returns" {
  expect not is_allowed("gil", :producer, db => set_fate(edit db, "rain", :live))
  expect not is_allowed("gil", :producer, db => db.notes.remove(each("fog", "rain")))
  expect not is_allowed("gil", :producer, db => {
    db.wordings.put("fog", Private("gil", Wording { text: "Other words" }))
  })

  expect not is_allowed("gil", :producer, db => {
    _ = db.notes.update("noon", note => { note.author_id = "gil" })
  })
}

test "only its author withdraws a note, and not while it's on hold" {
  expect is_allowed("dee", :head, db => set_fate(edit db, "noon", :withdrawn))
  expect not is_allowed("pia", :producer, db => set_fate(edit db, "noon", :withdrawn))
  expect not is_allowed("dee", :head, db => set_fate(edit db, "snow", :withdrawn))
}

test "only an artist ticks a note as built, in their own name, and only while it stands" {
  expect is_allowed("ann", :artist, db => db.builders.put("dusk", "ann"))
  expect not is_allowed("ann", :head, db => db.builders.put("dusk", "ann"))
  expect not is_allowed("ann", :artist, db => db.builders.put("dusk", "zoli"))
  expect not is_allowed("ann", :artist, db => db.builders.put(each("fog", "rain"), "ann"))
}

test "a conflict is raised by an artist, between two live notes on one scene" {
  expect is_allowed("ann", :artist, db => pair(edit db, "new", "dusk", each("noon", "fog")))
  expect not is_allowed("ann", :head, db => pair(edit db, "new", "dusk", "noon"))
  expect not is_allowed("zoli", :artist, db => pair(edit db, "new", "dusk", "noon"))
  expect not is_allowed("ann", :artist, db => pair(edit db, "new", "dusk", each("rain", "nothing")))
  expect not is_allowed("ann", :artist, db => pair(edit db, "new", "rain", "dusk"))
  expect not is_allowed("ann", :artist, db => pair(edit db, "new", "dusk", "noon", "roof"))
}

test "all that can happen to a conflict is that its decider settles it, once" {
  expect is_allowed("dan", :head, db => settle(edit db, "dan", :picked("fog"), ["snow"]))
  other = each("pia", "cam", "dee", "gil")
  expect not is_allowed(other, :producer, db => settle(edit db, other, :picked("fog"), ["snow"]))
  expect not is_allowed("dan", :head, db => settle(edit db, other, :picked("fog"), ["snow"]))
  expect not is_allowed("dan", :producer, db => db.conflicts.remove("weather"))

  var settled = sample_state()
  settle(edit settled, "dan", :picked("fog"), ["snow"])
  expect not is_allowed_after(settled, "dan", :head, db => {
    _ = db.conflicts.update("weather", conflict => { conflict.ruling = none })
  })

  expect not is_allowed_after(settled, "dan", :head, db => set_fate(edit db, "snow", :live))
}

test "a ruling leaves only the note that was picked or written" {
  expect not is_allowed("dan", :head, db => settle(edit db, "dan", :picked("fog"), []))
  outcome: Outcome = each(:picked("fog"), :picked("dusk"), :replaced("dusk"), :closed)
  expect not is_allowed("dan", :head, db => settle(edit db, "dan", outcome, ["fog", "snow"]))

  losers: List<Str> = each(["fog", "snow"], ["fog"], ["snow"])
  is_fair = is_allowed("dan", :artist, db => {
    post_replacement(edit db, "dan")
    settle(edit db, "dan", :replaced("new"), losers)
  })

  expect is_fair == (losers.size == 2)
  expect not is_allowed("dan", :artist, db => post_replacement(edit db, "dan"))
}

test "a note is only overruled by the ruling on one of its own conflicts" {
  expect not is_allowed("dan", :head, db => set_fate(edit db, "fog", :overruled("weather")))
  expect not is_allowed("dan", :head, db => settle(edit db, "dan", :picked("fog"), [
    "snow", "noon",
  ]))
}
