// These tests break each rule on purpose. The mutations never do, so nothing else would notice if
// one were weakened or removed.

import ./rows { Member }

const market = Scene { number: "14", title: "Market", shoots_on: none }

fn under(boss: Text?) -> Member { Member { name: "Someone", job: "", boss } }

// Pia is at the top, and Dan reports to her. Cam and Dee report to Dan, and Gil to Cam.
fn sample_state() -> State {
  var db = State {}
  db.crew.insert("pia", under(none))
  for (id, boss) in [("dan", "pia"), ("cam", "dan"), ("dee", "dan"), ("gil", "cam")] {
    db.crew.insert(id, under(boss))
  }

  db.scenes.insert("market", market)
  db
}

fn is_allowed(user_id: Str, role: Role, make_edit: fn(edit State)) -> Bool {
  before = sample_state()
  var after = copy before, tx = saved_state.fake_tx(user_id, Moment.epoch(), role.rank)
  make_edit(edit after)
  saved_state.run_rules(before, after, edit tx)
  tx.broken_rule is none
}

test "only a producer changes the crew" {
  expect is_allowed("pia", :producer, db => db.crew.put("gil", under("dan")))
  expect not is_allowed(each("dan", "gil"), :head, db => db.crew.put("gil", under("dan")))
}

test "everyone's line of bosses ends at the top" {
  expect not is_allowed("pia", :producer, db => db.crew.put("cam", under(each("gil", "cam", "x"))))
  expect not is_allowed("pia", :producer, db => db.crew.remove("cam"))
  expect is_allowed("pia", :producer, db => db.crew.remove("gil"))
}

test "one person is at the top, and they haven't left" {
  expect not is_allowed("pia", :producer, db => db.crew.put("dan", under(none)))
  expect not is_allowed("pia", :producer, db => {
    db.crew.put("pia", Member { ..under(none), has_left: true })
  })
}

test "only a head or a producer adds or edits a scene, and none is removed" {
  (id, roof) = (each("market", "roof"), Scene { ..market, number: "15" })
  expect is_allowed("ann", each(:head, :producer), db => db.scenes.put(id, roof))
  expect not is_allowed("ann", each(:artist, :assistant), db => db.scenes.put(id, roof))
  expect not is_allowed("ann", :producer, db => db.scenes.remove("market"))
}
