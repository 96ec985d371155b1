// These tests break each rule on purpose. The mutations never do, so nothing else would notice if
// one were weakened or removed.

const market = Scene { number: "14", title: "Market", shoots_on: none }

fn is_allowed(user_id: Str, role: Role, make_edit: fn(edit State)) -> Bool {
  var before = State {}
  before.scenes.insert("market", market)
  var after = copy before, tx = saved_state.fake_tx(user_id, Moment.epoch(), role.rank)
  make_edit(edit after)
  saved_state.run_rules(before, after, edit tx)
  tx.broken_rule is none
}

test "only a producer can set someone else's name" {
  expect is_allowed("ann", :artist, db => db.names.put("ann", "Ann"))
  expect not is_allowed("bo", :head, db => db.names.put("ann", "Ann"))
  expect is_allowed("bo", :producer, db => db.names.put("ann", "Ann"))
}

test "only a head or a producer adds or edits a scene, and none is removed" {
  (id, roof) = (each("market", "roof"), Scene { ..market, number: "15" })
  expect is_allowed("ann", each(:head, :producer), db => db.scenes.put(id, roof))
  expect not is_allowed("ann", each(:artist, :assistant), db => db.scenes.put(id, roof))
  expect not is_allowed("ann", :producer, db => db.scenes.remove("market"))
}
