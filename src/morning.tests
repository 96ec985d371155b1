// What has happened before each day in replay.tests and each race in races.tests. The names here
// stand for the model's places.
import ./model { Act, Model, anna, bence, greta, ilona, market, marton, place_of, roof, zoli }

// The notes, in the order in which they're posted.
const posted: [Str] = ["Dusk", "Fog", "Noon", "Rain", "Snow", "Dawn", "Wind", "Tram", "Cart"]

pub const dusk = place_of("Dusk", posted)
pub const fog = place_of("Fog", posted)
pub const noon = place_of("Noon", posted)
pub const rain = place_of("Rain", posted)
pub const snow = place_of("Snow", posted)
pub const dawn = place_of("Dawn", posted)
pub const tram = place_of("Tram", posted)
pub const cart = place_of("Cart", posted)

// The conflicts, in the order in which they're raised. `:first` picks the note that's named first.
const paired: [(Int, Int)] = [(dusk, fog), (fog, noon), (noon, dusk)]

pub const dusk_or_fog = conflict_between(dusk, fog)  // This is Marton's to settle.
pub const fog_or_noon = conflict_between(fog, noon)  // This and the next are Ilona's.
pub const noon_or_dusk = conflict_between(noon, dusk)

fn conflict_between(first: Int, second: Int) -> Int {
  paired.find((first, second)) else panic("they aren't paired")
}

// The places of the first note and the first conflict that a day adds.
pub const first_new_note: Int = posted.size
pub const first_new_conflict: Int = paired.size

// Who sends what.
pub const morning: List<(Int, Act)> = [
  // Three notes on the market all conflict. Two more stand there, and two on the roof.
  (marton, :post(market, "Dusk")),
  (bence, :post(market, "Fog")),
  (greta, :post(market, "Noon")),
  (bence, :post(market, "Rain")),
  (ilona, :post(market, "Snow")),
  (marton, :post(roof, "Dawn")),
  (greta, :post(roof, "Wind")),
  (anna, :pair(dusk, fog)),
  (anna, :pair(fog, noon)),
  (anna, :pair(noon, dusk)),

  // Two take-downs are open on the market, and one has a label.
  (marton, :post(market, "Tram")),
  (anna, :tick(tram, true)),
  (anna, :label(tram, "", "tram rig")),
  (marton, :withdraw(tram)),
  (greta, :post(market, "Cart")),
  (zoli, :tick(cart, true)),
  (greta, :withdraw(cart)),
]

// So each name above is the place that the model gives its note or its conflict.
test "the morning posts and pairs its notes in the order in which they're listed" {
  var model = Model {}
  for (caller, act) in morning { expect model.apply(caller, act) == :done }
  expect model.notes.map(it => it.words) == posted.map(words => Text(words))
  expect model.conflicts.map(it => (it.first, it.second)) == paired
}
