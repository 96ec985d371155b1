// Refusing a note whose words are already on its scene. Such a copy would stand while the first was
// on hold or overruled.
import calls
import ./access
import ./state { State, Status }

// A note is written for a scene, or is moved to the one with that number.
pub type Arrival = written | moved_to(number: Text)

pub fn check_is_new(db: State, scene_id: Str, text: Str, arrival: Arrival) {
  (id, note) = access.note_saying(db, scene_id, text) else return
  reason = why_not(arrival, db.status(id, note))
  if arrival is :written { fail calls.invalid(reason, field: "text") }
  fail calls.invalid(reason)
}

table why_not(arrival: Arrival, status: Status) -> Text {
  :written          | :stands  => "That note already stands on this scene."
  :written          | :on_hold => "That note is on hold on this scene, and only a ruling can let it stand again."
  :written          | _        => "That note was overruled on this scene, and can't return."
  :moved_to(number) | :stands  => "A note with the same words already stands on scene {number}."
  :moved_to(number) | :on_hold => "A note with the same words is on hold on scene {number}."
  :moved_to(number) | _        => "A note with the same words was overruled on scene {number}, and can't return."
}
