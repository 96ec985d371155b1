// Proves that a conflict is never left with nobody to settle it. Nothing calls this code.
import ./state { State }

// Finding the decider doesn't panic, and gives someone who is on the crew and hasn't left.
pub fn every_conflict_has_a_decider(db: State, id: Str) -> Bool fails nothing {
  proved require db.is_valid()
  claim never panics
  claim result

  conflict = db.conflicts.get(id) else return true
  decider_id = db.decider(conflict.first, conflict.second) else return false
  db.crew.get(decider_id)?.has_left == false
}
