// The reporting tree, and who in it settles a conflict.
part reporting_proofs

import server/store
import ./rows { Member, MemberIndexes }

// By account id.
pub type Crew = store.Table<Text, Member, store.InMemory, MemberIndexes>

// Returns the person at the top, or none if there's no crew yet.
pub fn top(crew: Crew) -> Text? { crew.all_with_key(it => it.boss, "").keys().first() }

pub fn has_reports(crew: Crew, id: Str) -> Bool { crew.count_by(it => it.boss, id) > 0 }

// Returns whether a change leaves every line whole. It tests only the rows that changed, since any
// other line is as it was until it comes to one of those.
pub fn all_reach_top(before: Crew, after: Crew) -> Bool {
  after.all_changes(before, (id, _, member) => {
    if member is none { not has_reports(after, id) } else { reaches_top(after, id) }
  })
}

// Returns whether going from boss to boss ends at a top, and not in a circle or at a stranger.
fn reaches_top(crew: Crew, id: Str) -> Bool {
  var current = Text(id)
  for _ in 0..crew.size() {
    member = crew.get(current) else return false
    current = member.boss else return true
  }

  false
}

// Returns someone, then their boss, and so on up to the top.
pub fn line_above(crew: Crew, id: Str) -> List<Text> {
  claim every steps in 0..result.size { superior(crew, id, steps) == result[steps] }
  claim superior(crew, id, result.size) is none

  var line: List<Text> = [id]
  loop {
    boss = crew.get(line[line.size - 1])?.boss else return line
    if line.size > crew.size() { panic("State.invariants keeps circles out of the crew") }
    line.push(boss)
  }
}

// Returns the lowest person who is at or above both authors, passing over anyone who has left.
pub fn decider(crew: Crew, first_author: Str, second_author: Str) -> Text? {
  claim if result is some(id) { has_authority(crew, id, first_author, second_author) }

  // Nobody is passed over. If anyone has authority, the decider is that person or is below them.
  claim every other: Text {
    if has_authority(crew, other, first_author, second_author) {
      result is some(id) and is_at_or_above(crew, other, id)
    }
  }

  above_first = line_above(crew, first_author)
  above_second = line_above(crew, second_author)
  proof line_has_all_superiors(crew, first_author, above_first)
  proof line_has_all_superiors(crew, second_author, above_second)
  for steps, id in above_first {
    invariant every lower in above_first[..steps] {
      not has_authority(crew, lower, first_author, second_author)
    }

    if above_second.has(id) and crew.get(id)?.has_left == false {
      prove every higher in steps..above_first.size {
        is_at_or_above(crew, above_first[higher], id)
      } by {
        steps_add_up(crew, first_author, steps, higher - steps)
      }

      return id
    }
  }

  none
}

// Gives someone a new boss, and their team moves with them. Returns false if that makes a circle.
pub fn move(edit crew: Crew, id: Str, boss_id: Str) -> Bool {
  require crew.has(id)
  claim result == not is_at_or_above(old crew, id, boss_id)
  claim if result { crew.row(id)?.boss == boss_id } else { identical(crew, old crew) }

  // A move cuts nobody off from the top, which could leave a conflict with nobody to settle it.
  claim every top: Text {
    every person: Text {
      if is_at_or_above(old crew, top, boss_id) and is_at_or_above(old crew, top, person) {
        is_at_or_above(crew, top, person)
      }
    }
  }

  above_boss = line_above(crew, boss_id)
  proof line_has_all_superiors(crew, boss_id, above_boss)
  if above_boss.has(id) { return false }
  spec before = crew
  _ = crew.update(id, member => { member.boss = boss_id })
  prove every top: Text {
    every person: Text {
      if is_at_or_above(before, top, boss_id) and is_at_or_above(before, top, person) {
        is_at_or_above(crew, top, person)
      }
    }
  } by {
    stays_above(before, crew, id, boss_id, top, person)
  }

  true
}
