// The reporting tree, and who in it settles a conflict.
import server/store
import ./rows { Member, MemberIndexes }

// By account id.
pub type Crew = store.Table<Text, Member, store.InMemory, MemberIndexes>

// Returns the person at the top, or none if there's no crew yet.
pub fn top(crew: Crew) -> Text? { crew.all_with_key(it => it.boss, "").keys().first() }

pub fn has_reports(crew: Crew, id: Str) -> Bool { crew.count_by(it => it.boss, id) > 0 }

// Returns whether a change leaves every line whole. It tests only the rows that changed, since any
// other line is as it was until it comes to one of those.
pub fn all_reach_top(before: Crew, after: Crew) -> Bool {
  after.all_changes(before, (id, _, member) => {
    if member is none { not has_reports(after, id) } else { reaches_top(after, id) }
  })
}

// Returns whether going from boss to boss ends at a top, and not in a circle or at a stranger.
fn reaches_top(crew: Crew, id: Str) -> Bool {
  var current = Text(id)
  for _ in 0..crew.size() {
    member = crew.get(current) else return false
    current = member.boss else return true
  }

  false
}

// Returns someone, then their boss, and so on up to the top.
pub fn line_above(crew: Crew, id: Str) -> List<Text> {
  claim every steps in 0..result.size { superior(crew, id, steps) == result[steps] }
  claim superior(crew, id, result.size) is none

  var line: List<Text> = [id]
  loop {
    invariant line.size > 0
    invariant every steps in 0..line.size { superior(crew, id, steps) == line[steps] }

    boss = crew.get(line[line.size - 1])?.boss else return line
    if line.size > crew.size() { panic("State.invariants keeps circles out of the crew") }
    line.push(boss)
  }
}

// Returns the lowest person who is at or above both authors, passing over anyone who has left.
pub fn decider(crew: Crew, first_author: Str, second_author: Str) -> Text? {
  claim if result is some(id) { has_authority(crew, id, first_author, second_author) }

  // Nobody is passed over. If anyone has authority, the decider is that person or is below them.
  claim every other: Text {
    if has_authority(crew, other, first_author, second_author) {
      result is some(id) and is_at_or_above(crew, other, id)
    }
  }

  above_first = line_above(crew, first_author)
  above_second = line_above(crew, second_author)
  proof line_has_all_superiors(crew, first_author, above_first)
  proof line_has_all_superiors(crew, second_author, above_second)
  for steps, id in above_first {
    invariant every lower in above_first[..steps] {
      not has_authority(crew, lower, first_author, second_author)
    }

    if above_second.has(id) and crew.get(id)?.has_left == false {
      prove every higher in steps..above_first.size {
        is_at_or_above(crew, above_first[higher], id)
      } by {
        steps_add_up(crew, first_author, steps, higher - steps)
      }

      return id
    }
  }

  none
}

// ## What the claims mean

// The person who is that many steps above someone.
spec fn superior(crew: Crew, id: Str, steps: Int) -> Text? {
  decreases max(steps, 0)

  if steps <= 0 { return Text(id) }
  crew.row(try superior(crew, id, steps - 1))?.boss
}

pub spec fn is_at_or_above(crew: Crew, upper: Str, lower: Str) -> Bool {
  any steps: Int { steps >= 0 and superior(crew, lower, steps) == upper }
}

pub spec fn has_authority(crew: Crew, id: Str, first_author: Str, second_author: Str) -> Bool {
  crew.row(id)?.has_left == false
    and is_at_or_above(crew, id, first_author)
    and is_at_or_above(crew, id, second_author)
}

proof fn steps_add_up(crew: Crew, id: Str, first: Int, more: Int) {
  require first >= 0 and more >= 0
  claim match superior(crew, id, first) {
    some(middle) => superior(crew, id, first + more) == superior(crew, middle, more)
    none => superior(crew, id, first + more) is none
  }

  if more > 0 { steps_add_up(crew, id, first, more - 1) }
}

proof fn line_has_all_superiors(crew: Crew, id: Str, line: [Text]) {
  require every steps in 0..line.size { superior(crew, id, steps) == line[steps] }
  require superior(crew, id, line.size) is none
  claim every other: Text { line.has(other) == is_at_or_above(crew, other, id) }

  prove every steps: Int {
    if steps >= line.size { superior(crew, id, steps) is none }
  } by {
    if steps >= line.size { steps_add_up(crew, id, line.size, steps - line.size) }
  }
}
