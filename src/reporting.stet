// The reporting tree, and who in it settles a conflict.
import server/store
import ./rows { Member, MemberIndexes }

// By account id.
pub type Crew = store.Table<Text, Member, store.InMemory, MemberIndexes>

// Returns the person at the top, or none if there's no crew yet.
pub fn top(crew: Crew) -> Text? { crew.all_with_key(it => it.boss, "").keys().first() }

pub fn has_reports(crew: Crew, id: Str) -> Bool { crew.count_by(it => it.boss, id) > 0 }

// Returns whether going from boss to boss ends at a top, and not in a circle or at a stranger.
pub fn reaches_top(crew: Crew, id: Str) -> Bool {
  var current = Text(id)
  for _ in 0..crew.size() {
    member = crew.get(current) else return false
    current = member.boss else return true
  }

  false
}

// Returns someone, then their boss, and so on up to the top.
pub fn line_above(crew: Crew, id: Str) -> List<Text> {
  var line: List<Text> = [id]
  loop {
    boss = crew.get(line[line.size - 1])?.boss else return line
    if line.size > crew.size() { panic("State.invariants keeps circles out of the crew") }
    line.push(boss)
  }
}

pub fn is_on_the_film(crew: Crew, id: Str) -> Bool { crew.get(id)?.has_left == false }

// Returns the lowest person who is at or above both authors, passing over anyone who has left.
pub fn decider(crew: Crew, first_author: Str, second_author: Str) -> Text? {
  above_second = line_above(crew, second_author)
  line_above(crew, first_author)
    .first_where(id => { above_second.has(id) and is_on_the_film(crew, id) })
}
