// The reporting tree, and who in it settles a conflict.
part reporting_proofs
part tree_proofs

import server/store
import ./rows { Member, MemberIndexes }

// By account id.
pub type Crew = store.Table<Text, Member, store.InMemory, MemberIndexes>

// Returns the person at the top, or none if there's no crew yet.
pub fn top(crew: Crew) -> Text? {
  claim if is_one_tree(crew) {
    if result is some(id) { is_headed_by(crew, id) } else { is_nobody(crew) }
  }

  proof has_only_one_top(crew)
  crew.all_with_key(it => it.boss, "").keys().first_where(id => crew.get(id)?.boss is none)
}

pub fn has_reports(crew: Crew, id: Str) -> Bool {
  claim result or every other: Text { crew.row(other)?.boss != id }

  crew.count_by(it => it.boss, id) > 0
}

// Returns whether just one person has no boss, and they haven't left. A film may have no crew yet.
pub fn has_one_top(crew: Crew) -> Bool {
  claim if result and every_line_ends(crew) { is_one_tree(crew) }

  tops = crew.all_with_key(it => it.boss, "").keys()
  [id] = tops else return crew.size() == 0
  prove every other: Text {
    if is_a_top(crew, other) { other == id }
  }

  prove if every_line_ends(crew) and crew.row(id)?.has_left == false { is_headed_by(crew, id) }
  crew.get(id)?.has_left == false
}

pub fn is_unchanged(before: Crew, after: Crew) -> Bool {
  after.all_changes(before, (_, _, _) => false)
}

// Returns whether a change leaves every line whole. It tests only the rows that changed, since any
// other line is as it was until it comes to one of those.
pub fn all_reach_top(before: Crew, after: Crew) -> Bool {
  claim if result and is_nobody(before) { every_line_ends(after) }

  // A start compares the saved rows with none at all, and a proof can follow this form of that.
  if before.size() == 0 { return after.all().keys().all(id => reaches_top(after, id)) }

  after.all_changes(before, (id, _, member) => {
    if member is none { not has_reports(after, id) } else { reaches_top(after, id) }
  })
}

// Returns whether going from boss to boss ends at a top, and not in a circle or at a stranger.
fn reaches_top(crew: Crew, id: Str) -> Bool {
  claim if result { line_ends(crew, id) }

  var current = Text(id)
  for steps in 0..crew.size() {
    invariant superior(crew, id, steps) == current

    proof superior_is_above(crew, id, Climb { steps })
    member = crew.get(current) else return false
    current = member.boss else return true
  }

  false
}

// Returns someone, then their boss, and so on up to the top.
pub fn line_above(crew: Crew, id: Str) -> List<Text> {
  claim every steps in 0..result.size { superior(crew, id, steps) == result[steps] }
  claim superior(crew, id, result.size) is none
  claim every other: Text { result.has(other) == is_at_or_above(crew, other, id) } by {
    line_has_all_superiors(crew, id, result)
  }

  var line: List<Text> = [id]
  loop {
    boss = crew.get(line[line.size - 1])?.boss else return line
    proof line_fits_crew(crew, id, line)
    if line.size > crew.size() { panic("State.invariants keeps circles out of the crew") }
    line.push(boss)
  }
}

// Returns the lowest person who is at or above both authors, passing over anyone who has left.
pub fn decider(crew: Crew, first_author: Str, second_author: Str) -> Text? {
  claim if result is some(id) { has_authority(crew, id, first_author, second_author) }

  // Nobody is passed over. If anyone has authority, the decider is that person or is below them.
  claim every other: Text {
    if has_authority(crew, other, first_author, second_author) {
      result is some(id) and is_at_or_above(crew, other, id)
    }
  }

  above_first = line_above(crew, first_author)
  above_second = line_above(crew, second_author)
  for steps, id in above_first {
    invariant every lower in above_first[..steps] {
      not has_authority(crew, lower, first_author, second_author)
    }

    if above_second.has(id) and crew.get(id)?.has_left == false {
      prove every higher in steps..above_first.size {
        is_at_or_above(crew, above_first[higher], id)
      } by {
        steps_add_up(crew, first_author, steps, higher - steps)
      }

      return id
    }
  }

  none
}

// Gives someone a new boss, and their team moves with them. Returns false if that makes a circle.
pub fn move(edit crew: Crew, id: Str, boss_id: Str) -> Bool {
  require crew.has(id)
  claim result == not is_at_or_above(old crew, id, boss_id)
  claim if result { crew.row(id)?.boss == boss_id } else { identical(crew, old crew) }

  // A move cuts nobody off from the top, which could leave a conflict with nobody to settle it.
  claim every top: Text {
    every person: Text {
      if is_at_or_above(old crew, top, boss_id) and is_at_or_above(old crew, top, person) {
        is_at_or_above(crew, top, person)
      }
    }
  }

  claim if is_one_tree(old crew) and (old crew).has(boss_id) { is_one_tree(crew) }

  above_boss = line_above(crew, boss_id)
  if above_boss.has(id) { return false }
  spec before = crew
  _ = crew.update(id, member => { member.boss = boss_id })
  prove every top: Text {
    every person: Text {
      if is_at_or_above(before, top, boss_id) and is_at_or_above(before, top, person) {
        is_at_or_above(crew, top, person)
      }
    }
  } by {
    stays_above(before, crew, id, boss_id, top, person)
  }

  prove every top: Text {
    if is_headed_by(before, top) and before.has(boss_id) { is_headed_by(crew, top) }
  }

  true
}

// Adds someone under `member.boss`. Only the first person of all has no boss.
pub fn add(edit crew: Crew, id: Str, member: Member) {
  spec has_place = match member.boss {
    some(boss) => (old crew).has(boss)
    none => is_nobody(old crew) and not member.has_left
  }

  claim if is_one_tree(old crew) and has_place { is_one_tree(crew) }

  spec before = crew
  crew.insert(id, member)
  proof adding_keeps_tree(before, crew, id)
}

// Removes someone, unless anyone reports to them. Returns whether it did.
pub fn remove(edit crew: Crew, id: Str) -> Bool {
  claim if is_one_tree(old crew) { is_one_tree(crew) }

  if has_reports(crew, id) { return false }
  spec before = crew
  crew.remove(id)
  proof removing_keeps_tree(before, crew, id)
  true
}

// Saves someone's new name or job, or whether they've left.
pub fn update(edit crew: Crew, id: Str, member: Member) {
  claim crew.row(id) == member
  claim if is_one_tree(old crew) and keeps_place(old crew, id, member) { is_one_tree(crew) }

  spec before = crew
  crew.put(id, member)
  proof updating_keeps_tree(before, crew, id, member)
}

// Whoever was at the top then reports to them.
pub fn put_at_top(edit crew: Crew, id: Str) {
  require crew.get(id)?.has_left == false
  claim if is_one_tree(old crew) { is_headed_by(crew, id) }
  claim every other: Text {
    if is_one_tree(old crew) and other != id and (old crew).row(other) is some(saved) {
      crew.row(other) == Member { ..saved, boss: saved.boss else id }
    }
  }

  old_top = top(crew) else panic("State.invariants keeps someone at the top")
  proof has_only_one_top(crew)
  spec before = crew
  _ = crew.update(old_top, member => { member.boss = id })
  spec between = crew
  _ = crew.update(id, member => { member.boss = none })
  proof raising_keeps_tree(before, between, crew, old_top, id)
}
