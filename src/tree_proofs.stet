// What it means for the crew to be one tree, and why each edit in reporting.stet keeps it so. None
// of this ever runs.
part of reporting

pub spec fn is_nobody(crew: Crew) -> Bool {
  every id: Text { crew.row(id) is none }
}

// `top` has no boss, hasn't left, and is at or above everyone.
pub spec fn is_headed_by(crew: Crew, top: Str) -> Bool {
  is_a_top(crew, top) and crew.row(top)?.has_left == false and every id: Text {
    if crew.row(id) is not none { is_at_or_above(crew, top, id) }
  }
}

pub spec fn is_one_tree(crew: Crew) -> Bool {
  is_nobody(crew) or any top: Text { is_headed_by(crew, top) }
}

spec fn is_a_top(crew: Crew, id: Str) -> Bool {
  crew.row(id) is some(member) and member.boss is none
}

spec fn line_ends(crew: Crew, id: Str) -> Bool {
  any top: Text { is_a_top(crew, top) and is_at_or_above(crew, top, id) }
}

pub spec fn every_line_ends(crew: Crew) -> Bool {
  every id: Text {
    if crew.row(id) is not none { line_ends(crew, id) }
  }
}

// A new row for someone has their old boss, and doesn't mark the top as left.
pub spec fn keeps_place(crew: Crew, id: Str, member: Member) -> Bool {
  crew.row(id) is some(saved)
    and saved.boss == member.boss
    and (member.boss is not none or member.has_left == saved.has_left or not member.has_left)
}

proof fn is_self_or_above_boss(crew: Crew, upper: Str, lower: Str) {
  claim is_at_or_above(crew, upper, lower)
    == (upper == lower
      or (crew.row(lower)?.boss is some(boss) and is_at_or_above(crew, upper, boss)))

  superior_is_above(crew, lower, Climb { steps: 0 })
  superior_is_above(crew, lower, Climb { steps: 1 })
  if crew.row(lower)?.boss is some(boss) { is_transitive(crew, upper, boss, lower) }
  prove every climb: Climb {
    if climb.steps > 0 and superior(crew, lower, climb.steps) == upper {
      crew.row(lower)?.boss is some(boss) and is_at_or_above(crew, upper, boss)
    }
  } by {
    steps_add_up(crew, lower, 1, climb.steps - 1)
    if crew.row(lower)?.boss is some(boss) {
      superior_is_above(crew, boss, Climb { steps: climb.steps - 1 })
    }
  }
}

proof fn has_only_one_top(crew: Crew) {
  claim every top: Text {
    every id: Text {
      if is_headed_by(crew, top) and is_a_top(crew, id) { id == top }
    }
  } by {
    is_self_or_above_boss(crew, top, id)
  }
}

// Whoever was above someone still is, unless the row that changed is in that person's line.
proof fn above_is_kept(before: Crew, after: Crew, changed: Str, upper: Str, person: Str) {
  require after.differs_only_at(before, changed)
  claim if is_at_or_above(before, upper, person) {
    is_at_or_above(after, upper, person)
      or (is_at_or_above(before, changed, person) and is_at_or_above(after, changed, person))
  }

  prove every climb: Climb {
    superior(after, person, climb.steps) == superior(before, person, climb.steps)
      or (is_at_or_above(before, changed, person) and is_at_or_above(after, changed, person))
  } by {
    line_is_kept(before, after, changed, person, climb.steps)
  }
}

// Someone whom nobody reports to is above nobody else.
proof fn leads_nobody(crew: Crew, id: Str, person: Str) {
  require every other: Text { crew.row(other)?.boss != id }
  claim if is_at_or_above(crew, id, person) { id == person }
}

proof fn bosses_are_on_crew(crew: Crew, top: Str) {
  require is_headed_by(crew, top)
  claim every id: Text {
    if crew.row(id)?.boss is some(boss) { crew.row(boss) is not none }
  } by {
    is_self_or_above_boss(crew, top, id)
    if crew.row(id)?.boss is some(boss) { is_self_or_above_boss(crew, top, boss) }
  }
}

proof fn adding_keeps_tree(before: Crew, after: Crew, id: Str) {
  require after.differs_only_at(before, id) and before.row(id) is none
  claim if is_one_tree(before)
      and after.row(id)?.boss is some(boss)
      and before.row(boss) is not none {
    is_one_tree(after)
  }

  claim if is_nobody(before)
      and after.row(id) is some(member)
      and member.boss is none
      and not member.has_left {
    is_headed_by(after, id)
  }

  is_self_or_above_boss(after, id, id)
  if after.row(id)?.boss is some(boss) and before.row(boss) is not none {
    prove every top: Text {
      if is_headed_by(before, top) { is_headed_by(after, top) }
    } by {
      bosses_are_on_crew(before, top)
      prove every person: Text {
        if before.row(person) is not none { is_at_or_above(after, top, person) }
      } by {
        above_is_kept(before, after, id, top, person)
        leads_nobody(before, id, person)
      }

      is_self_or_above_boss(after, top, id)
    }
  }
}

proof fn removing_keeps_tree(before: Crew, after: Crew, id: Str) {
  require after.differs_only_at(before, id) and after.row(id) is none
  require every other: Text { before.row(other)?.boss != id }
  claim if is_one_tree(before) { is_one_tree(after) }

  prove every top: Text {
    if is_headed_by(before, top) { is_nobody(after) or is_headed_by(after, top) }
  } by {
    prove every person: Text {
      if after.row(person) is not none { top != id and is_at_or_above(after, top, person) }
    } by {
      above_is_kept(before, after, id, top, person)
      leads_nobody(before, id, person)
    }
  }
}

proof fn lines_are_same(before: Crew, after: Crew, person: Str, steps: Int) {
  require every id: Text { after.row(id)?.boss == before.row(id)?.boss }
  claim superior(after, person, steps) == superior(before, person, steps)

  if steps > 0 { lines_are_same(before, after, person, steps - 1) }
}

proof fn updating_keeps_tree(before: Crew, after: Crew, id: Str, member: Member) {
  require after.differs_only_at(before, id) and after.row(id) == member
  claim if is_one_tree(before) and keeps_place(before, id, member) { is_one_tree(after) }

  if keeps_place(before, id, member) {
    prove every person: Text {
      every climb: Climb {
        superior(after, person, climb.steps) == superior(before, person, climb.steps)
      }
    } by {
      lines_are_same(before, after, person, climb.steps)
    }

    prove every top: Text {
      if is_headed_by(before, top) { is_headed_by(after, top) }
    }
  }
}

// `between` has a circle, since the old top is under the new one, who still has a boss.
proof fn raising_keeps_tree(before: Crew, between: Crew, after: Crew, old_top: Str, id: Str) {
  require between.differs_only_at(before, old_top) and after.differs_only_at(between, id)
  claim if is_headed_by(before, old_top)
      and between.row(old_top)?.boss == id
      and after.row(id) is some(member)
      and member.boss is none
      and not member.has_left {
    is_headed_by(after, id)
  }

  if is_headed_by(before, old_top) and between.row(old_top)?.boss == id {
    superior_is_above(between, old_top, Climb { steps: 1 })
    is_self_or_above_boss(after, id, id)
    prove every person: Text {
      if before.row(person) is not none { is_at_or_above(after, id, person) }
    } by {
      above_is_kept(before, between, old_top, old_top, person)
      is_transitive(between, id, old_top, person)
      above_is_kept(between, after, id, id, person)
    }
  }
}

// ## A tree has no circles

proof fn circle_never_ends(crew: Crew, id: Str, around: Int, steps: Int) {
  require around > 0 and steps >= 0 and superior(crew, id, around) == id
  claim superior(crew, id, steps) is not none
  decreases steps

  if steps < around {
    steps_add_up(crew, id, steps, around - steps)
  } else {
    steps_add_up(crew, id, around, steps - around)
    circle_never_ends(crew, id, around, steps - around)
  }
}

pub proof fn nobody_is_above_themselves(crew: Crew, id: Str, steps: Int) {
  require is_one_tree(crew) and steps > 0
  claim superior(crew, id, steps) != id

  if superior(crew, id, steps) == id {
    steps_add_up(crew, id, 1, steps - 1)
    prove every climb: Climb {
      if climb.steps >= 0 { superior(crew, id, climb.steps + 1) is not none }
    } by {
      circle_never_ends(crew, id, steps, climb.steps + 1)
    }

    prove every top: Text {
      if is_a_top(crew, top) { not is_at_or_above(crew, top, id) }
    }
  }
}

// A line has nobody twice, so it's no longer than the crew.
proof fn line_fits_crew(crew: Crew, id: Str, line: [Text]) {
  require every steps in 0..line.size { superior(crew, id, steps) == line[steps] }
  require superior(crew, id, line.size) is not none
  claim if is_one_tree(crew) { line.size <= crew.count_in(:all) }

  if is_one_tree(crew) {
    prove every high in 0..line.size {
      every low in 0..high { line[low] != line[high] }
    } by {
      steps_add_up(crew, id, low, high - low)
      nobody_is_above_themselves(crew, line[low], high - low)
    }

    prove every steps in 0..line.size { crew.contents().keys().has(line[steps]) } by {
      prove superior(crew, id, steps + 1) is not none
      prove crew.row(line[steps]) is not none
    }

    pigeonhole(line, person => person, crew.contents().keys())
  }
}
