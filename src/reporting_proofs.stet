// What the claims in reporting.stet mean, and the lemmas that prove them. None of this ever runs.
part of reporting

// The person who is that many steps above someone.
spec fn superior(crew: Crew, id: Str, steps: Int) -> Text? {
  decreases max(steps, 0)

  if steps <= 0 { return Text(id) }
  crew.row(try superior(crew, id, steps - 1))?.boss
}

// A proof's `any` goes over only 64 bits of an Int, and this has no limit.
spec data Climb { steps: Int }

pub spec fn is_at_or_above(crew: Crew, upper: Str, lower: Str) -> Bool {
  any climb: Climb {
    climb.steps >= 0 and superior(crew, lower, climb.steps) == upper
  }
}

pub spec fn has_authority(crew: Crew, id: Str, first_author: Str, second_author: Str) -> Bool {
  crew.row(id)?.has_left == false
    and is_at_or_above(crew, id, first_author)
    and is_at_or_above(crew, id, second_author)
}

proof fn steps_add_up(crew: Crew, id: Str, first: Int, more: Int) {
  require first >= 0 and more >= 0
  claim match superior(crew, id, first) {
    some(middle) => superior(crew, id, first + more) == superior(crew, middle, more)
    none => superior(crew, id, first + more) is none
  }

  if more > 0 { steps_add_up(crew, id, first, more - 1) }
}

proof fn superior_is_above(crew: Crew, id: Str, climb: Climb) {
  claim if climb.steps >= 0 and superior(crew, id, climb.steps) is some(upper) {
    is_at_or_above(crew, upper, id)
  }
}

proof fn line_has_all_superiors(crew: Crew, id: Str, line: [Text]) {
  require every steps in 0..line.size { superior(crew, id, steps) == line[steps] }
  require superior(crew, id, line.size) is none
  claim every other: Text { line.has(other) == is_at_or_above(crew, other, id) }

  prove every climb: Climb {
    if climb.steps >= line.size { superior(crew, id, climb.steps) is none }
  }
}

proof fn is_transitive(crew: Crew, upper: Str, middle: Str, lower: Str) {
  claim if is_at_or_above(crew, upper, middle) and is_at_or_above(crew, middle, lower) {
    is_at_or_above(crew, upper, lower)
  }

  prove every first: Climb {
    every more: Climb {
      if first.steps >= 0
          and more.steps >= 0
          and superior(crew, lower, first.steps) == middle
          and superior(crew, middle, more.steps) == upper {
        is_at_or_above(crew, upper, lower)
      }
    }
  } by {
    steps_add_up(crew, lower, first.steps, more.steps)
  }
}

// A move changes someone's line only if the moved person is in it.
proof fn line_is_kept(before: Crew, after: Crew, moved: Str, person: Str, steps: Int) {
  require after.differs_only_at(before, moved)
  claim superior(after, person, steps) == superior(before, person, steps)
    or (is_at_or_above(before, moved, person) and is_at_or_above(after, moved, person))

  if steps > 0 {
    line_is_kept(before, after, moved, person, steps - 1)
    superior_is_above(before, person, Climb { steps: steps - 1 })
    superior_is_above(after, person, Climb { steps: steps - 1 })
  }
}

proof fn stays_above(before: Crew, after: Crew, moved: Str, boss: Str, top: Str, person: Str) {
  require after.differs_only_at(before, moved) and after.row(moved)?.boss == boss
  require not is_at_or_above(before, moved, boss)
  claim if is_at_or_above(before, top, boss) and is_at_or_above(before, top, person) {
    is_at_or_above(after, top, person)
  }

  // The new boss's line is as it was, since the moved person isn't in it.
  prove every climb: Climb {
    superior(after, boss, climb.steps) == superior(before, boss, climb.steps)
  } by {
    line_is_kept(before, after, moved, boss, climb.steps)
  }

  // Anyone else's is as it was too, or else comes to the moved person, and goes on by the new boss.
  prove every climb: Climb {
    superior(after, person, climb.steps) == superior(before, person, climb.steps)
      or is_at_or_above(after, moved, person)
  } by {
    line_is_kept(before, after, moved, person, climb.steps)
  }

  superior_is_above(after, moved, Climb { steps: 1 })
  is_transitive(after, boss, moved, person)
  is_transitive(after, top, boss, person)
}
