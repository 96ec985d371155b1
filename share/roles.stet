// A role says what someone may do. It has no bearing on who settles a conflict, which only the
// reporting tree decides.

// An account's role is saved as its rank, so a rank can't change its meaning.
pub table Role | rank: Int | label: Str {
  artist       | 0         | "Artist"
  assistant    | 1         | "Assistant"
  head         | 2         | "Department head"
  producer     | 5         | "Producer"
}

pub fn with_rank(rank: Int) -> Role {
  if rank >= Role.producer.rank { return :producer }
  if rank >= Role.head.rank { return :head }
  if rank >= Role.assistant.rank { :assistant } else { :artist }
}

expect Role.all.all(role => with_rank(role.rank) == role)
