// Who reports to whom. Everyone can see that, and a producer records it.
import calls { Edit }
import extra/text_order
import server/backend { Staff, User }
import ../share/roles
import ../share/roles { Role }
import ./reporting
import ./rows { Job, Member, UserName }
import ./state { database, State }

pub data Card { name: UserName, job: Job }

pub data Colleague { key id: Text, card: Card, role: Role, boss: Text?, has_left: Bool }

// Gives everyone, in the order of their names.
export query chart(_user: User) -> List<Colleague> {
  db = database.state()
  var everyone = List<Colleague>()
  for account in database.members().list().items {
    Member { name, job, boss, has_left } = db.crew.get(account.id) else continue
    role = roles.with_rank(account.role)
    everyone.push(Colleague { id: account.id, card: Card { name, job }, role, boss, has_left })
  }

  text_order.sort_by(edit everyone, colleague => colleague.card.name)
  everyone
}

export mutation edit_card(_: Staff, edit db: State, id: Text, change: Edit<Card>) -> Card {
  saved = member(db, id)
  card = change.over(Card { name: saved.name, job: saved.job })
  reporting.update(edit db.crew, id, Member { ..saved, name: card.name, job: card.job })
  card
}

export mutation move(_: Staff, edit db: State, id: Text, boss_id: Text) {
  (moved, boss) = (member(db, id), member(db, boss_id))
  if id == boss_id { fail calls.invalid("Nobody can report to themselves.") }
  if not reporting.move(edit db.crew, id, boss_id) {
    fail calls.invalid("{boss.name} is below {moved.name}, so can't be above them too.")
  }
}

// Whoever was at the top then reports to them.
export mutation put_at_top(_: Staff, edit db: State, id: Text) {
  raised = member(db, id)
  if raised.has_left { fail calls.invalid("{raised.name} has left the film.") }
  reporting.put_at_top(edit db.crew, id)
}

pub fn member(db: State, id: Str) -> Member {
  db.crew.get(id) else fail calls.not_found("That person is no longer on the crew list.")
}
