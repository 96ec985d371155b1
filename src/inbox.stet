// The conflicts of every scene.
import server/backend { User }
import ./access
import ./reporting
import ./shown
import ./shown { ShownConflict }
import ./state { database, State }

// Older rulings are on their scenes' boards.
pub const recent_rulings = 50

// The open ones are in the order of their shooting days, and the settled ones have the newest
// first.
pub data Inbox { open: List<ShownConflict>, settled: List<ShownConflict> }

export query all(user: User, db: State) -> Inbox {
  open_ids = db.conflicts.all_by(it => it.open_since).keys()
  var open = shown.each_conflict(db, user, open_ids)
  open.sort_by(conflict => conflict.slate.shoots_on?.day_number() else Int.max_value())

  newest_first = db.conflicts.all_by(it => it.settled_at).reversed()
  settled_ids = newest_first.limit(recent_rulings).keys()
  Inbox { open, settled: shown.each_conflict(db, user, settled_ids) }
}

export query waiting_for_me(user: User, db: State) -> Int {
  open = db.conflicts.all_by(it => it.open_since).values()
  open.count(conflict => access.may_settle(db, user.id, conflict))
}

// Gives the ids of the deciders of open conflicts who haven't accepted their invitations. This is
// apart from the conflicts, since a query that takes `db` can't read the accounts.
export query awaited_invitees(_user: User) -> List<Text> {
  db = database.state()

  // An invitee has posted nothing, so they can only decide for people below them.
  invitees = database.members()
    .list().items
    .filter(account => account.invited and reporting.has_reports(db.crew, account.id))
  if invitees.is_empty() { return [] }

  open = db.conflicts.all_by(it => it.open_since).values()
  deciders = Set.of(open.filter_map(conflict => db.decider(conflict.first, conflict.second)))
  invitees.map(account => copy account.id).filter(id => deciders.has(id))
}
