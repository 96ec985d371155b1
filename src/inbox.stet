// The conflicts of every scene.
import server/backend { User }
import ./access
import ./shown
import ./shown { ShownConflict }
import ./state { State }

// Older rulings are on their scenes' boards.
const recent_rulings = 50

// The open ones are in the order of their shooting days, and the settled ones have the newest
// first.
pub data Inbox { open: List<ShownConflict>, settled: List<ShownConflict> }

export query all(user: User, db: State) -> Inbox {
  open_ids = db.conflicts.all_by(it => it.open_since).map(row => row.key())
  var open = open_ids.map(id => shown.conflict(db, user, id))
  open.sort_by(conflict => conflict.slate.shoots_on?.day_number() else Int.max_value())

  newest_first = db.conflicts.all_by(it => it.settled_at).reversed()
  settled_ids = newest_first.limit(recent_rulings).map(row => row.key())
  Inbox { open, settled: settled_ids.map(id => shown.conflict(db, user, id)) }
}

export query waiting_for_me(user: User, db: State) -> Int {
  open = db.conflicts.all_by(it => it.open_since).values()
  open.count(conflict => access.may_settle(db, user.id, conflict))
}
