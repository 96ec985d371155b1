// The conflicts of every scene.
import server/backend { User }
import ./access
import ./shown
import ./shown { ShownConflict }
import ./state { State }

// Older rulings are on their scenes' boards.
pub const recent_rulings = 50

// The open ones are in the order of their shooting days, and the settled ones have the newest
// first.
pub data Inbox { open: List<ShownConflict>, settled: List<ShownConflict> }

export query all(user: User, db: State) -> Inbox {
  open_ids = db.conflicts.all_by(it => it.open_since).keys()
  var open = shown.each_conflict(db, user, open_ids)
  open.sort_by(conflict => conflict.slate.shoots_on?.day_number() else Int.max_value())

  newest_first = db.conflicts.all_by(it => it.settled_at).reversed()
  settled_ids = newest_first.limit(recent_rulings).keys()
  Inbox { open, settled: shown.each_conflict(db, user, settled_ids) }
}

export query waiting_for_me(user: User, db: State) -> Int {
  open = db.conflicts.all_by(it => it.open_since).values()
  open.count(conflict => access.may_settle(db, user.id, conflict))
}
