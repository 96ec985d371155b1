// The record of each time that an open conflict has passed to another decider. A conflict follows
// the tree, so without this a producer could steer one unseen.
import server/backend { Tx, User }
import ./conflicts
import ./reporting
import ./reporting { Crew }
import ./rows { Conflict, Handover, Named }
import ./rules
import ./specs
import ./state { State }

pub data ShownHandover { from: Text, to: Text, by: Text, at: Moment }

// The oldest comes first.
export query of_conflict(_user: User, db: State, id: Text) -> List<ShownHandover> {
  _ = conflicts.conflict(db, id)
  db.handovers.all().under(id).values().map(it => {
    ShownHandover { from: it.from.name, to: it.to.name, by: it.by.name, at: it.at }
  })
}

// Adds a handover for each open conflict that a change has passed to someone else.
pub fn record(before: State, edit after: State, tx: Tx) {
  claim only_gains_true_handovers(before, old after, after, tx)
  claim specs.has_every_handover(before, after)

  // Everyone else waits while a change is saved, so only a change to the crew goes through them
  // all.
  if reporting.is_unchanged(before.crew, after.crew) { return }

  open = before.conflicts.all_by(it => it.open_since).to_list()
  for done, (id, conflict) in open {
    invariant only_gains_true_handovers(before, old after, after, tx)
    invariant every (earlier_id, earlier) in open[..done] {
      specs.has_handover_if_passed(before, after, earlier_id, earlier)
    }

    handover = handover_of(before, after, tx, conflict) else continue
    after.handovers.insert((id, before.handovers.count_under(id)), handover)
  }
}

pub spec fn only_gains_true_handovers(before: State, start: State, end: State, tx: Tx) -> Bool {
  identical(end, State { ..start, handovers: end.handovers }) and every key: (Text, Int) {
    if start.handovers.row(key) is some(earlier) {
      end.handovers.row(key) == earlier
    } else if end.handovers.row(key) is some(handover) {
      rules.is_true_handover(before, end, tx, key, handover)
    }
  }
}

// Returns none if the conflict stays where it was. `State.invariants` refuses a change that leaves
// it with no decider.
fn handover_of(before: State, after: State, tx: Tx, conflict: Conflict) -> Handover? {
  from = try before.decider(conflict.first, conflict.second)
  to = try after.decider(conflict.first, conflict.second)
  if from == to { return none }
  Handover {
    from: named(before.crew, from),
    to: named(after.crew, to),
    by: named(after.crew, tx.user_id),
    at: tx.now,
  }
}

fn named(crew: Crew, id: Str) -> Named {
  Named { id, name: crew.get(id)?.name else panic("a decider or a producer is on the crew list") }
}
