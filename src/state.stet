// What the server saves, and the rules that it follows. Rows are held in memory, and each change is
// synced to a log on disk before the reply is sent.
import server/members
import server/saved_state
import server/store
import ../share/roles { Role }
import ./reporting
import ./reporting { Crew }
import ./rows { Scene, SceneIndexes }

pub type State {
  pub crew: Crew = store.Table(),
  pub scenes: store.Table<Text, Scene, store.InMemory, SceneIndexes> = store.Table(),
}

pub State is store.Tables

pub const database = saved_state.Database<State>.new()

// People sign in with an email address that they've shown is theirs. Their session is in a cookie.
pub const store_options: saved_state.Options = saved_state.Options {
  members: members.Options {
    token_transport: :cookie,
    names: :confirmed_emails,
    top_role: Role.producer.rank,  // This lets one producer remove another who has left.
  },
}

pub State is saved_state.Stored {
  keeps_members = true
  keeps_jobs = true
  staff_role = Role.producer.rank  // Only a producer can call an export that takes `Staff`.

  // This runs after every change, whichever mutation or job made it. If a rule is broken, nothing
  // is saved. `stet prove` also shows that no mutation breaks one that has a `proved require`.
  fn rules(before: State, after: State, edit tx: saved_state.Tx) {
    State { crew, scenes } = after

    crew_kept = tx.keeps_rule(
      "only a producer changes the crew",
      crew.all_changes(before.crew, (_, _, _) => tx.role >= Role.producer.rank),
    )
    proved require crew_kept

    scenes_kept = tx.keeps_rule(
      "only a head or a producer adds or edits a scene, and none is removed",
      scenes.all_changes(before.scenes, (_, _, scene) => {
        scene is not none and tx.role >= Role.head.rank
      }),
    )
    proved require scenes_kept
  }

  // These run after every change too, and on all the rows when a new release starts.
  fn invariants(before: State, after: State, edit checks: saved_state.Checks) {
    crew = after.crew
    all_reach_top = crew.all_changes(before.crew, (id, _, member) => {
      if member is none {
        not reporting.has_reports(crew, id)
      } else {
        reporting.reaches_top(crew, id)
      }
    })

    checks.guard_rule("everyone's line of bosses ends at the top", all_reach_top)

    tops = crew.all_with_key(it => it.boss, "").values()
    has_one_top = crew.size() == 0 or (tops.size == 1 and not tops[0].has_left)
    checks.guard_rule("one person is at the top, and they haven't left", has_one_top)
  }
}
