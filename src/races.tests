// Several people act at once. Some order of their requests, one at a time, has to explain every
// answer that they got, and all that they're shown afterward.
import concurrency_check
import sim
import tasks
import server/scenarios { wait }
import ./model { Act, Answer, Model, View }
import ./replay { Stage, Step, after_morning }

with scenarios

type Request = send(caller: Int, act: Act) | look(viewer: Int)
type Reply = answered(Answer) | saw(View)
type Call = concurrency_check.Call<Request, Reply>

const pace = concurrency_check.Timing { gaps: [0s, 0s, 1ms, 3ms, 10ms] }

fn call(stage: Stage, model: Model, request: Request) -> Call {
  concurrency_check.call(request, pace, it => match it {
    :send(caller, act) => Reply.answered(stage.send(model, caller, act))
    :look(viewer) => look(stage, viewer)
  })
}

fn look(stage: Stage, viewer: Int) -> Reply {
  :saw(stage.view(viewer) catch e {
    expect e.kind is :signed_out
    return :answered(:signed_out)
  })
}

fn fits(edit model: Model, made: Call) -> Bool {
  expected: Reply = match made.request {
    :send(caller, act) => :answered(model.apply(caller, act))
    :look(viewer) if model.people[viewer].is_signed_in => :saw(model.view(viewer))
    :look(_) => :answered(:signed_out)
  }

  made.result == expected
}

// The server refuses any write that's on its way while its caller is demoted, even one that their
// new role allows. Such a call has to change nothing, so it's left out of the order.
fn was_cut_short(start: Model, history: [Call], made: Call) -> Bool {
  :send(caller, _) = made.request else return false
  role_changes = history.filter_map(other => {
    :send(_, :set_role(person, role)) = other.request else return none
    overlaps = other.start_ms <= made.end_ms and made.start_ms <= other.end_ms
    if person == caller and other.result == Reply.answered(:done) {
      some((role.rank, overlaps))
    } else {
      none
    }
  })

  highest = max(start.people[caller].role.rank, role_changes.map(it => it.0).max() else 0)
  made.result == Reply.answered(:forbidden)
    and role_changes.any(((rank, overlaps)) => overlaps and rank < highest)
}

// Each tab sends its requests in turn.
fn race(stage: Stage, model: Model, tabs: List<List<Request>>) {
  var calls = simulate(only: [], () => {
    tasks.map(tabs, requests => requests.map(request => call(stage, model, request)))
  })

  wait(1s)
  calls.push([0, 2, 5].map(viewer => call(stage, model, :look(viewer))))
  history = concurrency_check.merge(calls)
  expect history.all(made => made.result is not none)
  whole_calls = history.filter(made => not was_cut_short(model, history, made))
  expect concurrency_check.find_violation(
    model,
    whole_calls,
    (edit now, made) => fits(edit now, made),
  ) is none
}

type Steps = List<Step> where 1 <= it.size <= 4

test "four tabs at once get what they would have one at a time" (
  tabs: (Steps, Steps, Steps, Steps),
) {
  set_time_limit(5m)
  after_morning((stage, model) => {
    race(stage, model, [tabs.0, tabs.1, tabs.2, tabs.3].map(steps => steps.map(step => {
      (caller, act) = replay.request(model, step)
      Request.send(caller, act)
    })))
  })
}

// Each of these is three requests that get in each other's way.
const clashes: List<List<Request>> = [
  // Rulings on three conflicts that share their notes
  [
    :send(2, :settle(0, :first, (true, true))),
    :send(1, :settle(1, :first, (true, true))),
    :send(1, :settle(2, :first, (true, true))),
  ],
  // Three rulings on one conflict
  [
    :send(1, :settle(1, :first, (true, true))),
    :send(1, :settle(1, :second, (true, true))),
    :send(1, :settle(1, :replace("Haze"), (true, true))),
  ],
  // "Both stand", as one of the notes is overruled in another conflict and the two are paired again
  [
    :send(1, :settle(1, :both_stand, (true, true))),
    :send(2, :settle(0, :first, (true, true))),
    :send(5, :pair(1, 2)),
  ],
  // A ruling, as its decider leaves and the next one rules
  [
    :send(2, :settle(0, :first, (true, true))),
    :send(0, :set_left(2, true)),
    :send(1, :settle(0, :second, (true, true))),
  ],
  // A ruling, as an author is moved and the next decider rules
  [
    :send(2, :settle(0, :first, (true, true))),
    :send(0, :move(3, 4)),
    :send(1, :settle(0, :second, (true, true))),
  ],
  // A ruling, as its decider is demoted and its loser is posted again
  [
    :send(2, :settle(0, :first, (true, true))),
    :send(0, :set_role(2, :artist)),
    :send(3, :post(0, "FOG")),
  ],
  // The same words, in a replacement and in two posts
  [
    :send(2, :settle(0, :replace("Haze"), (true, true))),
    :send(3, :post(0, "Haze.")),
    :send(4, :post(0, "HAZE")),
  ],
  // The same pair twice, as one of its notes is withdrawn
  [:send(5, :pair(3, 4)), :send(6, :pair(4, 3)), :send(3, :withdraw(3))],
  // Two ticks, as the note is paired
  [:send(5, :tick(3, true)), :send(6, :tick(3, true)), :send(6, :pair(3, 4))],
  // A tick, as its note is withdrawn and what that may leave is taken down
  [:send(6, :tick(3, true)), :send(3, :withdraw(3)), :send(5, :mark_down(3))],
  // One take-down, closed in three ways
  [:send(5, :mark_down(7)), :send(6, :keep(7, 3)), :send(5, :keep(7, 4))],
  // Two take-downs kept for one note, as it's ticked
  [:send(5, :keep(7, 3)), :send(6, :keep(8, 3)), :send(6, :tick(3, true))],
  // A take-down is kept for a note, as that's unticked and withdrawn
  [:send(5, :keep(7, 3)), :send(6, :tick(3, false)), :send(3, :withdraw(3))],
  // A note is moved, as it's ticked and paired
  [:send(3, :move_note(3, 1)), :send(5, :tick(3, true)), :send(6, :pair(3, 4))],
  // A note is moved, as its words are posted there and a take-down is kept for it
  [:send(3, :move_note(3, 1)), :send(4, :post(1, "RAIN")), :send(5, :keep(7, 3))],
  // A note is moved there and back, as it's withdrawn
  [:send(3, :move_note(3, 1)), :send(3, :move_note(3, 0)), :send(3, :withdraw(3))],
  // Moves that would make a circle between them
  [:send(0, :move(2, 4)), :send(0, :move(4, 5)), :send(0, :move(5, 3))],
  // Someone leaves as they're put at the top, and so is another
  [:send(0, :set_left(1, true)), :send(0, :put_at_top(1)), :send(0, :put_at_top(4))],
]

// The parameter makes each run draw its own pauses and order of tasks.
test "requests that clash are settled one at a time" (_order: u32) {
  set_time_limit(5m)
  after_morning(
    (stage, model) => race(stage, model, clashes[Sim.below(clashes.size)].map(request => [request]))
  )
}
