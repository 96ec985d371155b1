// Several people act at once. Some order of their requests, one at a time, has to explain every
// answer that they got, and all that they're shown afterward.
import concurrency_check
import sim
import tasks
import server/scenarios { wait }
import ./model {
  Act, Answer, Model, View, anna, bence, both_live, greta, ilona, market, marton, producer, roof,
  zoli,
}
import ./morning { cart, dusk_or_fog, fog, fog_or_noon, noon, noon_or_dusk, rain, snow, tram }
import ./replay { Stage, Step, after_morning }

with scenarios

type Request = send(caller: Int, act: Act) | look(viewer: Int)
type Reply = answered(Answer) | saw(View)
type Call = concurrency_check.Call<Request, Reply>

const pace = concurrency_check.Timing { gaps: [0s, 0s, 1ms, 3ms, 10ms] }

fn call(stage: Stage, model: Model, request: Request) -> Call {
  concurrency_check.call(request, pace, it => match it {
    :send(caller, act) => Reply.answered(stage.send(model, caller, act))
    :look(viewer) => look(stage, viewer)
  })
}

fn look(stage: Stage, viewer: Int) -> Reply {
  :saw(stage.view(viewer) catch e {
    expect e.kind is :signed_out
    return :answered(:signed_out)
  })
}

fn fits(edit model: Model, made: Call) -> Bool {
  expected: Reply = match made.request {
    :send(caller, act) => :answered(model.apply(caller, act))
    :look(viewer) if model.people[viewer].is_signed_in => :saw(model.view(viewer))
    :look(_) => :answered(:signed_out)
  }

  made.result == expected
}

// The server refuses any write that's on its way while its caller is demoted, even one that their
// new role allows. Such a call has to change nothing, so it's left out of the order.
fn was_cut_short(start: Model, history: [Call], made: Call) -> Bool {
  :send(caller, _) = made.request else return false
  role_changes = history.filter_map(other => {
    :send(_, :set_role(person, role)) = other.request else return none
    overlaps = other.start_ms <= made.end_ms and made.start_ms <= other.end_ms
    if person == caller and other.result == Reply.answered(:done) {
      some((role.rank, overlaps))
    } else {
      none
    }
  })

  highest = max(start.people[caller].role.rank, role_changes.map(it => it.0).max() else 0)
  made.result == Reply.answered(:forbidden)
    and role_changes.any(((rank, overlaps)) => overlaps and rank < highest)
}

// Each tab sends its requests in turn.
fn race(stage: Stage, model: Model, tabs: List<List<Request>>) {
  var calls = simulate(only: [], () => {
    tasks.map(tabs, requests => requests.map(request => call(stage, model, request)))
  })

  wait(1s)
  calls.push([producer, marton, anna].map(viewer => call(stage, model, :look(viewer))))
  history = concurrency_check.merge(calls)
  expect history.all(made => made.result is not none)
  whole_calls = history.filter(made => not was_cut_short(model, history, made))
  expect concurrency_check.find_violation(
    model,
    whole_calls,
    (edit now, made) => fits(edit now, made),
  ) is none
}

type Steps = List<Step> where 1 <= it.size <= 4

test "four tabs at once get what they would have one at a time" (
  tabs: (Steps, Steps, Steps, Steps),
) {
  set_time_limit(5m)
  after_morning((stage, model) => {
    race(stage, model, [tabs.0, tabs.1, tabs.2, tabs.3].map(steps => steps.map(step => {
      (caller, act) = replay.request(model, step)
      Request.send(caller, act)
    })))
  })
}

// Each of these is three requests that get in each other's way.
const clashes: List<List<Request>> = [
  // Rulings on three conflicts that share their notes
  [
    :send(marton, :settle(dusk_or_fog, :first, both_live)),
    :send(ilona, :settle(fog_or_noon, :first, both_live)),
    :send(ilona, :settle(noon_or_dusk, :first, both_live)),
  ],
  // Three rulings on one conflict
  [
    :send(ilona, :settle(fog_or_noon, :first, both_live)),
    :send(ilona, :settle(fog_or_noon, :second, both_live)),
    :send(ilona, :settle(fog_or_noon, :replace("Haze"), both_live)),
  ],
  // "Both stand", as one of the notes is overruled in another conflict and the two are paired again
  [
    :send(ilona, :settle(fog_or_noon, :both_stand, both_live)),
    :send(marton, :settle(dusk_or_fog, :first, both_live)),
    :send(anna, :pair(fog, noon)),
  ],
  // A ruling, as its decider leaves and the next one rules
  [
    :send(marton, :settle(dusk_or_fog, :first, both_live)),
    :send(producer, :set_left(marton, true)),
    :send(ilona, :settle(dusk_or_fog, :second, both_live)),
  ],
  // A ruling, as an author is moved and the next decider rules
  [
    :send(marton, :settle(dusk_or_fog, :first, both_live)),
    :send(producer, :move(bence, greta)),
    :send(ilona, :settle(dusk_or_fog, :second, both_live)),
  ],
  // A ruling, as its decider is demoted and its loser is posted again
  [
    :send(marton, :settle(dusk_or_fog, :first, both_live)),
    :send(producer, :set_role(marton, :artist)),
    :send(bence, :post(market, "FOG")),
  ],
  // The same words, in a replacement and in two posts
  [
    :send(marton, :settle(dusk_or_fog, :replace("Haze"), both_live)),
    :send(bence, :post(market, "Haze.")),
    :send(greta, :post(market, "HAZE")),
  ],
  // The same pair twice, as one of its notes is withdrawn
  [:send(anna, :pair(rain, snow)), :send(zoli, :pair(snow, rain)), :send(bence, :withdraw(rain))],
  // Two ticks, as the note is paired
  [:send(anna, :tick(rain, true)), :send(zoli, :tick(rain, true)), :send(zoli, :pair(rain, snow))],
  // A tick, as its note is withdrawn and what that may leave is taken down
  [:send(zoli, :tick(rain, true)), :send(bence, :withdraw(rain)), :send(anna, :mark_down(rain))],
  // One take-down, closed in three ways
  [:send(anna, :mark_down(tram)), :send(zoli, :keep(tram, rain)), :send(anna, :keep(tram, snow))],
  // Two take-downs kept for one note, as it's ticked
  [:send(anna, :keep(tram, rain)), :send(zoli, :keep(cart, rain)), :send(zoli, :tick(rain, true))],
  // A take-down is kept for a note, as that's unticked and withdrawn
  [:send(anna, :keep(tram, rain)), :send(zoli, :tick(rain, false)), :send(bence, :withdraw(rain))],
  // A note is moved, as it's ticked and paired
  [
    :send(bence, :move_note(rain, roof)),
    :send(anna, :tick(rain, true)),
    :send(zoli, :pair(rain, snow)),
  ],
  // A note is moved, as its words are posted there and a take-down is kept for it
  [
    :send(bence, :move_note(rain, roof)),
    :send(greta, :post(roof, "RAIN")),
    :send(anna, :keep(tram, rain)),
  ],
  // A note is moved there and back, as it's withdrawn
  [
    :send(bence, :move_note(rain, roof)),
    :send(bence, :move_note(rain, market)),
    :send(bence, :withdraw(rain)),
  ],
  // Moves that would make a circle between them
  [
    :send(producer, :move(marton, greta)),
    :send(producer, :move(greta, anna)),
    :send(producer, :move(anna, bence)),
  ],
  // Someone leaves as they're put at the top, and so is another
  [
    :send(producer, :set_left(ilona, true)),
    :send(producer, :put_at_top(ilona)),
    :send(producer, :put_at_top(greta)),
  ],
]

// The parameter makes each run draw its own pauses and order of tasks.
test "requests that clash are settled one at a time" (_order: u32) {
  set_time_limit(5m)
  after_morning(
    (stage, model) => race(stage, model, clashes[Sim.below(clashes.size)].map(request => [request]))
  )
}
