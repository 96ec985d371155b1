// What leaves a take-down, and how one is closed. take_down_mail.tests has who is mailed about it.
import sim
import tasks
import test_tabs { BrowserTab, css }
import server/scenarios { TestClient, becomes_true, checkpoint, wait }
import ./boards
import ./film { Film, on_set }
import ./notes
import ./people { invited }
import ./take_down_mail { told }

with scenarios, test_tabs

fn with_dora(scene: fn(Film, TestClient)) { on_set(film => scene(film, invited("Dora").0)) }

// Anna builds a note of Marton's, which he withdraws. Returns the take-down's id.
pub fn left_up(film: Film, text: Str, label: Str = "") -> Text {
  id = film.build(film.anna, film.post(film.marton, text), label)
  film.marton.send(Server.notes.withdraw(id))
  id
}

// Gives each take-down's label, its builder, and who closed it or "".
pub fn listed(film: Film) -> List<(Text, Text, Text)> {
  film.take_downs(film.producer).map(it => {
    (Text(it.note.label), it.note.built_by else "", it.closing?.by else "")
  })
}

fn tick_of(film: Film, id: Str) -> (Text?, Text) {
  note = film.note(id)
  (note.built_by, note.label)
}

fn warned_answers(film: Film, conflict_id: Str) -> List<Text> {
  tab = film.ilona.open_tab("/conflicts/{conflict_id}")
  expect tab.is_visible("Settle it")
  tab.texts(css(".answers label")).filter(answer => answer.contains("take down"))
}

fn open_work(tab: BrowserTab) -> List<Text> { tab.texts(css(".to-take-down .work")) }

fn closings(tab: BrowserTab) -> List<Text> { tab.texts(css(".closing")) }

// ## What leaves a take-down

test "an open board gains each take-down above what stands, oldest note first" {
  on_set(film => {
    dusk = film.build(film.anna, film.post(film.marton, "Dusk sky"), "sky dome v3")
    wait(5m)
    (tram, fog) = (film.post(film.bence, "Red tram"), film.post(film.bence, "Fog"))
    (anna, greta) =
      (film.anna.open_tab(film.board_address()), film.greta.open_tab(film.board_address()))
    for id in [film.build(film.anna, tram), fog] { film.bence.send(Server.notes.withdraw(id)) }
    noon = film.post(film.greta, "Noon sky")
    conflict = film.pair(dusk, noon)
    film.settle(film.ilona, conflict, :pick(noon))

    for tab in [anna, greta] {
      work: List<Text> = ["sky dome v3 Built by Anna", "No label Built by Anna"]
      expect becomes_true(15s, () => open_work(tab) == work)
      expect tab.texts(css("main h2"))[..2] == ["To take down 2", "What stands 1"]
      expect tab.texts(css(".take-down footer > :first-child"))
        == ["For Marton's note, posted 5 minutes ago", "For Bence's note, posted now"]
      expect tab.texts(css(".take-down .badge")) == ["Overruled: see the ruling", "Withdrawn"]
      expect tab.attribute(css(".take-down a"), "href") == "/conflicts/{conflict}"
    }

    expect greta.texts(css(".take-down .words")) == ["Dusk sky", "Red tram"]
    expect anna.count(css(".take-down .words")) == 0
  })
}

test "a built note in three conflicts leaves one take-down, for the ruling that overruled it" {
  on_set(film => {
    since = checkpoint()
    a = film.build(film.anna, film.post(film.marton, "A"))
    [b, c, d] = ["B", "C", "D"].map(text => film.post(film.greta, text)) else panic("three")
    (with_b, with_c, with_d) = (film.pair(a, b), film.pair(a, c), film.pair(a, d))
    film.settle(film.ilona, with_b, :both_stand)
    expect film.counts() == (1, 0, 3, 0)
    film.settle(film.ilona, with_c, :pick(c))
    expect film.counts() == (2, 0, 1, 1) and warned_answers(film, with_d).is_empty()
    film.settle(film.ilona, with_d, :pick(d))
    expect film.counts() == (3, 0, 0, 1)
    expect film.take_downs(film.anna).map(it => it.overruled_in) == [with_c]
    expect told(since) == ["Anna"]
  })
}

test "a note that's ticked, labelled, unticked and withdrawn leaves no take-down and no mail" {
  with_dora((film, _) => {
    since = checkpoint()
    id = film.build(film.anna, film.post(film.marton, "Dusk"), "sky dome")
    film.anna.send(Server.notes.set_built(id, false))
    film.marton.send(Server.notes.withdraw(id))
    expect listed(film).is_empty() and film.counts() == (0, 0, 0, 0) and told(since).is_empty()
  })
}

test "there's nothing to take down for a note that stands, or that went out unticked" {
  on_set(film => {
    (dusk, fog) =
      (film.build(film.anna, film.post(film.marton, "Dusk")), film.post(film.marton, "Fog"))
    film.marton.send(Server.notes.withdraw(fog))
    for id in [dusk, fog, "no-note"] {
      expect film.anna.send(Server.take_downs.mark_down(id)) fails e and e.kind is :not_found
      expect film.anna.send(Server.take_downs.reopen(id)) fails e and e.kind is :not_found
    }
  })
}

// The parameter makes each run draw its own pauses and order of tasks.
test "a tick that meets a withdrawal is refused, or leaves exactly one take-down" (_order: u32) {
  set_time_limit(5m)
  with_dora((film, dora) => {
    (id, since) = (film.post(film.marton, "Fog"), checkpoint())
    acts = [
      (copy dora, Server.notes.set_built(id, true)),
      (copy film.marton, Server.notes.withdraw(id)),
    ]
    [is_ticked, is_withdrawn] = simulate(only: [], () => {
      tasks.map(acts, ((client, call)) => {
        wait(Duration.from_ms(Sim.below(4)))
        client.post_call(call).status() < 300
      })
    }) else panic("two were sent")

    expect is_withdrawn
    if is_ticked {
      expect listed(film) == [("", "Dora", "")] and told(since) == ["Dora"]
    } else {
      expect listed(film).is_empty() and told(since).is_empty()
    }
  })
}

// ## Taking down

test "a built note loses a pick, and its scenery is taken down and put back" {
  with_dora((film, dora) => {
    since = checkpoint()
    dusk = film.build(film.anna, film.post(film.marton, "Dusk sky"), "sky dome v3")
    noon = film.post(film.greta, "Noon sky")
    conflict = film.pair(dusk, noon)
    expect film.counts() == (0, 0, 2, 0)
    expect warned_answers(film, conflict) == [
      "Pick note B Leaves work by Anna to take down.",
      "Write a replacement Leaves work by Anna to take down.",
    ]

    film.settle(film.ilona, conflict, :pick(noon))
    expect film.counts() == (1, 0, 0, 1) and listed(film) == [("sky dome v3", "Anna", "")]
    shown = film.take_downs(film.ilona)[0]
    expect shown.note.author.name == "Marton" and shown.overruled_in == conflict
    expect shown.note.text == "Dusk sky"
    for artist in [copy film.anna, copy dora] {
      tab = artist.open_tab(film.board_address())
      tab.click("Overruled: see the ruling")
      expect tab.is_visible("Ilona picked Greta's note")
      for address in ["/", "/conflicts?show=settled"] { tab.visit(address) }
      expect tab.received_text().contains("sky dome v3")
      expect not tab.received_text().contains("Dusk sky")
      tab.close()
    }

    expect told(since) == ["Anna"]
    _ = film.build(dora, noon)
    expect not film.is_ready()
    taking_down = Server.take_downs.mark_down(dusk)
    for other in [copy film.marton, copy film.producer] {
      expect other.send(taking_down) fails e and e.kind is :forbidden
    }

    expect dora.send(taking_down) and film.counts() == (0, 1, 0, 0) and film.is_ready()
    expect not film.anna.send(taking_down) and listed(film) == [("sky dome v3", "Anna", "Dora")]
    film.anna.send(Server.take_downs.reopen(dusk))
    expect film.counts() == (0, 1, 0, 1) and not film.is_ready() and told(since) == ["Anna"]
  })
}

test "any artist takes it down, which folds it away, and any artist undoes that" {
  on_set(film => {
    _ = (left_up(film, "Dusk", "sky dome"), left_up(film, "Red tram", "tram rig"))
    [dora, anna, marton] = [invited("Dora").0, copy film.anna, copy film.marton].map(
      client => client.open_tab(film.board_address())
    ) else panic("three were opened")
    expect marton.count(css(".take-down button")) == 0
    dora.click("Taken down: sky dome")
    expect open_work(dora) == ["tram rig Built by Anna"] and not dora.is_visible("sky dome")
    expect film.counts() == (0, 0, 0, 1)

    wait(3m + 15s)
    for tab in [anna, marton] {
      tab.click("Closed take-downs (1)")
      expect closings(tab) == ["Taken down by Dora, 3 minutes ago"]
    }

    expect marton.count(css(".take-down button")) == 0
    anna.click("Undo: sky dome")
    expect open_work(anna) == ["sky dome Built by Anna", "tram rig Built by Anna"]
    expect anna.count(css(".closed-take-downs")) == 0 and film.counts() == (0, 0, 0, 2)
  })
}

test "an artist whose press comes second is told, and the first is still named" {
  on_set(film => {
    (id, dora) = (left_up(film, "Dusk", "sky dome"), invited("Dora").0)
    tab = film.anna.open_tab(film.board_address())
    tab.set_network(:late_request(2s))
    tab.click("Taken down: sky dome")
    expect dora.send(Server.take_downs.mark_down(id))
    expect becomes_true(15s, () => tab.has_text(css("body"), "That take-down was already closed"))
    expect film.take_downs(dora)[0].closing?.by == "Dora"
  })
}

// ## Keeping

test "an artist keeps scenery for an unticked note that stands, and unticking that reopens it" {
  on_set(film => {
    _ = left_up(film, "Rain", "rain pass")
    _ = (film.post(film.greta, "Drizzle"), film.post(film.greta, "Puddles"))
    _ = film.build(film.anna, film.post(film.greta, "Neon"))
    _ = film.pair(film.post(film.marton, "Dusk"), film.post(film.greta, "Noon"))
    tab = invited("Dora").0.open_tab(film.board_address())
    tab.click("Kept for another note: rain pass")
    expect tab.texts(css("dialog label")) == ["Puddles", "Drizzle"]
    tab.click("Keep it")
    expect film.counts() == (2, 1, 2, 1)

    for target in [css("dialog label", text: "Drizzle"), "Keep it"] { tab.click(target) }
    tab.click("Closed take-downs (1)")
    expect tab.texts(css(".built")) == ["Built by Anna", "Built", "Built by Dora"]
    expect tab.texts(css(".tick-label")) == ["rain pass"] and open_work(tab).is_empty()
    expect closings(tab) == ["Kept for another note by Dora, now"]
    expect tab.is_visible("To undo this, untick “Drizzle”.")
      and not tab.is_visible("Undo: rain pass")

    for target in ["Built: Drizzle", "Untick it"] { tab.click(target) }
    expect open_work(tab) == ["rain pass Built by Anna"] and tab.count(css(".tick-label")) == 0
  })
}

test "two built notes are replaced, and one's scenery is kept for the replacement" {
  with_dora((film, dora) => {
    since = checkpoint()
    rain = film.build(film.anna, film.post(film.marton, "Rain"), "rain pass")
    sun = film.build(dora, film.post(film.greta, "Sun"))
    film.settle(film.ilona, film.pair(rain, sun), :replace("Drizzle"))
    expect film.counts() == (1, 0, 0, 2) and told(since) == ["Anna", "Dora"]

    drizzle = dora.send(Server.boards.of_scene(film.scene_id)).notes[0].id
    expect film.anna.send(Server.take_downs.keep(rain, drizzle))
    expect tick_of(film, drizzle) == (some("Anna"), "rain pass") and film.counts() == (0, 1, 0, 1)
    expect dora.send(Server.take_downs.keep(sun, drizzle)) fails e
      and e.message == "That note is already ticked as built."

    dora.send(Server.notes.set_built(drizzle, false))
    expect film.counts() == (1, 0, 0, 2) and tick_of(film, drizzle) == (none, "")
    expect listed(film) == [("rain pass", "Anna", ""), ("", "Dora", "")]
    expect told(since) == ["Anna", "Dora"]
  })
}

test "scenery is kept for a note that's posted again, and then that's withdrawn too" {
  with_dora((film, dora) => {
    since = checkpoint()
    first = film.build(film.anna, film.post(film.marton, "Red tram"), "tram rig")
    tab = film.marton.open_tab(film.board_address())
    tab.click("Withdraw Red tram")
    expect tab.is_visible("Anna has built it, so that will have to be taken down.")
    tab.click("Withdraw it")
    second = film.post(film.marton, "Red tram")
    expect film.counts() == (1, 0, 0, 1)

    expect dora.send(Server.take_downs.keep(first, second))
    expect tick_of(film, second) == (some("Dora"), "tram rig")
    expect film.counts() == (0, 1, 0, 0) and film.is_ready()

    film.marton.send(Server.notes.withdraw(second))
    expect film.counts() == (0, 0, 0, 1) and told(since) == ["Anna", "Dora"]
    expect dora.send(Server.notes.set_built(second, false)) fails e and e.kind is :invalid
    expect listed(film) == [("tram rig", "Anna", "Dora"), ("tram rig", "Dora", "")]
    expect film.anna.send(Server.take_downs.mark_down(second))
    expect film.counts() == (0, 0, 0, 0) and not film.is_ready()
  })
}

test "it can't be kept for a note that's held, out or elsewhere, or once it's been taken down" {
  with_dora((film, dora) => {
    id = left_up(film, "Red tram", "tram rig")
    [held, rival, out, free] = ["Dusk", "Noon", "Fog", "Blue tram"].map(
      text => film.post(film.marton, text)
    ) else panic("four were posted")
    _ = film.pair(held, rival)
    film.marton.send(Server.notes.withdraw(out))
    roof = film.on_new_scene("15", "Roof")
    elsewhere = roof.post(film.greta, "Pigeons")

    both_boards = [film, roof].map(it => Server.boards.of_scene(it.scene_id))
    earlier = both_boards.map(board => film.producer.send(board))
    for (note_id, refusal) in [
      (held, "That note has been put on hold."),
      (out, "That note no longer stands."),
      (elsewhere, "That note is on another scene."),
    ] {
      expect film.anna.send(Server.take_downs.keep(id, note_id)) fails e and e.message == refusal
      expect both_boards.map(board => film.producer.send(board)) == earlier
    }

    tab = film.anna.open_tab(film.board_address())
    for target in ["Kept for another note: tram rig", css("dialog label")] { tab.click(target) }
    tab.set_network(:late_request(10s), only: "/_calls/take_downs/keep")
    tab.click("Keep it")
    expect dora.send(Server.take_downs.mark_down(id))
    expect becomes_true(20s, () => tab.has_text(css("body"), "That take-down was already closed"))
    wait(15s)  // The page has sent it again, and the first try is still on its way.
    expect tick_of(film, free) == (none, "") and listed(film) == [("tram rig", "Anna", "Dora")]
    expect film.take_downs(dora)[0].closing?.kept_for is none
  })
}

test "only unticking undoes a keeping, and the take-down then has the label that it had" {
  on_set(film => {
    (id, drizzle) = (left_up(film, "Rain", "rain pass"), film.post(film.greta, "Drizzle"))
    expect film.anna.send(Server.take_downs.keep(id, drizzle))
    expect film.anna.send(Server.take_downs.reopen(id)) fails e and e.kind is :invalid
    expect not film.anna.send(Server.take_downs.mark_down(id))
    film.label(film.anna, drizzle, "rain pass v2")
    expect film.counts() == (0, 1, 0, 0)

    film.anna.send(Server.notes.set_built(drizzle, false))
    expect film.counts() == (1, 0, 0, 1) and film.take_downs(film.anna)[0].note.label == "rain pass"
  })
}

test "the dialog for keeping is placed like the others, and says which take-down it's for" {
  set_time_limit(2m)
  width = each(1280, 390)
  on_set(film => {
    _ = left_up(film, "Red tram", "tram rig")
    cart = film.build(invited("Dora").0, film.post(film.marton, "Cart"))
    film.marton.send(Server.notes.withdraw(cart))
    _ = (film.post(film.greta, "Fog"), film.post(film.greta, "Noon"))
    tab = film.anna.open_tab(film.board_address())
    tab.resize(width, 800)
    for target in ["Pair Fog", "Pair Noon"] { tab.click(target) }
    wait(1s)
    usual = tab.bounding_box(css("dialog"))
    tab.click("Cancel")

    for (name, work) in [
      ("tram rig", "tram rig Built by Anna"),
      ("the work for Marton's note", "No label Built by Dora"),
    ] {
      tab.click("Kept for another note: {name}")
      wait(1s)
      box = tab.bounding_box(css("dialog"))
      (left, right) = (box.x, F64(width) - box.x - box.width)
      expect left > 0.0 and (left - right).abs() < 1.0
      expect (box.y + box.height / 2.0 - usual.y - usual.height / 2.0).abs() < 1.0
      expect tab.texts(css("dialog .work")) == [work]
      tab.click("Cancel")
    }
  })
}

test "an artist is told if there's no note to keep it for" {
  on_set(film => {
    _ = left_up(film, "Rain", "rain pass")
    tab = film.anna.open_tab(film.board_address())
    tab.click("Kept for another note: rain pass")
    expect tab.is_visible("No unticked note stands on this scene.") and tab.is_disabled("Keep it")
  })
}
