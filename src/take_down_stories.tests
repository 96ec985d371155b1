// The owner's cases for take-downs, from start to end. Counts are to build, built, on hold and to
// take down. The case about data that an earlier release saved is test/earlier_data.py.
import calls { Edit }
import sim
import tasks
import test_tabs { css }
import server/scenarios { TestClient, becomes_true, checkpoint, wait }
import ./boards
import ./film { Film, on_set }
import ./notes
import ./people { invitation, invited }
import ./take_down_mail { told }
import ./take_downs { left_up }

with scenarios, test_tabs

fn with_dora(scene: fn(Film, TestClient)) { on_set(film => scene(film, invited("Dora").0)) }

// Gives each take-down's label, its builder, and who closed it or "".
fn listed(film: Film) -> List<(Text, Text, Text)> {
  film.take_downs(film.producer).map(it => {
    (Text(it.note.label), it.note.built_by else "", it.closing?.by else "")
  })
}

fn tick_of(film: Film, id: Str) -> (Text?, Text) {
  note = film.note(id)
  (note.built_by, note.label)
}

fn warned_answers(film: Film, conflict_id: Str) -> List<Text> {
  tab = film.ilona.open_tab("/conflicts/{conflict_id}")
  expect tab.is_visible("Settle it")
  tab.texts(css(".answers label")).filter(answer => answer.contains("take down"))
}

test "a built note loses a pick, and its scenery is taken down and put back" {
  with_dora((film, dora) => {
    since = checkpoint()
    dusk = film.build(film.anna, film.post(film.marton, "Dusk sky"), "sky dome v3")
    noon = film.post(film.greta, "Noon sky")
    conflict = film.pair(dusk, noon)
    expect film.counts() == (0, 0, 2, 0)
    expect warned_answers(film, conflict) == [
      "Pick note B Leaves work by Anna to take down.",
      "Write a replacement Leaves work by Anna to take down.",
    ]

    film.settle(film.ilona, conflict, :pick(noon))
    expect film.counts() == (1, 0, 0, 1) and listed(film) == [("sky dome v3", "Anna", "")]
    shown = film.take_downs(film.ilona)[0]
    expect shown.note.author.name == "Marton" and shown.overruled_in == conflict
    expect shown.note.text == "Dusk sky"
    for artist in [copy film.anna, copy dora] {
      tab = artist.open_tab(film.board_address())
      tab.click("Overruled: see the ruling")
      expect tab.is_visible("Ilona picked Greta's note")
      for address in ["/", "/conflicts?show=settled"] { tab.visit(address) }
      expect tab.received_text().contains("sky dome v3")
      expect not tab.received_text().contains("Dusk sky")
      tab.close()
    }

    expect told(since) == ["Anna"]
    _ = film.build(dora, noon)
    expect not film.is_ready()
    taking_down = Server.take_downs.mark_down(dusk)
    for other in [copy film.marton, copy film.producer] {
      expect other.send(taking_down) fails e and e.kind is :forbidden
    }

    expect dora.send(taking_down) and film.counts() == (0, 1, 0, 0) and film.is_ready()
    expect not film.anna.send(taking_down) and listed(film) == [("sky dome v3", "Anna", "Dora")]
    film.anna.send(Server.take_downs.reopen(dusk))
    expect film.counts() == (0, 1, 0, 1) and not film.is_ready() and told(since) == ["Anna"]
  })
}

test "a built note in three conflicts leaves one take-down, for the ruling that overruled it" {
  on_set(film => {
    since = checkpoint()
    a = film.build(film.anna, film.post(film.marton, "A"))
    [b, c, d] = ["B", "C", "D"].map(text => film.post(film.greta, text)) else panic("three")
    (with_b, with_c, with_d) = (film.pair(a, b), film.pair(a, c), film.pair(a, d))
    film.settle(film.ilona, with_b, :both_stand)
    expect film.counts() == (1, 0, 3, 0)
    film.settle(film.ilona, with_c, :pick(c))
    expect film.counts() == (2, 0, 1, 1) and warned_answers(film, with_d).is_empty()
    film.settle(film.ilona, with_d, :pick(d))
    expect film.counts() == (3, 0, 0, 1)
    expect film.take_downs(film.anna).map(it => it.overruled_in) == [with_c]
    expect told(since) == ["Anna"]
  })
}

test "two built notes are replaced, and one's scenery is kept for the replacement" {
  with_dora((film, dora) => {
    since = checkpoint()
    rain = film.build(film.anna, film.post(film.marton, "Rain"), "rain pass")
    sun = film.build(dora, film.post(film.greta, "Sun"))
    film.settle(film.ilona, film.pair(rain, sun), :replace("Drizzle"))
    expect film.counts() == (1, 0, 0, 2) and told(since) == ["Anna", "Dora"]

    drizzle = dora.send(Server.boards.of_scene(film.scene_id)).notes[0].id
    expect film.anna.send(Server.take_downs.keep(rain, drizzle))
    expect tick_of(film, drizzle) == (some("Anna"), "rain pass") and film.counts() == (0, 1, 0, 1)
    expect dora.send(Server.take_downs.keep(sun, drizzle)) fails e
      and e.message == "That note is already ticked as built."

    dora.send(Server.notes.set_built(drizzle, false))
    expect film.counts() == (1, 0, 0, 2) and tick_of(film, drizzle) == (none, "")
    expect listed(film) == [("rain pass", "Anna", ""), ("", "Dora", "")]
    expect told(since) == ["Anna", "Dora"]
  })
}

test "scenery is kept for a note that's posted again, and then that's withdrawn too" {
  with_dora((film, dora) => {
    since = checkpoint()
    first = film.build(film.anna, film.post(film.marton, "Red tram"), "tram rig")
    tab = film.marton.open_tab(film.board_address())
    tab.click("Withdraw Red tram")
    expect tab.is_visible("Anna has built it, so that will have to be taken down.")
    tab.click("Withdraw it")
    second = film.post(film.marton, "Red tram")
    expect film.counts() == (1, 0, 0, 1)

    expect dora.send(Server.take_downs.keep(first, second))
    expect tick_of(film, second) == (some("Dora"), "tram rig")
    expect film.counts() == (0, 1, 0, 0) and film.is_ready()

    film.marton.send(Server.notes.withdraw(second))
    expect film.counts() == (0, 0, 0, 1) and told(since) == ["Anna", "Dora"]
    expect dora.send(Server.notes.set_built(second, false)) fails e and e.kind is :invalid
    expect listed(film) == [("tram rig", "Anna", "Dora"), ("tram rig", "Dora", "")]
    expect film.anna.send(Server.take_downs.mark_down(second))
    expect film.counts() == (0, 0, 0, 0) and not film.is_ready()
  })
}

test "it can't be kept for a note that's held, out or elsewhere, or once it's been taken down" {
  with_dora((film, dora) => {
    id = left_up(film, "Red tram", "tram rig")
    [held, rival, out, free] = ["Dusk", "Noon", "Fog", "Blue tram"].map(
      text => film.post(film.marton, text)
    ) else panic("four were posted")
    _ = film.pair(held, rival)
    film.marton.send(Server.notes.withdraw(out))
    roof = film.on_new_scene("15", "Roof")
    elsewhere = roof.post(film.greta, "Pigeons")

    both_boards = [film, roof].map(it => Server.boards.of_scene(it.scene_id))
    earlier = both_boards.map(board => film.producer.send(board))
    for (note_id, refusal) in [
      (held, "That note has been put on hold."),
      (out, "That note no longer stands."),
      (elsewhere, "That note is on another scene."),
    ] {
      expect film.anna.send(Server.take_downs.keep(id, note_id)) fails e and e.message == refusal
      expect both_boards.map(board => film.producer.send(board)) == earlier
    }

    tab = film.anna.open_tab(film.board_address())
    for target in ["Kept for another note: tram rig", css("dialog label")] { tab.click(target) }
    tab.set_network(:late_request(10s), only: "/_calls/take_downs/keep")
    tab.click("Keep it")
    expect dora.send(Server.take_downs.mark_down(id))
    expect becomes_true(20s, () => tab.has_text(css("body"), "That take-down was already closed"))
    wait(15s)  // The page has sent it again, and the first try is still on its way.
    expect tick_of(film, free) == (none, "") and listed(film) == [("tram rig", "Anna", "Dora")]
    expect film.take_downs(dora)[0].closing?.kept_for is none
  })
}

// notes.tests has the rest of this case: the longest label, the refusals and the change on hold.
test "a note that's ticked, labelled, unticked and withdrawn leaves no take-down and no mail" {
  with_dora((film, _) => {
    since = checkpoint()
    id = film.build(film.anna, film.post(film.marton, "Dusk"), "sky dome")
    film.anna.send(Server.notes.set_built(id, false))
    film.marton.send(Server.notes.withdraw(id))
    expect listed(film).is_empty() and film.counts() == (0, 0, 0, 0) and told(since).is_empty()
  })
}

test "a builder who has left, or is now an assistant, is still named, and Dora is mailed instead" {
  with_dora((film, _) => {
    (fog, has_left) = (film.build(film.anna, film.post(film.marton, "Fog")), each(true, false))
    if has_left {
      film.producer.send(Server.people.set_left(film.id_of("Anna"), true))
    } else {
      film.producer.send(Server.people.set_role(film.id_of("Anna"), :assistant))
    }

    film.producer.send(Server.people.invite(invitation(film.producer, "Zsofi")))
    since = checkpoint()
    film.marton.send(Server.notes.withdraw(fog))
    expect told(since) == ["Dora"]
    expect film.anna.send(Server.take_downs.mark_down(fog)) fails e
      and e.kind == if has_left { :signed_out } else { :forbidden }
    expect listed(film) == [("", "Anna", "")]
  })
}

// The parameter makes each run draw its own pauses and order of tasks.
test "a tick that meets a withdrawal is refused, or leaves exactly one take-down" (_order: u32) {
  set_time_limit(5m)
  with_dora((film, dora) => {
    (id, since) = (film.post(film.marton, "Fog"), checkpoint())
    acts = [
      (copy dora, Server.notes.set_built(id, true)),
      (copy film.marton, Server.notes.withdraw(id)),
    ]
    [is_ticked, is_withdrawn] = simulate(only: [], () => {
      tasks.map(acts, ((client, call)) => {
        wait(Duration.from_ms(Sim.below(4)))
        client.post_call(call).status() < 300
      })
    }) else panic("two were sent")

    expect is_withdrawn
    if is_ticked {
      expect listed(film) == [("", "Dora", "")] and told(since) == ["Dora"]
    } else {
      expect listed(film).is_empty() and told(since).is_empty()
    }
  })
}
