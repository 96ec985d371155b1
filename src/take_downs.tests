import test_tabs { BrowserTab, css }
import server/scenarios { becomes_true, wait }
import ./film { Film, on_set }
import ./notes
import ./people { invited }

with scenarios, test_tabs

fn open_work(tab: BrowserTab) -> List<Text> { tab.texts(css(".to-take-down .work")) }

test "an open board gains each take-down above what stands, oldest note first" {
  on_set(film => {
    dusk = film.build(film.anna, film.post(film.marton, "Dusk sky"), "sky dome v3")
    wait(5m)
    (tram, fog) = (film.post(film.bence, "Red tram"), film.post(film.bence, "Fog"))
    (anna, greta) =
      (film.anna.open_tab(film.board_address()), film.greta.open_tab(film.board_address()))
    for id in [film.build(film.anna, tram), fog] { film.bence.send(Server.notes.withdraw(id)) }
    noon = film.post(film.greta, "Noon sky")
    conflict = film.pair(dusk, noon)
    film.settle(film.ilona, conflict, :pick(noon))

    for tab in [anna, greta] {
      work: List<Text> = ["sky dome v3 Built by Anna", "No label Built by Anna"]
      expect becomes_true(15s, () => open_work(tab) == work)
      expect tab.texts(css("main h2"))[..2] == ["To take down 2", "What stands 1"]
      expect tab.texts(css(".take-down footer > :first-child"))
        == ["For Marton's note, posted 5 minutes ago", "For Bence's note, posted now"]
      expect tab.texts(css(".take-down .badge")) == ["Overruled: see the ruling", "Withdrawn"]
      expect tab.attribute(css(".take-down a"), "href") == "/conflicts/{conflict}"
    }

    expect greta.texts(css(".take-down .words")) == ["Dusk sky", "Red tram"]
    expect anna.count(css(".take-down .words")) == 0
  })
}

// ## Taking down

// Anna builds a note of Marton's, which he withdraws. Returns the take-down's id.
pub fn left_up(film: Film, text: Str, label: Str = "") -> Text {
  id = film.build(film.anna, film.post(film.marton, text), label)
  film.marton.send(Server.notes.withdraw(id))
  id
}

fn closings(tab: BrowserTab) -> List<Text> { tab.texts(css(".closing")) }

test "any artist takes it down, which folds it away, and any artist undoes that" {
  on_set(film => {
    _ = (left_up(film, "Dusk", "sky dome"), left_up(film, "Red tram", "tram rig"))
    [dora, anna, marton] = [invited("Dora").0, copy film.anna, copy film.marton].map(
      client => client.open_tab(film.board_address())
    ) else panic("three were opened")
    expect marton.count(css(".take-down button")) == 0
    dora.click("Taken down: sky dome")
    expect open_work(dora) == ["tram rig Built by Anna"] and not dora.is_visible("sky dome")
    expect film.counts() == (0, 0, 0, 1)

    wait(3m + 15s)
    for tab in [anna, marton] {
      tab.click("Closed take-downs (1)")
      expect closings(tab) == ["Taken down by Dora, 3 minutes ago"]
    }

    expect marton.count(css(".take-down button")) == 0
    anna.click("Undo: sky dome")
    expect open_work(anna) == ["sky dome Built by Anna", "tram rig Built by Anna"]
    expect anna.count(css(".closed-take-downs")) == 0 and film.counts() == (0, 0, 0, 2)
  })
}

test "an artist whose press comes second is told, and the first is still named" {
  on_set(film => {
    (id, dora) = (left_up(film, "Dusk", "sky dome"), invited("Dora").0)
    tab = film.anna.open_tab(film.board_address())
    tab.set_network(:late_request(2s))
    tab.click("Taken down: sky dome")
    expect dora.send(Server.take_downs.mark_down(id))
    expect becomes_true(15s, () => tab.has_text(css("body"), "That take-down was already closed"))
    expect film.take_downs(dora)[0].closing?.by == "Dora"
  })
}

test "there's nothing to take down for a note that stands, or that went out unticked" {
  on_set(film => {
    (dusk, fog) =
      (film.build(film.anna, film.post(film.marton, "Dusk")), film.post(film.marton, "Fog"))
    film.marton.send(Server.notes.withdraw(fog))
    for id in [dusk, fog, "no-note"] {
      expect film.anna.send(Server.take_downs.mark_down(id)) fails e and e.kind is :not_found
      expect film.anna.send(Server.take_downs.reopen(id)) fails e and e.kind is :not_found
    }
  })
}

// ## Keeping

test "an artist keeps scenery for an unticked note that stands, and unticking that reopens it" {
  on_set(film => {
    _ = left_up(film, "Rain", "rain pass")
    _ = (film.post(film.greta, "Drizzle"), film.post(film.greta, "Puddles"))
    _ = film.build(film.anna, film.post(film.greta, "Neon"))
    _ = film.pair(film.post(film.marton, "Dusk"), film.post(film.greta, "Noon"))
    tab = invited("Dora").0.open_tab(film.board_address())
    tab.click("Kept for another note: rain pass")
    expect tab.texts(css("dialog label")) == ["Puddles", "Drizzle"]
    tab.click("Keep it")
    expect film.counts() == (2, 1, 2, 1)

    for target in [css("dialog label", text: "Drizzle"), "Keep it"] { tab.click(target) }
    tab.click("Closed take-downs (1)")
    expect tab.texts(css(".built")) == ["Built by Anna", "Built", "Built by Dora"]
    expect tab.texts(css(".tick-label")) == ["rain pass"] and open_work(tab).is_empty()
    expect closings(tab) == ["Kept for another note by Dora, now"]
    expect tab.is_visible("To undo this, untick “Drizzle”.")
      and not tab.is_visible("Undo: rain pass")

    for target in ["Built: Drizzle", "Untick it"] { tab.click(target) }
    expect open_work(tab) == ["rain pass Built by Anna"] and tab.count(css(".tick-label")) == 0
  })
}

test "the dialog for keeping is placed like the others, and says which take-down it's for" {
  set_time_limit(2m)
  width = each(1280, 390)
  on_set(film => {
    _ = left_up(film, "Red tram", "tram rig")
    cart = film.build(invited("Dora").0, film.post(film.marton, "Cart"))
    film.marton.send(Server.notes.withdraw(cart))
    _ = (film.post(film.greta, "Fog"), film.post(film.greta, "Noon"))
    tab = film.anna.open_tab(film.board_address())
    tab.resize(width, 800)
    for target in ["Pair Fog", "Pair Noon"] { tab.click(target) }
    wait(1s)
    usual = tab.bounding_box(css("dialog"))
    tab.click("Cancel")

    for (name, work) in [
      ("tram rig", "tram rig Built by Anna"),
      ("the work for Marton's note", "No label Built by Dora"),
    ] {
      tab.click("Kept for another note: {name}")
      wait(1s)
      box = tab.bounding_box(css("dialog"))
      (left, right) = (box.x, F64(width) - box.x - box.width)
      expect left > 0.0 and (left - right).abs() < 1.0
      expect (box.y + box.height / 2.0 - usual.y - usual.height / 2.0).abs() < 1.0
      expect tab.texts(css("dialog .work")) == [work]
      tab.click("Cancel")
    }
  })
}

test "an artist is told if there's no note to keep it for" {
  on_set(film => {
    _ = left_up(film, "Rain", "rain pass")
    tab = film.anna.open_tab(film.board_address())
    tab.click("Kept for another note: rain pass")
    expect tab.is_visible("No unticked note stands on this scene.") and tab.is_disabled("Keep it")
  })
}

test "only unticking undoes a keeping, and the take-down then has the label that it had" {
  on_set(film => {
    (id, drizzle) = (left_up(film, "Rain", "rain pass"), film.post(film.greta, "Drizzle"))
    expect film.anna.send(Server.take_downs.keep(id, drizzle))
    expect film.anna.send(Server.take_downs.reopen(id)) fails e and e.kind is :invalid
    expect not film.anna.send(Server.take_downs.mark_down(id))
    film.label(film.anna, drizzle, "rain pass v2")
    expect film.counts() == (0, 1, 0, 0)

    film.anna.send(Server.notes.set_built(drizzle, false))
    expect film.counts() == (1, 0, 0, 1) and film.take_downs(film.anna)[0].note.label == "rain pass"
  })
}
