// Ticking a note as built, labelling the tick, and unticking it.
import calls { Edit }
import test_tabs { css }
import server/scenarios { becomes_true, wait }
import ./film { on_set }
import ./notes
import ./people { invited }

with scenarios, test_tabs

// ## Ticking

test "an artist ticks a note as built, and its decider can see that work was done" {
  on_set(film => {
    (fog, noon) = (film.post(film.bence, "Fog"), film.post(film.greta, "Noon"))
    tab = film.anna.open_tab(film.board_address())
    for target in ["Built: Fog", "Built: Noon", "Built: Noon"] { tab.click(target) }
    invited("Zoli").0.send(Server.notes.set_built(fog, true))
    tab.reload()
    expect tab.texts(css(".built")) == ["Built", "Built by Anna"]
    expect film.bence.send(Server.notes.set_built(fog, false)) fails e and e.kind is :forbidden

    ilona = film.ilona.open_tab("/conflicts/{film.pair(fog, noon)}")
    expect ilona.texts(css(".note .badge")) == ["Built by Anna", "On hold", "On hold"]
  })
}

test "an artist whose tick arrives after a hold is told" {
  on_set(film => {
    (fog, noon) = (film.post(film.bence, "Fog"), film.post(film.greta, "Noon"))
    tab = film.anna.open_tab(film.board_address())
    tab.set_network(:late_request(2s))
    tab.click("Built: Fog")
    _ = film.pair(fog, noon)
    expect becomes_true(15s, () => tab.has_text(css("body"), "That note has been put on hold."))
  })
}

// ## Labels

test "a tick takes one press and then invites a label, which starts blank and which everyone sees" {
  on_set(film => {
    fog = film.post(film.bence, "Fog")
    (anna, bence) =
      (film.anna.open_tab(film.board_address()), film.bence.open_tab(film.board_address()))
    expect not anna.is_visible("Label Fog")
    anna.click("Built: Fog")
    expect film.note(fog).built_by == "Anna" and anna.value("Label for Fog") == ""

    anna.type("Label for Fog", "x".repeat(101))
    anna.click("Save label")
    expect anna.is_visible("Keep the label to 100 characters.")
    anna.type("Label for Fog", "haze pass")
    anna.click("Save label")
    expect anna.texts(css(".tick-label")) == ["haze pass"] and not anna.is_visible("Save label")
    expect becomes_true(
      15s,
      () => bence.texts(css(".note .badge")) == ["Built by Anna", "haze pass"],
    )
    expect not bence.is_visible("Label Fog")
  })
}

test "a label has up to 100 characters, and a blank one is none" {
  on_set(film => {
    id = film.build(film.anna, film.post(film.marton, "Dusk"), "é".repeat(100))
    call = film.anna.new_call(Server.notes.set_label(id, Edit.of(film.note(id).label, "MARK")))
    too_long = film.anna.post(call.path, call.body.replace("MARK", "x".repeat(101)))
    expect too_long.status() == 400 and too_long.contains("Keep the label to 100 characters.")
    expect film.note(id).label == "é".repeat(100)

    film.label(film.anna, id, each("", " \u{a0}"))
    expect (film.note(id).built_by, film.note(id).label) == (some("Anna"), "")
  })
}

test "a label is refused from a head, on an unticked note, and on a note that's out" {
  on_set(film => {
    (dusk, fog) = (film.post(film.marton, "Dusk"), film.post(film.marton, "Fog"))
    _ = film.build(film.anna, dusk, "sky dome")
    expect film.label(film.marton, dusk, "mine") fails e and e.kind is :forbidden
    expect film.label(film.anna, fog, "mist") fails e
      and e.message == "That note isn't ticked as built."

    film.marton.send(Server.notes.withdraw(dusk))
    expect film.label(film.anna, dusk, each("", "other")) fails e
      and e.message == "That note no longer stands."
    expect (film.note(dusk).label, film.note(fog).label) == ("sky dome", "")
  })
}

test "another artist changes a held note's label, and it keeps its builder" {
  on_set(film => {
    dusk = film.build(film.anna, film.post(film.marton, "Dusk"), "sky dome")
    _ = film.pair(dusk, film.post(film.greta, "Noon"))
    film.label(invited("Dora").0, dusk, "sky dome v3")
    expect film.anna.send(Server.notes.set_label(dusk, Edit.of("sky dome", "dome"))) fails _
    expect (film.note(dusk).built_by, film.note(dusk).label) == (some("Anna"), "sky dome v3")
  })
}

test "an artist changes or clears the label of a note that's on hold" {
  on_set(film => {
    fog = film.build(film.anna, film.post(film.bence, "Fog"), "haze pass")
    id = film.pair(fog, film.post(film.greta, "Noon"))
    tab = invited("Dora").0.open_tab(film.board_address())
    for target in ["Don't build these yet", "Label Fog"] { tab.click(target) }
    expect tab.value("Label for Fog") == "haze pass" and not tab.is_visible("Built: Fog")

    (typed, badges): (Str, List<Text>) =
      each(("haze v2", ["Built by Anna", "haze v2"]), ("", ["Built by Anna"]))
    tab.type("Label for Fog", typed)
    tab.click("Save label")
    expect tab.texts(css(".note .badge")) == badges
    tab.visit("/conflicts/{id}")
    expect tab.texts(css(".note .badge")) == badges + ["On hold", "On hold"]
  })
}

// ## Unticking

test "unticking removes a label, and ticking again doesn't bring it back" {
  on_set(film => {
    dusk = film.build(film.anna, film.post(film.marton, "Dusk"), "sky dome")
    for is_built in [false, true] {
      film.anna.send(Server.notes.set_built(dusk, is_built))
      expect film.note(dusk).label == ""
    }
  })
}

test "any artist is asked before unticking a label, and cancelling changes nothing" {
  on_set(film => {
    id = film.build(film.anna, film.post(film.marton, "Dusk sky"), "sky dome v3")
    (built, box) = (film.note(id), "Built: Dusk sky")
    anna = film.anna.open_tab(film.board_address())
    dora = invited("Dora").0.open_tab(film.board_address())
    for tab in [dora, anna] {
      tab.click(box)
      expect tab.texts(css("dialog[open] p"))
        == ["Anna built it, and it's labelled “sky dome v3”. Unticking removes the label."]
      tab.click("Cancel")
      expect tab.is_checked(box) and film.note(id) == built and film.is_ready()
    }

    for target in [box, "Untick it"] { dora.click(target) }
    expect (film.note(id).built_by, film.note(id).label) == (none, "") and not dora.is_checked(box)

    dora.click(box)
    expect becomes_true(15s, () => anna.texts(css(".built")) == ["Built by Dora"])
    anna.click(box)
    expect film.note(id).built_by is none
  })
}

table Naming | label: Str {
  blank      | ""
  dome       | "sky dome"
  rig        | "light rig"
}

// Anna may label the tick before Dora's press, and again while that's on its way.
data Press { before: Naming?, agrees: Bool, meanwhile: Naming? }
type Presses = List<Press> where it.size <= 5

test "a press only ever removes a label that the artist was asked about, and agreed to lose" (
  presses: Presses,
) {
  set_time_limit(5m)
  on_set(film => {
    id = film.build(film.anna, film.post(film.marton, "Dusk"), "sky dome")
    tab = invited("Dora").0.open_tab(film.board_address())
    for press in presses {
      was_built = film.note(id).built_by is not none
      if was_built and press.before is some(naming) { film.label(film.anna, id, naming.label) }
      wait(15s)
      shown = film.note(id)
      tab.set_network(:late_request(2s), only: "/_calls/notes/set_built")
      tab.click("Built: Dusk")

      is_asked = tab.is_visible("Untick it")
      expect is_asked == not shown.label.is_empty()
      if is_asked {
        expect [shown.label, shown.built_by else panic("a label is on a tick")].all(
          part => tab.has_text(css("dialog[open]"), part)
        )
        tab.click(if press.agrees { "Untick it" } else { "Cancel" })
      }

      if was_built and press.meanwhile is some(naming) { film.label(film.anna, id, naming.label) }
      at_stake = film.note(id)
      wait(15s)
      is_meant = (press.agrees or not is_asked) and [shown.label, ""].has(at_stake.label)
      now = film.note(id)
      if was_built and not is_meant {
        expect now == at_stake
      } else {
        expect (now.built_by, now.label) == (if was_built { none } else { some("Dora") }, "")
      }

      expect tab.is_checked("Built: Dusk") == (now.built_by is not none)
    }
  })
}

test "an artist who agrees to lose one label is told if the tick has another by then" {
  on_set(film => {
    id = film.build(film.anna, film.post(film.marton, "Dusk"), "sky dome")
    tab = invited("Dora").0.open_tab(film.board_address())
    tab.click("Built: Dusk")
    film.label(film.anna, id, "light rig")
    wait(15s)
    tab.click("Untick it")
    expect tab.has_text(css("body"), "That tick has just been given a new label.")
    expect tab.is_checked("Built: Dusk") and film.note(id).label == "light rig"
  })
}
