import test_tabs { BrowserTab, css, open_tab }
import server/scenarios { becomes_true, wait }
import ./account { sign_in_by_form }
import ./film { on_set }
import ./notes
import ./people

with scenarios, test_tabs

pub fn standing(tab: BrowserTab) -> List<Text> { tab.texts(css(".standing .words")) }

test "a note that's posted appears on an artist's open board, under its author's name" {
  on_set(film => {
    (anna, marton) =
      (film.anna.open_tab(film.board_address()), film.marton.open_tab(film.board_address()))
    expect anna.is_visible("No notes stand on this scene.") and not anna.is_visible("Post note")

    _ = film.post(film.bence, "Fog")
    marton.type("New note", "Dusk")
    marton.click("Post note")
    expect marton.value("New note") == ""
    expect becomes_true(15s, () => standing(anna) == ["Dusk", "Fog"])
    expect anna.texts(css(".standing .author strong")) == ["Marton", "Bence"]
    expect anna.texts(css(".standing h2")) == ["What stands 2"]
  })
}

test "a blank note is refused in plain words" {
  on_set(film => {
    tab = film.marton.open_tab(film.board_address())
    tab.type("New note", "  ")
    tab.click("Post note")
    expect tab.is_visible("Write a note of up to 1,000 characters.")
  })
}

test "a note is posted once, whatever the network does" {
  on_set(film => {
    tab = film.marton.open_tab(film.board_address())
    tab.type("New note", "Dusk")
    tab.set_network(each(:lost_request(1), :lost_reply(1), :repeat(5s)))
    tab.click("Post note")
    wait(45s)
    expect standing(tab) == ["Dusk"] and tab.value("New note") == ""
  })
}

test "an author withdraws their own note, which moves out of what stands" {
  on_set(film => {
    _ = (film.post(film.marton, "Dusk"), film.post(film.bence, "Fog"))
    tab = film.marton.open_tab(film.board_address())
    expect not tab.is_visible("Withdraw Fog")
    tab.click("Withdraw Dusk")
    tab.click("Withdraw it")
    tab.click("No longer standing (1)")
    expect standing(tab) == ["Fog"] and tab.texts(css(".past .words")) == ["Dusk"]
    expect film.anna.open_tab(film.board_address()).count(css(".past")) == 0
  })
}

test "the question before a withdrawal says who has built the note, even as it's being asked" {
  on_set(film => {
    dusk = film.post(film.marton, "Dusk")
    tab = film.marton.open_tab(film.board_address())
    tab.click("Withdraw Dusk")
    expect tab.count(css("dialog .warning")) == 0
    _ = film.build(film.anna, dusk)
    warning = "Anna has built it, so that will have to be taken down."
    expect becomes_true(15s, () => tab.is_visible(warning))
    tab.click("Cancel")
    expect standing(tab) == ["Dusk"] and not tab.is_visible(warning)

    for target in ["Withdraw Dusk", "Withdraw it"] { tab.click(target) }
    expect film.counts() == (0, 0, 0, 1)
  })
}

test "an author whose note is put on hold while they're asked is told why it wasn't withdrawn" {
  on_set(film => {
    (dusk, noon) = (film.post(film.marton, "Dusk"), film.post(film.greta, "Noon"))
    tab = film.marton.open_tab(film.board_address())
    tab.click("Withdraw Dusk")
    _ = film.pair(dusk, noon)
    wait(15s)
    tab.click("Withdraw it")
    expect tab.has_text(css("body"), "That note is on hold, so it can't be withdrawn")
  })
}

// ## Conflicts

fn held(tab: BrowserTab) -> List<Text> { tab.texts(css(".on-hold .words")) }

test "an artist sees whom two notes would go to, and pairs them" {
  on_set(film => {
    _ = (film.post(film.bence, "Fog"), film.post(film.greta, "Noon"), film.post(film.marton, "Wet"))
    tab = film.anna.open_tab(film.board_address())
    tab.click("Pair Fog")
    expect tab.is_visible("Now choose the note that conflicts with “Fog”")
    tab.click("Pair Noon")
    expect tab.texts(css(".decider strong")) == ["Ilona"]
    tab.type("Why can't both be built?", "Fog hides the sun.")
    tab.click("Put both on hold")
    expect standing(tab) == ["Wet"] and not tab.is_visible("Fog")
    expect tab.texts(css("main h2")) == ["What stands 1", "On hold 2"]

    ilona = film.ilona.open_tab(film.board_address())
    expect held(ilona) == ["Noon", "Fog"] and not ilona.is_visible("Pair Wet")
    ilona.click(css(".conflict-link", showing: "Waiting for you"))
    expect ilona.is_visible("Fog hides the sun.")
  })
}

test "an artist pairs a held note with a third, but not twice with the same one" {
  on_set(film => {
    _ = film.pair(film.post(film.bence, "Fog"), film.post(film.greta, "Noon"))
    _ = film.post(film.marton, "Clear")
    tab = film.anna.open_tab(film.board_address())
    tab.click("Don't build these yet")
    for target in ["Pair Fog", "Pair Noon", "Put both on hold"] { tab.click(target) }
    expect tab.is_visible("Those two notes have already been paired.")

    for target in ["Cancel", "Pair Fog", "Pair Clear", "Put both on hold"] { tab.click(target) }
    expect tab.texts(css("main h2")) == ["What stands 0", "On hold 3"]
    expect tab.texts(css(".conflict-link strong")) == ["Waiting for Marton", "Waiting for Ilona"]
    expect tab.texts(css(".conflict-link small"))
      == ["Notes by Bence and Marton", "Notes by Bence and Greta"]
  })
}

test "an artist is told if the note that they've chosen is withdrawn or moved" {
  on_set(film => {
    fog = film.post(film.bence, "Fog")
    tab = film.anna.open_tab(film.board_address())
    tab.click("Pair Fog")
    if each(true, false) {
      film.bence.send(Server.notes.withdraw(fog))
    } else {
      film.on_new_scene("15", "Roof").move_here(film.bence, fog)
    }

    notice = "The note that you chose no longer stands on this scene."
    expect becomes_true(15s, () => tab.is_visible(notice))
  })
}

test "after rulings, a board has what was picked or written, and an artist's has nothing else" {
  on_set(film => {
    (fog, noon) = (film.post(film.bence, "Fog"), film.post(film.greta, "Noon"))
    film.settle(film.ilona, film.pair(fog, noon), :pick(noon))
    id = film.pair(film.post(film.bence, "Wet"), film.post(film.marton, "Dry"))
    film.settle(film.marton, id, :replace("Damp"))

    anna = film.anna.open_tab(film.board_address())
    expect standing(anna) == ["Damp", "Noon"] and anna.count(css(".note")) == 2
    expect anna.texts(css(".note .badge")) == ["Replaces two notes", "Picked by Ilona"]
    expect anna.texts(css(".rulings strong"))
      == ["Marton wrote a replacement", "Ilona picked Greta's note"]
    expect ["Fog", "Wet", "Dry"].all(gone => not anna.received_text().contains("\"{gone}\""))

    bence = film.bence.open_tab(film.board_address())
    bence.click("No longer standing (3)")
    expect bence.texts(css(".past .words")) == ["Dry", "Wet", "Fog"]
  })
}

test "a note that has won twice names the later ruling" {
  on_set(film => {
    fog = film.post(film.bence, "Fog")
    with_greta = film.pair(fog, film.post(film.greta, "Noon"))
    film.settle(film.marton, film.pair(fog, film.post(film.marton, "Clear")), :pick(fog))
    wait(1m)
    film.settle(film.ilona, with_greta, :pick(fog))
    expect film.anna.open_tab(film.board_address()).texts(css(".note .badge"))
      == ["Picked by Ilona"]
  })
}

// ## Building

test "an artist ticks a note as built, and its decider can see that work was done" {
  on_set(film => {
    (fog, noon) = (film.post(film.bence, "Fog"), film.post(film.greta, "Noon"))
    tab = film.anna.open_tab(film.board_address())
    for target in ["Built: Fog", "Built: Noon", "Built: Noon"] { tab.click(target) }
    people.invited("Zoli").0.send(Server.notes.set_built(fog, true))
    tab.reload()
    expect tab.texts(css(".built")) == ["Built", "Built by Anna"]
    expect film.bence.send(Server.notes.set_built(fog, false)) fails e and e.kind is :forbidden

    ilona = film.ilona.open_tab("/conflicts/{film.pair(fog, noon)}")
    expect ilona.texts(css(".note .badge")) == ["Built by Anna", "On hold", "On hold"]
  })
}

test "a tick takes one press and then invites a label, which starts blank and which everyone sees" {
  on_set(film => {
    fog = film.post(film.bence, "Fog")
    (anna, bence) =
      (film.anna.open_tab(film.board_address()), film.bence.open_tab(film.board_address()))
    expect not anna.is_visible("Label Fog")
    anna.click("Built: Fog")
    expect film.note(fog).built_by == "Anna" and anna.value("Label for Fog") == ""

    anna.type("Label for Fog", "x".repeat(101))
    anna.click("Save label")
    expect anna.is_visible("Keep the label to 100 characters.")
    anna.type("Label for Fog", "haze pass")
    anna.click("Save label")
    expect anna.texts(css(".tick-label")) == ["haze pass"] and not anna.is_visible("Save label")
    expect becomes_true(
      15s,
      () => bence.texts(css(".note .badge")) == ["Built by Anna", "haze pass"],
    )
    expect not bence.is_visible("Label Fog")
  })
}

test "an artist changes or clears the label of a note that's on hold" {
  on_set(film => {
    fog = film.build(film.anna, film.post(film.bence, "Fog"), "haze pass")
    id = film.pair(fog, film.post(film.greta, "Noon"))
    tab = people.invited("Dora").0.open_tab(film.board_address())
    for target in ["Don't build these yet", "Label Fog"] { tab.click(target) }
    expect tab.value("Label for Fog") == "haze pass" and not tab.is_visible("Built: Fog")

    (typed, badges): (Str, List<Text>) =
      each(("haze v2", ["Built by Anna", "haze v2"]), ("", ["Built by Anna"]))
    tab.type("Label for Fog", typed)
    tab.click("Save label")
    expect tab.texts(css(".note .badge")) == badges
    tab.visit("/conflicts/{id}")
    expect tab.texts(css(".note .badge")) == badges + ["On hold", "On hold"]
  })
}

test "any artist is asked before unticking a label, and cancelling changes nothing" {
  on_set(film => {
    id = film.build(film.anna, film.post(film.marton, "Dusk sky"), "sky dome v3")
    (built, box) = (film.note(id), "Built: Dusk sky")
    anna = film.anna.open_tab(film.board_address())
    dora = people.invited("Dora").0.open_tab(film.board_address())
    for tab in [dora, anna] {
      tab.click(box)
      expect tab.texts(css("dialog[open] p"))
        == ["Anna built it, and it's labelled “sky dome v3”. Unticking removes the label."]
      tab.click("Cancel")
      expect tab.is_checked(box) and film.note(id) == built and film.is_ready()
    }

    for target in [box, "Untick it"] { dora.click(target) }
    expect (film.note(id).built_by, film.note(id).label) == (none, "") and not dora.is_checked(box)

    dora.click(box)
    expect becomes_true(15s, () => anna.texts(css(".built")) == ["Built by Dora"])
    anna.click(box)
    expect film.note(id).built_by is none
  })
}

table Naming | label: Str {
  blank      | ""
  dome       | "sky dome"
  rig        | "light rig"
}

// Anna may label the tick before Dora's press, and again while that's on its way.
data Press { before: Naming?, agrees: Bool, meanwhile: Naming? }
type Presses = List<Press> where it.size <= 5

test "a press only ever removes a label that the artist was asked about, and agreed to lose" (
  presses: Presses,
) {
  set_time_limit(5m)
  on_set(film => {
    id = film.build(film.anna, film.post(film.marton, "Dusk"), "sky dome")
    tab = people.invited("Dora").0.open_tab(film.board_address())
    for press in presses {
      was_built = film.note(id).built_by is not none
      if was_built and press.before is some(naming) { film.label(film.anna, id, naming.label) }
      wait(15s)
      shown = film.note(id)
      tab.set_network(:late_request(2s), only: "/_calls/notes/set_built")
      tab.click("Built: Dusk")

      is_asked = tab.is_visible("Untick it")
      expect is_asked == not shown.label.is_empty()
      if is_asked {
        expect [shown.label, shown.built_by else panic("a label is on a tick")].all(
          part => tab.has_text(css("dialog[open]"), part)
        )
        tab.click(if press.agrees { "Untick it" } else { "Cancel" })
      }

      if was_built and press.meanwhile is some(naming) { film.label(film.anna, id, naming.label) }
      at_stake = film.note(id)
      wait(15s)
      is_meant = (press.agrees or not is_asked) and [shown.label, ""].has(at_stake.label)
      now = film.note(id)
      if was_built and not is_meant {
        expect now == at_stake
      } else {
        expect (now.built_by, now.label) == (if was_built { none } else { some("Dora") }, "")
      }

      expect tab.is_checked("Built: Dusk") == (now.built_by is not none)
    }
  })
}

test "an artist who agrees to lose one label is told if the tick has another by then" {
  on_set(film => {
    id = film.build(film.anna, film.post(film.marton, "Dusk"), "sky dome")
    tab = people.invited("Dora").0.open_tab(film.board_address())
    tab.click("Built: Dusk")
    film.label(film.anna, id, "light rig")
    wait(15s)
    tab.click("Untick it")
    expect tab.has_text(css("body"), "That tick has just been given a new label.")
    expect tab.is_checked("Built: Dusk") and film.note(id).label == "light rig"
  })
}

test "an artist whose tick arrives after a hold is told" {
  on_set(film => {
    (fog, noon) = (film.post(film.bence, "Fog"), film.post(film.greta, "Noon"))
    tab = film.anna.open_tab(film.board_address())
    tab.set_network(:late_request(2s))
    tab.click("Built: Fog")
    _ = film.pair(fog, noon)
    expect becomes_true(15s, () => tab.has_text(css("body"), "That note has been put on hold."))
  })
}

// ## Links

test "a visitor who follows a link signs in and is then at that board, and a bad link says so" {
  on_set(film => {
    _ = film.post(film.bence, "Fog")
    tab = open_tab(film.board_address())
    expect not tab.received_text().contains("Fog")
    sign_in_by_form(tab, "Anna", "a-password")
    expect standing(tab) == ["Fog"]
    tab.visit("/scenes/nowhere")
    expect tab.is_visible("There's no such scene.")
  })
}
