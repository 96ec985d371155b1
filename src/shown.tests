// The screen of one conflict, which is where most of what this module makes is shown.
import test_tabs { BrowserTab, css }
import server/scenarios { becomes_true, wait }
import ./film { on_set }
import ./notes
import ./people

with scenarios, test_tabs

fn headline(tab: BrowserTab) -> List<Text> { tab.texts(css("h1")) }

fn badges(tab: BrowserTab) -> List<Text> { tab.texts(css(".note .badge")) }

test "a conflict's drawing has its decider, and the line down to each author" {
  on_set(film => {
    id = film.pair(film.post(film.bence, "Fog"), film.post(film.greta, "Noon"))
    tab = film.producer.open_tab("/conflicts/{id}")
    expect headline(tab) == ["Waiting for Ilona"] and not tab.is_visible("Settle it")
    expect tab.texts(css(".decider strong")) == ["Ilona"]
    expect tab.texts(css(".branch:nth-child(2) li strong")) == ["Marton", "Bence"]
    expect tab.texts(css(".branch:nth-child(3) li strong")) == ["Greta"]
    expect tab.texts(css(".branch .words")) == ["Fog", "Noon"]
  })
}

test "the decider picks a note, and an artist who is watching loses sight of the other" {
  on_set(film => {
    address = "/conflicts/{film.pair(film.post(film.bence, "Fog"), film.post(film.greta, "Noon"))}"
    (ilona, anna) = (film.ilona.open_tab(address), film.anna.open_tab(address))
    expect headline(ilona) == ["Waiting for you"]
    ilona.click("Settle it")
    expect ilona.is_visible("Choose what should stand.")

    ilona.click("Pick note B")
    ilona.type("Why, if you'd like to say", "We need to see faces.")
    ilona.click("Settle it")
    expect badges(ilona) == ["Overruled", "Stands"]
    expect ilona.texts(css(".words")) == ["Fog", "Noon"]
    expect becomes_true(15s, () => headline(anna) == ["Ilona picked Greta's note"])
    expect anna.texts(css(".words")) == ["This note no longer stands.", "Noon"]
    expect anna.is_visible("We need to see faces.")
  })
}

test "Pick note A picks the note that's drawn as A" {
  on_set(film => {
    id = film.pair(film.post(film.marton, "Dusk"), film.post(film.bence, "Fog"))
    tab = film.marton.open_tab("/conflicts/{id}")
    expect tab.texts(css(".note h3, .words")) == ["Note A", "Dusk", "Note B", "Fog"]
    tab.click("Pick note A")
    tab.click("Settle it")
    expect headline(tab) == ["Marton picked their own note"]
    expect film.notes_seen(film.anna, :stands) == ["Dusk"]
  })
}

test "the decider writes a replacement, which is saved once though the reply is lost" {
  on_set(film => {
    id = film.pair(film.post(film.bence, "Fog"), film.post(film.greta, "Noon"))
    tab = film.ilona.open_tab("/conflicts/{id}")
    tab.click("Write a replacement")
    tab.type("The new note", "Haze")
    tab.set_network(:lost_reply(1))
    tab.click("Settle it")
    wait(45s)
    expect headline(tab) == ["Ilona wrote a replacement"]
    expect badges(tab) == ["Overruled", "Overruled", "Stands"]
    expect film.notes_seen(film.anna, :stands) == ["Haze"]
  })
}

test "the decider rules that both stand, which is shown wherever a ruling is" {
  on_set(film => {
    id = film.pair(film.post(film.marton, "Wet cobbles"), film.post(film.greta, "Red tram"))
    _ = film.post(film.bence, "Fog")
    tab = film.ilona.open_tab("/conflicts/{id}")
    tab.click("Both stand")
    tab.type("Why, if you'd like to say", "These don't clash.")
    tab.click("Settle it")
    ruling = "Ilona ruled that both stand"
    expect headline(tab) == [ruling] and badges(tab) == ["Stands", "Stands"]
    expect tab.texts(css(".ruling blockquote")) == ["These don't clash."]

    anna = film.anna.open_tab(film.board_address())
    expect anna.texts(css(".standing .words")) == ["Fog", "Red tram", "Wet cobbles"]
    expect badges(anna) == [ruling, ruling] and anna.texts(css(".rulings strong")) == [ruling]
    anna.visit("/conflicts?show=settled")
    expect anna.texts(css(".conflict-card .badge")) == [ruling]
  })
}

test "a decider who copies one of the notes is told that it's on hold, and keeps what they typed" {
  on_set(film => {
    id = film.pair(film.post(film.bence, "Fog"), film.post(film.greta, "Noon"))
    tab = film.ilona.open_tab("/conflicts/{id}")
    tab.click("Write a replacement")
    tab.type("The new note", "fog")
    tab.click("Settle it")
    expect tab.is_visible(
      "That note is on hold on this scene, and only a ruling can let it stand again."
    )
    expect tab.value("The new note") == "fog" and badges(tab) == ["On hold", "On hold"]
  })
}

test "a decider who tries another answer and comes back still has their replacement" {
  on_set(film => {
    id = film.pair(film.post(film.bence, "Fog"), film.post(film.greta, "Noon"))
    tab = film.ilona.open_tab("/conflicts/{id}")
    tab.click("Write a replacement")
    tab.type("The new note", "Haze")
    for answer in ["Pick note A", "Write a replacement"] { tab.click(answer) }
    expect tab.value("The new note") == "Haze"
  })
}

test "a replacement that's too long, and was given up, doesn't stop a pick" {
  on_set(film => {
    id = film.pair(film.post(film.bence, "Fog"), film.post(film.greta, "Noon"))
    tab = film.ilona.open_tab("/conflicts/{id}")
    tab.click("Write a replacement")
    tab.type("The new note", "Haze ".repeat(300))
    for target in ["Settle it", "Pick note A", "Settle it"] { tab.click(target) }
    expect film.notes_seen(film.anna, :stands) == ["Fog"]
  })
}

test "the decider's form says whose work each answer would leave to take down" {
  on_set(film => {
    (rain, sun) = (film.post(film.marton, "Rain"), film.post(film.greta, "Sun"))
    _ = film.build(film.anna, rain)
    (builder, name, both) =
      each((film.anna, "Anna", "Anna"), (people.invited("Dora").0, "Dora", "Anna and Dora"))
    tab = film.ilona.open_tab("/conflicts/{film.pair(rain, film.build(builder, sun))}")
    expect tab.texts(css(".answers label")) == [
      "Pick note A Leaves work by {name} to take down.",
      "Pick note B Leaves work by Anna to take down.",
      "Both stand",
      "Write a replacement Leaves work by {both} to take down.",
    ]

    for target in [css(".answers label", showing: "Pick note B"), "Settle it"] { tab.click(target) }
    expect film.counts() == (0, 1, 0, 1)
  })
}

table Answer | label: Str {
  first      | "Pick note A"
  second     | "Pick note B"
  replace    | "Write a replacement"
  both_stand | "Both stand"
}

// `others_post` has the page draw again, as it does after anyone's change.
type Dither = choose(Answer) | type_more | others_post
type Dithers = List<Dither> where it.size <= 8

test "however a decider dithers, their last answer is saved, with all that they typed" (
  dithers: Dithers,
  last: Answer,
) {
  set_time_limit(5m)
  on_set(film => {
    id = film.pair(film.post(film.bence, "Fog"), film.post(film.greta, "Noon"))
    tab = film.ilona.open_tab("/conflicts/{id}")
    var answer = Answer.replace, note = Text("Haze"), remark = Text("Because")
    tab.click(answer.label)
    tab.type("The new note", note)
    tab.type("Why, if you'd like to say", remark)
    for step, dither in dithers {
      match dither {
        :choose(next) => {
          tab.click(next.label)
          answer = next
        }
        :type_more if answer is :replace => {
          note.add(" {step}")
          tab.type("The new note", note)
        }
        :type_more => {
          remark.add(" {step}")
          tab.type("Why, if you'd like to say", remark)
        }
        :others_post => {
          film.marton.send(Server.notes.withdraw(film.post(film.marton, "Rain")))
          wait(15s)
        }
      }

      expect tab.is_visible("The new note") == (answer is :replace)
    }

    for target in [last.label, "Settle it"] { tab.click(target) }
    standing: List<List<Text>> = [["Fog"], ["Noon"], [note], ["Noon", "Fog"]]
    expect film.notes_seen(film.anna, :stands) == standing[Int(last)]
    expect tab.texts(css(".ruling blockquote")) == [remark]
  })
}

test "a decider whose answer is overruled on its way is told, and is offered what's left" {
  on_set(film => {
    (fog, dusk) = (film.post(film.bence, "Fog"), film.post(film.marton, "Dusk"))
    (lower, higher) = (film.pair(fog, dusk), film.pair(fog, film.post(film.greta, "Noon")))
    tab = film.ilona.open_tab("/conflicts/{higher}")
    expect badges(tab) == ["Also in 1 other conflict", "On hold", "On hold"]
    tab.click(each("Pick note A", "Both stand"))
    tab.set_network(:late_request(2s))
    tab.click("Settle it")
    film.settle(film.marton, lower, :pick(dusk))
    expect becomes_true(15s, () => tab.has_text(css("body"), "Look again before you decide."))
    wait(15s)
    expect tab.texts(css(".answers label")) == ["Pick note B", "Write a replacement"]
    expect badges(tab) == ["Overruled", "On hold"]
  })
}

test "a conflict whose notes have both been overruled in others can just be closed" {
  on_set(film => {
    (fog, noon) = (film.post(film.bence, "Fog"), film.post(film.greta, "Noon"))
    (id, rain) = (film.pair(fog, noon), film.post(film.producer, "Rain"))
    for loser in [fog, noon] {
      film.settle(film.producer, film.pair(loser, rain), :pick(rain))
    }

    tab = film.ilona.open_tab("/conflicts/{id}")
    tab.click("Close it with no note")
    tab.click("Settle it")
    expect headline(tab) == ["Ilona closed it, with both notes gone"]
    expect film.notes_seen(film.anna, :stands) == ["Rain"]
  })
}

test "the drawing shows why someone who has left is passed over" {
  on_set(film => {
    id = film.pair(film.post(film.bence, "Fog"), film.post(film.marton, "Clear"))
    film.producer.send(Server.people.set_left(film.id_of("Marton"), true))
    tab = film.ilona.open_tab("/conflicts/{id}")
    expect tab.texts(css(".decider strong")) == ["Ilona"]
    expect tab.texts(css(".branch li")) == ["Marton Has left", "Bence Gaffer", "Marton Has left"]
  })
}
