// A scene never has two notes with the same words, unless one was withdrawn. same_words.tests has
// which words count as the same.
import calls { Seen }
import server/scenarios
import ./film { on_set }
import ./notes
import ./people
import ./rulings

with scenarios

// ## Posting

test "a note can't be posted twice, or its copy would outlast a hold or a ruling" {
  on_set(film => {
    fog = film.post(film.bence, "Fog")
    expect film.post(each(film.bence, film.marton), "fog") fails e
      and e.message == "That note already stands on this scene."

    film.bence.send(Server.notes.withdraw(fog))
    _ = film.post(film.marton, "Fog")
    expect film.notes_seen(film.anna, :stands) == ["Fog"]
  })
}

test "a note that's on hold can't be posted again" {
  on_set(film => {
    _ = film.pair(film.post(film.bence, "Fog"), film.post(film.greta, "Noon"))
    expect film.post(each(film.bence, film.marton), "fog") fails e
      and e.message
        == "That note is on hold on this scene, and only a ruling can let it stand again."
    expect film.notes_seen(film.anna, :stands).is_empty()
  })
}

test "an overruled note can't be paired, or posted again in the same words" {
  on_set(film => {
    (dusk, noon) = (film.post(film.marton, "Dusk"), film.post(film.greta, "High noon"))
    film.settle(film.ilona, film.pair(dusk, noon), :pick(dusk))
    expect film.pair(dusk, noon) fails e and e.message.contains("no longer stands")
    expect film.post(each(film.greta, film.bence), " high NOON ") fails e
      and e.message == "That note was overruled on this scene, and can't return."
  })
}

test "an overruled note's words can still be used on another scene" {
  on_set(film => {
    (dusk, noon) = (film.post(film.marton, "Dusk"), film.post(film.greta, "Noon"))
    film.settle(film.ilona, film.pair(dusk, noon), :pick(dusk))
    _ = film.on_new_scene("2", "Roof").post(film.greta, "Noon")
  })
}

// ## Replacing

// Bence is the decider of any conflict between two of his own notes.
test "an overruled note doesn't return as the replacement in another conflict" {
  on_set(film => {
    (fog, noon) = (film.post(film.bence, "Fog"), film.post(film.greta, "Noon"))
    film.settle(film.ilona, film.pair(fog, noon), :pick(noon))
    his_own = film.pair(film.post(film.bence, "Wet"), film.post(film.bence, "Dry"))
    expect film.settle(film.bence, his_own, :replace("Fog")) fails e
      and e.message == "That note was overruled on this scene, and can't return."
    expect film.notes_seen(film.anna, :stands) == ["Noon"]
  })
}

test "a replacement doesn't free a note that's waiting for a higher decider" {
  on_set(film => {
    fog = film.post(film.bence, "Fog")
    _ = film.pair(fog, film.post(film.greta, "Noon"))
    lower = film.pair(fog, film.post(film.marton, "Clear"))
    expect film.settle(film.marton, lower, :replace("Fog")) fails e
      and e.message
        == "That note is on hold on this scene, and only a ruling can let it stand again."
    expect film.notes_seen(film.anna, :stands).is_empty()
  })
}

test "a decider who is an artist is refused overruled words as a replacement, but not as a remark" {
  on_set(film => {
    (dusk, noon) = (film.post(film.marton, "Dusk sky"), film.post(film.greta, "Noon sky"))
    film.settle(film.ilona, film.pair(dusk, noon), :pick(noon))
    film.producer.send(Server.people.set_role(film.id_of("Ilona"), :artist))

    wet = film.post(film.marton, "Wet")
    id = film.pair(wet, film.post(film.greta, "Dry"))
    expect film.settle(film.ilona, id, :replace("Dusk sky")) fails e
      and e.message == "That note was overruled on this scene, and can't return."
    expect film.deciders() == ["Ilona"]

    film.ilona.send(Server.rulings.settle(Seen.of(film.question(id)), :pick(wet), "Dusk sky"))
    expect film.notes_seen(film.anna, :stands) == ["Wet", "Noon sky"]
  })
}

// ## Moving

test "words that stand, are held or were overruled on a scene can't be moved there from another" {
  on_set(film => {
    roof = film.on_new_scene("15", "Roof")
    (dusk, noon) = (film.post(film.marton, "Dusk"), film.post(film.greta, "Noon"))
    (other_dusk, other_noon) = (roof.post(film.marton, "DUSK."), roof.post(film.greta, "Noon"))
    expect film.move_here(film.marton, other_dusk) fails e
      and e.message == "A note with the same words already stands on scene 14."

    conflict = film.pair(dusk, noon)
    expect film.move_here(film.marton, other_dusk) fails e
      and e.message == "A note with the same words is on hold on scene 14."

    film.settle(film.ilona, conflict, :pick(noon))
    expect film.move_here(film.marton, other_dusk) fails e
      and e.message == "A note with the same words was overruled on scene 14, and can't return."
    expect roof.notes_seen(film.anna, :stands) == ["Noon", "DUSK."]

    film.greta.send(Server.notes.withdraw(noon))
    film.move_here(film.greta, other_noon)
    expect film.notes_seen(film.anna, :stands) == ["Noon"]
  })
}

// ## Near copies

const near_copies: [Str] = [
  "Dusk sky.",
  "dusk sky !..",
  "Dusk  sky",
  "Dusk\nsky",
  "Dusk\u{a0}sky",
  "Dusk \u{200b} sky",
  "Du\u{ad}sk sky",
]

test "an overruled note doesn't return with a full stop, other spacing or an invisible character" {
  on_set(film => {
    (dusk, noon) = (film.post(film.marton, "Dusk sky"), film.post(film.greta, "Noon sky"))
    film.settle(film.ilona, film.pair(dusk, noon), :pick(noon))
    other = film.pair(film.post(film.marton, "Wet"), film.post(film.greta, "Dry"))
    refusal = "That note was overruled on this scene, and can't return."
    for text in near_copies {
      expect film.post(film.marton, text) fails e and e.message == refusal
      expect film.settle(film.ilona, other, :replace(text)) fails e and e.message == refusal
    }

    new_notes: List<Text> = ["Dusk sky?", "Dusky sky", "Wall 1.5 m", "Wall 15 m", "Kör", "Kor"]
    for text in new_notes { _ = film.post(film.marton, text) }
    expect film.notes_seen(film.anna, :stands) == new_notes.reversed() + ["Noon sky"]
  })
}

test "an overruled note doesn't return with another of I, i, İ and ı" {
  on_set(film => {
    river = film.post(film.greta, "Empty river")
    for text in ["Kadıköy ferry", "İstanbul skyline"] {
      film.settle(film.ilona, film.pair(film.post(film.marton, text), river), :pick(river))
    }

    for text in [
      "KADIKÖY FERRY",
      "kadiköy ferry",
      "istanbul skyline",
      "ISTANBUL SKYLINE",
      "I\u{307}stanbul skyline",
    ] {
      expect film.post(film.marton, text) fails e
        and e.message == "That note was overruled on this scene, and can't return."
    }

    elsewhere = film.on_new_scene("15", "Quay").post(film.marton, "KADIKÖY FERRY")
    expect film.move_here(film.marton, elsewhere) fails e
      and e.message == "A note with the same words was overruled on scene 14, and can't return."

    new_notes: List<Text> = ["Kadikoy ferry", "Lánchíd", "Lánchid", "Żuraw", "Zuraw"]
    for text in new_notes { _ = film.post(film.marton, text) }
    expect film.notes_seen(film.anna, :stands) == new_notes.reversed() + ["Empty river"]
  })
}

test "notes that have nothing but ignored characters are copies of each other" {
  on_set(film => {
    _ = film.post(film.marton, "...")
    expect film.post(film.greta, "!") fails e
      and e.message == "That note already stands on this scene."
    _ = film.post(film.greta, "?")
    expect film.notes_seen(film.anna, :stands) == ["?", "..."]
  })
}
