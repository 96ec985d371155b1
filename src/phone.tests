// The screens on a phone, which is where a decider on the stage reads them. These run in Chromium.
import calls { Edit }
import test_tabs { BrowserTab, css }
import server/scenarios { TestClient }
import ./account
import ./crew { Card }
import ./conflicts
import ./film { Film, on_set }
import ./notes
import ./people
import ./take_downs { left_up }

with scenarios, test_tabs

fn rename(film: Film, name: Str, card: Card) {
  id = film.id_of(name)
  for person in film.producer.send(Server.crew.chart()).filter(it => it.id == id) {
    _ = film.producer.send(Server.crew.edit_card(id, Edit.of(person.card, card)))
  }
}

fn on_phone(client: TestClient, address: Str) -> BrowserTab {
  tab = client.open_tab(address)
  tab.resize(360, 740)
  tab
}

test "a ruling that names two people fits the list of conflicts" {
  set_time_limit(2m)
  on_set(film => {
    rename(film, "Ilona", Card { name: "Ilona Szentgyörgyi-Nagy", job: "" })
    rename(film, "Greta", Card { name: "Gréta Kovácsházy", job: "" })
    noon = film.post(film.greta, "Noon")
    film.settle(film.ilona, film.pair(film.post(film.bence, "Fog"), noon), :pick(noon))
    expect not on_phone(film.anna, "/conflicts?show=settled").overflows_horizontally(css(".card"))
  })
}

fn longest(size: Int, word: Str) -> Text { word.repeat(size).first_bytes(size) }

test "every screen fits, with each name and text as long as it may be" {
  set_time_limit(5m)
  word = each("Hohenzollern ", "W")
  on_set(film => {
    for name in ["Ilona", "Marton", "Bence", "Greta", "Anna"] {
      rename(film, name, Card { name: longest(100, word), job: longest(60, word) })
    }

    scene = film.on_new_scene(longest(8, "W"), longest(120, word))
    ids = ["1", "2", "3", "4"].map(start => {
      author = if start == "1" { film.greta } else { film.bence }
      scene.post(author, start + longest(999, word))
    })

    for id in ids { film.anna.send(Server.notes.set_built(id, true)) }
    settled = film.pair(ids[0], ids[1])
    for has_left in [true, false] {
      film.producer.send(Server.people.set_left(film.id_of("Ilona"), has_left))
    }

    film.settle(account.signed_in("Ilona"), settled, :pick(ids[0]))
    open = film.anna.send(Server.conflicts.pair(ids[2], ids[3], longest(500, word)))

    screens: List<Text> = [
      "/", scene.board_address(), "/conflicts?show=open", "/conflicts?show=settled",
      "/conflicts/{open}", "/conflicts/{settled}", "/crew?person={film.id_of("Bence")}",
    ]

    var too_wide = List<Text>()
    for client in [film.producer, film.bence, film.anna] {
      tab = on_phone(client, "/account")
      for address in screens {
        tab.visit(address)
        if tab.overflows_horizontally(css("html, .card, .note")) { too_wide.push(address) }
      }
    }

    expect too_wide == []
  })
}

test "the notice about an invitee fits, with their name as long as it may be" {
  set_time_limit(2m)
  on_set(film => {
    id = film.pair(film.post(film.marton, "Dusk"), film.post(film.greta, "Noon"))
    film.producer.send(Server.people.invite(people.invitation(film.producer, "Zsofi")))
    rename(film, "Zsofi", Card { name: longest(100, "W"), job: "" })
    for head in ["Marton", "Greta"] { film.move(head, "Zsofi") }
    for address in ["/conflicts", "/conflicts/{id}"] {
      tab = on_phone(film.anna, address)
      expect tab.count(css(".alert")) == 1
      expect not tab.overflows_horizontally(css("html, .card, .alert"))
    }
  })
}

test "labels, take-downs, warnings and Ready fit, with each name and text as long as it may be" {
  set_time_limit(5m)
  word = each("Hohenzollern ", "W")
  on_set(film => {
    for name in ["Marton", "Anna"] {
      rename(film, name, Card { name: longest(100, word), job: "" })
    }

    (text, label) = (longest(999, word), longest(100, word))
    [_, down, kept] = ["1", "2", "3"].map(start => left_up(film, start + text, label))
      else panic("three were withdrawn")
    [_, heir, held] = ["4", "5", "6"].map(start => film.post(film.marton, start + text))
      else panic("three were posted")
    expect film.anna.send(Server.take_downs.mark_down(down))
    expect film.anna.send(Server.take_downs.keep(kept, heir))
    conflict = film.pair(film.build(film.anna, held, label), film.post(film.greta, "Noon"))

    ready = film.on_new_scene(longest(8, "W"), longest(120, word))
    _ = ready.build(film.anna, ready.post(film.ilona, "Pigeons"))

    boxes = css("html, .card, .note, .slate, dialog, .answers label")
    anna = on_phone(film.anna, film.board_address())
    for target in [
      "Closed take-downs (2)",
      "Don't build these yet",
      "Label 5{text}",
      "Label 6{text}",
      css(".to-take-down button", text: "Kept for another note"),
    ] {
      anna.click(target)
      expect not anna.overflows_horizontally(boxes)
    }

    marton = on_phone(film.marton, film.board_address())
    for target in ["Closed take-downs (2)", "Withdraw 5{text}"] {
      marton.click(target)
      expect not marton.overflows_horizontally(boxes)
    }

    for (address, mark) in [
      ("/", ".ready"),
      (ready.board_address(), ".ready"),
      ("/conflicts/{conflict}", ".answers small"),
    ] {
      ilona = on_phone(film.ilona, address)
      expect ilona.count(css(mark)) > 0 and not ilona.overflows_horizontally(boxes)
    }
  })
}

test "the question before unticking fits, and the box is still ticked once it's cancelled" {
  set_time_limit(2m)
  word = each("Hohenzollern ", "W")
  on_set(film => {
    rename(film, "Anna", Card { name: longest(100, word), job: "" })
    _ = film.build(film.anna, film.post(film.marton, "Dusk"), longest(100, word))
    tab = on_phone(film.anna, film.board_address())
    tab.click("Built: Dusk")
    expect not tab.overflows_horizontally(css("html, dialog[open]"))
    box = tab.bounding_box(css("dialog[open]"))
    expect box.x > 0.0 and box.x + box.width < 360.0 and box.height < 640.0

    if each(true, false) { tab.click("Cancel") } else { tab.press("escape") }
    expect tab.is_checked("Built: Dusk") and tab.is_focused("Built: Dusk") and film.is_ready()
  })
}

test "a ruling whose notes have moved fits, with their scene's number as long as it may be" {
  set_time_limit(2m)
  on_set(film => {
    rename(film, "Marton", Card { name: longest(100, "W"), job: "" })
    (dusk, noon) = (film.post(film.marton, "Dusk"), film.post(film.marton, "Noon"))
    id = film.pair(dusk, noon)
    film.settle(film.marton, id, :both_stand)
    other = film.on_new_scene(longest(8, "W"), "Quay")
    for note in [dusk, noon] { other.move_here(film.marton, note) }
    for address in ["/conflicts?show=settled", "/conflicts/{id}"] {
      tab = on_phone(film.anna, address)
      expect tab.count(css(".moved", text: "Now on scene WWWWWWWW")) == 2
      expect not tab.overflows_horizontally(css("html, .card, .note"))
    }
  })
}

test "a moved note and the dialog for moving it fit, with each text as long as it may be" {
  set_time_limit(5m)
  word = each("Hohenzollern ", "W")
  on_set(film => {
    rename(film, "Marton", Card { name: longest(100, word), job: longest(60, word) })
    (text, other) = (longest(1000, word), film.on_new_scene(longest(8, "W"), longest(120, word)))
    for number in 1..=12 { _ = film.on_new_scene("{number}", longest(120, word)) }
    id = other.post(film.marton, text)
    film.move_here(film.marton, id)
    _ = film.build(film.anna, id)

    tab = on_phone(film.marton, film.board_address())
    expect tab.is_visible("Moved from scene WWWWWWWW")
    for target in ["Move {text}", css("[role=option]:last-child"), "Move it"] {
      tab.click(target)
      expect not tab.overflows_horizontally(css("html, .note, dialog, [role=listbox]"))
    }

    // It's all in sight, even with a refusal in it.
    expect tab.has_text(css("dialog"), "That note is ticked as built")
    box = tab.bounding_box(css("dialog"))
    expect box.x > 0.0 and box.x + box.width < 360.0 and box.height < 640.0
  })
}
