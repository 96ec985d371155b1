import test_tabs { css }
import server/scenarios
import ./account { signed_in }
import ./film { on_set }
import ./main { play }
import ./people { invited }

with scenarios

test "a head adds a scene, and can't add its number twice" with test_tabs {
  play(() => {
    tab = invited("hanna", :head).0.open_tab("/")
    expect tab.is_visible("No scenes yet")
    for number in ["14A", " 14a"] {
      tab.click("Scenes")
      tab.click("Add a scene")
      tab.type("Number", number)
      tab.type("Title", "Night market")
      tab.click("Add scene")
    }

    expect tab.is_visible("Scene 14A is already on the board.")
    expect tab.texts(css(".scene-link")) == ["14A Night market"]
  })
}

test "in a scene's number, i is I but ı isn't" {
  on_set(film => {
    for number in ["14ı", "14I"] { _ = film.on_new_scene(number, "Tram stop") }
    expect film.on_new_scene("14i", "Tram stop") fails e
      and e.message == "Scene 14I is already on the board."
  })
}

test "an artist or an assistant can't add or edit a scene" with test_tabs {
  play(() => {
    (ann, _) = invited("ann", each(:artist, :assistant))
    expect not ann.open_tab("/").is_visible("Add a scene")
    expect ann.send(Server.scenes.add(Slate {
      number: "1",
      title: "Roof",
      shoots_on: none,
    })) fails e and e.message == "Only a department head or a producer can add or edit a scene."

    slate = Slate { number: "1", title: "Roof", shoots_on: none }
    id = signed_in("producer").send(Server.scenes.add(slate))
    expect not ann.open_tab("/scenes/{id}").is_visible("Edit scene")
    expect ann.send(Server.scenes.change(id, Edit.of(slate, slate))) fails e
      and e.kind is :forbidden
  })
}

test "a head's edit of a scene doesn't overwrite another's" with test_tabs {
  on_set(film => {
    (marton, greta) =
      (film.marton.open_tab(film.board_address()), film.greta.open_tab(film.board_address()))
    for tab in [marton, greta] { tab.click("Edit scene") }
    marton.type("Title", "Night market")
    marton.type("Shooting day, if it's known", "2027-03-04")
    greta.type("Title", "Fish market")
    for tab in [marton, greta] { tab.click("Save") }
    expect greta.has_text(css("dialog"), "This changed to “Night market”")
    expect marton.texts(css(".slate hgroup *"))
      == ["Night market", "Shooting day: Thursday, March 4, 2027"]
  })
}
