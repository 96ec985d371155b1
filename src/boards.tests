import test_tabs { BrowserTab, css }
import server/scenarios { becomes_true, wait }
import ./film { on_set }

with scenarios, test_tabs

pub fn standing(tab: BrowserTab) -> List<Text> { tab.texts(css(".standing .words")) }

test "a note that's posted appears on an artist's open board, under its author's name" {
  on_set(film => {
    (anna, marton) =
      (film.anna.open_tab(film.board_address()), film.marton.open_tab(film.board_address()))
    expect anna.is_visible("No notes stand on this scene.") and not anna.is_visible("Post note")

    _ = film.post(film.bence, "Fog")
    marton.type("New note", "Dusk")
    marton.click("Post note")
    expect marton.value("New note") == ""
    expect becomes_true(15s, () => standing(anna) == ["Dusk", "Fog"])
    expect anna.texts(css(".standing .author strong")) == ["Marton", "Bence"]
    expect anna.texts(css(".standing h2")) == ["What stands 2"]
  })
}

test "a blank note is refused in plain words" {
  on_set(film => {
    tab = film.marton.open_tab(film.board_address())
    tab.type("New note", "  ")
    tab.click("Post note")
    expect tab.is_visible("Write a note of up to 1,000 characters.")
  })
}

test "a note is posted once, whatever the network does" {
  on_set(film => {
    tab = film.marton.open_tab(film.board_address())
    tab.type("New note", "Dusk")
    tab.set_network(each(:lost_request(1), :lost_reply(1), :repeat(5s)))
    tab.click("Post note")
    wait(45s)
    expect standing(tab) == ["Dusk"] and tab.value("New note") == ""
  })
}

test "an author withdraws their own note, which moves out of what stands" {
  on_set(film => {
    _ = (film.post(film.marton, "Dusk"), film.post(film.bence, "Fog"))
    tab = film.marton.open_tab(film.board_address())
    expect not tab.is_visible("Withdraw Fog")
    tab.click("Withdraw Dusk")
    tab.click("Withdraw it")
    tab.click("No longer standing (1)")
    expect standing(tab) == ["Fog"] and tab.texts(css(".past .words")) == ["Dusk"]
    expect film.anna.open_tab(film.board_address()).count(css(".past")) == 0
  })
}
