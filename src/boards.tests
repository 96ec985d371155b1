// A board's rulings and links. What people do on a board is tested with the rule that it's about.
import test_tabs { BrowserTab, css, open_tab }
import server/scenarios { wait }
import ./account { sign_in_by_form }
import ./film { on_set }

with scenarios, test_tabs

pub fn standing(tab: BrowserTab) -> List<Text> { tab.texts(css(".standing .words")) }

// ## Rulings

test "after rulings, a board has what was picked or written, and an artist's has nothing else" {
  on_set(film => {
    (fog, noon) = (film.post(film.bence, "Fog"), film.post(film.greta, "Noon"))
    film.settle(film.ilona, film.pair(fog, noon), :pick(noon))
    id = film.pair(film.post(film.bence, "Wet"), film.post(film.marton, "Dry"))
    film.settle(film.marton, id, :replace("Damp"))

    anna = film.anna.open_tab(film.board_address())
    expect standing(anna) == ["Damp", "Noon"] and anna.count(css(".note")) == 2
    expect anna.texts(css(".note .badge")) == ["Replaces two notes", "Picked by Ilona"]
    expect anna.texts(css(".rulings strong"))
      == ["Marton wrote a replacement", "Ilona picked Greta's note"]
    expect ["Fog", "Wet", "Dry"].all(gone => not anna.received_text().contains("\"{gone}\""))

    bence = film.bence.open_tab(film.board_address())
    bence.click("No longer standing (3)")
    expect bence.texts(css(".past .words")) == ["Dry", "Wet", "Fog"]
  })
}

test "a note that has won twice names the later ruling" {
  on_set(film => {
    fog = film.post(film.bence, "Fog")
    with_greta = film.pair(fog, film.post(film.greta, "Noon"))
    film.settle(film.marton, film.pair(fog, film.post(film.marton, "Clear")), :pick(fog))
    wait(1m)
    film.settle(film.ilona, with_greta, :pick(fog))
    expect film.anna.open_tab(film.board_address()).texts(css(".note .badge"))
      == ["Picked by Ilona"]
  })
}

// ## Links

test "a visitor who follows a link signs in and is then at that board, and a bad link says so" {
  on_set(film => {
    _ = film.post(film.bence, "Fog")
    tab = open_tab(film.board_address())
    expect not tab.received_text().contains("Fog")
    sign_in_by_form(tab, "Anna", "a-password")
    expect standing(tab) == ["Fog"]
    tab.visit("/scenes/nowhere")
    expect tab.is_visible("There's no such scene.")
  })
}
