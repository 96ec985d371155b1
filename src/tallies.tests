import test_tabs { BrowserTab, css }
import server/scenarios { becomes_true }
import ./film { on_set }
import ./take_downs { left_up }

with scenarios, test_tabs

fn all_say(tabs: [BrowserTab], is_ready: Bool) -> Bool {
  becomes_true(15s, () => tabs.all(tab => tab.is_visible(css(".ready", text: "Ready")) == is_ready))
}

test "an open board and list say Ready only while nothing is to build, on hold or to take down" {
  on_set(film => {
    tabs = [film.ilona.open_tab("/"), film.ilona.open_tab(film.board_address())]
    expect all_say(tabs, false)
    _ = film.build(film.anna, film.post(film.marton, "Dusk"))
    expect all_say(tabs, true)

    (fog, noon) = (film.post(film.marton, "Fog"), film.post(film.greta, "Noon"))
    expect all_say(tabs, false)
    for id in [fog, noon] { _ = film.build(film.anna, id) }
    expect all_say(tabs, true)

    conflict = film.pair(fog, noon)
    expect all_say(tabs, false)
    film.settle(film.ilona, conflict, :both_stand)
    expect all_say(tabs, true)

    rain = left_up(film, "Rain")
    expect all_say(tabs, false)
    expect film.anna.send(Server.take_downs.mark_down(rain))
    expect all_say(tabs, true)
  })
}

test "an open conflict whose notes are both out doesn't keep a scene from being Ready" {
  on_set(film => {
    (fog, noon) = (film.post(film.bence, "Fog"), film.post(film.greta, "Noon"))
    (_, rain) = (film.pair(fog, noon), film.post(film.producer, "Rain"))
    for loser in [fog, noon] {
      film.settle(film.producer, film.pair(loser, rain), :pick(rain))
    }

    _ = film.build(film.anna, rain)
    expect film.deciders() == ["Ilona"] and film.is_ready()
  })
}
