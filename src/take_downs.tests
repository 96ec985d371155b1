import test_tabs { BrowserTab, css }
import server/scenarios { becomes_true, wait }
import ./film { on_set }
import ./notes

with scenarios, test_tabs

fn open_work(tab: BrowserTab) -> List<Text> { tab.texts(css(".to-take-down .work")) }

test "an open board gains each take-down above what stands, oldest note first" {
  on_set(film => {
    dusk = film.build(film.anna, film.post(film.marton, "Dusk sky"), "sky dome v3")
    wait(5m)
    (tram, fog) = (film.post(film.bence, "Red tram"), film.post(film.bence, "Fog"))
    (anna, greta) =
      (film.anna.open_tab(film.board_address()), film.greta.open_tab(film.board_address()))
    for id in [film.build(film.anna, tram), fog] { film.bence.send(Server.notes.withdraw(id)) }
    noon = film.post(film.greta, "Noon sky")
    conflict = film.pair(dusk, noon)
    film.settle(film.ilona, conflict, :pick(noon))

    for tab in [anna, greta] {
      work: List<Text> = ["sky dome v3 Built by Anna", "No label Built by Anna"]
      expect becomes_true(15s, () => open_work(tab) == work)
      expect tab.texts(css("main h2"))[..2] == ["To take down 2", "What stands 1"]
      expect tab.texts(css(".take-down footer > :first-child"))
        == ["For Marton's note, posted 5 minutes ago", "For Bence's note, posted now"]
      expect tab.texts(css(".take-down .badge")) == ["Overruled: see the ruling", "Withdrawn"]
      expect tab.attribute(css(".take-down a"), "href") == "/conflicts/{conflict}"
    }

    expect greta.texts(css(".take-down .words")) == ["Dusk sky", "Red tram"]
    expect anna.count(css(".take-down .words")) == 0
  })
}

test "a note that's unticked before it's withdrawn leaves nothing to take down" {
  on_set(film => {
    id = film.build(film.anna, film.post(film.marton, "Dusk"), "sky dome")
    film.anna.send(Server.notes.set_built(id, false))
    film.marton.send(Server.notes.withdraw(id))
    expect film.take_downs(film.anna).is_empty() and film.counts() == (0, 0, 0, 0)
  })
}
