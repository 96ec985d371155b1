// The screens on a phone, which is where a decider on the stage reads them. These run in Chromium.
import calls { Edit }
import test_tabs { BrowserTab, css }
import server/scenarios { TestClient }
import ./crew { Card }
import ./film { Film, on_set }

with scenarios, test_tabs

fn rename(film: Film, name: Str, card: Card) {
  id = film.id_of(name)
  for person in film.producer.send(Server.crew.chart()).filter(it => it.id == id) {
    _ = film.producer.send(Server.crew.edit_card(id, Edit.of(person.card, card)))
  }
}

fn on_phone(client: TestClient, address: Str) -> BrowserTab {
  tab = client.open_tab(address)
  tab.resize(360, 740)
  tab
}

test "a ruling that names two people fits the list of conflicts" {
  set_time_limit(2m)
  on_set(film => {
    rename(film, "Ilona", Card { name: "Ilona Szentgyörgyi-Nagy", job: "" })
    rename(film, "Greta", Card { name: "Gréta Kovácsházy", job: "" })
    noon = film.post(film.greta, "Noon")
    film.settle(film.ilona, film.pair(film.post(film.bence, "Fog"), noon), :pick(noon))
    expect not on_phone(film.anna, "/conflicts?show=settled").overflows_horizontally(css(".card"))
  })
}
