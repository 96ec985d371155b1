import test_tabs { BrowserTab, css }
import server/scenarios { wait }
import ./account { signed_in }
import ./film { on_set }
import ./main { play }
import ./notes
import ./scenes { Slate }

with scenarios, test_tabs

fn numbers(tab: BrowserTab) -> List<Text> { tab.texts(css(".scene-tag")) }

test "a scene's row counts the notes that stand and are held, and names each decider once" {
  on_set(film => {
    [fog, noon, dusk, clear, wet, dry, gone] = [
      "Fog", "Noon", "Dusk", "Clear", "Wet", "Dry", "Gone",
    ].map(text => {
      film.post(if text is "Noon" | "Dusk" { film.greta } else { film.bence }, text)
    }) else panic("seven were posted")

    for id in [fog, dry, film.post(film.marton, "Neon")] {
      film.anna.send(Server.notes.set_built(id, true))
    }

    film.bence.send(Server.notes.withdraw(gone))
    film.settle(film.producer, film.pair(dry, film.post(film.producer, "Rain")), :replace("Sun"))
    _ = (film.pair(fog, noon), film.pair(fog, dusk), film.pair(fog, clear), wet)

    // Wet and Sun are to build, Neon is built, and Fog and its three rivals are on hold. Dry was
    // built, and is to take down.
    tab = film.ilona.open_tab("/")
    expect tab.texts(css("tbody td"))
      == ["14 Market", "Not set", "2", "1", "4", "1", "Ilona, Bence"]
    expect tab.is_visible("2 conflicts are waiting for you")
  })
}

test "scenes come in shooting order, and one is past once its day has ended in Budapest" {
  play(() => {
    producer = signed_in("producer")
    for (number, day) in [
      ("5", ""),
      ("10", "2027-03-02"),
      ("9", "2027-03-02"),
      ("30", "2027-03-01"),
      ("1", "2027-02-26"),
    ] {
      slate = Slate { number, title: "Take {number}", shoots_on: time.Date.parse(day) }
      _ = producer.send(Server.scenes.add(slate))
    }

    morning = producer.open_tab("/")
    expect numbers(morning) == ["30", "9", "10", "5"]
    expect morning.texts(css("tbody .badge")) == ["Today", "Tomorrow", "Tomorrow"]
    morning.type("Find a scene", "take 9")
    expect numbers(morning) == ["9"]
    morning.close()

    wait(14h + 30m)  // It's now half past midnight on the stage, and still the 1st in UTC.
    night = producer.open_tab("/")
    expect numbers(night) == ["9", "10", "5"]
    night.click("Past days (2)")
    expect numbers(night) == ["30", "1"]
  })
}

// ## Finding a scene

fn elsewhere(tab: BrowserTab) -> List<Text> { tab.texts(css(".elsewhere p")) }

test "a search passes over shooting days, stays with the tab, and counts what the other has" {
  on_set(film => {
    for (number, title, day) in [
      ("14A", "Stop", ""),
      ("15", "Quay", ""),
      ("8", "Roof", "2027-03-04"),
      ("9", "Yard", "2027-03-27"),
      ("27", "Bridge", "2027-04-05"),
      ("127", "Cellar", "2027-02-05"),
    ] {
      _ = film.on_new_scene(number, title, shoots_on: time.Date.parse(day))
    }

    _ = film.pair(film.post(film.marton, "Dusk"), film.post(film.greta, "Noon"))
    tab = film.anna.open_tab("/")
    one_past = "1 scene matches under “Past days”."
    tab.type("Find a scene", "27")
    expect numbers(tab) == ["27"] and elsewhere(tab) == [one_past]
    tab.type("Find a scene", "Cellar")
    expect numbers(tab).is_empty() and elsewhere(tab) == [one_past]

    tab.click("Past days (1)")
    expect tab.value("Find a scene") == "Cellar"
    expect numbers(tab) == ["127"] and elsewhere(tab).is_empty()
    tab.type("Find a scene", "2027")
    expect numbers(tab).is_empty() and elsewhere(tab).is_empty()
    tab.click("Coming up (6)")
    expect numbers(tab).is_empty() and elsewhere(tab).is_empty()
    tab.type("Find a scene", "Ilona")
    expect numbers(tab) == ["14"]
  })
}

table Day | date: Str    | is_past: Bool {
  unset   | ""           | false
  january | "2027-01-27" | true
  today   | "2027-03-01" | false
  march   | "2027-03-27" | false
}

type Title = market | cellar | roof
data Planned { title: Title, day: Day, is_disputed: Bool }
type Plan = List<Planned> where it.size <= 5

const planned_numbers: [Str] = ["27", "2", "127", "7a", "30"]

// Many of these are also in a shooting day or a count, as it's saved or as it's shown.
const searches: [Str] = [
  "", " ", "27", "2", "0", "2027", "03", "mar", "JAN", "today", "Not set", "7A", "cellar", "ilona",
  "roof 27",
]

// The list starts with scene 14, Market, which has no day.
test "each scene whose number, title or decider matches is listed or counted, and no other" (
  plan: Plan,
) {
  set_time_limit(5m)
  on_set(film => {
    var rows: List<(Text, Text, Bool)> = [("14", "14 market", false)]
    for i, planned in plan {
      (number, title) = (planned_numbers[i], planned.title.name)
      scene = film.on_new_scene(number, title, shoots_on: time.Date.parse(planned.day.date))
      if planned.is_disputed {
        _ = scene.pair(scene.post(film.marton, "Dusk"), scene.post(film.greta, "Noon"))
      }

      decider = if planned.is_disputed { "ilona" } else { "" }
      rows.push((number, "{number} {title} {decider}", planned.day.is_past))
    }

    tab = film.anna.open_tab("/")
    for search in searches {
      tab.type("Find a scene", search)
      words = search.lower_ascii().words().list().map(word => Text(word))
      found = rows.filter(row => words.all(word => row.1.contains(word)))
      for (is_past, other) in [(true, "Coming up"), (false, "Past days")] {
        tab.click(css("[role=tab]", showing: if is_past { "Past days" } else { "Coming up" }))
        here = found.filter(row => row.2 == is_past).map(row => copy row.0)
        told: List<Text> = match if words.is_empty() { 0 } else { found.size - here.size } {
          0 => []
          1 => ["1 scene matches under “{other}”."]
          count => ["{count} scenes match under “{other}”."]
        }

        expect (tab.value("Find a scene"), numbers(tab).sorted(), elsewhere(tab))
          == (search, here.sorted(), told)
      }
    }
  })
}

test "matches on every page are counted, and each tab starts on its first page, in its own order" {
  on_set(film => {
    for number in 101..=130 {
      for (suffix, month) in [("", "01"), ("A", "05")] {
        day = time.Date.parse("2027-{month}-{(number - 100).zero_pad(2)}")
        _ = film.on_new_scene("{number}{suffix}", "Tram stop", shoots_on: day)
      }
    }

    tab = film.anna.open_tab("/")
    tab.type("Find a scene", "tram")
    expect elsewhere(tab) == ["30 scenes match under “Past days”."]
    tab.click("Next page")
    expect numbers(tab) == ["126A", "127A", "128A", "129A", "130A"]
    tab.click(css("th button", showing: "Scene"))
    tab.click("Past days (30)")
    expect numbers(tab)[..2] == ["130", "129"]
    expect elsewhere(tab) == ["30 scenes match under “Coming up”."]
  })
}
