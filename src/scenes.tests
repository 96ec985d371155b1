import test_tabs { css }
import server/scenarios
import ./main { play }
import ./people { invited }

with scenarios

test "a head adds a scene, and can't add its number twice" with test_tabs {
  play(() => {
    tab = invited("hanna", :head).0.open_tab("/")
    expect tab.is_visible("No scenes yet")
    for number in ["14A", " 14a"] {
      tab.click("Add a scene")
      tab.type("Number", number)
      tab.type("Title", "Night market")
      tab.click("Add scene")
    }

    expect tab.is_visible("Scene 14A is already on the board.")
    expect tab.texts(css("main li")) == ["14A Night market"]
  })
}

test "an artist or an assistant can't add a scene" with test_tabs {
  play(() => {
    (ann, _) = invited("ann", each(:artist, :assistant))
    expect not ann.open_tab("/").is_visible("Add a scene")
    expect ann.send(Server.scenes.add(Slate {
      number: "1",
      title: "Roof",
      shoots_on: none,
    })) fails e and e.message == "Only a department head or a producer can add or edit a scene."
  })
}
