// Scenes run the real main on a simulated network, disk and clock.
import test_tabs { BrowserTab, css, open_tab }
import server/scenarios { checkpoint }
import ./account { address_of, mailed_code, sign_in_by_form, signed_in }  // stet eval uses the last
import ./boards { standing }

// Starts the server and runs a scene.
pub fn play(scene: fn()) {
  settings: [Str] = [
    "ADMIN_EMAIL=producer@example.com",
    "ADMIN_PASSWORD=a-password",
    "SMTP={scenarios.mail_relay_address("smtp")}",
    "MAIL_FROM=app@example.com",
    "SITE_URL=https://app.example",
  ]

  scenarios.run(main, settings: settings, scene)
}

fn change_to(tab: BrowserTab, name: Str) {
  tab.click("Sign out")
  sign_in_by_form(tab, name, "a-password")
}

test "the example in README.md runs from an empty start to what the artist sees"
    with scenarios, test_tabs {
  set_time_limit(2m)
  play(() => {
    (tab, since, market) = (open_tab("/"), checkpoint(), css(".scene-link"))
    sign_in_by_form(tab, "Producer", "a-password")
    tab.click("Crew")
    crew = [("Marton", "Department head"), ("Greta", "Department head"), ("Anna", "Artist")]
    for (name, role) in crew {
      tab.click("Invite someone")
      tab.type("Their name", name)
      tab.type("Their email", address_of(name))
      tab.type("Their role", role)
      tab.click("Send invitation")
    }

    for (name, _) in crew {
      tab.visit("/reset#{mailed_code(name, since)}")
      tab.type("Password", "a-password")
      tab.click("Set password")
    }

    tab.click("Sign in with it")
    sign_in_by_form(tab, "Marton", "a-password")
    tab.click("Add a scene")
    tab.type("Number", "14")
    tab.type("Title", "Market")
    tab.click("Add scene")
    tab.type("New note", "Dusk sky")
    tab.click("Post note")

    change_to(tab, "Greta")
    tab.click(market)
    tab.type("New note", "Noon sky")
    tab.click("Post note")

    change_to(tab, "Anna")
    for target in [market, "Pair Dusk sky", "Pair Noon sky"] { tab.click(target) }
    expect tab.texts(css(".decider strong")) == ["Producer"]
    tab.click("Put both on hold")
    expect tab.is_visible("No notes stand on this scene.")

    change_to(tab, "Producer")
    for target in [
      css("nav [href='/conflicts']"),
      css(".conflict-card"),
      "Pick note B",
      "Settle it",
    ] {
      tab.click(target)
    }

    change_to(tab, "Anna")
    tab.click(market)
    expect standing(tab) == ["Noon sky"]
    tab.click("Picked by Producer")
    expect tab.texts(css(".words")) == ["This note no longer stands.", "Noon sky"]
  })
}
