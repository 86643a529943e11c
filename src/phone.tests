// What people type has to fit a small phone. These need layout, so they run in Chromium.
import calls { Edit }
import test_tabs { BrowserTab, css }
import server/scenarios { TestClient, wait }
import ./game { Fixture }
import ./main { play }
import ./player { Name, Profile }
import ./players
import ./scenes { Group, janas_group, thursday, until_kickoff }
import ./schedule

with scenarios, test_tabs

const phone_width = 360

fn open_phone(client: TestClient, address: Str, language: Str) -> BrowserTab {
  tab = client.open_tab("{address}?lang={language}")
  tab.resize(phone_width, 740)
  tab
}

// Each match is on the screen from end to end, and holds all of its own text.
fn expect_in_sight(tab: BrowserTab, selector: Str) {
  for box in tab.bounding_boxes(css(selector)) {
    expect box.x >= 0.0 and box.x + box.width <= F64(phone_width)
  }

  expect not tab.overflows_horizontally(css(selector))
  expect not tab.overflows_horizontally(css("html"))
}

fn set_profile(client: TestClient, profile: Profile) {
  was = client.send(Server.players.my_profile())
  _ = client.send(Server.players.change_profile(Edit.of(was, profile)))
}

test "a map link leaves the whole place, the whole note and Ann's side in sight" {
  play(() => {
    group = janas_group()
    fixture = Fixture {
      ..thursday(),
      place: "Rabet https://www.openstreetmap.org/#map=18/51.34312/12.40421",
      note: "The main gate is locked this week, so come in by the side gate. Please do not wear studs.",
    }

    _ = group.organizer.send(Server.schedule.change(group.game_id, Edit.of(thursday(), fixture)))
    group.publish(:afresh)

    for language in ["en", "ar"] {
      for address in [Text("/"), "/games/{group.game_id}"] {
        tab = open_phone(group.client("ann"), address, language)
        expect tab.texts(css(".game-where bdi")) == [fixture.place]
        expect tab.texts(css(".note")) == [fixture.note]
        for selector in [".game-where", ".note", ".my-side"] { expect_in_sight(tab, selector) }
        tab.close()
      }
    }
  })
}

test "long names leave everyone's points in sight in the standings" {
  play(() => {
    group = janas_group()
    group.befriend("ann", "bo")
    group.publish(:afresh)
    wait(until_kickoff)
    group.finish(2, 1)
    (cy, di) = (Name("mohammad.alkhatib1998@example.com"), Name("W".repeat(40)))
    set_profile(group.client("cy"), Profile { name: cy })
    set_profile(group.client("di"), Profile { name: di })

    tab = open_phone(group.client("ann"), "/standings", "en")
    expect tab.texts(css(".standings td bdi")) == ["ann", "bo", cy, di]
    expect tab.texts(css(".standings td strong")) == ["3", "3", "0", "0"]
    for selector in [".standings td bdi", ".standings td strong", ".standings"] {
      expect_in_sight(tab, selector)
    }
  })
}
