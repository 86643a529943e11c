// What people type has to fit a small phone. These need layout, so they run in Chromium.
import calls { Edit }
import test_tabs { BrowserTab, css, role }
import server/scenarios { TestClient, wait }
import ./game { Fixture, Note, Place }
import ./main { play }
import ./naming { Name }
import ./player { Languages, Profile }
import ./scenes {
  Group, fixture_on, janas_group, janas_pairs, plan, set_profile, thursday, until_kickoff,
}
import ./schedule
import ./guests
import ./friends
import ./people

with scenarios, test_tabs

const phone_width = 360

fn open_phone(client: TestClient, address: Str, language: Str) -> BrowserTab {
  tab = client.open_tab("{address}?lang={language}")
  tab.resize(phone_width, 740)
  tab.reload()  // so that nothing of the wider window is left
  tab
}

// Each match is on the screen from end to end, and holds all of its own text.
fn expect_in_sight(tab: BrowserTab, selector: Str) {
  for box in tab.bounding_boxes(css(selector)) {
    expect box.x >= 0.0 and box.x + box.width <= F64(phone_width)
  }

  expect not tab.overflows_horizontally(css(selector))
  expect not tab.overflows_horizontally(css("html"))
}

test "a map link leaves the whole place, the whole note and Ann's side in sight" {
  set_time_limit(2m)
  play(() => {
    group = janas_group()
    fixture = Fixture {
      ..thursday(),
      place: "Rabet https://www.openstreetmap.org/#map=18/51.34312/12.40421",
      note: "The main gate is locked this week, so come in by the side gate. Please do not wear studs.",
    }

    _ = group.organizer.send(Server.schedule.change(group.game_id, Edit.of(thursday(), fixture)))
    group.publish(:afresh)

    for language in ["en", "ar"] {
      for address in [Text("/"), "/games/{group.game_id}"] {
        tab = open_phone(group.client("ann"), address, language)
        expect tab.texts(css(".game-where bdi")) == [fixture.place]
        expect tab.texts(css(".note")) == [fixture.note]
        for selector in [".game-where", ".note", ".my-side"] { expect_in_sight(tab, selector) }
        tab.close()
      }
    }
  })
}

test "long names leave everyone's points in sight in the standings" {
  set_time_limit(2m)
  play(() => {
    group = janas_pairs()
    group.publish(:afresh)
    wait(until_kickoff)
    group.finish(2, 1)
    (cy, di) = (Name("mohammad.alkhatib1998@example.com"), Name("W".repeat(40)))
    set_profile(group.client("cy"), Profile { name: cy })
    set_profile(group.client("di"), Profile { name: di })

    tab = open_phone(group.client("ann"), "/standings", "en")
    expect tab.texts(css(".standings td bdi")) == ["ann", "bo", cy, di]
    expect tab.texts(css(".standings td strong")) == ["3", "3", "0", "0"]
    expect tab.texts(css(".standings th")) == ["#", "Player", "Played", "Points"]
    expect tab.texts(css(".standings tbody td"))[..4] == ["1", "ann", "1", "3"]
    for selector in [".standings td bdi", ".standings td strong", ".standings"] {
      expect_in_sight(tab, selector)
    }
  })
}

// ## Every screen

// One word of the widest letters, which starts with `start`.
fn word(start: Str, size: Int) -> Text { start.pad_end(size, fill: 'W') }

fn longest_profile(start: Str) -> Profile {
  Profile { name: Name(word(start, 40)), languages: Languages(word("", 100)) }
}

fn longest_fixture(day: Str) -> Fixture {
  Fixture { ..fixture_on(day), place: Place(word("", 100)), note: Note(word("", 500)) }
}

fn longest_address() -> Text {
  "{word("", 64)}@{word("", 63)}.{word("", 63)}.{word("", 57)}.com".lower_ascii()
}

// A season in which all that anyone has typed is as long as it may be. The games are one that has a
// result, one that has a score to confirm, and the next, which has a no-show and a latecomer.
data Season { group: Group, game_ids: List<Text> }

fn longest_season() -> Season {
  var group = janas_group(), game_ids = List<Text>()
  jana = copy group.organizer
  group.befriend("ann", "bo")
  for day in ["2027-03-02", "2027-03-03", "2027-03-11"] {
    group.game_id = plan(jana, longest_fixture(day))
    game_ids.push(group.game_id)
    for name in ["ann", "bo", "cy", "di"] { group.tick(name, true) }
    group.publish(:afresh)
  }

  wait(until_kickoff + 4h)
  Group { ..group, game_id: game_ids[0] }.finish(99, 98)
  Group { ..group, game_id: game_ids[1] }.give("cy", 99, 98)
  group.tick("di", false)
  group.take_off(group.id_of("di"))
  group.tick("bo", false)
  _ = plan(jana, longest_fixture("2027-03-18"))

  for name, client in group.clients { set_profile(client, longest_profile(name)) }
  set_profile(jana, longest_profile("jana"))
  _ = jana.send(Server.guests.add(game_ids[0], longest_profile("aguest")))
  guest = jana.send(Server.guests.add(game_ids[2], longest_profile("gone")))
  group.hand_over(guest, group.id_of("di"))
  disabled = group.invite(Name(word("left", 40)), "left@example.com")
  group.client("cy").send(Server.friends.name(disabled))
  jana.send(Server.people.set_disabled(disabled, true))
  _ = group.invite(Name(word("invited", 40)), longest_address())
  Season { group, game_ids }
}

// This covers whatever holds text, apart from a field. A row's menu button overhangs its cell by
// design.
fn expect_all_in_sight(tab: BrowserTab) {
  expect_in_sight(tab, """
    main, dialog, form, .card, .standings, h1, h2, h3, p, li, th, td:not(:has(button)), label, button,
    a, bdi, small, strong, span:not(.sr-only), [role=listbox], [role=option], [role=alert]
    """)
}

test "everything that people type stays whole on a player's screens, in every language" {
  set_time_limit(5m)
  language = each("en", "de", "uk", "ar")
  play(() => {
    Season { group, game_ids } = longest_season()
    tab = open_phone(group.client("ann"), "/", language)
    expect_all_in_sight(tab)
    others: List<Text> = ["/standings", "/standings/{group.id_of("di")}", "/account"]
    for address in game_ids.map(id => "/games/{id}") + others {
      tab.visit(address)
      expect_all_in_sight(tab)
    }

    // The form shows what was saved elsewhere while she was typing.
    tab.type(css("form:first-child input:not([required])"), word("Dari", 100))
    set_profile(group.client("ann"), Profile {
      ..longest_profile("ann"),
      languages: Languages(word("Farsi", 100)),
    })

    wait(2s)
    tab.click(css("form:first-child footer button"))
    expect_all_in_sight(tab)
    expect tab.screen().contains(word("Farsi", 100))

    cy = open_phone(group.client("cy"), "/", language)
    cy.type(css(".friend input"), "n")
    expect cy.is_visible(css(".friend .alert")) and cy.is_visible(role(:option))
    expect_all_in_sight(cy)
  })
}

test "everything that people type stays whole on an organizer's screens, in every language" {
  set_time_limit(5m)
  language = each("en", "de", "uk", "ar")
  play(() => {
    Season { group, game_ids } = longest_season()
    tab = open_phone(group.organizer, "/games/{game_ids[2]}", language)
    expect_all_in_sight(tab)

    // These add the latecomer, take off the no-show and add a guest.
    for button in ["main > header > .primary", ".pitch button", ".coming > button"] {
      tab.click(css(button))
      expect tab.is_visible(role(:dialog))
      expect_all_in_sight(tab)
      tab.press("escape")
    }

    tab.visit("/people")
    tab.type(css("input[type=search]"), "aguest")

    // These items of the guest's menu name their friend, and hand over their games.
    for item in [2, 3] {
      tab.click(css("tbody button[aria-haspopup]"))
      tab.click(css("[role=menuitem]:nth-child({item})"))
      tab.type(css("dialog input"), "ann")
      expect_all_in_sight(tab)
      tab.press("enter")
      expect tab.has_text(role(:dialog), word("ann", 40))
      expect_all_in_sight(tab)
      tab.press("escape")
    }

    tab.type(css("input[type=search]"), "")
    tab.type(css("input[name=name]"), "Lina")
    tab.type(css("input[name=email]"), longest_address())
    tab.click(css("form .primary"))
    expect tab.has_text(css("form"), word("invited", 40))
    expect_all_in_sight(tab)
  })
}
