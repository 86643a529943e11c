import test_tabs
import server/scenarios { anonymous, checkpoint, wait }
import ./account { joined, mailed_code, signed_in }
import ./main { play }
import ./naming { Name }
import ./people { invited }
import ./scenes { Group, janas_group, names, set_profile }

with scenarios

test "a player changes their profile, but not to someone else's name" with test_tabs {
  play(() => {
    (ann, _) = (joined("ann"), joined("bo"))
    tab = ann.open_tab("/account")
    tab.type("Name", " BO")
    tab.type("Languages you speak", "Deutsch, عربي")
    tab.click("Save")
    expect tab.is_visible("Someone already has that name. Add an initial or a nickname.")

    tab.type("Name", "Ann")
    tab.click("Save")
    expect ann.send(Server.players.my_profile())
      == Profile { name: "Ann", languages: "Deutsch, عربي" }
  })
}

test "someone who joins or is enabled gets a number if their name is taken" {
  play(() => {
    (admin, (_, ann_id)) = (signed_in("admin"), invited("ann"))
    admin.send(Server.people.set_disabled(ann_id, true))
    for address in ["second", "third", "third"] {
      admin.send(Server.people.invite("ann", "{address}@example.com", :player))
    }

    admin.send(Server.people.set_disabled(ann_id, false))
    expect admin.send(Server.people.list()).map(it => "{it.name}: {it.email}").sorted() == [
      "Admin: admin@example.com",
      "ann 2: third@example.com",
      "ann 3: ann@example.com",
      "ann: second@example.com",
    ]
  })
}

test "a name is taken if it differs only in what can't be seen" {
  play(() => {
    bo = joined("bo")
    signed_in("admin").send(Server.people.invite("Ali Hassan", "ali@example.com", :player))
    lookalike: Name = each("Ali  Hassan", "Ali\u{a0}Hassan", "Ali Hassan\u{200f}")
    expect set_profile(bo, Profile { name: lookalike }) fails e
      and e.message.starts_with("Someone already has that name.")
  })
}

table Unseen     | text: Str {
  space          | " "
  no_break_space | "\u{a0}"
  wide_space     | "\u{3000}"
  tab            | "\t"
  new_line       | "\n"
  direction_mark | "\u{200f}"
  isolate        | "\u{2068}"
  non_joiner     | "\u{200c}"
  soft_hyphen    | "\u{ad}"
  braille_blank  | "\u{2800}"
  hangul_filler  | "\u{3164}"
  variation      | "\u{fe0f}"
  tag            | "\u{e0041}"
  control        | "\u{1}"
  annotation     | "\u{fff9}"
}

// What's typed before, between and after the two words of a name.
data Padding { before: List<Unseen>, between: List<Unseen>, after: List<Unseen> }

fn Padding.around(self, first: Str, last: Str) -> Profile {
  gaps = [@before, @between, @after].map(gap => gap[..min(gap.size, 8)].map(it => it.text).join(""))
  Profile { name: Name.of("{gaps[0]}{first} {gaps[1]}{last}{gaps[2]}") else panic("it's short") }
}

test "a name gets a number just when it reads like another, however either is padded" (
  ours: Padding,
  theirs: Padding,
) {
  var db = state.with_games([])
  add(edit db, "first", ours.around("Ali", "Hassan"))
  add(edit db, "second", theirs.around("ALI", "Hassan"))
  add(edit db, "other", theirs.around("Ali", "Hasan"))
  expect person(db, "second").name.ends_with(" 2")
  expect person(db, "other").name == theirs.around("Ali", "Hasan").name
}

test "a name of unseen characters is refused, until it has a letter among them" (
  unseen: List<Unseen>,
) {
  blank = unseen[..min(unseen.size, 39)].map(it => it.text).join("")
  var db = state.with_games([])
  cy = Profile { name: "Cy" }
  add(edit db, "cy", cy)
  if Name.of(blank) is some(name) {
    expect save_profile(edit db, "cy", Edit.of(cy, Profile { name })) fails _
  }

  seen = Profile { name: Name("{blank}ع") }
  expect save_profile(edit db, "cy", Edit.of(cy, seen)) == seen
}

test "a name in Ukrainian is kept whole when it gets a number" {
  var db = state.with_games([])
  for id in ["first", "second"] { add(edit db, id, Profile { name: "Олександра Шевченко" }) }
  expect person(db, "second").name == "Олександра Шевченко 2"
}

// ## Names that are blank, or that pass for another

// The places where a name is entered.
type Door = own_profile | joining | invitation | new_guest | guests_profile

// Enters a name, and returns it as it's saved. The group has to have Cy, and one guest.
fn enter(group: Group, door: Door, name: Name) -> Text {
  cy = group.client("cy")
  everyone = cy.send(Server.players.everyone())
  match door {
    :own_profile => set_profile(cy, Profile { name })
    :joining => {
      since = checkpoint()
      anonymous().send(Server.account.join(name, "new@example.com", "a-password", none))
      code = mailed_code("new", since)
      anonymous().send(Server.account.join(name, "new@example.com", "a-password", code))
    }
    :invitation => _ = group.invite(name, "new@example.com")
    :new_guest => _ = group.add_guest(name)
    :guests_profile => group.rename_guest(everyone.filter(it => it.is_guest)[0].id, name)
  }

  cy.send(Server.players.everyone()).filter(it => not everyone.has(it))[0].name
}

fn group_with_guest() -> Group {
  group = janas_group(["ann", "bo", "cy"])
  _ = group.add_guest("Tam")
  group
}

const blank_refusal = "Enter a name of up to 40 characters."
const direction_refusal = "That name has a hidden character that forces the direction of its letters. Type it instead of pasting it."

test "a name is refused everywhere if there's nothing to see, or its direction is forced" {
  play(() => {
    (group, door) = (group_with_guest(), each(Door.all))
    (accounts, since) = (group.organizer.send(Server.people.list()), checkpoint())
    for blank in ["\u{200b}", "\u{3164}", "\u{2800}"] {
      expect enter(group, door, Name(blank)) fails e and e.message == blank_refusal
    }

    for forced in ["\u{202e}ob", "\u{202d}Ed"] {
      expect enter(group, door, Name(forced)) fails e and e.message == direction_refusal
    }

    wait(1m)
    expect since.outgoing_calls("MAIL").is_empty()
    expect group.organizer.send(Server.people.list()) == accounts
  })
}

test "a braille blank doesn't make Ann's name another one" {
  play(() => {
    (group, door) = (group_with_guest(), each(Door.all))
    if door is :joining | :invitation {
      expect enter(group, door, "ann\u{2800}") == "ann\u{2800} 2"
    } else {
      expect enter(group, door, "ann\u{2800}") fails e
        and e.message.starts_with("Someone already has that name.")
    }
  })
}

test "a Persian name with a non-joiner is saved as it was typed" {
  play(() => {
    expect enter(group_with_guest(), each(Door.all), "علی\u{200c}رضا") == "علی\u{200c}رضا"
  })
}

test "the page refuses a blank name as it does an empty one" with test_tabs {
  play(() => {
    tab = joined("cy").open_tab("/account")
    tab.type("Name", each(" ", "\u{3164}"))
    tab.click("Save")
    expect tab.is_visible(blank_refusal) and tab.attribute("Name", "aria-invalid") == "true"
  })
}

test "a name that an older release saved can be changed, and doesn't hold up the real Ann" {
  (ann, odd) =
    (Profile { name: "ann" }, Profile { name: each("ann\u{2800}", "\u{200b}", "\u{202e}nna") })
  var db = state.with_games([])
  db.players.put("ann", Player { profile: ann })
  db.players.put("cy", Player { profile: odd })
  speaking = Profile { ..ann, languages: "Dari" }
  expect save_profile(edit db, "ann", Edit.of(ann, speaking)) == speaking
  enable(edit db, "ann")
  expect person(db, "ann").name == "ann"

  expect save_profile(edit db, "cy", Edit.of(odd, Profile { name: "Ann" })) fails _
  expect save_profile(edit db, "cy", Edit.of(odd, Profile { name: "Cy" })).name == "Cy"
}
