import test_tabs
import server/scenarios
import ./account { joined, signed_in }
import ./main { play }
import ./people { invited }

with scenarios

test "a player changes their profile, but not to someone else's name" with test_tabs {
  play(() => {
    (ann, _) = (joined("ann"), joined("bo"))
    tab = ann.open_tab("/account")
    tab.type("Name", " BO")
    tab.type("Languages you speak", "Deutsch, عربي")
    tab.click("Save")
    expect tab.is_visible("Someone already has that name. Add an initial or a nickname.")

    tab.type("Name", "Ann")
    tab.click("Save")
    expect ann.send(Server.players.my_profile())
      == Profile { name: "Ann", languages: "Deutsch, عربي" }
  })
}

test "someone who joins or comes back gets a number if their name is taken" {
  play(() => {
    (admin, (_, ann_id)) = (signed_in("admin"), invited("ann"))
    admin.send(Server.people.set_disabled(ann_id, true))
    for address in ["second", "third", "third"] {
      admin.send(Server.people.invite("ann", "{address}@example.com", :player))
    }

    admin.send(Server.people.set_disabled(ann_id, false))
    expect admin.send(Server.people.list()).map(it => "{it.name}: {it.email}").sorted() == [
      "Admin: admin@example.com",
      "ann 2: third@example.com",
      "ann 3: ann@example.com",
      "ann: second@example.com",
    ]
  })
}

test "a name is taken if it differs only in what can't be seen" {
  play(() => {
    bo = joined("bo")
    signed_in("admin").send(Server.people.invite("Ali Hassan", "ali@example.com", :player))
    lookalike: Name = each("Ali  Hassan", "Ali\u{a0}Hassan", "Ali Hassan\u{200f}")
    renaming = Edit.of(Profile { name: "bo" }, Profile { name: lookalike })
    expect bo.send(Server.players.change_profile(renaming)) fails e
      and e.message.starts_with("Someone already has that name.")
  })
}

table Unseen     | text: Str {
  space          | " "
  no_break_space | "\u{a0}"
  wide_space     | "\u{3000}"
  tab            | "\t"
  new_line       | "\n"
  direction_mark | "\u{200f}"
  isolate        | "\u{2068}"
  non_joiner     | "\u{200c}"
  soft_hyphen    | "\u{ad}"
}

// What's typed before, between and after the two words of a name.
data Padding { before: List<Unseen>, between: List<Unseen>, after: List<Unseen> }

fn Padding.around(self, first: Str, last: Str) -> Profile {
  gaps = [@before, @between, @after].map(gap => gap[..min(gap.size, 8)].map(it => it.text).join(""))
  Profile { name: Name.of("{gaps[0]}{first} {gaps[1]}{last}{gaps[2]}") else panic("it's short") }
}

test "a name gets a number just when it reads like another, however either is padded" (
  ours: Padding,
  theirs: Padding,
) {
  var db = state.with_games([])
  add(edit db, "first", ours.around("Ali", "Hassan"))
  add(edit db, "second", theirs.around("ALI", "Hassan"))
  add(edit db, "other", theirs.around("Ali", "Hasan"))
  expect person(db, "second").name.ends_with(" 2")
  expect person(db, "other").name == theirs.around("Ali", "Hasan").name
}

test "a name in Ukrainian is kept whole when it gets a number" {
  var db = state.with_games([])
  for id in ["first", "second"] { add(edit db, id, Profile { name: "Олександра Шевченко" }) }
  expect person(db, "second").name == "Олександра Шевченко 2"
}
