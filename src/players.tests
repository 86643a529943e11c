import test_tabs
import server/scenarios
import ./account { joined, signed_in }
import ./main { play }
import ./people { invited }

with scenarios

test "a player changes their profile, but not to someone else's name" with test_tabs {
  play(() => {
    (ann, _) = (joined("ann"), joined("bo"))
    tab = ann.open_tab("/account")
    tab.type("Name", " BO")
    tab.type("Languages you speak", "Deutsch, عربي")
    tab.click("Save")
    expect tab.is_visible("Someone already has that name. Add an initial or a nickname.")

    tab.type("Name", "Ann")
    tab.click("Save")
    expect ann.send(Server.players.my_profile())
      == Profile { name: "Ann", languages: "Deutsch, عربي" }
  })
}

test "someone who joins or comes back gets a number if their name is taken" {
  play(() => {
    (admin, (_, ann_id)) = (signed_in("admin"), invited("ann"))
    admin.send(Server.people.set_disabled(ann_id, true))
    for address in ["second", "third", "third"] {
      admin.send(Server.people.invite("ann", "{address}@example.com", :player))
    }

    admin.send(Server.people.set_disabled(ann_id, false))
    expect admin.send(Server.people.list()).map(it => "{it.name}: {it.email}").sorted() == [
      "Admin: admin@example.com",
      "ann 2: third@example.com",
      "ann 3: ann@example.com",
      "ann: second@example.com",
    ]
  })
}

test "a name is taken if it differs only in what can't be seen" {
  play(() => {
    bo = joined("bo")
    signed_in("admin").send(Server.people.invite("Ali Hassan", "ali@example.com", :player))
    lookalike: Name = each("Ali  Hassan", "Ali\u{a0}Hassan", "Ali Hassan\u{200f}")
    renaming = Edit.of(Profile { name: "bo" }, Profile { name: lookalike })
    expect bo.send(Server.players.change_profile(renaming)) fails e
      and e.message.starts_with("Someone already has that name.")
  })
}
