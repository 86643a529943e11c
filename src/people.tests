import tasks
import test_tabs { open_tab }
import server/scenarios { TestClient, anonymous, checkpoint, wait }
import ./account { mailed_code, signed_in }
import ./main { play }
import ./people
import ./reset
import ./roles { Role }
import ./scenes { Group, janas_group, janas_pairs, names, until_kickoff }
import ./attendance

// Returns someone whom the admin has invited, and their account's id.
pub fn invited(name: Str, role: Role = :player) -> (TestClient, Text) {
  (admin, since) = (signed_in("admin"), checkpoint())
  admin.send(Server.people.invite(name, "{name}@example.com", role))
  anonymous().send(Server.reset.set_password(mailed_code(name, since), "a-password"))
  (signed_in(name), id_of(admin, name))
}

fn id_of(staff: TestClient, name: Str) -> Text {
  everyone = staff.send(Server.people.list())
  copy (everyone.first_where(it => it.email == "{name}@example.com") else panic("not listed")).id
}

test "an admin invites someone as an organizer, demotes them, and disables them"
    with scenarios, test_tabs {
  play(() => {
    (office, since) = (signed_in("admin").open_tab("/account"), checkpoint())
    office.click("People")
    office.type("Their name", "ann")
    office.type("Their email", "ann@example.com")
    office.type("Their role", "Organizer")
    office.click("Invite")
    anonymous().send(Server.reset.set_password(mailed_code("ann", since), "a-password"))

    ann = signed_in("ann")
    expect ann.send(Server.people.list()).size == 2
    office.click("Manage ann")
    office.click("Change role to Player")
    expect ann.send(Server.people.list()) fails e and e.kind is :forbidden
    office.click("Manage ann")
    office.click("Disable")
    expect ann.send(Server.people.list()) fails e and e.kind is :signed_out
  })
}

test "an organizer can't give a role, or change their equals or an admin" with scenarios {
  play(() => {
    ((ann, _), _) = (invited("ann", :organizer), invited("bo", :organizer))
    inviting = Server.people.invite("cy", "cy@example.com", :organizer)
    expect ann.send(inviting) fails e and e.kind is :forbidden
    for person in ann.send(Server.people.list()) {
      expect ann.send(Server.people.set_disabled(person.id, true)) fails e and e.kind is :forbidden
    }
  })
}

test "an admin can disable another, even the first, but not themselves" with scenarios {
  play(() => {
    ((ann, ann_id), first) = (invited("ann", :admin), signed_in("admin"))
    ann.send(Server.people.set_disabled(id_of(ann, "admin"), true))
    expect first.send(Server.people.list()) fails e and e.kind is :signed_out
    expect ann.send(Server.people.set_disabled(ann_id, true)) fails e and e.kind is :forbidden
  })
}

// ## A second invitation to one address

// Omar has won beside Ann, and has yet to accept. Returns the code in his link too.
fn omar_has_won() -> (Group, Text) {
  (group, since) = (janas_group(), checkpoint())
  omar = group.invite("Omar", "family@example.com")
  code = mailed_code("family", since)
  group.organizer.send(Server.attendance.set_for(group.game_id, omar, true))
  group.publish(:afresh)
  wait(until_kickoff)
  if group.teams()[0].has("Omar") { group.finish(1, 0) } else { group.finish(0, 1) }
  (group, code)
}

const omars_row = "Omar: 1 games, 1-0-0, 3 points, 1 goals"

fn refusal_for(name: Str) -> Text {
  "That address belongs to {name}, who has been invited. Someone without their own address can play as a guest."
}

test "inviting Lina at Omar's address is refused, and he keeps his name, his points and his link"
    with scenarios, test_tabs {
  play(() => {
    (group, code) = omar_has_won()
    (accounts, teams) = (group.organizer.send(Server.people.list()), group.teams())
    (office, since) = (group.organizer.open_tab("/people"), checkpoint())
    office.type("Their name", "Lina")
    office.type("Their email", "Family@Example.com")
    office.click("Invite")
    expect office.is_visible(refusal_for("Omar"))
    wait(1m)
    expect since.outgoing_calls("MAIL").is_empty()
    expect group.organizer.send(Server.people.list()) == accounts and group.teams() == teams
    expect group.standings().has(omars_row)

    anonymous().send(Server.reset.set_password(code, "a-password"))
    expect signed_in("family").send(Server.players.me()).name == "Omar"
  })
}

test "inviting Omar again sends a new link, and leaves his name for him to correct" with scenarios {
  play(() => {
    ((group, _), since) = (omar_has_won(), checkpoint())
    before = group.standings()
    name: Name = each("omar", " OMAR\u{200f}")
    group.organizer.send(Server.people.invite(name, "Family@Example.com", :player))
    expect group.standings() == before and before.has(omars_row)

    anonymous().send(Server.reset.set_password(mailed_code("family", since), "a-password"))
    expect signed_in("family").send(Server.players.me()).name == "Omar"
  })
}

test "no way of writing an address, and no role, gets a second person past the refusal"
    with scenarios {
  play(() => {
    (admin, (jana, _)) = (signed_in("admin"), invited("jana", :organizer))
    admin.send(Server.people.invite("Omar", "family@example.com", each(Role.all)))
    accounts = admin.send(Server.people.list())
    for organizer in [admin, jana] {
      for email in ["family@example.com", "FAMILY@EXAMPLE.COM", " family@example.com "] {
        expect organizer.send(Server.people.invite("Lina", email, :player)) fails e
          and e.message == refusal_for("Omar")
      }
    }

    expect admin.send(Server.people.list()) == accounts
  })
}

test "someone who was given a number is invited again with it, or under the name that was typed"
    with scenarios {
  play(() => {
    group = janas_group(["ann"])
    id = group.invite("Ann", "second@example.com")
    expect group.invite(each("Ann", "ann 2"), "second@example.com") == id
    expect group.invite("Ann 3", "second@example.com") fails e and e.message == refusal_for("Ann 2")
    expect names(group.organizer.send(Server.players.everyone()))
      == ["Admin", "ann", "Ann 2", "jana"]
  })
}

test "a long name is cut short for its number, and is invited again as a whole" with scenarios {
  play(() => {
    group = janas_pairs()
    whole: Name = "Maria del Carmen Fernandez Villavicencio"
    _ = group.add_guest(whole)
    id = group.invite(whole, "maria@example.com")
    accounts = group.organizer.send(Server.people.list())
    expect accounts.first_where(it => it.id == id)?.name == "Maria del Carmen Fernandez Vil 2"

    expect group.invite(whole, "maria@example.com") == id
    expect group.organizer.send(Server.people.list()) == accounts
  })
}

test "if two people are invited at one address at once, one is refused" with scenarios {
  play(() => {
    group = janas_group([])
    organizers = [signed_in("admin"), copy group.organizer]
    invitees: List<Name> = ["Omar", "Lina"]
    simulate(only: [], () => {
      replies = tasks.map_index(2, i => {
        organizers[i].post_call(Server.people.invite(invitees[i], "family@example.com", :player))
      })

      first = if replies[0].status() < 400 { 0 } else { 1 }
      expect replies[1 - first].contains("That address belongs to")
      expect names(group.organizer.send(Server.players.everyone()))
        == ["Admin", "jana", invitees[first]]
    })
  })
}
