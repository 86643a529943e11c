import test_tabs { open_tab }
import server/scenarios { anonymous }
import ./account { join_by_form }
import ./main { play }
import ./scenes { gather }

with scenarios

test "a visitor has to join to see the games, and a sign-out clears every tab" with test_tabs {
  play(() => {
    expect anonymous().send(Server.games.overview()) fails e and e.kind is :signed_out
    tab = open_tab("/")
    join_by_form(tab, "ann")
    expect tab.is_visible("No game is planned yet.")
    open_tab("/").click("Sign out")
    expect tab.is_visible("Sign in") and not tab.is_visible("No game is planned yet.")
  })
}

test "a player switches to German, which covers the server's refusals too" with test_tabs {
  play(() => {
    tab = gather(["ann", "bo"]).client("ann").open_tab("/")
    tab.click("Language")
    tab.click("Deutsch")
    expect tab.is_visible("2 Leute kommen")
    tab.visit("/games/missing")
    expect tab.is_visible("Dieses Spiel steht nicht im Spielplan.")
  })
}
