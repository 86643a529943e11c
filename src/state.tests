// These tests break each rule in `State.rules` on purpose. The mutations never do, so nothing else
// would notice if a rule were weakened or removed.
import ../share/football { Score, Sides }
import ./game { Agreed, EntryKind, HistoryEntry, Report }
import ./naming { Name }
import ./scenes { thursday }

const kickoff = Moment.epoch() + 100h

pub fn with_games(games: [Game]) -> State {
  var sample = State {}
  for i, saved in games { sample.games.put("{i}", saved) }
  sample
}

// There's one game, whose id is "game". Ann, Bo and Cy are coming.
fn planned() -> State {
  var sample = State {}
  sample.games.put("game", Game {
    fixture: thursday(),
    kickoff,
    coming: Set.of(["ann", "bo", "cy"]),
  })

  sample
}

// Returns the rule that stops this user from making this edit, if any. Olga is the organizer.
fn broken(before: State, user_id: Str, now: Moment = kickoff, make_edit: fn(edit State)) -> Text? {
  role = if user_id == "olga" { Role.organizer } else { Role.player }
  var after = copy before, tx = saved_state.fake_tx(user_id, now, role.rank())
  make_edit(edit after)
  saved_state.run_rules(before, after, edit tx)
  tx.broken_rule.map(rule => "{rule.text()}")
}

// The same for an edit of the game.
fn broken_in_game(
  before: State,
  user_id: Str,
  now: Moment = kickoff,
  make_edit: fn(edit Game),
) -> Text? {
  broken(before, user_id, now, db => {
    _ = db.games.update("game", saved => make_edit(edit saved))
  })
}

// ## Players and their requests

test "only an organizer can change another player" {
  rule = "only an organizer can change another player"
  ann = Player { profile: player.Profile { name: "Ann" } }
  expect broken(State {}, each("ann", "olga"), db => db.players.put("ann", ann)) is none
  expect broken(State {}, "bo", db => db.players.put("ann", ann)) == rule
}

fn account(name: Name) -> Player { Player { profile: player.Profile { name } } }
fn guest(name: Name) -> Player { Player { ..account(name), is_guest: true } }

test "only you can change your name, or an organizer a guest's" {
  rule = "only you can change your name, or an organizer a guest's"
  var before = State {}
  before.players.put("omar", account("Omar"))
  before.players.put("sam", guest("Sam"))
  before.players.put("di", Player { ..account("Di"), is_disabled: true })
  expect broken(before, "omar", db => db.players.put("omar", account("Lina"))) is none
  expect broken(before, "olga", db => db.players.put("sam", guest("Lina"))) is none
  expect broken(before, "olga", db => db.players.put("di", account("Di 2"))) is none
  expect broken(before, "olga", db => db.players.put("omar", account("Lina"))) == rule
  expect rule == broken(before, "olga", db => db.players.put("di", Player {
    ..account("Lina"),
    is_disabled: true,
  }))
}

test "a new name has something to see, and doesn't force its direction" {
  rule = "a new name has something to see, and doesn't force its direction"
  odd = account(each("\u{200b}", "\u{202d}Ed", "\u{202e}ob"))
  var before = State {}
  before.players.put("cy", account("Cy"))
  expect broken(each(State {}, copy before), "cy", db => db.players.put("cy", odd)) == rule

  before.players.put("cy", odd)
  expect broken(before, "olga", db => db.players.put("cy", Player { ..odd, is_disabled: true }))
    is none
}

test "only an organizer adds a guest, and nobody becomes one or stops being one" {
  rule = "only an organizer adds a guest, and nobody becomes one or stops being one"
  expect broken(State {}, "olga", db => db.players.put("sam", guest("Sam"))) is none
  expect broken(State {}, "sam", db => db.players.put("sam", guest("Sam"))) == rule

  (was, now) = each((account("Sam"), guest("Sam")), (guest("Sam"), account("Sam")))
  var before = State {}
  before.players.put("sam", was)
  expect broken(before, "olga", db => db.players.put("sam", now)) == rule
}

test "only you can change your friend request, or an organizer a guest's" {
  rule = "only you can change your friend request, or an organizer a guest's"
  var before = State {}
  before.players.put("ann", account("Ann"))
  before.players.put("sam", guest("Sam"))
  before.set_request("ann", "cy")
  expect broken(before, "ann", db => db.set_request("ann", "bo")) is none
  expect broken(before, each("bo", "olga"), db => db.set_request("ann", "bo")) == rule
  expect broken(before, "olga", db => db.requests.remove("ann")) == rule
  expect broken(before, "olga", db => db.set_request("sam", "ann")) is none
  expect broken(before, "ann", db => db.set_request("sam", "ann")) == rule
}

// ## The schedule and the ticks

test "only an organizer plans a game" {
  rule = "only an organizer plans a game"
  new_game = Game { fixture: thursday(), kickoff }
  expect broken(State {}, "olga", db => db.games.put("game", new_game)) is none
  expect broken(State {}, "ann", db => db.games.put("game", new_game)) == rule
  expect broken(planned(), "ann", db => db.games.remove("game")) == rule
  expect broken_in_game(planned(), "ann", it => { it.is_called_off = true }) == rule
  expect broken_in_game(planned(), "ann", it => { it.kickoff = kickoff + 1h }) == rule
  expect broken_in_game(planned(), "ann", it => { it.fixture.place = "Home" }) == rule
}

test "only you or an organizer can change your tick" {
  rule = "only you or an organizer can change your tick"
  expect broken_in_game(planned(), each("ann", "olga"), it => it.set_coming("ann", false)) is none
  expect broken_in_game(planned(), "bo", it => it.set_coming("ann", false)) == rule
  expect broken_in_game(planned(), "bo", it => it.set_coming("di", true)) == rule
}

test "nobody who is disabled is coming to a game that has yet to kick off" {
  rule = "nobody who is disabled is coming to a game that has yet to kick off"
  (early, disabled) = (kickoff - 1ms, Player { ..account("Cy"), is_disabled: true })
  expect broken(planned(), "olga", early, db => db.players.put("cy", disabled)) == rule
  expect broken(planned(), "olga", kickoff, db => db.players.put("cy", disabled)) is none
  expect broken(planned(), "olga", early, db => db.players.put("di", disabled)) is none

  var before = planned()
  for id in ["cy", "di"] { before.players.put(id, disabled) }
  expect broken_in_game(before, each("di", "olga"), early, it => it.set_coming("di", true)) == rule
  expect broken_in_game(before, "olga", it => { it.kickoff = kickoff + 1h }) == rule
  expect broken(before, "olga", early, db => db.games.put("new", Game {
    fixture: thursday(),
    kickoff,
    coming: Set.of(["di"]),
  })) == rule

  // Cy's tick was saved by an older release, and doesn't stop anyone else's.
  expect broken_in_game(before, "ann", early, it => it.set_coming("ann", false)) is none
}

// ## The sides

fn split(orange: [Str], blue: [Str]) -> Sides {
  var sides: Sides = Map()
  for id in orange { sides[id] = :orange }
  for id in blue { sides[id] = :blue }
  sides
}

// Ann and Bo are orange, and Cy is blue.
fn published() -> State {
  var sample = planned()
  _ = sample.games.update("game", it => { it.sides = split(["ann", "bo"], ["cy"]) })
  sample
}

fn olgas_entry(kind: EntryKind = :afresh, at: Moment = kickoff) -> HistoryEntry {
  HistoryEntry { organizer_id: "olga", at, kind }
}

fn broken_by_publishing(before: State, orange: [Str], blue: [Str], now: Moment = kickoff) -> Text? {
  broken_in_game(before, "olga", now, it => {
    it.sides = split(orange, blue)
    it.history.push(olgas_entry(at: now))
  })
}

test "a new game has no sides, history or score" {
  with_sides = published().games.get("game") else panic("it has that game")
  with_entry = Game { fixture: thursday(), kickoff, history: [olgas_entry()] }
  added = each(with_sides, with_entry)
  expect broken(State {}, "olga", db => db.games.put("game", added))
    == "a new game has no sides, history or score"
}

test "only an organizer publishes sides" {
  rule = "only an organizer changes the sides, and that's listed once, as it was done"
  expect broken_by_publishing(planned(), ["ann", "bo"], ["cy"]) is none
  expect broken_in_game(published(), "bo", it => { it.sides["bo"] = :blue }) == rule
  expect rule == broken_in_game(published(), "bo", it => {
    it.sides["bo"] = :blue
    it.history.push(HistoryEntry { ..olgas_entry(), organizer_id: "bo" })
  })

  // That rule gives way to a handover, which a player can't make either.
  expect broken(published(), "bo", db => {
    _ = db.games.update("game", it => { it.sides["bo"] = :blue })
    db.handovers.put("bo", Handover { ..olgas_line(), organizer_id: "bo" })
  })
    == "only an organizer hands over a guest, to someone who isn't disabled, and that's listed for good"
}

test "the sides are made of everyone who is coming" {
  rule = "the sides are made of everyone who is coming"
  expect broken_by_publishing(planned(), ["ann"], ["cy"]) == rule
  expect broken_by_publishing(planned(), ["ann", "bo"], ["cy", "di"]) == rule
  expect rule == broken_in_game(published(), "olga", it => {
    it.set_coming("bo", false)
    _ = it.sides.swap_remove("bo")
  })
}

test "neither side is empty" {
  expect broken_by_publishing(planned(), ["ann", "bo", "cy"], []) == "neither side is empty"
}

test "mutual friends are never dealt apart" {
  var before = each(planned(), published())
  before.set_request("ann", "bo")
  expect broken_by_publishing(before, ["ann"], ["bo", "cy"]) is none
  before.set_request("bo", "ann")
  expect broken_by_publishing(before, ["ann"], ["bo", "cy"])
    == "mutual friends are never dealt apart"
}

test "someone who has unticked stays on when latecomers are added, but not in a full deal" {
  before = published_and(it => {
    it.set_coming("bo", false)
    it.set_coming("di", true)
  })

  expect broken_by_publishing(before, ["ann", "bo"], ["cy", "di"]) is none
  expect broken_by_publishing(before, ["cy"], ["ann", "di"]) is none
  expect broken_by_publishing(before, ["cy", "bo"], ["ann", "di"])
    == "the sides are made of everyone who is coming"
}

test "opponents who name each other stay apart when latecomers are added, but not in a full deal" {
  var before = published_and(it => it.set_coming("di", true))
  before.set_request("ann", "cy")
  before.set_request("cy", "ann")
  expect broken_by_publishing(before, ["ann", "bo"], ["cy", "di"]) is none
  expect broken_by_publishing(before, ["ann", "cy"], ["bo", "di"]) is none
  expect broken_by_publishing(before, ["ann", "di"], ["cy", "bo"])
    == "mutual friends are never dealt apart"
}

test "once a game is over, everyone keeps their side" {
  (rule, over) = ("once a game is over, everyone keeps their side", kickoff + 3h)
  before = published_and(it => it.set_coming("di", true))
  expect broken_by_publishing(before, ["ann", "di"], ["bo", "cy"], over - 1ms) is none
  expect broken_by_publishing(before, ["ann", "di"], ["bo", "cy"], over) == rule
  expect broken(before, "olga", over, db => db.games.remove("game")) == rule

  // Whoever played without a side can still be given one.
  expect broken_by_publishing(before, ["ann", "bo"], ["cy", "di"], over) is none
  expect broken_by_publishing(planned(), ["ann", "bo"], ["cy"], over) is none
}

// ## A game's history

test "only an organizer changes the sides, and that's listed once, as it was done" {
  rule = "only an organizer changes the sides, and that's listed once, as it was done"
  before = published_and(it => it.set_coming("di", true))
  (added_to, dealt_again) = (split(["ann", "bo"], ["cy", "di"]), split(["ann", "di"], ["bo", "cy"]))
  expect broken_by_listing(before, dealt_again, [olgas_entry()]) is none
  expect broken_by_listing(before, added_to, [olgas_entry(:latecomers)]) is none

  expect broken_by_listing(before, added_to, []) == rule
  expect broken_by_listing(before, added_to, [olgas_entry(), olgas_entry()]) == rule
  expect broken_by_listing(before, added_to, [olgas_entry(at: kickoff - 1ms)]) == rule
  expect broken_by_listing(before, added_to, [HistoryEntry { ..olgas_entry(), organizer_id: "bo" }])
    == rule
  expect broken_by_listing(before, dealt_again, [olgas_entry(:latecomers)]) == rule
  expect rule == broken_in_game(before, "bo", it => {
    it.history.push(HistoryEntry { ..olgas_entry(), organizer_id: "bo" })
  })
}

fn broken_by_listing(before: State, sides: Sides, entries: List<HistoryEntry>) -> Text? {
  broken_in_game(before, "olga", it => { (it.sides, it.history) = (sides, entries) })
}

test "an entry in a game's history is never removed or altered" {
  rule = "an entry in a game's history is never removed or altered"
  before = published_and(it => { it.history = [olgas_entry(), olgas_entry(:latecomers)] })
  expect broken_in_game(before, "olga", it => it.history.push(olgas_entry())) is none
  expect broken_in_game(before, "olga", it => it.history.truncate(1)) == rule
  expect broken_in_game(before, "olga", it => it.history.reverse()) == rule
  expect broken_in_game(before, "olga", it => { it.history[0].organizer_id = "bo" }) == rule
  expect broken(before, "olga", db => db.games.remove("game")) == rule
}

// Olga lists this name as taken off, and leaves these sides.
fn broken_by_taking_off(
  before: State,
  name: Str,
  orange: [Str],
  blue: [Str],
  now: Moment = kickoff,
) -> Text? {
  var named = copy before
  for id in ["ann", "bo", "cy"] { named.players.put(id, account("Name of {id}")) }
  broken_in_game(named, "olga", now, it => {
    it.sides = split(orange, blue)
    it.history.push(olgas_entry(:taken_off(name), now))
  })
}

fn unticked(before: State, ids: [Str]) -> State {
  var sample = copy before
  for id in ids {
    _ = sample.games.update("game", it => it.set_coming(id, false))
  }

  sample
}

test "only the player who is listed is taken off, and never one who is ticked" {
  rule = "only the player who is listed is taken off, and never one who is ticked"
  before = unticked(published(), ["bo"])
  expect broken_by_taking_off(before, "Name of bo", ["ann"], ["cy"]) is none
  expect broken_by_taking_off(published(), "Name of bo", ["ann"], ["cy"]) == rule
  expect broken_by_taking_off(before, "Name of ann", ["ann"], ["cy"]) == rule
  expect broken_by_taking_off(before, "Name of bo", ["ann", "bo"], ["cy"]) == rule
  expect broken_by_taking_off(before, "Name of bo", ["cy"], ["ann"]) == rule
  expect broken_by_taking_off(before, "Name of bo", ["ann", "di"], ["cy"]) == rule

  var two_away = published_and(it => { it.sides["di"] = :blue })
  two_away = unticked(two_away, ["bo"])
  expect broken_by_taking_off(two_away, "Name of bo", ["ann"], ["cy"]) == rule

  // Nobody is unticked and taken off in one change.
  var ticked = published()
  ticked.players.put("bo", account("bo"))
  expect rule == broken_in_game(ticked, "olga", it => {
    it.set_coming("bo", false)
    it.sides = split(["ann"], ["cy"])
    it.history.push(olgas_entry(:taken_off("bo")))
  })
}

test "taking someone off is bound by the other rules about the sides" {
  before = unticked(published(), ["bo", "cy"])
  expect broken_by_taking_off(before, "Name of cy", ["ann", "bo"], []) == "neither side is empty"
  expect broken_by_taking_off(before, "Name of bo", ["ann"], ["cy"], kickoff + 3h)
    == "once a game is over, everyone keeps their side"
  expect broken_by_taking_off(unticked(reported(), ["bo"]), "Name of bo", ["ann"], ["cy"])
    == "a game that has a score is fixed"
  expect broken_by_listing(before, split(["ann"], ["cy"]), [
    olgas_entry(:taken_off("bo"), Moment.epoch()),
  ]) == "only an organizer changes the sides, and that's listed once, as it was done"
}

// ## The results

const three_one = Score { orange: 3, blue: 1 }
const nil_nil = Score { orange: 0, blue: 0 }
const a_week_on = kickoff + 24h * 7

fn report_as_ann(edit saved: Game) { saved.report = Report { score: three_one, player_id: "ann" } }

fn agree(edit saved: Game, score: Score) {
  saved.report = none
  saved.agreed = Agreed { score, reporter_id: "ann", confirmer_id: "cy", final_at: a_week_on }
}

fn published_and(make_edit: fn(edit Game)) -> State {
  var sample = published()
  _ = sample.games.update("game", saved => make_edit(edit saved))
  sample
}

fn reported() -> State { published_and(report_as_ann) }
fn confirmed() -> State { published_and(it => agree(edit it, three_one)) }

test "a game that has a score is fixed" {
  (before, rule) = (each(reported(), confirmed()), "a game that has a score is fixed")
  expect broken_in_game(before, "ann", it => it.set_coming("ann", false)) is none
  expect broken_by_publishing(before, ["ann"], ["bo", "cy"]) == rule
  expect broken_in_game(before, "olga", it => { it.is_called_off = true }) == rule
  expect broken(before, "olga", db => db.games.remove("game")) == rule
}

test "only someone who has played gives a score" {
  rule = "only someone who has played gives a score"
  expect broken_in_game(published(), "ann", report_as_ann) is none
  expect broken_in_game(published(), each("cy", "olga"), report_as_ann) == rule
  expect broken_in_game(published(), "ann", kickoff - 1s, report_as_ann) == rule
  expect broken_in_game(planned(), "ann", report_as_ann) == rule
}

test "a result takes a player from each side" {
  rule = "a result takes a player from each side"
  expect broken_in_game(reported(), "cy", it => agree(edit it, three_one)) is none
  expect broken_in_game(reported(), each("ann", "bo", "olga"), it => agree(edit it, three_one))
    == rule
  expect broken_in_game(reported(), "cy", it => agree(edit it, Score { orange: 0, blue: 1 }))
    == rule
  expect broken_in_game(published(), "cy", it => agree(edit it, three_one)) == rule
  expect broken_in_game(confirmed(), "olga", it => { it.agreed = none }) == rule
}

test "a result names the two who gave it" {
  (reporter_id, confirmer_id) = each(("bo", "cy"), ("ann", "bo"), ("cy", "ann"))
  expect "a result names the two who gave it" == broken_in_game(reported(), "cy", it => {
    it.report = none
    it.agreed = Agreed { score: three_one, reporter_id, confirmer_id, final_at: a_week_on }
  })
}

// The result is 3:1, and Ann has suggested 0:0.
fn disputed() -> State {
  published_and(it => {
    agree(edit it, three_one)
    it.report = Report { score: nil_nil, player_id: "ann" }
  })
}

fn withdraw(edit saved: Game) { saved.report = none }

test "only you or an organizer can withdraw your score" {
  rule = "only you or an organizer can withdraw your score"
  expect broken_in_game(reported(), each("ann", "olga"), withdraw) is none
  expect broken_in_game(reported(), each("bo", "cy", "di"), withdraw) == rule

  // Anyone who played may turn down a correction.
  expect broken_in_game(disputed(), "cy", withdraw) is none
  expect broken_in_game(disputed(), "di", withdraw) == rule
}

test "a result is final after a week" {
  rule = "a result is final after a week"
  expect broken_in_game(disputed(), "cy", a_week_on - 1ms, it => agree(edit it, nil_nil)) is none
  expect broken_in_game(disputed(), "cy", a_week_on, it => agree(edit it, nil_nil)) == rule

  // The week runs from the first confirmation, and a correction doesn't move its end.
  shifted = each(kickoff + 1ms, kickoff + 24h)
  expect broken_in_game(reported(), "cy", shifted, it => agree(edit it, three_one)) == rule
  expect rule == broken_in_game(disputed(), "cy", shifted, it => {
    agree(edit it, nil_nil)
    if edit it.agreed is some(agreed) { agreed.final_at = shifted + 24h * 7 }
  })
}

// ## Handovers

// Bo is a guest, and has a final result beside Ann. Di has an account, and Cy has named Bo.
fn with_guest() -> State {
  var sample = confirmed()
  for id in ["ann", "cy", "di"] { sample.players.put(id, account("Someone {id}")) }
  sample.players.put("bo", guest("bo"))
  sample.set_request("cy", "bo")
  sample.set_request("ann", "cy")
  sample
}

fn olgas_line() -> Handover {
  Handover { guest_name: "bo", receiver_id: "di", organizer_id: "olga", at: a_week_on }
}

// Hands Bo's games to Di, and then makes another edit in the same change.
fn broken_by_handover(before: State, user_id: Str = "olga", also: fn(edit State)) -> Text? {
  broken(before, user_id, a_week_on, db => {
    _ = db.games.update("game", it => it.hand_over("bo", "di"))
    db.forget_requests_about("bo")
    db.players.remove("bo")
    db.handovers.put("bo", olgas_line())
    also(edit db)
  })
}

test "only an organizer hands over a guest, to someone who isn't disabled, and that's listed for good" {
  rule = "only an organizer hands over a guest, to someone who isn't disabled, and that's listed for good"
  expect broken_by_handover(with_guest(), _ => {}) is none
  expect broken_by_handover(with_guest(), "di", _ => {})
    == "only an organizer can change another player"
  expect broken(with_guest(), "olga", db => db.players.remove("bo")) == rule
  expect broken_by_handover(with_guest(), db => db.players.put("bo", guest("bo"))) == rule
  expect broken_by_handover(with_guest(), db => db.players.put("di", Player {
    ..account("Someone di"),
    is_disabled: true,
  })) == rule

  for line in [
    Handover { ..olgas_line(), guest_name: "Zed" },
    Handover { ..olgas_line(), organizer_id: "ann" },
    Handover { ..olgas_line(), at: kickoff },
  ] {
    expect broken_by_handover(with_guest(), db => db.handovers.put("bo", line)) == rule
  }

  var before = with_guest()
  before.players.put("bo", account("bo"))
  expect broken_by_handover(before, _ => {}) == rule

  var listed = State {}
  listed.handovers.put("bo", olgas_line())
  expect broken(listed, "olga", db => db.handovers.remove("bo")) == rule
  expect broken(listed, "olga", db => db.handovers.put("bo", Handover {
    ..olgas_line(),
    at: kickoff,
  })) == rule
}

type Slip =
  | swaps_sides
  | drops_receiver
  | keeps_guest
  | adds_player
  | unticks
  | ticks
  | adds_entry
  | calls_off

test "a handover gives the receiver the guest's places, and changes no other" {
  slip = each(Slip.all)
  expect "a handover gives the receiver the guest's places, and changes no other"
    == broken_by_handover(with_guest(), db => {
      _ = db.games.update("game", it => {
        match slip {
          :swaps_sides => it.sides["di"] = :blue
          :drops_receiver => _ = it.sides.swap_remove("di")
          :keeps_guest => it.sides["bo"] = :orange
          :adds_player => it.sides["ed"] = :blue
          :unticks => it.set_coming("di", false)
          :ticks => it.set_coming("ed", true)
          :adds_entry => it.history.push(olgas_entry())
          :calls_off => it.is_called_off = true
        }
      })
    })
}

test "a handover misses no game, and doesn't merge two who both have a side" {
  var before = with_guest()
  if each(true, false) {
    before.games.put("other", Game { fixture: thursday(), kickoff, coming: Set.of(["bo"]) })
  } else {
    _ = before.games.update("game", it => { it.sides["di"] = :orange })
  }

  expect broken_by_handover(before, _ => {})
    == "a handover gives the receiver the guest's places, and changes no other"
}

test "a handover only forgets the requests that named the guest" {
  (id, friend) = each(("ann", none), ("cy", some("di")))
  expect broken_by_handover(with_guest(), db => db.set_request(id, friend))
    == "only you can change your friend request, or an organizer a guest's"
}
