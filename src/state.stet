// What the server saves, and the rules that it follows. Rows are held in memory, and each change is
// synced to a log on disk before the reply is sent.
import server/members
import server/private_rows { Private }
import server/rules as store_rules { no_caller }
import server/saved_state
import server/store
import ./game { Game }
import ./player { Handover, HandoverIndexes, Player, PlayerIndexes }
import ./roles { Role }
import ./rules

data FriendRequest { friend_id: Text }

pub type State {
  // A player's id is their account's. A guest's is no account's, so nobody can sign in as one.
  pub players: store.Table<Text, Player, store.InMemory, PlayerIndexes> = store.Table(),
  pub games: store.Table<Text, Game> = store.Table(),  // by id

  // By the id that the guest had.
  pub handovers: store.Table<Text, Handover, store.InMemory, HandoverIndexes> = store.Table(),

  // By player. If this were pub, any export could see who has made one, or compare it with a guess.
  requests: store.Table<Text, Private<FriendRequest>> = store.Table(),

  // Anyone who knew this could work out a deal, and so test a guess at who are friends. It's 0
  // until the server has started.
  shuffle_secret: Int = 0,
}

pub State is store.Tables

// This is the only way into a request. The claims in main.stet list what may call it.
pub fn State.friend_named_by(self, player_id: Str) -> Text? {
  claim if result is not none { @requests.row(player_id)?.owner == player_id }

  stored = try @requests.get(player_id)
  stored.read(private_rows.read_as(player_id))?.friend_id
}

pub fn State.all_requests(self) -> Map<Text, Text> {
  claim every id: Text { result.get(id) == @friend_named_by(id) }

  var requests = Map<Text, Text>()
  for id in @requests.all().keys() {
    if @friend_named_by(id) is some(friend) { requests[id] = friend }
  }

  requests
}

pub fn State.set_request(edit self, player_id: Str, friend: Text?) {
  claim every id: Text {
    @friend_named_by(id) == if id == player_id { friend } else { (old self).friend_named_by(id) }
  }

  if friend is some(friend_id) {
    @requests.put(player_id, Private(player_id, FriendRequest { friend_id }))
  } else {
    @requests.remove(player_id)
  }
}

// This forgets the guest's request and those that named them, and doesn't say if there were any.
pub fn State.forget_requests_about(edit self, guest_id: Str) {
  claim every id: Text {
    was = (old self).friend_named_by(id)
    @friend_named_by(id) == if id == guest_id or was == guest_id { none } else { was }
  }

  for id in @requests.all().keys() {
    if id == guest_id or @friend_named_by(id) == guest_id { @requests.remove(id) }
  }
}

// It's kept from then on, so that the same facts give the same sides after a restart.
pub fn draw_shuffle_secret() {
  if database.state().shuffle_secret != 0 { return }
  database.change(no_caller(), (db, _) => db.shuffle_secret = 1 + Random.below(Int.max_value()))
}

pub fn State.seed_for(self, saved: Game) -> Int { @shuffle_secret ^ saved.kickoff.ms() }

// A new server starts out like this, and `State.rules` proves that every change keeps it so.
spec fn State.is_valid(self) -> Bool {
  every id: Text {
    if @games.row(id) is some(saved) { rules.is_sound(saved) }
  }
}

pub proof fn new_state_is_valid() { claim State {}.is_valid() }

pub const database = saved_state.Database<State>.new()

// Users sign in with an email address that they've shown is theirs. Their session is in a cookie.
pub const store_options: saved_state.Options = saved_state.Options {
  members: members.Options {
    token_transport: :cookie,
    names: :confirmed_emails,
    // So that an admin who leaves can be removed by another.
    top_role: Role.admin.rank(),
  },
}

pub State is saved_state.Stored {
  keeps_members = true
  keeps_jobs = true
  staff_role = Role.organizer.rank()  // The lowest rank for an export that takes `Staff`.

  // This runs after every change, whichever mutation, job or sign-up made it. If a rule is broken,
  // nothing is saved. Each `proved require` has `stet prove` show that no mutation breaks that
  // rule. rules.stet has the same groups.
  fn rules(before: State, after: State, edit tx: saved_state.Tx) {
    // A new table won't compile until it's listed here, as a reminder to give it rules.
    State { players: _, games: _, handovers: _, requests: _, shuffle_secret: _ } = after

    // ## Players and their requests

    only_own_profile = tx.keeps_rule(
      "only an organizer can change another player",
      rules.only_own_profile(before, after, tx),
    )
    proved require only_own_profile

    only_own_name = tx.keeps_rule(
      "only you can change your name, or an organizer a guest's",
      rules.only_own_name(before, after, tx),
    )
    proved require only_own_name

    // This one is checked on every save, but isn't proved.
    tx.guard_rule(
      "a new name has something to see, and doesn't force its direction",
      rules.new_names_are_legible(before, after),
    )

    guests_stay_guests = tx.keeps_rule(
      "only an organizer adds a guest, and nobody becomes one or stops being one",
      rules.guests_stay_guests(before, after, tx),
    )
    proved require guests_stay_guests

    only_own_request = tx.keeps_rule(
      "only you can change your friend request, or an organizer a guest's",
      after.requests.all_changes(
        before.requests,
        (player_id, _, _) => rules.may_change_request(before, after, tx, player_id),
      ),
    )
    proved require only_own_request

    // ## The schedule and the ticks

    only_organizers_plan =
      tx.keeps_rule("only an organizer plans a game", rules.only_organizers_plan(before, after, tx))
    proved require only_organizers_plan

    only_own_tick = tx.keeps_rule(
      "only you or an organizer can change your tick",
      rules.only_own_tick(before, after, tx),
    )
    proved require only_own_tick

    disabled_players_are_not_coming = tx.keeps_rule(
      "nobody who is disabled is coming to a game that has yet to kick off",
      rules.disabled_players_are_not_coming(before, after, tx),
    )
    proved require disabled_players_are_not_coming

    games_start_unplayed = tx.keeps_rule(
      "a new game has no sides, history or score",
      rules.games_start_unplayed(before, after),
    )
    proved require games_start_unplayed

    // ## The sides

    sides_are_those_coming = tx.keeps_rule(
      "the sides are made of everyone who is coming",
      rules.sides_are_those_coming(before, after),
    )
    proved require sides_are_those_coming

    friends_are_together = tx.keeps_rule(
      "mutual friends are never dealt apart",
      rules.friends_are_together(before, after),
    )
    proved require friends_are_together

    played_sides_stand = tx.keeps_rule(
      "once a game is over, everyone keeps their side",
      rules.played_sides_stand(before, after, tx),
    )
    proved require played_sides_stand

    // Adding latecomers relies on the sides that were saved before.
    has_two_sides = rules.no_side_is_empty(before, after)
    tx.guard_rule("neither side is empty", has_two_sides)
    if not tx.skips_proof {
      proved require if before.is_valid() { has_two_sides and after.is_valid() }
    }

    // ## A game's history

    history_is_kept = tx.keeps_rule(
      "an entry in a game's history is never removed or altered",
      rules.history_is_kept(before, after),
    )
    proved require history_is_kept

    side_changes_are_listed = tx.keeps_rule(
      "only an organizer changes the sides, and that's listed once, as it was done",
      rules.side_changes_are_listed(before, after, tx),
    )
    proved require side_changes_are_listed

    only_no_shows_are_taken_off = tx.keeps_rule(
      "only the player who is listed is taken off, and never one who is ticked",
      rules.only_no_shows_are_taken_off(before, after),
    )
    proved require only_no_shows_are_taken_off

    // ## The results

    scored_games_are_fixed =
      tx.keeps_rule("a game that has a score is fixed", rules.scored_games_are_fixed(before, after))
    proved require scored_games_are_fixed

    only_players_report = tx.keeps_rule(
      "only someone who has played gives a score",
      rules.only_players_report(before, after, tx),
    )
    proved require only_players_report

    results_take_both_sides = tx.keeps_rule(
      "a result takes a player from each side",
      rules.results_take_both_sides(before, after, tx),
    )
    proved require results_take_both_sides

    results_name_their_players = tx.keeps_rule(
      "a result names the two who gave it",
      rules.results_name_their_players(before, after, tx),
    )
    proved require results_name_their_players

    only_own_score_is_withdrawn = tx.keeps_rule(
      "only you or an organizer can withdraw your score",
      rules.only_own_score_is_withdrawn(before, after, tx),
    )
    proved require only_own_score_is_withdrawn

    results_are_final_after_a_week = tx.keeps_rule(
      "a result is final after a week",
      rules.results_are_final_after_a_week(before, after, tx),
    )
    proved require results_are_final_after_a_week

    // ## Handovers

    handovers_are_listed = tx.keeps_rule(
      "only an organizer hands over a guest, to someone who isn't disabled, and that's listed for good",
      rules.handovers_are_listed(before, after, tx),
    )
    proved require handovers_are_listed

    receivers_take_guests_places = tx.keeps_rule(
      "a handover gives the receiver the guest's places, and changes no other",
      rules.receivers_take_guests_places(before, after),
    )
    proved require receivers_take_guests_places
  }
}
