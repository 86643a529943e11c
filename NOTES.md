# Notes

## Open questions
None.

## Rules that always hold
Who may see and do what:
- A visitor sees only how to sign in or join.
- A player sees the games, who is coming, the published sides, the list of deals, the scores and the standings.
- Only an organizer schedules, changes, calls off or deletes a game, or publishes its sides.
- Only you or an organizer can tick or untick you.
- Only you can make or change your friend request. Nobody else is ever shown it, or told whether theirs is mutual.
- Only organizers see email addresses, and invite or disable players. Only admins give roles.

The sides:
- When sides are published, everyone coming is on exactly one, and neither is empty.
- Nobody is put on a side unless they're coming.
- Two players who named each other are never dealt to opposite sides.
- There's no preview: a deal is published as it's made. Nothing that depends on another player's request reaches anyone, organizers included, except through published sides.
- A deal is refused if the people to be dealt have changed since the organizer looked. A request never decides whether a deal is refused, or how.
- Every deal leaves one entry that all players can see, even if it moves nobody. A refused deal leaves none. Nothing removes or alters an entry.
- A request that isn't mutual makes no difference to anything. A mutual one only affects a deal that both players are in.
- Ticking or unticking never changes published sides, and nor does naming a friend. So opponents who name each other keep their sides until the next full deal, even when latecomers are added.
- Once a game is over, which is three hours after kickoff, everyone who has a side keeps it, unless the game is moved to a new time.
- The sides can't change while the game has a score, confirmed or not.

The results:
- Nobody enters a score before kickoff, for a game that they're not in, or in someone else's name.
- A score counts only once a player from each side has given it, and so does a correction.
- Everyone on a published side earns its result, whatever their tick says now, and nobody else does.
- Only whoever gave a score, or an organizer, can withdraw it.
- A result is final a week after it's first confirmed.
- A game that has a result is never called off or deleted.

## Other rules
- Anyone with an email address may join, and then sees the players' names and who is coming. Someone with no address can't be put on a side.
- Times are Leipzig's. A game can't be scheduled in the past, or over a year ahead. Once its sides are published, it can be called off but not deleted.
- An organizer may call off or move a game that has no score, even once it's over, since games get rained off. That includes one whose unconfirmed score they've withdrawn.
- You can change your tick until three hours after kickoff, or until the game has a result. An organizer can at any time.
- Whoever ticks after the sides are published waits for an organizer to add the latecomers or deal again. If a score is confirmed first, they get no result. If they're added after the game, the app chooses their side, which may not be the one they played on.
- A friend request lasts from week to week until you change it, so it also holds when an organizer ticks you.
- A win earns 3 points, a draw 1 and a loss 0. The standings go by points and then goal difference, and players who are level on both share a place.
- A season ends on 30 June. The standings open on the latest season that has a game which has kicked off and wasn't called off.
- A deal first makes the sides as equal in number as it can, and then their total points per game, so a side that's a player short gets stronger players.
- A game's page lists its deals, oldest first: who dealt, when, and whether it was a full deal or added latecomers. It shows no earlier sides. The dealer goes by the name that they have now, so a borrowed name hides nobody. Deals from before the list was kept have no entries.
- Organizers see each published side's strength, which is the total points per game of those on it who are coming.
- A deal takes three players, and nobody can be moved by hand. Dealing again leaves out whoever has unticked, and adding latecomers doesn't.
- A deal counts every earlier result, from any season. Someone with none counts as the group's average.
- A newer score takes the place of one that isn't confirmed yet. A score that the sides never agree on earns nothing, so a losing side can keep a game from counting.
- Until it's final, a result can be corrected. It stands until both sides agree on the new score, and anyone on a side can turn the correction down.
- No two players have the same name, so that nobody names the wrong friend. Case, spacing and unseen characters make no difference, but a look-alike letter from another alphabet does. Whoever joins with a name that's taken gets a number after it, and can change it.
- Someone who is disabled is unticked from the games that haven't begun, and keeps their points.
- Points stay with the player who was on the side, even one who was invited at a wrong address. Inviting them at the right one makes a new player.
