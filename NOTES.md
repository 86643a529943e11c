# Notes

## Open questions
The first three let one of the brief's rules be broken, so please decide them before a release.
- **May an organizer be able to work out friend requests?** They're never shown one, but the preview lets them find out, and no player would notice. If an organizer names someone and the preview changes, that person has named them. And any mutual pair can be found by previewing them with a third player, in games that are then deleted. The alternative is to have no preview, so that every deal is public. Players, too, may notice two friends who are together every week, or sides that are less even than they could be.
- **What if two players name each other when they already have published sides?** They stay apart for that game, even when latecomers are added, unless the organizer deals again. Moving one of them would change published sides, and show everyone their requests. The alternative is that nobody can name an opponent until that game is over.
- **What about someone who ticks after the sides are published?** The brief puts everyone coming on a side, but also says that later ticks don't change whom a result goes to. So they're shown as waiting, until the organizer adds the latecomers or deals again. If a score is confirmed first, they get no result. If they're added after the game, the app chooses their side, which may not be the one they played on. The alternative is to give them a side as they tick.
- **May an organizer undo a game that has no result yet?** They can withdraw its score, and then call it off, or move it and deal again, since the app can't tell that it was played. That includes a game that they lost. The alternative is to fix a game once it's over, so that one which was rained off would have to be called off in time.
- **What if the sides never agree on a score?** The game earns no points, so a losing side can keep it from counting. Any player in it can also replace the other side's score, and then withdraw their own. The alternative is to let the organizer decide.
- **What if someone was invited at the wrong address, and has played?** Inviting them at the right one makes a new player, and their points stay with the old one. The alternative is to let an organizer correct an invitation's address.
- **When does a season end?** On 30 June, as German football's does.
- **Who may join?** Anyone with an email address, and they then see the players' names and who is coming. Someone with no address can't be put on a side.

## Rules that always hold
Who may see and do what:
- A visitor sees only how to sign in or join.
- A player sees the games, who is coming, the published sides, the scores and the standings.
- Only an organizer schedules, changes, calls off or deletes a game, or publishes its sides.
- Only you or an organizer can tick or untick you.
- Only you can make or change your friend request. Nobody else is ever shown it, or told whether theirs is mutual.
- Only organizers see email addresses, and invite or disable players. Only admins give roles.

The sides:
- When sides are published, everyone coming is on exactly one, and neither is empty.
- Nobody is put on a side unless they're coming.
- Two players who named each other are never dealt to opposite sides.
- A request that isn't mutual makes no difference to anything. A mutual one only affects a deal that both players are in.
- Ticking or unticking never changes published sides.
- Once a game is over, which is three hours after kickoff, everyone who has a side keeps it, unless the game is moved to a new time.
- The sides can't change while the game has a score, confirmed or not.

The results:
- Nobody enters a score before kickoff, for a game that they're not in, or in someone else's name.
- A score counts only once a player from each side has given it, and so does a correction.
- Everyone on a published side earns its result, whatever their tick says now, and nobody else does.
- Only whoever gave a score, or an organizer, can withdraw it.
- A result is final a week after it's first confirmed.
- A game that has a result is never called off or deleted.

## Other rules
- Times are Leipzig's. A game can't be scheduled in the past, or over a year ahead. Once its sides are published, it can be called off but not deleted.
- You can change your tick until three hours after kickoff, or until the game has a result. An organizer can at any time.
- A friend request lasts from week to week until you change it, so it also holds when an organizer ticks you.
- A win earns 3 points, a draw 1 and a loss 0. The standings go by points and then goal difference, and players who are level on both share a place.
- The standings open on the latest season that has a game which has kicked off and wasn't called off.
- A deal first makes the sides as equal in number as it can, and then their total points per game, so a side that's a player short gets stronger players.
- A deal takes three players, and nobody can be moved by hand. Dealing again leaves out whoever has unticked, and adding latecomers doesn't.
- A deal counts every earlier result, from any season. Someone with none counts as the group's average.
- A newer score takes the place of one that isn't confirmed yet.
- Until it's final, a result can be corrected. It stands until both sides agree on the new score, and anyone on a side can turn the correction down.
- No two players have the same name, so that nobody names the wrong friend. Case, spacing and unseen characters make no difference, but a look-alike letter from another alphabet does. Whoever joins with a name that's taken gets a number after it, and can change it.
- Someone who is disabled is unticked from the games that haven't begun, and keeps their points.
