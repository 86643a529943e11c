# Notes

## Open questions
- **What about someone who ticks after the sides are published?** The brief puts everyone coming on a side, but also says that later ticks don't change whom a result goes to. So they're shown as waiting, until the organizer adds the latecomers or deals again.
- **May the organizer see friend requests?** No, since organizers play too. Nor is anyone told whether their request is mutual. The sides are public, though, so people may guess at two friends who are together every week, and an organizer who tries out deals could guess sooner.
- **What if two players name each other when they already have published sides?** That counts from the next full deal. Moving one of them would change published sides, and show everyone their requests.
- **What if the sides never agree on a score?** The game earns no points. The organizer can't decide it for them.
- **When does a season end?** On 30 June, as German football's does.
- **Who may join?** Anyone with an email address, and they then see the players' names and who is coming. Someone with no address can't be put on a side.

## Rules that always hold
Who may see and do what:
- A visitor sees only how to sign in or join.
- A player sees the games, who is coming, the published sides, the scores and the standings.
- Only an organizer schedules, changes, calls off or deletes a game, or publishes its sides.
- Only you or an organizer can tick or untick you.
- Only you can make or change your friend request, and nobody else is ever shown it.
- Only organizers see email addresses, and invite or disable players. Only admins give roles.

The sides:
- When sides are published, everyone coming is on exactly one, and neither is empty.
- Nobody is put on a side unless they're coming.
- Two players who named each other are never dealt to opposite sides.
- A request that isn't mutual makes no difference to anything. A mutual one only affects a deal that both players are in.
- Ticking or unticking never changes published sides.
- Once a game is over, which is three hours after kickoff, everyone who has a side keeps it, unless the game is moved to a new time.
- The sides can't change while the game has a score, confirmed or not.

The results:
- Nobody enters a score before kickoff, for a game that they're not in, or in someone else's name.
- A score counts only once a player from each side has given it, and so does a correction.
- Everyone on a published side earns its result, whatever their tick says now, and nobody else does.
- Only whoever gave a score, or an organizer, can withdraw it.
- A result is final a week after it's first confirmed.
- A game that has a result is never called off or deleted.

## Other rules
- Times are Leipzig's. A game can't be scheduled in the past, or over a year ahead. Once its sides are published, it can be called off but not deleted.
- You can change your tick until three hours after kickoff, or until the game has a result. An organizer can at any time.
- A friend request lasts from week to week until you change it, so it also holds when an organizer ticks you.
- A win earns 3 points, a draw 1 and a loss 0. The standings go by points and then goal difference, and players who are level on both share a place.
- The standings open on the latest season that has a game which has kicked off and wasn't called off.
- A deal first makes the sides as equal in number as it can, and then their total points per game, so a side that's a player short gets stronger players.
- A deal takes three players, and nobody can be moved by hand. Dealing again leaves out whoever has unticked, and adding latecomers doesn't.
- A deal counts every earlier result, from any season. Someone with none counts as the group's average.
- A newer score takes the place of one that isn't confirmed yet.
- Until it's final, a result can be corrected. It stands until both sides agree on the new score, and anyone on a side can turn the correction down.
- No two players have the same name, so that nobody names the wrong friend. Case, spacing and unseen characters make no difference, but a look-alike letter from another alphabet does. Whoever joins with a name that's taken gets a number after it, and can change it.
- Someone who is disabled is unticked from the games that haven't begun, and keeps their points.
