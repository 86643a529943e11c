# Notes

## Open questions
- Should the server untick a disabled player whom an older release has already carried into a moved game? It doesn't, since only you or an organizer may untick you. So look once through the games that were moved before this release: such a player is still coming, and would be dealt, until an organizer unticks them or moves the game again.

## Rules that always hold
Who may see and do what:
- A visitor sees only how to sign in or join.
- A player sees the games, who is coming, the published sides, the list of deals, the scores and the standings.
- Only an organizer schedules, changes, calls off or deletes a game, publishes its sides, or takes someone off one.
- Only you or an organizer can tick or untick you.
- Nobody who is disabled, or whose invitation was withdrawn, is coming to a game that has yet to kick off.
- Only you can make or change your friend request, though a handover forgets one that named the guest. Nobody else is ever shown it, or told whether theirs is mutual. Nothing on your page tells you about anyone else's request.
- Only an organizer adds, changes or hands over a guest. A guest never signs in, and nobody becomes a guest or stops being one.
- An organizer may enter, replace or clear a request for a guest, and for nobody else. Nobody is ever shown it, or whether there is one.
- Only you can change your name, or an organizer a guest's, apart from the number that someone may get when they're enabled.
- No invitation gives one person's sides, points or friends to another.
- Only organizers see email addresses, and invite or disable players. Only admins give roles.

The sides, which only change by a deal, by a handover or by taking someone off:
- When sides are published, everyone coming is on exactly one, and neither is empty. Nobody is ever on a game's sides twice.
- No deal puts anyone on a side unless they're coming.
- Two players who named each other are never dealt to opposite sides.
- There's no preview: a deal is published as it's made. Nothing that depends on another player's request reaches anyone, organizers included, except through published sides.
- A deal is refused if the people to be dealt have changed since the organizer looked. A request never decides whether a deal is refused, or how.
- Every deal leaves one entry that all players can see, even if it moves nobody. A refused deal leaves none. Nothing removes or alters an entry.
- A request that isn't mutual makes no difference to anything. A mutual one only affects a deal that both players are in.
- Ticking or unticking never changes published sides, and nor does naming a friend. So opponents who name each other keep their sides until the next full deal, even when latecomers are added, unless one of them is taken off.
- Nobody who is ticked is ever taken off their side, and nor is the last player on a side.
- Taking someone off moves nobody else, and changes no tick or request. It leaves exactly one entry among the game's deals, which stays for good. A refusal leaves none.
- Once a game is over, which is three hours after kickoff, everyone who has a side keeps it, unless the game is moved to a new time, or they're a guest whose games are handed over.
- The sides can't change while the game has a score, confirmed or not, except by a handover.

The results:
- Nobody enters a score before kickoff, for a game that they're not in, or in someone else's name, even a guest's.
- A score counts only once a player from each side has given it, and so does a correction.
- Everyone on a published side earns its result, whatever their tick says now, and nobody else does.
- Only whoever gave a score, or an organizer, can withdraw it.
- A result is final a week after it's first confirmed.
- A game that has a result is never called off or deleted.

Handing over a guest's games:
- Only a guest's games are handed over, even a disabled guest's, and only to another player who isn't disabled.
- The receiver takes the guest's place on every side, in every season, and is coming wherever either was. No result is made, lost or doubled, and nobody else's side or points change.
- It's refused if both have a side in the same game, even one that was called off. A request never decides whether it's refused, or how.
- It isn't a deal, and adds no entry. Friends whom it leaves on opposite sides stay there until the next full deal, unless one of them is taken off.
- The guest is gone afterwards, with their request and every request that named them. No other request changes.
- Every handover leaves one line that all players can see on the receiver's page. Nothing removes or alters a line, and it goes along if that receiver is handed over in turn.

## Other rules
- Anyone with an email address may join, and then sees the players' names and who is coming. Someone with no address plays as a guest.
- While an invitation is waiting, another to that address under a different name is refused, with no change and no mail. The refusal says whose address it is, and that someone without their own can play as a guest. Under the invited person's name, they're sent a new link, and their name stays exactly as it was. If they were given a number, the name without it also counts while it's still taken.
- An organizer adds a guest on a game's page, whenever they may tick someone, and that ticks the guest. A guest stays in the group, is marked on the People screen and among those coming, and is dealt, rated and ranked like anyone else.
- On the People screen, organizers change a guest's name and languages, enter their request, disable or enable them, and hand over their games.
- If a published side has only guests, the game's page says that it has nobody to confirm, and the score waits. A deal doesn't avoid that.
- Before a handover, the organizer sees both names, the games that the guest has a side in or is ticked for, and that it can't be undone. It's refused if those have changed since they looked. They're always told that friends must name each other again.
- When a shared game stops a handover, the refusal gives the earliest one's day.
- A handover frees the guest's name, and the receiver keeps their own name and languages. Its line has the name that the guest had then and the one that the organizer has now, and shows in every season. The names of those who are coming link to their pages, since a receiver may not be in the standings yet.
- On a screen that's 360 pixels wide, anything that people type wraps and stays whole, up to its limit and in every language, and pushes nothing else out of sight.
- Times are Leipzig's. A game can't be scheduled in the past, or over a year ahead. Once its sides are published, it can be called off but not deleted.
- An organizer may call off or move a game that has no score, even once it's over, since games get rained off. That includes one whose unconfirmed score they've withdrawn.
- You can change your tick until three hours after kickoff, or until the game has a result. An organizer can at any time.
- Whoever ticks after the sides are published waits for an organizer to add the latecomers or deal again. If a score is confirmed first, they get no result. If they're added after the game, the app chooses their side, which may not be the one they played on.
- A friend request lasts from week to week until you change it, so it also holds when an organizer ticks you.
- While the person you named is disabled, or their invitation is withdrawn, your page says that they've left the group, promises nothing, and offers to name someone. The request stays until you change it, and looks as before if they're enabled. Someone who is added again is a new player, and has to be named again.
- A win earns 3 points, a draw 1 and a loss 0. The standings go by points and then goal difference, and players who are level on both share a place.
- A season ends on 30 June. The standings open on the latest season that has a game which has kicked off and wasn't called off.
- A deal first makes the sides as equal in number as it can, and then their total points per game, so a side that's a player short gets stronger players.
- An organizer takes off a player who is marked "not coming", even a guest or someone who is disabled, after confirming their name and that nobody else will move. It's refused while the game is called off, as a deal is, and also once it's over, while it has a score, and for the last player on a side. If they're ticked again, they're a latecomer.
- The entry for taking someone off says who did it and when. It has the name that the player had then, even after a handover, and the one that the organizer has now.
- A game's page lists its deals, oldest first: who dealt, when, and whether it was a full deal or added latecomers. It shows no earlier sides. The dealer goes by the name that they have now, so a borrowed name hides nobody. Deals from before the list was kept have no entries.
- Organizers see each published side's strength, which is the total points per game of those on it who are coming.
- A deal takes three players, and nobody can be moved by hand. Dealing again leaves out whoever has unticked, and adding latecomers doesn't.
- A deal counts every earlier result, from any season. Someone with none counts as the group's average.
- A newer score takes the place of one that isn't confirmed yet. A score that the sides never agree on earns nothing, so a losing side can keep a game from counting.
- Until it's final, a result can be corrected. It stands until both sides agree on the new score, and anyone on a side can turn the correction down.
- No two players have the same name, so that nobody names the wrong friend. Case, spacing and unseen characters make no difference, but a look-alike letter from another alphabet does. Whoever joins with a name that's taken gets a number after it, and can change it. A guest is refused such a name, since it may be someone coming back. A disabled player's name is free, for a guest too.
- Wherever a name is entered, U+2800 counts as a space. A name with nothing to see is refused, as an empty one is, and so is one with U+202D or U+202E. Other unseen characters are allowed, since Persian needs them, and a name is saved as it was typed.
- A name that an older release saved stays until it's changed, even if it reads like someone else's. If it would now be refused as blank or forced, its profile can only be saved with a new one.
- Someone who is disabled, or whose invitation is withdrawn, is unticked from the games that haven't begun, and from any that's moved later on. They keep their points, and any side that they have, like anyone who unticks. Games that stay in the past keep their ticks.
- Only a guest's points can be handed over. Anyone else's stay with the player who was on the side, even one who was invited at a wrong address. Inviting them at the right one makes a new player.
