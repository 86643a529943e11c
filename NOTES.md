# Notes

## Rules that always hold
Who may see and do what:
- A visitor sees only how to sign in or join. A player sees the games, who is coming, the published sides and their history, the scores and the standings.
- Only organizers see email addresses, invite or disable players, and plan, change, call off or delete games. Only they deal, take someone off a side, and add, change or hand over a guest. Only admins give roles.
- Only you or an organizer can tick or untick you. Nobody who is disabled is coming to a game that has yet to kick off, apart from the old ticks in README.md's limits. Withdrawing an invitation disables its player.
- Only you can change your name, or an organizer a guest's, apart from the number that someone may get when they're enabled.
- No invitation gives one person's sides, points or friends to another.
- A guest never signs in, and nobody becomes a guest or stops being one.

Friend requests:
- Only you can make or change your request, or an organizer a guest's, though a handover forgets some.
- Nobody else is ever shown your request, or told whether there is one, and nobody at all is shown a guest's. Nobody is told whether theirs is mutual. Nothing that depends on another player's request reaches anyone, organizers included, except through published sides. So a deal has no preview, and a request never decides whether a deal or a handover is refused, or how.
- A request that isn't mutual makes no difference to anything. A mutual one only affects a deal that both players are in.

The sides:
- They change only by a deal, by taking someone off or by a handover, and never by a tick or a request. Nobody is on them twice, and neither is empty.
- After a deal, everyone coming is on exactly one side. It gives nobody else a side, and is refused if the people to be dealt have changed since the organizer looked.
- Mutual friends are never dealt to opposite sides. If they named each other as opponents, or a handover parted them, they stay apart until the next full deal, or until one is taken off.
- Taking someone off moves nobody else, and changes no tick or request. It never happens to someone who is ticked, or to the last player on a side.
- Each deal, even one that moves nobody, and each taking off leaves exactly one entry in the game's history. A refusal leaves none, and nothing removes or alters an entry.
- While a game has a score, confirmed or not, only a handover changes its sides. Once it's over, which is three hours after kickoff, everyone keeps their side, unless the game is moved or their games are handed over.

The results:
- Nobody enters a score before kickoff, for a game that they're not in, or in someone else's name, even a guest's. Only whoever gave it, or an organizer, can withdraw it.
- A score or a correction counts only once a player from each side has given it. A result is final a week after it's first confirmed, and its game is never called off or deleted.
- Everyone on a published side earns its result, whatever their tick says now, and nobody else does.

Handovers:
- Only a guest's games are handed over, even a disabled guest's. The receiver is another player who isn't disabled, and has no side in the same game as the guest, even one that was called off.
- The receiver takes the guest's place on every side, in every season, and is coming wherever either was. No result is made, lost or doubled, nobody else's side or points change, and no game gets an entry.
- The guest is gone afterwards, with their request and those that named them, and no other. One line on the receiver's page says so to every player. Nothing removes or alters it, and it goes along if that receiver is handed over in turn.

## Other rules
Names:
- No two players have the same name, so that nobody names the wrong friend. Case, spacing and unseen characters make no difference, and U+2800 counts as a space. A name is free again once its player is disabled or handed over.
- Whoever joins, is invited or is enabled under a name that's taken gets a number after its first 30 characters. A new guest is refused such a name, since it may be someone coming back, and so is a change of name.
- A name is saved as it was typed, since Persian needs unseen characters. It's refused if it has nothing to see, or has U+202D or U+202E.
- A name that an older release saved stays until it's changed, even if it reads like another. If it would now be refused as blank or forced, its profile can only be saved with a new one.

People:
- While an invitation is waiting, another to that address under the same name sends a new link, and leaves the name as it was. A numbered name also counts without its number, while that name is still taken. Any other name is refused with no mail, and the refusal says whose address it is and suggests playing as a guest.
- Someone who is disabled is unticked from the games that haven't begun, and from any that's moved later on. They keep their points and their sides. Someone who is invited or added again is a new player, who has none of those, and has to be named again.
- A request lasts from week to week until you change it. While the friend whom you named is disabled, your page says that they've left the group, promises nothing, and offers to name someone.
- An organizer may add a guest whenever they may tick someone, and that ticks the guest. A guest stays in the group, is marked as one on the People screen and among those coming, and is dealt, rated and ranked like anyone else.
- Before a handover, the organizer sees both names and the guest's games, and is told that it can't be undone and that friends must name each other again. It's refused if the names or the games have changed since, and a refusal for a shared game gives the earliest one's day. The receiver keeps their own name and languages.

Games:
- Times are Leipzig's. A game can't be planned in the past, or over a year ahead. Once its sides are published, it can be called off but not deleted.
- An organizer may call off or move a game that has no score, even once it's over, since games get rained off. A game that's called off can only be put back on or deleted.
- You can change your tick until three hours after kickoff, or until the game has a result. An organizer can after that too.
- A deal first makes the sides as equal in number as it can, and then in total points per game, so a side that's a player short gets stronger players. It counts every earlier result, from any season, and someone with none counts as the group's average. Organizers see each side's total for those on it who are coming.
- Nobody can be moved by hand. Dealing again leaves out whoever has unticked, and adding latecomers doesn't.
- Whoever ticks after the sides are published, even someone who was taken off, is a latecomer until an organizer adds them or deals again. If a score is confirmed first, they get no result.
- An organizer may take off someone who is marked "not coming", even a guest or a disabled player, after confirming their name and that nobody else will move.
- A game's history is listed oldest first, says who did what and when, and shows no earlier sides. Deals from before it was kept have no entries.
- In a game's history and in a handover's line, the organizer goes by the name that they have now, so a borrowed name hides nobody. The player or guest goes by the name that they had then. A handover's line shows in every season, and the names of those who are coming link to their pages.

Scores and standings:
- A newer score takes the place of one that isn't confirmed yet. If a side has only guests, the game's page says that it has nobody to confirm.
- Until it's final, a result can be corrected. It stands until both sides agree on the new score, and anyone on a side can turn the correction down.
- A win earns 3 points, a draw 1 and a loss 0. The standings go by points and then goal difference, and players who are level on both share a place.
- A season ends on 30 June. The standings open on the latest season that has a game which has kicked off and wasn't called off.

On a screen that's 360 pixels wide, anything that people type wraps and stays whole, up to its limit and in every language, and pushes nothing else out of sight.
