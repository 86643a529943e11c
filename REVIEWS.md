# Reviews

## 2027-01-08, at 8573744
Five bugs were found, and none is fixed. No proved rule was seen to break.

### What was tried
- **The built server,** with 400 guests and 150 games: strangers, players calling what's for organizers, repeated and simultaneous calls, 40 tries at a handover, and a kill and restart. The standings matched a separate count throughout, and nothing panicked.
- **Scenes with the page:** invitations that are repeated or withdrawn, disabled players, games that are called off and moved, odd names, dates and addresses, scores in Arabic digits, late requests and half-typed scores. Pictures were taken on a phone's screen, and in Arabic and Ukrainian.
- **The gaps that README.md and NOTES.md name,** which are under "For the owner to decide".

### Bugs, worst first
Jana is an organizer.

**1. Friends whose pages each show the other's name are dealt apart.**
- Input: Jana invites "bo" at a mistyped address, and Ann names him. Jana withdraws that invitation and invites "bo" at the right address. He accepts and names Ann. Ann, Bo, Cy and Di tick four games, and Jana deals each.
- Right: Ann's page stops showing "bo" as her friend, or tells her to name him again. It promises "If you name each other, you'll be dealt to the same side every week", and NOTES.md keeps names apart "so that nobody names the wrong friend".
- Seen: Ann's page still showed "bo" with no warning, and Bo's showed "ann". They were on opposite sides in three of the four games. Nobody else can see a request, so nobody can tell them why. The same happened when Ann had named the guest Tam, who was disabled and later added again as "Tam".

**2. Inviting a second person at the same address gives them the first one's points.**
- Input: Jana invites Omar at family@example.com and ticks him. Before he accepts, Cy names him, and he wins a game. On the People screen, Jana then invites Lina at family@example.com.
- Right: Jana is refused, or is told that the address is Omar's before anything changes. NOTES.md says that only a guest's points can be handed over, and "anyone else's stay with the player who was on the side".
- Seen: only "The invitation is on its way." Omar was gone from the People screen and the standings. Lina had his side, his 3 points and Cy's request. (A test in src/handovers.tests uses a second invitation to change "Sam" to "Samir", so renaming one person that way seems to be meant.)

**3. A disabled player is dealt into a postponed game, and earns its result.**
- Input: Ann, Bo, Cy and Di tick for 4 March, and Jana calls the game off before kickoff. On 5 March she disables Di. She then puts the game back on, moves it to 11 March and deals it. Di's side wins.
- Right: Di isn't coming, and gets no side. NOTES.md says that someone who is disabled "is unticked from the games that haven't begun", and this one never began.
- Seen: Di was still listed as coming, with nothing to mark her as disabled. She was dealt, and got 3 points.

**4. Unseen characters still let a player take someone else's name, or have none.**
- Input: "ann" and "bo" are players. On the Account screen, one player saves U+202E followed by "ob", and another saves "ann" followed by U+2800. Jana deals, and saves just U+200B as her name.
- Right: all three are refused. NOTES.md says that no two players have the same name, and that "unseen characters make no difference". A blank name is otherwise refused.
- Seen: all were saved. In Chromium, "Name a friend" offered "ann", "ann", "bo" and "bo", with no way to tell them apart. Jana's entry read "Full deal by", and nothing more.

**5. One long name pushes everyone's points off a phone's screen.**
- Input: a player with a result is called "Venkatanarasimharajuvaripeta" or "mohammad.alkhatib1998@example.com". Anyone opens the standings on a screen that's 360 pixels wide.
- Right: the name wraps, as it does on the pitch. README.md says that on a phone "players can still be compared at a glance".
- Seen: the whole Points column was past the screen's edge. With the second name, the table showed only places and names. A long name with spaces in it was fine.

### For the owner to decide
Each of these was seen, and may be deliberate.
- **A no-show can give or confirm the score.** Di was marked "not coming", and gave 0 to 0 a minute after kickoff. That removed Jana's "Take off" button, with no word that she has to withdraw the score first. Di then confirmed a win, which made her 3 points permanent.
- **A no-show who is noticed three hours after kickoff earns the result.** This is the open question in NOTES.md.
- **An organizer can cancel a win.** Jana withdrew Ann's unconfirmed 5 to 0 and called the game off, and its page showed neither the score nor who did that. In another game she withdrew the score, unticked Bo and took him off, and he got nothing from the win.
- **A losing side can keep a game from counting,** by giving another score. Ten days later, nobody had a result.
- **A side may have nobody to confirm, with no warning.** A side of only guests gets the warning, but a side of a guest and a disabled player doesn't.
- **An organizer can take a guest's points.** Jana handed Tam's games to herself, confirmed the score for his side, and got 3 points.
- **A guest who joins and ticks can lose their earlier games for good.** Tam was dealt both as a guest and under his new account. Once that game was over, the handover was refused.
- **An organizer can work out a request.** Jana planned six games, ticked Ann, Bo and Cy for each, dealt it and called it off. Ann and Bo, who had named each other, were together in all six. The deals are listed only on those games' pages.
- **Someone who is added after the game gets whichever side the app chooses,** which may not be the one that they played on.
- **A player whose invitation is withdrawn loses their points,** even if they're invited again at the same address. Withdrawing takes one click, with no question. The old row stays in the standings, under the same name.
- **Anyone who joins sees every player's name at once,** with nobody's approval.
- **One name can be written in ways that count as different people,** such as "Мар'яна" and "Мар’яна", or "محمد" and "مُحمد". So a returning guest may be added twice.
- **A very large deal holds up everyone's saves.** With varied ratings, 100 players took 0.15 s and 200 took 3 s. With 350, it was refused after 10 s, and another player's save waited that long.
