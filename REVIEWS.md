# Reviews
Each review says what was true on its day. Bugs 1 to 5 and 7 have since been fixed, and 6, 8 and 9 are open.

## 2027-01-08, at 8573744
Five bugs were found, and none is fixed. No proved rule was seen to break.

### What was tried
- **The built server,** with 400 guests and 150 games: strangers, players calling what's for organizers, repeated and simultaneous calls, 40 tries at a handover, and a kill and restart. The standings matched a separate count throughout, and nothing panicked.
- **Scenes with the page:** invitations that are repeated or withdrawn, disabled players, games that are called off and moved, odd names, dates and addresses, scores in Arabic digits, late requests and half-typed scores. Pictures were taken on a phone's screen, and in Arabic and Ukrainian.
- **The gaps that README.md and NOTES.md name,** which are under "For the owner to decide".

### Bugs, worst first
Jana is an organizer.

**1. Friends whose pages each show the other's name are dealt apart.**
- Input: Jana invites "bo" at a mistyped address, and Ann names him. Jana withdraws that invitation and invites "bo" at the right address. He accepts and names Ann. Ann, Bo, Cy and Di tick four games, and Jana deals each.
- Right: Ann's page stops showing "bo" as her friend, or tells her to name him again. It promises "If you name each other, you'll be dealt to the same side every week", and NOTES.md keeps names apart "so that nobody names the wrong friend".
- Seen: Ann's page still showed "bo" with no warning, and Bo's showed "ann". They were on opposite sides in three of the four games. Nobody else can see a request, so nobody can tell them why. The same happened when Ann had named the guest Tam, who was disabled and later added again as "Tam".

**2. Inviting a second person at the same address gives them the first one's points.**
- Input: Jana invites Omar at family@example.com and ticks him. Before he accepts, Cy names him, and he wins a game. On the People screen, Jana then invites Lina at family@example.com.
- Right: Jana is refused, or is told that the address is Omar's before anything changes. NOTES.md says that only a guest's points can be handed over, and "anyone else's stay with the player who was on the side".
- Seen: only "The invitation is on its way." Omar was gone from the People screen and the standings. Lina had his side, his 3 points and Cy's request. (A test in src/handovers.tests uses a second invitation to change "Sam" to "Samir", so renaming one person that way seems to be meant.)

**3. A disabled player is dealt into a postponed game, and earns its result.**
- Input: Ann, Bo, Cy and Di tick for 4 March, and Jana calls the game off before kickoff. On 5 March she disables Di. She then puts the game back on, moves it to 11 March and deals it. Di's side wins.
- Right: Di isn't coming, and gets no side. NOTES.md says that someone who is disabled "is unticked from the games that haven't begun", and this one never began.
- Seen: Di was still listed as coming, with nothing to mark her as disabled. She was dealt, and got 3 points.

**4. Unseen characters still let a player take someone else's name, or have none.**
- Input: "ann" and "bo" are players. On the Account screen, one player saves U+202E followed by "ob", and another saves "ann" followed by U+2800. Jana deals, and saves just U+200B as her name.
- Right: all three are refused. NOTES.md says that no two players have the same name, and that "unseen characters make no difference". A blank name is otherwise refused.
- Seen: all were saved. In Chromium, "Name a friend" offered "ann", "ann", "bo" and "bo", with no way to tell them apart. Jana's entry read "Full deal by", and nothing more.

**5. One long name pushes everyone's points off a phone's screen.**
- Input: a player with a result is called "Venkatanarasimharajuvaripeta" or "mohammad.alkhatib1998@example.com". Anyone opens the standings on a screen that's 360 pixels wide.
- Right: the name wraps, as it does on the pitch. README.md says that on a phone "players can still be compared at a glance".
- Seen: the whole Points column was past the screen's edge. With the second name, the table showed only places and names. A long name with spaces in it was fine.

### For the owner to decide
Each of these was seen, and may be deliberate.
- **A no-show can give or confirm the score.** Di was marked "not coming", and gave 0 to 0 a minute after kickoff. That removed Jana's "Take off" button, with no word that she has to withdraw the score first. Di then confirmed a win, which made her 3 points permanent.
- **A no-show who is noticed three hours after kickoff earns the result.** This is the open question in NOTES.md.
- **An organizer can cancel a win.** Jana withdrew Ann's unconfirmed 5 to 0 and called the game off, and its page showed neither the score nor who did that. In another game she withdrew the score, unticked Bo and took him off, and he got nothing from the win.
- **A losing side can keep a game from counting,** by giving another score. Ten days later, nobody had a result.
- **A side may have nobody to confirm, with no warning.** A side of only guests gets the warning, but a side of a guest and a disabled player doesn't.
- **An organizer can take a guest's points.** Jana handed Tam's games to herself, confirmed the score for his side, and got 3 points.
- **A guest who joins and ticks can lose their earlier games for good.** Tam was dealt both as a guest and under his new account. Once that game was over, the handover was refused.
- **An organizer can work out a request.** Jana planned six games, ticked Ann, Bo and Cy for each, dealt it and called it off. Ann and Bo, who had named each other, were together in all six. The deals are listed only on those games' pages.
- **Someone who is added after the game gets whichever side the app chooses,** which may not be the one that they played on.
- **A player whose invitation is withdrawn loses their points,** even if they're invited again at the same address. Withdrawing takes one click, with no question. The old row stays in the standings, under the same name.
- **Anyone who joins sees every player's name at once,** with nobody's approval.
- **One name can be written in ways that count as different people,** such as "Мар'яна" and "Мар’яна", or "محمد" and "مُحمد". So a returning guest may be added twice.
- **A very large deal holds up everyone's saves.** With varied ratings, 100 players took 0.15 s and 200 took 3 s. With 350, it was refused after 10 s, and another player's save waited that long.

## 2027-01-08, second review, at 4e20d9e
Four more bugs were found, and none is fixed. They're all on the page, none loses saved data, and no proved rule was seen to break. They're numbered on from the review above, whose findings weren't tried again.

### What was tried
- **The built server's data:** an upgrade from b57d21b, which has no guests or list of deals, and going back to it. Also a journal that was cut short, a folder reached through a link, two servers on one folder, and a new ADMIN_EMAIL. The data was kept each time, or the server refused to start and said why.
- **Mail, through a real relay** that refused one address, stalled on another, and was down until after a restart. The good invitations arrived.
- **Accounts:** a stranger looking for members' addresses, a shared device, a reload while joining, an expired code, two admins removing each other at once, and a demotion with the People screen open. No address or request was given away.
- **The page:** two seasons with more players than fit on a page, two organizers in the same dialog, a score that arrives while another is typed, searches, markup in a name, odd addresses, and 900 random steps. Browsers were set to five languages and time zones, and pictures were taken on a phone's screen.

### Bugs, worst first
Jana is an organizer.

**6. The standings leave players out, with no sign of it, after a change of season.**
- Input: 30 players have a result in 2026/27, and 18 in 2027/28, whose one game Ann's side won. Ann opens the standings, clicks "2026/27", sets "Rows per page" to 10, clicks "Next page", and then clicks "2027/28".
- Right: all 18 are shown, or there's a way to reach the rest. SPEC.md says that "everyone on a side earns its result in the personal standings".
- Seen: the table had eight losers, and none of the winners, not even Ann. It had no count of rows, no "Rows per page" and no buttons for other pages. Without the click on "Next page", it had the first ten and no way to the other eight. Clicking "Standings" didn't bring those back, but a reload did.

**7. A map link in a game's place cuts off its note on a phone's first screen.**
- Input: Jana sets the next game's place to `Rabet https://www.openstreetmap.org/#map=18/51.34312/12.40421`, and its note to "The main gate is locked this week, so come in by the side gate. Please do not wear studs." She deals, and Ann opens Games on a screen that's 360 pixels wide.
- Right: the place, the whole note and Ann's side can be read. The place is within its limit of 100 characters.
- Seen: the note read "The main gate is locked this week, so come" and then "Please do not wear studs." The link and "Your side: Blue" were cut off too, and the page couldn't be scrolled sideways. The game's own page had the whole note, but the link ran past the screen's edge.

**8. Searching the People screen doesn't go by the role that's shown.**
- Input: Tam is a guest, and Jana searches for "Guest" and then "Player". In German, she searches for "Gast" and "Spielleitung".
- Right: each search finds the rows whose Role column has that word, as "Organizer" does in English.
- Seen: "Guest" found nobody, and "Player" found Tam along with the players. "Gast" and "Spielleitung" found nobody, though the English "Organizer" found Jana on the German page.

**9. One refusal is in English in every language.**
- Input: an admin has invited Olga as an organizer, and Jana invites the same address from the German page. Or a player opens /people in Arabic, or Jana is demoted while she has it open in Ukrainian.
- Right: the refusal is in the page's language. README.md says that the page is in four languages, and that mail is only in English.
- Seen: "You don't have permission to do that." In the last two cases, that was the screen's heading.

### For the owner to decide
Each of these was seen, and may be deliberate.
- **A first deal can turn into a new deal, with no warning.** Jana opened "Deal the sides" with six coming. Meanwhile Flo unticked, another organizer dealt, Flo ticked again, and was added as a latecomer. Jana's dialog didn't say that the sides were out. She confirmed, and four of the six changed color.
- **A game that has been played can still be dealt again,** until three hours after kickoff. At 100 minutes, with no score yet, Flo unticked and Jana dealt again. Flo lost her side, and Ed moved to his opponents'. The page keeps no earlier sides to go back to.
- **Moving a game keeps its ticks and sides, and nobody is told.** Jana moved a Thursday's game to Saturday of the next week. Ann's page said that she was coming on the Saturday, with nothing to show that the day had changed.
- **A whole name and Enter can choose someone else.** Cy typed "Ali" in "Name a friend" and pressed Enter. That named Abdi, who was listed first since he speaks Somali. The field for ticking someone else is the same one.
- **The same game can be planned twice,** if its place is "Rabet" once, and then "rabet" or "Rabet" with a space after it. The same four players were dealt into both, and got a result from each.
- **Disabling takes one click, with no question, and enabling doesn't undo it.** Ann was disabled and enabled two seconds later, and her tick was gone.
- **Sending an invitation again can change its role.** An admin invited Olga as an organizer, and then again with the form's role left as it was. She became a player.
- **A correction can lapse unseen.** Cy suggested one an hour before the result was final. Two hours later, his page had no trace of it.
- **An invitation doesn't say what it's for, or who sent it.** Its subject is "You're invited". It has a link, how long that lasts, and "If you didn't expect this email, ignore it."
