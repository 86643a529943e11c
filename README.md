# Drop-in Football

A football season for a welcome group in Leipzig, whose players change every week. Players tick that they're coming, and may privately name one friend to have beside them. When an organizer says so, the app deals two sides by past points per game and publishes them, and a player from each confirms the score. Everyone on a side earns its result in the personal standings. An organizer can take a no-show off their side, which moves nobody else.

A walk-in with no email address plays as a guest, whom an organizer adds on the game's page and looks after on the People screen. When a guest joins, or was written down twice, an organizer hands their games to the right player.

The page is in English, German, Ukrainian and Arabic. No native speaker has checked the translations, and mail is only in English. NOTES.md has the rules.

**The sides can still give a request away.** Players may guess from them that two people have named each other. An organizer who deals again and again can still work out a request, but not unseen: there's no preview, and every deal is listed for good on its game's page. Nobody is alerted, and the deals may be in a game that was planned just for that.

**A no-show has to be taken off in time,** which is before the game has a score, and within three hours of kickoff. The last player on a side can't be. The app takes the organizer's word for who didn't come: they can untick someone who played and take them off, and only the line among the game's deals shows it.

**A losing side can keep a game from counting,** since a score that the sides never agree on earns nothing. Someone who is added after the game gets the side that the app chooses, which may not be the one they played on. A deal takes three players.

**Names can still be confused.** A name with nothing to see is refused, and so is one that forces the direction of its letters. Case, spacing and unseen characters don't make a name different, but other look-alikes may get through, such as a letter from another alphabet. A second invitation to one address under the same name is taken to be for the same person.

**Guests depend on the organizers.**
- A player is warned when the friend they named has left the group, but nobody is warned when a guest's friend has, since a guest's request is never shown. If that friend is added again, an organizer has to enter the request again.
- Nobody can check a guest's request, either. An organizer who enters one and then deals can find out whether that player has named the guest, though the deal is listed.
- The app takes the organizer's word for who a guest is. They can hand a guest's games to anyone, even themselves, who can then give a score for that side. The receiver isn't asked, it can't be undone, and only a line on the receiver's page shows it.
- If both have a side in a game that can't be dealt again, such as one with a result, the guest's games can never be handed to that player.
- A side of only guests can't confirm a score. Nobody earns that result until one of those guests' games are handed to someone who signs in.

## Starting it
It needs Node 22.15 or later.

    ADMIN_EMAIL=you@example.com ADMIN_PASSWORD=… stet run --watch

Open http://127.0.0.1:8081, sign in, and plan some games. The server also starts with no settings, but then it has no admin. Anyone can join as a player, and then sees the players' names and who is coming. They join with a code that's mailed to them, and which `stet run` prints. An admin can do all that an organizer can, and makes others organizers on the People screen. Admins can demote or disable each other.

    stet prove          # proves the claims
    stet test           # runs the tests, a few of them in Chromium
    stet accept         # records the saved types, after they change

## What's proved
No call to the server can break these rules (src/rules.stet), which are also checked on every save:
- Only an organizer changes the schedule, publishes sides or takes someone off one. Only you or an organizer can change your tick or your profile, and only you can change your friend request. An organizer can change a guest's, and a request can be forgotten when the guest whom it named is handed over.
- Nobody else can change your name, except that it may change as you're enabled. An organizer can change a guest's.
- Nobody who is disabled gets a tick for a game that has yet to kick off, or keeps one when they're disabled or the game is moved. That includes someone whose invitation was withdrawn.
- Only an organizer adds, changes or hands over a guest. Nobody becomes a guest or stops being one.
- The sides only change by a deal, by a handover or by taking someone off, and never by a tick. Nobody is on them twice.
- Whenever a deal changes the sides, everyone coming is on exactly one, and neither is empty. Nobody else is on one, and no two players who have named each other are apart. The one exception is when latecomers are added: everyone who had a side then keeps it, even if they've since unticked or made a friend of an opponent.
- Whenever a deal changes the sides, the game's list of deals gets exactly one entry, with the organizer who did it and the time. An entry only says that latecomers were added if nobody else moved. No entry is ever removed or altered, and a game that has one is never deleted.
- Taking someone off removes just that player, who isn't ticked, and leaves neither side empty. The game gets exactly one entry, with the player's name, the organizer and the time, and nothing else in it changes.
- From three hours after kickoff, everyone who has a side keeps it, apart from a guest who is handed over. If the game has no score, an organizer can still call it off, or move it to a new time and deal it again.
- Only a player on a side gives a score, in their own name, and after kickoff. Only they or an organizer can withdraw it, though anyone on a side can replace it, or turn down a correction.
- A result is made or changed only when a player from the other side confirms that score, and it's saved under those two players. It's never removed, and it's final a week after it was first confirmed.
- While a game has a score, its time can't change, and nor can its sides except by a handover. It can't be called off or deleted. But until there's a result, an organizer can withdraw the score and then make those changes.
- Only a guest's games are handed over, to a player who isn't disabled and has no side in the same game. In every game the receiver takes the guest's side and tick, and nothing else changes, so there's no new entry.
- A handover removes the guest, and nothing else removes a player. It saves one line with the guest's name, the receiver, the organizer and the time, which is never removed or altered.

These calls do their jobs:
- **A full deal** gives a side to just those who are coming, and keeps all mutual friends together. **Adding latecomers** gives a side to everyone who is waiting, and moves nobody else. Each adds one entry that says which it was, even if the sides stay as they were (src/sides.stet).
- **A deal is accepted** just when the game is on and has no score, an organizer confirms exactly who is to be dealt, and there's something to deal. For latecomers, someone has to be waiting. For a full deal, three have to be coming, and if there are sides already, it has to be less than three hours after kickoff.
- **Taking someone off** removes the player who was asked for, lists that, and changes no other game and no request. It's accepted just when an organizer asks, the player is unticked and has a teammate, and the game is on, has no score and isn't over (src/sides.stet).
- **The list of deals** that any player is sent has all of the game's entries, in the order that they were made (src/games.stet).
- **Your own tick, request or score** is accepted whenever the rules allow it, and saved as you gave it. For a score, your screen also has to be up to date.
- **Your own request** is sent to you with the right player, and says whether they've left the group (src/friends.stet).
- **An invitation** changes no player who is already saved, no game and no request (src/people.stet). That a second person at one address is refused, and sent no mail, is only tested.
- **Moving a game** unticks just those who are disabled, and leaves its sides and its deals as they were. A change that keeps its kickoff unticks nobody (src/schedule.stet).
- **Adding a guest** saves a new player as they were entered, and ticks them. **A guest's request** is accepted just when it's for a guest, and is cleared or names someone else in the group. It's saved as it was given (src/guests.stet, src/friends.stet).
- **A handover** makes, loses and doubles no result. From each game, the receiver gets just the result, points and goal difference that the two had, and everyone else keeps theirs. It forgets the guest's request and those that named them, and no other. It's accepted whenever the rules allow it and the organizer's screen is up to date (src/handovers.stet).
- **The standings** that the page is sent have one row for each player with a result, and no others. They count all the games from 1 July to 30 June that have kicked off, by the published sides and whatever the ticks say. Each row has the right name, games, wins, draws, losses, points, goal difference and place, and they're in order of place. A season is offered once it has a game that has kicked off and wasn't called off (src/standings.stet).
- **A reminder** to give a score only goes to someone who may give one. While a game has no score, latecomers are only listed if an organizer could add them (src/games.stet). That either does appear is only tested, and so is what latecomers are told once there's a score.
- **The balancing** shares out single players and pairs of friends as evenly as can be, first by number and then by strength (src/balance.stet). That a deal gives it the right numbers and strengths, and so is the most even one, is only tested.

Friend requests are kept secret, apart from what the sides give away. This much of that is proved (src/main.stet, src/privacy.stet):
- They're read only by the query that shows you your own, by publishing a deal, by a handover to forget them, and by the rules. What you're shown of yours doesn't depend on anyone else's.
- When publishing or a handover is refused, no request has been read, so none decides whether it's refused, or how (src/sides.stet, src/handovers.stet).
- A one-sided request makes no difference to any deal. Nor does any request affect a deal that its player isn't in.

### Where the proofs stop
- They cover the server's calls that don't panic, and not the page. They trust Stet's store, and that signing in found the right person and role. So they take it as given that nobody signs in as a guest, and each handover checks that no score is in the guest's name.
- They go by the saved player, and not by the name on the screen. Someone who is added again, after being disabled or having their invitation withdrawn, is a new player. A request for the old one doesn't count for them, and the page's warning of that is only tested.
- "Disabled" means marked as such in the list of players. That disabling someone or withdrawing their invitation sets that mark is only tested. A deal includes a disabled player who is still ticked, which they can be if the game has kicked off, or if an older release moved it. Such a tick stays until an organizer unticks them or moves the game again.
- Two rules rely on this code having saved all of the data, since data from elsewhere isn't checked when it's loaded. One is that adding latecomers or taking someone off leaves neither side empty. The other is that a result's two players are on opposite sides.
- They say nothing of how long a reply takes, and nor do the tests. The server may give up on a deal of several hundred players.
- Whoever runs the server can read the requests in its data, and its log shows who has made one, or for which guest.

## What's only tested
- The ratings, and adding them up for the balancing and for the strengths that organizers see. That the whole deal is the most even one is tested against every split of up to eight players, including some who have dropped out.
- That a player can't work out a deal for themselves, since its shuffle depends on a secret that the server draws at its first start. Also that sides which are as even as they could be might have been dealt with no requests at all.
- That no reply or refusal gives away a request or an email address, by playing scenes twice with a different secret (src/access.tests).
- That a deal or a taking off which the page sends twice is listed once, and the organizer's name that an entry is shown with.
- What the organizer is shown before a handover, that it's refused if that has changed, and the day in a refusal. Also which lines a player's page has, including those that came by way of another guest.
- That a guest can be added whenever someone may be ticked, and renaming, disabling or enabling one.
- Who may see what else, and who may invite people, disable them or give roles.
- Which of the seasons is shown first, points per game, the last five results, and the place and the list of games on a player's page.
- Turning a game's day and time into its kickoff, which the proofs take as it's saved.
- That no two players' names read alike, and that enabling someone does no more to their name than number it. That a new name isn't blank or forced is also checked on every save.
- The limits on scheduling, and that the other calls which should work do.
- Everything on the page. The tests include screens that are out of date, races, lost replies and restarts. Others open the screens at 360 pixels in each language, with all that's typed at its limit (src/phone.tests).

## Finding your way
- src/ is the server. Start with game.stet and state.stet for the data, access.stet for who may do what, dealing.stet and sides.stet for the sides, and handovers.stet for a guest's games.
- site/src/ is the page, which starts in app.stet. To add a language, add its catalog to site/catalogs/ and a row to language_menu.stet (`stet doc PAGE-PARTS.translations`).
- share/ has what both of them use.

The page uses Stet's look, data table, combobox, dialogs, menus, toasts, avatars and icons. On a phone the standings hide some columns, and don't use the table's cards, so that players can still be compared at a glance. It leaves out extra/sortable, since refusing to drag two friends apart would give their requests away.

## Putting it online
Stet's pages are experimental, and `stet doc KNOWN.pages` lists their known bugs.

For a hosting service, run `stet release --verify --target x86_64-linux-gnu` and then `stet deploy docker`, which adds a Dockerfile and out/backup. Ship everything in out/, and give it these settings. `stet doc DEPLOY BACKUPS` has the rest.
- HOST=0.0.0.0 serves other machines, and PORT is 8080 by default. HOSTS lists the names that people call it by, separated by commas, such as notes.example.com or a router's nas.lan or nas.fritz.box. The server refuses any other, apart from an address or a local name such as localhost.
- STET_BEHIND_PROXY=https says that a proxy in front of it handles TLS. With no proxy, as on a local network, set it to `none`. Passwords and cookies then travel unencrypted.
- DATA is the folder that it saves in, which has to be on a disk that lasts. After the first start, set DATA_THERE=1, so that it won't start empty if that disk is missing. Back it up with `out/backup --from FOLDER --to NEW_FOLDER`, and never with cp.
- ADMIN_EMAIL and ADMIN_PASSWORD add an admin. Use an address that's yours, since its mail can reset the password. If no admin can sign in, a new address adds another.
- SMTP is the mail relay's HOST:PORT, and SMTP_LOGIN is user:password@HOST if it needs a login. MAIL_FROM is the sender's address, and SITE_URL is where a mail's links lead.
