# Drop-in Football

This web app runs a football season for a welcome group in Leipzig, whose players change every week. Players tick that they're coming, and may privately name one friend to have beside them. When an organizer says so, the app deals two even sides by past points per game, keeps together those who named each other, and publishes the sides. A player from each side confirms the score, and everyone on a side earns its result in the personal standings.

The page is in English, German, Ukrainian and Arabic. NOTES.md has the rules in full.

## Trying it
You need Stet, and Node 22.15 or later. Run this in the project's folder, which starts an empty server with one admin:

    DATA=tmp/example ADMIN_EMAIL=admin@example.com ADMIN_PASSWORD=kickoff-at-six stet run --watch

These steps then play a game of three, in about five minutes:
1. Open http://127.0.0.1:8081, and sign in as `admin@example.com` with the password `kickoff-at-six`.
2. Choose **Plan games**. Enter today's day, a kickoff two minutes from now and the place `Rabet`, and choose **Add to the schedule**. Times are Leipzig's, which `TZ=Europe/Berlin date` prints.
3. Click the game's day to open its page, and tick **I'm coming**. Choose **Add a guest**, enter `Tam`, and choose **Add and tick**.
4. In a private window, open the same address and choose **Create an account**. Enter `ann@example.com`, the name `Ann` and the password `left-foot-volley`, and choose **Join**. The server prints its mail in the terminal, so copy the code from there, and choose **Join** again.
5. As Ann, open the game and tick **I'm coming**. Pick Tam under **Name a friend**.
6. As the admin, open **People**. In the menu on Tam's row, choose **Name their friend**, pick Ann, and choose **Save**.
7. Go back to the game, and choose **Deal the sides** and then **Deal and publish**. Ann and Tam are on one side, and Admin is on the other.
8. Once the game has kicked off, Ann's page asks for the score. Enter 2 for her side's color and 1 for the other, and choose **Send the score**. As the admin, choose **Confirm this score**.
9. Open **Standings**. Ann and Tam have 3 points each, and Admin has none.

Stop the server with Ctrl-C, and delete tmp/example to start again.

## What else an organizer does
- Anyone with an email address may join, and then sees the players' names and who is coming. You can also invite people on the People screen, and an admin makes them organizers there. An admin can do all that an organizer can, and can demote or disable another admin.
- Someone with no address plays as a guest, like Tam, and you change their name and languages on the People screen. When a guest joins, or was written down twice, hand their games to the right player there.
- A deal takes at least three players. If someone ticks after it, choose **Add latecomers**, which moves nobody else. If someone doesn't come, untick them and choose **Take off**. The game's page keeps a history of these, under **Deals so far**.
- To move a game or call it off, use **Manage game**. When someone leaves the group, disable them on the People screen, and they keep their points.

## Limits
Friend requests:
- Players may guess from the sides that two people have named each other. An organizer can work out a request by dealing again and again, or by entering one for a guest and then dealing. Every deal is listed for good, but nobody is alerted, and the game may have been planned just for that.
- Nobody can check a guest's request, or is warned when a guest's friend has been disabled. If that friend is added again, the request has to be entered again.
- Whoever runs the server can read the requests in its data, and its log shows who has made one, or for which guest.

Games and scores:
- Moving a game tells nobody. One game can be planned twice if its place is spelled differently.
- An open deal dialog doesn't say that another organizer has dealt. The server may give up on a deal of several hundred players.
- A no-show has to be taken off before the game has a score, and within three hours of kickoff, and the last player on a side can't be. A no-show can give or confirm the score while they have a side.
- The app takes the organizer's word for who didn't come. They can untick someone who played and take them off, and only the game's history shows it.
- Someone who is added after the game gets the side that the app chooses, which may not be the one they played on.
- A score that the sides never agree on earns nothing, so a losing side can keep a game from counting. A side of only guests can't confirm a score, until one of those guests' games are handed to someone who signs in.
- If an older release carried a disabled player's tick into a moved game, that tick stays. They would be dealt, until an organizer unticks them or moves the game again.

People:
- Names can still be confused, as by a look-alike letter from another alphabet. A second invitation to one address under the same name is taken to be for the same person.
- Inviting someone again sets their role again. Disabling and withdrawing take one click, and enabling doesn't bring ticks back.
- An organizer can hand a guest's games to anyone, even themselves, who can then give a score for that side. The receiver isn't asked, it can't be undone, and only a line on the receiver's page shows it.
- A guest's games can never go to a player who has a side in the same game as the guest, once that game can't be dealt again.

The page:
- Typing a whole name and pressing Enter can pick someone else: "Ali" picks Abdi, who speaks Somali.
- With 10 rows to a page, changing season can hide standings until a reload. On a tablet, they scroll sideways.
- Searching People doesn't go by the role that's shown.
- "You don't have permission to do that." is always in English, and so is all mail. No native speaker has checked the translations.
- Stet's support for web pages is experimental.

## What's proved
Stet's prover shows that the sentences in this section hold for every input. No call to the server can break these rules, which are also checked on every save (src/rules.stet):
- **Only an organizer** changes the schedule or the sides, or adds or hands over a guest. Only you or an organizer can change your tick or your profile. Nobody else can change your name or your request, unless you're a guest, apart from your name as you're enabled, and a request for a guest who is handed over. Nobody becomes a guest or stops being one.
- **A disabled player** gets no tick for a game that has yet to kick off, and loses any when they're disabled or the game is moved.
- **A deal that changes the sides** puts everyone coming on exactly one, leaves neither empty, adds nobody else and parts no mutual friends. When latecomers are added, those who had a side keep it, even if they've since unticked or made a friend of an opponent.
- **The sides change** only by a deal, by taking off one unticked player, or by a handover. Each of the first two leaves one entry with the organizer and the time, which is never removed or altered. From three hours after kickoff, everyone keeps their side, unless the game is moved or they're handed over.
- **A score** comes from a player on a side, in their own name, after kickoff. While it stands, the game's time is fixed, and only a handover changes the sides. A result takes the same score from both sides, is never removed, and is final a week after it's first confirmed.
- **A handover** gives a guest's sides and ticks to an enabled player who has no side in the same game, and changes nothing else in any game. It removes the guest, and leaves one line for good.

The main calls are also proved to do their jobs, by claims beside their code:
- Your own tick, request or score is saved as you gave it whenever the rules allow it, if your screen is up to date. A deal, a taking off and a handover are accepted on the same terms, and every player is sent the game's whole history.
- A handover makes, loses and doubles no result, and forgets only the requests by or for the guest. An invitation changes no saved player, game or request. Moving a game unticks only disabled players.
- The standings have one row for each player with a result that season, counted by the published sides. Each has the right games, wins, draws, losses, points, goal difference and place.
- The balancing shares out single players and pairs as evenly as can be, first by number and then by strength (src/balance.stet).
- Requests are read only to show you your own, to publish a deal, to forget them in a handover, and by the rules. What you're shown of yours doesn't depend on anyone else's, and none decides whether a deal or a handover is refused. A one-sided request makes no difference to any deal (src/main.stet, src/privacy.stet).

The proofs cover the server's calls that don't panic, and say nothing of the page or of speed. They trust Stet's store, and that signing in found the right person and role, and never a guest. They go by the saved player, not by the name on the screen. That no side is left empty, and that a result's two players are opponents, also rely on this code having saved all of the data.

## What's only tested
- The ratings are only tested, and so is passing them to the balancing. Whole deals are compared with every split of up to eight players.
- Tests check that no other reply gives away a request or an email address, and that a player can't work out a deal for themselves (src/access.tests, src/dealing.tests, src/sides.tests).
- That no two names read alike is only tested, and so is how a name is numbered. Every save checks that a new name isn't blank or forced in its direction.
- Who may see what else, and who may invite, disable or give roles, is only tested. So is refusing a second person at one address, and that disabling or withdrawing marks the player as disabled.
- Turning a day and a time into a kickoff is only tested. So are the limits on planning, which season is shown first, points per game, the last five results, and the place and games on a player's page.
- Everything on the page is only tested. Take the same to be true of anything else that isn't listed as proved. The tests include out-of-date screens, races, lost replies, restarts, and a 360-pixel phone in each language.

## Working on it

    stet test           # runs the tests, a few of them in Chromium
    stet prove          # proves the claims
    stet accept         # records the saved types, after they change

- The server is in src/. Start with game.stet, player.stet and state.stet for the data, and access.stet for who may do what. Then dealing.stet and sides.stet make the sides, naming.stet has the rules for names, and handovers.stet moves a guest's games.
- The page is in site/src/, and starts in app.stet. To add a language, add its catalog to site/catalogs/ and a row to language_menu.stet (`stet doc PAGE-PARTS.translations`).
- What both of them use is in share/. AGENTS.md says what to watch for when you make a change.

The page uses Stet's look, data table, combobox, dialogs, menus, toasts, avatars and icons. On a phone the standings hide some columns, and don't use the table's cards, so that players can still be compared at a glance. It leaves out extra/sortable, since refusing to drag two friends apart would give their requests away.

## Putting it online
For a hosting service, run `stet release --verify --target x86_64-linux-gnu` and then `stet deploy docker`, which adds a Dockerfile and out/backup. Ship everything in out/, and give it these settings.
- HOST=0.0.0.0 serves other machines, and PORT is 8080 by default. HOSTS lists the names that people call it by, separated by commas, such as football.example.com. The server refuses any other, apart from an address or a local name such as localhost.
- STET_BEHIND_PROXY=https says that a proxy in front of it handles TLS. With no proxy, as on a local network, set it to `none`. Passwords and cookies then travel unencrypted.
- DATA is the folder that it saves in, which has to be on a disk that lasts. After the first start, set DATA_THERE=1, so that it won't start empty if that disk is missing. Back it up with `out/backup --from FOLDER --to NEW_FOLDER`, and never with cp.
- ADMIN_EMAIL and ADMIN_PASSWORD add an admin, and without them a new server has none. Use an address that's yours, since its mail can reset the password. If no admin can sign in, a new address adds another.
- SMTP is the mail relay's HOST:PORT, and SMTP_LOGIN is user:password@HOST if it needs a login. MAIL_FROM is the sender's address, and SITE_URL is where a mail's links lead.
