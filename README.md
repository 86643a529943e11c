# Drop-in Football

A football season for a welcome group in Leipzig, whose players change every week. Players tick that they're coming, and may privately name one friend to have beside them. The app deals two sides by past points per game, an organizer publishes them, and a player from each confirms the score. Everyone on a side earns its result in the personal standings.

The page is in English, German, Ukrainian and Arabic. No native speaker has checked the translations, and mail is only in English. NOTES.md has the rules and the open questions.

## Starting it
It needs Node 22.15 or later.

    ADMIN_EMAIL=you@example.com ADMIN_PASSWORD=… stet run --watch

Open http://127.0.0.1:8081, sign in, and plan some games. The server also starts with no settings, but then it has no admin. Anyone can join as a player, with a code that's mailed to them, and which `stet run` prints. An admin can do all that an organizer can, and makes others organizers on the People screen. Admins can demote or disable each other.

    stet prove          # proves the claims
    stet test           # runs the tests
    stet accept         # records the saved types, after they change

## What's proved
No call to the server can break these rules (src/rules.stet):
- Only an organizer changes the schedule or publishes sides. Only you or an organizer can change your tick, and only you can change your friend request.
- When sides are published, everyone coming is on exactly one, and nobody is given a side unless they're coming. A tick never changes the sides.
- Two players who have named each other are never dealt apart. If they only did so once they were on opposite sides, they may stay there. That a full deal then brings them together is only tested, and so is saving and looking up a request.
- Only a player on a side gives a score, in their own name, and after kickoff. A result is made or changed only when a player from the other side confirms that score, and it's never removed.
- While a game has a score, its sides and its time can't change, and it can't be called off or deleted.

Two more things are proved:
- For any list of games, a player gets 3 points for each win of their published side and 1 for each draw, whatever their ticks say (src/tally.stet). Choosing a season's games, goal difference and the order of the table are only tested.
- Friend requests are read only by the function that shows you your own, by the deal and by the rules (src/main.stet).

That neither side is empty, and that players change only their own profiles, is checked on every save.

## What's only tested
- That a deal is the most even one possible, by comparing it with every split of up to eight players, and that a one-sided request doesn't affect it.
- That nobody else can tell that you've made a one-sided request, and that players can't tell that one is mutual before the sides are out. The sides themselves can hint at mutual friends.
- The ratings, the deadlines, and who may see what.
- That calls which should work do, along with everything on the page. The tests include screens that are out of date, races, lost replies and restarts.

## Finding your way
- src/ is the server. Start with game.stet and state.stet for the data, access.stet for who may do what, and dealing.stet for the sides.
- site/src/ is the page, which starts in app.stet. To add a language, add its catalog to site/catalogs/ and a row to language_menu.stet (`stet doc PAGE-PARTS.translations`).
- share/ has what both of them use.

The page uses Stet's look, data table, combobox, dialogs, menus, toasts, avatars and icons. On a phone the standings hide some columns, and don't use the table's cards, so that players can still be compared at a glance. It leaves out extra/sortable, since refusing to drag two friends apart would give their requests away.

## Putting it online
Stet's pages are experimental, and `stet doc KNOWN.pages` lists their known bugs.

For a hosting service, run `stet release --verify --target x86_64-linux-gnu` and then `stet deploy docker`, which adds a Dockerfile and out/backup. Ship everything in out/, and give it these settings. `stet doc DEPLOY BACKUPS` has the rest.
- HOST=0.0.0.0 serves other machines, and PORT is 8080 by default. HOSTS lists the names that people call it by, separated by commas, such as notes.example.com or a router's nas.lan or nas.fritz.box. The server refuses any other, apart from an address or a local name such as localhost.
- STET_BEHIND_PROXY=https says that a proxy in front of it handles TLS. With no proxy, as on a local network, set it to `none`. Passwords and cookies then travel unencrypted.
- DATA is the folder that it saves in, which has to be on a disk that lasts. After the first start, set DATA_THERE=1, so that it won't start empty if that disk is missing. Back it up with `out/backup --from FOLDER --to NEW_FOLDER`, and never with cp.
- ADMIN_EMAIL and ADMIN_PASSWORD add an admin. Use an address that's yours, since its mail can reset the password. If no admin can sign in, a new address adds another.
- SMTP is the mail relay's HOST:PORT, and SMTP_LOGIN is user:password@HOST if it needs a login. MAIL_FROM is the sender's address, and SITE_URL is where a mail's links lead.
