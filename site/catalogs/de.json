{
  "deps/extra/data_table/data_table.Say.table_search: Search": "Suchen",
  "deps/extra/data_table/data_table.Say.table_filter: Filter by {column}": "Nach {column} filtern",
  "deps/extra/data_table/data_table.Say.table_filter_in_use: Filter by {column} ({count, number})": "Nach {column} filtern ({count, number})",
  "deps/extra/data_table/data_table.Say.table_yes: Yes": "Ja",
  "deps/extra/data_table/data_table.Say.table_no: No": "Nein",
  "deps/extra/data_table/data_table.Say.table_number: {n, number}": "{n, number}",
  "deps/extra/data_table/data_table.Say.table_reset: Reset": "Zurücksetzen",
  "deps/extra/data_table/data_table.Say.table_columns: Columns": "Spalten",
  "deps/extra/data_table/data_table.Say.table_resize: Resize {column}": "Breite von {column} ändern",
  "deps/extra/data_table/data_table.Say.table_sort: Sort by": "Sortieren nach",
  "deps/extra/data_table/data_table.Say.table_unsorted: Default order": "Standardreihenfolge",
  "deps/extra/data_table/data_table.Say.table_ascending: {column}, ascending": "{column}, aufsteigend",
  "deps/extra/data_table/data_table.Say.table_descending: {column}, descending": "{column}, absteigend",
  "deps/extra/data_table/data_table.Say.table_sort_rank: {column}, sort {rank, number}": "{column}, Sortierung {rank, number}",
  "deps/extra/data_table/data_table.Say.table_blank: (blank)": "(leer)",
  "deps/extra/data_table/data_table.Say.table_loading: Loading…": "Wird geladen …",
  "deps/extra/data_table/data_table.Say.table_no_rows: Nothing here yet": "Noch nichts da",
  "deps/extra/data_table/data_table.Say.table_no_matches: No results": "Keine Treffer",
  "deps/extra/data_table/data_table.Say.table_no_matches_hint: Try other words, or fewer filters.": "Versuche andere Wörter oder weniger Filter.",
  "deps/extra/data_table/data_table.Say.table_clear_filters: Clear filters": "Filter löschen",
  "deps/extra/data_table/data_table.Say.table_select_row: Select {row}": "{row} auswählen",
  "deps/extra/data_table/data_table.Say.table_select_page: Select all rows shown": "Alle angezeigten Zeilen auswählen",
  "deps/extra/data_table/data_table.Say.table_select_all: Select all {total, number}": "Alle {total, number} auswählen",
  "deps/extra/data_table/data_table.Say.table_selected: {count, number} of {total, number} selected": "{count, number} von {total, number} ausgewählt",
  "deps/extra/data_table/data_table.Say.table_clear_selection: Clear selection": "Auswahl aufheben",
  "deps/extra/data_table/data_table.Say.table_showing: {first, number}–{last, number} of {total, number}": "{first, number}–{last, number} von {total, number}",
  "deps/extra/data_table/data_table.Say.table_page_size: Rows per page": "Zeilen pro Seite",
  "deps/extra/data_table/pagination.Say.pagination_pages: Pages": "Seiten",
  "deps/extra/data_table/pagination.Say.pagination_page: Page {page, number}": "Seite {page, number}",
  "deps/extra/data_table/pagination.Say.pagination_number: {page, number}": "{page, number}",
  "deps/extra/data_table/pagination.Say.pagination_previous: Previous page": "Vorherige Seite",
  "deps/extra/data_table/pagination.Say.pagination_next: Next page": "Nächste Seite",
  "site/src/wording.Say.coming_count: {count, plural, =0 {Nobody has ticked yet} one {# player is coming} other {# players are coming}}": "{count, plural, =0 {Noch keine Zusagen} one {# Person kommt} other {# Leute kommen}}",
  "site/src/wording.Say.coming_on: I''m coming on {day}": "Ich komme am {day}",
  "site/src/wording.Say.untick: Untick {name}": "{name} austragen",
  "site/src/wording.Say.player_count: {count, plural, one {# player} other {# players}}": "{count, plural, one {# Person} other {# Leute}}",
  "site/src/wording.Say.your_side: Your side: {side}": "Dein Team: {side}",
  "site/src/wording.Say.waiting_for_side: Waiting for the organizer to give them a side: {names}": "Noch nicht von der Spielleitung eingeteilt: {names}",
  "site/src/wording.Say.full_deal_by: Full deal by {name}": "Alle eingeteilt von {name}",
  "site/src/wording.Say.latecomers_added_by: Latecomers added by {name}": "Nachzügler eingeteilt von {name}",
  "site/src/wording.Say.confirmed_by: Confirmed by {names}.": "Bestätigt von {names}.",
  "site/src/wording.Say.reported_by: {name} gave this score. It counts once a player from the other side confirms it.": "{name} hat dieses Ergebnis eingetragen. Es zählt, sobald es jemand aus dem anderen Team bestätigt.",
  "site/src/wording.Say.score_needed: {day}: your side still has to confirm the score.": "{day}: Dein Team muss das Ergebnis noch bestätigen.",
  "site/src/wording.Say.season: Season {years}": "Saison {years}",
  "site/src/wording.Say.strength: {points} points per game in all": "Zusammen {points} Punkte pro Spiel",
  "site/src/wording.Say.without_side: Not on a side, so they get no result: {names}": "In keinem Team und daher ohne Ergebnis: {names}",
  "site/src/wording.Say.ticked_count: {count, plural, one {# player ticked} other {# players ticked}}": "{count, plural, one {# Zusage} other {# Zusagen}}",
  "site/src/wording.Say.manage: Manage {name}": "{name} verwalten",
  "site/src/wording.Say.give_role: Change role to {role}": "Rolle ändern: {role}",
  "site/src/wording.Say.day: {weekday}, {date}": "{weekday}, {date}",
  "document: Drop-in Football": "Drop-in Football",
  "text: Keep mine": "Meine Fassung behalten",
  "text: Use theirs": "Andere Fassung übernehmen",
  "text: This changed while you were editing.": "Das wurde geändert, während du es bearbeitet hast.",
  "text: This isn't valid.": "Das ist ungültig.",
  "text: Enter a whole number.": "Gib eine ganze Zahl ein.",
  "text: Enter a date.": "Gib ein Datum ein.",
  "text: Enter a time.": "Gib eine Uhrzeit ein.",
  "text: Choose one of the options.": "Wähle eine der Optionen.",
  "text: Part of this form may not have loaded. Continue anyway?": "Ein Teil des Formulars wurde vielleicht nicht geladen. Trotzdem fortfahren?",
  "text: This form hasn't finished loading. Please try again.": "Das Formular lädt noch. Bitte versuche es noch einmal.",
  "text: This page changed before you could answer “{text}”": "Die Seite hat sich geändert, bevor du auf „{text}“ antworten konntest",
  "text: Signing out. Please keep this page open while your changes are sent.": "Du wirst abgemeldet. Lass die Seite offen, bis deine Änderungen gesendet sind.",
  "text: You're signed out on this device. Waiting for the server.": "Du bist auf diesem Gerät abgemeldet. Warte auf den Server.",
  "text: There's nothing at this address.": "Unter dieser Adresse gibt es nichts.",
  "text: That wasn't saved, because the server can't be reached. Please try again.": "Nicht gespeichert, weil der Server nicht erreichbar ist. Bitte versuche es noch einmal.",
  "text: Something wasn't saved, because you were being signed in or out. Please try again.": "Etwas wurde nicht gespeichert, weil du gerade an- oder abgemeldet wurdest. Bitte versuche es noch einmal.",
  "text: {reason} An earlier try may have been saved, so please check.": "{reason} Ein früherer Versuch wurde vielleicht gespeichert. Bitte prüfe das.",
  "text: Part of it may have been done, so please check.": "Ein Teil wurde vielleicht ausgeführt. Bitte prüfe das.",
  "text: That wasn't saved, because this has changed since you opened it. Please check it and try again.": "Nicht gespeichert, weil es inzwischen geändert wurde. Bitte prüfe es und versuche es noch einmal.",
  "text: A change wasn't kept, because its item has been closed, replaced or removed.": "Eine Änderung ging verloren, weil ihr Eintrag geschlossen, ersetzt oder entfernt wurde.",
  "text: Waiting for the server. Please keep this page open.": "Warte auf den Server. Bitte lass die Seite offen.",
  "text: This page couldn't be brought up to date. It will keep trying.": "Die Seite konnte nicht aktualisiert werden. Sie versucht es weiter.",
  "text: It will keep trying.": "Die Seite versucht es weiter.",
  "text: That was saved, but this page couldn't be brought up to date. {reason}": "Gespeichert, aber die Seite konnte nicht aktualisiert werden. {reason}",
  "text: A change made by the previous account may or may not have been saved.": "Ob eine Änderung des vorherigen Kontos gespeichert wurde, ist unklar.",
  "text: Your last change may not have been saved before you left. Please check.": "Deine letzte Änderung wurde vor dem Verlassen vielleicht nicht gespeichert. Bitte prüfe das.",
  "text: Your last change wasn't saved before you left.": "Deine letzte Änderung wurde vor dem Verlassen nicht gespeichert.",
  "text: There have been too many tries. Please wait a while, and try again.": "Zu viele Versuche. Bitte warte etwas und versuche es noch einmal.",
  "text: Your earlier try was saved, so this one wasn't sent. Please check.": "Dein früherer Versuch wurde gespeichert, daher wurde dieser nicht gesendet. Bitte prüfe das.",
  "text: Your earlier try may have been saved, so this one wasn't sent. Please check, and try again if you still need to.": "Dein früherer Versuch wurde vielleicht gespeichert, daher wurde dieser nicht gesendet. Bitte prüfe das und versuche es bei Bedarf noch einmal.",
  "text: That didn't get through, and wasn't saved. Please try again.": "Das kam nicht an und wurde nicht gespeichert. Bitte versuche es noch einmal.",
  "text: This page is out of date. Please reload it.": "Die Seite ist veraltet. Bitte lade sie neu.",
  "text: That was saved, but this page is out of date. Please reload it.": "Gespeichert, aber die Seite ist veraltet. Bitte lade sie neu.",
  "text: That was saved, but the server's reply was lost. Please reload the page.": "Gespeichert, aber die Antwort des Servers ging verloren. Bitte lade die Seite neu.",
  "text: The server isn't answering, so your change may not have been saved. This page will keep checking.": "Der Server antwortet nicht, daher wurde deine Änderung vielleicht nicht gespeichert. Die Seite prüft das weiter.",
  "text: The change that this page was checking on was saved after all.": "Die fragliche Änderung wurde doch gespeichert.",
  "text: That was the same as your earlier try, so it's been saved only once.": "Das war dasselbe wie dein früherer Versuch und wurde nur einmal gespeichert.",
  "text: The server refused to sign you out, so you may still be signed in.": "Der Server hat die Abmeldung abgelehnt. Du bist vielleicht noch angemeldet.",
  "text: The server didn't answer. Please try again.": "Der Server hat nicht geantwortet. Bitte versuche es noch einmal.",
  "text: You're signed in now. Please try again.": "Du bist jetzt angemeldet. Bitte versuche es noch einmal.",
  "text: Done": "Fertig",
  "text: Dismiss": "Schließen",
  "text: Enter the year in full.": "Gib das Jahr vollständig ein.",
  "text: That could be two numbers. Write {whole} or {decimal}.": "Das ist mehrdeutig. Schreibe {whole} oder {decimal}.",
  "text: You typed {typed}, which this field would take for {value}.": "Du hast {typed} eingegeben. Das Feld würde das als {value} lesen.",
  "text: This changed to “{text}” while you were editing.": "Das wurde zu „{text}“ geändert, während du es bearbeitet hast.",
  "text: This page has changed, and your text may not have been saved. You had typed: “{text}”": "Die Seite hat sich geändert, und dein Text wurde vielleicht nicht gespeichert. Du hattest geschrieben: „{text}“",
  "text: This page changed as it loaded, so nothing was done. Please try again.": "Die Seite hat sich beim Laden geändert, daher ist nichts passiert. Bitte versuche es noch einmal.",
  "text: Some of what you typed was missed while the form was busy. Please check the form before you send it.": "Ein Teil deiner Eingabe ging verloren, während das Formular beschäftigt war. Bitte prüfe es vor dem Senden.",
  "text: The form was busy, so it didn't take what you typed: “{text}”": "Das Formular war beschäftigt und hat deine Eingabe nicht übernommen: „{text}“",
  "text: The form was busy, so your last press didn't count.": "Das Formular war beschäftigt, daher zählte dein letzter Klick nicht.",
  "text: This is required.": "Das ist ein Pflichtfeld.",
  "text: Some changes haven't been saved. Sign out anyway?": "Einige Änderungen sind nicht gespeichert. Trotzdem abmelden?",
  "text: That changed just as you pressed it, so nothing was done. Please check it and press again.": "Das hat sich gerade beim Klicken geändert, daher ist nichts passiert. Bitte prüfe es und klicke noch einmal.",
  "text: Please sign in.": "Bitte melde dich an.",
  "text: The server refused that.": "Der Server hat das abgelehnt.",
  "text: Something went wrong.": "Etwas ist schiefgegangen.",
  "text: The server can't be reached. Please try again.": "Der Server ist nicht erreichbar. Bitte versuche es noch einmal.",
  "text: This may or may not have been saved. Please check.": "Ob das gespeichert wurde, ist unklar. Bitte prüfe das.",
  "text: This page did not load fully.": "Die Seite wurde nicht vollständig geladen.",
  "text: Reload": "Neu laden",
  "text: (what you haven't saved will be lost)": "(Ungespeichertes geht verloren)",
  "text: What you had typed here has been put back.": "Deine Eingaben wurden wiederhergestellt.",
  "text: Enter a place of up to 100 characters.": "Gib einen Ort mit höchstens 100 Zeichen ein.",
  "text: Keep the note to 500 characters.": "Der Hinweis darf höchstens 500 Zeichen haben.",
  "text: Keep the languages to 100 characters.": "Die Sprachen dürfen höchstens 100 Zeichen haben.",
  "text: Enter a name of up to 40 characters.": "Gib einen Namen mit höchstens 40 Zeichen ein.",
  "text: Choose from 1 to 52 weeks.": "Wähle 1 bis 52 Wochen.",
  "text: Enter from 0 to 99 goals.": "Gib 0 bis 99 Tore ein.",
  "text: Your password has been changed.": "Dein Passwort wurde geändert.",
  "text: Password": "Passwort",
  "text: Current password": "Aktuelles Passwort",
  "text: New password": "Neues Passwort",
  "text: Change password": "Passwort ändern",
  "text: Your profile has been saved.": "Dein Profil wurde gespeichert.",
  "text: What other players see": "Das sehen die anderen",
  "text: Name": "Name",
  "text: Languages you speak": "Deine Sprachen",
  "text: Save": "Speichern",
  "text: Your account": "Dein Konto",
  "text: Back to the games": "Zurück zu den Spielen",
  "text: I'm coming": "Ich komme",
  "text: Tick someone else": "Jemand anderen eintragen",
  "text: Add latecomers": "Nachzügler einteilen",
  "text: Deal the sides": "Teams einteilen",
  "text: Deal again": "Neu einteilen",
  "text: Who will be dealt": "Wer eingeteilt wird",
  "text: They'll get the most even sides that keep friends together.": "Daraus entstehen die ausgeglichensten Teams, bei denen Freunde zusammenbleiben.",
  "text: Deal and publish": "Einteilen und veröffentlichen",
  "text: Everyone will see the sides at once, and that you dealt them.": "Alle sehen sofort die Teams und dass du sie eingeteilt hast.",
  "text: Deals so far": "Bisherige Einteilungen",
  "text: Everyone who already has a side keeps it.": "Wer schon ein Team hat, behält es.",
  "text: Cancel": "Abbrechen",
  "text: A friend beside you": "Jemand an deiner Seite",
  "text: Remove": "Entfernen",
  "text: Name a friend": "Person auswählen",
  "text: If you name each other, you'll be dealt to the same side every week. Sides that are already out stay as they are.": "Wenn ihr euch gegenseitig wählt, kommt ihr jede Woche ins selbe Team. Schon veröffentlichte Teams bleiben, wie sie sind.",
  "text: The sides may let others guess when two people have named each other.": "An den Teams können andere vielleicht erraten, dass sich zwei Personen gegenseitig gewählt haben.",
  "text: Only you can see this, so tell your friend yourself.": "Nur du siehst das. Sag der Person also selbst Bescheid.",
  "text: Called off": "Abgesagt",
  "text: No result yet": "Noch kein Ergebnis",
  "text: This game has been called off.": "Dieses Spiel wurde abgesagt.",
  "text: The sides aren't out yet. The organizer can deal them once three players are coming.": "Die Teams stehen noch nicht fest. Die Spielleitung kann sie ab drei Zusagen einteilen.",
  "text: Games": "Spiele",
  "text: No game is planned yet.": "Noch ist kein Spiel geplant.",
  "text: Your season": "Deine Saison",
  "text: Other weeks": "Weitere Wochen",
  "text: Recent games": "Letzte Spiele",
  "text: Next game": "Nächstes Spiel",
  "text: Language": "Sprache",
  "text: Sign in again": "Erneut anmelden",
  "text: Invited": "Eingeladen",
  "text: Disabled": "Gesperrt",
  "text: Enable": "Entsperren",
  "text: Disable": "Sperren",
  "text: Withdraw the invitation": "Einladung zurückziehen",
  "text: People": "Leute",
  "text: The invitation is on its way.": "Die Einladung ist unterwegs.",
  "text: Invite someone": "Jemanden einladen",
  "text: You can tick them for a game at once, even before they accept.": "Du kannst die Person sofort für ein Spiel eintragen, auch bevor sie annimmt.",
  "text: Their name": "Name",
  "text: Their email": "E-Mail",
  "text: Their role": "Rolle",
  "text: An admin can demote or disable any other admin, including you.": "Admins können alle anderen Admins herabstufen oder sperren, auch dich.",
  "text: Invite": "Einladen",
  "text: Email": "E-Mail",
  "text: Role": "Rolle",
  "text: Account": "Konto",
  "text: Player": "Spieler:in",
  "text: Organizer": "Spielleitung",
  "text: Admin": "Admin",
  "text: Nobody was found.": "Niemand gefunden.",
  "text: not coming": "nicht dabei",
  "text: Orange": "Orange",
  "text: Blue": "Blau",
  "text: Position": "Platz",
  "text: Points": "Punkte",
  "text: Played": "Spiele",
  "text: Points per game": "Punkte pro Spiel",
  "text: Forgot your password?": "Passwort vergessen?",
  "text: Send a link": "Link senden",
  "text: If that address has an account, a link is on its way. We send at most one every ten minutes. If your invitation has expired, ask to be invited again.": "Wenn es zu dieser Adresse ein Konto gibt, ist ein Link unterwegs. Wir senden höchstens einen alle zehn Minuten. Ist deine Einladung abgelaufen, bitte um eine neue.",
  "text: Back": "Zurück",
  "text: Choose a password": "Passwort wählen",
  "text: Your password has been set.": "Dein Passwort wurde gespeichert.",
  "text: Sign in with it": "Damit anmelden",
  "text: Set password": "Passwort speichern",
  "text: Get a new link": "Neuen Link anfordern",
  "text: Delete this game?": "Dieses Spiel löschen?",
  "text: Its ticks will be lost. To tell people that it's off, call it off instead.": "Die Zusagen gehen verloren. Wenn alle sehen sollen, dass es ausfällt, sage es lieber ab.",
  "text: Delete": "Löschen",
  "text: Manage game": "Spiel verwalten",
  "text: Change time or place": "Zeit oder Ort ändern",
  "text: Call off": "Absagen",
  "text: Put back on": "Wieder ansetzen",
  "text: Delete game": "Spiel löschen",
  "text: Plan games": "Spiele planen",
  "text: Number of weeks": "Anzahl der Wochen",
  "text: Add to the schedule": "In den Spielplan aufnehmen",
  "text: Day": "Tag",
  "text: Kickoff": "Anstoß",
  "text: Place": "Ort",
  "text: Note": "Hinweis",
  "text: Result": "Ergebnis",
  "text: What was the score?": "Wie ist es ausgegangen?",
  "text: Suggest a correction": "Korrektur vorschlagen",
  "text: Not confirmed yet": "Noch nicht bestätigt",
  "text: Suggested correction": "Vorgeschlagene Korrektur",
  "text: Confirm this score": "Ergebnis bestätigen",
  "text: Keep the result": "Bisheriges Ergebnis behalten",
  "text: Give another score": "Anderes Ergebnis eintragen",
  "text: Withdraw": "Zurückziehen",
  "text: Send the score": "Ergebnis senden",
  "text: Won": "Gewonnen",
  "text: Drawn": "Remis",
  "text: Lost": "Verloren",
  "text: Standings": "Tabelle",
  "text: Sign out": "Abmelden",
  "text: Welcome": "Willkommen",
  "text: Sign in": "Anmelden",
  "text: Create an account": "Konto erstellen",
  "text: Your session has ended.": "Deine Sitzung ist abgelaufen.",
  "text: Continue as a visitor": "Ohne Anmeldung fortfahren",
  "text: Your account may have been created. If you can't sign in, try again.": "Dein Konto wurde vielleicht erstellt. Wenn du dich nicht anmelden kannst, versuche es noch einmal.",
  "text: We've emailed you a code.": "Wir haben dir einen Code gemailt.",
  "text: Code": "Code",
  "text: Join": "Mitmachen",
  "text: The standings begin with the first confirmed score.": "Die Tabelle beginnt mit dem ersten bestätigten Ergebnis.",
  "text: Everyone on a side gets 3 points for a win, and 1 for a draw.": "Alle im Team bekommen 3 Punkte für einen Sieg und 1 für ein Unentschieden.",
  "text: This season's games": "Spiele dieser Saison",
  "text: Goal difference": "Tordifferenz",
  "text: Last five": "Letzte fünf",
  "text: Come when you can. Every game counts.": "Komm, wann du kannst. Jedes Spiel zählt.",
  "text: Tick the weeks that you're coming.": "Hake ab, in welchen Wochen du kommst.",
  "text: Name a friend to play beside you, perhaps to interpret.": "Wähle jemanden für dein Team, zum Beispiel zum Dolmetschen.",
  "text: Get fresh, fair sides every week.": "Jede Woche gibt es neue, faire Teams.",
  "text: Your points follow you all season.": "Deine Punkte begleiten dich die ganze Saison.",
  "text: No matches": "Keine Treffer",
  "text: Suggestions": "Vorschläge",
  "text: OK": "OK",
  "text: Notifications": "Mitteilungen",
  "text: This browser is too old for this page, so parts of it may not work.": "Dieser Browser ist zu alt. Teile der Seite funktionieren vielleicht nicht.",
  "text: A game can't be deleted once its sides are published.": "Ein Spiel mit veröffentlichten Teams kann nicht gelöscht werden.",
  "text: A password has to be 1 to 4,096 bytes.": "Ein Passwort muss 1 bis 4.096 Bytes lang sein.",
  "text: A service that this site needs isn't available. Please try again.": "Ein benötigter Dienst ist nicht verfügbar. Bitte versuche es noch einmal.",
  "text: Games can be planned up to a year ahead.": "Spiele können höchstens ein Jahr im Voraus geplant werden.",
  "text: It takes at least three players to deal sides.": "Zum Einteilen braucht es mindestens drei Leute.",
  "text: Name someone other than yourself.": "Wähle jemand anderen als dich selbst.",
  "text: No score is waiting to be confirmed.": "Kein Ergebnis wartet auf Bestätigung.",
  "text: Nobody is waiting for a side.": "Niemand wartet auf ein Team.",
  "text: Only a player on one of the sides can give the score.": "Nur wer in einem der Teams ist, kann das Ergebnis eintragen.",
  "text: Only an organizer can do that.": "Das kann nur die Spielleitung.",
  "text: Only an organizer can withdraw someone else's score.": "Nur die Spielleitung kann das Ergebnis anderer zurückziehen.",
  "text: Sign in again first.": "Melde dich zuerst erneut an.",
  "text: Someone already has that name. Add an initial or a nickname.": "Diesen Namen hat schon jemand. Ergänze einen Anfangsbuchstaben oder Spitznamen.",
  "text: That account has been disabled.": "Dieses Konto wurde gesperrt.",
  "text: That account needs a code to sign in, and this page can't take one.": "Dieses Konto braucht einen Code zur Anmeldung, den diese Seite nicht annehmen kann.",
  "text: That code is wrong or has expired.": "Der Code ist falsch oder abgelaufen.",
  "text: That didn't go through, because this has changed since you saw it. Please check it and try again.": "Das hat nicht geklappt, weil sich inzwischen etwas geändert hat. Bitte prüfe es und versuche es noch einmal.",
  "text: That email address already has an account. If it's yours, sign in.": "Zu dieser E-Mail-Adresse gibt es schon ein Konto. Wenn es deins ist, melde dich an.",
  "text: That game isn't on the schedule.": "Dieses Spiel steht nicht im Spielplan.",
  "text: That isn't a valid email address.": "Das ist keine gültige E-Mail-Adresse.",
  "text: That isn't a valid name or email address.": "Name oder E-Mail-Adresse ist ungültig.",
  "text: That isn't your current password.": "Das ist nicht dein aktuelles Passwort.",
  "text: That isn't your password.": "Das ist nicht dein Passwort.",
  "text: That name or email address already has an account.": "Zu diesem Namen oder dieser Adresse gibt es schon ein Konto.",
  "text: That name or email address already has an account. If it's yours, sign in.": "Zu diesem Namen oder dieser Adresse gibt es schon ein Konto. Wenn es deins ist, melde dich an.",
  "text: That password is too common.": "Dieses Passwort ist zu verbreitet.",
  "text: That person isn't in the group.": "Diese Person ist nicht in der Gruppe.",
  "text: That time has already passed.": "Dieser Zeitpunkt ist schon vorbei.",
  "text: The game hasn't kicked off yet.": "Das Spiel hat noch nicht begonnen.",
  "text: The password can't be the name that you sign in with.": "Das Passwort darf nicht dein Anmeldename sein.",
  "text: The password is too long. It can be at most {count} bytes.": "Das Passwort ist zu lang. Erlaubt sind höchstens {count} Bytes.",
  "text: The password is too long. It can have at most {count} characters.": "Das Passwort ist zu lang. Erlaubt sind höchstens {count} Zeichen.",
  "text: The password is too short. It needs at least {count} characters.": "Das Passwort ist zu kurz. Es braucht mindestens {count} Zeichen.",
  "text: There have been too many attempts. Try again later.": "Zu viele Versuche. Versuche es später noch einmal.",
  "text: There's already a game at that time and place.": "Zu dieser Zeit gibt es dort schon ein Spiel.",
  "text: This game has a score, so it can't be changed.": "Dieses Spiel hat ein Ergebnis und kann nicht geändert werden.",
  "text: This game is already on.": "Dieses Spiel ist schon angesetzt.",
  "text: This game is over.": "Dieses Spiel ist vorbei.",
  "text: This link has been used or has expired.": "Dieser Link wurde schon benutzt oder ist abgelaufen.",
  "text: This result is final, since it's over a week old.": "Dieses Ergebnis ist endgültig, weil es über eine Woche alt ist.",
  "text: This site can't send email yet.": "Diese Seite kann noch keine E-Mails senden.",
  "text: This site has no room to save that. Please try again later.": "Zum Speichern fehlt der Platz. Bitte versuche es später noch einmal.",
  "text: Those details don't match an account.": "Diese Angaben passen zu keinem Konto.",
  "text: You aren't allowed to do that.": "Das darfst du nicht.",
  "text: You don't have enough storage left for that.": "Dafür reicht dein Speicherplatz nicht.",
  "text: You sign in with your organization's account, so you can't add another way to sign in.": "Du meldest dich mit dem Konto deiner Organisation an und kannst keine weitere Anmeldeart hinzufügen.",
  "text: You've already been invited. To choose a password, open the link in your invitation. If that's lost or has expired, ask to be invited again.": "Du wurdest schon eingeladen. Öffne den Link in der Einladung, um ein Passwort zu wählen. Ist er verloren oder abgelaufen, bitte um eine neue Einladung.",
  "text: Your account has been created. Please sign in.": "Dein Konto wurde erstellt. Bitte melde dich an.",
  "text: The players to be dealt have changed. Look again, and then confirm.": "Wer eingeteilt wird, hat sich geändert. Sieh noch einmal nach und bestätige dann.",
  "text: The score or the sides have just changed. Look again.": "Das Ergebnis oder die Teams haben sich gerade geändert. Sieh noch einmal nach.",
  "text: Guest": "Gast",
  "text: Add a guest": "Gast hinzufügen",
  "text: New guest": "Neuer Gast",
  "text: A guest needs no email address, and stays in the group for later weeks.": "Gäste brauchen keine E-Mail-Adresse und bleiben auch für spätere Wochen in der Gruppe.",
  "text: Their languages, if known": "Sprachen, falls bekannt",
  "text: Add and tick": "Hinzufügen und eintragen",
  "text: Someone already has that name. If it's the same person, tick them. If not, add an initial.": "Diesen Namen hat schon jemand. Ist es dieselbe Person, trage sie ein. Sonst ergänze einen Anfangsbuchstaben.",
  "text: Change name or languages": "Name oder Sprachen ändern",
  "text: That can only be done for a guest.": "Das geht nur bei Gästen.",
  "text: Name their friend": "Begleitung wählen",
  "site/src/wording.Say.friend_for: A friend beside {name}": "Jemand an der Seite von {name}",
  "text: This replaces any earlier request. It only counts if the friend names the guest too.": "Das ersetzt einen etwaigen früheren Wunsch. Es gilt nur, wenn die Person auch den Gast wählt.",
  "text: Choose someone else": "Jemand anderen wählen",
  "text: Nobody is shown a guest's request, or whether there is one. Not even you.": "Niemand sieht den Wunsch eines Gastes oder ob es einen gibt. Auch du nicht.",
  "text: Clear any request": "Etwaigen Wunsch löschen",
  "text: Saved. It won't be shown again.": "Gespeichert. Es wird nicht wieder angezeigt.",
  "text: Choose someone other than the guest.": "Wähle jemand anderen als den Gast.",
  "site/src/wording.Say.nobody_to_confirm: {side} has only guests, so it has nobody to confirm the score. The score waits.": "Bei {side} spielen nur Gäste, also kann dort niemand das Ergebnis bestätigen. Es bleibt vorerst offen.",
  "text: Both have a side in the game on {day}, so the games can't be handed over.": "Beide sind beim Spiel am {day} in einem Team. Die Spiele können daher nicht übertragen werden.",
  "text: The names or the games have changed. Look again, and then confirm.": "Die Namen oder die Spiele haben sich geändert. Sieh noch einmal nach und bestätige dann.",
  "text: Hand over their games": "Spiele übertragen",
  "site/src/wording.Say.who_gets_games_of: Who gets the games of the guest {name}?": "Wer bekommt die Spiele von Gast {name}?",
  "site/src/wording.Say.hand_over: Hand the games of the guest {guest} to {receiver}?": "Die Spiele von Gast {guest} an {receiver} übertragen?",
  "text: Use this when a guest has joined, or was written down twice.": "Das ist für Gäste, die jetzt ein Konto haben oder doppelt eingetragen wurden.",
  "text: Choose a player": "Person wählen",
  "text: The games have been handed over. Friends must name each other again.": "Die Spiele wurden übertragen. Wer zusammen spielen will, muss sich erneut gegenseitig wählen.",
  "text: This guest has no games.": "Dieser Gast hat keine Spiele.",
  "text: The guest will be removed, with any friend request of theirs or for them. Friends must name each other again.": "Der Gast wird entfernt, ebenso etwaige Wünsche von ihm oder für ihn. Wer zusammen spielen will, muss sich erneut gegenseitig wählen.",
  "text: This can't be undone.": "Das lässt sich nicht rückgängig machen.",
  "text: Hand over": "Übertragen",
  "text: Ticked, with no side": "Eingetragen, ohne Team",
  "site/src/wording.Say.both_have_a_side: Both have a side in the game on {day}, so the games can''t be handed over.": "Beide sind beim Spiel am {day} in einem Team. Die Spiele können daher nicht übertragen werden.",
  "text: Games from guests": "Spiele von Gästen",
  "site/src/wording.Say.handed_over_by: {name} handed over the games of the guest {guest}": "{name} hat die Spiele von Gast {guest} übertragen",
  "site/src/wording.Say.taken_off_by: {name} took {player} off": "{name} hat {player} aus dem Team genommen",
  "text: That player has no side in this game.": "Diese Person ist bei diesem Spiel in keinem Team.",
  "text: That player is ticked, so they can't be taken off.": "Diese Person ist eingetragen und kann daher nicht aus dem Team genommen werden.",
  "text: The last player on a side can't be taken off.": "Die letzte Person eines Teams kann nicht herausgenommen werden.",
  "site/src/wording.Say.take_off: Take off {name}": "{name} entfernen",
  "site/src/wording.Say.ask_to_take_off: Take {name} off their side?": "{name} aus dem Team nehmen?",
  "text: Take off": "Entfernen",
  "text: Take them off": "Aus dem Team nehmen",
  "text: Nobody else will move. This player will earn nothing from the game, and everyone will see that you took them off.": "Alle anderen bleiben in ihrem Team. Diese Person bekommt für das Spiel keine Punkte, und alle sehen, dass du sie herausgenommen hast.",
  "site/src/wording.Say.friend_has_left: You named {name}, who has left the group. If they''ve been added again, name them again.": "Du hast {name} gewählt, aber diese Person hat die Gruppe verlassen. Falls sie neu hinzugefügt wurde, wähle sie noch einmal.",
  "text: That address belongs to {name}, who has been invited. Someone without their own address can play as a guest.": "Diese Adresse gehört {name} und hat schon eine Einladung bekommen. Wer keine eigene Adresse hat, kann als Gast mitspielen.",
  "text: That name has a hidden character that forces the direction of its letters. Type it instead of pasting it.": "Dieser Name enthält ein unsichtbares Zeichen, das die Schreibrichtung erzwingt. Tippe ihn ein, statt ihn einzufügen."
}
