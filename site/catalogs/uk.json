{
  "deps/extra/data_table/data_table.Say.table_search: Search": "Пошук",
  "deps/extra/data_table/data_table.Say.table_filter: Filter by {column}": "Фільтр: {column}",
  "deps/extra/data_table/data_table.Say.table_filter_in_use: Filter by {column} ({count, number})": "Фільтр: {column} ({count, number})",
  "deps/extra/data_table/data_table.Say.table_yes: Yes": "Так",
  "deps/extra/data_table/data_table.Say.table_no: No": "Ні",
  "deps/extra/data_table/data_table.Say.table_number: {n, number}": "{n, number}",
  "deps/extra/data_table/data_table.Say.table_reset: Reset": "Скинути",
  "deps/extra/data_table/data_table.Say.table_columns: Columns": "Стовпці",
  "deps/extra/data_table/data_table.Say.table_resize: Resize {column}": "Змінити ширину: {column}",
  "deps/extra/data_table/data_table.Say.table_sort: Sort by": "Сортувати за",
  "deps/extra/data_table/data_table.Say.table_unsorted: Default order": "Звичайний порядок",
  "deps/extra/data_table/data_table.Say.table_ascending: {column}, ascending": "{column}, за зростанням",
  "deps/extra/data_table/data_table.Say.table_descending: {column}, descending": "{column}, за спаданням",
  "deps/extra/data_table/data_table.Say.table_sort_rank: {column}, sort {rank, number}": "{column}, сортування {rank, number}",
  "deps/extra/data_table/data_table.Say.table_blank: (blank)": "(порожньо)",
  "deps/extra/data_table/data_table.Say.table_loading: Loading…": "Завантаження…",
  "deps/extra/data_table/data_table.Say.table_no_rows: Nothing here yet": "Тут ще нічого немає",
  "deps/extra/data_table/data_table.Say.table_no_matches: No results": "Нічого не знайдено",
  "deps/extra/data_table/data_table.Say.table_no_matches_hint: Try other words, or fewer filters.": "Спробуйте інші слова або менше фільтрів.",
  "deps/extra/data_table/data_table.Say.table_clear_filters: Clear filters": "Очистити фільтри",
  "deps/extra/data_table/data_table.Say.table_select_row: Select {row}": "Вибрати {row}",
  "deps/extra/data_table/data_table.Say.table_select_page: Select all rows shown": "Вибрати всі показані рядки",
  "deps/extra/data_table/data_table.Say.table_select_all: Select all {total, number}": "Вибрати всі {total, number}",
  "deps/extra/data_table/data_table.Say.table_selected: {count, number} of {total, number} selected": "Вибрано {count, number} із {total, number}",
  "deps/extra/data_table/data_table.Say.table_clear_selection: Clear selection": "Скасувати вибір",
  "deps/extra/data_table/data_table.Say.table_showing: {first, number}–{last, number} of {total, number}": "{first, number}–{last, number} із {total, number}",
  "deps/extra/data_table/data_table.Say.table_page_size: Rows per page": "Рядків на сторінці",
  "deps/extra/data_table/pagination.Say.pagination_pages: Pages": "Сторінки",
  "deps/extra/data_table/pagination.Say.pagination_page: Page {page, number}": "Сторінка {page, number}",
  "deps/extra/data_table/pagination.Say.pagination_number: {page, number}": "{page, number}",
  "deps/extra/data_table/pagination.Say.pagination_previous: Previous page": "Попередня сторінка",
  "deps/extra/data_table/pagination.Say.pagination_next: Next page": "Наступна сторінка",
  "site/src/wording.Say.coming_count: {count, plural, =0 {Nobody has ticked yet} one {# player is coming} other {# players are coming}}": "{count, plural, =0 {Ще ніхто не записався} one {Прийде # гравець} few {Прийдуть # гравці} many {Прийдуть # гравців} other {Прийде # гравця}}",
  "site/src/wording.Say.coming_on: I''m coming on {day}": "Я прийду: {day}",
  "site/src/wording.Say.untick: Untick {name}": "Скасувати запис: {name}",
  "site/src/wording.Say.player_count: {count, plural, one {# player} other {# players}}": "{count, plural, one {# гравець} few {# гравці} many {# гравців} other {# гравця}}",
  "site/src/wording.Say.your_side: Your side: {side}": "Ваша команда: {side}",
  "site/src/wording.Say.waiting_for_side: Waiting for the organizer to give them a side: {names}": "Чекають, поки організатор дасть їм команду: {names}",
  "site/src/wording.Say.full_deal_by: Full deal by {name}": "Повний поділ: {name}",
  "site/src/wording.Say.latecomers_added_by: Latecomers added by {name}": "Додавання тих, хто спізнився: {name}",
  "site/src/wording.Say.confirmed_by: Confirmed by {names}.": "Підтвердили: {names}.",
  "site/src/wording.Say.reported_by: {name} gave this score. It counts once a player from the other side confirms it.": "Рахунок від гравця {name}. Його буде зараховано, коли підтвердить гравець іншої команди.",
  "site/src/wording.Say.score_needed: {day}: your side still has to confirm the score.": "{day}: ваша команда ще має підтвердити рахунок.",
  "site/src/wording.Say.season: Season {years}": "Сезон {years}",
  "site/src/wording.Say.strength: {points} points per game in all": "Разом очок за гру: {points}",
  "site/src/wording.Say.without_side: Not on a side, so they get no result: {names}": "Без команди, тому без результату: {names}",
  "site/src/wording.Say.ticked_count: {count, plural, one {# player ticked} other {# players ticked}}": "{count, plural, one {Записався # гравець} few {Записалися # гравці} many {Записалося # гравців} other {Записалося # гравця}}",
  "site/src/wording.Say.manage: Manage {name}": "Керувати: {name}",
  "site/src/wording.Say.give_role: Change role to {role}": "Змінити роль: {role}",
  "site/src/wording.Say.day: {weekday}, {date}": "{weekday}, {date}",
  "document: Drop-in Football": "Drop-in Football",
  "text: Keep mine": "Залишити моє",
  "text: Use theirs": "Узяти їхнє",
  "text: This changed while you were editing.": "Це змінилося, поки ви редагували.",
  "text: This isn't valid.": "Недійсне значення.",
  "text: Enter a whole number.": "Введіть ціле число.",
  "text: Enter a date.": "Введіть дату.",
  "text: Enter a time.": "Введіть час.",
  "text: Choose one of the options.": "Виберіть один із варіантів.",
  "text: Part of this form may not have loaded. Continue anyway?": "Частина форми могла не завантажитися. Продовжити?",
  "text: This form hasn't finished loading. Please try again.": "Форма ще завантажується. Спробуйте ще раз.",
  "text: This page changed before you could answer “{text}”": "Сторінка змінилася, перш ніж ви відповіли на «{text}»",
  "text: Signing out. Please keep this page open while your changes are sent.": "Вихід. Не закривайте сторінку, поки надсилаються зміни.",
  "text: You're signed out on this device. Waiting for the server.": "Ви вийшли на цьому пристрої. Чекаємо на сервер.",
  "text: There's nothing at this address.": "За цією адресою нічого немає.",
  "text: That wasn't saved, because the server can't be reached. Please try again.": "Не збережено, бо сервер недоступний. Спробуйте ще раз.",
  "text: Something wasn't saved, because you were being signed in or out. Please try again.": "Щось не збереглося, бо ви саме входили або виходили. Спробуйте ще раз.",
  "text: {reason} An earlier try may have been saved, so please check.": "{reason} Попередня спроба могла зберегтися, тож перевірте.",
  "text: Part of it may have been done, so please check.": "Частину могло бути виконано, тож перевірте.",
  "text: That wasn't saved, because this has changed since you opened it. Please check it and try again.": "Не збережено, бо це змінилося, відколи ви його відкрили. Перевірте і спробуйте ще раз.",
  "text: A change wasn't kept, because its item has been closed, replaced or removed.": "Зміну не збережено, бо її запис закрито, замінено або видалено.",
  "text: Waiting for the server. Please keep this page open.": "Чекаємо на сервер. Не закривайте сторінку.",
  "text: This page couldn't be brought up to date. It will keep trying.": "Не вдалося оновити сторінку. Спроби тривають.",
  "text: It will keep trying.": "Спроби тривають.",
  "text: That was saved, but this page couldn't be brought up to date. {reason}": "Збережено, але сторінку не вдалося оновити. {reason}",
  "text: A change made by the previous account may or may not have been saved.": "Невідомо, чи збереглася зміна з попереднього акаунта.",
  "text: Your last change may not have been saved before you left. Please check.": "Остання зміна могла не зберегтися, перш ніж ви пішли. Перевірте.",
  "text: Your last change wasn't saved before you left.": "Остання зміна не збереглася, перш ніж ви пішли.",
  "text: There have been too many tries. Please wait a while, and try again.": "Забагато спроб. Зачекайте і спробуйте ще раз.",
  "text: Your earlier try was saved, so this one wasn't sent. Please check.": "Попередню спробу збережено, тому цю не надіслано. Перевірте.",
  "text: Your earlier try may have been saved, so this one wasn't sent. Please check, and try again if you still need to.": "Попередня спроба могла зберегтися, тому цю не надіслано. Перевірте і за потреби повторіть.",
  "text: That didn't get through, and wasn't saved. Please try again.": "Не надіслано й не збережено. Спробуйте ще раз.",
  "text: This page is out of date. Please reload it.": "Сторінка застаріла. Перезавантажте її.",
  "text: That was saved, but this page is out of date. Please reload it.": "Збережено, але сторінка застаріла. Перезавантажте її.",
  "text: That was saved, but the server's reply was lost. Please reload the page.": "Збережено, але відповідь сервера втрачено. Перезавантажте сторінку.",
  "text: The server isn't answering, so your change may not have been saved. This page will keep checking.": "Сервер не відповідає, тож зміна могла не зберегтися. Сторінка перевірятиме далі.",
  "text: The change that this page was checking on was saved after all.": "Зміну, яку перевіряла сторінка, усе ж збережено.",
  "text: That was the same as your earlier try, so it's been saved only once.": "Це те саме, що й попередня спроба, тож збережено лише раз.",
  "text: The server refused to sign you out, so you may still be signed in.": "Сервер відхилив вихід, тож ви, можливо, досі в акаунті.",
  "text: The server didn't answer. Please try again.": "Сервер не відповів. Спробуйте ще раз.",
  "text: You're signed in now. Please try again.": "Тепер ви ввійшли. Спробуйте ще раз.",
  "text: Done": "Готово",
  "text: Dismiss": "Закрити",
  "text: Enter the year in full.": "Введіть рік повністю.",
  "text: That could be two numbers. Write {whole} or {decimal}.": "Це можна прочитати двояко. Напишіть {whole} або {decimal}.",
  "text: You typed {typed}, which this field would take for {value}.": "Ви ввели {typed}, а поле прочитає це як {value}.",
  "text: This changed to “{text}” while you were editing.": "Поки ви редагували, це змінилося на «{text}».",
  "text: This page has changed, and your text may not have been saved. You had typed: “{text}”": "Сторінка змінилася, і ваш текст міг не зберегтися. Ви ввели: «{text}»",
  "text: This page changed as it loaded, so nothing was done. Please try again.": "Сторінка змінилася під час завантаження, тож нічого не зроблено. Спробуйте ще раз.",
  "text: Some of what you typed was missed while the form was busy. Please check the form before you send it.": "Частину введеного пропущено, поки форма була зайнята. Перевірте її перед надсиланням.",
  "text: The form was busy, so it didn't take what you typed: “{text}”": "Форма була зайнята й не прийняла введене: «{text}»",
  "text: The form was busy, so your last press didn't count.": "Форма була зайнята, тож останнє натискання не враховано.",
  "text: This is required.": "Це обов’язкове поле.",
  "text: Some changes haven't been saved. Sign out anyway?": "Деякі зміни не збережено. Усе одно вийти?",
  "text: That changed just as you pressed it, so nothing was done. Please check it and press again.": "Це змінилося саме під час натискання, тож нічого не зроблено. Перевірте й натисніть ще раз.",
  "text: Please sign in.": "Будь ласка, увійдіть.",
  "text: The server refused that.": "Сервер це відхилив.",
  "text: Something went wrong.": "Щось пішло не так.",
  "text: The server can't be reached. Please try again.": "Сервер недоступний. Спробуйте ще раз.",
  "text: This may or may not have been saved. Please check.": "Невідомо, чи це збереглося. Перевірте.",
  "text: This page did not load fully.": "Сторінка завантажилася не повністю.",
  "text: Reload": "Перезавантажити",
  "text: (what you haven't saved will be lost)": "(незбережене буде втрачено)",
  "text: What you had typed here has been put back.": "Введене вами відновлено.",
  "text: Enter a place of up to 100 characters.": "Введіть місце, до 100 символів.",
  "text: Keep the note to 500 characters.": "Примітка може мати до 500 символів.",
  "text: Keep the languages to 100 characters.": "Перелік мов може мати до 100 символів.",
  "text: Enter a name of up to 40 characters.": "Введіть ім’я, до 40 символів.",
  "text: Choose from 1 to 52 weeks.": "Виберіть від 1 до 52 тижнів.",
  "text: Enter from 0 to 99 goals.": "Введіть від 0 до 99 голів.",
  "text: Your password has been changed.": "Пароль змінено.",
  "text: Password": "Пароль",
  "text: Current password": "Поточний пароль",
  "text: New password": "Новий пароль",
  "text: Change password": "Змінити пароль",
  "text: Your profile has been saved.": "Профіль збережено.",
  "text: What other players see": "Що бачать інші гравці",
  "text: Name": "Ім’я",
  "text: Languages you speak": "Ваші мови",
  "text: Save": "Зберегти",
  "text: Your account": "Ваш акаунт",
  "text: Back to the games": "Назад до ігор",
  "text: I'm coming": "Я прийду",
  "text: Tick someone else": "Записати когось іншого",
  "text: Add latecomers": "Додати тих, хто спізнився",
  "text: Deal the sides": "Поділити на команди",
  "text: Deal again": "Поділити заново",
  "text: Who will be dealt": "Кого буде розподілено",
  "text: They'll get the most even sides that keep friends together.": "З них буде складено найрівніші команди, у яких друзі залишаються разом.",
  "text: Deal and publish": "Поділити й опублікувати",
  "text: Everyone will see the sides at once, and that you dealt them.": "Усі одразу побачать склади і те, що поділ зробили ви.",
  "text: Deals so far": "Історія поділів",
  "text: Everyone who already has a side keeps it.": "Хто вже має команду, залишається в ній.",
  "text: Cancel": "Скасувати",
  "text: A friend beside you": "Друг поруч",
  "text: Remove": "Прибрати",
  "text: Name a friend": "Вибрати друга",
  "text: If you name each other, you'll be dealt to the same side every week. Sides that are already out stay as they are.": "Якщо ви виберете одне одного, то щотижня будете в одній команді. Уже опубліковані склади не зміняться.",
  "text: The sides may let others guess when two people have named each other.": "За складами інші можуть здогадатися, що двоє людей вибрали одне одного.",
  "text: Only you can see this, so tell your friend yourself.": "Це бачите лише ви, тож скажіть другові самі.",
  "text: Called off": "Скасовано",
  "text: No result yet": "Результату ще немає",
  "text: This game has been called off.": "Цю гру скасовано.",
  "text: The sides aren't out yet. The organizer can deal them once three players are coming.": "Складів ще немає. Організатор зможе поділити гравців, коли запишуться троє.",
  "text: Games": "Ігри",
  "text: No game is planned yet.": "Ігор ще не заплановано.",
  "text: Your season": "Ваш сезон",
  "text: Other weeks": "Інші тижні",
  "text: Recent games": "Останні ігри",
  "text: Next game": "Наступна гра",
  "text: Language": "Мова",
  "text: Sign in again": "Увійти знову",
  "text: Invited": "Запрошено",
  "text: Disabled": "Заблоковано",
  "text: Enable": "Розблокувати",
  "text: Disable": "Заблокувати",
  "text: Withdraw the invitation": "Відкликати запрошення",
  "text: People": "Люди",
  "text: The invitation is on its way.": "Запрошення надсилається.",
  "text: Invite someone": "Запросити людину",
  "text: You can tick them for a game at once, even before they accept.": "Її можна одразу записати на гру, ще до прийняття запрошення.",
  "text: Their name": "Ім’я",
  "text: Their email": "Ел. пошта",
  "text: Their role": "Роль",
  "text: An admin can demote or disable any other admin, including you.": "Адміністратор може понизити або заблокувати будь-якого іншого адміністратора, зокрема вас.",
  "text: Invite": "Запросити",
  "text: Email": "Ел. пошта",
  "text: Role": "Роль",
  "text: Account": "Акаунт",
  "text: Player": "Гравець",
  "text: Organizer": "Організатор",
  "text: Admin": "Адміністратор",
  "text: Nobody was found.": "Нікого не знайдено.",
  "text: not coming": "не прийде",
  "text: Orange": "Помаранчеві",
  "text: Blue": "Сині",
  "text: Position": "Місце",
  "text: Points": "Очки",
  "text: Played": "Ігри",
  "text: Points per game": "Очки за гру",
  "text: Forgot your password?": "Забули пароль?",
  "text: Send a link": "Надіслати посилання",
  "text: If that address has an account, a link is on its way. We send at most one every ten minutes. If your invitation has expired, ask to be invited again.": "Якщо для цієї адреси є акаунт, посилання вже надсилається. Ми надсилаємо не більше одного за десять хвилин. Якщо запрошення прострочене, попросіть нове.",
  "text: Back": "Назад",
  "text: Choose a password": "Виберіть пароль",
  "text: Your password has been set.": "Пароль встановлено.",
  "text: Sign in with it": "Увійти з ним",
  "text: Set password": "Встановити пароль",
  "text: Get a new link": "Отримати нове посилання",
  "text: Delete this game?": "Видалити цю гру?",
  "text: Its ticks will be lost. To tell people that it's off, call it off instead.": "Записи на неї буде втрачено. Щоб люди знали, що гри не буде, краще скасуйте її.",
  "text: Delete": "Видалити",
  "text: Manage game": "Керувати грою",
  "text: Change time or place": "Змінити час або місце",
  "text: Call off": "Скасувати гру",
  "text: Put back on": "Відновити гру",
  "text: Delete game": "Видалити гру",
  "text: Plan games": "Запланувати ігри",
  "text: Number of weeks": "Кількість тижнів",
  "text: Add to the schedule": "Додати до розкладу",
  "text: Day": "День",
  "text: Kickoff": "Початок",
  "text: Place": "Місце",
  "text: Note": "Примітка",
  "text: Result": "Результат",
  "text: What was the score?": "Який рахунок?",
  "text: Suggest a correction": "Запропонувати виправлення",
  "text: Not confirmed yet": "Ще не підтверджено",
  "text: Suggested correction": "Запропоноване виправлення",
  "text: Confirm this score": "Підтвердити рахунок",
  "text: Keep the result": "Залишити результат",
  "text: Give another score": "Ввести інший рахунок",
  "text: Withdraw": "Відкликати",
  "text: Send the score": "Надіслати рахунок",
  "text: Won": "Перемога",
  "text: Drawn": "Нічия",
  "text: Lost": "Поразка",
  "text: Standings": "Таблиця",
  "text: Sign out": "Вийти",
  "text: Welcome": "Ласкаво просимо",
  "text: Sign in": "Увійти",
  "text: Create an account": "Створити акаунт",
  "text: Your session has ended.": "Ваш сеанс завершився.",
  "text: Continue as a visitor": "Продовжити без входу",
  "text: Your account may have been created. If you can't sign in, try again.": "Акаунт, можливо, створено. Якщо не вдається ввійти, спробуйте ще раз.",
  "text: We've emailed you a code.": "Ми надіслали код на вашу пошту.",
  "text: Code": "Код",
  "text: Join": "Приєднатися",
  "text: The standings begin with the first confirmed score.": "Таблиця з’явиться після першого підтвердженого рахунку.",
  "text: Everyone on a side gets 3 points for a win, and 1 for a draw.": "Кожен у команді отримує 3 очки за перемогу та 1 за нічию.",
  "text: This season's games": "Ігри цього сезону",
  "text: Goal difference": "Різниця голів",
  "text: Last five": "Останні п’ять",
  "text: Come when you can. Every game counts.": "Приходьте, коли можете. Кожна гра важлива.",
  "text: Tick the weeks that you're coming.": "Позначайте тижні, коли прийдете.",
  "text: Name a friend to play beside you, perhaps to interpret.": "Виберіть друга, який гратиме поруч і, можливо, перекладатиме.",
  "text: Get fresh, fair sides every week.": "Щотижня нові, рівні команди.",
  "text: Your points follow you all season.": "Ваші очки з вами весь сезон.",
  "text: No matches": "Немає збігів",
  "text: Suggestions": "Підказки",
  "text: OK": "Гаразд",
  "text: Notifications": "Сповіщення",
  "text: This browser is too old for this page, so parts of it may not work.": "Цей браузер застарий, тож частина сторінки може не працювати.",
  "text: A game can't be deleted once its sides are published.": "Гру з опублікованими складами не можна видалити.",
  "text: A password has to be 1 to 4,096 bytes.": "Пароль має містити від 1 до 4096 байтів.",
  "text: A service that this site needs isn't available. Please try again.": "Потрібна сайту служба недоступна. Спробуйте ще раз.",
  "text: Games can be planned up to a year ahead.": "Ігри можна планувати щонайбільше на рік уперед.",
  "text: It takes at least three players to deal sides.": "Для поділу потрібно щонайменше троє гравців.",
  "text: Name someone other than yourself.": "Виберіть когось, крім себе.",
  "text: No score is waiting to be confirmed.": "Жоден рахунок не чекає на підтвердження.",
  "text: Nobody is waiting for a side.": "Ніхто не чекає на команду.",
  "text: Only a player on one of the sides can give the score.": "Рахунок може ввести лише гравець однієї з команд.",
  "text: Only an organizer can do that.": "Це може лише організатор.",
  "text: Only an organizer can withdraw someone else's score.": "Чужий рахунок може відкликати лише організатор.",
  "text: Sign in again first.": "Спершу ввійдіть знову.",
  "text: Someone already has that name. Add an initial or a nickname.": "Таке ім’я вже є. Додайте ініціал або прізвисько.",
  "text: That account has been disabled.": "Цей акаунт заблоковано.",
  "text: That account needs a code to sign in, and this page can't take one.": "Для входу в цей акаунт потрібен код, а ця сторінка його не приймає.",
  "text: That code is wrong or has expired.": "Код неправильний або прострочений.",
  "text: That didn't go through, because this has changed since you saw it. Please check it and try again.": "Не вийшло, бо це тим часом змінилося. Перевірте і спробуйте ще раз.",
  "text: That email address already has an account. If it's yours, sign in.": "Для цієї адреси вже є акаунт. Якщо він ваш, увійдіть.",
  "text: That game isn't on the schedule.": "Цієї гри немає в розкладі.",
  "text: That isn't a valid email address.": "Недійсна адреса ел. пошти.",
  "text: That isn't a valid name or email address.": "Недійсне ім’я або адреса ел. пошти.",
  "text: That isn't your current password.": "Це не ваш поточний пароль.",
  "text: That isn't your password.": "Це не ваш пароль.",
  "text: That name or email address already has an account.": "Для цього імені або адреси вже є акаунт.",
  "text: That name or email address already has an account. If it's yours, sign in.": "Для цього імені або адреси вже є акаунт. Якщо він ваш, увійдіть.",
  "text: That password is too common.": "Цей пароль надто поширений.",
  "text: That person isn't in the group.": "Цієї людини немає в групі.",
  "text: That time has already passed.": "Цей час уже минув.",
  "text: The game hasn't kicked off yet.": "Гра ще не почалася.",
  "text: The password can't be the name that you sign in with.": "Пароль не може збігатися з іменем для входу.",
  "text: The password is too long. It can be at most {count} bytes.": "Пароль задовгий. Найбільша кількість байтів: {count}.",
  "text: The password is too long. It can have at most {count} characters.": "Пароль задовгий. Найбільша кількість символів: {count}.",
  "text: The password is too short. It needs at least {count} characters.": "Пароль закороткий. Найменша кількість символів: {count}.",
  "text: There have been too many attempts. Try again later.": "Забагато спроб. Спробуйте пізніше.",
  "text: There's already a game at that time and place.": "У цей час і в цьому місці вже є гра.",
  "text: This game has a score, so it can't be changed.": "Ця гра має рахунок, тому її не можна змінити.",
  "text: This game is already on.": "Ця гра вже в розкладі.",
  "text: This game is over.": "Ця гра закінчилася.",
  "text: This link has been used or has expired.": "Посилання вже використане або прострочене.",
  "text: This result is final, since it's over a week old.": "Цей результат остаточний, бо йому понад тиждень.",
  "text: This site can't send email yet.": "Сайт ще не може надсилати листи.",
  "text: This site has no room to save that. Please try again later.": "На сайті немає місця, щоб це зберегти. Спробуйте пізніше.",
  "text: Those details don't match an account.": "Ці дані не відповідають жодному акаунту.",
  "text: You aren't allowed to do that.": "Вам не дозволено це робити.",
  "text: You don't have enough storage left for that.": "Для цього вам бракує місця у сховищі.",
  "text: You sign in with your organization's account, so you can't add another way to sign in.": "Ви входите через акаунт організації, тож не можете додати інший спосіб входу.",
  "text: You've already been invited. To choose a password, open the link in your invitation. If that's lost or has expired, ask to be invited again.": "Вас уже запрошено. Щоб вибрати пароль, відкрийте посилання із запрошення. Якщо воно загубилося або прострочене, попросіть нове.",
  "text: Your account has been created. Please sign in.": "Акаунт створено. Будь ласка, увійдіть.",
  "text: The players to be dealt have changed. Look again, and then confirm.": "Список гравців для поділу змінився. Перегляньте його ще раз і підтвердьте.",
  "text: The score or the sides have just changed. Look again.": "Рахунок або склади щойно змінилися. Перегляньте ще раз.",
  "text: Guest": "Гість",
  "text: Add a guest": "Додати гостя",
  "text: New guest": "Новий гість",
  "text: A guest needs no email address, and stays in the group for later weeks.": "Гостю не потрібна електронна адреса, і він залишається в групі на наступні тижні.",
  "text: Their languages, if known": "Мови, якщо відомо",
  "text: Add and tick": "Додати й записати",
  "text: Someone already has that name. If it's the same person, tick them. If not, add an initial.": "Це ім’я вже зайняте. Якщо це та сама людина, запишіть її. Якщо ні, додайте ініціал.",
  "text: Change name or languages": "Змінити ім’я або мови",
  "text: That can only be done for a guest.": "Це можна зробити лише для гостя.",
  "text: Name their friend": "Вибрати друга для гостя",
  "site/src/wording.Say.friend_for: A friend beside {name}": "Друг поруч із гостем {name}",
  "text: This replaces any earlier request. It only counts if the friend names the guest too.": "Це замінить попередній вибір, якщо він був. Вибір діє, лише якщо друг теж вибере гостя.",
  "text: Choose someone else": "Вибрати когось іншого",
  "text: Nobody is shown a guest's request, or whether there is one. Not even you.": "Ніхто не бачить, кого вибрав гість і чи вибрав узагалі. Навіть ви.",
  "text: Clear any request": "Скасувати вибір, якщо він є",
  "text: Saved. It won't be shown again.": "Збережено. Більше це не показуватиметься.",
  "text: Choose someone other than the guest.": "Виберіть когось іншого, а не самого гостя.",
  "site/src/wording.Say.nobody_to_confirm: {side} has only guests, so it has nobody to confirm the score. The score waits.": "{side}: у команді лише гості, тож підтвердити рахунок нікому. Рахунок чекатиме.",
  "text: Both have a side in the game on {day}, so the games can't be handed over.": "Обоє мають команду в грі {day}, тому передати ігри не можна.",
  "text: The names or the games have changed. Look again, and then confirm.": "Імена або ігри змінилися. Перегляньте ще раз і підтвердьте.",
  "text: Hand over their games": "Передати ігри",
  "site/src/wording.Say.who_gets_games_of: Who gets the games of the guest {name}?": "Хто отримає ігри гостя {name}?",
  "site/src/wording.Say.hand_over: Hand the games of the guest {guest} to {receiver}?": "Передати ігри гостя {guest} гравцеві {receiver}?",
  "text: Use this when a guest has joined, or was written down twice.": "Це потрібно, коли гість створив акаунт або його записали двічі.",
  "text: Choose a player": "Вибрати гравця",
  "text: The games have been handed over. Friends must name each other again.": "Ігри передано. Друзі мають знову вибрати одне одного.",
  "text: This guest has no games.": "У цього гостя немає ігор.",
  "text: The guest will be removed, with any friend request of theirs or for them. Friends must name each other again.": "Гостя буде видалено разом із його вибором друга та виборами тих, хто вибрав його. Друзі мають знову вибрати одне одного.",
  "text: This can't be undone.": "Цю дію не можна скасувати.",
  "text: Hand over": "Передати",
  "text: Ticked, with no side": "Записано, без команди",
  "site/src/wording.Say.both_have_a_side: Both have a side in the game on {day}, so the games can''t be handed over.": "Обоє мають команду в грі {day}, тому передати ігри не можна.",
  "text: Games from guests": "Ігри від гостей",
  "site/src/wording.Say.handed_over_by: {name} handed over the games of the guest {guest}": "Ігри гостя {guest} передано. Хто передав: {name}",
  "site/src/wording.Say.taken_off_by: {name} took {player} off": "Гравця {player} прибрано з команди. Хто прибрав: {name}",
  "text: That player has no side in this game.": "Цей гравець не має команди в цій грі.",
  "text: That player is ticked, so they can't be taken off.": "Цього гравця записано на гру, тому його не можна прибрати з команди.",
  "text: The last player on a side can't be taken off.": "Не можна прибрати останнього гравця команди.",
  "site/src/wording.Say.take_off: Take off {name}": "Прибрати: {name}",
  "site/src/wording.Say.ask_to_take_off: Take {name} off their side?": "Прибрати гравця {name} з команди?",
  "text: Take off": "Прибрати",
  "text: Take them off": "Прибрати з команди",
  "text: Nobody else will move. This player will earn nothing from the game, and everyone will see that you took them off.": "Усі інші залишаться у своїх командах. Цей гравець нічого не отримає за гру, і всі побачать, що його прибрали ви.",
  "site/src/wording.Say.friend_has_left: You named {name}, who has left the group. If they''ve been added again, name them again.": "Ваш вибір — {name}, але ця людина залишила групу. Якщо її додали знову, виберіть її ще раз.",
  "text: That address belongs to {name}, who has been invited. Someone without their own address can play as a guest.": "На цю адресу вже запрошено іншу людину: {name}. Хто не має власної адреси, може грати як гість.",
  "text: That name has a hidden character that forces the direction of its letters. Type it instead of pasting it.": "У цьому імені є прихований символ, який примусово задає напрямок літер. Введіть ім’я вручну, а не вставляйте його."
}
