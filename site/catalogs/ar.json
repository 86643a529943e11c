{
  "deps/extra/data_table/data_table.Say.table_search: Search": "بحث",
  "deps/extra/data_table/data_table.Say.table_filter: Filter by {column}": "تصفية حسب {column}",
  "deps/extra/data_table/data_table.Say.table_filter_in_use: Filter by {column} ({count, number})": "تصفية حسب {column} ({count, number})",
  "deps/extra/data_table/data_table.Say.table_yes: Yes": "نعم",
  "deps/extra/data_table/data_table.Say.table_no: No": "لا",
  "deps/extra/data_table/data_table.Say.table_number: {n, number}": "{n, number}",
  "deps/extra/data_table/data_table.Say.table_reset: Reset": "إعادة ضبط",
  "deps/extra/data_table/data_table.Say.table_columns: Columns": "الأعمدة",
  "deps/extra/data_table/data_table.Say.table_resize: Resize {column}": "تغيير عرض {column}",
  "deps/extra/data_table/data_table.Say.table_sort: Sort by": "ترتيب حسب",
  "deps/extra/data_table/data_table.Say.table_unsorted: Default order": "الترتيب الافتراضي",
  "deps/extra/data_table/data_table.Say.table_ascending: {column}, ascending": "{column}، تصاعديًا",
  "deps/extra/data_table/data_table.Say.table_descending: {column}, descending": "{column}، تنازليًا",
  "deps/extra/data_table/data_table.Say.table_sort_rank: {column}, sort {rank, number}": "{column}، الترتيب {rank, number}",
  "deps/extra/data_table/data_table.Say.table_blank: (blank)": "(فارغ)",
  "deps/extra/data_table/data_table.Say.table_loading: Loading…": "جارٍ التحميل…",
  "deps/extra/data_table/data_table.Say.table_no_rows: Nothing here yet": "لا شيء هنا بعد",
  "deps/extra/data_table/data_table.Say.table_no_matches: No results": "لا نتائج",
  "deps/extra/data_table/data_table.Say.table_no_matches_hint: Try other words, or fewer filters.": "جرّب كلمات أخرى أو تصفية أقل.",
  "deps/extra/data_table/data_table.Say.table_clear_filters: Clear filters": "مسح التصفية",
  "deps/extra/data_table/data_table.Say.table_select_row: Select {row}": "تحديد {row}",
  "deps/extra/data_table/data_table.Say.table_select_page: Select all rows shown": "تحديد كل الصفوف المعروضة",
  "deps/extra/data_table/data_table.Say.table_select_all: Select all {total, number}": "تحديد الكل ({total, number})",
  "deps/extra/data_table/data_table.Say.table_selected: {count, number} of {total, number} selected": "تم تحديد {count, number} من {total, number}",
  "deps/extra/data_table/data_table.Say.table_clear_selection: Clear selection": "إلغاء التحديد",
  "deps/extra/data_table/data_table.Say.table_showing: {first, number}–{last, number} of {total, number}": "{first, number}–{last, number} من {total, number}",
  "deps/extra/data_table/data_table.Say.table_page_size: Rows per page": "الصفوف في الصفحة",
  "deps/extra/data_table/pagination.Say.pagination_pages: Pages": "الصفحات",
  "deps/extra/data_table/pagination.Say.pagination_page: Page {page, number}": "الصفحة {page, number}",
  "deps/extra/data_table/pagination.Say.pagination_number: {page, number}": "{page, number}",
  "deps/extra/data_table/pagination.Say.pagination_previous: Previous page": "الصفحة السابقة",
  "deps/extra/data_table/pagination.Say.pagination_next: Next page": "الصفحة التالية",
  "site/src/wording.Say.coming_count: {count, plural, =0 {Nobody has ticked yet} one {# player is coming} other {# players are coming}}": "{count, plural, =0 {لم يسجّل أحد بعد} one {سيحضر لاعب واحد} two {سيحضر لاعبان} few {سيحضر # لاعبين} many {سيحضر # لاعبًا} other {سيحضر # لاعب}}",
  "site/src/wording.Say.coming_on: I''m coming on {day}": "سأحضر يوم {day}",
  "site/src/wording.Say.untick: Untick {name}": "إلغاء حضور {name}",
  "site/src/wording.Say.player_count: {count, plural, one {# player} other {# players}}": "{count, plural, one {لاعب واحد} two {لاعبان} few {# لاعبين} many {# لاعبًا} other {# لاعب}}",
  "site/src/wording.Say.your_side: Your side: {side}": "فريقك: {side}",
  "site/src/wording.Say.waiting_for_side: Waiting for the organizer to give them a side: {names}": "بانتظار أن يضعهم المنظّم في فريق: {names}",
  "site/src/wording.Say.full_deal_by: Full deal by {name}": "توزيع كامل بواسطة {name}",
  "site/src/wording.Say.latecomers_added_by: Latecomers added by {name}": "إضافة المتأخرين بواسطة {name}",
  "site/src/wording.Say.confirmed_by: Confirmed by {names}.": "أكّدها {names}.",
  "site/src/wording.Say.reported_by: {name} gave this score. It counts once a player from the other side confirms it.": "هذه النتيجة من {name}. تُحتسب عندما يؤكّدها لاعب من الفريق الآخر.",
  "site/src/wording.Say.score_needed: {day}: your side still has to confirm the score.": "{day}: على فريقك تأكيد النتيجة.",
  "site/src/wording.Say.season: Season {years}": "موسم {years}",
  "site/src/wording.Say.strength: {points} points per game in all": "مجموع النقاط لكل مباراة: {points}",
  "site/src/wording.Say.without_side: Not on a side, so they get no result: {names}": "ليسوا في أي فريق، فلا تُحتسب لهم النتيجة: {names}",
  "site/src/wording.Say.ticked_count: {count, plural, one {# player ticked} other {# players ticked}}": "عدد المسجّلين: {count, number}",
  "site/src/wording.Say.manage: Manage {name}": "إدارة {name}",
  "site/src/wording.Say.give_role: Change role to {role}": "تغيير الدور إلى {role}",
  "site/src/wording.Say.day: {weekday}, {date}": "{weekday}، {date}",
  "document: Drop-in Football": "Drop-in Football",
  "text: Keep mine": "الاحتفاظ بنسختي",
  "text: Use theirs": "استخدام نسختهم",
  "text: This changed while you were editing.": "تغيّر هذا أثناء تعديلك.",
  "text: This isn't valid.": "هذا غير صالح.",
  "text: Enter a whole number.": "أدخل عددًا صحيحًا.",
  "text: Enter a date.": "أدخل تاريخًا.",
  "text: Enter a time.": "أدخل وقتًا.",
  "text: Choose one of the options.": "اختر أحد الخيارات.",
  "text: Part of this form may not have loaded. Continue anyway?": "ربما لم يُحمَّل جزء من النموذج. هل تريد المتابعة؟",
  "text: This form hasn't finished loading. Please try again.": "لم يكتمل تحميل النموذج. حاول مرة أخرى.",
  "text: This page changed before you could answer “{text}”": "تغيّرت الصفحة قبل أن تجيب عن «{text}»",
  "text: Signing out. Please keep this page open while your changes are sent.": "جارٍ تسجيل الخروج. أبقِ الصفحة مفتوحة حتى تُرسَل تغييراتك.",
  "text: You're signed out on this device. Waiting for the server.": "تم تسجيل خروجك على هذا الجهاز. بانتظار الخادم.",
  "text: There's nothing at this address.": "لا يوجد شيء في هذا العنوان.",
  "text: That wasn't saved, because the server can't be reached. Please try again.": "لم يُحفظ لتعذّر الوصول إلى الخادم. حاول مرة أخرى.",
  "text: Something wasn't saved, because you were being signed in or out. Please try again.": "لم يُحفظ شيء ما لأنك كنت تسجّل الدخول أو الخروج. حاول مرة أخرى.",
  "text: {reason} An earlier try may have been saved, so please check.": "{reason} ربما حُفظت محاولة سابقة، فتحقّق من ذلك.",
  "text: Part of it may have been done, so please check.": "ربما نُفّذ جزء منه، فتحقّق من ذلك.",
  "text: That wasn't saved, because this has changed since you opened it. Please check it and try again.": "لم يُحفظ لأنه تغيّر منذ فتحته. تحقّق منه وحاول مرة أخرى.",
  "text: A change wasn't kept, because its item has been closed, replaced or removed.": "لم يُحفظ أحد التغييرات لأن عنصره أُغلق أو استُبدل أو حُذف.",
  "text: Waiting for the server. Please keep this page open.": "بانتظار الخادم. أبقِ الصفحة مفتوحة.",
  "text: This page couldn't be brought up to date. It will keep trying.": "تعذّر تحديث الصفحة. ستستمر المحاولة.",
  "text: It will keep trying.": "ستستمر المحاولة.",
  "text: That was saved, but this page couldn't be brought up to date. {reason}": "تم الحفظ، لكن تعذّر تحديث الصفحة. {reason}",
  "text: A change made by the previous account may or may not have been saved.": "لا نعرف هل حُفظ تغيير أجراه الحساب السابق.",
  "text: Your last change may not have been saved before you left. Please check.": "ربما لم يُحفظ آخر تغيير قبل مغادرتك. تحقّق من ذلك.",
  "text: Your last change wasn't saved before you left.": "لم يُحفظ آخر تغيير قبل مغادرتك.",
  "text: There have been too many tries. Please wait a while, and try again.": "محاولات كثيرة جدًا. انتظر قليلًا وحاول مرة أخرى.",
  "text: Your earlier try was saved, so this one wasn't sent. Please check.": "حُفظت محاولتك السابقة، فلم تُرسَل هذه. تحقّق من ذلك.",
  "text: Your earlier try may have been saved, so this one wasn't sent. Please check, and try again if you still need to.": "ربما حُفظت محاولتك السابقة، فلم تُرسَل هذه. تحقّق وحاول مرة أخرى عند الحاجة.",
  "text: That didn't get through, and wasn't saved. Please try again.": "لم يصل ولم يُحفظ. حاول مرة أخرى.",
  "text: This page is out of date. Please reload it.": "الصفحة قديمة. أعد تحميلها.",
  "text: That was saved, but this page is out of date. Please reload it.": "تم الحفظ، لكن الصفحة قديمة. أعد تحميلها.",
  "text: That was saved, but the server's reply was lost. Please reload the page.": "تم الحفظ، لكن ردّ الخادم ضاع. أعد تحميل الصفحة.",
  "text: The server isn't answering, so your change may not have been saved. This page will keep checking.": "الخادم لا يردّ، فربما لم يُحفظ تغييرك. ستواصل الصفحة التحقّق.",
  "text: The change that this page was checking on was saved after all.": "تبيّن أن التغيير قد حُفظ.",
  "text: That was the same as your earlier try, so it's been saved only once.": "هذا مطابق لمحاولتك السابقة، فحُفظ مرة واحدة فقط.",
  "text: The server refused to sign you out, so you may still be signed in.": "رفض الخادم تسجيل خروجك، فربما ما زلت مسجّل الدخول.",
  "text: The server didn't answer. Please try again.": "لم يردّ الخادم. حاول مرة أخرى.",
  "text: You're signed in now. Please try again.": "تم تسجيل دخولك. حاول مرة أخرى.",
  "text: Done": "تم",
  "text: Dismiss": "إغلاق",
  "text: Enter the year in full.": "أدخل السنة كاملة.",
  "text: That could be two numbers. Write {whole} or {decimal}.": "قد يعني هذا رقمين. اكتب {whole} أو {decimal}.",
  "text: You typed {typed}, which this field would take for {value}.": "كتبت {typed}، وسيقرؤه هذا الحقل {value}.",
  "text: This changed to “{text}” while you were editing.": "تغيّر هذا إلى «{text}» أثناء تعديلك.",
  "text: This page has changed, and your text may not have been saved. You had typed: “{text}”": "تغيّرت الصفحة وربما لم يُحفظ نصّك. كنت قد كتبت: «{text}»",
  "text: This page changed as it loaded, so nothing was done. Please try again.": "تغيّرت الصفحة أثناء تحميلها، فلم يُنفَّذ شيء. حاول مرة أخرى.",
  "text: Some of what you typed was missed while the form was busy. Please check the form before you send it.": "ضاع بعض ما كتبته أثناء انشغال النموذج. راجعه قبل إرساله.",
  "text: The form was busy, so it didn't take what you typed: “{text}”": "كان النموذج مشغولًا فلم يستقبل ما كتبته: «{text}»",
  "text: The form was busy, so your last press didn't count.": "كان النموذج مشغولًا فلم تُحتسب ضغطتك الأخيرة.",
  "text: This is required.": "هذا الحقل مطلوب.",
  "text: Some changes haven't been saved. Sign out anyway?": "بعض التغييرات لم تُحفظ. هل تريد تسجيل الخروج؟",
  "text: That changed just as you pressed it, so nothing was done. Please check it and press again.": "تغيّر هذا لحظة ضغطك، فلم يُنفَّذ شيء. تحقّق واضغط مرة أخرى.",
  "text: Please sign in.": "يرجى تسجيل الدخول.",
  "text: The server refused that.": "رفض الخادم ذلك.",
  "text: Something went wrong.": "حدث خطأ ما.",
  "text: The server can't be reached. Please try again.": "تعذّر الوصول إلى الخادم. حاول مرة أخرى.",
  "text: This may or may not have been saved. Please check.": "لا نعرف هل حُفظ هذا. تحقّق من ذلك.",
  "text: This page did not load fully.": "لم تُحمَّل الصفحة بالكامل.",
  "text: Reload": "إعادة التحميل",
  "text: (what you haven't saved will be lost)": "(سيضيع ما لم تحفظه)",
  "text: What you had typed here has been put back.": "تمت استعادة ما كتبته هنا.",
  "text: Enter a place of up to 100 characters.": "أدخل مكانًا لا يتجاوز 100 حرف.",
  "text: Keep the note to 500 characters.": "يجب ألا تتجاوز الملاحظة 500 حرف.",
  "text: Keep the languages to 100 characters.": "يجب ألا تتجاوز اللغات 100 حرف.",
  "text: Enter a name of up to 40 characters.": "أدخل اسمًا لا يتجاوز 40 حرفًا.",
  "text: Choose from 1 to 52 weeks.": "اختر من 1 إلى 52 أسبوعًا.",
  "text: Enter from 0 to 99 goals.": "أدخل من 0 إلى 99 هدفًا.",
  "text: Your password has been changed.": "تم تغيير كلمة المرور.",
  "text: Password": "كلمة المرور",
  "text: Current password": "كلمة المرور الحالية",
  "text: New password": "كلمة المرور الجديدة",
  "text: Change password": "تغيير كلمة المرور",
  "text: Your profile has been saved.": "تم حفظ ملفك الشخصي.",
  "text: What other players see": "ما يراه اللاعبون الآخرون",
  "text: Name": "الاسم",
  "text: Languages you speak": "اللغات التي تتحدثها",
  "text: Save": "حفظ",
  "text: Your account": "حسابك",
  "text: Back to the games": "العودة إلى المباريات",
  "text: I'm coming": "سأحضر",
  "text: Tick someone else": "تسجيل حضور شخص آخر",
  "text: Add latecomers": "إضافة المتأخرين",
  "text: Deal the sides": "توزيع الفريقين",
  "text: Deal again": "إعادة التوزيع",
  "text: Who will be dealt": "من سيشملهم التوزيع",
  "text: They'll get the most even sides that keep friends together.": "سيُوزَّعون على فريقين بأكبر توازن ممكن مع إبقاء الأصدقاء معًا.",
  "text: Deal and publish": "توزيع ونشر",
  "text: Everyone will see the sides at once, and that you dealt them.": "سيرى الجميع الفريقين فورًا، وأنك من وزّعهما.",
  "text: Deals so far": "التوزيعات حتى الآن",
  "text: Everyone who already has a side keeps it.": "من لديه فريق يبقى فيه.",
  "text: Cancel": "إلغاء",
  "text: A friend beside you": "صديق إلى جانبك",
  "text: Remove": "إزالة",
  "text: Name a friend": "اختر صديقًا",
  "text: If you name each other, you'll be dealt to the same side every week. Sides that are already out stay as they are.": "إذا اختار كلٌّ منكما الآخر فستكونان في الفريق نفسه كل أسبوع. الفرق المنشورة تبقى كما هي.",
  "text: The sides may let others guess when two people have named each other.": "قد يخمّن الآخرون من تشكيلة الفريقين أن شخصين اختار كلٌّ منهما الآخر.",
  "text: Only you can see this, so tell your friend yourself.": "لا يرى هذا أحد غيرك، فأخبر صديقك بنفسك.",
  "text: Called off": "أُلغيت",
  "text: No result yet": "لا نتيجة بعد",
  "text: This game has been called off.": "أُلغيت هذه المباراة.",
  "text: The sides aren't out yet. The organizer can deal them once three players are coming.": "لم يُعلَن الفريقان بعد. يستطيع المنظّم توزيعهما عندما يسجّل ثلاثة لاعبين.",
  "text: Games": "المباريات",
  "text: No game is planned yet.": "لا توجد مباراة مقرّرة بعد.",
  "text: Your season": "موسمك",
  "text: Other weeks": "أسابيع أخرى",
  "text: Recent games": "آخر المباريات",
  "text: Next game": "المباراة القادمة",
  "text: Language": "اللغة",
  "text: Sign in again": "سجّل الدخول مجددًا",
  "text: Invited": "مدعو",
  "text: Disabled": "معطّل",
  "text: Enable": "تفعيل",
  "text: Disable": "تعطيل",
  "text: Withdraw the invitation": "سحب الدعوة",
  "text: People": "الأشخاص",
  "text: The invitation is on its way.": "الدعوة في طريقها.",
  "text: Invite someone": "دعوة شخص",
  "text: You can tick them for a game at once, even before they accept.": "يمكنك تسجيل حضوره لمباراة فورًا، حتى قبل أن يقبل الدعوة.",
  "text: Their name": "الاسم",
  "text: Their email": "البريد الإلكتروني",
  "text: Their role": "الدور",
  "text: An admin can demote or disable any other admin, including you.": "يستطيع المدير خفض دور أي مدير آخر أو تعطيله، بمن فيهم أنت.",
  "text: Invite": "دعوة",
  "text: Email": "البريد الإلكتروني",
  "text: Role": "الدور",
  "text: Account": "الحساب",
  "text: Player": "لاعب",
  "text: Organizer": "منظّم",
  "text: Admin": "مدير",
  "text: Nobody was found.": "لم يُعثر على أحد.",
  "text: not coming": "لن يحضر",
  "text: Orange": "البرتقالي",
  "text: Blue": "الأزرق",
  "text: Position": "المركز",
  "text: Points": "النقاط",
  "text: Played": "لعب",
  "text: Points per game": "النقاط لكل مباراة",
  "text: Forgot your password?": "نسيت كلمة المرور؟",
  "text: Send a link": "إرسال رابط",
  "text: If that address has an account, a link is on its way. We send at most one every ten minutes. If your invitation has expired, ask to be invited again.": "إذا كان لهذا العنوان حساب فالرابط في طريقه. نرسل رابطًا واحدًا على الأكثر كل عشر دقائق. إذا انتهت صلاحية دعوتك فاطلب دعوة جديدة.",
  "text: Back": "رجوع",
  "text: Choose a password": "اختر كلمة مرور",
  "text: Your password has been set.": "تم تعيين كلمة المرور.",
  "text: Sign in with it": "سجّل الدخول بها",
  "text: Set password": "تعيين كلمة المرور",
  "text: Get a new link": "طلب رابط جديد",
  "text: Delete this game?": "حذف هذه المباراة؟",
  "text: Its ticks will be lost. To tell people that it's off, call it off instead.": "ستضيع تسجيلات الحضور. لإخبار الناس بأنها لن تُقام، ألغِها بدل حذفها.",
  "text: Delete": "حذف",
  "text: Manage game": "إدارة المباراة",
  "text: Change time or place": "تغيير الوقت أو المكان",
  "text: Call off": "إلغاء المباراة",
  "text: Put back on": "التراجع عن الإلغاء",
  "text: Delete game": "حذف المباراة",
  "text: Plan games": "جدولة مباريات",
  "text: Number of weeks": "عدد الأسابيع",
  "text: Add to the schedule": "إضافة إلى الجدول",
  "text: Day": "اليوم",
  "text: Kickoff": "وقت البدء",
  "text: Place": "المكان",
  "text: Note": "ملاحظة",
  "text: Result": "النتيجة",
  "text: What was the score?": "كم كانت النتيجة؟",
  "text: Suggest a correction": "اقتراح تصحيح",
  "text: Not confirmed yet": "لم تؤكَّد بعد",
  "text: Suggested correction": "تصحيح مقترح",
  "text: Confirm this score": "تأكيد هذه النتيجة",
  "text: Keep the result": "إبقاء النتيجة",
  "text: Give another score": "إدخال نتيجة أخرى",
  "text: Withdraw": "سحب",
  "text: Send the score": "إرسال النتيجة",
  "text: Won": "فوز",
  "text: Drawn": "تعادل",
  "text: Lost": "خسارة",
  "text: Standings": "الترتيب",
  "text: Sign out": "تسجيل الخروج",
  "text: Welcome": "أهلًا وسهلًا",
  "text: Sign in": "تسجيل الدخول",
  "text: Create an account": "إنشاء حساب",
  "text: Your session has ended.": "انتهت جلستك.",
  "text: Continue as a visitor": "المتابعة كزائر",
  "text: Your account may have been created. If you can't sign in, try again.": "ربما أُنشئ حسابك. إذا لم تستطع تسجيل الدخول فحاول مرة أخرى.",
  "text: We've emailed you a code.": "أرسلنا رمزًا إلى بريدك.",
  "text: Code": "الرمز",
  "text: Join": "انضمام",
  "text: The standings begin with the first confirmed score.": "يبدأ الترتيب مع أول نتيجة مؤكَّدة.",
  "text: Everyone on a side gets 3 points for a win, and 1 for a draw.": "يحصل كل لاعب في الفريق على 3 نقاط للفوز ونقطة للتعادل.",
  "text: This season's games": "مباريات هذا الموسم",
  "text: Goal difference": "فارق الأهداف",
  "text: Last five": "آخر خمس",
  "text: Come when you can. Every game counts.": "تعال متى استطعت. كل مباراة تُحتسب.",
  "text: Tick the weeks that you're coming.": "حدّد الأسابيع التي ستحضر فيها.",
  "text: Name a friend to play beside you, perhaps to interpret.": "اختر صديقًا يلعب إلى جانبك، ربما ليترجم لك.",
  "text: Get fresh, fair sides every week.": "فريقان جديدان ومتكافئان كل أسبوع.",
  "text: Your points follow you all season.": "نقاطك ترافقك طوال الموسم.",
  "text: No matches": "لا نتائج مطابقة",
  "text: Suggestions": "اقتراحات",
  "text: OK": "حسنًا",
  "text: Notifications": "الإشعارات",
  "text: This browser is too old for this page, so parts of it may not work.": "هذا المتصفح قديم، وقد لا تعمل أجزاء من الصفحة.",
  "text: A game can't be deleted once its sides are published.": "لا يمكن حذف مباراة بعد نشر فريقيها.",
  "text: A password has to be 1 to 4,096 bytes.": "يجب أن تكون كلمة المرور من 1 إلى 4096 بايت.",
  "text: A service that this site needs isn't available. Please try again.": "إحدى الخدمات اللازمة غير متاحة. حاول مرة أخرى.",
  "text: Games can be planned up to a year ahead.": "يمكن جدولة المباريات قبل سنة على الأكثر.",
  "text: It takes at least three players to deal sides.": "يلزم ثلاثة لاعبين على الأقل للتوزيع.",
  "text: Name someone other than yourself.": "اختر شخصًا غيرك.",
  "text: No score is waiting to be confirmed.": "لا توجد نتيجة تنتظر التأكيد.",
  "text: Nobody is waiting for a side.": "لا أحد ينتظر فريقًا.",
  "text: Only a player on one of the sides can give the score.": "لا يُدخل النتيجة إلا لاعب في أحد الفريقين.",
  "text: Only an organizer can do that.": "هذا متاح للمنظّم فقط.",
  "text: Only an organizer can withdraw someone else's score.": "المنظّم وحده يستطيع سحب نتيجة أدخلها غيره.",
  "text: Sign in again first.": "سجّل الدخول مجددًا أولًا.",
  "text: Someone already has that name. Add an initial or a nickname.": "هذا الاسم مستخدم. أضف حرفًا أو لقبًا.",
  "text: That account has been disabled.": "تم تعطيل هذا الحساب.",
  "text: That account needs a code to sign in, and this page can't take one.": "يحتاج هذا الحساب إلى رمز للدخول، وهذه الصفحة لا تقبله.",
  "text: That code is wrong or has expired.": "الرمز خاطئ أو منتهي الصلاحية.",
  "text: That didn't go through, because this has changed since you saw it. Please check it and try again.": "لم يتم ذلك لأنه تغيّر منذ رأيته. تحقّق وحاول مرة أخرى.",
  "text: That email address already has an account. If it's yours, sign in.": "لهذا البريد حساب بالفعل. إن كان لك فسجّل الدخول.",
  "text: That game isn't on the schedule.": "هذه المباراة ليست في الجدول.",
  "text: That isn't a valid email address.": "البريد الإلكتروني غير صالح.",
  "text: That isn't a valid name or email address.": "الاسم أو البريد الإلكتروني غير صالح.",
  "text: That isn't your current password.": "هذه ليست كلمة مرورك الحالية.",
  "text: That isn't your password.": "هذه ليست كلمة مرورك.",
  "text: That name or email address already has an account.": "لهذا الاسم أو البريد حساب بالفعل.",
  "text: That name or email address already has an account. If it's yours, sign in.": "لهذا الاسم أو البريد حساب بالفعل. إن كان لك فسجّل الدخول.",
  "text: That password is too common.": "كلمة المرور هذه شائعة جدًا.",
  "text: That person isn't in the group.": "هذا الشخص ليس في المجموعة.",
  "text: That time has already passed.": "لقد مضى هذا الوقت.",
  "text: The game hasn't kicked off yet.": "لم تبدأ المباراة بعد.",
  "text: The password can't be the name that you sign in with.": "لا يمكن أن تكون كلمة المرور هي اسم الدخول.",
  "text: The password is too long. It can be at most {count} bytes.": "كلمة المرور طويلة جدًا. الحد الأقصى للبايتات: {count}.",
  "text: The password is too long. It can have at most {count} characters.": "كلمة المرور طويلة جدًا. الحد الأقصى للأحرف: {count}.",
  "text: The password is too short. It needs at least {count} characters.": "كلمة المرور قصيرة جدًا. الحد الأدنى للأحرف: {count}.",
  "text: There have been too many attempts. Try again later.": "محاولات كثيرة جدًا. حاول لاحقًا.",
  "text: There's already a game at that time and place.": "توجد مباراة في هذا الوقت والمكان.",
  "text: This game has a score, so it can't be changed.": "لهذه المباراة نتيجة، فلا يمكن تغييرها.",
  "text: This game is already on.": "هذه المباراة قائمة بالفعل.",
  "text: This game is over.": "انتهت هذه المباراة.",
  "text: This link has been used or has expired.": "هذا الرابط مستخدم أو منتهي الصلاحية.",
  "text: This result is final, since it's over a week old.": "هذه النتيجة نهائية، فقد مضى عليها أكثر من أسبوع.",
  "text: This site can't send email yet.": "لا يستطيع الموقع إرسال البريد بعد.",
  "text: This site has no room to save that. Please try again later.": "لا توجد مساحة لحفظ ذلك. حاول لاحقًا.",
  "text: Those details don't match an account.": "هذه البيانات لا تطابق أي حساب.",
  "text: You aren't allowed to do that.": "لا يُسمح لك بذلك.",
  "text: You don't have enough storage left for that.": "ليست لديك مساحة تخزين كافية.",
  "text: You sign in with your organization's account, so you can't add another way to sign in.": "تسجّل الدخول بحساب مؤسستك، فلا يمكنك إضافة طريقة أخرى.",
  "text: You've already been invited. To choose a password, open the link in your invitation. If that's lost or has expired, ask to be invited again.": "تمت دعوتك بالفعل. لاختيار كلمة مرور افتح رابط الدعوة. إذا ضاع أو انتهت صلاحيته فاطلب دعوة جديدة.",
  "text: Your account has been created. Please sign in.": "تم إنشاء حسابك. يرجى تسجيل الدخول.",
  "text: The players to be dealt have changed. Look again, and then confirm.": "تغيّر اللاعبون الذين سيشملهم التوزيع. راجع القائمة ثم أكّد.",
  "text: The score or the sides have just changed. Look again.": "تغيّرت النتيجة أو الفريقان للتو. راجع مرة أخرى.",
  "text: Guest": "ضيف",
  "text: Add a guest": "إضافة ضيف",
  "text: New guest": "ضيف جديد",
  "text: A guest needs no email address, and stays in the group for later weeks.": "لا يحتاج الضيف إلى بريد إلكتروني، ويبقى في المجموعة للأسابيع القادمة.",
  "text: Their languages, if known": "لغاته، إن كانت معروفة",
  "text: Add and tick": "إضافة وتسجيل الحضور",
  "text: Someone already has that name. If it's the same person, tick them. If not, add an initial.": "هذا الاسم مستخدم. إن كان الشخص نفسه فسجّل حضوره، وإلا فأضف حرفًا إلى الاسم.",
  "text: Change name or languages": "تغيير الاسم أو اللغات",
  "text: That can only be done for a guest.": "لا يمكن فعل ذلك إلا لضيف.",
  "text: Name their friend": "اختيار صديق له",
  "site/src/wording.Say.friend_for: A friend beside {name}": "صديق إلى جانب {name}",
  "text: This replaces any earlier request. It only counts if the friend names the guest too.": "يحلّ هذا محلّ أي طلب سابق، ولا يسري إلا إذا اختار الصديقُ الضيفَ أيضًا.",
  "text: Choose someone else": "اختيار شخص آخر",
  "text: Nobody is shown a guest's request, or whether there is one. Not even you.": "لا يرى أحد طلب الضيف ولا إن كان له طلب، حتى أنت.",
  "text: Clear any request": "مسح أي طلب",
  "text: Saved. It won't be shown again.": "تم الحفظ، ولن يُعرض مرة أخرى.",
  "text: Choose someone other than the guest.": "اختر شخصًا غير الضيف.",
  "site/src/wording.Say.nobody_to_confirm: {side} has only guests, so it has nobody to confirm the score. The score waits.": "{side}: كل لاعبي الفريق ضيوف، فلا أحد فيه يؤكّد النتيجة. ستبقى النتيجة معلّقة.",
  "text: Both have a side in the game on {day}, so the games can't be handed over.": "لكلٍّ منهما فريق في مباراة يوم {day}، لذا لا يمكن نقل المباريات.",
  "text: The names or the games have changed. Look again, and then confirm.": "تغيّرت الأسماء أو المباريات. راجعها ثم أكّد.",
  "text: Hand over their games": "نقل مبارياته",
  "site/src/wording.Say.who_gets_games_of: Who gets the games of the guest {name}?": "لمن تُنقل مباريات الضيف {name}؟",
  "site/src/wording.Say.hand_over: Hand the games of the guest {guest} to {receiver}?": "هل تريد نقل مباريات الضيف {guest} إلى {receiver}؟",
  "text: Use this when a guest has joined, or was written down twice.": "استخدم هذا إذا أنشأ الضيف حسابًا أو سُجّل مرتين.",
  "text: Choose a player": "اختر لاعبًا",
  "text: The games have been handed over. Friends must name each other again.": "تم نقل المباريات. على الأصدقاء أن يختاروا بعضهم من جديد.",
  "text: This guest has no games.": "ليس لهذا الضيف مباريات.",
  "text: The guest will be removed, with any friend request of theirs or for them. Friends must name each other again.": "سيُحذف الضيف مع أي طلب صداقة منه أو له. على الأصدقاء أن يختاروا بعضهم من جديد.",
  "text: This can't be undone.": "لا يمكن التراجع عن هذا.",
  "text: Hand over": "نقل",
  "text: Ticked, with no side": "مسجّل الحضور، بلا فريق",
  "site/src/wording.Say.both_have_a_side: Both have a side in the game on {day}, so the games can''t be handed over.": "لكلٍّ منهما فريق في مباراة يوم {day}، لذا لا يمكن نقل المباريات.",
  "text: Games from guests": "مباريات منقولة من ضيوف",
  "site/src/wording.Say.handed_over_by: {name} handed over the games of the guest {guest}": "نُقلت مباريات الضيف {guest} بواسطة {name}",
  "site/src/wording.Say.taken_off_by: {name} took {player} off": "تم إخراج {player} من الفريق بواسطة {name}",
  "text: That player has no side in this game.": "هذا اللاعب ليس في أي فريق في هذه المباراة.",
  "text: That player is ticked, so they can't be taken off.": "هذا اللاعب مسجّل الحضور، لذا لا يمكن إخراجه من الفريق.",
  "text: The last player on a side can't be taken off.": "لا يمكن إخراج آخر لاعب في الفريق.",
  "site/src/wording.Say.take_off: Take off {name}": "إخراج {name}",
  "site/src/wording.Say.ask_to_take_off: Take {name} off their side?": "إخراج {name} من الفريق؟",
  "text: Take off": "إخراج",
  "text: Take them off": "إخراج من الفريق",
  "text: Nobody else will move. This player will earn nothing from the game, and everyone will see that you took them off.": "لن ينتقل أي لاعب آخر. لن يحصل هذا اللاعب على شيء من المباراة، وسيرى الجميع أنك من أخرجه.",
  "site/src/wording.Say.friend_has_left: You named {name}, who has left the group. If they''ve been added again, name them again.": "لقد اخترت {name}، لكن هذا الشخص غادر المجموعة. إذا أُضيف من جديد فاختره مرة أخرى.",
  "text: That address belongs to {name}, who has been invited. Someone without their own address can play as a guest.": "هذا العنوان يخصّ {name}، وقد أُرسلت إليه دعوة. من ليس له عنوان خاص يمكنه اللعب كضيف.",
  "text: That name has a hidden character that forces the direction of its letters. Type it instead of pasting it.": "في هذا الاسم رمز مخفي يفرض اتجاه حروفه. اكتبه بدلًا من لصقه."
}
