# Draw Your Oral Topics

A web app for oral exams whose topics are drawn by lot. A professor lists the topics, and sets how many are drawn and how many of those a student must answer, either from the whole list or by area, with a number drawn from each area and a minimum to answer there. Students join with a code, privately tick what they've prepared, see their exact chance and what one more topic would add, and can rehearse the draw. On the day the professor calls each of them in, and they draw once, choose, and are marked on each chosen topic. One who doesn't come is recorded as absent. The professor then releases the marks, and can download them as a spreadsheet. NOTES.md has the rules.

## Starting it
It's written in Stet, and its tests and `stet run --watch` need Node 22.15 or later.

    ADMIN_EMAIL=you@example.com ADMIN_PASSWORD=… stet run --watch    # then open http://127.0.0.1:8081
    stet prove && stet test --scripts

It starts with no settings too, but then nobody can be a professor. Sign in as the admin, who can set exams and can invite professors on the People screen. Students create their own accounts, with a code that's mailed to them. `stet run` prints the mail.

A pasted topic or heading loses its bullet. That's `•` or `●` with or without a space after it, an `o` before a tab, or any of these before a space: `-` `–` `—` `*` `◦` `○` `▪` `■`, and Word's U+F0B7 and U+F0A7.

## What's proved
The proofs trust Stet's store, its sign-in, its random numbers and its big integers. None covers timing or a call that panics. The rules about saved data are proved for every mutation, including any that's added later, and are also checked at each change. A new release checks the topics' ids, the draws, the seats and the ticks that it starts with.

Several rules below rely on these jobs, which are only tested:
- **Telling whether two topics, areas or names read the same.** It ignores capitals, spacing, invisible characters and how an accent was typed, and it also decides whether one shows nothing.
- **Setting up the areas:** putting a topic in the area that it names, giving each area the professor's numbers, judging whether those numbers fit the list, and keeping the areas of an exam that started under an earlier release.
- **Giving out roles.** The rules take it as given who is a professor or an admin.
- **Listing everyone.** No proof says that the professor's list has every student, or the right address on each row.
- **The page and the spreadsheet:** reading forms, passing the right ticks to the sums, and showing the answers. The spreadsheet adds a ' before anything that could run as a formula, and NOTES.md says just where.

### The draw
- **A draw is never changed or removed,** and an account has at most one in an exam. Only that student can make it, and only once the professor has started the exam and called them in. Pressing again changes nothing.
- **A draw is saved with the name that its student had then,** which is never changed or removed, and is the name that the professor is sent. Before it serves, the server gives each draw from an earlier release its student's present name. That it does so is only tested.
- **“Call everyone in” never calls a namesake,** a student whose name in that exam reads the same as another's. Once the exam has started, it's refused just when a namesake is still waiting, and nothing then changes. The professor's list flags the namesakes, and nobody else.
- **Every saved draw has the set number of topics, all different and all from the list.** By area, it has just the set number from each.
- **Every topic is in just one area.**
- **No topic is put on a list twice.** No exam starts with a repeated topic, or with numbers that don't fit its areas.
- **Every draw is equally likely.** The lottery takes one random number for each topic that it draws, and each possible draw comes from exactly one sequence of those. By area, it does that for each area. The server saves the lottery's first and only try, made among all of the exam's topics. No proof would stop a mutation that's added later from copying a draw, or from passing other numbers to the one function that saves draws.
- **The topics and the numbers don't change while an exam is under way.** Once anyone has drawn, it can't go back to preparing, and that student can't leave or be removed.

### The chance
These are about the functions that work the figures out. They hold for any ticks, if the list is at least as long as the draw and any areas' numbers fit it.
- **The chance is exact.** It has the same two counts as listing every possible draw would, and so has each bar of the chart. A milestone is the fewest topics whose exact share reaches it.
- **"One more" is what ticking any one more topic would gain,** and for a whole list is never a loss. By area, each area with an unticked topic has its own gain, unless the student can't miss, and the area that's named has the greatest. Breaking a tie, and the advice for when no single topic would help, are only tested.
- **By area, a draw counts as enough just if the student could choose only ticked topics and meet every minimum.** The proof states that rule for a choice by itself, and no claim compares it with the server's.
- **"You can't miss" and 100% come just when every possible draw holds enough,** and 0% just when none does. By area, that's proved of the counts and of the rounding separately. Any other share is rounded to the nearest tenth, or counted as under 0.1% or over 99.9% only when it is. Writing out those digits is only tested.

### The choice and the marks
- **A student chooses once,** and chooses the set number of their own drawn topics, with at least each area's minimum. Such a first choice is always accepted, and is saved as it was sent.
- **Every draw by area allows such a choice,** if the exam's numbers fit.
- **Only an exam's professor marks it,** on just the chosen topics and on its scale.
- **A result is the mean of the marks,** to two places with a half going up. There's none until every chosen topic has its mark.
- **The marks and comments are saved just as the professor's page sent them,** and no other student's change. That's about the one mutation that saves marks today. The professor is sent them as they're saved, and so is the student once they're released and every topic has its mark.

### Absence
- **An absent student gets no draw and no new marks,** and “Call everyone in” leaves them just as they were. A draw that they had already made stands, and they can still choose from it.
- **Only an exam's professor can record an absence or end one,** so an absent student can't leave. Going back to preparing ends them all. That “Call in” and “Undo” end one is only tested.
- **Once the exam has started, its professor can record any student who has no result, and no other.** That takes back the call, and changes no other student's seat. It's about the one mutation that records an absence today.
- **The student and the professor are sent the absence as it's saved.** It makes no difference to what a classmate is sent for that exam's screens. That a classmate can't tell in any other way is only tested.

### Who sees and changes what
The claims about queries cover the seven about exams that there are today (src/secrecy.stet), and a new one has to be added by hand.
- **A student's ticks make no difference to what anyone else gets** from a query, including a refusal.
- **Nobody else can change a student's ticks,** except by deleting the whole exam, which leaves none behind. A tick does stop counting if the professor removes its topic. Ticking a topic leaves the other ticks alone.
- **No query gives away a student's draw, choice or marks,** except to them and to that exam's professor. The student's own queries give away no marks until the release.
- **An exam's queries answer its professor and its students, and nobody else,** and only the professor gets the list of students. Anyone else needs its code even to see its invitation. A student is sent the topics, the numbers, their ticks and their draw as they're saved, and the professor is sent the same draw.
- **Only a professor can set an exam, and only they can change it.** Nobody can put someone else in an exam, and a student can't change anyone else's name.
- **Every new name is checked before it's saved:** it has to show something, and have no direction mark from U+202A–202E or U+2066–2069. Spotting such a name is only tested, and so is refusing a blank topic.
- **Only an admin can disable or enable an account,** or delete one that's disabled. That an admin succeeds is only tested.

## What's only tested
- That no mutation gives away ticks or marks. src/access.tests plays scenes twice with a different secret, before and after the exam starts, and tries every route on strangers.
- That the other things which are allowed succeed, and do what they should. The rules about saved data would also hold of a server that refused everything, so src/model.tests compares generated exam days with a plain model.
- That the draws which come out of the whole server are spread evenly, by counting 300 of them from a whole list. Draws by area are counted in the lottery alone.
- Which numbers by area are refused and why, that editing the list leaves them alone, and what each person is told when they stop fitting.
- That a student can't tell who else has joined, and that the lists of one's exams leave none out.
- Double presses, second devices, lost replies, races, restarts and crashes during a draw.
- That an earlier release's data opens and its exams go on. src/state.tests starts the server on some, from test/earlier_data.
- That unsaved marks and numbers stop a release or a start, and are asked about on leaving.
- The rest of accounts and roles, the spreadsheet, reading a pasted list, drawing the charts, and all else on the page.

src/access.tests prints two "Not tested" notes, because its first two tests share the routes between them. The one on students has no `exams/mine` to look at, and the one on professors leaves out `people/*`. Each of those routes is tried by the other test.

Nothing can tell whether two accounts are one person. The app only notices students in one exam whose names read the same, so two accounts under different names aren't noticed, and each gets a draw. Look-alike letters and differing punctuation aren't noticed either, in names, topics or areas: a Cyrillic е differs from a Latin e, and “O'Brien” from “O’Brien”. A name that an earlier release saved with a direction mark is compared in the order that it was typed.

## Known faults
- Tickets put an area's Greek letters in capitals, so “β decay” and “B decay” look the same there.
- If an exam's title has over about 80 Thai or Chinese characters, the marks don't download until it's shortened.

## Reading the code
- src/state.stet has the saved data, src/rules.stet the rules that every change follows, src/invariants.stet what's true of every row, and src/access.stet who may see and do what. Most other files in src/ export what the screens call.
- share/ has what both sides use, such as the odds and the lottery, with their proofs. share/odds_promises.stet and share/area_promises.stet state what a student is told. The server finds a list's areas in src/area_list.stet, and sends them to the page. src/reading.stet says which texts read the same.
- site/src/study/ has a student's screens, and site/src/teach/ a professor's.
- After changing a saved type, run `stet accept`.

The page uses Stet's look, data table, sortable list, tabs, dialogs, toasts and tooltips. It leaves out extra/tree_view, since areas are only one level of headings over a checklist, and extra/panes, since no column needs resizing. The People screen is the starter's list. The charts are drawn by hand, as this copy of Stet has no part for them.

## Putting it online
Have someone other than the examining professor run the server. Ticks are private from the app's users, but not from whoever runs it, since its files aren't encrypted and its log has a line for each tick.

Back up the data before upgrading from a release that couldn't draw by area, record an absence or keep a name with a draw, since that one refuses what this one saves. After any upgrade, have everyone reload, since a page that was left open goes on running the old release.

Stet's pages are experimental, and `stet doc KNOWN.pages` lists their known bugs.

For a hosting service, run `stet release --verify --target x86_64-linux-gnu` and then `stet deploy docker`, which adds a Dockerfile and out/backup. Ship everything in out/, and give it these settings. `stet doc DEPLOY BACKUPS` has the rest.
- HOST=0.0.0.0 serves other machines, and PORT is 8080 by default. HOSTS lists the names that people call it by, separated by commas, such as notes.example.com or a router's nas.lan or nas.fritz.box. The server refuses any other, apart from an address or a local name such as localhost.
- STET_BEHIND_PROXY=https says that a proxy in front of it handles TLS. With no proxy, as on a local network, set it to `none`. Passwords and cookies then travel unencrypted.
- DATA is the folder that it saves in, which has to be on a disk that lasts. After the first start, set DATA_THERE=1, so that it won't start empty if that disk is missing. Back it up with `out/backup --from FOLDER --to NEW_FOLDER`, and never with cp.
- ADMIN_EMAIL and ADMIN_PASSWORD add an admin. Use an address that's yours, since its mail can reset the password. If no admin can sign in, a new address adds another. Admins can demote or disable each other.
- SMTP is the mail relay's HOST:PORT, and SMTP_LOGIN is user:password@HOST if it needs a login. MAIL_FROM is the sender's address, and SITE_URL is where a mail's links lead.
