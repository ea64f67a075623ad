# Draw Your Oral Topics

This is a web app for oral exams whose topics are drawn by lot. A professor lists the topics, and sets how many are drawn and how many of those a student must answer. Students privately tick the topics that they've prepared, and see their exact chance of drawing enough of them. On the day, each student draws once, chooses from the draw and is marked.

An exam can draw from the whole list, or by area, with a number drawn from each area and a minimum to answer there. Students can rehearse the draw beforehand. The professor can record a student as absent, and can download the marks as a spreadsheet. NOTES.md has the detailed rules.

## Trying it
You need Stet, and Node 22.15 or later. Start the app with this command, which also creates an admin. An admin can set exams, and can invite other professors on the People screen.

    ADMIN_EMAIL=you@example.com ADMIN_PASSWORD=correct-horse-battery stet run --watch

1. **Set an exam.** Open http://127.0.0.1:8081, and sign in with that address and password. Press “Set an exam”, and give it a title and today's date. Leave it at 3 topics drawn, 2 to answer and a top mark of 10, and press “Create the exam”.
2. **List its topics.** Paste these lines into “New topics”, and press “Add to the list”. The “Students” tab has the exam's code.

       Spin
       Lasers
       Phonons
       Plasmas
       Quarks

3. **Join as a student.** Open the same address in a private window, and press “Create an account”. Enter lise@example.com, the name Lise and the password `another-long-password`, and press “Join”. No mail is sent while you're trying the app, so copy her sign-up code from the terminal's lines that begin with `mail:`, and press “Join” again. Then enter the exam's code under “Join an exam”, and press “Join”.
4. **See her chance.** Tick Spin, Lasers and Phonons. Her chance is **70.0%**, because 7 of the 10 possible draws hold at least two of those. One more topic would add 30.0 points, to make it 100%.
5. **Call her in.** As the professor, press “Start the exam” and “Start”, and then “Call in” in Lise's row.
6. **Draw and choose.** As Lise, press “Go to your draw” and “Draw my topics”. Tick “Answer this” on two tickets, and press “Confirm my choice” and “Yes, these”.
7. **Mark her.** As the professor, press “Mark” in her row, give the marks 7 and 8.5, and press “Save the marks”. Then press “Release the marks” and “Release”. Lise's screen shows her result, **7.75 / 10**.

The app saves everything in the folder data/, so delete that to start afresh.

## Pasting a list
Each line is a topic, except that a line which ends in a colon names the area of the topics below it.

A pasted topic or heading loses its bullet. That's `•` or `●` with or without a space after it, an `o` before a tab, or any of these before a space: `-` `–` `—` `*` `◦` `○` `▪` `■`, and Word's U+F0B7 and U+F0A7.

## Limits
An exam has up to 300 topics and draws up to 20, and its top mark is from 1 to 100.

Nothing can tell whether two accounts are one person. The app only notices students in one exam whose names read the same, so two accounts under different names aren't noticed, and each gets a draw. Look-alike letters and differing punctuation aren't noticed either, in names, topics or areas: a Cyrillic е differs from a Latin e, and “O'Brien” from “O’Brien”. A name that an earlier release saved with a direction mark is compared in the order that it was typed.

## Known faults
- Tickets put an area's Greek letters in capitals, so “β decay” and “B decay” look the same there.
- If an exam's title has over about 80 Thai or Chinese characters, the marks don't download until it's shortened.

## What's proved and what's only tested
Run `stet prove` for the proofs, and `stet test --scripts` for the tests.

### Proved
- **Each account draws at most once in an exam.** Only that student can draw, once the professor has started the exam and called them in. The draw and the name that's saved with it never change, and from then on neither do the exam's topics and numbers.
- **The draw is fair.** It has the set number of different topics from the list, and by area the set number from each. The lottery makes every such draw equally likely, and the server saves its first try.
- **The list is sound.** No topic is put on it twice, and each is in just one area. No exam starts with a repeated topic, or with numbers that don't fit.
- **The chance is exact.** If the list is long enough and its numbers fit, the chance, the chart's bars and the gain from one more topic have the same counts as listing every possible draw would give. A share rounds to 100% or 0% only if it's exactly that.
- **A student chooses once,** and chooses the set number of their own drawn topics, with each area's minimum. If the areas' numbers fit, every draw allows such a choice.
- **Only an exam's professor marks it,** on the chosen topics and on its scale. The marks and comments are saved as they were sent, and the result is their rounded mean.
- **An absent student gets no draw and no new marks.** Only the exam's professor can record an absence or end one.
- **“Call everyone in” never calls an absent student, or one who shares a name with another.**
- **The queries about exams keep a student's secrets.** Their ticks make no difference to what anyone else is sent. Their draw, choice and marks go only to them and their professor, and the marks reach the student only after the release.
- **People change only what's theirs.** Nobody can tick for a student or put them in an exam, and only the professor who set an exam can change it. Only an admin can disable or enable an account.

### Where the proofs stop
The proofs trust Stet's store, sign-in, random numbers and big integers, and say nothing about timing or a call that panics. The rules about what may be saved, and by whom, are proved of any mutation that's added later too. The rest is proved only of today's code, so a new query could leak, and a new mutation could save a draw or marks other than those that were drawn or sent. The chance by area and the server each have their own statement of which choices are accepted, and no proof compares the two.

### Only tested
The proved rules rely on these jobs, which are only tested:
- The server tells whether two names, topics or areas read the same, and spots a name that's blank or has a direction mark.
- It puts each topic in the area that it names, gives each area its numbers and judges whether they fit. That includes the areas of an earlier release's exams.
- It gives out roles, and lists every student and exam that it should.
- The page passes the right ticks to the sums, and shows their answers and the advice that follows from them.

These are only tested too:
- The actions that should be allowed do succeed. Generated exam days are compared with a plain model to check that.
- No mutation gives away ticks or marks, and a student can't tell who else has joined or is absent.
- The app copes with double presses, lost replies, races and crashes, and opens an earlier release's data.
- Accounts, pasting, unsaved changes, the spreadsheet and everything else on the page work as NOTES.md says.

The tests print two “Not tested” notes about src/access.tests. Its first two tests share the routes between them, and each tries those that the other leaves out.

## Reading the code
AGENTS.md says where things are, and what to do when you change them.

The page uses Stet's look, data table, sortable list, tabs, dialogs, toasts and tooltips. It leaves out extra/tree_view, since areas are only one level of headings over a checklist, and extra/panes, since no column needs resizing. The People screen is the starter's list. The charts are drawn by hand, as this copy of Stet has no part for them.

## Putting it online
Have someone other than the examining professor run the server. Ticks are private from the app's users, but not from whoever runs it, since its files aren't encrypted and its log has a line for each tick.

Back up the data before upgrading from a release that couldn't draw by area, record an absence or keep a name with a draw, since that one refuses what this one saves. After any upgrade, have everyone reload, since a page that was left open goes on running the old release.

Stet's pages are experimental, and have been tried mostly in Chromium.

For a hosting service, run `stet release --verify --target x86_64-linux-gnu` and then `stet deploy docker`, which adds a Dockerfile and out/backup. Ship everything in out/, and give it these settings.
- HOST=0.0.0.0 serves other machines, and PORT is 8080 by default. HOSTS lists the names that people call it by, separated by commas, such as notes.example.com or a router's nas.lan or nas.fritz.box. The server refuses any other, apart from an address or a local name such as localhost.
- STET_BEHIND_PROXY=https says that a proxy in front of it handles TLS. With no proxy, as on a local network, set it to `none`. Passwords and cookies then travel unencrypted.
- DATA is the folder that it saves in, which has to be on a disk that lasts. After the first start, set DATA_THERE=1, so that it won't start empty if that disk is missing. Back it up with `out/backup --from FOLDER --to NEW_FOLDER`, and never with cp.
- ADMIN_EMAIL and ADMIN_PASSWORD add an admin. Use an address that's yours, since its mail can reset the password. If no admin can sign in, a new address adds another. Admins can demote or disable each other.
- SMTP is the mail relay's HOST:PORT, and SMTP_LOGIN is user:password@HOST if it needs a login. MAIL_FROM is the sender's address, and SITE_URL is where a mail's links lead.
