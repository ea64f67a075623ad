# Draw Your Oral Topics

A web app for oral exams whose topics are drawn by lot. A professor lists the topics, and sets how many are drawn and how many of those a student must answer. Students join with a code, privately tick what they've prepared, see their exact chance and what one more topic would add, and can rehearse the draw. On the day the professor calls each of them in, and they draw once, choose, and are marked on each chosen topic. The professor then releases the marks, and can download them as a spreadsheet. NOTES.md has the rules.

## Starting it
It's written in Stet, and its tests and `stet run --watch` need Node 22.15 or later.

    ADMIN_EMAIL=you@example.com ADMIN_PASSWORD=… stet run --watch    # then open http://127.0.0.1:8081
    stet prove && stet test --scripts

It starts with no settings too, but then nobody can be a professor. Sign in as the admin, who can set exams and can invite professors on the People screen. Students create their own accounts, with a code that's mailed to them. `stet run` prints the mail.

## What's proved
The proofs trust Stet's store, its sign-in and its big integers.

- **A draw is never changed or removed,** by any mutation, and a student has at most one in an exam. Only they can make it, and only once the professor has started the exam and called them in.
- **A draw has the set number of topics, all different and all from the list.** That's proved of the lottery, and is checked again whenever a draw is saved.
- **The topics and the numbers don't change once an exam has started,** and it can't go back to preparing once anyone has drawn. Nor can that student then leave or be removed.
- **The chance is exact.** For any ticks, `odds.chance_for` gives the same two counts as listing every possible draw would. What one more adds is the difference of two such counts. Rounding gives 100% only for a certainty and 0% only for no chance, and a figure between them is right to the nearest tenth. That the page passes in the right ticks and prints those figures is only tested.
- **A student's ticks make no difference to what anyone else gets** from any of the seven queries about exams, including a refusal (src/secrecy.stet). The one function that reads ticks gives a user only their own. Nobody else can change them, except by deleting the whole exam. That no mutation gives them away is only tested.
- **A student chooses once,** and chooses the set number of their own drawn topics.
- **Only an exam's professor marks it,** on just the chosen topics and on its scale. The one function that reads marks for a query gives them only to that professor, or to their student after the release.
- **Only a professor can set an exam, and only they can change it.** Nobody can put someone else in an exam.

## What's only tested
- That every draw is equally likely. One test tries every way of drawing three from six, and another counts 20,000 draws.
- That whatever is allowed succeeds. The rules about saved data would also hold of a server that refused everything.
- That strangers, classmates and other professors can't see an exam, a draw or a list of students. src/access.tests tries the routes, and plays whole exams twice with different ticks or marks.
- Double presses, second devices, lost replies, races, restarts and crashes during a draw.
- The mean of the marks, the spreadsheet, reading a pasted list, the charts, and all else on the page.

Ticks are private from the app's users, but not from whoever runs the server, since its files aren't encrypted.

## Reading the code
- src/state.stet has the saved data, src/rules.stet the rules that every change follows, and src/access.stet who may see and do what. Most other files in src/ export what the screens call.
- share/ has what both sides use, such as the odds, their proof and the lottery.
- site/src/study/ has a student's screens, and site/src/teach/ a professor's.
- After changing a saved type, run `stet accept`.

The page uses Stet's look, data table, sortable list, tabs, dialogs, toasts and tooltips. It leaves out extra/tree_view, since areas are only one level of headings over a checklist, and extra/panes, since no column needs resizing. The People screen is the starter's list. The charts are drawn by hand, as this copy of Stet has no part for them.

## Putting it online
Stet's pages are experimental, and `stet doc KNOWN.pages` lists their known bugs.

For a hosting service, run `stet release --verify --target x86_64-linux-gnu` and then `stet deploy docker`, which adds a Dockerfile and out/backup. Ship everything in out/, and give it these settings. `stet doc DEPLOY BACKUPS` has the rest.
- HOST=0.0.0.0 serves other machines, and PORT is 8080 by default. HOSTS lists the names that people call it by, separated by commas, such as notes.example.com or a router's nas.lan or nas.fritz.box. The server refuses any other, apart from an address or a local name such as localhost.
- STET_BEHIND_PROXY=https says that a proxy in front of it handles TLS. With no proxy, as on a local network, set it to `none`. Passwords and cookies then travel unencrypted.
- DATA is the folder that it saves in, which has to be on a disk that lasts. After the first start, set DATA_THERE=1, so that it won't start empty if that disk is missing. Back it up with `out/backup --from FOLDER --to NEW_FOLDER`, and never with cp.
- ADMIN_EMAIL and ADMIN_PASSWORD add an admin. Use an address that's yours, since its mail can reset the password. If no admin can sign in, a new address adds another. Admins can demote or disable each other.
- SMTP is the mail relay's HOST:PORT, and SMTP_LOGIN is user:password@HOST if it needs a login. MAIL_FROM is the sender's address, and SITE_URL is where a mail's links lead.
