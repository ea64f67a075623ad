# Reviews

## 2027-01-09, at 41749db
Two bugs, both in how text is handled. I found nothing wrong with the draw, the chance, the saved marks or who sees what.

### What I tried
On the built server, with Chromium, and in scenes that I didn't commit:
- **The chance.** On 40 random exams, whole and by area, with up to 20 areas and 300 topics, the page's counts, percentages and gains matched a separate calculation.
- **The largest exam,** with 100 students, 300 topics of nearly the longest title, 20 areas and 2,000-character comments. The professor's list opened in about a second, and the spreadsheet came in less.
- **Two callers at once, repeats and a restart.** 400 draws and absences raced, and the server was then killed and lost nothing. I also tried double clicks on a sorted list, and ticks that were lost, late or repeated.
- **Strangers.** A visitor and a student were refused the professor's calls. A tick sent nothing to the professor's open page, and an absence sent nothing to a classmate's.
- **Forms.** Marks typed in 16 ways in three languages, unsaved marks across students, exams and a sign-out, an area renamed while its numbers were being typed, odd pastes, and an invited student who creates an account instead.

### Bugs
**1. Names that read the same aren't flagged, so “Call everyone in” gives one student two draws.**
- Input: two accounts join an exam under one of these pairs of names. The professor starts it and calls everyone in.

  | One account | The other |
  |-|-|
  | Ayşe Yılmaz | AYŞE YILMAZ, the same name in capitals |
  | Lise Meitner | the same, followed by U+2800, a blank |
  | Lise Meitner | U+202E and then “rentieM esiL”, which the list shows as “Lise Meitner” |

- Right answer: both are flagged, and the call is refused. NOTES.md says that it never calls a student whose name reads the same as another's, apart from capitals, spacing, invisible characters and how an accent was typed.
- What it did: nobody was flagged, everyone was called, and each account drew.
- “İpek” and “ipek” aren't flagged either, nor is “René” with U+200B between the e and its accent. Topics have the same fault: a list accepts both “Işık” and “IŞIK”, “İdeal gaz” and “ideal gaz”, or “Spin” with and without U+2800. A name that's only U+2800 is accepted, and is blank in the list and the spreadsheet.

**2. The spreadsheet puts apostrophes inside comments and topics.**
- Input: an exam has the topic `The metric (+,-,-,-)`. The professor saves the comment `Gave m = +1,-1 but forgot 0`, and another of three lines: `Two slips:`, `- wrong sign` and `- no units`. She presses “Download the marks”.
- Right answer: each cell has what she wrote. NOTES.md says that the downloaded comments are just those given, and its one exception is a ' *before* a comment that looks like a formula. Neither comment begins like one, and topics have no exception.
- What it did: the cells have `#1 The metric (+,'-,'-,'-)`, `Gave m = +1,'-1 but forgot 0`, and `Two slips:`, `'- wrong sign`, `'- no units`. There's no warning. What's saved is right.
- These also guard a spreadsheet that's set to another separator, so the owner may prefer to widen the rule.

### For the owner to decide
Each of these follows README.md or NOTES.md, but could hurt someone.
1. **Should a name be fixed once its student has drawn?** One person joins as “Lise” and as “Otto”, and draws twice after “Call everyone in”. She renames the first account “Fritz”, and the second “Lise”. The professor's list then has one Lise, with the draw that she preferred. Nothing is flagged, and only the address gives it away.
2. **Should look-alike letters make namesakes?** “Lise Meitner” with a Cyrillic е looks just like the Latin one in the list, and both were called in. So were “Sean O'Brien” and “Sean O’Brien”, which two keyboards can give for the same keys.
3. **Should a student be able to leave once the exam has started?** A no-show can leave until they're recorded as absent, even after being called in. They then have no row in the spreadsheet, and can't be recorded.
4. **Should “Back to preparing” ask first?** One press ends every absence and call, with no question, and starting again doesn't bring them back.
5. **Should the spreadsheet show that an absent student had drawn?** One who drew, chose and walked out unmarked has the same row as one who never came. After the release, their page still says “Good luck. Your marks will show here once … releases them.” See also the open questions in NOTES.md.
6. **Should someone take over the exams of a professor who is made a student?** Their unreleased marks can't be seen or released by anyone, even an admin, until they're a professor again.
7. **Should a paste say when it drops a line?** A last topic that ends in a colon, such as “Derive the following:”, is dropped without a word. Higher up, it becomes the area of the topics below it.

## 2027-01-09, second review, at a4e1725
Four small bugs. None changes a saved draw or mark, or shows anyone what isn't theirs. The code is as it was for the review above, whose bugs and questions still stand.

### What I tried
On the built server, with Chromium, and in scenes that I didn't commit. These went right, apart from what's listed below.
- **Pages that stay open.** Five pages followed 170 random ticks and changes to the list and its numbers, and the chance always matched a listing of every draw. With 30 students' pages open on 300 topics in 20 areas, calling everyone in and drawing each took under a second.
- **The data folder.** Data from the release before areas kept its ticks, draw and marks through an upgrade. That release refused the newer data, and this one refused a log that was cut short or had a bit flipped.
- **A shared computer and a bad network.** I tried Back after another person signs in, nine tabs at once, signing out with ticks unsent, marking from two devices, downloading just after a correction, and a question left open while the list or the screen changes.
- **Accounts.** Inviting and deleting those who have an account or a higher role, and restarting with a student's or a demoted admin's address as ADMIN_EMAIL.
- **Odd input.** Sorting, searching and paging the list of students, double clicks under “To do”, the farthest time zones, the year 9999, titles as file names, 22 pastes, and calls with huge, empty or repeated values.

### Bugs
**1. Some common bullets stay in a pasted topic, and an empty one becomes a topic that can be drawn.**
- Input: a professor pastes the three lines `● Spin`, `●` and `● Lasers`, whose bullet is U+25CF.
- Right answer: two topics, “Spin” and “Lasers”. NOTES.md says that a pasted line loses its own bullet, and is skipped if that's all it has.
- What it did: it listed three topics, each with its bullet. The exam started, and a student drew a ticket that says only “●”. On a list that has “● Spin”, a later paste of `Spin` is accepted, so that topic is there twice.
- The bullet also stays in `○ Phonons`, `■ Plasmas`, `— Optics`, `•Gluons` with no space, and an `o` that's followed by a tab.

**2. The countdown stops on a page that's left open.**
- Input, in a scene: on 1 March a student opens “Prepare” for an exam on 3 March. She comes back to that tab 48 hours later, ticks a topic, and goes to “Exam day” and back.
- Right answer: the badge says “Today”, as it does after a reload. The rest of the page keeps itself up to date, so she has no reason to reload.
- What it did: on the day of the exam, it still said “In 2 days”. The date beside it was right.

**3. A ticket puts an area's Greek letters in capitals, so it names another subject.**
- Input: a list has the areas `β decay` and `B decay`, each with the topic `Selection rules`, and a student draws both. It can be whole or by area.
- Right answer: the tickets tell the two apart. NOTES.md says that a drawn ticket has its area's heading, and in physics these are different subjects.
- What it did: both tickets read “B DECAY, Selection rules”, and only their numbers differ. The professor's ticket for marking is the same. Likewise `ν physics` reads “N PHYSICS”, and `π mesons` reads “Π MESONS”. The question before the choice has the right spelling.

**4. The marks can't be downloaded if the exam has a long title in a script such as Thai or Chinese.**
- Input: an exam's title is “量” 81 times, or this one of 98 characters: “การสอบปากเปล่าวัดคุณสมบัติ วิชากลศาสตร์ควอนตัมและฟิสิกส์เชิงสถิติ ภาคการศึกษาที่ 2 ปีการศึกษา 2569”. A student draws, and the professor presses “Download the marks”.
- Right answer: she gets the spreadsheet, since a title may have 120 characters.
- What it did: the browser cancelled the download, and the page said nothing. With “量” 80 times it works. I could only try Chromium on Linux.

### For the owner to decide
1. **Should the page warn before it drops marks or numbers that were typed but not saved?** A professor types a mark and a comment and presses “All students”, and both are gone with no question. If she corrects a 2 to a 9 and presses “Release the marks” on that screen, the student gets the 2 while her box shows 9. If she types a top mark of 30 and presses “Start the exam”, it starts out of 10, which is final once anyone draws.
2. **Should a number that's part of a topic's name survive a paste?** As NOTES.md says, it doesn't. So “1. Hauptsatz der Thermodynamik”, German for the first law, silently becomes “Hauptsatz der Thermodynamik”. “1. Hauptsatz” and “2. Hauptsatz” together are refused as a repeat.
3. **Should README.md say to have everyone reload after an upgrade?** A student's page from the release before areas went on working with this server. Once the exam was by area, it gave the whole list's figures with no warning: 10 possible draws, where there were 6.
