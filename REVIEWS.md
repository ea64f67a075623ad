# Reviews

## 2027-01-09, at 41749db
Two bugs, both in how text is handled. I found nothing wrong with the draw, the chance, the saved marks or who sees what.

### What I tried
On the built server, with Chromium, and in scenes that I didn't commit:
- **The chance.** On 40 random exams, whole and by area, with up to 20 areas and 300 topics, the page's counts, percentages and gains matched a separate calculation.
- **The largest exam,** with 100 students, 300 topics of nearly the longest title, 20 areas and 2,000-character comments. The professor's list opened in about a second, and the spreadsheet came in less.
- **Two callers at once, repeats and a restart.** 400 draws and absences raced, and the server was then killed and lost nothing. I also tried double clicks on a sorted list, and ticks that were lost, late or repeated.
- **Strangers.** A visitor and a student were refused the professor's calls. A tick sent nothing to the professor's open page, and an absence sent nothing to a classmate's.
- **Forms.** Marks typed in 16 ways in three languages, unsaved marks across students, exams and a sign-out, an area renamed while its numbers were being typed, odd pastes, and an invited student who creates an account instead.

### Bugs
**1. Names that read the same aren't flagged, so “Call everyone in” gives one student two draws.**
- Input: two accounts join an exam under one of these pairs of names. The professor starts it and calls everyone in.

  | One account | The other |
  |-|-|
  | Ayşe Yılmaz | AYŞE YILMAZ, the same name in capitals |
  | Lise Meitner | the same, followed by U+2800, a blank |
  | Lise Meitner | U+202E and then “rentieM esiL”, which the list shows as “Lise Meitner” |

- Right answer: both are flagged, and the call is refused. NOTES.md says that it never calls a student whose name reads the same as another's, apart from capitals, spacing, invisible characters and how an accent was typed.
- What it did: nobody was flagged, everyone was called, and each account drew.
- “İpek” and “ipek” aren't flagged either, nor is “René” with U+200B between the e and its accent. Topics have the same fault: a list accepts both “Işık” and “IŞIK”, “İdeal gaz” and “ideal gaz”, or “Spin” with and without U+2800. A name that's only U+2800 is accepted, and is blank in the list and the spreadsheet.

**2. The spreadsheet puts apostrophes inside comments and topics.**
- Input: an exam has the topic `The metric (+,-,-,-)`. The professor saves the comment `Gave m = +1,-1 but forgot 0`, and another of three lines: `Two slips:`, `- wrong sign` and `- no units`. She presses “Download the marks”.
- Right answer: each cell has what she wrote. NOTES.md says that the downloaded comments are just those given, and its one exception is a ' *before* a comment that looks like a formula. Neither comment begins like one, and topics have no exception.
- What it did: the cells have `#1 The metric (+,'-,'-,'-)`, `Gave m = +1,'-1 but forgot 0`, and `Two slips:`, `'- wrong sign`, `'- no units`. There's no warning. What's saved is right.
- These also guard a spreadsheet that's set to another separator, so the owner may prefer to widen the rule.

### For the owner to decide
Each of these follows README.md or NOTES.md, but could hurt someone.
1. **Should a name be fixed once its student has drawn?** One person joins as “Lise” and as “Otto”, and draws twice after “Call everyone in”. She renames the first account “Fritz”, and the second “Lise”. The professor's list then has one Lise, with the draw that she preferred. Nothing is flagged, and only the address gives it away.
2. **Should look-alike letters make namesakes?** “Lise Meitner” with a Cyrillic е looks just like the Latin one in the list, and both were called in. So were “Sean O'Brien” and “Sean O’Brien”, which two keyboards can give for the same keys.
3. **Should a student be able to leave once the exam has started?** A no-show can leave until they're recorded as absent, even after being called in. They then have no row in the spreadsheet, and can't be recorded.
4. **Should “Back to preparing” ask first?** One press ends every absence and call, with no question, and starting again doesn't bring them back.
5. **Should the spreadsheet show that an absent student had drawn?** One who drew, chose and walked out unmarked has the same row as one who never came. After the release, their page still says “Good luck. Your marks will show here once … releases them.” See also the open questions in NOTES.md.
6. **Should someone take over the exams of a professor who is made a student?** Their unreleased marks can't be seen or released by anyone, even an admin, until they're a professor again.
7. **Should a paste say when it drops a line?** A last topic that ends in a colon, such as “Derive the following:”, is dropped without a word. Higher up, it becomes the area of the topics below it.
