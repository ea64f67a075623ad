# Notes

## Open questions
Each says what the app does today.

- **Should a name that was saved with a direction mark be flagged?** Only new ones are refused. A saved one is compared in the order that it was typed, so U+202E and “rentieM esiL” isn't a namesake of “Lise Meitner”, though it looks the same.

## Rules that must always hold

### Who may see and do what
- **A visitor** can sign in or create an account, and sees no exam.
- **A student** joins an exam with its code. They see its topics, and their own ticks, chance, draw, choice and released marks. They see nothing about another student.
- **A professor** sets exams and runs their own. They see who has joined, and each student's draw, choice and marks. They can also invite students to the site.
- **An admin** is a professor who also gives out roles. That shows them nobody's ticks, and nothing of another professor's exams.
- **Only an admin can disable or enable an account.**

### The draw
- I get one draw in an exam. Reloading, pressing twice or using another device never changes it, and nobody can take it away. No draw is annulled, even for illness, so a resit is a new exam.
- My draw has just as many topics as the professor set, all different, and all from the list.
- By area, my draw has just the set number of different topics from each area.
- Every possible draw is equally likely, whatever I've ticked.
- Only I can make my draw, and only once the professor has started the exam and called me in. The exam's date is a reminder, and opens nothing.
- Once I've drawn, the name that my professor sees with that draw never changes, though I can still rename my account. It's my name in that exam: in their list, their screens and the spreadsheet, and for finding namesakes. Until then it's my account's. A draw that an earlier release saved keeps the name that I had at the upgrade.
- “Call everyone in” never calls a student who has a namesake in that exam: another student whose name in that exam reads the same, compared as topics are.
- The topics and the numbers can't change while the exam is under way, or ever again once somebody has drawn.

### The chance
- My chance is the exact share of the possible draws from which a choice of only my ticked topics would be accepted.
- "One more" is what that share would gain if I ticked any one more topic. By area, each area has its own, for any one more topic there.
- I'm never shown 100% unless I can't miss, or 0% unless I can't succeed.

### The ticks
- Nobody else sees my ticks, or anything that's worked out from them, such as a count or a class average.
- Nobody else can tick or untick a topic for me.

### The choice and the marks
- I choose just as many topics as I must answer, all from my own draw, and that choice is final.
- By area, my saved choice meets every area's minimum, and every draw allows such a choice.
- Only my exam's professor marks me, only on the topics that I chose, and only from 0 to the top mark.
- The marks and comments that are saved, shown and downloaded are just those that the professor gave. The one exception is the ' that the download adds so that no spreadsheet runs a formula, even if it's set to another separator. That goes for every cell, so for topics and names too:
  - One goes before an =, @, + or -, or its full-width form, that begins the cell or comes straight after a comma, a semicolon, a tab or a line break. Any " or ' in between makes no difference. So “=mc²” becomes “'=mc²”, and “(+,-,-,-)” becomes “(+,'-,'-,'-)”, while “a, -b” stays.
  - A + or - gets none if the rest of the cell is just a number, as in “m = +1,-1”, or a phone number that starts with +.
  - One also goes before a cell that begins with a tab or a line break, even after some '.
- Nobody but that professor sees my marks until they release the whole exam's, and then only I do too.
- My result is the plain mean of my marks. There's no pass mark.

### Absence
- While I'm recorded as absent I can't draw, and “Call everyone in” doesn't call me.
- Only my exam's professor can record me as absent or end that, and no other student can tell.
- Nobody who has a result is absent.

### The exam
- Only a professor can set an exam, and only they can change it.
- No topic is on an exam's list twice, and ticking one never ticks another.
- Two topics are the same if their areas and titles match, apart from capitals, spacing, invisible characters and how an accent was typed. I, ı, İ and i are one letter, U+2800 is a space, and control characters other than spacing are invisible. An invisible character never parts an accent from its letter. Punctuation counts, so “Bose-Einstein” and “Bose–Einstein” can both be listed, while “The Σ baryon” and “The σ baryon” can't.
- By area, areas whose names read the same, compared as topics are, are one area wherever their topics stand. Its first topic gives its spelling and order. Topics with no area form one, shown as “No area”. A heading that's typed as “No area” is an area of its own, so a list that has both shows two under that name.
- An area draws from 1 to its size, and its minimum is from 0 to that many. The exam draws the sum, at most 20, and the topics to answer are from the sum of the minimums up to that. Other numbers are refused with the reason, and nothing changes.
- Editing the list never changes the numbers. An exam can't start while an area has no numbers, or has fewer topics than it draws, even none.
- An exam that has started goes on as it was after an upgrade. It keeps its areas, even two whose names now read the same.
- Nobody can put me in an exam, and I can't leave or be removed once I've drawn.

## Other rules
- An exam has up to 300 topics and draws up to 20, and its top mark is from 1 to 100. It can't start with fewer topics than it draws.
- A new exam is “Whole list”. A switch to or from “By area” takes effect when the numbers are saved, and switching back keeps the two totals and forgets the areas' numbers. Numbers by area have to be for just the list's present areas, so an empty list can't be by area.
- While the numbers don't fit the list, the professor and the students are told which areas. Students can tick, but get no chance or practice draw.
- By area, a student's checklist gathers each area's topics under one heading, with its numbers, and a drawn ticket has that heading. The professor's list, the spreadsheet and the question before a choice keep each topic's own spelling.
- By area, each area with an unticked topic shows what one more would add, even 0, unless I can't miss. The panel names the greatest exact gain, the first on a tie. If my chance is 0 and no single tick would lift it, it gives the fewest further topics that would.
- By area, “What it would take” covers the area that I pick, at first the list's first, and has no milestones. The rehearsal has bars for each area, and the professor has a table of the areas in place of a chart.
- A choice that's short of a minimum is refused with no question first, naming each such area, and I can choose again.
- An exam can't be set for, or moved to, a day that has ended in every time zone.
- The countdown to an exam follows the device's date within a minute, on every screen and card, with no reload.
- A paste that would repeat a topic adds nothing.
- A pasted line loses its own bullet, which README.md lists, or a number such as “12.” or “12)”. A topic's line is then skipped if it has no letter or digit left. Saved topics keep their wording. Other numbering, such as “1.5” or “(a)”, stays in the title. A heading with no topic under it is dropped.
- A list that an earlier release saved may have a topic twice. If its exam has started, it goes on. Otherwise the exam can't start, and no topic can be added or moved, until the repeats are gone.
- If an earlier release gave numbers to two areas that now read the same, they're one area with no numbers until those are saved again. That's in an exam that hasn't started, or that goes back to preparing.
- A new name or topic that shows nothing is refused, and so is a new name that has a direction mark from U+202A–202E or U+2066–2069. Saved ones stay as they are.
- A tick stays with a topic that's reworded or moved, and stops counting if the topic is removed.
- A percentage is rounded to a tenth, and reads "<0.1%" or ">99.9%" if that would make it 0 or 100. A milestone such as 90% goes by the exact share.
- Leaving an exam deletes my ticks. Being removed keeps them, in case I join again.
- A student can join after the exam has started, and then waits to be called like anyone else. A professor can join another's exam by its link, but not their own.
- The professor's list and their screen for a student's oral flag each namesake with “Same name as another student”. Students are never shown that.
- While any namesake is waiting, “Call everyone in” is refused and calls nobody. The refusal gives each such name, with every address that has it. Namesakes can still join, rename themselves, and be called in by hand. An absent namesake is still flagged, but isn't waiting.
- Once the exam has started, even after the release, its professor can record any student who has no result as absent, from the list of students. That takes back their call, and doing it twice changes nothing.
- A student who has drawn can be recorded as absent too. They can't then be removed, and “Call in” or “Undo” puts them back where they were. Meanwhile they still see their draw and can choose from it, but can't be marked.
- The spreadsheet keeps any marks and comments that were given before an absence, in a row that has “Absent” as its result and then its usual cells. Any other absent student's has empty cells, even if they've drawn.
- An absent student is told so at once, on both of the exam's screens and on its card. Their ticks stay, and they can go on ticking. They can't leave, and entering the code again changes nothing. The professor can remove them unless they've drawn, and they're then waiting if they join again.
- The professor's list and their screen for that oral say “Absent”, and so does the result in the spreadsheet, which is offered once anyone has drawn or is absent. The question before a release leaves absent students out of its count.
- “Call in” ends an absence and calls the student. “Undo” ends it and leaves them waiting, unless they've drawn. From a screen that's behind, “Undo” never takes back a call, and “Undo the call” never ends an absence.
- Replacing an exam's code stops the old one from working, and those who have joined stay.
- Until someone draws, the professor can go back to preparing, which undoes every call and ends every absence. Only an exam that's being prepared can be deleted, and its ticks go with it.
- Practice draws end when the exam starts. The real draw's screen shows my ticks only if I ask, since the professor may be looking at it.
- If every drawn topic has to be answered, drawing also chooses them.
- The spreadsheet and the question before a final choice name a topic by its number, area and title, as “#3 Quantum: Scattering”, or “#1 Tunnelling” if it has no area.
- While a professor's screen has unsaved marks, comments or numbers, or an unsaved switch to or from “By area”, releasing and starting are refused, telling them to save first. Going to another of the app's screens asks whether to stay or discard them. That only counts what's in that tab, and not an exam's details or a new exam's form.
- A mark has up to two decimals, and a result is rounded to two, with a half going up.
- A student sees no marks until all their topics are marked. After the release, the professor can still correct a mark, examine a latecomer, or hide the marks again.
- A professor sees which accounts are disabled, but no buttons to change that. Only an admin can delete a disabled invitation, since that frees its address to be invited again.
- A professor who is made a student loses their exams until they're a professor again. Nobody else takes them over.
