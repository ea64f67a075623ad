# Notes

No question about the spec is open.

## Rules that must always hold

### Who may see and do what
- **A visitor** can sign in or create an account, and sees no exam.
- **A student** joins an exam with its code, and nobody else can put them in one. They see its topics, and their own ticks, chance, draw, choice and released marks. They see nothing about another student.
- **A professor** sets exams, and nobody else can set one or change theirs. They see who has joined, and each student's draw, choice and marks. They can also invite students to the site.
- **An admin** is a professor who also gives out roles, and is the only one who can disable or enable an account, or delete a disabled invitation. That shows them nobody's ticks, and nothing of another professor's exams.

### The list and its numbers
- Two names, areas or titles *read the same* if they match apart from capitals, spacing, invisible characters and how an accent was typed. I, ı, İ and i are one letter, U+2800 is a space, and control characters other than spacing are invisible. An invisible character never parts an accent from its letter. Punctuation counts, so “Bose-Einstein” and “Bose–Einstein” differ, while “The Σ baryon” and “The σ baryon” don't.
- No two topics on a list read the same in both area and title. A paste that would repeat a topic adds nothing.
- By area, areas that read the same are one area wherever their topics stand. Its first topic gives its spelling and order. Topics with no area form one, shown as “No area”, which is apart from any heading that's typed that way.
- An area draws from 1 to its size, and its minimum is from 0 to that many. The exam draws the sum, and the topics to answer are from the sum of the minimums up to that. The numbers have to be for just the list's present areas, so an empty list can't be by area. Other numbers are refused with the reason, and nothing changes.
- Editing the list never changes the numbers. An exam can't start with fewer topics than it draws, or while an area has no numbers or fewer topics than it draws.
- The topics and the numbers can't change while the exam is under way, or ever again once somebody has drawn.

### The ticks and the chance
- Nobody else can see or change my ticks, or see anything that's worked out from them, such as a count or a class average. Ticking one topic never ticks another.
- My chance is the exact share of the possible draws from which a choice of only my ticked topics would be accepted.
- “One more” is what that share would gain if I ticked any one more topic. By area, each area has its own.
- I'm never shown 100% unless I can't miss, or 0% unless I can't succeed. A percentage is rounded to a tenth, and reads “<0.1%” or “>99.9%” if that would make it 0 or 100.

### The draw
- I get one draw in an exam, which nothing changes or takes away, and I can't then leave or be removed. No draw is annulled, even for illness, so a resit is a new exam.
- Only I can make my draw, and only once the professor has started the exam and called me in. The exam's date is a reminder, and opens nothing.
- My draw has the set number of different topics from the list, and by area the set number from each. Every possible draw is equally likely, whatever I've ticked.
- My name in an exam is my account's until I draw, and from then on the one that I drew under, however I rename my account. It's the name on the professor's screens and in the spreadsheet.
- A *namesake* is a student whose name in an exam reads the same as another's there. “Call everyone in” never calls one. While any is waiting, it's refused and calls nobody, and gives each such name with every address that has it, so they have to be called in by hand. The professor's list and their screen for that oral flag each namesake with “Same name as another student”, which no student is shown. An absent namesake is flagged too, but isn't waiting.

### Absence
- Only my exam's professor can record me as absent or end that, and no other student can tell. They can record anyone who has no result, at any time after the start, which takes back any call. Doing it twice changes nothing, and nobody who has a result is absent.
- While I'm absent I can't draw, be marked or leave, joining again changes nothing, and “Call everyone in” passes over me. I keep my ticks and any draw, choice and marks, and can still tick and choose.

### The choice and the marks
- I choose just as many topics as I must answer, all from my own draw, and that choice is final. By area it meets every minimum, and every draw allows such a choice.
- Only my exam's professor marks me, only on the topics that I chose, and only from 0 to the top mark, with up to two decimals.
- My result is the plain mean of my marks, rounded to two decimals with a half going up. There's no pass mark.
- Nobody but that professor sees my marks until they release the whole exam's. Then only I do too, once all my topics are marked.
- The marks and comments that are saved, shown and downloaded are just those that the professor gave. The one exception is the ' that the download adds so that no spreadsheet runs a formula, even if it's set to another separator. That goes for every cell, so for topics and names too:
  - One goes before an =, @, + or -, or its full-width form, that begins the cell or comes straight after a comma, a semicolon, a tab or a line break. Any " or ' in between makes no difference. So “=mc²” becomes “'=mc²”, and “(+,-,-,-)” becomes “(+,'-,'-,'-)”, while “a, -b” stays.
  - A + or - gets none if the rest of the cell is just a number, as in “m = +1,-1”, or a phone number that starts with +.
  - One also goes before a cell that begins with a tab or a line break, even after some '.

### After an upgrade
- An exam that has started goes on as it was. It keeps its areas, even two that now read the same, and any topic that it lists twice.

## Other rules

### Accounts and joining
- A new name or topic that shows nothing is refused, and so is a new name that has a direction mark from U+202A–202E or U+2066–2069.
- A professor sees which accounts are disabled, but no buttons to change that.
- A professor who is made a student loses their exams until they're a professor again. Nobody else takes them over.
- A student can join after the exam has started, and then waits to be called. A professor can join another's exam by its link, but not their own.
- Replacing an exam's code stops the old one from working, and those who have joined stay.
- Leaving an exam deletes my ticks. Being removed keeps them, in case I join again.

### Setting an exam
- An exam can't be set for, or moved to, a day that has ended in every time zone. Its countdown follows the device's date within a minute, on every screen and card, with no reload.
- A pasted line loses its bullet, which README.md lists, or a number such as “12.” or “12)”, though not “1.5” or “(a)”. A topic's line is then skipped if it has no letter or digit left. A heading with no topic under it is dropped.
- A new exam is “Whole list”. A switch to or from “By area” takes effect when the numbers are saved, and switching back keeps the two totals and forgets the areas' numbers.
- While the numbers don't fit the list, the professor and the students are told which areas. Then, or while the list is shorter than the draw, students can tick, but get no chance or practice draw.
- Until someone draws, the professor can go back to preparing, which undoes every call. Only an exam that's being prepared can be deleted, and its ticks go with it.
- While a professor's screen has unsaved marks, comments or numbers, or an unsaved switch to or from “By area”, releasing and starting are refused, telling them to save first. Going to another of the app's screens asks whether to stay or discard them. That only counts what's in that tab, and not an exam's details or a new exam's form.

### Preparing
- A tick stays with a topic that's reworded or moved, and stops counting if the topic is removed.
- In a whole list, an area is only a heading over neighboring topics that spell it the same, on the checklist and on a ticket. By area, the checklist gathers each area's topics under one heading, with its numbers, and a ticket has that heading.
- By area, each area with an unticked topic shows what one more would add, even 0, unless I can't miss. The panel names the greatest exact gain, the first on a tie. If my chance is 0 and no single tick would lift it, it gives the fewest further topics that would.
- A milestone such as 90% goes by the exact share. By area, “What it would take” has none, and covers the area that I pick, at first the list's first. The rehearsal then has bars for each area, and the professor has a table of the areas in place of a chart.

### On the day
- Practice draws end when the exam starts. The real draw's screen shows my ticks only if I ask, since the professor may be looking at it.
- If every drawn topic has to be answered, drawing also chooses them.
- A choice that's short of a minimum is refused with no question first, naming each such area, and I can choose again.
- The spreadsheet and the question before a final choice name a topic by its number, area and title, as “#3 Quantum: Scattering”, or “#1 Tunnelling” if it has no area. They and the professor's list of topics keep each topic's own spelling of its area.
- An absence shows at once on both of the student's screens and on their card, and in the professor's list and their screen for that oral. The question before a release leaves absent students out of its count.
- An absence ends with “Call in”, which also calls the student, or with “Undo”, which leaves them waiting. Either puts a student who has drawn back where they were. Going back to preparing ends it too, and so does removing the student. From a screen that's behind, “Undo” never takes back a call, and “Undo the call” never ends an absence.
- The spreadsheet is offered once anyone has drawn or is absent. An absent student's result there is “Absent”. The rest of that row is empty, even if they've drawn, unless they were given a mark or a comment.
- After the release, the professor can still correct a mark, examine a latecomer, or hide the marks again.

### What an earlier release saved
- A name that's blank or has a direction mark stays as it is until its owner changes it. So U+202E and “rentieM esiL” isn't a namesake of “Lise Meitner”, though it looks the same.
- A draw that has no name gets the one that its student has at the upgrade.
- If a list has a topic twice, its exam can't start, and no topic can be added or moved, until the repeats are gone.
- If two areas with numbers now read the same, they're one area with no numbers until those are saved again. That's in an exam that hasn't started, or that goes back to preparing.
