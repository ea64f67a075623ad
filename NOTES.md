# Notes

## Open questions
Each says what the app does today.

- **May the spreadsheet mark a comment that looks like a formula?** A cell such as “=mc²” or “- too brief” is written with a ' before it, or a spreadsheet would try to run it. Excel shows that '. It's the one way in which a downloaded comment differs from what the professor gave.

## Rules that must always hold

### Who may see and do what
- **A visitor** can sign in or create an account, and sees no exam.
- **A student** joins an exam with its code. They see its topics, and their own ticks, chance, draw, choice and released marks. They see nothing about another student.
- **A professor** sets exams and runs their own. They see who has joined, and each student's draw, choice and marks. They can also invite students to the site.
- **An admin** is a professor who also gives out roles. That shows them nobody's ticks, and nothing of another professor's exams.
- **Only an admin can disable or enable an account.**

### The draw
- I get one draw in an exam. Reloading, pressing twice or using another device never changes it, and nobody can take it away. No draw is annulled, even for illness, so a resit is a new exam.
- My draw has just as many topics as the professor set, all different, and all from the list.
- Every possible draw is equally likely, whatever I've ticked.
- Only I can make my draw, and only once the professor has started the exam and called me in. The exam's date is a reminder, and opens nothing.
- “Call everyone in” never calls a student who has a namesake in that exam: another student whose present name reads the same, compared as topics are.
- The topics and the numbers can't change while the exam is under way, or ever again once somebody has drawn.

### The chance
- My chance is the exact share of the possible draws that hold at least as many of my ticked topics as I must answer.
- "One more" is what that share would gain if I ticked any one more topic.
- I'm never shown 100% unless I can't miss, or 0% unless I can't succeed.

### The ticks
- Nobody else sees my ticks, or anything that's worked out from them, such as a count or a class average.
- Nobody else can tick or untick a topic for me.

### The choice and the marks
- I choose just as many topics as I must answer, all from my own draw, and that choice is final.
- Only my exam's professor marks me, only on the topics that I chose, and only from 0 to the top mark.
- The marks and comments that are saved, shown and downloaded are just those that the professor gave.
- Nobody but that professor sees my marks until they release the whole exam's, and then only I do too.
- My result is the plain mean of my marks. There's no pass mark.

### The exam
- Only a professor can set an exam, and only they can change it.
- No topic is on an exam's list twice, and ticking one never ticks another.
- Two topics are the same if their areas and titles match, apart from capitals, spacing, invisible characters and how an accent was typed. Punctuation counts, so “Bose-Einstein” and “Bose–Einstein” can both be listed, while “The Σ baryon” and “The σ baryon” can't.
- Nobody can put me in an exam, and I can't leave or be removed once I've drawn.

## Other rules
- An exam has up to 300 topics and draws up to 20, and its top mark is from 1 to 100. It can't start with fewer topics than it draws.
- An exam can't be set for, or moved to, a day that has ended in every time zone.
- A paste that would repeat a topic adds nothing.
- A pasted line loses its own bullet, or a number such as “12.” or “12)”, and is skipped if that's all it has. Other numbering, such as “1.5” or “(a)”, stays in the title. A heading with no topic under it is dropped.
- A list that an earlier release saved may have a topic twice. If its exam has started, it goes on. Otherwise the exam can't start, and no topic can be added or moved, until the repeats are gone.
- A tick stays with a topic that's reworded or moved, and stops counting if the topic is removed.
- A percentage is rounded to a tenth, and reads "<0.1%" or ">99.9%" if that would make it 0 or 100. A milestone such as 90% goes by the exact share.
- Leaving an exam deletes my ticks. Being removed keeps them, in case I join again.
- A student can join after the exam has started, and then waits to be called like anyone else. A professor can join another's exam by its link, but not their own.
- The professor's list and their screen for a student's oral flag each namesake with “Same name as another student”. Students are never shown that.
- While any namesake is waiting, “Call everyone in” is refused and calls nobody. The refusal gives each such name, with every address that has it. Namesakes can still join, rename themselves, and be called in by hand.
- Replacing an exam's code stops the old one from working, and those who have joined stay.
- Until someone draws, the professor can go back to preparing, which undoes every call. Only an exam that's being prepared can be deleted, and its ticks go with it.
- Practice draws end when the exam starts. The real draw's screen shows my ticks only if I ask, since the professor may be looking at it.
- If every drawn topic has to be answered, drawing also chooses them.
- The spreadsheet and the question before a final choice name a topic by its number, area and title, as “#3 Quantum: Scattering”, or “#1 Tunnelling” if it has no area.
- A mark has up to two decimals, and a result is rounded to two, with a half going up.
- A student sees no marks until all their topics are marked. After the release, the professor can still correct a mark, examine a latecomer, or hide the marks again.
- A professor sees which accounts are disabled, but no buttons to change that. Only an admin can delete a disabled invitation, since that frees its address to be invited again.
- A professor who is made a student loses their exams until they're a professor again. Nobody else takes them over.
