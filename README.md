# Why I Missed My Project

This is a terminal program for a course coordinator who has to explain why someone got their fourth choice. It matches students to projects, under a limit for each project and each supervisor, and steps through that matching one application at a time. You can follow one student, try adding a place, give places by hand to those who are left out, and save the allocation with a private explanation for each person.

## Try it
Build the program, and start it on the example course, in a terminal of at least 80 columns and 24 rows.

    stet build
    tmp/main example

It's built as tmp/main, but it calls itself `missed` in its help and its messages.

1. Press ↓ three times to follow Dana.
2. Press `n` five times. She holds her first choice and is displaced, is refused her second and third, and gets River Sensors.
3. Press `l` to see the explanation that she'd get, and Esc to close it.
4. Press `2` and `+` to give Dr Okafor another student, and `4` to see that the place would go to Chloe. Press `u` to take it back.
5. Press `o` to find Ines, whom the matching leaves out. Press `g` and Enter to give her Music Search by hand.
6. Press `s` to save, and `q` to quit.

The first save is the folder example/allocation-1. This prints Dana's explanation from it:

    cat example/allocation-1/students/004-Dana.txt

```text
Your project allocation
Private to Dana

You have River Sensors, with Dr Mehta. It was your 4th choice.

1st choice: Robot Vision, with Dr Okafor
You held a place, but were displaced in round 1 by the supervisor limit (Dr Okafor, 3 students). In the end, both the project and its supervisor were full of students who came ahead of you in Dr Okafor's order.
```

It goes on to explain her second and third choices, and how the places were given.

## What it loads
For your own course, give it a folder of UTF-8 CSV files like those in example/. Each sheet begins with a row of headings, and needs the ones in bold, in capitals or small letters. Commas, semicolons and tabs all work.

| File | Each row |
|-|-|
| supervisors.csv | **supervisor**, **limit**, and then students, the best first |
| projects.csv | **project**, **supervisor**, **limit** |
| students.csv | **student**, and then projects, the favorite first |
| by-hand.csv, if there is one | **student**, **project** |

Students whom a supervisor didn't rank come after all the others, in the order of students.csv.

Names of students, projects and supervisors match whatever their case or spacing, both in the sheets and when you search. They're shown and saved as their own sheet spells them.

## How places are given
In each round, students without a place apply in turn for their next choice, and hold it provisionally. If that puts the project over its limit, its lowest-ranked student loses out to the project's limit. Otherwise, if it puts the supervisor over theirs, the supervisor's lowest-ranked student loses out, from any of their projects. That's a refusal if it's the applicant, and a displacement if it's someone else. So an added place can also leave somebody worse off, and the Trial tab shows who.

A student who ends up with no project is told in their explanation which projects had room left under both limits, up to 200 of them. That counts any added places, but not the places given by hand, so a project stays on the list even if you've since filled it.

## Places by hand
A student whom the matching leaves out can be given any project that has room under both limits. These places come after the last application, so they show only at the end, marked "by hand".

The matching always runs without regard to them, and they're then taken in the order given, which for by-hand.csv is the order of its rows. A place is *set aside* if its student has a matched place, or else if its project is full, or else if its supervisor is, as can happen with added places. Otherwise it *stands*, and it stands again whenever it can. The Trial tab lists those that are set aside, with the reasons.

## Keys
| Key | What it does |
|-|-|
| → or Space, ← | Go to the next or the previous application. |
| `]`, `[` | Go to the end of this round, or of the one before. |
| `n`, `p` | Go to the next or the previous application that involves the followed student. |
| `b`, `e` | Go to the beginning or the end. |
| `1` to `4` | Open the Students, Places, Log or Trial tab. |
| ↑ ↓, `/` | Choose a row, or find a student to follow by name. |
| `+` or `=`, `-` | In Places, add a place to the chosen project or supervisor, or take it back. |
| Enter | In Places, list all who hold a place with the chosen project or supervisor. In Trial, follow the chosen student. |
| Tab | In Students or Trial, go to the other panel. |
| `u` | Take back all the added places, but no place by hand. |
| `o` | List just the students whom the matching leaves out, or everyone again. |
| `g`, `x` | Give the followed student a place by hand, or take it back. In every tab, they act on that student and not on the chosen row. |
| `l` | Show the followed student's explanation, with nobody else on the screen. Esc, `l` or `q` closes it. |
| Esc | Close a question or a list, and change nothing. |
| `s` | Save the final allocation, whichever step is showing. |
| `q` | Quit. It asks first if you've given or taken back a place by hand since loading or the last save. |

## What it saves
Each save makes a new folder beside the sheets, which only you can read. They're named allocation-1, allocation-2 and so on. The program asks first if there are added places, or places by hand that are set aside. Those that are set aside aren't saved.

- students/ and supervisors/ have one explanation for each person, to send to just that person. Each file's name begins with the person's row in their sheet, so a student who's sent the file learns their row in the class list.
- allocation.csv has each student's project, and the name of their explanation.
- applications.csv has every application, and limits.csv has the limits with any added places. Like allocation.csv, they're for the coordinator.
- by-hand.csv has the places by hand that stand, in the order given. It has only its headings if none does.

## Carrying on another day
Save, and then do both of these before you start again. Otherwise a student's project may change.

1. Copy that save's by-hand.csv beside the three sheets, over any that's there, even if it has only its headings.
2. Raise the limits in supervisors.csv and projects.csv by the added places, which are forgotten when you quit. The save's limits.csv lists them.

The next save then gives everyone the same project and explanation.

## What to watch for
- I, ı, İ and i count as one letter in names. So Sıla and Sila are the same name, and like any two students with one name they have to be told apart in the sheets, as by a student number.
- Any other accent makes a different name. So Zoe and Zoé are two students, and one person who's listed both ways can get two projects.
- Names that differ by an invisible character, such as a zero-width space pasted from a web page, are different names too.
- Ctrl-C never asks before it quits, and saves nothing.
- `q` doesn't ask about a place by hand that was set aside at the last save and stands again, though that save doesn't have it.
- A by-hand.csv that's a broken link within the folder is taken for none, with no warning.
- Nothing compares a save with the last. So a withdrawal can move other students, and renumber their files, without a word.

## What's proved
Something is proved when Stet has checked that it holds for every course, and not just for those that were tried. The three rules in SPEC.md are proved, with or without added places:

1. **No student holds two projects,** even counting places by hand. A student here is one row of students.csv.
2. **No project or supervisor ends a round over its limit.** None is over it after any application, or at the end, counting places by hand.
3. **Every higher choice that a student missed has a recorded refusal or displacement that names the limit responsible.** At that moment, students who are ahead of them fill that limit. No other loss is recorded.

The rest of this section is proved too. The proofs stop before the facts are put into words or drawn, except where they speak of an explanation's text.

**The course is what the cells of your sheets say.** This starts once they've been split into cells, and doesn't cover when two spellings count as the same name.

- If the sheets load, the course has every row's name, limit, supervisor and list, in order. No list has a student or a project twice, and no two projects have the same name.
- A student is ahead of another exactly when they come earlier in that supervisor's row, with unranked students last, in the order of the class list.
- If by-hand.csv loads, the places given are its rows, in order, with no student twice.

**The matching follows the wishes and the rankings.**

- It gives nobody a project that they didn't ask for.
- Students apply in turn, and nobody's turn is skipped.
- Nobody is passed over. Once a student has missed a project, it or its supervisor stays full of students who are ahead of them.
- The matching ends, and doesn't crash unless memory runs out. A student then has no place only if they missed every choice.

**Places by hand use only the room that the matching leaves.**

- Giving one never changes the matching, another student's place, or a word of another student's explanation.
- None that stands is on a project that any student missed.
- They stand or are set aside as "Places by hand" says above, and none stands at a step before the end.
- The projects on offer are just those with room under both limits, counting the places by hand that stand. They're in the sheet's order, each with how many more students it can take.
- Those that stand, which are the ones that a save keeps, all stand if they're given again after the same matching.
- Taking one back removes just that one, and adding or removing added places forgets none.

**The facts behind a student's explanation are true.**

- Each missed choice has the round and the limit that were recorded, and counts as a displacement exactly when the student had held the place.
- The limits that are said to be still in the way are just those that are full of students ahead. If that's only the supervisor's, the project has room.
- A student is told which projects have room exactly when they have neither a matched place nor one by hand that stands. They're never pointed to a project that they're told they missed.
- That list is the first 200 projects with room under both limits, in the sheet's order, and says whether there are more. It doesn't count places by hand.

**What you step through and try is the real matching.**

- Stepping by an application, a round or a student reaches the step that you asked for, and that step is part of the matching that would be saved.
- Those who are listed under a limit are just the students placed under it, by the matching or by hand, with the furthest ahead first. Its count of applications turned away is the recorded one.
- Adding or removing a place changes that one limit by one, and nothing else in the course. Taking them all back gives the result that was loaded.
- A trial lists just the students whose matched place differs between the two results that it compares. One who's marked better misses fewer of their choices, and one who's marked worse misses more. Losing a place by hand doesn't count as worse.

**A student's explanation is private.** Its text depends only on these facts:

- Their name and, if they have a project, its name, its supervisor and whether it was given by hand.
- The choices that they applied for, with each project's and supervisor's name and limit.
- For each missed choice, the round, whether it was a displacement, the limit responsible, the limits still in the way, and whether they were ranked at all.
- If they have no project, the names on the list of projects with room, and whether there are more.

With those the same, no other student's name, wishes or place, and no position in a ranking, can change a word. The text that `l` shows is the followed student's. The file's name isn't covered, and the row that it gives is also the order of unranked students.

**A save starts from the right result.**

- It starts from the end of the matching that's on the screen, with any added places and the places by hand that stand.
- Its list of files pairs each explanation with its own person's file name, and always has a by-hand.csv. Writing the sheets and the files is only tested.
- The program changes files only by asking for a whole new folder, and never asks to replace one.

## What's checked as it runs
Whenever a course is made, the program checks that each wish and each project refers to something real. Outside the matching, it also checks some positions in lists, and some sums, as it uses them.

## What's only tested
These are tried on chosen and generated examples, and aren't proved.

- Each sheet's separator is found and its cells are split, good sheets are accepted, bad ones get the right messages, and the first screen has the right warnings.
- The right spellings count as the same name, with every letter of Unicode tried in capitals and small letters. The right links are refused.
- Each student gets the best choice that any allocation could give them without passing somebody over. Small generated courses are compared with every possible allocation.
- Each key does its job. That includes when `g` refuses, when `s` and `q` ask first, whom `o` lists, which applications count as involving a student, and which two results the Trial tab compares.
- The tabs are drawn rightly, and at 80×24 long names hide no chosen row and no warning.
- The explanations are worded rightly, and the saved sheets have the right contents. A saved by-hand.csv loads again, and carrying on another day gives the same projects and explanations.
- The rest of the screen around an explanation gives nothing away. That screen and the saved text are compared with those from a course where the classmates' names, wishes and positions differ.
- A supervisor's explanation names only their own students, and doesn't show which choice they were or who was placed by hand.
- A save writes each file on its list, with its own text and under a name of its own. It's readable only by you, is whole or absent after a crash or a failing disk, and leaves the sheets and earlier saves alone.
- The steps under "Try it" give what they say.

To check all of this yourself, run `stet prove --thorough`, and then `stet test --thorough --scripts`. The scripts start the built program. test/links.py gives it sheets that are links of many shapes. test/large.py gives it 3,000 students, and checks what it saves against the sheets, first without places by hand and then with one for every student.

With 30,000 students, a key takes about a tenth of a second, or half a second if each supervisor has hundreds of students. A save takes about two seconds, or three and a half if everyone is placed by hand.
