# Why I Missed My Project

A terminal program for a course coordinator who has to explain why someone got their fourth choice. It steps through the matching of students to projects, one application at a time, under both project and supervisor limits. You can follow one student, try adding a place, give places by hand to those who are left out, and save the allocation with a private explanation for each person.

    stet build
    tmp/main example

To try it, press ↓ three times to follow Dana, and then `n` a few times to see her three higher choices go. `l` shows the explanation that she'd get, and Esc closes it. Press `2` and `+` to give Dr Okafor another student, and `4` to see that the place would go to Chloe. Then `o` finds Ines, whom the matching leaves out, and `g` offers her a place by hand.

## What it loads
A folder with three UTF-8 CSV files, like those in example/, and perhaps a by-hand.csv. Each begins with a row of headings, and those in bold have to be spelled that way. Commas, semicolons and tabs all work.

| File | Each row |
|-|-|
| supervisors.csv | **supervisor**, **limit**, and then students, the best first |
| projects.csv | **project**, **supervisor**, **limit** |
| students.csv | **student**, and then projects, the favorite first |
| by-hand.csv, if there is one | **student**, **project** |

Students whom a supervisor didn't rank come last, in the order of students.csv.

Names of students, projects and supervisors match whatever their case or spacing, in the sheets and at `/`. They're shown and saved as their own sheet spells them. That has two limits:

- I, ı, İ and i count as one letter. So Sıla and Sila are the same name, and like any two students with one name they have to be told apart in the sheets, as by a student number.
- Any other accent makes a different name. So Zoe and Zoé are two students, and one person who's listed both ways can get two projects.

## How places are given
In each round, students without a place apply in turn for their next choice, and hold it provisionally. If that puts the project over its limit, its lowest-ranked student loses out. Otherwise, if it puts the supervisor over theirs, the supervisor's lowest-ranked student does, from any of their projects. That's a refusal if it's the applicant, and a displacement if it's someone else. So an added place can also leave somebody worse off, and the Trial tab shows who.

A student who ends up with no project is told in their explanation which projects had room left under both limits, up to 200 of them. That counts any added places, but not the places given by hand, so a project stays on the list even if you've since filled it.

## Places by hand
A student whom the matching leaves out can be given any project that has room under both limits. These places come after the last application, so they show only at the end, marked "by hand".

The matching always runs without regard to them, and they're then taken in the order given. One is set aside if its student has a matched place, or its project or supervisor is full, as can happen with added places. It stands again whenever it can. The Trial tab lists those that are set aside, with the reasons.

## Carrying on another day
Save, and then do both of these before you start again. Otherwise a student's project may change.

1. Copy that save's by-hand.csv beside the three sheets, over any that's there, even if it has only its headings.
2. Raise the limits in supervisors.csv and projects.csv by the added places, which are forgotten when you quit. The save's limits.csv lists them.

The next save then gives everyone the same project and explanation.

## Keys
| Key | What it does |
|-|-|
| → or Space, ← | the next or previous application |
| `]`, `[` | the end of this round, or of the one before |
| `n`, `p` | the next or previous application that involves the followed student |
| `b`, `e` | the beginning, the end |
| `1` to `4` | the tabs: Students, Places, Log, Trial |
| ↑ ↓, `/` | choose a row, or find a student to follow by name |
| `+`, `-` | in Places, add a place to the chosen project or supervisor, or take it back |
| Enter | in Places, list all who hold a place with the chosen project or supervisor. In Trial, follow the chosen student |
| Tab | in Students or Trial, the other panel |
| `u` | take back all added places, but no place by hand |
| `o` | list just the students whom the matching leaves out, or everyone again |
| `g`, `x` | give the followed student a place by hand, or take it back |
| `l` | the followed student's explanation, with nobody else on the screen |
| `s`, `q` | save, quit. `q` asks first if places by hand have changed since the last save |

## What it saves
Each save makes a new folder beside the sheets, allocation-1, allocation-2 and so on, which only you can read. It asks first if there are added places, or places by hand that are set aside. Those that are set aside aren't saved.

- students/ and supervisors/ have one explanation for each person, to send to just that person.
- allocation.csv has each student's project, and the name of their explanation.
- applications.csv has every application, and limits.csv the limits with any added places. Like allocation.csv, they're for the coordinator.
- by-hand.csv has the places by hand that stand, in the order given. It has only its headings if none does.

## What's proved
**Loading.** If the sheets load, the course is what their cells say: every row's name, limit, supervisor and list, in order. No list has a student or a project twice, and no two projects have the same name. A student is ahead of another exactly when they come earlier in that supervisor's row, with unranked students last in class order. If by-hand.csv loads, the places given are its rows, in order, with no student twice. The proof starts from the cells. It doesn't cover when two spellings count as the same name, so one person who's listed under two spellings can count as two students.

**The matching,** for any course, with or without added places, and after every application:

- No student holds two projects, or one that they didn't ask for.
- No project or supervisor is over its limit.
- Every higher choice that a student missed has a recorded refusal or displacement, and no other loss is recorded. When it's recorded, the limit that it names is filled by students who are ahead of them.
- Nobody is passed over: from then on, that project or its supervisor stays full of students who are ahead of them.
- Students apply in turn, and nobody's turn is skipped.
- The matching ends, without a crash unless memory runs out. A student then has no place only if they missed every choice.

**Places by hand,** for any course and any places given:

- Counting them, nobody holds two projects and no limit is exceeded.
- They're taken in the order given. Each stands if its student has no matched place and both limits have room, and is otherwise set aside for the first reason that applies. At a step before the end, none stands.
- Giving one never changes the matching, another student's place, or a word of another student's explanation.
- None that stands is on a project that any student missed.
- The projects on offer are just those with room under both limits, counting the places by hand that stand. They're in the sheet's order, each with how many more students it can take.
- Those that stand, which are the ones that a save keeps, all stand if they're given again after the same matching.
- Taking one back removes just that one, and adding or removing added places forgets none.

**The facts that are shown and saved.** These proofs stop before the facts are put into words or drawn.

- Each miss has the log's round and limit, and counts as a displacement exactly when the student had held the place. The limits said to be still in the way are just those that are full of students ahead. If that's only the supervisor's, the project has room.
- A student gets the list of projects with room exactly when they have neither a matched place nor one by hand that stands. It never has a project that they're told they missed.
- That list is the first 200 projects with room under both limits, in the sheet's order, and says whether there are more. It doesn't count places by hand.
- A limit's holders are just the students placed under it, by the matching or by hand, the furthest ahead first. Its count of applications turned away is the log's.
- Stepping by an application, a round or a student reaches the step that was asked for, and that step is part of the run that would be saved.
- Adding or removing a place changes that one limit by one, and nothing else in the course. Taking them all back gives the loaded result.
- A trial lists just the students whose matched place differs between the two results that it compares. One marked better misses fewer of their choices, and one marked worse misses more. Losing a place by hand doesn't count as worse.

**Privacy.** The text of a student's explanation depends only on:

- Their name and, if they have a project, its name, its supervisor and whether it was given by hand.
- The choices that they applied for, with each project's and supervisor's name and limit.
- For each miss, the round, whether it was a displacement, the limit responsible, the limits still in the way, and whether they were ranked at all.
- If they have no project, the names on the list of projects with room, and whether there are more.

With those the same, no other student's name, wishes or place, and no position in a ranking, can change a word. `l` shows that text for the followed student. The file's name isn't covered: it gives the student's row in the class list, which is also the order of unranked students.

**Saving.** A save starts from the end of the run on the screen, with any added places and the places by hand that stand. Its list of files pairs each explanation with its own person's file name, and always has a by-hand.csv. Writing the sheets and the files is only tested. The program changes files only by asking for a whole new folder, and never asks to replace one.

## What's checked at run time
That each wish and project refers to something real is checked whenever a course is made. Outside the matching, some indexes and sums are checked as they're used.

## What's only tested
- Finding a sheet's separator and splitting it into cells, that good sheets are accepted, the messages for bad ones, and the warnings at the start.
- Which spellings count as the same name, with every letter of Unicode tried in capitals and small letters, and which links are refused.
- That each student gets the best choice that any stable allocation would give. Small generated courses are compared with every possible allocation.
- Which key does what, when `g` refuses, when `s` and `q` ask first, whom `o` lists, which applications count as involving a student, which two results the Trial tab compares, and how the tabs are drawn, including that at 80×24 long names hide no chosen row and no warning.
- The wording of the explanations, and the contents of the saved sheets, including that a saved by-hand.csv loads again, and that carrying on another day gives the same projects and explanations.
- That the rest of the screen around an explanation gives nothing away. That screen and the saved text are compared with those from a course where the classmates' names, wishes and positions differ.
- That a supervisor's explanation names only their own students, and doesn't show which choice they were or who was placed by hand.
- That a save writes each file on its list, with its own text and under a name of its own. Also that it's readable only by you, is whole or absent after a crash or a failing disk, and leaves the sheets and earlier saves alone.

test/links.py starts the built program on sheets that are links of many shapes. test/large.py runs the built program on 3,000 students, and checks what it saves against the sheets, down to the round and the limit in each explanation, and the projects that it says have room. It then starts again with a place by hand for every student, and checks that save too. With 30,000, a key takes about a tenth of a second, or half a second if each supervisor has hundreds of students, and a save about two seconds, or three and a half if everyone is placed by hand.
