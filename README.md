# Why I Missed My Project

A terminal program for a course coordinator who has to explain why someone got their fourth choice. It steps through the matching of students to projects, one application at a time, under both project and supervisor limits. You can follow one student, try adding a place, and save the allocation with a private explanation for each person.

    stet build
    tmp/main example

To try it, press ↓ three times to follow Dana, and then `n` a few times to see her three higher choices go. `l` shows the explanation that she'd get, and Esc closes it. Press `2` and `+` to give Dr Okafor another student, and `4` to see that the place would go to Chloe.

## What it loads
A folder with three UTF-8 CSV files, like those in example/. Each begins with a row of headings, and those in bold have to be spelled that way. Commas, semicolons and tabs all work.

| File | Each row |
|-|-|
| supervisors.csv | **supervisor**, **limit**, and then students, the best first |
| projects.csv | **project**, **supervisor**, **limit** |
| students.csv | **student**, and then projects, the favorite first |

Students whom a supervisor didn't rank come last, in the order of students.csv.

## How places are given
In each round, students without a place apply in turn for their next choice, and hold it provisionally. If that puts the project over its limit, its lowest-ranked student loses out. Otherwise, if it puts the supervisor over theirs, the supervisor's lowest-ranked student does, from any of their projects. That's a refusal if it's the applicant, and a displacement if it's someone else. So an added place can also leave somebody worse off, and the Trial tab shows who.

## Keys
| Key | What it does |
|-|-|
| → or Space, ← | the next or previous application |
| `]`, `[` | the end of this round, or of the one before |
| `n`, `p` | the next or previous application that involves the followed student |
| `b`, `e` | the beginning, the end |
| `1` to `4` | the tabs: Students, Places, Log, Trial |
| ↑ ↓, `/` | choose a row, or find a student to follow by name |
| `+`, `-` | in Places, add a place to the chosen project or supervisor, or take it back |
| `u` | take back all added places |
| `l` | the followed student's explanation, with nobody else on the screen |
| `s`, `q` | save, quit |

## What it saves
Each save makes a new folder beside the sheets, allocation-1, allocation-2 and so on, which only you can read. It asks first if there are added places.

- students/ and supervisors/ have one explanation for each person, to send to just that person.
- allocation.csv has each student's project, and the name of their explanation.
- applications.csv has every application, and limits.csv the limits with any added places. Like allocation.csv, they're for the coordinator.

## What's proved
For any course, with or without added places, and after every application:

- No student holds two projects, or one that they didn't ask for.
- No project or supervisor is over its limit.
- Every higher choice that a student missed has a recorded refusal or displacement. When it's recorded, the limit that it names is filled by students who are ahead of them.
- Nobody is passed over: from then on, that project or its supervisor stays full of students who are ahead of them.
- At the end, a student has no place only if they missed every choice.

## What's only tested
- Reading the sheets, and working out from them who is ahead of whom. That each wish and project refers to something real is also checked at run time.
- That the matching ends, and gives each student the best choice that any stable allocation would. Small generated courses are compared with every possible allocation.
- The screen, the keys and the comparison of a trial with the loaded limits.
- The wording of the explanations, and that a student's names no other student.
- That a save is private, is whole or absent after a crash or a failing disk, and leaves the sheets and earlier saves alone.

test/large.py runs the built program on 3,000 students, and checks what it saves against the sheets. With 30,000, a key takes up to a quarter of a second, and a save about two seconds.
