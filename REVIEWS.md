# Reviews

## 2027-01-07, at 32fdd70
Two small bugs, neither in the matching, the explanations or the list of projects with room.

### What was tried
All of it on the built program, in a terminal.
- 400 random small courses with places by hand, each with 200 random keys, clicks, pastes and resizes, and then a save. Every place, miss, round, limit and list of projects with room agreed with a separate model, and nothing panicked.
- Sheets with odd names and limits, other separators and encodings, broken quotes, a repeated heading, and a last line cut short. A by-hand.csv that's empty, repeated, a folder or a link.
- Saving twice, from two copies at once, after a sheet was edited, and after the folder was moved. Carrying on another day.
- Long titles at 80×24, and a screen of 60×14.
- 3,000 students ranked in full by 600 supervisors, 1,000 with 500 wishes each, and 30,000 who are all left out. No key took half a second, and no save two seconds.

### Bugs
**1. A Turkish name doesn't match itself in capitals.** NOTES.md says "Names match whatever their case or spacing", and that nothing is loaded if a name is repeated. IŞIK is Işık in capitals, and İPEK IŞIK is İpek Işık.
- Input: supervisors.csv has the row `W,2`, projects.csv has `A,W,1` and `B,W,1`, and students.csv has `Işık,A,B` and `IŞIK,A,B`. It should be refused for the repeated name, as `Ann` and `ANN` are. It loads with no word about the repeat, and the save gives that one person both A and B.
- Input: the example, with Ines renamed `Işık` in students.csv and `IŞIK` in supervisors.csv. It should load. It's refused with `"IŞIK" isn't in students.csv`.
- With a student `İpek Işık`, `/` should find her by `ipek`, `ışık` or `IŞIK`. It finds nobody.

**2. One warning at the start can push another off the screen.** NOTES.md says that the coordinator is warned when a wish has no rank.
- Input, at 80×24: supervisors.csv has the row `W,5`. W has six projects with a limit of 1, `Machine learning approaches to the detection of topic 0` to `… 5`. students.csv has the headings `student,1st`, a row in which Ann asks for the first project, and rows for S0, S1 and S2 that each list all six, with semicolons.
- It should give both warnings, as it does with five such projects. The one about students with no wishes quotes the three rows whole, and is cut off at "and will get no …". "1 wish has no rank" is never shown, and the first key clears the notice.

### For the owner to decide
Each of these is as README.md or NOTES.md says, or isn't ruled out by them, but could hurt. All but the last two use the example.
1. **Carrying on another day drops the added places, without a word.** Add a place to Dr Okafor, give Ines Music Search, save and quit. Copy the save's by-hand.csv, as README.md says, start again and save. Chloe has gone from Drone Swarms, her 1st choice, to Music Search, her 3rd, though she may have had the first letter. NOTES.md says to change the limit in the sheet, but README.md and the screen don't.
2. **The last place by hand comes back after it's taken back.** Start with a by-hand.csv of `Ines,Music Search`, and press `o`, `x`, `s` and `q`. The save has no by-hand.csv to copy over the old one. So at the next start Ines has Music Search again, unannounced, and the next save says so. Nothing tells the coordinator to delete the file.
3. **A student can be pointed to a project that's been filled by hand** (the open question in NOTES.md). Add a student Kai with no wishes, and give Ines Music Search. Kai's letter lists just Music Search and asks which he'd like, while `g` on Kai says that nothing has room.
4. **In the Trial tab, `x` acts on the followed student, and not on the chosen row.** Start with `Ines,Music Search` and `Amir,Music Search` by hand, and press `o`, `4` and `x`. The one row showing is Amir's, but Ines's place is taken back. The notice does name her.
5. **A save doesn't notice that a sheet has changed.** A student who's added to students.csv while the program runs is missing from the save, with no warning.
6. **A by-hand.csv that's a broken link is taken for none,** with no warning. That happens if it's linked to a save that's later deleted.
7. **A letter's file name gives the student's row in the class list,** as in 004-Dana.txt. That's also their position with a supervisor who ranked nobody.
8. **"0 worse off" can be shown when a student loses a place by hand.** W has a limit of 2, and the projects Bees and Ants, with 1 each. Pia and Quin ask for Bees, and Sam has Ants by hand. A place added to Bees gives "1 better off, 0 worse off", and leaves Sam with nothing. The next line does say that a place is set aside.
9. **Names that differ by an invisible character are two students.** `Ann`, and `Ann` followed by a zero-width space, as pasted from a web page, each get a project.

## 2027-01-07, at b2b4d81
A second look at the same code, mostly at what's on the screen, since the review above compared the saves. One more small bug, in the Trial tab's layout. The two above are still open.

### What was tried
All of it on the built program, in a terminal.
- 150 random small courses, with keys typed in bursts: stepping both ways, finding, adding and removing places, and giving and taking back by hand. 8,400 screens of the four tabs, in mid-run and at the end, agreed with a separate model on the step, each place, miss and count, who's ahead, who moves and what's set aside.
- Scrolling at 80×24 through long titles, a miss with 60 students ahead, a long letter and each dialog. Tab and Enter with both of the Trial tab's panels. Screens of 40×24, 80×16 and 80×12.
- Saving and reloading 1,000 places by hand whose names are made of quotes, separators and formula signs. Each second save was byte for byte the first.
- Saving letters for 14,000 students, with a different character in each name, and with names such as `../../x` or over 200 bytes long. Each got a file of their own, inside the save.
- Ctrl-C, SIGTERM, SIGHUP and SIGKILL during a save, and a save that runs out of file size or open files. Each was whole or absent. Ctrl-Z and `fg`, no terminal, a folder given as `.` or `..`, and a file or link that already has a save's name.
- One supervisor for a whole class. No key took a second with 10,000 students. With 30,000, a step took about two seconds and a save three.

### Bugs
**1. The Trial tab can have no room to show who moves.** It takes a long title, and a place by hand that's set aside.
- Input, at 80×24: the example, with River Sensors renamed `River Sensors for Early Warning of Flash Floods in Upland Catchments: Design and Evaluation of a Low-Power Radio Network`, and a by-hand.csv whose one row is `Amir,Music Search`. Press `2`, `+`, ↓, `+`, ↓, `+` and `4`.
- It should list Chloe, who goes from Music Search to Drone Swarms, since README.md says that this tab shows who moves. It says "1 better off, 0 worse off", and shows the table's headings with no row, while the panel below has two blank lines. Neither scrolling nor Tab brings her into view, though Enter follows her. Pressing `b` does show her.

### For the owner to decide
Each is as NOTES.md says, or isn't ruled out by it, but could hurt. All use the example.
1. **`q` doesn't ask about a place by hand that stands but is in no save.** Give Ines Music Search, and add a place to River Sensors, which sets hers aside. Press `s` and `y`, and then `u`. The screen says that Ines has Music Search by hand, but `q` quits at once, and the only save gives her River Sensors and has no by-hand.csv. The question before that save did say that her place wouldn't be saved.
2. **Ctrl-C throws away unsaved places by hand, without a word.** Press `o`, `g`, Enter and Ctrl-C. It's an easy slip for a coordinator who's copying text off the screen. NOTES.md says that it doesn't ask, but README.md doesn't.
3. **A withdrawal moves other students, and nothing compares a save with the last.** Save, take Ben out of the sheets, start again and save. Chloe has gone from Music Search to Drone Swarms, though she may have had the first letter. The letters of all who came after Ben have new file names too, so 003-Chloe.txt is now 002-Chloe.txt.
