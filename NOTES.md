# Notes

## Rules that must always hold
1. No student holds two projects, counting places by hand, and not by being listed in both capitals and small letters with the same accents either. Only by hand can a student get a project that they didn't ask for.
2. No project or supervisor is over its limit after any application, or at the end, counting places by hand.
3. Every higher choice that a student missed has a recorded refusal or displacement, and the limit that it names really was filled by students ahead of them.
4. Nobody is passed over. A choice that a student missed never ends up with room for them, or with someone behind them in the place that they could have had. So their explanation never points them to it.
5. Nobody learns about another student from their own explanation.
6. Trying a place or saving never changes the loaded files or an earlier save, and a save is whole or isn't there.
7. Giving a place by hand never changes the matching, another student's place, or a word of another student's explanation.
8. If a save's by-hand.csv is copied beside the sheets, and the limits are raised by its added places, the next save gives everyone the same project and explanation.

## Other rules
These are the ones that neither SPEC.md nor README.md gives.

### Loading
- The sheets are read once, at the start. After an edit, a save still uses what was loaded, with no warning.
- Nothing is loaded if a name is unknown or repeated, a list has a gap, or a row of by-hand.csv has no project.
- Headings aren't names, so İ and ı aren't an i in them. SUPERVISOR is a heading, and SUPERVİSOR isn't.
- Columns after `limit` in projects.csv, and after `project` in by-hand.csv, are ignored.
- In by-hand.csv, the ' that a save puts before a name such as =x is taken off again.
- If students.csv has just one heading, its separator is the one that finds the most wishes. A wish that matches its title only because ı and İ count as i isn't counted for that, unless the sheets would then be refused.
- Any of the four sheets is refused if it's a link that leaves the folder, even one that comes back, such as ../term/class.csv. One line says to put a copy in its place. The folder itself may be a link.
- One such link gets the runtime's message in place of that line: an absolute one into another folder with the name that was typed, when this folder has a file at the same place. The program can't tell it from a link into this folder without trying it.
- The first screen warns of wishes that have no rank, since the class list's order can then decide a place. It also warns of students who have no wishes, since a row that's typed with another separator is read as one long name.

### The matching and added places
- A limit may be 0, and then refuses everyone. A student may have no wishes, and then gets no place from the matching.
- A round is one pass down the class list. A student who's displaced before their turn applies in that round, and otherwise in the next.
- Adding or removing a place reruns the matching and goes to its end. Only added places can be removed, and a limit isn't raised past the size of the class.

### Places by hand
- `o` opens the Students tab and stays at the same step. It lists those whom the finished matching leaves out, with any added places, even if they've been placed by hand, and follows the first of them unless one is followed already. Everyone is shown again as soon as the followed student isn't left out.
- If `g` has nothing to offer, it says why and stays at the same step.
- A student has at most one place by hand, even if it's set aside. `x` takes it back either way, stays at the same step, and says so if another student's place now stands.
- The first screen and the result of a trial say how many are set aside. "Better off" and "worse off" take no notice of places by hand.
- `q` asks even if the changes cancel out, and a save that failed doesn't stop it from asking.

### Explanations and saves
- The list of projects with room comes after the missed choices, and a student who would get it is told if none had room. It's the same for all who get it, and has no numbers of places. A student who knows all the projects can tell from it which were full, but isn't told who has them.
- A supervisor's explanation lists students in the supervisor's own order, so one who was placed by hand isn't marked by coming last.
- The question before a save lists all the added places, and all the places by hand that are set aside. If there are added places, it says without scrolling that they're forgotten at exit, and how to keep them.
- If another copy of the program is saving in the same folder at that moment, a save fails and can be tried again.
- A save that's killed leaves a private folder, .partial-tree-of-allocation-N, which the next save of that number removes.

### Crowded screens
- At 80×24, each list or table in a tab shows its chosen row, and every warning is shown to its last word, however long the names are. The latest application is cut short with "…" if the tab needs the room, and so is a row of Places that's taller than the table.
- A name or a title is cut to 40 columns in a warning. It's cut to 80 in a notice, in the Trial tab's list of what's set aside, and in the line about a student's place by hand. The text of an explanation or a saved sheet is never cut.
- If the list of added places is wider than 120 columns, a trial's result gives just their number. Places marks each one.
