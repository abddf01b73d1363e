# Notes

## Open questions about the spec
- **What happens to a student whom a supervisor didn't rank?** The spec says that every missed choice is down to a limit, so being unranked isn't a refusal. Such students come after all the ranked ones, in the order of the class list. That order can decide a place, so the coordinator is warned, and the student's explanation says so.
- **Who is "each person"?** Each student gets an explanation, and so does each supervisor.
- **What does "private" rule out?** A student's explanation names no other student and gives no position in a ranking. It does give the round of each loss, which limits are full of students ahead, and whether the student was ranked at all. A supervisor's names only the students placed with them, and doesn't say which choice it was.
- **May a student learn their row in the class list?** An explanation's file name begins with that number, to keep similar names apart. The class list orders the unranked students, so 004-Dana.txt tells Dana that she's fourth with any supervisor who ranked nobody, and fourth in the class if the list is sorted by marks. If that's confidential, send the text and not the file. The alternative is to number only the names that clash.
- **Should a save notice that the sheets have changed?** They're read once, at the start. After an edit, a save still uses what was loaded, with no warning, until the program is started again. The alternative is to read them again before each save, and ask if they differ.

## Rules that must always hold
1. No student holds two projects, or one that they didn't ask for.
2. No project or supervisor is over its limit, after any application, and so at the end of any round.
3. Every higher choice that a student missed has a recorded refusal or displacement, and the limit that it names really was filled by students ahead of them.
4. Nobody is passed over: a choice that a student missed never ends up with room for them, or with someone behind them in the place that they could have had.
5. Nobody learns about another student from their own explanation.
6. Trying a place or saving never changes the loaded files or an earlier save, and a save is whole or isn't there.

## Other rules
- If a project and its supervisor are both full, the project's limit decides the application and is the one recorded.
- A limit may be 0. It then refuses everyone.
- A round is one pass down the class list. A student who's displaced before their turn applies in that round, and otherwise in the next.
- Names match whatever their case or spacing, so two students with the same name have to be told apart in the files, as by a student number.
- Nothing is loaded if a name is unknown or repeated, or a list has a gap.
- A student may have no wishes, and then gets no place. The coordinator is warned at the start, since a row that's typed with another separator is read as one long name.
- If students.csv has just one heading, its separator is the one that finds the most wishes.
- A sheet that's a link to a file outside the folder is refused. The folder itself may be a link.
- Columns after `limit` in projects.csv are ignored.
- Adding or removing a place reruns the matching and goes to its end. Only added places can be removed, and a limit isn't raised past the size of the class.
- If the list of added places is long, the screen gives just their number. Places marks each one, and the question before a save lists them all.
- A save is always of the final allocation, whichever step is showing. If another copy of the program is saving in the same folder at that moment, it fails and can be tried again.
- A save that's killed leaves a private folder, .partial-tree-of-allocation-N, which the next save of that number removes.
- Added places are forgotten at exit. To keep one, change its limit in the sheet.
