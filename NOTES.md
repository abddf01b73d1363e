# Notes

## Rules that must always hold
1. No student holds two projects, counting places by hand. Only by hand can a student get a project that they didn't ask for.
2. No project or supervisor is over its limit, after any application, and so at the end of any round. The same goes for the end, counting places by hand.
3. Every higher choice that a student missed has a recorded refusal or displacement, and the limit that it names really was filled by students ahead of them.
4. Nobody is passed over: a choice that a student missed never ends up with room for them, or with someone behind them in the place that they could have had.
5. Nobody learns about another student from their own explanation.
6. Trying a place or saving never changes the loaded files or an earlier save, and a save is whole or isn't there.
7. Giving a place by hand never changes the matching, another student's place, or a word of another student's explanation.
8. A student is never pointed to a project that their explanation says they missed.
9. If a save's by-hand.csv is copied beside the sheets, and the limits are raised by its added places, the next save gives everyone the same project and explanation.
10. Nobody gets two projects by being listed in both capitals and small letters, with the same accents.

## Other rules
- Being unranked isn't a refusal. Students whom a supervisor didn't rank come after all the ranked ones, in the order of the class list. That order can decide a place, so the coordinator is warned, and the student's explanation says so.
- Each student gets an explanation, and so does each supervisor.
- A student's explanation names no other student and gives no position in a ranking. It does give the round of each loss, which limits are full of students ahead, and whether the student was ranked at all. A supervisor's names only the students placed with them, and doesn't say which choice it was.
- A student who has no project, by the matching or by a place by hand that stands, is also told which projects had room under both limits at the end of the matching, counting any added places, or else that none had. That comes after their missed choices. It's the first 200 in the sheet's order, and a line says if there are more.
- That list doesn't count places by hand, as rule 7 needs. So a student can be pointed to a project that has since been filled by hand, and that `g` no longer offers.
- That list is the same for all who get it, and has no numbers of places. A student who knows all the projects can tell from it which were full, but isn't told who has them.
- An explanation's file name begins with the person's row in their sheet, to keep similar names apart. So a student who's sent the file learns their row in the class list.
- The sheets are read once, at the start. After an edit, a save still uses what was loaded, with no warning, until the program is started again.
- If a project and its supervisor are both full, the project's limit decides the application and is the one recorded.
- A limit may be 0. It then refuses everyone.
- A round is one pass down the class list. A student who's displaced before their turn applies in that round, and otherwise in the next.
- Nothing is loaded if a name is unknown or repeated, or a list has a gap.
- A student may have no wishes, and then gets no place from the matching. The coordinator is warned at the start, since a row that's typed with another separator is read as one long name.
- At 80×24, every warning at the start is shown to its last word. A name in one is cut to 40 columns.
- If students.csv has just one heading, its separator is the one that finds the most wishes. A wish that matches its title only because ı and İ count as i isn't counted for that, unless the sheets would then be refused.
- A sheet or by-hand.csv that's a link to a file outside the folder is refused, with one line that says to put a copy in its place. So is a link that leaves the folder and comes back, such as ../term/class.csv. Other links within the folder load, and the folder itself may be a link.
- One link to the outside is still refused with the runtime's message: an absolute one into another folder with the name that was typed, when this folder has a file at the same place. The program can't tell it from a link into this folder without trying it.
- Columns after `limit` in projects.csv, and after `project` in by-hand.csv, are ignored.
- Adding or removing a place reruns the matching and goes to its end. Only added places can be removed, and a limit isn't raised past the size of the class.
- If the list of added places is long, the screen gives just their number. Places marks each one, and the question before a save lists them all.
- At 80×24, each list or table in a tab shows its chosen row, however long the names are. The latest application is cut short with "…" if the tab needs the room, and so is a row of Places that's taller than the table.
- A name or a title is cut to 80 columns in a notice, in the Trial tab's list of what's set aside, and in the line about a student's place by hand. Explanations and saved files are never cut.
- A save is always of the final allocation, whichever step is showing. If another copy of the program is saving in the same folder at that moment, it fails and can be tried again.
- A save that's killed leaves a private folder, .partial-tree-of-allocation-N, which the next save of that number removes.
- Added places are forgotten at exit. Whenever the question before a save lists any, it says so, and how to keep them, without scrolling.

### Places by hand
- `o` narrows the Students tab to those whom the finished matching leaves out, with any added places and whatever has been given by hand. It opens that tab, follows the first of them unless she's following one already, and stays at the same step.
- Everyone is shown again as soon as the followed student isn't left out, whether she followed someone else or a change of limits placed them.
- `g` offers the projects that have room under both limits, counting the places by hand that stand. If it has nothing to offer, it says why and stays at the same step.
- A student has at most one place by hand, even if it's set aside. To give another, she takes that one back first. `x` stays at the same step, and says so if another student's place now stands.
- Places by hand come after the last application, and the matching takes no notice of them. Nor do "better off" and "worse off".
- They're taken in the order given. One is set aside if its student has a matched place, or else if the project is full, or else if the supervisor is. It stands again whenever it can. `x` removes it, and `u` doesn't.
- The Trial tab and the question before a save list all that are set aside. The first screen and the result of a trial say how many there are.
- Among a limit's holders, a student who was placed by hand comes at their own position in the supervisor's order. So a supervisor's explanation doesn't mark them by listing them last.
- A by-hand.csv beside the sheets is loaded as places given in its order. Nothing is loaded if it has an unknown name, a repeated student or a row without a project. The ' that a save puts before a name such as =x is taken off again.
- `q` asks first if a place has been given or taken back since loading or the last save that succeeded, even if the changes cancel out. Ctrl-C doesn't ask.
