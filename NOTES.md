# Notes

## Rules that must always hold
1. A domino falls at most once.
2. A domino falls only when it's the starter, or when a falling neighbor strikes its face.
3. The same design always gives the same timings, in whole ticks.
4. Every tile left standing is shown, along with the place where its chain failed.
5. I can really set up what I'm shown: no two tiles stand in the same place, and a gentle line falls to its end.
6. The plan counts every tile once, under its own color, and an accident stops at its safety gaps.
7. I never lose a design to one wrong key, even if it's held down, it comes after undoing or I then quit, or to a crash or a file that the program can't read.
8. Every tile lands inside the floor that the plan has me clear.
9. A design that something else wrote is never overwritten.
10. `T` either leaves a sound run with a grand ending at the target, or changes nothing.
11. `T` never moves or removes my pegs, moves a field, or changes a locked leg's detour.
12. The same design always tunes the same way.
13. Marking a side show changes no tile, and no tile's tick.
14. `T` adds no detour or peg to a leg that leads only to side shows.
15. If I've edited, then after quitting my design is in its file, or the exit tells me truly where it is.
16. No file that the program writes for a design gives the group or others a permission that FILE lacked when I opened it.

FILE is the design's own file. README.md says what a *sound* run, the *bare run*, the *target* and a *streak* are.

## Other rules that a user would notice

### The floor
- There's one starter, and every line leads from it. The starter can't be a fork, a fork has two branches, and nothing follows a field.
- Pegs stay on a floor that's 30 m square. A field or a detour may go beyond its walls, the cursor can follow, and the plan asks for as much floor as the tiles need. A picture's sides are odd, from 3 to 99 tiles, and one leg's detour adds at most 999 ticks.
- There are no bridges. Where two tiles want the same place, the line that was begun first gets it. The other tile isn't stood or counted, and is a break if the run gets there.
- Every strike takes one tick, whatever the gap. A tile that's struck on a face and on an edge at the same tick falls.
- A field falls up, down, left or right, whichever is nearest to the way that its line comes in. Its picture stays upright, and the triangle that feeds it has its leg's color.

### The screen and the plan
- On a terminal of at least 80 by 24, `v` shows the whole of any design.
- The finales have one row of the screen, which is blank if there are none. Those that don't fit are only in the plan.
- A break's number never hides another mark or another tile that's left standing, and never touches another number. If it doesn't fit on its break, a red `*` marks the break and the number goes within 4 rows and 8 columns. If there's no room there either, `n` gives the number.
- A finale's letter, or a side show's `~`, goes on the nearest bare floor beyond its last tile, and touches no other label. The plan's map places its letters and its gaps' numbers in the same ways.
- The floor to clear ends 6 cm beyond the outermost tiles' centers on every side, and places are measured from its corner.
- A safety gap is 3 tiles, or all of a shorter line. There's one before each fork and each field, and at least one after every 40 tiles of a line. A field has none inside it, so the plan says how many tiles the worst slip could topple. Where two sections can reach each other, it lists single tiles to leave out, which may be in a field. The two branches of a fork begin in one section.

### Detours and tuning
- A detour always adds exactly its tiles. Where tiles fall out of turn, that may not be as many ticks. Then the detour's notice says so, and `t` refuses if the finales wouldn't coincide.
- Changing a detour's length moves it to the other side of its leg if there's less trouble there, or as much but with no tile falling out of turn. If it has no room, it's still drawn, and its notice says to look for the breaks.
- A short detour beside a sharp turn isn't bowed if that would put its tiles out of each other's reach. They stand closer together instead.
- When `f` or `m` adds a peg to a leg that has a detour, the detour stays on the later part and on its side, and is resized so that the line keeps its number of tiles, or as nearly as 0 to 999 allows. One `u` undoes both. Moving the peg afterwards changes the length.
- `T` works wherever the cursor is. It may use either side of any unlocked leg, and share a delay among several detours. It prefers a shared leg, where one tile delays several finales. It never misses a tuning that `t` on each early finale's last leg would give the bare run, in letter order.
- `T` adds pegs only if it finds no tuning without any, even if that leaves a shared leg unused. They're ordinary pegs, within a square of a leg's straight course and in its color. They stay when the run is tuned again, so it adds none that would make the bare run unsound or change when its finales or side shows finish.
- `T` makes no edit if the run is already sound, with a grand ending at the target. That holds even if the bare run has a break, when the target is the last of the finales that do finish. Otherwise it refuses if there are fewer than two finales, then if the bare run isn't sound, then if one of its side shows finishes after the target, and then if it finds no room. That names a finale that it couldn't delay, and how early it is in the bare run.

### Locks and side shows
- `o` and `a` act on the leg that `+` would act on, as one edit. `a` works on a locked leg too, and refuses unless the leg ends a branch. A line with no fork counts as a branch. The starter has no leg, so neither key acts on it.
- `+`, `-`, `d` and `t` refuse a locked leg, and `T` adds no peg to it. It can still be painted or removed, and its pegs moved. When `f` or `m` splits it, both parts are locked. When `x` joins two legs, the result has the later one's lock. A lock changes no tile, timing or plan.
- A locked leg's peg is ■, unless the pen is on it, and the description of its tiles says "locked", as does that of the field that it feeds. If that wouldn't fit in 80 columns, it gives a break's number without the reason.
- A side show is left out of the finales' lettering, their row and every count of them. The plan lists it by its line's number, after the finales and any grand ending.
- In a run with no break, where two or more finales all finish at one tick and a side show finishes later, the finales' row says "The finales finish at tick 86, but a side show runs until 96.", with the last side show's tick. The plan has that sentence where it would have announced the grand ending.
- On a leg that leads only to side shows, `t` says that it leads to no finale, even if it's locked or the run has a break.
- A detour on a leg that a finale and a side show share delays both. `T` never delays a side show past the target, but `t` and `+` may.
- A side show's mark belongs to the branch's last peg, and goes only when that peg is removed or drawn on from. It stays even if that peg becomes the starter.
- In the file, a peg has `"locked": true` for a lock and `"side_show": true` for a mark. A file or a history from before there were these opens with none. A file that marks a peg which doesn't end a branch is refused.

### Undo
- All of a carried peg's moves are one edit. `u` takes the pen back too, but the history doesn't keep the pen.
- An edit after `u` keeps all that could be redone, and counts the undoing as one edit, which is a streak of its own. So `u` takes back the new edit, then goes to the farthest design that `U` could have reached, and then steps back through the older edits. `U` retraces those steps.
- Any other key ends a streak, even one that does nothing. In a history from before there were streaks, each edit is one.
- A streak that's been undone, even if it's redone, no longer counts toward the history's ten. The design from before it stays in the history until ten that do count come after it, and so does one from which I began to press `U`.
- If the history is missing or damaged, or something else has put another design in the file, it opens with nothing to undo. Trouble with the history never stops a design from being opened or saved. While it can't be written, the screen says so and it's tried again. It isn't written through a link, or where it would leave the disk too full for the design.

### Saving
- If I've changed nothing, nothing is written, even if something else has deleted or replaced FILE.
- An edit, an undo or a redo is saved within a quarter of a second, and before Ctrl-Z suspends the program or `T` begins. Once I've made one, any exit that the program can see treats the files as a further edit would, histories included. A file that's been deleted is made again then, or at the next edit.
- A file that can't be read is never overwritten. Once something else has changed FILE, it's left alone until exit, even if it's put back or deleted. After any other failure FILE is tried again, and when that works, the rescue file is left as it was.
- Whenever the design can't be saved in FILE, it's saved as promptly in the first free name of FILE.rescued, FILE.rescued-2 and so on, with a history of its own. That one file is used until exit, unless something else writes to it too, or puts something unreadable in its place. Then rule 9 wins, and the next free name is taken. While the screen names a rescue file, a deleted or changed one is noticed within a second.
- If I've changed the design and it isn't in FILE on exit, the exit code is 1, and the message names the rescue file. If the rescue failed too, the design is printed as JSON. Enter on the plan prints the plan before either.
- A mode that's wider than rule 16 allows, even one that I widen while editing, is narrowed when its file is next saved, so to share a design I change its mode while it's closed. A history is narrowed even by a save that ends in a rescue, unless it's really a design. A file that's made can be read and written by its owner, and follows the umask too. A new design's files just follow the umask.
