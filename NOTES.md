# Notes

## Open questions
- If I open up run.json's own mode while I'm editing it, should that last? Rule 17 says "no file", so for now the next edit narrows it again to what it was when I opened it.

## Rules that must always hold
1. A domino falls at most once.
2. A domino falls only when it's the starter, or when a falling neighbor strikes its face.
3. The same design always gives the same timings, in whole ticks.
4. Every tile left standing is shown, along with the place where its chain failed.
5. I can really set up what I'm shown: no two tiles stand in the same place, and a gentle line falls to its end.
6. The plan counts every tile once, under its own color, and an accident stops at its safety gaps.
7. I never lose a design to one wrong key, even if it's held down, it comes after undoing or I then quit, or to a crash or a file that the program can't read.
8. Every tile lands inside the floor that the plan has me clear.
9. A design that something else wrote is never overwritten.
10. `T` either leaves a sound run with a grand ending at the target, or changes nothing.
11. `T` never moves or removes my pegs, moves a field, or changes a locked leg's detour.
12. The same design always tunes the same way.
13. Marking a side show changes no tile, and no tile's tick.
14. A design with no side show has the same timings, tuning and plan as before there were side shows.
15. `T` adds no detour or peg to a leg that leads only to side shows.
16. If I've edited, then after quitting my design is in its file, or the exit tells me truly where it is.
17. No file that the program writes for a design gives the group or others a permission that FILE lacked when I opened it.

A run is *sound* if it has no break and no tile falls out of turn. The *bare run* is my design with no detour on any unlocked leg, and the *target* is the tick of its last finale.

## Other rules that a user would notice
- Every strike takes one tick, whatever the gap, so a branch's time is its number of tiles.
- Every branch's end is a finale, unless it's marked as a *side show*. Either finishes when its last tile falls.
- There are no bridges, so lines can't cross.
- There's one starter, and every line leads from it. The starter can't be a fork, a fork has two branches, and nothing follows a field.
- Pegs stay on a floor that's 30 m square. Its walls stop only pegs. A field or a detour may go beyond them, the cursor can follow, and the plan asks for as much floor as the tiles need. A picture's sides are odd, from 3 to 99 tiles, and one leg's detour adds at most 999 ticks.
- Where two tiles want the same place, the line that was begun first gets it. The other tile isn't stood or counted, and is a break if the run gets there.
- On a terminal of at least 80 by 24, `v` shows the whole of any design.
- The finales have one row of the screen, which is blank if there are none. Those that don't fit are only in the plan.
- A break's number never hides another mark or another tile that's left standing, and never touches another number. If it doesn't fit on its break, a red `*` marks the break and the number goes within 4 rows and 8 columns. If there's no room there either, `n` gives the number.
- A finale's letter, or a side show's `~`, goes on the nearest bare floor beyond its last tile, and touches no other label. The plan's map places its letters and its gaps' numbers in the same ways. A label with no room nearby is left out.
- If a tile is struck on a face and on an edge at the same tick, it falls.
- A field falls up, down, left or right, whichever is nearest to the way that its line comes in. Its picture stays upright, and the triangle that feeds it has its leg's color.
- A grand ending needs at least two finales, and every tile to be down when they finish, a side show's too.
- In a run with no break, where two or more finales all finish at one tick and a side show finishes later, the finales' row says "The finales finish at tick 86, but a side show runs until 96.", with the last side show's tick. The plan has that sentence where it would have announced the grand ending.
- Changing a detour's length moves it to the other side of its leg if there's less trouble there, or as much but with no tile falling *out of turn*, which is at any tick but the one after the tile before it.
- A short detour beside a sharp turn isn't bowed if that would put its tiles out of each other's reach. They stand closer together instead.
- A detour always adds exactly its tiles. Where one branch sets off another out of turn, that may not be as many ticks. Then the detour's notice says so, and `t` refuses if the finales wouldn't coincide.
- When `f` or `m` adds a peg to a leg that has a detour, the detour stays on the later part and on its side, and is resized so that the line keeps its number of tiles. If that would take less than none or more than 999, it gets none or 999. One `u` undoes both. Moving the peg afterwards changes the length.
- If the detour that `+` or `t` needs has no room, it's still drawn. Its breaks are shown, and its notice says to look.
- `T` starts afresh from the bare run, wherever the cursor is, and is one edit. It may use either side of any unlocked leg, share a delay among several detours, and add ordinary pegs within a square of a leg's straight course, in its color.
- `T` removes a side show's unlocked detours, like any others.
- `T` prefers a shared leg, where one tile delays several finales, and a whole leg to an added peg. It may miss a tuning, but never one that `t` on each early finale's last leg would give the bare run, in letter order. Eight finales and 2,000 tiles take under two seconds, even when it fails.
- `T` adds pegs only if it finds no tuning without any, even if that leaves a shared leg unused. They stay when the run is tuned again, so it adds none that would make the bare run unsound or change when its finales or side shows finish.
- `T` makes no edit if the run is already sound, with a grand ending at the target. That holds even if the bare run has a break, when the target is the last of the finales that do finish. Otherwise it refuses if there are fewer than two finales, then if the bare run isn't sound, then if one of its side shows finishes after the target, and then if it finds no room. That names a finale that it couldn't delay, and how early it is in the bare run.
- `o` locks or unlocks the leg that `+` would act on, as one edit. `T` keeps a locked leg's detour, or its lack of one, and adds no peg to it. `+`, `-`, `d` and `t` refuse it.
- A locked leg can still be painted or removed, and its pegs moved. When `f` or `m` splits it, both parts are locked. When `x` joins two legs, the result has the later one's lock.
- A locked leg's peg is ■, unless the pen is on it, and the description of its tiles says "locked", as does that of the field that it feeds. If that wouldn't fit in 80 columns, it gives a break's number without the reason. A lock changes no tile, timing or plan. The starter has no leg, so it's never locked.
- A locked leg's peg has `"locked": true` in the file. A file or a history from before there were locks opens with nothing locked.
- `a` makes a branch a side show, or a finale again, as one edit. It acts on the leg that `+` would act on, locked or not, and refuses unless that leg ends a branch. A line with no fork counts as a branch.
- A side show has no letter, and is left out of the finales' lettering, their row and every count of them. The plan lists it by its line's number, after the finales and any grand ending.
- `t` and `T` line up the finales alone. On a leg that leads only to side shows, `t` says that it leads to no finale, even if it's locked or the run has a break.
- A detour on a leg that a finale and a side show share delays both. `T` never delays a side show past the target, but `t` and `+` may.
- The mark belongs to the branch's last peg, and goes only when that peg is removed or drawn on from. If all the pegs before it are removed, it's the starter and keeps its mark, though there's then no leg for `a` to act on.
- A side show's last peg has `"side_show": true` in the file, and a file that has this on a peg that doesn't end a branch is refused. A file or a history from before there were side shows opens with none.
- The floor to clear ends 6 cm beyond the outermost tiles' centers on every side, and places are measured from its corner.
- A safety gap is 3 tiles, or all of a shorter line. There's one before each fork and each field, and at least one after every 40 tiles of a line. A field has none inside it, so the plan says how many tiles the worst slip could topple. Where two sections can reach each other, it stops a slip from jumping between them by listing single tiles to leave out, which may be in a field. The two branches of a fork begin in one section.
- A change is saved within a quarter of a second, before Ctrl-Z suspends the program, before `T` begins, and on any exit that the program can see.
- An edit after `u` keeps all that could be redone, and counts the undoing as one edit. So `u` takes back the new edit, then goes to the farthest design that `U` could have reached, and then steps back through the older edits. `U` retraces those steps.
- After reopening, `u` steps back through the last ten edits that were saved, however the program ended, and `U` goes forward through all that was undone. Further presses of `u` reach the design from before each of the last ten *streaks*, which are the edits that one key makes in a row, with no other key between. A lone edit is a streak, and so is the undoing that an edit has kept. The pen isn't kept. This history is in FILE.history, and a rescue file has its own.
- A streak that's been undone, even if it's redone, no longer counts toward the ten. The design from before it stays in the history until ten that do count come after it, and so does one from which I began to press `U`. In a history from before there were streaks, each edit is one.
- If the history is missing or damaged, or something else has put another design in the file, it opens with nothing to undo. Trouble with the history never stops a design from being opened or saved. While it can't be written, the screen says so and it's tried again. It isn't written over a design, through a link, or where it would leave the disk too full for one.
- A file that's deleted while it's open is made again at the next edit.
- Once I've edited, undone or redone anything, any exit that the program can see treats the files as a further edit would, histories included. A rescue file that the screen names is put right in that way within a second.
- A history that's too open is put right at the next save, even if that ends in a rescue, unless it's really a design. FILE or a rescue file that's been opened up since I opened FILE is narrowed again when it's next written, so to share a design I change its mode while it's closed. A file that's made can be read and written by its owner, and follows the umask too. A new design's files just follow the umask.
- A file that can't be read, or that something else has changed since it was opened, is never overwritten.
- Whenever the design can't be saved in FILE, it's saved as promptly in the first free name of FILE.rescued, FILE.rescued-2 and so on, which the screen names. That one file is used until exit, unless something else writes to it too, or puts something unreadable in its place. Then rule 9 wins, and the next free name is taken.
- If I've changed nothing, nothing is written, even if something else has deleted or replaced FILE.
- Once something else has changed FILE, it's left alone until exit, even if it's put back or deleted. After any other failure FILE is tried again, and when that works, the rescue file is left as it was.
- If I've changed the design and it isn't in FILE on exit, the exit code is 1, and the message names the rescue file. If the rescue failed too, the design is printed as JSON. Enter on the plan prints the plan before either.
