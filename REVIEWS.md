# Reviews

## 2027-01-09, at 9c15e91 (side shows)
I found one bug, in the rescue of unsaved work, and none in side shows.

Below, "the ticket's run" is the design of 161 tiles in TICKET.md's cases, saved as run.json.

### Bug: the screen and the exit say that my work is in a rescue file that no longer has it
1. Open the ticket's run, and have something else write another design to run.json.
2. Press `T`. There are 234 tiles, and the screen says "Your work is rescued in run.json.rescued".
3. Delete run.json.rescued, or have something else write another design to it.
4. Wait a second or two, and press `q` with no further edit.

**The right answer:** the 234 tiles are saved again, by the exit at the latest, in a file that the message names, or else they're printed. This edit never reached run.json, so it isn't the case of "no edit to save". NOTES.md says that the design is in a rescue file whenever it can't be saved in FILE, and that if something else writes to that too, "the next free name is taken". README.md says that an edit is in the file "that the screen names".

**What it did:** the screen went on naming run.json.rescued. It exited with 1 and "can't save the design, so it's in run.json.rescued". That file was missing, or held the other design. There was no run.json.rescued-2, and no JSON was printed, so the work was lost. Opening the deleted name gave an empty floor and "There's nothing to undo."

The message is just as wrong if step 3 is to open run.json.rescued in a second copy of the program and press `X` on the leg to (40, 10). The file then has 115 tiles. After a deletion, one more edit before step 4 does bring the file back.

### For the owner to decide
These follow README.md and NOTES.md, or aren't ruled out by them, but could hurt.
- **A side show that outlasts the finales takes away the ★, and the screen doesn't say why.** In the ticket's run, mark the branch to (90, 0). `T` refuses, with "A side show would finish after the finales." `t` on the leg to (30, -10) says "This detour adds 53 ticks." and leaves "Finales: A 86, B 86" with no ★. Only the plan shows that the side show ends at 96. This is NOTES.md's first open question.
- **`T` silently removes a detour that I gave a side show.** Mark the short branch, and give its last leg a detour of 20. `T` says only "Tuned 2 finales to tick 96.", and the side show is back at tick 33. `u` or a lock saves it. This is the second open question.
- **If run.json is deleted after my last edit, quitting loses the design, with exit code 0 and no warning.** Press `T`, delete run.json and press `q`. It reopens empty, with nothing to undo. It's lost in the same way if something else replaces the file. You settled that nothing is rescued with no edit to save, but NOTES.md also says that the exit code is 1 if the design isn't in FILE.
- **The history belongs to the name that I opened.** After an edit through a symbolic link, opening the file itself has nothing to undo.
- **With side shows, `t`'s advice can be impossible to follow.** In the ticket's case 5, `t` on the leg to (90, 0) says "This leg delays every finale alike. Pick one that's after a fork." That leg is after two forks, and the real reason is that there's only one finale.

### What I tried
- On a real terminal: most of each of the ticket's eight cases, with a file and a history that the previous program wrote; the help at 80 by 24; screens from 1 by 1 to 300 by 90; keys typed in one burst across pages; and `X` on the starter, a closed terminal and then `u`.
- Files: cut short, empty, deleted or replaced while open, linked, in a missing folder, with a name of 255 bytes, piped in, and open in two editors.
- `T` on 12,000 random designs with side shows and locks. It never panicked, lost a peg or a mark, moved a field, changed a locked detour or added to a side show's own legs. Once it found no room where it did find some with no mark, which NOTES.md allows.
- 200 random bursts of keys on each of 3,000 more designs. None panicked, `a` changed no tile or tick, and moving, forking or tuning lost no mark.
- `T`'s time on 65 large designs. Those of about 2,000 tiles took under 0.2 s, with up to 8 finales or 45 side shows. One of 135,000 tiles took 1.9 s, and 6.7 s with four of its nine fields marked as side shows.
