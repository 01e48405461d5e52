# Reviews

## 2027-01-09, at 9c15e91 (side shows)
I found one bug, in the rescue of unsaved work, and none in side shows.

Below, "the ticket's run" is the design of 161 tiles in TICKET.md's cases, saved as run.json.

### Bug: the screen and the exit say that my work is in a rescue file that no longer has it
1. Open the ticket's run, and have something else write another design to run.json.
2. Press `T`. There are 234 tiles, and the screen says "Your work is rescued in run.json.rescued".
3. Delete run.json.rescued, or have something else write another design to it.
4. Wait a second or two, and press `q` with no further edit.

**The right answer:** the 234 tiles are saved again, by the exit at the latest, in a file that the message names, or else they're printed. This edit never reached run.json, so it isn't the case of "no edit to save". NOTES.md says that the design is in a rescue file whenever it can't be saved in FILE, and that if something else writes to that too, "the next free name is taken". README.md says that an edit is in the file "that the screen names".

**What it did:** the screen went on naming run.json.rescued. It exited with 1 and "can't save the design, so it's in run.json.rescued". That file was missing, or held the other design. There was no run.json.rescued-2, and no JSON was printed, so the work was lost. Opening the deleted name gave an empty floor and "There's nothing to undo."

The message is just as wrong if step 3 is to open run.json.rescued in a second copy of the program and press `X` on the leg to (40, 10). The file then has 115 tiles. After a deletion, one more edit before step 4 does bring the file back.

### For the owner to decide
These follow README.md and NOTES.md, or aren't ruled out by them, but could hurt.
- **A side show that outlasts the finales takes away the ★, and the screen doesn't say why.** In the ticket's run, mark the branch to (90, 0). `T` refuses, with "A side show would finish after the finales." `t` on the leg to (30, -10) says "This detour adds 53 ticks." and leaves "Finales: A 86, B 86" with no ★. Only the plan shows that the side show ends at 96. This is NOTES.md's first open question.
- **`T` silently removes a detour that I gave a side show.** Mark the short branch, and give its last leg a detour of 20. `T` says only "Tuned 2 finales to tick 96.", and the side show is back at tick 33. `u` or a lock saves it. This is the second open question.
- **If run.json is deleted after my last edit, quitting loses the design, with exit code 0 and no warning.** Press `T`, delete run.json and press `q`. It reopens empty, with nothing to undo. It's lost in the same way if something else replaces the file. You settled that nothing is rescued with no edit to save, but NOTES.md also says that the exit code is 1 if the design isn't in FILE.
- **The history belongs to the name that I opened.** After an edit through a symbolic link, opening the file itself has nothing to undo.
- **With side shows, `t`'s advice can be impossible to follow.** In the ticket's case 5, `t` on the leg to (90, 0) says "This leg delays every finale alike. Pick one that's after a fork." That leg is after two forks, and the real reason is that there's only one finale.

### What I tried
- On a real terminal: most of each of the ticket's eight cases, with a file and a history that the previous program wrote; the help at 80 by 24; screens from 1 by 1 to 300 by 90; keys typed in one burst across pages; and `X` on the starter, a closed terminal and then `u`.
- Files: cut short, empty, deleted or replaced while open, linked, in a missing folder, with a name of 255 bytes, piped in, and open in two editors.
- `T` on 12,000 random designs with side shows and locks. It never panicked, lost a peg or a mark, moved a field, changed a locked detour or added to a side show's own legs. Once it found no room where it did find some with no mark, which NOTES.md allows.
- 200 random bursts of keys on each of 3,000 more designs. None panicked, `a` changed no tile or tick, and moving, forking or tuning lost no mark.
- `T`'s time on 65 large designs. Those of about 2,000 tiles took under 0.2 s, with up to 8 finales or 45 side shows. One of 135,000 tiles took 1.9 s, and 6.7 s with four of its nine fields marked as side shows.

## 2027-01-09, at 585dbc3 (a second look)
I found no new bug. The code is the same as for the review above, so its bug is still open.

### For the owner to decide
- **One wrong key after `u` loses all that was undone.** Press `e` and `T`, and step back with `u` twice. Press Space by mistake, and `u` to take that back. `U` now brings back only the stray starter, and then says "There's nothing to redo." The 156 tiles are gone for good, even after reopening. Most editors do this, and a test expects it. But rule 7 in NOTES.md says "I never lose a design to a wrong key", and neither it nor README.md says that an edit ends redo.
- **A wrong key that's held down can use up the ten edits that outlast quitting.** Paint a tile of a picture, hold `p` for twelve repeats, which takes under half a second, and quit. After reopening, `u` can't get back to the painted picture. Likewise, after twelve of `[`, a picture that was 31 wide comes back only 27 wide. Ten edits is the stated limit, but this too strains rule 7.
- **Enter on the plan doesn't print it if the design has been rescued.** Open the example, have something else write another design to run.json, and press `T`, `s` and Enter. The page says "Enter quit and print", but the exit has only the message about run.json.rescued. `--plan` on that file is the way round, while `--plan` on run.json is about the other design.
- **`T` can say that there's no room on an open floor.** Draw from (0, 0) to a fork at (10, 0), A by (15, -5) to (20, -5), and B by (15, 5) to (55, 5). `T` says "No room to delay A by 35 ticks. Move or unlock its legs." Nothing is locked, and the floor above A is bare. NOTES.md lets `T` miss a tuning, but the message doesn't hint that A's legs may be too short.
- **The history takes less care of files than the design does.** With run.json at mode 600, a new run.json.history is 644, and it holds the whole design. A text file that's already called run.json.history is overwritten with no warning, as a damaged history would be.
- **If run.json is replaced by a named pipe while it's open, the editor hangs at the next edit.** `q` doesn't work and nothing is rescued. That's unlikely to happen by accident. With a folder in its place, the edit is rescued.

### What I tried
- Files: names with spaces, quotes, a newline or bytes that aren't UTF-8; a hard link; a locked file; a folder that's renamed while in use; ten odd or malformed JSON files; and limits on file size, in place of a full disk. When nothing could be saved, run.json was intact and the design was printed.
- SIGTERM, SIGHUP, SIGINT, SIGQUIT and Ctrl-C straight after an edit, and a kill during playback with a key held down. Each kept the edit.
- The plan's page at 80 by 24, with a wide picture and a line of many colors. Long rows wrap, and nothing is cut off.
- 20,000 cramped random designs, with legs of a few squares, and their plans. None panicked. In 52, a tile was over 45 mm from the one before it, but each of those runs showed a break. In 124, the plan gave a negative space between tiles, but never in a sound run.
- 10,584 gentle forks, at every slope, which were all sound. A straight leg into a field was sound at every slope too, unless it was one diagonal square long.
- `T` again from the bare run of 1,067 designs that it had tuned, 189 of them with added pegs. It always succeeded, at the same tick.
- `T` took under 0.2 s on eight finales and 2,000 tiles with up to 1,809 pegs or many locked detours, and 0.5 s on 100 finales. Overlapping fields of 52,000 tiles, and a run with 1,589 breaks, took under a second for a key or a plan.
- I didn't try a write-protected file in earnest either, since this session runs as root.
