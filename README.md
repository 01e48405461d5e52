# Domino Run Designer
A full-screen terminal program for trying out a domino run before you set it up. You draw lines, forks and picture fields, and it stands the tiles, shows when each falls and where a chain fails, and prints a setup plan.

    stet build
    tmp/main run.json           # edits run.json, which is made if it's missing and saved as you go
    tmp/main run.json --plan    # prints its setup plan

It's best on a terminal of at least 80 by 24, with 256 colors and a font that has Braille.

## A first run
1. Press `e` for an example, and `r` to watch it fall. The rainbow finishes 5 ticks before the heart.
2. Press `T` to tune the whole run. It bows the rainbow's line into a *detour*, and both finish at tick 48.
3. Press `s` for the plan, which has color counts, a map, safety gaps and the tiles' places. Enter quits and prints it.

To draw your own, start with a new file. Space stands the starter, and then each Space puts down a peg and draws a *leg* to it. Corners are rounded for you. A second leg from one peg makes a fork, `p` ends a branch with a picture field, and `1` to `8` paint. `u` undoes, and `?` lists all the keys. An edit after `u` loses nothing: the undoing counts as an edit, so more presses of `u` bring back what you'd undone.

Tiles that are left standing are on dark red, and a red number marks the *break* where their chain failed. Where breaks are crowded, a red `*` marks the place, with its number close by. From any of them, `n` goes to that break and says what's wrong.

## Tuning
`T` starts afresh from the *bare run*, which has no detour on any unlocked leg. Its *target* is the tick of that run's last finale. It adds detours, and pegs if it finds no other way, until the run has a grand ending at the target and is *sound*, with no break and no tile that falls out of turn. If it can't, it changes nothing and says why. One `u` undoes all that it did.

To tune one leg by hand, put the cursor on it. Each `+` makes its detour a tick longer, and `t` sizes it for you. `o` locks a leg, so that it keeps its detour, or its lack of one. Its peg is then ■.

`a` on a branch's last leg makes it a *side show*, or a finale again. A side show has a `~` in place of a letter, and needn't wait for the grand ending, so `t` and `T` line up the finales without it. It does have to be down by then, or there's no ★, and the finales' row and the plan say how long it runs. `T` removes its detours like any others, so lock those that you want to keep.

`T` takes under two seconds for eight finales and 2,000 tiles, and longer for more. On half a million tiles it took 25 seconds to find that there was no room, and no key works until it's done.

## Your files
`u` still works after you quit, or after a crash, from run.json.history. A *streak* is the edits that one key makes in a row, as when it's held down, or a lone edit. The history has your last ten edits, the design from before each of your last ten streaks, and all that `U` could redo. So `u` may take a long streak's older edits in one step. A streak that you've undone doesn't count toward the ten, and is kept until ten that do count come after it.

If run.json can't be saved, as when something else has changed it, your work goes to run.json.rescued instead. The screen says so, and it opens like any design. Once you've changed anything, quitting looks at the files again: it makes a deleted one again, and leaves one that something else changed for the next free name, such as run.json.rescued-2. The program writes nothing else, apart from a rescue's own history and the hidden temporary files of a save.

A private design stays private. No file that's written for it gives the group or others a permission that run.json lacked when you opened it, and a history that's too open is put right at the next save. This goes by modes alone, so a file that's made gets your usual group, and not run.json's group or access list.

## The toppling model
Tiles are 48 by 24 by 8 mm, and stand about 30 mm apart. The starter falls at tick 0. A tick later, a falling tile strikes the nearest ones in its path, up to 45 mm ahead. A blow within 40 degrees of square is on the face, and topples the tile away from it. Any other is on the edge, and pins the tile upright for good. So a turn is too tight at over 40 degrees a tile, and one branch cuts off another by standing in its way, or by falling on it first.

## What's proved
These hold for every design. A tile's *neighbors* are the tiles within 60 mm of it each way. One *shields* another if it stands in front of it and takes the blow.
- A domino falls at most once. A tile that had no room never falls, and never strikes another.
- The starter falls at tick 0. Any other domino falls only when a falling neighbor strikes its face, with no other neighbor shielding it, and exactly one tick after that neighbor.
- If a neighbor falls on a tile's face, with nothing shielding it, that tile is down by the next tick, unless it was pinned earlier. A tile is pinned only by a blow on its edge.
- No tile on the floor crowds a neighbor. A tile is left off the floor only if an earlier one on the floor crowds it.
- Every tile that doesn't fall is traced back along its chain to a break, which is a tile that didn't fall though the one before it did.
- Each line that doesn't fork ends in a side show if its last peg is marked, and otherwise in a finale. Its finishing tick is when its last tile falls, or the last of its field, and it has none if one of those doesn't fall.
- There's a grand ending if at least two finales all finish at one tick, and every tile is down by then, even a side show's. The screen's ★ and the plan's line about it appear then, and only then.
- Each tile on the floor is counted once, under its own color.
- The tiles and their timings follow from the run's design alone, so the same design always gives the same timings. They're whole numbers, and can't depend on a clock, a random number or a file.

`T` can read nothing but the run, so the same design always tunes the same way. The bare run, which sets its target, is your design with its unlocked detours removed and nothing else changed.

The proofs don't rule out a crash or a hang. They stop at the geometry: what's in a tile's path, which side is hit, what counts as crowding, and that tiles farther apart than neighbors can't touch are only tested. So are where the tiles are stood and how they're grouped into lines, the reason that's given for a break, and drawing or printing any of it.

## What's checked as it runs
- `T` either leaves a sound run with a grand ending at the target, or changes nothing. It checks its answer each time, and it's proved that it can't skip that check. It leaves alone a run that's already tuned. It's only tested that it finds a tuning, that it takes the *last* finale's tick as the target, and that what it leaves is still your drawing, with the same pegs, locks and side shows.
- `T` keeps a peg that it adds only if no field moves, and the bare run is still sound and finishes at the same ticks.
- A design's own rules, such as that a fork has two branches and that only a branch's last peg marks a side show, are checked at each edit and when a file is read.
- `t` checks its own answer. Unless its detour makes a break, the last finale beyond that leg finishes with the last of the others, or else it refuses.

## What's only tested
These are tried on random designs with curves, detours, fields and several forks.
- At each zoom, before and during the run, every tile on the screen that's left standing is flagged, and every break on it is marked and numbered. `n` reaches every break, even beyond the wall.
- `v` shows the whole design. Each finale's letter, and each label on the plan's map, can be read once, unless there's no room for it.
- Each tile of a line is within reach of the next.
- A detour adds exactly its tiles, and as many ticks unless it makes a break or tiles fall out of turn. Where there's room, `t` on each branch gives a grand ending.
- `T` succeeds wherever `t` on each early finale's last leg would tune the bare run soundly. When it refuses, it gives the first reason that applies.
- `T` never moves or removes your pegs, moves a field or changes a locked leg's detour. The pegs that it adds are on unlocked legs, within a square of their straight course and in their color.
- Until you quit, `u` and `U` reach every design that you've had, whatever you type. All of a carried peg's moves are one edit.
- A lock changes no tile, timing or plan.
- Marking a side show changes no tile or tick, and none of the plan's counts, gaps or places. Its `~` is where its letter would be, the finales are lettered without it, and the plan lists it with its line and its tick.
- If the finales coincide in a run with no break, and a side show finishes later, the screen and the plan say so, with the last one's tick.
- `T` adds no detour or peg to a leg that leads only to side shows, and `t` refuses just those legs as leading to no finale.
- A peg that `f` or `m` adds in a detour leaves its line with as many tiles, unless it's too long even with no detour.
- While the tiles that the plan leaves out are missing, no slip topples more tiles than the plan says. No tile that's standing then can hit one in another section.
- The printed color counts, breaks and instructions agree with the tiles.
- Whichever way a tile falls, it lands on the floor that the plan says to clear.

So is all that keeps your work, which is tried with random keys, kills, power cuts, a failing disk and other programs changing the files.
- An edit is saved within a quarter of a second, and before an exit, Ctrl-Z or `T`. If it can't go in its own file, it's in the one that the screen names. A very large design or a slow disk can take longer.
- Once you've changed anything, an exit leaves your design in its file, or says truly where it is. A rescue file that the screen names is put right within a second.
- After reopening, `u` and `U` go through the last ten edits, however the program ended, and reach the design from before each of the last ten streaks. One wrong key, even held down or after undoing, leaves within reach both the design that you had and the latest that you'd undone. A damaged history, or another design's, gives nothing to undo, and stops no save.
- No history, rescue or temporary file, and no run.json that's made again, has a wider mode for the group or others than the design had.
- A design that something else wrote isn't overwritten. Another program's write can be missed only in the instant between the last look at the file and its replacement.

Also only tested: that a gentle line has even gaps and falls to its end, which legs `T` prefers and how long it takes, that older files and histories open, which edits keep a side show's mark, and the keys. The model hasn't been compared with real dominoes.

## Where things are
| In src/ | What it does |
|-|-|
| design, picture, color, floor | What the player draws |
| layout, curve, detour, vector | Where its tiles stand |
| pose, setup, topple | What strikes what, and when |
| diagnosis, finale, run, tuning | Breaks, finales and side shows, and the detour that evens them |
| autotune, search, stretch, room | Tuning the whole run, and where its detours can go |
| plan, safety | The setup plan |
| app, keys, playback, example | The editor's state and commands |
| undo | Which designs are kept for `u` and `U` |
| view, scene, labels, status, canvas, camera | The screen |
| main | The command line, and the timer for saves |
| keeper, storage | When a save is owed and where it goes, and how it's made |
| design_json, history, privacy | What those files hold, and who may read them |
| proofs/topple | The invariant behind the model's proof |
| drawings.tests | Random designs for the tests |
