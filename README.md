# Domino Run Designer
Setting up dominoes takes an afternoon, so this program lets you try a run first. You draw lines, forks and picture fields in a terminal. It stands tiles along them, shows when each one falls and where a chain fails, and helps you time the branches to finish together. Then it prints a plan for setting them up.

    stet build
    tmp/main run.json

That opens run.json, or starts a new design if there's no such file, and saves as you go. The program is best on a terminal of at least 80 by 24, with 256 colors and a font that has Braille. `?` lists all the keys, `u` undoes, `U` redoes and `q` quits.

## Draw a run
The arrow keys move the cursor, and so do `h`, `j`, `k` and `l`, whose capitals take five steps. Space puts down a *peg*, and draws a *leg* to it from the last one. Try this in a new file:

1. Press Space to stand the starter, and then `LL` and Space to draw a leg.
2. Press `LK` and Space, and then `LLLL` and Space. The corners are rounded for you.
3. Press `HHHHHJ` to go back to the second peg, and Space to draw from there.
4. Press `LJ` and Space, and then `LL` and Space. That peg is now a fork.
5. Press `r` to watch the run fall.

The end of each branch is a *finale*. The screen says "Finales: A 36, B 26 (10 early)", so B finishes ten *ticks* before A. A tick is the time that one tile takes to topple the next.

You can also end a branch with a picture field by `p`, paint with `1` to `8`, or load an example onto an empty floor with `e`. Tiles that would be left standing are on dark red, and a red number marks the *break* where their chain failed. `n` goes to that break and says what's wrong.

## Tune it
Press `T`. It bows B's line into a *detour*, and says "Tuned 2 finales to tick 36." The ★ shows a *grand ending*, where two or more finales finish together and no tile falls later.

`T` starts afresh from the *bare run*, which is your design with no detour on any unlocked leg. Its *target* is the tick of that run's last finale. It adds detours, and pegs if it has to, until there's a grand ending at the target and the run is *sound*. That means that it has no break, and that no tile falls *out of turn*, as when one branch sets off another. If `T` can't do that, it changes nothing and says why. One `u` undoes all that it did.

To tune one leg by hand, put the cursor on it. Each `+` makes its detour a tick longer, `t` sizes the detour for you, and `o` locks the leg so that `T` leaves it alone. `a` on a branch's last leg makes it a *side show*, marked `~`, which may finish early but has to be down by the grand ending. `T` removes a side show's detours too, so lock those that you want to keep.

## Print the plan
Press `s` to read the plan, and Enter to quit and print it. You can print it again later:

    $ tmp/main run.json --plan
    DOMINO RUN SETUP PLAN
    Clear 117.0 by 65.0 cm of floor, for tiles of 48 by 24 by 8 mm.
    A place is (right, down) in cm, from the top left corner to a tile's center.

    TILES TO BRING
         67 white (W)
         67 in all

    FINALES
      A finishes at tick 36
      B finishes at tick 36
      They finish together, in a grand ending.

It goes on with a map, the safety gaps to leave open while you build, and the tiles' places.

## Your files
`u` still works after you quit or after a crash, thanks to run.json.history. That keeps your last ten edits, the design from before each of your last ten *streaks*, and all that `U` could redo. A streak is a lone edit, or the edits that one key makes in a row, so `u` may take a long streak's older edits in one step.

If run.json can't be saved, as when something else has changed it, your work goes to a file such as run.json.rescued. The screen names it, and it opens like any design. The program writes nothing else, apart from that file's history and the hidden temporary files of a save. If run.json is private when you open it, they're all private too.

## Limits
- The toppling model is simple, and hasn't been compared with real dominoes. Tiles stand about 30 mm apart, and a falling one strikes the nearest in its path, up to 45 mm ahead. A blow within 40 degrees of square is on the face, and topples the tile. Any other is on the edge, and *pins* it upright for good. So a turn of over 40 degrees a tile is too tight, and lines can't cross.
- `T` can miss a tuning. It may say "No room" on an open floor, when a branch's legs are short.
- `T` takes under two seconds for eight finales and 2,000 tiles, even when it fails, and longer for more. On half a million tiles it took 25 seconds to find no room, and no key works until it's done.
- Finales can coincide with no ★ and no reason given, when tiles that fall out of turn outlast them.
- A label on the screen or the map is left out if there's no room for it nearby.
- A history belongs to the name that you opened, so edits made through a link can't be undone by opening the file itself. It replaces any ordinary file of its name that isn't a design.
- An edit is saved within a quarter of a second, but a very large design or a slow disk can take longer. Another program's write can be missed in the instant between the last look at a file and its replacement.
- Privacy goes by modes alone. A file that's made gets your usual group, and not run.json's group or access list.

## What's proved
These hold for every design. A tile's *neighbors* are the tiles within 60 mm of it each way, and one *shields* another by standing in front of it.
- A domino falls at most once. The starter falls at tick 0. Any other falls only when a falling neighbor strikes its face with no other neighbor shielding it, and exactly one tick after that neighbor.
- If a neighbor falls on a tile's face with nothing shielding it, that tile is down by the next tick, unless a blow on its edge pinned it earlier.
- No tile on the floor crowds a neighbor. A tile is left off the floor only if an earlier one crowds it, and then it never falls or strikes another.
- Every tile that doesn't fall is traced back along its chain to a break, which is a tile that didn't fall though the one before it did.
- Each line that doesn't fork ends in a side show if it's marked, and otherwise in a finale. It finishes when its last tile, or the last of its field, falls.
- The screen's ★, and the plan's line about a grand ending, appear when there is one and only then.
- Each tile on the floor is counted once, under its own color.
- The same design always gives the same timings, in whole ticks, and always tunes the same way.

The proofs don't rule out a crash or a hang, and they stop at the geometry. What's in a tile's path, which side is hit, what counts as crowding, and that only neighbors can touch are only tested.

Some rules are checked on every call instead. `T` checks that it leaves a sound run with a grand ending at the target, and it's proved that it can't skip that check, though working out the target's tick is only tested. `t` checks its own answer, unless its detour makes a break. `T` checks that a peg which it adds moves no field and doesn't spoil the bare run. A design's own rules, such as that a fork has two branches, are checked at each edit and when a file is read.

## What's only tested
Everything else is only tested, mostly on random designs and random keys:
- Tests check where the tiles are stood and how they form lines, that a gentle line falls to its end, and the reason that's given for a break.
- They check what the keys do and what the screen shows, including that every tile left standing is flagged and every break is marked.
- They check the printed plan against the tiles, that no slip gets past its safety gaps, and that every tile lands on the floor that it says to clear.
- They check that a detour adds exactly its tiles, that `T` finds tunings in time and keeps your pegs, fields, locks and side shows, and that a lock or a side show changes no tile or tick.
- They check undo, saving, rescues and privacy under simulated kills, power cuts, a failing disk and other programs' changes, and that older files still open.

`stet prove` checks the proofs, and `stet test --scripts` runs the tests.

## Where things are
NOTES.md has the rules that must always hold, and the finer points of each feature.

| In src/ | What it does |
|-|-|
| design, picture, color, floor | What the player draws |
| layout, curve, detour, vector | Where its tiles stand |
| pose, setup, topple, proofs/topple | What strikes what, and when |
| diagnosis, finale, run, tuning | Breaks, finales and side shows, and the detour that evens them |
| autotune, search, stretch, room | Tuning the whole run, and where its detours can go |
| plan, safety | The setup plan |
| app, keys, playback, example | The editor's state and commands |
| undo | Which designs are kept for `u` and `U`, and why |
| view, scene, labels, status, canvas, camera | The screen |
| main | The command line, and the timer for saves |
| keeper, storage | When a save is owed and where it goes, and how it's made |
| design_json, history, privacy | What the files hold, and who may read them |

Each .tests file there is named for the module or the feature that it checks, except that app, drawings, editor, helpers, meddling and screen hold what the tests share. The scripts in test/ run the built program.
