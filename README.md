# Domino Run Designer
A full-screen terminal program for trying out a domino run before you set it up. You draw lines, forks and picture fields, and it stands the tiles, shows when each falls and where a chain fails, and prints a setup plan.

    stet build
    tmp/main run.json           # edits run.json, which is made if it's missing and saved as you go
    tmp/main run.json --plan    # prints its setup plan

It's best on a terminal of at least 80 by 24, with 256 colors and a font that has Braille.

## A first run
1. Press `e` for an example, and `r` to watch it fall. The rainbow finishes 5 ticks before the heart.
2. Press `J` to move onto the long green leg. Each `+` bows it into a detour that's one tick longer, and `t` sizes the detour for you.
3. Press `s` for the plan, which has color counts, a map, safety gaps and the tiles' places. Enter quits and prints it.

To draw your own, start with a new file. Space stands the starter, and then each Space puts down a peg and draws a *leg* to it. Corners are rounded for you. A second leg from one peg makes a fork, `p` ends a branch with a picture field, and `1` to `8` paint. `u` undoes, and `?` lists all the keys.

Tiles that are left standing are on dark red, and a red number marks the *break* where their chain failed. Where breaks are crowded, a red `*` marks the place, with its number close by. From any of them, `n` goes to that break and says what's wrong.

## The toppling model
Tiles are 48 by 24 by 8 mm, and stand about 30 mm apart. The starter falls at tick 0. A tick later, a falling tile strikes the nearest ones in its path, up to 45 mm ahead. A blow within 40 degrees of square is on the face, and topples the tile away from it. Any other is on the edge, and pins the tile upright for good. So a turn is too tight at over 40 degrees a tile, and one branch cuts off another by standing in its way, or by falling on it first.

## What's proved
- A domino falls at most once.
- The starter falls at tick 0. Any other domino falls only when a falling neighbor strikes its face, exactly one tick after that neighbor. The geometry that says what's in a tile's path, and which side is hit, is only tested. So is that a tile that's struck on its face does fall.
- Every tile that doesn't fall is traced back along its chain to a break, which is a tile that didn't fall though the one before it did. Drawing those, and the reason that's given, are only tested.
- Finales are said to finish together just when there are at least two, and all have the same finishing tick. Working out those ticks is only tested.
- The color counts take in each tile on the floor once, under its own color. Printing them is only tested.

The same design always gives the same timings: the compiler checks that they can't depend on a clock, a random number or a file, and they're worked out in whole numbers. A design's own rules, such as that a fork has two branches, are checked at each edit and when a file is read.

Only tested: the gaps between tiles, that tiles don't overlap, the ticks that a detour adds, safety gaps, the keys, undo and saving. The model hasn't been compared with real dominoes.

## Where things are
| In src/ | What it does |
|-|-|
| design, picture, color, floor | What the player draws |
| layout, curve, detour, vector | Where its tiles stand |
| pose, setup, topple | What strikes what, and when |
| diagnosis, finale, run, tuning | Breaks, finishing ticks and the detour that evens them |
| plan, safety | The setup plan |
| app, keys, playback, example | The editor's state and commands |
| view, scene, status, canvas, camera | The screen |
| main, storage | The command line and the file |
