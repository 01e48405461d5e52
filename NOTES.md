# Notes

## Open questions
- The spec doesn't say how long a tile takes to fall. Here every strike takes one tick, whatever the gap, so a branch's time is its number of tiles. That's fair while gaps are nearly even, but it hasn't been measured against real dominoes.
- The spec doesn't say what a finale is. Here it's the end of every branch, and it finishes when its last tile falls.
- The spec doesn't mention bridges, so there are none, and one line can't cross another.

## Rules that must always hold
1. A domino falls at most once.
2. A domino falls only when it's the starter, or when a falling neighbor strikes its face.
3. The same design always gives the same timings, in whole ticks.
4. Every tile left standing is shown, along with the place where its chain failed.
5. I can really set up what I'm shown: no two tiles stand in the same place, and a gentle line falls to its end.
6. The plan counts every tile once, under its own color, and an accident stops at its safety gaps.
7. I never lose a design to a wrong key, a crash or a file that the program can't read.
