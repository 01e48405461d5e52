#!/usr/bin/env python3
"""Prints the plans of designs that fill the whole floor, and checks that every tile falls.
Then removes the largest by a wrong key, and gets it back in the next session."""
import json
import os
import re
import subprocess

from editor import Editor


def add(pegs, x, y, after, **rest):
    peg = {"at": {"x": x, "y": y}, **rest}
    if after is not None:
        peg["from"] = after
    pegs.append(peg)
    return len(pegs) - 1


def serpentine():
    """One line that goes from wall to wall, 201 times."""
    pegs, last, side = [], None, -500
    for y in range(-500, 501, 5):
        last = add(pegs, -side, y, add(pegs, side, y, last))
        side = -side
    return pegs


def gallery():
    """A trunk with 36 of the largest pictures, on four ribs that each fork nine times."""
    picture = {"columns": 99, "rows": 99, "pixels": ["blue"] * 99 * 99}
    pegs = []
    trunk = add(pegs, -500, -500, None)
    for y in range(-480, 400, 240):
        trunk = rib = add(pegs, -500, y, trunk)
        for x in range(-440, 460, 105):
            rib = add(pegs, x, y, rib)
            add(pegs, x, y + 15, rib, picture=picture)
    return pegs


def plan_of(pegs):
    with open("large.json", "w") as file:
        json.dump({"pegs": pegs}, file)
    return saved_plan()


def saved_plan():
    command = [os.environ["PROGRAM"], "large.json", "--plan"]
    plan = subprocess.run(command, check=True, capture_output=True, encoding="utf-8").stdout
    assert "MEND THESE FIRST" not in plan, "a chain failed"
    return plan


plan = plan_of(serpentine())
tiles = int(re.search(r"(\d+) in all", plan)[1])
assert tiles > 200_000 and f"A finishes at tick {tiles - 1}\n" in plan
assert "topple at most 40 tiles" in plan

plan = plan_of(gallery())
assert f"{36 * 99 * 99} blue" in plan

# The starter is in the top left corner, where the cursor can go one square beyond it.
assert Editor("large.json").quit("zzHHKK" + "Z" * 5 + "lX") == 0
assert "nothing to set up" in saved_plan()
assert Editor("large.json").quit("u") == 0
assert saved_plan() == plan
