#!/usr/bin/env python3
"""Times T on hard designs with eight finales and about 2,000 tiles, which may take two seconds."""
import json
import os
import subprocess

from editor import Editor

# Without --thorough, scripts get a development build, which is this much slower than a real one.
SLOWDOWN = 3


def draw(pegs, after, corners, leg_length=1000, **rest):
    """Draws through the corners in legs of about this length, and returns the last peg."""
    for x, y in corners:
        start = pegs[after]["at"]
        right, down = x - start["x"], y - start["y"]
        legs = max(max(abs(right), abs(down)) // leg_length, 1)
        for leg in range(1, legs + 1):
            at = {"x": start["x"] + right * leg // legs, "y": start["y"] + down * leg // legs}
            pegs.append({"at": at, "from": after, **rest})
            after = len(pegs) - 1
    return after


def comb(spacing, leg_length, locks_last=False):
    """A to H are the teeth of a comb, and A is twice as long as the others."""
    pegs = [{"at": {"x": -490, "y": -490}}]
    spine = draw(pegs, 0, [(-480, -480)])
    draw(pegs, spine, [(-80, -480)])
    for number in range(1, 8):
        y = -480 + number * spacing
        spine = draw(pegs, spine, [(-480, y)], locked=True)
        draw(pegs, spine, [(-280, y)], leg_length, locked=locks_last and number == 7)
    return pegs


def wide_comb(leg_length):
    """A is 1,466 tiles long, and each of the others needs more than one detour to match it."""
    pegs = [{"at": {"x": -490, "y": 0}}]
    spine = draw(pegs, 0, [(-480, 0)])
    draw(pegs, spine, [(-480, -490), (490, -490)])
    for x in range(-446, -241, 34):
        spine = draw(pegs, spine, [(x, 0)], locked=True)
        draw(pegs, spine, [(x + 4, 10), (x + 28, 10)], leg_length)
    return pegs


def thorny_comb(spacing):
    """Twelve side shows fork from each of B to H, and H's last leg is locked."""
    pegs = [{"at": {"x": -490, "y": -490}}]
    spine = draw(pegs, 0, [(-480, -480)])
    draw(pegs, spine, [(-80, -480)])
    tips = {}
    for y in range(-480 + spacing, -480 + 8 * spacing, spacing):
        spine = tips[y] = draw(pegs, spine, [(-480, y)], locked=True)
    for x in range(-468, -330, 12):
        for y in tips:
            tips[y] = draw(pegs, tips[y], [(x, y)], 4)
            draw(pegs, tips[y], [(x + 3, y + 3)], side_show=True)
    for y in tips:
        draw(pegs, tips[y], [(-330, y)], locked=y == max(tips))
    return pegs


def processor_time():
    """Other scripts run beside this one, so the clock would count their work too."""
    times = os.times()
    return times.children_user + times.children_system


for name, pegs, has_room in [
    ("no room on 66 legs a branch", comb(16, 3), False),
    ("room for all but the last", comb(16, 14, locks_last=True), False),
    ("room only with pegs", comb(30, 1000), True),
    ("9,000 new tiles", wide_comb(6), True),
    ("9,000 new tiles, with pegs", wide_comb(1000), True),
    ("84 side shows, and no room", thorny_comb(16), False),
]:
    with open("run.json", "w") as file:
        json.dump({"pegs": pegs}, file)
    start = processor_time()
    assert Editor("run.json").quit("T") == 0
    seconds = processor_time() - start
    print(f"{name}: {seconds:.2f} s")
    assert seconds < 2 * SLOWDOWN, name

    plan = subprocess.check_output([os.environ["PROGRAM"], "run.json", "--plan"], encoding="utf-8")
    assert "MEND THESE FIRST" not in plan and ("grand ending" in plan) == has_room, name
