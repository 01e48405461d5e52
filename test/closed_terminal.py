#!/usr/bin/env python3
"""Closes a real terminal on work that can't be saved, in a file outside the working folder."""
import json
import os
from pathlib import Path

from editor import PLAIN_LINE, Editor

os.mkdir("runs")
os.mkdir("elsewhere")
os.chdir("elsewhere")
design = Path("../runs/run.json")
design.write_text(PLAIN_LINE)

editor = Editor(str(design))
design.write_text(PLAIN_LINE + "\n")
editor.press("+", "adds")
editor.close_terminal()

assert design.read_text() == PLAIN_LINE + "\n"
assert json.loads(Path("../runs/run.json.rescued").read_text())["pegs"][1]["detour"] == 1
assert all(name.startswith("run.json") for name in os.listdir("../runs")) and not os.listdir(".")
