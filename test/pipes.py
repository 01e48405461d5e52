#!/usr/bin/env python3
"""Quits after named pipes have taken the places of a design and its rescue file.
Nothing writes to these pipes, so reading one would never end."""
import json
import os
import signal
from pathlib import Path

from editor import PLAIN_LINE, Editor

design, rescue = Path("piped.json"), Path("piped.json.rescued")
design.write_text(PLAIN_LINE)
editor = Editor(str(design))
design.unlink()
os.mkfifo(design)
signal.alarm(60)
editor.press("+", "rescued")
rescue.unlink()
os.mkfifo(rescue)
assert editor.quit() == 1
assert json.loads(Path("piped.json.rescued-2").read_text())["pegs"][1]["detour"] == 1
