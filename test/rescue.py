#!/usr/bin/env python3
"""Closes a real terminal on work that can't be saved, in a file outside the working folder.
Then quits after named pipes have taken the places of a design and its rescue file, and
checks the modes of a private design's files."""
import json
import os
import signal
from pathlib import Path

from editor import Editor

plain_line = json.dumps({"pegs": [{"at": {"x": 0, "y": 0}}, {"at": {"x": 20, "y": 0}, "from": 0}]})
os.mkdir("runs")
os.mkdir("elsewhere")
os.chdir("elsewhere")
design = Path("../runs/run.json")
design.write_text(plain_line)

editor = Editor(str(design))
design.write_text(plain_line + "\n")
editor.press("+", "adds")
editor.close_terminal()

assert design.read_text() == plain_line + "\n"
assert json.loads(Path("../runs/run.json.rescued").read_text())["pegs"][1]["detour"] == 1
assert all(name.startswith("run.json") for name in os.listdir("../runs")) and not os.listdir(".")

# Nothing writes to these pipes, so reading one would never end.
design, rescue = Path("piped.json"), Path("piped.json.rescued")
design.write_text(plain_line)
editor = Editor(str(design))
design.unlink()
os.mkfifo(design)
signal.alarm(60)
editor.press("+", "rescued")
rescue.unlink()
os.mkfifo(rescue)
assert editor.quit() == 1
assert json.loads(Path("piped.json.rescued-2").read_text())["pegs"][1]["detour"] == 1

# The design is private, and is reached through a link. Its old history is open to all.
os.umask(0o022)
design, link, history = Path("private.json"), Path("link.json"), Path("link.json.history")
design.write_text(plain_line)
design.chmod(0o600)
link.symlink_to(design)
history.touch(0o644)
editor = Editor(str(link))
design.chmod(0o644)
assert editor.quit("+") == 0
assert [path.stat().st_mode & 0o777 for path in (design, history)] == [0o600, 0o600]
