#!/usr/bin/env python3
"""Checks the modes of a private design's files. It's reached through a link, and its old
history is open to all."""
import os
import signal
from pathlib import Path

from editor import PLAIN_LINE, Editor

signal.alarm(60)
os.umask(0o022)
design, link, history = Path("private.json"), Path("link.json"), Path("link.json.history")
design.write_text(PLAIN_LINE)
design.chmod(0o600)
link.symlink_to(design)
history.touch(0o644)
editor = Editor(str(link))
design.chmod(0o644)
assert editor.quit("+") == 0
assert [path.stat().st_mode & 0o777 for path in (design, history)] == [0o600, 0o600]
