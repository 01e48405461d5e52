"""Runs the built program on a terminal of its own, for the scripts here."""
import json
import os
import pty
import termios

PLAIN_LINE = json.dumps({"pegs": [{"at": {"x": 0, "y": 0}}, {"at": {"x": 20, "y": 0}, "from": 0}]})


class Editor:
    def __init__(self, path):
        self.pid, self.terminal = pty.fork()
        if self.pid == 0:
            termios.tcsetwinsize(0, (24, 80))
            os.execv(os.environ["PROGRAM"], ["dominoes", path])
        self.press("", "Designer")

    def press(self, keys, word):
        """Types the keys, and waits until the word is drawn."""
        os.write(self.terminal, keys.encode())
        output = b""
        while word.encode() not in output:
            output += os.read(self.terminal, 65536)

    def quit(self, keys=""):
        """Types the keys and q, and returns the exit code."""
        self.press(keys + "q", "\x1b[?1049l")
        code = os.waitstatus_to_exitcode(os.waitpid(self.pid, 0)[1])
        os.close(self.terminal)
        return code

    def close_terminal(self):
        os.close(self.terminal)
        os.waitpid(self.pid, 0)
