#!/usr/bin/env python3
"""Types into the built program, PROGRAM, on a terminal of its own."""
import fcntl
import glob
import os
import pty
import select
import struct
import termios


class Board:
    def __init__(self, *arguments):
        self.pid, self.terminal = pty.fork()
        if self.pid == 0:
            fcntl.ioctl(0, termios.TIOCSWINSZ, struct.pack("HHHH", 24, 80, 0, 0))
            program = os.environ["PROGRAM"]
            os.execve(program, [program, *arguments], {"TERM": "xterm-256color"})

    def read(self):
        assert select.select([self.terminal], [], [], 30)[0], "the program went quiet"
        try:
            return os.read(self.terminal, 65536)
        except OSError:  # This is how Linux reports that the program has closed its terminal.
            return b""

    def press(self, keys, expected):
        os.write(self.terminal, keys.encode())
        output = b""
        while expected.encode() not in output:
            piece = self.read()
            assert piece, f"it ended without showing {expected!r}: {output!r}"
            output += piece

    def quit(self):
        os.write(self.terminal, b"q")
        while self.read():
            pass
        assert os.waitpid(self.pid, 0)[1] == 0


board = Board("home", "--sample")
board.press("", "▸ Unclaimed")
board.quit()
assert os.stat("home/household.dat").st_mode & 0o777 == 0o600

board = Board("home")
board.press("", "Nanamma")
board.press("t\r", "Traded")
board.press("ws", "Saved")
board.quit()
[week_list] = glob.glob("home/week-*.txt")
assert "UNCLAIMED - Water tanker" in open(week_list).read()
