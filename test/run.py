#!/usr/bin/env python3
"""Types into the built program, PROGRAM, on a terminal of its own."""
import fcntl
import glob
import os
import pty
import random
import select
import signal
import struct
import termios
import time


class Board:
    def __init__(self, *arguments):
        self.pid, self.terminal = pty.fork()
        if self.pid == 0:
            fcntl.ioctl(0, termios.TIOCSWINSZ, struct.pack("HHHH", 24, 80, 0, 0))
            program = os.environ["PROGRAM"]
            os.execve(program, [program, *arguments], {"TERM": "xterm-256color"})

    def read(self):
        assert select.select([self.terminal], [], [], 30)[0], "the program went quiet"
        try:
            return os.read(self.terminal, 65536)
        except OSError:  # This is how Linux reports that the program has closed its terminal.
            return b""

    def press(self, keys, expected):
        os.write(self.terminal, keys.encode())
        output = b""
        while expected.encode() not in output:
            piece = self.read()
            assert piece, f"it ended without showing {expected!r}: {output!r}"
            output += piece

    def type(self, keys):
        """Types keys that end at the board, and opens the help to learn that they've been read."""
        self.press(keys + "?", "unrated")
        self.press("?", "trades")

    def quit(self):
        os.write(self.terminal, b"q")
        while self.read():
            pass
        assert os.waitpid(self.pid, 0)[1] == 0


board = Board("home", "--sample")
board.press("", "▸ Unclaimed")
board.quit()
assert os.stat("home/household.dat").st_mode & 0o777 == 0o600

board = Board("home")
board.press("", "Nanamma")
board.press("t\r", "Traded")
board.press("ws", "Saved")
board.quit()
[week_list] = glob.glob("home/week-*.txt")
assert "UNCLAIMED - Water tanker" in open(week_list).read()

# Closing the terminal's window straight after a change doesn't lose it.
board = Board("closed")
board.press("", "Press")
board.press("aLatha\r", "Next")
os.close(board.terminal)
os.waitpid(board.pid, 0)
board = Board("closed")
board.press("", "Latha")
board.quit()

# Nor does Ctrl-Z, even if it arrives together with the change and the program is never resumed.
board = Board("suspended")
board.press("", "Press")
board.press("aLatha\r\x1a", "\x1b[?1049l")  # This leaves the full screen.
os.kill(board.pid, signal.SIGKILL)
os.waitpid(board.pid, 0)
assert b"Latha" in open("suspended/household.dat", "rb").read()

# A very large household is typed in from nothing. Everyone is always home and rates every chore,
# which leaves the search the most to do.
PEOPLE, CHORES = 20, 120
LEFT, RIGHT = "\x1b[D", "\x1b[C"
dice = random.Random(1)
board = Board("large")
board.press("", "Press")
for person in range(PEOPLE):
    board.type(f"aPerson {person}\rhdcccccc\r")
for chore in range(CHORES):
    carry = dice.choice([LEFT, RIGHT]) * dice.randint(1, PEOPLE // 2)
    board.type(f"cJob {chore}\rdaily\r{chore % 24}\r{dice.randint(10, 60)}\r {carry} ")
board.type("cSpare\rsun\r9\r10\r")
for person in range(PEOPLE):
    ratings = "".join(dice.choices("12345", k=CHORES + 1))
    board.type(f"{RIGHT}r1234\r1234\r{ratings}\r")
start = time.monotonic()
board.press("t", "lighter")
print(f"the search took {time.monotonic() - start:.2f} s")
board.press("\r", "Traded")
board.press("ws", "Saved")
board.quit()
[week_list] = glob.glob("large/week-*.txt")
text = open(week_list).read()
assert (text.count("Person"), text.count("UNCLAIMED")) == (7 * CHORES, 1)

# Half of them go away until the end of the calendar, and the others cover a whole week for them.
board = Board("large")
board.press("", "Spare")
for person in range(PEOPLE // 2):
    board.type(f"{RIGHT}oa1 jan 2000\r0\r31 dec 9999\r23\r")
board.press(f"{LEFT} {RIGHT}", "miss")
board.press("\x1b", "trades")
board.press(f"w{RIGHT}", "loads:")
start = time.monotonic()
board.press("f", "accept")
print(f"proposing cover took {time.monotonic() - start:.2f} s")
board.press("\rs", "Saved")
board.quit()
text = open(max(glob.glob("large/week-*.txt"))).read()
assert text.count("[ ]") == 7 * CHORES + 1 and text.count("is away") == PEOPLE // 2
assert text.count("(cover)") > 2 * CHORES
assert not any(f"  Person {person} - " in text for person in range(PEOPLE // 2))

# With those trips and covers, a trade is undone, and the week's list is as it was.
board = Board("large")
board.press("", "Spare")
board.press("u", "restart")
board.type("")  # This clears the notice, since only the cells that change are sent.
board.press("t\r", "Traded")
start = time.monotonic()
board.press("u", "Undone")
print(f"the undo took {time.monotonic() - start:.2f} s")
os.remove(max(glob.glob("large/week-*.txt")))
board.press(f"w{RIGHT}s", "Saved")
board.quit()
assert open(max(glob.glob("large/week-*.txt"))).read() == text

# The list marks just the turns that overlap. Every job is daily, and ends within its hour.
turns = [line for line in text.split("Tuesday")[0].splitlines() if "[ ]" in line]
slots = [line.split(" - ")[0].replace(" (cover)", "") for line in turns]
for line, slot in zip(turns, slots):
    assert line.endswith(" !") == ("Person" in slot and slots.count(slot) > 1), line
assert any(line.endswith(" !") for line in turns)

# A trip says how many covers it would end, and q saves the board again after its file is deleted.
saved = open("large/household.dat", "rb").read()
covers = text.count(f"Person {PEOPLE - 1} (cover)")
board = Board("large")
board.press("", "Spare")
board.press(f"{LEFT}oa1 jan 2000\r0\r31 dec 9999\r23\r", f"This ends {covers} covers.")
board.press("n", "field")
board.press("\x1b", "trades")
os.remove("large/household.dat")
board.quit()
assert open("large/household.dat", "rb").read() == saved
