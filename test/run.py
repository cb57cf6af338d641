#!/usr/bin/env python3
"""Types into the built program, PROGRAM, on a terminal of its own.

Each function whose name starts with check_ is run, and has a folder to itself.
"""
import contextlib
import fcntl
import functools
import glob
import os
import pty
import random
import select
import shutil
import signal
import struct
import termios
import time
from pathlib import Path

LEFT, RIGHT, ESCAPE, CTRL_Z = "\x1b[D", "\x1b[C", "\x1b", "\x1a"
LEAVE_FULL_SCREEN = "\x1b[?1049l"
GO_AWAY_FOR_GOOD = "oa1 jan 2000\r0\r31 dec 9999\r23\r"

# The size of the large household.
PEOPLE, CHORES = 20, 120


class Board:
    def __init__(self, *arguments):
        self.pid, self.terminal = pty.fork()
        if self.pid == 0:
            fcntl.ioctl(0, termios.TIOCSWINSZ, struct.pack("HHHH", 24, 80, 0, 0))
            program = os.environ["PROGRAM"]
            os.execve(program, [program, *arguments], {"TERM": "xterm-256color"})

    def read(self):
        assert select.select([self.terminal], [], [], 30)[0], "the program went quiet"
        try:
            return os.read(self.terminal, 65536)
        except OSError:  # This is how Linux reports that the program has closed its terminal.
            return b""

    def press(self, keys, expected):
        os.write(self.terminal, keys.encode())
        output = b""
        while expected.encode() not in output:
            piece = self.read()
            assert piece, f"it ended without showing {expected!r}: {output!r}"
            output += piece

    def type(self, keys):
        """Types keys that end at the board, and opens the help to learn that they've been read."""
        self.press(keys + "?", "unrated")
        self.press("?", "trades")

    def quit(self):
        os.write(self.terminal, b"q")
        while self.read():
            pass
        assert os.waitpid(self.pid, 0)[1] == 0


def open_board(folder, expected, *options):
    board = Board(folder, *options)
    board.press("", expected)
    return board


@contextlib.contextmanager
def timed(what):
    start = time.monotonic()
    yield
    print(f"{what} took {time.monotonic() - start:.2f} s")


def saved_list(folder):
    [path] = glob.glob(f"{folder}/week-*.txt")
    return Path(path).read_text()


def copy_household(source, folder):
    os.mkdir(folder)
    shutil.copy(f"{source}/household.dat", folder)


@functools.cache
def large_household():
    """Types a very large household in from nothing, and returns its folder.

    Everyone is always home and rates every chore, which leaves the search the most to do.
    """
    dice = random.Random(1)
    board = open_board("large", "Press")
    for person in range(PEOPLE):
        board.type(f"aPerson {person}\rhdcccccc\r")
    for chore in range(CHORES):
        carry = dice.choice([LEFT, RIGHT]) * dice.randint(1, PEOPLE // 2)
        board.type(f"cJob {chore}\rdaily\r{chore % 24}\r{dice.randint(10, 60)}\r {carry} ")
    board.type("cSpare\rsun\r9\r10\r")
    for person in range(PEOPLE):
        ratings = "".join(dice.choices("12345", k=CHORES + 1))
        board.type(f"{RIGHT}r1234\r1234\r{ratings}\r")
    board.quit()
    return "large"


@functools.cache
def half_away_household():
    """Returns a folder in which half of the large household are away until the calendar ends."""
    copy_household(large_household(), "half_away")
    board = open_board("half_away", "Spare")
    for _ in range(PEOPLE // 2):
        board.type(f"{RIGHT}{GO_AWAY_FOR_GOOD}")
    board.quit()
    return "half_away"


@functools.cache
def covered_household():
    """Returns a folder in which the other half cover next week, with that week's list."""
    copy_household(half_away_household(), "covered")
    board = open_board("covered", "Spare")
    board.press(f"w{RIGHT}", "loads:")
    with timed("proposing cover"):
        board.press("f", "accept")
    board.press("\rs", "Saved")
    board.quit()
    return "covered"


def check_the_sample_is_saved_for_this_user_alone(folder):
    open_board(folder, "▸ Unclaimed", "--sample").quit()
    assert os.stat(f"{folder}/household.dat").st_mode & 0o777 == 0o600


def check_the_sample_reopens_for_a_trade_and_a_list(folder):
    open_board(folder, "▸ Unclaimed", "--sample").quit()
    board = open_board(folder, "Nanamma")
    board.press("t\r", "Traded")
    board.press("ws", "Saved")
    board.quit()
    assert "UNCLAIMED - Water tanker" in saved_list(folder)


def check_closing_the_window_straight_after_a_change_keeps_it(folder):
    board = open_board(folder, "Press")
    board.press("aLatha\r", "Next")
    os.close(board.terminal)
    os.waitpid(board.pid, 0)
    open_board(folder, "Latha").quit()


def check_ctrl_z_keeps_a_change_that_arrives_with_it(folder):
    board = open_board(folder, "Press")
    board.press(f"aLatha\r{CTRL_Z}", LEAVE_FULL_SCREEN)
    os.kill(board.pid, signal.SIGKILL)  # It's never resumed.
    os.waitpid(board.pid, 0)
    assert b"Latha" in Path(folder, "household.dat").read_bytes()


def check_a_large_household_trades_and_lists_every_turn(folder):
    copy_household(large_household(), folder)
    board = open_board(folder, "Spare")
    with timed("the search"):
        board.press("t", "lighter")
    board.press("\r", "Traded")
    board.press("ws", "Saved")
    board.quit()
    text = saved_list(folder)
    assert (text.count("Person"), text.count("UNCLAIMED")) == (7 * CHORES, 1)


def check_a_move_warns_of_a_trip_that_lasts_for_good(folder):
    copy_household(half_away_household(), folder)
    board = open_board(folder, "Spare")
    board.press(f"{RIGHT} {RIGHT}", "miss")
    board.press(ESCAPE, "trades")
    board.quit()


def check_half_the_household_covers_for_the_other_half(_folder):
    text = saved_list(covered_household())
    assert text.count("[ ]") == 7 * CHORES + 1 and text.count("is away") == PEOPLE // 2
    assert text.count("(cover)") > 2 * CHORES
    assert not any(f"  Person {person} - " in text for person in range(PEOPLE // 2))


def check_the_list_marks_just_the_turns_that_overlap(_folder):
    # Every job on Monday is daily, and ends within its hour.
    monday = saved_list(covered_household()).split("Tuesday")[0]
    turns = [line for line in monday.splitlines() if "[ ]" in line]
    slots = [line.split(" - ")[0].replace(" (cover)", "") for line in turns]
    for line, slot in zip(turns, slots):
        assert line.endswith(" !") == ("Person" in slot and slots.count(slot) > 1), line
    assert any(line.endswith(" !") for line in turns)


def check_undoing_a_trade_gives_back_the_list(folder):
    copy_household(covered_household(), folder)
    board = open_board(folder, "Spare")
    board.press("u", "restart")
    board.type("")  # This clears the notice, since only the cells that change are sent.
    board.press("t\r", "Traded")
    with timed("the undo"):
        board.press("u", "Undone")
    board.press(f"w{RIGHT}s", "Saved")
    board.quit()
    assert saved_list(folder) == saved_list(covered_household())


def check_a_trip_asks_before_it_ends_covers(folder):
    copy_household(covered_household(), folder)
    saved = Path(folder, "household.dat").read_bytes()
    covers = saved_list(covered_household()).count(f"Person {PEOPLE - 1} (cover)")
    board = open_board(folder, "Spare")
    board.press(f"{LEFT}{GO_AWAY_FOR_GOOD}", f"This ends {covers} covers.")
    board.press("n", "field")
    board.press(ESCAPE, "trades")
    board.quit()
    assert Path(folder, "household.dat").read_bytes() == saved


def check_q_saves_the_board_again_if_its_file_was_deleted(folder):
    copy_household(covered_household(), folder)
    file = Path(folder, "household.dat")
    saved = file.read_bytes()
    board = open_board(folder, "Spare")
    file.unlink()
    board.quit()
    assert file.read_bytes() == saved


for name, check in list(globals().items()):
    if name.startswith("check_"):
        print(name, flush=True)
        check(name)
