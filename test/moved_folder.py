#!/usr/bin/env python3
"""Moves and deletes the folder of the built program as it runs, on a real disk and under its limits."""
import fcntl
import json
import os
import pty
import select
import shutil
import struct
import subprocess
import termios


class Window:
    def __init__(self):
        self.keyboard, terminal = pty.openpty()
        fcntl.ioctl(terminal, termios.TIOCSWINSZ, struct.pack("4H", 24, 80, 0, 0))
        self.program = subprocess.Popen(
            [os.environ["PROGRAM"], "may"], stdin=terminal, stdout=terminal, stderr=terminal
        )
        os.close(terminal)
        self.press("", "Members")

    def press(self, keys, expected):
        """Types the keys, and waits for the program to write the text."""
        os.write(self.keyboard, keys.encode())
        output = b""
        while expected.encode() not in output:
            assert select.select([self.keyboard], [], [], 30)[0], f"no {expected} in {output}"
            output += os.read(self.keyboard, 65536)

    def quit(self, expected=""):
        self.press("q", expected)
        try:
            while select.select([self.keyboard], [], [], 30)[0] and os.read(self.keyboard, 65536):
                pass
        except OSError:
            pass  # This is how Linux says that the program has closed the terminal.
        return self.program.wait(timeout=30)


def names(folder):
    with open(f"{folder}/meeting.json") as file:
        return [member["name"] for member in json.load(file)["members"]]


first = Window()
first.press("aAnn\r\r\tafrog\r\rs", "Write")
os.mkdir("past")
os.rename("may", "past/may")
second = Window()
second.press("aDev\r\r\tamoon\r\rsw", "Wrote")
first.press("\x1b[ZaBen\r\r\tw", "Wrote")
os.remove("past/may/meeting.json")
assert first.quit() == 0 and names("past/may") == ["Ann", "Ben"] and names("may") == ["Dev"]
for folder, poem in [("past/may", "frog"), ("may", "moon")]:
    with open(f"{folder}/sheet.txt") as file:
        assert poem in file.read()

shutil.rmtree("may")
third = Window()
third.press("aEve\r\r\t", "Type")
second.press("\x1b[ZaCho\r\r", "SAVED")
assert second.quit('"name":"Cho"') == 1 and third.quit() == 0 and names("may") == ["Eve"]
