#!/usr/bin/env python3
"""Moves and deletes the folder of the built program as it runs, on a real disk and under its limits."""
import json
import os
import shutil

from window import Window


def names(folder):
    with open(f"{folder}/meeting.json") as file:
        return [member["name"] for member in json.load(file)["members"]]


first = Window()
first.press("aAnn\r\r\tafrog\r\rs", "Write")
os.mkdir("past")
os.rename("may", "past/may")
second = Window()
second.press("aDev\r\r\tamoon\r\rsw", "Wrote")
first.press("\x1b[ZaBen\r\r\tw", "Wrote")
os.remove("past/may/meeting.json")
assert first.quit() == 0 and names("past/may") == ["Ann", "Ben"] and names("may") == ["Dev"]
for folder, poem in [("past/may", "frog"), ("may", "moon")]:
    with open(f"{folder}/sheet.txt") as file:
        assert poem in file.read()

shutil.rmtree("may")
third = Window()
third.press("aEve\r\r\t", "Type")
second.press("\x1b[ZaCho\r\r", "SAVED")
assert second.quit('"name":"Cho"') == 1 and third.quit() == 0 and names("may") == ["Eve"]
