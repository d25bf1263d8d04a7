#!/usr/bin/env python3
"""Types a meeting of 60 members and 300 poems into the built program, and checks its booklet.

Then it pastes the same names and poems, and a message with a remark of 1,500 characters on every pick.
"""
import json
import os
import random
import re

from window import Window

MEMBERS, POEMS = 60, 300


def run(keys, folder="may"):
    """Starts the program, types the keys, and quits."""
    window = Window(folder)
    window.press(keys)
    assert window.quit(timeout=300) == 0, window.output[-2000:]


names = [f"M{member:02}" for member in range(MEMBERS)]
verses = [f"v{poem}" for poem in range(POEMS)]
run("a" + "\r".join(names) + "\r\r\ta" + "\r".join(verses) + "\r\rsw")

with open("may/sheet.txt") as file:
    sheet = {int(number): verse for number, verse in re.findall(r"(\d+)\. (v\d+)", file.read())}
assert sorted(sheet.values()) == sorted(verses) and list(sheet.values()) != verses

# Everyone picks five poems, the first as their special pick. Every other member picks one of their own.
dice = random.Random(1)
author = {number: names[int(verse[1:]) % MEMBERS] for number, verse in sheet.items()}
worth = {number: {} for number in sheet}
keys = ""
for member, name in enumerate(names):
    own = [number for number in sheet if author[number] == name][: member % 2]
    chosen = own + dice.sample([number for number in sheet if author[number] != name], 5 - len(own))
    dice.shuffle(chosen)
    for place, number in enumerate(chosen):
        worth[number][name] = 2 if place == 0 else 1
        keys += f"{number}{'s' if place == 0 else 'o'}"
    keys += "\r"
run(keys + "\t")

# The authors are named in the order that the discussion should take, so another would miscredit them.
order = sorted(sheet, key=lambda n: (-sum(worth[n].values()), -list(worth[n].values()).count(2), n))
run("\t" + "".join(f"sr{author[number]}\rn" for number in order) + "\tw")

with open("may/booklet.txt") as file:
    entries = file.read().split("\nNo. ")[1:]
assert len(entries) == POEMS
totals = []
for entry in entries:
    number, points = map(int, re.match(r"(\d+), (\d+) point", entry).groups())
    counted = {name: value for name, value in worth[number].items() if name != author[number]}
    assert f"    {sheet[number]}\n        — {author[number]}\n" in entry, entry
    assert sorted(re.findall(r"M\d\d", entry)[1:]) == sorted(counted), entry
    assert points == sum(counted.values()), entry
    totals.append(points)
assert totals == sorted(totals, reverse=True)


def paste(lines):
    return "\x1b[200~" + "\r".join(lines) + "\x1b[201~"


def saved(folder):
    with open(f"{folder}/meeting.json") as file:
        return json.load(file)


run(paste(names) + "\r\t" + paste(verses) + "l\r", "june")
assert [member["name"] for member in saved("june")["members"]] == names
assert [poem["text"] for poem in saved("june")["poems"]] == verses


def remark(name, number):
    return f"{name} on {number} ".ljust(1500, ".")


# This goes to the first meeting, so every pick is on a revealed poem, and has to be repeated.
message = []
for name in names:
    message.append(f"From {name}")
    for number in sheet:
        if name in worth[number]:
            message.append(f"{number}{'?os'[worth[number][name]]}: {remark(name, number)}")
run("\t\t\t" + paste(message) + "\t\tw")

with open("may/booklet.txt") as file:
    remarked = file.read().split("\nNo. ")[1:]
for before, after in zip(entries, remarked, strict=True):
    number = int(before.split(",")[0])
    lines = [f"{name}: {remark(name, number)}" for name in worth[number] if name != author[number]]
    assert after.rstrip("-\n") == "\n".join([before.rstrip("-\n")] + lines), number

# The terminal library would split a paste at 16 MiB, and the first part of this is a sound message.
before = saved("may")
run("\t\t\t" + paste(message[:5] + [message[5] + "." * (17 << 20), "From nobody", "1o"]))
assert saved("may") == before

# Everyone claims their own poems, and each is then revealed as unclaimed, which has to give the same booklet.
def claims(poems_of):
    return paste([line for name in names for line in (f"From {name}", "Mine " + ", ".join(map(str, poems_of(name))))])


def reveal_unclaimed(folder, message):
    os.mkdir(folder)
    unrevealed = {**before, "poems": [{"text": poem["text"]} for poem in before["poems"]]}
    with open(f"{folder}/meeting.json", "w") as file:
        json.dump(unrevealed, file)
    run("\x1b[Z" + message + "\t" + "run\rn" * POEMS + "\tw", folder)
    with open(f"{folder}/booklet.txt") as file:
        return file.read().split("\nNo. ")[1:]


assert reveal_unclaimed("july", claims(lambda name: [n for n in sheet if author[n] == name])) == remarked

# If everyone claims every poem, nobody gets any.
disputed = reveal_unclaimed("august", claims(lambda name: sheet))
assert len(disputed) == POEMS and all("— (unclaimed)" in entry for entry in disputed)
