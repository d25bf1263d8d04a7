#!/usr/bin/env python3
"""Checks that every function that changes a meeting is on the list in src/changes.stet.

The compiler notices a missing change once a key makes it. This notices it even before then.
"""
import pathlib
import re

src = pathlib.Path(__file__).resolve().parent.parent / "src"
declared = set()
for file in src.rglob("*.stet"):
    source = file.read_text(encoding="utf-8")
    if file.name == "meeting.stet" or re.search(r"^part of meeting$", source, re.M):
        for name, parameters in re.findall(r"^(?:pub|internal) fn ([\w.]+)(.*?)\{", source, re.M | re.S):
            if re.search(r"edit \w+: Meeting\b", parameters) or (
                name.startswith("Meeting.") and "edit self" in parameters
            ):
                declared.add(name.split(".")[-1])

listed = set(re.findall(r"=> circle\.(\w+)\(", (src / "changes.stet").read_text(encoding="utf-8")))
assert declared <= listed, f"src/changes.stet doesn't list {sorted(declared - listed)}"
assert listed <= declared, f"this script didn't find {sorted(listed - declared)}"
