#!/usr/bin/env python3
"""Moves a large list through the built program, and checks every reader's place.

The arguments, if given, are the numbers of readers, lessons and interest branches.
"""
import csv
import json
import os
import subprocess
import sys
from datetime import datetime, timedelta

readers, lessons, branches = map(int, sys.argv[1:] or (100_000, 30, 8))
cutover = datetime(2027, 1, 10)


def lesson(reader, number):
    is_interested = number < branches and reader >> number & 1
    return f"lesson-{number}{'-extra' if is_interested else ''}"


steps = []
for number in range(lessons):
    step = {"send": f"lesson-{number}"}
    if number < branches:
        extra = {"send": f"lesson-{number}-extra"}
        step = {"if": {"interest": f"topic-{number}", "then": [extra], "else": [step]}}
    steps += [step, {"wait": "2d"}]
with open("a.json", "w") as file:
    json.dump({"automations": [{"name": "course", "steps": steps}]}, file)

# Each reader had their latest lesson a day before the cutover.
sent_at = [f"{(cutover - timedelta(days=1 + 2 * ago)).isoformat()}Z" for ago in range(lessons)]
expected = []
with open("s.csv", "w") as subscribers, open("h.csv", "w") as history:
    subscribers.write("address,status,interests\n")
    history.write("address,event,automation,email,at\n")
    for reader in range(readers):
        address, had = f"reader{reader}@example.com", 1 + reader % lessons
        status = "active" if reader % 11 else "unsubscribed"
        topics = ";".join(f"topic-{n}" for n in range(branches) if reader >> n & 1)
        subscribers.write(f"{address},{status},{topics or 'none'}\n")
        for n in range(had):
            history.write(f"{address},sent,course,{lesson(reader, n)},{sent_at[had - 1 - n]}\n")
        if status == "active" and had < lessons:
            expected.append((address, lesson(reader, had), "1d"))


def enrollments(folder, *options):
    files = ["a.json", "s.csv", "h.csv", "--cutover", f"{cutover.isoformat()}Z", "--out", folder]
    subprocess.run([os.environ["PROGRAM"], *files, *options], check=True)
    with open(f"{folder}/enrollments.csv") as file:
        rows = csv.DictReader(file)
        return [(row["address"], row["email"], row["remaining_wait"]) for row in rows]


assert enrollments("plan") == expected, "the enrollments aren't the expected ones"
put_off = [(address, email, "1d17h") for address, email, _ in expected]
assert enrollments("together", "--start-time", "17:00") == put_off, "they don't start at 17:00"

# An export that has each row again, 10 minutes later, puts everyone off by just that.
with open("h.csv") as history:
    copies = [row.replace("T00:00:00Z", "T00:10:00Z") for row in history][1:]
with open("h.csv", "a") as history:
    history.writelines(copies)
copied = [(address, email, "1d10m") for address, email, _ in expected]
assert enrollments("copied") == copied, "the copies don't count as one row"
