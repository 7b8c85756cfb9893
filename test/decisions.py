#!/usr/bin/env python3
"""Releases a large list of held readers through the built program, with a row for each of them.

The argument, if given, is the number of readers.
"""
import csv
import json
import os
import subprocess
import sys

readers = int(sys.argv[1]) if sys.argv[1:] else 100_000
lessons = 15
steps = []
for number in range(lessons):
    steps += [{"send": f"lesson-{number}"}, {"wait": "2d"}]
slower = [{"wait": "3d"}, {"send": "essays"}]
steps.append({"if": {"interest": "fiction", "then": [{"send": "plot"}], "else": slower}})
with open("a.json", "w") as file:
    json.dump({"automations": [{"name": "course", "steps": steps}]}, file)

# Each reader had the last lesson a day before the cutover, and is held for a blank interest.
with open("s.csv", "w") as subscribers, open("h.csv", "w") as history:
    subscribers.write("address,status,interests\n")
    history.write("address,event,automation,email,at\n")
    for reader in range(readers):
        address = f"reader{reader}@example.com"
        subscribers.write(f"{address},active,\n")
        for n in range(lessons):
            history.write(f"{address},sent,course,lesson-{n},2027-01-{1 + 2 * n:02}T00:00:00Z\n")


def run(folder, *options):
    files = ["a.json", "s.csv", "h.csv", "--cutover", "2027-01-30T00:00:00Z", "--out", folder]
    subprocess.run([os.environ["PROGRAM"], *files, *options], check=True)


def rows_of(path, *columns):
    with open(path) as file:
        return [tuple(row[column] for column in columns) for row in csv.DictReader(file)]


run("first")
holds = rows_of("first/held.csv", "address", "automation", "reason")
assert len(holds) == readers, "everyone should be held"

choices = [
    ("interested in fiction", "plot"),
    ("not interested in fiction", "essays"),
    ("resume at plot", "plot"),
    ("finish", None),
    ("hold", None),
]
enrolled, released = [], []
with open("d.csv", "w") as file:
    rows = csv.writer(file)
    rows.writerow(["address", "automation", "reason", "decision"])
    for index, hold in enumerate(holds):
        decision, email = choices[index % len(choices)]
        rows.writerow([*hold, decision])
        if email:
            enrolled.append((hold[0], email, "4d"))
        if decision != "hold":
            released.append((hold[0], str(index + 2)))

run("second", "--decisions", "d.csv")
assert rows_of("second/enrollments.csv", "address", "email", "remaining_wait") == enrolled
assert rows_of("second/released.csv", "address", "line") == released
