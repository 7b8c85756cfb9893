#!/usr/bin/env python3
"""Checks that the built program plans forty lessons with reminders in under a second."""
import json
import os
import subprocess
from pathlib import Path

steps = []
for number in range(1, 41):
    reminder = {"if": {"clicked": f"l{number}", "else": [{"send": f"r{number}"}]}}
    steps += [{"send": f"l{number}"}, {"wait": "2d"}, reminder, {"wait": "1d"}]
Path("a.json").write_text(json.dumps({"automations": [{"name": "course", "steps": steps}]}))
Path("s.csv").write_text("address,status,interests\n")
Path("h.csv").write_text("address,event,automation,email,at\n")

options = ["--cutover", "2027-01-10T00:00:00Z", "--out", "plan"]
command = [os.environ["PROGRAM"], "a.json", "s.csv", "h.csv", *options]
subprocess.run(command, check=True, timeout=30)
assert Path("plan/report.md").read_text().count("clicked on") == 80, "a lesson takes two lines"

# This is processor time, which a busy machine doesn't add to.
used = os.times()
assert used.children_user + used.children_system < 1, "it took a second or more"
