#!/usr/bin/env python3
"""Runs the built program, $PROGRAM, on a team far larger than any real one."""
import json
import os
import random
import re
import subprocess
import sys
import tempfile
from collections import Counter
from decimal import Decimal

ROUTINES = int(sys.argv[1]) if len(sys.argv) > 1 else 5_000
DANCERS = ROUTINES // 2
PER_DANCER = 30

random.seed(1)
names = [f"dancer {number}" for number in range(DANCERS)]
dancers = {
    name: {"family": f"family {number // 2}", "born": f"{2008 + number % 10}-06-15"}
    for number, name in enumerate(names)
}
entries = [{"title": "everyone", "cast": names, "paid": 50 * DANCERS}] + [
    {"title": f"routine {number}", "cast": random.sample(names, 1 + number % 20), "paid": 500}
    for number in range(ROUTINES)
]
changes = [{"type": "leave", "dancer": name} for name in names[::5]]

with open(os.path.join(os.path.dirname(__file__), "../example/rules.json")) as file:
    rules = json.load(file)
rules["max_entries_per_dancer"] = PER_DANCER
rules["divisions"]["Teen"]["max_entries"] = ROUTINES // 2

inputs = {
    "rules.json": rules,
    "team.json": {"dancers": dancers, "entries": entries},
    "changes.json": {"submitted": "2027-01-20", "changes": changes},
}
with tempfile.TemporaryDirectory() as scratch:
    for name, value in inputs.items():
        with open(os.path.join(scratch, name), "w") as file:
            json.dump(value, file)

    output = subprocess.check_output([os.environ["PROGRAM"], *inputs, "--json"], cwd=scratch)
    report = subprocess.check_output([os.environ["PROGRAM"], *inputs], cwd=scratch, text=True)

    with open(os.path.join(scratch, "changes.json"), "w") as file:
        json.dump(inputs["changes.json"] | {"leavers_pay_change_fee": True}, file)
    moved_output = subprocess.check_output([os.environ["PROGRAM"], *inputs, "--json"], cwd=scratch)

amendment = json.loads(output, parse_float=Decimal)
assert len(amendment["routines"]) == len(entries)
assert 0 < len(amendment["entries"]) < len(entries)
assert sum(amendment["families"].values()) == amendment["team_adjustment"]

entered = Counter(name for entry in amendment["entries"] for name in entry["cast"])
assert max(entered.values()) <= PER_DANCER
assert not any(change["dancer"] in entered for change in changes)

# When leavers pay the change fee, only who pays changes, and no leaver ends up owing.
moved = json.loads(moved_output, parse_float=Decimal)
assert [key for key in amendment if moved[key] != amendment[key]] == ["shares", "families"]
assert sum(moved["families"].values()) == amendment["team_adjustment"]
leavers = {change["dancer"] for change in changes}
assert all(share["adjustment"] < 0 for share in moved["shares"] if share["dancer"] in leavers)


def section(heading):
    return report.split(heading + "\n")[1].split("\n\n")[0]


def balance(amount):
    if amount == 0:
        return "owes nothing"
    return f"owes {amount:.2f}" if amount > 0 else f"gets back {-amount:.2f}"


# However long the report is, it leaves nothing out.
survivors = {entry["title"] for entry in amendment["entries"]}
withdrawn = [entry["title"] for entry in entries if entry["title"] not in survivors]
assert re.findall(r"^  (\S.*?): ", section("Withdrawn"), re.M) == withdrawn

assert report.startswith("Submitted on 2027-01-20, after the deadline of 2027-01-15.\n\n")

# Every entry had a size and a division, so all of them count toward a dancer's limit as paid.
assert all("qualifies" in routine["before"] for routine in amendment["routines"])
paid_for = Counter(name for entry in entries for name in entry["cast"])
over_limit = re.findall(r": (dancer \d+) would be over .* entries\n    was: .*\n    (.*)", report)
assert over_limit
for name, line in over_limit:
    was_over = paid_for[name] > PER_DANCER
    assert (line == "the paid entries were already over this limit") == was_over

losses = [(lost["title"], lost["award"]) for lost in amendment["lost_awards"]]
assert re.findall(r"^  (.*?), for (.*?): ", section("No longer eligible"), re.M) == losses

bills = {name: [f"  {name} {balance(amount)}"] for name, amount in amendment["families"].items()}
for share in amendment["shares"]:
    line = f"    {share['dancer']} {balance(share['adjustment'])} for {share['title']}"
    bills[share["family"]].append(line)
assert section("Families").splitlines() == [line for bill in bills.values() for line in bill]
assert report.endswith(f"\nThe team {balance(amendment['team_adjustment'])}.\n")
