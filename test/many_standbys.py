#!/usr/bin/env python3
"""Times the built program, $PROGRAM, as it picks for 80 routines from 60 standbys."""
import json
import os
import random
import resource
import subprocess
import tempfile

ROUTINES = 80
MAX_SECONDS = 5

# The three who drop out are in every routine, so each has 1,830 choices.
dropouts = [f"dropout {number}" for number in range(3)]
standbys = [f"standby {number}" for number in range(60)]


def example_rules(per_dancer=None, juniors=None, teens=None):
    with open(os.path.join(os.path.dirname(__file__), "../example/rules.json")) as file:
        rules = json.load(file)
    rules["max_entries_per_dancer"] = per_dancer
    rules["divisions"]["Junior"]["max_entries"] = juniors
    rules["divisions"]["Teen"]["max_entries"] = teens
    rules["awards"]["Any"] = {}
    return rules


def team_of(years, casts):
    years = dict.fromkeys(dropouts, 2007) | years
    dancers = {name: {"family": name, "born": f"{year}-06-15"} for name, year in years.items()}
    entries = [
        {"title": f"routine {number}", "cast": dropouts + cast, "paid": 300}
        for number, cast in enumerate(casts)
    ]
    return {"dancers": dancers, "entries": entries}


def mixed_team():
    """The standbys are of all ages, and dance the routines themselves."""
    random.seed(1)
    years = {name: 2009 + number % 9 for number, name in enumerate(standbys)}
    return team_of(years, [random.sample(standbys, 1 + number % 12) for number in range(ROUTINES)])


def waiting_team():
    """Every routine drops to Junior, and two standbys would bring one of the first half back to
    Teen. The standbys are all in the second half, which waits for a place in Junior."""
    casts = [[f"junior {number}.{position}" for position in range(6)] for number in range(ROUTINES)]
    years = {name: 2016 for cast in casts for name in cast} | dict.fromkeys(standbys, 2009)
    for number, name in enumerate(standbys):
        partners = [f"partner {number}.{position}" for position in range(6)]
        years |= dict.fromkeys(partners, 2016)
        casts[-1 - number % (ROUTINES // 2)] += [name] + partners
    return team_of(years, casts)


def run(rules, team, request, standby_list=None):
    inputs = {"rules": rules, "team": team, "changes": request, "standbys": standby_list}
    with tempfile.TemporaryDirectory() as scratch:
        for name, value in inputs.items():
            with open(os.path.join(scratch, name), "w") as file:
                json.dump(value, file)

        command = [os.environ["PROGRAM"], "rules", "team", "changes", "--json"]
        if standby_list is not None:
            command += ["--standbys", "standbys"]
        return json.loads(subprocess.check_output(command, cwd=scratch))


def cpu_seconds():
    """Unlike the time on the clock, this doesn't grow while other scripts run."""
    usage = resource.getrusage(resource.RUSAGE_CHILDREN)
    return usage.ru_utime + usage.ru_stime


def titles(result):
    return {entry["title"] for entry in result["entries"]}


def losses(result):
    return {(lost["title"], lost["award"]) for lost in result["lost_awards"]}


def check(label, rules, team):
    changes = [{"type": "leave", "dancer": name} for name in dropouts]
    request = {"submitted": "2027-01-20", "changes": changes}
    start = cpu_seconds()
    picked = run(rules, team, request, [{"dancer": name} for name in standbys])
    seconds = cpu_seconds() - start
    print(f"{label}: {seconds:.2f} s")
    assert seconds < MAX_SECONDS

    substitutes = picked.pop("substitutes")
    assert len(substitutes) == ROUTINES and any(substitutes.values())
    assert run(rules, team, picked.pop("request")) == picked

    unaided = run(rules, team, request)
    assert titles(unaided) <= titles(picked) and losses(picked) <= losses(unaided)


check("no limits", example_rules(), mixed_team())
check("busy standbys", example_rules(per_dancer=9), mixed_team())
check("full divisions", example_rules(per_dancer=9, juniors=10, teens=30), mixed_team())
check("a waiting list", example_rules(per_dancer=1, juniors=ROUTINES // 2), waiting_team())
