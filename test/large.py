#!/usr/bin/env python3
"""Runs the built program, $PROGRAM, on plans that are far larger than a real convoy's."""
import json
import os
import re
import subprocess


def truck(name, axles, items, **more):
    cargo = [
        {"name": f"item {i}", "each_kg": 20_000 // items + i % 3, "at_m": (150 + i * 37 % 400) / 100}
        for i in range(items)
    ]
    return {
        "name": name, "width_m": 2.5, "front_axles": 1, "cargo": cargo,
        "axle_spacings_m": [4] + [0.1] * (axles - 2), "empty_axle_kg": [6000 // axles] * axles,
        **more,
    }


def bridge(i):
    span = 5 + i % 40
    normal = {"bending_knm": 25 * span, "axle_kg": 7000, "width_m": 3}
    alone = {"bending_knm": 30 * span, "axle_kg": 9000, "width_m": 3}
    return {"name": f"bridge {i}", "span_m": span, "rating": {"normal": normal, "alone": alone}}


def check(trucks, bridges):
    """Each truck is too heavy, and has to be offered an unloading for both kinds of crossing."""
    plan = json.dumps({"trucks": trucks, "route": [bridge(i) for i in range(bridges)]})
    run = subprocess.run([os.environ["PROGRAM"]], input=plan, encoding="utf-8", capture_output=True)
    assert (run.returncode, run.stderr) == (1, ""), (run.returncode, run.stderr)

    sums = re.findall(r"axles ([\d +]+) = (\d+) kg", run.stdout.replace(",", ""))
    assert len(sums) == 3 * len(trucks), len(sums)
    for loads, total in sums:
        assert sum(map(int, loads.split("+"))) == int(total)


check([truck(f"truck {i}", axles=2 + i % 4, items=10) for i in range(500)], bridges=500)
check([truck("many items", axles=3, items=20_000)], bridges=40)
check([truck("many axles", axles=40, items=8)], bridges=40)
check([truck("hard to steer", axles=2, items=2000, least_front_percent=50)], bridges=500)
