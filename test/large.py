#!/usr/bin/env python3
"""Runs the built program, $PROGRAM, on plans that are far larger than a real convoy's."""
import json
import os
import re
import subprocess


def truck(name, axles, items, **more):
    cargo = [
        {"name": f"item {i}", "each_kg": 20_000 // items + i % 3, "at_m": (150 + i * 37 % 400) / 100}
        for i in range(items)
    ]
    return {
        "name": name, "width_m": 2.5, "front_axles": 1, "cargo": cargo,
        "axle_spacings_m": [4] + [0.1] * (axles - 2), "empty_axle_kg": [6000 // axles] * axles,
        **more,
    }


def stranded(cargo):
    return truck("stranded", axles=2, items=0, least_front_percent=100, cargo=cargo)


def empty(count, kg):
    spare = [{"at_m": 2, "kg": kg}]
    return [truck(f"empty {i}", axles=2, items=0, spare=spare) for i in range(count)]


def bridge(i):
    span = 5 + i % 40
    normal = {"bending_knm": 25 * span, "axle_kg": 7000, "width_m": 3}
    alone = {"bending_knm": 30 * span, "axle_kg": 9000, "width_m": 3}
    return {"name": f"bridge {i}", "span_m": span, "rating": {"normal": normal, "alone": alone}}


def bridges(count):
    return [bridge(i) for i in range(count)]


def output(trucks, route, *options, exit_code):
    """What the program prints for this plan. It has to exit with that code, and give no message."""
    plan = json.dumps({"trucks": trucks, "route": route})
    command = [os.environ["PROGRAM"], *options]
    run = subprocess.run(command, input=plan, encoding="utf-8", capture_output=True)
    assert (run.returncode, run.stderr) == (exit_code, ""), (run.returncode, run.stderr)
    return run.stdout


def check_report(trucks, route):
    """Each truck is too heavy, and has to be offered an unloading for both kinds of crossing."""
    report = output(trucks, route, exit_code=1).replace(",", "")
    sums = re.findall(r"axles ([\d +]+) = (\d+) kg", report)
    assert len(sums) == 3 * len(trucks), len(sums)
    for loads, total in sums:
        assert sum(map(int, loads.split("+"))) == int(total)


def check_bridge(trucks, route, name, spans):
    """Each truck is too heavy for that bridge, and gets both unloadings with just its lines."""
    report = output(trucks, route, "--bridge", name, exit_code=1)
    assert report.count(f"To cross {name} ") == 2 * len(trucks)
    shown = re.findall(r"^ +(bridge \d+): ", report, re.MULTILINE)
    assert shown == [name] * (3 * spans * len(trucks)), len(shown)


def check_elsewhere(trucks, names):
    """Each truck may cross the first bridge, and every other is named once, as it has no rating."""
    unrated = [{"name": name, "span_m": 5} for name in names + [name.upper() for name in names]]
    report = output(trucks, [bridge(0)] + unrated, "--bridge", "bridge 0", exit_code=0)
    lines = re.findall(r"^  elsewhere on the route, (.*)", report, re.MULTILINE)
    assert lines == ["do not cross: " + "; ".join(names)] * len(trucks)


def check_reload(trucks, route, left_kg):
    """All the cargo is on a truck that stays behind, so what isn't left has to be put on others."""
    sheet = output(trucks, route, "--reload", "alone", exit_code=1).replace(",", "")
    all_kg = sum(item.get("count", 1) * item["each_kg"] for t in trucks for item in t["cargo"])
    assert f"Cargo: {all_kg - left_kg} of {all_kg} kg goes and {left_kg} kg is left" in sheet
    put_on = re.findall(r"put on .*: (\d+) at .* \((\d+) kg each", sheet)
    assert sum(int(count) * int(kg) for count, kg in put_on) == all_kg - left_kg


convoy = [truck(f"truck {i}", axles=2 + i % 4, items=10) for i in range(500)]
check_report(convoy, bridges(500))
check_report([truck("many items", axles=3, items=20_000)], bridges(40))
check_report([truck("many axles", axles=40, items=8)], bridges(40))
check_report([truck("hard to steer", axles=2, items=2000, least_front_percent=50)], bridges(500))

# What is enough for the shortest span is too heavy for others, so the search has to run again.
check_bridge(convoy, bridges(500), "bridge 0", spans=1)
check_bridge(convoy[:4], [bridge(i % 40) for i in range(20_000)], "bridge 0", spans=500)

unladen = [truck(f"truck {i}", axles=2, items=0) for i in range(4)]
check_elsewhere(unladen, [f"Aşağı Köprü {i}" for i in range(50_000)])

# The most pieces that may be reloaded, as one item.
bags = [{"name": "bags", "count": 1_000_000, "each_kg": 1, "at_m": 2}]
check_reload(empty(999, 1000) + [stranded(bags)], bridges(5), left_kg=1000)

# The last bridge lets each truck take 20 boxes, and refuses every one of the others on every truck.
boxes = [{"name": f"box {i}", "each_kg": 100, "at_m": 2} for i in range(10_000)]
weak = {"bending_knm": 1000, "axle_kg": 4000, "width_m": 3}
route = bridges(199) + [{"name": "weak", "span_m": 5, "rating": {"alone": weak}}]
check_reload(empty(100, 9000) + [stranded(boxes)], route, left_kg=800_000)
