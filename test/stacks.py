#!/usr/bin/env python3
"""Runs the built program, $PROGRAM, on stacks of a hundred sacks, where the search often runs out
of steps, and compares its advice with the least unloading, which is found here in another way."""
import json
import os
import random
import re
import subprocess

WHEELBASE_DM = 45
EMPTY_KG = (4200, 2800)
SACKS = 100
UNIT_KG = 5  # Every sack weighs a whole number of these.


def bending_knm(front_kg, rear_kg, span):
    """The textbook's worst for two axles: the heavier one at midspan, or both on the span."""
    heavy, light = max(front_kg, rear_kg), min(front_kg, rear_kg)
    total = heavy + light
    to_resultant = light * WHEELBASE_DM / 10 / total
    both = total * max(span - to_resultant, 0) ** 2 / (4 * span)
    return max(heavy * span / 4, both) * 9.80665 / 1000


def overload(cargo_kg, rear_share, route):
    """The highest ratio of a strain to its limit. It falls and then rises with the rear's share."""
    axles = (EMPTY_KG[0] + cargo_kg - rear_share, EMPTY_KG[1] + rear_share)
    return max(
        max(max(axles) / axle_kg, bending_knm(*axles, span) / knm) for span, knm, axle_kg in route
    )


def first(low, high, is_past):
    while low < high:
        middle = (low + high) // 2
        low, high = (low, middle) if is_past(middle) else (middle + 1, high)
    return low


def allowed_rear_shares(cargo_kg, route, percent):
    def ratio(share):
        return overload(cargo_kg, share, route)

    low, high = 1 - EMPTY_KG[1], cargo_kg + EMPTY_KG[0] - 1
    best = first(low, high, lambda share: ratio(share + 1) >= ratio(share))
    if ratio(best) > 1:
        return range(0)
    most_to_steer = (100 - percent) * (sum(EMPTY_KG) + cargo_kg) // 100 - EMPTY_KG[1]
    return range(
        first(low, best, lambda share: ratio(share) <= 1),
        min(first(best, high + 1, lambda share: ratio(share) > 1), most_to_steer + 1),
    )


def least_kg(stacks, route, percent, most_kg):
    """The axles feel only the cargo's weight and moment, so this lists the pairs that can go."""
    # Bit m of moments[w] is set if some sacks weigh w units, with a moment of m unit decimetres.
    moments = [1] + [0] * (most_kg // UNIT_KG)
    for each_kg, at_dm in stacks:
        for sacks in (1, 2, 4, 8, 16, 32, 37):  # Their sums are all the counts up to 100.
            units = sacks * each_kg // UNIT_KG
            for weight in reversed(range(units, len(moments))):
                moments[weight] |= moments[weight - units] << units * at_dm

    cargo_kg = sum(SACKS * each_kg for each_kg, _ in stacks)
    cargo_moment = sum(SACKS * each_kg * at_dm for each_kg, at_dm in stacks)
    for weight, reachable in enumerate(moments):
        shares = allowed_rear_shares(cargo_kg - weight * UNIT_KG, route, percent)
        for moment, bit in enumerate(reversed(bin(reachable)[2:]) if shares else ""):
            left = cargo_moment - moment * UNIT_KG
            if bit == "1" and (2 * left + WHEELBASE_DM) // (2 * WHEELBASE_DM) in shares:
                return weight * UNIT_KG
    raise AssertionError(f"removing {most_kg} kg isn't enough")


def draw(rng, count):
    """Some stacks, and a route whose limits are a little below what the truck asks of it."""
    stacks = [(rng.choice([20, 25, 40, 50]), rng.randint(10, 55)) for _ in range(count)]
    cargo_kg = sum(SACKS * each_kg for each_kg, _ in stacks)
    rear_share = sum(SACKS * each_kg * at_dm for each_kg, at_dm in stacks) // WHEELBASE_DM
    axles = (EMPTY_KG[0] + cargo_kg - rear_share, EMPTY_KG[1] + rear_share)
    route = []
    for span in (rng.randint(4, 10), rng.randint(15, 40)):
        knm = int(bending_knm(*axles, span) * rng.uniform(0.8, 0.98))
        route.append((span, knm, int(max(axles) * rng.uniform(0.8, 1.1))))
    return stacks, route


def advice(stacks, route, percent):
    """The kilograms that the program says to remove, and whether its search finished."""
    truck = {
        "name": "truck", "width_m": 2.5, "front_axles": 1, "least_front_percent": percent,
        "axle_spacings_m": [WHEELBASE_DM / 10], "empty_axle_kg": EMPTY_KG,
        "cargo": [
            {"name": "sacks", "count": SACKS, "each_kg": each_kg, "at_m": at_dm / 10}
            for each_kg, at_dm in stacks
        ],
    }
    bridges = [
        {"name": "bridge", "span_m": span,
         "rating": {"alone": {"bending_knm": knm, "axle_kg": axle_kg, "width_m": 3}}}
        for span, knm, axle_kg in route
    ]
    plan = json.dumps({"trucks": [truck], "route": bridges})
    run = subprocess.run([os.environ["PROGRAM"]], input=plan, encoding="utf-8", capture_output=True)
    assert (run.returncode, run.stderr) == (1, ""), (run.returncode, run.stderr)
    [kg] = re.findall(r"remove (\d+) kg", run.stdout.replace(",", ""))
    return int(kg), "ran out of steps" not in run.stdout


for count in (3, 4, 5, 8):
    for seed in range(4):
        stacks, route = draw(random.Random(100 * count + seed), count)
        kg, is_complete = advice(stacks, route, 20)
        least = least_kg(stacks, route, 20, kg)
        case = (stacks, route, kg, least)
        assert is_complete or count > 4, case

        # Nothing bounds a search that is cut short. This is how near it comes on these loads.
        assert kg == least if is_complete else kg <= least + 20, case
