#!/usr/bin/env python3
"""Feeds a barn at random for two weeks, and compares the server with exact fractions."""
import collections
import pathlib
import random
import sys
from fractions import Fraction

sys.path.insert(0, str(pathlib.Path(__file__).parent / "support"))
from server import call, day, running

PILES = ["corn", "grass", "soy"]
GROUPS = ["dry", "heifers", "milkers"]
DAYS = range(-14, 0)

# The server rounds each lot to the gram, at each drop.
ROUNDING = Fraction(50, 1000)

rng = random.Random(1)
aboard = collections.Counter()  # by pile and day loaded
given = collections.defaultdict(collections.Counter)  # by group and day, and then as above
totals = collections.Counter()
sent = 0


def report(kind, today, kg, **fields):
    global sent
    sent += 1
    totals[kind] += kg
    for _ in range(rng.choice([1, 1, 2])):
        call("PUT", f"/reports/{sent}", {"type": kind, "day": day(today), "kg": kg, **fields})


def take_out(percent):
    whole = sum(aboard.values())
    kg = round(whole * percent / 100, 3)
    lots = {lot: weight * kg / whole for lot, weight in aboard.items()}
    aboard.subtract(lots)
    return kg, lots


def feed(group, today):
    for pile in rng.sample(PILES, 2):
        kg = Fraction(rng.randint(1000, 3_000_000), 1000)
        aboard[pile, today] += kg
        report("load", today, kg, pile=pile)
    for _ in range(2):
        kg, lots = take_out(rng.randint(30, 90))
        given[group, today].update(lots)
        report("drop", today, kg, group=group)
    if rng.random() < 0.2:
        report("discard", today, take_out(rng.choice([50, 100]))[0])


with running():
    tests = {pile: {DAYS[0]: 60} for pile in PILES}
    for pile in PILES:
        call("PUT", f"/ingredients/{pile}")
        call("POST", "/piles", {"name": pile, "ingredient": pile, "opened_on": day(DAYS[0]),
                                "kg": 500_000, "moisture_percent": 60})
    for group in GROUPS:
        call("PUT", f"/groups/{group}")
    for today in DAYS:
        for group in rng.sample(GROUPS, 3):
            feed(group, today)

    # The tests are entered late, and in no order.
    for _ in range(15):
        pile, tested, percent = rng.choice(PILES), rng.choice(DAYS), rng.randint(10, 80)
        tests[pile][tested] = percent
        call("PUT", f"/piles/{pile}/moisture/{day(tested)}", {"moisture_percent": percent})

# This is a new process, so all that follows comes from the database.
with running():
    for (group, today), lots in given.items():
        dropped = sum(lots.values())
        left = round(dropped * rng.randint(0, 20) / 100, 3)
        call("PUT", f"/groups/{group}/leftovers/{day(today)}", {"kg": left})

        dry = 0
        for (pile, loaded), kg in lots.items():
            percent = tests[pile][max(tested for tested in tests[pile] if tested <= loaded)]
            dry += kg * (100 - percent) / 100

        ate = call("GET", f"/groups/{group}/intake/{day(today)}")
        assert ate["dropped_kg"] == dropped, ate
        assert abs(ate["eaten_dry_kg"] - dry * (dropped - left) / dropped) < ROUNDING, ate

    wagon = call("GET", "/wagon")
    assert [wagon[f"{name}_kg"] for name in ["loaded", "dropped", "discarded", "aboard"]] == [
        totals["load"], totals["drop"], totals["discard"], sum(aboard.values())], wagon

    for pile in PILES:
        for today in DAYS:
            trace = call("GET", f"/piles/{pile}/trace?from={day(today)}&to={day(today)}")
            dropped = sum(received["kg"] for received in trace["dropped"])
            assert trace["loaded_kg"] == dropped + trace["discarded_kg"] + trace["aboard_kg"], trace
