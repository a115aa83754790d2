#!/usr/bin/env python3
"""Runs the largest barn that the limits allow through the built program."""
import pathlib
import sys

sys.path.insert(0, str(pathlib.Path(__file__).parent / "support"))
from server import call, day, refusal, running, timed

PILES = [f"pile-{n:035}" for n in range(40)]
GROUPS = [f"group-{n:034}" for n in range(100)]
RATION = {
    "lines": [{"pile": pile, "dry_kg_per_cow": 100} for pile in PILES],
    "limits": {"daily_limit_percent": 100, "appetite_limit_percent": 50,
               "leftover_target_percent": 50},
}


def load(pile, offset):
    return {"type": "load", "day": day(offset), "pile": pile, "kg": 100_000}


with running():
    for pile in PILES:
        call("PUT", f"/ingredients/{pile}")
        call("POST", "/piles", {"name": pile, "ingredient": pile, "opened_on": day(-30),
                                "kg": 100_000_000, "moisture_percent": 99})
    for group in GROUPS:
        call("PUT", f"/groups/{group}")
        call("PUT", f"/groups/{group}/cows/{day(-30)}", {"cows": 10_000})
        call("PUT", f"/groups/{group}/rations/{day(-30)}", RATION)
    assert refusal("PUT", "/groups/one-more") == "too_many_groups"

    loads = [load(pile, offset) for offset in range(-25, 0) for pile in PILES]
    for number, report in enumerate(loads, 1):
        call("PUT", f"/reports/{number}", report)
    assert refusal("PUT", "/reports/1001", load(PILES[0], 0)) == "too_many_lots"

    # Each group is given some of each of the 1,000 lots.
    for number, group in enumerate(GROUPS, 1001):
        drop = {"type": "drop", "day": day(-1), "group": group, "kg": 100_000}
        call("PUT", f"/reports/{number}", drop)
        call("PUT", f"/groups/{group}/leftovers/{day(-1)}", {"kg": 0})

    timed("PUT", f"/sheets/{day(1)}")
    timed("PUT", f"/sheets/{day(0)}")
    sheet = timed("GET", f"/sheets/{day(1)}")
    assert [group_sheet["total_kg"] for group_sheet in sheet["groups"]] == [40 * 200_000_000] * 100

    order = timed("GET", f"/sheets/{day(1)}/next-load/{GROUPS[0]}")
    assert order["load"]["carried_kg"] == 90_000_000
    assert order["load"]["over_ceiling"] == []
    assert sum(feed["kg"] for feed in order["load"]["add"]) == order["drop_kg"] - 90_000_000

    assert timed("GET", f"/groups/{GROUPS[0]}/intake/{day(-1)}")["eaten_dry_kg"] == 1000
    assert len(timed("GET", "/wagon")["lots"]) == 1000
    assert len(timed("GET", "/piles")["items"]) == 40
    assert len(timed("GET", f"/piles/{PILES[0]}/trace?from={day(-30)}&to={day(0)}")["dropped"]) == 100

    # Each ban is lifted, so the meal has nothing left to show.
    for pile in PILES:
        call("PUT", f"/groups/{GROUPS[1]}/forbidden/{pile}")
        call("DELETE", f"/groups/{GROUPS[1]}/forbidden/{pile}")
    timed("PUT", f"/groups/{GROUPS[1]}/cows/{day(0)}", {"cows": 9_999})

    # These cows left all their feed, so their appetite is 50 until the ration is halved.
    call("PUT", f"/groups/{GROUPS[0]}/leftovers/{day(-1)}", {"kg": 100_000})
    call("PUT", "/reports/1101", {"type": "drop", "day": day(0), "group": GROUPS[0], "kg": 1})
    timed("PUT", f"/groups/{GROUPS[0]}/cows/{day(0)}", {"cows": 5_000})
    halved = {**RATION, "lines": [{"pile": pile, "dry_kg_per_cow": 50} for pile in PILES]}
    timed("PUT", f"/groups/{GROUPS[0]}/rations/{day(1)}", halved)
    group_sheet = call("GET", f"/sheets/{day(1)}")["groups"][0]
    assert [line["baseline_kg"] for line in group_sheet["lines"]] == [50_000_000] * 40, group_sheet

    # With the coarsest step on every pile, a weight of 199,978,000.2 kg loses its last 200 g.
    for pile in PILES:
        call("PUT", f"/piles/{pile}/step", {"kg": 100})
    odd = {**RATION, "lines": [{"pile": pile, "dry_kg_per_cow": 99.999} for pile in PILES]}
    call("PUT", f"/groups/{GROUPS[1]}/rations/{day(0)}", odd)
    timed("PUT", f"/sheets/{day(0)}")
    lines = call("GET", f"/sheets/{day(1)}")["groups"][1]["lines"]
    assert [line["kg"] for line in lines] == [199_978_000] * 40, lines
    assert [pile["step_kg"] for pile in timed("GET", "/piles")["items"]] == [100] * 40
    timed("DELETE", f"/piles/{PILES[0]}/step")

    # A late drop of all 1,000 lots is from before any of those bans.
    late = {"type": "drop", "day": day(-2), "group": GROUPS[1], "kg": 100_000}
    call("PUT", f"/groups/{GROUPS[1]}/forbidden/{PILES[0]}")
    assert timed("PUT", "/reports/1102", late)["forbidden_ingredients"] == []
    timed("DELETE", f"/groups/{GROUPS[1]}/forbidden/{PILES[0]}")
