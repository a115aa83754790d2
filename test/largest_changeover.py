#!/usr/bin/env python3
"""Changes over every pile of the largest barn at once, through the built program."""
import pathlib
import sys

sys.path.insert(0, str(pathlib.Path(__file__).parent / "support"))
from server import call, day, running, timed

PILES = [f"pile-{n}" for n in range(40)]
GROUPS = [f"group-{n}" for n in range(100)]
RATION = {
    "lines": [{"pile": pile, "dry_kg_per_cow": 100} for pile in PILES],
    "limits": {"daily_limit_percent": 100, "appetite_limit_percent": 50,
               "leftover_target_percent": 50},
}


def schedule(pile, days):
    return {"to": f"next-{pile}", "first_day": day(1), "days": days}


with running():
    for pile in PILES:
        call("PUT", f"/ingredients/{pile}")
        for name, moisture in [(pile, 98), (f"next-{pile}", 99)]:
            call("POST", "/piles", {"name": name, "ingredient": pile, "opened_on": day(0),
                                    "kg": 100_000_000, "moisture_percent": moisture})
        call("PUT", f"/piles/{pile}/changeover", schedule(pile, 30))

    call("PUT", "/reports/1", {"type": "load", "day": day(0), "pile": PILES[0], "kg": 100_000})
    for number, group in enumerate(GROUPS, 2):
        call("PUT", f"/groups/{group}")
        call("PUT", f"/groups/{group}/cows/{day(0)}", {"cows": 10_000})
        call("PUT", f"/groups/{group}/rations/{day(0)}", RATION)
        call("PUT", f"/reports/{number}", {"type": "drop", "day": day(0), "group": group, "kg": 400})

    timed("PUT", f"/sheets/{day(0)}")
    sheet = timed("PUT", f"/sheets/{day(1)}")
    assert [len(group_sheet["lines"]) for group_sheet in sheet["groups"]] == [80] * 100
    assert len(sheet["running_low"]) == 80
    assert len(timed("GET", "/piles")["items"]) == 50
    timed("PUT", f"/piles/{PILES[1]}/changeover", schedule(PILES[1], 1))

    # Every group has begun, and the new pile's weight is twice the old one's.
    timed("PUT", f"/piles/{PILES[0]}/empty")
    sheet = timed("GET", f"/sheets/{day(1)}")
    assert [len(group_sheet["lines"]) for group_sheet in sheet["groups"]] == [78] * 100
    order = timed("GET", f"/sheets/{day(0)}/next-load/{GROUPS[0]}")
    assert order["due_kg"] == 41 * 100_000_000 - 410
    assert order["load"]["carried_kg"] == 60_000
    added = {feed["pile"]: feed["kg"] for feed in order["load"]["add"]}
    assert PILES[0] not in added and added[f"next-{PILES[0]}"] == 200_000_000 - 20 - 60_000

    assert timed("GET", f"/groups/{GROUPS[0]}/intake/{day(1)}")["ration_dry_kg"] == 40 * 1_000_000
    timed("DELETE", f"/piles/{PILES[0]}/changeover")

    # Every old pile's test is corrected, and no new pile starts from that, since it's further off.
    for pile in PILES:
        call("PUT", f"/piles/{pile}/moisture/{day(0)}", {"moisture_percent": 0})
    lines = timed("PUT", f"/sheets/{day(1)}")["groups"][0]["lines"]
    new = [line for line in lines if line["pile"].startswith("next-")]
    assert len(new) == 39 and all(line["baseline_kg"] == line["wanted_kg"] for line in new), new
