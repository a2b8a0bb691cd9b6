#!/usr/bin/env python3
"""Changes four states' rules at once, on one core, when each has a year of the largest size.

It takes a few minutes, and needs what full_year.sh does."""
import pathlib
import sys
from concurrent.futures import ThreadPoolExecutor

sys.path.insert(0, str(pathlib.Path(__file__).resolve().parent.parent / "test"))
from served import QUOTA, SLOW_CONDITION, call, card, draft, load, server, wait_until_up

STATES = ["CA", "FL", "NY", "TX"]


def change_rule(state):
    return call("PUT", f"/states/{state}/rules/2024-01-01", {"exempt_if": SLOW_CONDITION})


with server(STET_CORES="1"):
    wait_until_up()
    for state in STATES:
        load(state, range(QUOTA))
        draft(state, 2024)

    total = sum(card("", index)["balance_cents"] for index in range(1, QUOTA))
    with ThreadPoolExecutor(len(STATES)) as pool:
        for change in pool.map(change_rule, STATES):
            assert change["years"][0]["unfiled"]["total_cents"] == total
