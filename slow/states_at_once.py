#!/usr/bin/env python3
"""Changes four states' rules at once, on one core, when each has a year of the largest size.

It takes a few minutes, and needs what full_year.sh does."""
import pathlib
import sys
from concurrent.futures import ThreadPoolExecutor

sys.path.insert(0, str(pathlib.Path(__file__).resolve().parent.parent / "test"))
from served import BATCH, QUOTA, call, card, server, wait_until_up

STATES = ["CA", "FL", "NY", "TX"]

# Nearly as long as a condition can be. It exempts each state's first card, and is slow on the rest.
SLOW_CONDITION = f"balance_cents in ({'1,' * 980}1000000000)"


def change_rule(state):
    return call("PUT", f"/states/{state}/rules/2024-01-01", {"exempt_if": SLOW_CONDITION})


with server(STET_CORES="1"):
    wait_until_up()
    for state in STATES:
        for start in range(0, QUOTA, BATCH):
            call("POST", f"/states/{state}/cards", {"cards": [card(state, start + i) for i in range(BATCH)]})
        call("POST", f"/states/{state}/years/2024/draft")

    total = sum(card("", index)["balance_cents"] for index in range(1, QUOTA))
    with ThreadPoolExecutor(len(STATES)) as pool:
        for change in pool.map(change_rule, STATES):
            assert change["years"][0]["unfiled"]["total_cents"] == total
