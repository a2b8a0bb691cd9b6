#!/usr/bin/env python3
"""Keeps replacing an account's token while it does the heaviest work that there is.

It takes about ten minutes, and needs four cores and what full_year.sh does."""
import pathlib
import sys
import time
from concurrent.futures import ThreadPoolExecutor

sys.path.insert(0, str(pathlib.Path(__file__).resolve().parent.parent / "test"))
from served import BATCH, QUOTA, add_account, call, card, replace_token_promptly, server, wait_until_up

STATES = ["AK", "AL", "AR", "AZ", "DE", "FL", "NY", "TX"]

# Nearly as long as a condition can be. It exempts a state's first card, and is slow on the rest.
SLOW_CONDITION = f"balance_cents in ({'1,' * 980}1000000000)"


def draft(state, year, indexes):
    for start in range(0, len(indexes), BATCH):
        cards = [{**card(state, index), "dormant_on": f"{year}-05-01"} for index in indexes[start:start + BATCH]]
        call("POST", f"/states/{state}/cards", {"cards": cards})
    return call("POST", f"/states/{state}/years/{year}/draft")["unfiled"]["id"]


def save_rule(state, exempt_if):
    return dict(method="PUT", path=f"/states/{state}/rules/2020-01-01", body={"exempt_if": exempt_if})


def replace_token_during(requests):
    account, old = add_account("compliance")
    with ThreadPoolExecutor(len(requests)) as pool:
        replies = [pool.submit(call, **request, token=old) for request in requests]
        time.sleep(1)
        while not all(reply.done() for reply in replies):
            new = replace_token_promptly(account)
            call("GET", "/states", token=old, expected=401)
            call("GET", "/states", token=new)
            time.sleep(0.2)
        return [reply.result() for reply in replies]


with server(STET_CORES="4"):
    wait_until_up()
    for state in STATES:
        draft(state, 2024, range(QUOTA))
    replace_token_during([save_rule(state, SLOW_CONDITION) for state in STATES])

    # Showing an exported year judges its cards too.
    call("POST", f"/reports/{call('GET', '/states/TX/years/2024')['unfiled']['id']}/export")
    replace_token_during(14 * [dict(method="GET", path="/states/TX/years/2024")])

# With one core, the admin's request can't go to an idle one.
with server(STET_CORES="1"):
    wait_until_up()
    replace_token_during([save_rule(state, SLOW_CONDITION) for state in STATES[:2]])

    for at, year in enumerate(range(2020, 2025)):
        report = draft("CA", year, range(at * 200_000, (at + 1) * 200_000))
        call("POST", f"/reports/{report}/export")
        call("POST", f"/reports/{report}/file")
    [change] = replace_token_during([save_rule("CA", "true")])
    assert [year["unfiled"]["refund_cents"] < 0 for year in change["years"]] == [True] * 5
