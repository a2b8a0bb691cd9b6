#!/usr/bin/env python3
"""Keeps replacing an account's token while it does the heaviest work that there is.

It takes about ten minutes, and needs four cores and what full_year.sh does."""
import pathlib
import sys
import time
from concurrent.futures import ThreadPoolExecutor

sys.path.insert(0, str(pathlib.Path(__file__).resolve().parent.parent / "test"))
from served import QUOTA, SLOW_CONDITION, add_account, call, draft, load, replace_token_promptly, server, wait_until_up

STATES = ["AK", "AL", "AR", "AZ", "DE", "FL", "NY", "TX"]


def save_rule(state, exempt_if):
    return dict(method="PUT", path=f"/states/{state}/rules/2020-01-01", body={"exempt_if": exempt_if})


def replace_token_during(requests):
    account, old = add_account("compliance")
    with ThreadPoolExecutor(len(requests)) as pool:
        replies = [pool.submit(call, **request, token=old) for request in requests]
        time.sleep(1)
        while not all(reply.done() for reply in replies):
            new = replace_token_promptly(account)
            call("GET", "/states", token=old, expected=401)
            call("GET", "/states", token=new)
            time.sleep(0.2)
        return [reply.result() for reply in replies]


with server(STET_CORES="4"):
    wait_until_up()
    for state in STATES:
        load(state, range(QUOTA))
        draft(state, 2024)
    replace_token_during([save_rule(state, SLOW_CONDITION) for state in STATES])

    # Showing an exported year judges its cards too.
    call("POST", f"/reports/{call('GET', '/states/TX/years/2024')['unfiled']['id']}/export")
    replace_token_during(14 * [dict(method="GET", path="/states/TX/years/2024")])

# With one core, the admin's request can't go to an idle one.
with server(STET_CORES="1"):
    wait_until_up()
    replace_token_during([save_rule(state, SLOW_CONDITION) for state in STATES[:2]])

    for at, year in enumerate(range(2020, 2025)):
        load("CA", range(at * 200_000, (at + 1) * 200_000), dormant_on=f"{year}-05-01")
        report = draft("CA", year)["id"]
        call("POST", f"/reports/{report}/export")
        call("POST", f"/reports/{report}/file")
    [change] = replace_token_during([save_rule("CA", "true")])
    assert [year["unfiled"]["refund_cents"] < 0 for year in change["years"]] == [True] * 5
