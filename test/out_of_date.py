#!/usr/bin/env python3
"""Shows a year of the largest size in the built server, as its export goes out of date."""
import time

from served import BATCH, QUOTA, call, card, server, wait_until_up


def save_rule(exempt_if):
    return call("PUT", "/states/CA/rules/2020-01-01", {"exempt_if": exempt_if})


def is_out_of_date():
    started = time.monotonic()
    year = call("GET", "/states/CA/years/2024")
    assert time.monotonic() - started < 10, "showing the year took over ten seconds"
    return year["export_out_of_date"]


with server():
    wait_until_up()
    save_rule("is_promotional")
    for start in range(0, QUOTA, BATCH):
        cards = [{**card("CA", start + i), "balance_cents": 700, "is_promotional": i % 2 == 0} for i in range(BATCH)]
        call("POST", "/states/CA/cards", {"cards": cards})
    report = call("POST", "/states/CA/years/2024/draft")["unfiled"]["id"]
    call("POST", f"/reports/{report}/export")
    assert is_out_of_date() is False

    # Every line would change, and the total wouldn't.
    assert save_rule("not is_promotional")["years"][0]["export_out_of_date"] is True
    assert is_out_of_date() is True
