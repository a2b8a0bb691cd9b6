#!/usr/bin/env python3
"""Shows a year of the largest size in the built server, as its export goes out of date."""
import time

from served import QUOTA, call, card, draft, load_cards, server, wait_until_up


def save_rule(exempt_if):
    return call("PUT", "/states/CA/rules/2020-01-01", {"exempt_if": exempt_if})


def is_out_of_date():
    started = time.monotonic()
    year = call("GET", "/states/CA/years/2024")
    assert time.monotonic() - started < 10, "showing the year took over ten seconds"
    return year["export_out_of_date"]


with server():
    wait_until_up()
    save_rule("is_promotional")
    load_cards("CA", [card("CA", index, balance_cents=700, is_promotional=index % 2 == 0) for index in range(QUOTA)])
    report = draft("CA", 2024)["id"]
    call("POST", f"/reports/{report}/export")
    assert is_out_of_date() is False

    # Every line would change, and the total wouldn't.
    assert save_rule("not is_promotional")["years"][0]["export_out_of_date"] is True
    assert is_out_of_date() is True
