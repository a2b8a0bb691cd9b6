#!/usr/bin/env python3
"""Changes the year ends of a full year, and of five drafted years, in the built server.

Each of the five has 2,000 cards, unless an argument gives the number."""
import sys
from concurrent.futures import ThreadPoolExecutor

from served import PORT, QUOTA, call, card, draft, load, send, server, totals, wait_until_up

CARDS = int(sys.argv[1]) if len(sys.argv) > 1 else 2_000
JUNE = {"end_month": 6}


def counts(state):
    return {year["year"]: year["cards"] for year in call("GET", f"/states/{state}/years")["items"]}


def no_year_is_overfilled(state):
    path = f"/states/{state}/year-ends/2024"
    load(state, range(150_000), dormant_on="2024-09-01")
    load(state, range(150_000, QUOTA + 1), dormant_on="2025-03-01")
    assert call("PUT", path, JUNE, expected=409)["code"] == "year_full"
    assert counts(state) == {2024: 150_000, 2025: 100_001}
    assert call("GET", f"/states/{state}/year-ends")["items"] == []

    # This would overfill 2025 too, but the other refusal comes first.
    report = draft(state, 2023)["id"]
    call("POST", f"/reports/{report}/export")
    assert call("PUT", f"/states/{state}/year-ends/2023", JUNE, expected=409)["code"] == "year_reported"

    call("DELETE", f"/states/{state}/cards/{card(state, 0)['number']}", expected=204)
    call("PUT", path, JUNE)
    assert counts(state) == {2023: 0, 2025: QUOTA}
    extra = card(state, 0, dormant_on="2024-12-31")
    assert call("POST", f"/states/{state}/cards", {"cards": [extra]}, expected=409)["code"] == "year_full"
    load(state, [0], dormant_on="2024-06-30")


def every_card_moves_and_comes_back(state):
    before = {}
    for at, year in enumerate(range(2020, 2025)):
        load(state, range(at * CARDS, (at + 1) * CARDS), dormant_on=f"{year}-09-01")
        before[year] = draft(state, year)["total_cents"]

    path = f"/states/{state}/year-ends/2020"
    assert totals(call("PUT", path, JUNE)) == {year: before.get(year - 1, 0) for year in before}
    assert counts(state) == {2020: 0} | {year + 1: CARDS for year in before}
    assert totals(call("DELETE", path)) == before
    assert counts(state) == {year: CARDS for year in before}


def two_copies_race_an_export_and_a_year_end(state):
    load(state, range(10), dormant_on="2024-09-01")
    report = draft(state, 2024)["id"]
    with ThreadPoolExecutor() as pool:
        export = pool.submit(send, "POST", f"/reports/{report}/export")
        change = pool.submit(send, "PUT", f"/states/{state}/year-ends/2024", JUNE, PORT + 1)
    outcome = export.result()[0], change.result()[0], counts(state)
    assert outcome in [(200, 409, {2024: 10}), (404, 200, {2024: 0, 2025: 10})], outcome


with server(PORT), server(PORT + 1):
    wait_until_up(PORT)
    wait_until_up(PORT + 1)
    for state in ["AK", "AL", "AR", "AZ"]:
        two_copies_race_an_export_and_a_year_end(state)
    every_card_moves_and_comes_back("DE")
    no_year_is_overfilled("CA")
