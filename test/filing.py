#!/usr/bin/env python3
"""Takes a year of cards through the built server, from loading to a filed amendment.

The year is one batch of the largest size, unless an argument gives the number of cards. A second
copy of the server files each report at the same moment as the first."""
import csv
import io
import os
import subprocess
import sys
import time
from concurrent.futures import ThreadPoolExecutor

from served import BATCH, PORT, QUOTA, call, card, draft, load_cards, send, server, wait_until_up

CARDS = int(sys.argv[1]) if len(sys.argv) > 1 else BATCH


def export_and_file(report, expected_lines):
    rows = list(csv.DictReader(io.StringIO(call("POST", f"/reports/{report['id']}/export"))))
    assert len(rows) == len(expected_lines) + 3
    assert {row["card"]: int(row["cents"]) for row in rows[:-3]} == expected_lines
    assert int(rows[-1]["cents"]) == report["total_cents"] == sum(expected_lines.values())

    with ThreadPoolExecutor() as pool:
        path = f"/reports/{report['id']}/file"
        for year in pool.map(lambda port: call("POST", path, port=port), [PORT, PORT + 1]):
            assert year["unfiled"] is None


def run(state, count):
    cards = [card(state, index) for index in range(count)]
    load_cards(state, cards)
    assert call("POST", f"/states/{state}/cards", {"cards": cards[:BATCH]})["already_loaded"] == BATCH
    call("POST", f"/states/{state}/cards", {"cards": cards[:BATCH] + [card(state, count)]}, expected=400)
    if count == QUOTA:
        assert call("POST", f"/states/{state}/cards", {"cards": [card(state, count)]}, expected=409)["code"] == "year_full"

    draft(state, 2024)
    taken_back = call("PUT", f"/states/{state}/rules/2020-01-01", {"exempt_if": "is_promotional"})["years"][0]["unfiled"]
    call("POST", f"/reports/{taken_back['id']}/export")
    year = call("POST", f"/reports/{taken_back['id']}/reopen")
    assert [(entry["id"], entry["total_cents"]) for entry in year["reopened"]] == [(taken_back["id"], taken_back["total_cents"])]

    original = year["unfiled"]
    assert len(call("GET", f"/reports/{original['id']}/lines")["items"]) == 1000
    export_and_file(original, {c["number"]: c["balance_cents"] for c in cards if not c["is_promotional"]})

    # This turns every card over, with a condition of nearly the greatest length.
    opposite = "balance_cents = 1 or " * 94 + "not is_promotional"
    call("PUT", f"/states/{state}/rules/2024-01-01", {"exempt_if": opposite})
    assert call("DELETE", f"/states/{state}/rules/2024-01-01")["years"][0]["unfiled"] is None
    amendment = call("PUT", f"/states/{state}/rules/2024-01-01", {"exempt_if": opposite})["years"][0]["unfiled"]
    export_and_file(amendment, {c["number"]: c["balance_cents"] * (1 if c["is_promotional"] else -1) for c in cards})

    year = call("PUT", f"/states/{state}/rules/2024-01-01", {"exempt_if": "false"})["years"][0]
    assert year["unfiled"] is None and len(year["owed_again"]) == count * 4 // 5
    assert len(call("GET", f"/reports?state={state}")["items"]) == 2


def race_to_load(states, spellings, order):
    """Each copy loads the same full batch into its own state, and only one may get it."""
    def send_batch(i):
        cards = [card("", index, number=spellings[i].format(index)) for index in range(BATCH)]
        return send("POST", f"/states/{states[i]}/cards", {"cards": cards[::order] if i else cards}, PORT + i)

    with ThreadPoolExecutor() as pool:
        replies = dict(pool.map(send_batch, [0, 1]))
    assert replies[200]["added"] == BATCH and replies[409]["code"] == "card_differs"
    assert sorted(len(call("GET", f"/states/{state}/cards")["items"]) for state in states) == [0, 1000]


# The copies start together, so that their migrations race.
with server(PORT), server(PORT + 1):
    wait_until_up(PORT)
    wait_until_up(PORT + 1)
    race_to_load(["AK", "AL"], ["A{}", "A{}"], order=1)
    race_to_load(["CA", "CO"], ["B{}", "00B-{}"], order=1)
    race_to_load(["FL", "GA"], ["C{}", "00C-{}"], order=-1)
    run("DE", CARDS)
    if CARDS == QUOTA:
        # Statistics that know nothing of a new state once made its queries take quadratic time.
        subprocess.run(["psql", os.environ["DATABASE_URL"], "-c", "analyze"], check=True)
        started = time.monotonic()
        run("NY", 2 * BATCH)
        assert time.monotonic() - started < 60
