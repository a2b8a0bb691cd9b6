#!/usr/bin/env python3
"""Corrects cards in the built server: into a full year, between drafts, and from two copies at once.

Each of the two drafts has about 2,000 cards, unless an argument gives the number."""
import sys
from concurrent.futures import ThreadPoolExecutor

from served import PORT, QUOTA, call, card, draft, load, load_cards, server, totals, wait_until_up

CARDS = int(sys.argv[1]) if len(sys.argv) > 1 else 2_000


def correct(state, index, body, **options):
    return call("PATCH", f"/states/{state}/cards/{card(state, index)['number']}", body, **options)


def no_year_is_overfilled(state):
    load(state, range(QUOTA), dormant_on="2024-09-01")
    x = card(state, 0, number="X", balance_cents=100, dormant_on="2023-09-01")
    load_cards(state, [x])

    path, body = f"/states/{state}/cards/X", {"balance_cents": 5, "dormant_on": "2024-01-01"}
    assert call("PATCH", path, body, expected=409)["code"] == "year_full"
    assert call("POST", f"/states/{state}/cards", {"cards": [x]})["already_loaded"] == 1

    correct(state, 0, {"dormant_on": "2024-10-01"})
    correct(state, 0, {"dormant_on": "2023-10-01"})
    assert call("PATCH", path, body)["card"] == x | body
    assert [year["cards"] for year in call("GET", f"/states/{state}/years")["items"]] == [1, QUOTA]


def a_card_moves_between_drafts_and_back(state):
    load(state, range(CARDS), dormant_on="2024-09-01")
    load(state, range(CARDS, 2 * CARDS - 1), dormant_on="2023-09-01")
    was = {year: draft(state, year)["total_cents"] for year in [2023, 2024]}
    cents = card(state, 0)["balance_cents"]

    moved = correct(state, 0, {"balance_cents": 5, "dormant_on": "2023-09-01"})
    assert totals(moved) == {2023: was[2023] + 5, 2024: was[2024] - cents}
    assert totals(correct(state, 0, {"balance_cents": cents})) == {2023: was[2023] + cents}
    back = correct(state, 0, {"dormant_on": "2024-09-01"})
    assert totals(back) == was
    assert totals(correct(state, 0, {"dormant_on": "2024-09-02"})) == {2024: was[2024]}
    call("POST", f"/reports/{back['years'][1]['unfiled']['id']}/export", expected=404)


def two_copies_correct_every_field_at_once(state):
    load(state, range(2), dormant_on="2024-09-01")
    draft(state, 2023)
    draft(state, 2024)
    other = card(state, 1, dormant_on="2024-09-01")
    new = {"balance_cents": 5, "is_promotional": False, "issued_on": "2016-01-01", "dormant_on": "2023-09-01", "expires_on": None}
    with ThreadPoolExecutor(len(new)) as pool:
        list(pool.map(lambda at, field: correct(state, 0, {field: new[field]}, port=PORT + at % 2), range(len(new)), new))

    assert call("GET", f"/states/{state}/cards")["items"] == [card(state, 0) | new, other]
    assert [report["total_cents"] for report in call("GET", f"/reports?state={state}")["items"]] == [5, other["balance_cents"]]


with server(PORT), server(PORT + 1):
    wait_until_up(PORT)
    wait_until_up(PORT + 1)
    for state in ["AK", "AL", "AR", "AZ"]:
        two_copies_correct_every_field_at_once(state)
    a_card_moves_between_drafts_and_back("DE")
    no_year_is_overfilled("CA")
