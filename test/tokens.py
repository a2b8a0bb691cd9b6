#!/usr/bin/env python3
"""Replaces the token of an account that keeps saving rules in four states, in the built server."""
import itertools
import threading
import time
from concurrent.futures import ThreadPoolExecutor

from served import BATCH, add_account, call, card, draft, load_cards, replace_token_promptly, send, server, wait_until_up

STATES = ["CA", "DE", "NY", "TX"]


def keep_saving_rules(state, token, replaced):
    """Returns the status of the first request that began after the token was replaced."""
    for exempt_if in itertools.cycle(["is_promotional", "false"]):
        is_late = replaced.is_set()
        status, _ = send("PUT", f"/states/{state}/rules/2020-01-01", {"exempt_if": exempt_if}, token=token)
        if is_late:
            return status
        assert status in [200, 401]


with server():
    wait_until_up()
    for state in STATES:
        load_cards(state, [card(state, index, is_promotional=index % 2 == 0) for index in range(BATCH)])
        draft(state, 2024)

    account, old = add_account("compliance")
    replaced = threading.Event()
    with ThreadPoolExecutor(len(STATES)) as pool:
        loops = [pool.submit(keep_saving_rules, state, old, replaced) for state in STATES]
        time.sleep(2)
        try:
            new = replace_token_promptly(account)
        finally:
            replaced.set()
        assert [loop.result() for loop in loops] == [401] * len(STATES)

    for state in STATES:
        assert call("GET", f"/states/{state}/rules", token=new)["items"][0]["saved_by"] == account
