#!/usr/bin/env python3
"""Makes the built server wait as it does on large years, with no large year to load."""
import contextlib
import os
import signal
import subprocess
import time
from concurrent.futures import ThreadPoolExecutor
from dataclasses import dataclass, replace

from served import TOKEN, add_account, call, card, draft, load, replace_token_promptly, send, server, wait_until_up

PSQL = ["psql", "-XAtq", os.environ["DATABASE_URL"]]

# This is `max_states_at_once` in src/access.stet. Other states' writes wait inside the server.
STATES_AT_ONCE = 8

# The server has 16 connections, and keeps two of them for statements outside a transaction.
TRANSACTIONS_AT_ONCE = 16 - 2


@dataclass
class Request:
    method: str
    path: str
    body: dict | None = None
    status: int = 200
    status_if_repeated: int = 200

    def times(self, count):
        return [self] + (count - 1) * [replace(self, status=self.status_if_repeated)]


def exported_report(state, year):
    path = f"/reports/{draft(state, year)['id']}"
    call("POST", f"{path}/export")
    return path


def each_kind_of_write(state):
    """Sets up a new state, and returns a request for each route that changes a state.

    Each has something to write, whichever of the others were sent before it."""
    path = f"/states/{state}"
    load(state, [1, 2])
    for year in [2019, 2020, 2021]:
        load(state, [year], dormant_on=f"{year}-05-01")
    call("PUT", f"{path}/rules/2025-01-01", {"exempt_if": "true"})
    call("PUT", f"{path}/year-ends/2040", {"end_month": 3})
    return [
        Request("POST", f"{path}/cards", {"cards": [card(state, 0)]}),
        Request("PATCH", f"{path}/cards/{card(state, 1)['number']}", {"balance_cents": 5}),
        Request("DELETE", f"{path}/cards/{card(state, 2)['number']}", status=204, status_if_repeated=404),
        Request("PUT", f"{path}/rules/2024-01-01", {"exempt_if": "true"}),
        Request("DELETE", f"{path}/rules/2025-01-01", status_if_repeated=404),
        Request("PUT", f"{path}/year-ends/2030", {"end_month": 6}),
        Request("DELETE", f"{path}/year-ends/2040", status_if_repeated=404),
        Request("POST", f"{path}/years/2024/draft"),
        Request("POST", f"/reports/{draft(state, 2019)['id']}/export"),
        Request("POST", f"{exported_report(state, 2020)}/reopen", status_if_repeated=404),
        Request("POST", f"{exported_report(state, 2021)}/file"),
    ]


def rounds_of_writes(new_states):
    """Returns each kind of write in a state of its own, in rounds that can all run at once."""
    kinds = len(each_kind_of_write(next(new_states)))
    writes = [each_kind_of_write(next(new_states))[kind] for kind in range(kinds)]
    return [writes[start:start + STATES_AT_ONCE] for start in range(0, kinds, STATES_AT_ONCE)]


@contextlib.contextmanager
def holding(lock):
    with subprocess.Popen(PSQL, stdin=subprocess.PIPE, stdout=subprocess.PIPE, text=True) as session:
        print(f"begin; {lock};\n\\echo held", file=session.stdin, flush=True)
        assert "held\n" in session.stdout
        yield


def wait_until_blocked(count):
    query = "select count(*) from pg_stat_activity where datname = current_database() and wait_event_type = 'Lock'"
    for _ in range(600):
        if int(subprocess.check_output(PSQL + ["-c", query])) >= count:
            return
        time.sleep(0.1)
    raise AssertionError(f"fewer than {count} requests reached the lock")


@contextlib.contextmanager
def waiting_for(lock, requests, at_lock, token=TOKEN, after_release=lambda: None):
    """Keeps the requests waiting throughout the block, and then checks their statuses.

    The block starts once `at_lock` of them are waiting in Postgres. Any others wait in the server."""
    with ThreadPoolExecutor(len(requests)) as pool:
        try:
            with holding(lock):
                replies = [pool.submit(send, request.method, request.path, request.body, token=token) for request in requests]
                wait_until_blocked(at_lock)
                yield
                assert not any(reply.done() for reply in replies)
        finally:
            after_release()

    # Of a request and its repeats, any may be the first to arrive.
    answers = [(request.method, request.path, reply.result()[0]) for request, reply in zip(requests, replies)]
    assert sorted(answers) == sorted((request.method, request.path, request.status) for request in requests), answers


def a_busy_core_fails_no_request(process, new_states):
    """To Postgres, a server that's stopped is like one that's computing."""
    def resume_later():
        time.sleep(10)
        process.send_signal(signal.SIGCONT)

    for writes in rounds_of_writes(new_states):
        requests = writes + [Request("GET", "/states/DE/years/2024")]
        with waiting_for("lock table state", requests, at_lock=len(requests), after_release=resume_later):
            process.send_signal(signal.SIGSTOP)


def go_on_beside(lock, waiting, others):
    """Each of `others` is answered while the requests in `waiting` wait for the lock."""
    with ThreadPoolExecutor(1) as pool, waiting_for(lock, waiting, at_lock=1):
        time.sleep(2)
        for other in others:
            pool.submit(call, other.method, other.path, other.body, expected=other.status).result(timeout=15)


def others_go_on_while_state_is_busy(busy, idle, waiting):
    go_on_beside(
        f"select from state where code = '{busy}' for update",
        waiting,
        [Request("GET", "/reports"), Request("POST", f"/states/{idle}/years/2024/draft")],
    )


def loads_for_a_busy_state_hold_up_nobody_else(busy, idle):
    loads = [Request("POST", f"/states/{busy}/cards", {"cards": [card(busy, index)]}) for index in range(20)]
    others_go_on_while_state_is_busy(busy, idle, loads)


def no_write_holds_up_others_while_it_waits(busy, idle):
    writes = [request for write in each_kind_of_write(busy) for request in write.times(20)]
    others_go_on_while_state_is_busy(busy, idle, writes)


def reads_go_on_while_every_state_is_busy(states):
    go_on_beside(
        "select from state for update",
        [Request("POST", f"/states/{state}/years/2023/draft") for state in states],
        [Request("GET", "/reports"), Request("GET", "/states/NY/years/2024")],
    )


def a_token_is_replaced_beside(lock, requests, at_lock):
    """An account's token ends while its requests wait for the lock, and then they finish."""
    account, old = add_account("admin")
    with waiting_for(lock, requests, at_lock, token=old):
        time.sleep(1)
        new = replace_token_promptly(account)
        call("GET", "/states", token=old, expected=401)
        call("GET", "/states", token=new)


# A write to any table then waits for this lock as it commits, when it holds all of its own.
COMMIT_LOCK = "select pg_advisory_xact_lock(1)"
PAUSE_COMMITS = """
    create function pause() returns trigger language plpgsql as
        'begin perform pg_advisory_xact_lock_shared(1); return null; end';
    select format('create constraint trigger pause after insert or update or delete on %I
        initially deferred for each row execute function pause()', tablename)
    from pg_tables where schemaname = current_schema() and tablename <> 'account' \\gexec
"""


def no_write_keeps_its_token_alive(new_states):
    subprocess.run(PSQL + ["-v", "ON_ERROR_STOP=1"], input=PAUSE_COMMITS, text=True, check=True)
    for writes in rounds_of_writes(new_states):
        a_token_is_replaced_beside(COMMIT_LOCK, writes, at_lock=len(writes))


def taking_every_connection_keeps_no_token_alive(states):
    a_token_is_replaced_beside(
        "lock table year_end",
        [Request("POST", f"/states/{state}/years/2022/draft") for state in states]
        + [Request("GET", f"/states/{state}/years/2022") for state in states],
        at_lock=TRANSACTIONS_AT_ONCE,
    )


with server() as process:
    wait_until_up()
    states = call("GET", "/states")["items"]
    new_states = (state for state in states if state not in ["NY", "TX"])
    a_busy_core_fails_no_request(process, new_states)
    loads_for_a_busy_state_hold_up_nobody_else(busy=next(new_states), idle="TX")
    no_write_holds_up_others_while_it_waits(busy="NY", idle="TX")
    reads_go_on_while_every_state_is_busy(states)
    no_write_keeps_its_token_alive(new_states)
    taking_every_connection_keeps_no_token_alive(states[:20])
