#!/usr/bin/env python3
"""Makes the built server wait as it does on large years, with no large year to load."""
import contextlib
import os
import signal
import subprocess
import time
from concurrent.futures import ThreadPoolExecutor

from served import add_account, call, card, draft, replace_token_promptly, server, wait_until_up

PSQL = ["psql", "-XAtq", os.environ["DATABASE_URL"]]


@contextlib.contextmanager
def holding(lock):
    with subprocess.Popen(PSQL, stdin=subprocess.PIPE, stdout=subprocess.PIPE, text=True) as session:
        print(f"begin; {lock};\n\\echo held", file=session.stdin, flush=True)
        assert "held\n" in session.stdout
        yield


def wait_until_blocked(count):
    query = "select count(*) from pg_stat_activity where datname = current_database() and wait_event_type = 'Lock'"
    for _ in range(600):
        if int(subprocess.check_output(PSQL + ["-c", query])) >= count:
            return
        time.sleep(0.1)
    raise AssertionError(f"fewer than {count} requests reached the lock")


def exported_report(state):
    call("POST", f"/states/{state}/cards", {"cards": [card(state, 0)]})
    report = draft(state, 2024)["id"]
    call("POST", f"/reports/{report}/export")
    return f"/reports/{report}"


def each_kind_of_write(states):
    """Returns the arguments of `call` for a write to each route, in each of eight states."""
    call("POST", f"/states/{states[1]}/cards", {"cards": [card(states[1], 0)]})
    call("PUT", f"/states/{states[3]}/rules/2024-01-01", {"exempt_if": "true"})
    return [
        dict(method="POST", path=f"/states/{states[0]}/cards", body={"cards": [card(states[0], 0)]}),
        dict(method="DELETE", path=f"/states/{states[1]}/cards/{card(states[1], 0)['number']}", expected=204),
        dict(method="PUT", path=f"/states/{states[2]}/rules/2024-01-01", body={"exempt_if": "true"}),
        dict(method="DELETE", path=f"/states/{states[3]}/rules/2024-01-01"),
        dict(method="POST", path=f"/states/{states[4]}/years/2024/draft"),
        dict(method="POST", path=f"{exported_report(states[5])}/export"),
        dict(method="POST", path=f"{exported_report(states[6])}/reopen"),
        dict(method="POST", path=f"{exported_report(states[7])}/file"),
    ]


def a_busy_core_fails_no_request(process, states):
    """To Postgres, a server that's stopped is like one that's computing."""
    requests = each_kind_of_write(states) + [dict(method="GET", path=f"/states/{states[0]}/years/2024")]
    with ThreadPoolExecutor(len(requests)) as pool:
        with holding("lock table state"):
            replies = [pool.submit(call, **request) for request in requests]
            wait_until_blocked(len(requests))
            process.send_signal(signal.SIGSTOP)
        try:
            time.sleep(10)
        finally:
            process.send_signal(signal.SIGCONT)
        for reply in replies:
            reply.result()


def go_on_beside(lock, waiting, others):
    """Each of `others` is answered while the requests in `waiting` wait for the lock."""
    with ThreadPoolExecutor(len(waiting) + 1) as pool:
        with holding(lock):
            replies = [pool.submit(call, **request) for request in waiting]
            wait_until_blocked(1)
            time.sleep(2)
            for request in others:
                pool.submit(call, **request).result(timeout=15)
            assert not any(reply.done() for reply in replies)
        for reply in replies:
            reply.result()


def loads_for_a_busy_state_hold_up_nobody_else():
    go_on_beside(
        "select from state where code = 'NY' for update",
        [dict(method="POST", path="/states/NY/cards", body={"cards": [card("NY", i)]}) for i in range(20)],
        [dict(method="GET", path="/reports"), dict(method="POST", path="/states/TX/years/2024/draft")],
    )


def no_write_holds_up_others_while_it_waits():
    filed = exported_report("NY")
    call("POST", f"{filed}/file")
    go_on_beside(
        "select from state where code = 'NY' for update",
        20 * [
            dict(method="POST", path="/states/NY/cards", body={"cards": []}),
            dict(method="DELETE", path="/states/NY/cards/NONE", expected=404),
            dict(method="PUT", path="/states/NY/rules/2024-01-01", body={"exempt_if": "false"}),
            dict(method="DELETE", path="/states/NY/rules/2000-01-01", expected=404),
            dict(method="PUT", path="/states/NY/year-ends/2030", body={"end_month": 6}),
            dict(method="DELETE", path="/states/NY/year-ends/2000", expected=404),
            dict(method="POST", path="/states/NY/years/2024/draft"),
            dict(method="POST", path=f"{filed}/export"),
            dict(method="POST", path=f"{filed}/reopen", expected=409),
            dict(method="POST", path=f"{filed}/file"),
        ],
        [dict(method="GET", path="/reports"), dict(method="POST", path="/states/TX/years/2024/draft")],
    )


def reads_go_on_while_every_state_is_busy(states):
    go_on_beside(
        "select from state for update",
        [dict(method="POST", path=f"/states/{state}/years/2023/draft") for state in states],
        [dict(method="GET", path="/reports"), dict(method="GET", path="/states/NY/years/2024")],
    )


def a_token_is_replaced_beside(lock, requests, blocked):
    """An account's token ends while its requests wait for the lock, and then they finish."""
    account, old = add_account("admin")
    with ThreadPoolExecutor(len(requests)) as pool:
        with holding(lock):
            replies = [pool.submit(call, **request, token=old) for request in requests]
            wait_until_blocked(blocked)
            time.sleep(1)
            new = replace_token_promptly(account)
            call("GET", "/states", token=old, expected=401)
            call("GET", "/states", token=new)
            assert not any(reply.done() for reply in replies)
        for reply in replies:
            reply.result()


# A write to any table then waits for this lock as it commits, when it holds all of its own.
COMMIT_LOCK = "select pg_advisory_xact_lock(1)"
PAUSE_COMMITS = """
    create function pause() returns trigger language plpgsql as
        'begin perform pg_advisory_xact_lock_shared(1); return null; end';
    select format('create constraint trigger pause after insert or update or delete on %I
        initially deferred for each row execute function pause()', tablename)
    from pg_tables where schemaname = current_schema() and tablename <> 'account' \\gexec
"""


def no_write_keeps_its_token_alive(states):
    subprocess.run(PSQL + ["-v", "ON_ERROR_STOP=1"], input=PAUSE_COMMITS, text=True, check=True)
    call("POST", "/states/WA/cards", {"cards": [card("WA", 0)]})
    call("PUT", "/states/WI/year-ends/2024", {"end_month": 6})
    report = draft("WV", 2024)["id"]
    writes = [write for write in each_kind_of_write(states) if not write["path"].endswith("/export")] + [
        dict(method="POST", path=f"/reports/{report}/export"),  # A repeated export would write nothing.
        dict(method="PATCH", path=f"/states/WA/cards/{card('WA', 0)['number']}", body={"balance_cents": 5}),
        dict(method="PUT", path="/states/WY/year-ends/2024", body={"end_month": 6}),
        dict(method="DELETE", path="/states/WI/year-ends/2024"),
    ]
    for at_once in [writes[:8], writes[8:]]:
        a_token_is_replaced_beside(COMMIT_LOCK, at_once, blocked=len(at_once))


def taking_every_connection_keeps_no_token_alive(states):
    a_token_is_replaced_beside(
        "lock table year_end",
        [dict(method="POST", path=f"/states/{state}/years/2022/draft") for state in states]
        + [dict(method="GET", path=f"/states/{state}/years/2022") for state in states],
        blocked=14,
    )


with server() as process:
    wait_until_up()
    states = call("GET", "/states")["items"]
    a_busy_core_fails_no_request(process, states[:8])
    loads_for_a_busy_state_hold_up_nobody_else()
    no_write_holds_up_others_while_it_waits()
    reads_go_on_while_every_state_is_busy(states)
    no_write_keeps_its_token_alive(states[8:16])
    taking_every_connection_keeps_no_token_alive(states[:20])
