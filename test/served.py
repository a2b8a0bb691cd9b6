"""What the scripts share: starting the built server, calling it, and giving it cards."""
import contextlib
import json
import os
import subprocess
import time
import urllib.error
import urllib.request

TOKEN = "the admin token for this script"
PORT = int(os.environ["PORT"])
BATCH, QUOTA = 10_000, 250_000

# Nearly as long as a condition can be. It exempts a state's first card, and is slow on the rest.
SLOW_CONDITION = f"balance_cents in ({'1,' * 980}1000000000)"


def send(method, path, body=None, port=PORT, token=TOKEN):
    request = urllib.request.Request(
        f"http://127.0.0.1:{port}{path}",
        data=None if body is None else json.dumps(body).encode(),
        headers={"authorization": f"Bearer {token}", "content-type": "application/json"},
        method=method,
    )
    started = time.monotonic()
    try:
        response = urllib.request.urlopen(request, timeout=600)
    except urllib.error.HTTPError as refusal:
        response = refusal
    text = response.read().decode()
    print(f"{time.monotonic() - started:5.1f}s {method} {path}", flush=True)
    return response.status, json.loads(text) if "json" in response.headers.get("content-type", "") else text


def call(method, path, body=None, port=PORT, expected=200, token=TOKEN):
    status, reply = send(method, path, body, port, token)
    assert status == expected, (method, path, status, str(reply)[:500])
    return reply


def add_account(role):
    """Returns its id and its token."""
    account = call("POST", "/accounts", {"name": "busy", "role": role}, expected=201)["id"]
    return account, call("POST", f"/accounts/{account}/token", expected=201)["token"]


def replace_token_promptly(account):
    started = time.monotonic()
    token = call("POST", f"/accounts/{account}/token", expected=201)["token"]
    assert time.monotonic() - started < 2, "replacing a token took over two seconds"
    return token


def wait_until_up(port=PORT):
    for _ in range(600):
        try:
            return call("GET", "/states", port=port)
        except OSError:
            time.sleep(0.1)
    raise AssertionError("the server didn't start")


@contextlib.contextmanager
def server(port=PORT, **settings):
    process = subprocess.Popen(
        [os.environ["PROGRAM"]], env={**os.environ, "PORT": str(port), "ADMIN_TOKEN": TOKEN, **settings}
    )
    try:
        yield process
    finally:
        process.terminate()
        process.wait()


def card(state, index, **details):
    return {
        "number": f"{state}{index:062}",
        "balance_cents": 1_000_000_000 - index,
        "is_promotional": index % 5 == 0,
        "issued_on": "2015-01-01",
        "dormant_on": "2024-05-01",
        "expires_on": "2030-01-01",
        **details,
    }


def load_cards(state, cards):
    """Loads new cards, in batches of the largest size."""
    for start in range(0, len(cards), BATCH):
        batch = cards[start:start + BATCH]
        assert call("POST", f"/states/{state}/cards", {"cards": batch})["added"] == len(batch)


def load(state, indexes, **details):
    load_cards(state, [card(state, index, **details) for index in indexes])


def draft(state, year):
    """Returns the year's unfiled report."""
    return call("POST", f"/states/{state}/years/{year}/draft")["unfiled"]


def totals(change):
    """Returns the unfiled report's total for each year that a change reached."""
    return {year["year"]: year["unfiled"]["total_cents"] for year in change["years"]}
