#!/usr/bin/env python3
"""Times a setter's forerun on the built server, during a rival's burst of requests for the slowest.

A scene can't show this, since climbing takes none of its simulated time.
"""
import itertools
import random
import tempfile
import time
from concurrent.futures import ThreadPoolExecutor, as_completed
from contextlib import contextmanager

from crag import DAY, call, enter_cluster, keep_clear_of_midnight, start

BURST = 200
TURNS = 4  # how many foreruns the server makes at a time
LONGEST_WAIT = 3  # seconds
LONGEST_BURST = 5


class Setter:
    def __init__(self, name):
        self.token = call("POST", "/join", {"name": name, "password": "a long password"})[1]["token"]

    def enter_sample(self):
        status, entry = call("PUT", "/routes/tonight", call("GET", "/weeks/current/sample")[1], self.token)
        assert status == 200, entry
        self.route = f"/routes/{entry['id']}"

    def enter_cluster(self):
        self.route = enter_cluster(self.token)

    def enter_again(self, key):
        entry = call("GET", self.route, token=self.token)[1]
        body = {field: entry[field] for field in ["week", "name", "holds", "line"]}
        call("PUT", "/routes/tonight", body, self.token, key)

    def ask(self, climber, key=None):
        return call("POST", f"{self.route}/foreruns", {"climber": climber}, self.token, key)

    def foreruns(self):
        return call("GET", f"{self.route}/foreruns", token=self.token)[1]


@contextmanager
def ann_and_bo(**settings):
    keep_clear_of_midnight()
    server = start(DAY, DATA=tempfile.mkdtemp(dir="."), **settings)
    try:
        ann, bo = Setter("ann"), Setter("bo")
        bo.enter_sample()
        yield ann, bo
    finally:
        server.kill()
        server.wait()


def check_no_wait(bo):
    asked = time.monotonic()
    status, reply = bo.ask("pia")
    waited = time.monotonic() - asked
    assert status == 201 and waited < LONGEST_WAIT, f"bo got {status} after {waited:.1f} s"


def burst_beside(bo, send):
    """Returns the replies to `send(0)`, `send(1)` and so on, which are all sent at once."""
    began = time.monotonic()
    with ThreadPoolExecutor(BURST) as pool:
        replies = pool.map(send, range(BURST))
        time.sleep(max(0, began + 1 - time.monotonic()))
        check_no_wait(bo)
    took = time.monotonic() - began
    assert took < LONGEST_BURST, f"the burst took {took:.1f} s"
    return list(replies)


def check_repeats(ann, bo):
    ann.enter_cluster()
    first = ann.ask("solveig", "k")
    assert burst_beside(bo, lambda _: ann.ask("solveig", "k")) == [(201, first[1])] * BURST
    assert ann.foreruns() == {"foreruns": [first[1]], "left": 2}


def check_key_reused(ann, bo):
    ann.enter_cluster()
    first = ann.ask("solveig", "k")
    replies = burst_beside(bo, lambda _: ann.ask("imani", "k"))
    assert [(status, body["error"]) for status, body in replies] == [(409, "key_reused")] * BURST
    assert ann.foreruns() == {"foreruns": [first[1]], "left": 2}


def check_new_key(ann, bo):
    ann.enter_cluster()
    replies = burst_beside(bo, lambda _: ann.ask("solveig", "k"))
    made = replies[0][1]
    assert replies == [(201, made)] * BURST and made["number"] == 1
    assert ann.foreruns() == {"foreruns": [made], "left": 2}


def check_replaced_route(ann, bo):
    ann.enter_sample()
    first = ann.ask("solveig", "k")
    ann.enter_cluster()
    assert burst_beside(bo, lambda _: ann.ask("solveig", "k")) == [(201, first[1])] * BURST
    assert ann.foreruns() == {"foreruns": [first[1]], "left": 2}


def check_every_turn_at_once(*setters):
    for setter in setters:
        setter.enter_cluster()
    with ThreadPoolExecutor(6) as pool:
        replies = list(pool.map(lambda setter: setter.ask("solveig"), setters * 3))
    assert [status for status, _ in replies] == [201] * 6, [it for it in replies if it[0] != 201]


# What ann used the key "0" for before her burst.
EARLIER = {
    "nothing": lambda ann: None,
    "a forerun": lambda ann: ann.ask("solveig", "0"),
    "an entry": lambda ann: ann.enter_again("0"),
    "a withdrawal": lambda ann: call("DELETE", ann.route, token=ann.token, key="0"),
}

# The key of her nth request.
KEYS = {
    "no key": lambda n: None,
    "one key": lambda n: "0",
    "a key for every four": lambda n: str(n // 4),
    "a key each": lambda n: str(n),
    "a malformed key": lambda n: "0" * 1000,
}


def log_out(ann, _requests):
    time.sleep(0.1)
    call("POST", "/logout", token=ann.token)


def use_keys_first(ann, requests):
    """Spends each key on an entry while its climbers are on the rock, so that none is saved."""
    ended = as_completed([reply for _, reply in requests])
    for n, (key, _) in enumerate(requests):
        if n >= TURNS:
            next(ended)
        time.sleep(0.02)
        ann.enter_again(key)


# What she does during the burst.
MEANWHILE = {"waits": lambda ann, requests: None, "logs out": log_out, "uses the keys first": use_keys_first}


def check_any_burst(keys, meanwhile, rng):
    """However ann's requests end, and however long they take, bo isn't kept waiting."""
    earlier, climbers = rng.choice(list(EARLIER)), rng.choice([["solveig"], ["solveig", "imani"]])
    print(f"after {earlier}, ann asks for {climbers} with {keys}, and {meanwhile}", flush=True)

    def ask(n, climber):
        time.sleep(n * 0.002)  # so that they arrive in order
        ann.ask(climber, KEYS[keys](n))

    # The server is stopped first, which ends whatever is left of the burst.
    with ThreadPoolExecutor(BURST + 1) as pool, ann_and_bo() as (ann, bo):
        ann.enter_sample()
        EARLIER[earlier](ann)
        ann.enter_cluster()
        requests = [(KEYS[keys](n), pool.submit(ask, n, rng.choice(climbers))) for n in range(BURST)]
        pool.submit(MEANWHILE[meanwhile], ann, requests)
        time.sleep(0.6)
        check_no_wait(bo)


for check in [check_repeats, check_key_reused, check_new_key, check_replaced_route]:
    with ann_and_bo() as setters:
        check(*setters)

# The library limits how many slow requests a core may have.
with ann_and_bo(STET_CORES="1") as setters:
    check_every_turn_at_once(*setters)

draws = random.Random(1)
for kind in itertools.product(KEYS, MEANWHILE):
    check_any_burst(*kind, draws)
