#!/usr/bin/env python3
"""Runs the built server through one night of the slowest routes, with a crash in the middle.
Then it sends a burst of requests to forerun one, and another to withdraw it.
"""
import time
from concurrent.futures import ThreadPoolExecutor

from crag import DAY, call, cluster, enter_cluster, keep_clear_of_midnight, start

SETTERS = 4


def wait_until_past(path, token, statuses):
    deadline = time.monotonic() + 120
    while call("GET", path, token=token)[1]["status"] in statuses:
        assert time.monotonic() < deadline, f"{path} is stuck"
        time.sleep(0.05)


def check_burst_of_foreruns(route, token):
    path = f"{route}/foreruns"
    with ThreadPoolExecutor(200) as pool:
        replies = list(pool.map(lambda _: call("POST", path, {"climber": "solveig"}, token), range(200)))
    made = sorted((body for status, body in replies if status == 201), key=lambda it: it["number"])
    refusals = [(status, body["error"]) for status, body in replies if status != 201]
    assert refusals == [(409, "no_foreruns_left")] * 197, set(refusals)
    assert [(it["number"], it["is_ascent"]) for it in made] == [(1, False), (2, False), (3, False)]
    assert call("GET", path, token=token)[1] == {"foreruns": made, "left": 0}


def check_burst_of_withdrawals(route, token):
    with ThreadPoolExecutor(200) as pool:
        statuses = list(pool.map(lambda _: call("DELETE", route, token=token)[0], range(200)))
    assert sorted(statuses) == [204] + [404] * 199, set(statuses)
    assert call("GET", "/routes", token=token)[1]["routes"] == []
    assert call("GET", f"{enter_cluster(token)}/foreruns", token=token)[1] == {"foreruns": [], "left": 0}


server = start()
try:
    logins = [{"name": f"setter{n}", "password": "a long password"} for n in range(SETTERS)]
    tokens = [call("POST", "/join", login)[1]["token"] for login in logins]
    entries = [(enter_cluster(token), token) for token in tokens]

    # The largest body is refused for what it asks.
    week = call("GET", "/weeks/current")[1]
    too_many = {**cluster(week), "holds": [{"x": 1, "y": 50, "kind": "jug"}] * 1900}
    status, refusal = call("PUT", "/routes/tonight", too_many, tokens[0])
    assert (status, refusal["error"]) == (422, "too_many_holds"), refusal

    wait_until_past(*entries[-1], ["waiting"])
    server.kill()
    server.wait()
    server = start()

    for entry in entries:
        wait_until_past(*entry, ["waiting", "climbing"])
    reports = [call("GET", f"{path}/report", token=token)[1] for path, token in entries]
    assert all(len(it["ascents"]) + len(it["retreats"]) == 5 for it in reports), reports

    server.terminate()
    assert server.wait(timeout=30) == 0, "the server didn't stop cleanly"
    server = start(DAY)
    assert reports == [call("GET", f"{path}/report", token=token)[1] for path, token in entries]

    ann = call("POST", "/join", {**logins[0], "name": "ann"})[1]["token"]
    keep_clear_of_midnight()
    route = enter_cluster(ann)
    check_burst_of_foreruns(route, ann)
    check_burst_of_withdrawals(route, ann)
finally:
    server.kill()
    server.wait()
