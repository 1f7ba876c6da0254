"""Steps for the scripts that run the built server.

A route is slowest when the whole kit is packed into one cluster, which has the most stances.
"""
import json
import math
import os
import subprocess
import time
import urllib.error
import urllib.request

DAY = 86400


def start(night_seconds=2, **more_settings):
    settings = {**os.environ, "NIGHT_SECONDS": str(night_seconds), **more_settings}
    server = subprocess.Popen([os.environ["PROGRAM"]], env=settings, stdout=subprocess.PIPE)
    assert server.stdout.readline().startswith(b"ready"), "the server didn't start"
    return server


def call(method, path, body=None, token=None, key=None):
    headers = {"content-type": "application/json"}
    if token:
        headers["authorization"] = f"Bearer {token}"
    if key:
        headers["idempotency-key"] = key
    data = None if body is None else json.dumps(body).encode()
    request = urllib.request.Request(os.environ["URL"].rstrip("/") + path, data, headers, method=method)
    try:
        reply = urllib.request.urlopen(request, timeout=30)
    except urllib.error.HTTPError as refusal:
        reply = refusal
    return reply.status, None if reply.status == 204 else json.load(reply)


def gap(a, b):
    return math.hypot(a["x"] - b["x"], a["y"] - b["y"])


def cluster(week):
    face, kit = week["face"], week["kit"]
    kinds = ["rung"] * kit["rungs"] + ["edge"] * kit["holds"]
    there = [*face["start"].values(), *face["natural_holds"]]
    spots = [{"x": x, "y": y} for x in range(0, 401, 5) for y in range(30, 741, 5)]
    holds = []
    for spot in sorted(spots, key=lambda it: gap(it, face["start"]["left_hand"])):
        is_sound = all(gap(spot, patch) > patch["radius"] for patch in face["weak_patches"])
        if kinds and is_sound and all(gap(spot, hold) >= 30 for hold in there + holds):
            holds.append({**spot, "kind": kinds.pop()})
    # A climber can follow this line to its top, and then has every stance to rule out.
    in_order = sorted(holds, key=lambda it: (it["y"] < 110, it["y"]))
    line = [{"x": hold["x"], "y": hold["y"]} for hold in in_order]
    return {"week": week["week"], "name": "n" * 80, "holds": holds, "line": line}


def enter_cluster(token):
    status, entry = call("PUT", "/routes/tonight", cluster(call("GET", "/weeks/current")[1]), token)
    if status == 409 and entry["error"] == "week_not_open":  # A new week began between the calls.
        return enter_cluster(token)
    assert status == 200, entry
    return f"/routes/{entry['id']}"


def keep_clear_of_midnight():
    until_midnight = DAY - time.time() % DAY
    if until_midnight < 30:
        time.sleep(until_midnight + 1)
