"""What the scripts share: starting the built server, calling it as the admin, and timing that."""
import json
import os
import subprocess
import time
import urllib.error
import urllib.request
from datetime import datetime, timedelta, timezone

TOKEN = "a-token-for-this-script"
BATCH_SIZE = 1000
TERMS = {"unit_cost": 120, "supplier_days": 5, "target_percent": 95, "promised_minutes": 240, "patience_minutes": 4320}


def call(method, path, body=None, status=200):
    data = None if body is None else json.dumps(body).encode()
    headers = {"Authorization": f"Bearer {TOKEN}", "Content-Type": "application/json"}
    request = urllib.request.Request(os.environ["URL"] + path, data, headers, method=method)
    try:
        reply = urllib.request.urlopen(request, timeout=150)
    except urllib.error.HTTPError as refusal:
        reply = refusal
    text = reply.read()
    assert reply.status == status, (method, path, reply.status, text[:300])
    return json.loads(text) if text else None


def seconds(work):
    """Returns how long the work took."""
    began = time.monotonic()
    work()
    return time.monotonic() - began


def timed(method, path, body=None, status=200, most_seconds=None):
    """Like `call`, but prints how long it took, and fails if that's too long."""
    began = time.monotonic()
    reply = call(method, path, body, status)
    took = time.monotonic() - began
    print(f"{took:5.1f} s  {method} {path}", flush=True)
    assert most_seconds is None or took < most_seconds
    return reply


def minutes_into(year, minutes):
    return (datetime(year, 1, 1, tzinfo=timezone.utc) + timedelta(minutes=minutes)).isoformat()


def record(movements):
    """Records any number of movements, in the largest batches."""
    for first in range(0, len(movements), BATCH_SIZE):
        call("POST", "/movements", {"movements": movements[first:first + BATCH_SIZE]})


def add_three_branches_and_psu():
    """Adds README.md's network and its item."""
    call("PUT", "/branches/leeds", {"name": "Leeds", "minutes_from_warehouse": 180})
    call("PUT", "/branches/york", {"name": "York", "minutes_from_warehouse": 240, "hub": "leeds", "minutes_from_hub": 45})
    call("PUT", "/branches/bristol", {"name": "Bristol", "minutes_from_warehouse": 150})
    call("PUT", "/items/PSU", {"name": "Power supply", "terms": TERMS})


def run_sql(statement):
    subprocess.run(["psql", "-Xq", "-c", statement, os.environ["DATABASE_URL"]], check=True)


def wait_until_up():
    for _ in range(600):
        try:
            return urllib.request.urlopen(os.environ["URL"] + "/healthz", timeout=5)
        except OSError:
            time.sleep(0.1)
    raise TimeoutError("the server didn't start")


def with_server(check):
    with open("server.log", "w") as log:
        server = subprocess.Popen([os.environ["PROGRAM"]], env=os.environ | {"ADMIN_TOKEN": TOKEN}, stderr=log)
    try:
        wait_until_up()
        check()
    except BaseException:
        print("".join(open("server.log").readlines()[-10:]))
        raise
    finally:
        server.terminate()
        server.wait()
