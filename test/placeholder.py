#!/usr/bin/env python3
"""Replays 45,000 movements whose transfers all serve one placeholder, before and after Postgres has noticed."""
import time
from datetime import datetime, timedelta, timezone

from harness import call, run_sql, with_server

TERMS = {"unit_cost": 120, "supplier_days": 5, "target_percent": 95, "promised_minutes": 240, "patience_minutes": 4320}
PERIOD = {"first_day": "2026-01-01", "last_day": "2026-12-31"}
START = datetime(2026, 1, 1, tzinfo=timezone.utc)
MOST_SECONDS = 15  # Each takes about one, but other scripts run beside this.


def quickly(method, path, body=None, status=200):
    began = time.monotonic()
    reply = call(method, path, body, status)
    took = time.monotonic() - began
    print(f"{took:5.1f} s  {method} {path}", flush=True)
    assert took < MOST_SECONDS
    return reply


def history():
    for site in ["warehouse", "leeds", "york"]:
        yield dict(item="PSU", kind="count", ref=site, site=site, quantity=0, at="2026-12-27T00:00:00Z")
    for number in range(15_000):
        unit = dict(item="PSU", quantity=1, at=(START + timedelta(minutes=10 * number)).isoformat())
        yield dict(unit, kind="sale", ref=f"S{number}", site="york")
        yield dict(unit, kind="transfer", ref=f"T{number}", site="warehouse", to_site="leeds", serves="STOCK")
        yield dict(unit, kind="transfer", ref=f"U{number}", site="leeds", to_site="york", serves="STOCK")


def replay_and_approve():
    assert quickly("GET", "/items/PSU/demand?first_day=2026-01-01&last_day=2026-12-31")["units"] == 15_000
    replay = quickly("POST", "/items/PSU/replays", {"period": PERIOD}, 201)
    assert (replay["recommended"], replay["policies"][1]["stock_units"]) == ("regional", 720)
    quickly("PUT", f"/replays/{replay['id']}/approval", {"policy": "regional"})


def check():
    call("PUT", "/branches/leeds", {"name": "Leeds", "minutes_from_warehouse": 180})
    call("PUT", "/branches/york", {"name": "York", "minutes_from_warehouse": 240, "hub": "leeds", "minutes_from_hub": 45})
    call("PUT", "/branches/bristol", {"name": "Bristol", "minutes_from_warehouse": 150})
    call("PUT", "/items/PSU", {"name": "Power supply", "terms": TERMS})
    movements = list(history())
    for first in range(0, len(movements), 1000):
        call("POST", "/movements", {"movements": movements[first:first + 1000]})

    replay_and_approve()
    run_sql("analyze movement")  # Postgres would do this by itself in a minute or two.
    replay_and_approve()


with_server(check)
