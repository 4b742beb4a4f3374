#!/usr/bin/env python3
"""Replays 45,000 movements whose transfers all serve one placeholder, before and after Postgres has noticed."""
from harness import add_three_branches_and_psu, minutes_into, record, run_sql, timed, with_server

PERIOD = {"first_day": "2026-01-01", "last_day": "2026-12-31"}
MOST_SECONDS = 15  # Each takes about one, but other scripts run beside this.


def quickly(method, path, body=None, status=200):
    return timed(method, path, body, status, MOST_SECONDS)


def history():
    for site in ["warehouse", "leeds", "york"]:
        yield dict(item="PSU", kind="count", ref=site, site=site, quantity=0, at="2026-12-27T00:00:00Z")
    for number in range(15_000):
        unit = dict(item="PSU", quantity=1, at=minutes_into(2026, 10 * number))
        yield dict(unit, kind="sale", ref=f"S{number}", site="york")
        yield dict(unit, kind="transfer", ref=f"T{number}", site="warehouse", to_site="leeds", serves="STOCK")
        yield dict(unit, kind="transfer", ref=f"U{number}", site="leeds", to_site="york", serves="STOCK")


def replay_and_approve():
    assert quickly("GET", "/items/PSU/demand?first_day=2026-01-01&last_day=2026-12-31")["units"] == 15_000
    replay = quickly("POST", "/items/PSU/replays", {"period": PERIOD}, 201)
    assert (replay["recommended"], replay["policies"][1]["stock_units"]) == ("regional", 720)
    quickly("PUT", f"/replays/{replay['id']}/approval", {"policy": "regional"})


def check():
    add_three_branches_and_psu()
    record(list(history()))

    replay_and_approve()
    run_sql("analyze movement")  # Postgres would do this by itself in a minute or two.
    replay_and_approve()


with_server(check)
