#!/usr/bin/env python3
"""Checks that no request's time grows faster than the history that it's about.

Postgres plans by statistics that it gathers now and then, so they may know nothing of an item whose
history has just been recorded. Each time here is compared with another from the same run.
"""
import itertools
import os
import subprocess
import time
from datetime import datetime, timedelta, timezone

from harness import call, with_server

TERMS = {"unit_cost": 1, "supplier_days": 5, "target_percent": 95, "promised_minutes": 240, "patience_minutes": 4320}
PERIOD = {"first_day": "2020-01-01", "last_day": "2020-12-31"}
START = datetime(2020, 1, 1, tzinfo=timezone.utc)
numbers = itertools.count()


def run_sql(statement):
    subprocess.run(["psql", "-Xq", "-c", statement, os.environ["DATABASE_URL"]], check=True)


def movement(item, kind, ref, minute, **rest):
    at = (START + timedelta(minutes=minute)).isoformat()
    return dict(item=item, kind=kind, ref=ref, site="york", quantity=1, at=at) | rest


def record(movements):
    for first in range(0, len(movements), 1000):
        call("POST", "/movements", {"movements": movements[first:first + 1000]})


def add_item(item, sales):
    """Every fourth sale is sent for, and every tenth has a return."""
    call("PUT", f"/items/{item}", {"name": "A part", "terms": TERMS})
    movements = [movement(item, "count", "C", 500_000)]
    for number in range(sales):
        sale = movement(item, "sale", f"S{number}", 10 * number + 9, quantity=100)
        movements.append(sale)
        if number % 4 == 0:
            movements.append(movement(item, "transfer", f"T{number}", 10 * number, site="leeds", to_site="york",
                                      serves=sale["ref"], arrived_at=sale["at"]))
        if number % 10 == 0:
            movements.append(movement(item, "return", f"R{number}", 400_000, sale=sale["ref"]))
    record(movements)


def replay(item):
    return call("POST", f"/items/{item}/replays", {"period": PERIOD}, 201)


def seconds(work):
    """The best of three tries, since the machine may be busy."""
    def once():
        began = time.monotonic()
        work()
        return time.monotonic() - began
    return min(once() for _ in range(3))


def check():
    for code in ["leeds", "york"]:
        call("PUT", f"/branches/{code}", {"name": "A branch", "minutes_from_warehouse": 60})
    run_sql("alter table movement set (autovacuum_enabled = false)")
    add_item("known", sales=2000)
    run_sql("analyze movement")

    add_item("new", sales=20_000)
    unseen = seconds(lambda: replay("new"))
    run_sql("analyze movement")
    seen = seconds(lambda: replay("new"))
    assert unseen < 4 * seen + 0.25, f"a replay took {unseen:.2f} s, and {seen:.2f} s with new statistics"


with_server(check)
