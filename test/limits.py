#!/usr/bin/env python3
"""Takes the built server up to each of README.md's limits, and one past it."""
from harness import add_three_branches_and_psu, call, minutes_into, record, timed, with_server

MARCH = {"first_day": "2026-03-01", "last_day": "2026-03-31"}
MINUTES_BEFORE_MARCH = (31 + 28) * 24 * 60


def receipt(ref, quantity=1):
    return dict(item="PSU", kind="receipt", ref=ref, site="york", quantity=quantity, at="2026-04-02T12:00:00Z")


def sale_in_march(number):
    at = minutes_into(2026, MINUTES_BEFORE_MARCH + number // 3)
    return dict(item="PSU", kind="sale", ref=f"S{number}", site="york", quantity=1, at=at)


def check_batch_size():
    receipts = [receipt(f"G{number}") for number in range(1001)]
    call("POST", "/movements", {"movements": receipts}, 400)
    assert call("POST", "/movements", {"movements": receipts[:1000]})["added"] == 1000


def check_quantity():
    call("POST", "/movements", {"movements": [receipt("large", 100_001)]}, 400)
    assert call("POST", "/movements", {"movements": [receipt("large", 100_000)]})["added"] == 1


def check_busy_period():
    record([sale_in_march(number) for number in range(100_000)])
    assert timed("POST", "/items/PSU/replays", {"period": MARCH}, 201)["requests"] == 100_000

    sale = sale_in_march(100_000)
    for extra in [sale, sale | {"kind": "transfer", "to_site": "leeds"}]:
        record([extra])
        replay = timed("POST", "/items/PSU/replays", {"period": MARCH}, 422)
        demand = timed("GET", "/items/PSU/demand?first_day=2026-03-01&last_day=2026-03-31", status=422)
        assert replay["code"] == demand["code"] == "period_too_busy"
        call("DELETE", f"/items/PSU/movements/{extra['ref']}", status=204)


def check_branch_count():
    branch = {"name": "A branch", "minutes_from_warehouse": 60}
    for number in range(1000 - 3):
        call("PUT", f"/branches/B{number}", branch)
    assert call("PUT", "/branches/extra", branch, 409)["code"] == "over_quota"
    assert call("PUT", "/branches/B0", branch | {"name": "Renamed"})["name"] == "Renamed"
    assert len(call("GET", "/branches")["items"]) == 1000


def check():
    add_three_branches_and_psu()
    check_batch_size()
    check_quantity()
    check_busy_period()
    check_branch_count()


with_server(check)
