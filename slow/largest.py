#!/usr/bin/env python3
"""Takes the built server through the largest replay that its limits allow, up to its tasks."""
import random

from harness import call, minutes_into, record, seconds, timed, with_server

BRANCHES = [f"B{number:04}".ljust(64, "x") for number in range(1000)]
PERIOD = {"first_day": "2020-01-01", "last_day": "2020-12-31"}
COUNTED_AT = 600_000  # minutes, which is after the period


def add_network():
    for number, code in enumerate(BRANCHES):
        branch = {"name": "A branch", "minutes_from_warehouse": 60 + number}
        if number % 20:
            branch |= {"hub": BRANCHES[number - number % 20], "minutes_from_hub": 10 * (number % 20)}
        call("PUT", f"/branches/{code}", branch)
    call("PUT", "/branches/extra", {"name": "One too many", "minutes_from_warehouse": 1}, 409)


def movement(kind, ref, site, quantity, minute, **rest):
    at = minutes_into(2020, minute)
    return dict(item="PSU", kind=kind, ref=ref.ljust(64, "x"), site=site, quantity=quantity, at=at, **rest)


def history():
    """Returns 100,000 sales and transfers, with some returns and a count at each branch."""
    rng = random.Random(1)
    for number in range(80_000):
        branch, minute = rng.choice(BRANCHES), rng.randrange(2000, 500_000)
        sale = movement("sale", f"S{number}", branch, rng.choice([1, 2, 100_000]), minute)
        yield sale
        if number % 4 == 0:
            yield movement("transfer", f"T{number}", "warehouse", 1, minute - 900, to_site=branch,
                           serves=sale["ref"], arrived_at=sale["at"])
        if number % 20 == 0:
            yield movement("return", f"R{number}", branch, 1, minute + 60, sale=sale["ref"])
    for number, site in enumerate(BRANCHES + ["warehouse"]):
        yield movement("count", f"C{number}", site, rng.randrange(100_001), COUNTED_AT)


def all_tasks(query=""):
    page = timed("GET", f"/tasks?{query}")
    tasks = page["items"]
    while page.get("next"):
        page = call("GET", f"/tasks?{query}&after={page['next']}")
        tasks += page["items"]
    return tasks


def check_senders():
    """Gives 20 transfers to the warehouse and back, and repeats each request."""
    before = all_tasks()
    transfers = [task for task in before if task["kind"] == "transfer" and task["from_site"] != "warehouse"]
    chosen = transfers[:20]
    assert len(chosen) == 20

    # The warehouse has nothing to spare until it gets enough for any one of them.
    refused = timed("PUT", f"/tasks/{chosen[0]['id']}/sender", {"from_site": "warehouse"}, 409)
    assert refused["code"] == "cannot_spare"
    record([movement("receipt", "spare", "warehouse", 100_000, COUNTED_AT + 1)])

    made = []
    for old in chosen:
        task = old
        for site in ["warehouse", old["from_site"]]:
            path, body = f"/tasks/{task['id']}/sender", {"from_site": site}
            task = (call if made else timed)("PUT", path, body)
            assert (task["from_site"], task["quantity"]) == (site, old["quantity"] - old["done"])
            assert call("PUT", path, body) == task
        assert task["can_send"] == task["quantity"]
        made.append(task)
    assert all_tasks() == [task for task in before if task not in chosen] + made


def check_tasks(approval):
    """Orders every purchase, and does one unit of each task in the largest batches."""
    tasks = all_tasks()
    moves = approval["transfers"] + approval["purchases"]
    assert [{key: task[key] for key in move} for task, move in zip(tasks, moves, strict=True)] == moves

    work = []
    for task in tasks:
        made = movement("receipt", f"W{task['id']}", task["to_site"], 1, COUNTED_AT + 1, task=task["id"])
        if task["kind"] == "transfer":
            assert task["can_send"] == task["quantity"]
            made |= {"kind": "transfer", "site": task["from_site"], "to_site": task["to_site"]}
        else:
            call("PUT", f"/tasks/{task['id']}/order")
        work.append(made)

    misfit = work[0] | {"ref": "misfit", "task": 0}
    assert timed("POST", "/movements", {"movements": work[:999] + [misfit]}, 409)["field"] == "movements[999]"
    assert timed("POST", "/movements", {"movements": work[:1000]})["added"] == 1000
    record(work)
    assert [task["done"] for task in all_tasks()] == [1 for task in tasks if task["quantity"] > 1]
    on_order = sum(each["on_order"] for each in timed("GET", "/items/PSU/stock")["sites"])
    assert on_order == sum(move["quantity"] - 1 for move in approval["purchases"])
    check_senders()

    replay = call("POST", "/items/PSU/replays", {"period": PERIOD}, 201)
    assert timed("PUT", f"/replays/{replay['id']}/approval", {"policy": "regional"})["purchases"] == []


def check_refusals():
    """Puts 20,000 transfers in doubt, and ends the largest batch with a return that doesn't fit."""
    replay = call("POST", "/items/PSU/replays", {"period": PERIOD}, 201)
    vans = [movement("transfer", f"V{number:05}", "warehouse", 1, COUNTED_AT - 1, to_site=BRANCHES[number % 1000])
            for number in range(20_000)]
    record(vans[::-1])
    assert timed("GET", "/items/PSU/stock")["in_doubt"] == [van["ref"] for van in vans]
    refused = timed("PUT", f"/replays/{replay['id']}/approval", {"policy": "regional"}, 409)
    assert (refused["code"], refused["field"]) == ("arrival_needed", vans[0]["ref"])

    sale = movement("sale", "large", BRANCHES[0], 998, COUNTED_AT)
    returns = [movement("return", f"back{number}", BRANCHES[1], 1, COUNTED_AT, sale=sale["ref"])
               for number in range(999)]
    assert timed("POST", "/movements", {"movements": [sale] + returns}, 409)["field"] == "movements[999]"
    assert timed("DELETE", f"/branches/{BRANCHES[0]}", status=409)["code"] == "branch_in_use"


def check():
    add_network()
    terms = {"unit_cost": 1_000_000, "supplier_days": 365, "target_percent": 100,
             "promised_minutes": 240, "patience_minutes": 525_600}
    call("PUT", "/items/PSU", {"name": "Power supply", "terms": terms})
    movements = list(history())
    print(f"{seconds(lambda: record(movements)):5.1f} s  recording {len(movements)} movements")
    assert timed("POST", "/movements", {"movements": movements[:1000]})["repeated"] == 1000

    kept = sum({"sale": 1, "return": -1}.get(each["kind"], 0) * each["quantity"] for each in movements)
    demand = timed("GET", "/items/PSU/demand?first_day=2020-01-01&last_day=2020-12-31")
    assert demand["units"] == kept
    assert [each["purpose"] for each in demand["transfers"]] == ["customer"] * 20_000

    replay = timed("POST", "/items/PSU/replays", {"period": PERIOD}, 201)
    for policy in replay["policies"]:
        assert sum(policy["service"][outcome] for outcome in ["filled", "delayed", "missed"]) == kept
    assert [policy["met_target"] for policy in replay["policies"]] == [True, True, False]

    held = {each["site"]: each["units"] for each in timed("GET", "/items/PSU/stock")["sites"]}
    approval = timed("PUT", f"/replays/{replay['id']}/approval", {"policy": "regional"})
    for move in approval["transfers"]:
        held[move["from_site"]] -= move["quantity"]
    for move in approval["transfers"] + approval["purchases"]:
        held[move["to_site"]] += move["quantity"]
    held["warehouse"] -= approval["surplus_units"]
    assert held == {each["site"]: each["level"] for each in replay["policies"][1]["sites"]}

    for path in ["/decisions", "/travel-times", "/branches", "/items/PSU/movements"]:
        timed("GET", path)

    check_tasks(approval)
    check_refusals()
    call("POST", "/movements", {"movements": [movement("sale", "extra", BRANCHES[0], 1, 5)]})
    assert timed("POST", "/items/PSU/replays", {"period": PERIOD}, 422)["code"] == "period_too_busy"


with_server(check)
