#!/usr/bin/env python3
"""Checks that no request's time grows faster than the history that it's about.

Postgres plans by statistics that it gathers now and then, so they may know nothing of an item whose
history has just been recorded, or may be all about one value that a great many movements share.
Each time here is compared with another from the same run.
"""
import itertools
from datetime import datetime, timezone

from harness import TERMS, call, minutes_into, record, run_sql, seconds, with_server

PERIOD = {"first_day": "2020-01-01", "last_day": "2020-12-31"}
numbers = itertools.count()


def movement(item, kind, ref, minute, **rest):
    return dict(item=item, kind=kind, ref=ref, site="york", quantity=1, at=minutes_into(2020, minute)) | rest


def sale(item, number):
    return movement(item, "sale", f"S{number}", 10 * number + 9, quantity=100)


def add_item(item, sales):
    """Every fourth sale is sent for. Every tenth has a return, and a part that Leeds is keeping for a customer."""
    call("PUT", f"/items/{item}", {"name": "A part", "terms": TERMS})
    movements = [movement(item, "count", site, 500_000, site=site, quantity=units)
                 for site, units in [("leeds", 9), ("york", 1)]]
    now = datetime.now(timezone.utc).isoformat()
    movements.append(movement(item, "count", "warehouse", 0, site="warehouse", quantity=9, at=now))
    for number in range(sales):
        sold = sale(item, number)
        movements.append(sold)
        if number % 4 == 0:
            movements.append(movement(item, "transfer", f"T{number}", 10 * number, site="leeds", to_site="york",
                                      serves=sold["ref"], arrived_at=sold["at"]))
        if number % 10 == 0:
            movements.append(movement(item, "return", f"R{number}", 400_000, sale=sold["ref"]))
            movements.append(movement(item, "transfer", f"K{number}", 0, site="warehouse", to_site="leeds",
                                      serves=f"uncollected{number}", at=now))
    record(movements)


def work_on(item, sales):
    """Returns each request that reads or writes an item's movements, by name."""
    def replay_and_approve():
        replay = call("POST", f"/items/{item}/replays", {"period": PERIOD}, 201)
        call("PUT", f"/replays/{replay['id']}/approval", {"policy": "local"})

    def take_back():
        record([movement(item, "return", f"back{next(numbers)}", 400_000, sale=f"S{sales - 1 - number}")
                for number in range(min(sales, 1000))])

    def send_again():
        record([sale(item, number) for number in range(min(sales, 1000))])

    def read(path):
        return lambda: call("GET", path)

    return {
        "a replay and its approval": replay_and_approve,
        "a batch of returns": take_back,
        "a repeated batch": send_again,
        "the demand": read(f"/items/{item}/demand?first_day=2020-01-01&last_day=2020-12-31"),
        "the stock": read(f"/items/{item}/stock"),
        "a page of movements": read(f"/items/{item}/movements"),
        "its tasks": read(f"/tasks?item={item}"),
        "the travel times": read("/travel-times"),
    }


def best_seconds(work):
    """The best of two tries, since the machine may be busy."""
    return min(seconds(work), seconds(work))


def slow_on_a_new_item(known):
    """Records a long history while Postgres's statistics and plans are those of the table before it."""
    small, large = f"small{next(numbers)}", f"large{next(numbers)}"
    add_item(small, sales=2)
    run_sql("analyze movement")
    for _ in range(30):  # After a few calls, a connection may keep one plan for every item.
        for work in work_on(small, sales=2).values():
            work()

    add_item(large, sales=20_000)
    works = work_on(large, sales=20_000)
    unseen = {name: best_seconds(work) for name, work in works.items()}
    run_sql("analyze movement")
    seen = {name: best_seconds(work) for name, work in works.items()}
    return [f"after {known}, {name} took {unseen[name]:.2f} s, and {seen[name]:.2f} s with new statistics"
            for name in works if unseen[name] > 4 * seen[name] + 0.25]


def add_many_small_items():
    run_sql("""
        insert into item select 'tiny' || n, 'A part', 1, 5, 95, 240, 4320 from generate_series(1, 10000) n;
        insert into movement (item, ref, kind, site, quantity, at)
        select 'tiny' || n, ref, 'sale', 'york', 1, '2020-01-01'
        from generate_series(1, 10000) n, unnest(array['S0', 'S1', 'S2']) ref""")


# Each kind of movement, with all that a great many of them could have in common.
PILES = {
    "sale": {},
    "return": {"sale": "S"},
    "transfer": {"site": "leeds", "to_site": "york", "serves": "S", "arrived_at": "2020-06-01T00:00:00Z"},
    "receipt": {},
    "count": {},
}


def slow_on_a_pile(kind):
    """Records a batch before and after 15,000 like it. Those are all at one time, which is quicker."""
    call("PUT", f"/items/{kind}", {"name": "A part", "terms": TERMS})
    record([movement(kind, "sale", "S", 0, quantity=100_000)])

    def add(minutes):
        record([movement(kind, kind, f"M{next(numbers)}", minute, **PILES[kind]) for minute in minutes])

    first = best_seconds(lambda: add(range(1000)))
    add([0] * 15_000)
    later = best_seconds(lambda: add(range(1000)))
    return [f"1,000 {kind}s took {first:.2f} s, and later {later:.2f} s"] if later > 4 * first + 0.25 else []


# Each column that movements are looked up by, with the nth of a great many that are alike in it.
SENT = {"kind": "transfer", "site": "leeds", "to_site": "york"}
LOPSIDED = {
    "serve a placeholder": lambda n: SENT | {"serves": "STOCK"},
    "serve one of three placeholders": lambda n: SENT | {"serves": f"STOCK{n % 3}"},
    "serve one sale": lambda n: SENT | {"serves": "large"},
    "return one sale": lambda n: {"kind": "return", "sale": "large"},
    "do one task": lambda n: {"kind": "receipt", "task": 3},
    "come in one van": lambda n: SENT | {"arrived_at": "2020-06-01T00:00:00Z"},
}


def times_with_statistics(nth):
    """Times each request on a database whose movements are mostly made by `nth`, once Postgres knows that."""
    item, sales = f"lopsided{next(numbers)}", 3000
    call("PUT", f"/items/{item}", {"name": "A part", "terms": TERMS})
    replay = call("POST", f"/items/{item}/replays", {"period": PERIOD}, 201)
    call("PUT", f"/replays/{replay['id']}/approval", {"policy": "local", "accept_missed_target": True})
    # That made tasks 1 and 2.
    run_sql(f"""
        insert into task (item, replay_id, to_site, quantity, is_ordered)
        select '{item}', {replay['id']}, 'york', 100000, true from generate_series(1, 1000)""")
    record([movement(item, "count", site, 500_000, site=site) for site in ["leeds", "york"]]
           + [movement(item, "sale", "large", 0, quantity=100_000)]
           + [sale(item, number) for number in range(sales)]
           + [movement(item, ref=f"M{number}", minute=number, **nth(number)) for number in range(15_000)])

    def do_tasks():
        record([movement(item, "receipt", f"G{next(numbers)}", 0, task=task) for task in range(3, 1003)])

    run_sql("analyze movement")
    works = work_on(item, sales) | {"a batch for many tasks": do_tasks}
    times = {name: best_seconds(work) for name, work in works.items()}
    run_sql("delete from movement; delete from task")
    run_sql("alter sequence task_id_seq restart")
    run_sql("vacuum full movement")
    return times


def slow_on_lopsided_histories():
    even = times_with_statistics(lambda n: SENT | {"serves": f"S{n}"})
    return [f"if most movements {shape}, {name} took {took:.2f} s, and otherwise {even[name]:.2f} s"
            for shape, nth in LOPSIDED.items()
            for name, took in times_with_statistics(nth).items() if took > 4 * even[name] + 0.25]


def check():
    call("PUT", "/branches/leeds", {"name": "A hub", "minutes_from_warehouse": 60})
    call("PUT", "/branches/york", {"name": "A branch", "minutes_from_warehouse": 60, "hub": "leeds", "minutes_from_hub": 9})
    run_sql("alter table movement set (autovacuum_enabled = false)")

    slow = slow_on_lopsided_histories()
    slow += slow_on_a_new_item("a few movements")
    slow += slow_on_a_new_item("one large item")
    add_many_small_items()
    slow += slow_on_a_new_item("many small items")
    for kind in PILES:
        slow += slow_on_a_pile(kind)
    assert not slow, "\n".join(slow)


with_server(check)
