# Keep It Here or Centrally

Slow-selling parts that sit in every branch tie up money. This service tells a parts distributor
which items belong in every branch, and which can be held once for a region or at the central
warehouse. It's an HTTP service that keeps its data in Postgres.

Branch staff record their sales, returns and transfers. The service traces each transfer back to the
branch where the customer asked, and replays that demand under local, regional and central stocking.
A planner compares stock value with waiting time, and approves a policy for the item. The moves that
adopt it become tasks, which the branches follow until they're done.

## Starting the server

You need Stet, curl, and Postgres 14 or later. These commands build the server, start it on a new,
empty database, and wait until it answers `ok` at http://127.0.0.1:8080.

```sh
stet build
export ADMIN_TOKEN=$(openssl rand -hex 16)
DATA=$(mktemp -d) kit/bin/with-database tmp/main > server.log 2>&1 &
curl -s --retry 30 --retry-delay 1 --retry-connrefused -w '\n' 127.0.0.1:8080/healthz
```

To keep the data from one run to the next, leave out `DATA`. To use your own database, set
`DATABASE_URL` and run `tmp/main`. You can also set `HOST`, `PORT` and `HOSTS`, which lists the names
that the server answers to.

## Deciding where to keep an item

Run these steps in the same shell. Each reply is one line of JSON, which is spread over several here.

**1. Describe the branches and the item.** York is in Leeds's region. The power supply costs 120.00,
and 95% of its units should reach the customer within 240 minutes. Each reply repeats what was saved.

```sh
api() {
  curl -s -X "$1" "127.0.0.1:8080$2" -d "$3" \
    -H "Authorization: Bearer $ADMIN_TOKEN" -H "Content-Type: application/json"
  echo
}

api PUT /branches/leeds '{"name": "Leeds", "minutes_from_warehouse": 180}'
api PUT /branches/york '{"name": "York", "minutes_from_warehouse": 240, "hub": "leeds", "minutes_from_hub": 45}'
api PUT /branches/bristol '{"name": "Bristol", "minutes_from_warehouse": 150}'
api PUT /items/PSU '{"name": "Power supply", "terms": {"unit_cost": 120.00, "supplier_days": 5,
  "target_percent": 95, "promised_minutes": 240, "patience_minutes": 4320}}'
```

**2. Record what happened.** Leeds counted 3, and sent one to York for a customer, who bought it.

```sh
api POST /movements '{"movements": [
  {"item": "PSU", "ref": "C1", "kind": "count", "site": "leeds", "quantity": 3, "at": "2026-01-02T09:00:00Z"},
  {"item": "PSU", "ref": "T1", "kind": "transfer", "site": "leeds", "to_site": "york", "serves": "S1",
   "quantity": 1, "at": "2026-03-02T10:00:00Z"},
  {"item": "PSU", "ref": "S1", "kind": "sale", "site": "york", "quantity": 1, "at": "2026-03-02T11:00:00Z"}]}'
```
```json
{"added": 3, "repeated": 0}
```

**3. Look at the demand.** The transfer and the sale are one request, which was made in York at 10:00.

```sh
api GET '/items/PSU/demand?first_day=2026-01-01&last_day=2026-12-31'
```
```json
{"units": 1,
 "requests": [{"sale": "S1", "branch": "york", "asked_at": "2026-03-02T10:00:00.000Z", "units": 1}],
 "transfers": [{"transfer": "T1", "left_at": "2026-03-02T10:00:00.000Z", "purpose": "customer",
                "sale": "S1", "branch": "york"}]}
```

**4. Replay the year, and compare the policies.** All three meet the target, and `central` is
recommended because it needs the least stock. The replay's own reply has every site's figures, so this
shows the summary instead. `GET /replays/1` has the rest.

```sh
api POST /items/PSU/replays '{"period": {"first_day": "2026-01-01", "last_day": "2026-12-31"}}' > /dev/null
api GET /decisions
```
```json
{"items": [{"item": "PSU", "approved": null, "latest_replay_id": 1, "recommended": "central", "policies": [
  {"policy": "local", "met_target": true, "stock_value": 360.00, "mean_wait_minutes": 0},
  {"policy": "regional", "met_target": true, "stock_value": 240.00, "mean_wait_minutes": 45},
  {"policy": "central", "met_target": true, "stock_value": 120.00, "mean_wait_minutes": 240}]}]}
```

**5. Approve a policy.** Leeds is to send its other two units to the warehouse, which needs only one.

```sh
api PUT /replays/1/approval '{"policy": "central"}'
```
```json
{"replay_id": 1, "item": "PSU", "policy": "central", "met_target": true, "is_current": true,
 "approved_by": 1, "approved_at": "…",
 "transfers": [{"from_site": "leeds", "to_site": "warehouse", "quantity": 2}],
 "purchases": [], "surplus_units": 1, "surplus_value": 120.00}
```

**6. Follow the task.** That move is now task 1, and both of its units can go today. It's done once
Leeds records a transfer of them with `"task": 1`.

```sh
api GET /tasks/1
```
```json
{"id": 1, "item": "PSU", "replay_id": 1, "kind": "transfer", "from_site": "leeds", "to_site": "warehouse",
 "quantity": 2, "done": 0, "state": "open", "can_send": 2}
```

## Routes

Callers send a bearer token, and `ADMIN_TOKEN` is the first admin's. A *clerk* works at one site, and
sees only the movements at, from or to it. They record and delete those at or from it, so a transfer's
receiver gets 403, even for a repeat. Either end may record its arrival. A *planner* can do everything
but manage accounts, which takes an *admin*.

| Route | Who | What it does |
|-|-|-|
| `PUT`, `DELETE /branches/:code` | planner | Adds, changes or deletes a branch. One with no `hub` is a hub. |
| `PUT /items/:sku` | planner | Adds an item, or replaces its terms. |
| `GET /branches`, `/items`, `/items/:sku` | clerk | Shows the network and the catalog. |
| `POST /movements` | clerk | Records all of a batch, or none of it. |
| `GET /items/:sku/movements` | clerk | Lists the item's movements in order of time. |
| `GET`, `DELETE /items/:sku/movements/:ref` | clerk | Shows or deletes one. To correct a mistake, delete it and record it again. |
| `PUT /items/:sku/movements/:ref/arrival` | clerk | Sets a transfer's `arrived_at`. |
| `GET /items/:sku/stock` | planner | Shows each site's units, which are its last count and what has come and gone since. It also has `on_order` and `in_doubt`. |
| `GET /items/:sku/demand` | planner | Shows a period's requests, and where each transfer was traced to. |
| `GET /travel-times` | planner | Shows each lane's planned and real minutes. |
| `POST /items/:sku/replays`, `GET /replays/:id` | planner | Runs or shows a replay, with each policy's stock and service, in all and by site. |
| `GET /decisions` | planner | Lists each item's latest replay and approved policy. It takes `?recommended=central`. |
| `PUT`, `GET /replays/:id/approval` | planner | Approves one `policy` of a replay, or shows the approval. One that missed the target needs `accept_missed_target`. |
| `GET /items/:sku/policy` | planner | Shows the approval that's in force, with its moves. |
| `GET /tasks` | clerk | Lists the open and ordered tasks by id. It takes `item`, `from_site` and `to_site`, and `state` to list that state instead. |
| `GET /tasks/:id` | clerk | Shows a task. A clerk sees only those from or to their site, here and in the list. |
| `PUT /tasks/:id/order` | planner | Marks a purchase as placed with the supplier. |
| `PUT /tasks/:id/sender` | planner | Gives a transfer to `from_site`, and returns the new task. |
| `DELETE /tasks/:id` | planner | Cancels a task. It can still be read, and its movements stay. |
| `GET`, `POST /accounts` | admin | Lists the accounts, or adds one with a `name`, a `role` and a clerk's `site`. |
| `POST`, `DELETE /accounts/:id/token` | admin | Issues a token, or revokes it. `ADMIN_TOKEN` can't be revoked. |

A movement's `kind` is `sale`, `return` (which names its `sale`), `transfer`, `receipt` (from a
supplier) or `count`. Its `ref` is unique for the item across all sites, so sending it again is safe.
Paged lists take `limit` and `after`.

## How it decides

These are the main rules, and NOTES.md has the finer ones.

- **Demand** is sales, less what was returned. A transfer's `serves` names the sale that it's for, or
  the transfer that takes it onward, and they can be recorded in any order. The customer is taken to
  have asked by the time that the first of those transfers left.
- **Policies.** `local` holds stock in every branch, `regional` in each hub, and `central` at the site
  called `warehouse`. Each such site gets at least one unit, and more if the target needs them. A unit
  that's sold is reordered at once, and takes `supplier_days` plus the journey from the warehouse.
- **A journey** is a lane's timed transfers that arrived in the same hour of the clock (UTC), and is as
  slow as the slowest of them. That's the rule's limit: a van that's booked in across the hour counts twice.
- **Travel** takes the median of a lane's last 15 journeys, or the planned time until it has 3. While
  a branch's lane from the warehouse has under 3, and both lanes by way of its hub have 3 or more, it
  takes the sum of their minutes, but no less than its planned time and no more than 365 days. Its
  `journeys` still counts only direct ones. Time spent waiting at the hub isn't counted, so the sum can
  be too low.
- **A unit** is *filled* if it reaches the customer within `promised_minutes`, *delayed* if within
  `patience_minutes`, and otherwise *missed*. Waiting times leave out the missed units.
- **The recommendation** is the policy with the least stock value among those that filled
  `target_percent` of the units. It's null if none did, or if there was no demand.
- **A transfer is in doubt** if it has no arrival, and its destination's last count is at or after the
  time it left, but less than 48 hours after. The stock takes that count to have included it, and lists
  it in `in_doubt`, by time left and then by reference. Its arrival settles it, and so does a later
  count that's 48 hours or more after it left. That's the rule's limit: if a van is still on the road
  at such a count, its units drop out of the stock with no warning until its arrival is recorded, and
  an approval may buy them again.

## Limits to know about

- There can be 1,000 branches, 1,000 movements in a batch, and 100,000 units in a movement. One item's
  replay can have 100,000 sales and transfers, and then takes a second or two.
- A period's days are in UTC. A sale at `2026-04-01T00:00:00+01:00` is in March.
- A customer who left with nothing isn't recorded, so a replay doesn't see that demand.
- A transfer of any age moves a request back. A mistyped year or a wrong `serves` can spread out
  requests that came together, and a policy then seems to need less stock.
- An approved policy isn't marked when its item's terms change. It still shows `met_target` and
  `is_current`, and `/decisions` keeps its recommendation, so run a new replay.
- An approval changes no stock. Staff record each move as it's made.
- A transfer that doesn't name its task leaves the task open, so its units could be sent twice.
- `can_send` counts units that are still on a van to the sender. It goes by the stock as it's shown,
  even while a transfer is in doubt.
- The receiver doesn't confirm a transfer, and nothing says who recorded it or its arrival.
- A branch that has movements can't be deleted, so there's no way yet to close one that has a history.

## How tasks work

Each move of a new approval is a task, with ids in the order listed, transfers first. It shows `id`,
`item`, `replay_id`, `kind` (`transfer` or `purchase`), a transfer's `from_site`, `to_site`,
`quantity`, `done` and `state`. The state is the first that applies of `done` (nothing is left),
`cancelled`, `ordered` and `open`. Approvals from before there were tasks have none.

- **Doing one.** A receipt, or a transfer without `serves`, may name a `task`. `done` is the units of
  the movements that name it, so deleting one gives them back. A new movement fits if the task is open
  or ordered, is for the same item, and has enough left after the batch's earlier movements. A transfer
  needs a transfer with the same two sites, and a receipt a purchase for its site. A repeat counts
  once, whatever its task's state.
- **`can_send`** says how much of an open transfer can go today. The sender's stock, less its approved
  level and the units kept for customers, is shared among its open transfers of the item, lowest id
  first. Only planners and the sender's clerks see it, and it refuses no movement.
- **Kept units.** A transfer with `serves` keeps its units for the customer at its destination, until 7
  days after it left. That ends sooner once what it serves is recorded, as a sale at that site or a
  transfer from it. Any `serves` keeps units, even a placeholder such as `STOCK`. The stock's figures and
  an approval's moves still count them, so a move may send units that `can_send` holds back.
- **`on_order`** is what's left of a site's ordered purchases. The stock's other figures leave it out.
  An approval plans as if it had arrived, so a move may send units that `can_send` still holds back.
- **Another sender.** A planner can give what's left of an open transfer to another site. That cancels
  it alone, and makes a new open task with the same `item`, `replay_id` and `to_site`, and a later id.
  The old one keeps its `done` and its movements, and deleting one doesn't change the new task. The
  stock and the approval's moves stay as they were. A repeat returns the task that was made, as it is now.
- **The new sender has to be able to spare** all that's left. It can spare its stock and `on_order`, less
  its approved level, what's left of its open transfers of the item, and the units kept for customers.
  If its stock is below zero, it can spare nothing.
- **A new approval** cancels the item's earlier tasks, except purchases that were ordered, even if
  they're done.

## Refusals

Errors are `{"error", "code", "field"}`, and `error` begins with the field if there is one. These are
among the 409s:

| Code | When | `field` |
|-|-|-|
| `return_does_not_fit` | A batch has a return that doesn't fit its sale | The first, as `movements[3]` |
| `task_does_not_fit` | A batch has a new movement that doesn't fit its task, and nothing else is wrong | The first, as `movements[3]` |
| `cannot_order` | A task is ordered that isn't an open or ordered purchase | |
| `cannot_change_sender` | A task that isn't an open transfer is given to a site, or the site is its sender or its receiver | |
| `cannot_spare` | A transfer is given to a site that can't spare what's left of it | |
| `unknown_site` | A movement, a clerk's account or a change of sender names a site that doesn't exist | Where it was named |
| `has_returns` | A sale is deleted before its returns | |
| `branch_in_use` | A branch is deleted while movements, accounts, other branches or open or ordered tasks refer to it. It says which | |
| `over_quota` | A branch is added when there are 1,000 | |
| `already_approved` | A replay is approved again with another policy | |
| `out_of_date` | What was replayed has changed before its approval | |
| `arrival_needed` | A transfer is in doubt at a new approval or change of sender | The first one's reference |
| `count_needed` | A site's stock is below zero at a new approval, or too large to value | The site |

A period with over 100,000 sales and transfers gets 422 `period_too_busy`.

## What a clerk can learn of other sites

A clerk is never shown another site's movement. But a reference is unique across all sites, and any
site can take a return, so what's accepted or refused tells them three things:

- That a reference is in use for an item (`ref_taken`).
- Whether a return fits. One that doesn't gets the same refusal whether there's no such sale, it's too
  early or it's for too many units. A clerk who knows or guesses a sale's reference can still find its
  time, and how many units are left to return, by trying returns. The refusal says which of a
  batch's returns was the first not to fit, so none of those tries has to be recorded.
- That one of their own sales has a return elsewhere, since it then can't be deleted.

Those answers don't say which site has the movement, or anything more of one that isn't a sale. But
both ends of a transfer see its `serves`, so a branch that sends a part learns the reference of the
sale that it's for, and its branch.

A task shows both its sites to each of them, and gaps in the ids show how many tasks other sites have
had. `task_does_not_fit` has the same words whatever the reason, even for another site's task. How
long a reply takes isn't hidden from a clerk.

## What's proved, and what's tested

The planning itself is proved, for every input: that a transfer adds no demand, that every policy is
replayed against the same requests, that a recommended policy met the target, and that the moves reach
the approved stock. Reading the records from the database, choosing stock levels, and saving and showing
the answers are only tested. `stet prove` checks the proofs, and `stet test --scripts` runs the tests.

### Proved

These rules are proved of the functions in src/planning/, whenever they return an answer. Those
functions are handed the sales, returns, travel times, stock, orders and tasks. Working those out from
the database is only tested.

- **Demand.** Each of the period's sales that wasn't wholly returned is exactly one request, at the
  sale's branch, for the units that were kept, and no later than the sale. There are no others,
  whatever the transfers are. Tracing, and so how much earlier a customer asked, is only tested.
- **Order.** A replay serves each request once, in order of time, with its own minute, units and journey.
- **A shelf,** which is one site's stock in a replay, fills exactly the units that it can deliver within
  the promise, and misses exactly those that it can't within the customer's patience. A unit that's gone
  can't be used again until its replacement arrives. Which shelf serves a branch, its starting level,
  its time to restock and that it's the same shelf from one request to the next are only tested.
- **A replay.** Every policy is replayed against the same requests. Its filled, delayed and missed
  units add up to those asked for, in all and at each branch. Over all branches, those three figures and
  the total wait are what its shelves did. How they're split among the branches is only tested.
- **Travel.** A branch that's further from its stock than the promise allows has nothing filled. Every
  branch's total wait is at least its journey for each unit that its customers got. Each unit's exact
  wait, and the longest wait, are only tested.
- **A policy's figures.** `met_target` is true exactly if there was demand and the target's share was
  filled. `stock_units` is the sum of its sites' levels, `stock_value` is what those cost, and
  `mean_wait_minutes` is the total wait over the units served, rounded up.
- **The recommendation** met the target, and no other policy that did has a lower stock value, or
  would win a tie as NOTES.md ranks them. If any did, one is recommended. That compares the policies at
  the stock levels shown, and choosing those is only tested. Each site is sized by itself, so a policy
  could sometimes meet the target with much less stock.
- **An approval's moves** leave each site at exactly its level once its orders have arrived, with the
  surplus at the warehouse. No site sends more than it will then have to spare, and just what the
  network neither holds nor has on order is bought. No moves are planned if a site's stock, without its
  orders, is below zero. That the site taken for the warehouse is the real one, and which site supplies
  which, are only tested.
- **Fitting a task.** The check of a batch finds the first movement that doesn't fit its task, if there
  is one. A batch that passes it takes no task past its quantity. Telling which movements are repeats,
  and which sites a movement is from and to, is only tested.
- **`can_send`.** Each of a sender's transfers gets the spare units that the earlier ones leave, up to
  what it needs, and a sender that sends any of them still has its level and the units kept for
  customers. Finding its stock, its level and those units, and the transfers' order, are only tested.
- **Another sender.** A task can be offered to a site exactly if it's an open transfer and the site is
  at neither end, and the offer is of just the units that are left. The site can spare them exactly if
  its stock isn't below zero, and it would still have its level and its customers' units once its orders
  had come and all its transfers had gone. Recognizing a repeat, and that no other task is cancelled,
  are only tested.

Three more are proved of the server:

- On every route, moves are only planned in a transaction that has read an item's stock, looked for its
  transfers in doubt, and found none. Finding them, and that the moves start from that stock, are only
  tested.
- The function that changes a sender only succeeds if it found none of the item's transfers in doubt,
  and the check of what can be spared passed for all that's left. That the check gets the new sender's
  own figures, and that two changes at once can't use the same units, are only tested.
- The function that adds `can_send` to tasks only adds it for a caller who acts for the sender. Which
  sites a caller acts for, and which tasks they see, are only tested.

### Checked at run time

- The database checks on every write that a reference is used once, that no more is returned than was
  sold, that only a movement's arrival changes, that a replay is approved once, and that a task's
  `done` is its movements' units and no more than its quantity.
- When a sender is changed, the database checks that the old task is cancelled, that the new one is for
  exactly what was left of it, and that it's the only one to replace it.
- Each approval checks that the saved replay has the network's sites, and that their codes differ.

### Only tested

The SQL and the routes are otherwise only tested, in these ways:

- On generated histories, the server has to agree with plain models (src/model.tests) on stock, the
  transfers in doubt, a period's requests and traces, a saved replay with its travel times, and an
  approval's moves.
- Those moves have to fit simulated shelves, whichever arrivals were recorded, if counts are right and
  no van takes over 48 hours (src/doubt.tests).
- On generated vans, each lane's journeys and minutes have to be the model's (src/travel.tests).
- Each reply to clerks who act at random has to be exactly a plain list's (src/ledger.tests). Another
  test looks through the routes for any sign of another branch's sale (src/access.tests).
- As planners and clerks work at random, each caller's tasks, `can_send` and `on_order`, and the reply
  to each change of sender, have to be a plain board's (src/board.tests).
- A request that would break one of the database's links gets a code (src/links.tests).
- No route serves a token that was revoked while its request was arriving (src/accounts.tests).
- The built server accepts a batch, a quantity, a period and a network at their limits, and refuses one
  more (test/limits.py). The six steps above have to give the replies shown (test/readme.py, which needs
  curl).
- A replay stays quick if every transfer serves one placeholder (test/placeholder.py, which needs psql).
- Requests are about as quick for an item that Postgres has no statistics on, or whose movements mostly
  name one reference or task, and recording doesn't slow as movements pile up
  (`slow/run slow/growth.py`, which needs psql too, and isn't run by CI).
- The largest network and history go through the built server (`slow/run slow/largest.py`, not run by CI).
- Who may use each route, out-of-date replays, and choosing stock levels have tests of their own.
