# Notes

## Open questions about the spec
None.

## Rules that must always hold
1. A transfer never counts as customer demand. Each sale counts once, at the branch where the
   customer asked.
2. Every policy is replayed against the same requests, and each whole unit of them is filled,
   delayed or missed, exactly once.
3. No customer in a replay gets a part sooner than it could have traveled to them, and a lane never
   has two journeys from one hour of the clock.
4. A policy is recommended only if it met the item's service target in that replay.
5. An approval's moves leave every branch with the approved stock, once what's on order has arrived,
   and never buy what the network holds or has on order. No site is given a transfer that it can't
   spare, by an approval or by a change of sender, even when two are given at once. After a change,
   the old sender keeps the units that it was to send, so it can end above its level.
6. No moves are approved, and no sender is changed, from stock that has a transfer in doubt.
7. `can_send` never offers units that are kept for a customer.
8. A movement that's sent twice is recorded once. No more is returned than was sold, and no more is
   recorded against a task than its quantity.
9. A new approval never cancels a purchase that was ordered, even if it's done. So if its receipt is
   deleted later, it's `ordered` and on order again.
10. A change of sender replaces just one task, with one for exactly what was left of it. A repeat
    never makes a second.
11. Only planners approve. A clerk sees only the movements and tasks at, from or to their own site,
    and only its `can_send`. They record and delete only the movements at or from it. A refusal tells
    them no more of another site than README.md lists.
12. Once a token has been revoked or replaced, no request is served with it, even one that had begun
    to arrive.

## Other rules
These are the ones that neither SPEC.md nor README.md gives.

### Movements and stock
- **Times.** A movement may be up to 5 minutes ahead of the server's clock, and no earlier than 1970.
- **Repeats.** A transfer that's sent again has to have the stored `arrived_at` or none, or it gets
  `ref_taken`. An arrival is added or corrected by its own route. Posting a replay twice makes two.
  The `idempotency-key` header is ignored.
- **Returns.** A batch's returns are judged in its order, after the stored ones, and a repeat counts
  once. Their sales may be anywhere in the batch. `return_does_not_fit` comes after the batch's other
  refusals, apart from `task_does_not_fit`. A return whose sale was never recorded goes in as a receipt.
- **Counts.** A count covers all that happened up to and including its time. Of two at the same moment,
  the one recorded later stands. A transfer with no arrival is taken to have arrived as it left.

### Replays
- **Periods.** A sale belongs to the period of its own time, even if a transfer shows that the
  customer asked before it began. A return comes off its sale whenever it was made, as if those units
  had never been asked for.
- **Chains.** A chain of over 32 transfers is shown as `circular`. A transfer that isn't traced to a
  customer changes no request.
- **Journeys.** A journey's transfers may be of any items. One that took no time, or over a year, is
  ignored. A replay uses those that had arrived by the end of its period.
- **A replay** takes in every branch. It runs in whole minutes, day and night, with no opening hours.
  Requests from the same moment are served in the order of their sales.
- **The target** is a share of an item's units over all branches together, so one branch can do worse.
- **Stock levels.** Each site that holds stock is sized to fill the same share of the units that it can
  reach in time, even if fewer units would meet the target in all. If travel alone rules out the
  target, the policy is sized as if the promise were its longest journey, and is still judged by the
  real promise.
- **Ties.** Between policies with the same stock value, the one that filled more is recommended,
  then the one that missed fewer, then the shorter total wait, then the one nearer the customer.

### Approvals and tasks
- **Approvals.** A replay that's older than the item's approved replay is refused. A period that
  includes today goes out of date with the next sale in it. `arrival_needed` comes after every other
  refusal but `count_needed`, which is also given if the stock is only too large to value with what's on
  order. An approval that's already made is returned whatever is in doubt.
- **Moves.** A shortage is met from its own region, then from other branches, then from the
  warehouse, and only then bought.
- **Tasks.** Cancelling one that's done leaves it `done`, until one of its movements is deleted. A
  cancelled task can still be read after its branch is deleted, and belongs to any later branch with
  that code. A filter that names an unknown item or site lists nothing. A movement may be dated before
  its task's approval.
- **On order.** Only a receipt that names a purchase takes units off `on_order`. If a delivery is
  recorded without its task, or only counted, it's counted twice until the purchase is cancelled.
- **Kept units** are all of the transfer's, whether or not it has arrived. What it serves frees them
  all, whatever its own quantity and time. If that's deleted, they're kept again. The 7 days are 168
  hours by the server's clock.
- **Another sender** is refused with `unknown_site`, `cannot_change_sender`, `arrival_needed` and
  `cannot_spare`, in that order. A repeat gets none of them, even once its branch has been deleted. Any
  of the item's transfers that's in doubt stops a change, but another site's stock being below zero
  doesn't. A task is given away once, so a later change is made to the new task, which may go back to
  the first sender. A branch that was added after the approval has an approved level of 0.

### Accounts
- **Admins.** `ADMIN_TOKEN` signs in as account 1, and only ends when that setting is changed. Revoking
  that account's token ends one that was issued to it, and gets 409 `set_at_startup` if there's none.
  Tokens and accounts that an admin made outlast the admin's own token.
