# Notes

## Open questions about the spec
None.

## Rules that must always hold
1. A transfer never counts as customer demand. Each sale counts once, at the branch where the
   customer asked.
2. Every policy is replayed against the same requests, and each whole unit of them is filled,
   delayed or missed, exactly once.
3. No customer in a replay gets a part sooner than it could have traveled to them.
4. A policy is recommended only if it met the item's service target in that replay.
5. The moves leave every branch with the approved stock, once what's on order has arrived. They never
   send what a site neither has nor has on order, and never buy what the network holds or has on order.
   That covers a change of sender, though the old sender then keeps the units that it was to send.
6. A movement that's sent twice is recorded once, and no more is returned than was sold.
7. Branch staff see and record only their own branch's movements, and only planners approve. A
   refusal tells them no more of another site than README.md lists.
8. Once a token has been revoked or replaced, no request is served with it, even one that had begun
   to arrive.
9. No moves are approved, and no sender is changed, from stock that has a transfer in doubt.
10. A clerk can't record or delete a transfer out of another site.
11. No more units are recorded against a task than its quantity.
12. A clerk never sees another site's `can_send`, or a task that's neither from nor to their site.
13. A new approval doesn't cancel a purchase that was ordered, even if it's done. So if its receipt is
    deleted later, it's `ordered` and on order again.
14. When a transfer is given another sender, the new task is for exactly what was left of the old one,
    and a repeat never makes a second.
15. Changing one task's sender cancels no other task.
16. A lane never has two journeys from one hour of the clock.
17. `can_send` never offers units that are kept for a customer.
18. A transfer is never given to a site that can't spare it, even when two are given at once.

## Other rules
- **Demand.** Returned units come off their sale's request, as if they had never been asked for. A
  customer who left with nothing isn't recorded, so that demand isn't seen.
- **The target** is a share of an item's units over all branches together, so one branch can do worse.
  With no demand, no policy meets it and none is recommended.
- **Stock levels.** Each site that holds stock is sized by itself, to fill the same share of the units
  that it can reach in time, even if fewer units would meet the target in all. If travel alone rules
  out the target, the policy is sized as if the promise were its longest journey, and is still judged
  by the real promise.
- **Ties.** Between policies with the same stock value, the one that filled more is recommended,
  then the one that missed fewer, then the shorter total wait, then the one nearer the customer.
- **Time.** A replay runs in whole minutes, day and night, with no opening hours. Requests from the
  same moment are served in the order of their sales. A movement may be up to 5 minutes ahead of the
  server's clock, and no earlier than 1970.
- **Periods.** A sale belongs to the period of its own time, even if a transfer shows that the
  customer asked before it began. A return comes off its sale whenever it was made.
- **Chains.** A chain of over 32 transfers is shown as `circular`. A transfer that isn't traced to a
  customer changes no request.
- **Returns.** Any site can take one, for any branch's sale. A sale can't be deleted before its
  returns. A return whose sale was never recorded goes in as a receipt. A batch's returns are
  judged in its order, after the stored ones, and a repeat counts once. Their sales may be anywhere in
  the batch. `return_does_not_fit` comes after the batch's other refusals.
- **Transfers.** The receiver doesn't confirm one, and nothing says who recorded it or its arrival.
- **Stock** comes from the receipts and counts that staff record, with the other movements. A count
  covers all that happened up to and including its time. Of two at the same moment, the one recorded
  later stands. A transfer with no arrival is taken to have arrived as it left, even while it's in
  doubt.
- **On order.** Only a receipt that names a purchase takes units off `on_order`. If a delivery is
  recorded without its task, or only counted, it's counted twice until the purchase is cancelled. An
  approval gets `count_needed` if the stock is too large to value with or without what's on order.
- **Tasks.** Cancelling one that's done leaves it `done`, until one of its movements is deleted. A
  cancelled task can still be read after its branch is deleted, and belongs to any later branch with
  that code. A filter that names an unknown item or site lists nothing. A movement may be dated before
  its task's approval. `can_send` goes by the stock as it's shown, even while a transfer is in doubt.
- **Kept units** are all of the transfer's, whether or not it has arrived, and come on top of the site's
  level. What it serves frees them all, whatever its own quantity and time. If that's deleted, they're
  kept again. The 7 days are 168 hours by the server's clock.
- **Another sender** is refused with `unknown_site`, `cannot_change_sender`, `arrival_needed` and
  `cannot_spare`, in that order, and a repeat gets none of them. Any of the item's transfers that's in
  doubt stops it, but another site's stock being below zero doesn't. A task is given away once, so a
  later change is made to the new task, which may go back to the first sender. A repeat gets the task
  that was made even once its branch has been deleted.
- **A branch that's added after an approval** has an approved level of 0, so it can spare all of its
  stock that isn't kept for customers.
- **Journeys.** A journey's transfers may be of any items. One that took no time, or over a year, is
  ignored. A replay uses those that had arrived by the end of its period.
- **Moves.** A shortage is met from its own region, then from other branches, then from the
  warehouse, and only then bought. An approval changes no stock: staff record each move as it's made.
- **Approvals.** A planner may approve a policy that missed the target, if they accept the miss. A
  replay is approved once. One that's older than the item's approved replay is refused. A period that
  includes today goes out of date with the next sale in it. `arrival_needed` comes after every other
  refusal but `count_needed`, and an approval that's already made is returned whatever is in doubt.
- **Branches.** Every branch takes part in every replay. One can be deleted only while no movement,
  account or other branch refers to it, so there's no way yet to close one that has a history.
- **Repeats.** The `idempotency-key` header is ignored. Posting a replay twice makes two. A transfer
  that's sent again has to have the stored `arrived_at` or none, or it gets `ref_taken`. An arrival is
  added or corrected by its own route.
- **Timing.** How long a reply takes needn't be hidden from a clerk.
- **Admins.** `ADMIN_TOKEN` signs in as account 1, and only ends when that setting is changed. Revoking
  that account's token ends one that was issued to it, and gets 409 `set_at_startup` if there's none.
  Tokens and accounts that an admin made outlast the admin's own token.
