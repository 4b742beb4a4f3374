# Reviews

## 2027-01-09, of commit 2a28dc2

**No bug found.** I read all of the program, and tried these on the built server with Postgres:

- **Odd input.** Nanoseconds, offsets, a leap second, the years 1 and 9999, prices with three places,
  huge ids, broken cursors, a hub under a hub, and callers with no token or from the wrong site.
- **Senders.** A partly done transfer given away, given back and repeated, and a branch added after the
  approval. In 40 rounds, changes of sender raced with transfers, and in half of them with a new
  approval. No task was replaced twice, or for the wrong units.
- **Many callers.** 16 at once sent sales, returns and repeats, in batches of 1 to 1,000, and all got
  200. An approval of 60,000 sales took under 4 s while four callers worked on that item's tasks.
- **A restart.** The server was killed during three streams of batches. Just the acknowledged ones were
  kept, and the tasks, the policy and a repeated change of sender read as before.
- **Size.** 1,000 branches with 1.2 million movements, then with 20,000 items, a chain of 99,999
  transfers, and 100,000 sales of 100,000 units at the highest price. No request that I timed took 2 s.

### For the owner to decide

README.md or NOTES.md allows each of these, so none is a bug. I saw each one, and each could cost money
or mislead someone. The worst is first. They use README.md's branches and terms, and all but 5, 6 and 8
have a sale of 3 at York in March, for which `local` needs 3 at York, and 1 each at Leeds and Bristol.

1. **A delivery that doesn't name its task is counted twice.** York's purchase of 3 is ordered, and
   received with no `task`. York shows 3 units and 3 on order. The next approval buys nothing for Leeds
   or Bristol, and has York send 3 units that will never come, with `can_send` 0. Should such a receipt
   get a warning?
2. **A transfer that doesn't name its task can be sent twice.** Leeds sends York its 3 with no `task`.
   The task stays open, with `can_send` 1, which looks like a stuck one. Given to the warehouse, it has
   `can_send` 3, though York is already at its level. Nothing compares a task with its receiver's stock.
3. **A slow van's units are bought again.** The warehouse has 5, and sends York 3 on Wednesday 1 April
   at 09:00, with no arrival. York counts 0 on Friday at 09:00. The network then shows 2 units and
   nothing in doubt, and an approval buys 3. Is 48 hours enough for a van that waits over a weekend?
4. **Any clerk can erase another branch's demand.** Bristol's clerk records a return of 3 against York's
   sale. March's demand is then 0, and nothing says who recorded it. That clerk can also learn that the
   sale was for 3 from two refused batches, which record nothing.
5. **A policy's stock value can be far above what its target needs.** With a promise of 30 minutes,
   Leeds sells 1 a week for 190 weeks, and York sells 10 once. `local` shows 1,440.00, with 10 units at
   York. One unit a branch, 360.00, would fill 191 of the 200 and meet 95%. Planners compare policies by
   this figure.
6. **A recommended policy can fail one branch completely.** In case 5 it's `regional`, which fills none
   of York's 10 units. Only the figures by site show that, and `GET /decisions` leaves them out.
7. **A correction can't be put back on a task that was given away.** Leeds sends 2 of a task's 3, and
   the other 1 is given to the warehouse. Leeds deletes its transfer to correct it, and recording it
   again gets `task_does_not_fit`. It has to go in with no `task`, so no task shows those 2 as done.
8. **A count hides a sale with the same time.** York counts 5 and then sells 2, both stamped midnight,
   as a till that only keeps dates would send them. Its stock stays at 5.
9. **A branch that was added after the approval offers its last unit.** Given a transfer, it has
   `can_send` 1 from a stock of 1, under `local`. This is NOTES.md's second open question.
