# Reviews

## 2027-01-09, of commit 2a28dc2

**No bug found.** I read all of the program, and tried these on the built server with Postgres:

- **Odd input.** Nanoseconds, offsets, a leap second, the years 1 and 9999, prices with three places,
  huge ids, broken cursors, a hub under a hub, and callers with no token or from the wrong site.
- **Senders.** A partly done transfer given away, given back and repeated, and a branch added after the
  approval. In 40 rounds, changes of sender raced with transfers, and in half of them with a new
  approval. No task was replaced twice, or for the wrong units.
- **Many callers.** 16 at once sent sales, returns and repeats, in batches of 1 to 1,000, and all got
  200. An approval of 60,000 sales took under 4 s while four callers worked on that item's tasks.
- **A restart.** The server was killed during three streams of batches. Just the acknowledged ones were
  kept, and the tasks, the policy and a repeated change of sender read as before.
- **Size.** 1,000 branches with 1.2 million movements, then with 20,000 items, a chain of 99,999
  transfers, and 100,000 sales of 100,000 units at the highest price. No request that I timed took 2 s.

### For the owner to decide

README.md or NOTES.md allows each of these, so none is a bug. I saw each one, and each could cost money
or mislead someone. The worst is first. They use README.md's branches and terms, and all but 5, 6 and 8
have a sale of 3 at York in March, for which `local` needs 3 at York, and 1 each at Leeds and Bristol.

1. **A delivery that doesn't name its task is counted twice.** York's purchase of 3 is ordered, and
   received with no `task`. York shows 3 units and 3 on order. The next approval buys nothing for Leeds
   or Bristol, and has York send 3 units that will never come, with `can_send` 0. Should such a receipt
   get a warning?
2. **A transfer that doesn't name its task can be sent twice.** Leeds sends York its 3 with no `task`.
   The task stays open, with `can_send` 1, which looks like a stuck one. Given to the warehouse, it has
   `can_send` 3, though York is already at its level. Nothing compares a task with its receiver's stock.
3. **A slow van's units are bought again.** The warehouse has 5, and sends York 3 on Wednesday 1 April
   at 09:00, with no arrival. York counts 0 on Friday at 09:00. The network then shows 2 units and
   nothing in doubt, and an approval buys 3. Is 48 hours enough for a van that waits over a weekend?
4. **Any clerk can erase another branch's demand.** Bristol's clerk records a return of 3 against York's
   sale. March's demand is then 0, and nothing says who recorded it. That clerk can also learn that the
   sale was for 3 from two refused batches, which record nothing.
5. **A policy's stock value can be far above what its target needs.** With a promise of 30 minutes,
   Leeds sells 1 a week for 190 weeks, and York sells 10 once. `local` shows 1,440.00, with 10 units at
   York. One unit a branch, 360.00, would fill 191 of the 200 and meet 95%. Planners compare policies by
   this figure.
6. **A recommended policy can fail one branch completely.** In case 5 it's `regional`, which fills none
   of York's 10 units. Only the figures by site show that, and `GET /decisions` leaves them out.
7. **A correction can't be put back on a task that was given away.** Leeds sends 2 of a task's 3, and
   the other 1 is given to the warehouse. Leeds deletes its transfer to correct it, and recording it
   again gets `task_does_not_fit`. It has to go in with no `task`, so no task shows those 2 as done.
8. **A count hides a sale with the same time.** York counts 5 and then sells 2, both stamped midnight,
   as a till that only keeps dates would send them. Its stock stays at 5.
9. **A branch that was added after the approval offers its last unit.** Given a transfer, it has
   `can_send` 1 from a stock of 1, under `local`. This is NOTES.md's second open question.

## 2027-01-09, of commit f50ffba

**One bug found,** in how long a replay takes. I found no wrong answer and no lost data. I read all of
the program, and tried what the last review hadn't, on the built server with Postgres 15:

- **Two servers on one database.** In 60 rounds, four approvals of one replay raced. Then a change of
  sender raced with deleting that branch and doing the task, and returns with deleting their sale.
  Every rule held.
- **The database.** Its connections were cut 25 times under four streams of batches. Each batch was kept
  whole or not at all, and all that got 200 were kept. So were 6 of the 67 that got 503, so a caller has
  to repeat those. London time and other date styles in Postgres changed no reply.
- **A whole catalog.** 2,000 items were approved by 4 to 16 callers at once, for 180,000 tasks in all,
  and 16 clerks then worked on them. Nothing was refused, and the slowest took under 6 s. A page of
  tasks for 200 items with 3,000 sales each took 1.5 s.
- **Histories.** A new item with 90,000 sales over 1,000 counted branches, among 1.2 million other
  movements. 24 of the largest replays and demands at once. Lopsided histories, which found the bug.
- **Odd requests.** Misspelled and doubled fields, times with no zone, odd paths, `HEAD`, and paging
  through tied times.

### Bug

1. **A replay runs for two minutes and fails, if many transfers have the same `serves`.**
   - **Input.** Start on an empty database, with README.md's branches and its item PSU. For each `n`
     from 0 to 14,999, record three movements of 1 unit, at `10 * n` minutes after the start of 2026:
     sale `S<n>` at York, transfer `T<n>` from the warehouse to Leeds, and transfer `U<n>` from Leeds to
     York. Give every transfer `"serves": "STOCK"`, as an export might that fills in that column for
     every restock. **Wait two minutes,** and replay 2026.
   - **The right answer** is 201 in a second or two. README.md promises that for up to 100,000 sales and
     transfers, and these are 45,000. The input is allowed: such a transfer is traced as
     `not_recorded`, and changes no request.
   - **What it did.** The replay got 503 after 120 s, and `GET /items/PSU/demand` got 504 after 120 s.
     Straight after the recording, the same replay took 0.5 s, but approving that one later also got 503
     after 120 s. So no policy can be approved from that period. A fifth of this history took 10 s.
   - **How far it goes.** `analyze` in psql does the same as the wait. With each transfer serving its
     own sale or next leg, the replay took 1.4 s. I saw it only where the item had most of the
     database's movements, as in a trial of one item. It still happened beside another item's 2,000
     sales, but two such items of 30,000 movements each were quick.

### For the owner to decide

README.md or NOTES.md allows each of these, or doesn't say, so none is a bug. I saw each one, and the
worst is first. They use README.md's branches and terms, and are numbered on from the last review's.

10. **`central` is recommended on a journey that no part has made.** York's 20 weekly sales were each sent
    for by way of Leeds: 600 minutes from the warehouse, and 45 more to York. Both legs were timed. The
    replay still takes the planned 240 minutes from the warehouse to York, since only direct transfers
    time that lane. It recommends `central` with all 20 filled, though each really took 645 minutes
    against a promise of 240. Should a traced chain time the lane from its start to its end?
11. **Parts that were sent for a customer count as spare.** The warehouse sends York 2 units that serve
    sale S2, which won't be recorded until the customer collects them. An approval of `central` tells
    York to send both back, with `can_send` 2.
12. **One van can count as three journeys.** The warehouse is a planned 600 minutes from York, so a sale
    there gets `regional`. Three items then go on one quick van, scanned out a second apart, and arrive
    together in 3 hours. The lane shows 3 journeys and 180 minutes, and the replay now recommends
    `central`. NOTES.md merges transfers that "left and arrived together", and that takes the very same times.
13. **An approved policy gives no sign that it's out of date.** `central` is approved, and the item's
    promise is then cut to 30 minutes. Its policy still shows `met_target` and `is_current`, and
    `GET /decisions` still recommends `central`. In a new replay it fills nothing.
14. **A transfer can move a request back by years.** York sells 3 units an hour apart in March 2026, for
    which `central` needs 3. Bristol's clerk records transfers that serve two of those sales, dated 2020
    and 2021. Those customers are taken to have asked then, and `central` now needs 1. A mistyped year or
    a wrong `serves` would do it. Should there be a longest wait that's believed?
15. **`can_send` offers units that are still on a van.** York counts 0, and the warehouse sends it 5, with
    no arrival yet. After an approval of `local`, York's clerk is told that 2 of them can go today.
16. **A period's days are in UTC,** which neither README.md nor NOTES.md says. A sale at
    `2026-04-01T00:00:00+01:00` is in March's demand, and not in April's.
