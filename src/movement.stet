// What staff record: a change to one item's stock, as it's sent, stored and shown.
import error
import json { Json }
import sql { Row }
import ./names { Code, warehouse_code }
import ./planning/task { Work }

// A receipt is a supplier's delivery, and a count says how many units are on the shelf.
pub type Kind = sale | customer_return | transfer | receipt | count
pub Kind is Json { customer_return as "return" }
pub Kind is Row { customer_return as "return" }

pub type Quantity = Int where 0 <= it <= 100_000

pub data Movement is Json, Row {
  item: Code,
  ref: Code,  // The staff's own reference, such as an invoice's number. It's unique for the item.
  kind: Kind,
  site: Code,  // For a transfer, the site that sent it.
  quantity: Quantity,
  at: Moment,
  sale: Code? = none,  // The sale that a return came from.
  to_site: Code? = none,
  serves: Code? = none,  // The sale that a transfer is for, or the transfer that takes it onward.
  arrived_at: Moment? = none,
  task: Int? = none,  // The task that a transfer or a receipt does, or does part of.
}

// A site's clock may be a little ahead of ours.
const clock_allowance = 5m

pub fn has_happened(at: Moment, now: Moment) -> Bool {
  Moment.epoch() <= at <= now + clock_allowance
}

// Says why the movement can't be recorded, or returns none.
pub fn Movement.fault(self, now: Moment) -> error.Sentence? {
  if @quantity == 0 and @kind != :count { return "Only a count can have a quantity of 0." }
  if not has_happened(@at, now) { return "`at` has to be between 1970 and now." }
  if @kind == :sale and @site == warehouse_code {
    return "A sale is recorded at the branch where the customer asked."
  }

  if (@kind == :customer_return) != (@sale is not none) {
    return "A return has `sale`, and nothing else does."
  }

  if (@kind == :transfer) != (@to_site is not none) {
    return "A transfer has `to_site`, and nothing else does."
  }

  if @kind != :transfer and (@serves is not none or @arrived_at is not none) {
    return "Only a transfer has `serves` or `arrived_at`."
  }

  if @to_site == @site { return "A transfer has to go to another site." }
  if @arrived_at is some(arrival) and (arrival < @at or not has_happened(arrival, now)) {
    return "`arrived_at` has to be between `at` and now."
  }

  if @task is not none and (@kind is not :transfer | :receipt or @serves is not none) {
    return "Only a receipt, or a transfer without `serves`, has `task`."
  }

  none
}

pub fn Movement.work(self) -> Work? {
  Work {
    task: try @task,
    item: @item,
    from_site: if @kind == :transfer { copy @site } else { none },
    to_site: @to_site else @site,
    units: @quantity,
  }
}

// A transfer's arrival may have been recorded since it was first sent.
pub fn Movement.repeats(self, stored: Movement) -> Bool {
  Movement { ..self, arrived_at: @arrived_at else stored.arrived_at } == stored
}
