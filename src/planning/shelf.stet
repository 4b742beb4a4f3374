// One item's stock at one site, during a replay. Each unit that goes to a customer is reordered at
// once, so the units on the shelf and on their way to it always add up to the site's level.
import json { Json }
import ./terms { Minutes, Terms }

pub type Outcome = filled | delayed | missed

pub fn outcome_of(wait: Int, terms: Terms) -> Outcome {
  claim (result is :filled) == (wait <= terms.promised_minutes)
  claim (result is :missed) == (wait > terms.patience_minutes)

  if wait <= terms.promised_minutes { return :filled }
  if wait <= terms.patience_minutes { :delayed } else { :missed }
}

// What became of some units. The waits are those of the units that weren't missed.
pub data Tally is Json {
  filled: Size = 0,
  delayed: Size = 0,
  missed: Size = 0,
  total_wait_minutes: Int = 0,
  longest_wait_minutes: Int = 0,
}

pub fn Tally.units(self) -> Int { @filled + @delayed + @missed }

// Rounded up. It's none if nobody was served.
pub fn Tally.mean_wait_minutes(self) -> Int? {
  served = @filled + @delayed
  if served == 0 { none } else { @total_wait_minutes.ceil_div(served) }
}

pub fn Tally.plus(self, other: Tally) -> Tally {
  Tally {
    filled: @filled + other.filled,
    delayed: @delayed + other.delayed,
    missed: @missed + other.missed,
    total_wait_minutes: @total_wait_minutes + other.total_wait_minutes,
    longest_wait_minutes: max(@longest_wait_minutes, other.longest_wait_minutes),
  }
}

fn tally_of(units: Size, wait: Int, terms: Terms) -> Tally {
  if units == 0 { return Tally {} }
  served = Tally { total_wait_minutes: units * wait, longest_wait_minutes: wait }
  match outcome_of(wait, terms) {
    :filled => Tally { ..served, filled: units }
    :delayed => Tally { ..served, delayed: units }
    :missed => Tally { missed: units }
  }
}

// Units that are on the shelf from the minute `ready_at`.
data Lot { ready_at: Int, units: Size }

// The soonest lot is first, and none is due after the minute `latest`.
spec fn is_in_order(lots: [Lot], latest: Int) -> Bool {
  every later in 0..lots.size {
    lots[later].ready_at <= latest
      and every earlier in 0..later { lots[earlier].ready_at <= lots[later].ready_at }
  }
}

// The units that are on the shelf, or will be, by a given minute.
spec fn ready_by(lots: [Lot], minute: Int) -> Int {
  lots.sum(lot => if lot.ready_at <= minute { lot.units } else { 0 })
}

// The units that can get to a customer within `limit` minutes of `now`, with no new order.
spec fn within(limit: Int, lots: [Lot], now: Int, travel: Int) -> Int {
  if travel > limit { 0 } else { ready_by(lots, now + limit - travel) }
}

pub type Shelf {
  lots: Deque<Lot>,
  restock_minutes: Size,                 // From an order to its arrival here.
  pub readonly minute: ProofOnly<Size>,  // When the latest customer asked.
}
  claim is_in_order(@lots.items(), @minute + @restock_minutes)

// The shelf starts full. Minutes count from 1970.
pub fn Shelf.new(level: Size, restock_minutes: Size) -> Shelf {
  claim result.minute == 0 and result.restock_minutes == restock_minutes
  claim every minute: Size { ready_by(result.lots.items(), minute) == level }

  var lots = Deque<Lot>()
  lots.push_back(Lot { ready_at: 0, units: level })
  Shelf { lots, restock_minutes, minute: proof_only(0) }
}

// How many of a request's units can get to the customer within `limit` minutes.
spec fn Shelf.can_deliver(self, limit: Int, now: Int, units: Int, travel: Int) -> Int {
  if @restock_minutes + travel <= limit { return units }
  min(units, within(limit, @lots.items(), now, travel))
}

// Serves a customer who asks at the minute `now`, at a branch that's `travel` away.
pub fn Shelf.serve(edit self, now: Size, units: Size, travel: Minutes, terms: Terms) -> Tally {
  proved require now >= @minute  // Customers are served in order of time.

  claim @minute == now and @restock_minutes == old @restock_minutes
  claim result.units() == units

  // A unit is filled, or else delayed, exactly if there's one that can get there in time.
  claim result.filled == (old self).can_deliver(terms.promised_minutes, now, units, travel)
  claim result.missed == units - (old self).can_deliver(terms.patience_minutes, now, units, travel)

  // A unit that goes to a customer is no use to another until its replacement has arrived.
  claim every minute: Int {
    ready_by(@lots.items(), minute)
      == if minute < now + @restock_minutes {
        max(ready_by(old @lots.items(), minute) - (units - result.missed), 0)
      } else {
        ready_by(old @lots.items(), minute)
      }
  }

  // No unit gets to the customer sooner than the journey allows.
  claim result.total_wait_minutes >= (result.filled + result.delayed) * travel
  claim if travel > terms.promised_minutes { result.filled == 0 }
  claim if travel > terms.patience_minutes { result.missed == units }

  spec before = @lots.items()
  spec latest = now + @restock_minutes
  @minute = proof_only(now)
  var tally = Tally {}, left = units
  while left > 0 {
    invariant tally.total_wait_minutes >= (tally.filled + tally.delayed) * travel
    invariant tally.missed == 0 and tally.filled + tally.delayed == units - left
    invariant is_in_order(@lots.items(), latest)
    invariant every minute: Int {
      ready_by(@lots.items(), minute) == max(ready_by(before, minute) - (units - left), 0)
    }

    invariant units - left <= ready_by(before, latest)
    invariant units - left <= within(terms.patience_minutes, before, now, travel)
    invariant tally.filled == min(units - left, within(terms.promised_minutes, before, now, travel))

    lot = @lots.first() else break
    proof first_is_soonest(@lots.items(), latest)
    wait = max(lot.ready_at - now, 0) + travel
    if outcome_of(wait, terms) is :missed { break }  // The lot stays for a later customer.

    taken = min(left, lot.units)
    take_from_first(edit @lots, taken)
    tally = tally.plus(tally_of(taken, wait, terms))
    left -= taken
  }

  proof all_are_due(before, latest)
  if left < units {
    @lots.push_back(Lot { ready_at: now + @restock_minutes, units: units - left })
  }

  // The rest are ordered for this customer, if they'll wait that long.
  tally.plus(tally_of(left, @restock_minutes + travel, terms))
}

fn take_from_first(edit lots: Deque<Lot>, units: Size) {
  proved require lots.size > 0 and units <= lots[0].units

  claim every latest: Int {
    if is_in_order(old lots.items(), latest) { is_in_order(lots.items(), latest) }
  }

  claim every minute: Int {
    ready_by(lots.items(), minute)
      == ready_by(old lots.items(), minute)
        - if (old lots.items())[0].ready_at <= minute { units } else { 0 }
  }

  if units == lots[0].units { _ = lots.pop_front() } else { lots[0].units -= units }
}

proof fn first_is_soonest(lots: [Lot], latest: Int) {
  require lots.size > 0 and is_in_order(lots, latest)

  claim lots[0].ready_at <= latest
  claim every minute: Int {
    if minute < lots[0].ready_at {
      ready_by(lots, minute) == 0
    } else {
      ready_by(lots, minute) >= lots[0].units
    }
  }
}

proof fn all_are_due(lots: [Lot], latest: Int) {
  require is_in_order(lots, latest)

  claim every minute: Int {
    if minute >= latest { ready_by(lots, minute) == ready_by(lots, latest) }
  }
}
