// One item's stock at one site, during a replay. Each unit that goes to a customer is reordered at
// once, so the units on the shelf and on their way to it always add up to the site's level.
import json { Json }
import ./terms { Minutes, Terms }

pub type Outcome = filled | delayed | missed

pub fn outcome_of(wait: Int, terms: Terms) -> Outcome {
  claim (result is :filled) == (wait <= terms.promised_minutes)
  claim (result is :missed) == (wait > terms.patience_minutes)

  if wait <= terms.promised_minutes { return :filled }
  if wait <= terms.patience_minutes { :delayed } else { :missed }
}

// What became of some units. The waits are those of the units that weren't missed.
pub data Tally is Json {
  filled: Size = 0,
  delayed: Size = 0,
  missed: Size = 0,
  total_wait_minutes: Int = 0,
  longest_wait_minutes: Int = 0,
}

pub fn Tally.units(self) -> Int { @filled + @delayed + @missed }

// Rounded up. It's none if nobody was served.
pub fn Tally.mean_wait_minutes(self) -> Int? {
  served = @filled + @delayed
  if served == 0 { none } else { @total_wait_minutes.ceil_div(served) }
}

pub fn Tally.plus(self, other: Tally) -> Tally {
  Tally {
    filled: @filled + other.filled,
    delayed: @delayed + other.delayed,
    missed: @missed + other.missed,
    total_wait_minutes: @total_wait_minutes + other.total_wait_minutes,
    longest_wait_minutes: max(@longest_wait_minutes, other.longest_wait_minutes),
  }
}

fn tally_of(units: Size, wait: Int, terms: Terms) -> Tally {
  if units == 0 { return Tally {} }
  served = Tally { total_wait_minutes: units * wait, longest_wait_minutes: wait }
  match outcome_of(wait, terms) {
    :filled => Tally { ..served, filled: units }
    :delayed => Tally { ..served, delayed: units }
    :missed => Tally { missed: units }
  }
}

// Units that are on the shelf from the minute `ready_at`.
data Lot { ready_at: Int, units: Size }

pub type Shelf {
  lots: Deque<Lot>,                      // The soonest is first.
  restock_minutes: Size,                 // From an order to its arrival here.
  pub readonly minute: ProofOnly<Size>,  // When the latest customer asked.
}

// The shelf starts full. Minutes count from 1970.
pub fn Shelf.new(level: Size, restock_minutes: Size) -> Shelf {
  claim result.minute == 0

  var lots = Deque<Lot>()
  lots.push_back(Lot { ready_at: 0, units: level })
  Shelf { lots, restock_minutes, minute: proof_only(0) }
}

// Serves a customer who asks at the minute `now`, at a branch that's `travel` away.
pub fn Shelf.serve(edit self, now: Size, units: Size, travel: Minutes, terms: Terms) -> Tally {
  proved require now >= @minute  // Customers are served in order of time.

  claim @minute == now
  claim result.units() == units

  // No unit gets to the customer sooner than the journey allows.
  claim result.total_wait_minutes >= (result.filled + result.delayed) * travel
  claim if travel > terms.promised_minutes { result.filled == 0 }
  claim if travel > terms.patience_minutes { result.missed == units }

  @minute = proof_only(now)
  var tally = Tally {}, left = units
  while left > 0 {
    invariant tally.total_wait_minutes >= (tally.filled + tally.delayed) * travel

    lot = @lots.first() else break
    wait = max(lot.ready_at - now, 0) + travel
    if outcome_of(wait, terms) is :missed { break }  // The lot stays for a later customer.

    taken = min(left, lot.units)
    if taken == lot.units { _ = @lots.pop_front() } else { @lots[0].units -= taken }
    tally = tally.plus(tally_of(taken, wait, terms))
    left -= taken
  }

  if left < units {
    @lots.push_back(Lot { ready_at: now + @restock_minutes, units: units - left })
  }

  // The rest are ordered for this customer, if they'll wait that long.
  tally.plus(tally_of(left, @restock_minutes + travel, terms))
}
