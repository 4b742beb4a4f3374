// Generated histories, and slow, plain answers about them for the server's to be compared with.
// They're written from README.md and NOTES.md, and use none of the code that they check.
import random { Rng }
import server/scenarios { Reply }
import ./movement { Kind, Movement }
import ./names { Code }
import ./planning/demand { CustomerRequest, Trace }
import ./planning/network { Site }
import ./planning/terms { Minutes }
import ./scene { admin, item_body, january, record_all, replay_days }

// The sites of `with_network`, in order of code.
pub const site_codes: List<Code> = ["bristol", "leeds", "truro", "warehouse", "york"]

pub fn pick<T: Copy>(edit rng: Rng, choices: [T]) -> T {
  rng.choice(choices) else panic("there's something to pick")
}

// Few times are used, so that many are equal, and half of them are the start of a day.
pub fn any_time(edit rng: Rng) -> Moment { january(1) + 12h * rng.below(10) }

fn site_other_than(edit rng: Rng, code: Str) -> Code {
  pick(edit rng, site_codes.filter(site => site != code))
}

const kinds: List<Kind> = [:sale, :sale, :transfer, :transfer, :transfer, :receipt, :count]

// Returns movements in the order to record them, which isn't that of time. Every item has the same
// references.
fn any_history(edit rng: Rng, item: Code) -> List<Movement> {
  var history = List.filled_by(1 + rng.below(24), number => {
    kind = pick(edit rng, kinds)
    site = site_other_than(edit rng, if kind == :sale { "warehouse" } else { "" })
    quantity = rng.below(5) + if kind == :count { 0 } else { 1 }
    Movement { item, ref: "M{number}", kind, site, quantity, at: any_time(edit rng) }
  })

  for at in 0..history.size {
    made = copy history[at]
    if made.kind == :transfer {
      history[at] = routed(edit rng, made, pick(edit rng, history))
    }

    if made.kind == :sale { history.append(any_returns(edit rng, made)) }
  }

  history
}

// A transfer usually goes to where `onward` happened, so that chains and circles form.
fn routed(edit rng: Rng, transfer: Movement, onward: Movement) -> Movement {
  is_on_course = onward.site != transfer.site and rng.below(8) > 0
  Movement {
    ..transfer,
    to_site: if is_on_course { copy onward.site } else { site_other_than(edit rng, transfer.site) },
    serves: match rng.below(8) {
      0 => none
      1 => "unrecorded"
      else => copy onward.ref
    },
    arrived_at: if rng.below(3) == 0 {
      none
    } else {
      transfer.at + pick(edit rng, [0h, 1h, 3h, 12h, 24h])
    },
  }
}

fn any_returns(edit rng: Rng, sale: Movement) -> List<Movement> {
  List.filled_by(min(rng.below(3), sale.quantity), number => Movement {
    item: sale.item,
    ref: "{sale.ref}-back{number}",
    kind: :customer_return,
    site: pick(edit rng, site_codes),
    quantity: 1,
    at: max(sale.at, any_time(edit rng)),
    sale: sale.ref,
  })
}

pub data Recorded { sku: Code, history: List<Movement> }

// Adds some items to the server, and records a history for each.
pub fn record_histories(edit rng: Rng, items: Size) -> List<Recorded> {
  List.filled_by(items, number => {
    sku: Code = "item{number}"
    expect admin().put("/items/{sku}", item_body()).status() == 200
    history = any_history(edit rng, sku)
    for batch in history.chunks(1 + rng.below(30)) { record_all(batch) }
    Recorded { sku, history }
  })
}

// ## Stock

// What happens to a site's shelf. At one moment, counts come last.
data Event { at: Moment, is_count: Bool, units: Int }

pub fn units_at(site: Str, history: [Movement]) -> Int {
  var events = List<Event>()
  for made in history {
    if made.to_site == site {
      events.push(Event { at: made.arrived_at else made.at, is_count: false, units: made.quantity })
    }

    if made.site != site { continue }
    units = match made.kind {
      :sale | :transfer => -made.quantity
      :receipt | :customer_return | :count => made.quantity
    }

    events.push(Event { at: made.at, is_count: made.kind == :count, units })
  }

  var held = 0
  for event in events.sorted_by(each => (each.at, each.is_count)) {
    held = if event.is_count { event.units } else { held + event.units }
  }

  held
}

fn is_in_doubt(sent: Movement, history: [Movement]) -> Bool {
  if sent.kind != :transfer or sent.arrived_at is not none { return false }
  counts = history.filter(made => made.kind == :count and sent.to_site == made.site)
  standing = counts.max_by(count => count.at) else return false
  sent.at <= standing.at < sent.at + 48h
}

pub fn in_doubt(history: [Movement]) -> List<Text> {
  history
    .filter(made => is_in_doubt(made, history))
    .sorted_by(made => (made.at, made.ref[..]))
    .map(made => copy made.ref)
}

// ## Demand

// The days of January from `first` to `last`.
pub data Days { first: Int, last: Int }

pub fn any_days(edit rng: Rng) -> Days {
  first = 1 + rng.below(5)
  Days { first, last: first + rng.below(4) }
}

pub fn Days.first_day(self) -> Text { "2026-01-{@first.zero_pad(2)}" }
pub fn Days.last_day(self) -> Text { "2026-01-{@last.zero_pad(2)}" }

pub fn Days.replay(self, sku: Str) -> Reply { replay_days(sku, @first_day(), @last_day()) }

fn Days.end(self) -> Moment { january(@last + 1, "00:00") }
fn Days.has(self, at: Moment) -> Bool { january(@first, "00:00") <= at < @end() }

// Works back from a sale, through the transfers that brought its part.
fn first_sign_of(made: Movement, history: [Movement]) -> Moment {
  var earliest = made.at
  for leg in history {
    if leg.serves == made.ref and leg.to_site == made.site {
      earliest = min(earliest, first_sign_of(leg, history))
    }
  }

  earliest
}

pub fn requests_in(days: Days, history: [Movement]) -> List<CustomerRequest> {
  sales = history.filter(made => made.kind == :sale and days.has(made.at))
  requests = sales.sorted_by(sale => sale.at).map(sale => CustomerRequest {
    sale: sale.ref,
    branch: sale.site,
    asked_at: first_sign_of(sale, history),
    units: sale.quantity - history.filter(back => back.sale == sale.ref).sum(back => back.quantity),
  })

  requests.filter(request => request.units > 0).sorted_by(request => request.asked_at)
}

// The period's transfers, and any that are joined to its movements by what serves what.
pub fn traces_in(days: Days, history: [Movement]) -> List<Trace> {
  var linked = history.filter(made => made.kind is :sale | :transfer and days.has(made.at))
  for _ in history {
    linked = history.filter(
      made => linked.any(
        other => made.ref == other.ref or made.serves == other.ref or other.serves == made.ref
      )
    )
  }

  linked
    .filter(made => made.kind == :transfer)
    .sorted_by(made => made.at)
    .map(made => trace_of(made, history))
}

fn trace_of(first: Movement, history: [Movement]) -> Trace {
  circle = Trace { transfer: first.ref, left_at: first.at, purpose: :circular }
  var leg = copy first, seen = Set<Text>()
  while seen.add(leg.ref) {
    if leg.serves is none { return Trace { ..circle, purpose: :restock } }
    next = history.first_where(made => leg.serves == made.ref and made.kind is :sale | :transfer)
      else return Trace { ..circle, purpose: :not_recorded }
    if leg.to_site != next.site { return Trace { ..circle, purpose: :wrong_site } }
    if next.kind == :sale {
      return Trace { ..circle, purpose: :customer, sale: next.ref, branch: next.site }
    }

    leg = copy next
  }

  circle
}

// ## The network

// Returns the minutes of the lane's journeys that count, from the earliest to the latest.
pub fn journeys_on(from: Str, to: Str, days: Days, all: [Movement]) -> List<Minutes> {
  var slowest_by_hour = Map<Int, Minutes>()
  for made in all {
    arrival = made.arrived_at else continue
    took = arrival - made.at
    if made.site != from or made.to_site != to or arrival >= days.end() { continue }
    if took == 0s or took > 24h * 365 { continue }
    hour = (arrival - Moment.epoch()).micros() / 3_600_000_000
    slowest_by_hour[hour] =
      max(took.micros().ceil_div(60_000_000), slowest_by_hour.get(hour) else 0)
  }

  slowest_by_hour.keys().sorted().last_items(15).map(hour => slowest_by_hour[hour])
}

fn lane_minutes(from: Str, to: Str, planned: Minutes, days: Days, all: [Movement]) -> Minutes {
  recent = journeys_on(from, to, days, all)
  if recent.size < 3 { planned } else { recent.sorted()[recent.size / 2] }
}

// The minutes from the warehouse to the hub and on to the branch, if both of those lanes are timed.
fn minutes_by_way_of(hub: Str, branch: Str, days: Days, all: [Movement]) -> Int? {
  legs = [("warehouse", hub), (hub, branch)]
  if legs.any(((from, to)) => journeys_on(from, to, days, all).size < 3) { return none }
  legs.sum(((from, to)) => Int(lane_minutes(from, to, 0, days, all)))
}

// The sites of `with_network`, timed by every item's journeys up to the period's end.
pub fn sites_in(days: Days, all: [Movement]) -> List<Site> {
  planned = [
    ("warehouse", 0, 0, 0),
    ("bristol", 1, 150, 0),
    ("leeds", 2, 180, 0),
    ("truro", 1, 600, 200),
    ("york", 2, 240, 45),
  ]
  planned.map(((code, hub, from_warehouse, from_hub)) => {
    by_hub = minutes_by_way_of(planned[hub].0, code, days, all) else 0
    until_timed = min(max(by_hub, from_warehouse), 525_600)
    Site {
      code,
      hub,
      minutes_from_warehouse: lane_minutes("warehouse", code, until_timed, days, all),
      minutes_from_hub: lane_minutes(planned[hub].0, code, from_hub, days, all),
    }
  })
}
