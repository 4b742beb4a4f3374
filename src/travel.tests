import keys
import random { Rng }
import server/scenarios
import ./model { Days, pick }
import ./movement { Movement }
import ./names { Code }
import ./replays { Findings }
import ./scene {
  admin, branch_body, entry, item_body, january, journey, march, record_all, replay_march,
  server_keys, transfer, with_network, with_sale_at_york, with_three_branches,
}

with scenarios, keys.Keys, keys.KeyChecks = server_keys()

expect timed_minutes([5, 5]) is none
expect timed_minutes([900, 5, 70]) == 70
expect timed_minutes([10, 40, 30, 20]) == 30

fn listed_lanes() -> List<Lane> { json.decode<Lanes>(admin().get("/travel-times").body).items }

fn lane_to_york(from: Str) -> Lane {
  listed_lanes().first_where(lane => lane.from_site == from and lane.to_site == "york")
    else panic("York has that lane")
}

fn minutes_to_york(from: Str) -> Int { lane_to_york(from).minutes }

test "a lane keeps its planned time until three separate journeys have been timed" {
  with_network(() => {
    record_all([
      journey("leeds", "york", january(1), 90m),
      Movement { ..journey("leeds", "york", january(1), 90m), ref: "same-van" },
      journey("leeds", "york", january(2), 70m),
      journey("leeds", "york", january(3), 0m),
      journey("york", "leeds", january(4), 80m),
    ])
    expect minutes_to_york("leeds") == 45

    record_all([journey("leeds", "york", january(5), 80m + 1s)])
    expect minutes_to_york("leeds") == 81 and minutes_to_york("warehouse") == 240
  })
}

test "exactly the last 15 journeys count, by when they arrived" {
  with_network(() => {
    // Each is a minute slower than the one before, from 101 to 115.
    record_all(List.filled_by(15, i => journey("leeds", "york", january(2 + i), 101m + 1m * i)))
    expect lane_to_york("leeds").journeys == 15 and minutes_to_york("leeds") == 108

    // An older one that's recorded late is the 16th, and would raise the median.
    record_all([journey("leeds", "york", january(1), 900m)])
    expect lane_to_york("leeds").journeys == 15 and minutes_to_york("leeds") == 108

    // This left first of all, but arrived last, so it takes the place of the 101.
    record_all([journey("leeds", "york", january(0), 24h * 30)])
    expect lane_to_york("leeds").journeys == 15 and minutes_to_york("leeds") == 109
  })
}

test "a journey of a year is timed, and a longer one isn't" {
  with_network(() => {
    year = 24h * 365
    record_all([4, 5, 6].map(day => journey("leeds", "york", january(day), year + 1us)))
    expect lane_to_york("leeds").journeys == 0 and minutes_to_york("leeds") == 45

    record_all([1, 2, 3].map(day => journey("leeds", "york", january(day), year)))
    expect minutes_to_york("leeds") == 365 * 24 * 60
  })
}

// The journeys and minutes of the lane from the warehouse to York.
fn direct_to_york() -> (Int, Int) {
  lane = lane_to_york("warehouse")
  (lane.journeys, lane.minutes)
}

test "transfers that arrive in the same hour are one journey, as slow as the slowest" {
  with_sale_at_york(units: 3, () => {
    expect admin().put("/branches/york", branch_body(600, ("leeds", 45))).status() == 200
    record_all(
      [0, 1, 2].map(i => journey("warehouse", "york", march(3, "09:00") + 1s * i, 3h - 1s * i))
    )
    expect direct_to_york() == (1, 600) and replay_march().text_at("recommended") == "regional"

    record_all([
      journey("warehouse", "york", march(4, "09:00"), 3h),
      journey("warehouse", "york", march(4, "08:00"), 4h + 59m),
      journey("warehouse", "york", march(5, "09:00"), 4h + 10m),
    ])
    expect direct_to_york() == (3, 250)
  })
}

// A lane gets a few vans or a great many, in the first four days of January. Each van's parts are
// booked in at any time of one hour, and some of them weren't really timed.
fn any_vans(edit rng: Rng, from: Code, to: Code) -> List<Movement> {
  year = 24h * 365
  var parts = List<Movement>()
  for _ in 0..pick(edit rng, [0, 1, 2, 3, 4, 5, 6, 40]) {
    hour = january(1, "00:00") + pick(edit rng, [1h * rng.below(96), 24h * rng.below(4)])
    usual = pick(edit rng, [1us, 45m, 100m, 3h, 10h, 24h * 200, year])
    for _ in 0..1 + rng.below(4) {
      arrival = hour + pick(edit rng, [0s, 1s, 29m, 31m, 1h - 1us])
      took = pick(edit rng, [usual, usual, usual + 1s, usual / 2, 0s, year + 1us])
      parts.push(Movement {
        ..transfer("{from}-{to}-{parts.size}", from, to, arrival - took, arrived_at: arrival),
        item: pick(edit rng, ["PSU", "FAN"]),
      })
    }
  }

  parts
}

test "each lane's journeys and minutes are the model's, now and in a replay" (seed: u64) {
  set_time_limit(120s)
  var rng = random.new(seed), all = List<Movement>()
  with_network(() => {
    expect admin().put("/items/FAN", item_body()).status() == 200
    for lane in listed_lanes() { all += any_vans(edit rng, lane.from_site, lane.to_site) }
    all += any_vans(edit rng, "york", "leeds")
    record_all(all)

    so_far = Days { first: 1, last: 31 }
    sites = model.sites_in(so_far, all)
    for lane in listed_lanes() {
      site = sites.first_where(each => each.code == lane.to_site) else panic("it's a site")
      expect lane.journeys == model.journeys_on(lane.from_site, lane.to_site, so_far, all).size
      expect lane.minutes
        == if lane.from_site == warehouse_code {
          site.minutes_from_warehouse
        } else {
          site.minutes_from_hub
        }
    }

    days = Days { first: 1, last: 1 + rng.below(3) }
    [_, regional, central] =
      json.decode<Findings>(days.replay("PSU").body).policies else panic("there are three policies")
    for at, site in model.sites_in(days, all) {
      expect regional.sites[at].travel_minutes == site.minutes_from_hub
      expect central.sites[at].travel_minutes == site.minutes_from_warehouse
    }
  })
}

// ## By way of a hub

// A part leaves the warehouse, and reaches Leeds at 10:00 and York at 10:45, where it's sold.
fn sell_by_way_of_leeds(day: Int, left: Str) {
  at_leeds = march(day, "10:00")
  record_all([
    transfer(
      "T{day}",
      "warehouse",
      "leeds",
      march(day, left),
      serves: "U{day}",
      arrived_at: at_leeds,
    ),
    transfer("U{day}", "leeds", "york", at_leeds, serves: "S{day}", arrived_at: at_leeds + 45m),
    entry(:sale, "S{day}", "york", march(day, "11:00")),
  ])
}

test "a lane takes the time by way of its hub, until it has three journeys of its own" {
  with_three_branches(() => {
    for day in [2, 9] { sell_by_way_of_leeds(day, left: "00:00") }
    expect direct_to_york() == (0, 240) and replay_march().text_at("recommended") == "central"

    sell_by_way_of_leeds(16, left: "00:00")
    expect direct_to_york() == (0, 645) and lane_to_york("warehouse").planned_minutes == 240
    slower = replay_march()
    expect slower.int_at("requested_units") == 3 and slower.int_at("policies.2.service.filled") == 0
    expect slower.text_at("recommended") == "regional"
    expect slower.text_at("policies.1.stock_value") == "240.00"

    direct = [20, 21, 22].map(day => journey("warehouse", "york", march(day, "09:00"), 200m))
    record_all(direct[..2])
    expect direct_to_york() == (2, 645)
    record_all(direct)
    expect direct_to_york() == (3, 200) and replay_march().text_at("recommended") == "central"
  })
}

test "the time by way of a hub is never less than the plan, or more than a year" {
  with_three_branches(() => {
    for day in [2, 9, 16] { sell_by_way_of_leeds(day, left: "07:00") }
    expect direct_to_york() == (0, 240)

    record_all([1, 2, 3].map(day => journey("warehouse", "leeds", january(day), 24h * 365)))
    expect direct_to_york() == (0, 365 * 24 * 60)
  })
}
