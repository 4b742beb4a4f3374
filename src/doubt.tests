// A site may be counted while a transfer is on its way there.
import json
import keys
import random { Rng }
import server/scenarios { Reply }
import ./model { Days, pick, site_codes }
import ./movement { Movement }
import ./names { Code }
import ./planning/adoption { Adoption }
import ./scene {
  admin, approve_anyway, approve_as, april, entry, expect_conflict, item_body, january, march,
  record_all, record_arrival, replay_march, server_keys, transfer, with_network, with_sale_at_york,
}

with scenarios, keys.Keys, keys.KeyChecks = server_keys()

fn leeds_van() -> Movement {
  transfer("T1", "leeds", "york", april(1, "10:00"), quantity: 4)
}

// York is counted 20 minutes after Leeds sends it all of the stock. In replay 1, `central` needs
// one unit.
fn with_van_on_the_road(scene: fn()) {
  with_sale_at_york(units: 1, () => {
    record_all([
      entry(:count, "C1", "leeds", april(1, "08:00"), quantity: 4),
      leeds_van(),
      entry(:count, "C2", "york", april(1, "10:20"), quantity: 0),
    ])
    expect replay_march().int_at("id") == 1
    scene()
  })
}

fn stock() -> Reply { admin().get("/items/PSU/stock") }
fn approve_central() -> Reply { approve_as(admin(), 1, "central") }

fn expect_arrival_needed(refused: Reply, ref: Str) {
  expect_conflict(refused, "arrival_needed")
  expect refused.text_at("field") == ref
}

fn expect_four_moved_from_york(approved: Reply) {
  expect approved.json_at("transfers")
    == `[{"from_site":"york","to_site":"warehouse","quantity":4}]`
  expect approved.json_at("purchases") == "[]" and approved.int_at("surplus_units") == 3
}

test "parts that were on the road during a count aren't bought again" {
  with_van_on_the_road(() => {
    expect_arrival_needed(approve_central(), "T1")
    expect admin().get("/items/PSU/policy").status() == 404
    expect stock().int_at("stock_units") == 0 and stock().json_at("in_doubt") == `["T1"]`

    record_arrival("PSU", "T1", april(1, "10:45"))
    expect stock().json_at("sites.3") == `{"site":"york","units":4,"on_order":0}`
    expect stock().json_at("in_doubt") == "[]"
    expect_four_moved_from_york(approve_central())
  })
}

test "a count included what had arrived, and an approval outlasts a later doubt" {
  with_van_on_the_road(() => {
    record_arrival("PSU", "T1", april(1, "10:15"))
    expect stock().int_at("stock_units") == 0 and stock().json_at("in_doubt") == "[]"
    approved = approve_central()
    expect approved.json_at("purchases") == `[{"to_site":"warehouse","quantity":1}]`

    expect admin().delete("/items/PSU/movements/T1").status() == 204
    record_all([leeds_van()])
    expect stock().json_at("in_doubt") == `["T1"]`
    expect approve_central().body == approved.body
  })
}

test "a count settles a transfer once it's 48 hours after it left" {
  with_van_on_the_road(() => {
    record_all([entry(:count, "C3", "york", april(3, "10:00") - 1s, quantity: 4)])
    expect stock().json_at("in_doubt") == `["T1"]`

    record_all([entry(:count, "C4", "york", april(3, "10:00"), quantity: 4)])
    expect stock().json_at("in_doubt") == "[]"
    expect_four_moved_from_york(approve_central())
  })
}

test "the transfer that left first is asked about first, and before any count" {
  with_van_on_the_road(() => {
    record_all([
      entry(:count, "C9", "bristol", april(1, "07:00"), quantity: 1),
      transfer("T9", "bristol", "york", april(1, "09:00")),
      entry(:sale, "S2", "york", april(1, "12:00")),
    ])
    expect stock().json_at("sites.3") == `{"site":"york","units":-1,"on_order":0}`
    expect stock().json_at("in_doubt") == `["T9","T1"]`
    expect_arrival_needed(approve_central(), "T9")
  })
}

test "an approval's other refusals come before a transfer that's in doubt" {
  with_van_on_the_road(() => {
    record_all([entry(:sale, "S2", "york", march(3, "11:00"))])
    expect approve_central().text_at("code") == "out_of_date"
  })
}

// ## Real shelves and vans
// These know where each unit really is, and nothing of how the server works out its stock.

type World {
  sku: Code,
  shelves: Map<Text, Int> = Map.of(site_codes, site => (copy site, 0)),
  vans: List<Movement> = [],  // The transfers that are on the road, with their real arrivals.
  arrivals: Map<Text, Moment> = Map(),
  records: List<Movement> = [],
}

fn World.unload_vans(edit self, now: Moment) {
  for van in @vans {
    if van.to_site is some(to) and @arrivals[van.ref] <= now { @shelves[to] += van.quantity }
  }

  @vans = @vans.filter(van => @arrivals[van.ref] > now)
}

// A count is always right, and a van takes up to 48 hours. Most arrivals aren't recorded.
fn World.take_a_step(edit self, edit rng: Rng, ref: Code, now: Moment) {
  @unload_vans(now)
  site = pick(edit rng, site_codes)
  held = @shelves[site]
  made = Movement { item: @sku, ref, kind: :count, site, quantity: held, at: now }
  if rng.below(3) == 0 { return @records.push(made) }
  if held == 0 {
    @shelves[site] = 3
    return @records.push(Movement { ..made, kind: :receipt, quantity: 3 })
  }

  van = Movement {
    ..made,
    kind: :transfer,
    quantity: 1 + rng.below(held),
    to_site: pick(edit rng, site_codes.filter(other => other != site)),
  }

  arrival = now + 3h * (1 + rng.below(16))
  @shelves[site] -= van.quantity
  @arrivals[ref] = arrival
  @records.push(Movement { ..van, arrived_at: if rng.below(4) == 0 { arrival } else { none } })
  @vans.push(van)
}

// Staff record just the arrivals that they're asked for.
fn World.approve(self, replay_id: Int) -> Reply {
  var unasked = copy @arrivals
  loop {
    reply = approve_anyway(replay_id, "local")
    if reply.status() == 200 { return reply }

    expect reply.text_at("code") == "arrival_needed"
    ref = reply.text_at("field")
    record_arrival(@sku, ref, unasked.swap_remove(ref) else panic("each van is asked about once"))
  }
}

test "an approval's moves fit the real shelves, whichever arrivals were recorded" (seed: u64) {
  set_time_limit(120s)
  var rng = random.new(seed)
  with_network(() => {
    for sku in List<Code>.filled_by(4, number => "item{number}") {
      var world = World { sku }
      for step in 0..30 {
        world.take_a_step(edit rng, "M{step}", january(10) + 3h * step)
      }

      world.unload_vans(Clock.now())
      expect admin().put("/items/{sku}", item_body()).status() == 200
      record_all(world.records)

      // With no demand, `local` is one unit in each branch.
      id = Days { first: 1, last: 1 }.replay(sku).int_at("id")
      moves = json.decode<Adoption>(world.approve(id).body)
      for sent in moves.transfers { world.shelves[sent.from_site] -= sent.quantity }
      expect world.shelves.all((_, units) => units >= 0)
      for sent in moves.transfers { world.shelves[sent.to_site] += sent.quantity }
      for bought in moves.purchases { world.shelves[bought.to_site] += bought.quantity }
      expect world.shelves.values() == [1, 1, 1, moves.surplus_units, 1]
      expect moves.purchases.is_empty() or moves.surplus_units == 0
    }
  })
}
