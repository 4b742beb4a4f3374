import keys
import random
import server/db
import server/scenarios
import server/test_db
import ./model
import ./scene {
  admin, approve_anyway, approve_as, entry, item_body, january, record_all, replay_days,
  replay_january, return_of, server_keys, transfer, with_network,
}

with scenarios, keys.Keys, keys.KeyChecks = server_keys()

// For Bristol, Leeds, Truro, the warehouse and York.
fn units_held() -> List<Int> {
  json.decode<Stock>(admin().get("/items/PSU/stock").body).sites.map(site => site.units)
}

test "stock follows each kind of movement" {
  with_network(() => {
    expect units_held() == [0, 0, 0, 0, 0]
    record_all([
      entry(:receipt, "G", "warehouse", january(1), quantity: 10),
      transfer("T", "warehouse", "york", january(2), quantity: 4),
      entry(:sale, "S1", "york", january(3), quantity: 3),
      return_of("S1", "R", "leeds", january(4)),
      entry(:sale, "S2", "truro", january(4)),
    ])
    expect units_held() == [0, 1, -1, 6, 1]
    expect admin().get("/items/PSU/stock").text_at("stock_value") == "840.00"
  })
}

test "the last count covers what happened up to its time, whenever that's recorded" {
  with_network(() => {
    record_all([
      entry(:count, "C2", "york", january(5), quantity: 7),
      entry(:count, "C1", "york", january(2), quantity: 50),
    ])
    record_all([
      entry(:sale, "S1", "york", january(4)),
      entry(:sale, "S2", "york", january(5)),
      entry(:sale, "S3", "york", january(6)),
    ])
    expect units_held()[4] == 6

    // This one was on the road during the count.
    record_all([transfer("T", "leeds", "york", january(4), arrived_at: january(6))])
    expect units_held()[4] == 7
  })
}

test "of two counts at the same moment, the one recorded later stands" {
  // The later count is neither always the larger, nor always the later by its reference.
  (first, second) = each((3, 8), (8, 3))
  (first_ref, second_ref) = each(("A", "B"), ("B", "A"))
  with_network(() => {
    record_all([entry(:count, first_ref, "york", january(5), quantity: first)])
    record_all([entry(:count, second_ref, "york", january(5), quantity: second)])
    record_all([
      entry(:count, "{first_ref}2", "leeds", january(5), quantity: first),
      entry(:count, "{second_ref}2", "leeds", january(5), quantity: second),
    ])
    expect units_held() == [0, second, 0, 0, second]

    expect admin().delete("/items/PSU/movements/{second_ref}").status() == 204
    expect units_held()[4] == first
  })
}

test "stock agrees with playing each site's movements in order" (seed: u64) {
  set_time_limit(120s)
  var rng = random.new(seed)
  with_network(() => {
    for item in model.record_histories(edit rng, items: 6) {
      reply = admin().get("/items/{item.sku}/stock")
      expect reply.json_at("in_doubt") == json.encode(model.in_doubt(item.history))
      shown = json.decode<Stock>(reply.body)
      expected = model.site_codes.map(site => Holding {
        site,
        units: model.units_at(site, item.history),
        on_order: 0,
      })

      expect shown.sites == expected
      expect shown.stock_units == expected.sum(holding => holding.units)
    }
  })
}

// Each row stands for 20,000 receipts of the most that a movement can have.
fn receive_billions(site: Str, rows: Int) {
  with db.Pool = db.new_pool(), db.Db = test_db.of_scene() {
    db.transaction(tx => tx.execute("""
      insert into movement (item, ref, kind, site, quantity, at)
      select 'PSU', {site} || number, 'receipt', {site}, 2000000000, '2026-01-01T00:00:00Z'
      from generate_series(1, {rows}::int) number
      """))
  }
}

fn set_highest_cost() {
  expect admin().put("/items/PSU", item_body().replace("120", "1000000")).status() == 200
}

test "stock that's worth too much to add up has to be counted" {
  with_network(() => {
    set_highest_cost()
    receive_billions("york", rows: 47)
    refused = admin().get("/items/PSU/stock")
    expect refused.status() == 409
    expect refused.text_at("code") == "count_needed" and refused.text_at("field") == "york"
    expect refused.text_at("error")
      == "york: A site's stock is too large to value. Record a count there first."

    record_all([entry(:count, "C", "york", january(2), quantity: 3)])
    expect admin().get("/items/PSU/stock").text_at("stock_value") == "3000000.00"
  })
}

test "an approval asks for an arrival before it asks for a count of too much stock" {
  with_network(() => {
    set_highest_cost()
    receive_billions("york", rows: 47)
    record_all([
      transfer("T", "york", "leeds", january(2)),
      entry(:count, "C", "leeds", january(2)),
    ])
    id = replay_january().int_at("id")
    refused = approve_anyway(id, "central")
    expect refused.text_at("code") == "arrival_needed" and refused.text_at("field") == "T"
  })
}

// An amount of money can be about 92 billion times the highest cost, which is 46 of these rows.
test "each route that values stock gives the exact value, or asks for a count" {
  (at_york, at_leeds) = (each(23, 24, 47), each(0, 23))
  with_network(() => {
    set_highest_cost()
    receive_billions("york", at_york)
    receive_billions("leeds", at_leeds)
    id = replay_january().int_at("id")
    approval = approve_anyway(id, "central")
    stock = admin().get("/items/PSU/stock")

    units = (at_york + at_leeds) * 2_000_000_000
    if at_york + at_leeds <= 46 {
      expect approval.json_at("surplus_value") == "{units - 1}000000.00"
      expect stock.json_at("stock_value") == "{units}000000.00"
    } else {
      expect [approval, stock].all(
        reply => reply.status() == 409 and reply.text_at("field") == "york"
      )
    }
  })
}

test "an approval asks for a count if it's what's on order that makes the surplus too large" {
  with_network(() => {
    set_highest_cost()
    sales = List.filled_by(
      3000,
      number => entry(:sale, "S{number}", "york", january(1), quantity: 100_000),
    )
    for batch in sales.chunks(200) { record_all(batch) }
    record_all([entry(:count, "C", "york", january(2), quantity: 0)])
    expect approve_as(admin(), replay_january().int_at("id"), "central").status() == 200
    expect admin().put("/tasks/1/order", "").int_at("quantity") == 285_000_000

    // February has no demand, so nearly all of the order would be surplus.
    receive_billions("leeds", rows: 46)
    id = replay_days("PSU", "2026-02-01", "2026-02-28").int_at("id")
    refused = approve_anyway(id, "central")
    expect refused.text_at("code") == "count_needed" and refused.text_at("field") == "leeds"
    expect admin().get("/items/PSU/stock").int_at("stock_units") == 92_000_000_000
  })
}
