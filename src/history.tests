import keys
import random
import server/scenarios { Reply }
import ./model
import ./scene {
  admin, entry, january, record_all, return_of, server_keys, transfer, with_network,
  with_three_branches,
}

with scenarios, keys.Keys, keys.KeyChecks = server_keys()

fn demand_between(first_day: Str, last_day: Str) -> Reply {
  admin().get("/items/PSU/demand?first_day={first_day}&last_day={last_day}")
}

fn demand_in_january(first: Int, last: Int) -> Reply {
  demand_between("2026-01-{first.zero_pad(2)}", "2026-01-{last.zero_pad(2)}")
}

test "transfers are traced to the customer's branch, in whatever order they're recorded" {
  with_network(() => {
    record_all([
      transfer("T1", "truro", "leeds", january(2), serves: "T2"),
      transfer("T2", "leeds", "york", january(3), serves: "S"),
    ])
    early = demand_in_january(1, 31)
    expect early.int_at("units") == 0 and early.text_at("transfers.0.purpose") == "not_recorded"

    record_all([
      entry(:sale, "S", "york", january(5)),
      transfer("T3", "warehouse", "truro", january(6)),
    ])
    traced = demand_in_january(1, 31)
    expect traced.int_at("units") == 1
    expect [0, 1].all(i => traced.text_at("transfers.{i}.branch") == "york")
    expect traced.text_at("transfers.2.purpose") == "restock"

    // A chain is followed past either end of the period, but its demand stays with the sale.
    expect demand_in_january(5, 5).json_at("requests")
      == `[{"sale":"S","branch":"york","asked_at":"2026-01-02T12:00:00.000Z","units":1}]`
    expect demand_in_january(2, 2).text_at("transfers.0.branch") == "york"
    expect demand_in_january(2, 2).int_at("units") == 0
  })
}

test "transfers that go in a circle are shown as such" {
  with_network(() => {
    record_all([
      transfer("A", "york", "leeds", january(1), serves: "B"),
      transfer("B", "leeds", "york", january(2), serves: "A"),
    ])
    expect demand_in_january(1, 1).text_at("transfers.0.purpose") == "circular"
  })
}

test "a period is whole days, and only its sales count, less any later returns" {
  with_network(() => {
    record_all([
      entry(:sale, "first", "york", january(2, "00:00"), quantity: 10),
      entry(:sale, "last", "york", january(4, "00:00") - 1us, quantity: 100),
      entry(:sale, "after", "york", january(4, "00:00"), quantity: 1000),
      return_of("first", "R1", "leeds", january(20)),
      return_of("first", "R2", "york", january(21)),
      entry(:receipt, "G", "york", january(2)),
      entry(:count, "C", "york", january(2)),
    ])
    expect demand_in_january(2, 3).int_at("units") == 108
    backward = demand_in_january(3, 2)
    expect backward.status() == 400
    expect backward.text_at("error") == "it can't have first_day after last_day"
  })
}

test "a period's days are in UTC" {
  with_three_branches(() => {
    sale = `{"item":"PSU","ref":"S","kind":"sale","site":"york","quantity":1,"at":"2026-04-01T00:00:00+01:00"}`
    expect admin().post("/movements", `{"movements":[` + sale + "]}").status() == 200
    expect demand_between("2026-03-01", "2026-03-31").int_at("units") == 1
    expect demand_between("2026-04-01", "2026-04-30").int_at("units") == 0
  })
}

test "a period's demand agrees with a model that has the whole history" (seed: u64) {
  set_time_limit(120s)
  var rng = random.new(seed)
  with_network(() => {
    for item in model.record_histories(edit rng, items: 6) {
      for _ in 0..3 {
        days = model.any_days(edit rng)
        reply = admin()
          .get("/items/{item.sku}/demand?first_day={days.first_day()}&last_day={days.last_day()}")
        shown = json.decode<Demand>(reply.body)
        expect shown.requests == model.requests_in(days, item.history)
        expect shown.units == shown.requests.sum(request => request.units)
        expect shown.transfers == model.traces_in(days, item.history)
      }
    }
  })
}

test "chains of 32 and of 33 transfers are loaded whole, from either end" {
  legs = each(32, 33)
  with_network(() => {
    // They go to and fro, a day apart from 1 January, and the last takes the part to York.
    record_all(List.filled_by(legs, leg => {
      (from, to) = if (legs - leg) % 2 == 1 { ("leeds", "york") } else { ("york", "leeds") }
      transfer(
        "T{leg}",
        from,
        to,
        january(1 + leg),
        serves: if leg + 1 < legs { "T{leg + 1}" } else { "S" },
      )
    }))

    record_all([entry(:sale, "S", "york", january(40))])

    from_start = demand_in_january(1, 1)
    expect from_start.int_at("transfers.size") == legs and from_start.int_at("units") == 0
    expect from_start.text_at("transfers.0.purpose")
      == if legs == 32 { "customer" } else { "circular" }

    from_sale = demand_between("2026-02-09", "2026-02-09")
    expect json.decode<Demand>(from_sale.body).requests
      == [CustomerRequest { sale: "S", branch: "york", asked_at: january(legs - 31), units: 1 }]
  })
}

// Statements find an item's movements by `database.by_time`, which mustn't leave any out.
test "the earliest movement that can be recorded is in the list, the stock and the demand" {
  with_network(() => {
    record_all([entry(:sale, "S", "york", Moment.epoch())])
    expect admin().get("/items/PSU/movements").int_at("items.size") == 1
    expect admin().get("/items/PSU/stock").int_at("stock_units") == -1
    expect demand_between("1969-01-01", "1970-01-01").int_at("units") == 1
  })
}
