import keys
import server/scenarios { Reply }
import ./movement { Movement }
import ./scene { admin, entry, noon_of, record_all, return_of, server_keys, transfer, with_network }

with scenarios, keys.Keys, keys.KeyChecks = server_keys()

fn demand_in_january(first: Int, last: Int) -> Reply {
  admin().get(
    "/items/PSU/demand?first_day=2027-01-{first.zero_pad(2)}&last_day=2027-01-{last.zero_pad(2)}"
  )
}

test "transfers are traced to the customer's branch, in whatever order they're recorded" {
  with_network(() => {
    record_all([
      transfer("T1", "truro", "leeds", 2, serves: "T2"),
      transfer("T2", "leeds", "york", 3, serves: "S"),
    ])
    early = demand_in_january(1, 31)
    expect early.int_at("units") == 0 and early.text_at("transfers.0.purpose") == "not_recorded"

    record_all([entry(:sale, "S", "york", 5), transfer("T3", "warehouse", "truro", 6)])
    traced = demand_in_january(1, 31)
    expect traced.int_at("units") == 1
    expect [0, 1].all(i => traced.text_at("transfers.{i}.branch") == "york")
    expect traced.text_at("transfers.2.purpose") == "restock"

    // A chain is followed past either end of the period, but its demand stays with the sale.
    expect demand_in_january(5, 5).json_at("requests")
      == `[{"sale":"S","branch":"york","asked_at":"2027-01-02T12:00:00.000Z","units":1}]`
    expect demand_in_january(2, 2).text_at("transfers.0.branch") == "york"
    expect demand_in_january(2, 2).int_at("units") == 0
  })
}

test "transfers that go in a circle are shown as such" {
  with_network(() => {
    record_all([
      transfer("A", "york", "leeds", 1, serves: "B"),
      transfer("B", "leeds", "york", 2, serves: "A"),
    ])
    expect demand_in_january(1, 1).text_at("transfers.0.purpose") == "circular"
  })
}

test "a period is whole days, and only its sales count, less any later returns" {
  with_network(() => {
    record_all([
      Movement { ..entry(:sale, "first", "york", 2, quantity: 10), at: noon_of(2) - 12h },
      Movement { ..entry(:sale, "last", "york", 3, quantity: 100), at: noon_of(4) - 12h - 1us },
      Movement { ..entry(:sale, "after", "york", 4, quantity: 1000), at: noon_of(4) - 12h },
      return_of("first", "R1", "leeds", 20),
      return_of("first", "R2", "york", 21),
      entry(:receipt, "G", "york", 2),
      entry(:count, "C", "york", 2),
    ])
    expect demand_in_january(2, 3).int_at("units") == 108
    backward = demand_in_january(3, 2)
    expect backward.status() == 400
    expect backward.text_at("error") == "it can't have first_day after last_day"
  })
}
