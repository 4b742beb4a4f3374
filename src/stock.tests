import keys
import server/scenarios
import ./movement { Movement }
import ./scene { admin, entry, noon_of, record_all, return_of, server_keys, transfer, with_network }

with scenarios, keys.Keys, keys.KeyChecks = server_keys()

// For Bristol, Leeds, Truro, the warehouse and York.
fn units_held() -> List<Int> {
  json.decode<Stock>(admin().get("/items/PSU/stock").body).sites.map(site => site.units)
}

test "stock follows each kind of movement" {
  with_network(() => {
    expect units_held() == [0, 0, 0, 0, 0]
    record_all([
      entry(:receipt, "G", "warehouse", 1, quantity: 10),
      Movement { ..transfer("T", "warehouse", "york", 2), quantity: 4 },
      entry(:sale, "S1", "york", 3, quantity: 3),
      return_of("S1", "R", "leeds", 4),
      entry(:sale, "S2", "truro", 4),
    ])
    expect units_held() == [0, 1, -1, 6, 1]
    expect admin().get("/items/PSU/stock").text_at("stock_value") == "840.00"
  })
}

test "the last count covers what happened up to its time, whenever that's recorded" {
  with_network(() => {
    record_all([
      entry(:count, "C2", "york", 5, quantity: 7),
      entry(:count, "C1", "york", 2, quantity: 50),
    ])
    record_all([
      entry(:sale, "S1", "york", 4),
      entry(:sale, "S2", "york", 5),
      entry(:sale, "S3", "york", 6),
    ])
    expect units_held()[4] == 6

    // This one was on the road during the count.
    record_all([Movement { ..transfer("T", "leeds", "york", 4), arrived_at: noon_of(6) }])
    expect units_held()[4] == 7
  })
}
