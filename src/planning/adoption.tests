import ./samples { on_day, sample_scenario, york }

// Regional stock needs three units in Leeds, and one in Bristol.
fn adopt_regional(warehouse_units: Int, york_units: Int, york_orders: Size = 0) -> Adoption {
  scenario = sample_scenario([on_day(1, york, 3)])
  stock = Map<Text, Supply>.of_pairs([
    ("bristol", Supply { held: 1, on_order: 0 }),
    ("leeds", Supply { held: 0, on_order: 0 }),
    ("truro", Supply { held: 0, on_order: 0 }),
    ("warehouse", Supply { held: warehouse_units, on_order: 0 }),
    ("york", Supply { held: york_units, on_order: york_orders }),
  ])
  adopt(scenario, comparison.compare(scenario).trials[1], stock)
}

test "a shortage is bought for the site that has it, once all that's spare has moved" {
  expect adopt_regional(warehouse_units: 1, york_units: 1) == Adoption {
    transfers: [
      Transfer { from_site: "york", to_site: "leeds", quantity: 1 },
      Transfer { from_site: "warehouse", to_site: "leeds", quantity: 1 },
    ],
    purchases: [Purchase { to_site: "leeds", quantity: 1 }],
    surplus_units: 0,
    surplus_value: 0,
  }
}

test "the surplus includes what was already at the warehouse" {
  expect adopt_regional(warehouse_units: 2, york_units: 4) == Adoption {
    transfers: [
      Transfer { from_site: "york", to_site: "leeds", quantity: 3 },
      Transfer { from_site: "york", to_site: "warehouse", quantity: 1 },
    ],
    purchases: [],
    surplus_units: 3,
    surplus_value: 360,
  }
}

expect adopt_regional(warehouse_units: 9, york_units: -1) fails CountNeeded { site: "york" }

test "what's on order is planned for as if it had arrived, but doesn't excuse a count" {
  expect adopt_regional(2, york_units: 1, york_orders: 3) == adopt_regional(2, york_units: 4)
  expect adopt_regional(2, york_units: -1, york_orders: 3) fails CountNeeded { site: "york" }
}

test "an adoption is read back as it was saved" {
  saved = `{"transfers":[{"from_site":"york","to_site":"leeds","quantity":1},{"from_site":"warehouse","to_site":"leeds","quantity":1}],"purchases":[{"to_site":"leeds","quantity":1}],"surplus_units":0,"surplus_value":0.00}`
  expect json.decode_saved<Adoption>(saved) == adopt_regional(warehouse_units: 1, york_units: 1)
}
