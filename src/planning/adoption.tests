import ./samples { on_day, sample_scenario, york }

// Regional stock needs three units in Leeds, and one in Bristol.
fn adopt_regional(warehouse_units: Int, york_units: Int) -> Adoption {
  scenario = sample_scenario([on_day(1, york, 3)])
  stock = Map<Text, Int>.of_pairs([
    ("bristol", 1),
    ("leeds", 0),
    ("truro", 0),
    ("warehouse", warehouse_units),
    ("york", york_units),
  ])
  adopt(scenario, comparison.compare(scenario).trials[1], stock)
}

test "a shortage is bought for the site that has it, once all that's spare has moved" {
  expect adopt_regional(warehouse_units: 1, york_units: 1) == Adoption {
    transfers: [
      Transfer { from_site: "york", to_site: "leeds", quantity: 1 },
      Transfer { from_site: "warehouse", to_site: "leeds", quantity: 1 },
    ],
    purchases: [Purchase { to_site: "leeds", quantity: 1 }],
    surplus_units: 0,
    surplus_value: 0,
  }
}

test "the surplus includes what was already at the warehouse" {
  expect adopt_regional(warehouse_units: 2, york_units: 4) == Adoption {
    transfers: [
      Transfer { from_site: "york", to_site: "leeds", quantity: 3 },
      Transfer { from_site: "york", to_site: "warehouse", quantity: 1 },
    ],
    purchases: [],
    surplus_units: 3,
    surplus_value: 360,
  }
}

expect adopt_regional(warehouse_units: 9, york_units: -1) fails CountNeeded { site: "york" }

test "an adoption is read back as it was saved" {
  saved = `{"transfers":[{"from_site":"york","to_site":"leeds","quantity":1},{"from_site":"warehouse","to_site":"leeds","quantity":1}],"purchases":[{"to_site":"leeds","quantity":1}],"surplus_units":0,"surplus_value":0.00}`
  expect json.decode_saved<Adoption>(saved) == adopt_regional(warehouse_units: 1, york_units: 1)
}
