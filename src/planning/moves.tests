import ./samples { bristol, leeds, sample_sites, truro, york }

test "to hold an item centrally, every branch sends its stock to the warehouse" {
  moves = plan(sample_sites(), held: [0, 2, 1, 0, 0], levels: [1, 0, 0, 0, 0])
  expect moves.purchases.sum() == 0
  expect moves.shipments == [
    Shipment { from: york, to: warehouse, units: 1 },
    Shipment { from: leeds, to: warehouse, units: 2 },
  ]
}

test "a hub is stocked from its own region first, and from the warehouse last" {
  moves = plan(sample_sites(), held: [5, 0, 1, 0, 2], levels: [0, 3, 0, 1, 0])
  expect moves.shipments == [
    Shipment { from: york, to: leeds, units: 1 },
    Shipment { from: truro, to: bristol, units: 1 },
    Shipment { from: truro, to: leeds, units: 1 },
    Shipment { from: warehouse, to: leeds, units: 1 },
  ]
}

type Few = Int where 0 <= it <= 4

test "just the network's shortfall is bought, and no two sites trade twice" (
  held: [Few; 5],
  levels: [Few; 5],
) {
  moves = plan(sample_sites(), held.map(units => Size(units)), levels.map(units => Size(units)))
  expect moves.purchases.sum() == max(levels.sum() - held.sum(), 0)
  expect moves.shipments.all(shipment => shipment.units > 0 and shipment.from != shipment.to)
  expect Set.of(moves.shipments.map(shipment => (shipment.from, shipment.to))).size
    == moves.shipments.size
}
