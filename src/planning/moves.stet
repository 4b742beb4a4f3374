// The moves that take an item from the stock that each site holds to the levels of a policy.
import ./network { Site, SiteIndex, warehouse }

pub data Shipment { from: SiteIndex, to: SiteIndex, units: Size }

// `purchases` has the units to order from the supplier for each site.
pub data Moves { shipments: List<Shipment>, purchases: List<Size> }

pub spec fn sent(shipments: [Shipment], site: Int) -> Int {
  shipments.sum(shipment => if shipment.from == site { shipment.units } else { 0 })
}

pub spec fn received(shipments: [Shipment], site: Int) -> Int {
  shipments.sum(shipment => if shipment.to == site { shipment.units } else { 0 })
}

spec fn gained(moves: Moves, site: Int) -> Int {
  received(moves.shipments, site) - sent(moves.shipments, site) + (moves.purchases.get(site) else 0)
}

// Stock that no site needs goes to the warehouse.
pub fn plan(sites: [Site], held: [Size], levels: [Size]) -> Moves {
  require sites.size > 0 and held.size == sites.size and levels.size == sites.size

  // Each branch ends at exactly its level.
  claim every site in 1..sites.size { held[site] + gained(result, site) == levels[site] }

  // A site only sends what it has to spare now, so the moves can be made in any order.
  claim every site in 0..sites.size {
    sent(result.shipments, site) <= max(held[site] - levels[site], 0)
  }

  // Just the network's shortfall is bought, and the warehouse gets all that's left over.
  claim result.purchases.size == sites.size
  claim result.purchases.sum() == max(levels.sum() - held.sum(), 0)
  claim held[warehouse] + gained(result, warehouse)
    == levels[warehouse] + max(held.sum() - levels.sum(), 0)

  claim every shipment in result.shipments { shipment.units > 0 and shipment.from != shipment.to }

  // Below zero, a site is short.
  var spare = List.filled_by(sites.size, site => held[site] - levels[site])
  var shipments = List<Shipment>()
  while next_shipment(sites, spare) is some(shipment) {
    invariant spare.size == sites.size and spare.sum() == held.sum() - levels.sum()
    invariant every site in 0..sites.size {
      spare[site] == held[site] - levels[site] + received(shipments, site) - sent(shipments, site)
    }

    // Only the warehouse gains spare stock, and only once no branch is short.
    invariant every site in 1..sites.size {
      sent(shipments, site) + max(spare[site], 0) == max(held[site] - levels[site], 0)
    }

    invariant sent(shipments, warehouse) <= max(held[warehouse] - levels[warehouse], 0)
    invariant (every site in 1..sites.size { spare[site] >= 0 })
      or sent(shipments, warehouse) + max(spare[warehouse], 0)
        == max(held[warehouse] - levels[warehouse], 0)

    spare[shipment.from] -= shipment.units
    spare[shipment.to] += shipment.units
    shipments.push(shipment)
  }

  // No branch has stock to spare, and if the warehouse has, no branch is short.
  prove spare.sum() == spare[warehouse] + spare[1..].sum()
  prove if spare[warehouse] > 0 { spare[1..].sum() == 0 } else { spare[1..].sum() <= 0 }
  Moves { shipments, purchases: spare.map(units => max(-units, 0)) }
}

// A shortage is met from its own region if it can be, then from another branch, whose spare stock
// would have to move anyway, and then from the warehouse.
fn next_shipment(sites: [Site], spare: [Int]) -> Shipment? {
  claim if result is some(shipment) {
    shipment.from < spare.size
      and shipment.to < spare.size
      and shipment.from != shipment.to
      and 0 < shipment.units <= spare[shipment.from]
      and (shipment.units <= -spare[shipment.to]
        or (shipment.to == warehouse and every site in 1..spare.size { spare[site] >= 0 }))
  }

  from = try spare.find_last_where(units => units > 0)
  to = spare.find_last_where(units => units < 0) else warehouse
  if to == warehouse {  // It's the first site, so no branch is short.
    return if from == warehouse {
      none
    } else {
      Shipment { from, to: warehouse, units: spare[from] }
    }
  }

  (giver, taker) = pair_in_one_region(sites, spare) else (from, to)
  Shipment { from: giver, to: taker, units: min(spare[giver], -spare[taker]) }
}

// Finds a site with stock to spare, and one in the same region that's short.
fn pair_in_one_region(sites: [Site], spare: [Int]) -> (SiteIndex, SiteIndex)? {
  claim if result is some((giver, taker)) {
    spare.get(giver) is some(over) and over > 0 and spare.get(taker) is some(under) and under < 0
  }

  var giver_by_hub = Map<SiteIndex, SiteIndex>()
  for site, units in spare {
    if units > 0 { giver_by_hub[sites[site].hub] = site }
  }

  for site, units in spare {
    if units < 0 and giver_by_hub.get(sites[site].hub) is some(giver) { return (giver, site) }
  }

  none
}
