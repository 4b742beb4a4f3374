// The sites, and which of them serves a branch under each policy.
import json { Json }
import sql { Row }
import ./terms { Minutes, Terms }

pub type Policy = local | regional | central
pub Policy is Json
pub Policy is Row

// A network is a list of sites, which are known by their positions in it.
pub type SiteIndex = Size
pub const warehouse: SiteIndex = 0

// A region is the branches that share a hub. A hub is its own hub, and so is the warehouse.
pub data Site {
  code: Text,
  hub: SiteIndex,
  minutes_from_warehouse: Minutes,
  minutes_from_hub: Minutes,
}

// Where a branch's customers get their parts from, and how many minutes away that is.
pub data Route { source: SiteIndex, travel: Minutes }

pub fn route(sites: [Site], policy: Policy, branch: SiteIndex) -> Route {
  site = sites[branch]
  match policy {
    :local => Route { source: branch, travel: 0 }
    :regional => Route { source: site.hub, travel: site.minutes_from_hub }
    :central => Route { source: warehouse, travel: site.minutes_from_warehouse }
  }
}

pub fn holds_stock(sites: [Site], policy: Policy, site: SiteIndex) -> Bool {
  match policy {
    :local => site != warehouse
    :regional => site != warehouse and sites[site].hub == site
    :central => site == warehouse
  }
}

// A supplier delivers to the warehouse, which sends the order on.
pub fn Site.restock_minutes(self, terms: Terms) -> Size {
  terms.supplier_days * 24 * 60 + @minutes_from_warehouse
}
