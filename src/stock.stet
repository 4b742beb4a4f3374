// How much of an item each site holds now.
import error
import json { Json }
import sql { Row }
import server/db { Tx }
import server/http
import server/verbs { Verbs }
import ./access { Bearer, Movements, Planner, Sites, Worker }
import ./database { by_time }
import ./items { Item }
import ./names { Code }
import ./planning/terms { Money }

pub fn add_routes(edit router: http.Router<Bearer>) {
  router.query("GET /items/:sku/stock", show_stock)
}

// Below zero, the records have missed something, and the shelf needs counting.
data Held is Row { site: Text, units: Int }

// A site holds its last count, and what has come and gone since. A transfer with no arrival yet is
// already its destination's, so that the same units aren't sent for twice.
fn units_by_site(
  edit tx: Tx,
  sku: Str,
  seen: sql.Rows<Movements>,
  sites: sql.Rows<Sites>,
) -> List<Held> {
  movements = seen.where("item = {sku} and {by_time}")
  tx.all<Held>("""
    with last_count as (
      select distinct on (site) site, at, quantity from {movements}
      where kind = 'count' order by site, at desc, id desc),
    change as (
      select site, at, case when kind in ('receipt', 'return') then quantity else -quantity end as units
      from {movements} where kind <> 'count'
      union all
      select to_site, coalesce(arrived_at, at), quantity from {movements} where kind = 'transfer'),
    since_count as (
      select change.site, sum(change.units) as units
      from change left join last_count on last_count.site = change.site
      where last_count.at is null or change.at > last_count.at
      group by change.site)
    select site.code as site, coalesce(last_count.quantity, 0) + coalesce(since_count.units, 0) as units
    from {sites}
      left join last_count on last_count.site = site.code
      left join since_count on since_count.site = site.code
    order by site.code
    """)
}

// Returns the units at each of these sites. A clerk only sees enough movements to know their own.
pub fn units_at(worker: Worker, edit tx: Tx, sku: Str, codes: [Text]) -> Map<Text, Int> {
  proved require every code in codes { worker.acts_for(code) }

  movements = access.movements(worker).where("site = any({codes}) or to_site = any({codes})")
  Map.of(
    units_by_site(edit tx, sku, movements, access.sites().where("code = any({codes})")),
    held => (copy held.site, held.units),
  )
}

data SiteUnits is Row { site: Text, units: Size }

// A customer who hasn't collected a part this long after it left is taken to have given up.
const time_to_collect = 24h * 7

// Returns the units that each of these sites is keeping for customers, if it has any. They came by
// transfers that serve something which hasn't yet been sold at that site, or sent on from it.
pub fn kept_for_customers(worker: Worker, edit tx: Tx, sku: Str, codes: [Text]) -> Map<Text, Size> {
  proved require every code in codes { worker.acts_for(code) }

  movements = access.movements(worker).where("item = {sku}")
  kept = tx.all<SiteUnits>("""
    select to_site as site, sum(quantity) as units from (
      select to_site, quantity, serves from {movements}
      where {by_time} and at > {Clock.now() - time_to_collect}
        and to_site = any({codes}) and serves is not null) sent
    where to_site is distinct from (
      select site from {movements} where movement.ref = sent.serves and kind in ('sale', 'transfer'))
    group by to_site
    """)
  Map.of(kept, each => (copy each.site, each.units))
}

// Returns what's left of each site's ordered purchases, if it has any.
pub fn on_order_by_site(planner: Planner, edit tx: Tx, sku: Str) -> Map<Text, Size> {
  orders = tx.all<SiteUnits>("""
    select to_site as site, sum(quantity - done) as units from {access.all_tasks(planner)}
    where item = {sku} and state = 'ordered' group by to_site
    """)
  Map.of(orders, order => (copy order.site, order.units))
}

// What's on order isn't part of `units`.
pub data Holding is Json { site: Text, units: Int, on_order: Size }

fn holdings(planner: Planner, edit tx: Tx, sku: Str) -> List<Holding> {
  on_order = on_order_by_site(planner, edit tx, sku)
  units_by_site(edit tx, sku, access.all_movements(planner), access.sites()).map(held => Holding {
    site: held.site,
    units: held.units,
    on_order: on_order.get(held.site) else 0,
  })
}

// A count that's this long after a transfer left is taken to have included it.
const time_to_arrive = 48h

// Returns the references of the transfers that may have been on the road during their destination's
// last count. `units_by_site` takes that count to have included them.
//
// A window finds each site's count. A join could be quadratic for an item that's newer than
// Postgres's statistics.
fn transfers_in_doubt(planner: Planner, edit tx: Tx, sku: Str) -> List<Text> {
  movements = access.all_movements(planner).where("item = {sku} and {by_time}")
  tx.all<Text>("""
    select ref from (
      select ref, kind, at,
        max(at) filter (where kind = 'count') over (partition by coalesce(to_site, site)) as counted_at
      from {movements} where kind = 'count' or (kind = 'transfer' and arrived_at is null)) found
    where kind = 'transfer' and counted_at >= at and counted_at - at < {time_to_arrive}
    order by at, ref collate "C"
    """)
}

data Stock is Json {
  stock_units: Int,
  stock_value: Money,
  sites: List<Holding>,
  in_doubt: List<Text>,
}

// The refusal for a site whose records can't be right.
pub fn count_needed(site: Str, problem: Literal) -> error.Error {
  error.with_field(
    error.conflict(
      "A site's stock is {problem}. Record a count there first.",
      code: "count_needed",
    ),
    site,
  )
}

// Fails with 409 if the value doesn't fit in an amount of money, which only wrong records can
// cause.
fn value_of(item: Item, sites: [Holding], units: Int) -> Money {
  Money(item.terms.unit_cost).mul_div(units, 1, :half_even) else {
    largest = sites.max_by(site => site.units.abs()) else panic("the warehouse is a site")
    fail count_needed(largest.site, "too large to value")
  }
}

fn show_stock(planner: Planner, edit tx: Tx, sku: Code) -> Stock {
  in_doubt = transfers_in_doubt(planner, edit tx, sku)
  item = items.get(edit tx, sku)
  sites = holdings(planner, edit tx, sku)
  stock_units = sites.sum(site => site.units)
  Stock { stock_units, stock_value: value_of(item, sites, stock_units), sites, in_doubt }
}

// Fails with 409 while any of the item's transfers is in doubt.
pub fn check_none_in_doubt(planner: Planner, edit tx: Tx, sku: Str) {
  in_doubt = transfers_in_doubt(planner, edit tx, sku)
  if in_doubt.first() is some(ref) {
    fail error.with_field(
      error.conflict(
        "A transfer may have been on the road during a count. Record its arrival first.",
        code: "arrival_needed",
      ),
      ref,
    )
  }
}

// The stock to plan moves from. Fails with 409 while a transfer is in doubt, or if the stock is too
// large to value.
pub fn settled_holdings(planner: Planner, edit tx: Tx, sku: Str) -> List<Holding> {
  check_none_in_doubt(planner, edit tx, sku)
  item = items.get(edit tx, sku)
  sites = holdings(planner, edit tx, sku)
  _ = value_of(item, sites, sites.sum(site => site.units))

  // The surplus includes what's on order, and has to be valued too.
  _ = value_of(item, sites, sites.sum(site => site.units + site.on_order))
  sites
}
