// How much of an item each site holds now.
import error
import json { Json }
import sql { Row }
import server/db { Tx }
import server/http
import server/verbs { Verbs }
import ./access { Bearer, Planner }
import ./database { by_time }
import ./items
import ./names { Code }
import ./planning/terms { Money }

pub fn add_routes(edit router: http.Router<Bearer>) {
  router.query("GET /items/:sku/stock", show_stock)
}

// Below zero, the records have missed something, and the shelf needs counting.
pub data Holding is Json, Row { site: Text, units: Int }

// A site holds its last count, and what has come and gone since. A transfer with no arrival yet is
// already its destination's, so that the same units aren't sent for twice.
fn holdings(planner: Planner, edit tx: Tx, sku: Str) -> List<Holding> {
  movements = access.all_movements(planner).where("item = {sku} and {by_time}")
  tx.all<Holding>("""
    with last_count as (
      select distinct on (site) site, at, quantity from {movements}
      where kind = 'count' order by site, at desc, id desc),
    change as (
      select site, at, case when kind in ('receipt', 'return') then quantity else -quantity end as units
      from {movements} where kind <> 'count'
      union all
      select to_site, coalesce(arrived_at, at), quantity from {movements} where kind = 'transfer'),
    since_count as (
      select change.site, sum(change.units) as units
      from change left join last_count on last_count.site = change.site
      where last_count.at is null or change.at > last_count.at
      group by change.site)
    select site.code as site, coalesce(last_count.quantity, 0) + coalesce(since_count.units, 0) as units
    from {access.sites()}
      left join last_count on last_count.site = site.code
      left join since_count on since_count.site = site.code
    order by site.code
    """)
}

pub data Stock is Json { stock_units: Int, stock_value: Money, sites: List<Holding> }

// Fails with 409 if the value doesn't fit in an amount of money, which only wrong records can
// cause.
pub fn get(planner: Planner, edit tx: Tx, sku: Str) -> Stock {
  item = items.get(edit tx, sku)
  sites = holdings(planner, edit tx, sku)
  stock_units = sites.sum(site => site.units)
  stock_value = Money(item.terms.unit_cost).mul_div(stock_units, 1, :half_even) else {
    largest = sites.max_by(site => site.units.abs()) else panic("the warehouse is a site")
    fail error.with_field(
      error.conflict(
        "A site's stock is too large to value. Record a count there first.",
        code: "count_needed",
      ),
      largest.site,
    )
  }

  Stock { stock_units, stock_value, sites }
}

fn show_stock(planner: Planner, edit tx: Tx, sku: Code) -> Stock { get(planner, edit tx, sku) }
