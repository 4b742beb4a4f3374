// Loads an item's sales and transfers, and shows a planner the demand in them.
import error
import json { Json }
import sql { Row }
import time { Date }
import server/db { Tx }
import server/http
import server/verbs { Verbs }
import ./access { Bearer, Planner }
import ./database { by_time }
import ./items
import ./movement { Kind }
import ./names { Code }
import ./planning/demand { CustomerRequest, History, Period, Sale, Trace, Transfer }

pub fn add_routes(edit router: http.Router<Bearer>) {
  router.with(whole_history, group => group.query("GET /items/:sku/demand", show_demand))
}

// The limits for a route that loads a history.
pub const whole_history = http.Options { cpu: 10s, time_limit: 2m }

const max_movements = 100_000

// Whole days in UTC, with both ends included. Postgres has no year 0.
pub data Dates is Json, Row, http.Query { first_day: Date, last_day: Date }
  where first_day <= last_day, "can't have first_day after last_day",
    first_day.year >= 1, "can't begin before the year 1"

pub fn Dates.period(self) -> Period {
  Period { start: @first_day.start_of_day(), end: @last_day.start_of_day() + 24h }
}

data Linked is Row {
  ref: Text,
  kind: Kind,
  site: Text,
  to_site: Text?,
  at: Moment,
  quantity: Size,
  serves: Text?,
  returned: Size,
}

// Returns the period's sales and transfers, and those outside it that they're linked with.
//
// Each link is looked up in an index. A join would be quadratic for an item that's newer than
// Postgres's statistics, since it then expects a single row.
pub fn load(planner: Planner, edit tx: Tx, sku: Str, period: Period) -> History {
  movements = access.all_movements(planner).where("item = {sku}")
  rows = tx.all<Linked>("""
    with recursive linked as (
      select movement.* from {movements}
      where kind in ('sale', 'transfer') and {by_time} and at >= {period.start} and at < {period.end}
      union
      select neighbor.* from linked, lateral (
        select movement.* from {movements} where movement.ref = linked.serves
        union all
        select movement.* from {movements} where movement.serves = linked.ref) neighbor)
    select ref, kind, site, to_site, at, quantity, serves,
      coalesce((select sum(movement.quantity) from {movements} where movement.sale = found.ref), 0) as returned
    from (select * from linked limit {max_movements + 1}) found
    order by at, id
    """)
  if rows.size > max_movements {
    fail error.new(
      422,
      "That period has over 100,000 sales and transfers.",
      code: "period_too_busy",
    )
  }

  var history = History { sales: [], transfers: [] }
  for row in take rows {
    Linked { ref, kind, site, to_site, at, quantity, serves, returned } = take row
    if kind == :sale {
      history.sales.push(Sale { ref, branch: site, at, sold: quantity, returned })
    } else if to_site is some(to) {
      history.transfers.push(Transfer { ref, from_site: site, to_site: to, at, serves })
    }
  }

  history
}

data Demand is Json { units: Int, requests: List<CustomerRequest>, transfers: List<Trace> }

fn show_demand(planner: Planner, edit tx: Tx, sku: Code, dates: Dates) -> Demand {
  _ = items.get(edit tx, sku)
  history = load(planner, edit tx, sku, dates.period())
  requests = demand.requests(history, dates.period())
  Demand {
    units: requests.sum(request => request.units),
    requests,
    transfers: demand.trace_transfers(history),
  }
}
