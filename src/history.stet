// Loads an item's sales and transfers, and shows a planner the demand in them.
import error
import json { Json }
import sql { Row }
import time { Date }
import server/db { Tx }
import server/http
import server/verbs { Verbs }
import ./access { Bearer, Planner }
import ./items
import ./names { Code }
import ./planning/demand { CustomerRequest, History, Period, Sale, Trace, Transfer }

pub fn add_routes(edit router: http.Router<Bearer>) {
  router.with(whole_history, group => group.query("GET /items/:sku/demand", show_demand))
}

// The limits for a route that loads a history.
pub const whole_history = http.Options { cpu: 10s, time_limit: 2m }

const max_movements = 100_000

// Whole days in UTC, with both ends included.
pub data Dates is Json, Row, http.Query { first_day: Date, last_day: Date }
  where first_day <= last_day, "can't have first_day after last_day"

pub fn Dates.period(self) -> Period {
  Period { start: @first_day.start_of_day(), end: @last_day.start_of_day() + 24h }
}

// Returns the period's sales and transfers, and those outside it that they're linked with.
pub fn load(planner: Planner, edit tx: Tx, sku: Str, period: Period) -> History {
  movements = access.all_movements(planner).where("item = {sku}")
  refs = tx.all<Text>("""
    with recursive linked as (
      select ref, serves from {movements}
      where kind in ('sale', 'transfer') and at >= {period.start} and at < {period.end}
      union
      select neighbor.ref, neighbor.serves from linked, lateral (
        select ref, serves from {movements} where movement.ref = linked.serves
        union all
        select ref, serves from {movements} where movement.serves = linked.ref) neighbor)
    select ref from linked limit {max_movements + 1}
    """)
  if refs.size > max_movements {
    fail error.new(
      422,
      "That period has over 100,000 sales and transfers.",
      code: "period_too_busy",
    )
  }

  sales = tx.all<Sale>("""
    select ref, site as branch, at, quantity as sold, coalesce(returns.units, 0) as returned
    from {movements} left join (
      select sale as of_sale, sum(quantity) as units from {movements} where sale is not null group by sale
    ) returns on returns.of_sale = ref
    where kind = 'sale' and ref = any({refs})
    order by at, id
    """)
  transfers = tx.all<Transfer>("""
    select ref, site as from_site, to_site, at, serves from {movements}
    where kind = 'transfer' and ref = any({refs})
    order by at, id
    """)
  History { sales, transfers }
}

data Demand is Json { units: Int, requests: List<CustomerRequest>, transfers: List<Trace> }

fn show_demand(planner: Planner, edit tx: Tx, sku: Code, dates: Dates) -> Demand {
  _ = items.get(edit tx, sku)
  history = load(planner, edit tx, sku, dates.period())
  requests = demand.requests(history, dates.period())
  Demand {
    units: requests.sum(request => request.units),
    requests,
    transfers: demand.trace_transfers(history),
  }
}
