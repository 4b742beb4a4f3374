// Turns one item's sales and transfers into what its customers asked for.
import json { Json }

pub data Sale { ref: Text, branch: Text, at: Moment, sold: Size, returned: Size }
  where returned <= sold

// `serves` is the reference of the sale that it was for, or of the transfer that took it onward.
pub data Transfer { ref: Text, from_site: Text, to_site: Text, at: Moment, serves: Text? }

pub data History { sales: List<Sale>, transfers: List<Transfer> }

// `end` is the first moment after it.
pub data Period { start: Moment, end: Moment }

fn Period.has(self, at: Moment) -> Bool { @start <= at < @end }

// ## Tracing

pub type Purpose =
  | customer
  | restock       // The last transfer of the chain serves nothing.
  | not_recorded  // It serves something that's not a recorded sale or transfer.
  | wrong_site    // It serves something that happened somewhere other than where it went.
  | circular      // It goes in a circle, or on for more legs than any part really would.

// `sale` and `branch` are there if the purpose is a customer.
pub data Trace is Json {
  transfer: Text,
  left_at: Moment,
  purpose: Purpose,
  sale: Text? = none,
  branch: Text? = none,
}

const max_legs = 32

// Returns a trace for each transfer.
pub fn trace_transfers(history: History) -> List<Trace> {
  sales = Map.of(history.sales, sale => (copy sale.ref, copy sale))
  transfers = Map.of(history.transfers, transfer => (copy transfer.ref, copy transfer))
  history.transfers.map(transfer => follow(transfer, sales, transfers))
}

fn follow(first: Transfer, sales: Map<Text, Sale>, transfers: Map<Text, Transfer>) -> Trace {
  var leg = copy first
  for _ in 0..max_legs {
    next = leg.serves else return first.ends_as(:restock)
    if sales.get(next) is some(sale) {
      if sale.branch != leg.to_site { return first.ends_as(:wrong_site) }
      return Trace { ..first.ends_as(:customer), sale: sale.ref, branch: sale.branch }
    }

    onward = transfers.get(next) else return first.ends_as(:not_recorded)
    if onward.from_site != leg.to_site { return first.ends_as(:wrong_site) }
    leg = onward
  }

  first.ends_as(:circular)
}

fn Transfer.ends_as(self, purpose: Purpose) -> Trace {
  Trace { transfer: @ref, left_at: @at, purpose }
}

// ## Requests

pub data CustomerRequest is Json { sale: Text, branch: Text, asked_at: Moment, units: Size }

// The units that a branch's customers bought in the period and kept. Transfers play no part in it.
pub spec fn net_sales_at(sales: [Sale], period: Period, branch: Str) -> Int {
  sales.sum(sale => if sale.branch == branch and period.start <= sale.at < period.end {
    sale.sold - sale.returned
  } else {
    0
  })
}

spec fn is_demand(sale: Sale, period: Period) -> Bool {
  period.start <= sale.at < period.end and sale.returned < sale.sold
}

spec fn is_for(request: CustomerRequest, sale: Sale) -> Bool {
  request.sale == sale.ref
    and request.branch == sale.branch
    and request.units == sale.sold - sale.returned
    and request.asked_at <= sale.at
}

pub spec fn is_in_order(asked: [CustomerRequest]) -> Bool {
  every later in 0..asked.size {
    every earlier in 0..later { asked[earlier].asked_at <= asked[later].asked_at }
  }
}

// Returns a request for each of the period's sales that wasn't wholly returned, in order of time.
//
// A customer whose part had to be sent for had asked by the time that it first left, so a transfer
// can make a request earlier. It's the sale's own time that puts it in the period, since otherwise
// a transfer could add a request to an earlier one.
pub fn requests(history: History, period: Period) -> List<CustomerRequest> {
  claim every branch: Text {
    result.sum(request => if request.branch == branch { request.units } else { 0 })
      == net_sales_at(history.sales, period, branch)
  }

  // Each of those sales is requested once, and no request is anything but such a sale.
  claim every ref: Text {
    result.count(request => request.sale == ref)
      == history.sales.count(sale => sale.ref == ref and is_demand(sale, period))
  }

  claim every request in result {
    any sale in history.sales { is_demand(sale, period) and is_for(request, sale) }
  }

  claim is_in_order(result)

  departures = first_departures(history)
  var found = List<CustomerRequest>()
  for sale in history.sales {
    if not period.has(sale.at) or sale.returned == sale.sold { continue }
    found.push(CustomerRequest {
      sale: sale.ref,
      branch: sale.branch,
      asked_at: min(sale.at, departures.get(sale.ref) else sale.at),
      units: sale.sold - sale.returned,
    })
  }

  found.sort_by(request => request.asked_at)
  found
}

// When the first transfer for each sale left, by the sale's reference.
fn first_departures(history: History) -> Map<Text, Moment> {
  var departures = Map<Text, Moment>()
  for traced in trace_transfers(history) {
    sale = traced.sale else continue
    departures[sale] = min(traced.left_at, departures.get(sale) else traced.left_at)
  }

  departures
}
