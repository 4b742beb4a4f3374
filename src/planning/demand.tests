fn hour(number: Int) -> Moment { Moment.epoch() + 1h * number }

fn sale_of(ref: Str, branch: Str, at: Int, sold: Size = 1, returned: Size = 0) -> Sale {
  Sale { ref, branch, at: hour(at), sold, returned }
}

fn leg_of(ref: Str, from_site: Str, to_site: Str, at: Int, serves: Text?) -> Transfer {
  Transfer { ref, from_site, to_site, at: hour(at), serves }
}

fn hours(start: Int, end: Int) -> Period { Period { start: hour(start), end: hour(end) } }

test "a part that's passed along is one request, from where and when the customer asked" {
  history = History {
    sales: [sale_of("S1", "bath", 5), sale_of("S2", "york", 9)],
    transfers: [leg_of("T2", "leeds", "york", 7, "S2"), leg_of("T1", "bath", "leeds", 2, "T2")],
  }

  expect trace_transfers(history).map(traced => copy traced.branch) == [some("york"), some("york")]
  expect requests(history, hours(0, 10)) == [
    CustomerRequest { sale: "S2", branch: "york", asked_at: hour(2), units: 1 },
    CustomerRequest { sale: "S1", branch: "bath", asked_at: hour(5), units: 1 },
  ]

  // The transfers don't pull the sale into the period in which they left.
  expect requests(history, hours(0, 5)).is_empty()
}

test "a transfer that's sent after the sale leaves its time alone" {
  history = History {
    sales: [sale_of("S", "york", 1)],
    transfers: [leg_of("T", "bath", "york", 3, "S")],
  }

  expect requests(history, hours(0, 10))[0].asked_at == hour(1)
}

test "a transfer that leads to no customer says why, and changes no request" {
  transfers: List<Transfer> = [
    leg_of("A", "bath", "york", 1, none),
    leg_of("B", "hull", "bath", 1, "A"),
    leg_of("C", "bath", "york", 1, "missing"),
    leg_of("D", "bath", "hull", 1, "S"),
    leg_of("E", "bath", "hull", 1, "A"),
    leg_of("F", "bath", "hull", 1, "G"),
    leg_of("G", "hull", "bath", 1, "F"),
  ]

  history = History { sales: [sale_of("S", "york", 5)], transfers }
  expect trace_transfers(history).map(traced => traced.purpose)
    == [:restock, :restock, :not_recorded, :wrong_site, :wrong_site, :circular, :circular]
  expect requests(history, hours(0, 10))
    == [CustomerRequest { sale: "S", branch: "york", asked_at: hour(5), units: 1 }]
}

test "returned units aren't demand" {
  sales: List<Sale> = [
    sale_of("A", "york", 1, 3, returned: 1),
    sale_of("B", "york", 2, 2, returned: 2),
  ]
  expect requests(History { sales, transfers: [] }, hours(0, 10)).map(request => request.units)
    == [2]
}

// The transfers go to and fro between Bath and York, an hour apart, and the last ends in York.
fn chain_of(legs: Size, last_serves: Text?) -> History {
  transfers = List.filled_by(legs, leg => {
    (from, to) = if (legs - leg) % 2 == 1 { ("bath", "york") } else { ("york", "bath") }
    leg_of("T{leg}", from, to, leg, if leg + 1 < legs { "T{leg + 1}" } else { copy last_serves })
  })

  History { sales: [sale_of("S", "york", 50)], transfers }
}

fn purposes(history: History) -> List<Purpose> {
  trace_transfers(history).map(traced => traced.purpose)
}

test "a chain of 32 transfers is followed to its end" {
  expect purposes(chain_of(32, "S")) == List.filled(32, Purpose.customer)
  expect purposes(chain_of(32, none)) == List.filled(32, Purpose.restock)
  expect requests(chain_of(32, "S"), hours(0, 99))[0].asked_at == hour(0)
}

test "the first of 33 transfers is shown as circular, and changes no request" {
  expect purposes(chain_of(33, "S")) == [Purpose.circular] + List.filled(32, Purpose.customer)
  expect purposes(chain_of(33, none)) == [Purpose.circular] + List.filled(32, Purpose.restock)
  expect requests(chain_of(33, "S"), hours(0, 99))
    == [CustomerRequest { sale: "S", branch: "york", asked_at: hour(1), units: 1 }]
}

test "customers who asked at the same moment are in the order of their sales" {
  history = History {
    sales: [sale_of("B", "york", 2), sale_of("C", "bath", 2), sale_of("A", "york", 5)],
    transfers: [leg_of("T1", "hull", "york", 2, "A"), leg_of("T2", "bath", "york", 3, "A")],
  }

  asked = requests(history, hours(0, 10))
  expect asked.map(request => copy request.sale) == ["B", "C", "A"]
  expect asked.all(request => request.asked_at == hour(2))
}
