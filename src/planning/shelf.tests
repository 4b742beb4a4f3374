import ./samples { sample_terms }

test "one request's units can be filled, delayed and missed" {
  terms = sample_terms(promised_minutes: 10, patience_minutes: 60)
  var shelf = Shelf.new(2, restock_minutes: 100)
  expect shelf.serve(0, 1, 10, terms).filled == 1

  // One is on the shelf, one is due in 50 minutes, and a new order would take 100.
  expect shelf.serve(50, 3, 10, terms)
    == Tally { filled: 1, delayed: 1, missed: 1, total_wait_minutes: 70, longest_wait_minutes: 60 }
}

test "a missed unit takes no stock" {
  terms = sample_terms(promised_minutes: 0, patience_minutes: 0)
  var shelf = Shelf.new(1, restock_minutes: 100)
  expect shelf.serve(0, 1, 0, terms).filled == 1
  expect shelf.serve(99, 1, 0, terms).missed == 1
  expect shelf.serve(100, 1, 0, terms).filled == 1
}

type Few = Int where 0 <= it <= 6
data Ask { gap: Few, units: Few, travel: Few }

test "a shelf agrees with a model that follows each unit" (
  asks: List<Ask>,
  extra: Few,
  restock: Few,
  promised: Few,
  grace: Few,
) {
  terms = sample_terms(promised, promised + grace)
  var shelf = Shelf.new(1 + extra, restock), ready = List.filled(1 + extra, 0), now = 0
  for ask in asks {
    now += ask.gap
    var expected = Tally {}
    for _ in 0..ask.units {
      soonest = ready.min() else panic("there's always a unit")
      wait = max(soonest, now) - now + ask.travel
      if wait > promised + grace {
        expected.missed += 1
        continue
      }

      if wait > promised { expected.delayed += 1 } else { expected.filled += 1 }
      expected.total_wait_minutes += wait
      expected.longest_wait_minutes = max(expected.longest_wait_minutes, wait)
      ready.sort()
      ready[0] = now + restock
    }

    expect shelf.serve(now, ask.units, ask.travel, terms) == expected
  }
}
