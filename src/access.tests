// What a clerk can learn of other sites' movements. README.md says what they may.
import keys
import server/scenarios { Reply, TestClient }
import server/two_worlds
import ./model { site_codes }
import ./movement { Kind }
import ./names { Code }
import ./scene {
  add_clerk, add_planner, admin, branch_body, entry, item_body, january, post_entries, record_all,
  return_of, server_keys, transfer, with_network, with_server,
}

with scenarios, keys.Keys, keys.KeyChecks = server_keys()

fn take_back(clerk: TestClient, sale: Str, day: Int, quantity: movement.Quantity) -> Reply {
  post_entries(clerk, [return_of(sale, "R-york", "york", january(day), quantity)])
}

fn leeds_history() -> List<Movement> {
  [
    entry(:sale, "S", "leeds", january(5), quantity: 3),
    return_of("S", "R", "truro", january(6)),
    transfer("T", "truro", "leeds", january(4), serves: "S"),
    entry(:receipt, "G", "leeds", january(2)),
    entry(:count, "C", "leeds", january(1)),
  ]
}

test "a return that doesn't fit gets one refusal, whatever the reason" {
  with_network(() => {
    york = add_clerk("york")
    record_all(leeds_history())
    no_such_sale = take_back(york, "X", day: 9, quantity: 1)
    expect no_such_sale.status() == 409
    for (sale, day, quantity) in [("S", 4, 1), ("S", 9, 3), ("T", 9, 1), ("R", 9, 1), ("G", 9, 1)] {
      refused = take_back(york, sale, day, quantity)
      expect refused.status() == 409 and refused.body == no_such_sale.body
    }

    // One that just fits is taken, though the sale stays out of sight.
    expect take_back(york, "S", day: 5, quantity: 2).int_at("added") == 1
    expect york.get("/items/PSU/movements/S").status() == 404
  })
}

// Returns one of each kind of movement that can be recorded at the site, with a transfer to each
// other site. A return is of the sale S.
fn every_movement_at(site: Code) -> List<Movement> {
  kinds: List<Kind> = if site == "warehouse" {
    [:receipt, :count]
  } else {
    [:sale, :receipt, :count]
  }

  kinds.map(kind => entry(kind, "{site}-{kind}", site, january(2)))
    + [return_of("S", "{site}-return", site, january(2))]
    + site_codes.filter(to => to != site).map(to => transfer("{site}-{to}", site, to, january(2)))
}

test "a clerk adds to and takes from only their own site's records" {
  own = each("york", "warehouse")
  with_network(() => {
    (clerk, planner) = (add_clerk(own), add_planner("pat"))
    record_all([entry(:sale, "S", "leeds", january(1), quantity: 9)])
    for made in site_codes.flat_map(site => every_movement_at(site)) {
      path = "/items/PSU/movements/{made.ref}"
      tried = [
        post_entries(clerk, [made]),
        planner.get(path),
        post_entries(planner, [made]),
        post_entries(clerk, [made]),
        clerk.delete(path),
        planner.delete(path),
      ]
      expect tried.map(reply => reply.status())
        == if made.site == own {
          [200, 200, 200, 200, 204, 404]
        } else {
          [403, 404, 200, 403, if made.to_site == own { 403 } else { 404 }, 204]
        }
    }
  })
}

// The search tries each word that it has seen in each input, so a small network is much quicker.
fn with_two_branches(scene: fn()) {
  with_server(() => {
    for code in ["york", "leeds"] { _ = admin().put("/branches/{code}", branch_body(5)) }
    _ = admin().put("/items/PSU", item_body(5, 5))
    scene()
  })
}

// This finds each route by itself. Recording is left out of that search, since it's meant to tell
// when a reference is taken or a return fits.
test "a clerk can't tell that another branch has made a sale" {
  set_time_limit(10m)
  two_worlds.run(
    with_two_branches,
    worlds => {
      (york, leeds) = (add_clerk("york"), add_clerk("leeds"))
      _ = worlds.secretly(owner: leeds, outsiders: [york], () => post_entries(leeds, [
        entry(:sale, "S", "leeds", january(5)),
      ]))

      _ = take_back(york, "S", day: 4, quantity: 1)
      _ = take_back(york, "S", day: 5, quantity: 2)
      _ = york.put("/items/PSU/movements/S/arrival", `{"arrived_at":"2026-01-06T00:00:00Z"}`)
      _ = york.delete("/items/PSU/movements/S")
    },
    except: ["POST /movements"],
  )
}
