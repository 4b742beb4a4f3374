import keys
import tasks
import server/scenarios
import ./scene { add_branches, admin, branch_body, server_keys, with_server }

with scenarios, keys.Keys, keys.KeyChecks = server_keys()

test "a list of any length is put into words" {
  names: List<Literal> = ["a", "b", "c", "d", "e"]
  expect in_words([]) is none
  for at, expected in ["a", "a and b", "a, b and c", "a, b, c and d", "a, b, c, d and e"] {
    expect in_words(names[..at + 1]) is some(words) and "{words}" == expected
  }
}

test "branches are listed with their hubs, and one that nothing refers to can be deleted" {
  with_server(() => {
    add_branches()
    listed = admin().get("/branches")
    expect listed.int_at("items.size") == 4
    expect listed.text_at("items.0.hub") == "bristol" and listed.text_at("items.3.hub") == "leeds"
    expect admin().delete("/branches/leeds").status() == 409
    expect admin().delete("/branches/warehouse").status() == 404
    expect admin().delete("/branches/york").status() == 204
    expect admin().delete("/branches/leeds").status() == 204
  })
}

test "a branch's hub is always a hub" {
  with_server(() => {
    add_branches()
    expect admin().put("/branches/hull", branch_body(200, ("york", 50))).status() == 409
    expect admin().put("/branches/hull", branch_body(200, ("nowhere", 50))).status() == 409
    expect admin().put("/branches/leeds", branch_body(200, ("bristol", 50))).status() == 409
    expect admin().put("/branches/hull", branch_body(200, ("warehouse", 50))).status() == 400
    expect admin().put("/branches/warehouse", branch_body(200)).status() == 400
    expect admin().put("/branches/hull", branch_body(200, ("hull", 50))).status() == 400
    expect admin()
        .put("/branches/hull", `{"name":"Hull","minutes_from_warehouse":9,"hub":"leeds"}`)
        .status()
      == 400
  })
}

test "two hubs can't join each other's regions at once" {
  with_server(() => {
    hubs = ["a", "b"]
    for hub in hubs { _ = admin().put("/branches/{hub}", branch_body(60)) }
    statuses = tasks.map_index(
      2,
      i => admin().put("/branches/{hubs[i]}", branch_body(60, (hubs[1 - i], 30))).status(),
    )
    expect statuses.sorted() == [200, 409]
  })
}
