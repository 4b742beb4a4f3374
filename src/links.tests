// A request that would break a link between records is told what to correct.
import json
import keys
import server/scenarios { Reply }
import ./scene { add_clerk, admin, entry, post_entries, return_of, server_keys, with_network }

with scenarios, keys.Keys, keys.KeyChecks = server_keys()

fn add_clerk_at(site: Str, name: Str = "cal") -> Reply {
  fields = json.object().put("name", name).put("role", "clerk").put("site", site)
  admin().post("/accounts", fields.finish())
}

test "a sale with a return, a branch in use and an unknown site each have a refusal of their own" {
  with_network(() => {
    (york, leeds) = (add_clerk("york"), add_clerk("leeds"))
    expect post_entries(york, [entry(:sale, "S1", "york", 1)]).status() == 200
    expect post_entries(leeds, [return_of("S1", "R1", "leeds", 2)]).status() == 200

    undeleted = york.delete("/items/PSU/movements/S1")
    expect undeleted.status() == 409 and undeleted.text_at("code") == "has_returns"
    expect undeleted.text_at("error")
      == "The sale's returns must be deleted first, which a planner can do."
    expect not undeleted.body.lower_ascii().contains("leeds") and not undeleted.body.contains("R1")

    in_use = admin().delete("/branches/leeds")
    expect in_use.status() == 409 and in_use.text_at("code") == "branch_in_use"

    nowhere = add_clerk_at("hull")
    expect nowhere.status() == 409 and nowhere.text_at("code") == "unknown_site"
    expect nowhere.text_at("field") == "site"
  })
}
