// A request that would break a link between records is told what to correct.
import json
import keys
import tasks
import server/scenarios { Reply }
import server/test_db
import ./movement { Movement }
import ./names { Code }
import ./scene {
  add_clerk, admin, branch_body, entry, january, post_entries, record_all, return_of, server_keys,
  transfer, with_network,
}

with scenarios, keys.Keys, keys.KeyChecks = server_keys()

fn add_clerk_at(site: Str) -> Reply {
  fields = json.object().put("name", "cal").put("role", "clerk").put("site", site)
  admin().post("/accounts", fields.finish())
}

test "a sale with a return, a branch in use and an unknown site each have a refusal of their own" {
  with_network(() => {
    (york, leeds) = (add_clerk("york"), add_clerk("leeds"))
    expect post_entries(york, [entry(:sale, "S1", "york", january(1))]).status() == 200
    expect post_entries(leeds, [return_of("S1", "R1", "leeds", january(2))]).status() == 200

    undeleted = york.delete("/items/PSU/movements/S1")
    expect undeleted.status() == 409 and undeleted.text_at("code") == "has_returns"
    expect undeleted.text_at("error")
      == "The sale's returns must be deleted first, which a planner can do."
    expect not undeleted.body.lower_ascii().contains("leeds") and not undeleted.body.contains("R1")

    in_use = admin().delete("/branches/leeds")
    expect in_use.status() == 409 and in_use.text_at("code") == "branch_in_use"

    nowhere = add_clerk_at("hull")
    expect nowhere.status() == 409 and nowhere.text_at("code") == "unknown_site"
    expect nowhere.text_at("field") == "site"
  })
}

// Tries to break the foreign key from each end that a route can reach. Returns each reply, with the
// code that it should have.
fn try_to_break(link: Code) -> List<(Reply, Text)> {
  // Nothing but this link refers to the branch that's named after it.
  expect admin().put("/branches/{link}", branch_body(9)).status() == 200
  match link {
    "account_site_fkey" => {
      _ = add_clerk(link)
      [
        (add_clerk_at("hull"), "unknown_site"),
        (admin().delete("/branches/{link}"), "branch_in_use"),
      ]
    }
    "site_hub_fkey" => [
      (admin().put("/branches/hull", branch_body(9, ("nowhere", 9))), "unknown_hub"),
      (admin().delete("/branches/leeds"), "branch_in_use"),
    ]
    "movement_site_fkey" => {
      record_all([entry(:receipt, "G", link, january(1))])
      [
        (post_entries(admin(), [entry(:sale, "X", "hull", january(1))]), "unknown_site"),
        (admin().delete("/branches/{link}"), "branch_in_use"),
      ]
    }
    "movement_to_site_fkey" => {
      record_all([transfer("T", "york", link, january(1))])
      [
        (post_entries(admin(), [transfer("X", "york", "hull", january(1))]), "unknown_site"),
        (admin().delete("/branches/{link}"), "branch_in_use"),
      ]
    }
    "movement_item_fkey" => {
      unknown = Movement { ..entry(:sale, "S", "york", january(1)), item: "FAN" }
      [(post_entries(admin(), [unknown]), "unknown_item")]
    }
    "movement_item_sale_fkey" => {
      record_all([entry(:sale, "S", "york", january(1)), return_of("S", "R", "york", january(2))])
      [
        (post_entries(admin(), [return_of("X", "R2", "york", january(2))]), "return_does_not_fit"),
        (admin().delete("/items/PSU/movements/S"), "has_returns"),
      ]
    }
    "movement_task_fkey" => {
      unknown = Movement { ..entry(:receipt, "G2", "york", january(1)), task: 99 }
      [(post_entries(admin(), [unknown]), "task_does_not_fit")]
    }

    // These are written from rows that were just read, and that no route deletes.
    "replay_item_fkey" | "approval_item_fkey" | "approval_replay_id_fkey"
      | "approval_approved_by_fkey" | "task_item_fkey" | "task_replay_id_fkey"
      | "task_replaces_fkey" => []
    else => panic("say how a request could break this link")
  }
}

// This finds each link by itself, including any that's added later.
test "a request that would break any of the database's links gets a code" {
  with_network(() => {
    for link in test_db.rows(
      "select conname::text from pg_constraint where contype = 'f' order by 1"
    ) {
      for (reply, code) in try_to_break(Code(link[0] else panic("a constraint has a name"))) {
        expect reply.status() == 409 and reply.text_at("code") == code
      }
    }
  })
}

test "a branch's refusal names just the kinds of record that refer to it" {
  moved = each(none, some(("hull", "york")), some(("york", "hull")))
  (has_clerk, is_a_hub) = (each(false, true), each(false, true))
  with_network(() => {
    // Other branches have each kind too.
    record_all([transfer("T1", "york", "leeds", january(1))])
    _ = add_clerk("york")

    expect admin().put("/branches/hull", branch_body(9)).status() == 200
    if moved is some((from, to)) {
      record_all([transfer("T2", Code(from), Code(to), january(1))])
    }

    if has_clerk { _ = add_clerk("hull") }
    if is_a_hub {
      _ = admin().put("/branches/goole", branch_body(9, ("hull", 9)))
    }

    reply = admin().delete("/branches/hull")
    expected = [moved is not none, has_clerk, is_a_hub]
    expect reply.status() == if expected.has(true) { 409 } else { 204 }
    expect ["movements", "accounts", "other branches"].map(kind => reply.body.contains(kind))
      == expected
  })
}

test "when a record is deleted just as another is linked to it, the loser is told why" {
  with_network(() => {
    (deleted, added) =
      tasks.all(() => admin().delete("/branches/truro"), () => add_clerk_at("truro"))
    expect if deleted.status() == 204 {
      added.text_at("code") == "unknown_site"
    } else {
      added.status() == 201 and deleted.text_at("code") == "branch_in_use"
    }

    record_all([entry(:sale, "S", "york", january(1))])
    (unsold, returned) = tasks.all(
      () => admin().delete("/items/PSU/movements/S"),
      () => post_entries(admin(), [return_of("S", "R", "leeds", january(2))]),
    )
    expect if unsold.status() == 204 {
      returned.text_at("code") == "return_does_not_fit"
    } else {
      returned.status() == 200 and unsold.text_at("code") == "has_returns"
    }
  })
}

test "a name that's taken is refused before an unknown site, and when two ask for it at once" {
  with_network(() => {
    replies = tasks.map_index(2, _ => add_clerk_at("york")).sorted_by(reply => reply.status())
    expect replies[0].status() == 201 and replies[1].text_at("code") == "name_taken"
    expect add_clerk_at("hull").text_at("code") == "name_taken"
  })
}
