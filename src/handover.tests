import keys
import tasks
import server/scenarios { Reply }
import ./scene {
  add_clerk, add_planner, admin, approve_as, april, branch_body, entry, expect_conflict, give_as,
  post_entries, record_all, record_arrival, replay_march, server_keys,
}
import ./task_scene {
  can_send, cancel, delete_movement, expect_misfit, give, ids, listed, order, progress, purchase_id,
  replay_and_approve, sent, sent_for_customer, supplies, transfer_id, with_approval,
}

with scenarios, keys.Keys, keys.KeyChecks = server_keys()

// Leeds is to send 3 to York and 1 to Bristol, but now has just 2 to spare. The warehouse has 6.
fn with_stuck_transfer(scene: fn()) {
  with_approval("local", sold: 3, counts: [("leeds", 5), ("york", 0), ("warehouse", 6)], () => {
    record_all([entry(:sale, "S2", "leeds", april(2), 2)])
    expect ids(admin()) == [transfer_id("leeds", "york"), transfer_id("leeds", "bristol")]
    expect can_send(admin()) == [2, 0]
    scene()
  })
}

// It has 3 units, from its only movement, G.
fn add_hull() {
  expect admin().put("/branches/hull", branch_body(60)).status() == 200
  record_all([entry(:receipt, "G", "hull", april(2), 3)])
}

fn expect_cannot_spare(id: Int, site: Str) {
  before = admin().get("/tasks")
  expect_conflict(give(id, site), "cannot_spare")
  expect admin().get("/tasks").body == before.body
}

// ## What a change does

test "a transfer is given to another sender, and nothing else changes" {
  with_stuck_transfer(() => {
    to_york = transfer_id("leeds", "york")
    to_bristol = transfer_id("leeds", "bristol")
    paths = ["/items/PSU/stock", "/replays/1/approval", "/tasks/{to_york}"]
    before = paths.map(path => copy admin().get(path).body)
    given = give_as(add_planner("pat"), to_bristol, "warehouse")
    replacement = transfer_id("warehouse", "bristol")
    expect given.status() == 200 and given.body == admin().get("/tasks/{replacement}").body
    expect given.body
      == `{"id":3,"item":"PSU","replay_id":1,"kind":"transfer","from_site":"warehouse","to_site":"bristol","quantity":1,"done":0,"state":"open","can_send":1}`
    expect progress(to_bristol) == (:cancelled, 0)
    expect ids(admin()) == [to_york, replacement] and can_send(admin()) == [2, 1]
    expect paths.map(path => copy admin().get(path).body) == before
  })
}

test "only a planner changes a sender, and the old sender doesn't see the new task" {
  with_stuck_transfer(() => {
    to_bristol = transfer_id("leeds", "bristol")
    (leeds, bristol, warehouse) = (add_clerk("leeds"), add_clerk("bristol"), add_clerk("warehouse"))
    expect give_as(leeds, to_bristol, "warehouse").status() == 403
    before = leeds.get("/tasks/{to_bristol}").body.replace(`"open","can_send":0`, `"cancelled"`)
    expect give(to_bristol, "warehouse").status() == 200
    replacement = transfer_id("warehouse", "bristol")

    expect leeds.get("/tasks/{to_bristol}").body == before
    expect leeds.get("/tasks/{to_bristol}").text_at("state") == "cancelled"
    expect leeds.get("/tasks/{replacement}").status() == 404
    expect ids(bristol) == [replacement] and can_send(bristol) == [none]
    expect ids(warehouse) == [replacement] and can_send(warehouse) == [1]
  })
}

test "the new task is for what was left, even once the old one's movement is deleted" {
  with_stuck_transfer(() => {
    to_york = transfer_id("leeds", "york")
    (leeds, warehouse) = (add_clerk("leeds"), add_clerk("warehouse"))
    expect post_entries(leeds, [sent("T1", "leeds", "york", 2, to_york)]).status() == 200
    expect give(to_york, "warehouse").int_at("quantity") == 1
    replacement = transfer_id("warehouse", "york")
    expect progress(to_york) == (:cancelled, 2)
    expect_misfit(post_entries(leeds, [sent("T2", "leeds", "york", 1, to_york)]), 0)

    expect post_entries(warehouse, [sent("T3", "warehouse", "york", 1, replacement)]).status()
      == 200
    expect progress(replacement) == (:done, 1) and supplies()[3] == (3, 0)

    delete_movement(leeds, "T1")
    expect progress(to_york) == (:cancelled, 0) and progress(replacement) == (:done, 1)
    expect admin().get("/tasks/{replacement}").int_at("quantity") == 1
  })
}

test "the old sender's spare stock goes to its next transfer, and a new approval cancels both" {
  with_stuck_transfer(() => {
    to_york = transfer_id("leeds", "york")
    to_bristol = transfer_id("leeds", "bristol")
    given = give(to_york, "warehouse")
    expect given.int_at("quantity") == 3 and given.int_at("can_send") == 3
    expect admin().get("/tasks/{to_bristol}").int_at("can_send") == 1

    expect replay_and_approve("local").status() == 200
    expect ids(admin(), "state=cancelled") == [to_york, to_bristol, given.int_at("id")]
    expect listed(admin())
        .map(task => "{task.quantity} {task.from_site else "bought"} {task.to_site}")
      == ["2 leeds york", "1 warehouse york", "1 warehouse bristol"]
  })
}

test "a new task can be given on in its turn, and each sender keeps its own level" {
  with_stuck_transfer(() => {
    to_york = transfer_id("leeds", "york")
    to_bristol = transfer_id("leeds", "bristol")
    record_all([entry(:receipt, "G", "york", april(2), 3)])
    expect_cannot_spare(to_bristol, "york")
    record_all([entry(:receipt, "G2", "york", april(2))])
    expect give(to_bristol, "york").int_at("can_send") == 1
    replacement = transfer_id("york", "bristol")
    record_all([entry(:sale, "S3", "york", april(2))])
    expect can_send(admin(), "from_site=york") == [0]

    expect_cannot_spare(replacement, "leeds")
    record_all([entry(:receipt, "G3", "leeds", april(2), 2)])
    back = give(replacement, "leeds")
    expect back.int_at("id") == 4 and back.int_at("can_send") == 1
    expect give(to_bristol, "york").body == admin().get("/tasks/{replacement}").body
    expect_conflict(give(to_bristol, each("leeds", "warehouse")), "cannot_change_sender")
    expect ids(admin()) == [to_york, 4]
  })
}

test "a new sender is in use until its task is cancelled, and a repeat outlasts it" {
  with_stuck_transfer(() => {
    to_york = transfer_id("leeds", "york")
    to_bristol = transfer_id("leeds", "bristol")
    add_hull()
    expect give(to_bristol, "hull").int_at("can_send") == 1
    replacement = transfer_id("hull", "bristol")
    delete_movement(admin(), "G")
    expect can_send(admin(), "from_site=hull") == [0]
    expect_conflict(admin().delete("/branches/hull"), "branch_in_use")
    cancel(replacement)
    expect admin().delete("/branches/hull").status() == 204
    expect give(to_bristol, "hull").body == admin().get("/tasks/{replacement}").body
    expect_conflict(give(to_york, "hull"), "unknown_site")
  })
}

// ## Refusals and repeats

test "a change of sender is refused for its task, then its site, and then what it asks" {
  with_stuck_transfer(() => {
    to_york = transfer_id("leeds", "york")
    to_bristol = transfer_id("leeds", "bristol")
    for site in ["leeds", "bristol"] {
      expect_conflict(give(to_bristol, site), "cannot_change_sender")
    }

    unknown = give(to_bristol, "nowhere")
    expect_conflict(unknown, "unknown_site")
    expect unknown.text_at("field") == "from_site"
    expect admin().put("/tasks/{to_bristol}/sender", `{}`).status() == 400
    expect give(99, "nowhere").status() == 404
    expect ids(admin(), "state=open") == [to_york, to_bristol]

    cancel(to_bristol)
    expect_conflict(give(to_bristol, "warehouse"), "cannot_change_sender")
    expect_conflict(give(to_bristol, "nowhere"), "unknown_site")
  })
}

// Leeds sends the warehouse T1, which may have been on the road when the warehouse counted 6.
fn put_in_doubt() {
  record_all([
    sent("T1", "leeds", "warehouse", 1, none),
    entry(:count, "C4", "warehouse", april(2, "13:00"), 6),
  ])
}

test "no sender is changed while a transfer is in doubt" {
  with_approval("local", sold: 3, counts: [("leeds", 5), ("york", 0), ("warehouse", 6)], () => {
    to_bristol = transfer_id("leeds", "bristol")
    put_in_doubt()
    for site in ["warehouse", "york"] {
      refused = give(to_bristol, site)
      expect_conflict(refused, "arrival_needed")
      expect refused.text_at("field") == "T1" and refused.body == replay_and_approve("local").body
    }

    expect_conflict(give(to_bristol, "bristol"), "cannot_change_sender")
    expect_conflict(give(to_bristol, "nowhere"), "unknown_site")

    record_arrival("PSU", "T1", april(2, "15:00"))
    expect give(to_bristol, "warehouse").int_at("can_send") == 1
  })
}

test "a repeat returns the task that was made, even at the same time or once that's cancelled" {
  with_stuck_transfer(() => {
    to_york = transfer_id("leeds", "york")
    to_bristol = transfer_id("leeds", "bristol")
    replies = tasks.map_index(2, _ => give(to_bristol, "warehouse"))
    replacement = transfer_id("warehouse", "bristol")
    for reply in replies {
      expect reply.status() == 200 and reply.body == admin().get("/tasks/{replacement}").body
    }

    expect ids(admin()) == [to_york, replacement]
    expect_conflict(give(to_bristol, "leeds"), "cannot_change_sender")

    cancel(replacement)
    again = give(to_bristol, "warehouse")
    expect again.status() == 200 and again.int_at("id") == replacement
    expect again.text_at("state") == "cancelled" and ids(admin()) == [to_york]
  })
}

test "a repeat is answered while a transfer is in doubt" {
  with_stuck_transfer(() => {
    to_bristol = transfer_id("leeds", "bristol")
    given = give(to_bristol, "warehouse")
    put_in_doubt()
    expect given.status() == 200 and give(to_bristol, "warehouse").body == given.body
  })
}

// ## What a new sender can spare

test "a transfer is only given to a site that can spare it, beside its other transfers" {
  with_approval("local", sold: 3, counts: [("leeds", 5), ("york", 0)], () => {
    to_york = transfer_id("leeds", "york")
    to_bristol = transfer_id("leeds", "bristol")
    expect_cannot_spare(to_york, "warehouse")
    expect progress(to_york) == (:open, 0) and can_send(admin()) == [3, 1]

    record_all([entry(:receipt, "G", "warehouse", april(2), 3)])
    given = give(to_york, "warehouse")
    expect given.status() == 200 and given.int_at("can_send") == 3
    expect_cannot_spare(to_bristol, "warehouse")
    again = give(to_york, "warehouse")
    expect again.status() == 200 and again.body == given.body
  })
}

test "a new sender has to spare just what's left, beyond its level and its customers' units" {
  is_for_customer = each(false, true)
  with_approval("local", sold: 3, counts: [("leeds", 4), ("york", 0), ("bristol", 1)], () => {
    to_york = transfer_id("leeds", "york")
    record_all([
      if is_for_customer {
        sent_for_customer("bristol", 24h)
      } else {
        entry(:receipt, "G", "bristol", april(2), 2)
      },
    ])
    expect_cannot_spare(to_york, "bristol")

    record_all([sent("T", "leeds", "york", 1, to_york)])
    if is_for_customer { return expect_cannot_spare(to_york, "bristol") }
    given = give(to_york, "bristol")
    expect given.int_at("quantity") == 2 and given.int_at("can_send") == 2
  })
}

test "a new sender can spare what it has on order" {
  with_approval("local", sold: 3, counts: [("leeds", 2), ("york", 0)], () => {
    to_york = transfer_id("leeds", "york")
    expect listed(admin()).map(task => "{task.kind} {task.quantity} {task.to_site}")
      == ["transfer 1 york", "purchase 1 bristol", "purchase 2 york"]
    record_all([entry(:receipt, "G", "bristol", april(2))])
    expect_cannot_spare(to_york, "bristol")

    expect order(purchase_id("bristol")).status() == 200
    given = give(to_york, "bristol")
    expect given.status() == 200 and given.int_at("can_send") == 0
  })
}

test "a site whose stock is below zero can spare nothing, whatever it has on order" {
  with_approval("local", sold: 3, counts: [("york", 0)], () => {
    for_york = purchase_id("york")

    // York orders 3, and `central` then has it and Leeds send theirs to the warehouse.
    expect order(for_york).int_at("quantity") == 3
    record_all([entry(:receipt, "G", "leeds", april(2))])
    expect replay_and_approve("central").status() == 200
    cancel(transfer_id("york", "warehouse"))
    from_leeds = transfer_id("leeds", "warehouse")

    record_all([entry(:sale, "S2", "york", april(2))])
    expect_cannot_spare(from_leeds, "york")
    delete_movement(admin(), "S2")
    expect give(from_leeds, "york").status() == 200
  })
}

test "a branch that was added after the approval keeps nothing back" {
  with_stuck_transfer(() => {
    to_york = transfer_id("leeds", "york")
    add_hull()
    expect give(to_york, "hull").int_at("can_send") == 3
  })
}

// ## Requests at the same time

// Gives the transfer to the site, at about the time of another request. Returns both replies.
fn give_during(id: Int, site: Str, other: fn() -> Reply) -> (Reply, Reply) {
  (our_delay, their_delay) = each((0ms, 0ms), (0ms, 1ms), (1ms, 0ms), (0ms, 1s), (1s, 0ms))
  tasks.all(
    () => {
      _ = tasks.sleep(our_delay)
      give(id, site)
    },
    () => {
      _ = tasks.sleep(their_delay)
      other()
    },
  )
}

test "a transfer that's given to two sites at once goes to one of them" {
  with_stuck_transfer(() => {
    to_york = transfer_id("leeds", "york")
    to_bristol = transfer_id("leeds", "bristol")
    record_all([entry(:receipt, "G", "bristol", april(2), 4)])
    (ours, theirs) = give_during(to_york, "warehouse", () => give(to_york, "bristol"))
    replies = [ours, theirs].sorted_by(reply => reply.status())
    expect ids(admin()) == [to_bristol, replies[0].int_at("id")]
    expect_conflict(replies[1], "cannot_change_sender")
  })
}

test "of two transfers that are given to a site at once, it gets just the one that it can spare" {
  with_approval("local", sold: 3, counts: [("leeds", 5), ("york", 0)], () => {
    to_york = transfer_id("leeds", "york")
    to_bristol = transfer_id("leeds", "bristol")
    record_all([entry(:receipt, "G", "warehouse", april(2), 3)])
    (ours, theirs) = give_during(to_york, "warehouse", () => give(to_bristol, "warehouse"))
    replies = [ours, theirs].sorted_by(reply => reply.status())
    expect_conflict(replies[1], "cannot_spare")
    expect ids(admin(), "from_site=warehouse") == [replies[0].int_at("id")]
  })
}

test "units that are sent as the sender changes are either refused or left out of the new task" {
  with_stuck_transfer(() => {
    to_york = transfer_id("leeds", "york")
    (given, recorded) = give_during(to_york, "warehouse", () => post_entries(admin(), [
      sent("T", "leeds", "york", 2, to_york),
    ]))
    done = if recorded.status() == 200 { 2 } else { 0 }
    if done == 0 { expect_misfit(recorded, 0) }
    expect progress(to_york) == (:cancelled, done) and given.int_at("quantity") == 3 - done
  })
}

test "a sender that's changed during an approval leaves no earlier task open" {
  with_stuck_transfer(() => {
    to_york = transfer_id("leeds", "york")
    id = replay_march().int_at("id")
    (given, _) = give_during(to_york, "warehouse", () => approve_as(admin(), id, "local"))
    if given.status() != 200 { expect_conflict(given, "cannot_change_sender") }
    expect listed(admin()).map(task => task.replay_id) == [id, id, id]
  })
}

test "a branch that's deleted as it's given a transfer is left with no task" {
  with_stuck_transfer(() => {
    to_york = transfer_id("leeds", "york")
    to_bristol = transfer_id("leeds", "bristol")
    add_hull()
    (given, deleted) = give_during(to_york, "hull", () => {
      delete_movement(admin(), "G")
      admin().delete("/branches/hull")
    })

    if deleted.status() == 204 {
      // The request came after both deletions, or between them.
      expect given.status() == 409 and given.text_at("code") is "unknown_site" | "cannot_spare"
      expect ids(admin()) == [to_york, to_bristol]
    } else {
      expect_conflict(deleted, "branch_in_use")
      expect ids(admin(), "from_site=hull") == [given.int_at("id")]
    }
  })
}
