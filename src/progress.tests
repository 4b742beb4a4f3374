// Doing a task, by recording movements that name it.
import keys
import tasks
import server/scenarios
import ./movement { Movement, Quantity }
import ./names { Code }
import ./scene {
  add_clerk, admin, april, entry, expect_conflict, item_body, post_entries, record_all, return_of,
  server_keys, transfer,
}
import ./task_scene {
  can_send, cancel, delete_movement, expect_misfit, ids, listed, progress, received,
  replay_and_approve, sent, transfer_id, with_approval, with_transfers,
}

with scenarios, keys.Keys, keys.KeyChecks = server_keys()

fn sent_by_leeds(ref: Code, quantity: Quantity, task: Int) -> Movement {
  sent(ref, "leeds", "warehouse", quantity, task)
}

fn demand_in_april() -> Int {
  admin().get("/items/PSU/demand?first_day=2026-04-01&last_day=2026-04-30").int_at("units")
}

test "a task is done in parts, and deleting one gives its units back" {
  with_transfers(() => {
    from_york = transfer_id("york", "warehouse")
    from_leeds = transfer_id("leeds", "warehouse")
    leeds = add_clerk("leeds")
    (t1, t2, t3) = (
      sent_by_leeds("T1", 3, from_leeds),
      sent_by_leeds("T2", 1, from_leeds),
      sent_by_leeds("T3", 1, from_leeds),
    )
    expect post_entries(leeds, [t1]).int_at("added") == 1
    expect leeds.get("/items/PSU/movements/T1").int_at("task") == from_leeds
    expect progress(from_leeds) == (:open, 3) and demand_in_april() == 0
    expect can_send(leeds) == [1]
    expect_conflict(post_entries(leeds, [Movement { ..t1, task: none }]), "ref_taken")

    expect_misfit(post_entries(leeds, [t1, t2, t3]), 2)
    expect progress(from_leeds) == (:open, 3)
    expect post_entries(leeds, [t1, t2]).body == `{"added":1,"repeated":1}`
    expect progress(from_leeds) == (:done, 4) and demand_in_april() == 0
    expect ids(admin()) == [from_york] and ids(admin(), "state=done") == [from_leeds]

    delete_movement(leeds, "T1")
    expect progress(from_leeds) == (:open, 1) and demand_in_april() == 0
    expect can_send(leeds) == [3]
  })
}

test "a transfer that doesn't name its task leaves the task open" {
  with_approval("local", sold: 3, counts: [("leeds", 5), ("york", 0)], () => {
    to_york = transfer_id("leeds", "york")
    expect ids(admin()) == [to_york, transfer_id("leeds", "bristol")]
    expect listed(admin()).map(task => task.quantity) == [3, 1]

    record_all([transfer("T", "leeds", "york", april(2), quantity: 3)])
    expect progress(to_york) == (:open, 0) and can_send(admin()) == [1, 0]
  })
}

test "a movement that doesn't fit its task gets one refusal, whatever the reason" {
  with_transfers(() => {
    from_york = transfer_id("york", "warehouse")
    from_leeds = transfer_id("leeds", "warehouse")
    york = add_clerk("york")
    expect admin().put("/items/FAN", item_body()).status() == 200
    fitting = sent("T", "york", "warehouse", 2, from_york)
    no_such_task = post_entries(york, [Movement { ..fitting, task: 99 }])
    expect_misfit(no_such_task, 0)
    for misfit in [
      sent("T", "york", "leeds", 1, from_york),
      received("G", "york", from_york),
      sent("T", "york", "warehouse", 3, from_york),
      sent("T", "york", "warehouse", 1, from_leeds),
      Movement { ..fitting, item: "FAN" },
    ] {
      refused = post_entries(york, [misfit])
      expect refused.status() == 409 and refused.body == no_such_task.body
    }

    expect_misfit(post_entries(admin(), [received("G", "warehouse", from_york)]), 0)
    for wrong in [
      Movement { ..entry(:sale, "S2", "york", april(2)), task: from_york },
      Movement { ..entry(:count, "C3", "york", april(1)), task: from_york },
      Movement { ..return_of("S1", "R", "york", april(2)), task: from_york },
      Movement { ..fitting, serves: "S1" },
    ] {
      expect post_entries(york, [wrong]).status() == 400
    }

    expect post_entries(york, [entry(:sale, "S2", "york", april(2))]).status() == 200
    expect can_send(york) == [1]
    expect post_entries(york, [fitting, fitting]).body == `{"added":1,"repeated":1}`
    expect progress(from_york) == (:done, 2)
  })
}

test "a batch's other refusals come before a task that doesn't fit" {
  with_transfers(() => {
    for (later, code) in [
      (entry(:receipt, "G", "hull", april(2)), "unknown_site"),
      (entry(:receipt, "S1", "york", april(2)), "ref_taken"),
      (return_of("S9", "R", "york", april(2)), "return_does_not_fit"),
    ] {
      expect_conflict(post_entries(admin(), [received("X", "york", 99), later]), code)
    }
  })
}

test "a cancelled task keeps its movements, and takes repeats but nothing new" {
  with_transfers(() => {
    from_york = transfer_id("york", "warehouse")
    from_leeds = transfer_id("leeds", "warehouse")
    leeds = add_clerk("leeds")
    expect post_entries(leeds, [sent_by_leeds("T1", 3, from_leeds)]).status() == 200
    approved = replay_and_approve("local")
    expect approved.json_at("transfers")
      == `[{"from_site":"york","to_site":"bristol","quantity":1}]`
    expect approved.int_at("surplus_units") == 3 and ids(admin()) == [3]
    expect progress(from_york) == (:cancelled, 0) and progress(from_leeds) == (:cancelled, 3)

    expect post_entries(leeds, [sent_by_leeds("T1", 3, from_leeds)]).int_at("repeated") == 1
    expect_misfit(post_entries(leeds, [sent_by_leeds("T2", 1, from_leeds)]), 0)
    delete_movement(leeds, "T1")
    expect progress(from_leeds) == (:cancelled, 0)
  })
}

test "a task that was done stays so once it's cancelled, until a movement is deleted" {
  is_by_approval = each(false, true)
  with_transfers(() => {
    from_leeds = transfer_id("leeds", "warehouse")
    record_all([sent_by_leeds("T1", 4, from_leeds)])
    if is_by_approval {
      expect replay_and_approve("local").status() == 200
    } else {
      cancel(from_leeds)
    }

    expect progress(from_leeds) == (:done, 4)
    delete_movement(admin(), "T1")
    expect progress(from_leeds) == (:cancelled, 0)
  })
}

test "clerks who do the same task at once get no more than its quantity recorded" {
  with_transfers(() => {
    from_leeds = transfer_id("leeds", "warehouse")
    leeds = add_clerk("leeds")
    replies = tasks.map_index(6, i => post_entries(leeds, [sent_by_leeds("T{i}", 1, from_leeds)]))
    expect replies.count(reply => reply.status() == 200) == 4
    expect replies.count(reply => reply.contains("task_does_not_fit")) == 2
    expect progress(from_leeds) == (:done, 4)
  })
}
