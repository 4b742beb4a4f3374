// The tasks that approvals give to the sites.
import error
import format
import json { Json }
import sql { Row }
import server/db { Page, Tx }
import server/http
import server/owned
import server/row
import server/verbs { Verbs }
import ./access { Bearer, Planner, Worker }
import ./approvals
import ./database { unfinished }
import ./names { Code }
import ./planning/adoption { Adoption }
import ./planning/comparison { Trial }
import ./planning/task { State, Task }
import ./spare
import ./stock

pub fn add_routes(edit router: http.Router<Bearer>) {
  router.query("GET /tasks", list_tasks)
  router.query("GET /tasks/:id", show_task)
  router.change("PUT /tasks/:id/order", order_task)
  router.change("PUT /tasks/:id/sender", change_sender)
  router.change("DELETE /tasks/:id", cancel_task)
}

data NewTask is Row {
  item: Text,
  replay_id: Int,
  from_site: Text?,
  to_site: Text,
  quantity: Size,
  sender_level: Size?,  // What the approval has the sender keep.
}

// Gives out a new approval's moves, in place of the item's earlier tasks. A supplier will still
// deliver what was ordered, so those purchases stay.
pub fn replace_tasks(
  planner: Planner,
  edit tx: Tx,
  item: Str,
  replay_id: Int,
  trial: Trial,
  moves: Adoption,
) {
  tx.execute("""
    update {access.tasks_to_edit(planner)} set is_cancelled = true
    where item = {item} and not is_cancelled and not is_ordered
    """)

  levels = Map.of(trial.sites, site => (copy site.site, site.level))
  transfers = moves.transfers.map(move => NewTask {
    item,
    replay_id,
    from_site: move.from_site,
    to_site: move.to_site,
    quantity: move.quantity,
    sender_level: levels[move.from_site],
  })

  purchases = moves.purchases.map(move => NewTask {
    item,
    replay_id,
    from_site: none,
    to_site: move.to_site,
    quantity: move.quantity,
    sender_level: none,
  })

  _ = tx.insert_all(access.tasks_to_edit(planner), transfers + purchases)
}

data TaskView is Json { task: format.Flat<Task>, can_send: Size? }

// Returns the task's sender, if this caller is to be told what it can send.
fn advised_sender(worker: Worker, shown: Task) -> Text? {
  site = try shown.from_site
  if shown.state == :open and worker.acts_for(site) { site } else { none }
}

fn views(worker: Worker, edit tx: Tx, shown: [Task]) -> List<TaskView> {
  // Nobody is told what can go from a site that they don't act for.
  claim if succeeds {
    every view in result {
      view.can_send is none or (view.task.value.from_site is some(site) and worker.acts_for(site))
    }
  }

  var senders = Map<Text, List<Text>>()
  for each in shown {
    if advised_sender(worker, each) is some(site) {
      senders.get_or_insert(each.item, []).push_unique(site)
    }
  }

  var can_send = Map<Int, Size>()
  for sku, sites in senders {
    for id, units in spare.sendable(worker, edit tx, sku, sites) { can_send[id] = units }
  }

  shown.map(each => TaskView {
    task: format.Flat(each),
    can_send: advised_sender(worker, each).map(_ => can_send[each.id]),
  })
}

data Filter is http.Query {
  item: Code? = none,
  from_site: Code? = none,
  to_site: Code? = none,
  state: State? = none,
}

fn list_tasks(
  worker: Worker,
  edit tx: Tx,
  filter: Filter,
  paging: owned.Wanted<200>,
) -> Page<TaskView> {
  var rows = access.tasks(worker)
  if filter.item is some(sku) { rows = rows.where("item = {sku}") }
  if filter.from_site is some(site) { rows = rows.where("from_site = {site}") }
  if filter.to_site is some(site) { rows = rows.where("to_site = {site}") }
  rows = rows.where(if filter.state is some(state) { "state = {state}" } else { "{unfinished}" })
  page = tx.page<Task>(rows, "id", paging.page())
  Page { items: views(worker, edit tx, page.items), next: page.next }
}

fn show_task(worker: Worker, edit tx: Tx, id: Int) -> TaskView {
  views(worker, edit tx, [error.found(tx.find<Task>(access.tasks(worker), id))])[0]
}

// Marks a purchase as placed with the supplier.
fn order_task(planner: Planner, edit tx: Tx, id: Int) -> Task {
  rows = access.tasks_to_edit(planner)
  found = error.found(tx.find<Task>(rows, id))
  if found.kind != :purchase or not found.is_unfinished() {
    fail error.conflict("Only an open purchase can be ordered.", code: "cannot_order")
  }

  row.required(
    tx.execute_one<Task>("update {rows} set is_ordered = true where id = {id} returning *")
  )
}

data NewSender is Json { from_site: Code }

// Gives what's left of an open transfer to another site. A repeat returns the task that was made.
fn change_sender(planner: Planner, edit tx: Tx, id: Int, sender: NewSender) -> TaskView {
  rows = access.all_tasks(planner)
  found = error.found(tx.find<Task>(rows, id))
  given = tx.one<Task>(
    "select * from {rows} where replaces = {id} and from_site = {sender.from_site}"
  ) else hand_over(planner, edit tx, found, sender.from_site)
  views(planner.as_worker(), edit tx, [given])[0]
}

// Cancels the transfer, and returns the task that replaces it.
fn hand_over(planner: Planner, edit tx: Tx, transfer: Task, site: Str) -> Task {
  claim if succeeds {
    any stock.transfers_in_doubt(_, _, sku) returned in_doubt {
      sku == transfer.item and in_doubt.is_empty()
    }
  }

  // The site was found able to spare all that's left.
  claim if succeeds {
    any task.can_spare(_, _, _, asked) returned true { transfer.done + asked == transfer.quantity }
  }

  if tx.one<Text>("select code from {access.sites()} where code = {site}") is none {
    fail error.with_field(
      error.conflict("There's no such site.", code: "unknown_site"),
      "from_site",
    )
  }

  units = transfer.units_to_give(site) else fail error.conflict(
    "Only an open transfer can be given away, and not to its sender or its receiver.",
    code: "cannot_change_sender",
  )

  level = approvals.approved_level(planner, edit tx, transfer.replay_id, site)
  stock.check_none_in_doubt(planner, edit tx, transfer.item)
  if not spare.can_take_on(planner, edit tx, transfer.item, site, level, units) {
    fail error.conflict(
      "That site can't spare all that's left of the transfer.",
      code: "cannot_spare",
    )
  }

  cancel_task(planner, edit tx, transfer.id)
  row.required(tx.execute_one<Task>("""
    insert into {access.tasks_to_edit(planner)} (item, replay_id, from_site, to_site, quantity, sender_level, replaces)
    values ({transfer.item}, {transfer.replay_id}, {site}, {transfer.to_site}, {units}, {level}, {transfer.id})
    returning *
    """))
}

fn cancel_task(planner: Planner, edit tx: Tx, id: Int) {
  tx.must_change("update {access.tasks_to_edit(planner)} set is_cancelled = true where id = {id}")
}
