// The tasks that approvals give to the sites.
import error
import format
import json { Json }
import sql { Row }
import server/db { Page, Tx }
import server/http
import server/owned
import server/row
import server/verbs { Verbs }
import ./access { Bearer, Planner, Worker }
import ./database { unfinished }
import ./names { Code }
import ./planning/adoption { Adoption }
import ./planning/comparison { Trial }
import ./planning/task { State, Task }
import ./spare

pub fn add_routes(edit router: http.Router<Bearer>) {
  router.query("GET /tasks", list_tasks)
  router.query("GET /tasks/:id", show_task)
  router.change("PUT /tasks/:id/order", order_task)
  router.change("DELETE /tasks/:id", cancel_task)
}

// Fails with 404 if there's no such task, or if the caller can't see it.
pub fn get(worker: Worker, edit tx: Tx, id: Int) -> Task {
  error.found(tx.find<Task>(access.tasks(worker), id))
}

// ## Making tasks

data NewTask is Row {
  item: Text,
  replay_id: Int,
  from_site: Text?,
  to_site: Text,
  quantity: Size,
  sender_level: Size?,  // What the approval has the sender keep.
}

// Gives out a new approval's moves, in place of the item's earlier tasks. A supplier will still
// deliver what was ordered, so those purchases stay.
pub fn replace_tasks(
  planner: Planner,
  edit tx: Tx,
  item: Str,
  replay_id: Int,
  trial: Trial,
  moves: Adoption,
) {
  tx.execute("""
    update {access.tasks_to_edit(planner)} set is_cancelled = true
    where item = {item} and not is_cancelled and not is_ordered
    """)

  levels = Map.of(trial.sites, site => (copy site.site, site.level))
  transfers = moves.transfers.map(move => NewTask {
    item,
    replay_id,
    from_site: move.from_site,
    to_site: move.to_site,
    quantity: move.quantity,
    sender_level: levels[move.from_site],
  })

  purchases = moves.purchases.map(move => NewTask {
    item,
    replay_id,
    from_site: none,
    to_site: move.to_site,
    quantity: move.quantity,
    sender_level: none,
  })

  _ = tx.insert_all(access.tasks_to_edit(planner), transfers + purchases)
}

// What's left of a transfer, as another site is to send it.
pub data Replacement { from_site: Text, quantity: Size, sender_level: Size }

// Cancels the transfer, and returns the task that's made in its place.
pub fn replace_transfer(planner: Planner, edit tx: Tx, transfer: Task, new: Replacement) -> Task {
  cancel_task(planner, edit tx, transfer.id)
  row.required(tx.execute_one<Task>("""
    insert into {access.tasks_to_edit(planner)} (item, replay_id, from_site, to_site, quantity, sender_level, replaces)
    values ({transfer.item}, {transfer.replay_id}, {new.from_site}, {transfer.to_site}, {new.quantity},
      {new.sender_level}, {transfer.id})
    returning *
    """))
}

// Returns the task that replaced this one, if it was given to that site.
pub fn find_replacement(planner: Planner, edit tx: Tx, id: Int, site: Str) -> Task? {
  tx.one<Task>(
    "select * from {access.all_tasks(planner)} where replaces = {id} and from_site = {site}"
  )
}

// ## Showing tasks

pub data TaskView is Json { task: format.Flat<Task>, can_send: Size? }

// Returns the task's sender, if this caller is to be told what it can send.
fn advised_sender(worker: Worker, shown: Task) -> Text? {
  site = try shown.from_site
  if shown.state == :open and worker.acts_for(site) { site } else { none }
}

fn views(worker: Worker, edit tx: Tx, shown: [Task]) -> List<TaskView> {
  // Nobody is told what can go from a site that they don't act for.
  claim if succeeds {
    every view in result {
      view.can_send is none or (view.task.value.from_site is some(site) and worker.acts_for(site))
    }
  }

  var senders = Map<Text, List<Text>>()
  for each in shown {
    if advised_sender(worker, each) is some(site) {
      senders.get_or_insert(each.item, []).push_unique(site)
    }
  }

  var can_send = Map<Int, Size>()
  for sku, sites in senders {
    for id, units in spare.sendable(worker, edit tx, sku, sites) { can_send[id] = units }
  }

  shown.map(each => TaskView {
    task: format.Flat(each),
    can_send: advised_sender(worker, each).map(_ => can_send[each.id]),
  })
}

pub fn view_of(worker: Worker, edit tx: Tx, shown: Task) -> TaskView {
  views(worker, edit tx, [shown])[0]
}

data Filter is http.Query {
  item: Code? = none,
  from_site: Code? = none,
  to_site: Code? = none,
  state: State? = none,
}

fn list_tasks(
  worker: Worker,
  edit tx: Tx,
  filter: Filter,
  paging: owned.Wanted<200>,
) -> Page<TaskView> {
  var rows = access.tasks(worker)
  if filter.item is some(sku) { rows = rows.where("item = {sku}") }
  if filter.from_site is some(site) { rows = rows.where("from_site = {site}") }
  if filter.to_site is some(site) { rows = rows.where("to_site = {site}") }
  rows = rows.where(if filter.state is some(state) { "state = {state}" } else { "{unfinished}" })
  page = tx.page<Task>(rows, "id", paging.page())
  Page { items: views(worker, edit tx, page.items), next: page.next }
}

fn show_task(worker: Worker, edit tx: Tx, id: Int) -> TaskView {
  view_of(worker, edit tx, get(worker, edit tx, id))
}

// ## Ordering and cancelling

// Marks a purchase as placed with the supplier.
fn order_task(planner: Planner, edit tx: Tx, id: Int) -> Task {
  rows = access.tasks_to_edit(planner)
  found = error.found(tx.find<Task>(rows, id))
  if found.kind != :purchase or not found.is_unfinished() {
    fail error.conflict("Only an open purchase can be ordered.", code: "cannot_order")
  }

  row.required(
    tx.execute_one<Task>("update {rows} set is_ordered = true where id = {id} returning *")
  )
}

fn cancel_task(planner: Planner, edit tx: Tx, id: Int) {
  tx.must_change("update {access.tasks_to_edit(planner)} set is_cancelled = true where id = {id}")
}
