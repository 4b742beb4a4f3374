// The tasks that approvals give to the sites.
import error
import sql { Row }
import server/db { Page, Tx }
import server/http
import server/owned
import server/row
import server/verbs { Verbs }
import ./access { Bearer, Planner, Worker }
import ./database { unfinished }
import ./names { Code }
import ./planning/adoption { Adoption }
import ./planning/task { State, Task }

pub fn add_routes(edit router: http.Router<Bearer>) {
  router.query("GET /tasks", list_tasks)
  router.query("GET /tasks/:id", show_task)
  router.change("PUT /tasks/:id/order", order_task)
  router.change("DELETE /tasks/:id", cancel_task)
}

data NewTask is Row { item: Text, replay_id: Int, from_site: Text?, to_site: Text, quantity: Size }

// Gives out a new approval's moves, in place of the item's earlier tasks. A supplier will still
// deliver what was ordered, so those purchases stay.
pub fn replace_tasks(planner: Planner, edit tx: Tx, item: Str, replay_id: Int, moves: Adoption) {
  tx.execute("""
    update {access.tasks_to_edit(planner)} set is_cancelled = true
    where item = {item} and not is_cancelled and not is_ordered
    """)

  transfers = moves.transfers.map(move => NewTask {
    item,
    replay_id,
    from_site: move.from_site,
    to_site: move.to_site,
    quantity: move.quantity,
  })

  purchases = moves.purchases.map(move => NewTask {
    item,
    replay_id,
    from_site: none,
    to_site: move.to_site,
    quantity: move.quantity,
  })

  _ = tx.insert_all(access.tasks_to_edit(planner), transfers + purchases)
}

data Filter is http.Query {
  item: Code? = none,
  from_site: Code? = none,
  to_site: Code? = none,
  state: State? = none,
}

fn list_tasks(
  worker: Worker,
  edit tx: Tx,
  filter: Filter,
  paging: owned.Wanted<200>,
) -> Page<Task> {
  var rows = access.tasks(worker)
  if filter.item is some(sku) { rows = rows.where("item = {sku}") }
  if filter.from_site is some(site) { rows = rows.where("from_site = {site}") }
  if filter.to_site is some(site) { rows = rows.where("to_site = {site}") }
  rows = rows.where(if filter.state is some(state) { "state = {state}" } else { "{unfinished}" })
  tx.page<Task>(rows, "id", paging.page())
}

fn show_task(worker: Worker, edit tx: Tx, id: Int) -> Task {
  error.found(tx.find<Task>(access.tasks(worker), id))
}

// Marks a purchase as placed with the supplier.
fn order_task(planner: Planner, edit tx: Tx, id: Int) -> Task {
  rows = access.tasks_to_edit(planner)
  found = error.found(tx.find<Task>(rows, id))
  if found.kind != :purchase or not found.is_unfinished() {
    fail error.conflict("Only an open purchase can be ordered.", code: "cannot_order")
  }

  row.required(
    tx.execute_one<Task>("update {rows} set is_ordered = true where id = {id} returning *")
  )
}

fn cancel_task(planner: Planner, edit tx: Tx, id: Int) {
  tx.must_change("update {access.tasks_to_edit(planner)} set is_cancelled = true where id = {id}")
}
