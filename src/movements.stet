// The routes that record movements, show them and correct them.
import error
import json { Json }
import sql { Row }
import server/db { Page, Tx }
import server/http
import server/owned
import server/verbs { Verbs }
import ./access { Bearer, Worker }
import ./branches
import ./database { by_time, misfit_return }
import ./items
import ./movement { Movement }
import ./names { Code }
import ./planning/task { Task, Work }

pub fn add_routes(edit router: http.Router<Bearer>) {
  router.with(http.Options { max_body: 1 << 20 }, group => group.change("POST /movements", record))
  router.query("GET /items/:sku/movements", list_movements)
  router.query("GET /items/:sku/movements/:ref", show_movement)
  router.change("PUT /items/:sku/movements/:ref/arrival", record_arrival)
  router.change("DELETE /items/:sku/movements/:ref", delete_movement)
}

data Batch is Json { movements: List<Movement> }
  where movements.size <= 1000, "can have 1,000 movements at most"

data Recorded is Json { added: Int, repeated: Int }

// Records all of the batch or none of it.
fn record(worker: Worker, edit tx: Tx, batch: Batch) -> Recorded {
  check_batch(worker, edit tx, batch.movements)

  // This has to come before the insert. Afterward every movement is stored, so they'd all look like
  // repeats, and no task would be checked.
  work = new_work(worker, edit tx, batch.movements)
  added = tx.insert_all(access.movements_to_edit(worker), batch.movements, "(item, ref) do nothing")
  if added < batch.movements.size { check_repeats(worker, edit tx, batch.movements) }

  // The database would refuse this too, but it wouldn't say for which return.
  if access.first_misfit_return(edit tx, batch.movements) is some(index) {
    fail about(index, error.conflict("{misfit_return}", code: "return_does_not_fit"))
  }

  do_tasks(worker, edit tx, work)
  Recorded { added, repeated: batch.movements.size - added }
}

data Reference is Row { item: Text, ref: Text }

// Returns what each movement does toward a task, which for a repeat is nothing. A repeat has its
// stored movement's task, or it gets `ref_taken`, so only the named tasks' movements are searched.
fn new_work(worker: Worker, edit tx: Tx, movements: [Movement]) -> List<Work?> {
  claim if succeeds { result.size == movements.size }

  ids = movements.filter_map(sent => sent.task)
  if ids.is_empty() { return List.filled(movements.size, none) }
  refs: List<Text> = movements.map(sent => copy sent.ref)
  var seen = Set.of(
    tx.all<Reference>(
      "select item, ref from {access.movements(worker)} where task = any({ids}) and ref = any({refs})"
    )
  )
  movements.map(sent => if seen.add(Reference { item: sent.item, ref: sent.ref }) {
    sent.work()
  } else {
    none
  })
}

// Counts the batch's work toward its tasks, or fails for the first that doesn't fit. The words are
// always the same, so that a clerk learns nothing of another site's task.
fn do_tasks(worker: Worker, edit tx: Tx, batch: [Work?]) {
  ids = batch.filter_map(work => work?.task)
  if ids.is_empty() { return }
  named = tx.all<Task>("select * from {access.tasks(worker)} where id = any({ids})")
  if task.first_misfit(Map.of(named, each => (each.id, copy each)), batch) is some(index) {
    fail about(
      index,
      error.conflict(
        "A movement has to match a task that's open or ordered, and can't do more than is left of it.",
        code: "task_does_not_fit",
      ),
    )
  }

  access.recount_tasks(edit tx, ids)
}

fn check_batch(worker: Worker, edit tx: Tx, movements: [Movement]) {
  now = Clock.now()
  skus: List<Text> = movements.map(sent => copy sent.item)
  known_skus = Set.of(tx.all<Text>("select sku from {access.items()} where sku = any({skus})"))
  known_sites = branches.site_codes(edit tx)
  for index, sent in movements {
    if not worker.may_edit(sent) { fail about(index, another_sites_movement()) }
    if sent.fault(now) is some(reason) { fail about(index, error.bad_request(reason)) }
    if not known_skus.has(sent.item) {
      fail about(index, error.conflict("There's no such item.", code: "unknown_item"))
    }

    if not known_sites.has(sent.site) or not known_sites.has(sent.to_site else sent.site) {
      fail about(index, branches.unknown_site())
    }
  }
}

// A reference that's already taken has to be for the same movement.
fn check_repeats(worker: Worker, edit tx: Tx, movements: [Movement]) {
  skus: List<Text> = movements.map(sent => copy sent.item)
  refs: List<Text> = movements.map(sent => copy sent.ref)
  rows = tx.all<Movement>("""
    select * from {access.movements(worker)}
    where (item, ref) in (select * from unnest({skus}::text[], {refs}::text[]))
    """)
  stored = Map.of(rows, row => ((copy row.item, copy row.ref), copy row))
  for index, sent in movements {
    if not (stored.get((copy sent.item, copy sent.ref)) is some(row) and sent.repeats(row)) {
      fail about(
        index,
        error.conflict("Another of the item's movements has that reference.", code: "ref_taken"),
      )
    }
  }
}

fn another_sites_movement() -> error.Error { error.forbidden("That's another site's movement.") }

fn about(index: Int, take refusal: error.Error) -> error.Error {
  error.with_field(refusal, "movements[{index}]")
}

fn list_movements(
  worker: Worker,
  edit tx: Tx,
  sku: Code,
  paging: owned.Wanted<500>,
) -> Page<Movement> {
  _ = items.get(edit tx, sku)
  tx.page<Movement>(
    access.movements(worker).where("item = {sku} and {by_time}"),
    "at, ref",
    paging.page(),
  )
}

fn show_movement(worker: Worker, edit tx: Tx, sku: Code, ref: Code) -> Movement {
  error.found(
    tx.one<Movement>("select * from {access.movements(worker)} where item = {sku} and ref = {ref}")
  )
}

data Arrival is Json { arrived_at: Moment }

fn record_arrival(worker: Worker, edit tx: Tx, sku: Code, ref: Code, arrival: Arrival) -> Movement {
  arrived = Movement { ..show_movement(worker, edit tx, sku, ref), arrived_at: arrival.arrived_at }
  if arrived.fault(Clock.now()) is some(reason) { fail error.bad_request(reason) }
  access.set_arrival(worker, edit tx, sku, ref, arrival.arrived_at)
  arrived
}

fn delete_movement(worker: Worker, edit tx: Tx, sku: Code, ref: Code) {
  stored = show_movement(worker, edit tx, sku, ref)
  if not worker.may_edit(stored) { fail another_sites_movement() }
  if access.has_returns(edit tx, stored) {
    fail error.conflict(
      "The sale's returns must be deleted first, which a planner can do.",
      code: "has_returns",
    )
  }

  tx.must_change(
    "delete from {access.movements_to_edit(worker)} where item = {sku} and ref = {ref}"
  )
  if stored.task is some(id) { access.recount_tasks(edit tx, [id]) }
}
