// The routes that record movements.
import error
import json { Json }
import server/db { Tx }
import server/http
import server/verbs { Verbs }
import ./access { Worker }
import ./movement { Movement }

pub fn add_routes(edit router: http.Router<Text>) {
  router.with(http.Options { max_body: 1 << 20 }, group => group.change("POST /movements", record))
}

data Batch is Json { movements: List<Movement> }
  where movements.size <= 1000, "can have 1,000 movements at most"

data Recorded is Json { added: Int, repeated: Int }

// Records all of the batch or none of it.
fn record(worker: Worker, edit tx: Tx, batch: Batch) -> Recorded {
  check_batch(worker, edit tx, batch.movements)
  added = tx.insert_all(access.movements(worker), batch.movements, "(item, ref) do nothing")
  if added < batch.movements.size { check_repeats(worker, edit tx, batch.movements) }
  Recorded { added, repeated: batch.movements.size - added }
}

fn check_batch(worker: Worker, edit tx: Tx, movements: [Movement]) {
  now = Clock.now()
  skus: List<Text> = movements.map(sent => copy sent.item)
  items = Set.of(tx.all<Text>("select sku from {access.items()} where sku = any({skus})"))
  sites = Set.of(tx.all<Text>("select code from {access.sites()}"))
  for index, sent in movements {
    if not worker.may_record(sent) {
      fail about(index, error.forbidden("That's another site's movement."))
    }

    if sent.fault(now) is some(reason) { fail about(index, error.bad_request(reason)) }
    if not items.has(sent.item) {
      fail about(index, error.conflict("There's no such item.", code: "unknown_item"))
    }

    if not sites.has(sent.site) or not sites.has(sent.to_site else sent.site) {
      fail about(index, error.conflict("There's no such site.", code: "unknown_site"))
    }
  }
}

// A reference that's already taken has to be for the same movement.
fn check_repeats(worker: Worker, edit tx: Tx, movements: [Movement]) {
  skus: List<Text> = movements.map(sent => copy sent.item)
  refs: List<Text> = movements.map(sent => copy sent.ref)
  rows = tx.all<Movement>("""
    select * from {access.movements(worker)}
    where (item, ref) in (select * from unnest({skus}::text[], {refs}::text[]))
    """)
  stored = Map.of(rows, row => ((copy row.item, copy row.ref), copy row))
  for index, sent in movements {
    if not (stored.get((copy sent.item, copy sent.ref)) is some(row) and sent.repeats(row)) {
      fail about(
        index,
        error.conflict("Another of the item's movements has that reference.", code: "ref_taken"),
      )
    }
  }
}

fn about(index: Int, take refusal: error.Error) -> error.Error {
  error.with_field(refusal, "movements[{index}]")
}
