// The catalog: each item's name and terms.
import error
import json { Json }
import sql { Row }
import server/db { Page, Tx }
import server/http
import server/owned
import server/verbs { Verbs }
import ./access { Bearer, Planner, Worker }
import ./names { Code, Name }
import ./planning/terms { Terms }

pub fn add_routes(edit router: http.Router<Bearer>) {
  router.read("GET /items", list_items)
  router.query("GET /items/:sku", show_item)
  router.change("PUT /items/:sku", put_item)
}

pub data Item is Json, Row { sku: Code, name: Name, terms: Terms }

// Fails with 404 if there's no such item.
pub fn get(edit tx: Tx, sku: Str) -> Item {
  error.found(tx.one<Item>("select * from {access.items()} where sku = {sku}"))
}

fn list_items(_: Worker, paging: owned.Wanted<200>) -> Page<Item> {
  db.page<Item>(access.items(), "sku", paging.page())
}

fn show_item(_: Worker, edit tx: Tx, sku: Code) -> Item { get(edit tx, sku) }

data ItemBody is Json { name: Name, terms: Terms }

fn put_item(planner: Planner, edit tx: Tx, sku: Code, body: ItemBody) -> Item {
  ItemBody { name, terms } = body
  tx.execute("""
    insert into {access.items_to_edit(planner)}
      (sku, name, unit_cost, supplier_days, target_percent, promised_minutes, patience_minutes)
    values ({sku}, {name}, {terms.unit_cost}, {terms.supplier_days}, {terms.target_percent},
      {terms.promised_minutes}, {terms.patience_minutes})
    on conflict (sku) do update set
      name = excluded.name,
      unit_cost = excluded.unit_cost,
      supplier_days = excluded.supplier_days,
      target_percent = excluded.target_percent,
      promised_minutes = excluded.promised_minutes,
      patience_minutes = excluded.patience_minutes
    """)
  Item { sku, name, terms }
}
