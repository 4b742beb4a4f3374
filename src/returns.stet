// Finds the return that a batch is refused for. The database's rules would refuse the same batches,
// but can't say for which return.
import sql { Row }
import ./movement { Movement }

// What a movement is known by.
pub data Key is Row { item: Text, ref: Text }

pub data Sale is Row { key: Key, at: Moment, unreturned: Int }

// `stored_sales` has the stored sales that the batch's returns name, and `stored_returns` has those
// of its returns that were recorded before.
pub fn first_misfit(batch: [Movement], stored_sales: [Sale], stored_returns: [Key]) -> Size? {
  var sales = Map.of(stored_sales, sale => (copy sale.key, copy sale))
  for sent in batch {
    if sent.kind != :sale { continue }
    key = Key { item: sent.item, ref: sent.ref }
    _ = sales.get_or_insert(key, Sale { key, at: sent.at, unreturned: sent.quantity })
  }

  var counted = Set.of(stored_returns)
  for index, sent in batch {
    named = sent.sale else continue
    if not counted.add(Key { item: sent.item, ref: sent.ref }) { continue }
    edit sale = sales.get(Key { item: sent.item, ref: named }) else return index
    if sent.at < sale.at or sent.quantity > sale.unreturned { return index }
    sale.unreturned -= sent.quantity
  }

  none
}
