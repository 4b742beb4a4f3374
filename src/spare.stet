// How much of an item a site can spare, for its open transfers or for a new one.
import sql { Row }
import server/db { Tx }
import ./access { Planner, Worker }
import ./planning/task { Sender }
import ./stock

data OpenTransfer is Row { id: Int, from_site: Text, sender_level: Size?, units_left: Size }

// What a site holds of an item, what it's keeping for customers, and its open transfers by id.
//
// Its approved level isn't here, since that has two sources. A transfer has a copy of its sender's,
// because a clerk can't read a replay. A new sender may have no transfer, so its level has to come
// from the replay.
data Figures { held: Int, kept: Size, open: List<OpenTransfer> }

fn Figures.at_level(self, level: Size) -> Sender { Sender { held: @held, level, kept: @kept } }
fn Figures.left_to_send(self) -> List<Size> { @open.map(each => each.units_left) }

fn figures_by_site(worker: Worker, edit tx: Tx, sku: Str, sites: [Text]) -> Map<Text, Figures> {
  proved require every site in sites { worker.acts_for(site) }

  held = stock.units_at(worker, edit tx, sku, sites)
  kept = stock.kept_for_customers(worker, edit tx, sku, sites)
  open = tx.all<OpenTransfer>("""
    select id, from_site, sender_level, quantity - done as units_left from {access.tasks(worker)}
    where item = {sku} and state = 'open' and from_site = any({sites}) order by id
    """)
  queues = open.group_by(each => copy each.from_site)
  Map.of(
    sites,
    site => (
      copy site,
      Figures { held: held[site], kept: kept.get(site) else 0, open: queues.get(site) else [] },
    ),
  )
}

// Returns what can go today for each of these sites' open transfers of the item, by its id. It
// reads them all, since those that a page leaves out take their share too.
pub fn sendable(worker: Worker, edit tx: Tx, sku: Str, senders: [Text]) -> Map<Int, Size> {
  proved require every site in senders { worker.acts_for(site) }

  var can_send = Map<Int, Size>()
  for _, figures in figures_by_site(worker, edit tx, sku, senders) {
    // They all come from the item's current approval, so they have the same level.
    level = figures.open.first()?.sender_level else panic("a sender has a transfer, with its level")
    shares = task.share(figures.at_level(level), figures.left_to_send())
    for at, each in figures.open { can_send[each.id] = shares[at] }
  }

  can_send
}

// Whether the site can take on another transfer of `units`, and stay at `level`. That one needn't
// go today, so what the site has on order counts too.
pub fn can_take_on(
  planner: Planner,
  edit tx: Tx,
  sku: Str,
  site: Text,
  level: Size,
  units: Size,
) -> Bool {
  figures = figures_by_site(planner.as_worker(), edit tx, sku, [site])[site]
  on_order = stock.on_order_by_site(planner, edit tx, sku).get(site) else 0
  task.can_spare(figures.at_level(level), on_order, figures.left_to_send(), units)
}
