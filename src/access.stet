// Who is calling, and which rows they may reach. A statement takes each table from one of these
// functions, and the library adds the owner's condition, so a handler can't forget it.

import error
import json { Json }
import keys
import sql { Row }
import server/auth
import server/db { Tx }
import server/http { SignedIn }
import server/tables
import server/verbs
import ./movement { Movement }

// ## Callers

// In order of rank, since the library knows a role by its number. A clerk is one of the branch
// staff.
pub type Role = clerk | planner | admin
pub Role is Json
pub Role is Row

// Whom a request's token named when its headers arrived. ADMIN_TOKEN is a setting, and has no hash.
pub type Bearer { account: Int, token_hash: List<u8>? }

// The first migration adds this account, which is an admin.
pub const first_admin = 1

data TokenOwner is Row { id: Int, role: Role, site: Text? }

pub fn sign_in(request: http.SignInRequest, admin_token: keys.Key) -> auth.SignIn<Bearer> {
  proof = auth.verify_key("ADMIN_TOKEN", request.bearer(), admin_token) catch e {
    return auth.key_unavailable(e)
  }

  if proof is not none {
    return auth.by_proof_lookup_with_id(
      proof,
      _ => :found(Bearer { account: first_admin, token_hash: none }, Int(Role.admin)),
      bearer => "{bearer.account}",
    )
  }

  auth.by_hash_with_id(
    request.bearer(),
    hash => {
      owner = Accounts.whole().find_by_token<TokenOwner>("token_hash", hash) else return :unknown
      :found(Bearer { account: owner.id, token_hash: copy hash[..] }, Int(owner.role))
    },
    bearer => "{bearer.account}",
  )
}

// A token can be revoked while a request's body is on its way. So each kind of caller looks it up
// again, in the transaction of the handler if that has one.
fn Bearer.owner(self, edit tx: Tx) -> TokenOwner {
  tx.one<TokenOwner>("""
    select id, role, site from {Accounts.rows()}
    where id = {@account} and ({@token_hash is none} or token_hash = {@token_hash})
    """)
    else fail error.new(401, "sign in to do this")
}

pub check Admin {}

pub Admin is verbs.Caller<Bearer> {
  checks = ["token"]
  role = Int(Role.admin)
  fn admit(take by: SignedIn<Bearer>, _: (), edit tx: Tx) -> Admin {
    _ = by.id.owner(edit tx)
    Admin {}
  }
}

// A planner or an admin.
pub check Planner { pub account: Int }

pub Planner is verbs.Caller<Bearer> {
  checks = ["token"]
  role = Int(Role.planner)
  fn admit(take by: SignedIn<Bearer>, _: (), edit tx: Tx) -> Planner {
    Planner { account: by.id.owner(edit tx).id }
  }
}

// Anyone who's signed in, with the site that they're limited to if they're a clerk.
pub check Worker { site: Text? }

pub Worker is verbs.Caller<Bearer> {
  checks = ["token", "site"]
  fn admit(take by: SignedIn<Bearer>, _: (), edit tx: Tx) -> Worker {
    Worker { site: by.id.owner(edit tx).site }
  }
}

// A planner isn't limited to a site.
pub fn Planner.as_worker(self) -> Worker { Worker { site: none } }

// Whether they may record or delete it. A transfer belongs to the site that it leaves.
pub fn Worker.may_edit(self, movement: Movement) -> Bool { @acts_for(movement.site) }

pub fn Worker.acts_for(self, site: Str) -> Bool {
  own = @site else return true
  site == own
}

// ## Tables

pub type Accounts {}
Accounts is tables.Shared { name = "account" }

pub fn accounts(_: Admin) -> sql.Writable<Accounts, sql.Everyone> { Accounts.rows() }

pub fn has_accounts_at(_: Planner, edit tx: Tx, site: Str) -> Bool {
  tx.one<Int>("select id from {Accounts.rows()} where site = {site} limit 1") is not none
}

pub type Items {}

Items is tables.Shared {
  name = "item"
  fixed = ["sku"]
}

pub fn items() -> sql.Rows<Items> { Items.rows().read_only() }
pub fn items_to_edit(_: Planner) -> sql.Writable<Items, sql.Everyone> { Items.rows() }

pub type Sites {}

Sites is tables.Shared {
  name = "site"
  fixed = ["code"]
}

pub fn sites() -> sql.Rows<Sites> { Sites.rows().read_only() }
pub fn sites_to_edit(_: Planner) -> sql.Writable<Sites, sql.Everyone> { Sites.rows() }

pub type Movements {}

// Only a transfer's arrival can change, since a return is checked just when it's added.
Movements is tables.Shared {
  name = "movement"
  fixed = ["item", "ref", "kind", "site", "quantity", "at", "sale", "to_site", "serves", "task"]
}

// A clerk sees the movements at, from or to their own site.
fn seen_by(worker: Worker) -> sql.Writable<Movements, sql.Everyone> {
  own = worker.site else return Movements.rows()
  Movements.rows().restrict_to("site = {own} or to_site = {own}")
}

pub fn movements(worker: Worker) -> sql.Rows<Movements> { seen_by(worker).read_only() }

// These leave out the transfers to a clerk's site, so no handler can add or delete one for them.
pub fn movements_to_edit(worker: Worker) -> sql.Writable<Movements, sql.Everyone> {
  own = worker.site else return Movements.rows()
  Movements.rows().restrict_to("site = {own}")
}

// Either end of a transfer may record its arrival.
pub fn set_arrival(worker: Worker, edit tx: Tx, sku: Str, ref: Str, at: Moment) {
  tx.must_change(
    "update {seen_by(worker)} set arrived_at = {at} where item = {sku} and ref = {ref}"
  )
}

data Misfit is Row { item: Text, ref: Text }

// Finds the first return that doesn't fit in a batch that has just been inserted. Its sale may be
// at any site, so give a clerk's handler no more than that place, and not the reason.
//
// Ids are in the order of recording, so each return is added to the stored ones and to the batch's
// earlier ones. Returns are found by their sale: a search for their new references would conflict
// with every other batch whose references are near them.
pub fn first_misfit_return(edit tx: Tx, batch: [Movement]) -> Size? {
  returns = batch.filter(each => each.sale is not none)
  if returns.is_empty() { return none }
  skus: List<Text> = returns.map(each => copy each.item)
  sales: List<Text> = returns.filter_map(each => copy each.sale)
  misfits = tx.all<Misfit>("""
    select named.item, back.ref
    from (select distinct * from unnest({skus}::text[], {sales}::text[]) sent (item, sale)) named
      left join lateral (
        select at, quantity from {Movements.rows()}
        where movement.item = named.item and movement.ref = named.sale and kind = 'sale') sold on true
      cross join lateral (
        select ref, at, sum(quantity) over (order by id) as returned from {Movements.rows()}
        where movement.item = named.item and movement.sale = named.sale) back
    where sold.at is null or back.at < sold.at or back.returned > sold.quantity
    """)
  batch.find_where(
    sent => misfits.any(misfit => misfit.item == sent.item and misfit.ref == sent.ref)
  )
}

// A return may be at any site, so this doesn't say which it is.
pub fn has_returns(edit tx: Tx, sale: Movement) -> Bool {
  tx.one<Int>(
    "select id from {Movements.rows()} where item = {sale.item} and sale = {sale.ref} limit 1"
  ) is not none
}

pub fn all_movements(_: Planner) -> sql.Rows<Movements> { Movements.rows().read_only() }

pub type Replays {}
Replays is tables.Shared { name = "replay" }

pub fn replays(_: Planner) -> sql.Writable<Replays, sql.Everyone> { Replays.rows() }

pub type Approvals {}
Approvals is tables.Shared { name = "approval" }

pub fn approvals(_: Planner) -> sql.Writable<Approvals, sql.Everyone> { Approvals.rows() }

pub type Tasks {}

Tasks is tables.Shared {
  name = "task"
  fixed = ["item", "replay_id", "from_site", "to_site", "quantity", "sender_level", "replaces"]
}

// A clerk sees the tasks from or to their own site.
pub fn tasks(worker: Worker) -> sql.Rows<Tasks> {
  own = worker.site else return Tasks.rows().read_only()
  Tasks.rows().where("from_site = {own} or to_site = {own}").read_only()
}

pub fn all_tasks(_: Planner) -> sql.Rows<Tasks> { Tasks.rows().read_only() }
pub fn tasks_to_edit(_: Planner) -> sql.Writable<Tasks, sql.Everyone> { Tasks.rows() }

// Brings `done` up to date, once movements that name these tasks have been added or deleted.
pub fn recount_tasks(edit tx: Tx, ids: [Int]) {
  tx.execute("""
    update {Tasks.rows()} set done = (
      select coalesce(sum(movement.quantity), 0) from {Movements.rows()} where movement.task = task.id)
    where id = any({ids})
    """)
}
