// Who is calling, and which rows they may reach. A statement takes each table from one of these
// functions, and the library adds the owner's condition, so a handler can't forget it.

import json { Json }
import keys
import sql { Row }
import server/auth
import server/db { Tx }
import server/http { SignedIn, Staff }
import server/row
import server/tables
import server/verbs
import ./movement { Movement }

// ## Callers

// In order of rank, since the library knows a role by its number. A clerk is one of the branch
// staff.
pub type Role = clerk | planner | admin
pub Role is Json
pub Role is Row

pub type Planner = Staff<Text>  // A planner or an admin.
pub type Admin = verbs.HasRole<Text, 2>

// The first migration adds this account, which is an admin.
const admin_id: Str = "1"

data TokenOwner is Row { id: Int, role: Role }

// The admin's token is a setting. Every other is stored, as its hash.
pub fn sign_in(request: http.SignInRequest, admin_token: keys.Key) -> auth.SignIn<Text> {
  proof = auth.verify_key("ADMIN_TOKEN", request.bearer(), admin_token) catch e {
    return auth.key_unavailable(e)
  }

  if proof is not none {
    return auth.by_proof_lookup(proof, _ => :found(copy admin_id, Int(Role.admin)))
  }

  auth.by_hash(request.bearer(), hash => {
    owner = Accounts.whole().find_by_token<TokenOwner>("token_hash", hash) else return :unknown
    :found("{owner.id}", Int(owner.role))
  })
}

pub fn account_id(caller_id: Str) -> Int {
  caller_id.to_int() else panic("sign_in gives an account's id")
}

// Anyone who's signed in, with the site that they're limited to if they're a clerk.
pub check Worker { site: Text? }

data Posting is Row { id: Int, site: Text? }

pub Worker is verbs.Caller<Text> {
  checks = ["site"]
  fn admit(take by: SignedIn<Text>, _: (), edit tx: Tx) -> Worker {
    Worker { site: row.required(tx.find<Posting>(Accounts.rows(), account_id(by.id))).site }
  }
}

pub fn Worker.may_record(self, sent: Movement) -> Bool {
  own = @site else return true
  sent.site == own or sent.to_site == own
}

// ## Tables

pub type Accounts {}
Accounts is tables.Shared { name = "account" }

pub fn accounts(_: Admin) -> sql.Writable<Accounts, sql.Everyone> { Accounts.rows() }

pub type Items {}

Items is tables.Shared {
  name = "item"
  fixed = ["sku"]
}

pub fn items() -> sql.Rows<Items> { Items.rows().read_only() }
pub fn items_to_edit(_: Planner) -> sql.Writable<Items, sql.Everyone> { Items.rows() }

pub type Sites {}

Sites is tables.Shared {
  name = "site"
  fixed = ["code"]
}

pub fn sites() -> sql.Rows<Sites> { Sites.rows().read_only() }
pub fn sites_to_edit(_: Planner) -> sql.Writable<Sites, sql.Everyone> { Sites.rows() }

pub type Movements {}

// Only a transfer's arrival can change, since a return is checked just when it's added.
Movements is tables.Shared {
  name = "movement"
  fixed = ["item", "ref", "kind", "site", "quantity", "at", "sale", "to_site", "serves"]
}

// A clerk reaches the movements at, from or to their own site.
pub fn movements(worker: Worker) -> sql.Writable<Movements, sql.Everyone> {
  own = worker.site else return Movements.rows()
  Movements.rows().restrict_to("site = {own} or to_site = {own}")
}

// Whether each return among these names a movement, at any site. Nothing else that a clerk's
// handler reads is another site's, so give them no more than this one answer.
pub fn are_sales_recorded(edit tx: Tx, sent: [Movement]) -> Bool {
  returns = sent.filter(each => each.sale is not none)
  if returns.is_empty() { return true }
  skus: List<Text> = returns.map(each => copy each.item)
  sales: List<Text> = returns.filter_map(each => copy each.sale)
  tx.one<Text>("""
    select named.sale from unnest({skus}::text[], {sales}::text[]) named (item, sale)
    where not exists (
      select 1 from {Movements.rows()} where movement.item = named.item and movement.ref = named.sale)
    limit 1
    """)
    is none
}

pub fn all_movements(_: Planner) -> sql.Rows<Movements> { Movements.rows().read_only() }

pub type Replays {}
Replays is tables.Shared { name = "replay" }

pub fn replays(_: Planner) -> sql.Writable<Replays, sql.Everyone> { Replays.rows() }

pub type Approvals {}
Approvals is tables.Shared { name = "approval" }

pub fn approvals(_: Planner) -> sql.Writable<Approvals, sql.Everyone> { Approvals.rows() }
