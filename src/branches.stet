// The branches, their regions and their planned travel times.
import error
import json { Json }
import sql { Row }
import server/db { Tx }
import server/http
import server/row
import server/verbs { Verbs }
import ./access { Bearer, Planner, Worker }
import ./database { unfinished }
import ./names { Code, Name, warehouse_code }
import ./planning/terms { Minutes }

pub fn add_routes(edit router: http.Router<Bearer>) {
  router.read("GET /branches", list_branches)
  router.change("PUT /branches/:code", put_branch)
  router.change("DELETE /branches/:code", delete_branch)
}

// A site is a branch or the warehouse.
fn is_site(edit tx: Tx, code: Str) -> Bool {
  tx.one<Text>("select code from {access.sites()} where code = {code}") is not none
}

// This is for a batch, which may name every site. Reading them all is quicker than finding each.
pub fn site_codes(edit tx: Tx) -> Set<Text> {
  Set.of(tx.all<Text>("select code from {access.sites()}"))
}

pub fn unknown_site() -> error.Error {
  error.conflict("There's no such site.", code: "unknown_site")
}

// Fails with 409 unless the site exists. `field` is where the request named it.
pub fn check_site(edit tx: Tx, code: Str, field: Str) {
  if not is_site(edit tx, code) { fail error.with_field(unknown_site(), field) }
}

const max_branches = 1000

data Branch is Json, Row {
  code: Text,
  name: Text,
  hub: Text,
  minutes_from_warehouse: Minutes,
  minutes_from_hub: Minutes,
}

data Branches is Json { items: List<Branch> }

fn list_branches(_: Worker) -> Branches {
  Branches {
    items: db.all<Branch>(
      "select * from {access.sites()} where code <> {warehouse_code} order by code"
    ),
  }
}

// A branch that names no hub is the hub of a region.
data BranchBody is Json {
  name: Name,
  minutes_from_warehouse: Minutes,
  hub: Code? = none,
  minutes_from_hub: Minutes? = none,
}

fn put_branch(planner: Planner, edit tx: Tx, code: Code, body: BranchBody) -> Branch {
  hub = body.hub else code
  error.check(code != warehouse_code and hub != warehouse_code, "The warehouse isn't a branch.")
  minutes_from_hub = if hub == code {
    error.check((body.minutes_from_hub else 0) == 0, "A hub is no distance from itself.")
    0
  } else {
    body.minutes_from_hub else fail error.bad_request("A branch with a hub needs minutes_from_hub.")
  }

  if hub != code and not is_site(edit tx, hub) {
    fail error.conflict("The hub has to be added first.", code: "unknown_hub")
  }

  sites = access.sites_to_edit(planner)
  others = row.required(
    tx.one<Int>("select count(*) from {sites} where code not in ({code}, {warehouse_code})")
  )
  if others >= max_branches {
    fail error.conflict("There can be 1,000 branches at most.", code: "over_quota")
  }

  row.required(tx.execute_one<Branch>("""
    insert into {sites} (code, name, hub, minutes_from_warehouse, minutes_from_hub)
    values ({code}, {body.name}, {hub}, {body.minutes_from_warehouse}, {minutes_from_hub})
    on conflict (code) do update set
      name = excluded.name,
      hub = excluded.hub,
      minutes_from_warehouse = excluded.minutes_from_warehouse,
      minutes_from_hub = excluded.minutes_from_hub
    returning *
    """))
}

fn delete_branch(planner: Planner, edit tx: Tx, code: Code) {
  if code == warehouse_code { fail error.not_found() }
  if what_refers_to(planner, edit tx, code) is some(kinds) {
    fail error.conflict("The branch is in use, since {kinds} refer to it.", code: "branch_in_use")
  }

  tx.must_change("delete from {access.sites_to_edit(planner)} where code = {code}")
}

// Names the kinds of record that refer to the branch, or returns none if nothing does.
fn what_refers_to(planner: Planner, edit tx: Tx, code: Str) -> error.Sentence? {
  movement = tx.one<Int>(
    "select id from {access.all_movements(planner)} where site = {code} or to_site = {code} limit 1"
  )
  branch =
    tx.one<Text>("select code from {access.sites()} where hub = {code} and code <> hub limit 1")
  task = tx.one<Int>("""
    select id from {access.all_tasks(planner)}
    where (from_site = {code} or to_site = {code}) and {unfinished} limit 1
    """)

  var kinds = List<Literal>()
  if movement is not none { kinds.push("movements") }
  if access.has_accounts_at(planner, edit tx, code) { kinds.push("accounts") }
  if branch is not none { kinds.push("other branches") }
  if task is not none { kinds.push("tasks") }
  in_words(kinds)
}

// Writes a list as "a, b and c", or returns none if it's empty. A refusal can only hold the
// program's own words, so this can't use `join`.
fn in_words(names: [Literal]) -> error.Sentence? {
  var words: error.Sentence = "{try names.first()}"
  for at in 1..names.size {
    separator: Literal = if at == names.size - 1 { " and " } else { ", " }
    words = "{words}{separator}{names[at]}"
  }

  words
}
