// Runs replays and keeps their results.
import error
import format
import json { Json }
import sha256
import sql { Row }
import server/db { Tx }
import server/http { Created }
import server/row
import server/verbs { Verbs }
import ./access { Bearer, Planner }
import ./history { Dates }
import ./items
import ./names { Code }
import ./planning/comparison { Trial }
import ./planning/demand
import ./planning/network { Policy }
import ./planning/replay { Scenario }
import ./planning/terms { Terms }
import ./travel

pub fn add_routes(edit router: http.Router<Bearer>) {
  router.with(history.whole_history, group => group.write("POST /items/:sku/replays", run_replay))
  router.query("GET /replays/:id", show_replay)
}

// What a replay found, and the terms that it used. It never changes.
pub data Findings { terms: Terms, requests: Size, requested_units: Size, policies: List<Trial> }
pub Findings is Json { is_saved = true }

pub data Replay is Row {
  id: Int,
  item: Text,
  period: Dates,
  created_at: Moment,
  recommended: Policy?,
  findings: json.AsText<Findings>,
  fingerprint: List<u8>,
}

pub fn Replay.trial(self, policy: Policy) -> read Trial {
  @findings.value.policies.first_where(each => each.policy == policy)
    else panic("a replay tries every policy")
}

// Fails with 404 if there's no such replay.
pub fn get(planner: Planner, edit tx: Tx, id: Int) -> Replay {
  error.found(tx.find<Replay>(access.replays(planner), id))
}

pub fn load_scenario(planner: Planner, edit tx: Tx, sku: Str, dates: Dates) -> Scenario {
  item = items.get(edit tx, sku)
  period = dates.period()
  sites = travel.load_sites(planner, edit tx, period.end)
  if sites.size == 1 {
    fail error.conflict("There are no branches yet.", code: "no_branches")
  }

  Scenario.of(
    item.terms,
    sites,
    demand.requests(history.load(planner, edit tx, sku, period), period),
  )
}

// It differs if anything that a replay depends on has changed.
pub fn fingerprint_of(scenario: Scenario) -> List<u8> {
  copy sha256.sha256(json.encode(scenario))[..]
}

data NewReplay is Json { period: Dates }

// The work is done between two transactions, so that it holds no connection.
fn run_replay(
  planner: Planner,
  request: http.Request,
  sku: Code,
  new: NewReplay,
) -> Created<ReplayView> {
  dates = new.period
  scenario = db.snapshot(tx => load_scenario(planner, edit tx, sku, dates))
  (compared, fingerprint) =
    request.compute(() => (comparison.compare(scenario), fingerprint_of(scenario)))
  findings = Findings {
    terms: scenario.terms,
    requests: scenario.requests.size,
    requested_units: scenario.requests.sum(each => each.units),
    policies: compared.trials,
  }

  saved = row.required(db.execute_one<Replay>("""
    insert into {access.replays(planner)} (item, first_day, last_day, recommended, findings, fingerprint)
    values ({sku}, {dates.first_day}, {dates.last_day}, {compared.recommended}, {json.AsText(findings)}, {fingerprint})
    returning *
    """))
  Created(saved.view())
}

data ReplayView {
  id: Int,
  item: Text,
  period: Dates,
  created_at: Moment,
  recommended: Policy?,
  findings: format.Flat<Findings>,
}

ReplayView is Json { writes_null = true }

fn Replay.view(self) -> ReplayView {
  ReplayView {
    id: @id,
    item: @item,
    period: @period,
    created_at: @created_at,
    recommended: @recommended,
    findings: format.Flat(@findings.value),
  }
}

fn show_replay(planner: Planner, edit tx: Tx, id: Int) -> ReplayView {
  get(planner, edit tx, id).view()
}
