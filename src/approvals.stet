// A planner approves one of a replay's policies, and receives the moves that adopt it.
import error
import format
import json { Json }
import sql { Row }
import server/db { Tx }
import server/http
import server/row
import server/verbs { Verbs }
import ./access { Bearer, Planner }
import ./history
import ./names { Code }
import ./planning/adoption { Adoption, CountNeeded, Supply, adopt }
import ./planning/comparison { Trial }
import ./planning/network { Policy }
import ./planning/replay { Scenario }
import ./replays { Replay }
import ./stock
import ./worklist

pub fn add_routes(edit router: http.Router<Bearer>) {
  router.with(history.whole_history, group => group.change("PUT /replays/:id/approval", approve))
  router.query("GET /replays/:id/approval", show_approval)
  router.query("GET /items/:sku/policy", show_policy)
}

data Approval is Row {
  replay_id: Int,
  item: Text,
  policy: Policy,
  met_target: Bool,
  approved_by: Int,
  approved_at: Moment,
  adoption: json.AsText<Adoption>,
}

data Choice is Json { policy: Policy, accept_missed_target: Bool = false }

// A replay is approved once. Sending the same choice again returns the same moves.
fn approve(planner: Planner, edit tx: Tx, id: Int, choice: Choice) -> ApprovalView {
  replay = replays.get(planner, edit tx, id)
  if find_approval(planner, edit tx, id) is some(earlier) {
    if earlier.policy == choice.policy { return view(planner, edit tx, earlier) }
    fail error.conflict(
      "This replay has another policy approved. Run a new one.",
      code: "already_approved",
    )
  }

  trial = replay.trial(choice.policy)
  if not trial.met_target and not choice.accept_missed_target {
    fail error.conflict(
      "That policy didn't meet the target. To approve it anyway, set accept_missed_target.",
      code: "target_missed",
    )
  }

  scenario = current_scenario(planner, edit tx, replay)
  adoption = plan_moves(planner, edit tx, replay.item, scenario, trial)
  saved = row.required(tx.execute_one<Approval>("""
    insert into {access.approvals(planner)} (replay_id, item, policy, met_target, approved_by, adoption)
    values ({id}, {replay.item}, {choice.policy}, {trial.met_target}, {planner.account}, {json.AsText(adoption)})
    returning *
    """))
  worklist.replace_tasks(planner, edit tx, replay.item, id, trial, adoption)
  view(planner, edit tx, saved)
}

// Returns the replay's scenario, and fails unless the replay still speaks for it.
fn current_scenario(planner: Planner, edit tx: Tx, replay: Replay) -> Scenario {
  if approved_replay(planner, edit tx, replay.item) is some(approved) and approved > replay.id {
    fail error.conflict("A later replay of this item has been approved.", code: "superseded")
  }

  scenario = replays.load_scenario(planner, edit tx, replay.item, replay.period)
  if replays.fingerprint_of(scenario) != replay.fingerprint {
    fail error.conflict(
      "The item's terms, the network or the period's demand have changed. Run a new replay.",
      code: "out_of_date",
    )
  }

  scenario
}

fn plan_moves(
  planner: Planner,
  edit tx: Tx,
  sku: Str,
  scenario: Scenario,
  trial: Trial,
) -> Adoption {
  supplies = Map.of(
    stock.settled_holdings(planner, edit tx, sku),
    holding => (copy holding.site, Supply { held: holding.units, on_order: holding.on_order }),
  )
  adopt(scenario, trial, supplies) catch CountNeeded(needed) {
    fail stock.count_needed(needed.site, "below zero")
  }
}

fn find_approval(planner: Planner, edit tx: Tx, replay_id: Int) -> Approval? {
  tx.one<Approval>("select * from {access.approvals(planner)} where replay_id = {replay_id}")
}

// What an approved replay has the site keep. A branch that was added afterward keeps nothing.
pub fn approved_level(planner: Planner, edit tx: Tx, replay_id: Int, site: Str) -> Size {
  approval = find_approval(planner, edit tx, replay_id) else panic("the replay was approved")
  replay = replays.get(planner, edit tx, replay_id)
  replay.trial(approval.policy).sites.first_where(each => each.site == site)?.level else 0
}

// The replay that the item's policy comes from.
fn approved_replay(planner: Planner, edit tx: Tx, sku: Str) -> Int? {
  tx.one<Int>(
    "select replay_id from {access.approvals(planner)} where item = {sku} order by replay_id desc limit 1"
  )
}

data ApprovalView is Json {
  replay_id: Int,
  item: Text,
  policy: Policy,
  met_target: Bool,
  is_current: Bool,  // False once a later replay has been approved.
  approved_by: Int,
  approved_at: Moment,
  adoption: format.Flat<Adoption>,
}

fn view(planner: Planner, edit tx: Tx, approval: Approval) -> ApprovalView {
  Approval { replay_id, item, policy, met_target, approved_by, approved_at, adoption } = approval
  is_current = approved_replay(planner, edit tx, item) == replay_id
  ApprovalView {
    replay_id,
    item,
    policy,
    met_target,
    is_current,
    approved_by,
    approved_at,
    adoption: format.Flat(adoption.value),
  }
}

fn show_approval(planner: Planner, edit tx: Tx, id: Int) -> ApprovalView {
  view(planner, edit tx, error.found(find_approval(planner, edit tx, id)))
}

fn show_policy(planner: Planner, edit tx: Tx, sku: Code) -> ApprovalView {
  show_approval(planner, edit tx, error.found(approved_replay(planner, edit tx, sku)))
}
