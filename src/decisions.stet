// A planner's overview: what each item's latest replay found, and what's approved.
import json { Json }
import sql { Row }
import server/db { Page }
import server/http
import server/owned
import server/verbs { Verbs }
import ./access { Bearer, Planner }
import ./planning/network { Policy }
import ./planning/terms { Money }

pub fn add_routes(edit router: http.Router<Bearer>) {
  router.read("GET /decisions", list_decisions)
}

// The part of a saved trial that the overview shows.
data Summary { policy: Policy, met_target: Bool, stock_value: Money, mean_wait_minutes: Int? }
type Summaries = distinct List<Summary>
Summaries is Json { is_saved = true }

data Decision is Row {
  item: Text,
  approved: Policy?,
  latest_replay_id: Int?,
  recommended: Policy?,
  policies: json.AsText<Summaries>,
}

Decision is Json { writes_null = true }

data Filter is http.Query { recommended: Policy? = none }

fn list_decisions(planner: Planner, filter: Filter, paging: owned.Wanted<100>) -> Page<Decision> {
  var rows: sql.Rows<Decision> = """
    select sku as item, latest.id as latest_replay_id, latest.recommended,
      (select policy from {access.approvals(planner)} where approval.item = item.sku
        order by replay_id desc limit 1) as approved,
      (select coalesce(jsonb_agg(trial.found - 'sites' order by trial.place), '[]')
        from jsonb_array_elements(latest.findings -> 'policies') with ordinality trial (found, place)) as policies
    from {access.items()} left join lateral (
      select id, recommended, findings from {access.replays(planner)}
      where replay.item = item.sku order by id desc limit 1) latest on true
    """
  if filter.recommended is some(policy) { rows = rows.where("recommended = {policy}") }
  db.page<Decision>(rows, "item", paging.page())
}
