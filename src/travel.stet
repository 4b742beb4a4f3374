// Loads the network, with the times that journeys really take.
import json { Json }
import sql { Row }
import server/db { Tx }
import server/http
import server/verbs { Verbs }
import ./access { Bearer, Planner }
import ./database { arrival_hour }
import ./names { warehouse_code }
import ./planning/network { Site }
import ./planning/terms { Minutes, most_minutes }

pub fn add_routes(edit router: http.Router<Bearer>) {
  router.query("GET /travel-times", list_lanes)
}

const recent_journeys = 15

// With fewer than this, one courier's dash could make a lane look quick.
const fewest_journeys = 3

// The way to a branch from the warehouse, or from its hub.
data Lane is Json {
  from_site: Text,
  to_site: Text,
  planned_minutes: Minutes,
  journeys: Size,
  minutes: Minutes,
}

data LaneRow is Row {
  from_site: Text,
  to_site: Text,
  by_way_of: Text?,  // The branch's hub, if the lane goes past it.
  planned_minutes: Minutes,
  recent: List<Minutes>,
}

// A lane takes the median of its recent journeys, or the slower of the two middle ones.
fn timed_minutes(recent: [Minutes]) -> Minutes? {
  if recent.size < fewest_journeys { none } else { recent.sorted()[recent.size / 2] }
}

// Until a lane is timed, the way through its hub can show that its plan is too hopeful. That leaves
// out any wait at the hub, so it can't show that the lane is quicker.
fn LaneRow.minutes(self, timed: Map<(Text, Text), Minutes>) -> Minutes {
  if timed.get((@from_site, @to_site)) is some(own) { return own }
  hub = @by_way_of else return @planned_minutes
  to_hub = timed.get((@from_site, hub)) else return @planned_minutes
  from_hub = timed.get((hub, @to_site)) else return @planned_minutes
  (to_hub + from_hub).clamp(@planned_minutes, most_minutes)
}

// Transfers of any items that arrived in the same hour of the clock are one journey, as slow as the
// slowest. One that took no time, or over a year, wasn't really timed. The limit on the hour says
// nothing new, but lets the index skip the journeys after `until`.
fn lanes(planner: Planner, edit tx: Tx, until: Moment) -> List<Lane> {
  rows = tx.all<LaneRow>("""
    select lane.*, array(
      select ceil(extract(epoch from max(arrived_at - at)) / 60)::bigint from {access.all_movements(planner)}
      where movement.site = lane.from_site and movement.to_site = lane.to_site
        and arrived_at < {until} and arrived_at > at and arrived_at - at <= interval '365 days'
        and {arrival_hour} < {until}::timestamptz at time zone 'UTC'
      group by {arrival_hour} order by {arrival_hour} desc limit {recent_journeys}) as recent
    from (
      select {warehouse_code}::text as from_site, code as to_site, nullif(hub, code) as by_way_of,
        minutes_from_warehouse as planned_minutes
      from {access.sites()} where code <> {warehouse_code}
      union all
      select hub, code, null, minutes_from_hub from {access.sites()} where hub <> code) lane
    order by to_site, from_site
    """)
  timed = Map.of_pairs(
    rows.filter_map(row => ((copy row.from_site, copy row.to_site), try timed_minutes(row.recent)))
  )
  rows.map(row => Lane {
    from_site: row.from_site,
    to_site: row.to_site,
    planned_minutes: row.planned_minutes,
    journeys: row.recent.size,
    minutes: row.minutes(timed),
  })
}

data Lanes is Json { items: List<Lane> }

fn list_lanes(planner: Planner, edit tx: Tx) -> Lanes {
  Lanes { items: lanes(planner, edit tx, Clock.now()) }
}

data SiteRow is Row { code: Text, hub: Text }

// Returns the sites, with the warehouse first, timed by the journeys that ended before `until`.
pub fn load_sites(planner: Planner, edit tx: Tx, until: Moment) -> List<Site> {
  rows = tx.all<SiteRow>(
    "select code, hub from {access.sites()} order by code <> {warehouse_code}, code"
  )
  minutes = Map.of(
    lanes(planner, edit tx, until),
    lane => ((copy lane.from_site, copy lane.to_site), lane.minutes),
  )
  rows.map(row => Site {
    code: row.code,
    hub: rows.find_where(other => other.code == row.hub) else panic("a hub is a site"),
    minutes_from_warehouse: minutes_between(minutes, warehouse_code, row.code),
    minutes_from_hub: minutes_between(minutes, row.hub, row.code),
  })
}

fn minutes_between(minutes: Map<(Text, Text), Minutes>, from: Text, to: Text) -> Minutes {
  if from == to {
    0
  } else {
    minutes.get((from, to)) else panic("each branch has its lanes")
  }
}
