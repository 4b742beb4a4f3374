// Values that the tests in this folder share.
import ./demand { CustomerRequest }
import ./network { Site }
import ./replay { Request, Scenario }
import ./terms { Days, Minutes, Percent, Terms }

pub fn sample_terms(
  promised_minutes: Minutes = 240,
  patience_minutes: Minutes = 4320,
  target_percent: Percent = 95,
  supplier_days: Days = 5,
) -> Terms {
  Terms { unit_cost: 120, supplier_days, target_percent, promised_minutes, patience_minutes }
}

pub const leeds = 1
pub const york = 2
pub const bristol = 3
pub const truro = 4

// Leeds is York's hub, and Bristol is Truro's.
pub fn sample_sites() -> List<Site> {
  [
    Site { code: "warehouse", hub: 0, minutes_from_warehouse: 0, minutes_from_hub: 0 },
    Site { code: "leeds", hub: leeds, minutes_from_warehouse: 180, minutes_from_hub: 0 },
    Site { code: "york", hub: leeds, minutes_from_warehouse: 240, minutes_from_hub: 45 },
    Site { code: "bristol", hub: bristol, minutes_from_warehouse: 150, minutes_from_hub: 0 },
    Site { code: "truro", hub: bristol, minutes_from_warehouse: 600, minutes_from_hub: 200 },
  ]
}

pub fn on_day(day: Size, branch: Size, units: Size = 1) -> Request {
  Request { branch, minute: day * 24 * 60, units }
}

pub fn sample_scenario(
  requests: [Request],
  terms: Terms = sample_terms(),
  sites: List<Site> = sample_sites(),
) -> Scenario {
  asked = requests.map(request => CustomerRequest {
    sale: "S",
    branch: sites[request.branch].code,
    asked_at: Moment.epoch() + 1m * request.minute,
    units: request.units,
  })

  Scenario.of(terms, sites, asked)
}

type Branch = Int where leeds <= it <= truro
type Few = Int where 0 <= it <= 5
pub data Visit { days_later: Few, branch: Branch, units: Few }

// A scenario to generate, whose promise and patience fall among the sample's travel times.
pub data Story {
  visits: List<Visit>,
  target: Percent,
  promise: Few,
  grace: Few,
  supplier_days: Few,
}

pub fn Story.scenario(self) -> Scenario {
  var requests = List<Request>(), day = 0
  for visit in @visits {
    day += visit.days_later
    requests.push(on_day(day, visit.branch, visit.units))
  }

  promised = @promise * 120
  sample_scenario(
    requests,
    sample_terms(promised, promised + @grace * @grace * 300, @target, @supplier_days),
  )
}
