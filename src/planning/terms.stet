// What a planner says about an item: its cost, its supply and the service that it's to give.
import json { Json }
import sql { Row }

pub type Money = Decimal(2)
pub type UnitCost = Money where 0 < it <= 1_000_000
pub type Percent = Decimal(2) where 0 < it <= 100
pub type Days = Int where 0 <= it <= 365
pub type Minutes = Int where 0 <= it <= most_minutes

pub const most_minutes = 365 * 24 * 60
pub const hundred_percent: Percent = 100

pub data Terms is Json, Row {
  unit_cost: UnitCost,
  supplier_days: Days,        // From an order to its arrival at the warehouse.
  target_percent: Percent,    // The share of units that have to be filled.
  promised_minutes: Minutes,  // A unit that takes no longer than this is filled.
  patience_minutes: Minutes,  // One that would take longer than this is missed.
} where promised_minutes <= patience_minutes, "can't have promised_minutes over patience_minutes"

// If nothing was asked for, nothing shows that the target can be met.
pub fn Terms.is_target_met(self, filled: Size, requested: Size) -> Bool {
  claim result == (requested > 0 and filled * 100 * 100 >= requested * @target_percent.units)

  requested > 0 and i128(filled) * hundred_percent.units >= i128(requested) * @target_percent.units
}
