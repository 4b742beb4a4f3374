// Values that the tests in this folder share.
import ./terms { Days, Minutes, Percent, Terms }

pub fn sample_terms(
  promised_minutes: Minutes = 240,
  patience_minutes: Minutes = 4320,
  target_percent: Percent = 95,
  supplier_days: Days = 5,
) -> Terms {
  Terms { unit_cost: 120, supplier_days, target_percent, promised_minutes, patience_minutes }
}
