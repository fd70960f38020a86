// Counts a run's iterations and evaluations against its budget.

import ./objective { Evaluation, Sample }
import ./region { Region, sample_within }
import ./vector { Vector }

// How much of a budget has gone.
pub data Meter { used: Int, limit: Int }

pub fn Meter.is_spent(self) -> Bool { @used >= @limit }

// Evaluates the objective as `sample_within` does, or returns none if the evaluations are spent. It
// counts the call first, so one that fails is counted too.
pub fn counted_sample<V: Vector, R: Region<V>, E>(
  region: R,
  take point: V,
  edit meter: Meter,
  objective: fn(V) -> Evaluation<V> fails E,
) -> Sample<V>? fails E {
  if meter.is_spent() { return none }
  meter.used += 1
  sample_within(region, point, objective)
}

// `set_budget` can put a limit below what's already used, and then no more may be.
pub spec fn is_within_limit(meter: Meter, earlier: Meter) -> Bool {
  meter.limit == earlier.limit and earlier.used <= meter.used <= max(earlier.used, meter.limit)
}
