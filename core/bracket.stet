// Chooses the steps that a line search tries. It only proposes them: core/line_search decides
// which one to accept, so a poor choice here costs evaluations, and never gives a wrong answer.

// The objective at some multiple of the search direction, and its slope along that direction.
pub data Probe { step: F64, value: F64, slope: F64 }

pub fn Probe.is_finite(self) -> Bool { @value.is_finite() and @slope.is_finite() }

// At `short` the objective has fallen enough, and is still falling steeply. At `long` it hasn't
// fallen enough, or is rising. So if it's smooth between them, a Wolfe step lies there.
pub data Bracket {
  short: Probe,
  long: Probe? = none,
  patience: Int = 3,  // How many more estimates may fall short before it's said to creep.
}

// Makes a trial one of its ends.
pub fn Bracket.narrow(edit self, probe: Probe, is_short: Bool) {
  if is_short and probe.is_finite() { @short = probe } else { @long = probe }
  if is_short and @long is not none and @patience > 0 { @patience -= 1 }
}

// Whether its estimates of the minimum keep falling short.
pub fn Bracket.is_creeping(self) -> Bool { @patience == 0 }

const growth = 4.0

// A trial stays this fraction of the bracket away from each end, so the bracket always shrinks.
const margin = 0.1

// Returns the step to try next, or none if there's no float left to try. If it `halves`, it
// doesn't estimate where the minimum is.
pub fn Bracket.next_step(self, halves: Bool = false) -> F64? {
  long = @long else {
    longer = @short.step * growth
    return if longer.is_finite() { longer } else { none }
  }

  fraction = if halves { 0.5 } else { fraction_to_try(@short, long) }
  step = @short.step + (long.step - @short.step) * fraction
  if @short.step < step < long.step { step } else { none }
}

// Estimates how far from short to long the minimum is, as a fraction.
fn fraction_to_try(short: Probe, long: Probe) -> F64 {
  width = long.step - short.step
  rise = long.value - short.value
  start_slope = short.slope * width
  cubic = cubic_minimum(start_slope, rise, long.slope * width)
  quadratic = -start_slope / (2.0 * (rise - start_slope))

  // A cubic backs away from a steep wall too slowly. This remedy is from Moré and Thuente (1994).
  estimate = if rise > 0.0 and quadratic < cubic { (cubic + quadratic) / 2.0 } else { cubic }

  // There's nothing to fit if the objective wasn't finite at long.
  if long.is_finite() and estimate.is_finite() { estimate.clamp(margin, 1.0 - margin) } else { 0.5 }
}

// Returns the local minimum of the cubic that has these slopes at 0 and 1, and rises by `rise`
// between them. It isn't finite if there's none. See Nocedal and Wright, equation 3.59.
fn cubic_minimum(start_slope: F64, rise: F64, end_slope: F64) -> F64 {
  bend = start_slope + end_slope - 3.0 * rise

  // Dividing by the largest term keeps the products in range.
  unit = max(bend.abs(), max(start_slope.abs(), end_slope.abs()))
  (start, middle, end) = (start_slope / unit, bend / unit, end_slope / unit)
  root = (middle * middle - start * end).sqrt()
  1.0 - (end + root - middle) / (end - start + 2.0 * root)
}
