// Measures the limits that README.md gives for curves, rates and mixtures, and exits with 1 if a
// fit within them goes wrong. It takes about fifteen minutes:
//   stet build slow/other_fits.stet -o tmp/other_fits && tmp/other_fits

import ../tests/curves { Shape, draw_curve }
import ../tests/ends { end_of, minimise_above }
import ../tests/mixtures { draw_held_mixture, draw_mixture }
import ../tests/rates { draw_rates }
import ./tally { print_heading, tally }

fn name_of(floor: F64?) -> Text {
  if floor is some(low) { "at least {low}" } else { "with no bounds" }
}

fn curves_hold() -> Bool {
  var holds = true
  for shape in Shape.all {
    for has_bounds in [false, true] {
      title = "{shape}, {if has_bounds { "with" } else { "with no" }} bounds"
      is_right = tally(title, seed => [draw_curve(seed, shape).solve(has_bounds)])
      if not is_right and (has_bounds or shape != :decay) { holds = false }
    }
  }

  holds
}

fn rates_hold() -> Bool {
  var holds = true
  for size in [4, 8, 12, 15, 20] {
    for digits in [3, 6, 8, 10] {
      for floor in [none, some(1e-10), some(1e-300)] {
        is_right = tally("{size} rates, up to 1e{digits}, {name_of(floor)}", seed => {
          fit = draw_rates(seed, size, digits)
          [end_of(minimise_above(floor, fit.ones(), x => fit.evaluate(x)), fit.least_value())]
        })

        if not is_right and size <= 15 and (digits <= 6 or floor is not none) { holds = false }
      }
    }
  }

  holds
}

fn mixtures_hold() -> Bool {
  var holds = true
  for size in [2, 4, 8, 15] {
    for greatest in [20.0, 35.0, 100.0, 700.0] {
      for floor in [none, some(0.0), some(1e-15), some(1e-50), some(1e-300), some(5e-324)] {
        (low, title) = (floor else 0.0, "{size} amounts, energies to {greatest}, {name_of(floor)}")

        // One row of these is enough to show that they're outside the limit.
        if low == 0.0 and size != 4 { continue }
        is_right = tally(title, seed => {
          mixture = draw_mixture(seed, size, greatest)
          outcome = minimise_above(floor, mixture.ones(), x => mixture.evaluate(x))
          [end_of(outcome, mixture.least_value(max(low, 5e-324)))]
        })

        if low == 0.0 { continue }
        is_held_right = tally("{title}, held", seed => {
          held = draw_held_mixture(seed, size, greatest)
          outcome = minimise_above(low, held.mixture.ones(), x => held.evaluate(x))
          [end_of(outcome, held.least_value(low))]
        })

        if not (is_right and is_held_right) { holds = false }
      }
    }
  }

  holds
}

fn main() -> u8 {
  print_heading()
  holds = [curves_hold(), rates_hold(), mixtures_hold()]
  if holds.has(false) { 1 } else { 0 }
}
