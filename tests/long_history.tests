// A history can be as long as the options accept, to remember every step.

import lbfgs { Options, minimise }
import ./curves { least_for_thermistor, thermistor }
import ./ends { end_of }
import ./problems { Point }

// Fits the thermistor, and returns each point that was tried.
fn calls_with(history_size: Size) -> List<Point> {
  var calls = List<Point>()
  outcome = minimise(
    [0.02, 4000.0, 250.0].list(),
    p => {
      calls.push(p)
      thermistor.evaluate(p)
    },
    Options { history_size },
  )

  expect end_of(outcome, least_for_thermistor) == :at_minimum
  calls
}

test "the largest history gives the same calls as one of a billion" {
  expect calls_with(Size.largest()) == calls_with(1_000_000_000)
}
