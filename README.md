# lbfgs

This package finds a local minimum of a smooth function of many variables, by the limited-memory
BFGS method. You might use it to fit a regression, or to relax a molecule's shape. You give it a
starting point and an *objective*, which is a function that returns the value and the gradient at
any point. It gives back a point that's never worse than your start, and the reason that it stopped.

## Minimising a function
Add the package to a Stet program with `stet add PATH/TO/THIS/FOLDER numeric/lbfgs`. This program
then minimises (x − 3)² + 10(y + 1)², starting from (0, 0).

```stet
import numeric/lbfgs { Evaluation, minimise }

fn bowl(p: List<F64>) -> Evaluation<List<F64>> {
  (x, y) = (p[0] - 3.0, p[1] + 1.0)
  Evaluation { value: x * x + 10.0 * y * y, gradient: [2.0 * x, 20.0 * y] }
}

fn main() -> u8 {
  start: List<F64> = [0.0, 0.0]
  outcome = minimise(start, bowl)
  Console.print("stopped because {outcome.stop}")
  if outcome.stop is not :small_gradient | :precision_limit { return 1 }

  Console.print("minimum at {outcome.point[0].to_fixed(3)}, {outcome.point[1].to_fixed(3)}")
  0
}
```

It prints this.

```text
stopped because the gradient is within its tolerance
minimum at 3.000, -1.000
```

The two reasons that it accepts usually mean that the run is at a minimum. Before you rely on that,
[check your gradient](#checking-a-gradient), and read [Limits](#limits-and-ways-round-them). For
larger examples, demo/regression fits a logistic regression, and demo/molecule relaxes some atoms.

It's [proved](#whats-proved) that every step lowers your objective, that a run ends within its
budget, and that a saved run is read back exactly. That a run reaches a minimum is
[only tested](#whats-only-tested).

## Vectors and objectives
A point can be any `Vector`. `F64` is one, and so is a List or an array of any `Vector`. For a type
of your own, write `add`, `scale` and `dot`, as demo/molecule does. If it's large, write
`add_scaled` too, which saves a copy.

The objective may be a closure. It may use ports, and if it fails, its failure is passed on to you.
Outside its domain it can return NaN or an infinity, and the run backs away. But if the start, or
the value or gradient there, isn't finite, the call fails with `NotFinite`.

## How a run works
Each *iteration* takes one step. It chooses a direction from the *history*, which is the last few
steps, and makes a *line search* along it. That evaluates the objective at one *trial* point after
another, until one meets the *strong Wolfe conditions*: the value has fallen by enough, which is
called the *sufficient decrease*, and the slope has flattened by enough.

Variables of very different scales, such as a column of dollars beside a column of ones, make a
narrow valley whose floor a search straight downhill can't see. So before a run gives up, and after
every 1,000th iteration, it makes a *survey*. That stays at one point, and measures the curvature in
up to 100 directions by evaluations that are called *probes*. The run then searches where those
point. If a curve is too tight for the values to show, the survey is made again with shorter probes.
A run with bounds may then try each variable on its own, which is called *balancing*. All of these
evaluations count against the budget.

With bounds, a search bends along them, so one step can take many variables to them or from them.
The *free gradient* is the gradient, with zero for each variable that's on a bound which downhill
would take it past. A step that moves a variable onto a bound makes the sufficient decrease, but
needs only the *weak curvature condition*: the free gradient at its end, dotted with the step, is at
least `curvature` times the gradient at its start, dotted with the step.

## Why a run stops
| `Stop` | Meaning |
|-|-|
| `small_gradient` | The gradient's Euclidean length is at most `gradient_tolerance`. With bounds, it's the free gradient's. The run stops at once, with no survey. |
| `precision_limit` | No further progress was found that could be told from rounding error. If the gradient is right, and the fit is within the [measured limits](#measured-limits), that's the minimum. Otherwise something lower may exist. |
| `line_search_failed(:still_steep)` | The slope never flattened, so there may be no minimum. |
| `line_search_failed(:not_finite)` | The objective stopped being finite before its slope flattened. |
| `line_search_failed(:no_wolfe_step)` | No step met the Wolfe conditions. Check the gradient. |
| `iterations_spent`, `evaluations_spent` | The budget ran out. |

Whatever the reason, the `Outcome` has the last accepted `point`, its `value` and `gradient`, and
the counts of `iterations` and `evaluations`.

## Options and cost
`minimise(start, objective, options, budget)` has these defaults.

| Record | Field | Default | What it sets |
|-|-|-|-|
| `Options` | `gradient_tolerance` | 1e-6 | It's absolute, so choose it for your units. |
| | `history_size` | 10 | How many steps are remembered. |
| | `first_step` | 1 | How far the first trial moves the point, and a survey's first probe. |
| | `line_search` | | A `LineSearch`. |
| `LineSearch` | `sufficient_decrease`, `curvature` | 1e-4, 0.9 | How far the value has to fall, and the slope flatten. They're the Wolfe conditions' c1 and c2. |
| | `max_trials` | 50 | The most evaluations in one search, or in one direction of a survey. |
| | `precision` | 1e-12 | The relative change that may be only rounding. Raise it for a noisy objective. |
| `Budget` | `iterations`, `evaluations` | 10,000, 100,000 | The limits for the whole run. |

A run holds about `2 * history_size + 6` vectors. With a million variables and the defaults, that's
about 200 MB, and an iteration took about 25 ms on one core. It makes about
`4 * history_size + 18` vector operations and copies, and 10 more for each further trial. A survey
briefly needs about twice the memory, and up to about 400 iterations' work, or twice that if it has
to be made again with shorter probes.

Bounds add about 4 vectors to a run, and about 25 vector operations to an iteration. With a million
variables, an iteration took about twice as long as without them, and a change of bounds took
about 20 ms.

## Bounds
`minimise_within` takes a lower and an upper bound for each variable. Either may be infinite, and
equal bounds fix a variable. Your objective is never called outside them. A variable that reaches a
bound equals it exactly, and can leave it again.

This sample and the later ones go on from the first program's `main`.

```stet
// x is at most 2, and y is at least 0.
inf = F64.infinity()
bounds = lbfgs.Bounds<List<F64>> { lower: [-inf, 0.0], upper: [2.0, inf] }
best = lbfgs.minimise_within(bounds, start, bowl)
Console.print("{best.point}: {best.stop}")  // The point is exactly [2, 0].

// The gradient is the objective's own, [-2, 20]. The free gradient is [0, 0].
Console.print("{best.gradient} {bounds.free_gradient(best.point, best.gradient)}")
```

To bound only a few variables, begin with `Bounds<V>.infinite(start)`. Left like that, it calls your
objective at the same points as `minimise` does. A lower bound that only keeps a logarithm finite
may be as tiny as you like, and a run can even start on it, if the gradient is finite there.

Before any evaluation, the call fails with `BoundsError.bad_bounds` if a bound is NaN or a pair
allows no finite number. Otherwise it fails with `BoundsError.start_outside` if a finite start is
outside them.

To be used with bounds, your own type needs two more functions, and its `dot` has to be the usual
sum of products.

```stet
Xyz is lbfgs.Boundable {
  fn combine(edit self, a: Xyz, b: Xyz, take rule: fn(F64, F64, F64) -> F64) {
    self = Xyz { x: rule(@x, a.x, b.x), y: rule(@y, a.y, b.y), z: rule(@z, a.z, b.z) }
  }

  fn least_coordinate(self) -> F64 { min(@x, min(@y, @z)) }
}
```

## Pausing and resuming
A `Minimiser` is the whole state of a run, as a plain value. `step` takes one step and returns none,
or else returns the reason to stop. `run` goes on to the end, and `set_budget` lets a spent run
continue. If your vector type can be saved as bytes, so can a `Minimiser`.

```stet
// This needs `import bytes`.
var minimiser = lbfgs.Minimiser<List<F64>>.new(start, bowl)
if minimiser.step(bowl) is none { Console.print("down to {minimiser.current.value}") }
saved = bytes.encode(minimiser)

var resumed = bytes.try_decode<lbfgs.Minimiser<List<F64>>>(saved) else panic("it was just saved")
Console.print("stopped because {resumed.run(bowl)}")
```

The path is the same as an unbroken run's, as long as the objective always gives the same answer at
the same point.

A `BoundedMinimiser` is the same for a run with bounds. It's made by
`new(bounds, start, objective)`, and is saved with its bounds. `current()`, `free_gradient()`,
`options()`, `iterations()` and `evaluations()` read its state. A saved `Minimiser`, from this
version or an earlier one, opens as either type, with no bounds. A saved `BoundedMinimiser` never
opens as a `Minimiser`.

## Changing a run's bounds
`set_bounds` gives a `BoundedMinimiser` a whole new set, before its first step or after any call.
They may be wider or narrower, and may fix or free any variable. To add bounds to a run later, begin
it with `Bounds<V>.infinite(start)`.

```stet
// x is held at 0 while y settles, and is then let go.
held = lbfgs.Bounds<List<F64>> { lower: [0.0, -inf], upper: [0.0, inf] }
var staged = lbfgs.BoundedMinimiser<List<F64>>.new(held, start, bowl)
Console.print("with x held: {staged.run(bowl)}")

staged.set_bounds(lbfgs.Bounds<List<F64>>.infinite(start))
Console.print("with x free: {staged.run(bowl)}")
```

The change makes no evaluation. The run keeps its point, value and gradient, its options, its
history, its budget and its counts, so a spent budget is still spent.

A run that had stopped at a small gradient goes on if its new free gradient isn't within the
tolerance. One that had stopped at the precision limit or a failed line search searches again if the
bounds differ. Bounds that equal its own as numbers change nothing.

The change fails with `BoundsError.bad_bounds`, or else with `BoundsError.start_outside` if the
current point is outside the new bounds, and the run is then as it was. A point that's on a bound is
inside.

## Checking a gradient
A run trusts your gradient, so check it first.
`check_gradient(point, objective, directions, options)` compares the gradient's slope along each
direction with the slope that the values show, over ever shorter steps. The first step is a
hundredth of the direction, so make each direction about as long as the objective's features.

```stet
// This needs `import numeric/lbfgs/gradient_check { check_gradient }`.
check = check_gradient(start, bowl, [[1.0, 0.0].list(), [0.0, 1.0].list()])
Console.print("gradient check: {check.verdict}")  // The verdict is `agrees`.
```

It gives both slopes and a verdict for each direction, and a verdict for them all.

- It `agrees` if the slopes match to `relative_tolerance` (1e-5), even allowing for the estimated
  error. That allows for the noise that it sees in the value and the gradient.
- It `disagrees` if they differ by well over that error.
- It's `inconclusive` if the values were too rough to tell.

`check_gradient_within(bounds, point, objective, directions, options)` stays within bounds, and
refuses what a run does. It measures from one side wherever a step only fits there.

## Limits, and ways round them
Look under what you saw. The first three lists matter even if you saw nothing wrong, since those
runs and checks look like successes.

To *rescale* a fit, divide each column by its typical size, fit, and divide each coefficient by the
same number. That's also quicker. The gradient's length won't tell you whether a fit is right, since
it depends on the units.

### It gave `small_gradient`, but isn't at the minimum
The slopes may be tiny in your units. In each of these cases, set `gradient_tolerance` to 0.

- A column is far smaller than 1. This way round is tested with up to 6 columns, down to 1e-10.
- A large column barely varies, as timestamps do, and no slope is fitted. You can also subtract the
  column's mean.
- The responses are large, as when a normal distribution is fitted to values of about 1e7, and no
  mean is fitted.
- A curve has a huge parameter, such as an Arrhenius factor of 1e10, or its readings are small.

### It gave `precision_limit` or `small_gradient`, but isn't at the minimum
- **The gradient may be wrong.** With w + 1 added to the gradient's part for one coefficient w,
  about 1 in 15 small regressions ended over 0.1% above the minimum. With columns 1e8 apart, 1 in 5
  did, since the slip is then lost beside the largest slopes. So call `check_gradient` at the
  outcome's point too, with a direction for each coefficient that's 1 over the size of its column.
  That gave `disagrees` in every such fit that was tried.
- **A regression has over 15 columns, or their scales are over 1e10 apart.** Rescale it.
- **A large column is the sum or a multiple of others,** such as a total beside its parts, or one
  length in two units, and the scales are far apart. Drop one of those columns.
- **The value has a large constant added,** or one subtracted to bring it to about zero, and the
  scales are far apart. The constant takes up the value's digits, so leave it out. A Poisson count
  that's 10,000 times all the others acts like such a constant.
- **The loss is nearly straight between sharp bends,** as Huber's is, and the scales are far apart.
  Rescale the fit.
- **A long step has left a curve flat,** as when a decay is over before its second reading, or a
  peak slips between two. That's likelier from a poor start. Bound each rate or width, and look at
  the fitted curve.
- **Trace amounts have no bounds, or a bound of 0.** Give them a bound such as 1e-15.
- **A molecule is in metres.** Set `first_step` to suit, such as 1e-11, as well as the tolerance.
- **A variable is too small, or too near its bound, for a move to change the value.** The value is
  then right, but a trace amount may be far from its own best. A variable may stay just off its
  bound, and the run then ends at the precision limit.

### The checker gave `agrees` for a wrong gradient
- **The gradient leaves out a fine, faint ripple.** The check ends at the first steps that agree, so
  use a direction about as short as the ripple.
- **It leaves out a large periodic term,** and the direction spans many periods. Keep the direction
  to about one.

### The checker gave `disagrees` or `inconclusive` for a right gradient
- **A slope of zero** usually gives `inconclusive`, and so does a true minimum. Check away from the
  minimum, or set `absolute_tolerance`.
- **A feature that's much narrower than the direction** can give `inconclusive`, or `disagrees` if
  it's also close to rounding error. Shorten the direction.
- **A value that has lost nearly all its digits,** as ln(1 + exp(-z)) has at z = 35, looks like a
  constant, and can give `disagrees`. Work it out in a way that keeps them, such as by `log1p`.
- **Narrow bounds** shorten the steps, so a value that has lost half its digits can give
  `disagrees`. With room for less than about a millionth of the direction, the check may agree, but
  never disagrees. With room on neither side, as for a fixed variable, it's `inconclusive`. Check
  within wider bounds if you can.

### It gave `line_search_failed`
- **The gradient may be wrong,** which often gives `no_wolfe_step`. Check it.
- **`max_trials` is too low.** Leave it at its default of 50, or at least at 40. With less, a fit
  can give `no_wolfe_step` with a right gradient, even at its minimum. At 10 that's common. At 20, 8
  of 66 fits with raw columns did so, and none of those did at 30 or more. But at 30, 82 of 600 fits
  with columns 1e10 apart did, and none at 40.
- **All the variables are tiny.** The run can then reach its minimum and still report a failed line
  search. That happened in 20 of 150 fits with three columns between 1e6 and 1e16 and no column of
  ones, and for cosh(1e18x − 1) from 0. Rescale, or set `first_step` to about the variables' size.
- **A long, straight slope ends in a stiff penalty,** and there are no bounds. That can give
  `no_wolfe_step`. Give any finite bound, even one that's far away.
- **Rates or trace amounts under a logarithm** have no bounds, or a bound of 0. Give them a positive
  one.

### It spent its budget, or was slow
- **A fit has about 20 columns or rates, or more, of very different scales.** Rescale it.
- **A lower bound is far tinier than it needs to be.** A bound of 1e-300 can take over ten times the
  evaluations that 1e-15 does.
- **It's only given a few more evaluations each time,** such as 20. A step that runs out of
  evaluations begins again when the run resumes, so such a run may never finish. To work in slices,
  limit the iterations.

### Your objective was called far from the point
- **Only bounds limit a line search.** Its first trial goes where the history or a survey puts the
  minimum, and it goes further while the slope stays steep. In 1,000 relaxations of 4 to 13 atoms,
  one trial put an atom 98 units away. So give bounds, or return NaN where your objective has no
  value. If it fails instead, `minimise` passes that on, while a `Minimiser` still has the last
  point.
- **A survey's probes** can go as far from the current point as `first_step`, or that point's own
  length if that's more. So keep a molecule near the origin.

### A saved run went wrong
- **It won't go on.** A run that had given up when it was saved stays stopped, even in a later
  version. Start a new one from its point.
- **It was damaged, but still opened.** Keep a checksum with it.

### It panicked
- **A gradient, a direction or a bound is a List of the wrong size.** Make it the size of the point.
- **An option is out of range,** such as a `history_size` of 0. `stet doc` shows each record's
  ranges.

## Measured limits
These limits are for a right gradient, and the default options and budget. They come from the
scripts in slow/, which draw 1,000 fits for each case. Other kinds of objective haven't been
measured.

The tables count the fits that went wrong. A fit *stopped short* if it gave `small_gradient` or
`precision_limit` when it wasn't at the minimum. It *didn't finish* if it gave any other reason,
such as a spent budget. To be at the minimum, its value had to be within 1e-10 of the least, as a
fraction of that, or of 1 if that's larger. A regression with a small gradient was allowed 1e-8.

### Regressions
**A regression may have up to 15 columns, whose scales are up to 1e10 apart, with bounds or
without.** Within that limit, every measured fit reached its minimum, unless a column was far
smaller than 1. The exceptions under "Limits, and ways round them" apply with bounds too.

slow/scales.stet draws least-squares, logistic and Poisson fits, starts them at zero, and compares
them with Newton's method. It tries 3, 6, 10, 15 and 20 columns, whose scales are 1e4, 1e8, 1e10,
1e12 and 1e16 apart.

slow/bounded_scales.stet gives those with up to 15 columns signs, boxes, fixed coefficients, boxes
with almost no room, and bounds that nearly touch the minimum. It starts them about as near to zero
as the bounds allow. Only these cases had any fit go wrong.

| Columns | Scales apart | Bounds | Stopped short | Didn't finish |
|-|-|-|-|-|
| 6 | 1e16 | no | 1 | 0 |
| 10 | 1e16 | no | 2 | 0 |
| 15 | 1e16 | no | 3 | 0 |
| 20 | 1e4 | no | 0 | 68 |
| 20 | 1e8 | no | 0 | 143 |
| 20 | 1e10 | no | 0 | 73 |
| 20 | 1e12 | no | 0 | 42 |
| 20 | 1e16 | no | 8 | 9 |
| 3 | 1e16 | yes | 0 | 17 |
| 6 | 1e16 | yes | 0 | 3 |

The limit also held for each finished stage of the 12,000 runs that slow/staged_fits.stet draws,
whose bounds are changed as they go.

A fit whose errors are tiny beside its responses has a value with fewer than ten good digits. So a
run measures the value's rounding error before each survey. Such a fit's typical error ends above
the least by no more than 1e-14 of a response's size, in all 80,000 that slow/close_fits.stet draws.

### Curves
**A curve may have two or three parameters, if it starts near its readings.** slow/other_fits.stet
fits five shapes by least squares: a thermistor's a·exp(b / (t + c)), a power law, a diode's curve,
logistic growth and a decay to a baseline. Each has 8 to 19 readings that are off by up to 0.1% to
1%. If yours are closer to the curve than that, the value has fewer than ten good digits. Each fit
starts with a chosen to match the readings' sum, and the rest within a factor of 1.3 of the truth.

With each parameter at least 0, and an upper bound on a decay's rate, every fit reached its minimum.
With no bounds, 7 of the 1,000 decays stopped short, and no other fit went wrong. One real
thermistor is also tested from any a of 0.001 to 1, b of 1,000 to 10,000 and c of 200 to 300.

### Rates
**There may be up to 15 rates, with counts and exposures from 1 to 1e6, or to 1e10 with a positive
lower bound.** The objective is the sum of bx − a ln x, for a count a and an exposure b, from all
ones. No fit stopped short, and this table counts those that didn't finish. With a lower bound, it
gives the worse of 1e-10 and 1e-300.

| Rates | Lower bound | Counts and exposures up to 1e3 | Up to 1e6 | Up to 1e8 | Up to 1e10 |
|-|-|-|-|-|-|
| 4 | no | 0 | 0 | 0 | 1 |
| 8 | no | 0 | 0 | 0 | 6 |
| 12 | no | 0 | 0 | 1 | 24 |
| 15 | no | 0 | 0 | 0 | 27 |
| 20 | no | 2 | 230 | 82 | 100 |
| 4, 8, 12 or 15 | yes | 0 | 0 | 0 | 0 |
| 20 | yes | 7 | 107 | 6 | 0 |

### Mixtures
**A mixture may have up to 15 amounts, if each has a positive lower bound.** The objective is the
sum of x(ln x − 1 + c), from all ones, with c from −5 to 700. So a trace may be as small as 1e-304.
Every fit reached its minimum, with bounds of 1e-15, 1e-50, 1e-300 and 5e-324. So did mixtures with
a penalty of up to 1e6 that holds their total.

Trace amounts with no bounds, or a bound of 0, are outside the limit. With 4 amounts, no bounds and
c up to 20, none stopped short and 12 didn't finish. With c up to 35, 43 stopped short and 317
didn't finish.

## What's proved
The compiler proves these statements for every input, and not just those that a test tries. They
hold for calls that return, with `List<F64>` and an objective that doesn't fail, has no effects and
always gives the same answer at the same point. They're about numbers as computed in floats. None
of them says that a run reaches a minimum.

**Steps and answers**
- Every step strictly lowers the value to a finite one, by the sufficient decrease. A call of `step`
  that gives a reason to stop leaves the point alone.
- Every step meets the strong Wolfe conditions, unless it moves a variable onto a bound. Such a step
  meets the weak curvature condition under "How a run works", but working out its slope at the end
  is only tested.
- `minimise` and `minimise_within` return the start or a point with a lower value, with the
  objective's own value and gradient there.
- The point and the gradient have finite lengths. That's checked at the start and at every step.

**Stopping**
- A run ends if its objective's calls do, and never takes a count past its budget.
- No `history_size` or other option that's accepted can make a run overflow a size or put an index
  out of range. That's proved for every call. Running out of memory isn't ruled out.
- It reports a spent budget only when that count has reached its limit.
- It reports `small_gradient` exactly when the free gradient's length is within the tolerance.
- The free gradient is the gradient, with zero for just the variables that a bound blocks.

**Bounds**
- Your objective is never called outside your bounds, but only part of that is proved. The helper
  that evaluates a trial point keeps it inside, for `step` and for a gradient check. That nothing
  calls your objective in another way is only tested.
- A gradient check never starts outside its bounds. For a run, that's only tested.
- `set_bounds` succeeds exactly when the bounds aren't bad and the point is inside them. It fails
  with `bad_bounds` exactly when they're bad.
- Once it succeeds, the run has the new bounds. It keeps its point, value, gradient, options,
  history, budget and counts.
- If it's refused, or is given the bounds that the run has, the run stays the same, bit for bit.

**Pausing and saving**
- With no bounds, `run` ends just where calls of `step` would.
- With no bounds, a run that spends its iterations, and is then given more, ends in the same state
  as an unbroken run, with the same counts and reason.
- A run that's saved as bytes is read back with all of its state and any bounds, bit for bit.

**The history and the survey**
- The history never holds more than `history_size` steps. It only forgets its oldest step, when it's
  full, or else all of them at once.
- Each step's changes in point and gradient, s and y, are added to it, unless s·y / |y| isn't
  positive and finite. With bounds, y leaves out the variables that stayed on one, which isn't
  proved.
- The direction that the history gives is BFGS's formula for those steps. That a step searches there
  first is only tested.
- The length that a survey chooses for a probe is at most `first_step`, or the point's length if
  that's more. That the probe goes just that far is only tested.

**The gradient checker**
- A check only passes if it had a direction, and every direction's measured slope matches the
  gradient's to within the tolerance, even allowing for its estimated error.

## What's only tested
The tests check the following on many inputs, but no proof covers them.

- That runs find a minimum: on standard problems, two published results and a million variables.
  Directions are compared with dense BFGS.
- That a fit with a right gradient is at its minimum when it reaches the precision limit, and all of
  the survey but its reach and its count of evaluations. Drawn regressions are compared with
  Newton's method, curves with the Gauss-Newton method, and rates and mixtures with their known
  minimum.
- That a tiny lower bound doesn't change the minimum, and how far from the point balancing goes.
- That a run starts with the `LineSearch` and `history_size` that you give it. The proofs above are
  about the ones that it holds.
- With bounds: that `run` and `minimise_within` keep to them as `step` does, that each point you're
  given is inside them, that pausing keeps the path, that infinite ones change nothing, and which
  starts are refused.
- That a change to bounds of the wrong size panics, and that a run finds its minimum after a change.
- The measurement of the value's rounding error, and how near to the point its evaluations are.
- The vector arithmetic and lengths that the proofs rely on. That includes a length not being finite
  when one coordinate isn't.
- That the count of evaluations is the number of calls of your objective.
- That the path stays the same if the budget of evaluations is changed or runs out, or the objective
  fails.
- That a run which the first version saved can be resumed. Every build also checks the layout.
- How many vector operations an iteration makes, and how many vectors are alive at once, with a
  survey and without. They're counted in runs of thousands of iterations, with histories of 1 to 20.
- The choice between `precision_limit` and each kind of failed line search.
- The gradient checker's slopes and error estimates, and so whether its verdict is right. That
  includes its finding the slip that stopped a fit short.

Seconds and megabytes were measured by hand. The ranges of options are checked at run time.
