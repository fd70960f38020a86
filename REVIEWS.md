# Reviews

## 2027-01-07, at 9767a76

### Bugs
Both use the default options and budget, and fit Poisson rates to counts aᵢ over exposures bᵢ, from
all ones. The function is smooth and convex for x > 0, and its minimum is at xᵢ = aᵢ / bᵢ.

```stet
fn rates(a: List<F64>, b: List<F64>, x: List<F64>) -> Evaluation<List<F64>> {
  var value = 0.0, gradient = List.filled(x.size, 0.0)
  for i in 0..x.size {
    value += b[i] * x[i] - a[i] * x[i].ln()
    gradient[i] = b[i] - a[i] / x[i]
  }

  Evaluation { value, gradient }
}
```

**1. A fit of rates of different sizes reports the precision limit far from its minimum.**
- Input: a = [1e6, 1, 1e6, 100, 1] and b = [10, 1e6, 1, 10, 1e4], by `minimise_within`, with each
  rate at least 1e-10.
- Right answer: [1e5, 1e-6, 1e6, 10, 1e-4], with the value −23,328,541.26. The gradient is exact,
  there are 5 columns whose scales (b) are 1e6 apart, and none is below 1. So README.md and rule 7
  say that the precision limit means the minimum.
- It gave `precision_limit` after 48 iterations, at about [180789, 1e-6, 181187, 1104, 1e-4], with
  the value −22,212,927.64. Setting just the fourth rate to 10 lowers that by over 10,000. A new run
  from there gets no lower.
- It needs no bounds. With a = [10, 1, 1e5, 1e5] and b = [1, 1e6, 1e4, 1], `minimise` gives
  `precision_limit` with the first rate at 232.9, where 10 is right. The value is −1,181,357.58, and
  the least is −1,181,549.27.
- With each aᵢ and bᵢ a drawn power of ten from 1 to 1e6, and no bounds, 4 of 1,500 fits of 4 rates
  stopped like this, 168 of 8 rates, and 522 of 12. With a and b up to 1,000 and up to 8 rates, none
  did, with lower bounds from 0 to 1e-30.

**2. A run that lands on a tiny lower bound stays there, and reports the precision limit.**
- Input: a = [1, 300] and b = [100, 10], by `minimise_within`, with each rate at least 1e-50, which
  keeps the logarithm finite.
- Right answer: [0.01, 30], with the value −714.754. It's well inside the bounds, and a lower bound
  of 0, 1e-12 or 1e-40 finds it. README.md says that a variable can leave a bound again, and rule 7
  applies.
- It gave `precision_limit` after 2 iterations, at [1e-50, 3.096], with the value −192.953 and the
  gradient [−1e50, −86.9]. So the second rate is wrong too.
- With a = [1, 1000] and b = [500, 50], the same happens at 1e-100, 1e-300 and
  `F64.smallest_normal()`. With a = [1] and b = [500], at 1e-50, it stops on the bound with
  `no_wolfe_step`, which blames a right gradient.
- At 1e-50, 265 of 500 drawn fits of 8 rates stopped short (a and b up to 1,000), as did 91 of 500
  fits of 8 binomial chances, and 236 of 300 Poisson regressions of 4 columns with an identity link.

### For the owner to decide
- **A column of timestamps can give a small gradient with no fit at all.** Fit w₀ + w₁t by the sum of
  squared errors, from zero, to t = 1.7e9 + i and y = 0.01i, for i from 0 to 19. It reports
  `small_gradient` with a slope of 5.6e-11, where 0.01 fits exactly. The reason is true, and you
  chose to have no survey before it. But this fit is within README.md's limit, whose warning is only
  about columns far smaller than 1. A `gradient_tolerance` of 0 finds the slope. Should README.md
  warn of large columns that barely vary?

These gaps are in README.md already. Each was seen again, and the first two give a wrong answer with
a reason that looks like success. Are they still acceptable?
- Of 300 least-squares fits of 6 columns 1e10 apart, 53 stopped short once a total was added beside
  its parts, 32 with a Huber-like loss, and 286 with w + 1 added to one part of the gradient.
- A column of about 1e-9 gave `small_gradient` with no slope fitted. Rosenbrock's valley plus 1e16
  gave `precision_limit` at its start.
- The checker passed 2x as the gradient of x² + 1e-10 sin(1e10 x) at 1, and blamed the right
  gradient of ln(1 + exp(−z)) at 35.
- A fit that was given 20 more evaluations at a time hadn't finished after 1,000 slices.

NOTES.md's open question did no harm: a run that had given up, and was given narrower bounds, spent
14 more evaluations and gave the same reason.

### Also tried, with no bug found
- About 150,000 regressions against Newton's method, with starts away from zero and boxes up to the
  largest float. Others had years, polynomials, dummies, and rare or correlated columns.
- About 10,000 runs of three stages, on linear, concave, periodic and logarithmic functions. No call
  was outside the bounds. In 720 of them, saving, restoring and repeating the bounds after each step
  was tried, and kept the path. The checker, at each stage's end, blamed no right gradient, and
  passed none that was 0.1% off. Some with 30 variables and logarithms spent their budget, and three
  such stages stopped at the precision limit up to 4e-8 above a nearby point.
- From a separate program, with its own vector type: about 1,500 molecules relaxed in four stages,
  and saved between them. They took about as many evaluations as new runs did.
- A rope of up to 3,000 points over a floor, 5,000 drawn sets of options, arrays, an empty vector,
  and a saved run cut short at every byte, which never opened.

### What's called proved
`stet prove proved.stet` still passed on a copy with these four slips, so README.md now calls each
of these things tested. The committed code has none of them.
- `measure_noise` calls the objective directly, outside the bounds.
- `BoundedMinimiser.new` accepts a start that's outside its bounds.
- `free_slope` returns its absolute value, so that any step onto a bound meets the weak condition.
- `Minimiser.new` ignores the `line_search` that it's given.

## 2027-01-07, at ac782a9

A second look at the same code, mostly with objectives that aren't regressions. The two bugs above
are still open.

### Bugs
Each uses the default options and budget, and an exact gradient, unless it says otherwise.

**1. A curve fit of three parameters reports the precision limit partway along its valley.**

```stet
// Fits a thermistor's resistance to a * exp(b / (temperature + c)).
fn thermistor(p: List<F64>) -> Evaluation<List<F64>> {
  var value = 0.0, gradient = List.filled(3, 0.0)
  for i, y in [35000.0, 24000.0, 16000.0, 12000.0, 8300.0, 6000.0, 4400.0, 3300.0] {
    t = 50.0 + 10.0 * F64(i) + p[2]
    e = (p[1] / t).exp()
    r = p[0] * e - y
    value += r * r
    gradient[0] += 2.0 * r * e
    gradient[1] += 2.0 * r * p[0] * e / t
    gradient[2] -= 2.0 * r * p[0] * e * p[1] / (t * t)
  }

  Evaluation { value, gradient }
}
```

- Input: `minimise` of that, from [0.001, 8000, 273].
- Right answer: [0.00496995, 6279.44, 348.235], with the value 427,321.02, as a search in 50-digit
  arithmetic confirms. The model's three columns of derivatives are under 1e6 apart where it starts,
  stops and should stop, and none is below 1. So rule 7 applies.
- It gave `precision_limit` after 78 iterations, at [0.000728606, 7988.03, 401.632], with the value
  440,304.35. So a is 7 times too small. That's no local minimum, since the valley falls all the way
  to the right answer: [0.00073483169935, 7980, 401.3951006] is already 100 lower.
- Nothing warns of it. A new run from there takes no step, a `gradient_tolerance` of 0 changes
  nothing, and the checker is `inconclusive` there, as it is at the true minimum. Rescaling the
  variables finds the right answer.
- Of 288 round starts, 59 stopped over 0.1% above the least value. With each variable at least 0,
  the start [0.01, 10000, 273] stops at 470,901.45.

**2. A trace amount in a chemical equilibrium leaves the main amount wrong.** The free energy is the
sum of xᵢ(ln xᵢ − 1 + cᵢ), whose gradient is ln xᵢ + cᵢ. It's convex, and each run starts from all
ones. This resembles both of the earlier review's bugs, but needs neither counts nor so tiny a
bound.
- Input: c = [−1, 10, 31], by `minimise_within`, with each amount at least 1e-15.
- Right answer: xᵢ = exp(−cᵢ), so [2.71828, 4.54e-5, 3.44e-14], with the value −2.718327.
- It gave `precision_limit` after 4 iterations, at [1.1227, 6.3e-5, 1e-15], with the value −2.1155.
  The first variable's slope is still −0.88, and moving it alone gains 0.6.
- With no bounds, c = [−1, 31] gives `precision_limit` with the first amount at 1.725. In both, the
  right amounts are about 1e14 apart, which you may count as beyond README.md's limit, though the
  square roots of their curvatures are only 1e7 apart.
- Amounts that are about 1e9 apart fail too, with another reason. With no bounds,
  c = [−1, 10, 18, 20] gives `line_search_failed(:not_finite)` at the value 1.18, with the second
  amount at 0.40. With c = −1 and three whole numbers up to 20, 83 of the 1,771 sets stopped short.

**3. With no bounds, a straight slope that ends in a penalty gets a right gradient blamed.**
- Input: `minimise` of −x + 1e6 max(x − 10000, 0)², from 0. It's convex, with a continuous slope.
- Right answer: x = 10000.0000005. `minimise_within` finds that in 2 iterations, given only the
  bound x ≥ −1e9, which it never comes near.
- It gave `line_search_failed(:no_wolfe_step)` at its start, after 109 evaluations. So did a weight
  of 1e4 with the wall at 1e6, and 1e8 with it at 1000. README.md's warning about sharp bends is for
  scales that are far apart, and this has one variable.

**4. The checker passes a gradient that leaves out a large periodic term.**
- Input: `check_gradient` of x + 100 sin(2πx), with the gradient given as 1, at 2000.3, along the
  direction 2000.
- Right answer: `disagrees` or `inconclusive`, since the true slope is −193.2. README.md advises a
  shorter direction, and 1 does give `disagrees`. But it says that a narrower feature leaves the
  check inconclusive, and that only a faint ripple can pass, so rule 6 applies.
- It gave `agrees`. It also passed 2x for x² + sin(2πfx), at 0.3217 along the direction 1, for f of
  400, 2,000 and 10,000, though not for 440.

**5. The largest history size panics.**
- Input: bug 1's fit from [0.02, 4000, 250], with `history_size: Size.largest()`, to remember every
  step. `Options` accepts that.
- Right answer: the minimum, which a `history_size` of 1,000,000,000 finds.
- It panicked at lbfgs.stet:492, with "not a valid Size". Rosenbrock's valley finishes with the same
  option, so a user's first trial may not show it.

### For the owner to decide
- **Large responses can give a small gradient with no fit.** Fit a normal distribution's mean and
  log deviation to 1e7, 2e7 and 3e7, by likelihood, from zero. It reports `small_gradient` with a
  mean of 9e-7. The reason is true, and a `gradient_tolerance` of 0 finds 2e7. This is like the
  timestamps above, but its only column is ones. Should README.md warn of it?
- **A molecule in metres needs `first_step` set.** With the tolerance scaled to its units, 126 of
  200 clusters of 13 argon atoms stopped short, at a small gradient or the precision limit. None did
  with a `first_step` of 1e-11. README.md only says to choose the tolerance for your units.
- **A `max_trials` of 10 blames right gradients.** 243 of 300 regressions gave `no_wolfe_step` at
  their minimum. With 20 or more, none did.
- **A damaged saved run can open.** One bit was flipped in each of a run's 461 bytes in turn, and
  334 of those opened. Nothing promises otherwise.

### Also tried, with no bug found
- About 35,000 bounded quadratics built from their answers, with up to 60 variables. They had slopes
  or fixed values of up to 1e12, starts one bit from a bound, and minima on a bound with no slope.
- 2,000 runs of five stages, with the objective failing, the evaluations running out and the run
  being saved, at drawn moments. Each kept its path, its bounds and a true count of calls.
- Molecules with overlapping atoms, in a box, on a wall and far from the origin. Lasso, non-negative
  least squares, GARCH, Weibull, growth, peak and diode fits, and one run inside another's
  objective.
- Regressions from other starts, with histories of 1 to 100 and first steps of 1e-8 to 1e8. Some
  with short histories spent their budget. Some with the longest first step and columns 1e8 apart
  gave `no_wolfe_step` at their minimum.
- About 380,000 gradient checks at round points, some on a bound. No slope that was 0.1% off passed,
  and the blamed right ones that I looked at had values that had lost all their digits.
