# Reviews

## 2027-01-07, at 9767a76

### Bugs
Both use the default options and budget, and fit Poisson rates to counts aᵢ over exposures bᵢ, from
all ones. The function is smooth and convex for x > 0, and its minimum is at xᵢ = aᵢ / bᵢ.

```stet
fn rates(a: List<F64>, b: List<F64>, x: List<F64>) -> Evaluation<List<F64>> {
  var value = 0.0, gradient = List.filled(x.size, 0.0)
  for i in 0..x.size {
    value += b[i] * x[i] - a[i] * x[i].ln()
    gradient[i] = b[i] - a[i] / x[i]
  }

  Evaluation { value, gradient }
}
```

**1. A fit of rates of different sizes reports the precision limit far from its minimum.**
- Input: a = [1e6, 1, 1e6, 100, 1] and b = [10, 1e6, 1, 10, 1e4], by `minimise_within`, with each
  rate at least 1e-10.
- Right answer: [1e5, 1e-6, 1e6, 10, 1e-4], with the value −23,328,541.26. The gradient is exact,
  there are 5 columns whose scales (b) are 1e6 apart, and none is below 1. So README.md and rule 7
  say that the precision limit means the minimum.
- It gave `precision_limit` after 48 iterations, at about [180789, 1e-6, 181187, 1104, 1e-4], with
  the value −22,212,927.64. Setting just the fourth rate to 10 lowers that by over 10,000. A new run
  from there gets no lower.
- It needs no bounds. With a = [10, 1, 1e5, 1e5] and b = [1, 1e6, 1e4, 1], `minimise` gives
  `precision_limit` with the first rate at 232.9, where 10 is right. The value is −1,181,357.58, and
  the least is −1,181,549.27.
- With each aᵢ and bᵢ a drawn power of ten from 1 to 1e6, and no bounds, 4 of 1,500 fits of 4 rates
  stopped like this, 168 of 8 rates, and 522 of 12. With a and b up to 1,000 and up to 8 rates, none
  did, with lower bounds from 0 to 1e-30.

**2. A run that lands on a tiny lower bound stays there, and reports the precision limit.**
- Input: a = [1, 300] and b = [100, 10], by `minimise_within`, with each rate at least 1e-50, which
  keeps the logarithm finite.
- Right answer: [0.01, 30], with the value −714.754. It's well inside the bounds, and a lower bound
  of 0, 1e-12 or 1e-40 finds it. README.md says that a variable can leave a bound again, and rule 7
  applies.
- It gave `precision_limit` after 2 iterations, at [1e-50, 3.096], with the value −192.953 and the
  gradient [−1e50, −86.9]. So the second rate is wrong too.
- With a = [1, 1000] and b = [500, 50], the same happens at 1e-100, 1e-300 and
  `F64.smallest_normal()`. With a = [1] and b = [500], at 1e-50, it stops on the bound with
  `no_wolfe_step`, which blames a right gradient.
- At 1e-50, 265 of 500 drawn fits of 8 rates stopped short (a and b up to 1,000), as did 91 of 500
  fits of 8 binomial chances, and 236 of 300 Poisson regressions of 4 columns with an identity link.

### For the owner to decide
- **A column of timestamps can give a small gradient with no fit at all.** Fit w₀ + w₁t by the sum of
  squared errors, from zero, to t = 1.7e9 + i and y = 0.01i, for i from 0 to 19. It reports
  `small_gradient` with a slope of 5.6e-11, where 0.01 fits exactly. The reason is true, and you
  chose to have no survey before it. But this fit is within README.md's limit, whose warning is only
  about columns far smaller than 1. A `gradient_tolerance` of 0 finds the slope. Should README.md
  warn of large columns that barely vary?

These gaps are in README.md already. Each was seen again, and the first two give a wrong answer with
a reason that looks like success. Are they still acceptable?
- Of 300 least-squares fits of 6 columns 1e10 apart, 53 stopped short once a total was added beside
  its parts, 32 with a Huber-like loss, and 286 with w + 1 added to one part of the gradient.
- A column of about 1e-9 gave `small_gradient` with no slope fitted. Rosenbrock's valley plus 1e16
  gave `precision_limit` at its start.
- The checker passed 2x as the gradient of x² + 1e-10 sin(1e10 x) at 1, and blamed the right
  gradient of ln(1 + exp(−z)) at 35.
- A fit that was given 20 more evaluations at a time hadn't finished after 1,000 slices.

NOTES.md's open question did no harm: a run that had given up, and was given narrower bounds, spent
14 more evaluations and gave the same reason.

### Also tried, with no bug found
- About 150,000 regressions against Newton's method, with starts away from zero and boxes up to the
  largest float. Others had years, polynomials, dummies, and rare or correlated columns.
- About 10,000 runs of three stages, on linear, concave, periodic and logarithmic functions. No call
  was outside the bounds. In 720 of them, saving, restoring and repeating the bounds after each step
  was tried, and kept the path. The checker, at each stage's end, blamed no right gradient, and
  passed none that was 0.1% off. Some with 30 variables and logarithms spent their budget, and three
  such stages stopped at the precision limit up to 4e-8 above a nearby point.
- From a separate program, with its own vector type: about 1,500 molecules relaxed in four stages,
  and saved between them. They took about as many evaluations as new runs did.
- A rope of up to 3,000 points over a floor, 5,000 drawn sets of options, arrays, an empty vector,
  and a saved run cut short at every byte, which never opened.

### What's called proved
`stet prove proved.stet` still passed on a copy with these four slips, so README.md now calls each
of these things tested. The committed code has none of them.
- `measure_noise` calls the objective directly, outside the bounds.
- `BoundedMinimiser.new` accepts a start that's outside its bounds.
- `free_slope` returns its absolute value, so that any step onto a bound meets the weak condition.
- `Minimiser.new` ignores the `line_search` that it's given.
