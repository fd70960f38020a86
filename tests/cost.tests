// An iteration's work and memory grow with the history's length, and not with the run's.
//
// A vector's members can't use a port, so they can't keep a count. But what they allocate can be
// measured, so these vectors carry a block that's far larger than anything else in a run.

import lbfgs { Boundable, BoundedMinimiser, Bounds, Evaluation, Minimiser, Options, Stop, Vector }
import sim
import tasks

const block = 1 << 15

// Making or copying one allocates a block. If it `marks_work`, so does each of its operations.
data Heavy { items: List<F64>, marks_work: Bool, ballast: List<u8> = List.filled(block, 0) }

Heavy is Vector {
  fn add(edit self, other: Heavy) { @add_scaled(1.0, other) }
  fn scale(edit self, factor: F64) { Vector.scale(edit @items, factor + @mark()) }
  fn dot(self, other: Heavy) -> F64 { Vector.dot(@items, other.items) + @mark() }
  fn add_scaled(edit self, factor: F64, other: Heavy) {
    Vector.add_scaled(edit @items, factor + @mark(), other.items)
  }
}

Heavy is Boundable {
  fn combine(edit self, a: Heavy, b: Heavy, take rule: fn(F64, F64, F64) -> F64) {
    Boundable.combine(edit @items, a.items, b.items, rule)
    @items[0] += @mark()
  }

  fn least_coordinate(self) -> F64 { Boundable.least_coordinate(@items) + @mark() }
}

// Returns zero, by way of an allocation that the compiler can't leave out.
fn Heavy.mark(self) -> F64 {
  if not @marks_work { return 0.0 }
  spare = copy @ballast
  F64(spare[@items.size])
}

// With all 120, there are more scales than a survey has directions, and a run takes thousands of
// iterations.
const curvatures = List.filled_by(120, i => 1e8.pow(F64(i) / 120.0))

fn bowl(p: Heavy) -> Evaluation<Heavy> {
  gradient = List.filled_by(p.items.size, i => curvatures[i] * p.items[i])
  Evaluation {
    value: 1.0 + Vector.dot(p.items, gradient) / 2.0,
    gradient: Heavy { items: gradient, marks_work: p.marks_work },
  }
}

fn begin(size: Int, history_size: Size, marks_work: Bool) -> Minimiser<Heavy> {
  start = Heavy { items: List.filled(size, 1.0), marks_work }
  Minimiser<Heavy>.new(start, bowl, Options { history_size, gradient_tolerance: 0.0 }) catch _ {
    panic("the start is finite")
  }
}

// What one call of `step` took. Copying a vector counts as an operation.
data Work { stop: Stop?, operations: Int, evaluations: Int }

fn counted_step(edit run: Minimiser<Heavy>) -> Work {
  var stop: Stop? = none
  before = run.evaluations.used
  allocated = sim.bytes_allocated(() => { stop = run.step(bowl) })

  // Whatever else it allocated is a few percent of that, and is counted too.
  Work { stop, operations: allocated / block, evaluations: run.evaluations.used - before }
}

fn allowed_operations(history_size: Int, evaluations: Int, survey_directions: Int) -> Int {
  4 * history_size + 8 + 12 * evaluations + survey_directions * (8 * history_size + 16)
}

test "each iteration makes four vector operations for each step of history, and a few more" {
  set_time_limit(120s)
  history_size = each(1, 5, 20)
  var run = begin(120, history_size, marks_work: true)
  for i in 0..=2001 {
    work = counted_step(edit run)
    directions = if i == 1000 or i == 2000 { 100 } else { 0 }
    expect work.stop is none
    expect work.operations <= allowed_operations(history_size, work.evaluations, directions)

    // These show that the operations are being counted, and that the surveys were made.
    expect work.operations >= 4 * min(i, history_size) and work.evaluations > directions
  }
}

test "the last one, which tries everything, makes only a survey's more" {
  history_size = each(1, 5, 20)
  var run = begin(40, history_size, marks_work: true), work = counted_step(edit run)
  while work.stop is none { work = counted_step(edit run) }

  expect work.stop == :precision_limit
  expect work.operations > allowed_operations(history_size, work.evaluations, 0)
  expect work.operations <= allowed_operations(history_size, work.evaluations, 100)
  expect counted_step(edit run).operations <= 1
}

// Whether a run can take this many steps, or end, with room for this many vectors at a time.
fn fits_in(vectors: Int, size: Int, history_size: Size, steps: Int) -> Bool {
  // A vector's items and its place in a list take up to 2 KB, and so does the rest of the run.
  memory = vectors * (block + 2048) + 2048
  tasks.isolated(limits: tasks.Limits { memory }, () => {
    var run = begin(size, history_size, marks_work: false)
    for _ in 0..steps {
      if run.step(bowl) is not none { break }
    }

    true
  }) catch _ {
    false
  }
}

test "a run holds two vectors for each step of history, and six more" {
  history_size = each(1, 5, 20)
  expect fits_in(2 * history_size + 6, 120, history_size, steps: 1000)

  // This shows that the limit is enforced.
  sim.allow_panics(1)
  expect not fits_in(2 * history_size, 120, history_size, steps: 1000)
}

test "with its surveys it holds twice that, however long it goes on" {
  set_time_limit(120s)
  history_size = each(1, 5, 20)
  expect fits_in(4 * history_size + 12, each(40, 120), history_size, steps: 3001)
}

// Every tenth variable ends on its bound.
fn begin_within(size: Int, history_size: Size, marks_work: Bool) -> BoundedMinimiser<Heavy> {
  start = Heavy { items: List.filled(size, 1.0), marks_work }
  var bounds = Bounds<Heavy>.infinite(start)
  for i in 0..size by 10 { bounds.lower.items[i] = 0.5 }
  options = Options { history_size, gradient_tolerance: 0.0 }
  BoundedMinimiser<Heavy>.new(bounds, start, bowl, options) catch _ { panic("the start is inside") }
}

test "bounds add a fixed number of operations to an iteration, and to each trial" {
  set_time_limit(120s)
  history_size = each(1, 5, 20)
  var run = begin_within(120, history_size, marks_work: true)
  for i in 0..=1001 {
    before = run.evaluations().used
    operations = sim.bytes_allocated(() => { expect run.step(bowl) is none }) / block
    evaluations = run.evaluations().used - before
    survey = if i == 1000 { 100 * (14 * history_size + 20) } else { 0 }
    expect 4 * min(i, history_size) <= operations
    expect operations <= 4 * history_size + 32 + 26 * evaluations + survey
  }
}

fn fits_within(vectors: Int, history_size: Size, steps: Int) -> Bool {
  tasks.isolated(limits: tasks.Limits { memory: vectors * (block + 2048) + 2048 }, () => {
    var run = begin_within(120, history_size, marks_work: false)
    for _ in 0..steps { expect run.step(bowl) is none }
    true
  }) catch _ {
    false
  }
}

test "and a fixed number of vectors to a run" {
  set_time_limit(120s)
  history_size = each(1, 5, 20)
  expect fits_within(2 * history_size + 10, history_size, steps: 1000)
  expect fits_within(4 * history_size + 22, history_size, steps: 2001)
}
