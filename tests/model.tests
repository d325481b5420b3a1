// A slow, plain version of README.md's "How it chooses", with its own copy of every number there.
// It shares two things with the package, which have their own tests: laying values along axes, and
// drawing from a density within the limits. Change it only when the README changes.

import math
import random { Rng }
import tuner { Condition, Config, Goal, Limit, Options, Setting, Space, Status, Trial, Tuner }
import /src/axis { Axis, Cell, Point, Position }
import /src/fit
import /src/frame { Frame }
import /src/parzen { Parzen }
import /src/unit_cube
import ./spaces { Method, cube, training }
import ./studies { report }

data Group { points: List<Point>, weights: List<F64> }

// Trials, each with its weight.
type Members = List<(Config<Method>, F64)>

// A value that's beyond the branch's reach counts as the nearest one if its trial is a better one,
// and otherwise as inactive.
fn seen_from(frame: Frame, space: Space<Method>, members: Members, are_better: Bool) -> Group {
  points = members.map(((config, _)) => {
    var cells = frame.nearest_point(space, config)
    for index, cut in frame.cuts {
      is_beyond = match (config.values.get(space.settings[index].name), cut.span) {
        (some(:integer(number)), :integers(range)) => number > range.high
        (some(:real(number)), :reals(range)) => number > range.high * (1.0 + 1e-9)
        else => false
      }

      if is_beyond and not are_better { cells[index] = none }
    }

    cells
  })

  Group { points, weights: members.map(member => member.1) }
}

// The density on one axis at x, of the kernel around a cell. `cells` are all that its group has.
fn kernel(kind: Axis, cells: [Cell], cell: Cell, x: F64) -> F64 {
  n = F64(cells.size)
  squeeze = match kind {
    :ordered(squeeze) => squeeze
    :unordered(categories) => {
      k = F64(categories)
      stray = k / (k + n)
      return if x == cell.center { stray + (1.0 - stray) * k } else { stray }
    }
  }

  mean = math.sum_of(cells, other => other.center) / n
  deviation = (math.sum_of(cells, other => (other.center - mean).powi(2)) / n).sqrt()
  least = max(max(squeeze * 0.5 / (n + 1.0), squeeze * 0.01), cell.width / 2.0)
  width = max(deviation * n.pow(-0.2), least)
  inside = normal_below((1.0 - cell.center) / width) - normal_below(-cell.center / width)
  (-((x - cell.center) / width).powi(2) / 2.0).exp() / (width * math.tau.sqrt() * inside)
}

fn normal_below(z: F64) -> F64 { (-z / (2.0).sqrt()).erfc() / 2.0 }

fn Group.density(self, axes: [Axis], at: Point) -> F64 {
  var heights = copy @weights
  for index, kind in axes {
    some(x) = at[index] else continue
    cells = @points.filter_map(member => member[index])
    for member, other in @points {
      if other[index] is some(cell) { heights[member] *= kernel(kind, cells, cell, x.center) }
    }
  }

  (math.sum(heights) + 1.0) / (math.sum(@weights) + 1.0)  // The prior has a weight of 1.
}

// From 0, where the points are the same, to 1 where they're far apart or on different branches.
fn clearance(axes: [Axis], a: Point, b: Point, radius: F64, wraps: Bool) -> F64 {
  var distance = 0.0
  for index, kind in axes {
    if a[index] == b[index] { continue }
    (some(x), some(y), :ordered(_)) = (a[index], b[index], kind) else return 1.0
    (low, high) = (min(x.center, y.center), max(x.center, y.center))
    distance = distance.hypot(if wraps { min(high - low, 1.0 - high + low) } else { high - low })
  }

  1.0 - (-(distance / radius).powi(2) / 2.0).exp()
}

// Draws near these trials, or from anywhere if there are none. Each candidate comes with its
// branch's frame.
fn draw(
  space: Space<Method>,
  near: Members,
  held: [(Int, Position)],
  count: Size,
  edit rng: Rng,
) -> List<(Config<Method>, Frame)> {
  source = density_of(Frame.whole(), space, near)
  List.filled_by(count, _ => {
    sample = source.sample(edit rng)
    var positions = copy sample.positions
    for (index, position) in held { positions[index] = position }
    frame = Frame.at(space, positions)
    for index, _ in frame.cuts {
      if sample.near is some(member) and not sample.is_uniform[index] {
        positions[index] = density_of(frame, space, near).sample_near(member, index, edit rng)
      }
    }

    (
      unit_cube.config_at(space, fit.within_limits(space, positions, sample.is_uniform, edit rng)),
      frame,
    )
  })
}

fn density_of(frame: Frame, space: Space<Method>, members: Members) -> Parzen {
  group = seen_from(frame, space, members, true)
  Parzen.new(frame.axes(space), group.points, group.weights)
}

fn conditions_of(space: Space<Method>) -> List<Condition<Method>> {
  space.settings.flat_map(setting => setting.conditions)
    + space.limits.flat_map(limit => limit.conditions)
}

// How many of the first settings meet the same conditions in both.
fn kinship(space: Space<Method>, a: Config<Method>, b: Config<Method>) -> Int {
  for index, setting in space.settings {
    for condition in conditions_of(space).filter(each => each.parent == setting.name) {
      probe = Setting<Method>.integer("probe", 0, 0, when: [condition])
      if probe.is_active(a) != probe.is_active(b) { return index }
    }
  }

  space.settings.size
}

// One time in three, gives a random position to each setting that a condition names.
fn held_positions(space: Space<Method>, edit rng: Rng) -> List<(Int, Position)> {
  named = conditions_of(space).map(condition => condition.parent)
  var held = List<(Int, Position)>()
  if named.size > 0 and rng.chance(1.0 / 3.0) {
    for index, setting in space.settings {
      if named.has(setting.name) { held.push((index, rng.float())) }
    }
  }

  held
}

// Gives each setting that a condition names one of several draws. It's among those that the fewest
// pending trials have, with a chance in proportion to its clearance on that one axis.
fn spread_positions(
  study: Tuner<Method>,
  pending: [Config<Method>],
  radius: F64,
  edit rng: Rng,
) -> List<(Int, Position)> {
  named = conditions_of(study.space).map(condition => condition.parent)
  axes = Frame.whole().axes(study.space)
  var held = List<(Int, Position)>()
  for index, setting in study.space.settings {
    if not named.has(setting.name) { continue }
    taken = pending.filter_map(config => config.values.get(setting.name))
    draws = List.filled_by(study.options.candidates, _ => Position(rng.float()))
    ranks = draws.map(position => {
      value = axis.value_at(setting.domain, position)
      var weight = -1.0 / rng.float().ln()
      for other in taken {
        (a, b) = (axis.cell_of(setting.domain, value), axis.cell_of(setting.domain, other))
        weight *= clearance([axes[index]], [a], [b], radius, true)
      }

      (taken.count(other => other == value), -weight)
    })

    held.push((index, draws[ranks.find_min_by(rank => rank) else panic("there's a draw")]))
  }

  held
}

// Returns what `ask` may choose. There's more than one if only rounding separates them.
fn choices(study: Tuner<Method>, edit rng: Rng) -> List<Config<Method>> {
  losses = study.trials.filter_map(trial => match trial.status {
    :scored(score) => some((if study.goal == :minimize { score } else { -score }, trial.id))
    else => none
  })

  failures = study.trials.count(trial => trial.status == :failed)
  standouts = losses.sorted().filter(((loss, _)) => {
    beaten = failures + losses.count(other => other.0 > loss)
    2 * beaten >= failures + losses.size or losses.size == 1
  })

  is_plateau = standouts.is_empty() and not losses.is_empty()
  is_opening = losses.size < study.options.opening_trials
  is_random = is_opening or is_plateau
  best = if is_opening {
    losses
  } else if is_plateau {
    losses.filter(entry => entry.0 == losses.min()?.0)
  } else {
    copy standouts.first_items(min(25, (losses.size + 9) / 10))
  }

  size = best.size
  best_ids = best.map(entry => entry.1)
  var best_trials: Members = [], other_trials: Members = []
  var pending = List<Config<Method>>(), finished = List<Config<Method>>()
  for rank, id in best_ids {
    weight = if is_random { 1.0 } else { 2.0 * F64(size - rank) / F64(size + 1) }
    best_trials.push((study.trials[id].config, weight))
  }

  for trial in study.trials {
    if trial.status == :abandoned { continue }
    is_left_out = is_random and trial.status == :pending
    if not (best_ids.has(trial.id) or is_left_out) { other_trials.push((trial.config, 1.0)) }
    if trial.status == :pending { pending.push(trial.config) } else { finished.push(trial.config) }
  }

  radius = 0.1 / F64(losses.size + 1).sqrt()
  held = if not is_opening {
    held_positions(study.space, edit rng)
  } else if failures == 0 {
    spread_positions(study, pending, radius, edit rng)
  } else {
    List<(Int, Position)>()
  }

  near: Members = if is_random { [] } else { best_trials }
  var candidates = draw(study.space, near, held, study.options.candidates, edit rng)
  tried = pending + finished
  if not held.is_empty() and candidates.all(each => tried.has(each.0)) {
    candidates += draw(study.space, [], held, 100, edit rng).filter(each => not tried.has(each.0))
  }

  // The spaces here are so small that the walk through a branch finds nothing that those missed.
  if candidates.all(each => tried.has(each.0)) {
    candidates += draw(study.space, [], [], 100, edit rng)
  }

  on_branch = candidates[0].0

  ranks = candidates.map(((config, frame)) => {
    (axes, at) = (frame.axes(study.space), frame.nearest_point(study.space, config))
    better = seen_from(frame, study.space, best_trials, true)
    worse = seen_from(frame, study.space, other_trials, false)
    running = seen_from(frame, study.space, pending.map(other => (other, 1.0)), false)
    var merit = if is_random {
      near_better = better.density(axes, at) * F64(size + 1)
      near_worse = worse.density(axes, at) * F64(worse.points.size + 1) - 1.0
      -(near_better / (near_better + near_worse)).powi(4) / rng.float().ln()
    } else {
      better.density(axes, at) / worse.density(axes, at)
    }

    for other in running.points { merit *= clearance(axes, at, other, radius, is_random) }
    kin = if held.is_empty() { 0 } else { kinship(study.space, on_branch, config) }
    ((pending.count(other => other == config), finished.has(config), -kin), -merit, config)
  })

  (repeats, cost, _) = ranks.min_by(rank => (rank.0, rank.1)) else panic("there's a candidate")
  ranks.filter(rank => rank.0 == repeats and rank.1 <= cost * (1.0 - 1e-9)).map(rank => rank.2)
}

fn ask_both(edit study: Tuner<Method>, edit rng: Rng) -> Trial<Method> {
  var same_rng = copy rng
  expected = choices(study, edit same_rng)
  trial = study.ask(edit rng)
  expect expected.has(trial.config)
  expect rng.next() == same_rng.next()  // They drew equally many numbers.
  trial
}

// Scores often tie, and favor low values of the first setting.
fn outcome(space: Space<Method>, trial: Trial<Method>, edit rng: Rng) -> Status {
  first = Frame.whole().point_of(space, trial.config)[0]?.center else 0.0
  match rng.below(8) {
    0 => :failed
    1 => :abandoned
    2 | 3 => :pending
    else => :scored((first * 20.0).floor() + F64(rng.below(2)))
  }
}

type Opening = Int where 0 <= it <= 12
type Candidates = Int where 1 <= it <= 30

test "each suggestion is the one that the README's rules choose" (
  seed: u8,
  goal: Goal,
  opening_trials: Opening,
  candidates: Candidates,
) {
  small = Space<Method>.new([Setting.integer("layers", 1, 4), Setting.category("a", [:sgd, :adam])])
  stepped = Space<Method>.new([
    Setting.integer("period", 10, 110, step: 30),
    Setting.integer("width", 16, 1024, :log, step: 16),
  ])

  forked = Space<Method>.new([
    Setting.category("a", [:sgd, :adam]),
    Setting.integer("layers", 1, 3),
    Setting.integer("heads", 1, 2, when: [Condition.between("layers", 2, 3)]),
    Setting.real("rate", 0.0, 1.0, when: [Condition.one_of("a", [:adam])]),
  ])

  for space in [training(), cube(1), small, stepped, forked] {
    var study = Tuner.new(space, goal, Options { opening_trials, candidates })
    var rng = random.new(seed)
    for _ in 0..32 {
      trial = ask_both(edit study, edit rng)
      report(edit study, trial, outcome(space, trial, edit rng))
    }
  }
}

test "the README's rules still choose within limits" (
  seed: u8,
  goal: Goal,
  opening_trials: Opening,
) {
  coats: List<Setting<Method>> = [Setting.integer("coats", 1, 3)]
  space = Space.with_limits(training().settings + cube(6).settings + coats, [
    Limit.at_most("drying", [("x1", 1.0)], 0.2, when: [Condition.between("coats", 3, 3)]),
    Limit.at_most("shares", List.filled_by(6, at => ("x{at}", 1.0)), 1.0),
    Limit.at_most("cost", [("period", 0.01), ("rate", 2.0), ("x0", 1.0)], 0.5, when: [
      Condition.between("layers", 2, 4),
    ]),
  ])

  var study = Tuner.new(space, goal, Options { opening_trials, candidates: 6 })
  var rng = random.new(seed)
  for _ in 0..24 {
    trial = ask_both(edit study, edit rng)
    report(edit study, trial, outcome(space, trial, edit rng))
  }
}

test "the README's rules still choose when most scores are equal" (seed: u8, goal: Goal) {
  for space in [training(), cube(1)] {
    var study = Tuner.new(space, goal, Options { opening_trials: seed % 4 })
    var rng = random.new(seed)
    for _ in 0..32 {
      trial = ask_both(edit study, edit rng)
      status = if rng.chance(0.6) { Status.scored(10.0) } else { outcome(space, trial, edit rng) }
      report(edit study, trial, status)
    }
  }
}

test "the README's rules still choose once the better group is full" {
  var study = Tuner.new(cube(2), :minimize), rng = random.new(each(0..3))
  for _ in 0..600 {
    var fresh = Tuner.new(cube(2), :minimize, Options { candidates: 1 })
    trial = study.add(fresh.ask(edit rng).config)
    report(edit study, trial, outcome(cube(2), trial, edit rng))
  }

  expect study.trials.count(trial => trial.status is :scored(_)) > 260
  for _ in 0..5 { _ = ask_both(edit study, edit rng) }
}
