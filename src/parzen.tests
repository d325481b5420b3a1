fn real(center: Position) -> Cell? { Cell { center, width: 0.0 } }
fn category(slot: Int) -> Cell? { axis.slot_cell(3, slot) }

// A category of three, and a real that's only active for the first two of them.
fn tree() -> Parzen {
  points: List<Point> = [
    [category(0), real(0.0)],
    [category(0), real(0.1)],
    [category(1), real(0.8)],
    [category(2), none],
  ]

  Parzen.new([:unordered(3), :ordered(1.0)], points, [2.0, 1.0, 0.5, 1.0])
}

// The probability of a category with a real from `start` to `start + 0.25`, by the midpoint rule.
fn mass(parzen: Parzen, slot: Int, start: F64) -> F64 {
  heights = List.filled_by(250, step => {
    parzen.log_density([category(slot), real(start + (F64(step) + 0.5) / 1000.0)]).exp()
  })

  math.sum(heights) / 1000.0 / 3.0
}

test "the density adds up to 1 over the whole tree" {
  parzen = tree()
  var total = parzen.log_density([category(2), none]).exp() / 3.0
  for slot in 0..2 {
    for start in [0.0, 0.25, 0.5, 0.75] { total += mass(parzen, slot, start) }
  }

  expect total.is_near(1.0, 1e-5)
}

test "samples follow the density" {
  parzen = tree()
  var rng = random.new(1), counts = Map<(Int, Int), Int>()
  for _ in 0..40_000 {
    positions = parzen.sample(edit rng).positions
    counts.increment((axis.slot_at(3, positions[0]), axis.slot_at(4, positions[1])))
  }

  expect counts.size == 12
  for (slot, quarter), count in counts {
    expect (F64(count) / 40_000.0 - mass(parzen, slot, F64(quarter) / 4.0)).abs() < 0.006
  }
}

test "the density is higher near the points, and near heavier ones" {
  parzen = Parzen.new([:ordered(1.0)], [[real(0.2)], [real(0.8)]], [2.0, 1.0])
  expect parzen.log_density([real(0.2)]) > parzen.log_density([real(0.8)])
  expect parzen.log_density([real(0.8)]) > parzen.log_density([real(1.0)])
}

test "with no points it's uniform" {
  expect Parzen.uniform([:unordered(3), :ordered(1.0)]).log_density([category(1), real(0.3)]) == 0.0
}

test "the log density stays finite with a thousand axes" {
  near = List.filled(1000, real(0.0))
  parzen =
    Parzen.new(List.filled(1000, Axis.ordered(1.0)), List.filled(9, near), List.filled(9, 1.0))
  expect parzen.log_density(near) > 1000.0 and parzen.log_density(near).is_finite()
  expect parzen.log_density(List.filled(1000, real(1.0))).is_near((0.1).ln(), 1e-9)
}

test "however many points agree on an integer, its neighbors stay likely" {
  agreed: Point = [axis.slot_cell(5, 2)]
  parzen = Parzen.new([:ordered(1.0)], List.filled(25, agreed), List.filled(25, 1.0))
  neighbor = parzen.log_density([axis.slot_cell(5, 3)])
  expect neighbor > parzen.log_density([axis.slot_cell(5, 4)]) + 2.0
}

// Sampling has a way out if either of these is false, which would hide the fault.
test "the weights add up to 1, and no bell is too wide to draw from" (
  cells: List<(Position, Position, u8)>,
) {
  points: List<Point> = cells.map(((center, width, _)) => [Cell { center, width }])
  parzen = Parzen.new([:ordered(1.0)], points, cells.map(cell => F64(Int(cell.2) + 1) / 128.0))
  expect math.sum(parzen.weights).is_near(1.0, 1e-12)
  for component in parzen.components.first_items(cells.size) {
    expect component.kernels is [:bell(bell)] and 0.01 <= bell.deviation <= 0.5
  }
}

// Even the widest bell, at an end of its axis, nearly never runs out of draws.
expect (1.0 - (2.0).sqrt().erf() / 2.0).powi(max_bell_draws) < 1e-27
