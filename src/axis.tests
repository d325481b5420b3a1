import ./domain { Scale }

fn integers(low: Int, high: Int, scale: Scale = :linear, step: Int = 1) -> Domain<Text> {
  :integers(Integers { low, high, scale, step })
}

fn reals(low: F64, high: F64, scale: Scale = :linear) -> Domain<Text> {
  :reals(Reals { low, high, scale })
}

fn cell(domain: Domain<Text>, value: Value<Text>) -> Cell {
  cell_of(domain, value) else panic("the value is in the domain")
}

test "integers and categories get equal shares of a linear axis" {
  positions: List<Position> = [0.0, 0.33, 0.34, 0.66, 0.67, 1.0]
  numbers =
    positions.map(position => integer_at(Integers { low: -1, high: 1, scale: :linear }, position))
  expect numbers == [-1, -1, 0, 0, 1, 1]
  expect positions.map(position => slot_at(3, position)) == [0, 0, 1, 1, 2, 2]
}

test "the middle of a log axis is the geometric mean" {
  expect real_at(Reals { low: 1e-4, high: 1.0, scale: :log }, 0.5).is_near(1e-2, 1e-12)
  expect cell(reals(1e-4, 1.0, :log), :real(1e-3)).center.is_near(0.25, 1e-12)
  expect value_at(integers(1, 1000, :log), 0.5) == :integer(22)  // That's the root of 0.5 * 1000.5.
}

test "an integer's cell leads back to it, however large it is" {
  low = each(Int.min_value(), -3, 1, 1000, 1 << 60, Int.max_value() - 6)
  scale = if low > 0 { each(Scale.all) } else { Scale.linear }
  domain = integers(low, low + 6, scale)
  var covered = 0.0
  for step in 0..=6 {
    found = cell(domain, :integer(low + step))
    expect value_at(domain, found.center) == :integer(low + step)
    covered += found.width
  }

  expect covered.is_near(1.0, 1e-12)
}

test "steps get equal shares of a linear axis, wherever the high end is" {
  domain = integers(10, each(100, 110, 129), step: 30)
  for at, number in [10, 40, 70, 100] {
    expect cell(domain, :integer(number)) == slot_cell(4, at)
    expect value_at(domain, F64(at) / 4.0) == :integer(number)
    expect value_at(domain, F64(at) / 4.0 + 0.249) == :integer(number)
  }

  expect value_at(domain, 1.0) == :integer(100)
}

test "each step gets less of a log axis than the one before, even from under half a step" {
  (low, step) = (each(1, 5, 16, 1000), each(2, 10, 16, 1 << 60))
  domain = integers(low, low + 6 * step + 1, :log, step)
  var covered = 0.0, before = 1.0
  for at in 0..=6 {
    found = cell(domain, :integer(low + at * step))
    expect value_at(domain, found.center) == :integer(low + at * step)
    expect 0.0 < found.width < before
    covered += found.width
    before = found.width
  }

  expect covered.is_near(1.0, 1e-12)
}

test "the widest steps cross the widest range" {
  (least, most) = (Int.min_value(), Int.max_value())
  domain = integers(least, most, step: most)
  (position, number) = each((0.0, least), (0.5, -1), (1.0, most - 1))
  expect value_at(domain, position) == :integer(number)
  expect domain.has(:integer(number)) and not domain.has(:integer(number + 1))
}

test "a category's cell leads back to it" {
  domain: Domain<Text> = :categories(["a", "b", "c"])
  value: Value<Text> = :category(each("a", "b", "c"))
  expect value_at(domain, cell(domain, value).center) == value
}

test "the widest ranges are covered from end to end" {
  most = F64.max_value()
  position: Position = each(0.0, 0.25, 0.5, 0.75, 1.0)
  for domain in [
    integers(Int.min_value(), Int.max_value()),
    integers(Int.min_value(), Int.max_value(), step: 2),
    integers(Int.min_value(), Int.max_value(), step: 7),
    reals(-most, most),
    reals(5e-324, most, :log),
    reals(0.0, 2e-323),
  ] {
    value = value_at(domain, position)
    expect domain.has(value)
    expect cell(domain, value).center.is_near(position, 1e-9)
  }
}

test "any real range gives values within it" (a: F64, b: F64, step: u8, scale: Scale) {
  if not (a.is_finite() and b.is_finite()) or (scale == :log and min(a, b) <= 0.0) { return }
  domain = reals(min(a, b), max(a, b), scale)
  value = value_at(domain, F64(step) / 255.0)
  expect domain.has(value)
  expect 0.0 <= cell(domain, value).width <= 1.0
}

test "any integer range gives values within it" (a: Int, b: Int, step: u8, scale: Scale) {
  if scale == :log and min(a, b) <= 0 { return }
  domain = integers(min(a, b), max(a, b), scale)
  value = value_at(domain, F64(step) / 255.0)
  expect domain.has(value)
  expect 0.0 <= cell(domain, value).width <= 1.0
}

// kept_within would hide a NaN or a wild number, so these look at what's passed to it.

fn expect_only_rounding_in_reals(a: F64, b: F64, scale: Scale, position: Position) {
  if not (a.is_finite() and b.is_finite()) or (scale == :log and min(a, b) <= 0.0) { return }
  range = Reals { low: min(a, b), high: max(a, b), scale }
  rough = rough_real_at(range, position).clamp(-F64.max_value(), F64.max_value())
  expect (rough - real_at(range, position)).abs() <= 1e-12 * rough.abs() + 1e-323
  for number in [a, b, real_at(range, position)] {
    if rough_position(range, number) is some(found) { expect 0.0 <= found <= 1.0 + 1e-12 }
  }
}

fn expect_only_rounding_in_integers(a: Int, b: Int, scale: Scale, position: Position) {
  if scale == :log and min(a, b) <= 0 { return }
  for step in [1, 2, 3, 1000, (1 << 53) + 1, Int.max_value()] {
    range = Integers { low: min(a, b), high: max(a, b), scale, step }
    drawn = integer_at(range, position)
    expect range.low <= drawn <= range.high and (i128(drawn) - i128(range.low)) % i128(step) == 0
    for number in [a, b, drawn] {
      (start, end) = integer_edges(range, number)
      expect 0.0 <= start <= end <= 1.0 + 1e-12
    }
  }
}

test "only rounding takes a real out of its range" (a: F64, b: F64, scale: Scale, at: Position) {
  expect_only_rounding_in_reals(a, b, scale, at)
}

test "only rounding takes an integer off its axis" (a: Int, b: Int, scale: Scale, at: Position) {
  expect_only_rounding_in_integers(a, b, scale, at)
}

test "that holds for every pair of extreme bounds" {
  scale = each(Scale.all)
  position: Position = each(0.0, 5e-324, 0.1, 0.5, (1.0).nextafter(0.0), 1.0)
  most = F64.max_value()
  sizes = [0.0, 5e-324, F64.smallest_normal(), 1.0, (1.0).nextafter(2.0), most.nextafter(0.0), most]
  bounds = sizes.flat_map(size => [size, -size])
  for a in bounds {
    for b in bounds { expect_only_rounding_in_reals(a, b, scale, position) }
  }

  counts = [0, 1, 2, 1 << 53, (1 << 53) + 1, Int.max_value() - 1, Int.max_value()]
  ends = counts.flat_map(count => [count, -1 - count])
  for a in ends {
    for b in ends { expect_only_rounding_in_integers(a, b, scale, position) }
  }
}
