import ./config { Value }

fn reals(numbers: [F64]) -> Config<Int> {
  pairs = List.filled_by(numbers.size, at => ("x{at}", Value<Int>.real(numbers[at])))
  Config { values: Map.of_pairs(pairs) }
}

fn sum_at_most(maximum: F64) -> Limit<Int> {
  Limit.at_most("sum", [("x0", 1.0), ("x1", 1.0), ("x2", 1.0)], maximum)
}

test "a total is weighted, and counts an inactive setting as 0" {
  var config = reals([1.5])
  config.values["coats"] = :integer(3)
  cost = Limit<Int>.at_most("cost", [("x0", 2.0), ("x1", 7.0), ("coats", 0.5)], 9.0)
  expect cost.total(config) == 4.5
}

test "a total is added up in the order listed" {
  expect sum_at_most(1.0).total(reals([1e16, 1.0, 1.0])) == 1e16
  expect sum_at_most(1.0).total(reals([1.0, 1.0, 1e16])) == 1e16 + 2.0
}

test "a total may pass the maximum by a trillionth of it, and no more" {
  expect not sum_at_most(1e12).is_broken_by(reals([1e12, 1.0]))
  expect sum_at_most(1e12).is_broken_by(reals([1e12, 1.001]))
  expect not sum_at_most(0.0).is_broken_by(reals([0.0]))
  expect sum_at_most(0.0).is_broken_by(reals([5e-324]))
}

test "a total that overflows breaks even the highest limit" {
  most = F64.max_value()
  expect not sum_at_most(most).is_broken_by(reals([most]))
  expect sum_at_most(most).is_broken_by(reals([most, most / 1e13]))
}

test "a limit only applies while all of its conditions hold" {
  limit = Limit<Int>.at_most("heat", [("x0", 1.0)], 1.0, when: [
    Condition.one_of("kind", [1]),
    Condition.between("coats", 2, 3),
  ])

  var config = reals([2.0])
  (kind, coats) = (each(1, 2), each(none, some(1), some(2)))
  config.values["kind"] = :category(kind)
  if coats is some(number) { config.values["coats"] = :integer(number) }
  expect limit.is_broken_by(config) == (kind == 1 and coats == 2)
}
