import ./axis { Cell, Position }

const axes: List<Axis> = [:unordered(1000), :ordered(1.0)]

fn at(slot: Int, center: Position) -> Point {
  [axis.slot_cell(1000, slot), Cell { center, width: 0.0 }]
}

fn clearance(point: Point, others: [Point]) -> F64 {
  log_clearance(axes, point, others, Neighborhood { radius: 0.05, wraps: false })
}

test "clearance grows with distance, and shrinks with each neighbor" {
  others: List<Point> = [at(0, 0.5)]
  near = clearance(at(0, 0.51), others)
  expect clearance(at(0, 0.5), others) == -F64.infinity()
  expect near < clearance(at(0, 0.55), others) < 0.0
  expect clearance(at(0, 1.0), others).is_near(0.0, 1e-9)
  expect clearance(at(0, 0.51), [at(0, 0.5), at(0, 0.55)]) < near
}

test "the ends of an axis are only neighbors if it wraps" {
  wrapped =
    log_clearance(axes, at(0, 0.98), [at(0, 0.03)], Neighborhood { radius: 0.05, wraps: true })
  expect wrapped.is_near(clearance(at(0, 0.55), [at(0, 0.5)]), 1e-9)
  expect clearance(at(0, 0.98), [at(0, 0.03)]).is_near(0.0, 1e-9)
}

test "another category or branch isn't a neighbor" {
  expect clearance(at(1, 0.5), [at(0, 0.5)]) == 0.0
  expect clearance([axis.slot_cell(1000, 0), none], [at(0, 0.5)]) == 0.0
}

expect radius_after(0) == 0.1 and radius_after(3) == 0.05 and radius_after(99) == 0.01
