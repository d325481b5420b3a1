// Measures how close a candidate is to the trials that are still running.

import math
import ./axis { Axis, Point }

// About how far apart two points in the unit cube must be not to count as near repeats. It shrinks
// as results come in, since a fixed one keeps parallel trials from closing in on an optimum.
pub fn radius_after(scored_count: Size) -> F64 { 0.1 / F64(scored_count + 1).sqrt() }

// The log of how clear a point is of the others. It's 0 far from all of them, and falls to negative
// infinity at any one of them.
pub fn log_clearance(axes: [Axis], point: Point, others: [Point], radius: F64) -> F64 {
  require point.size == axes.size, others.all(other => other.size == axes.size)

  math.sum_of(others, other => (-likeness(axes, point, other, radius)).log1p())
}

// From 0 to 1. Points with different categories or different active settings aren't alike at all.
fn likeness(axes: [Axis], a: Point, b: Point, radius: F64) -> F64 {
  require a.size == axes.size, b.size == axes.size

  var squared_distance = 0.0
  for at, kind in axes {
    match (a[at], b[at]) {
      (some(x), some(y)) if kind is :ordered => squared_distance += (x.center - y.center).powi(2)
      (x, y) => if x != y { return 0.0 }
    }
  }

  (-squared_distance / (2.0 * radius * radius)).exp()
}
