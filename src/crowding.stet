// Measures how close a candidate is to the trials that are still running.

import math
import random { Rng }
import ./axis { Axis, Point }

// About how far apart two points in the unit cube must be not to count as near repeats. It shrinks
// as results come in, since a fixed one keeps parallel trials from closing in on an optimum.
pub fn radius_after(scored_count: Size) -> F64 { 0.1 / F64(scored_count + 1).sqrt() }

// The area that a pending trial crowds. The ends of an axis have fewer neighbors than the
// middle, so random suggestions would favor them if it didn't wrap around from one to the other.
pub data Neighborhood { radius: F64, wraps: Bool }

// With this noise added to their log weights, each candidate's chance is in proportion to its
// weight.
pub fn gumbel(edit rng: Rng) -> F64 { -(-rng.float().ln()).ln() }

// The log of how clear a point is of the others. It's 0 far from all of them, and falls to negative
// infinity at any one of them.
pub fn log_clearance(
  axes: [Axis],
  point: Point,
  others: [Point],
  neighborhood: Neighborhood,
) -> F64 {
  require point.size == axes.size, others.all(other => other.size == axes.size)

  math.sum_of(others, other => (-likeness(axes, point, other, neighborhood)).log1p())
}

// From 0 to 1. Points with different categories or different active settings aren't alike at all.
fn likeness(axes: [Axis], a: Point, b: Point, neighborhood: Neighborhood) -> F64 {
  require a.size == axes.size, b.size == axes.size

  var squared_distance = 0.0
  for at, kind in axes {
    match (a[at], b[at]) {
      (some(x), some(y)) if kind is :ordered(_) => {
        gap = (x.center - y.center).abs()
        squared_distance += (if neighborhood.wraps and gap > 0.5 { 1.0 - gap } else { gap }).powi(2)
      }
      (x, y) => if x != y { return 0.0 }
    }
  }

  (-squared_distance / (2.0 * neighborhood.radius * neighborhood.radius)).exp()
}
