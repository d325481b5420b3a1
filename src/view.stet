// Judges a candidate by the trials so far, as they look from its own branch.

import ./axis { Axis, Point }
import ./crowding { Neighborhood }
import ./frame { Frame }
import ./history { History }
import ./parzen { Parzen }
import ./space { Space }

// In the opening and on a plateau, a candidate's chance of doing well is raised to this power. At
// 2, about twice as many of a plateau's trials land among failed ones.
const caution = 4.0

// The history as points in one frame, and the densities that are fitted to them.
pub data View {
  frame: Frame,
  axes: List<Axis>,
  good: List<Point>,
  poor: List<Point>,
  pending: List<Point>,
  better: Parzen,
  worse: Parzen,
  neighborhood: Neighborhood,
  is_random: Bool,
}
  where better.axis_count == axes.size
    and worse.axis_count == axes.size
    and have_axes(pending, axes.size)

fn have_axes(points: [Point], count: Size) -> Bool { points.all(at => at.size == count) }

// Whether it has the space's axes, and a point in `better` for each good trial that's drawn near.
pub fn View.suits<C: Owned + Equal>(self, space: Space<C>, history: History<C>) -> Bool {
  @axes.size == space.settings.size
    and (history.is_random() or @better.point_count() == history.good.size)
}

// A good result that's beyond the frame's reach draws the search as near to it as it can go. Any
// other trial there says nothing against the values that are in reach.
pub fn View.new<C: Owned + Equal>(space: Space<C>, history: History<C>, take frame: Frame) -> View {
  claim result.suits(space, history)

  axes = frame.axes(space)
  good = history.good.map(config => frame.nearest_point(space, config))
  poor = history.poor.map(config => frame.point_of(space, config))
  pending = history.pending.map(config => frame.point_of(space, config))
  (better, worse) = if not history.is_random() {
    // A pending trial counts as a poor result until it's known to be anything else.
    (ranked_density(axes, good), unweighted(axes, joined(axes, poor, pending)))
  } else if poor.is_empty() {
    (Parzen.uniform(axes), Parzen.uniform(axes))
  } else {
    (unweighted(axes, good), unweighted(axes, poor))
  }

  View {
    frame,
    axes,
    good,
    poor,
    pending,
    better,
    worse,
    neighborhood: history.neighborhood(),
    is_random: history.is_random(),
  }
}

// With `+` in place of this, the points' sizes would be checked again at run time.
fn joined(axes: [Axis], take first: List<Point>, second: [Point]) -> List<Point> {
  require have_axes(first, axes.size) and have_axes(second, axes.size)

  claim have_axes(result, axes.size)

  var both = first
  for at in second { both.push(at) }
  both
}

fn unweighted(axes: [Axis], points: [Point]) -> Parzen {
  require have_axes(points, axes.size)

  claim result.axis_count == axes.size

  Parzen.new(axes, points, List.filled(points.size, 1.0))
}

// Fits a density to points that have the best first.
pub fn ranked_density(axes: [Axis], points: [Point]) -> Parzen {
  require have_axes(points, axes.size)

  claim result.axis_count == axes.size and result.point_count() == points.size

  Parzen.new(axes, points, rank_weights(points.size))
}

// These fall evenly from the best point to the last, and average 1. Only ranks count, so a score's
// scale and its outliers make no difference.
fn rank_weights(count: Size) -> List<F64> {
  claim result.size == count

  List.filled_by(count, rank => 2.0 * F64(count - rank) / F64(count + 1))
}

// The log of a candidate's weight. It has a penalty for being near pending trials. Their share of
// the worse density isn't enough by itself, since it shrinks as the history grows.
pub fn View.merit_of(self, at: Point) -> F64 {
  require at.size == @axes.size

  clearance = crowding.log_clearance(@axes, at, @pending, @neighborhood)
  if not @is_random {
    return @better.log_density(at) - @worse.log_density(at) + clearance
  }

  if @poor.is_empty() { return clearance }

  // How many of each group's trials are near, where its prior counts as one everywhere.
  log_better = @better.log_density(at) + F64(@good.size).log1p()
  log_worse = @worse.log_density(at) + F64(@poor.size).log1p()

  // Without the worse group's prior, there's no penalty for being far from every trial.
  odds_of_worse = (log_worse - log_better).exp() - (-log_better).exp()
  clearance - caution * odds_of_worse.log1p()
}
