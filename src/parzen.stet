// A Parzen estimator: a smooth density over the unit cube that's high near some given points.
//
// It's a mixture with a component for each point, and a component is a product of one kernel for
// each axis, so settings that did well together are suggested together. Where a point has no value,
// its kernel is uniform. That makes each component a density over the whole tree of conditions, so
// configurations with different active settings can be compared.

import math
import random { Rng }
import ./axis { Axis, Cell, Point, Position }

type Kernel = uniform | bell(Bell) | favorite(Favorite)

// A normal density that's cut off at 0 and 1, and scaled up to make up for it.
data Bell { center: Position, deviation: F64, log_height: F64 }

// A deviation is at most 0.5, so at least 47% of a bell's draws land from 0 to 1, and the chance
// that this many all miss is below 1e-27.
const max_bell_draws = 100

// Keeps to one category, except that with probability `stray` it's uniform.
data Favorite { center: Position, stray: F64, log_same: F64, log_other: F64 }

data Component { log_weight: F64, kernels: List<Kernel> }

// The weights add up to 1. The last component is the prior, which is uniform on every axis. It
// keeps the density above 0 everywhere, so no part of the space is ever ruled out.
pub type Parzen { pub readonly axis_count: Size, weights: List<F64>, components: List<Component> }
  where weights.size == components.size
    and components.size >= 1
    and components.all(component => component.kernels.size == axis_count)

// Each point has a positive weight, and the prior counts as much as a point of weight 1.
pub fn Parzen.new(axes: [Axis], points: [Point], weights: [F64]) -> Parzen {
  require weights.size == points.size, points.all(point => point.size == axes.size)

  claim result.axis_count == axes.size and result.point_count() == points.size

  bandwidths =
    List.filled_by(axes.size, at => bandwidth_of(axes[at], points.filter_map(point => point[at])))
  total = math.sum(weights) + 1.0
  var shares = List<F64>(), components = List<Component>()
  for index, point in points {
    kernels = List.filled_by(axes.size, at => kernel_at(axes[at], point[at], bandwidths[at]))
    shares.push(weights[index] / total)
    components.push(component_of(weights[index] / total, kernels))
  }

  shares.push(1.0 / total)
  components.push(component_of(1.0 / total, List.filled(axes.size, Kernel.uniform)))
  Parzen { axis_count: axes.size, weights: shares, components }
}

pub fn Parzen.uniform(axes: [Axis]) -> Parzen {
  claim result.axis_count == axes.size and result.point_count() == 0

  Parzen.new(axes, [], [])
}

pub fn Parzen.point_count(self) -> Size { @components.size - 1 }

inline fn component_of(weight: F64, take kernels: List<Kernel>) -> Component {
  Component { log_weight: weight.ln(), kernels }
}

// How wide the kernels on an axis are, given the cells that the points have there. That's a
// standard deviation on an ordered axis, and the probability of straying on an unordered one.
fn bandwidth_of(kind: Axis, cells: [Cell]) -> F64 {
  count = F64(cells.size)
  match kind {
    :unordered(categories) => F64(categories) / (F64(categories) + count)
    :ordered(squeeze) => {
      if cells.is_empty() { return 0.5 }
      mean = math.sum_of(cells, cell => cell.center) / count
      variance = math.sum_of(cells, cell => (cell.center - mean).powi(2)) / count
      max(variance.sqrt() * count.pow(-0.2), squeeze * max(0.5 / (count + 1.0), 0.01))
    }
  }
}

fn kernel_at(kind: Axis, cell: Cell?, bandwidth: F64) -> Kernel {
  some(Cell { center, width }) = cell else return :uniform
  match kind {
    :unordered(categories) => {
      same = (1.0 - bandwidth) * F64(categories) + bandwidth
      :favorite(Favorite {
        center,
        stray: bandwidth,
        log_same: same.ln(),
        log_other: bandwidth.ln(),
      })
    }
    :ordered(_) => {
      // A bell that's much narrower than an integer's cell would never draw its neighbors.
      deviation = max(bandwidth, width / 2.0)
      scale = deviation * (2.0).sqrt()
      mass = ((center / scale).erf() + ((1.0 - center) / scale).erf()) / 2.0
      :bell(Bell { center, deviation, log_height: -(deviation * math.tau.sqrt() * mass).ln() })
    }
  }
}

// A position on every axis. `near` is the index of the point that it was drawn near, or none for
// the prior. `is_uniform` says which positions were drawn from anywhere, as where that point has no
// value.
pub data Sample { near: Size?, positions: List<Position>, is_uniform: List<Bool> }

pub fn Parzen.sample(self, edit rng: Rng) -> Sample {
  claim result.positions.size == @axis_count and result.is_uniform.size == @axis_count
  claim if result.near is some(point) { point < @point_count() }

  // There's always an answer, since the weights add up to 1, but that's only tested. Without one, a
  // draw from the prior would cost less than a panic in the middle of a study.
  index = rng.weighted(@weights) else @point_count()
  kernels = @components[index].kernels
  Sample {
    near: if index < @point_count() { index } else { none },
    positions: kernels.map(kernel => kernel.sample(edit rng)),
    is_uniform: kernels.map(kernel => kernel is :uniform),
  }
}

// Draws near the point with this index, on one axis.
pub fn Parzen.sample_near(self, point: Size, at: Size, edit rng: Rng) -> Position {
  require point < @point_count() and at < @axis_count

  @components[point].kernels[at].sample(edit rng)
}

fn Kernel.sample(self, edit rng: Rng) -> Position {
  match self {
    :uniform => rng.float()
    :favorite(favorite) => if rng.chance(favorite.stray) { rng.float() } else { favorite.center }
    :bell(bell) => {
      for _ in 0..max_bell_draws {
        if Position.of(bell.center + bell.deviation * rng.normal()) is some(inside) {
          return inside
        }
      }

      bell.center
    }
  }
}

// The log of the density at a point, where a uniform density is 1. With many axes the density
// itself would overflow or underflow.
pub fn Parzen.log_density(self, point: Point) -> F64 {
  require point.size == @axis_count

  terms = @components.map(component => component.log_density(point))
  largest = terms.max() else never
  largest + math.sum_of(terms, term => (term - largest).exp()).ln()
}

fn Component.log_density(self, point: Point) -> F64 {
  require point.size == @kernels.size

  var total = @log_weight
  for at, kernel in @kernels {
    if point[at] is some(cell) { total += kernel.log_density(cell.center) }
  }

  total
}

fn Kernel.log_density(self, position: Position) -> F64 {
  match self {
    :uniform => 0.0
    :favorite(favorite) => if position == favorite.center {
      favorite.log_same
    } else {
      favorite.log_other
    }
    :bell(bell) => {
      deviations = (position - bell.center) / bell.deviation
      bell.log_height - deviations * deviations / 2.0
    }
  }
}
