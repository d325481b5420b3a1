// A Parzen estimator: a smooth density over the unit cube that's high near some given points.
//
// It's a mixture with a component for each point, and a component is a product of one kernel for
// each axis, so settings that did well together are suggested together. Where a point has no value,
// its kernel is uniform. That makes each component a density over the whole tree of conditions, so
// configurations with different active settings can be compared.

import math
import random { Rng }
import ./axis { Axis, Cell, Point, Position }

type Kernel = uniform | bell(Bell) | favorite(Favorite)

// A normal density that's cut off at 0 and 1, and scaled up to make up for it.
data Bell { center: Position, deviation: F64, log_height: F64 }

// Keeps to one category, except that with probability `stray` it's uniform.
data Favorite { center: Position, stray: F64, log_same: F64, log_other: F64 }

data Component { log_weight: F64, kernels: List<Kernel> }

// The weights add up to 1. The last component is the prior, which is uniform on every axis. It
// keeps the density above 0 everywhere, so no part of the space is ever ruled out.
pub type Parzen { weights: List<F64>, components: List<Component> }

// Each point has a positive weight, and the prior counts as much as a point of weight 1.
pub fn Parzen.new(axes: [Axis], points: [Point], weights: [F64]) -> Parzen {
  require weights.size == points.size

  spreads = List.filled_by(axes.size, at => spread(axes[at], points.filter_map(point => point[at])))
  total = math.sum(weights) + 1.0
  var parzen = Parzen { weights: [], components: [] }
  for index, point in points {
    kernels = List.filled_by(axes.size, at => kernel_at(axes[at], point[at], spreads[at]))
    parzen.add(weights[index] / total, kernels)
  }

  parzen.add(1.0 / total, List.filled(axes.size, Kernel.uniform))
  parzen
}

pub fn Parzen.uniform(axes: [Axis]) -> Parzen { Parzen.new(axes, [], []) }

fn Parzen.add(edit self, weight: F64, take kernels: List<Kernel>) {
  @weights.push(weight)
  @components.push(Component { log_weight: weight.ln(), kernels })
}

// How far the kernels on an axis reach, given the cells that the points have there. That's a
// standard deviation on an ordered axis, and the probability of straying on an unordered one.
fn spread(kind: Axis, cells: [Cell]) -> F64 {
  count = F64(cells.size)
  match kind {
    :unordered(categories) => F64(categories) / (F64(categories) + count)
    :ordered => {
      if cells.is_empty() { return 0.5 }
      mean = math.sum_of(cells, cell => cell.center) / count
      variance = math.sum_of(cells, cell => (cell.center - mean).powi(2)) / count
      max(variance.sqrt() * count.pow(-0.2), max(0.5 / (count + 1.0), 0.01))
    }
  }
}

fn kernel_at(kind: Axis, cell: Cell?, reach: F64) -> Kernel {
  some(Cell { center, width }) = cell else return :uniform
  match kind {
    :unordered(categories) => {
      same = (1.0 - reach) * F64(categories) + reach
      :favorite(Favorite { center, stray: reach, log_same: same.ln(), log_other: reach.ln() })
    }
    :ordered => {
      // A bell that's much narrower than an integer's cell would never reach its neighbors.
      deviation = max(reach, width / 2.0)
      scale = deviation * (2.0).sqrt()
      mass = ((center / scale).erf() + ((1.0 - center) / scale).erf()) / 2.0
      :bell(Bell { center, deviation, log_height: -(deviation * math.tau.sqrt() * mass).ln() })
    }
  }
}

// Draws a position on every axis.
pub fn Parzen.sample(self, edit rng: Rng) -> List<Position> {
  index = rng.weighted(@weights) else panic("the weights add up to 1")
  @components[index].kernels.map(kernel => kernel.sample(edit rng))
}

fn Kernel.sample(self, edit rng: Rng) -> Position {
  match self {
    :uniform => rng.float()
    :favorite(favorite) => if rng.chance(favorite.stray) { rng.float() } else { favorite.center }
    // A deviation is at most 0.5, so nearly half of the draws land inside, at the least.
    :bell(bell) => loop {
      if Position.of(bell.center + bell.deviation * rng.normal()) is some(inside) { return inside }
    }
  }
}

// The log of the density at a point, where a uniform density is 1. With many axes the density
// itself would overflow or underflow.
pub fn Parzen.log_density(self, point: Point) -> F64 {
  terms = @components.map(component => component.log_density(point))
  largest = terms.max() else panic("there's always the prior")
  largest + math.sum_of(terms, term => (term - largest).exp()).ln()
}

fn Component.log_density(self, point: Point) -> F64 {
  var total = @log_weight
  for at, kernel in @kernels {
    if point[at] is some(cell) { total += kernel.log_density(cell.center) }
  }

  total
}

fn Kernel.log_density(self, position: Position) -> F64 {
  match self {
    :uniform => 0.0
    :favorite(favorite) => if position == favorite.center {
      favorite.log_same
    } else {
      favorite.log_other
    }
    :bell(bell) => {
      deviations = (position - bell.center) / bell.deviation
      bell.log_height - deviations * deviations / 2.0
    }
  }
}
