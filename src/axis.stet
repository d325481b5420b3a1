// Lays each setting's values along an axis from 0 to 1, so that the estimators needn't know about
// ranges, scales or the user's categories.

part span

import random { Rng }
import ./config { Value }
import ./description { is_searchable }
import ./domain { Domain, Integers, Reals, Scale }
import ./validity { is_within }

pub type Position = F64 where 0.0 <= it <= 1.0

// The stretch of an axis that one value covers. A real covers a point, so its width is 0.
pub data Cell { center: Position, width: F64 }

// Neighbors on an ordered axis are alike. An unordered one has this many unrelated categories.
pub type Axis = ordered(Squeeze) | unordered(Size)

// How much narrower an axis's kernels may be. It's 1, unless so many settings share a limit that
// each seldom gets much of its axis.
pub type Squeeze = F64

// A configuration as a cell on each axis, or none where a setting is inactive.
pub type Point = List<Cell?>

// Returns the value whose cell has this position.
pub fn value_at<C: Owned + Copy + Equal>(domain: Domain<C>, position: Position) -> Value<C> {
  require not domain.is_empty()

  claim if is_searchable(domain) { is_within(result, domain) }

  match domain {
    :integers(range) => :integer(integer_at(range, position))
    :reals(range) => :real(real_at(range, position))
    :categories(categories) => :category(categories[slot_at(categories.size, position)])
  }
}

// Returns none for a value of another kind, or a category that isn't listed.
pub fn cell_of<C: Owned + Equal>(domain: Domain<C>, value: Value<C>) -> Cell? {
  require not domain.is_empty()

  claim if is_within(value, domain) { result is not none }

  match domain {
    :integers(range) if value is :integer(number) => integer_cell(range, number)
    :reals(range) if value is :real(number) => real_cell(range, number)
    :categories(categories) if value is :category(category) => {
      slot_cell(categories.size, try categories.find(category))
    }
    else => none
  }
}

// Which of `count` equal cells has this position. The last one also has position 1.
pub fn slot_at(count: Size, position: Position) -> Int {
  require count >= 1

  claim 0 <= result < count

  (position * F64(count)).to_int_clamped(0, count - 1)
}

pub fn slot_cell(count: Size, slot: Int) -> Cell {
  Cell { center: kept_within((F64(slot) + 0.5) / F64(count), 0.0, 1.0), width: 1.0 / F64(count) }
}

// Rounding can carry a number just past an end of its range, and this brings it back. It also turns
// NaN into `low`. The tests find that no caller passes NaN, but the prover can't follow ln or exp,
// and a poor suggestion would cost less than a panic in the middle of a study.
inline fn kept_within(number: F64, low: F64, high: F64) -> F64 {
  number.max_ignoring_nan(low).min_ignoring_nan(high)
}

// Each value's cell is one step wide, even at the ends. Values are counted in steps from the low
// end before they become floats, since a float can't tell large neighbors apart.
fn integer_at(range: Integers, position: Position) -> Int {
  require not range.is_empty()

  last = range.steps_to(range.high)
  count = F64(last) + 1.0
  steps = match range.scale {
    :linear => position * count
    :log => first_edge(range) * (position * log_distance(range, count)).expm1()
  }

  // There can be more steps than an Int holds, but all are within an Int of the one nearest to 0.
  origin = range.steps_to(0.clamp(range.low, range.high))
  offset = (steps - F64(origin)).floor().to_int_clamped(Int(-origin), Int(last - origin))
  range.after_steps(origin + i128(offset))
}

fn integer_cell(range: Integers, number: Int) -> Cell {
  require not range.is_empty()

  (start, end) = integer_edges(range, number)
  Cell { center: kept_within((start + end) / 2.0, 0.0, 1.0), width: end - start }
}

fn integer_edges(range: Integers, number: Int) -> (F64, F64) {
  require not range.is_empty()

  count = F64(range.steps_to(range.high)) + 1.0
  steps = F64(range.steps_to(number))
  match range.scale {
    :linear => (steps / count, (steps + 1.0) / count)
    :log => {
      whole = log_distance(range, count)
      (log_distance(range, steps) / whole, log_distance(range, steps + 1.0) / whole)
    }
  }
}

fn distance(from: Int, to: Int) -> F64 { F64(i128(to) - i128(from)) }

// The log of how many times larger a number is, `steps` above the edge of the range's first cell.
fn log_distance(range: Integers, steps: F64) -> F64 { (steps / first_edge(range)).log1p() }

// Where a log scale's first cell starts, in steps above 0. A cell starts half a step below its
// value, or half the low end below it if that's less, since the scale can't reach 0.
fn first_edge(range: Integers) -> F64 {
  (F64(range.low) - F64(min(range.step, range.low)) / 2.0) / F64(range.step)
}

fn real_at(range: Reals, position: Position) -> F64 {
  kept_within(rough_real_at(range, position), range.low, range.high)
}

fn rough_real_at(range: Reals, position: Position) -> F64 {
  match range.scale {
    :linear => between(range.low, range.high, position)
    :log => between(range.low.ln(), range.high.ln(), position).exp()
  }
}

// This doesn't use high - low, which can overflow.
fn between(low: F64, high: F64, position: Position) -> F64 {
  low * (1.0 - position) + high * position
}

fn real_cell(range: Reals, number: F64) -> Cell {
  position = rough_position(range, number) else return slot_cell(1, 0)
  Cell { center: kept_within(position, 0.0, 1.0), width: 0.0 }
}

// Returns none if the range is too narrow to tell its ends apart.
fn rough_position(range: Reals, number: F64) -> F64? {
  (low, high, at) = match range.scale {
    :log => (range.low.ln(), range.high.ln(), number.ln())
    :linear if (range.high - range.low).is_finite() => (range.low, range.high, number)
    :linear => (range.low / 2.0, range.high / 2.0, number / 2.0)
  }

  if low >= high { return none }
  (at - low) / (high - low)
}
