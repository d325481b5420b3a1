// The opening spreads evenly over what the limits allow.

import math
import tuner { Limit, Options, Setting, Space }
import ./glazes { Process, additives, amounts, mixture, sum_of }
import ./studies { first_suggestions }

const one_draw = Options { candidates: 1 }

test "eight additives share a batch evenly" {
  set_time_limit(120s)
  options = each(Options {}, Options { opening_trials: 0, candidates: 1 })
  recipes = first_suggestions(mixture(additives(8)), 2000, options).map(amounts)
  for at in 0..8 {
    expect 10.0 <= math.sum_of(recipes, recipe => recipe[at]) / 2000.0 <= 12.2
    expect recipes.count(recipe => recipe[at] > 30.0) >= 70  // An even spread gives 115.
  }

  expect recipes.count(recipe => math.sum(recipe) > 99.9) <= 35  // It gives 16,
  expect recipes.count(recipe => math.sum(recipe) < 50.0) <= 25  // and 8.
}

// The largest gap between two lists' shares of numbers up to some value, as in a Kolmogorov-Smirnov
// test.
fn gap(a: [F64], b: [F64]) -> F64 {
  (first, second) = (a.sorted(), b.sorted())
  var most = 0.0
  for edge in first + second {
    most = max(most, (share_up_to(first, edge) - share_up_to(second, edge)).abs())
  }

  most
}

fn share_up_to(rising: [F64], edge: F64) -> F64 {
  F64(rising.partition_point(number => number <= edge)) / F64(rising.size)
}

test "with overlapping limits and every scale, it's like drawing until one fits" {
  set_time_limit(120s)
  settings: List<Setting<Process>> = [
    Setting.integer("a", 0, 3),
    Setting.real("b", 1.0, 12.0),
    Setting.real("c", 0.1, 100.0, :log),
    Setting.integer("d", 1, 30, :log),
    Setting.real("e", 0.0, 1.0),
  ]

  space = Space.with_limits(settings, [
    Limit.at_most("cost", [("a", 4.0), ("b", 1.0), ("c", 0.5)], 10.0),
    sum_of("batch", ["e", "d", "c", "b"], 9.0),
  ])

  ours = first_suggestions(space, 4000, one_draw).map(amounts)
  unlimited = first_suggestions(Space.new(settings), 80_000, one_draw)
  kept = unlimited.filter(config => space.allows(config)).map(amounts)
  expect kept.size > 3000
  expect gap(ours.map(each => math.sum(each)), kept.map(each => math.sum(each))) < 0.05
  for at in 0..5 {
    expect gap(ours.map(each => each[at]), kept.map(each => each[at])) < 0.05
  }
}

// In an even spread of n shares, total^n and (1 - share)^n are both uniform from 0 to 1.
test "many settings spread evenly, however little of their ranges is allowed" {
  set_time_limit(120s)
  (count, maximum) = each((2, 1e-300), (30, 100.0), (100, 1e-3))
  recipes = first_suggestions(mixture(additives(count), maximum), 1500, one_draw).map(amounts)
  even = List.filled_by(1000, step => F64(step) / 1000.0)
  expect gap(recipes.map(recipe => (math.sum(recipe) / maximum).powi(count)), even) < 0.055
  for at in [0, count - 1] {
    expect gap(recipes.map(recipe => (1.0 - recipe[at] / maximum).powi(count)), even) < 0.055
  }
}

test "choosing up to three of thirty favors none of them" {
  space = mixture(List.filled_by(30, at => Setting<Process>.integer("x{at}", 0, 1)), 3.0)
  recipes = first_suggestions(space, 2000, one_draw).map(amounts)
  for at in 0..30 {
    expect 140 <= recipes.count(recipe => recipe[at] == 1.0) <= 250
  }

  // Of the 4,526 choices, 4,060 have all three.
  expect 1740 <= recipes.count(recipe => math.sum(recipe) == 3.0) <= 1850
}
