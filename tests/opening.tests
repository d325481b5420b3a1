// The opening is even along each setting's scale, however many trials are pending, and a batch is
// spread out. So are suggestions on a plateau. opening_in_limits.tests has the spaces with limits.

import random
import tuner { Condition, Config, Setting, Space, Tuner }
import /src/axis
import /src/frame { Frame }
import ./spaces { Method, cube }
import ./studies { first_suggestions, run }

// Each integer has a multiple of 10 values, so that its axis divides into ten equal bands.
type Shape = one_real | two_reals | integers | uneven_branches | integer_parent | nested_parents

fn Shape.space(self) -> Space<Method> {
  (kind, x) = (Setting<Method>.category("kind", [:sgd, :adam]), Setting<Method>.real("x", 0.0, 1.0))
  with_sgd: List<Condition<Method>> = [Condition.one_of("kind", [:sgd])]
  with_high_n = Setting<Method>.real("y", 0.0, 1.0, when: [Condition.between("n", 61, 100)])
  match self {
    :one_real => cube(1)
    :two_reals => cube(2)
    :integers => Space.new([kind, Setting.integer("n", -20, 125, step: 5)])
    :uneven_branches => Space.new([kind, x, Setting.real("y", 0.0, 1.0, when: with_sgd)])
    :integer_parent => Space.new([Setting.integer("n", 1, 100), with_high_n])
    :nested_parents =>
      Space.new([kind, x, Setting.integer("n", 1, 100, when: with_sgd), with_high_n])
  }
}

// Asks for 16,000 trials in batches, each in a new study that already has this many equal scores.
fn batches(space: Space<Method>, size: Size, score_count: Size) -> List<List<Config<Method>>> {
  List.filled_by(16_000 / size, seed => {
    var study = Tuner.new(space, :minimize), rng = random.new(seed)
    run(edit study, score_count, edit rng, _ => 1.0)
    List.filled_by(size, _ => study.ask(edit rng).config)
  })
}

// Expects each category, and each tenth of a range, within four standard deviations of its share.
fn expect_even(space: Space<Method>, configs: [Config<Method>]) {
  points = configs.map(config => Frame.whole().point_of(space, config))
  for at, setting in space.settings {
    count = if setting.domain is :categories(listed) { listed.size } else { 10 }
    bands = points.filter_map(point => axis.slot_at(count, try point[at]?.center))
    even = F64(bands.size) / F64(count)
    for band in 0..count {
      expect (F64(bands.count(each => each == band)) - even).abs() < 4.0 * even.sqrt()
    }
  }
}

test "the opening favors no value of any setting, however many trials are pending" {
  set_time_limit(120s)
  space = each(Shape.all).space()
  (size, score_count) = each((4, 3), (8, 0), (40, 0))
  expect_even(space, batches(space, size, score_count).flat_map(batch => batch))
}

test "a batch on a plateau favors no value either" {
  set_time_limit(120s)
  space = each(Shape.one_real, Shape.two_reals, Shape.integers).space()
  expect_even(space, batches(space, 40, 10).flat_map(batch => batch))
}

test "an opening batch is spread over an integer that a condition names" {
  set_time_limit(120s)
  closest = batches(Shape.integer_parent.space(), 8, 0).filter_map(batch => {
    rising = batch.map(config => config.integer("n")).sorted()
    List.filled_by(7, at => rising[at + 1] - rising[at]).min()
  })

  expect closest.sorted()[closest.size / 2] >= 4  // It's 1 at random.
}

test "an opening batch favors none of 25 temperatures" {
  space = Space<Method>.new([Setting.integer("celsius", 900, 1500, step: 25)])
  all = batches(space, 8, 0).flat_map(batch => batch)
  for step in 0..25 {
    expect 540 <= all.count(config => config.integer("celsius") == 900 + 25 * step) <= 740
  }
}

test "an opening batch favors no band of a real temperature, and is well spread out" {
  space = Space<Method>.new([Setting.real("celsius", 900.0, 1500.0)])
  loads = batches(space, 8, 0).map(batch => batch.map(config => config.real("celsius")))
  all = loads.flat_map(batch => batch)
  for band in 0..25 {
    expect 540 <= all.count(celsius => ((celsius - 900.0) / 24.0).floor() == F64(band)) <= 740
  }

  closest = loads.filter_map(batch => {
    rising = batch.sorted()
    List.filled_by(7, at => rising[at + 1] - rising[at]).min()
  })

  expect closest.sorted()[999] >= 25.0
}

// The setting's value in the first suggestion from each of 2,000 seeds.
fn first_values(setting: Setting<Text>) -> List<Int> {
  first_suggestions(Space.new([setting]), 2000).map(config => config.integer(setting.name))
}

test "the opening favors no step on a linear scale, not even the ends" {
  (low, high, step, values) = each((10, 110, 30, [10, 40, 70, 100]), (-7, 8, 5, [-7, -2, 3, 8]))
  firsts = first_values(Setting.integer("minutes", low, high, step: step))
  expect firsts.all(first => values.has(first))
  for value in values { expect 420 <= firsts.count(first => first == value) <= 580 }
}

test "the opening favors the lower steps on a log scale" {
  firsts = first_values(Setting.integer("width", 16, 1024, :log, step: 16))
  expect firsts.all(width => 16 <= width <= 1024 and width % 16 == 0)
  expect 900 <= firsts.count(width => width <= 128) <= 1300
  expect Set.of(firsts).size == 64
}

// The cells' edges are at 8, 24, 40, 56 and 72.
test "on a log scale, each step opens as often as its cell is wide" {
  space = Space<Text>.new([Setting.integer("width", 16, 64, :log, step: 16)])
  widths = first_suggestions(space, 10_000).map(config => config.integer("width"))
  for (width, expected) in [(16, 5000), (32, 2325), (48, 1531), (64, 1144)] {
    expect (widths.count(each => each == width) - expected).abs() <= 200
  }
}

test "a step that's wider than the range leaves only the low end" {
  minutes = Setting<Text>.integer("minutes", 10, 110, each(:linear, :log), step: 500)
  expect first_values(minutes).all(first => first == 10)
}
