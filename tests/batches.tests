// Random suggestions favor no value, however many trials are pending, and a batch is spread out.

import random
import tuner { Condition, Config, Setting, Space, Tuner }
import /src/axis
import /src/frame { Frame }
import ./spaces { Method, cube }
import ./studies { run }

// Each integer has a multiple of 10 values, so that its axis divides into ten equal bands.
type Shape = one_real | two_reals | integers | uneven_branches | integer_parent | nested_parents

fn Shape.space(self) -> Space<Method> {
  (kind, x) = (Setting<Method>.category("kind", [:sgd, :adam]), Setting<Method>.real("x", 0.0, 1.0))
  with_sgd: List<Condition<Method>> = [Condition.one_of("kind", [:sgd])]
  with_high_n = Setting<Method>.real("y", 0.0, 1.0, when: [Condition.between("n", 61, 100)])
  match self {
    :one_real => cube(1)
    :two_reals => cube(2)
    :integers => Space.new([kind, Setting.integer("n", -20, 125, step: 5)])
    :uneven_branches => Space.new([kind, x, Setting.real("y", 0.0, 1.0, when: with_sgd)])
    :integer_parent => Space.new([Setting.integer("n", 1, 100), with_high_n])
    :nested_parents =>
      Space.new([kind, x, Setting.integer("n", 1, 100, when: with_sgd), with_high_n])
  }
}

// Asks for 16,000 trials in batches, each in a new study that already has this many equal scores.
fn batches(space: Space<Method>, size: Size, score_count: Size) -> List<List<Config<Method>>> {
  List.filled_by(16_000 / size, seed => {
    var study = Tuner.new(space, :minimize), rng = random.new(seed)
    run(edit study, score_count, edit rng, _ => 1.0)
    List.filled_by(size, _ => study.ask(edit rng).config)
  })
}

// Expects each category, and each tenth of a range, within four standard deviations of its share.
fn expect_even(space: Space<Method>, configs: [Config<Method>]) {
  points = configs.map(config => Frame.whole().point_of(space, config))
  for at, setting in space.settings {
    count = if setting.domain is :categories(listed) { listed.size } else { 10 }
    bands = points.filter_map(point => axis.slot_at(count, try point[at]?.center))
    even = F64(bands.size) / F64(count)
    for band in 0..count {
      expect (F64(bands.count(each => each == band)) - even).abs() < 4.0 * even.sqrt()
    }
  }
}

test "the opening favors no value of any setting, however many trials are pending" {
  set_time_limit(120s)
  space = each(Shape.all).space()
  (size, score_count) = each((4, 3), (8, 0), (40, 0))
  expect_even(space, batches(space, size, score_count).flat_map(batch => batch))
}

test "a batch on a plateau favors no value either" {
  set_time_limit(120s)
  space = each(Shape.one_real, Shape.two_reals, Shape.integers).space()
  expect_even(space, batches(space, 40, 10).flat_map(batch => batch))
}

test "an opening batch is spread over an integer that a condition names" {
  set_time_limit(120s)
  closest = batches(Shape.integer_parent.space(), 8, 0).filter_map(batch => {
    rising = batch.map(config => config.integer("n")).sorted()
    List.filled_by(7, at => rising[at + 1] - rising[at]).min()
  })

  expect closest.sorted()[closest.size / 2] >= 4  // It's 1 at random.
}
