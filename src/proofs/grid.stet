// Why grid.stet's odometer misses nothing: configurations are ordered by the digits on their
// wheels, as words are in a dictionary, and no valid one lies between a configuration and the next.

part of repeats

spec fn digit_at<C: Owned + Equal>(space: Space<C>, config: Config<C>, at: Int) -> Int? {
  if 0 <= at < space.settings.size { digit_of(space.settings[at], config) } else { none }
}

spec fn lowest<C: Owned>(domain: Domain<C>) -> Int {
  if domain is :integers(range) { range.low } else { 0 }
}

spec fn highest<C: Owned>(domain: Domain<C>) -> Int {
  match domain {
    :integers(range) => range.high
    :categories(listed) => listed.size - 1
    :reals(_) => -1  // A real has no digits.
  }
}

// How far it is from one digit to the next.
spec fn stride<C: Owned>(domain: Domain<C>) -> Int {
  if domain is :integers(range) { range.step } else { 1 }
}

spec fn wheel_of<C: Owned + Equal>(space: Space<C>, at: Int) -> Int {
  if 0 <= at < space.settings.size and space.is_limited(space.settings[at].name) {
    space.settings.size + at
  } else {
    at
  }
}

// They have the same digits on this many of the first wheels.
spec fn agree<C: Owned + Equal>(space: Space<C>, a: Config<C>, b: Config<C>, count: Int) -> Bool {
  every at in 0..space.settings.size {
    wheel_of(space, at) >= count or digit_at(space, a, at) == digit_at(space, b, at)
  }
}

// This setting's digit is the first that differs, and it's higher in b.
spec fn rises_at<C: Owned + Equal>(space: Space<C>, a: Config<C>, b: Config<C>, at: Int) -> Bool {
  agree(space, a, b, wheel_of(space, at))
    and digit_at(space, a, at) is some(x)
    and digit_at(space, b, at) is some(y)
    and x < y
}

spec fn precedes<C: Owned + Equal>(space: Space<C>, a: Config<C>, b: Config<C>) -> Bool {
  any at in 0..space.settings.size { rises_at(space, a, b, at) }
}

spec fn is_at_most<C: Owned + Equal>(space: Space<C>, a: Config<C>, b: Config<C>) -> Bool {
  agree(space, a, b, 2 * space.settings.size) or precedes(space, a, b)
}

spec fn is_lowest_from<C: Owned + Equal>(space: Space<C>, config: Config<C>, start: Int) -> Bool {
  every at, setting in space.settings {
    if wheel_of(space, at) >= start and digit_at(space, config, at) is some(digit) {
      digit == lowest(setting.domain)
    }
  }
}

spec fn has_trial<C: Owned + Equal>(space: Space<C>, trials: [Trial<C>], digits: [Int?]) -> Bool {
  any each in trials {
    each.status is not :abandoned and digits_of(space, each.config) == digits
  }
}

proof fn same_digit_same_value<C: Owned + Equal>(setting: Setting<C>, a: Config<C>, b: Config<C>) {
  require setting.domain is not :reals(_), is_right(setting, a), is_right(setting, b)

  claim (digit_of(setting, a) == digit_of(setting, b))
    == (a.values.get(setting.name) == b.values.get(setting.name))

  if setting.domain is :categories(listed)
      and a.values.get(setting.name) is some(:category(x))
      and b.values.get(setting.name) is some(:category(y)) {
    same_place_same_category(listed, x, y)
  }
}

proof fn same_digits_same_values<C: Owned + Equal>(space: Space<C>, a: Config<C>, b: Config<C>) {
  require has_no_reals(space.settings),
    is_well_formed(space.settings, a),
    is_well_formed(space.settings, b)

  claim every at, setting in space.settings {
    (digit_at(space, a, at) == digit_at(space, b, at))
      == (a.values.get(setting.name) == b.values.get(setting.name))
  } by {
    same_digit_same_value(setting, a, b)
  }
}

proof fn same_digits_same_config<C: Owned + Equal>(space: Space<C>, a: Config<C>, b: Config<C>) {
  require has_no_reals(space.settings),
    is_well_formed(space.settings, a),
    is_well_formed(space.settings, b)

  claim agree(space, a, b, 2 * space.settings.size) == (a == b)

  same_digits_same_values(space, a, b)
}

proof fn digits_say_what_is_tried<C: Owned + Equal>(
  space: Space<C>,
  trials: [Trial<C>],
  config: Config<C>,
) {
  require has_no_reals(space.settings), is_well_formed(space.settings, config)

  claim if (every each in trials { is_well_formed(space.settings, each.config) }) {
    has_trial(space, trials, digits_of(space, config)) == is_tried(trials, config)
  }

  prove every each in trials {
    if is_well_formed(space.settings, each.config) {
      (digits_of(space, each.config) == digits_of(space, config)) == (each.config == config)
    }
  } by {
    same_digits_same_config(space, each.config, config)
  }
}

proof fn order_is_transitive<C: Owned + Equal>(
  space: Space<C>,
  a: Config<C>,
  b: Config<C>,
  c: Config<C>,
) {
  require digits_of(space, a) == digits_of(space, b) or precedes(space, a, b)
  require precedes(space, b, c)

  claim precedes(space, a, c)
}

proof fn same_or_earlier<C: Owned + Equal>(space: Space<C>, a: Config<C>, b: Config<C>) {
  claim is_at_most(space, a, b)
    == (digits_of(space, a) == digits_of(space, b) or precedes(space, a, b))
}

// The earlier digits of settings that aren't limited decide whether a setting is active.
proof fn same_start_same_activity<C: Owned + Equal>(
  space: Space<C>,
  a: Config<C>,
  b: Config<C>,
  at: Int,
) {
  require has_no_reals(space.settings),
    is_well_formed(space.settings, a),
    is_well_formed(space.settings, b)
  require 0 <= at < space.settings.size, agree(space, a, b, at)

  claim (digit_at(space, a, at) is none) == (digit_at(space, b, at) is none)

  no_parent_is_limited(space)
  same_digits_same_values(space, a, b)
  prove every condition in space.settings[at].conditions {
    takes(a, condition.parent, condition.values) == takes(b, condition.parent, condition.values)
  } by {
    equals_meet_the_same(condition, a, b)
  }
}

// The setting that's on this wheel, if any is.
spec fn place_of<C: Owned + Equal>(space: Space<C>, wheel: Int) -> Int {
  if wheel < space.settings.size { wheel } else { wheel - space.settings.size }
}

proof fn lowest_comes_first<C: Owned + Equal>(
  space: Space<C>,
  a: Config<C>,
  b: Config<C>,
  wheel: Int,
) {
  require has_no_reals(space.settings),
    is_well_formed(space.settings, a),
    is_well_formed(space.settings, b)
  require 0 <= wheel <= 2 * space.settings.size,
    agree(space, a, b, wheel),
    is_lowest_from(space, a, wheel)
  decreases 2 * space.settings.size - wheel

  claim is_at_most(space, a, b)

  if wheel < 2 * space.settings.size {
    at = place_of(space, wheel)
    if wheel_of(space, at) == wheel { same_start_same_activity(space, a, b, at) }
    if wheel_of(space, at) != wheel or digit_at(space, a, at) == digit_at(space, b, at) {
      lowest_comes_first(space, a, b, wheel + 1)
    }
  }
}

proof fn start_is_kept<C: Owned + Equal>(space: Space<C>, a: Config<C>, b: Config<C>, count: Int) {
  require has_no_reals(space.settings),
    is_well_formed(space.settings, a),
    is_well_formed(space.settings, b)
  require 0 <= count <= 2 * space.settings.size
  require every at in 0..space.settings.size {
    if wheel_of(space, at) < count
        and digit_at(space, a, at) is some(x)
        and digit_at(space, b, at) is some(y) {
      x == y
    }
  }

  decreases count

  claim agree(space, a, b, count)

  if count > 0 {
    start_is_kept(space, a, b, count - 1)
    at = place_of(space, count - 1)
    if wheel_of(space, at) == count - 1 { same_start_same_activity(space, a, b, at) }
  }
}

proof fn digits_are_a_stride_apart<C: Owned + Equal>(space: Space<C>, a: Config<C>, at: Int) {
  require 0 <= at < space.settings.size, is_well_formed(space.settings, a)

  claim every b: Config<C> {
    if is_well_formed(space.settings, b)
        and digit_at(space, a, at) is some(x)
        and digit_at(space, b, at) is some(y)
        and x < y {
      x + stride(space.settings[at].domain) <= y
    }
  }
}

// One setting's digit has gone up to the next, and the later wheels have started again.
spec fn is_turned<C: Owned + Equal>(
  space: Space<C>,
  a: Config<C>,
  next: Config<C>,
  at: Int,
) -> Bool {
  0 <= at < space.settings.size
    and agree(space, a, next, wheel_of(space, at))
    and (digit_at(space, a, at) is some(x)
      and digit_at(space, next, at) is some(y)
      and y == x + stride(space.settings[at].domain))
    and is_lowest_from(space, next, wheel_of(space, at) + 1)
}

proof fn is_next<C: Owned + Equal>(
  space: Space<C>,
  a: Config<C>,
  next: Config<C>,
  other: Config<C>,
  turned: Int,
) {
  require has_no_reals(space.settings),
    is_well_formed(space.settings, next),
    is_well_formed(space.settings, other)
  require is_well_formed(space.settings, a),
    is_turned(space, a, next, turned),
    precedes(space, a, other)
  require not agree(space, a, other, wheel_of(space, turned) + 1)

  claim is_at_most(space, next, other)

  digits_are_a_stride_apart(space, a, turned)
  if agree(space, next, other, wheel_of(space, turned) + 1) {
    lowest_comes_first(space, next, other, wheel_of(space, turned) + 1)
  }
}

// If any valid configuration is further along this wheel, then so is the very next one.
proof fn next_keeps_limits<C: Owned + Equal>(
  space: Space<C>,
  a: Config<C>,
  next: Config<C>,
  other: Config<C>,
  turned: Int,
) {
  require has_no_reals(space.settings), is_well_formed(space.settings, next), is_valid(space, other)
  require is_well_formed(space.settings, a),
    is_turned(space, a, next, turned),
    rises_at(space, a, other, turned)

  claim keeps_limits(space.limits, next)

  digits_are_a_stride_apart(space, a, turned)
  if wheel_of(space, turned) < space.settings.size {
    low_ends_keep_limits(space, next)
  } else {
    prove every at in 0..space.settings.size {
      if digit_at(space, next, at) is some(x) { digit_at(space, other, at) is some(y) and x <= y }
    } by {
      same_start_same_activity(space, next, other, at)
    }

    lower_digits_keep_limits(space, next, other)
  }
}

proof fn conversion_keeps_order(a: Int, b: Int) {
  require Int.min_value() <= a <= b <= Int.max_value()

  claim F64(a) <= F64(b)
}

proof fn lower_digits_keep_limits<C: Owned + Equal>(space: Space<C>, a: Config<C>, b: Config<C>) {
  require has_no_reals(space.settings), is_well_formed(space.settings, a), is_valid(space, b)
  require agree(space, a, b, space.settings.size)
  require every at in 0..space.settings.size {
    if digit_at(space, a, at) is some(x) { digit_at(space, b, at) is some(y) and x <= y }
  }

  claim keeps_limits(space.limits, a)

  prove every at, setting in space.settings {
    if space.is_limited(setting.name) { amount_of(setting.name, a) <= amount_of(setting.name, b) }
  } by {
    same_start_same_activity(space, a, b, at)
    if a.values.get(setting.name) is some(:integer(x))
        and b.values.get(setting.name) is some(:integer(y)) {
      conversion_keeps_order(x, y)
    }
  }

  same_digits_same_values(space, a, b)
  lower_keeps_limits(space, a, b)
}
