// Why the odometer misses nothing: configurations are ordered by their digits, as words are in a
// dictionary, and no valid one lies between a configuration and the next.

part of grid

spec fn digit_at<C: Owned + Equal>(space: Space<C>, config: Config<C>, at: Int) -> Int? {
  if 0 <= at < space.settings.size { digit_of(space.settings[at], config) } else { none }
}

spec fn lowest<C: Owned>(domain: Domain<C>) -> Int {
  if domain is :integers(range) { range.low } else { 0 }
}

spec fn highest<C: Owned>(domain: Domain<C>) -> Int {
  match domain {
    :integers(range) => range.high
    :categories(listed) => listed.size - 1
    :reals(_) => -1  // A real has no digits.
  }
}

spec fn wheel_of<C: Owned + Equal>(space: Space<C>, at: Int) -> Int {
  if 0 <= at < space.settings.size and space.is_limited(space.settings[at].name) {
    space.settings.size + at
  } else {
    at
  }
}

// They have the same digits on this many of the first wheels.
spec fn agree<C: Owned + Equal>(space: Space<C>, a: Config<C>, b: Config<C>, count: Int) -> Bool {
  every at in 0..space.settings.size {
    wheel_of(space, at) >= count or digit_at(space, a, at) == digit_at(space, b, at)
  }
}

spec fn precedes<C: Owned + Equal>(space: Space<C>, a: Config<C>, b: Config<C>) -> Bool {
  any at in 0..space.settings.size {
    agree(space, a, b, wheel_of(space, at))
      and digit_at(space, a, at) is some(x)
      and digit_at(space, b, at) is some(y)
      and x < y
  }
}

spec fn is_at_most<C: Owned + Equal>(space: Space<C>, a: Config<C>, b: Config<C>) -> Bool {
  agree(space, a, b, 2 * space.settings.size) or precedes(space, a, b)
}

spec fn is_lowest_from<C: Owned + Equal>(space: Space<C>, config: Config<C>, start: Int) -> Bool {
  every at, setting in space.settings {
    if at >= start and digit_at(space, config, at) is some(digit) {
      digit == lowest(setting.domain)
    }
  }
}

spec fn has_trial<C: Owned + Equal>(space: Space<C>, trials: [Trial<C>], digits: [Int?]) -> Bool {
  any each in trials {
    each.status is not :abandoned and digits_of(space, each.config) == digits
  }
}

proof fn digits_are_in_range<C: Owned + Equal>(space: Space<C>, config: Config<C>) {
  require has_no_reals(space.settings), is_well_formed(space.settings, config)

  claim every at, setting in space.settings {
    if digit_at(space, config, at) is some(digit) {
      lowest(setting.domain) <= digit <= highest(setting.domain)
    }
  }
}

proof fn same_digits_same_config<C: Owned + Equal>(space: Space<C>, a: Config<C>, b: Config<C>) {
  require has_no_reals(space.settings),
    is_well_formed(space.settings, a),
    is_well_formed(space.settings, b)

  claim agree(space, a, b, 2 * space.settings.size) == (a == b)
}

proof fn digits_say_what_is_tried<C: Owned + Equal>(
  space: Space<C>,
  trials: [Trial<C>],
  config: Config<C>,
) {
  require has_no_reals(space.settings), is_well_formed(space.settings, config)

  claim if (every each in trials { is_well_formed(space.settings, each.config) }) {
    has_trial(space, trials, digits_of(space, config)) == is_tried(trials, config)
  }

  prove every each in trials {
    if is_well_formed(space.settings, each.config) {
      (digits_of(space, each.config) == digits_of(space, config)) == (each.config == config)
    }
  } by {
    same_digits_same_config(space, each.config, config)
  }
}

proof fn order_is_transitive<C: Owned + Equal>(
  space: Space<C>,
  a: Config<C>,
  b: Config<C>,
  c: Config<C>,
) {
  require digits_of(space, a) == digits_of(space, b) or precedes(space, a, b)
  require precedes(space, b, c)

  claim precedes(space, a, c)
}

proof fn same_or_earlier<C: Owned + Equal>(space: Space<C>, a: Config<C>, b: Config<C>) {
  claim is_at_most(space, a, b)
    == (digits_of(space, a) == digits_of(space, b) or precedes(space, a, b))
}

// The earlier digits decide whether a setting is active.
proof fn same_start_same_activity<C: Owned + Equal>(
  space: Space<C>,
  a: Config<C>,
  b: Config<C>,
  at: Int,
) {
  require has_no_reals(space.settings),
    is_well_formed(space.settings, a),
    is_well_formed(space.settings, b)
  require 0 <= at < space.settings.size, agree(space, a, b, at)

  claim (digit_at(space, a, at) is none) == (digit_at(space, b, at) is none)
}

proof fn lowest_comes_first<C: Owned + Equal>(
  space: Space<C>,
  a: Config<C>,
  b: Config<C>,
  at: Int,
) {
  require has_no_reals(space.settings),
    is_well_formed(space.settings, a),
    is_well_formed(space.settings, b)
  require 0 <= at <= space.settings.size, agree(space, a, b, at), is_lowest_from(space, a, at)
  decreases space.settings.size - at

  claim is_at_most(space, a, b)

  if at < space.settings.size {
    same_start_same_activity(space, a, b, at)
    if digit_at(space, a, at) == digit_at(space, b, at) { lowest_comes_first(space, a, b, at + 1) }
  }
}

proof fn start_is_kept<C: Owned + Equal>(space: Space<C>, a: Config<C>, b: Config<C>, count: Int) {
  require has_no_reals(space.settings),
    is_well_formed(space.settings, a),
    is_well_formed(space.settings, b)
  require 0 <= count <= space.settings.size
  require every at in 0..count {
    if digit_at(space, a, at) is some(x) and digit_at(space, b, at) is some(y) { x == y }
  }

  decreases count

  claim agree(space, a, b, count)

  if count > 0 { start_is_kept(space, a, b, count - 1) }
}

proof fn is_next<C: Owned + Equal>(space: Space<C>, a: Config<C>, next: Config<C>, turned: Int) {
  require has_no_reals(space.settings),
    is_well_formed(space.settings, a),
    is_well_formed(space.settings, next)
  require 0 <= turned < space.settings.size, digit_at(space, a, turned) is not none
  require every at in 0..turned + 1 {
    if digit_at(space, a, at) is some(x) and digit_at(space, next, at) is some(y) {
      y == if at == turned { x + 1 } else { x }
    }
  }

  require every at in turned + 1..space.settings.size {
    if digit_at(space, a, at) is some(x) { x >= highest(space.settings[at].domain) }
  }

  require is_lowest_from(space, next, turned + 1)

  claim precedes(space, a, next)
  claim every other: Config<C> {
    if is_well_formed(space.settings, other) and precedes(space, a, other) {
      is_at_most(space, next, other)
    }
  }

  start_is_kept(space, a, next, turned)
  same_start_same_activity(space, a, next, turned)
  prove every other: Config<C> {
    if is_well_formed(space.settings, other) and precedes(space, a, other) {
      is_at_most(space, next, other)
    }
  } by {
    digits_are_in_range(space, other)
    if agree(space, next, other, turned + 1) { lowest_comes_first(space, next, other, turned + 1) }
  }
}
