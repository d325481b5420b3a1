// Reads a configuration as an odometer's digits, for both grid.stet and branch_walk.stet.

part of repeats

// A digit is an integer's value or a category's place in its list, and none for a real or an
// inactive setting. Unlike a point's floats, digits tell apart any two integers.
fn digit_of<C: Owned + Equal>(setting: Setting<C>, config: Config<C>) -> Int? {
  match try config.values.get(setting.name) {
    :integer(number) => number
    :category(category) if setting.domain is :categories(listed) => listed.find(category)
    else => none
  }
}

fn digits_of<C: Owned + Equal>(space: Space<C>, config: Config<C>) -> List<Int?> {
  claim result.size == space.settings.size
  claim every at in 0..result.size { result[at] == digit_at(space, config, at) }

  space.settings.map(setting => digit_of(setting, config))
}

// Returns none if this digit is the last.
fn value_after<C: Owned + Copy + Equal>(domain: Domain<C>, digit: Int) -> Value<C>? {
  match domain {
    :integers(range) if digit.checked_add(range.step) is some(next) and next <= range.high =>
      :integer(next)
    :categories(listed) if digit < listed.size => :category(try listed.get(digit + 1))
    else => none
  }
}
