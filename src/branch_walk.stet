// Goes through one branch of any space, as an odometer does. It's tested, and not proved.
//
// grid.stet's odometer can't do this job, since it takes no space with a real setting and turns the
// settings that make the branch. This one can't do that one's, since it relies on the same settings
// being active and the same limits applying throughout. That lets it turn a digit in place, which
// is quicker. They also go in different orders, so swapping them would change a seed's suggestions.

part of repeats

// Returns the positions of a configuration on the branch that isn't among those that were tried.
//
// A real has no digit, so it stays at its low end, and a trial counts as having tried all of its
// values. What's found is always new, but a branch with a real may have more to try when this finds
// none. Random draws come first, and find that.
pub fn untried_on<C: Owned + Copy + Equal>(
  space: Space<C>,
  branch: Branch,
  tried: [read Config<C>],
) -> List<Position>? {
  claim if result is some(positions) { positions.size == space.settings.size }

  start = branch.start(space)
  (first, parents) = (unit_cube.config_at(space, start), parents_of(space))
  var ahead = Set.of(tried.map(config => digits_of(space, config))), config = copy first
  loop {
    decreases ahead.size

    if not ahead.swap_remove(digits_of(space, config)) { break }
    config = try next_on_branch(space, first, parents, config)
  }

  branch.hold(
    Frame.at(space, start).nearest_point(space, config).map(cell => cell?.center else 0.0)
  )
}

// On one branch the same limits always apply, and turning a digit only raises their totals. So if
// that breaks one, the rest of its wheel can be skipped.
fn next_on_branch<C: Owned + Copy + Equal>(
  space: Space<C>,
  first: Config<C>,
  parents: Set<Text>,
  take config: Config<C>,
) -> Config<C>? {
  var next = config
  for setting in reverse space.settings {
    lowest_value = first.values.get(setting.name) else continue
    if parents.has(setting.name) { continue }
    if digit_of(setting, next) is some(digit)
        and value_after(setting.domain, digit) is some(value) {
      next.values[setting.name] = value
      if space.broken_limit(next) is none { return next }
    }

    next.values[setting.name] = lowest_value
  }

  none
}
