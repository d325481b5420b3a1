// Converts between configurations and the unit cube, which has one axis for each setting.

import ./axis { Position }
import ./config { Config }
import ./space { Space }

// Turns a position for every setting into a configuration, leaving out the inactive settings. Every
// suggestion is made here, so it's valid however its positions were chosen.
pub fn config_at<C: Owned + Copy + Equal>(space: Space<C>, positions: [Position]) -> Config<C> {
  require positions.size == space.settings.size

  var config = Config<C> { values: Map() }
  for at, setting in space.settings {
    if setting.is_active(config) {
      config.values[setting.name] = axis.value_at(setting.domain, positions[at])
    }
  }

  config
}
