// Lays configurations in the unit cube as it's seen from one branch. A limited setting's axis only
// covers what it can reach there, so points can only be compared if they're from the same frame.

import ./axis { Axis, Point, Position, Span, Squeeze }
import ./config { Config }
import ./space { Space }
import ./unit_cube
import ./validity { is_well_formed }

// The axes that limits apply to, by their index. The others cover their settings' whole ranges.
pub data Frame { cuts: Map<Int, Cut> }

pub data Cut { span: Span, squeeze: Squeeze }

// The frame of a branch that has no limits.
pub fn Frame.whole() -> Frame { Frame { cuts: Map() } }

// The frame of the branch that these positions are on.
pub fn Frame.at<C: Owned + Copy + Equal>(space: Space<C>, positions: [Position]) -> Frame {
  require positions.size == space.settings.size

  var frame = Frame.whole()
  if space.limits.is_empty() { return frame }

  room = unit_cube.room_at(space, positions)
  halfway = room.usage_halfway(space)
  for at, setting in space.settings {
    span = room.span_of(setting) else continue
    frame.cuts[at] = Cut { span, squeeze: room.squeeze_of(setting.name, span, halfway) }
  }

  frame
}

pub fn Frame.axes<C: Owned + Equal>(self, space: Space<C>) -> List<Axis> {
  claim result.size == space.settings.size

  // Neighboring numbers are alike, and no category is nearer to one than to another.
  claim every at, setting in space.settings {
    if setting.domain is :categories(listed) {
      result[at] is :unordered(count) and count == listed.size
    } else {
      result[at] is :ordered(_)
    }
  }

  List.filled_by(space.settings.size, at => match space.settings[at].domain {
    :integers(_) | :reals(_) => Axis.ordered(@cuts.get(at)?.squeeze else 1.0)
    :categories(categories) => Axis.unordered(categories.size)
  })
}

// Puts a value that's beyond this branch's reach at the end of its axis.
pub fn Frame.nearest_point<C: Owned + Equal>(self, space: Space<C>, config: Config<C>) -> Point {
  claim result.size == space.settings.size

  // A valid configuration loses none of its values.
  claim if is_well_formed(space.settings, config) {
    every at, setting in space.settings { (result[at] is not none) == config.has(setting.name) }
  }

  List.filled_by(space.settings.size, at => {
    setting = space.settings[at]
    value = try config.values.get(setting.name)
    if @cuts.get(at) is some(cut) and cut.span.nearest_cell(value) is some(cell) {
      cell
    } else {
      axis.cell_of(setting.domain, value)
    }
  })
}

// Leaves out a value that's beyond this branch's reach, as if its setting were inactive.
pub fn Frame.point_of<C: Owned + Equal>(self, space: Space<C>, config: Config<C>) -> Point {
  claim result.size == space.settings.size

  var cells = @nearest_point(space, config)
  if @cuts.is_empty() { return cells }

  for at, setting in space.settings {
    cut = @cuts.get(at) else continue
    number = config.values.get(setting.name)?.number() else continue
    if cut.span.ends_below(number) { cells[at] = none }
  }

  cells
}
