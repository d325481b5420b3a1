// A limited setting's axis covers just what it can reach.

import tuner { Limit, Scale, Setting, Space }
import /src/axis { Point, Position }
import /src/frame { Frame }
import /src/unit_cube
import ./glazes { Process, additives, kiln, mixture, sum_of }

test "an axis ends where its branch's limits do" {
  expect unit_cube.config_at(kiln(), [0.0, 1.0, 1.0, 0.0, 1.0]).summary()
    == "atmosphere=air celsius=1200 binder=wax dose=2 filler=48"
  expect unit_cube.config_at(kiln(), [1.0, 1.0, 0.0, 1.0, 1.0]).summary()
    == "atmosphere=argon celsius=1500 binder=plain filler=50"
}

test "positions that break a limit together give the low ends" {
  expect unit_cube.config_at(kiln(), [1.0, 1.0, 1.0, 1.0, 1.0]).summary()
    == "atmosphere=argon celsius=900 binder=wax dose=2 filler=0"
}

// The point of the configuration at these positions, as it's seen from its own branch.
fn point_at(space: Space<Process>, positions: [Position]) -> Point {
  Frame.at(space, positions).point_of(space, unit_cube.config_at(space, positions))
}

test "a configuration's point is where it was drawn" (atmosphere: Position, celsius: Position) {
  at = point_at(kiln(), [atmosphere, celsius, 0.0, 0.0, 0.0])
  expect at[1] is some(cell) and (cell.center - celsius).abs() < 1e-12
}

test "from air, a firing that's too hot for it is at the end of the axis, or else off it" {
  air = Frame.at(kiln(), [0.0, 0.0, 0.0, 0.0, 0.0])
  (in_argon, nearest, center) =
    each((0.25, 0.5, some(0.5)), (0.5, 1.0, some(1.0)), (0.75, 1.0, none))
  config = unit_cube.config_at(kiln(), [1.0, in_argon, 0.0, 0.0, 0.0])
  expect air.nearest_point(kiln(), config)[1]?.center == nearest
  expect air.point_of(kiln(), config)[1]?.center == center
}

test "rounding doesn't put a value that's right on a limit out of reach" {
  settings: List<Setting<Process>> = [Setting.real("x", 0.0, 3.0)]
  space = Space.with_limits(settings, [Limit.at_most("cost", [("x", 0.1)], 0.3)])
  config = unit_cube.config_at(Space.new(settings), [1.0])
  expect space.allows(config) and unit_cube.config_at(space, [1.0]).real("x") < 3.0
  expect Frame.at(space, [1.0]).point_of(space, config)[0]?.center == 1.0
}

test "the tightest limit ends an axis, and rounding doesn't cost it an integer" {
  space = Space<Process>.with_limits(
    [Setting.integer("n", 1, Int.max_value(), each(Scale.all))],
    [
      sum_of("loose", ["n"], 9.0),
      Limit.at_most("tight", [("n", 0.1)], 0.3),
      Limit.at_most("slight", [("n", 5e-324)], F64.max_value()),
    ],
  )

  expect unit_cube.config_at(space, [1.0]).integer("n") == 3
}

test "an axis ends at the last step that a limit allows" {
  (maximum, hottest) = each((90.0, 900), (92.4, 900), (117.5, 1175), (119.9, 1175), (999.0, 1500))
  space = Space<Process>.with_limits(
    [Setting.integer("celsius", 900, 1510, each(Scale.all), step: 25)],
    [Limit.at_most("power", [("celsius", 0.1)], maximum)],
  )

  expect unit_cube.config_at(space, [1.0]).integer("celsius") == hottest
}

fn squeezes(space: Space<Process>) -> List<F64> {
  frame = Frame.at(space, space.settings.map(_ => Position(0.0)))
  frame.axes(space).filter_map(kind => if kind is :ordered(squeeze) { squeeze } else { none })
}

test "linear axes are squeezed once their halfway points would fill a limit twice over" {
  (count, squeeze) = each((2, 1.0), (4, 1.0), (8, 0.5), (32, 0.125))
  expect squeezes(mixture(additives(count))) == List.filled(count, squeeze)
  expect squeezes(mixture(additives(count), 800.0)) == List.filled(count, 1.0)

  var settings = additives(count)
  settings.push(Setting.real("trace", 0.01, 100.0, :log))
  expect squeezes(mixture(settings)).last() == 1.0
}
