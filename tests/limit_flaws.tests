// Which limits a description is refused for.

import tuner { BadLimit, BadSetting, Condition, Limit, LimitFlaw, Setting, Space }
import ./glazes { Process, coating_settings, kiln, sum_of }

fn refusal(take limits: List<Limit<Process>>) -> (Text, LimitFlaw)? {
  _ = Space.with_limits(coating_settings(), limits) catch BadLimit(e) { return (e.name, e.flaw) }
  none
}

// Why this limit is refused, when it follows two good ones.
fn flaw_of(limit: Limit<Process>) -> LimitFlaw? {
  (name, flaw) = try refusal(kiln().limits + [limit])
  expect name == limit.name
  flaw
}

fn clash() -> List<Condition<Process>> {
  [Condition.one_of("atmosphere", [:air]), Condition.one_of("atmosphere", [:argon])]
}

test "a limit's name has to be new among the limits" {
  expect flaw_of(sum_of("solids", ["filler"], 50.0)) == :repeated_name
  expect flaw_of(sum_of("filler", ["filler"], 50.0)) is none
}

test "a limit has to list integer or real settings, once each" {
  lists: List<List<Text>> = [[], ["binder"], ["filler", "dose", "filler"], ["filler", "sand"]]
  for listed in lists { expect flaw_of(sum_of("x", listed, 50.0)) == :bad_list }
}

test "a weight has to be finite and above 0, and a maximum finite" {
  for weight in [0.0, -1.0, F64.nan(), F64.infinity()] {
    expect flaw_of(Limit.at_most("x", [("filler", weight)], 50.0)) == :bad_number
  }

  for maximum in [F64.nan(), F64.infinity(), -F64.infinity()] {
    expect flaw_of(sum_of("x", ["filler"], maximum)) == :bad_number
  }
}

test "a limited setting can't reach below 0, or be named by any condition" {
  expect flaw_of(sum_of("x", ["offset"], 3.0)) == :below_zero
  expect flaw_of(sum_of("x", ["coats"], 3.0)) == :lists_a_parent

  when = [Condition<Process>.between("filler", 0, 9)]
  expect refusal([sum_of("x", ["filler"], 5.0, when)]) == ("x", :lists_a_parent)
  expect refusal([sum_of("x", ["filler"], 5.0), sum_of("y", [each("dose", "sand")], 5.0, when)])
    == ("x", :lists_a_parent)
}

test "a limit's conditions are checked as a last setting's would be" {
  bad: List<List<Condition<Process>>> = [
    clash(),
    [Condition.one_of("fuel", [:air])],
    [Condition.one_of("binder", [:air])],
    [Condition.between("coats", 5, 9)],
    [Condition.between("rest", 0, 9)],
  ]

  for when in bad {
    expect flaw_of(sum_of("x", ["filler"], 50.0, when)) == :bad_condition
  }

  expect flaw_of(sum_of("x", ["filler"], 50.0, [Condition.between("coats", 4, 9)])) is none
}

test "a limit has to have room for the low ends of all its settings, active or not" {
  expect flaw_of(sum_of("x", ["celsius"], 899.0)) == :no_room
  expect flaw_of(sum_of("x", ["filler", "dose"], 1.0)) == :no_room
  expect flaw_of(sum_of("x", ["filler"], -5e-324)) == :no_room
  expect flaw_of(Limit.at_most("x", [("dose", F64.max_value())], F64.max_value())) == :no_room
  expect flaw_of(sum_of("x", ["celsius", "filler"], each(900.0, 899.9999999999))) is none
  expect flaw_of(sum_of("x", ["filler"], 0.0)) is none
}

test "the first limit at fault is named, with the first reason that fits" {
  expect flaw_of(sum_of("solids", [], F64.nan(), clash())) == :repeated_name
  expect flaw_of(sum_of("x", ["offset", "binder"], F64.nan(), clash())) == :bad_list
  expect flaw_of(Limit.at_most("x", [("offset", 0.0)], 3.0)) == :bad_number
  expect flaw_of(sum_of("x", ["coats", "offset"], -9.0, clash())) == :below_zero
  expect flaw_of(sum_of("x", ["coats"], 0.0, clash())) == :lists_a_parent
  expect flaw_of(sum_of("x", ["celsius"], 0.0, clash())) == :bad_condition
  expect refusal([sum_of("x", ["celsius"], 0.0), sum_of("y", [], 0.0)]) == ("x", :no_room)
}

test "the settings are checked before the limits" {
  expect Space<Process>.with_limits(
    [Setting.integer("a", 2, 1)],
    [sum_of("a", [], 0.0)],
  ) fails BadSetting { name: "a", flaw: :no_values }
}

test "a refusal says which limit is at fault, and how" {
  bad = BadLimit { name: "cost", flaw: :below_zero }
  expect "{bad}" == "the limit cost lists a setting whose range reaches below 0"
}
