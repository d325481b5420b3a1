import ./config { Value }

type Flux = borax | soda | potash
type Part = Setting<Flux>

fn refusal(take settings: List<Part>) -> (Text, Flaw)? {
  _ = Space.new(settings) catch e { return (e.name, e.flaw) }
  none
}

test "a range or a list of categories has to make sense" {
  expect refusal([Part.integer("a", 2, 1)]) == ("a", :no_values)
  expect refusal([Part.real("a", 2.0, 1.0)]) == ("a", :no_values)
  expect refusal([Part.category("a", [])]) == ("a", :no_values)
  expect refusal([Part.real("a", each(F64.nan(), -F64.infinity()), 1.0)]) == ("a", :not_finite)
  expect refusal([Part.real("a", 0.0, each(F64.nan(), F64.infinity()))]) == ("a", :not_finite)
  expect refusal([Part.real("a", 0.0, 1.0, :log)]) == ("a", :log_not_positive)
  expect refusal([Part.integer("a", 0, 9, :log)]) == ("a", :log_not_positive)
  expect refusal([Part.category("a", [:soda, :borax, :soda])]) == ("a", :repeated_category)
  expect refusal([Part.integer("a", 1, 2), Part.real("a", 1.0, 2.0)]) == ("a", :repeated_name)
}

test "a step under 1 is refused, after the name and the range and ahead of the conditions" {
  step = each(0, -30, Int.min_value())
  minutes = Part.integer("minutes", 10, 110, step: step)
  expect refusal([minutes, Part.integer("later", 2, 1)]) == ("minutes", :bad_step)
  expect refusal([Part.integer("minutes", 1, 2), minutes]) == ("minutes", :repeated_name)
  expect refusal([Part.integer("minutes", 110, 10, step: step)]) == ("minutes", :no_values)
  expect refusal([Part.integer("minutes", 0, 110, :log, step: step)])
    == ("minutes", :log_not_positive)

  orphan = Part.integer("minutes", 10, 110, when: [Condition.between("coats", 1, 2)], step: step)
  expect refusal([orphan]) == ("minutes", :bad_step)

  bad = BadSetting { name: "minutes", flaw: :bad_step }
  expect "{bad}" == "the setting minutes has a step under 1"
}

test "a refusal says which setting is at fault, and how" {
  bad = BadSetting { name: "hours", flaw: :no_values }
  expect "{bad}" == "the setting hours has no values to choose from"
}

test "a category that doesn't equal itself is refused" {
  settings: List<Setting<F64>> = [Setting.category("a", [1.0, F64.nan()])]
  expect Space.new(settings) fails BadSetting { name: "a", flaw: :repeated_category }
}

test "a setting may have a single value, and a space may be empty" {
  expect refusal([Part.integer("a", 1, 1), Part.real("b", 1.0, 1.0, :log)]) is none
  expect refusal([]) is none
}

fn child(condition: Condition<Flux>) -> Part { Part.real("x", 0.0, 1.0, when: [condition]) }

test "a condition has to name an earlier setting, and values that it can take" {
  flux = Part.category("flux", [:borax, :soda])
  coats = Part.integer("coats", 1, 3)
  hours = Part.real("hours", 1.0, 2.0)
  expect refusal([child(Condition.one_of("flux", [:soda])), flux]) == ("x", :unknown_parent)
  expect refusal([child(Condition.one_of("x", [:soda]))]) == ("x", :unknown_parent)
  expect refusal([flux, coats, child(Condition.between("coats", 3, 99))]) is none
  for bad in [
    child(Condition.one_of("flux", [])),
    child(Condition.one_of("flux", [:soda, :potash])),
    child(Condition.one_of("coats", [:soda])),
    child(Condition.between("flux", 0, 1)),
    child(Condition.between("hours", 1, 2)),
    child(Condition.between("coats", 4, 5)),
    child(Condition.between("coats", 3, 2)),
  ] {
    expect refusal([flux, coats, hours, bad]) == ("x", :bad_condition)
  }
}

test "a setting that's never active is refused in its turn, and for any other flaw first" {
  flux = Part.category("flux", [:borax, :soda])
  clash: List<Condition<Flux>> = [
    Condition.one_of("flux", [:borax]),
    Condition.one_of("flux", [:soda]),
  ]
  expect refusal([flux, Part.integer("x", 1, 2, when: clash), Part.integer("y", 2, 1)])
    == ("x", :never_active)
  expect refusal([flux, Part.integer("x", 2, 1, when: clash)]) == ("x", :no_values)
  expect refusal([flux, Part.integer("flux", 1, 2, when: clash)]) == ("flux", :repeated_name)

  (parent, flaw) = each(("flux", Flaw.bad_condition), ("glaze", Flaw.unknown_parent))
  conditions = clash + [Condition<Flux>.one_of(parent, [:potash])]
  expect refusal([flux, Part.integer("x", 1, 2, when: conditions)]) == ("x", flaw)
}

test "a clash is found through a long chain of conditions" {
  var chain: List<Part> = [Part.integer("s0", 1, 2)]
  for at in 1..200 {
    chain.push(Part.integer("s{at}", 1, 2, when: [Condition.between("s{at - 1}", 2, 2)]))
  }

  root = each(1, 2)
  chain.push(Part.real("x", 0.0, 1.0, when: [
    Condition.between("s0", root, root),
    Condition.between("s199", 1, 2),
  ]))
  expect refusal(chain)?.1 == if root == 1 { some(Flaw.never_active) } else { none }
}

test "a space allows exactly the active settings, within their ranges" {
  space = Space<Flux>.new([
    Part.category("flux", [:borax, :soda]),
    Part.integer("coats", 1, 3, when: [Condition.one_of("flux", [:soda])]),
    Part.real("hours", 1.0, 2.0, when: [Condition.between("coats", 2, 3)]),
  ])

  var values = Map<Text, Value<Flux>>()
  flux = each(Flux.all)
  coats = each(none, some(0), some(1), some(2), some(3), some(4))
  hours = each(none, some(0.5), some(1.0), some(2.0), some(2.5), some(F64.nan()))
  values["flux"] = :category(flux)
  if coats is some(number) { values["coats"] = :integer(number) }
  if hours is some(number) { values["hours"] = :real(number) }

  expected = match (flux, coats) {
    (:borax, none) | (:soda, some(1)) => hours is none
    (:soda, some(2 | 3)) => hours == 1.0 or hours == 2.0
    else => false
  }

  expect space.allows(Config { values }) == expected
  values["stray"] = :integer(1)
  expect not space.allows(Config { values })
}
