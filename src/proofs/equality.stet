// What the other proofs need of `==` on the user's categories. Each user's release proves those
// again for its own type. If that holds a list of floats, a Set or a Map, the prover can show the
// first two laws here, but can't find them in the middle of a larger proof.

import ../config { Config }
import ../setting { Condition, Setting }
import ../validity { is_well_formed, takes }

proof fn is_symmetric<C: Owned + Equal>(a: C, b: C) {
  require a == b

  claim b == a
}

proof fn is_transitive<C: Owned + Equal>(a: C, b: C, c: C) {
  require a == b, b == c

  claim a == c
}

pub proof fn equals_are_listed_alike<C: Owned + Equal>(listed: [C], a: C, b: C) {
  require a == b

  claim listed.find(a) == listed.find(b) and listed.has(a) == listed.has(b)

  is_symmetric(a, b)
  prove every each in listed { (each == a) == (each == b) } by {
    if each == a { is_transitive(each, a, b) }
    if each == b { is_transitive(each, b, a) }
  }
}

pub proof fn same_place_same_category<C: Owned + Equal>(listed: [C], a: C, b: C) {
  require listed.has(a), listed.has(b)

  claim (listed.find(a) == listed.find(b)) == (a == b)

  if a == b {
    equals_are_listed_alike(listed, a, b)
  } else if listed.find(a) is some(at) and listed.find(b) == at {
    is_symmetric(listed[at], a)
    is_transitive(a, listed[at], b)
  }
}

pub proof fn equals_meet_the_same<C: Owned + Equal>(
  condition: Condition<C>,
  a: Config<C>,
  b: Config<C>,
) {
  require a.values.get(condition.parent) == b.values.get(condition.parent)

  claim takes(a, condition.parent, condition.values) == takes(b, condition.parent, condition.values)

  if condition.values is :categories(listed)
      and a.values.get(condition.parent) is some(:category(x))
      and b.values.get(condition.parent) is some(:category(y)) {
    equals_are_listed_alike(listed, x, y)
  }
}

pub proof fn equals_itself<C: Owned + Equal>(settings: [Setting<C>], config: Config<C>) {
  require is_well_formed(settings, config)

  claim config == config

  prove every setting in settings {
    config.values.get(setting.name) == config.values.get(setting.name)
  } by {
    if setting.domain is :categories(listed)
        and config.values.get(setting.name) is some(:category(held)) {
      same_place_same_category(listed, held, held)
    }
  }
}
