// A limit on several settings together, as the user describes it. Nothing is checked until it's put
// in a Space.

import ./config { Config }
import ./setting { Condition }
import ./validity { breaks, is_too_high, total_of }

// Adds this weight times the setting's value to a limit's total.
pub data Term { setting: Text, weight: F64 }

// A limit applies while all of its conditions hold, and so always if it has none.
pub type Limit<C: Owned> {
  pub readonly name: Text,
  pub readonly terms: List<Term>,
  pub readonly maximum: F64,
  pub readonly conditions: List<Condition<C>>,
}

// Keeps a weighted sum of integer or real settings to a maximum. Each pair is a setting's name and
// its weight.
pub fn Limit.at_most(
  name: Str,
  weights: [(Text, F64)],
  maximum: F64,
  take when: List<Condition<C>> = [],
) -> Limit<C> {
  claim result.name == name and identical(result.conditions, old when)
  claim identical(result.maximum, maximum) and result.terms.size == weights.size
  claim every at, term in result.terms {
    term.setting == weights[at].0 and identical(term.weight, weights[at].1)
  }

  terms = weights.map(pair => Term { setting: pair.0, weight: pair.1 })
  Limit { name, terms, maximum, conditions: when }
}

pub fn Limit.is_broken_by<C: Owned + Equal>(self, config: Config<C>) -> Bool {
  claim result == breaks(config, self)

  @applies_to(config) and @is_passed_by(@total(config))
}

pub fn Limit.applies_to<C: Owned + Equal>(self, config: Config<C>) -> Bool {
  @conditions.all(condition => condition.holds_for(config))
}

// An inactive setting counts as 0.
pub fn Limit.total(self, config: Config<C>) -> F64 {
  claim identical(result, total_of(@terms, config))

  var total = 0.0
  for term in @terms {
    total += term.weight * (config.values.get(term.setting)?.number() else 0.0)
  }

  total
}

// This subtracts, since adding the leeway to the maximum could overflow.
internal fn Limit.is_passed_by(self, total: F64) -> Bool {
  claim result == is_too_high(total, @maximum)

  not total.is_finite() or total - @maximum > @leeway()
}

// How far a total may pass the maximum, so that rounding is forgiven.
internal fn Limit.leeway(self) -> F64 { @maximum / 1e12 }
