// Claims that belong to no one function: that every call ends, rules that compare calls, that the
// proofs hold for awkward types of category, and a few promises in a user's own terms. This file is
// only here for its proofs, and users can't import it.

// This covers the whole package. It's here since in tuner.stet it makes `stet prove` report the
// invariants in generic code as not built.
must terminate

import random { Rng }
import ./src/validity { breaks, is_too_high, total_of }
import ./tuner { Limit, Scale, Setting, Space, Trial, Tuner }

pub type Report = score(F64) | failure | abandonment

// Returns whether the report was accepted.
fn send(edit study: Tuner<Text>, ran: Trial<Text>, report: Report) -> Bool {
  {
    match report {
      :score(score) => study.tell(ran, score)
      :failure => study.tell_failed(ran)
      :abandonment => study.abandon(ran)
    }
  } catch _ {
    return false
  }

  true
}

// Two reports with different ids get the same answers in either order, and leave the same tuner.
// Swapping neighbors in this way leads from any order to any other.
pub fn reports_commute(
  study: Tuner<Text>,
  a: Trial<Text>,
  for_a: Report,
  b: Trial<Text>,
  for_b: Report,
) -> ProofOnly<Bool> {
  require a.id != b.id

  claim result

  var one = copy study, other = copy study
  a_first = send(edit one, a, for_a)
  b_second = send(edit one, b, for_b)
  b_first = send(edit other, b, for_b)
  a_second = send(edit other, a, for_a)
  proof_only(a_first == a_second and b_first == b_second and identical(one, other))
}

// A suggestion depends on nothing but what a user can read from the tuner, and the random numbers.
pub fn same_history_same_suggestion(
  take one: Tuner<Text>,
  take other: Tuner<Text>,
  rng: Rng,
) -> ProofOnly<Bool> {
  proved require identical(one.space, other.space) and identical(one.trials, other.trials)
  proved require one.goal == other.goal and one.options == other.options

  claim result

  var first = one, second = other, first_rng = copy rng, second_rng = copy rng
  first_trial = first.ask(edit first_rng)
  second_trial = second.ask(edit second_rng)
  proof_only(identical(first_trial, second_trial) and identical(first_rng, second_rng))
}

// A category that holds a float needn't equal itself, so the proofs are checked for one of those
// too.
pub type Additive = plain | salt(F64)

// A user's release proves the package's claims again for their own type of category. That's hardest
// where values can be equal without being identical, and this has every such kind of part.
pub type Program =
  | soak(F32?, Text)
  | curve(List<F64>)
  | zones([F64; 3])
  | gases(Set<Text>)
  | doses(Map<Text, Int>)
  | ramps(Map<Text, List<(F64, Set<Int>)>>)
  | queue(Deque<F64>)

// Whatever its categories hold, a space is checked, and its suggestions are valid.
pub fn takes_any_category(
  settings: List<Setting<Program>>,
  limits: List<Limit<Program>>,
  rng: Rng,
) -> Bool {
  claim result

  space = Space.with_limits(settings, limits) catch _ { return true }
  var study = Tuner.new(space, :minimize), own_rng = copy rng
  config = study.ask(edit own_rng).config
  _ = study.add(config) catch _ { return false }
  true
}

// Whatever description was accepted, the range that the user wrote is the one that holds for the
// value that they read.
pub fn reads_within_range(
  take others: List<Setting<Additive>>,
  low: F64,
  high: F64,
  scale: Scale,
  rng: Rng,
) -> Bool {
  claim succeeds and result

  var settings = others, own_rng = copy rng
  settings.push(Setting.real("x", low, high, scale))
  space = Space.new(settings) catch _ { return true }
  var study = Tuner.new(space, :minimize)
  low <= study.ask(edit own_rng).config.real("x") <= high
}

// Whatever else is in the description, and whatever has been tried, a dial that moves 25 degrees at
// a time can be set to what's suggested.
pub fn can_set_the_dial(take study: Tuner<Additive>, high: Int, scale: Scale, rng: Rng) -> Bool {
  proved require any setting in study.space.settings {
    identical(setting, Setting<Additive>.integer("celsius", 900, high, scale, step: 25))
  }

  claim succeeds and result

  var own_study = study, own_rng = copy rng
  celsius = own_study.ask(edit own_rng).config.integer("celsius")
  900 <= celsius <= high and celsius % 25 == 0
}

// Whatever else is in the description, the kiln is never set hotter than the user allowed, give or
// take a billionth of a degree or two.
pub fn never_overheats(
  settings: List<Setting<Additive>>,
  take others: List<Limit<Additive>>,
  rng: Rng,
) -> Bool {
  claim result

  var limits = others, own_rng = copy rng
  limits.insert(0, Limit.at_most("kiln", [("celsius", 1.0)], 1200.0))
  space = Space.with_limits(settings, limits) catch _ { return true }
  var study = Tuner.new(space, :minimize)
  config = study.ask(edit own_rng).config
  celsius = config.real("celsius") catch _ { return true }
  prove not breaks(config, study.space.limits[0])
  prove identical(total_of(study.space.limits[0].terms[..0], config), 0.0)
  prove identical(total_of(study.space.limits[0].terms, config), 0.0 + 1.0 * celsius)
  prove not is_too_high(0.0 + 1.0 * celsius, 1200.0)
  celsius <= 1200.000000002
}
