// One experiment, and how results compare.

import ./config { Config }

// A failed trial had settings that gave no score. An abandoned one says nothing about its settings.
pub type Status = pending | scored(F64) | failed | abandoned

// Ids count up from 0, in the order that the trials were started.
pub data Trial<C: Owned> { id: Int, config: Config<C>, status: Status }

pub type Goal = minimize | maximize

// Turns a score into a number for which lower is better.
pub fn Goal.loss(self, score: F64) -> F64 {
  match self {
    :minimize => score
    :maximize => -score
  }
}
