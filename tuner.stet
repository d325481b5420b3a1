// Suggests which settings to try next, when each experiment is slow or costly.

pub module

import ./src/config

pub type Config<C: Owned> = config.Config<C>
pub type Value<C: Owned> = config.Value<C>
pub type LookupError = config.LookupError
