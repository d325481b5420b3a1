// Suggests which settings to try next, when each experiment is slow or costly.

pub module

import ./src/config
import ./src/domain
import ./src/setting
import ./src/space

pub type Condition<C> = setting.Condition<C>

pub type Reals = domain.Reals

pub type Integers = domain.Integers

pub type Domain<C> = domain.Domain<C>

pub type Setting<C: Owned> = setting.Setting<C>
pub type Scale = domain.Scale
pub type Space<C: Owned> = space.Space<C>
pub type BadSetting = space.BadSetting
pub type Flaw = space.Flaw
pub type Config<C: Owned> = config.Config<C>
pub type Value<C: Owned> = config.Value<C>
pub type LookupError = config.LookupError
