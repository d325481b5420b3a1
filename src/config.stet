// A configuration: the values that one experiment is run with.

// C is the user's own type of category.
pub type Value<C: Owned> = integer(Int) | real(F64) | category(C)

// Returns none for a category.
internal fn Value.number(self) -> F64? {
  match self {
    :integer(number) => F64(number)
    :real(number) => number
    :category(_) => none
  }
}

// Maps each active setting's name to its value. An inactive setting has no entry.
pub data Config<C: Owned> { values: Map<Text, Value<C>> }

// Each case holds the name that was looked up.
pub type LookupError = absent(Text) | wrong_kind(Text)

pub LookupError is Shown {
  fn text(self) -> Text {
    match self {
      :absent(name) => "there's no active setting called {name}"
      :wrong_kind(name) => "the setting {name} has another kind of value"
    }
  }
}

// Whether the setting is active in this configuration.
pub fn Config.has(self, name: Str) -> Bool {
  claim result == (@values.get(name) is not none)

  @values.has(name)
}

// These three fail where they could return none, so that a misspelled name doesn't quietly give
// every experiment the caller's fallback value.
pub fn Config.integer(self, name: Str) -> Int fails LookupError {
  claim if @values.get(name) is some(:integer(held)) {
    succeeds and identical(result, held)
  } else {
    fails
  }

  value = @values.get(name) else fail :absent(name)
  :integer(number) = value else fail :wrong_kind(name)
  number
}

pub fn Config.real(self, name: Str) -> F64 fails LookupError {
  claim if @values.get(name) is some(:real(held)) {
    succeeds and identical(result, held)
  } else {
    fails
  }

  value = @values.get(name) else fail :absent(name)
  :real(number) = value else fail :wrong_kind(name)
  number
}

pub fn Config.category<C: Owned + Copy>(self, name: Str) -> C fails LookupError {
  claim if @values.get(name) is some(:category(held)) {
    succeeds and identical(result, held)
  } else {
    fails
  }

  value = @values.get(name) else fail :absent(name)
  :category(category) = value else fail :wrong_kind(name)
  category
}

// Gives a line such as "flux=soda coats=3". This isn't a line for Shown, since that would stop
// users from saving a Config as JSON or in any other format.
pub fn Config.summary<C: Owned + Shown>(self) -> Text {
  @values.map((name, value) => "{name}={value_text(value)}").join(" ")
}

fn value_text<C: Owned + Shown>(value: Value<C>) -> Text {
  match value {
    :integer(number) => "{number}"
    :real(number) => "{number}"
    :category(category) => "{category}"
  }
}
