type Flux = borax | soda

fn recipe() -> Config<Flux> {
  var values = Map<Text, Value<Flux>>()
  values["flux"] = :category(:soda)
  values["coats"] = :integer(3)
  values["hours"] = :real(1.5)
  Config { values }
}

test "a value is read as its own kind" {
  expect recipe().category("flux") == :soda
  expect recipe().integer("coats") == 3
  expect recipe().real("hours") == 1.5
  expect recipe().has("hours") and not recipe().has("minutes")
}

test "a missing name or the wrong kind is a failure" {
  expect recipe().category("glaze") fails :absent("glaze")
  expect recipe().integer("glaze") fails :absent("glaze")
  expect recipe().real("glaze") fails :absent("glaze")
  expect recipe().category("coats") fails :wrong_kind("coats")
  expect recipe().integer("hours") fails :wrong_kind("hours")
  expect recipe().real("coats") fails :wrong_kind("coats")
}

test "a failed lookup says why, and for which setting" {
  expect "{LookupError.absent("glaze")}" == "there's no active setting called glaze"
  expect "{LookupError.wrong_kind("coats")}" == "the setting coats has another kind of value"
}

expect recipe().summary() == "flux=soda coats=3 hours=1.5"
