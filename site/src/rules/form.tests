test "an entry in one field leaves the other as it is" {
  var form = Form {}
  form.set_booked(:surname("SMYTH"))
  form.set_passport(:given("John"))
  form.set_booked(:given("JON"))
  form.set_passport(:surname("Smith"))
  expect form.booked == Typed { surname: "SMYTH", given: "JON" }
  expect form.passport == Typed { surname: "Smith", given: "John" }
}
