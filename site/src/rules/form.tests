test "an entry in one field leaves the other as it is" {
  var form = Form {}
  form.enter(:booked(:surname("SMYTH")))
  form.enter(:passport(:given("John")))
  form.enter(:booked(:given("JON")))
  form.enter(:passport(:surname("Smith")))
  expect form.booked == Typed { surname: "SMYTH", given: "JON" }
  expect form.passport == Typed { surname: "Smith", given: "John" }
}
