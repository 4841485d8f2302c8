// The note that the agent pastes into the booking's record, so that the next agent has the
// original.
import ./advice { Advice, advice_for }
import ./bill { Bill, bill_for, new_fare_label, reissue_label }
import ./columns { findings }
import ./interview { Call, Interview }
import ./party { Traveler }
import ./policy { Charge }

// Returns none until there's a total.
pub fn write(travelers: [Traveler], has_several: Bool) -> Text? {
  bill = try bill_for(travelers)
  var parts = List<Text>()
  for at, traveler in travelers {
    advice = advice_for(traveler, has_several) else continue
    note = about_one(try traveler.call, try traveler.interview, advice)
    if not has_several { return note }
    share = bill.shares[at] else panic("everybody with an outcome has a share")
    parts.push("Traveler {traveler.number}\n{note}\nShare: ${share}")
  }

  parts.push(about_all(travelers, bill))
  parts.join("\n\n")
}

fn about_all(travelers: [Traveler], bill: Bill) -> Text {
  var lines = travelers
    .filter(it => not it.is_checked() and not it.form.is_empty())
    .map(it => "Not checked: traveler {it.number}, {it.form.label()}")
  if bill.has_reissue {
    lines.push("{reissue_label}: ${Charge.partner_reissue.dollars}")
  }

  lines.push("Total: ${bill.total}")
  for name in bill.new_fares { lines.push("{new_fare_label}: {name}") }
  lines.join("\n")
}

fn about_one(call: Call, interview: Interview, advice: Advice) -> Text {
  var lines: List<Text> = [
    "{advice.verdict.label}: {advice.headline}",
    "Booked as: {call.booking.name.line()}",
  ]
  formatting = findings(interview.now).map(finding => copy finding.heading)
  if not formatting.is_empty() { lines.push("Not counted: {formatting.join(", ")}") }
  if call.booking.original() is some(original) and interview.from_original is some(counted) {
    lines.push("First booked as: {original.line()}")
    lines.push("Letters changed from that: {counted.changes()}")
  }

  lines.push(
    if advice.line is some(line) { "{advice.instruction}: {line}" } else { advice.instruction }
  )
  lines.extend(advice.notes)
  lines.push("Proof: {advice.proof_in_words()}")
  lines.push("Fee: {advice.fee}")
  lines.join("\n")
}
