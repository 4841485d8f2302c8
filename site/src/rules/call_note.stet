// The note that the agent pastes into the booking's record, so that the next agent has the
// original.
import ./advice { Advice }
import ./columns { findings }
import ./interview { Call, Interview }

pub fn write(call: Call, interview: Interview, advice: Advice) -> Text {
  var lines: List<Text> = [
    "{advice.verdict.label}: {advice.headline}",
    "Booked as: {call.booking.name.line()}",
  ]
  formatting = findings(interview.now).map(finding => copy finding.heading)
  if not formatting.is_empty() { lines.push("Not counted: {formatting.join(", ")}") }
  if call.booking.original() is some(original) and interview.from_original is some(counted) {
    lines.push("First booked as: {original.line()}")
    lines.push("Letters changed from that: {counted.changes()}")
  }

  lines.push(
    if advice.line is some(line) { "{advice.instruction}: {line}" } else { advice.instruction }
  )
  lines.extend(advice.notes)
  lines.push("Proof: {if advice.proof.is_empty() { "None" } else { advice.proof.join("; ") }}")
  lines.push("Fee: {advice.fee}")
  lines.join("\n")
}
