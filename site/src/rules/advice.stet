// Puts a ruling into words for the agent and the caller.
import ./comparison { Comparison }
import ./interview { Call, Remedy, Ruling }
import ./name { spaced }
import ./party { Traveler }
import ./policy { Charge, line_room, surname_room }
import ./readback { Passage, read_back, reads_out }
import ./ticket

pub table Verdict | label: Str {
  formatting      | "Formatting"
  correction      | "Correction"
  stranger        | "Another traveler"
}

pub data Advice {
  verdict: Verdict,
  headline: Text,
  // What to do with `line`, which is the name as the booking should have it. There's none for a
  // passport that's already on the booking.
  instruction: Text,
  line: Text?,
  notes: List<Text>,
  proof: List<Text>,
  fee: Text,
  charges: List<Charge>,
  script: Text,
  readback: List<Passage>,
}

pub fn Advice.proof_in_words(self) -> Text {
  if @proof.is_empty() { "None" } else { @proof.join("; ") }
}

table summary(remedy: Remedy) -> (Verdict, Str, Str) {
  :leave             => (:formatting, "No change is needed", "Leave the booking as")
  :rearrange         => (:formatting, "Put the names in the right fields", "Enter the name as")
  :restore           => (:correction, "Undo the earlier change", "Enter the name as")
  :respell           => (:correction, "Correct the spelling", "Enter the name as")
  :rename(_)         => (:correction, "Change the name, once you have proof", "Enter the name as")
  :refuse(_)         => (:stranger, "This booking can’t be transferred", "Offer a new booking for")
  :already_booked(_) => (:stranger, "This passport is already on the booking", "Change nothing")
}

pub fn advice_for(traveler: Traveler, is_one_of_several: Bool) -> Advice? {
  interview = try traveler.interview
  advise(try traveler.call, try interview.ruling, interview.now, is_one_of_several)
}

// Says in a few words how far a traveler has got.
pub fn standing(traveler: Traveler) -> Text {
  if traveler.ruling() is some(ruling) { return summary(ruling.remedy).1 }
  if traveler.is_checked() { "Waiting" } else { "Not checked" }
}

pub fn verdict_for(traveler: Traveler) -> Verdict? { summary(try traveler.ruling()?.remedy).0 }

fn advise(call: Call, ruling: Ruling, now: Comparison, is_one_of_several: Bool) -> Advice {
  // The agent is shown the fee that's due, and nothing else. A shared reissue is on the summary.
  spec is_shared = is_one_of_several and ruling.needs_reissue()
  claim result.charges == if is_shared { ruling.own_charges() } else { ruling.charges }
  claim if ruling.remedy is not :refuse(_) and not is_shared {
    if ruling.fee() == 0 { result.fee == "None" } else { result.fee == "${ruling.fee()}" }
  }

  claim if ruling.remedy is not :refuse(_) and is_shared {
    if ruling.own_fee() == 0 {
      result.fee == "Only the booking’s reissue"
    } else {
      result.fee == "${ruling.own_fee()}, plus the booking’s reissue"
    }
  }

  // No letter is changed on the caller's word alone.
  claim if ruling.remedy is not (:leave | :rearrange | :refuse(_) | :already_booked(_)) {
    result.proof.has("Passport photo page")
  }

  // The agent enters the ticket's name, and reads the same name back.
  claim ruling.remedy is :leave | :already_booked(_)
    or result.line == "{spaced(ruling.ticket.surname)}/{spaced(ruling.ticket.given)}"
  claim if ruling.remedy is :already_booked(_) {
    result.line is none and result.readback.is_empty()
  } else {
    reads_out(result.readback, ruling.ticket, call.passport.is_single())
  }

  (verdict, headline, instruction) = summary(ruling.remedy)
  shares_reissue = is_one_of_several and ruling.needs_reissue()
  is_already_booked = ruling.remedy is :already_booked(_)
  name = if ruling.remedy == :leave { call.booking.name } else { ruling.ticket }
  Advice {
    verdict,
    headline,
    instruction,
    line: if is_already_booked { none } else { name.line() },
    notes: notes(call, ruling),
    proof: proof_needed(call, ruling.remedy),
    fee: fee_in_words(ruling, shares_reissue),
    charges: if shares_reissue { ruling.own_charges() } else { ruling.charges },
    script: script(ruling, price_in_words(ruling, shares_reissue)),
    readback: if is_already_booked { [] } else { read_back(call.passport, ruling, now) },
  }
}

fn notes(call: Call, ruling: Ruling) -> List<Text> {
  var found = List<Text>()
  if ruling.remedy == :leave { return found }
  if ruling.remedy is :already_booked(holder) {
    return ["It belongs to traveler {holder.number}, {holder.label}."]
  }

  if call.passport.is_single() {
    found.push("FNU only fills the spare field. The traveler has one name.")
  }

  if ticket.overflows(ruling.ticket) {
    found.push(
      "The system will cut this to {line_room} letters, with up to {surname_room} for the surname. That’s fine."
    )
  }

  if ruling.remedy is :rearrange | :restore {
    found.push("If a partner airline runs a flight, reissue the ticket at no charge.")
  } else if ruling.remedy is :respell | :rename(_) and call.answers.has_partner_flight == true {
    found.push("Reissue the ticket, so that the partner airline gets the new name.")
  }

  found
}

fn proof_needed(call: Call, remedy: Remedy) -> List<Text> {
  photo_page: Text = "Passport photo page"
  match remedy {
    :restore | :respell => [photo_page]
    :rename(reason) => {
      original = call.booking.original() else panic("a name is only changed from a known original")
      [photo_page, "{reason.document} that shows the name first booked, {original.line()}"]
    }
    :leave | :rearrange | :refuse(_) | :already_booked(_) => []
  }
}

fn fee_in_words(ruling: Ruling, shares_reissue: Bool) -> Text {
  if ruling.remedy is :refuse(_) { return "A new fare" }
  if not shares_reissue {
    return if ruling.fee() == 0 { "None" } else { "${ruling.fee()}" }
  }

  if ruling.own_fee() == 0 { return "Only the booking’s reissue" }
  "${ruling.own_fee()}, plus the booking’s reissue"
}

fn price_in_words(ruling: Ruling, shares_reissue: Bool) -> Text {
  // Nobody who needs the reissue is told that there's no charge.
  claim if ruling.needs_reissue() { result != "There’s no charge." }

  if ruling.fee() == 0 { return "There’s no charge." }
  if not shares_reissue { return "It will cost ${ruling.fee()}." }
  own: Text = if ruling.own_fee() == 0 { "" } else { "${ruling.own_fee()}, plus " }
  "It will cost {own}one ${Charge.partner_reissue.dollars} reissue for the whole booking."
}

fn script(ruling: Ruling, price: Str) -> Text {
  match ruling.remedy {
    :leave => "Your booking matches your passport. Any difference is only how our system writes names, so you can travel as you are."
    :rearrange => "Your names are in the wrong boxes, and I’ll move them now. {price}"
    :restore => "Your name was right when you booked, so I can put it back once I’ve seen your passport’s photo page. {price}"
    :respell => "I can correct the spelling once I’ve seen your passport. {price}"
    :rename(_) => "I can change the name once I’ve seen both documents. {price}"
    :refuse(:name) => "That name is too different from the one first booked, and without a document I have to treat it as another traveler’s. I can help with a new booking."
    :refuse(:birth_date) => "The name and the date of birth both differ, so I have to treat this as another traveler. I can help with a new booking."
    :already_booked(holder) => "That passport already has a seat on this booking, as {holder.label}, so I can’t use it for another traveler."
  }
}
