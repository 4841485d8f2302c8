// Decides what to ask about a call, and what to do once enough is known.
import ./booking { Booking }
import ./compare { Comparison, compare }
import ./name { Name }
import ./policy { Charge, Reason }
import ./ticket

pub type Question = earlier_changes | original_name | reason | birth_date | partner_flight

pub type Explanation = documented(Reason) | undocumented

// The first two questions are answered by the booking's history.
pub data Answers {
  explanation: Explanation? = none,
  has_same_birth_date: Bool? = none,
  has_partner_flight: Bool? = none,
}

pub data Call { booking: Booking, passport: Name, answers: Answers = Answers {} }

pub type Mismatch = name | birth_date

// `restore` undoes an earlier change to a booking that was right to begin with.
pub type Remedy = leave | rearrange | restore | respell | rename(Reason) | refuse(Mismatch)

// `ticket` is the name to travel under. After a refusal, that's on a new booking.
pub data Ruling { remedy: Remedy, ticket: Name, charges: List<Charge> }

pub data Interview {
  // The passport against the booking as it stands, and against the original once that's known.
  now: Comparison,
  from_original: Comparison?,
  // Until there's a ruling, the last of these is waiting for its answer.
  asked: List<Question>,
  ruling: Ruling?,
}

pub fn Ruling.fee(self) -> Int { @charges.sum(charge => charge.dollars) }

pub fn conduct(call: Call) -> Interview {
  now = compare(call.booking.name, call.passport)
  from_original = call.booking.original().map(original => compare(original, call.passport))
  var asked = List<Question>()
  remedy = formatting_remedy(call, now) else inquire(call, now, from_original, edit asked)
  ruling = remedy.map(chosen => Ruling {
    remedy: chosen,
    ticket: ticket_for(chosen, call, now),
    charges: charges_for(chosen, call, now, from_original),
  })

  Interview { now, from_original, asked, ruling }
}

// Moving words between fields is safe whatever the booking's history. But if that also brings back
// letters that were cut off, they have to be checked against the original like any others.
fn formatting_remedy(call: Call, now: Comparison) -> Remedy? {
  if now.changes() > 0 { return none }
  if now.layout == :straight { return :leave }
  only_moves = ticket.adds_no_letters(ticket.corrected(call.passport, now), call.booking.name)
  if only_moves { :rearrange } else { none }
}

// Each `try` stops the interview at a question that has no answer yet.
fn inquire(
  call: Call,
  now: Comparison,
  from_original: Comparison?,
  edit asked: List<Question>,
) -> Remedy? {
  asked.push(:earlier_changes)
  if call.booking.history is :changed(_) { asked.push(:original_name) }
  counted = try from_original
  is_formatting = now.changes() == 0
  if is_formatting and counted.is_small() { return :rearrange }
  if counted.changes() == 0 { return :restore }

  var remedy = Remedy.respell
  if not counted.is_small() {
    asked.push(:reason)
    :documented(reason) = try accepted(call.answers.explanation, counted) else return :refuse(:name)
    remedy = :rename(reason)
  }

  asked.push(:birth_date)
  if not try call.answers.has_same_birth_date { return :refuse(:birth_date) }

  asked.push(:partner_flight)
  _ = try call.answers.has_partner_flight
  remedy
}

// A marriage or a divorce can't explain a different first name.
pub fn reasons_to_offer(counted: Comparison) -> List<Reason> {
  Reason.all.filter(reason => counted.keeps_first_name() or not reason.is_surname_only)
}

fn accepted(explanation: Explanation?, counted: Comparison) -> Explanation? {
  if explanation is some(:documented(reason)) and not reasons_to_offer(counted).has(reason) {
    return none
  }

  explanation
}

fn ticket_for(remedy: Remedy, call: Call, now: Comparison) -> Name {
  match remedy {
    :leave => call.booking.name
    :rearrange | :restore | :respell => ticket.corrected(call.passport, now)
    :rename(_) | :refuse(_) => ticket.afresh(call.passport)
  }
}

fn charges_for(
  remedy: Remedy,
  call: Call,
  now: Comparison,
  from_original: Comparison?,
) -> List<Charge> {
  if now.changes() == 0 or remedy is not (:respell | :rename(_)) { return [] }

  // If the original needs the same edits as the booking does, only its formatting was changed.
  was_respelled =
    from_original is some(counted) and counted.edits().sorted() != now.edits().sorted()
  var charges = List<Charge>()
  if remedy == :respell and was_respelled { charges.push(:repeat_correction) }
  if remedy is :rename(_) { charges.push(:documented_change) }
  if call.answers.has_partner_flight == true { charges.push(:partner_reissue) }
  charges
}

// Returns the booking as it stands once the ruling has been carried out.
pub fn Ruling.applied_to(self, booking: Booking) -> Booking {
  if @remedy is :leave | :refuse(_) { booking } else { booking.renamed(@ticket) }
}
