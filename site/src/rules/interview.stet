// Decides what to ask about a call, and what to do once enough is known.
import ./booking { Booking, Change }
import ./compare { compare }
import ./comparison { Comparison }
import ./comparison_spec { has_whole_name }
import ./interview_spec {
  fee_due, guards_against_transfer, has_no_other_seat, history_questions, is_open,
  is_reached_by_corrections, is_reissue_due, is_repeat, needs_history, settles,
}
import ./name { Name }
import ./policy { Charge, Reason }
import ./ticket

// Another traveler on the same booking. `label` is their booked name.
pub data Companion { id: Int, number: Int, label: Text }

// The passport fits this companion's name too. The answer says whether they're booked with its date
// of birth.
pub data Clash { companion: Companion, is_same_date: Bool? = none }

pub type Question =
  | printed_name
  | companion_name(Companion)
  | companion_birth_date(Companion)
  | earlier_changes
  | original_name
  | reason
  | birth_date
  | partner_flight

pub type Explanation = documented(Reason) | undocumented

// The other questions are answered by the names, the clashes and the booking's history.
pub data Answers {
  explanation: Explanation? = none,
  has_same_birth_date: Bool? = none,
  has_partner_flight: Bool? = none,
}

pub data Call {
  booking: Booking,
  passport: Name,
  answers: Answers = Answers {},
  clashes: List<Clash> = [],
  // A companion whose booked name can't be read, and so might be the passport's holder.
  unread: Companion? = none,
}

pub type Mismatch = name | birth_date

// `restore` undoes an earlier change to a booking that was right to begin with.
pub type Remedy =
  | leave
  | rearrange
  | restore
  | respell
  | rename(Reason)
  | refuse(Mismatch)
  | already_booked(holder: Companion)

// `ticket` is the name to travel under, without its title. After a refusal, it's for a new booking.
pub data Ruling { remedy: Remedy, ticket: Name, charges: List<Charge> }

pub data Interview {
  // The passport against the booking as it stands, and against the original once that's known.
  now: Comparison,
  from_original: Comparison?,
  // Until there's a ruling, the last of these is waiting for its answer.
  asked: List<Question>,
  ruling: Ruling?,
}

pub fn Ruling.fee(self) -> Int { total(@charges) }

// A booking of several pays for one reissue, however many of its travelers need it.
pub fn Ruling.needs_reissue(self) -> Bool { @charges.has(:partner_reissue) }

pub fn Ruling.own_charges(self) -> List<Charge> { without_reissue(@charges) }

pub fn Ruling.own_fee(self) -> Int { total(@own_charges()) }

fn without_reissue(charges: [Charge]) -> List<Charge> {
  charges.filter(it => it != :partner_reissue)
}

fn total(charges: [Charge]) -> Int { charges.sum(charge => charge.dollars) }

pub fn conduct(call: Call) -> Interview {
  spec is_formatting = compare(call.booking.name, call.passport).changes() == 0
  spec is_alone = call.clashes.is_empty() and call.unread is none
  claim result.now == compare(call.booking.name, call.passport)
  claim result.from_original == call.booking.original().map(it => compare(it, call.passport))

  // Formatting never costs anything, and on a booking that was never changed, only the date of
  // birth can lead to a refusal.
  claim if is_formatting and result.ruling is some(ruling) { ruling.fee() == 0 }
  claim if is_formatting and call.booking.history == :unchanged and result.ruling is some(ruling) {
    ruling.remedy is :leave | :rearrange | :refuse(:birth_date) | :already_booked(_)
  }

  claim if is_alone and is_formatting and call.booking.history == :unchanged {
    remedy_due: Remedy = if result.now.layout == :straight { :leave } else { :rearrange }
    settles(call, result, remedy_due, history_questions(call, result.now))
  }

  // A move or a cut waits for the history.
  claim if is_formatting and needs_history(result.now) and call.booking.original() is none {
    (result.ruling?.remedy is none | some(:already_booked(_)))
      and if is_alone or result.now.layout == :straight {
        result.ruling is none and result.asked == history_questions(call, result.now)
      }
  }

  // If the fields are in order, the booking is left alone, unless corrections have led up to it.
  claim if is_formatting
      and result.now.layout == :straight
      and (has_whole_name(result.now) or call.booking.original() is not none)
      and not is_reached_by_corrections(call)
      and (is_alone
        or not result.now.has_joined_initial()
        or call.answers.has_same_birth_date != false) {
    settles(call, result, :leave, history_questions(call, result.now))
  }

  // One passport, one seat. No name is changed and no new booking is offered until every booked
  // name can be read, and each companion whom the passport fits is known to have another date of
  // birth.
  claim if result.ruling is some(ruling) and ruling.remedy is not (:leave | :already_booked(_)) {
    has_no_other_seat(call)
  }

  claim if result.ruling is some(ruling) and ruling.remedy is :already_booked(holder) {
    call.unread is none and call.clashes.has(Clash { companion: holder, is_same_date: true })
  }

  // PAULA's booking never goes to Paul Anthony unless they share a date of birth.
  claim if result.ruling is some(ruling) and ruling.remedy.accepts() {
    is_original_counted = ruling.remedy != :leave
    relies_on_initial = (is_formatting and result.now.has_joined_initial())
      or (is_original_counted and result.from_original?.has_joined_initial() == true)
    if relies_on_initial { call.answers.has_same_birth_date == true }
  }

  // A pasted line can only confirm a name, so nobody is charged or turned away over its letters.
  claim if call.passport.is_machine_read and result.ruling is some(ruling) {
    ruling.fee() == 0
      and ruling.remedy is :leave | :rearrange | :refuse(:birth_date) | :already_booked(_)
  }

  claim if call.passport.is_machine_read and not is_formatting {
    result.ruling is none and result.asked == [Question.printed_name]
  }

  claim if result.ruling is some(ruling) { guards_against_transfer(call, ruling.remedy) }
  claim if result.ruling?.remedy is some(:rename(_)) {
    call.answers.explanation is some(:documented(_))
  }

  // Whatever the remedy, a different name is only accepted with the same date of birth.
  claim if not is_formatting and result.ruling is some(ruling) and ruling.remedy.accepts() {
    call.answers.has_same_birth_date == true
  }

  claim if result.ruling is some(ruling) {
    ruling.fee() == fee_due(ruling.remedy, call, result.now, result.from_original)
  }

  // The $50 for a partner flight is all that a traveler can share with the others.
  claim if result.ruling is some(ruling) {
    ruling.fee() == ruling.own_fee() + (if ruling.needs_reissue() { 50 } else { 0 })
      and ruling.needs_reissue() == is_reissue_due(ruling.remedy, call, result.now)
  }

  // The name to enter is the passport's, and a new name or a new booking has all of it.
  claim if result.ruling is some(ruling) and ruling.remedy is not :already_booked(_) {
    ticket.is_name_of(ruling.ticket, call.passport, ruling.remedy is :rename(_) | :refuse(_))
  }

  // A first slip of the spelling is put right, and costs nothing unless a partner is involved.
  claim if call.booking.history == :unchanged
      and not is_formatting
      and result.now.is_small()
      and not call.passport.is_machine_read
      and has_no_other_seat(call)
      and call.answers.has_same_birth_date == true
      and call.answers.has_partner_flight == false {
    result.ruling is some(ruling) and ruling.remedy == :respell and ruling.charges.is_empty()
  }

  // Nobody pays for a repeat on a booking that was never changed, or on a guess about a partner.
  claim if result.ruling is some(ruling) and ruling.charges.has(:repeat_correction) {
    call.booking.history is :changed(_)
  }

  claim if result.ruling is some(ruling) and ruling.remedy is :respell | :rename(_) {
    call.answers.has_partner_flight is not none
  }

  // Whatever the names are, the interview only ever waits for a question that it has asked.
  claim terminates
  claim never panics except ["deep recursion"]
  claim result.asked.size <= 5 + call.clashes.size
  claim if result.ruling is none { result.asked.last() is some(last) and is_open(call, last) }

  now = compare(call.booking.name, call.passport)
  from_original = call.booking.original().map(original => {
    if original == call.booking.name { now } else { compare(original, call.passport) }
  })

  var asked = List<Question>()
  remedy = inquire(call, now, from_original, edit asked)
  prove if remedy is some(:rearrange | :restore | :respell) {
    from_original is some(counted) and counted.is_small()
  }

  ruling = remedy.map(chosen => Ruling {
    remedy: chosen,
    ticket: ticket_for(chosen, call, now),
    charges: charges_for(chosen, call, now, from_original),
  })

  Interview { now, from_original, asked, ruling }
}

// Each `try` stops the interview at a question that has no answer yet.
fn inquire(
  call: Call,
  now: Comparison,
  from_original: Comparison?,
  edit asked: List<Question>,
) -> Remedy? {
  proved require from_original == call.booking.original().map(it => compare(it, call.passport))
  proved require now == compare(call.booking.name, call.passport) and asked.is_empty()
  proved require if now.changes() == 0 { has_whole_name(now) != now.cuts_more_than_middle_names() }
  claim if result is none { asked.last() is some(last) and is_open(call, last) }
  claim if result is some(remedy) { guards_against_transfer(call, remedy) }
  claim if result is some(:respell | :rename(_)) { call.answers.has_partner_flight is not none }
  claim asked.size <= 5 + call.clashes.size

  if awaits_printed_name(call.passport, now, edit asked) { return none }

  // The history comes first if it decides whether a match stands, or calls for the printed name.
  is_left = may_be_left(call, now, from_original)
  opens_with_history = if is_left {
    now.cuts_more_than_middle_names()
  } else {
    now.matches_in_place() or (from_original is some(it) and needs_printed_name(call.passport, it))
  }

  if opens_with_history { _ = try ask_history(call, from_original, edit asked) }
  if is_left { return confirm_match(call, now, edit asked) }
  if from_original is some(it) and awaits_printed_name(call.passport, it, edit asked) {
    return none
  }

  // No name is changed without its history, but the companions may make that needless.
  if try find_seat(call, edit asked) is :taken(holder) { return :already_booked(holder) }
  counted = try ask_history(call, from_original, edit asked)
  choose_change(call, now, counted, edit asked)
}

// Whether the booking matches as it stands, going by what's known of its history so far.
fn may_be_left(call: Call, now: Comparison, from_original: Comparison?) -> Bool {
  proved require now == compare(call.booking.name, call.passport)
  proved require from_original == call.booking.original().map(it => compare(it, call.passport))
  claim result == (now.matches_in_place() and not is_reached_by_corrections(call))

  if not now.matches_in_place() { return false }

  // Once ALEX has been corrected to ALEXAND, it may fill the line and pass for Alexandrina.
  is_far = from_original?.is_small() == false
  if not is_far { return true }
  if call.booking.last_change is some(change) { return change == :documented }

  // JEAN PIERRE has only gained a middle name, unless it stands for Jean-Pierre.
  change_between(call.booking.original(), now.booked_with_hyphens())?.is_small() != true
}

// Only the date of birth beside a joined initial can still rule out a booking that may be left.
fn confirm_match(call: Call, now: Comparison, edit asked: List<Question>) -> Remedy? {
  remedy = try confirmed(:leave, [now], call.answers, edit asked)
  if remedy != :leave and try find_seat(call, edit asked) is :taken(holder) {
    return :already_booked(holder)
  }

  remedy
}

// `counted` compares the passport with the name first booked.
fn choose_change(
  call: Call,
  now: Comparison,
  counted: Comparison,
  edit asked: List<Question>,
) -> Remedy? {
  proved require call.booking.original() is some(original)
    and compare(original, call.passport) == counted
  proved require now == compare(call.booking.name, call.passport)
  claim if result is none { asked.last() is some(last) and is_open(call, last) }
  claim result is not some(:leave | :already_booked(_))
  claim if result is some(remedy) { guards_against_transfer(call, remedy) }
  claim if result is some(:respell | :rename(_)) { call.answers.has_partner_flight is not none }
  claim asked.size <= old asked.size + 3

  is_formatting = now.changes() == 0
  if is_formatting and counted.is_small() {
    return confirmed(:rearrange, [now, counted], call.answers, edit asked)
  }

  // The original may have been a slip that happens to be someone else's name.
  if counted.changes() == 0 {
    return for_same_birth_date(:restore, call.answers, edit asked)
  }

  var remedy = Remedy.respell
  if not counted.is_small() {
    asked.push(:reason)
    :documented(reason) = try accepted(call.answers.explanation, counted) else return :refuse(:name)
    remedy = :rename(reason)
  }

  asked.push(:birth_date)
  if not try call.answers.has_same_birth_date { return :refuse(:birth_date) }

  asked.push(:partner_flight)
  _ = try call.answers.has_partner_flight
  remedy
}

// Even a cut or a move needs the history, since an earlier agent may have taken the first step.
// Enough moves would turn RONALD into ARNOLD.
fn ask_history(call: Call, from_original: Comparison?, edit asked: List<Question>) -> Comparison? {
  asked.append(history_still_to_ask(call.booking.history is :changed(_), asked))
  from_original
}

// Returns the questions about a booking's history, less any that are already among `asked`.
pub fn history_still_to_ask(was_changed: Bool, asked: [Question]) -> List<Question> {
  claim if asked.is_empty() and was_changed {
    result == [Question.earlier_changes, Question.original_name]
  }

  claim if asked.is_empty() and not was_changed { result == [Question.earlier_changes] }

  var questions = List<Question>()
  if not asked.has(:earlier_changes) { questions.push(:earlier_changes) }
  if was_changed and not asked.has(:original_name) { questions.push(:original_name) }
  questions
}

// Returns what was asked, with the history where `inquire` would have put it if it had been needed.
pub fn Interview.asked_with_history(self, was_changed: Bool) -> List<Question> {
  history = history_still_to_ask(was_changed, @asked)
  if @now.matches_in_place() { history + @asked } else { @asked + history }
}

type OtherSeat = not_found | taken(holder: Companion)

// Finds out whether the passport's holder is already on the booking.
fn find_seat(call: Call, edit asked: List<Question>) -> OtherSeat? {
  claim (result is some(:not_found)) == has_no_other_seat(call)
  claim if result is some(:taken(holder)) {
    call.unread is none and call.clashes.has(Clash { companion: holder, is_same_date: true })
  }

  claim if result is none { asked.last() is some(last) and is_open(call, last) }
  claim asked.size <= old asked.size + max(call.clashes.size, if result is none { 1 } else { 0 })
  claim if call.clashes.is_empty() and call.unread is none { asked == old asked }
  claim asked.has(:earlier_changes) == (old asked).has(:earlier_changes)
  claim asked.has(:original_name) == (old asked).has(:original_name)
  claim terminates
  claim never panics

  if call.unread is some(companion) {
    asked.push(:companion_name(companion))
    return none
  }

  // One yes settles it, even if a companion who's listed earlier hasn't been asked about.
  is_settled = call.clashes.any(clash => clash.is_same_date == true)
  for clash in call.clashes {
    if is_settled and clash.is_same_date is none { continue }
    asked.push(:companion_birth_date(clash.companion))
    if try clash.is_same_date { return :taken(clash.companion) }
  }

  :not_found
}

// A letter that's counted against a pasted line may only be that line's spelling of an accent, or
// be there because the line was cut or misread.
fn needs_printed_name(passport: Name, comparison: Comparison) -> Bool {
  comparison.changes() > 0 and passport.is_machine_read
}

fn awaits_printed_name(passport: Name, comparison: Comparison, edit asked: List<Question>) -> Bool {
  is_in_doubt = needs_printed_name(passport, comparison)
  if is_in_doubt { asked.push(:printed_name) }
  is_in_doubt
}

// PAULA may be someone other than Paul Anthony, so a remedy that rests on a joined initial needs
// the same date of birth.
fn confirmed(
  remedy: Remedy,
  grounds: [Comparison],
  answers: Answers,
  edit asked: List<Question>,
) -> Remedy? {
  if not grounds.any(comparison => comparison.has_joined_initial()) { return remedy }
  for_same_birth_date(remedy, answers, edit asked)
}

fn for_same_birth_date(remedy: Remedy, answers: Answers, edit asked: List<Question>) -> Remedy? {
  asked.push(:birth_date)
  if try answers.has_same_birth_date { remedy } else { :refuse(:birth_date) }
}

// A marriage or a divorce can't explain a different first name.
pub fn reasons_to_offer(counted: Comparison) -> List<Reason> {
  claim every reason: Reason {
    result.has(reason) == (reason is not (:marriage | :divorce) or counted.keeps_first_name())
  }

  keeps_first_name = counted.keeps_first_name()
  Reason.all.filter(reason => keeps_first_name or not reason.needs_first_name)
}

fn accepted(explanation: Explanation?, counted: Comparison) -> Explanation? {
  claim result is none or result == explanation
  claim (result is none)
    == (explanation is none
      or (explanation is some(:documented(:marriage | :divorce))
        and not counted.keeps_first_name()))

  if explanation is some(:documented(reason)) and not reasons_to_offer(counted).has(reason) {
    return none
  }

  explanation
}

fn ticket_for(remedy: Remedy, call: Call, now: Comparison) -> Name {
  match remedy {
    :leave | :rearrange | :restore | :respell => ticket.corrected(call.passport, now)
    :rename(_) | :refuse(_) => ticket.afresh(call.passport)
    :already_booked(_) => call.booking.name
  }
}

fn charges_for(
  remedy: Remedy,
  call: Call,
  now: Comparison,
  from_original: Comparison?,
) -> List<Charge> {
  claim total(result) == fee_due(remedy, call, now, from_original)
  claim result.has(:partner_reissue) == is_reissue_due(remedy, call, now)
  claim total(result)
    == total(without_reissue(result)) + (if result.has(:partner_reissue) { 50 } else { 0 })
  claim if result.has(:repeat_correction) { from_original is some(counted) and counted != now }
  claim if remedy == :respell
      and from_original == some(now)
      and call.answers.has_partner_flight == false {
    result.is_empty()
  }

  if now.changes() == 0 or remedy is not (:respell | :rename(_)) { return [] }

  var charges = List<Charge>()
  if remedy == :respell and was_respelled(call.booking, now, from_original) {
    charges.push(:repeat_correction)
  }

  if remedy is :rename(_) { charges.push(:documented_change) }
  if call.answers.has_partner_flight == true { charges.push(:partner_reissue) }
  charges
}

// Only a booking's formatting was changed if its original needs the same edits as it does, or if
// the original would match a passport in its present name.
fn was_respelled(booking: Booking, now: Comparison, from_original: Comparison?) -> Bool {
  claim result == is_repeat(booking, now, from_original)

  counted = from_original else return false
  if counted.edits().sorted() == now.edits().sorted() { return false }
  change_between(booking.original(), booking.name) is some(change) and change.changes() > 0
}

// Compares the original with a passport in the booking's present name.
fn change_between(original: Name?, present: Name) -> Comparison? {
  compare(try original, try present.as_passport())
}

// Whether the passport's holder gets this seat.
pub fn Remedy.accepts(self) -> Bool { self is not (:refuse(_) | :already_booked(_)) }

// Returns none if the booked name stays as it is.
pub fn Remedy.change(self) -> Change? {
  match self {
    :rename(_) => :documented
    :rearrange | :restore | :respell => :undocumented
    :leave | :refuse(_) | :already_booked(_) => none
  }
}
