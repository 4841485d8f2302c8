// Says what an interview has to ask and rule, for the claims about `conduct`. None of this is run.
import ./booking { Booking }
import ./compare { compare }
import ./comparison { Comparison }
import ./comparison_spec { has_whole_name }
import ./interview { Call, Clash, Explanation, Interview, Question, Remedy }
import ./name { Name }
import ./policy { Reason }

// A booking takes a new name only if that's close to the original, or a document explains it.
// Until the original is known, it can only be left alone, for a name that it has in full.
pub spec fn guards_against_transfer(call: Call, remedy: Remedy) -> Bool {
  is_near_original =
    call.booking.original() is some(original) and compare(original, call.passport).is_small()
  now = compare(call.booking.name, call.passport)
  is_same_person = call.answers.has_same_birth_date == true
  match remedy {
    :leave => now.changes() == 0
      and not is_reached_by_corrections(call)
      and (has_whole_name(now) or call.booking.original() is not none)
    :rearrange => now.changes() == 0 and is_near_original
    :restore | :respell => is_near_original and is_same_person
    :rename(reason) => is_same_person
      and call.answers.explanation == some(Explanation.documented(reason))
      and could_explain(call, reason)
    :refuse(_) | :already_booked(_) => true
  }
}

pub spec fn has_no_other_seat(call: Call) -> Bool {
  call.unread is none and every clash in call.clashes { clash.is_same_date == false }
}

pub spec fn needs_history(now: Comparison) -> Bool {
  now.layout != :straight or not has_whole_name(now)
}

// What formatting asks about the booking's history.
pub spec fn history_questions(call: Call, now: Comparison) -> [Question] {
  if not needs_history(now) { return [] }
  if call.booking.history is :changed(_) {
    [:earlier_changes, :original_name]
  } else {
    [:earlier_changes]
  }
}

// The remedy follows from these questions alone, or with the date of birth if an initial is joined
// on.
pub spec fn settles(
  call: Call,
  interview: Interview,
  remedy: Remedy,
  questions: [Question],
) -> Bool {
  if not interview.now.has_joined_initial() {
    return interview.asked == questions and interview.ruling?.remedy == some(remedy)
  }

  interview.asked == questions + [Question.birth_date] and match call.answers.has_same_birth_date {
    some(true) => interview.ruling?.remedy == some(remedy)
    some(false) => interview.ruling?.remedy == some(Remedy.refuse(:birth_date))
    none => interview.ruling is none
  }
}

// The booking has only been corrected, and the passport is more than a misspelling of its original.
pub spec fn is_reached_by_corrections(call: Call) -> Bool {
  call.booking.original() is some(original)
    and is_only_corrected(call, original)
    and not compare(original, call.passport).is_small()
}

// The last change took no document. Or, if that isn't known, the booking is at most a misspelling
// of its original, when it's read with the passport's hyphens.
pub spec fn is_only_corrected(call: Call, original: Name) -> Bool {
  if call.booking.last_change is some(change) { return change == :undocumented }
  hyphenated = compare(call.booking.name, call.passport).booked_with_hyphens()
  hyphenated.as_passport() is some(present) and compare(original, present).is_small()
}

// The Policy sheet's fees, in dollars.
pub spec fn fee_due(
  remedy: Remedy,
  call: Call,
  now: Comparison,
  from_original: Comparison?,
) -> Int {
  if now.changes() == 0 { return 0 }
  reissue = if call.answers.has_partner_flight == true { 50 } else { 0 }
  match remedy {
    :respell => reissue + (if is_repeat(call.booking, now, from_original) { 25 } else { 0 })
    :rename(_) => reissue + 30
    :leave | :rearrange | :restore | :refuse(_) | :already_booked(_) => 0
  }
}

pub spec fn is_reissue_due(remedy: Remedy, call: Call, now: Comparison) -> Bool {
  now.changes() != 0 and remedy is :respell | :rename(_) and call.answers.has_partner_flight == true
}

pub spec fn is_repeat(booking: Booking, now: Comparison, from_original: Comparison?) -> Bool {
  from_original is some(counted)
    and not is_permutation(counted.edits(), now.edits())
    and booking.original() is some(original)
    and booking.name.as_passport() is some(present)
    and compare(original, present).changes() != 0
}

spec fn could_explain(call: Call, reason: Reason) -> Bool {
  original = call.booking.original() else return false
  reason is not (:marriage | :divorce) or compare(original, call.passport).keeps_first_name()
}

pub spec fn is_open(call: Call, question: Question) -> Bool {
  match question {
    :printed_name => call.passport.is_machine_read
    :companion_name(companion) => call.unread == companion
    :companion_birth_date(companion) => call.clashes.has(Clash { companion })
    :earlier_changes => call.booking.history == :unknown
    :original_name => call.booking.history == :changed(none)
    :reason => match call.answers.explanation {
      some(:documented(reason)) => not could_explain(call, reason)
      some(:undocumented) => false
      none => true
    }
    :birth_date => call.answers.has_same_birth_date is none
    :partner_flight => call.answers.has_partner_flight is none
  }
}
