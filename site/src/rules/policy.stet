// The numbers of the sample policy, which is no real airline's.

// The booking system keeps this many letters of the surname, and of both fields together.
pub const surname_room = 20
pub const line_room = 24

// So even the longest surname leaves room for this much of the given names.
pub const least_room = line_room - surname_room

// One booking holds up to this many travelers.
pub const max_travelers = 9

// A spelling correction may differ from the original booking by this many letters.
pub const letter_limit = 3

pub table Charge    | label: Str                      | dollars: Int {
  repeat_correction | "Repeat spelling correction"    | 25
  documented_change | "Documented change of name"     | 30
  partner_reissue   | "Reissue for a partner airline" | 50
}

// Why a name differs by more than its spelling. Each proof has to name the original booking, so
// that a chain of small corrections can't stand in for it.
pub table Reason | label: Str                | document: Str                         | needs_first_name: Bool {
  marriage       | "Marriage or partnership" | "Marriage or partnership certificate" | true
  divorce        | "Divorce"                 | "Divorce decree"                      | true
  legal_change   | "Other legal change"      | "Court order or deed poll"            | false
  other_id       | "Uses both names"         | "Second government photo ID"          | false
}
