// The numbers of the sample policy, which is no real airline's.

// The booking system keeps this many letters of the surname, and of both fields together.
pub const surname_room = 20
pub const line_room = 24

// So even the longest surname leaves room for this much of the given names.
pub const least_room = line_room - surname_room

// A spelling correction may differ from the original booking by this many letters.
pub const letter_limit = 3
