// The name on a booking, and what's known about the name that it began with.
import ./name { Name }

// `changed` has no name until the agent has looked it up.
pub type History = unknown | unchanged | changed(original: Name?)

pub type Change = undocumented | documented

// `last_change` is only known if that change was made on this page.
pub data Booking { name: Name, history: History = :unknown, last_change: Change? = none }

pub fn Booking.original(self) -> Name? {
  match @history {
    :unknown => none
    :unchanged => @name
    :changed(original) => original
  }
}
