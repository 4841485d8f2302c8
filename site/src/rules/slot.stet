// A booking's two fields, and the room that the system has for each.
import ./name { Letter, Name }
import ./policy { line_room, surname_room }

pub table Slot | label: Str {
  surname      | "Surname"
  given        | "Given names"
}

// A field either has the whole of its name, or the name ran on past the field's last place.
pub type Ending = whole | cut

pub fn letters_in(name: Name, slot: Slot) -> List<Letter> {
  if slot == :surname { name.surname } else { name.given }
}

pub fn room_for(booked: Name, slot: Slot) -> Int {
  if slot == :surname { surname_room } else { line_room - booked.surname.size }
}

pub fn is_full(booked: Name, slot: Slot) -> Bool {
  letters_in(booked, slot).size >= room_for(booked, slot)
}
