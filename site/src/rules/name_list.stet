// Reads the booking system's list of travelers, as in 1.SMITH/JOHN MR 2.SMITH/TOM MSTR(CHD).
import ./form { Typed }
import ./name { Problem }
import ./policy { max_travelers }

pub type Refusal =
  | no_names
  | too_many(Int)
  | unpaired_bracket
  | unread(number: Int, problem: Problem)

pub fn read(text: Str) -> List<Typed> {
  // A list is taken whole, or not at all.
  claim if succeeds { 1 <= result.size <= max_travelers }
  claim if succeeds {
    every typed in result { typed.as_booking() is :read(_) }
  }

  names = entries(without_brackets(text)).map(entry => Typed.from_line(entry))
  if names.is_empty() { fail Refusal.no_names }
  if names.size > max_travelers { fail Refusal.too_many(names.size) }
  for at, typed in names {
    if typed.as_booking() is :unread(problem) { fail Refusal.unread(at + 1, problem) }
  }

  names
}

// Brackets go first, since they may hold an infant's name, or a date that looks like a number.
fn without_brackets(text: Str) -> Text {
  var kept = "", depth = 0
  for char in text.chars {
    if char == '(' {
      if depth == 0 { kept.add(" ") }
      depth += 1
    } else if char == ')' {
      if depth == 0 { fail Refusal.unpaired_bracket }
      depth -= 1
    } else if depth == 0 {
      kept.push_char(if char.is_space() and char != '\n' { ' ' } else { char })
    }
  }

  if depth > 0 { fail Refusal.unpaired_bracket }
  kept
}

// Each number starts a name, which may run on to the next line. With no numbers, each line does.
fn entries(text: Str) -> List<Text> {
  is_numbered = words_of(text).any(word => after_number(word) is not none)
  if not is_numbered {
    return text.lines().map(line => words_of(line).join(" ")).filter(line => line != "")
  }

  var found = List<Text>()
  for word in words_of(text) {
    if after_number(word) is some(start) {
      found.push(start)
    } else if found.is_empty() {
      found.push(word)
    } else {
      found[found.size - 1].add(" {word}")
    }
  }

  found
}

fn words_of(text: Str) -> List<Str> {
  text.lines().flat_map(line => line.split(' ').list()).filter(word => word != "")
}

// Returns what follows the 2. of 2.SMITH/TOM.
fn after_number(word: Str) -> Str? {
  (number, rest) = word.cut('.')
  if number != "" and number.bytes.all(byte => byte.is_digit()) { rest } else { none }
}
