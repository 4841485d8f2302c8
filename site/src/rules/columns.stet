// Turns a line-up into the columns that the page draws, and sums up the formatting in them.
import ./comparison { Comparison }
import ./joined_initials
import ./lineup { Move, Step }
import ./name { Gap, Letter }
import ./pairing { Pairing }

// `gap` is a break between words that needs no explaining.
pub table Mark | caption: Str {
  same         | ""
  gap          | ""
  changed      | ""
  spacing      | ""
  accent       | ""
  title        | "title"
  filler       | "filler"
  repeat       | "repeat"
  cut_off      | "cut off"
  middle_name  | "middle"
}

pub data Column { booked: Text, passport: Text, mark: Mark }

pub data Finding { key heading: Text, detail: Text }

pub fn columns_of(pairing: Pairing) -> List<Column> {
  var columns = List<Column>()
  for step in pairing.steps {
    (booked, passport) = (pairing.booked_letters(step), pairing.passport_letters(step))
    mark = mark_for(step.move, booked + passport)

    // The second letter for an accented character shares its column, so that UE stands over Ü.
    is_tail = (booked + passport).any(letter => letter.is_tail)
    if mark == :accent and is_tail and columns.last()?.mark == some(Mark.accent) {
      edit last = columns[columns.size - 1]
      last.booked.add(as_typed(booked))
      last.passport.add(as_typed(passport))
      continue
    }

    if step.move is :booked_only(:accent) | :passport_only(:accent) { continue }
    if not columns.is_empty() and gap_column(step, booked, passport) is some(gap) {
      columns.push(gap)
    }

    columns.push(Column { booked: shown(booked), passport: shown(passport), mark })
  }

  columns
}

fn mark_for(move: Move, letters: [Letter]) -> Mark {
  match move {
    :same => if letters.all(letter => letter.typed == letter.code) { :same } else { :accent }
    :replaced | :transposed | :removed | :added => :changed
    :booked_only(quirk) | :passport_only(quirk) => match quirk {
      :title => :title
      :filler => :filler
      :repeat => :repeat
      :accent => :accent
      :cut_off => :cut_off
      :middle_name => :middle_name
    }
  }
}

fn gap_column(step: Step, booked: [Letter], passport: [Letter]) -> Column? {
  (above, below) = (booked.first()?.gap, passport.first()?.gap)
  is_inside_both = step.from.booked > 0 and step.from.passport > 0
  if is_inside_both and above is some(ours) and below is some(theirs) and ours != theirs {
    return Column { booked: symbol(ours), passport: symbol(theirs), mark: :spacing }
  }

  if [above, below].all(gap => gap is none | some(:nothing)) { return none }
  Column { booked: "", passport: "", mark: :gap }
}

table symbol(gap: Gap) -> Str {
  :nothing    => ""
  :apostrophe => "’"
  :hyphen     => "-"
  :space      => "␣"
}

fn as_typed(letters: [Letter]) -> Text {
  letters.filter(letter => not letter.is_tail).map(letter => "{letter.typed}").join("")
}

// A tail that has a column to itself is shown as the letter that it is.
fn shown(letters: [Letter]) -> Text {
  var text = ""
  for at, letter in letters {
    if at > 0 and letter.gap == :space { text.add(" ") }
    if not letter.is_tail {
      text.push_char(letter.typed)
    } else if at == 0 {
      text.push_char(letter.code)
    }
  }

  text
}

// Whether a field only lacks its last few letters, though it wasn't full and so can't have been
// cut.
pub fn ends_early(pairing: Pairing) -> Bool {
  last_match = pairing.steps.find_last_where(step => step.move == :same) else return false
  missing = pairing.steps[last_match..].count(step => step.move == :added)
  missing >= 2 and missing == pairing.changes()
}

// Lists each kind of formatting that the comparison set aside.
pub fn findings(comparison: Comparison) -> List<Finding> {
  columns = comparison.pairings().flat_map(columns_of)
  var found = List<Finding>()
  if comparison.layout == :swapped {
    found.push(Finding {
      heading: "Swapped fields",
      detail: "Surname and given names changed places",
    })
  }

  if comparison.layout == :regrouped {
    found.push(Finding { heading: "Split differently", detail: "A name is in the other field" })
  }

  for pairing in comparison.pairings() {
    steps = joined_initials.relied_on(pairing)
    letters = steps.map(step => shown(pairing.booked_letters(step))).join("")
    if steps.size == 1 {
      found.push(Finding {
        heading: "Joined initial",
        detail: "{letters} may be the next given name’s initial",
      })
    } else if steps.size > 1 {
      found.push(Finding {
        heading: "Joined initials",
        detail: "{letters} may be the next given names’ initials",
      })
    }
  }

  for mark in Mark.all {
    marked = columns.filter(column => column.mark == mark and column.booked != column.passport)
    if not marked.is_empty() and finding_for(mark, marked) is some(finding) { found.push(finding) }
  }

  found
}

fn finding_for(mark: Mark, columns: [Column]) -> Finding? {
  booked = listed(columns.map(column => copy column.booked))
  passport = listed(columns.map(column => copy column.passport))
  accents = listed(columns.map(column => "{column.passport} as {column.booked}"))
  (heading, detail): (Text, Text) = match mark {
    :same | :gap | :changed => return none
    :spacing => ("Joined names", "Only a space, hyphen or apostrophe")
    :accent => ("Accents", "Written {accents}")
    :title => ("Title", "{booked} isn’t part of the name")
    :filler => ("Filler", "{booked} fills a field that has no name")
    :repeat => ("Repeated name", "{booked} fills a field that has no name")
    :cut_off => ("Cut off", "No room for {passport}")
    :middle_name => ("Middle name", "May be left out, or just an initial")
  }

  Finding { heading, detail }
}

// Joins the texts with commas, each of them once.
fn listed(texts: [Text]) -> Text {
  var distinct = List<Text>()
  for text in texts {
    if not distinct.has(text) { distinct.push(text) }
  }

  distinct.join(", ")
}
