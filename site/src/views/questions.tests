import test_tabs { BrowserTab, css }
import ../steps {
  answer, check, choose, listed, open_booking, open_call, open_choices, outcome, type_name, usual,
}

with test_tabs

fn chosen(tab: BrowserTab) -> List<Text> { tab.texts(css("[aria-pressed=true]")) }

test "a title raises no questions, and a misspelling raises three in turn" {
  tab = open_call("SMITH/JOHNMR", "Smith/John")
  expect tab.count(css("legend")) == 0
  type_name(tab, "Booking", "JON/SMITHMR")
  expect open_choices(tab) == ["Changed before", "Never changed"]
  tab.click("Never changed")
  expect open_choices(tab) == ["Same date", "Different date"]
  tab.click("Same date")
  expect open_choices(tab) == ["Has a partner flight", "Only our flights"]
  tab.click("Only our flights")
  expect open_choices(tab) == [] and tab.count(css("legend")) == 3
}

test "marriage is offered for a new surname, and not for a new first name" {
  tab = open_call("SMITH/JANE", "Okafor/Jane")
  tab.click("Never changed")
  others: List<Text> = ["Other legal change", "Uses both names", "No document"]
  expect open_choices(tab) == ["Marriage or partnership", "Divorce"] + others
  type_name(tab, "Passport", "Smith/Robert")
  expect open_choices(tab) == others
}

test "after an earlier change, the count is from the original" {
  tab = open_call("HILL/DANILA", "Will/Danila")
  expect tab.texts(css("#now .meter strong")) == ["1 letter changed"]
  tab.click("Changed before")
  expect tab.is_focused("Original surname")
  expect tab.texts(css("[aria-current=step] legend")) == ["What name was it first booked in?"]
  type_name(tab, "Original", "HALL/DANIEL")
  expect tab.texts(css(".meter strong")) == ["4 letters changed"]
  expect tab.texts(css("#from-original .above")).join("") == "HALLDANIEL"
  expect open_choices(tab).has("No document")

  tab.click("Never changed")
  expect tab.texts(css(".meter strong")) == ["1 letter changed"]
}

test "answers are forgotten when the name that they were about is changed" {
  tab = open_call("SMITH/JANE", "Okafor/Jane")
  answer(tab, ["Never changed", "Divorce", "Same date", "Has a partner flight"])
  tab.click("Never changed")
  expect chosen(tab).size == 4

  tab.type("Passport surname", "Jones")
  expect chosen(tab) == ["Never changed"]
  tab.click("Divorce")
  expect open_choices(tab) == ["Same date", "Different date"]

  tab.type("Booking surname", "BROWN")
  expect chosen(tab) == []
}

test "a document has to be confirmed again for a different original" {
  tab = open_call("SMITH/JANE", "Okafor/Jane")
  tab.click("Changed before")
  type_name(tab, "Original", "SMYTH/JANE")
  tab.click("Divorce")
  tab.type("Original surname", "BROWN")
  expect chosen(tab) == ["Changed before"]
  answer(tab, ["Divorce", "Never changed"])
  expect chosen(tab) == ["Never changed"]
}

const history_question = "Has the name on this booking been changed before?"

test "a name that's taken as cut off waits for the booking's history" {
  tab = open_call("FEATHERSTONEHAUGH/ALEXAND", "Featherstonehaugh/Alexandrina")
  expect tab.texts(css("legend")) == [history_question] and outcome(tab) == []
  tab.click("Never changed")
  expect outcome(tab) == ["Formatting", "No change is needed", "FEATHERSTONEHAUGH/ALEXAND", "None"]
  expect tab.texts(css("legend")) == [history_question] and chosen(tab) == ["Never changed"]

  tab.click("Changed before")
  expect tab.is_focused("Original surname") and outcome(tab) == []
  type_name(tab, "Original", "FEATHERSTONEHAUGH/ALEX")
  tab.click("No document")
  expect tab.texts(css(".meter strong, .verdict")) == ["7 letters changed", "Another traveler"]

  // After a marriage, nothing is counted from the original.
  type_name(tab, "Original", "SMITH/ALEXANDRINA")
  expect outcome(tab) == ["Formatting", "No change is needed", "FEATHERSTONEHAUGH/ALEXAND", "None"]
  expect tab.texts(css("legend")) == [history_question, "What name was it first booked in?"]
  expect tab.texts(css(".meter strong, .proof p")) == ["0 letters changed", "None"]
}

test "a second agent doesn't make the second move from MARIANNE to ANNE MARI" {
  tab = open_call("LEE ANNE/MARI", "Lee/Anne Mari")
  expect tab.texts(css("legend")) == [history_question] and outcome(tab) == []
  tab.click("Changed before")
  type_name(tab, "Original", "LEE/MARIANNE")
  tab.click("No document")
  expect tab.texts(css(".verdict")) == ["Another traveler"]
}

test "a swap asks only whether the booking was changed" {
  tab = open_call("WEI/CHEN MR", "Chen/Wei")
  expect tab.texts(css("legend")) == [history_question] and outcome(tab) == []
  tab.click("Never changed")
  expect outcome(tab) == ["Formatting", "Put the names in the right fields", "CHEN/WEI", "None"]
  expect tab.texts(css("legend")) == [history_question] and chosen(tab) == ["Never changed"]
}

test "other formatting raises no question, even if a middle name is cut off" {
  (booked, printed) = each(
    ("GARCIALOPEZ/MARIAMRS", "García López/María Isabel"),
    ("GARCIALOPEZ/MARIADELCARME", "García López/María del Carmen"),
    ("SUKARNO/FNU", "Sukarno"),
  )

  tab = open_call(booked, printed)
  expect tab.count(css("legend")) == 0
    and outcome(tab) == ["Formatting", "No change is needed", booked, "None"]
}

fn about(number: Int, booked: Str) -> Text {
  "Is traveler {number}, {booked}, booked with this passport’s date of birth?"
}

const own_history_question = "Has this traveler’s name been changed before?"
const already_booked = "This passport is already on the booking"

test "a twin's passport doesn't get anybody else's name changed, or a new booking" {
  tab = open_booking(["SMITH/MARIO", "SMITH/MARIA", "SMITH/TOM"])
  check(tab, each(1, 3), "Smith/Maria")
  expect tab.texts(css("legend")) == [about(2, "SMITH/MARIA")] and outcome(tab) == []
  tab.click("Yes")
  expect tab.texts(css("legend")) == [about(2, "SMITH/MARIA")] and chosen(tab) == ["Yes"]
  expect outcome(tab) == ["Another traveler", already_booked, "None"]
  expect tab.texts(css(".instruction, .note"))
    == ["Change nothing", "It belongs to traveler 2, SMITH/MARIA."]
  expect tab.count(css(".readback")) == 0 and not tab.is_visible("Next call on this booking")
  expect not tab.has_text(css("main"), "new booking") and not tab.has_text(css("main"), "new fare")
}

test "a son with his father's name is corrected, until either passport is edited" {
  tab = open_booking(["SMITH/JOHN", "SMITH/JONH"])
  check(tab, 2, "Smith/John")
  check(tab, 1, "Smith/John")
  expect tab.count(css("legend")) == 0 and outcome(tab)[1] == "No change is needed"
  choose(tab, 2)
  expect tab.texts(css("legend")) == [about(1, "SMITH/JOHN")]
  answer(tab, ["No", "Never changed", "Same date", "Only our flights"])
  expect outcome(tab) == ["Correction", "Correct the spelling", "SMITH/JOHN", "None"]

  check(tab, 1, "Smith/John Paul")
  choose(tab, 2)
  expect tab.texts(css("legend")) == [about(1, "SMITH/JOHN"), own_history_question]
  expect chosen(tab) == ["Never changed"] and outcome(tab) == []
}

test "one passport that's typed for two travelers changes one of them at most" {
  tab = open_booking(["SMYTH/JOHN", "SMITH/JONH"])
  check(tab, 1, "Smith/John")
  check(tab, 2, "Smith/John")
  for (number, question) in [(1, about(2, "SMITH/JONH")), (2, about(1, "SMYTH/JOHN"))] {
    choose(tab, number)
    expect tab.texts(css("legend")) == [question]
    tab.click("Yes")
  }

  expect listed(tab) == ["1 SMYTH/JOHN {already_booked}", "2 SMITH/JONH {already_booked}"]
  check(tab, 2, "")
  choose(tab, 1)
  answer(tab, usual + ["Only our flights"])
  expect tab.count(css("legend")) == 3 and outcome(tab)[2] == "SMITH/JOHN"
  tab.click("Next call on this booking")
  check(tab, 2, "Smith/John")
  expect tab.texts(css("legend")) == [about(1, "SMITH/JOHN")] and chosen(tab) == []
}

test "while a booked name can't be read, only a name that needs no change has an outcome" {
  tab = open_call("SMYTH/JOHN", "Smith/John")
  answer(tab, usual + ["Only our flights", "Add a traveler"])
  expect listed(tab)[0] == "1 SMYTH/JOHN Correct the spelling"
  if each(true, false) {
    type_name(tab, "Booking", "SM1TH/ANNA")
  } else {
    check(tab, 2, "Smith/Anna")
  }

  choose(tab, 1)
  expect tab.texts(css("legend"))
    == ["Traveler 2’s booked name can’t be read.", own_history_question]
  expect tab.has_text(css(".why"), "no outcome until") and outcome(tab) == []
  check(tab, 1, "Smyth/John")
  expect outcome(tab)[1] == "No change is needed"

  check(tab, 1, "Smith/John")
  choose(tab, 2)
  type_name(tab, "Booking", "SMITH/ANNA")
  choose(tab, 1)
  tab.click("Same date")
  expect outcome(tab) == ["Correction", "Correct the spelling", "SMITH/JOHN", "None"]
}

test "the original stays in view while it's typed, even once it brings up a clash" {
  tab = open_booking(["FEATHERSTONEHAUGH/ALEXAND", "FEATHERSTONEHAUGH/ALEXANDRINA"])
  check(tab, 1, "Featherstonehaugh/Alexandrina", ["Changed before"])
  type_name(tab, "Original", "FEATHERSTONEHAUGH/ALEX")
  expect tab.is_focused("Original given names") and open_choices(tab) == ["Yes", "No"]
}

fn original(tab: BrowserTab) -> Text {
  "{tab.value("Original surname")}/{tab.value("Original given names")}"
}

test "the original can be retyped a key at a time, though the booking is left alone on the way" {
  tab = open_call("SMITH/JOANN", "Smith/Jo Anne")
  tab.click("Changed before")
  type_name(tab, "Original", "SMITH/ANNE")
  type_name(tab, "Passport", "Smith/Jo Ann")
  tab.press_in("Original given names", "ctrl+a")
  for key in ["A", "N", "N"] {
    tab.press(key)
    expect tab.is_focused("Original given names")
  }

  expect original(tab) == "SMITH/ANN" and open_choices(tab).has("No document")

  tab.click("Never changed")
  expect outcome(tab) == ["Formatting", "No change is needed", "SMITH/JOANN", "None"]
  expect tab.texts(css("legend")) == [history_question] and chosen(tab) == ["Never changed"]

  answer(tab, ["Changed before", "No document"])
  expect original(tab) == "SMITH/ANN" and outcome(tab)[1] == "This booking can’t be transferred"

  tab.click("New call")
  type_name(tab, "Booking", "SMITH/JOANN")
  type_name(tab, "Passport", "Smith/Jo Ann")
  expect tab.count(css("legend")) == 0 and outcome(tab)[1] == "No change is needed"
}

// Between them, these passports and originals reach every outcome and every wait.
table Printed | line: Str {
  same        | "Smith/Joann"
  spaced      | "Smith/Jo Ann"
  initial     | "Smith/Joan Nina"
  misspelled  | "Smith/Joanne"
  swapped     | "Joann/Smith"
  companion   | "Smith/Tom"
  stranger    | "Okafor/Eve"
  pasted      | "SMITH<<JOANNE"
  unreadable  | "Sm1th/Joann"
  blank       | "/"
}

table FirstBooked | line: Str {
  near            | "SMITH/ANN"
  far             | "SMITH/A"
  unreadable      | "SM1TH/ANN"
  blank           | "/"
}

type Action = passport(Printed) | history(Bool) | original(FirstBooked) | reply(Bool) | edit_booking
type Actions = List<Action> where it.size <= 8

test "once the history is answered, it can be edited until the booked name is" (
  has_companion: Bool,
  was_changed_at_first: Bool,
  actions: Actions,
) {
  tab = open_booking(if has_companion { ["SMITH/JOANN", "SMITH/TOM"] } else { ["SMITH/JOANN"] })
  check(tab, 1, "Smith/Joanne")
  var was_changed: Bool? = none, typed: Text = "/"
  for action in [Action.history(was_changed_at_first)] + actions {
    match action {
      :passport(printed) => type_name(tab, "Passport", printed.line)
      :history(answer) => if tab.is_visible("Never changed") {
        tab.click(if answer { "Changed before" } else { "Never changed" })
        was_changed = answer
      }
      :original(first) => if was_changed == true {
        type_name(tab, "Original", first.line)
        typed = first.line
      }
      :reply(is_first) => if was_changed is not none and open_choices(tab) is [first, .., last] {
        tab.click(if is_first { first } else { last })
      }
      :edit_booking => {
        tab.type("Booking given names", "JOAN")
        tab.type("Booking given names", "JOANN")
        (was_changed, typed) = (none, "/")
      }
    }

    expect chosen(tab).has("Changed before") == (was_changed == true)
    expect chosen(tab).has("Never changed") == (was_changed == false)
    expect tab.is_visible("Original surname") == (was_changed == true)
    if was_changed == true { expect original(tab) == typed }
  }
}
