import test_tabs { BrowserTab, css, open_tab }
import ./steps { answer, open_call, type_name, undo_latest }

with test_tabs

fn typed_names(tab: BrowserTab) -> List<Text> {
  ["Booking surname", "Booking given names", "Passport surname", "Passport given names"].map(
    field => tab.value(field)
  )
}

test "a caller who changes one letter on each call is stopped at the fourth" {
  tab = open_call("HALL/DANIEL", "Hall/Daniela")
  answer(tab, ["Never changed", "Same date", "Only our flights"])
  expect tab.texts(css(".meter strong, .fee")) == ["1 letter changed", "None"]

  for (passport, count) in [("Hill/Daniela", 2), ("Hill/Danila", 3)] {
    tab.click("Next call on this booking")
    expect tab.is_focused("Passport surname") and tab.value("Passport surname") == ""
    expect tab.is_visible("First booked as HALL/DANIEL.")
    type_name(tab, "Passport", passport)
    expect tab.count(css(".outcome")) == 0
    tab.click("Same date")
    expect tab.texts(css(".meter strong, .fee")) == ["{count} letters changed", "$25"]
  }

  tab.click("Next call on this booking")
  expect (tab.value("Booking surname"), tab.value("Booking given names")) == ("HILL", "DANILA")
  type_name(tab, "Passport", "Will/Danila")
  tab.click("No document")
  expect tab.texts(css(".meter strong, .verdict")) == ["4 letters changed", "Another traveler"]
  expect not tab.is_visible("Next call on this booking")
}

// Returns those of the fields on the screen that can't be typed in.
fn locked_fields(tab: BrowserTab) -> List<Text> {
  fields = ["Booking", "Passport", "Original"].flat_map(owner => {
    ["{owner} surname", "{owner} given names"]
  })

  fields.filter(field => tab.is_visible(field) and tab.attribute(field, "readonly") is not none)
}

fn open_next_call() -> BrowserTab {
  tab = open_call("HALL/DANIEL", "Hall/Danila")
  answer(tab, ["Never changed", "Same date", "Only our flights", "Next call on this booking"])
  tab
}

test "after Next call, the booking and its history are shown but can't be edited" {
  tab = open_next_call()
  expect typed_names(tab) == ["HALL", "DANILA", "", ""]
  expect tab.is_visible("First booked as HALL/DANIEL.")
  expect locked_fields(tab) == ["Booking surname", "Booking given names"]
  expect tab.texts(css(".locked")) == [
    "This booking has been changed before. Its name and history are carried over, and can’t be edited. “New call” starts another booking.",
  ]

  type_name(tab, "Passport", "Will/Danila")
  history: List<Text> = [
    "Booking surname",
    "Booking given names",
    "Original surname",
    "Original given names",
  ]

  expect locked_fields(tab) == history and tab.is_disabled("Never changed")
  expect (tab.value("Original surname"), tab.value("Original given names")) == ("HALL", "DANIEL")
  tab.click("No document")
  expect tab.texts(css(".meter strong, .verdict")) == ["4 letters changed", "Another traveler"]

  tab.click("New call")
  expect typed_names(tab) == ["", "", "", ""] and locked_fields(tab) == []
  expect tab.count(css(".locked")) == 0
  type_name(tab, "Booking", "JONES/ANN")
  undo_latest(tab)
  expect typed_names(tab) == ["HALL", "DANILA", "Will", "Danila"]
  expect locked_fields(tab) == history and tab.is_disabled("Never changed")
  expect tab.texts(css(".verdict")) == ["Another traveler"]
}

test "a locked history stays locked beside a booking that's left alone" {
  tab = open_next_call()
  type_name(tab, "Passport", "Hall/Danila")
  expect tab.texts(css(".banner h2")) == ["No change is needed"]
  expect locked_fields(tab).size == 4 and tab.is_disabled("Never changed")
}

test "a sample call isn't locked, and nor is a call that Undo brings back from before the lock" {
  tab = open_next_call()
  tab.click(each("It’s just one more letter.", "Undo"))
  expect locked_fields(tab) == [] and tab.count(css(".locked")) == 0
  expect not tab.is_disabled("Never changed") and not tab.is_disabled("Changed before")
  undo_latest(tab)
  expect typed_names(tab) == ["HALL", "DANILA", "", ""]
  expect locked_fields(tab) == ["Booking surname", "Booking given names"]
}

test "a caller who has paid for a hyphenated name isn't asked for the document again" {
  tab = open_call("DUPONT/JEAN MR", "Dupont/Jean-Pierre")
  answer(tab, ["Never changed", "Uses both names", "Same date", "Only our flights"])
  expect tab.texts(css(".line, .fee")) == ["DUPONT/JEAN PIERRE", "$30"]
  tab.click("Next call on this booking")
  type_name(tab, "Passport", "Dupont/Jean-Pierre")
  expect tab.texts(css(".banner h2, .line, .proof p"))
    == ["No change is needed", "DUPONT/JEAN PIERRE", "None"]
}

test "a swap carries its original to the next call" {
  tab = open_call("WEI/CHEN", "Chen/Wei")
  answer(tab, ["Never changed", "Next call on this booking"])
  type_name(tab, "Passport", "Cheng/Wei")
  expect tab.texts(css("[aria-pressed=true]")) == ["Changed before"]
  expect tab.texts(css("[aria-current=step] button")) == ["Same date", "Different date"]
  expect tab.value("Original surname") == "WEI" and tab.count(css(".outcome")) == 0
}

test "the note has what the next agent needs" {
  tab = open_call("SMYTH/JOHNMR", "Smith/John")
  tab.click("Changed before")
  type_name(tab, "Original", "SMYTHE/JOHN")
  answer(tab, ["Same date", "Only our flights", "Copy call note"])
  expect tab.is_visible("The note is copied.")
  expect tab.copied() == """
    Correction: Correct the spelling
    Booked as: SMYTH/JOHNMR
    Not counted: Title
    First booked as: SMYTHE/JOHN
    Letters changed from that: 2
    Enter the name as: SMITH/JOHN
    Proof: Passport photo page
    Fee: $25
    """
}

test "a new call clears everything, and can be undone" {
  tab = open_call("SMYTH/JOHN", "Smith/John")
  answer(tab, ["Never changed", "Same date", "Has a partner flight", "New call"])
  expect tab.is_focused("Booking surname") and tab.value("Passport given names") == ""
  expect tab.count(css(".lineup, .outcome")) == 0

  // There's nothing to lose by a second press, so it doesn't offer a second Undo.
  answer(tab, ["New call", "Undo"])
  expect tab.value("Booking surname") == "SMYTH" and tab.texts(css(".fee")) == ["$50"]
}

test "a call with only a passport can be brought back too" {
  tab = open_tab("/")
  type_name(tab, "Passport", "Smith/John")
  tab.click("New call")
  expect tab.is_visible(
    "The last call was cleared. Undo brings back the call for an unnamed traveler."
  )
}

test "pressing Undo by mistake doesn't lose the new call" {
  tab = open_call("SMYTH/JOHN", "Smith/John")
  tab.click("New call")
  type_name(tab, "Booking", "JONES/ANN")
  answer(tab, ["Undo", "Undo"])
  expect tab.value("Booking surname") == "JONES"
}

test "whatever replaces a call that the agent has worked on, it can be brought back" {
  tab = open_call("SMYTH/JOHN", "Smith/John")
  answer(tab, ["Never changed", "Same date", "Only our flights"])
  var earlier = typed_names(tab)
  tab.click(each("New call", "Next call on this booking"))
  for name in ["Ann", "Bo", "Cy"] {
    tab.type("Passport given names", name)
    latest = typed_names(tab)
    tab.click("Undo")
    expect typed_names(tab) == earlier
    earlier = latest
  }
}

test "the next caller doesn't inherit any answers" {
  tab = open_call("SMYTH/JOHN", "Smith/John")
  answer(tab, ["Never changed", "Same date", "Has a partner flight", "New call"])
  type_name(tab, "Booking", "SMYTH/JOHN")
  type_name(tab, "Passport", "Smith/John")
  answer(tab, ["Never changed", "Same date"])
  expect tab.count(css(".outcome")) == 0
}

test "undoing the next call brings back the last one whole, and then carries the same original" {
  tab = open_call("Smyth-Lee/Jo Mrs", "Smith-Lee/Jo")
  answer(tab, ["Never changed", "Same date", "Has a partner flight", "Next call on this booking"])
  type_name(tab, "Passport", "Smith-Lee/Joe")
  answer(tab, ["Different date", "Undo"])
  expect tab.texts(css(".line, .fee")) == ["SMITH LEE/JO", "$50"]

  tab.click("Next call on this booking")
  type_name(tab, "Passport", "Smith-Lee/Joe")
  expect (tab.value("Original surname"), tab.value("Original given names"))
    == ("Smyth-Lee", "Jo Mrs")
  expect tab.texts(css("[aria-current=step] button")) == ["Same date", "Different date"]
}
