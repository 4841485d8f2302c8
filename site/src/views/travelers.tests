import test_tabs { css }
import ../steps {
  answer, check, choose, listed, open_booking, open_call, open_choices, type_name, usual,
}

with test_tabs

test "each traveler has their own interview, and the list says how far it has got" {
  tab = open_booking(["SMYTH/JOHN MR", "SMYTH/ANNA", "SMITH/TOM"])
  check(tab, 1, "Smith/John", usual + ["Only our flights"])
  check(tab, 2, "Smith/Anna")
  expect listed(tab)
    == ["1 SMYTH/JOHN MR Correct the spelling", "2 SMYTH/ANNA Waiting", "3 SMITH/TOM Not checked"]

  expect tab.texts(css("legend")) == ["Has this traveler’s name been changed before?"]
  expect tab.texts(css(".below")).join("") == "SMITHANNA" and tab.count(css(".outcome")) == 0
  answer(tab, ["Never changed", "Different date"])
  expect tab.texts(css(".verdict")) == ["Another traveler"]

  choose(tab, 1)
  expect tab.value("Passport given names") == "John" and tab.texts(css(".line")) == ["SMITH/JOHN"]
  expect tab.texts(css(".readback b")).join("") == "SMITHJOHN"
}

test "the partner answer outlasts an edit to one of several booked names" {
  tab = open_call("SMYTH/JOHN", "Smith/John")
  answer(tab, usual + ["Has a partner flight", "Add a traveler"])
  expect tab.is_focused("Booking surname") and tab.value("Booking surname") == ""
  type_name(tab, "Booking", "SMYTH/ANNA")
  check(tab, 2, "Smith/Anna", usual)
  expect open_choices(tab) == []
  expect tab.texts(css("[aria-pressed=true]")).last() == "Has a partner flight"
}

test "a traveler who's removed can be brought back, in the same place" {
  tab = open_booking(["SMITH/ANN", "SMYTH/BOB", "SMITH/CY"])
  check(tab, 2, "Smith/Bob", usual + ["Only our flights"])
  before = listed(tab)
  tab.click("Remove traveler 2")
  expect listed(tab) == ["1 SMITH/ANN Not checked", "2 SMITH/CY Not checked"]
  expect tab.value("Booking given names") == "CY" and tab.is_focused(css("[aria-selected=true]"))
  expect tab.is_visible(
    "Traveler 2 was removed. Undo brings back the call as it was, with SMYTH/BOB."
  )
  tab.click("Undo")
  expect listed(tab) == before and tab.value("Booking given names") == "BOB"
  expect tab.is_visible("That was undone. Undo brings back the call for SMITH/ANN and 1 other.")
}

test "the last traveler can't be removed" {
  tab = open_booking(["SMITH/ANN", "SMITH/CY"])
  tab.click("Remove traveler 2")
  expect tab.value("Booking given names") == "ANN" and tab.is_disabled("Remove traveler 1")
}

test "two Undo buttons each say which call they bring back" {
  tab = open_call("HALL/DANIEL", "Hall/Danila")
  answer(tab, usual + ["Only our flights", "Next call on this booking", "New call"])
  expect tab.is_visible("The next call has begun. Undo brings back the call for HALL/DANIEL.")
  expect tab.is_visible(
    "The last call was cleared. Undo brings back the locked call for HALL/DANILA."
  )
}

test "after Next call, every traveler is counted from their own original" {
  tab = open_booking(["HALL/DANIEL", "HALL/RUHT", "HALL/PETER"])
  check(tab, 1, "Hall/Danila", usual + ["Only our flights", "Next call on this booking"])
  expect listed(tab)
    == ["1 HALL/DANILA Not checked", "2 HALL/RUHT Not checked", "3 HALL/PETER Not checked"]
  for number in 1..=3 {
    choose(tab, number)
    expect tab.attribute("Booking surname", "readonly") is not none
    expect tab.is_disabled("Add a traveler") and tab.is_disabled("Remove traveler {number}")
    expect tab.is_disabled("Paste a list")
  }

  expect tab.has_text(css(".locked"), "Its history is still to be found.")
  check(tab, 1, "Will/Danila", ["No document"])
  expect tab.texts(css(".meter strong, .verdict")) == ["4 letters changed", "Another traveler"]
  check(tab, 2, "Hall/Ruth")
  expect open_choices(tab) == ["Changed before", "Never changed"]
  answer(tab, usual)
  expect tab.texts(css(".line, .fee")) == ["HALL/RUTH", "None"]

  tab.click("Next call on this booking")
  expect tab.texts(css(".who")) == ["HALL/DANILA", "HALL/RUTH", "HALL/PETER"]
  expect tab.is_visible("First booked as HALL/DANIEL.")
  choose(tab, 2)
  expect tab.is_visible("First booked as HALL/RUHT.")
}

test "a traveler who was never changed stays so after Next call, and is corrected free" {
  tab = open_booking(["HALL/DANIEL", "HALL/RUHT"])
  check(tab, 2, "Hall/Ruth", ["Never changed", "Different date"])
  check(tab, 1, "Hall/Danila", usual + ["Only our flights", "Next call on this booking"])
  check(tab, 2, "Hall/Ruth")
  expect tab.has_text(css(".locked"), "never been changed") and tab.is_disabled("Changed before")
  tab.click("Same date")
  expect tab.texts(css(".line, .fee")) == ["HALL/RUTH", "None"]
}

test "a call about somebody else doesn't let a traveler's corrections add up" {
  tab = open_booking(["SMITH/MARY", "SMYTH/JOHN"])
  check(tab, 1, "Smith/Mary-Ann", usual + ["Only our flights", "Next call on this booking"])
  check(tab, 1, "Smith/Mary Anne", ["Same date"])
  expect tab.texts(css(".line")) == ["SMITH/MARY ANNE"]
  tab.click("Next call on this booking")
  check(tab, 2, "Smith/John", usual + ["Next call on this booking"])
  expect tab.texts(css(".who")) == ["SMITH/MARY ANNE", "SMITH/JOHN"]

  check(tab, 1, "Smith/Mary-Anne", ["No document"])
  expect tab.texts(css(".meter strong, .banner h2"))
    == ["4 letters changed", "This booking can’t be transferred"]
}

test "after Next call, an original that wasn't found can still be typed, even with no passport" {
  tab = open_booking(["SMYTH/JOHN", "HALL/RUHT"])
  check(tab, 2, "Hall/Ruth", ["Changed before"])
  check(tab, 2, "")
  check(tab, 1, "Smith/John", usual + ["Only our flights", "Next call on this booking"])
  choose(tab, 2)
  expect tab.texts(css("legend"))
    == ["Has this traveler’s name been changed before?", "What name was it first booked in?"]
  expect tab.is_disabled("Never changed")

  type_name(tab, "Original", "HALL/RUHTE")
  check(tab, 2, "Hall/Ruth", ["Same date"])
  expect tab.texts(css(".meter strong, .fee")) == ["2 letters changed", "$25"]
}
