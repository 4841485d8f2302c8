import test_tabs { css, open_tab, role }
import ../steps { answer, check, listed, open_call, open_choices, paste_list }

with test_tabs

test "a pasted list replaces the travelers and their answers, and can be undone" {
  tab = open_call("SMYTH/JO", "Smith/Jo")
  answer(tab, ["Never changed", "Same date", "Has a partner flight"])
  paste_list(tab, "1.SMYTH/JOHN MR 2.SMYTH/ANNA MRS\n3.SMITH/TOM MSTR(CHD) 4.SUKARNO/FNU")
  expect listed(tab) == [
    "1 SMYTH/JOHN MR Not checked",
    "2 SMYTH/ANNA MRS Not checked",
    "3 SMITH/TOM MSTR Not checked",
    "4 SUKARNO/FNU Not checked",
  ]

  expect tab.is_focused("Passport surname") and tab.value("Booking given names") == "JOHN MR"
  check(tab, 1, "Smith/John", ["Never changed", "Same date"])
  expect open_choices(tab) == ["Has a partner flight", "Only our flights"]

  expect tab.is_visible("The travelers were replaced. Undo brings back the call for SMYTH/JO.")
  tab.click("Undo")
  expect listed(tab) == ["1 SMYTH/JO Correct the spelling"] and tab.texts(css(".fee")) == ["$50"]
}

const nine = "1.LI/AN 2.LI/BO 3.LI/CY 4.LI/DI 5.LI/ED 6.LI/FAY 7.LI/GUS 8.LI/HAL 9.LI/IDA"

test "nine names are taken, and no tenth can be added" {
  tab = open_tab("/")
  paste_list(tab, nine)
  expect listed(tab).size == 9 and tab.is_disabled("Add a traveler")
  paste_list(tab, "1.SMITH/TOM MSTR(CHD)")
  expect listed(tab) == ["1 SMITH/TOM MSTR Not checked"] and not tab.is_disabled("Add a traveler")
}

test "a list that's refused gets a reason, and leaves the travelers as they were" {
  (list, reason) = each<(Text, Text)>(
    ("{nine} 10.LI/JO", "That list has 10 names, and a booking holds up to 9."),
    ("1.SMITH/JOHN 2.SM1TH/ANNA", "Name 2 can’t be read. “1” can’t be part of a name."),
    ("1.SMITH/JOHN 2.", "Name 2 can’t be read. It has no letters."),
  )

  tab = open_call("SMITH/JO", "Smith/Jo")
  paste_list(tab, list)
  expect tab.texts(role(:alert)) == ["{reason} The travelers are left as they were."]
  tab.click("Cancel")
  expect listed(tab) == ["1 SMITH/JO No change is needed"] and not tab.is_visible("Undo")
}
