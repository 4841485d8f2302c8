import test_tabs { BrowserTab, css, open_tab, role }
import ./steps { answer, check, choose, listed, open_call, outcome, paste_list, type_name, usual }

with test_tabs

test "the call in README.md goes as it says" {
  tab = open_call("SMYTH/JOHN MR", "Smith/John")
  expect tab.texts(css("[data-mark=changed] .above, [data-mark=title] .above, .meter strong"))
    == ["1 letter changed", "Y", "MR"]
  answer(tab, ["Never changed", "Same date", "Only our flights"])
  expect tab.count(css("legend")) == 3
  expect outcome(tab) == ["Correction", "Correct the spelling", "SMITH/JOHN", "None"]
  expect tab.texts(css(".proof p, .corrected b")) == ["Passport photo page", "I"]
  expect tab.texts(css(".readback li")).first() == "S as in Sierra"
  tab.click("Copy call note")
  expect tab.copied()?.contains("First booked as: SMYTH/JOHN MR") == true

  tab.click("Next call on this booking")
  type_name(tab, "Passport", "Smith/Joan")
  tab.click("Same date")
  expect tab.texts(css(".meter strong, .fee")) == ["2 letters changed", "$25"]
}

test "the names are lined up, and only the spelling is counted" {
  tab = open_call("MUELER/JHONMR", "Müller/John")
  expect tab.texts(css(".above")) == ["M", "UE", "L", "", "E", "R", "J", "HO", "N", "MR"]
  expect tab.texts(css(".below")) == ["M", "Ü", "L", "L", "E", "R", "J", "OH", "N", ""]
  expect tab.texts(css("[data-mark=changed] .below")) == ["L", "OH"]
  expect tab.texts(css(".meter strong")) == ["2 letters changed"]
  expect tab.count(css(".pips .used")) == 2
  expect tab.texts(css(".findings li")) == [
    "Accents Written Ü as UE",
    "Title MR isn’t part of the name",
    "Spelling Add L · Change HO to OH",
  ]
}

test "swapped fields are lined up with what they really hold" {
  tab = open_call("WEI/CHEN", "Chen/Wei")
  expect tab.texts(css(".below")).join("") == "WEICHEN"
  expect tab.texts(css(".crossed"))
    == ["holds the passport’s given names", "holds the passport’s surname"]
  expect tab.texts(css(".meter strong")) == ["0 letters changed"]
}

test "a short name that's wholly replaced isn't called a misspelling" {
  tab = open_call("SMITH/TOM", "Smith/Ann")
  expect tab.texts(css(".meter.over strong")) == ["3 letters changed"]
  expect tab.is_visible("Too little of the name is left for a misspelling")
}

test "a missing ending is only put down to the system if the booking is full" {
  tab = open_call("FEATHERSTONEHAUGH/ALEXAND", "Featherstonehaugh/Alexandra")
  expect tab.texts(css(".findings li")) == ["Cut off No room for RA"]
  type_name(tab, "Booking", "STONE/ALEXAND")
  type_name(tab, "Passport", "Stone/Alexandra")
  expect tab.texts(css(".findings li"))
    == ["Spelling Add R · Add A", "Not cut off The system had room for the ending"]
}

test "a name that can't be read gets a reason, and no line-up until it's mended" {
  tab = open_call("SM1TH/JO", "Иванов/Jo")
  expect tab.texts(role(:alert)) == [
    "“1” can’t be part of a name.",
    "A booking can’t hold “И”. Use the Latin spelling at the foot of the passport’s photo page.",
  ]

  expect tab.count(css(".lineup")) == 0
  type_name(tab, "Booking", "SMITH/JO")
  type_name(tab, "Passport", "Smith/Jo")
  expect tab.count(role(:alert)) == 0 and tab.is_visible("Letter for letter")
}

test "a half-filled passport is said to be a single name" {
  tab = open_call("SMITH/JOHN", "Smith/")
  expect tab.has_text(css(".passport .hint"), "Read as a single name.")
  expect tab.count(css(".outcome")) == 0
  tab.type("Passport given names", "John")
  expect tab.texts(css(".passport .hint")) == ["Only one name? Leave either field empty."]
}

test "the agent can start typing at once" { expect open_tab("/").is_focused("Booking surname") }

test "nothing runs off a phone's screen, even with the longest name" {
  tab = open_call("A".repeat(20) + "/ANNA MRS", "A".repeat(60) + "/Annabel Mary Jo")
  tab.resize(360, 740)
  expect not tab.overflows_horizontally(css("html"))
  tab.click("New call")
  expect not tab.overflows_horizontally(css("html"))
}

const nine_names = ["AN", "BO", "CY", "DI", "ED", "FAY", "GUS", "HAL", "IDA"]

// Presses Tab until the target has the focus.
fn tab_to(tab: BrowserTab, target: Str, key: Str = "tab") {
  for _ in 0..12 {
    if not tab.is_focused(target) { tab.press(key) }
  }

  expect tab.is_focused(target)
}

test "nine travelers can be corrected with the keyboard alone" {
  set_time_limit(120s)
  tab = open_tab("/")
  tab_to(tab, "Paste a list", key: "shift+tab")
  tab.press("enter")
  expect tab.is_focused("List of travelers")
  tab.type("List of travelers", nine_names.map(name => "SMYTH/{name}").join("\n"))
  tab_to(tab, "Replace the travelers")
  tab.press("enter")
  for at, name in nine_names {
    expect tab.is_focused("Passport surname") and tab.value("Booking given names") == name
    type_name(tab, "Passport", "Smith/{name}")
    last = if at == 8 { "Copy call note" } else { "Next traveler" }
    for choice in usual + ["Has a partner flight", last] {
      tab_to(tab, choice)
      tab.press("enter")
    }
  }

  expect tab.copied()?.ends_with("Total: $50") == true
  tab.focus(css("[role=tab][aria-selected=true]"))
  for (key, name) in [("left", "HAL"), ("home", "AN"), ("right", "BO")] {
    tab.press(key)
    expect tab.value("Booking given names") == name
  }
}

test "nine travelers fit a phone's screen, even with the longest names" {
  set_time_limit(120s)
  tab = open_tab("/")
  tab.resize(360, 740)
  longest = "{"A".repeat(75)}/IDA"
  paste_list(tab, (nine_names[..8].map(name => "SMYTH/{name}") + [longest]).join("\n"))
  check(tab, 2, "Smith/Bo", usual + ["Has a partner flight"])
  check(tab, 3, "{"Z".repeat(76)}/Cy", ["Never changed", "No document"])
  check(tab, 1, longest, ["Yes"])
  expect tab.texts(css(".total")) == ["Total $50"]
  for number in [1, 2, 9] {
    choose(tab, number)
    expect not tab.overflows_horizontally(css("html"))
    expect not tab.overflows_horizontally(css(".summary, .summary div, .summary td"))
  }

  tab.click("Remove traveler 9")
  expect listed(tab).size == 8 and not tab.overflows_horizontally(css(".toast"))
}

test "no run of clicks and keys breaks the page" {
  set_time_limit(120s)
  tab = open_tab("/")
  tab.click(
    each(
      "It’s just one more letter.",
      "I only have one name.",
      "The end is missing.",
      "There are four of us.",
    )
  )
  tab.run_random_steps(60)
}
