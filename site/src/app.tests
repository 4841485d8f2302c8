import test_tabs { css, open_tab, role }
import ./steps { open_call, type_name }

with test_tabs

test "the names are lined up, and only the spelling is counted" {
  tab = open_call("MUELER/JHONMR", "Müller/John")
  expect tab.texts(css(".above")) == ["M", "UE", "L", "", "E", "R", "J", "HO", "N", "MR"]
  expect tab.texts(css(".below")) == ["M", "Ü", "L", "L", "E", "R", "J", "OH", "N", ""]
  expect tab.texts(css("[data-mark=changed] .below")) == ["L", "OH"]
  expect tab.texts(css(".meter strong")) == ["2 letters changed"]
  expect tab.count(css(".pips .used")) == 2
  expect tab.texts(css(".findings li")) == [
    "Accents Written Ü as UE",
    "Title MR isn’t part of the name",
    "Spelling Add L · Change HO to OH",
  ]
}

test "swapped fields are lined up with what they really hold" {
  tab = open_call("WEI/CHEN", "Chen/Wei")
  expect tab.texts(css(".below")).join("") == "WEICHEN"
  expect tab.texts(css(".crossed"))
    == ["holds the passport’s given names", "holds the passport’s surname"]
  expect tab.texts(css(".meter strong")) == ["0 letters changed"]
}

test "a short name that's wholly replaced isn't called a misspelling" {
  tab = open_call("SMITH/TOM", "Smith/Ann")
  expect tab.texts(css(".meter.over strong")) == ["3 letters changed"]
  expect tab.is_visible("Too little of the name is left for a misspelling")
}

test "a missing ending is only put down to the system if the booking is full" {
  tab = open_call("FEATHERSTONEHAUGH/ALEXAND", "Featherstonehaugh/Alexandra")
  expect tab.texts(css(".findings li")) == ["Cut off No room for RA"]
  type_name(tab, "Booking", "STONE/ALEXAND")
  type_name(tab, "Passport", "Stone/Alexandra")
  expect tab.texts(css(".findings li"))
    == ["Spelling Add R · Add A", "Not cut off The system had room for the ending"]
}

test "a name that can't be read gets a reason, and no line-up until it's mended" {
  tab = open_call("SM1TH/JO", "Иванов/Jo")
  expect tab.texts(role(:alert)) == [
    "“1” can’t be part of a name.",
    "A booking can’t hold “И”. Use the Latin spelling at the foot of the passport’s photo page.",
  ]

  expect tab.count(css(".lineup")) == 0
  type_name(tab, "Booking", "SMITH/JO")
  type_name(tab, "Passport", "Smith/Jo")
  expect tab.count(role(:alert)) == 0 and tab.is_visible("Letter for letter")
}

test "a half-filled passport is said to be a single name" {
  tab = open_call("SMITH/JOHN", "Smith/")
  expect tab.has_text(css(".passport .hint"), "Read as a single name.")
  expect tab.count(css(".outcome")) == 0
  tab.type("Passport given names", "John")
  expect tab.texts(css(".passport .hint")) == ["Only one name? Leave either field empty."]
}

test "the agent can start typing at once" { expect open_tab("/").is_focused("Booking surname") }

test "nothing runs off a phone's screen, even with the longest name" {
  tab = open_call("A".repeat(20) + "/ANNA MRS", "A".repeat(60) + "/Annabel Mary Jo")
  tab.resize(360, 740)
  expect not tab.overflows_horizontally(css("html"))
  tab.click("New call")
  expect not tab.overflows_horizontally(css("html"))
}

test "no run of clicks and keys breaks the page" {
  set_time_limit(120s)
  tab = open_tab("/")
  tab.click(each("It’s just one more letter.", "I only have one name.", "The end is missing."))
  tab.run_random_steps(60)
}
