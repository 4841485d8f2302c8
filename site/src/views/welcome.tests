import test_tabs { css, open_tab }
import ../steps { answer, listed, usual }

with test_tabs

// Returns the verdict and the fee.
fn play(complaint: Str, answers: [Str]) -> List<Text> {
  tab = open_tab("/")
  tab.click(complaint)
  answer(tab, answers)
  tab.texts(css(".verdict, .fee"))
}

test "each sample call shows what it's meant to" {
  expect play("They’ve run my name together.", []) == ["Formatting", "None"]
  for complaint in ["It’s back to front.", "The end is missing."] {
    expect play(complaint, ["Never changed"]) == ["Formatting", "None"]
  }

  for complaint in ["I must have mistyped it.", "I only have one name."] {
    expect play(complaint, ["Never changed", "Same date", "Only our flights"])
      == ["Correction", "None"]
  }

  married = ["Never changed", "Marriage or partnership", "Same date", "Has a partner flight"]
  expect play("I’ve married since I booked.", married) == ["Correction", "$80"]
  expect play("It’s just one more letter.", ["No document"]) == ["Another traveler", "A new fare"]
  expect play("My brother is going instead.", ["Never changed", "No document"])
    == ["Another traveler", "A new fare"]
}

test "the family sample has two misspellings, one reissue and a twin's passport" {
  tab = open_tab("/")
  expect tab.is_visible("SMYTH/JOHN MR and 3 more")
  tab.click("There are four of us.")
  answer(tab, usual + ["Has a partner flight", "Next traveler"] + usual + ["Next traveler", "Yes"])
  expect listed(tab) == [
    "1 SMYTH/JOHN MR Correct the spelling",
    "2 SMYTH/ANNA MRS Correct the spelling",
    "3 SMITH/MARIO MSTR This passport is already on the booking",
    "4 SMITH/MARIA MISS Not checked",
  ]

  expect tab.texts(css(".total")) == ["Total $50"]
}

test "a sample that replaces a half-typed name can be undone" {
  tab = open_tab("/")
  tab.type("Booking surname", "KOWALSKI")
  tab.click("It’s back to front.")
  expect tab.value("Booking surname") == "WEI" and tab.count(css(".samples")) == 0
  tab.click("Undo")
  expect tab.value("Booking surname") == "KOWALSKI" and tab.count(css(".samples")) == 1
}
