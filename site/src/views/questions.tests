import test_tabs { BrowserTab, css }
import ../steps { answer, open_call, open_choices, type_name }

with test_tabs

fn chosen(tab: BrowserTab) -> List<Text> { tab.texts(css("[aria-pressed=true]")) }

test "a title raises no questions, and a misspelling raises three in turn" {
  tab = open_call("SMITH/JOHNMR", "Smith/John")
  expect tab.count(css("legend")) == 0
  type_name(tab, "Booking", "JON/SMITHMR")
  expect open_choices(tab) == ["Changed before", "Never changed"]
  tab.click("Never changed")
  expect open_choices(tab) == ["Same date", "Different date"]
  tab.click("Same date")
  expect open_choices(tab) == ["Has a partner flight", "Only our flights"]
  tab.click("Only our flights")
  expect open_choices(tab) == [] and tab.count(css("legend")) == 3
}

test "marriage is offered for a new surname, and not for a new first name" {
  tab = open_call("SMITH/JANE", "Okafor/Jane")
  tab.click("Never changed")
  others: List<Text> = ["Other legal change", "Uses both names", "No document"]
  expect open_choices(tab) == ["Marriage or partnership", "Divorce"] + others
  type_name(tab, "Passport", "Smith/Robert")
  expect open_choices(tab) == others
}

test "after an earlier change, the count is from the original" {
  tab = open_call("HILL/DANILA", "Will/Danila")
  expect tab.texts(css("#now .meter strong")) == ["1 letter changed"]
  tab.click("Changed before")
  expect tab.is_focused("Original surname")
  expect tab.texts(css("[aria-current=step] legend")) == ["What name was it first booked in?"]
  type_name(tab, "Original", "HALL/DANIEL")
  expect tab.texts(css(".meter strong")) == ["4 letters changed"]
  expect tab.texts(css("#from-original .above")).join("") == "HALLDANIEL"
  expect open_choices(tab).has("No document")

  tab.click("Never changed")
  expect tab.texts(css(".meter strong")) == ["1 letter changed"]
}

test "answers are forgotten when the name that they were about is changed" {
  tab = open_call("SMITH/JANE", "Okafor/Jane")
  answer(tab, ["Never changed", "Divorce", "Same date", "Has a partner flight"])
  tab.click("Never changed")
  expect chosen(tab).size == 4

  tab.type("Passport surname", "Jones")
  expect chosen(tab) == ["Never changed"]
  tab.click("Divorce")
  expect open_choices(tab) == ["Same date", "Different date"]

  tab.type("Booking surname", "BROWN")
  expect chosen(tab) == []
}

test "a document has to be confirmed again for a different original" {
  tab = open_call("SMITH/JANE", "Okafor/Jane")
  tab.click("Changed before")
  type_name(tab, "Original", "SMYTH/JANE")
  tab.click("Divorce")
  tab.type("Original surname", "BROWN")
  expect chosen(tab) == ["Changed before"]
  answer(tab, ["Divorce", "Never changed"])
  expect chosen(tab) == ["Never changed"]
}

fn outcome(tab: BrowserTab) -> List<Text> { tab.texts(css(".banner h2, .line, .fee")) }

const history_question = "Has the name on this booking been changed before?"

test "a name that's taken as cut off waits for the booking's history" {
  tab = open_call("FEATHERSTONEHAUGH/ALEXAND", "Featherstonehaugh/Alexandrina")
  expect tab.texts(css("legend")) == [history_question] and outcome(tab) == []
  tab.click("Never changed")
  expect outcome(tab) == ["No change is needed", "FEATHERSTONEHAUGH/ALEXAND", "None"]
  expect tab.texts(css("legend")) == [history_question] and chosen(tab) == ["Never changed"]

  tab.click("Changed before")
  expect tab.is_focused("Original surname") and outcome(tab) == []
  type_name(tab, "Original", "FEATHERSTONEHAUGH/ALEX")
  tab.click("No document")
  expect tab.texts(css(".meter strong, .verdict")) == ["7 letters changed", "Another traveler"]

  // After a marriage, nothing is counted from the original.
  type_name(tab, "Original", "SMITH/ALEXANDRINA")
  expect outcome(tab) == ["No change is needed", "FEATHERSTONEHAUGH/ALEXAND", "None"]
  expect tab.texts(css("legend")) == [history_question, "What name was it first booked in?"]
  expect tab.texts(css(".meter strong, .proof p")) == ["0 letters changed", "None"]
}

test "a second agent doesn't make the second move from MARIANNE to ANNE MARI" {
  tab = open_call("LEE ANNE/MARI", "Lee/Anne Mari")
  expect tab.texts(css("legend")) == [history_question] and outcome(tab) == []
  tab.click("Changed before")
  type_name(tab, "Original", "LEE/MARIANNE")
  tab.click("No document")
  expect tab.texts(css(".verdict")) == ["Another traveler"]
}

test "a swap asks only whether the booking was changed" {
  tab = open_call("WEI/CHEN MR", "Chen/Wei")
  expect tab.texts(css("legend")) == [history_question] and outcome(tab) == []
  tab.click("Never changed")
  expect outcome(tab) == ["Put the names in the right fields", "CHEN/WEI", "None"]
  expect tab.texts(css("legend")) == [history_question] and chosen(tab) == ["Never changed"]
}

test "other formatting raises no question, even if a middle name is cut off" {
  (booked, printed) = each(
    ("GARCIALOPEZ/MARIAMRS", "García López/María Isabel"),
    ("GARCIALOPEZ/MARIADELCARME", "García López/María del Carmen"),
    ("SUKARNO/FNU", "Sukarno"),
  )

  tab = open_call(booked, printed)
  expect tab.count(css("legend")) == 0 and outcome(tab) == ["No change is needed", booked, "None"]
}
