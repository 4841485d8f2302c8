import test_tabs { BrowserTab, css }
import ../steps { answer, open_call, outcome, type_name }

with test_tabs

fn proof(tab: BrowserTab) -> List<Text> { tab.texts(css(".proof p")) }

test "formatting needs no change, no proof and no fee" {
  tab = open_call("GARCIALOPEZ/MARIAMRS", "García López/María")
  expect outcome(tab) == ["Formatting", "No change is needed", "GARCIALOPEZ/MARIAMRS", "None"]
  expect proof(tab) == ["None"]
}

test "a swap is free, even right after a costly answer about the same booking" {
  tab = open_call("WEI/CHEN", "Cheng/Wei")
  answer(tab, ["Never changed", "Same date", "Has a partner flight"])
  expect outcome(tab) == ["Correction", "Correct the spelling", "CHENG/WEI", "$50"]
  tab.type("Passport surname", "Chen")
  expect outcome(tab) == ["Formatting", "Put the names in the right fields", "CHEN/WEI", "None"]
  expect tab.texts(css(".note"))
    == ["If a partner airline runs a flight, reissue the ticket at no charge."]
}

test "a repeat correction on a partner's flight has two charges" {
  tab = open_call("SMYTH/JOHN", "Smith/John")
  tab.click("Changed before")
  type_name(tab, "Original", "SMYTHE/JOHN")
  tab.click("Same date")
  expect outcome(tab) == []
  tab.click("Has a partner flight")
  expect outcome(tab) == ["Correction", "Correct the spelling", "SMITH/JOHN", "$75"]
  expect tab.texts(css(".charge"))
    == ["Repeat spelling correction, $25", "Reissue for a partner airline, $50"]
  expect tab.texts(css(".note"))
    == ["Reissue the ticket, so that the partner airline gets the new name."]
  expect tab.has_text(css(".script"), "It will cost $75.")
  expect proof(tab) == ["Passport photo page"]

  tab.click("Only our flights")
  expect tab.texts(css(".fee")) == ["$25"] and tab.count(css(".note")) == 0
}

test "a marriage certificate has to show the name first booked" {
  tab = open_call("SMYTH/JANE", "Okafor/Jane")
  tab.click("Changed before")
  type_name(tab, "Original", "SMITH/JANE")
  answer(tab, ["Marriage or partnership", "Same date", "Only our flights"])
  expect outcome(tab)
    == ["Correction", "Change the name, once you have proof", "OKAFOR/JANE", "$30"]
  expect proof(tab) == [
    "Passport photo page",
    "Marriage or partnership certificate that shows the name first booked, SMITH/JANE",
  ]
}

test "a marriage explains a new surname, whatever became of the middle name" {
  (printed, line) = each(("Jones/Jane Smith", "JONES/JANE SMITH"), ("Jones/Jane", "JONES/JANE"))
  tab = open_call("SMITH/JANE MARIE", printed)
  tab.click("Never changed")
  expect tab.is_visible("Divorce")
  answer(tab, ["Marriage or partnership", "Same date", "Only our flights"])
  expect outcome(tab) == ["Correction", "Change the name, once you have proof", line, "$30"]
  expect proof(tab) == [
    "Passport photo page",
    "Marriage or partnership certificate that shows the name first booked, SMITH/JANE MARIE",
  ]

  type_name(tab, "Passport", "Jones/Robert Smith")
  expect tab.texts(css("[aria-current=step] button"))
    == ["Other legal change", "Uses both names", "No document"]
}

test "a new name is entered in full" {
  tab = open_call("SMITH/JANE", "Okafor/Jane Marie")
  answer(tab, ["Never changed", "Other legal change", "Same date", "Only our flights"])
  expect tab.texts(css(".line")) == ["OKAFOR/JANE MARIE"]
}

test "one letter and another date of birth is another traveler" {
  tab = open_call("SMITH/MARK", "Smith/Mary")
  answer(tab, ["Never changed", "Different date"])
  expect outcome(tab)
    == ["Another traveler", "This booking can’t be transferred", "SMITH/MARY", "A new fare"]
  expect tab.has_text(css(".script"), "date of birth")
}

test "an earlier change that spoiled the name is undone for nothing" {
  tab = open_call("SMYTH/JOHN", "Smith/John")
  tab.click("Changed before")
  type_name(tab, "Original", "SMITH/JOHNMR")
  expect outcome(tab) == []
  tab.click("Same date")
  expect outcome(tab) == ["Correction", "Undo the earlier change", "SMITH/JOHN", "None"]
  expect tab.texts(css(".corrected b")) == ["I"]
}

test "undoing a change takes the passport's photo page, and is still free" {
  tab = open_call("SMITH/MARY", "Smith/Mark")
  tab.click("Changed before")
  type_name(tab, "Original", "SMITH/MARK")
  answer(tab, ["Same date", "Copy call note"])
  expect outcome(tab) == ["Correction", "Undo the earlier change", "SMITH/MARK", "None"]
  expect proof(tab) == ["Passport photo page"]
  expect tab.texts(css(".script")) == [
    "“Your name was right when you booked, so I can put it back once I’ve seen your passport’s photo page. There’s no charge.”",
  ]

  expect tab.copied()?.ends_with("Proof: Passport photo page\nFee: None") == true
}

test "a person with a single name completes the interview, in whichever fields" {
  tab = open_call(each("SUKARNA/FNU", "/SUKARNA"), each("Sukarno/", "/Sukarno"))
  tab.click("Changed before")
  type_name(tab, "Original", "/SUKANA")
  answer(tab, ["Same date", "Only our flights"])
  expect outcome(tab) == ["Correction", "Correct the spelling", "SUKARNO/FNU", "$25"]
  expect tab.texts(css(".note")) == ["FNU only fills the spare field. The traveler has one name."]
}

test "the agent is warned that a long name will be cut again" {
  tab = open_call("FEATHERSTONEHOUGH/ALEXAND", "Featherstonehaugh/Alexandra")
  answer(tab, ["Never changed", "Same date", "Only our flights"])
  expect outcome(tab)
    == ["Correction", "Correct the spelling", "FEATHERSTONEHAUGH/ALEXANDRA", "None"]
  expect tab.has_text(css(".note"), "cut this to 24 letters")
}

test "a last word in the other field is moved back for nothing" {
  (booked, printed, line) = each(
    ("SMITH/JOHN JR MR", "Smith Jr./John", "SMITH JR/JOHN"),
    ("GARCIA/MARIA LOPEZ", "García López/María", "GARCIA LOPEZ/MARIA"),
    ("SMITH ANDREW/JOHN", "Smith/John Andrew", "SMITH/JOHN ANDREW"),
  )

  tab = open_call(booked, printed)
  tab.click("Never changed")
  expect outcome(tab) == ["Formatting", "Put the names in the right fields", line, "None"]
  expect tab.texts(css(".meter strong, legend"))
    == ["0 letters changed", "Has the name on this booking been changed before?"]
}

test "the last part of a hyphenated surname is put back in its field, free" {
  tab = open_call("GARCIA/MARIA LOPEZ", "García-López/María")
  expect outcome(tab) == []
  tab.click("Never changed")
  expect outcome(tab)
    == ["Formatting", "Put the names in the right fields", "GARCIA LOPEZ/MARIA", "None"]
}

test "a joined initial needs only the same date of birth" {
  tab = open_call("SMITH/JOHNAMR", "Smith/John Andrew")
  only_birth_date: List<Text> = [
    "0 letters changed",
    "Is the date of birth the same on booking and passport?",
  ]
  expect tab.texts(css(".meter strong, legend")) == only_birth_date and outcome(tab) == []
  tab.click("Same date")
  expect tab.texts(css(".meter strong, legend")) == only_birth_date
  expect outcome(tab) == ["Formatting", "No change is needed", "SMITH/JOHNAMR", "None"]

  type_name(tab, "Booking", "SMITH/JOHN A MR")
  expect tab.count(css("legend")) == 0
  expect outcome(tab) == ["Formatting", "No change is needed", "SMITH/JOHN A MR", "None"]
}

test "PAULA with another date of birth isn't Paul Anthony" {
  tab = open_call("SMITH/PAULA", "Smith/Paul Anthony")
  tab.click("Different date")
  expect outcome(tab)
    == ["Another traveler", "This booking can’t be transferred", "SMITH/PAUL ANTHONY", "A new fare"]
}

test "a joined letter is only counted if it isn't the initial" {
  (booked, spelling, line) = each(
    ("SMYTH/JOHNAMR", "Spelling Change Y to I", "SMITH/JOHN A"),
    ("SMITH/JOHNB", "Spelling Remove B", "SMITH/JOHN"),
  )

  tab = open_call(booked, "Smith/John Andrew")
  expect tab.texts(css(".meter strong, .spelling")) == ["1 letter changed", spelling]
  answer(tab, ["Never changed", "Same date", "Only our flights"])
  expect outcome(tab) == ["Correction", "Correct the spelling", line, "None"]
}

test "initials that are run together need only the same date of birth" {
  booked = each("SMITH/JOHN MD", "SMITH/JOHNMD", "SMITH/JOHNMDMR")
  tab = open_call(booked, "Smith/John Michael David")
  only_birth_date: List<Text> = [
    "0 letters changed",
    "Is the date of birth the same on booking and passport?",
  ]
  expect tab.texts(css(".meter strong, legend")) == only_birth_date and outcome(tab) == []
  expect tab.is_visible("MD may be the next given names’ initials")
  tab.click("Same date")
  expect tab.texts(css(".meter strong, legend")) == only_birth_date
  expect outcome(tab) == ["Formatting", "No change is needed", booked, "None"]
  tab.click("Different date")
  expect tab.texts(css(".verdict")) == ["Another traveler"]
}

test "letters that are run together are only counted if they aren't the initials in order" {
  (booked, count, line) = each(
    ("SMYTH/JOHNMD", "1 letter changed", "SMITH/JOHN M D"),
    ("SMITH/JOHN DM", "2 letters changed", "SMITH/JOHN"),
  )

  tab = open_call(booked, "Smith/John Michael David")
  expect tab.texts(css(".meter strong")) == [count]
  answer(tab, ["Never changed", "Same date", "Only our flights"])
  expect outcome(tab) == ["Correction", "Correct the spelling", line, "None"]
}

test "a title is still a title, even if it spells the initials" {
  tab = open_call("SMITH/JOHNMR", "Smith/John Michael Robert")
  expect tab.count(css("legend")) == 0
  expect outcome(tab) == ["Formatting", "No change is needed", "SMITH/JOHNMR", "None"]
}

test "a title or a passenger mark needs no change" {
  (booked, printed) = each(
    ("SMITH/JOHN CAPT", "Smith/John"),
    ("DUPONT/MARIE MME", "Dupont/Marie"),
    ("SMITH/TOM CHD", "Smith/Tom"),
  )

  tab = open_call(booked, printed)
  expect tab.texts(css(".meter strong, legend")) == ["0 letters changed"]
  expect outcome(tab) == ["Formatting", "No change is needed", booked, "None"]
}

test "Lady in a passport is part of the name" {
  tab = open_call("ROJAS/LADY", "Rojas/Lady Johana")
  expect outcome(tab) == ["Formatting", "No change is needed", "ROJAS/LADY", "None"]
  expect tab.texts(css(".readback b")).join("") == "ROJASLADY"
}

test "a pasted line that may hide an accent has no outcome until the printed name is typed" {
  tab = open_call("MULLER/HANS", "P<D<<MUELLER<<HANS<<<<<<<<<<<<<<<<<<<<<<<<<<")
  expect tab.texts(css("legend")) == ["Type the name as the passport prints it."]
  expect outcome(tab) == [] and tab.count(css(".guide button, .readback")) == 0
  type_name(tab, "Passport", "Müller/Hans")
  expect outcome(tab) == ["Formatting", "No change is needed", "MULLER/HANS", "None"]
}

test "no letter that's counted against a pasted line costs a fee or a refusal" {
  (booked, pasted, printed) = each(
    ("DJOKOVIC/NOVAK", "P<SRBDOKOVIC<<NOVAK<<<<<<<<<<<<<<<<<<<<<<<<<", "Đoković/Novak"),
    ("SMITH/JOHN", "PPGBRSMITH<<JOHN", "Smith/John"),
  )

  tab = open_call(booked, pasted)
  expect tab.texts(css("legend")) == ["Type the name as the passport prints it."]
  expect outcome(tab) == []
  type_name(tab, "Passport", printed)
  expect outcome(tab) == ["Formatting", "No change is needed", booked, "None"]
}

test "a pasted line that's cut short doesn't have the agent enter HU for Hubert" {
  tab = open_call("WOLFESCHLEGELSTEINHA/HUBE", "P<UTOWOLFESCHLEGELSTEINHAUSENBERGERDORFF<<HU")
  expect tab.texts(css("legend")) == ["Type the name as the passport prints it."]
  expect outcome(tab) == []
  type_name(tab, "Passport", "Wolfeschlegelsteinhausenbergerdorff/Hubert")
  tab.click("Never changed")
  expect outcome(tab) == ["Formatting", "No change is needed", "WOLFESCHLEGELSTEINHA/HUBE", "None"]
}

test "a pasted line can confirm a name, but can't correct one" {
  tab = open_call("SMITH/JOHN", "P<GBRSMITH<<JOHN<<<<<<<<<<<<<<<<<<<<<<<<<<<<")
  expect tab.count(css("legend")) == 0
  expect outcome(tab) == ["Formatting", "No change is needed", "SMITH/JOHN", "None"]
  type_name(tab, "Booking", "SMYTH/JOHN")
  expect outcome(tab) == []
    and tab.texts(css(".why")) == [
      "A pasted line can only confirm a name, since it may not spell it as it’s printed. Replace it with the name printed beside the photo.",
    ]
}

test "a pasted line that matches the booking needs no change at once" {
  tab = open_call("MUELLER/HANS", "P<D<<MUELLER<<HANS<<<<<<<<<<<<<<<<<<<<<<<<<<")
  expect tab.count(css("legend")) == 0
  expect outcome(tab) == ["Formatting", "No change is needed", "MUELLER/HANS", "None"]
}
