import test_tabs { css }
import ../steps { open_call }

with test_tabs

test "the policy lists its fees, and closes without disturbing the call" {
  tab = open_call("SMYTH/JOHN", "Smith/John")
  tab.click("Never changed")
  tab.click("Policy")
  expect tab.texts(css(".fees b")) == ["Free", "Free", "$25", "$30", "$50"]
  expect tab.has_text(css(".policy"), "keeps 24 letters in all, and up to 20 of the surname")
  if each(true, false) { tab.click("Close") } else { tab.press("escape") }
  expect tab.count(css(".policy")) == 0
  expect tab.texts(css("[aria-pressed=true]")) == ["Never changed"]
}

test "the policy lists every title, suffix and filler that's recognized" {
  tab = open_call("", "")
  tab.click("Policy")
  expect tab.texts(css(".titles b")) == [
    "MRS, MR, MS, MISS, MSTR, MASTER, MX, DR, PROF, REV, SIR",
    "CAPT, LORD, LADY, MME, MLLE, HERR, FRAU, SRA, SRTA, CHD, INF",
  ]

  expect tab.texts(css(".suffixes b")) == ["JR, SR, JNR, SNR, II, III, IV"]
  expect tab.texts(css(".fillers b"))
    == ["FNU, LNU, NFN, NLN, XXX, UNKNOWN, NOFIRSTNAME, NOLASTNAME"]
}

test "the policy has the rules on history, pasted lines, initials, undoing a change, families and shares" {
  tab = open_call("", "")
  tab.click("Policy")
  for rule in [
    "Letters joined to the front of the passport’s surname are always counted",
    "The last part of a hyphenated surname may move as a last word may",
    "count as one, accent or not. Enter whichever spelling of an accent gives the lower count",
    "At the end of a full line, the start of a filler is treated as the whole filler would be",
    "anything but middle names is taken as cut off, ask whether the booking has been changed before",
    "that answer and the original stay on the page and can be edited, whatever the outcome",
    "the booked name and its history can’t be edited",
    "Once a name has been changed for a passport, the next call leaves it alone",
    "If any letter is counted against a pasted line, there’s no outcome and no fee",
    "the initials of the passport’s next given names, in order",
    "needs the passport’s photo page, even one that undoes an earlier change",
    "A booking holds up to 9 travelers",
    "ask whether that traveler is booked with this passport’s date of birth",
    "the reissue is charged once for the whole booking",
    "their own fee, plus their part of the reissue",
    "Any dollars left over go one each to the earliest listed",
    "stays free and takes no part of the reissue",
  ] {
    expect tab.has_text(css(".policy"), rule)
  }
}
