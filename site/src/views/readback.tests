import test_tabs { css }
import ../steps { answer, open_call }

with test_tabs

test "the corrected name is spelled out, with its changes stressed" {
  tab = open_call("LEA/NUNESMRS", "Núñez/Léa")
  expect tab.count(css(".readback")) == 0
  answer(tab, ["Never changed", "Same date", "Only our flights"])
  expect tab.texts(css(".readback h3")) == ["Surname", "Given names"]
  expect tab.texts(css(".readback li")) == [
    "N as in November",
    "U as in Uniform for Ú",
    "N as in November for Ñ",
    "E as in Echo",
    "Z as in Zulu",
    "L as in Lima",
    "E as in Echo for É",
    "A as in Alfa",
  ]

  expect tab.texts(css(".corrected b")) == ["Z"]
}

test "a single name is read back without its filler or its title" {
  tab = open_call("SARI/FNU MS", "/Sari")
  expect tab.texts(css(".readback h3")) == ["Single name"]
  expect tab.texts(css(".readback b")) == ["S", "A", "R", "I"]
}

test "a new surname is read back word by word, with nothing stressed" {
  tab = open_call("SMITH/JO", "De Luca/Jo")
  answer(tab, ["Never changed", "Divorce", "Same date", "Only our flights"])
  expect tab.count(css(".word")) == 3 and tab.count(css(".corrected")) == 0
  expect tab.texts(css(".readback b")).join("") == "DELUCAJO"
}

test "a swap beside an accent is entered and read back with no extra letter" {
  tab = open_call("AGEURO/SERGIO", "Agüero/Sergio")
  answer(tab, ["Never changed", "Same date", "Only our flights"])
  expect tab.texts(css(".line, .fee")) == ["AGUERO/SERGIO", "None"]
  expect tab.texts(css(".readback b")).join("") == "AGUEROSERGIO"
  expect tab.texts(css(".corrected b")) == ["U", "E"]
  expect tab.has_text(css("main"), "Change EU to UE")
}
