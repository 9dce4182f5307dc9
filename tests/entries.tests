// Where entries part, and which verdict each gets.

import ./dictionaries { everyday }
import ./helpers { places, shown }

test "each entry of a list has one verdict" {
  label = "Ingredients: Aqua/Water/Eau, Cetearyl Alcohol, Moon Dust, 1,2-Hexanediol."
  expect shown(everyday(), label)
    == "Ingredients=? | Aqua/Water/Eau=1 | Cetearyl Alcohol=? | Moon Dust=? | 1,2-Hexanediol=6"
  expect places(everyday(), label) == [(0, 11), (13, 27), (29, 45), (47, 56), (58, 72)]
}

test "a label with no words has no entries" {
  expect everyday().entries(each("", "(*), -")).is_empty()
}

test "a heading can have a number of its own" {
  expect shown(everyday([("Ingredients", 0)]), "INGREDIENTS: Aqua") == "INGREDIENTS=0 | Aqua=1"
}

test "a mixed entry gives its numbers in label order, each once" {
  expect shown(everyday(), "Mica / Aqua / Mica / Eau / Parfum")
    == "Mica / Aqua / Mica / Eau / Parfum=12+1+9"
}

test "entries part at commas, colons, and periods and dashes with their white space" {
  between =
    each(",", ";", " • ", "、", ":", "：", ". ", ".⏎", "。\u{3000}", " - ", "\t–\u{a0}", ", *, ")
  expect shown(everyday(), "Aqua{between}Mica, Eau") == "Aqua=1 | Mica=12 | Eau=1"
}

test "other punctuation doesn't part entries" {
  between = each(" ", "/", ".", " .", "。", ".* ", "-", "- ", " -", " -- ", "⏎", "\t", " + ")
  expect shown(everyday(), "Aqua{between}Mica, Eau") == "Aqua{between}Mica=1+12 | Eau=1"
}

test "only a plain comma or colon between two digits doesn't part entries" {
  expect shown(everyday(), "2,4-Hexanediol, CI 15850:1") == "2,4-Hexanediol=? | CI 15850:1=?"
  expect shown(everyday(), "２,４-Hexanediol") == "２,４-Hexanediol=?"
  expect shown(everyday(), "CI 15850{each("：", "，", ";", ", ", " :")}1") == "CI 15850=11 | 1=?"
}

test "entries never part inside a name that a scan finds" {
  expect shown(everyday(), "Lanolin. Alcohol") == "Lanolin. Alcohol=5"
  expect shown(everyday(), "Mica, 1, 2 - Hexanediol") == "Mica=12 | 1, 2 - Hexanediol=6"
  expect shown(everyday(), "Moon Lanolin: Alcohol: Dust") == "Moon Lanolin: Alcohol=? | Dust=?"
}

test "a part with only asides joins the entry before it, across periods, dashes and colons" {
  expect shown(everyday(), "Aqua - Lanolin. Mica: 2%") == "Aqua=1 | Lanolin=4 | Mica: 2%=12 <2%>"
  expect shown(everyday(), "Alcohol Denat. 5%") == "Alcohol Denat. 5%=3 <5%>"
  expect shown(everyday(), "Aqua. : 5% - ¹. 2% Mica")
    == "Aqua. : 5% - ¹=1 <5%> <¹> | 2% Mica=12 <2%>"
}

test "any other part with only asides is an unknown entry" {
  expect shown(everyday(), "Aqua{each(", ", ":, ", ", - ", ":⏎", "\t")}5%") == "Aqua=1 | 5%=?"
  expect shown(everyday(), "5%: ¹: Aqua") == "5%: ¹=? | Aqua=1"
  expect shown(everyday([("5%", 13)]), "Aqua, 5%") == "Aqua=1 | 5%=?"
}

test "entries follow the dictionary's changes" {
  var known = everyday([("Cetearyl Alcohol", 13)])
  expect known.remove("Water") == 1
  expect shown(known, "Cetearyl Alcohol, Aqua/Water, Aqua (Water)")
    == "Cetearyl Alcohol=13 | Aqua/Water=? | Aqua (Water)=1 <(Water)>"
}
