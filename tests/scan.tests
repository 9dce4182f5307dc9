import ingredients { Dictionary, Piece }
import ./dictionaries { numbered }
import ./helpers { dictionary_of, shown_scan }

test "ingredients keep their label order, repeats included" {
  dictionary = dictionary_of([("Aqua", 1), ("Water", 1), ("Glycerin", 2)])
  expect shown_scan(dictionary, "GLYCERIN; Aqua (water).") == "GLYCERIN=2 | Aqua=1 | water=1"
}

test "positions are byte offsets into the label as it was given" {
  expect dictionary_of([("Süßholz", 9)]).scan("水、 SÜSSHOLZ*")
    == [Piece { start: 0, end: 3, ingredient: none }, Piece { start: 7, end: 16, ingredient: 9 }]
}

test "the longest phrase wins" {
  dictionary = dictionary_of([("Castor", 1), ("Castor Oil", 2), ("Oil", 3)])
  expect shown_scan(dictionary, "Castor Oil Castor") == "Castor Oil=2 | Castor=1"
}

test "a phrase that starts earlier beats a longer one that overlaps it" {
  expect shown_scan(dictionary_of([("a b", 1), ("b c d", 2)]), "a b c d") == "a b=1 | c d=?"
}

test "the words of a phrase that breaks off are tried again" {
  dictionary = dictionary_of([("a", 1), ("a b c d", 2), ("b c", 3), ("x b y", 4)])
  expect shown_scan(dictionary, "a b c") == "a=1 | b c=3"
  expect shown_scan(dictionary, "x b c") == "x=? | b c=3"
}

test "a phrase wins even when it contains a comma, which the label may leave out" {
  dictionary = dictionary_of([("1,2-Hexanediol", 1), ("Hexanediol", 2), ("Polysorbate 20", 3)])
  name = each("1,2-Hexanediol", "1, 2 hexanediol", "1.2-Hexanediol", "1，2–Hexanediol")
  expect shown_scan(dictionary, "Polysorbate 20,{name}") == "Polysorbate 20=3 | {name}=1"
}

test "two ingredients in a list aren't merged into a third" {
  dictionary = dictionary_of([("Rose", 1), ("Water", 2), ("Rose Water", 3), ("Rose, Water X", 4)])
  expect shown_scan(dictionary, "Rose, Water, Rose⏎Water") == "Rose=1 | Water=2 | Rose⏎Water=3"
  expect shown_scan(dictionary, "Rose, Water, X") == "Rose=1 | Water=2 | X=?"
}

test "two ingredients aren't merged across any usual bullet, bar or semicolon" {
  dictionary = dictionary_of([("Rose", 1), ("Water", 2), ("Rose Water", 3)])
  mark = each("◦▪■◆►∙・¦│‚\u{37e}\u{387}".char_list())
  expect shown_scan(dictionary, "Rose {mark} Water") == "Rose=1 | Water=2"
}

test "a phrase's commas come and go with it" {
  var dictionary = dictionary_of([("Alcohol", 1), ("Alcohol Denat.", 2)])
  expect shown_scan(dictionary, "Alcohol, Denat") == "Alcohol=1 | Denat=?"
  expect dictionary.add("Alcohol, Denat.", 3) fails :taken(2)
  expect shown_scan(dictionary, "Alcohol, Denat") == "Alcohol=1 | Denat=?"

  dictionary.add("Alcohol, Denat.", 2)
  dictionary.add("Alcohol Denat.", 2)
  expect shown_scan(dictionary, "Alcohol, Denat") == "Alcohol, Denat=2"

  _ = dictionary.remove("Alcohol Denat")
  dictionary.add("Alcohol Denat.", 2)
  expect shown_scan(dictionary, "Alcohol, Denat") == "Alcohol=1 | Denat=?"
}

test "unknown words in a row are one stretch" {
  dictionary = dictionary_of([("Aqua", 1)])
  expect shown_scan(dictionary, "New: Aqua, 1,3-Foo, Bar.") == "New=? | Aqua=1 | 1,3-Foo, Bar=?"
  expect shown_scan(Dictionary.new(), "Aqua, Mica") == "Aqua, Mica=?"
}

test "a phrase doesn't match part of a word" {
  dictionary = dictionary_of([("Ethanol", 1), ("PEG-4", 2)])
  expect shown_scan(dictionary, "Methanol Ethanolamine PEG-40") == "Methanol Ethanolamine PEG-40=?"
}

test "a label with no words has no pieces" {
  expect dictionary_of([("Aqua", 1)]).scan(each("", " ,.; ")).is_empty()
}

// Text that's copied from a PDF often has these radicals in place of 水, 甘 and 黄, which look
// alike.
test "a Chinese character that's written as a radical isn't dropped" {
  dictionary = dictionary_of([("水", 1), ("甘油", 2), ("油", 3), ("原胶", 4)])
  expect shown_scan(dictionary, "\u{2f54}、\u{2f62}油") == "\u{2f54}=1 | \u{2f62}油=2"

  // Unicode gives this one no normal form, so it can only be reported.
  expect shown_scan(dictionary, "\u{2ee9}原胶") == "\u{2ee9}原胶=?"
}

test "a keycap emoji doesn't hide the name after it" {
  dictionary = dictionary_of([("Aqua", 1), ("Glycerin", 2)])
  keycap = "\u{fe0f}\u{20e3}"
  expect shown_scan(dictionary, "*{keycap}Aqua, Glycerin#{keycap}") == "Aqua=1 | Glycerin=2"
  expect shown_scan(dictionary, "1{keycap}Aqua 2{keycap}Glycerin")
    == "1=? | Aqua=1 | 2=? | Glycerin=2"
}

test "a footnote doesn't finish a name, but a lowered digit does" {
  var dictionary = numbered()
  expect shown_scan(dictionary, "Ceramide³") == "Ceramide³=?"
  expect shown_scan(dictionary, "Ceramide 3¹") == "Ceramide 3=6 | ¹=?"
  expect shown_scan(dictionary, "Vitamin B₁₂") == "Vitamin B₁₂=7"
  expect dictionary.get("Ceramide³") is none and dictionary.remove("Ceramide³") is none
  expect dictionary.size == 9
}

test "an amount doesn't finish or begin a name" {
  expect numbered().scan("Ceramide 3%, Aqua")
    == [Piece { start: 0, end: 11, ingredient: none }, Piece { start: 13, end: 17, ingredient: 4 }]
  label = each("Ceramide 3.5%", "Ceramide 3,5 %", "1,2% Hexanediol")
  expect shown_scan(numbered(), label) == "{label}=?"
}

test "an amount after a name is reported as unknown" {
  expect shown_scan(numbered(), "Ceramide 3 0.5%") == "Ceramide 3=6 | 0.5%=?"
  expect shown_scan(numbered(), "Ceramide 3, 5%") == "Ceramide 3=6 | 5%=?"
}

test "an amount is read from the left" {
  expect shown_scan(dictionary_of([("1", 1), ("1,2", 2), ("2.5%", 3), ("5%", 4)]), "1,2,5%")
    == "1=1 | 2,5%=3"
}

test "a name may have an amount" {
  expect numbered().scan("Retinol 0,5 %") == [Piece { start: 0, end: 13, ingredient: 9 }]
  label = each("Retinol 0.5", "Retinol 0.55%")
  expect shown_scan(numbered(), label) == "{label}=?"
}

test "a phrase with an amount isn't the phrase with that number" {
  var dictionary = numbered()
  expect dictionary.get("Ceramide 3%") is none and dictionary.remove("Ceramide 3%") is none
  expect dictionary.size == 9
  dictionary.add("Ceramide 3%", 10)
  expect shown_scan(dictionary, "Ceramide 3 %, Ceramide 3") == "Ceramide 3 %=10 | Ceramide 3=6"
}

test "a list with one ingredient to a line isn't merged" {
  expect numbered().scan(each("Lanolin\nAlcohol\nAqua", "Lanolin\tAlcohol\tAqua")) == [
    Piece { start: 0, end: 7, ingredient: 1 },
    Piece { start: 8, end: 15, ingredient: 2 },
    Piece { start: 16, end: 20, ingredient: 4 },
  ]
}

test "its lines may begin with a dash, end with a period and have a comma between digits" {
  expect numbered().scan("- Lanolin\r\n- Alcohol Denat.\r\n- 1,2-Hexanediol") == [
    Piece { start: 2, end: 9, ingredient: 1 },
    Piece { start: 13, end: 26, ingredient: 8 },
    Piece { start: 31, end: 45, ingredient: 5 },
  ]
}

test "its lines may have amounts and footnotes" {
  expect shown_scan(numbered(), "Aqua 70,5%⏎Lanolin⏎Alcohol¹")
    == "Aqua=4 | 70,5%=? | Lanolin=1 | Alcohol=2 | ¹=?"
}

test "a name may be wrapped in a list that's parted by commas, periods or dashes" {
  label = each("Aqua, Lanolin⏎Alcohol", "Aqua. Lanolin⏎Alcohol.", "Aqua - Lanolin⏎Alcohol")
  expect shown_scan(numbered(), label) == "Aqua=4 | Lanolin⏎Alcohol=3"
}

test "a name runs across two lines if its phrase has a comma there" {
  dictionary = dictionary_of([("Alcohol", 1), ("Alcohol, Denat.", 2)])
  expect shown_scan(dictionary, "Alcohol⏎Denat.⏎Alcohol") == "Alcohol⏎Denat=2 | Alcohol=1"
}

test "a line break isn't a comma in a phrase that's added, looked up or removed" {
  var dictionary = numbered()
  expect dictionary.get("Lanolin\nAlcohol") == 3 and dictionary.remove("Lanolin\nAlcohol") == 3
  dictionary.add("Lanolin\nAlcohol", 3)
  expect shown_scan(dictionary, "Lanolin Alcohol") == "Lanolin Alcohol=3"
  expect dictionary.scan(each("Lanolin, Alcohol", "Lanolin\nAlcohol")).size == 2
}
