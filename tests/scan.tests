// Which ingredients and unrecognized stretches a scan finds.

import ingredients { Dictionary, Piece }
import ./helpers { dictionary_of, shown_scan }

test "ingredients keep their label order, repeats included" {
  dictionary = dictionary_of([("Aqua", 1), ("Water", 1), ("Glycerin", 2)])
  expect shown_scan(dictionary, "GLYCERIN; Aqua (water).") == "GLYCERIN=2 | Aqua=1 | water=1"
}

test "positions are byte offsets into the label as it was given" {
  expect dictionary_of([("Süßholz", 9)]).scan("水、 SÜSSHOLZ*")
    == [Piece { start: 0, end: 3, ingredient: none }, Piece { start: 7, end: 16, ingredient: 9 }]
}

test "the longest phrase wins" {
  dictionary = dictionary_of([("Castor", 1), ("Castor Oil", 2), ("Oil", 3)])
  expect shown_scan(dictionary, "Castor Oil Castor") == "Castor Oil=2 | Castor=1"
}

test "a phrase that starts earlier beats a longer one that overlaps it" {
  expect shown_scan(dictionary_of([("a b", 1), ("b c d", 2)]), "a b c d") == "a b=1 | c d=?"
}

test "the words of a phrase that breaks off are tried again" {
  dictionary = dictionary_of([("a", 1), ("a b c d", 2), ("b c", 3), ("x b y", 4)])
  expect shown_scan(dictionary, "a b c") == "a=1 | b c=3"
  expect shown_scan(dictionary, "x b c") == "x=? | b c=3"
}

test "a phrase wins even when it contains a comma, which the label may leave out" {
  dictionary = dictionary_of([("1,2-Hexanediol", 1), ("Hexanediol", 2), ("Polysorbate 20", 3)])
  name = each("1,2-Hexanediol", "1, 2 hexanediol", "1.2-Hexanediol", "1，2–Hexanediol")
  expect shown_scan(dictionary, "Polysorbate 20,{name}") == "Polysorbate 20=3 | {name}=1"
}

test "two ingredients in a list aren't merged into a third" {
  dictionary = dictionary_of([("Rose", 1), ("Water", 2), ("Rose Water", 3), ("Rose, Water X", 4)])
  expect shown_scan(dictionary, "Rose, Water, Rose⏎Water") == "Rose=1 | Water=2 | Rose⏎Water=3"
  expect shown_scan(dictionary, "Rose, Water, X") == "Rose=1 | Water=2 | X=?"
}

test "two ingredients aren't merged across any usual bullet, bar or semicolon" {
  dictionary = dictionary_of([("Rose", 1), ("Water", 2), ("Rose Water", 3)])
  mark = each("◦▪■◆►∙・¦│‚\u{37e}\u{387}".char_list())
  expect shown_scan(dictionary, "Rose {mark} Water") == "Rose=1 | Water=2"
}

test "a phrase's commas come and go with it" {
  var dictionary = dictionary_of([("Alcohol", 1), ("Alcohol Denat.", 2)])
  expect shown_scan(dictionary, "Alcohol, Denat") == "Alcohol=1 | Denat=?"
  expect dictionary.add("Alcohol, Denat.", 3) fails :taken(2)
  expect shown_scan(dictionary, "Alcohol, Denat") == "Alcohol=1 | Denat=?"

  dictionary.add("Alcohol, Denat.", 2)
  dictionary.add("Alcohol Denat.", 2)
  expect shown_scan(dictionary, "Alcohol, Denat") == "Alcohol, Denat=2"

  _ = dictionary.remove("Alcohol Denat")
  dictionary.add("Alcohol Denat.", 2)
  expect shown_scan(dictionary, "Alcohol, Denat") == "Alcohol=1 | Denat=?"
}

test "unknown words in a row are one stretch" {
  dictionary = dictionary_of([("Aqua", 1)])
  expect shown_scan(dictionary, "New: Aqua, 1,3-Foo, Bar.") == "New=? | Aqua=1 | 1,3-Foo, Bar=?"
  expect shown_scan(Dictionary.new(), "Aqua, Mica") == "Aqua, Mica=?"
}

test "a phrase doesn't match part of a word" {
  dictionary = dictionary_of([("Ethanol", 1), ("PEG-4", 2)])
  expect shown_scan(dictionary, "Methanol Ethanolamine PEG-40") == "Methanol Ethanolamine PEG-40=?"
}

test "a label with no words has no pieces" {
  expect dictionary_of([("Aqua", 1)]).scan(each("", " ,.; ")).is_empty()
}

// Text that's copied from a PDF often has these radicals in place of 水, 甘 and 黄, which look
// alike.
test "a Chinese character that's written as a radical isn't dropped" {
  dictionary = dictionary_of([("水", 1), ("甘油", 2), ("油", 3), ("原胶", 4)])
  expect shown_scan(dictionary, "\u{2f54}、\u{2f62}油") == "\u{2f54}=1 | \u{2f62}油=2"

  // Unicode gives this one no normal form, so it can only be reported.
  expect shown_scan(dictionary, "\u{2ee9}原胶") == "\u{2ee9}原胶=?"
}

test "a keycap emoji doesn't hide the name after it" {
  dictionary = dictionary_of([("Aqua", 1), ("Glycerin", 2)])
  keycap = "\u{fe0f}\u{20e3}"
  expect shown_scan(dictionary, "*{keycap}Aqua, Glycerin#{keycap}") == "Aqua=1 | Glycerin=2"
  expect shown_scan(dictionary, "1{keycap}Aqua 2{keycap}Glycerin")
    == "1=? | Aqua=1 | 2=? | Glycerin=2"
}
