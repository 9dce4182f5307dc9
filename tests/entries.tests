import ingredients { Note }
import ./dictionaries { everyday }
import ./helpers { places, shown }

test "each entry of a list has one verdict" {
  label = "Ingredients: Aqua/Water/Eau, Cetearyl Alcohol, Moon Dust, 1,2-Hexanediol."
  expect shown(everyday(), label)
    == "Ingredients=? | Aqua/Water/Eau=1 | Cetearyl Alcohol=? | Moon Dust=? | 1,2-Hexanediol=6"
  expect places(everyday(), label) == [(0, 11), (13, 27), (29, 45), (47, 56), (58, 72)]
}

test "a label with no words has no entries" {
  expect everyday().entries(each("", "(*), -")).is_empty()
}

test "a heading can have a number of its own" {
  expect shown(everyday([("Ingredients", 0)]), "INGREDIENTS: Aqua") == "INGREDIENTS=0 | Aqua=1"
}

test "a mixed entry gives its numbers in label order, each once" {
  expect shown(everyday(), "Mica / Aqua / Mica / Eau / Parfum")
    == "Mica / Aqua / Mica / Eau / Parfum=12+1+9"
}

test "entries part at commas, colons, and periods and dashes with their white space" {
  between =
    each(",", ";", " • ", "、", ":", "：", ". ", ".⏎", "。\u{3000}", " - ", "\t–\u{a0}", ", *, ")
  expect shown(everyday(), "Aqua{between}Mica, Eau") == "Aqua=1 | Mica=12 | Eau=1"
}

test "other punctuation doesn't part entries" {
  between = each(" ", "/", ".", " .", "。", ".* ", "-", "- ", " -", " -- ", "⏎", "\t", " + ")
  expect shown(everyday(), "Aqua{between}Mica, Eau") == "Aqua{between}Mica=1+12 | Eau=1"
}

test "entries part at the line breaks and tabs of a label that's one to a line" {
  expect shown(everyday(), "Lanolin⏎Alcohol\tMoon\r⏎Dust")
    == "Lanolin=4 | Alcohol=2 | Moon=? | Dust=?"
}

test "only a plain comma or colon between two digits doesn't part entries" {
  expect shown(everyday(), "2,4-Hexanediol, CI 15850:1") == "2,4-Hexanediol=? | CI 15850:1=?"
  expect shown(everyday(), "２,４-Hexanediol") == "２,４-Hexanediol=?"
  expect shown(everyday(), "CI 15850{each("：", "，", ";", ", ", " :")}1") == "CI 15850=11 | 1=?"
}

test "entries never part inside a name that a scan finds" {
  expect shown(everyday(), "Lanolin. Alcohol") == "Lanolin. Alcohol=5"
  expect shown(everyday(), "Mica, 1, 2 - Hexanediol") == "Mica=12 | 1, 2 - Hexanediol=6"
  expect shown(everyday(), "Moon Lanolin: Alcohol: Dust") == "Moon Lanolin: Alcohol=? | Dust=?"
}

test "an amount or a footnote is a note" {
  aside = each("5%", "12,5 %", "３％", "¹", "²\u{ad}⁰")
  expect shown(everyday(), "Aqua {aside}, {aside} Mica")
    == "Aqua {aside}=1 <{aside}> | {aside} Mica=12 <{aside}>"
}

test "any other number is a main word" {
  word = each("5", "₁", "₁¹", "¹₂", "½", "③")
  expect shown(everyday(), "Aqua {word}") == "Aqua {word}=?"
}

test "an aside that's in a name is no note" {
  expect shown(everyday([("Retinol 0.5%", 13)]), "Retinol 0,5% ¹") == "Retinol 0,5% ¹=13 <¹>"
}

test "an unknown entry has no notes" {
  expect shown(everyday(), "Moon Dust¹ 5%") == "Moon Dust¹ 5%=?"
}

test "a part with only asides joins the entry before it, across periods, dashes and colons" {
  expect shown(everyday(), "Aqua - Lanolin. Mica: 2%") == "Aqua=1 | Lanolin=4 | Mica: 2%=12 <2%>"
  expect shown(everyday(), "Alcohol Denat. 5%") == "Alcohol Denat. 5%=3 <5%>"
  expect shown(everyday(), "Aqua. : 5% - ¹. 2% Mica")
    == "Aqua. : 5% - ¹=1 <5%> <¹> | 2% Mica=12 <2%>"
}

test "any other part with only asides is an unknown entry" {
  expect shown(everyday(), "Aqua{each(", ", ":, ", ", - ", ":⏎", "\t")}5%") == "Aqua=1 | 5%=?"
  expect shown(everyday(), "5%: ¹: Aqua") == "5%: ¹=? | Aqua=1"
  expect shown(everyday([("5%", 13)]), "Aqua, 5%") == "Aqua=1 | 5%=?"
}

test "a pair of brackets is a note unless all its words are in names" {
  expect shown(everyday(), "Zinc Oxide [nano] (CI 77947) 12,5%, Aqua (Water)")
    == "Zinc Oxide [nano] (CI 77947) 12,5%=8 <[nano]> <12,5%> | Aqua (Water)=1"
  expect shown(everyday(), "5% Alcohol (Denat.)") == "5% Alcohol (Denat.)=3 <5%>"
}

test "a name inside an aside counts toward the verdict" {
  expect shown(everyday(), "Zinc Oxide (CI 15850)") == "Zinc Oxide (CI 15850)=8+11"
  expect shown(everyday(), "Parfum (Limonene, Citral)")
    == "Parfum (Limonene, Citral)=9+10 <(Limonene, Citral)>"
  expect shown(everyday(), "Lanolin (and) Alcohol") == "Lanolin (and) Alcohol=4+2 <(and)>"
}

test "a name inside an aside doesn't make an entry known" {
  expect shown(everyday(), "Moon Dust (Mica)") == "Moon Dust (Mica)=?"
  expect shown(everyday(), "Aqua, 5%, (Cetearyl Alcohol)") == "Aqua=1 | 5%=? | (Cetearyl Alcohol)=?"
}

test "whatever is inside a pair belongs to that one aside" {
  aside = "( [a: 5%¹], (b). c - Eau; )"
  expect shown(everyday(), "Aqua {aside} Water") == "Aqua {aside} Water=1 <{aside}>"
}

test "a bracket pairs with the nearest open one of any shape" {
  aside = "{each("(", "[", "（")}a, b{each(")", "]", "）")}"
  expect shown(everyday(), "(Aqua {aside}, Mica") == "Aqua {aside}=1 <{aside}> | Mica=12"
}

test "an unpaired bracket is mere punctuation, and so is a pair with no word" {
  expect shown(everyday(), "Aqua (Water, Parfum (Fragrance), Mica")
    == "Aqua (Water=1 | Parfum (Fragrance)=9 <(Fragrance)> | Mica=12"
  expect shown(everyday(), "Aqua) (*), Mica (,) Eau \{a}") == "Aqua=1 | Mica=12 | Eau \{a=?"
}

test "brackets pair across a line break or a tab only if it doesn't count as a comma" {
  gap = each("⏎", "\t")
  expect shown(everyday(), "Lanolin (pure{gap}Alcohol{gap}Mica)")
    == "Lanolin (pure=? | Alcohol=2 | Mica=12"
  expect shown(everyday(), "Mica ({gap}Aqua) (Eau{gap})") == "Mica=12 | Aqua) (Eau=1"
  expect shown(everyday(), "Lanolin (pure{gap}wax), Mica")
    == "Lanolin (pure{gap}wax)=4 <(pure{gap}wax)> | Mica=12"
}

test "entries follow the dictionary's changes" {
  var known = everyday([("Cetearyl Alcohol", 13)])
  expect known.remove("Water") == 1
  expect shown(known, "Cetearyl Alcohol, Aqua/Water, Aqua (Water)")
    == "Cetearyl Alcohol=13 | Aqua/Water=? | Aqua (Water)=1 <(Water)>"
}

test "a name is found past the asides between its words" {
  label =
    "Simmondsia Chinensis (Jojoba) Seed Oil¹, Zinc Oxide [nano] (CI 77947) 12,5%, Aqua (Water)"
  [oil, oxide, water] = everyday().entries(label) else panic("there are three entries")
  expect places(everyday(), label) == [(0, 40), (42, 76), (78, 90)]
  expect [oil.verdict, oxide.verdict, water.verdict] == [:one(7), :one(8), :one(1)]
  expect oil.notes == [Note { start: 21, end: 29 }, Note { start: 38, end: 40 }]
  expect oxide.notes.map(note => label[note.start..note.end]) == ["[nano]", "12,5%"]
  expect water.notes.is_empty()
}

test "the second scan may find several names, but only of one ingredient" {
  oil = "Simmondsia Chinensis (Jojoba) Seed Oil"
  expect shown(everyday(), "{oil} / Jojoba Oil") == "{oil} / Jojoba Oil=7 <(Jojoba)>"
  expect shown(everyday(), "{oil} / Mica") == "{oil} / Mica=?"
  expect shown(everyday(), "{oil} Unsaponifiables") == "{oil} Unsaponifiables=?"
}

test "after a second scan, a name wholly inside an aside still counts, in its place" {
  oil = "Simmondsia Chinensis (Jojoba) Seed Oil"
  expect shown(everyday(), "{oil} (Limonene)") == "{oil} (Limonene)=7+10 <(Jojoba)>"
  expect shown(everyday(), "(Mica) Zinc (Eau) Oxide") == "(Mica) Zinc (Eau) Oxide=12+8+1"
}

test "after a second scan, a name that's partly in an aside doesn't count" {
  expect shown(everyday(), "Zinc¹ Oxide (Alcohol) (Denat.)")
    == "Zinc¹ Oxide (Alcohol) (Denat.)=8 <¹> <(Alcohol)> <(Denat.)>"
  expect shown(everyday([("Zinc Alcohol", 13)]), "Zinc (Lanolin) Alcohol")
    == "Zinc (Lanolin) Alcohol=13 <(Lanolin)>"
}

test "the second scan keeps the commas outside the asides, and no others" {
  known = everyday([("2 4 Diol", 13), ("Rose, Water", 14), ("Moon Rose Water", 15), ("3 Diol", 16)])
  expect shown(everyday(), "Zinc (a, b) Oxide") == "Zinc (a, b) Oxide=8 <(a, b)>"
  expect shown(everyday(), "1,2 (a) Hexanediol") == "1,2 (a) Hexanediol=6 <(a)>"
  expect shown(known, "2,4 (a) Diol") == "2,4 (a) Diol=?"
  expect shown(known, "3,2,5% Diol") == "3,2,5% Diol=?"
  between = each(", ", "⏎")
  expect shown(known, "Moon¹ Rose{between}Water") == "Moon¹ Rose{between}Water=?"
}

test "the second scan crosses a line break that the label's scan would" {
  expect shown(everyday(), "Zinc (nano)⏎Oxide, Mica") == "Zinc (nano)⏎Oxide=8 <(nano)> | Mica=12"
}

test "the words on each side of an aside stay apart" {
  expect shown(everyday(), "Lano(x)lin, CI 158¹50") == "Lano(x)lin=? | CI 158¹50=?"
}

test "the entries after a may-contain mark are flagged" {
  label = "Lanolin [+/- Mica, Zinc Oxide (nano)]"
  expect shown(everyday(), label) == "Lanolin=4 | ~Mica=12 | ~Zinc Oxide (nano)=8 <(nano)>"
  expect places(everyday(), label) == [(0, 7), (13, 17), (19, 36)]
  expect shown(everyday(), "Aqua (may contain Mica)") == "Aqua=1 | may contain=? | ~Mica=12"
}

test "a mark is a sign with any dash, or the phrase as a scan would match it" {
  expect shown(everyday(), "Aqua{each("±", "+/-", "+/–", "++/−")}Mica") == "Aqua=1 | ~Mica=12"
  phrase = each("MAY CONTAIN", "May-contain", "May⏎con\u{ad}tain", "Ｍａｙ contain")
  expect shown(everyday(), "Aqua {phrase} Mica,") == "Aqua=1 | {phrase}=? | ~Mica=12"
}

test "nothing else is a mark" {
  near =
    each("+-", "+/", "+ / -", "-/+", "May, contain", "May\ncontain", "May contains", "May¹ contain")
  expect everyday().entries("Aqua {near} Mica\nEau").all(entry => not entry.may_contain)
}

test "the flag stays on to the end of the label" {
  expect shown(everyday(), "± Aqua. [Mica ± Eau] Parfum, may contain: 5%")
    == "~Aqua=1 | ~Mica=12 | ~Eau] Parfum=1+9 | ~may contain=? | ~5%=?"
}

test "a pair that holds a mark at any depth is mere punctuation" {
  expect shown(everyday(), "Aqua (Eau [(a) Mica (±) Parfum], Limonene)")
    == "Aqua (Eau [(a) Mica=1+12 <(a)> | ~Parfum=9 | ~Limonene=10"
}

test "a pair that holds only half of the phrase is an aside" {
  expect shown(everyday(), "Aqua May (contain, Eau), Mica")
    == "Aqua=1 | May (contain, Eau)=? | ~Mica=12"
  expect shown(everyday(), "Aqua (Eau, may) contain Mica") == "Aqua (Eau, may) contain=? | ~Mica=12"
}

test "asides don't join an entry across a mark" {
  expect shown(everyday(), "Aqua: +/- (Mica)") == "Aqua=1 | ~(Mica)=?"
}

test "the phrase can have a number of its own, and is still a mark" {
  expect shown(everyday([("May contain", 0)]), "Aqua May contain: Mica")
    == "Aqua=1 | May contain=0 | ~Mica=12"
}

test "a mark inside a name doesn't part it, and flags only the later entries" {
  expect shown(everyday(), "Lanolin [+/- Alcohol, Mica]") == "Lanolin [+/- Alcohol=5 | ~Mica=12"
  expect shown(everyday(), "Aqua, (±)-Limonene, Mica") == "Aqua=1 | ~Limonene=10 | ~Mica=12"
}

test "each side of the phrase parts a broken word" {
  expect shown(everyday(), "Aqua, Dis-⏎may contain Mica")
    == "Aqua=1 | Dis=? | may contain=? | ~Mica=12"
  expect shown(everyday(), "May contain-⏎ers, Mica") == "May contain=? | ~ers=? | ~Mica=12"
  expect shown(everyday(), "Aqua, May-⏎contain Mica") == "Aqua=1 | May-⏎contain=? | ~Mica=12"
}
