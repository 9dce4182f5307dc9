// Which words are asides, which brackets pair, and when an aside is a note.

import ./dictionaries { everyday, lookalikes }
import ./helpers { places, scanned, shown }

test "an amount or a footnote is a note" {
  aside = each("5%", "12,5 %", "３％", "¹", "²\u{ad}⁰")
  expect shown(everyday(), "Aqua {aside}, {aside} Mica")
    == "Aqua {aside}=1 <{aside}> | {aside} Mica=12 <{aside}>"
}

test "any other number is a main word" {
  word = each("5", "₁", "₁¹", "¹₂", "½", "③")
  expect shown(everyday(), "Aqua {word}") == "Aqua {word}=?"
}

test "an aside that's in a name is no note" {
  expect shown(everyday([("Retinol 0.5%", 13)]), "Retinol 0,5% ¹") == "Retinol 0,5% ¹=13 <¹>"
}

test "an unknown entry has no notes" {
  expect shown(everyday(), "Moon Dust¹ 5%") == "Moon Dust¹ 5%=?"
}

test "a pair of brackets is a note unless all its words are in names" {
  expect shown(everyday(), "Zinc Oxide [nano] (CI 77947) 12,5%, Aqua (Water)")
    == "Zinc Oxide [nano] (CI 77947) 12,5%=8 <[nano]> <12,5%> | Aqua (Water)=1"
  expect shown(everyday(), "5% Alcohol (Denat.)") == "5% Alcohol (Denat.)=3 <5%>"
}

test "a name inside an aside counts toward the verdict" {
  expect shown(everyday(), "Zinc Oxide (CI 15850)") == "Zinc Oxide (CI 15850)=8+11"
  expect shown(everyday(), "Parfum (Limonene, Citral)")
    == "Parfum (Limonene, Citral)=9+10 <(Limonene, Citral)>"
  expect shown(everyday(), "Lanolin (and) Alcohol") == "Lanolin (and) Alcohol=4+2 <(and)>"
}

test "a name inside an aside doesn't make an entry known" {
  expect shown(everyday(), "Moon Dust (Mica)") == "Moon Dust (Mica)=?"
  expect shown(everyday(), "Aqua, 5%, (Cetearyl Alcohol)") == "Aqua=1 | 5%=? | (Cetearyl Alcohol)=?"
}

test "whatever is inside a pair belongs to that one aside" {
  aside = "( [a: 5%¹], (b). c - Eau; )"
  expect shown(everyday(), "Aqua {aside} Water") == "Aqua {aside} Water=1 <{aside}>"
}

test "a bracket pairs with the nearest open one of any shape" {
  aside = "{each("(", "[", "（")}a, b{each(")", "]", "）")}"
  expect shown(everyday(), "(Aqua {aside}, Mica") == "Aqua {aside}=1 <{aside}> | Mica=12"
}

test "an unpaired bracket is mere punctuation, and so is a pair with no word" {
  expect shown(everyday(), "Aqua (Water, Parfum (Fragrance), Mica")
    == "Aqua (Water=1 | Parfum (Fragrance)=9 <(Fragrance)> | Mica=12"
  expect shown(everyday(), "Aqua) (*), Mica (,) Eau \{a}") == "Aqua=1 | Mica=12 | Eau \{a=?"
}

test "brackets pair across a line break or a tab only if it doesn't count as a comma" {
  gap = each("⏎", "\t")
  expect shown(everyday(), "Lanolin (pure{gap}Alcohol{gap}Mica)")
    == "Lanolin (pure=? | Alcohol=2 | Mica=12"
  expect shown(everyday(), "Mica ({gap}Aqua) (Eau{gap})") == "Mica=12 | Aqua) (Eau=1"
  expect shown(everyday(), "Lanolin (pure{gap}wax), Mica")
    == "Lanolin (pure{gap}wax)=4 <(pure{gap}wax)> | Mica=12"
}

test "an entry is unknown if a name has words both inside and outside a note" {
  label = "Lanolin (alcohol free), Ceramide (1,000 ppm), (from shea) Butter"
  expect shown(lookalikes(), label)
    == "Lanolin (alcohol free)=? | Ceramide (1,000 ppm)=? | (from shea) Butter=?"
  expect places(lookalikes(), label) == [(0, 22), (24, 44), (46, 64)]
  expect shown(lookalikes(), "Alcohol (Denat. 5%)") == "Alcohol (Denat. 5%)=?"
  expect shown(lookalikes(), "Urea (Lanolin) (alcohol free)") == "Urea (Lanolin) (alcohol free)=?"
}

test "a scan still finds a name that runs into a remark" {
  expect scanned(lookalikes(), "Lanolin (alcohol free)") == [(0, 16, 4), (17, 21, none)]
}

test "a name may run into an aside that's no note, or lie inside a note" {
  expect shown(lookalikes(), "Alcohol (Denat.) 5%") == "Alcohol (Denat.) 5%=5 <5%>"
  expect shown(lookalikes(), "Aqua (Water/Eau)") == "Aqua (Water/Eau)=1"
  expect shown(lookalikes(), "Urea (alcohol free)") == "Urea (alcohol free)=8+3 <(alcohol free)>"
}
