// Labels whose remarks, periods or broken words could be taken for something that they don't say.

import ./dictionaries { lookalikes }
import ./helpers { places, scanned, shown }

test "an entry is unknown if a name has words both inside and outside a note" {
  label = "Lanolin (alcohol free), Ceramide (1,000 ppm), (from shea) Butter"
  expect shown(lookalikes(), label)
    == "Lanolin (alcohol free)=? | Ceramide (1,000 ppm)=? | (from shea) Butter=?"
  expect places(lookalikes(), label) == [(0, 22), (24, 44), (46, 64)]
  expect shown(lookalikes(), "Alcohol (Denat. 5%)") == "Alcohol (Denat. 5%)=?"
  expect shown(lookalikes(), "Urea (Lanolin) (alcohol free)") == "Urea (Lanolin) (alcohol free)=?"
}

test "a scan still finds a name that runs into a remark" {
  expect scanned(lookalikes(), "Lanolin (alcohol free)") == [(0, 16, 4), (17, 21, none)]
}

test "a name may run into an aside that's no note, or lie inside a note" {
  expect shown(lookalikes(), "Alcohol (Denat.) 5%") == "Alcohol (Denat.) 5%=5 <5%>"
  expect shown(lookalikes(), "Aqua (Water/Eau)") == "Aqua (Water/Eau)=1"
  expect shown(lookalikes(), "Urea (alcohol free)") == "Urea (alcohol free)=8+3 <(alcohol free)>"
}

test "a name that the second scan replaces may have run out of a note" {
  label = "Butyrospermum Parkii (Organic Shea) Butter"
  expect shown(lookalikes(), label) == "{label}=7 <(Organic Shea)>"
}

test "an amount may start with its period" {
  label = "Retinol .5%, Urea .25 %"
  expect shown(lookalikes(), label) == "Retinol .5%=10 | Urea .25 %=8 <.25 %>"
  expect places(lookalikes(), label) == [(0, 11), (13, 23)]
  expect scanned(lookalikes(), label) == [(0, 11, 10), (13, 17, 8), (18, 23, none)]
  expect shown(lookalikes(), "Retinol (.5%)") == "Retinol (.5%)=10"
  expect shown(lookalikes(), ".5% Urea") == ".5% Urea=8 <.5%>"
}

test "a phrase's amount may start with its period too" {
  var known = lookalikes()
  expect known.get("Retinol .5%") == 10
  expect known.add("Retinol .5%", 9) fails :taken(10)
  expect known.remove("Retinol .5%") == 10 and known.get("Retinol 5%") == 9
}

test "any other period or comma is no part of an amount" {
  expect shown(lookalikes(), "Alcohol Denat.5%") == "Alcohol Denat.5%=5 <5%>"
  expect shown(lookalikes(), "Urea....5%") == "Urea....5%=8 <5%>"
  expect shown(lookalikes(), "Urea .5.5%") == "Urea .5.5%=8 <5.5%>"
  expect shown(lookalikes(), "Urea .5,5%") == "Urea .5,5%=8 <5,5%>"
  expect shown(lookalikes(), "Urea ,5%") == "Urea=8 | 5%=?"
  expect shown(lookalikes(), "Ceramide .1") == "Ceramide .1=6"

  name =
    each("Retinol . 5%", "Retinol .\u{ad}5%", "Retinol \u{ad}.5%", "Retinol ．5%", "Retinol <.5%")
  expect shown(lookalikes(), name) == "{name}=9"
}

test "a broken \"May contain\" is a mark, whatever the dictionary has" {
  label = "Aqua. May con-⏎tain: Mica, Talc"
  expect shown(lookalikes(), label) == "Aqua=1 | May con-⏎tain=0 | ~Mica=11 | ~Talc=12"
  expect places(lookalikes(), label) == [(0, 4), (6, 19), (21, 25), (27, 31)]

  var known = lookalikes()
  expect known.remove("May contain") == 0
  expect shown(known, label) == "Aqua=1 | May con-⏎tain=? | ~Mica=11 | ~Talc=12"

  bracketed = "Aqua, Talc (MAY CON-⏎TAIN Mica)"
  expect shown(lookalikes(), bracketed) == "Aqua=1 | Talc=12 | MAY CON-⏎TAIN=0 | ~Mica=11"
  expect places(lookalikes(), bracketed) == [(0, 4), (6, 10), (12, 25), (26, 30)]
}

test "entries part where a hyphen and a line break touch the phrase" {
  after = "Aqua, May contain-⏎Mica, Talc"
  expect shown(lookalikes(), after) == "Aqua=1 | May contain=0 | ~Mica=11 | ~Talc=12"
  expect places(lookalikes(), after) == [(0, 4), (6, 17), (19, 23), (25, 29)]

  before = "Aqua, Talc-⏎May contain Mica"
  expect shown(lookalikes(), before) == "Aqua=1 | Talc=12 | May contain=0 | ~Mica=11"
  expect places(lookalikes(), before) == [(0, 4), (6, 10), (12, 23), (24, 28)]
}

test "a name that runs across a side of the phrase isn't parted there" {
  known = lookalikes([("May Container", 19), ("Dismay Contain", 20)])
  expect shown(known, "May contain-⏎er, Mica") == "May contain-⏎er=19 | ~Mica=11"
  expect shown(known, "Dis-⏎may contain, Mica") == "Dis-⏎may contain=20 | ~Mica=11"
}

test "a piece of a known word doesn't merge its entry with the one before" {
  oil = "Water-⏎melon (Citrullus Lanatus) Seed Oil"
  found = "{oil}=15 <(Citrullus Lanatus)>"
  expect shown(lookalikes(), "Aqua - Coconut - {oil}") == "Aqua=1 | Coconut=13 | {found}"
  expect places(lookalikes(), "Aqua - Coconut - {oil}") == [(0, 4), (7, 14), (17, 58)]
  expect shown(lookalikes(), "Aqua, Coconut. {oil}") == "Aqua=1 | Coconut=13 | {found}"
  expect shown(lookalikes(), "Aqua, Coconut [+/- {oil}]") == "Aqua=1 | Coconut=13 | ~{found}"
  expect places(lookalikes(), "Aqua, Coconut [+/- {oil}]") == [(0, 4), (6, 13), (19, 60)]
  expect shown(lookalikes(), "Aqua, Mica/Coconut: {oil}") == "Aqua=1 | Mica/Coconut=11+13 | {found}"
}

test "a known word's last piece, or all of its pieces, hide no name either" {
  known = lookalikes([("Lemon Rosewater", 19), ("Water Lemon", 20), ("Coconut Water Melon", 21)])
  expect shown(known, "Lemon¹ Rose-⏎water - Lemon") == "Lemon¹ Rose-⏎water=19 <¹> | Lemon=16"
  expect shown(known, "Coconut - Water-⏎melon Seed Oil") == "Coconut=13 | Water-⏎melon Seed Oil=15"
  expect shown(known, "Coconut/Water-⏎melon Seed Oil,") == "Coconut/Water-⏎melon Seed Oil=13+15"
}

test "mending one entry doesn't let the next one's pieces merge with it" {
  decoys = lookalikes([
    ("Teatree", 19),
    ("Tea Tree", 20),
    ("Lemon Watermelon Leaf", 21),
    ("Melon Leaf", 22),
    ("Leaf Tea Tree", 23),
  ])

  expect shown(decoys, "Lemon¹ Water-⏎melon Leaf - Tea-⏎tree/Mica")
    == "Lemon¹ Water-⏎melon Leaf=21 <¹> | Tea-⏎tree/Mica=20+11"
}

test "a piece of a known word doesn't hide a name in an aside" {
  expect shown(lookalikes(), "(Coconut) Water-⏎melon¹ Seed Oil,")
    == "(Coconut) Water-⏎melon¹ Seed Oil=13+15 <¹>"
}

test "a piece of an unknown word may still be in a name that runs across a stop" {
  expect shown(lookalikes(), "Coconut - Water-⏎Lemon") == "Coconut - Water-⏎Lemon=14+16"
  expect shown(lookalikes(), "Coconut - Water-⏎proof") == "Coconut - Water-⏎proof=?"
}

test "a name is known when its broken word's pieces are both in another name" {
  label = "Aqua, Lemon¹ Tea-⏎tree Oil"
  expect shown(lookalikes(), label) == "Aqua=1 | Lemon¹ Tea-⏎tree Oil=18 <¹>"
  expect places(lookalikes(), label) == [(0, 4), (6, 27)]
}

test "that other name is still found where it's whole, or its hyphen is plain" {
  expect shown(lookalikes(), "Aqua, Tea-⏎tree Oil") == "Aqua=1 | Tea-⏎tree Oil=17"
  expect shown(lookalikes(), "Aqua, Lemon¹ Tea-tree Oil")
    == "Aqua=1 | Lemon¹ Tea-tree Oil=16+17 <¹>"

  known = lookalikes([("Teatree", 19)])
  expect shown(known, "Tea-⏎tree (Oil) 5%,") == "Tea-⏎tree (Oil) 5%=17 <5%>"
}
