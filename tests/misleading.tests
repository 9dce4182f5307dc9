// Labels whose remarks, periods or broken words could be taken for something that they don't say.

import ingredients { Dictionary, Ingredient }
import ./showing { shown_entry }

const register: List<(Ingredient, List<Text>)> = [
  (0, ["May contain"]),
  (1, ["Aqua", "Aqua (Water)", "Eau"]),
  (2, ["Lanolin"]),
  (3, ["Alcohol"]),
  (4, ["Lanolin Alcohol"]),
  (5, ["Alcohol Denat."]),
  (6, ["Ceramide 1"]),
  (7, ["Butyrospermum Parkii Butter", "Shea Butter"]),
  (8, ["Urea"]),
  (9, ["Retinol 5%"]),
  (10, ["Retinol 0.5%"]),
  (11, ["Mica"]),
  (12, ["Talc"]),
  (13, ["Coconut"]),
  (14, ["Coconut Water"]),
  (15, ["Watermelon Seed Oil"]),
  (16, ["Lemon"]),
  (17, ["Tea Tree Oil"]),
  (18, ["Lemon Teatree Oil"]),
]

// The register, and some more phrases.
fn dictionary(more: [(Str, Ingredient)] = []) -> Dictionary {
  var known = Dictionary.new()
  for (number, names) in register {
    for name in names { known.add(name, number) }
  }

  for (name, number) in more { known.add(name, number) }

  known
}

// In these tests a ⏎ stands for a line feed.
fn unfolded(label: Str) -> Text { label.replace("⏎", "\n") }

fn shown(label: Str, known: Dictionary = dictionary()) -> Text {
  text = unfolded(label)
  known.entries(text).map(entry => shown_entry(text, entry)).join(" | ").replace("\n", "⏎")
}

fn places(label: Str) -> List<(Size, Size)> {
  dictionary().entries(unfolded(label)).map(entry => (entry.start, entry.end))
}

fn scanned(label: Str) -> List<(Size, Size, Ingredient?)> {
  dictionary().scan(label).map(piece => (piece.start, piece.end, piece.ingredient))
}

test "an entry is unknown if a name has words both inside and outside a note" {
  label = "Lanolin (alcohol free), Ceramide (1,000 ppm), (from shea) Butter"
  expect shown(label) == "Lanolin (alcohol free)=? | Ceramide (1,000 ppm)=? | (from shea) Butter=?"
  expect places(label) == [(0, 22), (24, 44), (46, 64)]
  expect shown("Alcohol (Denat. 5%)") == "Alcohol (Denat. 5%)=?"
  expect shown("Urea (Lanolin) (alcohol free)") == "Urea (Lanolin) (alcohol free)=?"
}

test "a scan still finds a name that runs into a remark" {
  expect scanned("Lanolin (alcohol free)") == [(0, 16, 4), (17, 21, none)]
}

test "a name may run into an aside that's no note, or lie inside a note" {
  expect shown("Alcohol (Denat.) 5%") == "Alcohol (Denat.) 5%=5 <5%>"
  expect shown("Aqua (Water/Eau)") == "Aqua (Water/Eau)=1"
  expect shown("Urea (alcohol free)") == "Urea (alcohol free)=8+3 <(alcohol free)>"
}

test "a name that the second scan replaces may have run out of a note" {
  label = "Butyrospermum Parkii (Organic Shea) Butter"
  expect shown(label) == "{label}=7 <(Organic Shea)>"
}

test "an amount may start with its period" {
  label = "Retinol .5%, Urea .25 %"
  expect shown(label) == "Retinol .5%=10 | Urea .25 %=8 <.25 %>"
  expect places(label) == [(0, 11), (13, 23)]
  expect scanned(label) == [(0, 11, 10), (13, 17, 8), (18, 23, none)]
  expect shown("Retinol (.5%)") == "Retinol (.5%)=10"
  expect shown(".5% Urea") == ".5% Urea=8 <.5%>"
}

test "a phrase's amount may start with its period too" {
  var known = dictionary()
  expect known.get("Retinol .5%") == 10
  expect known.add("Retinol .5%", 9) fails :taken(10)
  expect known.remove("Retinol .5%") == 10 and known.get("Retinol 5%") == 9
}

test "any other period or comma is no part of an amount" {
  expect shown("Alcohol Denat.5%") == "Alcohol Denat.5%=5 <5%>"
  expect shown("Urea....5%") == "Urea....5%=8 <5%>"
  expect shown("Urea .5.5%") == "Urea .5.5%=8 <5.5%>"
  expect shown("Urea .5,5%") == "Urea .5,5%=8 <5,5%>"
  expect shown("Urea ,5%") == "Urea=8 | 5%=?"
  expect shown("Ceramide .1") == "Ceramide .1=6"

  name =
    each("Retinol . 5%", "Retinol .\u{ad}5%", "Retinol \u{ad}.5%", "Retinol ．5%", "Retinol <.5%")
  expect shown(name) == "{name}=9"
}

test "a broken \"May contain\" is a mark, whatever the dictionary has" {
  label = "Aqua. May con-⏎tain: Mica, Talc"
  expect shown(label) == "Aqua=1 | May con-⏎tain=0 | ~Mica=11 | ~Talc=12"
  expect places(label) == [(0, 4), (6, 19), (21, 25), (27, 31)]

  var known = dictionary()
  expect known.remove("May contain") == 0
  expect shown(label, known) == "Aqua=1 | May con-⏎tain=? | ~Mica=11 | ~Talc=12"

  bracketed = "Aqua, Talc (MAY CON-⏎TAIN Mica)"
  expect shown(bracketed) == "Aqua=1 | Talc=12 | MAY CON-⏎TAIN=0 | ~Mica=11"
  expect places(bracketed) == [(0, 4), (6, 10), (12, 25), (26, 30)]
}

test "entries part where a hyphen and a line break touch the phrase" {
  after = "Aqua, May contain-⏎Mica, Talc"
  expect shown(after) == "Aqua=1 | May contain=0 | ~Mica=11 | ~Talc=12"
  expect places(after) == [(0, 4), (6, 17), (19, 23), (25, 29)]

  before = "Aqua, Talc-⏎May contain Mica"
  expect shown(before) == "Aqua=1 | Talc=12 | May contain=0 | ~Mica=11"
  expect places(before) == [(0, 4), (6, 10), (12, 23), (24, 28)]
}

test "a name that runs across a side of the phrase isn't parted there" {
  known = dictionary([("May Container", 19), ("Dismay Contain", 20)])
  expect shown("May contain-⏎er, Mica", known) == "May contain-⏎er=19 | ~Mica=11"
  expect shown("Dis-⏎may contain, Mica", known) == "Dis-⏎may contain=20 | ~Mica=11"
}

test "a piece of a known word doesn't merge its entry with the one before" {
  oil = "Water-⏎melon (Citrullus Lanatus) Seed Oil"
  found = "{oil}=15 <(Citrullus Lanatus)>"
  expect shown("Aqua - Coconut - {oil}") == "Aqua=1 | Coconut=13 | {found}"
  expect places("Aqua - Coconut - {oil}") == [(0, 4), (7, 14), (17, 58)]
  expect shown("Aqua, Coconut. {oil}") == "Aqua=1 | Coconut=13 | {found}"
  expect shown("Aqua, Coconut [+/- {oil}]") == "Aqua=1 | Coconut=13 | ~{found}"
  expect places("Aqua, Coconut [+/- {oil}]") == [(0, 4), (6, 13), (19, 60)]
  expect shown("Aqua, Mica/Coconut: {oil}") == "Aqua=1 | Mica/Coconut=11+13 | {found}"
}

test "a known word's last piece, or all of its pieces, hide no name either" {
  known = dictionary([("Lemon Rosewater", 19), ("Water Lemon", 20), ("Coconut Water Melon", 21)])
  expect shown("Lemon¹ Rose-⏎water - Lemon", known) == "Lemon¹ Rose-⏎water=19 <¹> | Lemon=16"
  expect shown("Coconut - Water-⏎melon Seed Oil", known) == "Coconut=13 | Water-⏎melon Seed Oil=15"
  expect shown("Coconut/Water-⏎melon Seed Oil,", known) == "Coconut/Water-⏎melon Seed Oil=13+15"
}

test "mending one entry doesn't let the next one's pieces merge with it" {
  decoys = dictionary([
    ("Teatree", 19),
    ("Tea Tree", 20),
    ("Lemon Watermelon Leaf", 21),
    ("Melon Leaf", 22),
    ("Leaf Tea Tree", 23),
  ])

  expect shown("Lemon¹ Water-⏎melon Leaf - Tea-⏎tree/Mica", decoys)
    == "Lemon¹ Water-⏎melon Leaf=21 <¹> | Tea-⏎tree/Mica=20+11"
}

test "a piece of a known word doesn't hide a name in an aside" {
  expect shown("(Coconut) Water-⏎melon¹ Seed Oil,") == "(Coconut) Water-⏎melon¹ Seed Oil=13+15 <¹>"
}

test "a piece of an unknown word may still be in a name that runs across a stop" {
  expect shown("Coconut - Water-⏎Lemon") == "Coconut - Water-⏎Lemon=14+16"
  expect shown("Coconut - Water-⏎proof") == "Coconut - Water-⏎proof=?"
}

test "a name is known when its broken word's pieces are both in another name" {
  label = "Aqua, Lemon¹ Tea-⏎tree Oil"
  expect shown(label) == "Aqua=1 | Lemon¹ Tea-⏎tree Oil=18 <¹>"
  expect places(label) == [(0, 4), (6, 27)]
}

test "that other name is still found where it's whole, or its hyphen is plain" {
  expect shown("Aqua, Tea-⏎tree Oil") == "Aqua=1 | Tea-⏎tree Oil=17"
  expect shown("Aqua, Lemon¹ Tea-tree Oil") == "Aqua=1 | Lemon¹ Tea-tree Oil=16+17 <¹>"

  known = dictionary([("Teatree", 19)])
  expect shown("Tea-⏎tree (Oil) 5%,", known) == "Tea-⏎tree (Oil) 5%=17 <5%>"
}
