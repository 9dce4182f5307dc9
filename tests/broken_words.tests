// Words that are broken by a hyphen at the end of a line.

import ingredients { Note, Piece }
import ./dictionaries { long_names, long_phrases }
import ./helpers { places, shown, unfolded }

test "a broken word is known in an entry, but not to a scan" {
  label = "Aqua, Phenoxy-⏎ethanol, Parfum"
  expect shown(long_names(), label) == "Aqua=1 | Phenoxy-⏎ethanol=2 | Parfum=5"
  expect places(long_names(), label) == [(0, 4), (6, 22), (24, 30)]
  expect long_names().scan(unfolded(label)) == [
    Piece { start: 0, end: 4, ingredient: 1 },
    Piece { start: 6, end: 13, ingredient: none },
    Piece { start: 15, end: 22, ingredient: 7 },
    Piece { start: 24, end: 30, ingredient: 5 },
  ]
}

test "a phrase's words are never joined" {
  var known = long_names()
  expect known.get("Phenoxy-\nethanol") is none and known.remove("Phenoxy-\nethanol") is none
  known.add("Butoxy-\nethanol", 9)
  expect known.get("Butoxy ethanol") == 9 and known.get("Butoxyethanol") is none
}

test "a hyphenation may have any of three hyphens, spaces and a carriage return" {
  for (word, end) in [
    ("PHENOXY- \r⏎  ETHANOL", 26),
    ("Phenoxy\u{2010}⏎ethanol", 24),
    ("Phenoxy\u{ad}⏎ethanol", 23),
  ] {
    expect shown(long_names(), "Aqua, {word}") == "Aqua=1 | {word}=2"
    expect places(long_names(), "Aqua, {word}") == [(0, 4), (6, end)]
  }
}

test "a word may be broken more than once, and may have an accent" {
  label = "Methyl-⏎chloroiso-⏎thiazolinone, Beurre de Kari-⏎té"
  expect shown(long_names(), label) == "Methyl-⏎chloroiso-⏎thiazolinone=3 | Beurre de Kari-⏎té=8"
  expect places(long_names(), label) == [(0, 31), (33, 52)]
  expect shown(long_names(), "Beurre de Karite-⏎\u{301},") == "Beurre de Karite-⏎\u{301}=8"
}

test "a broken word is known in an aside, and after a mark" {
  label = "Parfum (Fra-⏎grance), Par-⏎fum (Limo-⏎nene) [+/- Limo-⏎nene]"
  expect shown(long_names(), label)
    == "Parfum (Fra-⏎grance)=5 | Par-⏎fum (Limo-⏎nene)=5+6 | ~Limo-⏎nene=6"
  expect places(long_names(), label) == [(0, 20), (22, 43), (49, 59)]
}

test "a word isn't broken without a hyphen right after it and just one line break" {
  label = "Phenoxy-ethanol, Phenoxy⏎ethanol, Phenoxy-⏎⏎ethanol"
  expect shown(long_names(), label) == "Phenoxy-ethanol=? | Phenoxy⏎ethanol=? | Phenoxy-⏎⏎ethanol=?"
  expect places(long_names(), label) == [(0, 15), (17, 32), (34, 51)]
  expect shown(long_names(), "Aqua, Phenoxy -⏎ethanol") == "Aqua=1 | Phenoxy=? | ethanol=7"

  gap = each("-⏎\r", "-\r ⏎", "-\t", "-⏎\t", "--⏎", "-⏎-", "–⏎", "\u{ad}-⏎", "-(a)⏎", "-⏎(a)")
  expect shown(long_names(), "Aqua, Phenoxy{gap}ethanol") == "Aqua=1 | Phenoxy{gap}ethanol=?"
}

test "only letters are joined" {
  known = long_names([("PEG-40", 9)])
  expect shown(known, "PEG-4-⏎0, PEG-⏎40") == "PEG-4-⏎0=? | PEG-⏎40=9"
}

test "a broken word that the dictionary lacks is unknown" {
  expect shown(long_names(), "Aqua, Butoxy-⏎ethanol") == "Aqua=1 | Butoxy-⏎ethanol=?"

  var known = long_names()
  expect known.remove("Phenoxyethanol") == 2
  expect shown(known, "Aqua, Phenoxy-⏎ethanol, Parfum") == "Aqua=1 | Phenoxy-⏎ethanol=? | Parfum=5"
}

test "a long word is still known after the dictionary is rebuilt" {
  var known = long_names()
  for (name, number) in long_phrases {
    if number != 3 { expect known.remove(name) == number }
  }

  expect shown(known, "Methylchloroisothia-⏎zolinone,") == "Methylchloroisothia-⏎zolinone=3"
}

test "a hyphen at the end of a line may be the name's own" {
  known = long_names([("Coco-Glucoside", 9), ("Cocoglucoside Citrate", 10)])
  name = each("Coco-⏎Glucoside", "Coco-⏎Gluco-⏎side", "Co-⏎co-⏎Glucoside")
  expect shown(known, "{name}, Parfum ({name})") == "{name}=9 | Parfum ({name})=5+9"
  expect shown(known, "{name} Citrate,") == "{name} Citrate=10"
}

test "the longest name wins, and of two that are as long, the one that joins the fragments" {
  known = long_names([("Phenoxy Ethanol", 9), ("Phenoxy Ethanol Ester", 10)])
  expect shown(known, "Phenoxy-⏎ethanol, Phenoxy-⏎ethanol Ester")
    == "Phenoxy-⏎ethanol=2 | Phenoxy-⏎ethanol Ester=10"
}

test "a broken word that's in no name stays in fragments" {
  expect shown(long_names(), "Parfum-⏎Fragrance, Aqua (Butoxy-⏎ethanol)")
    == "Parfum-⏎Fragrance=5 | Aqua (Butoxy-⏎ethanol)=1+7 <(Butoxy-⏎ethanol)>"
  expect shown(long_names(), "Parfum-⏎Fra-⏎grance, Aqua (Butoxy-⏎eth-⏎anol)")
    == "Parfum-⏎Fra-⏎grance=? | Aqua (Butoxy-⏎eth-⏎anol)=1 <(Butoxy-⏎eth-⏎anol)>"
}

test "a name with a broken word crosses just the commas that it was added with" {
  known = long_names([("Ethanol, Denat.", 9), ("Aqua Parfum", 10)])
  expect shown(known, "Etha-⏎nol, De-⏎nat., Aq-⏎ua, Par-⏎fum")
    == "Etha-⏎nol, De-⏎nat=9 | Aq-⏎ua=1 | Par-⏎fum=5"
}

test "no word is broken in a label that's one to a line" {
  expect shown(long_names(), "Aqua⏎Phenoxy-⏎ethanol⏎Parfum")
    == "Aqua=1 | Phenoxy=? | ethanol=7 | Parfum=5"
  expect shown(long_names(), "Phenoxy-⏎ethanol") == "Phenoxy=? | ethanol=7"
  expect shown(long_names(), "Aqua - Phenoxy-⏎ethanol") == "Aqua=1 | Phenoxy-⏎ethanol=2"
}

test "a broken word is known in a name that's found only with the asides left out" {
  label = "Aqua, Simmond-⏎sia Chinensis (Jo-⏎joba) Seed Oil 5%"
  expect shown(long_names(), label)
    == "Aqua=1 | Simmond-⏎sia Chinensis (Jo-⏎joba) Seed Oil 5%=4 <(Jo-⏎joba)> <5%>"
  expect places(long_names(), label) == [(0, 4), (6, 51)]
  expect long_names().entries(unfolded(label))[1].notes
    == [Note { start: 29, end: 39 }, Note { start: 49, end: 51 }]
}

test "the second scan settles each hyphenation afresh" {
  known = long_names([("Cocoglucoside", 9), ("Coco-Glucoside Citrate", 10)])
  name = each("Coco-⏎Glucoside¹ Citrate", "Coco-⏎Gluco-⏎side¹ Ci-⏎trate")
  expect shown(known, "{name},") == "{name}=10 <¹>"
}
