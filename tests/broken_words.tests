import ingredients { Dictionary, Ingredient, Note, Piece }
import ./showing { shown_entry }

const register: List<(Text, Ingredient)> = [
  ("Aqua", 1),
  ("Phenoxyethanol", 2),
  ("Methylchloroisothiazolinone", 3),
  ("Simmondsia Chinensis Seed Oil", 4),
  ("Parfum", 5),
  ("Fragrance", 5),
  ("Limonene", 6),
  ("Ethanol", 7),
  ("Beurre de Karité", 8),
]

// The register, and some more phrases.
fn dictionary(more: [(Str, Ingredient)] = []) -> Dictionary {
  var known = Dictionary.new()
  for (name, number) in register { known.add(name, number) }
  for (name, number) in more { known.add(name, number) }

  known
}

// In these tests a ⏎ stands for a line feed.
fn unfolded(label: Str) -> Text { label.replace("⏎", "\n") }

fn shown(label: Str, known: Dictionary = dictionary()) -> Text {
  text = unfolded(label)
  known.entries(text).map(entry => shown_entry(text, entry)).join(" | ").replace("\n", "⏎")
}

fn places(label: Str) -> List<(Size, Size)> {
  dictionary().entries(unfolded(label)).map(entry => (entry.start, entry.end))
}

test "a broken word is known in an entry, but not to a scan" {
  label = "Aqua, Phenoxy-⏎ethanol, Parfum"
  expect shown(label) == "Aqua=1 | Phenoxy-⏎ethanol=2 | Parfum=5"
  expect places(label) == [(0, 4), (6, 22), (24, 30)]
  expect dictionary().scan(unfolded(label)) == [
    Piece { start: 0, end: 4, ingredient: 1 },
    Piece { start: 6, end: 13, ingredient: none },
    Piece { start: 15, end: 22, ingredient: 7 },
    Piece { start: 24, end: 30, ingredient: 5 },
  ]
}

test "a phrase's words are never joined" {
  var known = dictionary()
  expect known.get("Phenoxy-\nethanol") is none and known.remove("Phenoxy-\nethanol") is none
  known.add("Butoxy-\nethanol", 9)
  expect known.get("Butoxy ethanol") == 9 and known.get("Butoxyethanol") is none
}

test "a break may have any of three hyphens, spaces and a carriage return" {
  for (word, end) in [
    ("PHENOXY- \r⏎  ETHANOL", 26),
    ("Phenoxy\u{2010}⏎ethanol", 24),
    ("Phenoxy\u{ad}⏎ethanol", 23),
  ] {
    expect shown("Aqua, {word}") == "Aqua=1 | {word}=2"
    expect places("Aqua, {word}") == [(0, 4), (6, end)]
  }
}

test "a word may be broken more than once, and may have an accent" {
  label = "Methyl-⏎chloroiso-⏎thiazolinone, Beurre de Kari-⏎té"
  expect shown(label) == "Methyl-⏎chloroiso-⏎thiazolinone=3 | Beurre de Kari-⏎té=8"
  expect places(label) == [(0, 31), (33, 52)]
  expect shown("Beurre de Karite-⏎\u{301},") == "Beurre de Karite-⏎\u{301}=8"
}

test "a broken word is known in an aside, and after a mark" {
  label = "Parfum (Fra-⏎grance), Par-⏎fum (Limo-⏎nene) [+/- Limo-⏎nene]"
  expect shown(label) == "Parfum (Fra-⏎grance)=5 | Par-⏎fum (Limo-⏎nene)=5+6 | ~Limo-⏎nene=6"
  expect places(label) == [(0, 20), (22, 43), (49, 59)]
}

test "a word isn't broken without a hyphen right after it and just one line break" {
  label = "Phenoxy-ethanol, Phenoxy⏎ethanol, Phenoxy-⏎⏎ethanol"
  expect shown(label) == "Phenoxy-ethanol=? | Phenoxy⏎ethanol=? | Phenoxy-⏎⏎ethanol=?"
  expect places(label) == [(0, 15), (17, 32), (34, 51)]
  expect shown("Aqua, Phenoxy -⏎ethanol") == "Aqua=1 | Phenoxy=? | ethanol=7"

  gap = each("-⏎\r", "-\r ⏎", "-\t", "-⏎\t", "--⏎", "-⏎-", "–⏎", "\u{ad}-⏎", "-(a)⏎", "-⏎(a)")
  expect shown("Aqua, Phenoxy{gap}ethanol") == "Aqua=1 | Phenoxy{gap}ethanol=?"
}

test "only letters are joined" {
  known = dictionary([("PEG-40", 9)])
  expect shown("PEG-4-⏎0, PEG-⏎40", known) == "PEG-4-⏎0=? | PEG-⏎40=9"
}

test "a broken word that the dictionary lacks is unknown" {
  expect shown("Aqua, Butoxy-⏎ethanol") == "Aqua=1 | Butoxy-⏎ethanol=?"

  var known = dictionary()
  expect known.remove("Phenoxyethanol") == 2
  expect shown("Aqua, Phenoxy-⏎ethanol, Parfum", known) == "Aqua=1 | Phenoxy-⏎ethanol=? | Parfum=5"
}

test "a long word is still known after the dictionary is rebuilt" {
  var known = dictionary()
  for (name, number) in register {
    if number != 3 { expect known.remove(name) == number }
  }

  expect shown("Methylchloroisothia-⏎zolinone,", known) == "Methylchloroisothia-⏎zolinone=3"
}

test "a hyphen at the end of a line may be the name's own" {
  known = dictionary([("Coco-Glucoside", 9), ("Cocoglucoside Citrate", 10)])
  name = each("Coco-⏎Glucoside", "Coco-⏎Gluco-⏎side", "Co-⏎co-⏎Glucoside")
  expect shown("{name}, Parfum ({name})", known) == "{name}=9 | Parfum ({name})=5+9"
  expect shown("{name} Citrate,", known) == "{name} Citrate=10"
}

test "the longest name wins, and of two that are as long, the one that joins the pieces" {
  known = dictionary([("Phenoxy Ethanol", 9), ("Phenoxy Ethanol Ester", 10)])
  expect shown("Phenoxy-⏎ethanol, Phenoxy-⏎ethanol Ester", known)
    == "Phenoxy-⏎ethanol=2 | Phenoxy-⏎ethanol Ester=10"
}

test "a name doesn't take a piece of a word that's known whole" {
  known = dictionary([("Aqua Phenoxy", 9), ("Phenoxy", 10)])
  expect shown("Aqua/Phenoxy-⏎ethanol,", known) == "Aqua/Phenoxy-⏎ethanol=1+2"
}

test "a broken word that's in no name stays in pieces" {
  expect shown("Parfum-⏎Fragrance, Aqua (Butoxy-⏎ethanol)")
    == "Parfum-⏎Fragrance=5 | Aqua (Butoxy-⏎ethanol)=1+7 <(Butoxy-⏎ethanol)>"
  expect shown("Parfum-⏎Fra-⏎grance, Aqua (Butoxy-⏎eth-⏎anol)")
    == "Parfum-⏎Fra-⏎grance=? | Aqua (Butoxy-⏎eth-⏎anol)=1 <(Butoxy-⏎eth-⏎anol)>"
}

test "a name with a broken word crosses just the commas that it was added with" {
  known = dictionary([("Ethanol, Denat.", 9), ("Aqua Parfum", 10)])
  expect shown("Etha-⏎nol, De-⏎nat., Aq-⏎ua, Par-⏎fum", known)
    == "Etha-⏎nol, De-⏎nat=9 | Aq-⏎ua=1 | Par-⏎fum=5"
}

test "no word is broken in a label that's one to a line" {
  expect shown("Aqua⏎Phenoxy-⏎ethanol⏎Parfum") == "Aqua=1 | Phenoxy=? | ethanol=7 | Parfum=5"
  expect shown("Phenoxy-⏎ethanol") == "Phenoxy=? | ethanol=7"
  expect shown("Aqua - Phenoxy-⏎ethanol") == "Aqua=1 | Phenoxy-⏎ethanol=2"
}

test "a broken word is known in a name that's found only with the asides left out" {
  label = "Aqua, Simmond-⏎sia Chinensis (Jo-⏎joba) Seed Oil 5%"
  expect shown(label)
    == "Aqua=1 | Simmond-⏎sia Chinensis (Jo-⏎joba) Seed Oil 5%=4 <(Jo-⏎joba)> <5%>"
  expect places(label) == [(0, 4), (6, 51)]
  expect dictionary().entries(unfolded(label))[1].notes
    == [Note { start: 29, end: 39 }, Note { start: 49, end: 51 }]
}

test "the second scan settles each break afresh" {
  known = dictionary([("Cocoglucoside", 9), ("Coco-Glucoside Citrate", 10)])
  name = each("Coco-⏎Glucoside¹ Citrate", "Coco-⏎Gluco-⏎side¹ Ci-⏎trate")
  expect shown("{name},", known) == "{name}=10 <¹>"
}

test "a word whose pieces are names too is still known with the asides left out" {
  known = dictionary([("Sodium", 9), ("Methyl", 10), ("Paraben", 11), ("Sodium Methylparaben", 12)])
  expect shown("Sodium¹ Methyl-⏎paraben,", known) == "Sodium¹ Methyl-⏎paraben=12 <¹>"
  expect shown("Aqua Sodium¹ Methyl-⏎paraben,", known)
    == "Aqua Sodium¹ Methyl-⏎paraben=1+9+10+11 <¹>"
}

test "a second scan that joins no such pieces changes nothing" {
  known = dictionary([("Parfum Limonene", 9)])
  expect shown("Par-⏎fum/Fragrance-⏎Parfum (Limonene),", known)
    == "Par-⏎fum/Fragrance-⏎Parfum (Limonene)=5+9"
}

// Each bit of `breaks` breaks the phrase at one place, which may be between its words.
fn broken_phrase(breaks: Int) -> Text {
  var text = "M"
  for at, letter in "aycontain".char_list() {
    if (breaks >> at) & 1 == 1 { text.add("-⏎") } else if letter == 'c' { text.add(" ") }
    text.push_char(letter)
  }

  text
}

test "the phrase is a mark however it's broken, and whatever touches it" {
  var known = dictionary(), verdict = "?"
  if each(false, true) {
    known.add("May contain", 0)
    verdict = "0"
  }

  (before, after) = (each(" ", " (", "-⏎"), each(" ", ": ", "-⏎"))
  for breaks in 0..1 << 9 {
    phrase = broken_phrase(breaks)
    expect shown("Aq-⏎ua/Parfum{before}{phrase}{after}Limo-⏎nene/Aqua), Aqua", known)
      == "Aq-⏎ua/Parfum=1+5 | {phrase}={verdict} | ~Limo-⏎nene/Aqua=6+1 | ~Aqua=1"
  }
}

test "pieces that spell anything else are no mark" {
  near =
    each("May con-⏎tains", "Ma-⏎yo contain", "Ma-⏎ycon-⏎tain", "May con-tain", "May, con-⏎tain")
  expect dictionary().entries(unfolded("{near} Aqua, Aqua")).all(entry => not entry.may_contain)
}
