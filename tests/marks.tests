// What counts as a may-contain mark, even if it's broken, and which entries it flags.

import ./dictionaries { everyday, long_names, lookalikes }
import ./helpers { places, shown, unfolded }

test "the entries after a may-contain mark are flagged" {
  label = "Lanolin [+/- Mica, Zinc Oxide (nano)]"
  expect shown(everyday(), label) == "Lanolin=4 | ~Mica=12 | ~Zinc Oxide (nano)=8 <(nano)>"
  expect places(everyday(), label) == [(0, 7), (13, 17), (19, 36)]
  expect shown(everyday(), "Aqua (may contain Mica)") == "Aqua=1 | may contain=? | ~Mica=12"
}

test "a mark is a sign with any dash, or \"May contain\" as a scan would match it" {
  expect shown(everyday(), "Aqua{each("±", "+/-", "+/–", "++/−")}Mica") == "Aqua=1 | ~Mica=12"
  mark = each("MAY CONTAIN", "May-contain", "May⏎con\u{ad}tain", "Ｍａｙ contain")
  expect shown(everyday(), "Aqua {mark} Mica,") == "Aqua=1 | {mark}=? | ~Mica=12"
}

test "nothing else is a mark" {
  near =
    each("+-", "+/", "+ / -", "-/+", "May, contain", "May\ncontain", "May contains", "May¹ contain")
  expect everyday().entries("Aqua {near} Mica\nEau").all(entry => not entry.may_contain)
}

test "the flag stays on to the end of the label" {
  expect shown(everyday(), "± Aqua. [Mica ± Eau] Parfum, may contain: 5%")
    == "~Aqua=1 | ~Mica=12 | ~Eau] Parfum=1+9 | ~may contain=? | ~5%=?"
}

test "a pair that holds a mark at any depth is mere punctuation" {
  expect shown(everyday(), "Aqua (Eau [(a) Mica (±) Parfum], Limonene)")
    == "Aqua (Eau [(a) Mica=1+12 <(a)> | ~Parfum=9 | ~Limonene=10"
}

test "a pair that holds only half of \"May contain\" is an aside" {
  expect shown(everyday(), "Aqua May (contain, Eau), Mica")
    == "Aqua=1 | May (contain, Eau)=? | ~Mica=12"
  expect shown(everyday(), "Aqua (Eau, may) contain Mica") == "Aqua (Eau, may) contain=? | ~Mica=12"
}

test "asides don't join an entry across a mark" {
  expect shown(everyday(), "Aqua: +/- (Mica)") == "Aqua=1 | ~(Mica)=?"
}

test "\"May contain\" can have a number of its own, and is still a mark" {
  expect shown(everyday([("May contain", 0)]), "Aqua May contain: Mica")
    == "Aqua=1 | May contain=0 | ~Mica=12"
}

test "a mark inside a name doesn't part it, and flags only the later entries" {
  expect shown(everyday(), "Lanolin [+/- Alcohol, Mica]") == "Lanolin [+/- Alcohol=5 | ~Mica=12"
  expect shown(everyday(), "Aqua, (±)-Limonene, Mica") == "Aqua=1 | ~Limonene=10 | ~Mica=12"
}

test "a broken \"May contain\" is a mark, whatever the dictionary has" {
  label = "Aqua. May con-⏎tain: Mica, Talc"
  expect shown(lookalikes(), label) == "Aqua=1 | May con-⏎tain=0 | ~Mica=11 | ~Talc=12"
  expect places(lookalikes(), label) == [(0, 4), (6, 19), (21, 25), (27, 31)]

  var known = lookalikes()
  expect known.remove("May contain") == 0
  expect shown(known, label) == "Aqua=1 | May con-⏎tain=? | ~Mica=11 | ~Talc=12"

  bracketed = "Aqua, Talc (MAY CON-⏎TAIN Mica)"
  expect shown(lookalikes(), bracketed) == "Aqua=1 | Talc=12 | MAY CON-⏎TAIN=0 | ~Mica=11"
  expect places(lookalikes(), bracketed) == [(0, 4), (6, 10), (12, 25), (26, 30)]
}

// Each bit of `bits` hyphenates "May contain" at one place, which may be between its words.
fn broken_mark(bits: Int) -> Text {
  var text = "M"
  for at, letter in "aycontain".char_list() {
    if (bits >> at) & 1 == 1 { text.add("-⏎") } else if letter == 'c' { text.add(" ") }
    text.push_char(letter)
  }

  text
}

test "\"May contain\" is a mark however it's broken, and whatever touches it" {
  var known = long_names(), verdict = "?"
  if each(false, true) {
    known.add("May contain", 0)
    verdict = "0"
  }

  (before, after) = (each(" ", " (", "-⏎"), each(" ", ": ", "-⏎"))
  for bits in 0..1 << 9 {
    mark = broken_mark(bits)
    expect shown(known, "Aq-⏎ua/Parfum{before}{mark}{after}Limo-⏎nene/Aqua), Aqua")
      == "Aq-⏎ua/Parfum=1+5 | {mark}={verdict} | ~Limo-⏎nene/Aqua=6+1 | ~Aqua=1"
  }
}

test "fragments that spell anything else are no mark" {
  near =
    each("May con-⏎tains", "Ma-⏎yo contain", "Ma-⏎ycon-⏎tain", "May con-tain", "May, con-⏎tain")
  expect long_names().entries(unfolded("{near} Aqua, Aqua")).all(entry => not entry.may_contain)
}

test "each side of \"May contain\" parts a broken word" {
  expect shown(everyday(), "Aqua, Dis-⏎may contain Mica")
    == "Aqua=1 | Dis=? | may contain=? | ~Mica=12"
  expect shown(everyday(), "May contain-⏎ers, Mica") == "May contain=? | ~ers=? | ~Mica=12"
  expect shown(everyday(), "Aqua, May-⏎contain Mica") == "Aqua=1 | May-⏎contain=? | ~Mica=12"
}

test "entries part where a hyphen and a line break touch \"May contain\"" {
  after = "Aqua, May contain-⏎Mica, Talc"
  expect shown(lookalikes(), after) == "Aqua=1 | May contain=0 | ~Mica=11 | ~Talc=12"
  expect places(lookalikes(), after) == [(0, 4), (6, 17), (19, 23), (25, 29)]

  before = "Aqua, Talc-⏎May contain Mica"
  expect shown(lookalikes(), before) == "Aqua=1 | Talc=12 | May contain=0 | ~Mica=11"
  expect places(lookalikes(), before) == [(0, 4), (6, 10), (12, 23), (24, 28)]
}

test "a name that runs across a side of \"May contain\" isn't parted there" {
  known = lookalikes([("May Container", 19), ("Dismay Contain", 20)])
  expect shown(known, "May contain-⏎er, Mica") == "May contain-⏎er=19 | ~Mica=11"
  expect shown(known, "Dis-⏎may contain, Mica") == "Dis-⏎may contain=20 | ~Mica=11"
}
