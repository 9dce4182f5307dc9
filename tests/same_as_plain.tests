// Runs the real dictionary and the plain one side by side.

import ingredients { Dictionary, Ingredient, Refusal }
import random
import /bench/load { Load }
import ./plain
import ./plain_entries

type Both { real: Dictionary = Dictionary.new(), model: plain.Dictionary = plain.Dictionary.new() }

fn Both.add(edit self, phrase: Str, ingredient: Ingredient) {
  var refusal: Refusal? = none
  @real.add(phrase, ingredient) catch e { refusal = e }
  expect refusal == @model.add(phrase, ingredient)
  expect @real.size == @model.size()
}

fn Both.remove(edit self, phrase: Str) {
  expect @real.remove(phrase) == @model.remove(phrase)
  expect @real.size == @model.size()
}

fn Both.read(self, text: Str) {
  expect @real.get(text) == @model.get(text)
  expect @real.scan(text) == @model.scan(text)
}

fn Both.read_entries(self, label: Str) {
  expect @real.entries(label) == plain_entries.entries(@model, label)
}

test "it agrees with the plain version on an exporter's batch" {
  load = Load.new(300, 20)
  var both = Both {}
  for name in load.register { both.add(name.phrase, name.ingredient) }
  for label in load.labels { both.read(label) }
  for at in 0..load.register.size by 3 { both.remove(load.register[at].phrase) }
  for label in load.labels { both.read(label) }
}

type FewTexts = List<Text> where it.size <= 64

test "it agrees with the plain version on any text" (phrases: FewTexts, rest: Text) {
  var both = Both {}
  for number, phrase in phrases { both.add(phrase, u32(number)) }
  both.read("{rest}{phrases.join(rest)}")
  both.read(phrases.join(","))
}

// Side by side with no gap, these make words of every kind and of many sizes.
const scraps: List<Text> = [
  "a",
  "A",
  "oil",
  "OIL",
  "Hydroxyethyl",
  "methylchloroisothiazolinone",
  "1",
  "40",
  "12345678",
  "é",
  "É",
  "e\u{301}",
  "\u{323}",
  "ß",
  "SS",
  "İ",
  "ı",
  "\u{307}",
  "Масло",
  "水",
  "パ",
  "\u{fb02}",
  "１",
  "¹",
  "²",
  "₁",
  "½",
  "%",
  "％",
  "5%",
  "0,",
  " .5",
  ".",
  "\u{ad}",
  "\u{200b}",
  "\u{1d400}",
  " ",
  " ",
  " ",
  " ",
  " ",
  "-",
  "\n",
  "\t",
  ", ",
  ", ",
  ";",
  " • ",
  "•",
  "、",
  "®",
  "\u{a0}",
  "–",
  "\u{0}",
  "🌿",
  "                               ",
]

fn jumble(edit rng: random.Rng, choices: [Text], most: Int) -> Text {
  List.filled_by(1 + rng.below(most), _ => "{choices[rng.below(choices.size)]}").join("")
}

test "it agrees with the plain version on jumbles of odd characters" (seed: u32) {
  var rng = random.new(seed), both = Both {}
  few = List.filled_by(3 + rng.below(12), _ => jumble(edit rng, scraps, 2))
  phrases = List.filled_by(12, _ => jumble(edit rng, few, 6))
  parts = phrases + [" ", ", ", ", ", ", ", " • ", "/"]
  for _ in 0..30 {
    phrase = phrases[rng.below(phrases.size)]
    match rng.below(4) {
      0 => both.remove(phrase)
      1 => both.read(jumble(edit rng, parts, 20))
      else => both.add(phrase, u32(rng.below(3)))
    }

    both.read(phrase)
  }
}

// Most of these labels are one to a line, or nearly so.
test "it agrees with the plain version on jumbles of lines" (seed: u32) {
  var rng = random.new(seed), both = Both {}
  for number, phrase in ["a", "a a", "1", "a 1", "1 a", "1,1", "a, 1%"] {
    both.add(phrase, u32(number))
  }

  parts: List<Text> = ["a", "1", "a\na", "1\t1", "\r", "\u{2028}", "\t", " ", "\u{a0}", "\u{ad}"]
  marks: List<Text> = [",", "1,1", "，", ".", "。", "-", "–", ". ", "- ", "%", ".1%", "²"]
  for _ in 0..30 { both.read(jumble(edit rng, parts + parts + marks, 10)) }
}

test "it agrees with the plain version wherever a batch of words ends" {
  var both = Both {}
  for number, phrase in ["a", "a b", "a b c", "b, c a", "c"] { both.add(phrase, u32(number)) }
  filler = each("a, ", "c ", "x ")
  for count in 251..=256 { both.read("{filler.repeat(count)}, a b c, a b, c a, a b") }
}

test "it agrees with the plain version on a phrase that fills a batch" {
  var both = Both {}
  phrase = "a ".repeat(each(254..=256))
  both.add(phrase, 1)
  both.read(phrase)
  both.read("{phrase}, b")
}

// A name may have a comma, an amount, a footnote, or a word of "May contain".
const short_names: List<Text> = [
  "a", "b", "1", "a b", "b c a", "c c", "b, a", "1,1 c", "1 1 b", "a 5%", "5%", "c¹", "a may",
  "may contain", "contain b",
]

const entry_words: List<Text> = [
  "a ", " a", "b ", " b", " c ", "c", "1", "1,1", " x", "5%", "¹", " (a)", " (x) ", "[b]",
  " 1,1¹ b", ".5%",
]

const entry_signs: List<Text> = [
  "(", "(", "[", "（", ")", ")", "]", "）", " ", "/", ":", "：", ".", "-", "\n", "\t",
]

const entry_partings: List<Text> = [
  ",", ", ", "•", ". ", " – ", "±", "+/-", " may ", " contain ", " May contain ", " may (contain ",
]

test "its entries agree with the plain version's on jumbles of names and signs" (seed: u32) {
  var rng = random.new(seed), both = Both {}
  for name in short_names {
    if rng.below(3) > 0 { both.add(name, u32(rng.below(3))) }
  }

  // Each label has just a few kinds of parting, so that some are one to a line or have no mark.
  for _ in 0..20 {
    partings = List.filled_by(rng.below(6), _ => jumble(edit rng, entry_partings, 1))
    both.read_entries(jumble(edit rng, entry_words + entry_words + entry_signs + partings, 16))
  }
}

test "its entries agree with the plain version's on jumbles of odd characters" (seed: u32) {
  var rng = random.new(seed), both = Both {}
  phrases = List.filled_by(6, _ => jumble(edit rng, scraps, 3))
  for phrase in phrases { both.add(phrase, u32(rng.below(3))) }
  for _ in 0..10 {
    both.read_entries(jumble(edit rng, phrases + phrases + entry_signs + entry_partings, 12))
  }
}

test "its entries agree with the plain version's on any text" (phrases: FewTexts, rest: Text) {
  var both = Both {}
  for number, phrase in phrases.first_items(4) { both.add(phrase, u32(number)) }
  both.read_entries("{rest}({phrases.first_items(6).join("), ")}")
}

// These are each other's fragments, so most broken words have more than one reading.
const joinable_names: List<Text> = [
  "a", "b", "ab", "ba", "aab", "a b", "b a", "ab a", "a ba", "b ab", "a a b", "ab, a", "a, b",
  "a 1", "bé", "aamethylchloroisob",
]

const joinable_fragments: List<Text> = ["a", "b", "a", "B", "ab"]
const odd_fragments: List<Text> = ["1", "e", "\u{301}", "methylchloroiso", "may", "contain"]
const hyphenations: List<Text> = ["-\n", "-\n", "-\n", "\u{ad}\r\n", "\u{2010} \u{2028}\u{a0}"]
const other_gaps: List<Text> = [" ", " ", "¹", ", ", " (", ") ", " (x) ", ". ", "\n", "-", "-\n\n"]

test "its entries agree with the plain version's on jumbles of broken words" (seed: u32) {
  var rng = random.new(seed), both = Both {}
  for name in joinable_names {
    if rng.below(3) > 0 { both.add(name, u32(rng.below(3))) }
  }

  for _ in 0..15 {
    fragments = joinable_fragments
      + joinable_fragments
      + if rng.below(3) == 0 { odd_fragments } else { [] }
    gaps = hyphenations + List.filled_by(5, _ => jumble(edit rng, other_gaps, 1))
    var label = jumble(edit rng, fragments, 1)
    for _ in 0..rng.below(7) {
      label.add(jumble(edit rng, gaps, 1))
      label.add(jumble(edit rng, fragments, 1))
    }

    // Without a comma, most of these labels are one to a line.
    both.read_entries(if rng.below(8) == 0 { label } else { "{label}," })
  }
}

test "its entries agree with the plain version's on jumbles of broken marks" (seed: u32) {
  var rng = random.new(seed), both = Both {}
  for name in ["a", "b", "ab", "may", "may contain", "amay", "containa", "contain a", "b may con"] {
    if rng.below(2) == 0 { both.add(name, u32(rng.below(3))) }
  }

  parts: List<Text> = ["a", "b", "a-\nb", "May contain", "ma-\ny con-\ntain", "may", "con-\ntain"]
  for _ in 0..10 {
    var label = ""
    for _ in 0..1 + rng.below(4) {
      label.add(jumble(edit rng, parts, 1))
      label.add(jumble(edit rng, if rng.below(2) == 0 { hyphenations } else { other_gaps }, 1))
    }

    both.read_entries(if rng.below(8) == 0 { label } else { "{label}," })
  }
}

// Here the first scan recognizes every fragment, so a second has to join some if it's to count.
test "its entries agree with the plain version's where each fragment is a name" (seed: u32) {
  var rng = random.new(seed), both = Both {}
  for name in joinable_names {
    if name.size == 1 or rng.below(2) == 0 { both.add(name, u32(rng.below(2))) }
  }

  for _ in 0..15 {
    parts: List<Text> = ["-\na", "-\nb", "¹a", "¹b", " a", " (b) a"]
    both.read_entries("{jumble(edit rng, ["a", "b"], 1)}{jumble(edit rng, parts, 4)},")
  }
}
