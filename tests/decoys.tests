// Broken words whose fragments are words of other names. After the examples, this breaks the words
// of known names, and fills the dictionary with such decoys. The unbroken label says what's right,
// so those tests share no rule for broken words with the package.

import ingredients { Dictionary }
import random
import ./dictionaries { long_names, lookalikes }
import ./helpers { places, shown, shown_entry }

test "a name doesn't take a fragment of a word that's known whole" {
  known = long_names([("Aqua Phenoxy", 9), ("Phenoxy", 10)])
  expect shown(known, "Aqua/Phenoxy-⏎ethanol,") == "Aqua/Phenoxy-⏎ethanol=1+2"
}

test "a word whose fragments are names too is still known with the asides left out" {
  known = long_names([("Sodium", 9), ("Methyl", 10), ("Paraben", 11), ("Sodium Methylparaben", 12)])
  expect shown(known, "Sodium¹ Methyl-⏎paraben,") == "Sodium¹ Methyl-⏎paraben=12 <¹>"
  expect shown(known, "Aqua Sodium¹ Methyl-⏎paraben,")
    == "Aqua Sodium¹ Methyl-⏎paraben=1+9+10+11 <¹>"
}

test "a second scan that joins no such fragments changes nothing" {
  known = long_names([("Parfum Limonene", 9)])
  expect shown(known, "Par-⏎fum/Fragrance-⏎Parfum (Limonene),")
    == "Par-⏎fum/Fragrance-⏎Parfum (Limonene)=5+9"
}

test "a fragment of a known word doesn't merge its entry with the one before" {
  oil = "Water-⏎melon (Citrullus Lanatus) Seed Oil"
  found = "{oil}=15 <(Citrullus Lanatus)>"
  expect shown(lookalikes(), "Aqua - Coconut - {oil}") == "Aqua=1 | Coconut=13 | {found}"
  expect places(lookalikes(), "Aqua - Coconut - {oil}") == [(0, 4), (7, 14), (17, 58)]
  expect shown(lookalikes(), "Aqua, Coconut. {oil}") == "Aqua=1 | Coconut=13 | {found}"
  expect shown(lookalikes(), "Aqua, Coconut [+/- {oil}]") == "Aqua=1 | Coconut=13 | ~{found}"
  expect places(lookalikes(), "Aqua, Coconut [+/- {oil}]") == [(0, 4), (6, 13), (19, 60)]
  expect shown(lookalikes(), "Aqua, Mica/Coconut: {oil}") == "Aqua=1 | Mica/Coconut=11+13 | {found}"
}

test "a known word's last fragment, or all of its fragments, hide no name either" {
  known = lookalikes([("Lemon Rosewater", 19), ("Water Lemon", 20), ("Coconut Water Melon", 21)])
  expect shown(known, "Lemon¹ Rose-⏎water - Lemon") == "Lemon¹ Rose-⏎water=19 <¹> | Lemon=16"
  expect shown(known, "Coconut - Water-⏎melon Seed Oil") == "Coconut=13 | Water-⏎melon Seed Oil=15"
  expect shown(known, "Coconut/Water-⏎melon Seed Oil,") == "Coconut/Water-⏎melon Seed Oil=13+15"
}

test "mending one entry doesn't let the next one's fragments merge with it" {
  decoys = lookalikes([
    ("Teatree", 19),
    ("Tea Tree", 20),
    ("Lemon Watermelon Leaf", 21),
    ("Melon Leaf", 22),
    ("Leaf Tea Tree", 23),
  ])

  expect shown(decoys, "Lemon¹ Water-⏎melon Leaf - Tea-⏎tree/Mica")
    == "Lemon¹ Water-⏎melon Leaf=21 <¹> | Tea-⏎tree/Mica=20+11"
}

test "a fragment of a known word doesn't hide a name in an aside" {
  expect shown(lookalikes(), "(Coconut) Water-⏎melon¹ Seed Oil,")
    == "(Coconut) Water-⏎melon¹ Seed Oil=13+15 <¹>"
}

test "a fragment of an unknown word may still be in a name that runs across a stop" {
  expect shown(lookalikes(), "Coconut - Water-⏎Lemon") == "Coconut - Water-⏎Lemon=14+16"
  expect shown(lookalikes(), "Coconut - Water-⏎proof") == "Coconut - Water-⏎proof=?"
}

test "a name is known when its broken word's fragments are both in another name" {
  label = "Aqua, Lemon¹ Tea-⏎tree Oil"
  expect shown(lookalikes(), label) == "Aqua=1 | Lemon¹ Tea-⏎tree Oil=18 <¹>"
  expect places(lookalikes(), label) == [(0, 4), (6, 27)]
}

test "that other name is still found where it's whole, or its hyphen is plain" {
  expect shown(lookalikes(), "Aqua, Tea-⏎tree Oil") == "Aqua=1 | Tea-⏎tree Oil=17"
  expect shown(lookalikes(), "Aqua, Lemon¹ Tea-tree Oil")
    == "Aqua=1 | Lemon¹ Tea-tree Oil=16+17 <¹>"

  known = lookalikes([("Teatree", 19)])
  expect shown(known, "Tea-⏎tree (Oil) 5%,") == "Tea-⏎tree (Oil) 5%=17 <5%>"
}

// Each fragment is used once, and each name has its own number.
type Draft {
  dictionary: Dictionary = Dictionary.new(),
  label: Text = "",
  words: List<List<Text>> = [],
  fragment_count: Size = 0,
}

fn pick(edit rng: random.Rng, choices: [Str]) -> Text { choices[rng.below(choices.size)] }

fn Draft.know(edit self, words: [Text]) { @dictionary.add(words.join(" "), u32(@dictionary.size)) }

// Writes a new word in as many as `most` fragments, and returns it whole.
fn Draft.write_word(edit self, edit rng: random.Rng, most: Size) -> Text {
  var fragments = List<Text>()
  for _ in 0..1 + rng.below(most) {
    fragments.push("{Char(u8('a' + @fragment_count / 26))}{Char(u8('a' + @fragment_count % 26))}x")
    @fragment_count += 1
  }

  @label.add(fragments.join("-\n"))
  @words.push(fragments)
  fragments.join("")
}

// Writes a known name, perhaps with a footnote, a remark or another name between its words.
fn Draft.write_name(edit self, edit rng: random.Rng, word_count: Size, has_asides: Bool) {
  var name: List<Text> = [@write_word(edit rng, 3)]
  for _ in 1..word_count {
    if has_asides and rng.below(4) == 0 {
      @label.add(" (")
      word = @write_word(edit rng, 1)
      if rng.below(2) == 0 { @know([word]) }
      @label.add(")")
    }

    @label.add(if has_asides and rng.below(4) == 0 { "¹ " } else { " " })
    name.push(@write_word(edit rng, 3))
  }

  @know(name)
}

fn Draft.part(edit self, edit rng: random.Rng) {
  @label.add(pick(edit rng, [", ", " - ", ". ", ": ", " +/- "]))
}

// A decoy has a broken word's first fragment, its last or all of them, and perhaps a word beside
// that.
fn Draft.add_decoys(edit self, edit rng: random.Rng) {
  for at, fragments in copy @words {
    if fragments.size == 1 { continue }

    before = @words[max(at - 1, 0)..at].map(word => word.join(""))
    after = @words[at + 1..].first_items(1).map(word => word.join(""))
    (first, last) = (copy fragments.first_items(1), copy fragments.last_items(1))
    for decoy in [
      first,
      last,
      fragments,
      before + first,
      last + after,
      before + fragments,
      fragments + after,
    ] {
      if rng.below(3) == 0 and @dictionary.get(decoy.join(" ")) is none { @know(decoy) }
    }
  }
}

fn Draft.shown(self, label: Str) -> List<Text> {
  @dictionary.entries("{label},").map(entry => shown_entry(label, entry).replace("-\n", ""))
}

// No decoy is as long as a name of three words, so each entry has only one good reading.
test "a list of known names reads the same when their words are broken" (seed: u32) {
  var rng = random.new(seed)
  for _ in 0..10 {
    var draft = Draft {}
    for _ in 0..1 + rng.below(4) {
      draft.part(edit rng)
      draft.write_name(edit rng, 3, has_asides: true)
    }

    draft.add_decoys(edit rng)
    whole = draft.shown(draft.label.replace("-\n", ""))
    expect draft.shown(draft.label) == whole and not whole.any(entry => entry.ends_with("?"))
  }
}

// Here a decoy may be the longest name, and then it wins, but not at the cost of the whole entry.
test "breaking the words of known names makes no entry unknown" (seed: u32) {
  var rng = random.new(seed)
  for _ in 0..10 {
    var draft = Draft {}
    for _ in 0..1 + rng.below(4) {
      draft.part(edit rng)
      is_mixed = rng.below(2) == 0
      draft.write_name(edit rng, 1 + rng.below(3), has_asides: not is_mixed)
      if is_mixed {
        draft.label.add("/")
        draft.write_name(edit rng, 1 + rng.below(3), has_asides: false)
      }
    }

    draft.add_decoys(edit rng)
    expect not draft.shown(draft.label).any(entry => entry.ends_with("?"))
  }
}
