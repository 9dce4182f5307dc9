// Breaks the words of known names, and fills the dictionary with other names that have the pieces.
// The whole label says what's right, so these share no rule for broken words with the package.

import ingredients { Dictionary }
import random
import ./helpers { shown_entry }

// Each piece is used once, and each name has its own number.
type Draft {
  dictionary: Dictionary = Dictionary.new(),
  label: Text = "",
  words: List<List<Text>> = [],
  piece_count: Size = 0,
}

fn pick(edit rng: random.Rng, choices: [Str]) -> Text { choices[rng.below(choices.size)] }

fn Draft.know(edit self, words: [Text]) { @dictionary.add(words.join(" "), u32(@dictionary.size)) }

// Writes a new word in as many as `most` pieces, and returns it whole.
fn Draft.write_word(edit self, edit rng: random.Rng, most: Size) -> Text {
  var pieces = List<Text>()
  for _ in 0..1 + rng.below(most) {
    pieces.push("{Char(u8('a' + @piece_count / 26))}{Char(u8('a' + @piece_count % 26))}x")
    @piece_count += 1
  }

  @label.add(pieces.join("-\n"))
  @words.push(pieces)
  pieces.join("")
}

// Writes a known name, perhaps with a footnote, a remark or another name between its words.
fn Draft.write_name(edit self, edit rng: random.Rng, word_count: Size, has_asides: Bool) {
  var name: List<Text> = [@write_word(edit rng, 3)]
  for _ in 1..word_count {
    if has_asides and rng.below(4) == 0 {
      @label.add(" (")
      word = @write_word(edit rng, 1)
      if rng.below(2) == 0 { @know([word]) }
      @label.add(")")
    }

    @label.add(if has_asides and rng.below(4) == 0 { "¹ " } else { " " })
    name.push(@write_word(edit rng, 3))
  }

  @know(name)
}

fn Draft.part(edit self, edit rng: random.Rng) {
  @label.add(pick(edit rng, [", ", " - ", ". ", ": ", " +/- "]))
}

// A decoy has a broken word's first piece, its last or all of them, and perhaps a word beside that.
fn Draft.add_decoys(edit self, edit rng: random.Rng) {
  for at, pieces in copy @words {
    if pieces.size == 1 { continue }

    before = @words[max(at - 1, 0)..at].map(word => word.join(""))
    after = @words[at + 1..].first_items(1).map(word => word.join(""))
    (first, last) = (copy pieces.first_items(1), copy pieces.last_items(1))
    for decoy in [
      first,
      last,
      pieces,
      before + first,
      last + after,
      before + pieces,
      pieces + after,
    ] {
      if rng.below(3) == 0 and @dictionary.get(decoy.join(" ")) is none { @know(decoy) }
    }
  }
}

fn Draft.shown(self, label: Str) -> List<Text> {
  @dictionary.entries("{label},").map(entry => shown_entry(label, entry).replace("-\n", ""))
}

// No decoy is as long as a name of three words, so each entry has only one good reading.
test "a list of known names reads the same when their words are broken" (seed: u32) {
  var rng = random.new(seed)
  for _ in 0..10 {
    var draft = Draft {}
    for _ in 0..1 + rng.below(4) {
      draft.part(edit rng)
      draft.write_name(edit rng, 3, has_asides: true)
    }

    draft.add_decoys(edit rng)
    whole = draft.shown(draft.label.replace("-\n", ""))
    expect draft.shown(draft.label) == whole and not whole.any(entry => entry.ends_with("?"))
  }
}

// Here a decoy may be the longest name, and then it wins, but not at the cost of the whole entry.
test "breaking the words of known names makes no entry unknown" (seed: u32) {
  var rng = random.new(seed)
  for _ in 0..10 {
    var draft = Draft {}
    for _ in 0..1 + rng.below(4) {
      draft.part(edit rng)
      is_mixed = rng.below(2) == 0
      draft.write_name(edit rng, 1 + rng.below(3), has_asides: not is_mixed)
      if is_mixed {
        draft.label.add("/")
        draft.write_name(edit rng, 1 + rng.below(3), has_asides: false)
      }
    }

    draft.add_decoys(edit rng)
    expect not draft.shown(draft.label).any(entry => entry.ends_with("?"))
  }
}
