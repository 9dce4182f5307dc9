// Finds the ingredients in a cosmetics label, by a dictionary of their names and synonyms.
//
// This file has the public calls and their claims. src/phrases.stet has the helpers that store and
// find phrases, src/entries.stet reads entries, and src/matching.stet scans.

pub module

part src/phrases, proofs/ingredients

import ./src/amounts
import ./src/characters
import ./src/entries
import ./src/id_table { Hash }
import ./src/lines { part_lines }
import ./src/matching { Commas, allows_comma, are_marked }
import ./src/reading { Word, label_words, words_of }
import ./src/spelling { spelling_of }
import ./src/trie { NodeId, Phrase, Trie, edge_hash, phrase_of, root, root_hash }
import ./src/vocabulary { unknown_key }
import ./src/words { Token, stand_for }

// A standard ingredient number, from whichever register the caller uses.
pub type Ingredient = u32

// A part of a label: one ingredient's name, or an unrecognized stretch if `ingredient` is none.
// `start` and `end` are byte offsets, and `label[piece.start..piece.end]` is its text.
pub type Piece = matching.Piece

// An item of a label's list, with one verdict. `start` and `end` are byte offsets. An unknown entry
// has no `notes`. `may_contain` flags one that comes after a mark such as "+/-", and so needn't be
// in the product.
pub type Entry = entries.Entry

// `one(number)`, `mixed(numbers)` or `unknown`.
pub type Verdict = entries.Verdict

// The `start` and `end` of an aside, such as "5%" or "(nano)", that has a word in no name.
pub type Note = entries.Note

// Why a phrase wasn't added. `taken` holds the other ingredient that its words already name, and
// `full` means that the trie would need 2^32 nodes.
pub type Refusal = no_words | taken(Ingredient) | full

Refusal is Shown {
  fn text(self) -> Text {
    match self {
      :no_words => "the phrase has no words"
      :taken(other) => "the phrase already names ingredient {other}"
      :full => "the dictionary has no room for the phrase"
    }
  }
}

// A set of phrases, each of which names one ingredient. Two phrases are the same if their words
// are, whatever their case and punctuation. `size` counts the phrases.
//
// A removal leaves its nodes and words in the trie until the next sweep. `litter` is at least the
// number of nodes and chunks that a sweep would free.
pub type Dictionary { trie: Trie, commas: Commas, litter: Size, pub readonly size: Size }
  claim are_marked(@trie, @commas)
  claim every pub method { @trie.max_edges == old @trie.max_edges }

pub fn Dictionary.new() -> Dictionary {
  claim result.trie.max_edges == trie.edge_limit
  claim result.size == 0 and every phrase: Phrase { result.ingredient_of(phrase) is none }

  Dictionary { trie: Trie.new(), commas: Set(), litter: 0, size: 0 }
}

// Returns a label's entries, in order. Every word is in one of them. README.md says where they
// part, and how each gets its verdict.
pub fn Dictionary.entries(self, label: Str) -> List<Entry> {
  spec found = label_words(label)

  // The entries are in order and don't overlap, so no word is in two.
  claim entries.are_apart(result)
  claim every entry in result { reading.is_slice(label, entry.start, entry.end) }
  claim every word in found {
    any entry in result { entries.has_word(entry, word) }
  }

  // No entry ends between two fragments of a broken word, except at a side of "May contain".
  claim every n in 1..found.size { entries.is_kept_whole(result, label, n) }

  // Each word of a known entry is in a name of its ingredients, or in an aside that's a note. None
  // of those names has words both inside and outside a note.
  claim every entry in result { entries.is_right(entry, @trie, @commas, label) }

  entries.entries_of(@trie, @commas, label)
}

// Returns a label's ingredients and unrecognized stretches, in order. Every word is in one of them.
//
// The longest phrase wins at each position. It may cross a comma in the label only if it was added
// with a comma there, so "Lavender, Water" is never taken for "Lavender Water". In a label that has
// one ingredient to a line, each line break and tab counts as a comma. README.md has that rule.
pub fn Dictionary.scan(self, label: Str) -> List<Piece> {
  spec found = label_words(label)

  claim matching.are_apart(result) and matching.are_joined(result)
  claim every piece in result { piece.end <= label.size }
  claim every word in found {
    any piece in result { matching.covers(piece, word) }
  }

  claim every piece in result { matching.is_whole_words(piece, found) }
  claim every piece in result { matching.is_longest(piece, @trie, @commas, found) }

  // No letter, digit or numeral is dropped, and each piece's text can be sliced from the label.
  claim every at in 0..label.size {
    if reading.is_word(characters.kind_at(label, at)) {
      any piece in result { piece.start <= at < piece.end }
    }
  }

  claim every piece in result { reading.is_slice(label, piece.start, piece.end) }

  // A label that's just a known phrase is one ingredient, whichever of its commas the label has.
  claim if @ingredient_of(phrase_in(label)) is some(number) and @allows_commas_of(label) {
    result.size == 1 and result[0].ingredient == number
  }

  // The number that an amount begins with never finishes a name.
  claim every piece in result { not amounts.ascii_amount_goes_on(label, piece.end) }

  // In a label that's one to a line, an ingredient runs across a line break or a tab only where
  // its phrase has a comma.
  claim every piece in result { @has_commas_at_dividers(label, piece) }

  proof reading.words_lose_nothing(label, 0, true)
  proof reading.words_end_in_place(label, 0, true)
  proof reading.words_are_slices(label, 0, true)
  var tokens = @tokens(label)
  _ = part_lines(label, edit tokens)
  proof trie.spellings_make_phrase(found, words_of(label), found.size)
  pieces = matching.pieces(@trie, @commas, tokens, proof_only(found))
  proof if @ingredient_of(phrase_in(label)) is not none and @allows_commas_of(label) {
    matching.whole_phrase_is_one_piece(pieces, @trie, @commas, found)
  }

  prove every piece in pieces { @has_commas_at_dividers(label, piece) } by {
    dividers_need_commas(self, label, piece)
  }

  pieces
}

// Makes a phrase a name of an ingredient. For a synonym, add another phrase with the same number.
// Adding a phrase again with other commas lets labels have those commas too.
pub fn Dictionary.add(edit self, phrase: Str, ingredient: Ingredient) fails Refusal {
  claim if fails { identical(self, old self) }
  claim if succeeds { @has_added(old self, words_of(phrase), ingredient) }

  // It's refused for these reasons and no others.
  claim (fails :no_words) == words_of(phrase).is_empty()
  claim if (old self).ingredient_of(phrase_in(phrase)) is some(other) and other != ingredient {
    fails :taken(other)
  }

  claim if fails :taken(other) {
    other != ingredient and (old self).ingredient_of(phrase_in(phrase)) == other
  }

  claim if fails :full { (old @trie).lacks_room_for(words_of(phrase).size) }

  // `get` returns what was added, and no name that it knew is lost or changed.
  claim if succeeds and @get(phrase) returns found { found == ingredient }
  claim every other: Text {
    if (old self).get(other) returns some(number) and @get(other) returns found { found == number }
  }

  if @add_if_room(phrase, ingredient) { return }
  if @litter == 0 { fail :full }

  var swept = @swept()
  if not swept.add_if_room(phrase, ingredient) { fail :full }
  self = swept
}

// Returns the ingredient that exactly this phrase names.
pub fn Dictionary.get(self, phrase: Str) -> Ingredient? {
  claim result == @ingredient_of(phrase_in(phrase))

  @trie.ingredient(try @find(@tokens(phrase), phrase))
}

// Removes a phrase, and returns the ingredient that it named, or none if it wasn't there. Longer
// phrases that begin with it stay, and so do its synonyms.
pub fn Dictionary.remove(edit self, phrase: Str) -> Ingredient? {
  claim result == (old self).get(phrase)
  claim if result is none {
    identical(self, old self)
  } else {
    @has_removed(old self, phrase_in(phrase))
  }

  // The phrase is gone, and no longer or shorter one goes with it.
  claim if @get(phrase) returns found { found is none }
  claim every other: Text {
    if words_of(other).size != words_of(phrase).size
        and (old self).get(other) returns before
        and @get(other) returns now {
      now == before
    }
  }

  tokens = @tokens(phrase)
  node = try @find(tokens, phrase)
  ingredient = try @trie.ingredient(node)
  @forget(node, tokens.size)

  // A sweep takes time in proportion to the trie, so it waits until half of that may be litter.
  @litter += tokens.sum(token => 1 + token.key.chunk_count())
  if 2 * @litter > @trie.edge_count() + @trie.vocabulary.chunk_count() { self = @swept() }
  ingredient
}

// The claims are written in these terms.

// The spellings of a text's words, without their places or commas.
spec fn phrase_in(text: [u8]) -> Phrase { phrase_of(words_of(text), words_of(text).size) }

spec fn Dictionary.ingredient_of(self, phrase: Phrase) -> Ingredient? {
  @trie.ingredient_of(phrase)
}

// The phrase may have a comma after its first `count` words.
spec fn Dictionary.allows_comma(self, phrase: Phrase, count: Int) -> Bool {
  allows_comma(@trie, @commas, phrase, count)
}

// The text is a name of the ingredient, and a scan of it sees no comma that the name lacks.
internal spec fn Dictionary.knows(self, text: [u8], ingredient: Ingredient) -> Bool {
  @ingredient_of(phrase_in(text)) == ingredient and @allows_commas_of(text)
}

spec fn Dictionary.allows_commas_of(self, text: [u8]) -> Bool {
  every count: Int {
    if has_comma(label_words(text), count) { @allows_comma(phrase_in(text), count) }
  }
}

spec fn Dictionary.has_commas_at_dividers(self, label: [u8], piece: Piece) -> Bool {
  opaque
  if piece.ingredient is none or not reading.is_one_to_a_line(label) { return true }

  every at in piece.start..piece.end {
    if characters.has_divider_at(label, at) { @has_comma_around(label_words(label), piece, at) }
  }
}

// This byte is between two of the piece's words, and the piece's phrase may have a comma there.
spec fn Dictionary.has_comma_around(self, words: [Word], piece: Piece, at: Int) -> Bool {
  opaque
  any first in 0..words.size {
    any last in first..words.size {
      any next in first + 1..=last {
        words[first].start == piece.start
          and words[last].end == piece.end
          and words[next - 1].end <= at < words[next].start
          and @allows_comma(phrase_of(words[first..], last + 1 - first), next - first)
      }
    }
  }
}

// There's a comma after the first `count` words, and more words after it.
spec fn has_comma(words: [Word], count: Int) -> Bool {
  1 <= count < words.size and words[count].follows_comma
}

// The phrase has the same ingredient, or none, and the same commas in both dictionaries.
spec fn Dictionary.agrees_on(self, other: Dictionary, phrase: Phrase) -> Bool {
  @ingredient_of(phrase) == other.ingredient_of(phrase) and every count: Int {
    @allows_comma(phrase, count) == other.allows_comma(phrase, count)
  }
}

// These words now name the ingredient, and may have their commas too. Nothing else has changed.
spec fn Dictionary.has_added(
  self,
  before: Dictionary,
  words: [Word],
  ingredient: Ingredient,
) -> Bool {
  added = phrase_of(words, words.size)
  @ingredient_of(added) == ingredient
    and (every count: Int {
      @allows_comma(added, count) == (before.allows_comma(added, count) or has_comma(words, count))
    })
    and @size == before.size + Int(before.ingredient_of(added) is none)
    and every other: Phrase { other == added or @agrees_on(before, other) }
}

// The phrase is gone, and so are its commas. Nothing else has changed.
spec fn Dictionary.has_removed(self, before: Dictionary, removed: Phrase) -> Bool {
  @ingredient_of(removed) is none
    and (every count: Int { not @allows_comma(removed, count) })
    and @size == before.size - 1
    and every other: Phrase { other == removed or @agrees_on(before, other) }
}
