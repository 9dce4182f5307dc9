// Finds the ingredients in a cosmetics label, by a dictionary of their names and synonyms.

pub module

import ./src/id_table { Hash }
import ./src/matching { Commas }
import ./src/spelling { spelling_of }
import ./src/trie { NodeId, Trie, edge_hash, root, root_hash }
import ./src/vocabulary { unknown_key }
import ./src/words { Token }

// A standard ingredient number, from whichever register the caller uses.
pub type Ingredient = u32

// A part of a label: one ingredient's name, or an unrecognized stretch if `ingredient` is none.
// `start` and `end` are byte offsets, and `label[piece.start..piece.end]` is its text.
pub type Piece = matching.Piece

// Why a phrase wasn't added. `taken` holds the other ingredient that its words already name, and
// `full` means that the trie would need 2^32 nodes.
pub type Refusal = no_words | taken(Ingredient) | full

Refusal is Shown {
  fn text(self) -> Text {
    match self {
      :no_words => "the phrase has no words"
      :taken(other) => "the phrase already names ingredient {other}"
      :full => "the dictionary has no room for the phrase"
    }
  }
}

// A set of phrases, each of which names one ingredient. Two phrases are the same if their words
// are, whatever their case and punctuation. `size` counts the phrases.
//
// A removal leaves its nodes and words in the trie until the next sweep. `litter` is at least the
// number of nodes and chunks that a sweep would free.
pub type Dictionary { trie: Trie, commas: Commas, litter: Size, pub readonly size: Size }

pub fn Dictionary.new() -> Dictionary {
  Dictionary { trie: Trie.new(), commas: Set(), litter: 0, size: 0 }
}

// Makes a phrase a name of an ingredient. For a synonym, add another phrase with the same number.
// Adding a phrase again with other commas lets labels have those commas too.
pub fn Dictionary.add(edit self, phrase: Str, ingredient: Ingredient) fails Refusal {
  claim if fails { identical(self, old self) }

  if @add_if_room(phrase, ingredient) { return }
  if @litter == 0 { fail :full }

  var swept = @swept()
  if not swept.add_if_room(phrase, ingredient) { fail :full }
  self = swept
}

// Returns false, having changed nothing, if the trie has no room.
simd fn Dictionary.add_if_room(edit self, phrase: Str, ingredient: Ingredient) -> Bool
    fails Refusal {
  tokens = @tokens(phrase)
  if tokens.is_empty() { fail :no_words }

  var Path { node, hash, word_count } = @path(tokens)
  existing = if word_count == tokens.size { @trie.ingredient(node) } else { none }
  if existing is some(other) and other != ingredient { fail :taken(other) }
  if not @trie.has_room_for(tokens.size - word_count) { return false }

  for token in tokens[word_count..] {
    word = if token.key == unknown_key {
      @trie.intern_spelling(spelling_of(phrase[token.start..token.end]))
    } else {
      @trie.intern(token.key, token.hash)
    }

    hash = edge_hash(hash, token.hash)
    node = @trie.add_child(node, word, hash)
  }

  @trie.set_ingredient(node, ingredient)
  if existing is none { @size += 1 }

  if tokens[1..].any(token => token.follows_comma) { @allow_commas(node, tokens) }

  true
}

fn Dictionary.allow_commas(edit self, last: NodeId, tokens: [Token]) {
  var node = last
  for at in reverse 1..tokens.size {
    node = @trie.parent(node)
    if tokens[at].follows_comma {
      @commas.add((last, at))
      @trie.mark_comma_after(node)
    }
  }
}

// Returns the ingredient that exactly this phrase names.
pub fn Dictionary.get(self, phrase: Str) -> Ingredient? {
  @trie.ingredient(try @find(@tokens(phrase)))
}

// Removes a phrase, and returns the ingredient that it named, or none if it wasn't there. Longer
// phrases that begin with it stay, and so do its synonyms.
pub fn Dictionary.remove(edit self, phrase: Str) -> Ingredient? {
  claim result == (old self).get(phrase)
  claim if result is none { identical(self, old self) }

  tokens = @tokens(phrase)
  node = try @find(tokens)
  ingredient = try @trie.ingredient(node)
  @trie.set_ingredient(node, none)
  @size -= 1
  for at in 1..tokens.size { _ = @commas.swap_remove((node, at)) }

  // A sweep takes time in proportion to the trie, so it waits until half of that may be litter.
  @litter += tokens.sum(token => 1 + token.key.chunk_count())
  if 2 * @litter > @trie.edge_count() + @trie.vocabulary.chunk_count() { self = @swept() }
  ingredient
}

fn Dictionary.swept(self) -> Dictionary {
  (trie, new_ids) = @trie.swept()
  commas = Set.of(@commas.map(((node, at)) => (new_ids[Int(node)], at)))
  Dictionary { trie, commas, litter: 0, size: @size }
}

// Returns a label's ingredients and unrecognized stretches, in order. Every word is in one of them.
//
// The longest phrase wins at each position. It may cross a comma in the label only if it was added
// with a comma there, so "Lavender, Water" is never taken for "Lavender Water".
pub fn Dictionary.scan(self, label: Str) -> List<Piece> {
  tested claim matching.are_apart(result)
  tested claim every piece in result { piece.end <= label.size }
  tested claim every token in @tokens(label) {
    any piece in result { matching.covers(piece, token) }
  }

  tested claim every piece in result { matching.is_longest(piece, @trie, @commas, @tokens(label)) }

  matching.pieces(@trie, @commas, @tokens(label))
}

fn Dictionary.tokens(self, text: Str) -> List<Token> { words.tokens(text, @trie.vocabulary) }

// The node that the first `word_count` words of a phrase lead to, and its hash.
data Path { node: NodeId, hash: Hash, word_count: Size }

// Follows the words as far as the trie has them.
inline fn Dictionary.path(self, tokens: [Token]) -> Path {
  matching.prefetch_path(@trie, tokens)
  var path = Path { node: root, hash: root_hash, word_count: 0 }
  for at, token in tokens {
    hash = edge_hash(path.hash, token.hash)
    node = @trie.child(path.node, token.key, hash) else break
    path = Path { node, hash, word_count: at + 1 }
  }

  path
}

simd fn Dictionary.find(self, tokens: [Token]) -> NodeId? {
  path = @path(tokens)
  if path.word_count == tokens.size { path.node } else { none }
}
