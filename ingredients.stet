// Finds the ingredients in a cosmetics label, by a dictionary of their names and synonyms.

pub module

import ./src/matching { Commas, Token }
import ./src/trie { NodeId, Trie, root }
import ./src/vocabulary { Vocabulary }
import ./src/words { Word, word_list, words }

// A standard ingredient number, from whichever register the caller uses.
pub type Ingredient = u32

// A part of a label: one ingredient's name, or an unrecognized stretch if `ingredient` is none.
// `start` and `end` are byte offsets, and `label[piece.start..piece.end]` is its text.
pub type Piece = matching.Piece

// Why a phrase wasn't added. `taken` holds the other ingredient that its words already name, and
// `full` means that the trie would need 2^32 nodes.
pub type Refusal = no_words | taken(Ingredient) | full

Refusal is Shown {
  fn text(self) -> Text {
    match self {
      :no_words => "the phrase has no words"
      :taken(other) => "the phrase already names ingredient {other}"
      :full => "the dictionary has no room for the phrase"
    }
  }
}

// A set of phrases, each of which names one ingredient. Two phrases are the same if their words
// are, whatever their case and punctuation. `size` counts the phrases.
pub type Dictionary { vocabulary: Vocabulary, trie: Trie, commas: Commas, pub readonly size: Size }

pub fn Dictionary.new() -> Dictionary {
  Dictionary { vocabulary: Vocabulary.new(), trie: Trie.new(), commas: Set(), size: 0 }
}

// Makes a phrase a name of an ingredient. For a synonym, add another phrase with the same number.
// Adding a phrase again with other commas lets labels have those commas too.
pub fn Dictionary.add(edit self, phrase: Str, ingredient: Ingredient) fails Refusal {
  claim if fails { identical(self, old self) }

  phrase_words = word_list(phrase)
  if phrase_words.is_empty() { fail :no_words }

  path = @path(phrase_words)
  new_words = phrase_words[path.size - 1..]
  var node = path[path.size - 1]
  existing = if new_words.is_empty() { @trie.ingredient(node) } else { none }
  if existing is some(other) and other != ingredient { fail :taken(other) }
  if not @trie.has_room_for(new_words.size) { fail :full }

  for word in new_words {
    node = @trie.add_child(node, @vocabulary.acquire(word.spelling))
  }

  @trie.set_ingredient(node, ingredient)
  if existing is none { @size += 1 }

  for at in 1..phrase_words.size {
    if phrase_words[at].follows_comma { @commas.add((node, at)) }
  }
}

// Returns the ingredient that exactly this phrase names.
pub fn Dictionary.get(self, phrase: Str) -> Ingredient? {
  phrase_words = word_list(phrase)
  @trie.ingredient(try @path(phrase_words).get(phrase_words.size))
}

// Removes a phrase, and returns the ingredient that it named, or none if it wasn't there. Longer
// phrases that begin with it stay, and so do its synonyms.
pub fn Dictionary.remove(edit self, phrase: Str) -> Ingredient? {
  claim result == (old self).get(phrase)
  claim if result is none { identical(self, old self) }

  phrase_words = word_list(phrase)
  path = @path(phrase_words)
  last = try path.get(phrase_words.size)
  ingredient = try @trie.ingredient(last)
  @trie.set_ingredient(last, none)
  @size -= 1
  for at in 1..phrase_words.size { _ = @commas.swap_remove((last, at)) }

  for at, word in reverse phrase_words {
    if @trie.is_needed(path[at + 1]) { break }
    @trie.remove_child(path[at], @vocabulary.release(word.spelling), path[at + 1])
  }

  ingredient
}

// Returns a label's ingredients and unrecognized stretches, in order. Every word is in one of them.
//
// The longest phrase wins at each position. It may cross a comma in the label only if it was added
// with a comma there, so "Lavender, Water" is never taken for "Lavender Water".
pub fn Dictionary.scan(self, label: Str) -> List<Piece> {
  claim matching.are_apart(result)
  claim every piece in result { piece.end <= label.size }
  claim every token in @tokens(label) {
    any piece in result { matching.covers(piece, token) }
  }

  claim every piece in result { matching.is_longest(piece, @trie, @commas, @tokens(label)) }

  matching.pieces(@trie, @commas, @tokens(label))
}

// A scan mostly waits for memory, so each pass starts loading what the next will look up.
fn Dictionary.tokens(self, label: Str) -> List<Token> {
  claim matching.are_in_order(result)
  claim every token in result { token.end <= label.size }

  var label_words = List<Word>()
  for word in words(label) {
    invariant every j, earlier in label_words {
      earlier.start < earlier.end <= min(_rest.at, label.size)
        and every i in 0..j { label_words[i].end <= earlier.start }
    }

    @vocabulary.prefetch(word.spelling)
    label_words.push(word)
  }

  label_words.map(word => {
    id = @vocabulary.find(word.spelling)
    if word.follows_comma and id is some(known) { @trie.prefetch_first_word(known) }
    Token { start: word.start, end: word.end, follows_comma: word.follows_comma, id }
  })
}

// Follows the words as far as the trie has them. Item n is the node that the first n words lead to.
fn Dictionary.path(self, phrase_words: [Word]) -> List<NodeId> {
  var path: List<NodeId> = [root], node = root
  for word in phrase_words {
    id = @vocabulary.find(word.spelling) else break
    node = @trie.child(node, id) else break
    path.push(node)
  }

  path
}
