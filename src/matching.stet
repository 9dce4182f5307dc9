// Groups a label's words into the longest phrases that the trie has, from left to right.

part proofs/matching

import ./items { Batch, Guess, batch_size, ends_item, is_item, is_right, right_guess_is_phrase }
import ./reading { Word, are_in_order }
import ./trie {
  NodeId, Phrase, Trie, dead_end, edge_hash, first_words, one_more_word, phrase_of, root, root_hash,
}
import ./words { Token, stand_for }

pub data Piece { start: Size, end: Size, ingredient: u32? }

// Has `(node, n)` if the phrase that ends at that node may have a comma after its first n words.
// Few phrases have any, so this is kept out of the nodes. It can't go on the edges, because phrases
// share those.
pub type Commas = Set<(NodeId, Int)>

data Match { word_count: Size, ingredient: u32 }

// Setting up a batch takes longer than walking through fewer tokens than this.
const fewest_for_batch = 5

pub fn pieces(
  trie: Trie,
  commas: Commas,
  tokens: [Token],
  words: ProofOnly<List<Word>>,
) -> List<Piece> {
  proved require stand_for(tokens, words, trie.vocabulary)
    and are_in_order(words)
    and are_marked(trie, commas)
  claim are_apart(result) and are_joined(result)
  claim every word in words {
    any piece in result { covers(piece, word) }
  }

  claim every piece in result { is_whole_words(piece, words) }
  claim every piece in result { is_longest(piece, trie, commas, words) }

  var found = List<Piece>(), at = 0
  if tokens.size < fewest_for_batch {
    at = walk(trie, commas, tokens, words, 0, tokens.size, edit found)
  }

  while at < tokens.size {
    // The pieces so far are right, and have just the words before `at`.
    invariant has_grouped(found, trie, commas, words, at)

    first = at
    var batch = Batch.new()
    batch.fill(trie, tokens[first..])
    found.reserve(batch.items().size + 8)
    for _index, item in batch.items() {
      invariant first + batch.start(_index) <= at and ends_item(tokens, at)

      // A walk may have gone past this item, but it never stops inside one.
      end = first + item.end
      if at < end and trie.ingredient_before_comma(item.node) is some(ingredient) {
        proof item_is_longest(
          trie,
          commas,
          tokens,
          words,
          first,
          batch.start(_index),
          at,
          item,
          ingredient,
        )
        piece = Piece { start: tokens[at].start, end: tokens[end - 1].end, ingredient }
        proof ingredient_is_grouped(found, trie, commas, words, at, piece)
        found.push(piece)
        at = end
      } else {
        at = walk(trie, commas, tokens, words, at, end, edit found)
      }
    }
  }

  found
}

// Adds pieces word by word, as far as `until` and then on to the start of an item, which it
// returns.
simd fn walk(
  trie: Trie,
  commas: Commas,
  tokens: [Token],
  words: ProofOnly<List<Word>>,
  from: Size,
  until: Size,
  edit found: List<Piece>,
) -> Size {
  proved require stand_for(tokens, words, trie.vocabulary)
    and are_in_order(words)
    and are_marked(trie, commas)
  proved require has_grouped(found, trie, commas, words, from)
  claim has_grouped(found, trie, commas, words, result)
  claim result >= until and ends_item(tokens, result)

  var at = from
  while at < until or (at < tokens.size and not tokens[at].follows_comma) {
    invariant has_grouped(found, trie, commas, words, at)

    token = tokens[at]
    if longest_match(trie, commas, tokens[at..], proof_only(words[at..]))
        is some(Match { word_count, ingredient }) {
      piece = Piece { start: token.start, end: tokens[at + word_count - 1].end, ingredient }
      proof ingredient_is_grouped(found, trie, commas, words, at, piece)
      found.push(piece)
      at += word_count
    } else {
      add_unknown(edit found, token)
      at += 1
    }
  }

  at
}

// Starts loading the edges that these words would take from the root.
pub inline fn prefetch_path(trie: Trie, tokens: [Token]) {
  var hash = root_hash
  for token in tokens {
    hash = edge_hash(hash, token.hash)
    trie.prefetch(hash)
    trie.vocabulary.prefetch(token.hash)
  }

  hash = root_hash
  for token in tokens {
    hash = edge_hash(hash, token.hash)
    _ = trie.guess(hash)
  }
}

// Unknown words in a row make one stretch, even across a comma, which may be part of a name.
fn add_unknown(edit found: List<Piece>, token: Token) {
  claim found == with_unknown(old found, token)

  if not found.is_empty() and found[found.size - 1].ingredient is none {
    found[found.size - 1].end = token.end
  } else {
    found.push(Piece { start: token.start, end: token.end, ingredient: none })
  }
}

// Returns the longest phrase that the tokens begin with.
inline fn longest_match(
  trie: Trie,
  commas: Commas,
  tokens: [Token],
  words: ProofOnly<List<Word>>,
) -> Match? {
  proved require stand_for(tokens, words, trie.vocabulary) and are_marked(trie, commas)
  claim if result is some(best) {
    1 <= best.word_count <= words.size
      and named_by(trie, commas, words, best.word_count) == best.ingredient
  }

  claim every n in (result?.word_count else 0) + 1..=words.size {
    named_by(trie, commas, words, n) is none
  }

  var best: Match? = none, node = root, hash = root_hash, has_comma = false
  for at, token in tokens {
    invariant trie.node_of(phrase_of(words, at)) == node and phrase_of(words, at).hash() == hash
    invariant has_comma or every i in 1..at { not tokens[i].follows_comma }

    crosses_comma = at > 0 and token.follows_comma
    if crosses_comma and not trie.may_precede_comma(node) {
      proof no_phrase_crosses(trie, commas, words, at)
      break
    }

    proof one_more_word(words, at)
    prove trie.is_step(node, token.key, phrase_of(words, at + 1))
    hash = edge_hash(hash, token.hash)
    node = trie.child(node, token.key, hash) else {
      proof no_phrase_goes_on(trie, commas, words, at + 1)
      break
    }

    proof commas_decide(trie, commas, tokens, words, at + 1, node)
    has_comma |= crosses_comma
    ingredient = trie.ingredient(node) else continue
    is_allowed = not has_comma or allows_commas(commas, node, tokens[..at + 1])
    if is_allowed { best = Match { word_count: at + 1, ingredient } }
  }

  best
}

// Whether the phrase that ends at the node has a comma wherever these tokens have one between them.
pub fn allows_commas(commas: Commas, node: NodeId, tokens: [Token]) -> Bool {
  claim result == has_its_commas(commas, node, tokens)

  every at in 1..tokens.size { not tokens[at].follows_comma or commas.has((node, at)) }
}

// The claims are written in these terms.

// The phrase may have a comma after its first `count` words.
pub spec fn allows_comma(trie: Trie, commas: Commas, phrase: Phrase, count: Int) -> Bool {
  trie.node_of(phrase) is some(node) and commas.has((node, count))
}

// Each comma is inside a phrase that names an ingredient, and the trie is marked at the word before
// it. So a search that stops at a comma where there's no mark misses nothing.
pub spec fn are_marked(trie: Trie, commas: Commas) -> Bool {
  opaque
  every node: NodeId {
    every count: Int {
      if commas.has((node, count)) {
        phrase = trie.phrase(node)
        trie.has(node)
          and trie.ingredient_of(phrase) is not none
          and 1 <= count < phrase.size()
          and trie.is_marked(phrase.first(count))
      }
    }
  }
}

// No piece is empty, and each ends before the next starts.
pub spec fn are_apart(found: [Piece]) -> Bool {
  every j, piece in found {
    piece.start < piece.end and (j == 0 or found[j - 1].end <= piece.start)
  }
}

// No unrecognized stretch comes right after another.
pub spec fn are_joined(found: [Piece]) -> Bool {
  every j in 1..found.size {
    found[j - 1].ingredient is not none or found[j].ingredient is not none
  }
}

pub spec fn covers(piece: Piece, word: Word) -> Bool {
  piece.start <= word.start and word.end <= piece.end
}

// The ingredient that the first n words name, if they're a phrase and have no comma that it lacks.
pub spec fn named_by(trie: Trie, commas: Commas, words: [Word], n: Int) -> u32? {
  opaque
  phrase = phrase_of(words, n)
  if any at in 1..min(n, words.size) {
    words[at].follows_comma and not allows_comma(trie, commas, phrase, at)
  } {
    return none
  }

  trie.ingredient_of(phrase)
}

// The most of the first words that name an ingredient, or else 0.
pub spec fn longest_count(trie: Trie, commas: Commas, words: [Word]) -> Int {
  opaque

  claim result == 0
    or (1 <= result <= words.size and named_by(trie, commas, words, result) is not none)
  claim every n in result + 1..words.size + 1 { named_by(trie, commas, words, n) is none }

  var longest = 0
  for n in 1..words.size + 1 {
    if named_by(trie, commas, words, n) is not none { longest = n }
  }

  longest
}

pub spec fn is_whole_words(piece: Piece, words: [Word]) -> Bool {
  (any word in words { word.start == piece.start }) and any word in words { word.end == piece.end }
}

// An ingredient is the longest match at its first word, and nothing matches at any word of an
// unrecognized stretch.
pub spec fn is_longest(piece: Piece, trie: Trie, commas: Commas, words: [Word]) -> Bool {
  every at, word in words {
    count = longest_count(trie, commas, words[at..])
    if piece.ingredient is none {
      if covers(piece, word) { count == 0 }
    } else if word.start == piece.start {
      count > 0
        and piece.ingredient == named_by(trie, commas, words[at..], count)
        and piece.end == words[at + count - 1].end
    }
  }
}
