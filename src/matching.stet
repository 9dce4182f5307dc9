// Groups a label's words into the longest phrases that the trie has, from left to right.

import ./id_table { Hash }
import ./items { Batch }
import ./trie { NodeId, Phrase, Trie, edge_hash, root, root_hash }
import ./words { Token, are_in_order }

pub data Piece { start: Size, end: Size, ingredient: u32? }

// Has `(node, n)` if the phrase that ends at that node may have a comma after its first n words.
// Few phrases have any, so this is kept out of the nodes. It can't go on the edges, because phrases
// share those.
pub type Commas = Set<(NodeId, Int)>

data Match { word_count: Size, ingredient: u32 }

// Setting up a batch takes longer than walking through fewer tokens than this.
const fewest_for_batch = 5

pub fn pieces(trie: Trie, commas: Commas, tokens: [Token]) -> List<Piece> {
  tested claim if are_in_order(tokens) { are_apart(result) }
  tested claim if are_in_order(tokens) {
    every token in tokens {
      any piece in result { covers(piece, token) }
    }
  }

  claim every piece in result { is_whole_words(piece, tokens) }
  tested claim if are_in_order(tokens) {
    every piece in result { is_longest(piece, trie, commas, tokens) }
  }

  var found = List<Piece>(), at = 0
  if tokens.size < fewest_for_batch { at = walk(trie, commas, tokens, 0, tokens.size, edit found) }

  while at < tokens.size {
    first = at
    var batch = Batch.new()
    batch.fill(trie, tokens[first..])
    found.reserve(batch.items().size + 8)
    for item in batch.items() {
      // A walk may have gone past this item, but it never stops inside one.
      end = first + item.end
      if at < end and trie.ingredient_before_comma(item.node) is some(ingredient) {
        found.push(Piece { start: tokens[at].start, end: tokens[end - 1].end, ingredient })
        at = end
      } else {
        at = walk(trie, commas, tokens, at, end, edit found)
      }
    }
  }

  found
}

// Adds pieces word by word, as far as `until` and then on to the start of an item, which it
// returns.
simd fn walk(
  trie: Trie,
  commas: Commas,
  tokens: [Token],
  from: Size,
  until: Size,
  edit found: List<Piece>,
) -> Size {
  var at = from
  while at < until or (at < tokens.size and not tokens[at].follows_comma) {
    token = tokens[at]
    if longest_match(trie, commas, tokens[at..]) is some(Match { word_count, ingredient }) {
      at += word_count
      found.push(Piece { start: token.start, end: tokens[at - 1].end, ingredient })
    } else {
      at += 1
      add_unknown(edit found, token)
    }
  }

  at
}

// Starts loading the edges that these words would take from the root.
pub inline fn prefetch_path(trie: Trie, tokens: [Token]) {
  var hash = root_hash
  for token in tokens {
    hash = edge_hash(hash, token.hash)
    trie.prefetch(hash)
    trie.vocabulary.prefetch(token.hash)
  }

  hash = root_hash
  for token in tokens {
    hash = edge_hash(hash, token.hash)
    _ = trie.guess(hash)
  }
}

// Unknown words in a row make one stretch, even across a comma, which may be part of a name.
fn add_unknown(edit found: List<Piece>, token: Token) {
  if not found.is_empty() and found[found.size - 1].ingredient is none {
    found[found.size - 1].end = token.end
  } else {
    found.push(Piece { start: token.start, end: token.end, ingredient: none })
  }
}

// Returns the longest phrase that the tokens begin with.
inline fn longest_match(trie: Trie, commas: Commas, tokens: [Token]) -> Match? {
  claim if result is some(best) {
    1 <= best.word_count <= tokens.size
      and named_by(trie, commas, tokens, best.word_count) == best.ingredient
  }

  claim every n in (result?.word_count else 0) + 1..=tokens.size {
    named_by(trie, commas, tokens, n) is none
  }

  var best: Match? = none, node = root, hash = root_hash, has_comma = false
  for at, token in tokens {
    invariant node_after(trie, tokens, at) == node and hash_after(tokens, at) == hash
    invariant has_comma == any i in 1..at { tokens[i].follows_comma }
    invariant if best is some(earlier) {
      1 <= earlier.word_count <= at
        and named_by(trie, commas, tokens, earlier.word_count) == earlier.ingredient
    }

    invariant every n in (best?.word_count else 0) + 1..at + 1 {
      named_by(trie, commas, tokens, n) is none
    }

    prove every n in at + 1..=tokens.size {
      if node_after(trie, tokens, at + 1) is none { node_after(trie, tokens, n) is none }
    }

    crosses_comma = at > 0 and token.follows_comma
    hash = edge_hash(hash, token.hash)
    prove hash == hash_after(tokens, at + 1)
    next = if crosses_comma and not trie.may_precede_comma(node) {
      none
    } else {
      trie.child(node, token.key, hash)
    }

    prove next == node_after(trie, tokens, at + 1)
    node = next else break
    has_comma |= crosses_comma
    ingredient = trie.ingredient(node) else continue
    if not has_comma or allows_commas(commas, node, tokens[..at + 1]) {
      best = Match { word_count: at + 1, ingredient }
    }
  }

  best
}

// Whether the phrase that ends at the node has a comma wherever these tokens have one between them.
fn allows_commas(commas: Commas, node: NodeId, tokens: [Token]) -> Bool {
  every at in 1..tokens.size { not tokens[at].follows_comma or commas.has((node, at)) }
}

// The claims are written in these terms.

// The phrase may have a comma after its first `count` words.
pub spec fn allows_comma(trie: Trie, commas: Commas, phrase: Phrase, count: Int) -> Bool {
  trie.node_of(phrase) is some(node) and commas.has((node, count))
}

// Each comma is inside a phrase that names an ingredient, and the trie is marked at the word before
// it. So a search that stops at a comma where there's no mark misses nothing.
pub spec fn are_marked(trie: Trie, commas: Commas) -> Bool {
  opaque
  every node: NodeId {
    every count: Int {
      if commas.has((node, count)) {
        phrase = trie.phrase(node)
        trie.has(node)
          and trie.ingredient_of(phrase) is not none
          and 1 <= count < phrase.size()
          and trie.is_marked(phrase.first(count))
      }
    }
  }
}

// No piece is empty, and each ends before the next starts.
pub spec fn are_apart(found: [Piece]) -> Bool {
  every j, piece in found {
    piece.start < piece.end and (j == 0 or found[j - 1].end <= piece.start)
  }
}

pub spec fn covers(piece: Piece, token: Token) -> Bool {
  piece.start <= token.start and token.end <= piece.end
}

// The node that the first n tokens lead to, crossing only commas that some phrase may have.
spec fn node_after(trie: Trie, tokens: [Token], n: Int) -> NodeId? {
  if n <= 0 { return root }

  parent = try node_after(trie, tokens, n - 1)
  token = try tokens.get(n - 1)
  if n > 1 and token.follows_comma and not trie.may_precede_comma(parent) { return none }
  trie.child(parent, token.key, hash_after(tokens, n))
}

// The hash of the last edge that the first n tokens would take.
spec fn hash_after(tokens: [Token], n: Int) -> Hash {
  if n <= 0 or n > tokens.size { return root_hash }
  edge_hash(hash_after(tokens, n - 1), tokens[n - 1].hash)
}

// The ingredient that the first n tokens name, if they're a phrase and have no comma that it lacks.
spec fn named_by(trie: Trie, commas: Commas, tokens: [Token], n: Int) -> u32? {
  node = try node_after(trie, tokens, n)
  if any at in 1..min(n, tokens.size) { tokens[at].follows_comma and not commas.has((node, at)) } {
    return none
  }

  trie.ingredient(node)
}

pub spec fn is_whole_words(piece: Piece, tokens: [Token]) -> Bool {
  (any token in tokens { token.start == piece.start })
    and any token in tokens { token.end == piece.end }
}

// An ingredient is the longest match at its first word, and nothing matches at any word of an
// unrecognized stretch.
pub spec fn is_longest(piece: Piece, trie: Trie, commas: Commas, tokens: [Token]) -> Bool {
  every at, token in tokens {
    if piece.ingredient is none {
      if covers(piece, token) { longest_match(trie, commas, tokens[at..]) is none }
    } else if token.start == piece.start {
      longest_match(trie, commas, tokens[at..]) is some(best)
        and piece.ingredient == best.ingredient
        and piece.end == tokens[at + best.word_count - 1].end
    }
  }
}
