// Groups a label's words into the longest phrases that the trie has, from left to right.

import ./trie { NodeId, Trie, root }
import ./vocabulary { WordId }

// A word of a label. It has no id if no phrase uses it.
pub data Token { start: Size, end: Size, follows_comma: Bool, id: WordId? }

pub data Piece { start: Size, end: Size, ingredient: u32? }

// Has `(node, n)` if the phrase that ends at that node may have a comma after its first n words.
// Few phrases have any, so this is kept out of the nodes. It can't go on the edges, because phrases
// share those.
pub type Commas = Set<(NodeId, Int)>

data Match { word_count: Size, ingredient: u32 }

pub fn pieces(trie: Trie, commas: Commas, tokens: [Token]) -> List<Piece> {
  claim if are_in_order(tokens) { are_apart(result) }
  claim if are_in_order(tokens) {
    every token in tokens {
      any piece in result { covers(piece, token) }
    }
  }

  claim every piece in result {
    any token in tokens { piece.end == token.end }
  }

  var found = List<Piece>(), at = 0
  while at < tokens.size {
    invariant 0 <= at <= tokens.size and found.is_empty() == (at == 0)
    invariant every piece in found {
      any token in tokens { piece.end == token.end }
    }

    invariant if at > 0 { found[found.size - 1].end == tokens[at - 1].end }
    invariant if are_in_order(tokens) { are_apart(found) }
    invariant if are_in_order(tokens) {
      every i in 0..at {
        any piece in found { covers(piece, tokens[i]) }
      }
    }

    token = tokens[at]
    if longest_match(trie, commas, tokens[at..]) is some(Match { word_count, ingredient }) {
      at += word_count
      found.push(Piece { start: token.start, end: tokens[at - 1].end, ingredient })
    } else {
      at += 1
      add_unknown(edit found, token)
    }
  }

  found
}

// Unknown words in a row make one stretch, even across a comma, which may be part of a name.
fn add_unknown(edit found: List<Piece>, token: Token) {
  if not found.is_empty() and found[found.size - 1].ingredient is none {
    found[found.size - 1].end = token.end
  } else {
    found.push(Piece { start: token.start, end: token.end, ingredient: none })
  }
}

// Returns the longest phrase that the tokens begin with.
fn longest_match(trie: Trie, commas: Commas, tokens: [Token]) -> Match? {
  claim if result is some(best) { 1 <= best.word_count <= tokens.size }

  var best: Match? = none, node = root, has_comma = false
  for at, token in tokens {
    invariant if best is some(earlier) { 1 <= earlier.word_count <= at }

    id = token.id else break
    node = trie.child(node, id) else break
    if at > 0 and token.follows_comma { has_comma = true }

    ingredient = trie.ingredient(node) else continue
    if not has_comma or allows_commas(commas, node, tokens[..at + 1]) {
      best = Match { word_count: at + 1, ingredient }
    }
  }

  best
}

// Whether the phrase that ends at the node has a comma wherever these tokens have one between them.
fn allows_commas(commas: Commas, node: NodeId, tokens: [Token]) -> Bool {
  every at in 1..tokens.size { not tokens[at].follows_comma or commas.has((node, at)) }
}

// The claims are written in these terms.

pub spec fn are_in_order(tokens: [Token]) -> Bool {
  every j, token in tokens {
    token.start < token.end and every i in 0..j { tokens[i].end <= token.start }
  }
}

// No piece is empty, and each ends before the next starts.
pub spec fn are_apart(found: [Piece]) -> Bool {
  every j, piece in found {
    piece.start < piece.end and (j == 0 or found[j - 1].end <= piece.start)
  }
}

pub spec fn covers(piece: Piece, token: Token) -> Bool {
  piece.start <= token.start and token.end <= piece.end
}
