// Groups a label's words into the longest phrases that the trie has, from left to right.

import ./trie { NodeId, Trie, root }
import ./vocabulary { WordId }

// A word of a label. It has no id if no phrase uses it.
pub data Token { start: Size, end: Size, follows_comma: Bool, id: WordId? }

pub data Piece { start: Size, end: Size, ingredient: u32? }

// Has `(node, n)` if the phrase that ends at that node may have a comma after its first n words.
// Few phrases have any, so this is kept out of the nodes. It can't go on the edges, because phrases
// share those.
pub type Commas = Set<(NodeId, Int)>

data Match { word_count: Size, ingredient: u32 }

pub fn pieces(trie: Trie, commas: Commas, tokens: [Token]) -> List<Piece> {
  var found = List<Piece>(), at = 0
  while at < tokens.size {
    token = tokens[at]
    if longest_match(trie, commas, tokens[at..]) is some(Match { word_count, ingredient }) {
      at += word_count
      found.push(Piece { start: token.start, end: tokens[at - 1].end, ingredient })
    } else {
      at += 1
      add_unknown(edit found, token)
    }
  }

  found
}

// Unknown words in a row make one stretch, even across a comma, which may be part of a name.
fn add_unknown(edit found: List<Piece>, token: Token) {
  if not found.is_empty() and found[found.size - 1].ingredient is none {
    found[found.size - 1].end = token.end
  } else {
    found.push(Piece { start: token.start, end: token.end, ingredient: none })
  }
}

// Returns the longest phrase that the tokens begin with.
fn longest_match(trie: Trie, commas: Commas, tokens: [Token]) -> Match? {
  var best: Match? = none, node = root, has_comma = false
  for at, token in tokens {
    id = token.id else break
    node = trie.child(node, id) else break
    if at > 0 and token.follows_comma { has_comma = true }

    ingredient = trie.ingredient(node) else continue
    if not has_comma or allows_commas(commas, node, tokens[..at + 1]) {
      best = Match { word_count: at + 1, ingredient }
    }
  }

  best
}

// Whether the phrase that ends at the node has a comma wherever these tokens have one between them.
fn allows_commas(commas: Commas, node: NodeId, tokens: [Token]) -> Bool {
  every at in 1..tokens.size { not tokens[at].follows_comma or commas.has((node, at)) }
}
