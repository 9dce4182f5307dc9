// Scans a label's words for entries, with the pieces of broken words joined where a name needs it.
//
// A hyphen at the end of a line may be the name's own, as in "Coco-Glucoside". Only the dictionary
// can tell, so this tries each break both ways.

import ./hyphens { is_broken_before }
import ./id_table { Hash }
import ./matching { Commas, Piece, allows_commas }
import ./reading { Word }
import ./spelling { spelling_of }
import ./trie { NodeId, Trie, edge_hash, root, root_hash }
import ./words { Token }

pub fn pieces(
  trie: Trie,
  commas: Commas,
  label: Str,
  tokens: [Token],
  words: ProofOnly<List<Word>>,
) -> List<Piece> {
  if not any n in 1..tokens.size { is_broken_before(label, tokens, n) } {
    return matching.pieces(trie, commas, tokens, words)
  }

  joins = joins_of(trie, commas, label, tokens)
  var joined = List<Token>(), first = 0
  while first < tokens.size {
    var end = first + 1
    while end < tokens.size and joins[end] { end += 1 }

    joined.push(joined_token(trie, label, tokens[first..end]))
    first = end
  }

  matching.pieces(trie, commas, joined, words)
}

fn joined_token(trie: Trie, label: Str, row: [Token]) -> Token {
  if row.size == 1 { return row[0] }

  (key, hash) = trie.vocabulary.identify(spelling_of(text_of(label, row)))
  Token { ..row[0], key, hash, end: row[row.size - 1].end }
}

// The pieces are joined before they're spelled, since one may begin with the last one's accent.
fn text_of(label: Str, row: [Token]) -> Text {
  var text = ""
  for token in row { text.add(label[token.start..token.end]) }

  text
}

// Says of each token whether it's to be joined to the one before. The longest name settles that for
// the words that it has, and a broken word that's in no name is left in pieces.
pub fn joins_of(trie: Trie, commas: Commas, label: Str, tokens: [Token]) -> List<Bool> {
  var joins = List.filled_by(tokens.size, n => is_broken_before(label, tokens, n)), at = 0
  while at < tokens.size {
    name = longest_name(trie, commas, label, tokens[at..], joins[at..])
    for step in name { joins[at + step.first] = false }

    at += name.last()?.end else 1
    while at < tokens.size and joins[at] {
      joins[at] = false
      at += 1
    }
  }

  joins
}

// The tokens from `first` up to `end` make one word, which leads to `node`. It's the last of the
// `word_count` words that do, and `hash` is its edge's.
data Step { first: Size, end: Size, word_count: Size, node: NodeId, hash: Hash }

// Returns the words of the longest name that the tokens begin with, and that doesn't end inside a
// broken word. `breaks` says of each token whether it's a later piece of one.
//
// Longer words are tried first, so they win a tie. Only steps that the trie has are followed, so
// the dictionary limits the search, however many ways there are to join the pieces.
fn longest_name(
  trie: Trie,
  commas: Commas,
  label: Str,
  tokens: [Token],
  breaks: [Bool],
) -> List<Step> {
  var best = List<Step>(), path = List<Step>(), untried = List<Step>()
  start = Step { first: 0, end: 0, word_count: 0, node: root, hash: root_hash }
  add_steps(trie, label, tokens, breaks, start, edit untried)
  while untried.pop() is some(step) {
    path.truncate(step.word_count - 1)
    path.push(step)
    if step.end > (best.last()?.end else 0)
        and breaks.get(step.end) != true
        and trie.ingredient(step.node) is not none
        and allows_commas(commas, step.node, path.map(word => tokens[word.first])) {
      best = path
    }

    add_steps(trie, label, tokens, breaks, step, edit untried)
  }

  best
}

// Adds each step that can follow the last, from the shortest word to the longest.
fn add_steps(
  trie: Trie,
  label: Str,
  tokens: [Token],
  breaks: [Bool],
  last: Step,
  edit untried: List<Step>,
) {
  first = last.end
  token = tokens.get(first) else return
  var key = token.key, word_hash = token.hash, end = first + 1
  loop {
    hash = edge_hash(last.hash, word_hash)
    if trie.child(last.node, key, hash) is some(node) {
      untried.push(Step { first, end, word_count: last.word_count + 1, node, hash })
    }

    if breaks.get(end) != true { return }

    end += 1
    spelling = spelling_of(text_of(label, tokens[first..end]))

    // No further piece could make it a known word, and there may be a million of them.
    if spelling.size > trie.vocabulary.most_chunks { return }
    (key, word_hash) = trie.vocabulary.identify(spelling)
  }
}
