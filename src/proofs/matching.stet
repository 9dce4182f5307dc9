// Why each piece is the longest, and why the pieces leave no word out.

part of matching

// Where the trie has no mark, no phrase goes on across a comma.
proof fn no_phrase_crosses(trie: Trie, commas: Commas, words: [Word], at: Int) {
  require are_marked(trie, commas), 1 <= at < words.size, words[at].follows_comma
  require not trie.is_marked(phrase_of(words, at))
  claim every n in at + 1..words.size + 1 { named_by(trie, commas, words, n) is none } by {
    first_words(words, n, at)
  }
}

proof fn no_phrase_goes_on(trie: Trie, commas: Commas, words: [Word], count: Int) {
  require 0 <= count <= words.size, trie.node_of(phrase_of(words, count)) is none
  claim every n in count..words.size + 1 { named_by(trie, commas, words, n) is none } by {
    dead_end(trie, words, count)
  }
}

spec fn has_its_commas(commas: Commas, node: NodeId, tokens: [Token]) -> Bool {
  opaque
  every at in 1..tokens.size { not tokens[at].follows_comma or commas.has((node, at)) }
}

proof fn commas_decide(
  trie: Trie,
  commas: Commas,
  tokens: [Token],
  words: [Word],
  count: Int,
  node: NodeId,
) {
  require stand_for(tokens, words, trie.vocabulary), 0 <= count <= words.size
  require trie.node_of(phrase_of(words, count)) == node
  claim named_by(trie, commas, words, count)
    == if has_its_commas(commas, node, tokens[..count]) {
      trie.ingredient_of(trie.phrase(node))
    } else {
      none
    }
}

// An item that's exactly one phrase is the longest match, if no phrase goes on from it across a
// comma. The batch begins at `first`, and the item at `start` within it.
proof fn item_is_longest(
  trie: Trie,
  commas: Commas,
  tokens: [Token],
  words: [Word],
  first: Int,
  start: Int,
  at: Int,
  item: Guess,
  ingredient: u32,
) {
  require stand_for(tokens, words, trie.vocabulary),
    are_marked(trie, commas),
    0 <= first <= tokens.size

  spec batched = tokens[first..][..min(tokens.size - first, batch_size)]

  require is_item(batched, start, item.end), ends_item(tokens[first..], item.end)
  require first + start <= at < first + item.end, tokens[at].follows_comma
  require item.node != root, is_right(item, trie, batched)
  require trie.ingredient_of(trie.phrase(item.node)) == ingredient,
    not trie.is_marked(trie.phrase(item.node))

  claim longest_count(trie, commas, words[at..]) == first + item.end - at
  claim named_by(trie, commas, words[at..], first + item.end - at) == ingredient

  rest = words[at..]
  count = item.end - start
  right_guess_is_phrase(item, trie, batched, start, rest)

  prove named_by(trie, commas, rest, count) == ingredient

  if count < rest.size { no_phrase_crosses(trie, commas, rest, count) }
}

// The pieces are right, and have just the words before `at`.
spec fn has_grouped(found: [Piece], trie: Trie, commas: Commas, words: [Word], at: Int) -> Bool {
  opaque

  claim if result { 0 <= at <= words.size }

  0 <= at <= words.size
    and are_apart(found)
    and are_joined(found)
    and (if at == 0 { found.is_empty() } else { found.last()?.end == words[at - 1].end })
    and (every j in 0..at {
      any piece in found { covers(piece, words[j]) }
    })
    and every piece in found {
      is_whole_words(piece, words) and is_longest(piece, trie, commas, words)
    }
}

proof fn ingredient_is_grouped(
  found: [Piece],
  trie: Trie,
  commas: Commas,
  words: [Word],
  at: Int,
  piece: Piece,
) {
  require has_grouped(found, trie, commas, words, at), are_in_order(words), at < words.size

  spec count = longest_count(trie, commas, words[at..])

  require count > 0, piece.ingredient == named_by(trie, commas, words[at..], count)
  require piece.start == words[at].start, piece.end == words[at + count - 1].end

  claim has_grouped(found + [piece], trie, commas, words, at + count)
}

spec fn with_unknown(found: [Piece], token: Token) -> [Piece] {
  if found.last() is some(last) and last.ingredient is none {
    found.with_item_at(found.size - 1, Piece { ..last, end: token.end })
  } else {
    found + [Piece { start: token.start, end: token.end, ingredient: none }]
  }
}

pub proof fn whole_phrase_is_one_piece(found: [Piece], trie: Trie, commas: Commas, words: [Word]) {
  spec phrase = phrase_of(words, words.size)

  require words.size > 0, are_in_order(words), trie.ingredient_of(phrase) is not none
  require every at in 1..words.size {
    if words[at].follows_comma { allows_comma(trie, commas, phrase, at) }
  }

  require are_apart(found), any piece in found { covers(piece, words[0]) }
  require every piece in found {
    is_whole_words(piece, words) and is_longest(piece, trie, commas, words)
  }

  claim found.size == 1 and found[0].ingredient == trie.ingredient_of(phrase)

  prove named_by(trie, commas, words, words.size) == trie.ingredient_of(phrase)

  prove longest_count(trie, commas, words) == words.size
}
