import ./spelling { spelling_of }
import ./words { tokens }

fn tokens_of(trie: Trie, text: Str) -> List<Token> { tokens(text, trie.vocabulary) }

fn find_items(trie: Trie, tokens: [Token]) -> List<Guess> {
  var batch = Batch.new()
  batch.fill(trie, tokens)
  copy batch.items()
}

fn add_path(edit trie: Trie, phrase: Str) -> List<NodeId> {
  var node = root, hash = root_hash
  tokens_of(trie, phrase).map(token => {
    hash = edge_hash(hash, token.hash)
    word = trie.intern_spelling(spelling_of(phrase[token.start..token.end]))
    node = trie.add_child(node, word, hash)
    node
  })
}

test "an item leads to a node just if its words are that node's whole path" {
  var trie = Trie.new()
  path = add_path(edit trie, "a b c")
  items = find_items(trie, tokens_of(trie, "a b c, b c; a b, a b c d, a, x"))
  expect items.map(item => item.node) == [path[2], root, path[1], root, path[0], root]
  expect items.map(item => item.end) == [3, 5, 7, 11, 12, 13]
}

test "a guess whose words are others, or too many or too few, is thrown out" {
  var trie = Trie.new()
  path = add_path(edit trie, "a a")
  (one, two) = (tokens_of(trie, "a")[0], tokens_of(trie, "b")[0])
  pair_hash = edge_hash(one.hash, one.hash)
  (next_one, next_two) =
    (Token { ..one, follows_comma: false }, Token { ..two, follows_comma: false })
  forged: List<Token> = each(
    [Token { ..two, hash: one.hash }],
    [Token { ..two, hash: one.hash }, next_one],
    [one, Token { ..next_two, hash: one.hash }],
    [Token { ..one, hash: pair_hash }],
    [Token { ..one, hash: 0 }, next_one],
    [Token { ..one, hash: 0 }, Token { ..next_one, hash: one.hash }, next_one],
  )

  honest = [one, next_one]
  expect find_items(trie, honest + forged + honest).map(item => item.node)
    == [path[1], root, path[1]]
}
