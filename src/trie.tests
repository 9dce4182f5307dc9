test "a steady turnover of phrases needs no more nodes" {
  var trie = Trie.new()
  for word in 0..100 {
    child = trie.add_child(root, WordId(word))
    trie.remove_child(root, WordId(word), child)
  }

  expect trie.nodes.size == 2 and not trie.is_needed(root)
}
