import ./vocabulary { chunks_of }

fn key_of(word: Str) -> Key { chunks_of(word)[0] }

test "edges that have the same hash are told apart by their parents and words" {
  var trie = Trie.new()
  (a, b) = (trie.intern_spelling(chunks_of("a")), trie.intern_spelling(chunks_of("b")))
  first = trie.add_child(root, a, 7)
  second = trie.add_child(first, b, 7)
  third = trie.add_child(first, a, 7)
  expect trie.child(root, key_of("a"), 7) == first and trie.child(root, key_of("b"), 7) is none
  expect trie.child(first, key_of("b"), 7) == second and trie.child(first, key_of("a"), 7) == third
}

// Of 6,000 random hashes, hardly any two would be alike, and none of 512 buckets would get 32.
test "paths that differ only a little are spread as well as random ones" {
  shape = each(0..5)
  var hashes = Set<Hash>(), buckets = [0; 512], hash = root_hash
  for n in 0..6000 {
    words: List<Text> = match shape {
      0 => ["{n}"]
      1 => ["00000000{n.zero_pad(8)}"]
      2 => ["peg", "{n / 80}", "{n % 80}"]
      3 => List.filled_by(4, place => "0000000{n / 10.pow(place) % 10}")
      else => ["a"]  // This one path just gets longer.
    }

    if shape < 4 { hash = root_hash }
    for word in words { hash = edge_hash(hash, key_of(word).hash()) }
    hashes.add(hash & hash_bits)
    buckets[Int((hash & hash_bits) >> 19)] += 1
  }

  expect hashes.size >= 5997 and buckets.all(count => count < 32)
}
