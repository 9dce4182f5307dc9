// Why the joined tokens are a reading of the words, and why a scan of them is true to the words.

part of joining

// The reading is right so far, and has just the first `count` words.
spec fn has_read(reading: [Word], label: [u8], words: [Word], count: Int) -> Bool {
  0 <= count <= words.size
    and are_in_order(reading)
    and (every whole in reading {
      count > 0 and whole.end <= words[count - 1].end and is_made_from(whole, label, words)
    })
    and every n in 0..count {
      any whole in reading { holds(whole, words[n]) }
    }
}

proof fn one_more_is_read(reading: [Word], label: [u8], words: [Word], first: Int, end: Int) {
  require are_in_order(words), has_read(reading, label, words, first), first < end <= words.size
  require every n in first + 1..end { is_broken(label, words[n - 1], words[n]) }
  claim has_read(reading + [joined_word(label, words[first..end])], label, words, end)
}

proof fn reading_gives_pieces(
  found: [Piece],
  trie: Trie,
  commas: Commas,
  label: [u8],
  words: [Word],
  reading: [Word],
) {
  require are_in_order(words), is_reading(reading, label, words)
  require every whole in reading {
    any piece in found { covers(piece, whole) }
  }

  require every piece in found {
    is_whole_words(piece, reading) and is_longest(piece, trie, commas, reading)
  }

  claim every word in words {
    any piece in found { covers(piece, word) }
  }

  claim every piece in found { is_true_to(piece, trie, commas, label, words) }
}
