// Why a change to the trie leaves each phrase with its commas.

part of ingredients

proof fn growing_keeps_commas(before: Trie, after: Trie, commas: Commas) {
  require are_marked(before, commas), after.has_grown_from(before)
  claim are_marked(after, commas)
  claim every phrase: Phrase {
    every count: Int {
      allows_comma(after, commas, phrase, count) == allows_comma(before, commas, phrase, count)
    }
  }

  trie.nodes_are_phrases(before)
  prove every node: NodeId {
    if before.has(node) {
      after.has(node) and after.phrase(node) == before.phrase(node)
    }
  }
}

proof fn sweeping_keeps_commas(
  before: Trie,
  commas: Commas,
  after: Trie,
  moved: Commas,
  new_ids: [NodeId],
) {
  require are_marked(before, commas), after.is_swept_from(before, new_ids)
  require every node: NodeId {
    every count: Int {
      if commas.has((node, count)) {
        Int(node) < new_ids.size and moved.has((new_ids[Int(node)], count))
      }
    }
  }

  require every id: NodeId {
    every count: Int {
      if moved.has((id, count)) {
        any node: NodeId { commas.has((node, count)) and new_ids.get(Int(node)) == id }
      }
    }
  }

  claim are_marked(after, moved)
  claim every phrase: Phrase {
    every count: Int {
      allows_comma(after, moved, phrase, count) == allows_comma(before, commas, phrase, count)
    }
  }

  prove every node: NodeId {
    every count: Int {
      if commas.has((node, count)) {
        phrase = before.phrase(node)
        id = new_ids[Int(node)]
        before.node_of(phrase) == node
          and after.node_of(phrase) == id
          and after.has(id)
          and after.phrase(id) == phrase
          and after.ingredient_of(phrase) is not none
          and 1 <= count < phrase.size()
          and after.is_marked(phrase.first(count))
      }
    }
  } by {
    phrase = before.phrase(node)
    trie.beginnings_have_nodes(after, phrase, count)
  }
}

proof fn dividers_need_commas(dictionary: Dictionary, label: [u8], piece: Piece) {
  spec words = label_words(label)

  require matching.is_whole_words(piece, words),
    matching.is_longest(piece, dictionary.trie, dictionary.commas, words)

  claim dictionary.has_commas_at_dividers(label, piece)

  if piece.ingredient is none or not reading.is_one_to_a_line(label) { return }
  prove every at in piece.start..piece.end {
    if characters.has_divider_at(label, at) { dictionary.has_comma_around(words, piece, at) }
  } by {
    if characters.has_divider_at(label, at) { divider_needs_comma(dictionary, label, piece, at) }
  }
}

proof fn divider_needs_comma(dictionary: Dictionary, label: [u8], piece: Piece, at: Int) {
  spec words = label_words(label)

  require matching.is_whole_words(piece, words),
    matching.is_longest(piece, dictionary.trie, dictionary.commas, words)
  require piece.ingredient is not none, piece.start <= at < piece.end
  require reading.is_one_to_a_line(label), characters.has_divider_at(label, at)

  claim dictionary.has_comma_around(words, piece, at)

  first = words.find_where(word => word.start == piece.start) else return
  count = matching.longest_count(dictionary.trie, dictionary.commas, words[first..])
  last = first + count - 1
  passed = words[first..last + 1].find_where(word => at < word.end) else return
  next = first + passed
  reading.words_end_in_place(label, 0, true)
  prove reading.ends_in_place(label, words_of(label)[next].start, words_of(label)[next].end)
  prove first < next <= last and words[next - 1].end <= at < words[next].start
  prove dictionary.allows_comma(phrase_of(words[first..], last + 1 - first), next - first)
}
