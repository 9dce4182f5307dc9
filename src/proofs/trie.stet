// Lemmas about the trie.

part of trie

pub proof fn node_follows_parent(trie: Trie, id: NodeId) {
  require trie.has(id), id != root
  claim Int(trie.parent_of(id)) < Int(id)
  claim trie.phrase(id) is :then(before, _) and before == trie.phrase(trie.parent_of(id))

  unfold are_linked(trie.nodes, trie.phrases, trie.vocabulary)
}

// A node is a parent's child by some key just if it stands for that step's phrase.
proof fn steps_are_edges(trie: Trie, parent: NodeId, key: Key) {
  claim every phrase: Phrase {
    if trie.is_step(parent, key, phrase) {
      every id in 1..trie.nodes.size {
        (trie.phrases[id] == phrase)
          == (trie.nodes[id].parent == parent
            and trie.vocabulary.key_of(trie.nodes[id].word) == key)
      }
    }
  } by {
    unfold are_linked(trie.nodes, trie.phrases, trie.vocabulary)
    if phrase is :then(_, word) {
      prove every id in 1..trie.nodes.size {
        (trie.vocabulary.key_of(trie.nodes[id].word) == key)
          == (trie.vocabulary.word(trie.nodes[id].word) == word)
      } by {
        keys_tell_words_apart(trie.vocabulary, key, word_hash(word), word, trie.nodes[id].word)
      }
    }
  }

  claim every id in 1..trie.nodes.size {
    trie.edges.holds(trie.phrases[id].hash() & hash_bits, u32(id))
      and Int(trie.nodes[id].parent) < id
      and trie.vocabulary.has(trie.nodes[id].word)
      and has_flag(trie.nodes[Int(trie.nodes[id].parent)], has_children)
  } by {
    unfold are_linked(trie.nodes, trie.phrases, trie.vocabulary)
    unfold are_indexed(trie.phrases, trie.edges)
  }
}

proof fn flags_keep_links(
  nodes: [Node],
  id: Int,
  node: Node,
  phrases: [Phrase],
  vocabulary: Vocabulary,
) {
  require are_linked(nodes, phrases, vocabulary), 0 <= id < nodes.size
  require node.parent == nodes[id].parent, node.word == nodes[id].word
  require node.bits & hash_bits == nodes[id].bits & hash_bits
  require has_flag(node, has_children) or not has_flag(nodes[id], has_children)
  claim are_linked(nodes.with_item_at(id, node), phrases, vocabulary)

  unfold are_linked(nodes, phrases, vocabulary)
  unfold are_linked(nodes.with_item_at(id, node), phrases, vocabulary)
}

proof fn more_words_keep_links(
  nodes: [Node],
  phrases: [Phrase],
  before: Vocabulary,
  after: Vocabulary,
) {
  require are_linked(nodes, phrases, before), after.extends(before)
  claim are_linked(nodes, phrases, after)

  unfold are_linked(nodes, phrases, before)
  unfold are_linked(nodes, phrases, after)
}

proof fn child_keeps_links(
  nodes: [Node],
  phrases: [Phrase],
  vocabulary: Vocabulary,
  parent: NodeId,
  word: WordId,
  hash: Hash,
) {
  require are_linked(nodes, phrases, vocabulary),
    Int(parent) < nodes.size == phrases.size,
    vocabulary.has(word)

  spec added = Phrase.then(phrases[Int(parent)], vocabulary.word(word))
  spec marked = Node { ..nodes[Int(parent)], bits: nodes[Int(parent)].bits | has_children }
  spec child = Node { parent, word, bits: hash & hash_bits }

  require hash & hash_bits == added.hash() & hash_bits

  claim are_linked(
    (nodes + [child]).with_item_at(Int(parent), marked),
    phrases + [added],
    vocabulary,
  )

  flags_keep_links(nodes, Int(parent), marked, phrases, vocabulary)
  prove has_flag(marked, has_children) and child.bits & hash_bits == hash & hash_bits
  unfold are_linked(nodes.with_item_at(Int(parent), marked), phrases, vocabulary)
  unfold are_linked(
    (nodes + [child]).with_item_at(Int(parent), marked),
    phrases + [added],
    vocabulary,
  )
}

proof fn pushing_keeps_places(phrases: [Phrase], added: Phrase) {
  require are_distinct(phrases), place_of(phrases, added) is none
  claim are_distinct(phrases + [added])
  claim every phrase: Phrase {
    place_of(phrases + [added], phrase)
      == if phrase == added { phrases.size } else { place_of(phrases, phrase) }
  }
}

proof fn a_child_changes_no_entry(node: Node, id: Int) {
  spec marked = Node { ..node, bits: node.bits | has_children }
  claim entry_in(marked, id) == entry_in(node, id)

  prove marked.bits & is_phrase == node.bits & is_phrase by bits
  prove marked.bits & precedes_comma == node.bits & precedes_comma by bits
  unfold entry_in(marked, id)
  unfold entry_in(node, id)
}
