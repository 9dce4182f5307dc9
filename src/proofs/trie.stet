// Lemmas about the trie.

part of trie

pub proof fn one_more_word(words: [Word], count: Int) {
  require 0 <= count < words.size

  spec before = phrase_of(words, count)
  claim phrase_of(words, count + 1) == :then(before, words[count].spelling)
  claim phrase_of(words, count + 1).hash()
    == edge_hash(before.hash(), word_hash(words[count].spelling))
}

pub proof fn no_words_lead_to_root(trie: Trie, words: [Word]) {
  claim phrase_of(words, 0) == :empty and phrase_of(words, 0).hash() == root_hash
  claim trie.node_of(:empty) == root and trie.ingredient_of(:empty) is none
}

pub proof fn first_words(words: [Word], count: Int, fewer: Int) {
  require 0 <= fewer <= count <= words.size
  decreases count
  claim phrase_of(words, count).first(fewer) == phrase_of(words, fewer)

  if fewer < count { first_words(words, count - 1, fewer) }
}

pub proof fn spellings_make_phrase(words: [Word], others: [Word], count: Int) {
  require 0 <= count <= words.size, words.size == others.size
  require every at, word in words { word.spelling == others[at].spelling }
  decreases count
  claim phrase_of(words, count) == phrase_of(others, count)

  if count > 0 { spellings_make_phrase(words, others, count - 1) }
}

// A trie that has a phrase has each of its beginnings.
pub proof fn beginnings_have_nodes(trie: Trie, phrase: Phrase, count: Int) {
  require trie.node_of(phrase) is not none
  decreases phrase.size()
  claim trie.node_of(phrase.first(count)) is not none
  claim if 0 <= count <= phrase.size() { phrase.first(count).size() == count }

  if phrase is :then(before, _) and trie.node_of(phrase) is some(node) {
    beginnings_have_nodes(trie, before, count)
  }
}

// Where the trie lacks the first few words, it lacks any more of them.
pub proof fn dead_end(trie: Trie, words: [Word], count: Int) {
  require 0 <= count <= words.size, trie.node_of(phrase_of(words, count)) is none
  claim every more in count..words.size + 1 { trie.node_of(phrase_of(words, more)) is none }
}

// Each node stands for one phrase, and each phrase has at most one node.
pub proof fn nodes_are_phrases(trie: Trie) {
  claim every id: NodeId {
    if trie.has(id) { trie.node_of(trie.phrase(id)) == id }
  }

  claim every phrase: Phrase {
    if trie.node_of(phrase) is some(id) { trie.has(id) and trie.phrase(id) == phrase }
  }
}

// A node that has a word's key stands for its parent's phrase and then that word.
pub proof fn key_says_word(trie: Trie, id: NodeId, key: Key, hash: Hash, word: [Key]) {
  require trie.has(id),
    id != root,
    trie.key_of(id) == key,
    trie.vocabulary.identifies(key, hash, word)
  claim trie.phrase(id) == :then(trie.phrase(trie.parent_of(id)), word)

  unfold are_linked(trie.nodes, trie.phrases, trie.vocabulary)
}

pub proof fn node_follows_parent(trie: Trie, id: NodeId) {
  require trie.has(id), id != root
  claim Int(trie.parent_of(id)) < Int(id)
  claim trie.phrase(id) is :then(before, _) and before == trie.phrase(trie.parent_of(id))
}

// A node is a parent's child by some key just if it stands for that step's phrase.
proof fn steps_are_edges(trie: Trie, parent: NodeId, key: Key) {
  claim every phrase: Phrase {
    if trie.is_step(parent, key, phrase) {
      every id in 1..trie.nodes.size {
        (trie.phrases[id] == phrase)
          == (trie.nodes[id].parent == parent
            and trie.vocabulary.key_of(trie.nodes[id].word) == key)
      }
    }
  } by {
    unfold are_linked(trie.nodes, trie.phrases, trie.vocabulary)
  }

  claim every id in 1..trie.nodes.size {
    trie.edges.holds(trie.phrases[id].hash() & hash_bits, u32(id))
      and Int(trie.nodes[id].parent) < id
      and trie.vocabulary.has(trie.nodes[id].word)
      and has_flag(trie.nodes[Int(trie.nodes[id].parent)], has_children)
  }
}

proof fn flags_keep_links(
  nodes: [Node],
  id: Int,
  node: Node,
  phrases: [Phrase],
  vocabulary: Vocabulary,
) {
  require are_linked(nodes, phrases, vocabulary), 0 <= id < nodes.size
  require node.parent == nodes[id].parent, node.word == nodes[id].word
  require node.bits & hash_bits == nodes[id].bits & hash_bits
  require has_flag(node, has_children) or not has_flag(nodes[id], has_children)
  claim are_linked(nodes.with_item_at(id, node), phrases, vocabulary)
}

proof fn child_keeps_links(
  nodes: [Node],
  phrases: [Phrase],
  vocabulary: Vocabulary,
  parent: NodeId,
  word: WordId,
  hash: Hash,
) {
  require are_linked(nodes, phrases, vocabulary),
    Int(parent) < nodes.size == phrases.size,
    vocabulary.has(word)

  spec added = Phrase.then(phrases[Int(parent)], vocabulary.word(word))
  spec marked = Node { ..nodes[Int(parent)], bits: nodes[Int(parent)].bits | has_children }
  spec child = Node { parent, word, bits: hash & hash_bits }

  require hash & hash_bits == added.hash() & hash_bits

  claim are_linked(
    (nodes + [child]).with_item_at(Int(parent), marked),
    phrases + [added],
    vocabulary,
  )

  flags_keep_links(nodes, Int(parent), marked, phrases, vocabulary)
  prove has_flag(marked, has_children) and child.bits & hash_bits == hash & hash_bits
}

proof fn pushing_keeps_places(phrases: [Phrase], added: Phrase) {
  require are_distinct(phrases), place_of(phrases, added) is none
  claim are_distinct(phrases + [added])
  claim every phrase: Phrase {
    place_of(phrases + [added], phrase)
      == if phrase == added { phrases.size } else { place_of(phrases, phrase) }
  }
}

proof fn a_child_changes_no_state(node: Node, id: Int) {
  spec marked = Node { ..node, bits: node.bits | has_children }
  claim state_in(marked, id) == state_in(node, id)
}

// Marking a comma or setting an ingredient changes nothing else of a node's state.
proof fn flags_are_apart(node: Node, id: Int, ingredient: u32?) {
  spec state = state_in(node, id)
  spec bits = if ingredient is none { node.bits & ~is_phrase } else { node.bits | is_phrase }
  claim state_in(Node { ..node, bits: node.bits | precedes_comma }, id)
    == NodeState { ..state, precedes_comma: true }
  claim state_in(Node { ..node, ingredient: ingredient else 0, bits }, id)
    == NodeState { ..state, ingredient }

  prove (node.bits | precedes_comma) & is_phrase == node.bits & is_phrase by bits
  prove bits & precedes_comma == node.bits & precedes_comma by bits
}
