// A trie over word ids. All of its edges are in one hash table, keyed by the parent node and the
// next word, so a node is the same few bytes however many children it has.
//
// An edge's hash is made from its parent's hash and its word's hash, and not from their ids. So
// the text alone says where each edge of a phrase is, and they can all be fetched at once.

part proofs/trie

import ./id_table { Hash, IdTable, hash_bits, no_id }
import ./reading { Word }
import ./vocabulary { Key, Vocabulary, WordId, is_spelling, word_hash }

pub type NodeId = distinct u32

pub const root = NodeId(no_id)
pub const root_hash: Hash = 0

// A node also stands for the edge that leads to it. `bits` has that edge's hash, with the flags
// below in the four bits that a Hash doesn't use. `ingredient` counts only if it `is_phrase`.
type Node { parent: NodeId, word: WordId, ingredient: u32 = 0, bits: u32 = 0 }

const is_phrase: u32 = 1 << 28
const has_children: u32 = 1 << 29

// Some phrase has, or once had, a comma after this node's word.
const precedes_comma: u32 = 1 << 30

// Nodes are only ever added, so each comes after its parent. `swept` drops those that aren't
// needed.
pub type Trie {
  pub readonly vocabulary: Vocabulary,
  nodes: List<Node>,
  edges: IdTable,
  pub readonly max_edges: Size,

  // The words that lead to each node.
  phrases: ProofOnly<List<Phrase>>,
}
  claim @nodes.size == @phrases.size and 1 <= @nodes.size <= @max_edges + 1 <= edge_limit + 1
  claim @phrases[0] == :empty and @nodes[0].parent == root and ingredient_in(@nodes[0]) is none
  claim are_distinct(@phrases)
  claim are_linked(@nodes, @phrases, @vocabulary)
  claim are_indexed(@phrases, @edges)

// Every node but the root has one edge that leads to it.
pub const edge_limit = Int(u32.max_value()) - 1

pub fn Trie.new(max_edges: Size = edge_limit) -> Trie {
  require max_edges <= edge_limit
  claim result.phrases == [Phrase.empty] and result.max_edges == max_edges

  nodes: List<Node> = [Node { parent: root, word: 0 }]
  Trie {
    vocabulary: Vocabulary.new(),
    nodes,
    edges: IdTable.new(0),
    max_edges,
    phrases: proof_only([Phrase.empty]),
  }
}

pub fn Trie.edge_count(self) -> Int { @nodes.size - 1 }

pub fn Trie.has_room_for(self, more_edges: Int) -> Bool { more_edges <= @max_edges - @edge_count() }

pub inline fn edge_hash(parent: Hash, word: Hash) -> Hash { parent *% 0x9e37_79b5 +% word }

// Starts loading the edge that has this hash.
pub inline fn Trie.prefetch(self, hash: Hash) { @edges.prefetch(hash) }

// `hash` is the hash of the edge that's wanted.
pub inline fn Trie.child(self, parent: NodeId, key: Key, hash: Hash) -> NodeId? {
  claim every phrase: Phrase {
    if @is_step(parent, key, phrase) and hash == phrase.hash() { result == @node_of(phrase) }
  }

  proof steps_are_edges(self, parent, key)

  // Most phrases end at a leaf, and this saves a search that would find nothing.
  if @nodes[Int(parent)].bits & has_children == 0 { return none }

  found = try @edges.find(hash, id => {
    node = @nodes[Int(id)]
    id != no_id and node.parent == parent and @vocabulary.key(node.word) == key
  })

  NodeId(found)
}

// Returns the node that an edge with this hash probably leads to, or else the root.
pub inline fn Trie.guess(self, hash: Hash) -> NodeId {
  id = @edges.guess(hash)
  @nodes.prefetch(Int(id))
  NodeId(id)
}

pub inline fn Trie.parent(self, id: NodeId) -> NodeId { @nodes[Int(id)].parent }

pub inline fn Trie.prefetch_node(self, id: NodeId) { @nodes.prefetch(Int(id)) }

// The key of the word that leads to a node.
pub inline fn Trie.key(self, id: NodeId) -> Key { @vocabulary.key(@nodes[Int(id)].word) }

// Returns the node's ingredient, unless a longer phrase might go on from it across a comma.
pub inline fn Trie.ingredient_before_comma(self, id: NodeId) -> u32? {
  claim if result is some(ingredient) {
    @has(id)
      and id != root
      and @state(@phrase(id)) == NodeState { node: id, ingredient, precedes_comma: false }
  }

  node = @nodes[Int(id)]
  if id != root and node.bits & (is_phrase | precedes_comma) == is_phrase {
    node.ingredient
  } else {
    none
  }
}

pub inline fn Trie.may_precede_comma(self, id: NodeId) -> Bool {
  claim @has(id) and result == @state(@phrase(id))?.precedes_comma

  @nodes[Int(id)].bits & precedes_comma != 0
}

pub fn Trie.mark_comma_after(edit self, id: NodeId) {
  claim @has_nodes_of(old self)
  claim every phrase: Phrase {
    @state(phrase)
      == if (old self).state(phrase) is some(state) and state.node == id {
        NodeState { ..state, precedes_comma: true }
      } else {
        (old self).state(phrase)
      }
  }

  @nodes[Int(id)].bits |= precedes_comma
  proof flags_are_apart((old @nodes)[Int(id)], Int(id), none)
  proof flags_keep_links(old @nodes, Int(id), @nodes[Int(id)], @phrases, @vocabulary)
}

pub inline fn Trie.ingredient(self, id: NodeId) -> u32? {
  claim @has(id) and result == @ingredient_of(@phrase(id))

  node = @nodes[Int(id)]
  if node.bits & is_phrase == 0 { none } else { node.ingredient }
}

pub inline fn Trie.set_ingredient(edit self, id: NodeId, ingredient: u32?) {
  proved require id != root
  claim @has_nodes_of(old self)
  claim every phrase: Phrase {
    @state(phrase)
      == if (old self).state(phrase) is some(state) and state.node == id {
        NodeState { ..state, ingredient }
      } else {
        (old self).state(phrase)
      }
  }

  edit node = @nodes[Int(id)]
  node.ingredient = ingredient else 0
  node.bits = if ingredient is none { node.bits & ~is_phrase } else { node.bits | is_phrase }
  proof flags_are_apart((old @nodes)[Int(id)], Int(id), ingredient)
  proof flags_keep_links(old @nodes, Int(id), @nodes[Int(id)], @phrases, @vocabulary)
}

// Returns a word's id, which is good until the next word is interned.
pub inline fn Trie.intern(edit self, key: Key, hash: Hash) -> WordId {
  proved require @vocabulary.knows(key) and hash == word_hash(@vocabulary.spelled(key))
  claim @vocabulary.has(result) and @vocabulary.word(result) == (old @vocabulary).spelled(key)
  claim @has_nodes_of(old self) and @has_states_of(old self)

  if not @vocabulary.has_room() { @grow_vocabulary() }
  word = @vocabulary.intern(key, hash)
  word
}

pub fn Trie.intern_spelling(edit self, spelling: [Key]) -> WordId {
  proved require is_spelling(spelling)
  claim @vocabulary.has(result) and @vocabulary.word(result) == spelling
  claim @has_nodes_of(old self) and @has_states_of(old self)

  if not @vocabulary.has_room() { @grow_vocabulary() }
  word = @vocabulary.intern_spelling(spelling)
  word
}

fn Trie.grow_vocabulary(edit self) {
  claim @has_nodes_of(old self) and @has_states_of(old self)

  new_ids = @vocabulary.grow()
  for edit node in @nodes { node.word = new_ids[Int(node.word)] }
}

// Adds a child that the parent doesn't have yet. `hash` is the new edge's.
pub inline fn Trie.add_child(edit self, parent: NodeId, word: WordId, hash: Hash) -> NodeId {
  spec added = Phrase.then((old self).phrase(parent), (old @vocabulary).word(word))

  require @has_room_for(1)
  proved require @has(parent) and @vocabulary.has(word) and @node_of(added) is none
  proved require hash & hash_bits == added.hash() & hash_bits
  claim @phrases == old @phrases + [added] and Int(result) == old @phrases.size
  claim @max_edges == old @max_edges and identical(@vocabulary, old @vocabulary)
  claim every phrase: Phrase {
    @state(phrase)
      == if phrase == added {
        NodeState { node: result, ingredient: none, precedes_comma: false }
      } else {
        (old self).state(phrase)
      }
  }

  id = u32(@nodes.size)
  if not @edges.has_room_for(id) { @grow() }
  @edges.insert(hash, id)
  proof child_keeps_links(@nodes, @phrases, @vocabulary, parent, word, hash)
  proof pushing_keeps_places(@phrases, added)
  @nodes.push(Node { parent, word, bits: hash & hash_bits })
  @nodes[Int(parent)].bits |= has_children
  proof a_child_changes_no_state((old @nodes)[Int(parent)], Int(parent))
  @phrases = proof_only(@phrases + [added])
  NodeId(id)
}

simd fn Trie.grow(edit self) {
  claim identical(self, Trie { ..old self, edges: @edges })

  @edges = IdTable.new(0)  // The old table is freed first, so that its memory can be reused.
  @edges = IdTable.new(u32(@nodes.size))
  for id in 1..@nodes.size {
    invariant every done in 1..id { @edges.holds(@phrases[done].hash() & hash_bits, u32(done)) }

    if @nodes.get(id + 24) is some(later) { @edges.prefetch(later.bits) }
    @edges.insert(@nodes[id].bits, u32(id))
  }
}

// Returns a trie of just the nodes and words that phrases need, and the id that each of those nodes
// has there.
pub simd fn Trie.swept(self) -> (Trie, List<NodeId>) {
  claim result.0.is_swept_from(self, result.1)

  is_needed = @needed_nodes()
  var kept = Trie.new(@max_edges), new_ids = List.filled(@nodes.size, root)
  kept.edges = IdTable.new(u32(is_needed.count(needed => needed)))
  for id in 1..@nodes.size {
    invariant kept.max_edges == @max_edges and new_ids.size == @nodes.size and new_ids[0] == root
    invariant every phrase: Phrase {
      if phrase != :empty {
        kept.state(phrase)
          == if @state(phrase) is some(state)
              and Int(state.node) < id
              and is_needed[Int(state.node)] {
                NodeState { ..state, node: new_ids[Int(state.node)] }
              } else {
                none
              }
      }
    }

    if @nodes.get(id + 24) is some(later) and is_needed[id + 24] {
      kept.prefetch(later.bits)
      @vocabulary.prefetch_key(later.word)
    }

    if not is_needed[id] { continue }

    parent = @nodes[id].parent
    proof node_follows_parent(self, NodeId(id))
    prove @node_of(@phrases[id]) == NodeId(id) and @node_of(@phrase(parent)) == parent
    prove kept.node_of(@phrase(parent)) == new_ids[Int(parent)]
    new_ids[id] = kept.add_copy(self, NodeId(id), new_ids[Int(parent)])
  }

  (kept, new_ids)
}

// Says which nodes are phrases or lead to one.
inline fn Trie.needed_nodes(self) -> List<Bool> {
  claim result.size == @nodes.size
  claim every id, node in @nodes {
    if ingredient_in(node) is not none { result[id] }
  }

  claim every id in 1..@nodes.size {
    if result[id] { result.get(Int(@nodes[id].parent)) == true }
  }

  var is_needed = @nodes.map(node => node.bits & is_phrase != 0)
  for id, node in reverse @nodes { is_needed[Int(node.parent)] |= is_needed[id] }

  is_needed
}

// Adds a copy of another trie's node, below the copy of its parent.
inline fn Trie.add_copy(edit self, source: Trie, id: NodeId, parent: NodeId) -> NodeId {
  spec copied = source.phrase(id)

  proved require source.has(id) and id != root and @node_of(copied) is none
  proved require @node_of(source.phrase(source.parent_of(id))) == parent
  claim @max_edges == old @max_edges
  claim every phrase: Phrase {
    @state(phrase)
      == if phrase == copied and source.state(copied) is some(state) {
        NodeState { ..state, node: result }
      } else {
        (old self).state(phrase)
      }
  }

  proof unfold are_linked(source.nodes, source.phrases, source.vocabulary)
  node = source.nodes[Int(id)]
  prove source.state(copied) == state_in(node, Int(id))
  word = @intern_spelling(source.vocabulary.spelling(node.word))
  prove copied == :then(@phrase(parent), @vocabulary.word(word))
  added = @add_child(parent, word, node.bits)
  @set_ingredient(added, source.ingredient(id))
  if node.bits & precedes_comma != 0 { @mark_comma_after(added) }
  added
}

// The claims are written in these terms.

// A run of words, each given by its spelling.
pub spec type Phrase = empty | then(Phrase, List<Key>)

// The phrase that the first `count` of these words make.
pub spec fn phrase_of(words: [Word], count: Int) -> Phrase {
  opaque

  claim result.size() == if 0 < count <= words.size { count } else { 0 }

  if count <= 0 or count > words.size { return :empty }
  :then(phrase_of(words, count - 1), words[count - 1].spelling)
}

pub spec fn Phrase.size(self) -> Int {
  claim result >= 0

  if self is :then(before, _) { before.size() + 1 } else { 0 }
}

// The phrase's first `count` words.
pub spec fn Phrase.first(self, count: Int) -> Phrase {
  opaque
  if self is :then(before, _) and count < @size() { before.first(count) } else { self }
}

// The hash of the edge for the phrase's last word.
pub spec fn Phrase.hash(self) -> Hash {
  opaque
  match self {
    :empty => root_hash
    :then(before, word) => edge_hash(before.hash(), word_hash(word))
  }
}

// What a trie has for a phrase that leads to one of its nodes.
pub spec data NodeState { node: NodeId, ingredient: u32?, precedes_comma: Bool }

pub spec fn Trie.state(self, phrase: Phrase) -> NodeState? {
  id = try place_of(@phrases, phrase)
  state_in(@nodes[id], id)
}

pub spec fn Trie.node_of(self, phrase: Phrase) -> NodeId? { @state(phrase)?.node }

pub spec fn Trie.ingredient_of(self, phrase: Phrase) -> u32? { (try @state(phrase)).ingredient }

pub spec fn Trie.is_marked(self, phrase: Phrase) -> Bool {
  @state(phrase) is some(state) and state.precedes_comma
}

pub spec fn Trie.has(self, id: NodeId) -> Bool { Int(id) < @phrases.size }

pub spec fn Trie.phrase(self, id: NodeId) -> Phrase { @phrases.get(Int(id)) else :empty }

pub spec fn Trie.parent_of(self, id: NodeId) -> NodeId { @nodes.get(Int(id))?.parent else root }

pub spec fn Trie.key_of(self, id: NodeId) -> Key {
  @vocabulary.key_of(@nodes.get(Int(id))?.word else 0)
}

// The phrase is the parent's, and then a word that has this key.
pub spec fn Trie.is_step(self, parent: NodeId, key: Key, phrase: Phrase) -> Bool {
  phrase is :then(before, word)
    and @has(parent)
    and before == @phrase(parent)
    and @vocabulary.identifies(key, word_hash(word), word)
}

// The same nodes stand for the same phrases, and no word's key has changed.
pub spec fn Trie.has_nodes_of(self, earlier: Trie) -> Bool {
  @phrases == earlier.phrases
    and @max_edges == earlier.max_edges
    and @vocabulary.has_keys_of(earlier.vocabulary)
}

// No node, ingredient or mark of the earlier trie has been lost.
pub spec fn Trie.has_grown_from(self, earlier: Trie) -> Bool {
  @max_edges == earlier.max_edges and every phrase: Phrase {
    if earlier.state(phrase) is some(before) {
      @state(phrase) is some(now)
        and now.node == before.node
        and (before.ingredient is none or now.ingredient is not none)
        and (now.precedes_comma or not before.precedes_comma)
    }
  }
}

// Every phrase names what it did, and each node that's left has its mark and its new id.
pub spec fn Trie.is_swept_from(self, earlier: Trie, new_ids: [NodeId]) -> Bool {
  @max_edges == earlier.max_edges
    and new_ids.size == earlier.phrases.size
    and (every phrase: Phrase { @ingredient_of(phrase) == earlier.ingredient_of(phrase) })
    and every phrase: Phrase {
      if phrase != :empty and @state(phrase) is some(moved) {
        earlier.state(phrase) is some(state)
          and moved == NodeState { ..state, node: new_ids[Int(state.node)] }
      }
    }
}

pub spec fn Trie.lacks_room_for(self, more_edges: Int) -> Bool {
  @nodes.size - 1 + more_edges > @max_edges
}

pub spec fn Trie.has_states_of(self, earlier: Trie) -> Bool {
  every phrase: Phrase { @state(phrase) == earlier.state(phrase) }
}

spec fn state_in(node: Node, id: Int) -> NodeState {
  opaque

  claim result.node == NodeId(u32.wrap(id))

  NodeState {
    node: NodeId(u32.wrap(id)),
    ingredient: ingredient_in(node),
    precedes_comma: has_flag(node, precedes_comma),
  }
}

spec fn has_flag(node: Node, flag: u32) -> Bool { node.bits & flag != 0 }

spec fn ingredient_in(node: Node) -> u32? {
  if has_flag(node, is_phrase) { node.ingredient } else { none }
}

spec fn place_of(phrases: [Phrase], phrase: Phrase) -> Int? {
  opaque

  claim if result is some(at) { 0 <= at < phrases.size and phrases[at] == phrase }
  claim if result is none {
    every other in phrases { other != phrase }
  }

  phrases.find_where(other => other == phrase)
}

spec fn are_distinct(phrases: [Phrase]) -> Bool {
  every at, phrase in phrases { place_of(phrases, phrase) == at }
}

// Each node's phrase is its parent's and then its own word, and its bits agree with that.
spec fn are_linked(nodes: [Node], phrases: [Phrase], vocabulary: Vocabulary) -> Bool {
  opaque
  nodes.size == phrases.size and every id in 1..nodes.size {
    Node { parent, word, bits, .. } = nodes[id]
    Int(parent) < id
      and has_flag(nodes[Int(parent)], has_children)
      and vocabulary.has(word)
      and phrases[id] == :then(phrases[Int(parent)], vocabulary.word(word))
      and bits & hash_bits == phrases[id].hash() & hash_bits
  }
}

spec fn are_indexed(phrases: [Phrase], edges: IdTable) -> Bool {
  opaque
  phrases.size <= edge_limit + 1
    and every id in 1..phrases.size { edges.holds(phrases[id].hash() & hash_bits, u32(id)) }
}
