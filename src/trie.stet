// A trie over word ids. All of its edges are in one hash table, keyed by the parent node and the
// next word, so a node is the same few bytes however many children it has.
//
// An edge's hash is made from its parent's hash and its word's hash, and not from their ids. So
// the text alone says where each edge of a phrase is, and they can all be fetched at once.

import ./id_table { Hash, IdTable, hash_bits, no_id }
import ./vocabulary { Key, Vocabulary, WordId }

pub type NodeId = distinct u32

pub const root = NodeId(no_id)
pub const root_hash: Hash = 0

// A node also stands for the edge that leads to it. `bits` has that edge's hash, with the flags
// below in the four bits that a Hash doesn't use. `ingredient` counts only if it `is_phrase`.
type Node { parent: NodeId, word: WordId, ingredient: u32 = 0, bits: u32 = 0 }

const is_phrase: u32 = 1 << 28
const has_children: u32 = 1 << 29

// Some phrase has, or once had, a comma after this node's word.
const precedes_comma: u32 = 1 << 30

// Nodes are only ever added, so each comes after its parent. `swept` drops those that aren't
// needed.
pub type Trie {
  pub readonly vocabulary: Vocabulary,
  nodes: List<Node>,
  edges: IdTable,
  max_edges: Size,
}

// Every node but the root has one edge that leads to it.
pub const edge_limit = Int(u32.max_value()) - 1

pub fn Trie.new(max_edges: Size = edge_limit) -> Trie {
  require max_edges <= edge_limit

  nodes: List<Node> = [Node { parent: root, word: 0 }]
  Trie { vocabulary: Vocabulary.new(), nodes, edges: IdTable.new(0), max_edges }
}

pub fn Trie.edge_count(self) -> Int { @nodes.size - 1 }

pub fn Trie.has_room_for(self, more_edges: Int) -> Bool { more_edges <= @max_edges - @edge_count() }

pub inline fn edge_hash(parent: Hash, word: Hash) -> Hash { parent *% 0x9e37_79b5 +% word }

// Starts loading the edge that has this hash.
pub inline fn Trie.prefetch(self, hash: Hash) { @edges.prefetch(hash) }

// `hash` is the hash of the edge that's wanted.
pub inline fn Trie.child(self, parent: NodeId, key: Key, hash: Hash) -> NodeId? {
  // Most phrases end at a leaf, and this saves a search that would find nothing.
  if @nodes[Int(parent)].bits & has_children == 0 { return none }

  found = try @edges.find(hash, id => {
    node = @nodes[Int(id)]
    id != no_id and node.parent == parent and @vocabulary.key(node.word) == key
  })

  NodeId(found)
}

// Returns the node that an edge with this hash probably leads to, or else the root.
pub inline fn Trie.guess(self, hash: Hash) -> NodeId {
  id = @edges.guess(hash)
  @nodes.prefetch(Int(id))
  NodeId(id)
}

pub inline fn Trie.parent(self, id: NodeId) -> NodeId { @nodes[Int(id)].parent }

pub inline fn Trie.prefetch_node(self, id: NodeId) { @nodes.prefetch(Int(id)) }

// The key of the word that leads to a node.
pub inline fn Trie.key(self, id: NodeId) -> Key { @vocabulary.key(@nodes[Int(id)].word) }

// Returns the node's ingredient, unless a longer phrase might go on from it across a comma.
pub inline fn Trie.ingredient_before_comma(self, id: NodeId) -> u32? {
  node = @nodes[Int(id)]
  if id != root and node.bits & (is_phrase | precedes_comma) == is_phrase {
    node.ingredient
  } else {
    none
  }
}

pub inline fn Trie.may_precede_comma(self, id: NodeId) -> Bool {
  @nodes[Int(id)].bits & precedes_comma != 0
}

pub fn Trie.mark_comma_after(edit self, id: NodeId) { @nodes[Int(id)].bits |= precedes_comma }

pub inline fn Trie.ingredient(self, id: NodeId) -> u32? {
  node = @nodes[Int(id)]
  if node.bits & is_phrase == 0 { none } else { node.ingredient }
}

pub inline fn Trie.set_ingredient(edit self, id: NodeId, ingredient: u32?) {
  edit node = @nodes[Int(id)]
  node.ingredient = ingredient else 0
  node.bits = if ingredient is none { node.bits & ~is_phrase } else { node.bits | is_phrase }
}

// Returns a word's id, which is good until the next word is interned.
pub inline fn Trie.intern(edit self, key: Key, hash: Hash) -> WordId {
  if not @vocabulary.has_room() { @grow_vocabulary() }
  @vocabulary.intern(key, hash)
}

pub fn Trie.intern_spelling(edit self, spelling: [Key]) -> WordId {
  if not @vocabulary.has_room() { @grow_vocabulary() }
  @vocabulary.intern_spelling(spelling)
}

fn Trie.grow_vocabulary(edit self) {
  new_ids = @vocabulary.grow()
  for edit node in @nodes { node.word = new_ids[Int(node.word)] }
}

// Adds a child that the parent doesn't have yet. `hash` is the new edge's.
pub inline fn Trie.add_child(edit self, parent: NodeId, word: WordId, hash: Hash) -> NodeId {
  require @has_room_for(1)

  id = u32(@nodes.size)
  if not @edges.has_room_for(id) { @grow() }
  @edges.insert(hash, id)
  @nodes.push(Node { parent, word, bits: hash & hash_bits })
  @nodes[Int(parent)].bits |= has_children
  NodeId(id)
}

simd fn Trie.grow(edit self) {
  @edges = IdTable.new(0)  // The old table is freed first, so that its memory can be reused.
  @edges = IdTable.new(u32(@nodes.size))
  for id in 1..@nodes.size {
    if @nodes.get(id + 24) is some(later) { @edges.prefetch(later.bits) }
    @edges.insert(@nodes[id].bits, u32(id))
  }
}

// Returns a trie of just the nodes and words that phrases need, and the id that each of those nodes
// has there.
pub simd fn Trie.swept(self) -> (Trie, List<NodeId>) {
  var is_needed = @nodes.map(node => node.bits & is_phrase != 0)
  for id, node in reverse @nodes { is_needed[Int(node.parent)] |= is_needed[id] }

  var kept = Trie.new(@max_edges), new_ids = List.filled(@nodes.size, root)
  kept.edges = IdTable.new(u32(is_needed.count(needed => needed)))
  for id in 1..@nodes.size {
    if @nodes.get(id + 24) is some(later) and is_needed[id + 24] {
      kept.prefetch(later.bits)
      @vocabulary.prefetch_key(later.word)
    }

    if not is_needed[id] { continue }

    node = @nodes[id]
    word = kept.intern_spelling(@vocabulary.spelling(node.word))
    new_ids[id] = kept.add_child(new_ids[Int(node.parent)], word, node.bits)
    kept.set_ingredient(new_ids[id], @ingredient(NodeId(id)))
    if node.bits & precedes_comma != 0 { kept.mark_comma_after(new_ids[id]) }
  }

  (kept, new_ids)
}
