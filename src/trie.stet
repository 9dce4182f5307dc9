// A trie over word ids. All of its edges are in one hash table, keyed by the parent node and the
// next word, so a node is the same few bytes however many children it has.

import ./flat_table { FlatTable, TableKey, hash_pair }
import ./vocabulary { WordId }

pub type NodeId = distinct u32

pub const root: NodeId = 0

// The last u32 isn't a node's id, since it marks the table's vacant slots.
const no_node: NodeId = 0xffff_ffff

data Edge { parent: NodeId, word: WordId }

Edge is TableKey {
  fn hash(self) -> u64 { hash_pair(u64(@parent), u64(@word)) }
  fn vacant() -> Edge { Edge { parent: no_node, word: 0 } }
}

// A node has an ingredient if the words that lead to it are a whole phrase.
type Node { ingredient: u32? = none, child_count: u32 = 0 }

// `free_nodes` lists the nodes that were removed. Each has no ingredient and no children.
pub type Trie {
  edges: FlatTable<Edge, NodeId>,
  nodes: List<Node>,
  free_nodes: List<NodeId>,
  max_edges: Size,
}

// Every node but the root has one edge that leads to it, so the ids allow this many edges.
pub const edge_limit = Int(no_node) - 1

pub fn Trie.new(max_edges: Size = edge_limit) -> Trie {
  require max_edges <= edge_limit

  Trie { edges: FlatTable.new(no_node), nodes: [Node {}], free_nodes: [], max_edges }
}

pub fn Trie.edge_count(self) -> Size { @edges.size }

pub fn Trie.has_room_for(self, more_edges: Int) -> Bool { more_edges <= @max_edges - @edges.size }

pub inline fn Trie.child(self, parent: NodeId, word: WordId) -> NodeId? {
  // Most phrases end at a leaf, and this saves a search that would find nothing.
  if @nodes[Int(parent)].child_count == 0 { return none }
  @edges.get(Edge { parent, word })
}

pub inline fn Trie.prefetch_first_word(self, word: WordId) {
  @edges.prefetch(Edge { parent: root, word })
}

pub fn Trie.ingredient(self, node: NodeId) -> u32? { @nodes[Int(node)].ingredient }

pub fn Trie.set_ingredient(edit self, node: NodeId, ingredient: u32?) {
  @nodes[Int(node)].ingredient = ingredient
}

// Adds a child that the parent doesn't have yet.
pub fn Trie.add_child(edit self, parent: NodeId, word: WordId) -> NodeId {
  require @has_room_for(1)

  child = @free_nodes.pop() else { @push_node() }
  @edges.insert(Edge { parent, word }, child)
  @nodes[Int(parent)].child_count += 1
  child
}

fn Trie.push_node(edit self) -> NodeId {
  @nodes.push(Node {})
  NodeId(@nodes.size - 1)
}

// Whether a phrase ends at this node or passes through it.
pub fn Trie.is_needed(self, node: NodeId) -> Bool { @nodes[Int(node)] != Node {} }

// Removes a child that the parent has, and that no phrase needs.
pub fn Trie.remove_child(edit self, parent: NodeId, word: WordId, child: NodeId) {
  require not @is_needed(child)

  @edges.remove(Edge { parent, word })
  @nodes[Int(parent)].child_count -= 1
  @free_nodes.push(child)
}
