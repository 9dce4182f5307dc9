// Finds the node that each item of a list leads to, where an item is the words between two commas.
//
// Most items are exactly one phrase. So this looks up just an item's last edge, and then checks its
// words against that node's ancestors. Each loop goes over all the items with hardly a branch, so
// that their cache misses overlap.

import hint
import ./id_table { Hash }
import ./trie { NodeId, Trie, edge_hash, root, root_hash }
import ./words { Token }

// The tokens from `start` to `end` lead to `node`, unless that's the root, which says nothing.
pub data Item { start: Size, end: Size, hash: Hash, node: NodeId }

// A token, and the node that it has to lead to.
data Check { at: Size, node: NodeId }

pub inline fn find_items(trie: Trie, tokens: [Token]) -> List<Item> {
  if tokens.is_empty() { return [] }
  var items = List.filled(tokens.size + 1, Item { start: 0, end: 0, hash: 0, node: root })
  var count = 0, hash = tokens[0].hash
  for at in 1..tokens.size {
    token = tokens[at]
    items[count].end = at
    items[count].hash = hash
    count += Int(token.follows_comma)
    hash = edge_hash(hash & (u32(Int(token.follows_comma)) -% 1), token.hash)
  }

  items[count].end = tokens.size
  items[count].hash = hash
  items.truncate(count + 1)

  for item in items { trie.prefetch(item.hash) }

  var checks = List.filled(tokens.size + 1, Check { at: 0, node: root }), queued = 0, start = 0
  for edit item in items {
    item.start = start
    start = item.end
    item.node = trie.guess(item.hash)
    checks[queued] = Check { at: item.end - 1, node: item.node }
    queued += Int(item.node != root)
  }

  var done = 0
  while done < queued {
    Check { at, node } = checks[done]
    done += 1
    token = tokens[at]
    parent = trie.parent(node)
    trie.prefetch_node(parent)
    is_first = token.follows_comma | (at == 0)
    checks[queued] = Check { at: max(at - 1, 0), node: parent }
    queued += Int(not is_first)
    if (trie.key(node) != token.key) | ((parent == root) != is_first) {
      hint.cold_path()
      items[items.partition_point(item => item.end <= at)].node = root
    }
  }

  items
}
