// Finds the node that each item of a list leads to, where an item is the words between two commas.
//
// Most items are exactly one phrase. So this looks up just an item's last edge, and then checks its
// words against that node's ancestors. Each pass goes over a batch of items with hardly a branch,
// and starts loading what a later pass will read, so that the cache misses overlap. Each pass is a
// `simd fn`, which also keeps it from being inlined where it would run out of registers.

import ./id_table { Hash }
import ./trie { NodeId, Trie, edge_hash, root, root_hash }
import ./words { Token }

// The most tokens in a batch, which is enough for most labels.
pub const batch_size = 255

// A guess that a token leads to `node`, along with those before it in its item. `end` is the index
// of the token after it.
pub data Guess { node: NodeId, end: u32 }

pub type Batch {
  // The items come first. A guess that passes its check is followed, further on, by one for the
  // token before. So no token has two, and one place is always spare.
  guesses: [Guess; batch_size + 1],

  // First the hash of each item's last edge, and later those of the words in wrong items.
  hashes: [Hash; batch_size + 1],
  item_count: u8,
}

pub inline fn Batch.new() -> Batch {
  Batch {
    guesses: [Guess { node: root, end: 0 }; batch_size + 1],
    hashes: [0; batch_size + 1],
    item_count: 0,
  }
}

// Each item's tokens lead to its node, unless that's the root, which says nothing.
pub inline fn Batch.items(self) -> [Guess] { @guesses[..@item_count] }

// Fills a new batch from the first of these tokens, which have to begin with an item.
pub inline fn Batch.fill(edit self, trie: Trie, all_tokens: [Token]) {
  require not all_tokens.is_empty(), all_tokens[0].follows_comma

  tokens = all_tokens.first_items(batch_size)
  @split(tokens)
  @prefetch(trie, tokens)
  @guess(trie)
  (queued, doubted) = @check_items(trie, tokens)
  @prefetch_first_nodes(trie, doubted)
  @check_rest(trie, tokens, queued)

  // An item that the batch cuts short isn't an item.
  if all_tokens.get(batch_size) is some(next) and not next.follows_comma {
    @guesses[@item_count - 1].node = root
  }
}

// Finds each item's end and hash. Every token writes them, and an item's last has the final say.
simd fn Batch.split(edit self, tokens: [Token]) {
  require 1 <= tokens.size <= batch_size

  var last = 0, hash = tokens[0].hash
  for at in 1..tokens.size {
    @guesses[last].end = u32(at)
    @hashes[last] = hash
    is_first = u32(Int(tokens[at].follows_comma))
    last += is_first
    hash = edge_hash(hash & (is_first -% 1), tokens[at].hash)
  }

  @guesses[last].end = u32(tokens.size)
  @hashes[last] = hash
  @item_count = u8(last + 1)
}

simd fn Batch.prefetch(self, trie: Trie, tokens: [Token]) {
  for hash in @hashes[..@item_count] { trie.prefetch(hash) }
  for token in tokens { trie.vocabulary.prefetch(token.hash) }
}

simd fn Batch.guess(edit self, trie: Trie) {
  for at in 0..Int(@item_count) { @guesses[at].node = trie.guess(@hashes[at]) }
}

// Checks each item's last token. Returns how many guesses there are then, and how many words the
// wrong items have.
simd fn Batch.check_items(edit self, trie: Trie, tokens: [Token]) -> (Int, Int) {
  var queued = Int(@item_count), doubted = 0
  for at in 0..Int(@item_count) {
    if not @check(trie, tokens, @guesses[at], edit queued) {
      @guesses[at].node = root
      start = if at == 0 { 0 } else { @guesses[at - 1].end }
      doubted = @prefetch_walk(trie, tokens[start..@guesses[at].end], doubted)
    }
  }

  (queued, doubted)
}

simd fn Batch.prefetch_first_nodes(self, trie: Trie, doubted: Int) {
  for hash in @hashes[..doubted] { _ = trie.guess(hash) }
}

simd fn Batch.check_rest(edit self, trie: Trie, tokens: [Token], first_queued: Int) {
  var at = Int(@item_count), queued = first_queued
  while at < queued {
    guess = @guesses[at]
    if not @check(trie, tokens, guess, edit queued) { @reject(guess.end) }

    at += 1
  }
}

fn Batch.reject(edit self, end: u32) {
  @guesses[@items().partition_point(item => item.end < end)].node = root
}

// Checks a guess's own token, and if that's right, queues a guess for the one before.
inline fn Batch.check(
  edit self,
  trie: Trie,
  tokens: [Token],
  guess: Guess,
  edit queued: Int,
) -> Bool {
  at = Int(guess.end) - 1
  token = tokens[at]
  parent = trie.parent(guess.node)
  trie.prefetch_node(parent)
  if trie.key(guess.node) != token.key or (parent == root) != token.follows_comma { return false }

  @guesses[queued] = Guess { node: parent, end: u32(at) }
  queued += 1 - Int(token.follows_comma)
  true
}

// A wrong item will be walked from the root, so this starts loading the edges that it's likely to
// try. It adds the words' hashes to the `doubted` that `hashes` has, and returns the new count.
fn Batch.prefetch_walk(edit self, trie: Trie, tokens: [Token], doubted: Int) -> Int {
  var earlier = root_hash
  for at, token in tokens {
    trie.prefetch(token.hash)
    trie.prefetch(edge_hash(earlier, token.hash))
    @hashes[doubted + at] = token.hash
    earlier = token.hash
  }

  doubted + tokens.size
}
