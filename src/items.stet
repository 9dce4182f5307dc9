// Finds the node that each item of a list leads to, where an item is the words between two commas.
//
// Most items are exactly one phrase. So this looks up just an item's last edge, and then checks its
// words against that node's ancestors. Each pass goes over a batch of items with hardly a branch,
// and starts loading what a later pass will read, so that the cache misses overlap. Each pass is a
// `simd fn`, which also keeps it from being inlined where it would run out of registers.

import ./id_table { Hash }
import ./reading { Word }
import ./trie { NodeId, Trie, edge_hash, key_says_word, phrase_of, root, root_hash }
import ./words { Token }

// The most tokens in a batch, which is enough for most labels.
pub const batch_size = 255

// A guess that a token leads to `node`, along with those before it in its item. `end` is the index
// of the token after it.
pub data Guess { node: NodeId, end: u32 }

pub type Batch {
  // The items come first. A guess that passes its check is followed, further on, by one for the
  // token before. So no token has two, and one place is always spare.
  guesses: [Guess; batch_size + 1],

  // First the hash of each item's last edge, and later those of the words in wrong items.
  hashes: [Hash; batch_size + 1],
  item_count: u8,
}

pub inline fn Batch.new() -> Batch {
  Batch {
    guesses: [Guess { node: root, end: 0 }; batch_size + 1],
    hashes: [0; batch_size + 1],
    item_count: 0,
  }
}

// Each item's tokens lead to its node, unless that's the root, which says nothing.
pub inline fn Batch.items(self) -> [Guess] { @guesses[..@item_count] }

// Fills a new batch from the first of these tokens, which have to begin with an item.
pub inline fn Batch.fill(edit self, trie: Trie, all_tokens: [Token]) {
  require not all_tokens.is_empty(), all_tokens[0].follows_comma
  claim @is_split(all_tokens.first_items(batch_size))
  claim every item in @items() {
    item.node == root
      or (is_right(item, trie, all_tokens.first_items(batch_size))
        and ends_item(all_tokens, item.end))
  }

  tokens = all_tokens.first_items(batch_size)
  @split(tokens)
  @prefetch(trie, tokens)
  @guess(trie)
  (queued, doubted) = @check_items(trie, tokens)
  @prefetch_first_nodes(trie, doubted)
  @check_rest(trie, tokens, queued)

  // An item that the batch cuts short isn't an item.
  if all_tokens.get(batch_size) is some(next) and not next.follows_comma {
    @guesses[@item_count - 1].node = root
  }
}

// Finds each item's end and hash. Every token writes them, and an item's last has the final say.
simd fn Batch.split(edit self, tokens: [Token]) {
  require 1 <= tokens.size <= batch_size
  proved require tokens[0].follows_comma
  claim @is_split(tokens)

  var last = 0, hash = tokens[0].hash
  for at in 1..tokens.size {
    invariant 0 <= last < at and is_item(tokens, @start(last), at)

    @guesses[last].end = u32(at)
    @hashes[last] = hash
    is_first = u32(Int(tokens[at].follows_comma))
    last += is_first
    hash = edge_hash(hash & (is_first -% 1), tokens[at].hash)
  }

  @guesses[last].end = u32(tokens.size)
  @hashes[last] = hash
  @item_count = u8(last + 1)
}

simd fn Batch.prefetch(self, trie: Trie, tokens: [Token]) {
  for hash in @hashes[..@item_count] { trie.prefetch(hash) }
  for token in tokens { trie.vocabulary.prefetch(token.hash) }
}

simd fn Batch.guess(edit self, trie: Trie) {
  claim @has_ends_of(old self)

  for at in 0..Int(@item_count) { @guesses[at].node = trie.guess(@hashes[at]) }
}

// Checks each item's last token. Returns how many guesses there are then, and how many words the
// wrong items have.
simd fn Batch.check_items(edit self, trie: Trie, tokens: [Token]) -> (Int, Int) {
  proved require @is_split(tokens)
  claim @has_ends_of(old self) and @item_count <= result.0 <= @guesses.size
  claim every i in 0..Int(@item_count) { @will_be_checked(i, trie, tokens, @item_count, result.0) }

  var queued = Int(@item_count), doubted = 0
  for at in 0..Int(@item_count) {
    invariant @has_ends_of(old self) and @item_count <= queued <= @guesses.size

    if not @check(trie, tokens, @guesses[at], edit queued) {
      @guesses[at].node = root
      start = if at == 0 { 0 } else { @guesses[at - 1].end }
      doubted = @prefetch_walk(trie, tokens[start..@guesses[at].end], doubted)
    }
  }

  (queued, doubted)
}

simd fn Batch.prefetch_first_nodes(self, trie: Trie, doubted: Int) {
  for hash in @hashes[..doubted] { _ = trie.guess(hash) }
}

simd fn Batch.check_rest(edit self, trie: Trie, tokens: [Token], first_queued: Int) {
  proved require @is_split(tokens) and @item_count <= first_queued <= @guesses.size
  proved require every i in 0..Int(@item_count) {
    @will_be_checked(i, trie, tokens, @item_count, first_queued)
  }

  claim @has_ends_of(old self)
  claim every item in @items() { item.node == root or is_right(item, trie, tokens) }

  var at = Int(@item_count), queued = first_queued
  while at < queued {
    invariant @has_ends_of(old self) and @item_count <= at <= queued <= @guesses.size
    invariant every i in 0..Int(@item_count) { @will_be_checked(i, trie, tokens, at, queued) }

    guess = @guesses[at]
    if not @check(trie, tokens, guess, edit queued) { @reject(guess.end) }

    at += 1
  }
}

// Throws out the item that has the token before `end`.
fn Batch.reject(edit self, end: u32) {
  proved require @is_in_order() and end <= @start(@item_count)
  claim @has_ends_of(old self)
  claim every i, guess in @guesses {
    guess == (old @guesses)[i] or (i < @item_count and guess.node == root)
  }

  claim every i in 0..Int(@item_count) {
    if @start(i) < end <= @guesses[i].end { @guesses[i].node == root }
  }

  @guesses[@items().partition_point(item => item.end < end)].node = root
}

// Checks a guess's own token, and if that's right, queues a guess for the one before.
inline fn Batch.check(
  edit self,
  trie: Trie,
  tokens: [Token],
  guess: Guess,
  edit queued: Int,
) -> Bool {
  claim @item_count == old @item_count and old queued <= queued <= max(old queued, @guesses.size)
  claim 1 <= guess.end <= tokens.size
  claim every i, other in @guesses { i == old queued or other == (old @guesses)[i] }

  // A wrong guess passes only by queuing another for the same item.
  claim if result and not is_right(guess, trie, tokens) {
    0 <= old queued < queued
      and not tokens[guess.end - 1].follows_comma
      and @guesses[old queued].end == guess.end - 1
      and not is_right(@guesses[old queued], trie, tokens)
  }

  at = Int(guess.end) - 1
  token = tokens[at]
  parent = trie.parent(guess.node)
  trie.prefetch_node(parent)
  if trie.key(guess.node) != token.key or (parent == root) != token.follows_comma { return false }

  @guesses[queued] = Guess { node: parent, end: u32(at) }
  queued += 1 - Int(token.follows_comma)
  true
}

// A wrong item will be walked from the root, so this starts loading the edges that it's likely to
// try. It adds the words' hashes to the `doubted` that `hashes` has, and returns the new count.
fn Batch.prefetch_walk(edit self, trie: Trie, tokens: [Token], doubted: Int) -> Int {
  claim @guesses == old @guesses and @item_count == old @item_count

  var earlier = root_hash
  for at, token in tokens {
    trie.prefetch(token.hash)
    trie.prefetch(edge_hash(earlier, token.hash))
    @hashes[doubted + at] = token.hash
    earlier = token.hash
  }

  doubted + tokens.size
}

// The claims are written in these terms.

// Where an item starts, which is where the one before it ends.
pub spec fn Batch.start(self, item: Int) -> Int { @guesses.get(item - 1)?.end else 0 }

// The items are the tokens, cut at each comma.
pub spec fn Batch.is_split(self, tokens: [Token]) -> Bool {
  @item_count >= 1
    and @start(@item_count) == tokens.size
    and @is_in_order()
    and every i in 0..Int(@item_count) { is_item(tokens, @start(i), @guesses[i].end) }
}

spec fn Batch.is_in_order(self) -> Bool {
  @item_count >= 1 and every j in 0..Int(@item_count) {
    @start(j) < @guesses[j].end and every i in 0..j { @guesses[i].end <= @start(j) }
  }
}

// The first of these tokens follows a comma, and no other does.
pub spec fn is_item(tokens: [Token], start: Int, end: Int) -> Bool {
  0 <= start < end <= tokens.size
    and tokens[start].follows_comma
    and every at in start + 1..end { not tokens[at].follows_comma }
}

pub spec fn ends_item(tokens: [Token], end: Int) -> Bool {
  end == tokens.size or (0 <= end < tokens.size and tokens[end].follows_comma)
}

// The guess's node and its ancestors have the keys of its tokens, back to the last comma.
pub spec fn is_right(guess: Guess, trie: Trie, tokens: [Token]) -> Bool {
  opaque

  decreases guess.end

  token = tokens.get(guess.end - 1) else return false
  parent = trie.parent_of(guess.node)
  trie.has(guess.node)
    and trie.key_of(guess.node) == token.key
    and (parent == root) == token.follows_comma
    and (token.follows_comma
      or is_right(Guess { node: parent, end: u32(guess.end - 1) }, trie, tokens))
}

// If the item is wrong and hasn't been thrown out, a wrong guess for it is still in the queue.
spec fn Batch.will_be_checked(
  self,
  item: Int,
  trie: Trie,
  tokens: [Token],
  from: Int,
  to: Int,
) -> Bool {
  require 0 <= item < @guesses.size, 0 <= from, to <= @guesses.size

  guess = @guesses[item]
  guess.node == root or is_right(guess, trie, tokens) or any at in from..to {
    @start(item) < @guesses[at].end <= guess.end and not is_right(@guesses[at], trie, tokens)
  }
}

spec fn Batch.has_ends_of(self, earlier: Batch) -> Bool {
  @item_count == earlier.item_count
    and every i in 0..Int(@item_count) { @guesses[i].end == earlier.guesses[i].end }
}

// A right guess is the node of its item's words. `words` begins with the item's first.
pub proof fn right_guess_is_phrase(
  guess: Guess,
  trie: Trie,
  tokens: [Token],
  start: Int,
  words: [Word],
) {
  require guess.node != root, is_right(guess, trie, tokens), is_item(tokens, start, guess.end)
  require guess.end - start <= words.size
  require every at in start..Int(guess.end) {
    tokens[at].stands_for(words[at - start], trie.vocabulary)
  }

  decreases guess.end
  claim trie.phrase(guess.node) == phrase_of(words, guess.end - start)

  at = guess.end - 1
  key_says_word(trie, guess.node, tokens[at].key, tokens[at].hash, words[at - start].spelling)
  if at > start {
    right_guess_is_phrase(
      Guess { node: trie.parent_of(guess.node), end: u32(at) },
      trie,
      tokens,
      start,
      words,
    )
  }
}
