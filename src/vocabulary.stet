// Interns the dictionary's words, so that each is stored once and the trie deals only in numbers.

import ./id_table { Hash, IdTable, no_id }

pub type WordId = distinct u32

// Two words are the same just if their keys are. Nearly all words fit in 16 bytes, and then the key
// is the spelling itself, in little-endian order and padded with 0xff, which UTF-8 never has.
//
// A longer spelling is cut into chunks of that form. Its key has the index of the first chunk and
// their number, and so has a zero for its last byte, which no spelling has.
pub data Key { low: u64, high: u64 }

pub const key_size = 16

// The key of every long word that the vocabulary doesn't have.
pub const unknown_key = Key { low: 1, high: 0 }

// An id whose key no word has.
pub const no_word = WordId(no_id)

// A word's id is its index in `keys`. Words are only ever added.
pub type Vocabulary { keys: List<Key>, chunks: List<Key>, ids: IdTable }

pub fn Vocabulary.new() -> Vocabulary {
  Vocabulary { keys: [Key { low: 0, high: 0 }], chunks: [], ids: IdTable.new(0) }
}

pub fn Vocabulary.size(self) -> Int { @keys.size - 1 }

pub fn Vocabulary.chunk_count(self) -> Size { @chunks.size }

pub inline fn Vocabulary.key(self, id: WordId) -> Key { @keys[Int(id)] }

pub inline fn Vocabulary.prefetch(self, hash: Hash) { @ids.prefetch(hash) }

// How many chunks a long word has. A short one has none.
pub fn Key.chunk_count(self) -> Size {
  if @high >> 56 == 0 { Int(@high) } else { 0 }
}

// Folds the halves of a 128-bit product together. It needs no secret seed, since only the
// dictionary's owner chooses what's stored. Neither factor is 0 for a short word.
pub inline fn Key.hash(self, earlier: Hash = 0) -> Hash {
  (x, y) = (@low ^ 0x9e37_79b9_7f4a_007d ^ u64(earlier), @high ^ 0xbf58_476d_1ce4_00b9)
  u32.wrap((x *% y) ^ x.mul_high(y))
}

inline fn hash_of(spelling: [Key]) -> Hash {
  var hash: Hash = 0
  for chunk in spelling { hash = chunk.hash(hash) }
  hash
}

pub fn chunks_of(spelling: [u8]) -> List<Key> {
  List.filled_by(spelling.size.ceil_div(key_size), at => {
    var padded = [u8(0xff); key_size]
    for i, byte in spelling.chunk_up_to(at, key_size) { padded[i] = byte }
    Key { low: padded.load_le64(0), high: padded.load_le64(8) }
  })
}

// Returns a word's key and its hash.
pub inline fn Vocabulary.identify(self, spelling: [Key]) -> (Key, Hash) {
  hash = hash_of(spelling)
  if spelling.size == 1 { return (spelling[0], hash) }

  id = @find_long(spelling, hash) else return (unknown_key, hash)
  (@keys[Int(id)], hash)
}

inline fn Vocabulary.find_long(self, spelling: [Key], hash: Hash) -> u32? {
  @ids.find(hash, id => {
    key = @keys[Int(id)]
    key.high == u64(spelling.size) and @chunks[Int(key.low)..][..spelling.size] == spelling
  })
}

// Returns a word's id, and adds the word if it's new. A long one goes to `intern_spelling` instead,
// unless the vocabulary has it already.
pub inline fn Vocabulary.intern(edit self, key: Key, hash: Hash) -> WordId {
  require key != unknown_key

  WordId(@ids.find(hash, id => @keys[Int(id)] == key) else { @push(key, hash) })
}

pub fn Vocabulary.intern_spelling(edit self, spelling: [Key]) -> WordId {
  (key, hash) = @identify(spelling)
  if key != unknown_key { return @intern(key, hash) }

  first = @chunks.size
  @chunks.extend(spelling)
  WordId(@push(Key { low: u64(first), high: u64(spelling.size) }, hash))
}

pub inline fn Vocabulary.spelling(self, id: WordId) -> [Key] {
  key = @key(id)
  count = key.chunk_count()
  if count == 0 { @keys[Int(id)..][..1] } else { @chunks[Int(key.low)..][..count] }
}

inline fn Vocabulary.push(edit self, key: Key, hash: Hash) -> u32 {
  id = u32(@keys.size)
  if not @ids.has_room_for(id) { @grow() }
  @keys.push(key)
  @ids.insert(hash, id)
  id
}

simd fn Vocabulary.grow(edit self) {
  @ids = IdTable.new(u32(@keys.size))
  for id in 1..@keys.size { @ids.insert(hash_of(@spelling(WordId(id))), u32(id)) }
}
