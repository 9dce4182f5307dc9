// Interns the dictionary's words, so that each is stored once and the trie deals only in numbers.

import ./id_table { Hash, has_room }

pub type WordId = distinct u32

// Two words are the same just if their keys are. Nearly all words fit in 16 bytes, and then the key
// is the spelling itself, in little-endian order and padded with 0xff, which UTF-8 never has.
//
// A longer spelling is cut into chunks of that form. Its key has the index of the first chunk and
// their number, and so has a zero for its last byte, which no spelling has.
pub data Key { low: u64, high: u64 }

pub const key_size = 16

// The key of every long word that the vocabulary doesn't have.
pub const unknown_key = Key { low: 1, high: 0 }

const vacant = Key { low: 0, high: 0 }

// `slots` is a hash table with linear probing, and a word's id is the slot that has its key. So a
// word's hash says where to fetch its key from, before its id is known. The number of slots is a
// power of two, and words are only ever added.
pub type Vocabulary { slots: List<Key>, chunks: List<Key>, pub readonly size: Size }

pub fn Vocabulary.new() -> Vocabulary {
  Vocabulary { slots: List.filled(8, vacant), chunks: [], size: 0 }
}

pub fn Vocabulary.chunk_count(self) -> Size { @chunks.size }

pub inline fn Vocabulary.key(self, id: WordId) -> Key { @slots[Int(id)] }

pub inline fn Vocabulary.prefetch_key(self, id: WordId) { @slots.prefetch(Int(id)) }

// Starts loading the slot where a word with this hash most likely is.
pub inline fn Vocabulary.prefetch(self, hash: Hash) { @slots.prefetch(@home(hash)) }

// How many chunks a long word has. A short one has none.
pub fn Key.chunk_count(self) -> Size {
  if @high >> 56 == 0 { Int(@high) } else { 0 }
}

// Folds the halves of a 128-bit product together. It needs no secret seed, since only the
// dictionary's owner chooses what's stored. Neither factor is 0 for a short word.
pub inline fn Key.hash(self, earlier: Hash = 0) -> Hash {
  (x, y) = (@low ^ 0x9e37_79b9_7f4a_007d ^ u64(earlier), @high ^ 0xbf58_476d_1ce4_00b9)
  u32.wrap((x *% y) ^ x.mul_high(y))
}

inline fn hash_of(spelling: [Key]) -> Hash {
  var hash: Hash = 0
  for chunk in spelling { hash = chunk.hash(hash) }
  hash
}

pub fn chunks_of(spelling: [u8]) -> List<Key> {
  List.filled_by(spelling.size.ceil_div(key_size), at => {
    var padded = [u8(0xff); key_size]
    chunk = spelling.chunk_up_to(at, key_size)
    padded[..chunk.size].copy_from(chunk)
    Key { low: padded.load_le64(0), high: padded.load_le64(8) }
  })
}

// Returns a word's key and its hash.
pub inline fn Vocabulary.identify(self, spelling: [Key]) -> (Key, Hash) {
  hash = hash_of(spelling)
  if spelling.size == 1 { return (spelling[0], hash) }

  key = @slots[
    @find_slot(hash, other => {
      other.high == u64(spelling.size) and @chunks[Int(other.low)..][..spelling.size] == spelling
    })
  ]

  (if key == vacant { unknown_key } else { key }, hash)
}

// Returns a word's id, and adds the word if it's new. A long one goes to `intern_spelling` instead,
// unless the vocabulary has it already.
pub inline fn Vocabulary.intern(edit self, key: Key, hash: Hash) -> WordId {
  require key != unknown_key, @has_room()

  at = @find_slot(hash, other => other == key)
  @size += Int(@slots[at] == vacant)
  @slots[at] = key
  WordId(at)
}

pub fn Vocabulary.intern_spelling(edit self, spelling: [Key]) -> WordId {
  var (key, hash) = @identify(spelling)
  if key == unknown_key {
    key = Key { low: u64(@chunks.size), high: u64(spelling.size) }
    @chunks.extend(spelling)
  }

  @intern(key, hash)
}

pub inline fn Vocabulary.spelling(self, id: WordId) -> [Key] {
  key = @key(id)
  count = key.chunk_count()
  if count == 0 { @slots[Int(id)..][..1] } else { @chunks[Int(key.low)..][..count] }
}

// Whether one more word may be added without growing.
pub inline fn Vocabulary.has_room(self) -> Bool { has_room(@slots.size, @size + 1) }

// Doubles the slots, which changes every word's id. Returns the new ids, by the old ones.
pub fn Vocabulary.grow(edit self) -> List<WordId> {
  var grown = Vocabulary { slots: List.filled(2 * @slots.size, vacant), chunks: [], size: 0 }
  new_ids = List.filled_by(@slots.size, at => {
    key = @slots[at]
    if key == vacant { WordId(0) } else { grown.intern(key, hash_of(@spelling(WordId(at)))) }
  })

  @slots = take grown.slots
  new_ids
}

inline fn Vocabulary.home(self, hash: Hash) -> Int { Int(hash) & (@slots.size - 1) }

// Returns the slot of the key that's wanted, or else the vacant one where it belongs.
inline fn Vocabulary.find_slot(self, hash: Hash, is_wanted: fn(Key) -> Bool) -> Int {
  for distance in 0..@slots.size {
    at = (Int(hash) + distance) & (@slots.size - 1)
    if is_wanted(@slots[at]) | (@slots[at] == vacant) { return at }
  }

  panic("a vocabulary always has a vacant slot")
}
