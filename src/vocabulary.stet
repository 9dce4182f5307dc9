// Interns the dictionary's words, so that each is stored once and the trie deals only in numbers.

part proofs/vocabulary

import ./id_table { Hash, has_room }

pub type WordId = distinct u32

// Two words are the same just if their keys are. Nearly all words fit in 16 bytes, and then the key
// is the spelling itself, in little-endian order and padded with 0xff, which UTF-8 never has.
//
// A longer spelling is cut into chunks of that form. Its key has the index of the first chunk and
// their number, and so has a zero for its last byte, which no spelling has.
pub data Key { low: u64, high: u64 }

pub const key_size = 16

// The key of every long word that the vocabulary doesn't have.
pub const unknown_key = Key { low: 1, high: 0 }

const vacant = Key { low: 0, high: 0 }

// `slots` is a hash table with linear probing, and a word's id is the slot that has its key. So a
// word's hash says where to fetch its key from, before its id is known. The number of slots is a
// power of two, and words are only ever added. No word's spelling has more than `most_chunks`.
pub type Vocabulary {
  slots: List<Key>,
  chunks: List<Key>,
  pub readonly size: Size,
  pub readonly most_chunks: Size,
}
  claim is_table(@slots, @chunks)

pub fn Vocabulary.new() -> Vocabulary {
  Vocabulary { slots: List.filled(8, vacant), chunks: [], size: 0, most_chunks: 1 }
}

pub fn Vocabulary.chunk_count(self) -> Size { @chunks.size }

pub inline fn Vocabulary.key(self, id: WordId) -> Key { @slots[Int(id)] }

pub inline fn Vocabulary.prefetch_key(self, id: WordId) { @slots.prefetch(Int(id)) }

// Starts loading the slot where a word with this hash most likely is.
pub inline fn Vocabulary.prefetch(self, hash: Hash) { @slots.prefetch(@home(hash)) }

// How many chunks a long word has. A short one has none.
pub fn Key.chunk_count(self) -> Size {
  if @high >> 56 == 0 { Int(@high) } else { 0 }
}

// Folds the halves of a 128-bit product together. It needs no secret seed, since only the
// dictionary's owner chooses what's stored. Neither factor is 0 for a short word.
pub inline fn Key.hash(self, earlier: Hash = 0) -> Hash {
  (x, y) = (@low ^ 0x9e37_79b9_7f4a_007d ^ u64(earlier), @high ^ 0xbf58_476d_1ce4_00b9)
  u32.wrap((x *% y) ^ x.mul_high(y))
}

inline fn hash_of(spelling: [Key]) -> Hash {
  claim result == word_hash(spelling)

  var hash: Hash = 0
  for chunk in spelling { hash = chunk.hash(hash) }

  hash
}

pub fn chunks_of(spelling: [u8]) -> List<Key> {
  claim result == chunked(spelling)

  List.filled_by(spelling.size.ceil_div(key_size), at => chunk_of(spelling, at))
}

inline fn chunk_of(spelling: [u8], at: Int) -> Key {
  claim result == chunk_at(spelling, at * key_size)

  var padded = [u8(0xff); key_size]
  chunk = spelling.chunk_up_to(at, key_size)
  padded[..chunk.size].copy_from(chunk)
  prove every k in 0..key_size { padded[k] == padded_byte(spelling, at * key_size + k) }
  Key { low: padded.load_le64(0), high: padded.load_le64(8) }
}

// Returns a word's key and its hash.
pub inline fn Vocabulary.identify(self, spelling: [Key]) -> (Key, Hash) {
  claim if is_spelling(spelling) { @identifies(result.0, result.1, spelling) }

  hash = hash_of(spelling)
  if spelling.size == 1 { return (spelling[0], hash) }

  at = find_slot(@slots, hash, other => {
    other.high == u64(spelling.size) and @chunks[Int(other.low)..][..spelling.size] == spelling
  })

  key = @slots[at]
  (if key == vacant { unknown_key } else { key }, hash)
}

// Returns a word's id, and adds the word if it's new. A long one goes to `intern_spelling` instead,
// unless the vocabulary has it already.
pub inline fn Vocabulary.intern(edit self, key: Key, hash: Hash) -> WordId {
  require key != unknown_key, @has_room()
  proved require @knows(key) or @is_new(key)
  proved require hash == word_hash(@spelled(key))
  claim @has(result) and @key(result) == key
  claim @extends(old self) and @has_keys_of(old self)

  at = find_slot(@slots, hash, other => other == key)
  @size += Int(@slots[at] == vacant)
  @slots[at] = key
  WordId(at)
}

pub fn Vocabulary.intern_spelling(edit self, spelling: [Key]) -> WordId {
  proved require is_spelling(spelling)
  claim @has(result) and @word(result) == spelling
  claim @extends(old self) and @has_keys_of(old self)

  var (key, hash) = @identify(spelling)
  if key == unknown_key {
    key = Key { low: u64(@chunks.size), high: u64(spelling.size) }
    @chunks.extend(spelling)
    @most_chunks = max(@most_chunks, spelling.size)
  }

  @intern(key, hash)
}

pub inline fn Vocabulary.spelling(self, id: WordId) -> [Key] {
  claim if @has(id) { result == @word(id) and is_spelling(result) }

  key = @key(id)
  count = key.chunk_count()
  if count == 0 { @slots[Int(id)..][..1] } else { @chunks[Int(key.low)..][..count] }
}

// Whether one more word may be added without growing.
pub inline fn Vocabulary.has_room(self) -> Bool { has_room(@slots.size, @size + 1) }

// Doubles the slots, which changes every word's id. Returns the new ids, by the old ones.
pub fn Vocabulary.grow(edit self) -> List<WordId> {
  claim result.size == old @slots.size and @chunks == old @chunks and @has_keys_of(old self)
  claim every at, id in result {
    if (old @slots)[at] != vacant { @has(id) and @key(id) == (old @slots)[at] }
  }

  var slots = List.filled(2 * @slots.size, vacant), new_ids = List.filled(@slots.size, WordId(0))
  for at, key in @slots {
    invariant every other in slots { other == vacant or @slots.has(other) }
    invariant every i in 0..at {
      if @slots[i] != vacant {
        Int(new_ids[i]) < slots.size and slots[Int(new_ids[i])] == @slots[i]
      }
    }

    if key == vacant { continue }

    place = find_slot(slots, hash_of(@spelling(WordId(at))), other => other == key)
    proof putting_keeps_table(slots, @chunks, key, place)
    slots[place] = key
    new_ids[at] = WordId(place)
  }

  @slots = slots
  new_ids
}

inline fn Vocabulary.home(self, hash: Hash) -> Int { Int(hash) & (@slots.size - 1) }

// Returns the slot of the key that's wanted, or else the vacant one where it belongs.
inline fn find_slot(slots: [Key], hash: Hash, is_wanted: fn(Key) -> Bool) -> Int {
  claim is_reached(slots, hash, result) and (slots[result] == vacant or is_wanted(slots[result]))
  claim if slots[result] == vacant {
    every at, key in slots {
      if key != vacant and is_reached(slots, hash, at) { not is_wanted(key) }
    }
  }

  for distance in 0..slots.size {
    invariant every d in 0..distance {
      key = slots[probe(hash, d, slots.size)]
      key != vacant and not is_wanted(key)
    }

    at = (Int(hash) + distance) & (slots.size - 1)
    prove at == probe(hash, distance, slots.size)
    if is_wanted(slots[at]) | (slots[at] == vacant) { return at }
  }

  panic("a vocabulary always has a vacant slot")
}

// The claims are written in these terms.

pub spec fn chunked(bytes: [u8]) -> [Key] {
  opaque

  claim result.size == bytes.size.ceil_div(key_size)
  claim every at, chunk in result { chunk == chunk_at(bytes, at * key_size) }

  range_list(0, bytes.size.ceil_div(key_size)).map(at => chunk_at(bytes, at * key_size))
}

pub spec fn chunk_at(bytes: [u8], at: Int) -> Key {
  opaque
  Key { low: eight_at(bytes, at), high: eight_at(bytes, at + 8) }
}

pub spec fn eight_at(bytes: [u8], at: Int) -> u64 {
  u64(padded_byte(bytes, at))
    | u64(padded_byte(bytes, at + 1)) << 8
    | u64(padded_byte(bytes, at + 2)) << 16
    | u64(padded_byte(bytes, at + 3)) << 24
    | u64(padded_byte(bytes, at + 4)) << 32
    | u64(padded_byte(bytes, at + 5)) << 40
    | u64(padded_byte(bytes, at + 6)) << 48
    | u64(padded_byte(bytes, at + 7)) << 56
}

pub spec fn padded_byte(bytes: [u8], at: Int) -> u8 { bytes.get(at) else 0xff }

// These chunks can't be mistaken for a long word's key, or for a vacant slot.
pub spec fn is_spelling(chunks: [Key]) -> Bool {
  chunks.size > 1 or (chunks.size == 1 and is_short(chunks[0]))
}

pub spec fn is_short(key: Key) -> Bool { key.high >= 1 << 56 }

pub spec fn word_hash(spelling: [Key]) -> Hash {
  opaque
  last = spelling.last() else return 0
  last.hash(word_hash(spelling[..spelling.size - 1]))
}

pub spec fn Vocabulary.has(self, id: WordId) -> Bool {
  Int(id) < @slots.size and @slots[Int(id)] != vacant
}

// The spelling of the word that has this id.
pub spec fn Vocabulary.word(self, id: WordId) -> [Key] { @spelled(@key_of(id)) }

pub spec fn Vocabulary.key_of(self, id: WordId) -> Key { @slots.get(Int(id)) else vacant }

pub spec fn Vocabulary.spelled(self, key: Key) -> [Key] { spelling_in(@chunks, key) }

// A short word's key means the same to every vocabulary, and a long one's has to come from this
// one.
pub spec fn Vocabulary.knows(self, key: Key) -> Bool {
  is_short(key) or (key != vacant and @slots.has(key))
}

// These are the key and the hash of a word that's spelled so.
pub spec fn Vocabulary.identifies(self, key: Key, hash: Hash, spelling: [Key]) -> Bool {
  hash == word_hash(spelling)
    and is_spelling(spelling)
    and if key == unknown_key {
      @lacks(spelling)
    } else {
      @knows(key) and @spelled(key) == spelling
    }
}

// Each of the earlier vocabulary's words has the same id, key and spelling in this one.
pub spec fn Vocabulary.extends(self, earlier: Vocabulary) -> Bool {
  @slots.size == earlier.slots.size and every at, key in earlier.slots {
    if key != vacant { @slots[at] == key and @spelled(key) == earlier.spelled(key) }
  }
}

// Each key that the earlier vocabulary knew has the same spelling in this one.
pub spec fn Vocabulary.has_keys_of(self, earlier: Vocabulary) -> Bool {
  every key: Key {
    if earlier.knows(key) { @knows(key) and @spelled(key) == earlier.spelled(key) }
  }
}

spec fn Vocabulary.lacks(self, spelling: [Key]) -> Bool {
  every key in @slots { key == vacant or @spelled(key) != spelling }
}

spec fn Vocabulary.is_new(self, key: Key) -> Bool {
  is_key_in(@chunks, key) and @lacks(@spelled(key))
}

spec fn is_key_in(chunks: [Key], key: Key) -> Bool {
  is_short(key) or (key.high >= 2 and key.low + key.high <= chunks.size)
}

spec fn spelling_in(chunks: [Key], key: Key) -> [Key] {
  if is_short(key) { return [key] }
  if is_key_in(chunks, key) { chunks[Int(key.low)..Int(key.low) + Int(key.high)] } else { [] }
}

// A search comes to each word, and no word has two keys.
spec fn is_table(slots: [Key], chunks: [Key]) -> Bool {
  opaque
  (every at, key in slots {
    if key != vacant {
      is_key_in(chunks, key) and is_reached(slots, word_hash(spelling_in(chunks, key)), at)
    }
  })
    and every key in slots {
      every other in slots {
        if key != vacant
            and other != vacant
            and spelling_in(chunks, key) == spelling_in(chunks, other) {
          key == other
        }
      }
    }
}

// A search for this hash meets no vacant slot on its way to `at`.
spec fn is_reached(slots: [Key], hash: Hash, at: Int) -> Bool {
  0 <= at < slots.size and any distance in 0..slots.size {
    probe(hash, distance, slots.size) == at
      and every d in 0..distance { slots[probe(hash, d, slots.size)] != vacant }
  }
}

spec fn probe(hash: Hash, distance: Int, size: Int) -> Int {
  opaque

  require size > 0, distance >= 0
  claim 0 <= result < size

  (Int(hash) + distance) & (size - 1)
}
