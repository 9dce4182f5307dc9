// A flat hash table of ids, whose owner keeps the keys in a list that the ids index. A slot is four
// bytes, and a search usually reads one cache line of 16 slots, all at once.

import masks

// This table uses only the low 28 bits, and the highest of those choose the bucket.
pub type Hash = u32

// It marks a vacant slot, so it can't be stored.
pub const no_id: u32 = 0

// A bucket fills from its first slot, and what doesn't fit goes on to the next bucket.
type Bucket = [u32; 16]

// The number of buckets is a power of two. An id is less than the number of slots, so it fits in a
// slot's `id_mask` bits. The other bits are a tag, which is the part of the id's hash that didn't
// choose the bucket.
pub type IdTable { buckets: List<Bucket>, id_mask: u32 }

const most_slots = 1 << 32

// Returns an empty table that has room for the ids from 1 to `last_id`.
pub fn IdTable.new(last_id: u32) -> IdTable {
  var slots = 16
  while not has_room(slots, last_id) { slots *= 2 }
  IdTable { buckets: List.filled(slots / 16, [no_id; 16]), id_mask: u32(slots - 1) }
}

// Searches are short while a quarter of the slots are vacant. The largest table has to fill up, but
// it has more slots than there are ids, so every search still ends.
pub fn has_room(slots: Int, count: Int) -> Bool { count <= slots / 4 * 3 or slots == most_slots }

pub fn IdTable.has_room_for(self, id: u32) -> Bool { has_room(Int(@id_mask) + 1, id) }

// Adds an id, given that each one up to it is added at most once.
pub inline fn IdTable.insert(edit self, hash: Hash, id: u32) {
  require id != no_id, @has_room_for(id)

  (home, tag) = @home(hash)
  var at = home
  while @buckets[at][15] != no_id { at = @after(at, home) }
  edit bucket = @buckets[at]
  bucket[masks.bitmask_x16(k => bucket[k] == no_id).trailing_zeros()] = tag | id
}

// Returns an id that was added with this hash, and that `is_wanted` accepts. That may also be asked
// about other ids, and about `no_id`, which it has to refuse.
pub inline fn IdTable.find(self, hash: Hash, is_wanted: fn(u32) -> Bool) -> u32? {
  (home, tag) = @home(hash)
  var at = home
  loop {
    bucket = @buckets[at]
    var tagged = u64(masks.bitmask_x16(k => (bucket[k] & ~@id_mask) == tag))
    while tagged != 0 {
      id = bucket[masks.first_set_bit(tagged)] & @id_mask
      if is_wanted(id) { return id }
      tagged = masks.clear_first_set_bit(tagged)
    }

    if bucket[15] == no_id { return none }
    at = @after(at, home)
  }
}

// Returns an id that was probably added with this hash, or `no_id`, and takes no branch. It can be
// wrong either way, since it looks at one bucket and goes by tags alone.
pub inline fn IdTable.guess(self, hash: Hash) -> u32 {
  (home, tag) = @home(hash)
  var least = u32.max_value()
  for slot in @buckets[home] { least = min(least, slot ^ tag) }
  if least <= @id_mask { least } else { no_id }
}

// Starts loading the bucket where a search for this hash begins.
pub inline fn IdTable.prefetch(self, hash: Hash) { @buckets.prefetch(@home(hash).0) }

// Returns the bucket where a search begins, and the tag.
inline fn IdTable.home(self, hash: Hash) -> (Int, u32) {
  spread = u64(hash <<% 4) *% u64(@buckets.size)
  (Int(spread >> 32), u32.wrap(spread))
}

inline fn IdTable.after(self, at: Int, home: Int) -> Int {
  next = if at + 1 == @buckets.size { 0 } else { at + 1 }
  if next == home { panic("a table always has a vacant slot") }
  next
}
