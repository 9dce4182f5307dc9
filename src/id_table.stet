// A flat hash table of ids, whose owner keeps the keys in a list that the ids index. A slot is four
// bytes, and a search usually reads one cache line of 16 slots, all at once.

import masks

// This table uses only the low 28 bits, and the highest of those choose the bucket.
pub type Hash = u32

pub const hash_bits: u32 = (1 << 28) - 1

// It marks a vacant slot, so it can't be stored.
pub const no_id: u32 = 0

// A bucket fills from its first slot, and what doesn't fit goes on to the next bucket.
type Bucket = [u32; 16]

// The number of buckets is a power of two. An id is less than the number of slots, so it fits in a
// slot's `id_mask` bits. The other bits are a tag, which is the part of the id's hash that didn't
// choose the bucket.
pub type IdTable { buckets: List<Bucket>, id_mask: u32 }
  claim is_bucket_count(@buckets.size) and @id_mask == 16 * @buckets.size - 1

const most_slots = 1 << 32

// Returns an empty table that has room for the ids from 1 to `last_id`.
pub fn IdTable.new(last_id: u32) -> IdTable {
  var slots = 16
  while not has_room(slots, last_id) { slots *= 2 }

  IdTable { buckets: List.filled(slots / 16, [no_id; 16]), id_mask: u32(slots - 1) }
}

// Searches are short while a quarter of the slots are vacant. The largest table has to fill up, but
// it has more slots than there are ids, so every search still ends.
pub fn has_room(slots: Int, count: Int) -> Bool { count <= slots / 4 * 3 or slots == most_slots }

pub fn IdTable.has_room_for(self, id: u32) -> Bool { has_room(Int(@id_mask) + 1, id) }

// Adds an id, given that each one up to it is added at most once.
pub inline fn IdTable.insert(edit self, hash: Hash, id: u32) {
  require id != no_id, @has_room_for(id)
  claim @holds(hash & hash_bits, id)
  claim every other_hash: Hash {
    every other: u32 {
      if (old self).holds(other_hash, other) { @holds(other_hash, other) }
    }
  }

  (home, tag) = @home(hash)
  var at = home
  while @buckets[at][15] != no_id { at = @after(at, home) }

  edit bucket = @buckets[at]
  lane = masks.bitmask_x16(k => bucket[k] == no_id).trailing_zeros()
  bucket[lane] = tag | id
  prove @holds_at(hash & hash_bits, id, at, lane)
  prove every other_hash: Hash {
    every other: u32 {
      every b in 0..@buckets.size {
        every k in 0..16 {
          if (old self).holds_at(other_hash, other, b, k) { @holds_at(other_hash, other, b, k) }
        }
      }
    }
  }
}

// Returns an id that was added with this hash, and that `is_wanted` accepts. That may also be asked
// about other ids, and about `no_id`, which it has to refuse.
pub inline fn IdTable.find(self, hash: Hash, is_wanted: fn(u32) -> Bool) -> u32? {
  claim if result is some(id) { is_wanted(id) }
  claim if result is none {
    every id: u32 {
      if @holds(hash & hash_bits, id) { not is_wanted(id) }
    }
  }

  (home, tag) = @home(hash)
  var at = home
  loop {
    invariant 0 <= at < @buckets.size
    invariant every b in 0..@buckets.size {
      every k in 0..16 {
        if is_passed(b, home, at) and @buckets[b][k] & ~@id_mask == tag {
          not is_wanted(@buckets[b][k] & @id_mask)
        }
      }
    }

    bucket = @buckets[at]
    var tagged = u64(masks.bitmask_x16(k => (bucket[k] & ~@id_mask) == tag))
    while tagged != 0 {
      invariant every k in 0..16 {
        if bucket[k] & ~@id_mask == tag {
          has_bit(tagged, k) or not is_wanted(bucket[k] & @id_mask)
        }
      }

      id = bucket[masks.first_set_bit(tagged)] & @id_mask
      if is_wanted(id) { return id }
      tagged = masks.clear_first_set_bit(tagged)
    }

    if bucket[15] == no_id { return none }
    at = @after(at, home)
  }
}

// Returns an id that was probably added with this hash, or `no_id`, and takes no branch. It can be
// wrong either way, since it looks at one bucket and goes by tags alone.
pub inline fn IdTable.guess(self, hash: Hash) -> u32 {
  (home, tag) = @home(hash)
  var least = u32.max_value()
  for slot in @buckets[home] { least = min(least, slot ^ tag) }
  if least <= @id_mask { least } else { no_id }
}

// Starts loading the bucket where a search for this hash begins.
pub inline fn IdTable.prefetch(self, hash: Hash) { @buckets.prefetch(@home(hash).0) }

// Returns the bucket where a search begins, and the tag.
inline fn IdTable.home(self, hash: Hash) -> (Int, u32) {
  claim result == home_of(hash & hash_bits, @buckets.size)
  claim 0 <= result.0 < @buckets.size and result.1 & @id_mask == 0

  proof home_fits(hash, @buckets.size)
  spread = u64(hash <<% 4) *% u64(@buckets.size)
  (Int(spread >> 32), u32.wrap(spread))
}

inline fn IdTable.after(self, at: Int, home: Int) -> Int {
  next = if at + 1 == @buckets.size { 0 } else { at + 1 }
  if next == home { panic("a table always has a vacant slot") }
  next
}

// The claims are written in these terms.

// The id is in a slot that a search for this hash comes to.
pub spec fn IdTable.holds(self, hash: Hash, id: u32) -> Bool {
  opaque
  any at in 0..@buckets.size {
    any lane in 0..16 { @holds_at(hash, id, at, lane) }
  }
}

spec fn IdTable.holds_at(self, hash: Hash, id: u32, at: Int, lane: Int) -> Bool {
  require 0 <= at < @buckets.size, 0 <= lane < 16

  (home, tag) = home_of(hash, @buckets.size)
  slot = @buckets[at][lane]
  slot != no_id and slot & @id_mask == id and slot & ~@id_mask == tag and @reaches(home, at)
}

// Every bucket on the way from `home` to `at` is full.
spec fn IdTable.reaches(self, home: Int, at: Int) -> Bool {
  every b in 0..@buckets.size {
    if is_passed(b, home, at) { @buckets[b][15] != no_id }
  }
}

spec fn is_passed(bucket: Int, home: Int, at: Int) -> Bool {
  if home <= at { home <= bucket < at } else { home <= bucket or bucket < at }
}

spec fn home_of(hash: Hash, bucket_count: Int) -> (Int, u32) {
  opaque
  spread = u64(hash <<% 4) *% u64.wrap(bucket_count)
  (Int(spread >> 32), u32.wrap(spread))
}

spec fn is_bucket_count(count: Int) -> Bool { 1 <= count <= 1 << 28 and count & (count - 1) == 0 }

proof fn home_fits(hash: Hash, count: Int) {
  require is_bucket_count(count)

  spec spread = u64(hash <<% 4) *% u64(count)
  claim home_of(hash & hash_bits, count) == (Int(spread >> 32), u32.wrap(spread))
  claim spread >> 32 < count and u32.wrap(spread) & u32(16 * count - 1) == 0

  n = u64(count).trailing_zeros()
  prove 0 <= n <= 28 and count == 1 << n by bits
}
