// A hash table whose keys and values lie side by side in one list, so that a lookup usually reads
// a single cache line. It uses linear probing, and a removal leaves no tombstone behind.

pub trait TableKey: Plain + Equal {
  // The low bits choose a slot, so they should depend on all of the key.
  hash(self) -> u64

  // The value that marks a vacant slot. It can't be used as a key.
  vacant() -> Self
}

type Slot<K: TableKey, V: Plain> { key: K, value: V }

// The number of slots is a power of two, and at most three quarters of them are in use, so every
// search ends. No slot is vacant between a key's home and the slot that it's in.
pub type FlatTable<K: TableKey, V: Plain> { slots: List<Slot<K, V>>, pub readonly size: Size }

const first_capacity = 8

// `filler` is the value that vacant slots hold. It's never returned.
pub fn FlatTable.new(filler: V) -> FlatTable<K, V> {
  FlatTable { slots: List.filled(first_capacity, Slot { key: K.vacant(), value: filler }), size: 0 }
}

pub inline fn FlatTable.get(self, key: K) -> edit V? {
  edit slot = @slots[@find_slot(key)]
  if slot.key == K.vacant() { none } else { slot.value }
}

// Starts loading the slot where a search for this key begins.
pub inline fn FlatTable.prefetch(self, key: K) { @slots.prefetch(@home(key)) }

// Adds a key that the table doesn't have yet.
pub fn FlatTable.insert(edit self, key: K, value: V) {
  require key != K.vacant()

  if @size >= @slots.size / 4 * 3 { @grow(value) }
  at = @find_slot(key)
  if @slots[at].key == key { panic("a key was inserted twice") }
  @slots[at] = Slot { key, value }
  @size += 1
}

// Removes a key that the table has.
pub fn FlatTable.remove(edit self, key: K) {
  var hole = @find_slot(key)
  if @slots[hole].key == K.vacant() { panic("a key was removed twice") }

  // A hole would hide the keys whose search passes through it, so each of those moves back.
  mask = @slots.size - 1
  var at = (hole + 1) & mask
  while @slots[at].key != K.vacant() {
    if ((at - @home(@slots[at].key)) & mask) >= ((at - hole) & mask) {
      @slots[hole] = @slots[at]
      hole = at
    }

    at = (at + 1) & mask
  }

  @slots[hole].key = K.vacant()
  @size -= 1
}

// Mixes two numbers into a hash, by folding the halves of their 128-bit product together. It needs
// no secret seed, since only the dictionary's owner chooses what's stored.
pub inline fn hash_pair(a: u64, b: u64) -> u64 {
  (x, y) = (a ^ 0x9e37_79b9_7f4a_7c15, b ^ 0xbf58_476d_1ce4_e5b9)
  (x *% y) ^ x.mul_high(y)
}

inline fn FlatTable.home(self, key: K) -> Int { Int.wrap(key.hash()) & (@slots.size - 1) }

// Returns the slot that has the key, or else the vacant one where it belongs.
inline fn FlatTable.find_slot(self, key: K) -> Int {
  var at = @home(key)
  while @slots[at].key != key and @slots[at].key != K.vacant() { at = (at + 1) & (@slots.size - 1) }
  at
}

fn FlatTable.grow(edit self, filler: V) {
  empty = List.filled(@slots.size * 2, Slot { key: K.vacant(), value: filler })
  for slot in replace(edit @slots, empty) {
    if slot.key != K.vacant() { @slots[@find_slot(slot.key)] = slot }
  }
}
