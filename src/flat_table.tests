// A key whose test chooses its hash, and so can make keys collide.
data Rigged { hash_value: u64, id: Int }

Rigged is TableKey {
  fn hash(self) -> u64 { @hash_value }
  fn vacant() -> Rigged { Rigged { hash_value: 0, id: -1 } }
}

// Adds the key if it's absent, and otherwise removes it.
fn toggle(
  edit table: FlatTable<Rigged, Int>,
  edit model: Map<Rigged, Int>,
  key: Rigged,
  value: Int,
) {
  if model.swap_remove(key) is none {
    table.insert(key, value)
    model[key] = value
  } else {
    table.remove(key)
  }
}

type Pick = Int where 0 <= it < 24

// The homes are the last three slots and the first three, so runs of keys wrap around the end.
fn crowded_key(pick: Pick) -> Rigged { Rigged { hash_value: u64.wrap(pick % 6 - 3), id: pick } }

test "it agrees with a Map when keys crowd around the table's end" (picks: List<Pick>) {
  var table = FlatTable<Rigged, Int>.new(0), model = Map<Rigged, Int>()
  for step, pick in picks {
    toggle(edit table, edit model, crowded_key(pick), step)
    expect table.size == model.size
    for other in 0..24 {
      expect table.get(crowded_key(other)) == model.get(crowded_key(other))
    }
  }
}

test "removing a key never hides another, wherever their homes are" {
  for homes in 0..8.pow(4) {
    keys = List.filled_by(4, id => Rigged { hash_value: u64(homes >> (3 * id)), id })
    for removed in keys {
      var table = FlatTable<Rigged, Int>.new(0)
      for key in keys { table.insert(key, key.id) }
      table.remove(removed)
      for key in keys {
        expect table.get(key) == if key == removed { none } else { some(key.id) }
      }
    }
  }
}

fn spread_key(id: Size) -> Rigged { Rigged { hash_value: hash_pair(u64(id), 0), id } }

test "it keeps every key as it grows" {
  var table = FlatTable<Rigged, Int>.new(0)
  for id in 0..5000 { table.insert(spread_key(id), id) }
  for id in 0..5000 { expect table.get(spread_key(id)) == id }
  expect table.get(spread_key(5000)) is none and table.get(Rigged.vacant()) is none
}

test "a steady turnover of keys needs no more slots" {
  var table = FlatTable<Rigged, Int>.new(0)
  for id in 0..1000 {
    table.insert(spread_key(id), id)
    table.remove(spread_key(id))
  }

  expect table.slots.size == first_capacity
}

// At this load, random hashes put a key 1.5 slots from its home on average.
test "keys that differ in only a few bits are spread as well as random ones" {
  (a_step, b_step): (u64, u64) =
    each((1, 0), (0, 1), (1, 1), (1 << 16, 0), (1 << 40, 0), (0, 1 << 40))
  var table = FlatTable<Rigged, Int>.new(0), distance = 0
  for id in 0..6144 {
    key = Rigged { hash_value: hash_pair(u64(id) * a_step, u64(id) * b_step), id }
    table.insert(key, id)
  }

  for at, slot in table.slots {
    if slot.key != Rigged.vacant() {
      distance += (at - table.home(slot.key)).floor_mod(table.slots.size)
    }
  }

  expect distance <= 3 * table.size
}
