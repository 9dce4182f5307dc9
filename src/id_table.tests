// Id n is added with `hashes[n - 1]`.
fn table_of(hashes: [Hash]) -> IdTable {
  var table = IdTable.new(u32(hashes.size))
  for at, hash in hashes { table.insert(hash, u32(at + 1)) }
  table
}

fn expect_finds_all(hashes: [Hash]) {
  table = table_of(hashes)
  for at, hash in hashes {
    expect table.find(hash, id => id == at + 1) == u32(at + 1)
    expect table.find(hash, id => id > hashes.size) is none
  }
}

test "it finds every id, whatever the hashes" (hashes: List<Hash>) { expect_finds_all(hashes) }

test "it finds every id when they all have one hash, even if they wrap around the end" {
  expect_finds_all(List.filled(each(1, 12, 13, 16, 17, 48, 96), each(0, 1, 0x800_0000, 0xfff_ffff)))
}

test "a search isn't shown the ids of other hashes" {
  hashes: List<Hash> = List.filled_by(3000, at => u32(at + 1) *% 0x9e37_79b1)
  table = table_of(hashes)
  for at, hash in hashes { expect table.find(hash, id => id != no_id) == u32(at + 1) }
  expect hashes.count(hash => table.guess(hash) == table.find(hash, id => id != no_id)) >= 2900
}

test "the largest table has room for every id" { expect has_room(most_slots, u32.max_value()) }
