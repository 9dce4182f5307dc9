// Interns the dictionary's words, so that each is stored once and the trie deals only in numbers.

import ./flat_table { FlatTable }
import ./words { Packed, Spelling }

pub type WordId = distinct u32

// `uses` counts the trie's edges that have this word. There are fewer than 2^32 edges, so both
// fields always fit.
type Entry { id: WordId, uses: u32 }

// The ids in use and those in `free_ids` together run from 0 up, with no gaps.
pub type Vocabulary {
  short: FlatTable<Packed, Entry>,
  long: Map<Text, Entry>,
  free_ids: List<WordId>,
}

pub fn Vocabulary.new() -> Vocabulary {
  Vocabulary { short: FlatTable.new(Entry { id: 0, uses: 0 }), long: Map(), free_ids: [] }
}

pub fn Vocabulary.size(self) -> Int { @short.size + @long.size }

pub inline fn Vocabulary.find(self, spelling: Spelling) -> WordId? { @entry(spelling)?.id }

pub inline fn Vocabulary.prefetch(self, spelling: Spelling) {
  if spelling is :short(packed) { @short.prefetch(packed) }
}

// Counts one more use of a word, which is added if it's new.
pub fn Vocabulary.acquire(edit self, spelling: Spelling) -> WordId {
  if edit @entry(spelling) is some(entry) {
    entry.uses += 1
    return entry.id
  }

  id = @free_ids.pop() else WordId(@size())
  match spelling {
    :short(packed) => @short.insert(packed, Entry { id, uses: 1 })
    :long(text) => @long[text] = Entry { id, uses: 1 }
  }

  id
}

// Undoes one `acquire`, and returns the id that it gave. A word with no uses left is forgotten, and
// its id may go to another.
pub fn Vocabulary.release(edit self, spelling: Spelling) -> WordId {
  edit entry = @entry(spelling) else panic("a word is released only after it's acquired")
  entry.uses -= 1
  id = entry.id
  if entry.uses > 0 { return id }

  match spelling {
    :short(packed) => @short.remove(packed)
    :long(text) => _ = @long.swap_remove(text)
  }

  @free_ids.push(id)
  id
}

inline fn Vocabulary.entry(self, spelling: Spelling) -> edit Entry? {
  match spelling {
    :short(packed) => @short.get(packed)
    :long(text) => @long.get(text)
  }
}
