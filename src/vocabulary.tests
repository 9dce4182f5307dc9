// The last three are too long for a key, and they begin with the one before them.
const samples: List<Text> = [
  "a", "oil", "hydroxypropyltri", "hydroxypropyltrim", "hydroxypropyltrin",
  "hydroxypropyltrihydroxypropyltrim",
]

type Pick = Int where 0 <= it < 6

test "a word keeps an id and a key of its own" (picks: List<Pick>) {
  var vocabulary = Vocabulary.new(), held = Map<Pick, WordId>()
  _ = vocabulary.grow()
  for pick in picks {
    id = vocabulary.intern_spelling(chunks_of(samples[pick]))
    expect held.get_or_insert(pick, id) == id and vocabulary.size == held.size
    for other, sample in samples {
      (key, _) = vocabulary.identify(chunks_of(sample))
      expect (key == vocabulary.key(id)) == (other == pick)
    }
  }
}

test "it keeps every word as it grows" {
  var vocabulary = Vocabulary.new()
  spellings = List.filled_by(2000, n => chunks_of("{"x".repeat(n % 40)}{n}"))
  var ids = List<WordId>()
  for spelling in spellings {
    if not vocabulary.has_room() {
      new_ids = vocabulary.grow()
      ids = ids.map(id => new_ids[Int(id)])
    }

    ids.push(vocabulary.intern_spelling(spelling))
  }

  for at, spelling in spellings {
    expect vocabulary.intern_spelling(spelling) == ids[at]
      and vocabulary.spelling(ids[at]) == spelling
  }

  expect vocabulary.size == spellings.size
}
