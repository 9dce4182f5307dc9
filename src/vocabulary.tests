import ./words { words }

// The last two are too long to pack, and they begin with the one before them.
const samples: List<Text> = [
  "a", "oil", "hydroxypropyltri", "hydroxypropyltrim", "hydroxypropyltrin",
]

type Pick = Int where 0 <= it < 5
type Step = acquire(Pick) | release(Pick)

fn sample(pick: Pick) -> Spelling { words(samples[pick]).list()[0].spelling }

test "a word keeps an id of its own for as long as it's in use" (steps: List<Step>) {
  var vocabulary = Vocabulary.new(), held = List.filled(samples.size, List<WordId>())
  for step in steps {
    match step {
      :acquire(pick) => held[pick].push(vocabulary.acquire(sample(pick)))
      :release(pick) => if held[pick].pop() is some(id) {
        expect vocabulary.release(sample(pick)) == id
      }
    }

    for pick, ids in held { expect vocabulary.find(sample(pick)) == ids.last() }

    in_use = held.filter_map(ids => ids.last())
    expect Set.of(in_use).size == in_use.size and vocabulary.size() == in_use.size
    expect in_use.all(id => Int(id) < samples.size)  // Ids are reused.
  }
}
