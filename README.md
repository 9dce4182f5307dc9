# ingredients
A Stet package that finds the ingredients in a cosmetics label. You give it a dictionary of names and synonyms. It returns each ingredient's number and position, in label order, along with every stretch that it didn't recognize.

Add it to your program with `stet add DIR labels/ingredients`, where DIR is this folder.

```stet
import labels/ingredients { Dictionary }

fn main() {
  var dictionary = Dictionary.new()
  dictionary.add("Aqua", 1)
  dictionary.add("Water", 1)  // A synonym is another phrase with the same number.
  dictionary.add("1,2-Hexanediol", 2)

  label = "WATER, Moon Dust; 1,2 hexanediol."
  for piece in dictionary.scan(label) {
    text = label[piece.start..piece.end]
    match piece.ingredient {
      some(number) => Console.print("{text} is ingredient {number}")
      none => Console.print("{text} needs a look")
    }
  }
}
```
```text
WATER is ingredient 1
Moon Dust needs a look
1,2 hexanediol is ingredient 2
```

demo/main.stet is a longer example. Build it with `stet build demo/main.stet -o tmp/demo`, and run `tmp/demo "Eau, Shea Butter, Mica"`.

| Call | What it does |
|-|-|
| `add(phrase, number)` | Makes the phrase a name of that ingredient. It fails with `:no_words`, `:taken(other)` if the phrase names another ingredient, or `:full` at 2^32 nodes. |
| `scan(label)` | Returns a list of `Piece { start, end, ingredient }`. Positions are byte offsets, and `ingredient` is none for an unrecognized stretch. |
| `get(phrase)` | Returns the number that exactly this phrase names, or none. |
| `remove(phrase)` | Removes the phrase and returns its number, or none. Longer phrases and synonyms stay. |
| `size` | The number of phrases. |

## How names are matched
- **Only words count.** Case, spaces, punctuation and symbols don't, so "PEG-40", "peg 40" and "PEG40" are one phrase. Accents do count, so add "Karite" as a synonym of "Karité" if your labels drop them.
- **The longest phrase wins** at each position, from left to right.
- **A match crosses a comma only where the phrase was added with one.** "1,2-Hexanediol" is found with or without its comma, but "Lavender, Water" is never taken for "Lavender Water". Semicolons, bars and bullets count as commas. Line breaks don't.
- **Look at any label that has an unrecognized stretch.** It may be half of a name: with only "Alcohol" known, "Cetyl Alcohol" is an unknown "Cetyl" and then Alcohol.

NOTES.md has the finer rules.

## Size and speed
Each word is stored once, and a phrase is a path of 16-byte nodes. All the edges are in one hash table with slots of 4 bytes, and an edge's hash is made from its parent node's and its word's. A scan reads a label 64 bytes at a time. Where the words between two commas are exactly one phrase, it goes straight to that phrase's last edge and checks the words against the path. Elsewhere it walks the trie word by word.

A removed phrase's nodes and words stay until about half of the trie may be unused. That removal then rebuilds the tables at the size that's needed, so it takes time in proportion to the dictionary, as an `add` does when a table grows.

bench/batch.stet times an exporter's batch, made up of 100,000 phrases and 100,000 labels of about 650 bytes. These are its best rounds on one core of a shared x86-64 machine, where a busy neighbor can double them. The dictionary takes 7 to 9 MB at its peak.

| Part | In all | Each |
|-|-|-|
| Add the phrases | 22 ms | 0.2 µs |
| Scan the labels | 230 ms | 2.3 µs |
| Get, remove and add again a tenth of the phrases | 6 ms | 0.2 µs a call |

To run it, use `stet build bench/batch.stet -o tmp/batch && tmp/batch`. bench/unusual.stet times tiny and odd inputs. In test/large.stet, with a million phrases and no common names, a label takes about 6 µs.

From each word of a label, a scan looks ahead no further than the longest phrase, counting removed ones until the next rebuild. The hash isn't keyed, so labels can come from anyone, but the dictionary should come from someone you trust.

## What's proved
These hold for every call that returns.
- A refused `add` changes nothing. `remove` returns what `get` would have, and changes nothing if that is none.
- Every piece starts where a word that was read starts, and ends where one ends.
- The word-by-word walk finds the longest phrase that the trie has at a word, among those whose commas fit. That a scan's pieces agree with that walk is only tested.

## What's only tested
- That a scan's pieces are in label order, lie inside the label, aren't empty, don't overlap and cover every word. That each ingredient is the longest phrase at its first word, and that none starts in an unrecognized stretch. These are marked `tested claim` in the code.
- That the trie and its hash tables hold just the phrases and commas that were added and not removed, so that removing one leaves the others intact. tests/model.tests compares them with a plain list of phrases. tests/same_as_plain.tests and test/batch.stet compare every call with the plain dictionary in tests/plain.stet.
- Where words begin and end, and which spellings are alike. The fast paths are compared with the plain dictionary, and test/characters.stet tries every Unicode character.
- That calls end and don't panic. Indexes and sums that aren't proved safe are checked at run time.
