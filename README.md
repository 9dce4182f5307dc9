# ingredients
A Stet package that finds the ingredients in a cosmetics label. You give it a dictionary of names and synonyms. It returns each ingredient's number and position, in label order, along with every stretch that it didn't recognize.

Add it to your program with `stet add DIR labels/ingredients`, where DIR is this folder.

```stet
import labels/ingredients { Dictionary }

fn main() {
  var dictionary = Dictionary.new()
  dictionary.add("Aqua", 1)
  dictionary.add("Water", 1)  // A synonym is another phrase with the same number.
  dictionary.add("1,2-Hexanediol", 2)

  label = "WATER, Moon Dust; 1,2 hexanediol."
  for piece in dictionary.scan(label) {
    text = label[piece.start..piece.end]
    match piece.ingredient {
      some(number) => Console.print("{text} is ingredient {number}")
      none => Console.print("{text} needs a look")
    }
  }
}
```
```text
WATER is ingredient 1
Moon Dust needs a look
1,2 hexanediol is ingredient 2
```

demo/main.stet is a longer example. Build it with `stet build demo/main.stet -o tmp/demo`, and run `tmp/demo "Eau, Shea Butter, Mica"`.

| Call | What it does |
|-|-|
| `add(phrase, number)` | Makes the phrase a name of that ingredient. It fails with `:no_words`, `:taken(other)` if the phrase names another ingredient, or `:full` at 2^32 nodes. |
| `scan(label)` | Returns a list of `Piece { start, end, ingredient }`. Positions are byte offsets, and `ingredient` is none for an unrecognized stretch. |
| `get(phrase)` | Returns the number that exactly this phrase names, or none. |
| `remove(phrase)` | Removes the phrase and returns its number, or none. Longer phrases and synonyms stay. |
| `size` | The number of phrases. |

## How names are matched
- **Only words count.** Case, spaces, punctuation and symbols don't, so "PEG-40", "peg 40" and "PEG40" are one phrase. Accents do count, so add "Karite" as a synonym of "Karité" if your labels drop them.
- **The longest phrase wins** at each position, from left to right.
- **A match crosses a comma only where the phrase was added with one.** "1,2-Hexanediol" is found with or without its comma, but "Lavender, Water" is never taken for "Lavender Water". Semicolons, bars and bullets count as commas. Line breaks don't.
- **Look at any label that has an unrecognized stretch.** It may be half of a name: with only "Alcohol" known, "Cetyl Alcohol" is an unknown "Cetyl" and then Alcohol.

NOTES.md has the finer rules.

## Size and speed
Each word is stored once, and a phrase is a path of word ids. All the edges are in one hash table, keyed by parent node and word, in slots of 12 bytes. What a removal frees is reused, but the tables never shrink.

test/large.stet printed these times on one core of a shared x86-64 machine, for made-up labels of 30 names (650 bytes). A million phrases took about 80 MB at the peak.

| Phrases | Add | Scan a label | Remove |
|-|-|-|-|
| 50,000 | 0.4 µs | 8 µs | 0.3 µs |
| 1,000,000 | 0.5 µs | 15 µs | 0.6 µs |

From each word of a label, a scan looks ahead no further than the longest phrase. The hash isn't keyed, so labels can come from anyone, but the dictionary should come from someone you trust.

## What's proved
These hold for every call that returns.
- A scan's pieces are in label order, lie inside the label, aren't empty and don't overlap.
- Every word that's read from the label is in a piece.
- Each ingredient is the longest phrase that the trie has at its first word, among those whose commas fit. No such phrase starts at any word of an unrecognized stretch.
- A refused `add` changes nothing. `remove` returns what `get` would have, and changes nothing if that is none.
- The bit trick that reads 16 bytes at once finds exactly their leading ASCII letters or digits, and makes the letters small.

## What's only tested
- That the trie and its hash tables hold just the phrases and commas that were added and not removed, so that removing one leaves the others intact. tests/model.tests compares them with a plain list of phrases.
- Where words begin and end, and which spellings are alike. The ASCII path is compared with the general one, and test/characters.stet tries every Unicode character.
- That calls end and don't panic. Indexes and sums that aren't proved safe are checked at run time.
