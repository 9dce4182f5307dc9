# ingredients
This Stet package reads the ingredient list of a cosmetics label. Labels are punctuated inconsistently, and one substance goes by many names. You give the package a dictionary of those names, each with its standard number, and it tells you which ingredients a label lists, where they stand in the text, and what it didn't recognize. It reports the words that it doesn't know, but some labels do [mislead it](#wrong-answers-that-come-with-no-warning).

## Reading a label
Add the package to your program with `stet add DIR labels/ingredients`, where DIR is this folder. An **entry** is one item of a label's list, and `entries` returns them in order.

```stet
import labels/ingredients { Dictionary }

// A heading is an entry like any other. Give it a number that your register doesn't use.
const heading: u32 = 0

fn main() {
  var dictionary = Dictionary.new()
  dictionary.add("Ingredients", heading)
  dictionary.add("May contain", heading)
  dictionary.add("Aqua", 1)
  dictionary.add("Water", 1)  // A synonym is another name with the same number.
  dictionary.add("Alcohol", 2)
  dictionary.add("Zinc Oxide", 3)
  dictionary.add("Mica", 4)

  label = "Ingredients: Aqua/Water, Cetearyl Alcohol, Mica (Zinc Oxide). May contain Zinc Oxide (nano)"
  for entry in dictionary.entries(label) {
    text = label[entry.start..entry.end]
    match entry.verdict {
      :one(number) if number == heading => Console.print("{text} is a heading")
      :one(number) => Console.print("{text} is ingredient {number}")
      :mixed(numbers) => Console.print("{text} mixes {numbers}, and needs a look")
      :unknown => Console.print("{text} needs a look")
    }

    for note in entry.notes { Console.print("  check the note {label[note.start..note.end]}") }
    if entry.may_contain { Console.print("  it needn't be in the product") }
  }
}
```
```text
Ingredients is a heading
Aqua/Water is ingredient 1
Cetearyl Alcohol needs a look
Mica (Zinc Oxide) mixes [4, 3], and needs a look
May contain is a heading
Zinc Oxide (nano) is ingredient 3
  check the note (nano)
  it needn't be in the product
```

Each entry has a `start` and an `end`, which are byte offsets into the label, and a **verdict**. That is `:one` if its names all have the same number, `:mixed` if they have several, which it lists once each in label order, or `:unknown`. Its **notes** are the remarks that the verdict leaves out, and the `may_contain` **flag** says that it needn't be in the product.

A **phrase** is any text that the dictionary holds as a name. These are the other calls on a dictionary:

| Call | What it does |
|-|-|
| `add(phrase, number)` | It makes the phrase a name of that ingredient. It fails with `:no_words`, with `:taken(other)` if the phrase names another ingredient, or with `:full` if the dictionary has no room. |
| `get(phrase)` | It returns the number that exactly this phrase names, or none. |
| `remove(phrase)` | It removes the phrase and returns its number, or none. Longer phrases and synonyms stay. |
| `size` | This field counts the phrases. |
| `scan(label)` | It finds each name wherever it stands, with no regard for entries. It returns **pieces**, each with a `start`, an `end` and an `ingredient`, which is none for an unrecognized stretch. |

To try a scan, run `stet build demo/main.stet -o tmp/demo && tmp/demo "Eau, Shea Butter, Mica"`.

## How it reads
This is the outline, and NOTES.md has the finer rules. In the examples, ⏎ stands for a line break.

### Names
Only words count. Case, spaces, punctuation and symbols don't, so "PEG-40", "peg 40" and "PEG40" are one phrase. They do part words, so "SheaButter" and "Glyce-rin" are unknown. Accents count, so add "Karite" as a synonym of "Karité" if your labels drop them.

An **amount**, such as "5%" or "0,5 %", is one word, and so is a **footnote** in raised digits. Neither is a plain number, so "Ceramide 3%" and "Ceramide³" aren't Ceramide 3. A name may have an amount, so "Retinol 0.5%" is also found as "Retinol 0,5 %" or "Retinol .5%".

A scan goes from left to right, and the longest phrase wins at each position. A name crosses a comma only where its phrase was added with one. So "1,2-Hexanediol" is found with or without its comma, but "Lavender, Water" is never Lavender Water. Semicolons, upright bars, raised dots and bullets count as commas too.

### Lines
Line breaks and tabs usually count for nothing, so a name may wrap. But a label is **one to a line**, like a spreadsheet's column, if it passes two tests. It has no comma, other than a "," between two digits, and none of its lines has a period or a dash, followed by a space, between two of its words. In such a label, every line break and tab counts as a comma for `scan` and `entries`.

### Entries
An **aside** is an amount, a footnote, or a pair of brackets with a word inside, along with all that's in it. The other words are **main words**. A **mark** is "±", "+/-" or "May contain", and every entry after the first mark is flagged.

Entries part at commas and colons, at a period with white space after it, at a dash with white space on both sides, and on each side of a mark. They don't part inside an aside, a name or a hyphenated word, or at a "," or ":" between two digits. Asides that stand alone after a period, a dash or a colon join the entry before them, as in "Mica: 2%".

An entry's names are those that a scan finds in it. If that leaves a main word unrecognized, a **second scan** tries the main words without the asides, which finds "Simmondsia Chinensis (Jojoba) Seed Oil". It has to find nothing but names of one ingredient, or the entry is unknown. So is an entry with no main word.

An aside is a note if it has a word that's in none of the entry's names, and an unknown entry has no notes. An entry is also unknown if a name is partly inside a note, as Lanolin Alcohol is in "Lanolin (alcohol free)". "Alcohol (Denat.)" is known, since that aside is no note.

### Broken words
A **broken word** is cut into **fragments** by a hyphen at the end of a line. `entries` finds Phenoxyethanol in "Aqua, Phenoxy-⏎ethanol", and it does the same in an aside, in a second scan and in "May con-⏎tain". The hyphen may also be the name's own, as in "Coco-⏎Glucoside". The other calls take the fragments for separate words.

## Wrong answers that come with no warning
The likeliest come first. Each example assumes that the dictionary has the names in its answer.

1. **Half of an unknown name may be a known one.** With only Alcohol known, "Alcohol, Denat." and "Denat. Alcohol" each give an unknown entry and Alcohol, and a scan also finds Alcohol in "Cetyl Alcohol". So look at the neighbors of anything that's unknown.
2. **A note may change what the substance is,** as in "Zinc Oxide (nano)" or "Lanolin (hydrogenated)", and the verdict doesn't allow for that. Read the notes, even those of a heading, which has one in "Ingredients: [Moon Dust], Aqua".
3. **There are no other ways to write a mark.** Nothing is flagged after "Peut contenir", "May also contain", "+ / -", "+-" or "＋／－", or after a "+/-" with a line break or a zero-width space inside.
4. **A flag may reach too far.** It runs on past its brackets, so "Parfum (may contain Limonene), Glycerin" flags Glycerin, and a mark in one shade's list flags all the later lists. A "±" is a mark wherever it stands, even in "(±)-Limonene" or "Aqua 70 ± 2%".
5. **"Free from" means nothing to the package.** "Aqua. Free from: Talc, Alcohol" gives Talc and Alcohol as certain, after one unknown entry, and "Parfum (alcohol-free)" mixes Parfum and Alcohol.
6. **Only a comma keeps two names from making a third.** A period, colon, slash, dash, "&", "+", star, arrow or emoji doesn't, so "Lanolin & Alcohol" and "Lanolin. Alcohol" are Lanolin Alcohol. Not even a mark does, so "Lanolin [+/- Alcohol]" is that one entry, with no flag.
7. **A "<" is no part of an amount.** "Retinol <1%" is Retinol 1%, and the note of "Urea <1%" is "1%". A "." starts an amount only at the start of the text, or right after white space or an opening bracket, so "Retinol <.5%", "Retinol.5%" and the full-width "Retinol ．5%" are Retinol 5%.
8. **A column may not pass for one to a line,** and its lines may then be merged. One stray comma is enough, and so is one line like "Alcohol Denat. 5%", "Aqua - 70%", "C.I. 77491" or "1. Aqua". So is "+/- " between two words, and "Lanolin⏎Alcohol⏎May contain +/- Mica" has Lanolin Alcohol.
9. **A wrapped label may pass for one to a line,** as most with no comma do. Its names are then split at each line's end, and no fragments are joined. "Phenoxy-⏎ethanol" by itself is an unknown "Phenoxy" and then Ethanol, and "May con-⏎tain: Mica" by itself has no mark.
10. **The fragments of an unknown word may be names.** "Aqua (Butoxy-⏎ethanol)" mixes Aqua and Ethanol, "(Honey-⏎suckle)" adds Honey to its entry, and Coconut Water makes one unknown entry of "Coconut - Water-⏎proof". Such a word isn't joined in part, so "Aqua-⏎Water" is Aqua, but "Aqua-⏎Wa-⏎ter" and "Tita-⏎nium Dioxide-⏎CI 77891" are unknown.
11. **Only letters are joined, and only across a hyphen and one line break.** Digits aren't, and nothing is joined across a blank line, a tab, another dash, a space before the hyphen or a line break with no hyphen. So "Phenoxy -⏎ethanol" is an unknown entry and then Ethanol.
12. **Some amounts and footnotes pass for plain numbers.** An amount has no range, and it has to end in "%" or "％" with no line break or tab before that sign. A footnote has to be in raised digits. So Ceramide 3 is found in "Ceramide 3-5%", "Ceramide [3]", "Ceramide*3", "Ceramide③", "Ceramide %3", "Ceramide 3⏎%", "Ceramide 3٪", "Ceramide 3﹪" and the full-width "Ceramide ３．５％".
13. **Signs and primes are ignored.** "(-)-Limonene" is taken for "(+)-Limonene", and "N,N-Dimethylurea" for "N,N'-Dimethylurea". A dictionary can't give the two different numbers.
14. **A longer name that has all of a known word's fragments wins.** With Coconut Water Melon known, "Coconut - Water-⏎melon" is that name, and not Coconut and Watermelon.
15. **Enclosed letters are symbols,** because labels use Ⓡ for ®. So "Ⓐⓠⓤⓐ" is dropped.

## Size and speed
The dictionary is a trie, in which each word is stored once and a phrase is a path of 16-byte nodes. All the edges are in one hash table, with slots of 4 bytes. A removed phrase's nodes and words stay until about half of the trie may be unused. That removal then rebuilds the tables, so it takes time in proportion to the dictionary, as an `add` does when a table grows.

These are the best of 20 rounds on one core of a shared x86-64 machine, where a busy neighbor can double them. The load is 100,000 phrases, which take 7 to 9 MB at their peak, and 100,000 labels of about 650 bytes. To measure it yourself, run `stet build bench/batch.stet -o tmp/batch && tmp/batch`. bench/unusual.stet times tiny and odd inputs.

| Part | In all | Each |
|-|-|-|
| Add the phrases | 13 ms | 0.13 µs |
| Read the labels' entries | 500 ms | 5.0 µs |
| Scan the labels | 160 ms | 1.6 µs |
| Get, remove and add again a tenth of the phrases | 4.4 ms | 0.15 µs a call |

A label with broken words takes two or three times as long, since it may be read twice. With a million phrases and no common names, as in test/large.stet, a label's entries take about 8 µs and its scan about 5 µs.

The time grows in step with a label's size. From each word, a scan looks ahead no further than the longest phrase, counting removed ones until the next rebuild, and no more fragments are joined than the longest word could have. The hash isn't keyed, so labels can come from anyone, but the dictionary should come from someone you trust. Do limit the size of a stranger's label. A scan holds 40 bytes for each word, and `entries` holds about 200, with 20 more for each open bracket.

## What's proved
These hold for every dictionary and every text, in each call that returns. The claims are on the calls in ingredients.stet, and proved.stet has one about several calls.

**Entries**
- The entries are in label order, aren't empty, don't overlap and can be sliced from the label. Every word is in exactly one, and so are all the fragments of a broken word, unless a side of "May contain" is between them.
- An entry is one ingredient only if it has a main word, and each of its main words is in a name of that ingredient, as the label stands or with the entry's asides left out.
- Unless an entry is unknown, each of its words is in a note, or in a name that has one of the entry's numbers. Each of those numbers has such a name, and a mixed entry has at least two.
- Each note is an aside, none of those names is partly inside one, and an unknown entry has no notes.
- Those names are read from the label's own words. Two words are joined only across a hyphen and one line break.

So a known entry's numbers are never made up. But it's only tested that a known name is found in an entry, and that the longest one wins there.

**A scan**
- The pieces are in label order, aren't empty, don't overlap and can be sliced from the label. Each runs from the start of a word to the end of one.
- Every word, and so every letter, digit and amount, is in a piece. Unknown words in a row are one stretch.
- Each ingredient is the longest phrase at its first word, among those that may have the label's commas. Line breaks and tabs are among those commas just if the label is one to a line. No such phrase starts at any word of an unrecognized stretch.
- A label that's just one known phrase is found whole, across the phrase's own commas, whatever else is added or removed. The exception is one that's one to a line, with a line break or a tab between two words.
- No piece ends where the digits of an amount in ASCII do, as at either digit of "3.5 %".

**The dictionary**
- A new dictionary has no phrases. After an `add`, `get` returns the number that was added, and after a `remove` it returns none. `remove` returns what `get` would have, and `size` goes up or down by one for a new or a removed phrase.
- An `add` or a `remove` leaves every other phrase with the same number and the same commas, even if the tables grow or are rebuilt. A phrase may have just the commas that it was added with since it was last removed.
- An `add` fails with `:no_words` just if the phrase has none, and with `:taken` just if it names another ingredient. It fails with `:full` only if a node for each of its words would pass the limit of 2^32, counting removed nodes that are still there. A refused `add`, or a `remove` that returns none, changes nothing.

**Words**
- The fast reader, which takes 64 bytes at a time, gives just the words, amounts, positions and commas that src/reading.stet and src/amounts.stet define a byte at a time. Each word is compared by the spelling that src/spelling.stet gives it, however long it is and whichever hashes collide.
- Two words of ASCII letters or digits are alike just if they differ only in case, and no amount is alike to a word of ASCII digits.

## What's only tested
- **The proofs don't say that an entry has the names that it should.** They let it be unknown if no name starts at one of its main words, or at a word of an aside that has part of a name, so they'd miss "Zinc Oxide" being called unknown. They let any aside be a note, so they'd miss "Mica (Zinc Oxide)" being called Mica. They don't say which commas the second scan keeps, or that a name stays inside its entry, so they'd miss an entry that took "Lavender, Water" for Lavender Water.
- **They don't cover** where entries part, which brackets pair, the flag, or the order of an entry's numbers and notes, with none repeated. For this point and the one above, tests/ has examples by subject, and tests/same_as_plain.tests compares jumbled labels with a plain version that shares no code with the package.
- **They allow any way of joining a broken word, or none,** even in a label that's one to a line. The plain version tries every way. test/batch.stet and tests/decoys.tests also compare broken labels with their unbroken forms.
- **They know the kinds of only ASCII and the letters from À to ÿ,** and the spellings of only those, apart from ß. They'd miss another letter being dropped as a symbol, or a bullet that didn't count as a comma. They also take the lists of spaces, line breaks, periods, dashes, percent signs and raised digits from the code, along with what may come before ".5%". test/characters.stet tries every Unicode character in each role, against Unicode's own tables.
- **They don't say which amounts are alike,** that none is alike to a number in other digits than ASCII's, or that a raised digit is never alike to a plain one. tests/numbers.tests writes numbers in each way.
- **They say nothing of time or memory.** Tests check that ordinary labels take the fast paths, that removed phrases give their memory back, and that `:full` comes only when the room is really needed. test/large.stet reads labels with a million brackets, marks, asides or broken words.
- **They don't say that a call returns,** and they assume that Unicode's functions do. tests/model.tests and test/batch.stet make many calls, and compare the answers with plain versions. A call panics if a word's spelling is empty or could be mistaken for a long word's key, if a hash table has no vacant slot, or if an index or a sum is out of range. Those are checked at run time, and no label or phrase has been seen to fail one. One would fail before `:full` with over 3 billion different words.

## Finding your way in the code
ingredients.stet has the public calls. `entries_of`, in src/entries.stet, has the steps of reading a label, and src/characters.stet has the classes of characters. Each file begins by saying what it's for. To check a change, run `stet prove --thorough`, and then `stet test --thorough --scripts`.
