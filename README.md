# ingredients
A Stet package that finds the ingredients in a cosmetics label. You give it a dictionary of names and synonyms. It returns the label's entries in order, each with one verdict: one ingredient, mixed or unknown.

Add it to your program with `stet add DIR labels/ingredients`, where DIR is this folder.

```stet
import labels/ingredients { Dictionary }

// A heading is an entry like any other. Give it a number that your register doesn't use.
const heading: u32 = 0

fn main() {
  var dictionary = Dictionary.new()
  dictionary.add("Ingredients", heading)
  dictionary.add("May contain", heading)
  dictionary.add("Aqua", 1)
  dictionary.add("Water", 1)  // A synonym is another phrase with the same number.
  dictionary.add("Alcohol", 2)
  dictionary.add("Zinc Oxide", 3)
  dictionary.add("Mica", 4)

  label = "Ingredients: Aqua/Water, Cetearyl Alcohol, Mica (Zinc Oxide). May contain Zinc Oxide (nano)"
  for entry in dictionary.entries(label) {
    text = label[entry.start..entry.end]
    match entry.verdict {
      :one(number) if number == heading => continue
      :one(number) => Console.print("{text} is ingredient {number}")
      :mixed(numbers) => Console.print("{text} mixes {numbers}, and needs a look")
      :unknown => Console.print("{text} needs a look")
    }

    for note in entry.notes { Console.print("  check the note {label[note.start..note.end]}") }
    if entry.may_contain { Console.print("  it needn't be in the product") }
  }
}
```
```text
Aqua/Water is ingredient 1
Cetearyl Alcohol needs a look
Mica (Zinc Oxide) mixes [4, 3], and needs a look
Zinc Oxide (nano) is ingredient 3
  check the note (nano)
  it needn't be in the product
```

To find each name wherever it stands, use `scan`. demo/main.stet is an example of that. Build it with `stet build demo/main.stet -o tmp/demo`, and run `tmp/demo "Eau, Shea Butter, Mica"`.

| Call | What it does |
|-|-|
| `entries(label)` | Returns a list of `Entry { start, end, verdict, notes, may_contain }`. Positions are byte offsets. `verdict` is `:one(number)`, `:mixed(numbers)` or `:unknown`, and each note is a `Note { start, end }`. |
| `add(phrase, number)` | Makes the phrase a name of that ingredient. It fails with `:no_words`, `:taken(other)` if the phrase names another ingredient, or `:full` at 2^32 nodes. |
| `scan(label)` | Returns a list of `Piece { start, end, ingredient }`. Positions are byte offsets, and `ingredient` is none for an unrecognized stretch. |
| `get(phrase)` | Returns the number that exactly this phrase names, or none. |
| `remove(phrase)` | Removes the phrase and returns its number, or none. Longer phrases and synonyms stay. |
| `size` | The number of phrases. |

## How entries are read
- **An aside** is an amount, a word of raised digits, or a pair of ( ), [ ] or （ ） with a word inside, along with all that's in it. Other words are **main words**.
- **A may-contain mark** is "±", "+/-" with any dash, or the phrase "May contain". Every entry after the label's first mark has `may_contain` set. A pair of brackets that holds a mark is no aside.
- **Entries part** at whatever a scan counts as a comma, at a colon, at a period with white space after it, at a dash with white space on both sides, and on each side of a mark. They don't part at a "," or ":" between two digits, inside an aside, inside a broken word, or inside a name that a scan finds. A part with only asides joins the entry before it across periods, dashes and colons, as in "Mica: 2%".
- **An entry's names** are those that a scan finds in it, once its broken words are joined as below. If those leave a main word unrecognized, its main words are scanned again without the asides, which finds "Simmondsia Chinensis (Jojoba) Seed Oil". That has to find nothing but names of one ingredient. Names that are wholly inside an aside still count.
- **The verdict** is unknown if that second scan fails, or if the entry has no main word. Otherwise it's one ingredient if all the names have the same number, or else mixed, with their numbers in label order, each once.
- **The notes** are the asides that have a word in none of the names. An unknown entry has none.
- **A name can't be partly in a note.** An entry is unknown if one of its names would have a word inside a note and a word outside it, as with Lanolin Alcohol in "Lanolin (alcohol free)". "Alcohol (Denat.)" is known, since that aside is no note.

These limits give no warning:
- **A comma or an abbreviation's period can cut an unknown name in two,** and a half may be known. With only "Alcohol" known, "Alcohol, Denat." and "Denat. Alcohol" each give an unknown entry and Alcohol. So look at the neighbors of an unknown entry too.
- **A flag runs on past its brackets.** "Parfum (may contain Limonene), Glycerin" flags Glycerin too, and a mark in one shade's list flags all the later lists.
- **"Free from" means nothing to the package.** "Aqua. Free from: Talc, Alcohol" gives Talc and Alcohol as certain, after one unknown entry, and "Parfum (alcohol-free)" mixes Parfum and Alcohol.
- **A "±" is a mark wherever it stands.** "(±)-Limonene" and "Aqua 70 ± 2%" flag the rest of the label.
- **A note may change what the substance is,** as in "Zinc Oxide (nano)" or "Lanolin (hydrogenated)". The verdict doesn't allow for that, so read the notes. That goes for a heading too, which has a note in "Ingredients: [Moon Dust], Aqua". The example above would skip it.
- **A name that a scan finds is never parted.** "Lanolin. Alcohol" is one entry, Lanolin Alcohol. Not even a mark parts one, so "Lanolin [+/- Alcohol]" is that entry too, and isn't flagged.
- **There are no other ways to write a mark.** Nothing is flagged after "+ / -", "＋／－", "+-", "May also contain" or "Peut contenir", or after a "+/-" with a line break or a zero-width space inside.

### Words that are broken at the end of a line
`entries` finds Phenoxyethanol in "Aqua, Phenoxy-⏎ethanol", where ⏎ is a line break. `scan`, `add`, `get` and `remove` still take the pieces for separate words.
- **A word is broken** at a letter, a hyphen, one line break and a letter. The hyphen is "-", "‐" (U+2010) or a soft hyphen. There may be spaces on either side of the line break, and a carriage return and then a line feed are one line break. A word may be broken more than once.
- **It's recognized in a name as the whole word would be,** whether it's a main word or in an aside, and in the second scan too. An entry takes in all of its pieces, and positions are in the label as it was given.
- **The hyphen may be the name's own.** Each break is tried both ways, so "Coco-⏎Glucoside" and "Coco-⏎Gluco-⏎side" are both Coco-Glucoside. The longest name wins, and of two that are as long, the one that joins the pieces.
- **A known word's pieces don't pass for other names.** "Coconut - Water-⏎melon (Citrullus Lanatus) Seed Oil" is two entries, even if Coconut Water is known, and "Lemon¹ Tea-⏎tree Oil" is Lemon Teatree Oil, even if Tea Tree Oil is.
- **"May con-⏎tain" is a mark too,** whatever the dictionary has. Entries part where a break touches the phrase, so "Aqua, May contain-⏎Mica" flags Mica.

These limits give no warning:
- **No word is broken in a label that's one to a line,** since a line break counts as a comma there. That includes most labels with no comma, so "Phenoxy-⏎ethanol" by itself is an unknown "Phenoxy" and then Ethanol, and "May con-⏎tain: Mica" by itself has no mark.
- **A broken word that's in no name is read as separate words,** and they may be names. "Aqua (Butoxy-⏎ethanol)" mixes Aqua and Ethanol, a common name such as "(Honey-⏎suckle)" adds Honey to its entry, and Coconut Water makes one unknown entry of "Coconut - Water-⏎proof". They aren't joined in part, so "Aqua-⏎Water" is Aqua, but "Aqua-⏎Wa-⏎ter" and "Tita-⏎nium Dioxide-⏎CI 77891" are unknown.
- **A longer name that has all of a word's pieces may still win.** With Coconut Water Melon known, "Coconut - Water-⏎melon" is that name, and not Coconut and Watermelon.
- **Nothing else is joined:** not digits, and not across a blank line, a tab, another dash, a space before the hyphen or a line break with no hyphen. So "Phenoxy -⏎ethanol" is an unknown entry and then Ethanol.

## How names are matched
- **Only words count.** Case, spaces, punctuation and symbols don't, so "PEG-40", "peg 40" and "PEG40" are one phrase. But they do part words, so "SheaButter" and a hyphenated "Glyce-rin" are unknown. Accents do count, so add "Karite" as a synonym of "Karité" if your labels drop them. Signs and enclosed letters are symbols, so "(-)-Limonene" is taken for "(+)-Limonene", and "Ⓐⓠⓤⓐ" is dropped.
- **An amount or a footnote isn't a plain number.** "Ceramide 3%", "Ceramide 3.5%" and "Ceramide³" aren't Ceramide 3, but "B₁₂" is "B12". An amount is one word, so a dictionary may have "Retinol 0.5%", and then "Retinol 0,5 %" and "Retinol .5%" are found too. One that's in no name is reported as unknown, and so is a footnote. But these forms give no warning:
  - Only `%` and `％` end an amount, which has no range. So "Ceramide 3٪" and "Ceramide 3-5%" have the name Ceramide 3.
  - A "." starts an amount only at the start of the text, or right after white space or an opening bracket. So "Retinol.5%" and "Retinol <.5%" are taken for "Retinol 5%".
  - A "<" is no part of an amount, so "Retinol <1%" is Retinol 1%, and the note of "Urea <1%" is "1%".
  - A footnote in plain or circled digits is a plain number, and so is an amount whose sign comes first or on the next line. "Ceramide [3]", "Ceramide*3", "Ceramide③", "Ceramide %3" and "Ceramide 3⏎%" are all Ceramide 3.
- **Raised and lowered digits side by side are one word,** so "Vitamin B₁₂¹" isn't found as Vitamin B12.
- **The longest phrase wins** at each position, from left to right.
- **A match crosses a comma only where the phrase was added with one.** "1,2-Hexanediol" is found with or without its comma, but "Lavender, Water" is never taken for "Lavender Water". Semicolons, upright bars, raised dots and bullets count as commas. Periods, slashes, dashes, "&" and "+" don't, so "Lanolin & Alcohol" is Lanolin Alcohol.
- **A label may have one ingredient to a line,** as a spreadsheet's column does. Then every line break and tab counts as a comma, and in any other label they count for nothing. A label is one to a line if it passes two tests: it has no mark that counts as a comma, leaving out a "," between two digits, and none of its lines has a period or a dash with a space after it between two of its words. This is only for `scan` and `entries`, and it has limits that give no warning:
  - A period or a dash still doesn't keep two ingredients apart, so "Lanolin. Alcohol" is Lanolin Alcohol.
  - One stray comma turns the rule off, and so does one line like "Alcohol Denat. 5%", "C.I. 77491" or "1. Aqua". Two lines may then be merged.
  - "+/- " turns it off too, if it's between two words of a line. So "Lanolin⏎Alcohol⏎May contain +/- Mica" has Lanolin Alcohol.
  - A wrapped name is split in a label that passes both tests.
- **Look at any label that has an unrecognized stretch.** It may be half of a name: with only "Alcohol" known, "Cetyl Alcohol" is an unknown "Cetyl" and then Alcohol.

NOTES.md has the finer rules.

## Size and speed
Each word is stored once, and a phrase is a path of 16-byte nodes. All the edges are in one hash table with slots of 4 bytes, and an edge's hash is made from its parent node's and its word's. A scan reads a label 64 bytes at a time, apart from its amounts. Where the words between two commas are exactly one phrase, it goes straight to that phrase's last edge and checks the words against the path. Elsewhere it walks the trie word by word.

A removed phrase's nodes and words stay until about half of the trie may be unused. That removal then rebuilds the tables at the size that's needed, so it takes time in proportion to the dictionary, as an `add` does when a table grows.

bench/batch.stet times an exporter's batch, made up of 100,000 phrases and 100,000 labels of about 650 bytes. These are its best rounds on one core of a shared x86-64 machine, where a busy neighbor can double them. The dictionary takes 7 to 9 MB at its peak.

| Part | In all | Each |
|-|-|-|
| Add the phrases | 22 ms | 0.2 µs |
| Scan the labels | 230 ms | 2.3 µs |
| Get, remove and add again a tenth of the phrases | 6 ms | 0.2 µs a call |

To run it, use `stet build bench/batch.stet -o tmp/batch && tmp/batch`. bench/unusual.stet times tiny and odd inputs. The table was measured before a scan looked for amounts and lines, which adds about 5%. In test/large.stet, with a million phrases and no common names, a label takes about 6 µs.

From each word of a label, a scan looks ahead no further than the longest phrase, counting removed ones until the next rebuild. The hash isn't keyed, so labels can come from anyone, but the dictionary should come from someone you trust. A scan holds 40 bytes for each of the label's words, so limit the size of a stranger's label.

`entries` takes about two and a half times as long as `scan` on an ordinary label. Its time grows in step with the label's size, however the brackets nest. It holds about 200 bytes for each of the label's words, and 20 for each open bracket. A label with a broken word takes two or three times as long as one without, since it may be read twice. Its time still grows in step with its size, since no more pieces are joined than the dictionary's longest word could have.

## What's proved
These hold for every dictionary and every text, in each call that returns. The claims are on the calls in ingredients.stet, and proved.stet has one about several calls.

**The dictionary**
- A new dictionary has no phrases. After an `add`, `get` returns the number that was added, and after a `remove` it returns none. `remove` returns what `get` would have.
- An `add` or a `remove` leaves every other phrase with the same number and the same commas, even a longer one that begins with it, and even if the tables grow or are rebuilt.
- A phrase may have just the commas that it was added with since it was last removed. `size` goes up by one for a new phrase, and down by one for a removed one.
- An `add` fails with `:no_words` just if the phrase has none, and with `:taken` just if it names another ingredient. It fails with `:full` only if a node for each of its words would pass the limit, counting removed nodes that are still there. A refused `add`, or a `remove` that returns none, changes nothing.

**A scan**
- The pieces are in label order, aren't empty and don't overlap. Each runs from the start of a word to the end of one, and can be sliced from the label.
- Every word, and so every letter, digit, numeral and amount, is in a piece. Unknown words in a row are one stretch.
- Each ingredient is the longest phrase at its first word, among those that may have the label's commas. Line breaks and tabs are among those commas just if the label is one to a line. No such phrase starts at any word of an unrecognized stretch.
- A label that's just one known phrase is found whole, across the phrase's own commas, whatever else is added or removed, unless it's one to a line and has a line break or a tab between two words. In a longer label, a phrase that starts earlier may take some of its words.
- In a label that's one to a line, an ingredient has a line break or a tab inside it only where its phrase was added with a comma.
- No piece ends where the digits of an amount in ASCII do, as at the 3 of "3%" or at either digit of "3.5 %".

**Entries**
- The entries are in label order, aren't empty, don't overlap and can be sliced from the label. Every word is in exactly one, and so are all the pieces of a broken word, unless a side of "May contain" is between them.
- An entry is one ingredient only if it has a main word, and each of its main words is in a name of that ingredient, as the label stands or with the entry's asides left out.
- Unless an entry is unknown, each of its words is in a note, or in a name that has one of the entry's numbers. Each of those numbers has such a name, and a mixed entry has at least two.
- None of those names has words both inside and outside one of the entry's notes.
- Each note is an aside, and an unknown entry has no notes.
- Those names are read from the label's own words. Two words are joined only across a hyphen and one line break.

So a known entry's numbers are never made up. But it's only tested that a known name is found in an entry, and that the longest one wins there.

**The words**
- Reading 64 bytes at a time gives just the words, amounts, positions and commas that src/reading.stet and src/amounts.stet define a byte at a time. Each word is compared by the spelling that src/spelling.stet gives it, however long it is and whichever hashes collide.
- Two words of ASCII letters or digits are alike just if they differ only in case. No amount is alike to a word of ASCII digits.

### Where the proofs stop
- They know the kind of each ASCII character and of the letters from À to ÿ, and how words of those are spelled, apart from ß. Of any other character or word, they know only that it gets the same kind or spelling each time. So for those, the proofs would miss a letter that was dropped as a symbol, or a bullet that didn't count as a comma.
- The claims take the lists of spaces, line breaks, periods, dashes, opening brackets, percent signs and raised digits from the code, so they'd miss one that was left out.
- They let an entry be unknown if any of its main words starts no known name, or any word of an aside that has part of a name. So they'd miss "Zinc Oxide" being called unknown, since no name starts with "Oxide".
- They let any aside be a note. So they'd miss "Mica (Zinc Oxide)" being called Mica with a note, when it's mixed.
- They take any stretch from an opening bracket to a closing one for an aside, so they'd miss brackets that were paired wrongly.
- They don't say which commas the second scan keeps, or that a name stays inside its entry. So they'd miss an entry that took "Lavender, Water" for Lavender Water, or that joined a word in a label that's one to a line.
- They allow any way of joining a broken word's pieces, or none. So they'd miss a broken word that should have been joined and wasn't, or the wrong choice between two ways.
- They take it that Unicode's functions return, and say nothing of a call that panics or never ends.
- They say nothing of time or memory. A shortcut that was never taken, or a rebuild that freed nothing, would pass.

## What's only tested
- That an entry has the names that the two scans should find, and that none of them crosses a comma that its phrase lacks. Also where entries part, which brackets pair, the may-contain flag (even when the phrase is broken), and the order of an entry's numbers and notes, with none repeated and no needless note. tests/entries.tests has examples, and tests/same_as_plain.tests compares jumbled labels with the plain version in tests/plain_entries.stet. test/characters.stet tries every character as a bracket, a footnote and a place to part.
- That a known name is found when its words are broken, and which breaks are joined. tests/broken_words.tests has examples, and the plain version tries every way to join them. test/batch.stet wraps thousands of labels and expects the same entries, and test/characters.stet tries every character in a break. tests/decoys.tests fills the dictionary with names that have the pieces, and compares each label with its unbroken form.
- That the time for entries grows in step with the label. test/large.stet reads labels with a million brackets, marks, asides or breaks.
- Which other characters are letters, commas or invisible, and which of their spellings are alike. test/characters.stet tries every Unicode character, and checks it against Unicode's normal forms and its lists of marks, radicals and emoji. They're also compared with the plain dictionary in tests/plain.stet, which has a copy of the same rules.
- That a raised digit is never alike to a plain one, which amounts are alike, and that none is alike to a number in other digits than ASCII's. tests/numbers.tests draws numbers and writes them in each way.
- Which characters are spaces, line breaks, periods, dashes and percent signs, and which may come before the period of ".5%". test/characters.stet tries every character as each.
- That `:full` comes only when the phrases that are left really need the room, and that removed phrases give their memory back.
- That an ordinary label is read by the bit masks, and its items are found by their last edges.
- That calls end and don't panic. tests/model.tests, tests/same_as_plain.tests and test/batch.stet run many, and compare their answers with plain versions.

## What's checked at run time
A call panics if one of these fails, and no input has been seen to cause that.
- A word's spelling isn't empty, and can't be mistaken for a long word's key. That rests on Unicode's tables.
- Each hash table has a vacant slot.
- The indexes and sums that aren't proved safe are in range. One of them would fail before `:full` in a dictionary of over 3 billion different words, where a word's id no longer fits.
