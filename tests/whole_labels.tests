// Labels that need many rules at once, with the exact position of every entry and note.

import ingredients { Dictionary, Entry, Note, Verdict }
import ./helpers { dictionary_of, scanned, unfolded }

fn register() -> Dictionary {
  dictionary_of([
    ("May contain", 0),
    ("Aqua", 1),
    ("Lanolin", 2),
    ("Alcohol", 3),
    ("Lanolin Alcohol", 4),
    ("Alcohol Denat.", 5),
    ("Urea", 8),
    ("Retinol 0.5%", 10),
    ("Mica", 11),
    ("Talc", 12),
    ("Coconut", 13),
    ("Coconut Water", 14),
    ("Watermelon Seed Oil", 15),
    ("Lemon", 16),
    ("Tea Tree Oil", 17),
    ("Lemon Teatree Oil", 18),
  ])
}

fn entry(take verdict: Verdict, start: Size, end: Size, notes: [(Size, Size)] = []) -> Entry {
  Entry {
    start,
    end,
    verdict,
    notes: notes.map(((first, last)) => Note { start: first, end: last }),
    may_contain: false,
  }
}

fn flagged(take plain: Entry) -> Entry { Entry { ..plain, may_contain: true } }

test "a broken name may run into an aside, but not into a note" {
  label = "Lano-⏎lin (alco-⏎hol free), Alcohol (De-⏎nat.) ± Lanolin (alcohol free)"
  expect register().entries(unfolded(label))
    == [entry(:unknown, 0, 26), entry(:one(5), 28, 46), flagged(entry(:unknown, 50, 72))]
}

test "entries that are read again keep their notes and flags" {
  label =
    "Coconut - Water-⏎melon (Citrullus Lanatus) Seed Oil .5%, Moon Dust [+/- Lemon¹ Tea-⏎tree Oil]"
  expect register().entries(unfolded(label)) == [
    entry(:one(13), 0, 7),
    entry(:one(15), 10, 55, [(23, 42), (52, 55)]),
    entry(:unknown, 57, 66),
    flagged(entry(:one(18), 72, 93, [(77, 79)])),
  ]
}

test "a broken name is found between two marks that it's hyphenated to" {
  label = "Aqua, May contain-⏎Water-⏎melon¹ Seed Oil-⏎May contain Talc"
  expect register().entries(unfolded(label)) == [
    entry(:one(1), 0, 4),
    entry(:one(0), 6, 17),
    flagged(entry(:one(15), 19, 42, [(31, 33)])),
    flagged(entry(:one(0), 44, 55)),
    flagged(entry(:one(12), 56, 60)),
  ]
}

test "where entries part follows the removal and return of a broken name" {
  label = unfolded("Aqua - Coconut - Water-⏎melon (Citrullus Lanatus) Seed Oil")
  var dictionary = register()
  expect dictionary.remove("Watermelon Seed Oil") == 15
  expect dictionary.entries(label) == [entry(:one(1), 0, 4), entry(:unknown, 7, 58)]

  dictionary.add("Watermelon Seed Oil", 4294967295)
  expect dictionary.entries(label)
    == [entry(:one(1), 0, 4), entry(:one(13), 7, 14), entry(:one(4294967295), 17, 58, [(30, 49)])]
}

test "an amount that starts a line finishes a name only if the label isn't one to a line" {
  column = "Urea .5%⏎Retinol⏎.5%⏎Mica"
  urea = entry(:one(8), 0, 8, [(5, 8)])
  expect register().entries(unfolded(column))
    == [urea, entry(:unknown, 9, 16), entry(:unknown, 17, 20), entry(:one(11), 21, 25)]
  expect scanned(register(), column) == [(0, 4, 8), (5, 20, none), (21, 25, 11)]
  expect register().entries(unfolded("Urea .5%, Retinol⏎.5%, Mica"))
    == [urea, entry(:one(10), 10, 21), entry(:one(11), 23, 27)]
}

test "a mark may be broken by a soft hyphen, among full-width punctuation" {
  expect register().entries("Talc（May con\u{ad}\r\ntain：Mica），Aqua") == [
    entry(:one(12), 0, 4),
    entry(:one(0), 7, 22),
    flagged(entry(:one(11), 25, 29)),
    flagged(entry(:one(1), 35, 39)),
  ]
}

test "an empty dictionary still parts and flags entries" {
  label = "Aqua (Water), May con-⏎tain: Mica 5%"
  expect Dictionary.new().entries(unfolded(label))
    == [entry(:unknown, 0, 12), entry(:unknown, 14, 27), flagged(entry(:unknown, 29, 36))]
  expect scanned(Dictionary.new(), label) == [(0, 36, none)]
}
