// Compares the dictionary with the plain one on a full-sized dictionary, and panics if they differ.
// It also wraps the labels, and expects the same entries.

import ingredients { Dictionary, Entry }
import random
import unicode
import /bench/load { Load }
import /tests/plain
import /tests/plain_entries

fn compare(real: Dictionary, model: plain.Dictionary, labels: [Text]) {
  if real.size != model.size() { panic("the sizes differ") }
  for label in labels {
    if real.scan(label) != model.scan(label) { panic("the pieces differ for {label}") }
  }

  // The plain entries are too slow for every label.
  for label in labels.first_items(200) {
    if real.entries(label) != plain_entries.entries(model, label) {
      panic("the entries differ for {label}")
    }
  }
}

// Ends a line at about one in `width` of the places where it could: between two letters, with a new
// hyphen, or after a name's own. Also returns where each byte of the label has moved to.
fn wrapped(edit rng: random.Rng, label: Str, width: Int) -> (Text, List<Size>) {
  var text = "", moved = List<Size>(), before = ' ', last = ' '
  for c in label.chars {
    if unicode.is_letter(c) and rng.below(width) == 0 {
      if unicode.is_letter(last) { text.add("-\n") }
      if unicode.is_letter(before) and last == '-' { text.add("\n") }
    }

    for at in 0..c.utf8_size() { moved.push(text.size + at) }
    text.push_char(c)
    (before, last) = (last, c)
  }

  (text, moved)
}

// A fragment of an unknown word may be a name, so this leaves out the entries that have such a
// word.
fn check_wrapped(real: Dictionary, labels: [Text]) {
  var rng = random.new(1), count = 0
  for label in labels {
    (text, moved) = wrapped(edit rng, label, 1 + rng.below(30))
    entries = real.entries(text)
    for entry in real.entries(label) {
      if entry.verdict == :unknown or not entry.notes.is_empty() { continue }

      count += 1
      if not entries.has(Entry {
        ..entry,
        start: moved[entry.start],
        end: moved[entry.end - 1] + 1,
      }) {
        Console.print("{label[entry.start..entry.end]} is lost in {text}")
        panic("a wrapped name wasn't found")
      }
    }
  }

  if count < 10 * labels.size { panic("too few entries were known") }
}

fn main() {
  load = Load.new(100_000, 6000)
  var real = Dictionary.new(), model = plain.Dictionary.new()

  // Each round adds what's missing, and then removes more than the last did.
  for round, kept_of_ten in [9, 5, 1] {
    for name in load.register {
      real.add(name.phrase, name.ingredient)
      _ = model.add(name.phrase, name.ingredient)
    }

    compare(real, model, load.labels.chunk(2 * round, 1000))
    check_wrapped(real, load.labels.chunk(2 * round, 1000))
    for at, name in load.register {
      if at % 10 >= kept_of_ten and real.remove(name.phrase) != model.remove(name.phrase) {
        panic("the removals differ for {name.phrase}")
      }
    }

    compare(real, model, load.labels.chunk(2 * round + 1, 1000))
  }
}
