// Compares the dictionary with the plain one on a full-sized dictionary, and panics if they differ.

import ingredients { Dictionary }
import /bench/load { Load }
import /tests/plain
import /tests/plain_entries

fn compare(real: Dictionary, model: plain.Dictionary, labels: [Text]) {
  if real.size != model.size() { panic("the sizes differ") }
  for label in labels {
    if real.scan(label) != model.scan(label) { panic("the pieces differ for {label}") }
  }

  // The plain entries are too slow for every label.
  for label in labels.first_items(200) {
    if real.entries(label) != plain_entries.entries(model, label) {
      panic("the entries differ for {label}")
    }
  }
}

fn main() {
  load = Load.new(100_000, 6000)
  var real = Dictionary.new(), model = plain.Dictionary.new()

  // Each round adds what's missing, and then removes more than the last did.
  for round, kept_of_ten in [9, 5, 1] {
    for entry in load.entries {
      real.add(entry.phrase, entry.ingredient)
      _ = model.add(entry.phrase, entry.ingredient)
    }

    compare(real, model, load.labels.chunk(2 * round, 1000))
    for at, entry in load.entries {
      if at % 10 >= kept_of_ten and real.remove(entry.phrase) != model.remove(entry.phrase) {
        panic("the removals differ for {entry.phrase}")
      }
    }

    compare(real, model, load.labels.chunk(2 * round + 1, 1000))
  }
}
