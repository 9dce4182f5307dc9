// Builds dictionaries, and shows their answers in forms that are easy to compare.

import ingredients { Dictionary, Entry, Ingredient }

pub fn dictionary_of(phrases: [(Str, Ingredient)]) -> Dictionary {
  var dictionary = Dictionary.new()
  for (phrase, ingredient) in phrases { dictionary.add(phrase, ingredient) }
  dictionary
}

// A ⏎ stands for a line feed in the labels that these helpers take, and in the text they return.
pub fn unfolded(label: Str) -> Text { label.replace("⏎", "\n") }

fn as_line(parts: [Text]) -> Text { parts.join(" | ").replace("\n", "⏎") }

// Shows a label's entries.
pub fn shown(dictionary: Dictionary, label: Str) -> Text {
  text = unfolded(label)
  as_line(dictionary.entries(text).map(entry => shown_entry(text, entry)))
}

// Shows an entry as "text=1", as "text=1+2" if it's mixed, or as "text=?". Each note follows in
// angle brackets, and a flag is a ~ in front.
pub fn shown_entry(label: Str, entry: Entry) -> Text {
  verdict = match entry.verdict {
    :one(number) => "{number}"
    :mixed(numbers) => numbers.map(number => "{number}").join("+")
    :unknown => "?"
  }

  notes = entry.notes.map(note => " <{label[note.start..note.end]}>").join("")
  flag = if entry.may_contain { "~" } else { "" }
  "{flag}{label[entry.start..entry.end]}={verdict}{notes}"
}

// Where each of a label's entries starts and ends.
pub fn places(dictionary: Dictionary, label: Str) -> List<(Size, Size)> {
  dictionary.entries(unfolded(label)).map(entry => (entry.start, entry.end))
}

// Shows a scan, with an ingredient as "text=number" and an unrecognized stretch as "text=?".
pub fn shown_scan(dictionary: Dictionary, label: Str) -> Text {
  text = unfolded(label)
  as_line(dictionary.scan(text).map(piece => {
    number = if piece.ingredient is some(ingredient) { "{ingredient}" } else { "?" }
    "{text[piece.start..piece.end]}={number}"
  }))
}

// The start, the end and the ingredient of each piece of a scan.
pub fn scanned(dictionary: Dictionary, label: Str) -> List<(Size, Size, Ingredient?)> {
  dictionary.scan(unfolded(label)).map(piece => (piece.start, piece.end, piece.ingredient))
}
