import ingredients { Entry }

// Shows an entry as "text=1", as "text=1+2" if it's mixed, or as "text=?". Each note follows in
// angle brackets, and a flag is a ~ in front.
pub fn shown_entry(label: Str, entry: Entry) -> Text {
  verdict = match entry.verdict {
    :one(number) => "{number}"
    :mixed(numbers) => numbers.map(number => "{number}").join("+")
    :unknown => "?"
  }

  notes = entry.notes.map(note => " <{label[note.start..note.end]}>").join("")
  flag = if entry.may_contain { "~" } else { "" }
  "{flag}{label[entry.start..entry.end]}={verdict}{notes}"
}
