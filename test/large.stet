// Fills dictionaries of a realistic size and of a million phrases, scans labels made from them, and
// removes every phrase again. It also reads some very long labels. It panics at a wrong answer, and
// prints how long each part took.

import ingredients { Dictionary, Entry, Piece }
import random

const names_per_label = 30
const label_count = 20_000

// Each number has its own word of 3 to 13 letters. One in fifty is 12 letters longer.
fn word(number: Size) -> Text {
  var text = "Hydroxyethyl".repeat(Int(number % 50 == 49)), left = number
  text.add("aeiouaeio"[..2 + number % 7])
  loop {
    text.add("{Char("bcdfghjklmnpqrstvwxz"[left % 20])}")
    left /= 20
    if left == 0 { return text }
  }
}

// Four phrases share each first word, and the shortest of them begins the other three.
fn phrase(number: Size) -> Text {
  family = number / 4
  match number % 4 {
    0 => word(family)
    1 => "{word(family)} {word(family % 300)}"
    2 => "{word(family)} {word(family % 300)} ({word(family % 41)}) Extract"
    else => "{word(family)}-{family % 100},{word(family % 997)}"
  }
}

data Label { text: Text, pieces: List<Piece> }

fn random_label(edit rng: random.Rng, phrases: [Text]) -> Label {
  var text = "", pieces = List<Piece>()
  for place in 0..names_per_label {
    start = text.size
    number = rng.below(phrases.size)
    is_known = place % 10 != 9
    text.add(if is_known { phrases[number][..] } else { "Unlisted Powder" })
    pieces.push(Piece {
      start,
      end: text.size,
      ingredient: if is_known { u32(number) } else { none },
    })

    text.add(", ")
  }

  Label { text, pieces }
}

fn timed<E>(what: Str, count: Int, work: fn() fails E) fails E {
  start = Clock.monotonic()
  work()
  Console.print("  {what}: {(Clock.monotonic() - start).micros() * 1000 / count} ns each")
}

fn exercise(phrase_count: Size) {
  var dictionary = Dictionary.new(), rng = random.new(1)
  phrases = List.filled_by(phrase_count, phrase)
  labels = List.filled_by(label_count, _ => random_label(edit rng, phrases))
  Console.print(
    "{phrase_count} phrases, labels of {labels.sum(label => label.text.size) / label_count} bytes"
  )

  timed("add a phrase", phrase_count, () => {
    for number, text in phrases { dictionary.add(text, u32(number)) }
  })

  timed("scan a label", label_count, () => {
    for label in labels {
      if dictionary.scan(label.text) != label.pieces { panic("a label was misread") }
    }
  })

  all_labels = labels.map(label => label.text).join("")
  timed("scan a label, with all of them in one text", label_count, () => {
    if dictionary.scan(all_labels).size != label_count * names_per_label {
      panic("a piece was lost")
    }
  })

  timed("read a label's entries", label_count, () => {
    for label in labels {
      if dictionary.entries(label.text).size != names_per_label { panic("an entry was lost") }
    }
  })

  // The footnotes keep two phrases from being taken for a third.
  all_phrases = phrases.join("¹ ")
  timed("read a phrase, with all of them in one entry", phrase_count, () => {
    [Entry { verdict: :mixed(numbers), .. }] =
      dictionary.entries(all_phrases) else panic("an entry isn't mixed")
    if numbers.size != phrase_count { panic("a number was lost") }
  })

  // Each phrase goes before the longer ones that begin with it.
  timed("remove a phrase", phrase_count, () => {
    for number, text in phrases {
      if dictionary.remove(text) != u32(number) { panic("a phrase was lost") }
    }
  })

  if dictionary.size != 0 or dictionary.scan(all_labels).size != 1 { panic("a phrase was left") }
}

// Each label is a part that's repeated a million times, between two others. If a search for an
// amount or a line went back over the label each time, it wouldn't finish.
const long_labels: List<(Text, Text, Text, Size)> = [
  ("", "Aqua\n", "", 1_000_000),
  ("", "Aqua 0,5 %\t", "", 2_000_000),
  ("", "1,", "5%\n", 1),
  ("", "9 ", "%", 1),
  ("", "1％", "", 1),
  ("", " .5", "%", 1),
  ("", ".", "5%", 1),
  (" .", "5", ".5%", 1),
  ("", "%", "", 0),
  ("", "Å", "%", 1),
  ("", "1", "%", 1),
  ("1", "\u{a0}\u{ad}", "% Aqua", 2),
  ("1", " ", "Aqua %", 2),
  ("Aqua", ". ", "\nAqua", 2),
]

fn scan_long_labels() {
  var dictionary = Dictionary.new()
  dictionary.add("Aqua", 1)
  Console.print("long labels")
  for number, (start, part, end, piece_count) in long_labels {
    label = "{start}{part.repeat(1_000_000)}{end}"
    timed("a part of label {number}", 1_000_000, () => {
      if dictionary.scan(label).size != piece_count { panic("a long label was misread") }
    })
  }
}

// Each label has two parts that are repeated a million times, with a third between them. The
// numbers are of its entries and of their notes.
const long_lists: List<(Text, Text, Text, Size, Size)> = [
  ("Aqua (", "x", ")", 1, 1),
  ("(", "Aqua", ")", 1, 0),
  ("(Aqua, ", "", "", 1_000_000, 0),
  ("(Aqua, ", "±", ")", 1_000_000, 0),
  ("(", "", "±Aqua", 1_000_000, 0),
  ("(", "", "May [contain ", 1_000_000, 0),
  ("(", "", "Aqua\n", 1_000_000, 0),
  ("", "Aqua", ")", 1, 0),
  ("", "Aqua", ": 5%", 1, 1_000_000),
  ("Aqua: ", "", "5% ", 1_000_000, 1_000_000),
  ("Zinc (nano) Oxide ", "", "", 1, 1_000_000),
  ("Zinc (nano) Oxide, ", "", "", 1_000_000, 1_000_000),
  ("", "Aqua ", "¹", 1, 1),
]

fn read_long_lists() {
  var dictionary = Dictionary.new()
  dictionary.add("Aqua", 1)
  dictionary.add("Zinc Oxide", 2)
  Console.print("long lists")
  for number, (start, middle, end, entry_count, note_count) in long_lists {
    label = "{start.repeat(1_000_000)}{middle}{end.repeat(1_000_000)}"
    timed("a part of list {number}", 1_000_000, () => {
      entries = dictionary.entries(label)
      if entries.size != entry_count or entries.sum(entry => entry.notes.size) != note_count {
        panic("a long list was misread")
      }
    })
  }
}

// Each label has a part that's repeated a million times, between two others. The numbers are of its
// entries and of the known ones. Trying every way to join the pieces wouldn't finish.
const long_wrappings: List<(Text, Text, Text, Size, Size)> = [
  ("", "Aq-\nua, ", "", 1_000_000, 1_000_000),
  ("", "Aq-\nua ", ",", 1, 1),
  ("", "Aqua-\n", "Aqua,", 1, 1),
  ("", "a-\n", "x,", 1, 0),
  ("", "Zi-\nnc (na-\nno) Ox-\nide ", ",", 1, 1),
  ("", "a¹ a-\na-\na ", "Aqua,", 1, 1),
  ("", "May con-\ntain-\nAq-\nua-\n", ",", 2_000_000, 1_000_000),
  ("", "m-\n", "x,", 1, 0),
  ("", "Aqua - Zi-\nnc (nano) Oxide - ", "", 2_000_000, 2_000_000),
  ("", "Zi-\nnc¹ Oxide ", ",", 1, 1),
  ("Aq-", " ", "\nua,", 1, 1),
  ("A", "\u{ad}", "q-\nua,", 1, 1),
  ("a-\na-\na-\n", "é", "-\na-\na,", 1, 0),
]

fn read_long_wrappings() {
  var dictionary = Dictionary.new()
  for number, phrase in ["Aqua", "Zinc Oxide", "a", "a aa", "aa a a", "a aaa a aaa", "Aqua Zi"] {
    dictionary.add(phrase, u32(number))
  }

  dictionary.add("Methylchloroisothiazolinone", 9)
  Console.print("long wrappings")
  for number, (start, part, end, entry_count, known_count) in long_wrappings {
    label = "{start}{part.repeat(1_000_000)}{end}"
    timed("a part of wrapping {number}", 1_000_000, () => {
      entries = dictionary.entries(label)
      if entries.size != entry_count
          or entries.count(entry => entry.verdict != :unknown) != known_count {
        panic("a long wrapping was misread")
      }
    })
  }
}

fn main() {
  scan_long_labels()
  read_long_lists()
  read_long_wrappings()
  exercise(50_000)
  exercise(1_000_000)
}
