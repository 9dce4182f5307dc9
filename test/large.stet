// Fills dictionaries of a realistic size and of a million phrases, scans labels made from them, and
// removes every phrase again. It also reads some very long labels. It panics at a wrong answer, and
// prints how long each part took.

import ingredients { Dictionary, Entry, Piece }
import random

const names_per_label = 30
const label_count = 20_000

// Each number has its own word of 3 to 13 letters. One in fifty is 12 letters longer.
fn word(number: Size) -> Text {
  var text = "Hydroxyethyl".repeat(Int(number % 50 == 49)), left = number
  text.add("aeiouaeio"[..2 + number % 7])
  loop {
    text.add("{Char("bcdfghjklmnpqrstvwxz"[left % 20])}")
    left /= 20
    if left == 0 { return text }
  }
}

// Four phrases share each first word, and the shortest of them begins the other three.
fn phrase(number: Size) -> Text {
  family = number / 4
  match number % 4 {
    0 => word(family)
    1 => "{word(family)} {word(family % 300)}"
    2 => "{word(family)} {word(family % 300)} ({word(family % 41)}) Extract"
    else => "{word(family)}-{family % 100},{word(family % 997)}"
  }
}

data Label { text: Text, pieces: List<Piece> }

fn random_label(edit rng: random.Rng, phrases: [Text]) -> Label {
  var text = "", pieces = List<Piece>()
  for place in 0..names_per_label {
    start = text.size
    number = rng.below(phrases.size)
    is_known = place % 10 != 9
    text.add(if is_known { phrases[number][..] } else { "Unlisted Powder" })
    pieces.push(Piece {
      start,
      end: text.size,
      ingredient: if is_known { u32(number) } else { none },
    })

    text.add(", ")
  }

  Label { text, pieces }
}

fn timed<E>(what: Str, count: Int, work: fn() fails E) fails E {
  start = Clock.monotonic()
  work()
  Console.print("  {what}: {(Clock.monotonic() - start).micros() * 1000 / count} ns each")
}

fn exercise(phrase_count: Size) {
  var dictionary = Dictionary.new(), rng = random.new(1)
  phrases = List.filled_by(phrase_count, phrase)
  labels = List.filled_by(label_count, _ => random_label(edit rng, phrases))
  Console.print(
    "{phrase_count} phrases, labels of {labels.sum(label => label.text.size) / label_count} bytes"
  )

  timed("add a phrase", phrase_count, () => {
    for number, text in phrases { dictionary.add(text, u32(number)) }
  })

  timed("scan a label", label_count, () => {
    for label in labels {
      if dictionary.scan(label.text) != label.pieces { panic("a label was misread") }
    }
  })

  all_labels = labels.map(label => label.text).join("")
  timed("scan a label, with all of them in one text", label_count, () => {
    if dictionary.scan(all_labels).size != label_count * names_per_label {
      panic("a piece was lost")
    }
  })

  timed("read a label's entries", label_count, () => {
    for label in labels {
      if dictionary.entries(label.text).size != names_per_label { panic("an entry was lost") }
    }
  })

  // The footnotes keep two phrases from being taken for a third.
  all_phrases = phrases.join("¹ ")
  timed("read a phrase, with all of them in one entry", phrase_count, () => {
    [Entry { verdict: :mixed(numbers), .. }] =
      dictionary.entries(all_phrases) else panic("an entry isn't mixed")
    if numbers.size != phrase_count { panic("a number was lost") }
  })

  // Each phrase goes before the longer ones that begin with it.
  timed("remove a phrase", phrase_count, () => {
    for number, text in phrases {
      if dictionary.remove(text) != u32(number) { panic("a phrase was lost") }
    }
  })

  if dictionary.size != 0 or dictionary.scan(all_labels).size != 1 { panic("a phrase was left") }
}

// The `part` is repeated a million times, and a scan should find this many `pieces`.
data LongLabel { start: Str = "", part: Str, end: Str = "", pieces: Size }

// If a search for an amount or a line went back over the label each time, these wouldn't finish.
const long_labels: List<LongLabel> = [
  LongLabel { part: "Aqua\n", pieces: 1_000_000 },
  LongLabel { part: "Aqua 0,5 %\t", pieces: 2_000_000 },
  LongLabel { part: "1,", end: "5%\n", pieces: 1 },
  LongLabel { part: "9 ", end: "%", pieces: 1 },
  LongLabel { part: "1％", pieces: 1 },
  LongLabel { part: " .5", end: "%", pieces: 1 },
  LongLabel { part: ".", end: "5%", pieces: 1 },
  LongLabel { start: " .", part: "5", end: ".5%", pieces: 1 },
  LongLabel { part: "%", pieces: 0 },
  LongLabel { part: "Å", end: "%", pieces: 1 },
  LongLabel { part: "1", end: "%", pieces: 1 },
  LongLabel { start: "1", part: "\u{a0}\u{ad}", end: "% Aqua", pieces: 2 },
  LongLabel { start: "1", part: " ", end: "Aqua %", pieces: 2 },
  LongLabel { start: "Aqua", part: ". ", end: "\nAqua", pieces: 2 },
]

fn scan_long_labels() {
  var dictionary = Dictionary.new()
  dictionary.add("Aqua", 1)
  Console.print("long labels")
  for number, long in long_labels {
    label = "{long.start}{long.part.repeat(1_000_000)}{long.end}"
    timed("a part of label {number}", 1_000_000, () => {
      if dictionary.scan(label).size != long.pieces { panic("a long label was misread") }
    })
  }
}

// `left` and `right` are each repeated a million times. The label should have this many `entries`,
// with this many `notes` in all.
data LongList { left: Str = "", middle: Str = "", right: Str = "", entries: Size, notes: Size }

const long_lists: List<LongList> = [
  LongList { left: "Aqua (", middle: "x", right: ")", entries: 1, notes: 1 },
  LongList { left: "(", middle: "Aqua", right: ")", entries: 1, notes: 0 },
  LongList { left: "(Aqua, ", entries: 1_000_000, notes: 0 },
  LongList { left: "(Aqua, ", middle: "±", right: ")", entries: 1_000_000, notes: 0 },
  LongList { left: "(", right: "±Aqua", entries: 1_000_000, notes: 0 },
  LongList { left: "(", right: "May [contain ", entries: 1_000_000, notes: 0 },
  LongList { left: "(", right: "Aqua\n", entries: 1_000_000, notes: 0 },
  LongList { middle: "Aqua", right: ")", entries: 1, notes: 0 },
  LongList { middle: "Aqua", right: ": 5%", entries: 1, notes: 1_000_000 },
  LongList { left: "Aqua: ", right: "5% ", entries: 1_000_000, notes: 1_000_000 },
  LongList { left: "Zinc (nano) Oxide ", entries: 1, notes: 1_000_000 },
  LongList { left: "Zinc (nano) Oxide, ", entries: 1_000_000, notes: 1_000_000 },
  LongList { middle: "Aqua ", right: "¹", entries: 1, notes: 1 },
]

fn read_long_lists() {
  var dictionary = Dictionary.new()
  dictionary.add("Aqua", 1)
  dictionary.add("Zinc Oxide", 2)
  Console.print("long lists")
  for number, long in long_lists {
    label = "{long.left.repeat(1_000_000)}{long.middle}{long.right.repeat(1_000_000)}"
    timed("a part of list {number}", 1_000_000, () => {
      entries = dictionary.entries(label)
      if entries.size != long.entries or entries.sum(entry => entry.notes.size) != long.notes {
        panic("a long list was misread")
      }
    })
  }
}

// The `part` is repeated a million times. The label should have this many `entries`, and this many
// of them should be `known`.
data Wrapping { start: Str = "", part: Str, end: Str = "", entries: Size, known: Size }

// Trying every way to join the fragments wouldn't finish.
const long_wrappings: List<Wrapping> = [
  Wrapping { part: "Aq-\nua, ", entries: 1_000_000, known: 1_000_000 },
  Wrapping { part: "Aq-\nua ", end: ",", entries: 1, known: 1 },
  Wrapping { part: "Aqua-\n", end: "Aqua,", entries: 1, known: 1 },
  Wrapping { part: "a-\n", end: "x,", entries: 1, known: 0 },
  Wrapping { part: "Zi-\nnc (na-\nno) Ox-\nide ", end: ",", entries: 1, known: 1 },
  Wrapping { part: "a¹ a-\na-\na ", end: "Aqua,", entries: 1, known: 1 },
  Wrapping { part: "May con-\ntain-\nAq-\nua-\n", end: ",", entries: 2_000_000, known: 1_000_000 },
  Wrapping { part: "m-\n", end: "x,", entries: 1, known: 0 },
  Wrapping { part: "Aqua - Zi-\nnc (nano) Oxide - ", entries: 2_000_000, known: 2_000_000 },
  Wrapping { part: "Zi-\nnc¹ Oxide ", end: ",", entries: 1, known: 1 },
  Wrapping { start: "Aq-", part: " ", end: "\nua,", entries: 1, known: 1 },
  Wrapping { start: "A", part: "\u{ad}", end: "q-\nua,", entries: 1, known: 1 },
  Wrapping { start: "a-\na-\na-\n", part: "é", end: "-\na-\na,", entries: 1, known: 0 },
]

fn read_long_wrappings() {
  var dictionary = Dictionary.new()
  for number, phrase in ["Aqua", "Zinc Oxide", "a", "a aa", "aa a a", "a aaa a aaa", "Aqua Zi"] {
    dictionary.add(phrase, u32(number))
  }

  dictionary.add("Methylchloroisothiazolinone", 9)
  Console.print("long wrappings")
  for number, long in long_wrappings {
    label = "{long.start}{long.part.repeat(1_000_000)}{long.end}"
    timed("a part of wrapping {number}", 1_000_000, () => {
      entries = dictionary.entries(label)
      if entries.size != long.entries
          or entries.count(entry => entry.verdict != :unknown) != long.known {
        panic("a long wrapping was misread")
      }
    })
  }
}

fn main() {
  scan_long_labels()
  read_long_lists()
  read_long_wrappings()
  exercise(50_000)
  exercise(1_000_000)
}
