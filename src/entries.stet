// Groups a label's terms into entries, and gives each its verdict.

import ./matching { Piece }
import ./terms { Parting, Term }
import ./words { Token }

pub type Verdict = one(u32) | mixed(List<u32>) | unknown

pub data Note { start: Size, end: Size }

pub data Entry { start: Size, end: Size, verdict: Verdict, notes: List<Note> }

// `pieces` is the label's scan.
pub fn entries_of(terms: [Term], tokens: [Token], pieces: [Piece]) -> List<Entry> {
  by_word = pieces_by_word(tokens, pieces)
  var entries = List<Entry>(), first = 0
  while first < terms.size {
    end = end_of_entry(terms, by_word, first)
    entries.push(entry_of(terms[first..end], by_word))
    first = end
  }

  entries
}

// Returns the piece that each word is in.
fn pieces_by_word(tokens: [Token], pieces: [Piece]) -> List<Piece> {
  var by_word = List<Piece>(), at = 0
  by_word.reserve(tokens.size)
  for token in tokens {
    while not is_inside(token.start, token.end, pieces[at]) { at += 1 }

    by_word.push(pieces[at])
  }

  by_word
}

fn is_inside(start: Size, end: Size, piece: Piece) -> Bool {
  piece.start <= start and end <= piece.end
}

// An entry is a part, and any parts after it that have only asides and are parted only by stops.
fn end_of_entry(terms: [Term], by_word: [Piece], first: Size) -> Size {
  var end = end_of_part(terms, by_word, first)
  while end < terms.size and terms[end].before.parting == :stop {
    next = end_of_part(terms, by_word, end)
    if not terms[end..next].all(term => term.is_aside) { break }
    end = next
  }

  end
}

fn end_of_part(terms: [Term], by_word: [Piece], first: Size) -> Size {
  var end = first + 1
  while end < terms.size and parting_before(terms[end], by_word) == :joined { end += 1 }

  end
}

// Nothing parts a name that the scan found.
fn parting_before(term: Term, by_word: [Piece]) -> Parting {
  piece = by_word[term.first_word]
  if piece.ingredient is not none and piece.start < term.start {
    :joined
  } else {
    term.before.parting
  }
}

fn entry_of(terms: [Term], by_word: [Piece]) -> Entry {
  (start, end) = (terms[0].start, terms[terms.size - 1].end)
  unknown = Entry { start, end, verdict: :unknown, notes: [] }
  if terms.all(term => term.is_aside) { return unknown }
  if terms.any(term => not term.is_aside and by_word[term.first_word].ingredient is none) {
    return unknown
  }

  var numbers = List<u32>(), notes = List<Note>()
  for term in terms {
    var is_note = false
    for piece in by_word[term.first_word..term.end_word] {
      if piece.ingredient is some(number) { numbers.push(number) } else { is_note = true }
    }

    if is_note { notes.push(Note { start: term.start, end: term.end }) }
  }

  Entry { start, end, verdict: verdict_of(numbers), notes }
}

fn verdict_of(numbers: [u32]) -> Verdict {
  first = numbers[0]
  if numbers.all(number => number == first) { :one(first) } else { :mixed(Set.of(numbers).keys()) }
}
