// Groups a label's terms into entries, and gives each its verdict.

import ./matching { Commas, Piece }
import ./reading { Word }
import ./terms { Parting, Term }
import ./trie { Trie }
import ./words { Token }

pub type Verdict = one(u32) | mixed(List<u32>) | unknown

pub data Note { start: Size, end: Size }

pub data Entry { start: Size, end: Size, verdict: Verdict, notes: List<Note>, may_contain: Bool }

// `pieces` is the label's scan.
pub fn entries_of(
  trie: Trie,
  commas: Commas,
  terms: [Term],
  tokens: [Token],
  words: ProofOnly<List<Word>>,
  pieces: [Piece],
) -> List<Entry> {
  by_word = pieces_by_word(tokens, pieces)
  var entries = List<Entry>(), first = 0
  while first < terms.size {
    end = end_of_entry(terms, by_word, first)
    entries.push(entry_of(trie, commas, terms[first..end], tokens, words, by_word))
    first = end
  }

  entries
}

// Returns the piece that each word is in.
fn pieces_by_word(tokens: [Token], pieces: [Piece]) -> List<Piece> {
  var by_word = List<Piece>(), at = 0
  by_word.reserve(tokens.size)
  for token in tokens {
    while not (pieces[at].start <= token.start and token.end <= pieces[at].end) { at += 1 }

    by_word.push(pieces[at])
  }

  by_word
}

// An entry is a part, and any parts after it that have only asides and are parted only by stops.
fn end_of_entry(terms: [Term], by_word: [Piece], first: Size) -> Size {
  var end = end_of_part(terms, by_word, first)
  while end < terms.size and terms[end].before.parting == :stop {
    next = end_of_part(terms, by_word, end)
    if not terms[end..next].all(term => term.is_aside) { break }
    end = next
  }

  end
}

fn end_of_part(terms: [Term], by_word: [Piece], first: Size) -> Size {
  var end = first + 1
  while end < terms.size and parting_before(terms[end], by_word) == :joined { end += 1 }

  end
}

// Nothing parts a name that the scan found.
fn parting_before(term: Term, by_word: [Piece]) -> Parting {
  piece = by_word[term.first_word]
  if piece.ingredient is not none and piece.start < term.start {
    :joined
  } else {
    term.before.parting
  }
}

fn entry_of(
  trie: Trie,
  commas: Commas,
  terms: [Term],
  tokens: [Token],
  words: ProofOnly<List<Word>>,
  by_word: [Piece],
) -> Entry {
  unknown = Entry {
    start: terms[0].start,
    end: terms[terms.size - 1].end,
    verdict: :unknown,
    notes: [],
    may_contain: terms[0].before.follows_mark,
  }

  if terms.all(term => term.is_aside) { return unknown }

  var rescanned: u32? = none
  if terms.any(term => not term.is_aside and by_word[term.first_word].ingredient is none) {
    rescanned = rescan(trie, commas, terms, tokens, words) else return unknown
  }

  var numbers = List<u32>(), notes = List<Note>()
  for term in terms {
    var is_note = false
    for piece in by_word[term.first_word..term.end_word] {
      if number_of(term, piece, rescanned) is some(number) {
        numbers.push(number)
      } else {
        is_note = true
      }
    }

    if is_note { notes.push(Note { start: term.start, end: term.end }) }
  }

  Entry { ..unknown, verdict: verdict_of(numbers), notes }
}

// Scans an entry's main words alone, and returns their ingredient if they're all in names of one.
// This goes by their tokens, since their text alone might be one to a line when the label isn't.
fn rescan(
  trie: Trie,
  commas: Commas,
  terms: [Term],
  tokens: [Token],
  words: ProofOnly<List<Word>>,
) -> u32? {
  var main = List<Token>(), follows_comma = true
  for term in terms {
    follows_comma |= term.before.has_comma
    if term.is_aside { continue }
    main.push(Token { ..tokens[term.first_word], follows_comma })
    follows_comma = false
  }

  pieces = matching.pieces(trie, commas, main, proof_only(main_words(terms, words)))
  number = pieces[0].ingredient
  if pieces.all(piece => piece.ingredient == number) { number } else { none }
}

// The number of the name that a word is in, given its term and its piece of the first scan. After
// a second scan, a name from the first counts only if it's wholly inside an aside.
fn number_of(term: Term, piece: Piece, rescanned: u32?) -> u32? {
  if rescanned is none { return piece.ingredient }
  if not term.is_aside { return rescanned }
  if term.start <= piece.start and piece.end <= term.end { piece.ingredient } else { none }
}

fn verdict_of(numbers: [u32]) -> Verdict {
  first = numbers[0]
  if numbers.all(number => number == first) { :one(first) } else { :mixed(Set.of(numbers).keys()) }
}

// The claims are written in these terms.

// An entry's main words, as if its asides weren't there.
spec fn main_words(terms: [Term], words: [Word]) -> [Word] {
  last = terms.last() else return []
  earlier = main_words(terms[..terms.size - 1], words)
  if last.is_aside { return earlier }

  word = words.get(last.first_word) else return earlier
  earlier + [
    Word { ..word, follows_comma: last.before.has_comma or ends_in_comma(terms[..terms.size - 1]) },
  ]
}

// There's a comma after the last main word, or there's no such word.
spec fn ends_in_comma(terms: [Term]) -> Bool {
  last = terms.last() else return true
  last.is_aside and (last.before.has_comma or ends_in_comma(terms[..terms.size - 1]))
}
