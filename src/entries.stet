// Groups a label's terms into entries, and gives each its verdict.

part proofs/entries

import ./joining {
  Scanner, Seam, are_seams, is_in_name, is_name, is_piece_of, is_true_to, made_whole,
  starts_no_name,
}
import ./marks { are_all_of, is_inner_fragment, is_inside_word }
import ./matching { Commas, Piece, are_marked, covers }
import ./reading { Word, are_in_order, is_slice, label_words }
import ./terms { Parting, Term, are_terms, is_term, word_count }
import ./trie { Trie }
import ./words { Token, stand_for }

pub type Verdict = one(u32) | mixed(List<u32>) | unknown

pub data Note { start: Size, end: Size }

pub data Entry { start: Size, end: Size, verdict: Verdict, notes: List<Note>, may_contain: Bool }

// `pieces` is the label's scan, with its broken words joined.
pub fn entries_of(
  trie: Trie,
  commas: Commas,
  label: Str,
  terms: [Term],
  tokens: [Token],
  pieces: [Piece],
) -> List<Entry> {
  spec words = label_words(label)

  proved require stand_for(tokens, words, trie.vocabulary)
    and are_in_order(words)
    and are_marked(trie, commas)
  proved require are_terms(terms, label) and word_count(terms) == words.size
  proved require matching.are_apart(pieces)
  proved require every piece in pieces { is_true_to(piece, trie, commas, label, words) }

  claim are_entries_of(result, trie, commas, label)

  by_word = pieces_by_word(tokens, pieces)
  proof pieces_do_not_overlap(pieces)
  var entries = List<Entry>(), first = 0
  while first < terms.size {
    invariant every entry in entries { first > 0 and entry.end <= terms[first - 1].end }
    invariant every entry in entries { is_right(entry, trie, commas, label) }
    invariant every n in 0..word_count(terms[..first]) {
      any entry in entries { has_word(entry, words[n]) }
    }

    invariant first >= terms.size or not is_inner_fragment(label, terms[first].first_word)
    invariant every n in 1..word_count(terms[..first]) { is_kept_whole(entries, label, n) }

    end = end_of_entry(label, terms, tokens, by_word, first)
    entries.push(entry_of(trie, commas, label, terms[first..end], tokens, by_word))
    first = end
  }

  entries
}

// Returns the piece that each word is in.
pub fn pieces_by_word(tokens: [Token], pieces: [Piece]) -> List<Piece> {
  claim result.size == tokens.size and every n, piece in result {
    pieces.has(piece) and piece.start <= tokens[n].start and tokens[n].end <= piece.end
  }

  var by_word = List<Piece>(), at = 0
  by_word.reserve(tokens.size)
  for token in tokens {
    while pieces[at].start > token.start or pieces[at].end < token.end { at += 1 }

    by_word.push(pieces[at])
  }

  by_word
}

// An entry is a part, and any parts after it that have only asides and are parted only by stops.
pub fn end_of_entry(
  label: Str,
  terms: [Term],
  tokens: [Token],
  by_word: [Piece],
  first: Size,
) -> Size {
  claim if first < terms.size { first < result <= terms.size }
  claim if result < terms.size and are_all_of(tokens, label) {
    not is_inner_fragment(label, terms[result].first_word)
  }

  var end = end_of_part(label, terms, tokens, by_word, first)
  while end < terms.size and terms[end].before.parting == :stop {
    next = end_of_part(label, terms, tokens, by_word, end)
    if not terms[end..next].all(term => term.is_aside) { break }
    end = next
  }

  end
}

fn end_of_part(label: Str, terms: [Term], tokens: [Token], by_word: [Piece], first: Size) -> Size {
  claim if first < terms.size { first < result <= terms.size }
  claim if result < terms.size and are_all_of(tokens, label) {
    not is_inner_fragment(label, terms[result].first_word)
  }

  var end = first + 1
  while end < terms.size and parting_before(label, terms[end], tokens, by_word) == :joined {
    end += 1
  }

  end
}

// Nothing parts a name that the scan found, or a broken word.
fn parting_before(label: Str, term: Term, tokens: [Token], by_word: [Piece]) -> Parting {
  if term.before.parting == :joined { return :joined }

  piece = by_word[term.first_word]
  is_inside_name = piece.ingredient is not none and piece.start < term.start
  if is_inside_name or is_inside_word(label, tokens, term.first_word) {
    :joined
  } else {
    term.before.parting
  }
}

fn entry_of(
  trie: Trie,
  commas: Commas,
  label: Str,
  terms: [Term],
  tokens: [Token],
  by_word: [Piece],
) -> Entry {
  spec words = label_words(label)

  proved require stand_for(tokens, words, trie.vocabulary)
    and are_in_order(words)
    and are_marked(trie, commas)
  proved require are_in_a_row(terms, label)
  proved require by_word.size == words.size
    and are_shared(by_word, words)
    and every n, piece in by_word { is_piece_of(piece, words[n], trie, commas, label, words) }
  claim result.is_made_of(terms, trie, commas, label)

  unknown = Entry {
    start: terms[0].start,
    end: terms[terms.size - 1].end,
    verdict: :unknown,
    notes: [],
    may_contain: terms[0].before.follows_mark,
  }

  if terms.all(term => term.is_aside) { return unknown }

  var rescanned: u32? = none
  if terms.any(term => not term.is_aside and by_word[term.first_word].ingredient is none) {
    rescanned =
      rescan(trie, commas, label, terms, tokens, proof_only(words))?.number else return unknown
  }

  var notes = List<Note>()
  for _at, term in terms {
    invariant are_asides(notes, terms)
    invariant every j, other in terms {
      is_noted(other, notes) == (j < _at and is_note(other, by_word, rescanned))
    }

    invariant every j in 0.._at {
      rescanned is not none or not (is_noted(terms[j], notes) and shares_name(terms[j], by_word))
    }

    if not is_note(term, by_word, rescanned) { continue }

    // The text can't say whether "Lanolin (alcohol free)" names Lanolin Alcohol.
    if rescanned is none and shares_name(term, by_word) { return unknown }
    notes.push(Note { start: term.start, end: term.end })
  }

  spec source = Source.of(terms, notes, trie, commas, label)
  var numbers = List<u32>()
  for _at, term in terms {
    invariant are_named(numbers, terms, source)
    invariant every j in 0.._at {
      is_noted(terms[j], notes) or is_all_named(terms[j], numbers, source)
    }

    spec before = numbers
    for n in term.first_word..term.end_word {
      invariant are_named(numbers, terms, source)
      invariant every number in before { numbers.has(number) }
      invariant is_noted(term, notes) or every i in term.first_word..n {
        any number in numbers { is_named(term, i, number, source) }
      }

      if number_of(term, by_word[n], rescanned) is some(number) {
        prove is_named(term, n, number, source) by {
          if rescanned is none {
            unshared_name_counts(by_word[n], by_word, source)
          } else if term.is_aside {
            enclosed_name_counts(by_word[n], _at, source)
          }
        }

        numbers.push(number)
      }
    }
  }

  verdict = verdict_of(numbers)
  prove are_named(verdict.numbers(), terms, source)
  prove every term in terms {
    is_noted(term, notes) or is_all_named(term, verdict.numbers(), source)
  } by {
    if not is_noted(term, notes) {
      repeats_name_nothing(term, numbers, verdict.numbers(), source)
    }
  }

  Entry { ..unknown, verdict, notes }
}

// `seams` has one for each main word.
pub data Rescan { number: u32, seams: List<Seam> }

// Scans an entry's main words alone, and returns their ingredient if they're all in names of one.
// This goes by their tokens, since their text alone might be one to a line when the label isn't.
pub fn rescan(
  trie: Trie,
  commas: Commas,
  label: Str,
  terms: [Term],
  tokens: [Token],
  words: ProofOnly<List<Word>>,
) -> Rescan? {
  proved require stand_for(tokens, words, trie.vocabulary)
    and are_in_order(words)
    and are_marked(trie, commas)
  proved require every j, term in terms {
    term.first_word < words.size and every i in 0..j { terms[i].first_word < term.first_word }
  }

  claim if result?.number is some(number) {
    every term in terms {
      term.is_aside
        or is_in_name(words[term.first_word], number, trie, commas, label, main_words(terms, words))
    }
  }

  main = main_tokens(trie, terms, tokens, words)
  proof main_words_are_in_order(terms, words)
  scanner = Scanner.new(trie, commas, label, main, proof_only(main_words(terms, words)))
  seams = scanner.seams()
  if sole_ingredient(scanner.pieces(seams)) is some(number) { return Rescan { number, seams } }

  // A longer name may have taken a word's fragments and led nowhere, so the words are tried whole.
  if not seams.has(:split) { return none }

  whole = made_whole(seams)
  Rescan { number: try sole_ingredient(scanner.pieces(whole)), seams: whole }
}

// Returns the ingredient that every piece names, if there's one.
fn sole_ingredient(pieces: [Piece]) -> u32? {
  number = try pieces[0].ingredient
  if pieces.all(piece => piece.ingredient == number) { number } else { none }
}

fn main_tokens(
  _trie: Trie,
  terms: [Term],
  tokens: [Token],
  words: ProofOnly<List<Word>>,
) -> List<Token> {
  proved require stand_for(tokens, words, _trie.vocabulary)
  claim stand_for(result, main_words(terms, words), _trie.vocabulary)

  var main = List<Token>(), follows_comma = true
  for _at, term in terms {
    invariant stand_for(main, main_words(terms[.._at], words), _trie.vocabulary)
    invariant follows_comma == ends_in_comma(terms[.._at])

    follows_comma |= term.before.has_comma
    if term.is_aside { continue }
    main.push(Token { ..tokens[term.first_word], follows_comma })
    follows_comma = false
  }

  main
}

// The number of the name that a word is in, given its term and its piece of the first scan. After
// a second scan, a name from the first counts only if it's wholly inside an aside.
fn number_of(term: Term, piece: Piece, rescanned: u32?) -> u32? {
  if rescanned is none { return piece.ingredient }
  if not term.is_aside { return rescanned }
  if is_inside(piece, term) { piece.ingredient } else { none }
}

fn is_note(term: Term, by_word: [Piece], rescanned: u32?) -> Bool {
  term.is_aside
    and any n in term.first_word..term.end_word { number_of(term, by_word[n], rescanned) is none }
}

// Whether a name of the first scan has words both inside and outside the term.
fn shares_name(term: Term, by_word: [Piece]) -> Bool {
  any n in term.first_word..term.end_word {
    by_word[n].ingredient is not none and not is_inside(by_word[n], term)
  }
}

fn is_inside(piece: Piece, term: Term) -> Bool {
  term.start <= piece.start and piece.end <= term.end
}

fn verdict_of(numbers: [u32]) -> Verdict {
  claim result is not :unknown
    and every number: u32 { result.numbers().has(number) == numbers.has(number) }
  claim if result is :mixed(all) {
    any number in all { number != all[0] }
  }

  first = numbers[0]
  if numbers.all(number => number == first) { :one(first) } else { :mixed(Set.of(numbers).keys()) }
}

// The claims are written in these terms.

// ingredients.stet says what each of these means to a caller.
pub spec fn are_entries_of(entries: [Entry], trie: Trie, commas: Commas, label: [u8]) -> Bool {
  words = label_words(label)
  are_apart(entries)
    and (every entry in entries { is_slice(label, entry.start, entry.end) })
    and (every word in words {
      any entry in entries { has_word(entry, word) }
    })
    and (every n in 1..words.size { is_kept_whole(entries, label, n) })
    and every entry in entries { is_right(entry, trie, commas, label) }
}

// No entry is empty, and each ends before any later one starts.
pub spec fn are_apart(entries: [Entry]) -> Bool {
  every j, entry in entries {
    entry.start < entry.end and every i in 0..j { entries[i].end <= entry.start }
  }
}

pub spec fn has_word(entry: Entry, word: Word) -> Bool {
  entry.start <= word.start and word.end <= entry.end
}

// If the label's word n is a later fragment of a broken word, one entry has it and the fragment
// before. But a side of "May contain" may part them.
pub spec fn is_kept_whole(entries: [Entry], label: [u8], n: Int) -> Bool {
  words = label_words(label)
  if is_inner_fragment(label, n) {
    any entry in entries { has_word(entry, words[n - 1]) and has_word(entry, words[n]) }
  } else {
    true
  }
}

// The entry is a row of main words and asides that has all of its words, and its verdict and notes
// are true to them.
pub spec fn is_right(entry: Entry, trie: Trie, commas: Commas, label: [u8]) -> Bool {
  opaque
  any terms: List<Term> {
    are_in_a_row(terms, label)
      and have_words_of(terms, entry, label_words(label))
      and entry.is_made_of(terms, trie, commas, label)
  }
}

spec fn are_in_a_row(terms: [Term], label: [u8]) -> Bool {
  not terms.is_empty() and every j, term in terms {
    is_term(term, label)
      and (j == 0 or terms[j - 1].end_word == term.first_word)
      and every i in 0..j { terms[i].end <= term.start }
  }
}

spec fn have_words_of(terms: [Term], entry: Entry, words: [Word]) -> Bool {
  every n, word in words {
    if has_word(entry, word) { (terms.first()?.first_word else 0) <= n < word_count(terms) }
  }
}

spec fn Entry.is_made_of(self, terms: [Term], trie: Trie, commas: Commas, label: [u8]) -> Bool {
  words = label_words(label)
  source = Source.of(terms, @notes, trie, commas, label)
  if terms.first()?.start != @start or terms.last()?.end != @end { return false }

  // An entry is unknown only if it has no main word, or a word at which no name starts. If that
  // word is in an aside, the aside has just a part of some name.
  if @verdict is :unknown {
    return @notes.is_empty()
      and ((every term in terms { term.is_aside }) or any term in terms {
        has_unnamed_word(term, source)
          and (not term.is_aside or any name: Piece {
            is_name(name, trie, commas, label, words) and has_part_of(term, name, words)
          })
      })
  }

  numbers = @verdict.numbers()
  (any term in terms { not term.is_aside })
    and are_asides(@notes, terms)
    and are_named(numbers, terms, source)
    and (@verdict is :one(_) or any number in numbers { number != numbers[0] })
    and every term in terms {
      is_noted(term, @notes) or is_all_named(term, numbers, source)
    }
}

spec fn has_unnamed_word(term: Term, source: Source) -> Bool {
  any n in term.first_word..term.end_word {
    source.words.get(n) is some(word)
      and starts_no_name(word, source.trie, source.commas, source.label, source.words)
  }
}

// A word's piece is also the piece of each other word that it covers.
spec fn are_shared(by_word: [Piece], words: [Word]) -> Bool {
  every piece in by_word {
    every n, word in words { not covers(piece, word) or by_word.get(n) == piece }
  }
}

spec fn Verdict.numbers(self) -> [u32] {
  match self {
    :one(number) => [number]
    :mixed(numbers) => numbers
    :unknown => []
  }
}

spec fn is_noted(term: Term, notes: [Note]) -> Bool {
  term.is_aside and notes.has(Note { start: term.start, end: term.end })
}

spec fn are_asides(notes: [Note], terms: [Term]) -> Bool {
  every note in notes {
    any term in terms {
      term.is_aside and note == Note { start: term.start, end: term.end }
    }
  }
}

// Where an entry's names may be found: among the label's words, or among the entry's main words.
spec data Source {
  trie: Trie,
  commas: Commas,
  label: List<u8>,
  words: List<Word>,
  main: List<Word>,
  terms: List<Term>,
  notes: List<Note>,
}

spec fn Source.of(terms: [Term], notes: [Note], trie: Trie, commas: Commas, label: [u8]) -> Source {
  words = label_words(label)
  Source { trie, commas, label, words, main: main_words(terms, words), terms, notes }
}

// A name among the label's words counts for an entry only if no note has just a part of it.
spec fn Source.has_name(self, name: Piece) -> Bool {
  is_name(name, @trie, @commas, @label, @words) and every term in @terms {
    not (is_noted(term, @notes) and has_part_of(term, name, @words))
  }
}

// The term has one of the name's words, but not the whole name.
spec fn has_part_of(term: Term, name: Piece, words: [Word]) -> Bool {
  (name.start < term.start or term.end < name.end) and any n in term.first_word..term.end_word {
    words.get(n) is some(word) and covers(name, word)
  }
}

// Each of the numbers has a name with a word of these terms in it.
spec fn are_named(numbers: [u32], terms: [Term], source: Source) -> Bool {
  every number in numbers {
    any term in terms {
      any n in term.first_word..term.end_word { is_named(term, n, number, source) }
    }
  }
}

// Each of the term's words is in a name that has one of the numbers.
spec fn is_all_named(term: Term, numbers: [u32], source: Source) -> Bool {
  every n in term.first_word..term.end_word {
    any number in numbers { is_named(term, n, number, source) }
  }
}

// The label's word n, which is in this term, is in a name of the ingredient.
spec fn is_named(term: Term, n: Int, number: u32, source: Source) -> Bool {
  opaque
  word = source.words.get(n) else return false
  (any name: Piece {
    name.ingredient == number and covers(name, word) and source.has_name(name)
  })
    or (not term.is_aside
      and is_in_name(word, number, source.trie, source.commas, source.label, source.main))
}

// An entry's main words, as if its asides weren't there.
spec fn main_words(terms: [Term], words: [Word]) -> [Word] {
  last = terms.last() else return []
  earlier = main_words(terms[..terms.size - 1], words)
  if last.is_aside { return earlier }

  word = words.get(last.first_word) else return earlier
  earlier + [
    Word { ..word, follows_comma: last.before.has_comma or ends_in_comma(terms[..terms.size - 1]) },
  ]
}

// There's a comma after the last main word, or there's no such word.
spec fn ends_in_comma(terms: [Term]) -> Bool {
  last = terms.last() else return true
  last.is_aside and (last.before.has_comma or ends_in_comma(terms[..terms.size - 1]))
}
