// Reads a label as a list of entries. `entries_of` has the steps in order, and the parts in
// src/entries/ have the details.

part entries/parting, entries/verdicts, entries/second_scan, entries/rereading, proofs/entries

import ./joining {
  Scanner, Seam, are_seams, is_in_name, is_name, is_piece_of, made_whole, starts_no_name,
}
import ./lines { part_lines }
import ./marks { is_inner_fragment, is_inside_word }
import ./matching { Commas, Piece, are_marked, covers }
import ./reading { Word, are_in_order, is_slice, label_words, words_are_slices }
import ./terms { Parting, Term, are_terms, is_term, terms_of, word_count }
import ./trie { Trie }
import ./words { Token, stand_for }

pub type Verdict = one(u32) | mixed(List<u32>) | unknown

pub data Note { start: Size, end: Size }

pub data Entry { start: Size, end: Size, verdict: Verdict, notes: List<Note>, may_contain: Bool }

pub fn entries_of(trie: Trie, commas: Commas, text: Str) -> List<Entry> {
  proved require are_marked(trie, commas)
  claim are_entries_of(result, trie, commas, text)

  // The text is split into words, and those are grouped into terms: main words and asides.
  proof words_are_slices(text, 0, true)
  var tokens = words.tokens(text, trie.vocabulary)
  is_one_to_a_line = part_lines(text, edit tokens)
  terms = terms_of(text, tokens, is_one_to_a_line)
  scanner = Scanner.new(trie, commas, text, tokens, proof_only(label_words(text)))
  label = Label { scanner, terms }

  // The first draft joins a broken word only where a name needs it. For most labels, that's all.
  first = label.draft(scanner.seams())
  if not first.seams.has(:split) { return take first.entries }

  // A word that it left in fragments may be known when it's whole.
  whole = label.scan(made_whole(first.seams))
  rejoined = label.rejoined_entries(first.seams, whole)
  seams = label.with_known_words_joined(first.seams, whole, rejoined)
  if seams == first.seams { return take first.entries }

  // If so, a second draft replaces the entries that are in doubt.
  is_in_doubt = label.doubts(first, rejoined)
  spliced(first.entries, is_in_doubt, label.draft(seams).entries)
}

// A label's words and terms, with the dictionary that it's read by.
type Label { scanner: Scanner, terms: [Term] }
  claim @scanner.words == label_words(@scanner.label)
  claim are_terms(@terms, @scanner.label) and word_count(@terms) == @scanner.tokens.size

// An entry's terms are the label's from `first` up to `end`.
data Span { first: Size, end: Size }

// The entries that one choice of seams leads to, with each one's span and each word's piece.
data Draft { seams: List<Seam>, by_word: List<Piece>, spans: List<Span>, entries: List<Entry> }

// Scans the label, parts it into entries, and gives each its notes and its verdict.
fn Label.draft(self, take seams: List<Seam>) -> Draft {
  spec trie = @scanner.trie
  spec commas = @scanner.commas
  spec label = @scanner.label
  spec words = label_words(label)

  proved require are_seams(seams, label, @scanner.tokens)
  claim result.seams == old seams and are_entries_of(result.entries, trie, commas, label)

  by_word = @scan(seams)
  spans = @parted(by_word)
  var entries = List<Entry>()
  entries.reserve(spans.size)
  spec var done = 0
  for _at, span in spans {
    // The entries so far are right, and have just the terms before `done`.
    invariant done == end_of(spans[.._at])
    invariant every entry in entries { done > 0 and entry.end <= @terms[done - 1].end }
    invariant every entry in entries { is_right(entry, trie, commas, label) }
    invariant every n in 0..word_count(@terms[..done]) {
      any entry in entries { has_word(entry, words[n]) }
    }

    invariant every n in 1..word_count(@terms[..done]) { is_kept_whole(entries, label, n) }

    entries.push(@entry_of(@terms_in(span), by_word))
    spec done = span.end
  }

  Draft { seams, by_word, spans, entries }
}

// This is the first scan, which takes in the asides. It returns the piece that each word is in.
fn Label.scan(self, seams: [Seam]) -> List<Piece> {
  proved require are_seams(seams, @scanner.label, @scanner.tokens)
  claim @is_scan(result)

  pieces = @scanner.pieces(seams)
  pieces_by_word(@scanner.tokens, pieces)
}

fn pieces_by_word(tokens: [Token], pieces: [Piece]) -> List<Piece> {
  claim result.size == tokens.size and every n, piece in result {
    pieces.has(piece) and piece.start <= tokens[n].start and tokens[n].end <= piece.end
  }

  var by_word = List<Piece>(), at = 0
  by_word.reserve(tokens.size)
  for token in tokens {
    while pieces[at].start > token.start or pieces[at].end < token.end { at += 1 }

    by_word.push(pieces[at])
  }

  by_word
}

inline fn Label.terms_in(self, span: Span) -> [Term] { @terms[span.first..span.end] }

// The claims are written in these terms.

// ingredients.stet says what each of these means to a caller.
pub spec fn are_entries_of(entries: [Entry], trie: Trie, commas: Commas, label: [u8]) -> Bool {
  words = label_words(label)
  are_apart(entries)
    and (every entry in entries { is_slice(label, entry.start, entry.end) })
    and (every word in words {
      any entry in entries { has_word(entry, word) }
    })
    and (every n in 1..words.size { is_kept_whole(entries, label, n) })
    and every entry in entries { is_right(entry, trie, commas, label) }
}

// No entry is empty, and each ends before any later one starts.
pub spec fn are_apart(entries: [Entry]) -> Bool {
  every j, entry in entries {
    entry.start < entry.end and every i in 0..j { entries[i].end <= entry.start }
  }
}

pub spec fn has_word(entry: Entry, word: Word) -> Bool {
  entry.start <= word.start and word.end <= entry.end
}

// If the label's word n is a later fragment of a broken word, one entry has it and the fragment
// before. But a side of "May contain" may part them.
pub spec fn is_kept_whole(entries: [Entry], label: [u8], n: Int) -> Bool {
  words = label_words(label)
  if is_inner_fragment(label, n) {
    any entry in entries { has_word(entry, words[n - 1]) and has_word(entry, words[n]) }
  } else {
    true
  }
}

// The entry is a row of main words and asides that has all of its words, and its verdict and notes
// are true to them.
pub spec fn is_right(entry: Entry, trie: Trie, commas: Commas, label: [u8]) -> Bool {
  opaque
  any terms: List<Term> {
    are_in_a_row(terms, label)
      and have_words_of(terms, entry, label_words(label))
      and entry.is_made_of(terms, trie, commas, label)
  }
}

spec fn are_in_a_row(terms: [Term], label: [u8]) -> Bool {
  not terms.is_empty() and every j, term in terms {
    is_term(term, label)
      and (j == 0 or terms[j - 1].end_word == term.first_word)
      and every i in 0..j { terms[i].end <= term.start }
  }
}

spec fn have_words_of(terms: [Term], entry: Entry, words: [Word]) -> Bool {
  every n, word in words {
    if has_word(entry, word) { (terms.first()?.first_word else 0) <= n < word_count(terms) }
  }
}

spec fn Entry.is_made_of(self, terms: [Term], trie: Trie, commas: Commas, label: [u8]) -> Bool {
  words = label_words(label)
  source = Source.of(terms, @notes, trie, commas, label)
  if terms.first()?.start != @start or terms.last()?.end != @end { return false }

  // An entry is unknown only if it has no main word, or a word at which no name starts. If that
  // word is in an aside, the aside has just a part of some name.
  if @verdict is :unknown {
    return @notes.is_empty()
      and ((every term in terms { term.is_aside }) or any term in terms {
        has_unnamed_word(term, source)
          and (not term.is_aside or any name: Piece {
            is_name(name, trie, commas, label, words) and has_part_of(term, name, words)
          })
      })
  }

  numbers = @verdict.numbers()
  (any term in terms { not term.is_aside })
    and are_asides(@notes, terms)
    and are_named(numbers, terms, source)
    and (@verdict is :one(_) or any number in numbers { number != numbers[0] })
    and every term in terms {
      is_noted(term, @notes) or is_all_named(term, numbers, source)
    }
}

spec fn has_unnamed_word(term: Term, source: Source) -> Bool {
  any n in term.first_word..term.end_word {
    source.words.get(n) is some(word)
      and starts_no_name(word, source.trie, source.commas, source.label, source.words)
  }
}

// Each word has the piece of a scan that it's in.
spec fn Label.is_scan(self, by_word: [Piece]) -> Bool {
  words = label_words(@scanner.label)
  by_word.size == words.size and are_shared(by_word, words) and every n, piece in by_word {
    is_piece_of(piece, words[n], @scanner.trie, @scanner.commas, @scanner.label, words)
  }
}

// The spans follow one another from the first term on, and none starts inside a broken word.
spec fn Label.are_spans(self, spans: [Span]) -> Bool {
  every j, span in spans {
    span.first == end_of(spans[..j])
      and span.first < span.end <= @terms.size
      and @may_part_at(span.first)
      and @may_part_at(span.end)
  }
}

spec fn Label.may_part_at(self, at: Int) -> Bool {
  term = @terms.get(at) else return true
  not is_inner_fragment(@scanner.label, term.first_word)
}

spec fn end_of(spans: [Span]) -> Int { spans.last()?.end else 0 }

// A word's piece is also the piece of each other word that it covers.
spec fn are_shared(by_word: [Piece], words: [Word]) -> Bool {
  every piece in by_word {
    every n, word in words { not covers(piece, word) or by_word.get(n) == piece }
  }
}

spec fn Verdict.numbers(self) -> [u32] {
  match self {
    :one(number) => [number]
    :mixed(numbers) => numbers
    :unknown => []
  }
}

spec fn is_noted(term: Term, notes: [Note]) -> Bool {
  term.is_aside and notes.has(Note { start: term.start, end: term.end })
}

spec fn are_asides(notes: [Note], terms: [Term]) -> Bool {
  every note in notes {
    any term in terms {
      term.is_aside and note == Note { start: term.start, end: term.end }
    }
  }
}

// Where an entry's names may be found: among the label's words, or among the entry's main words.
spec data Source {
  trie: Trie,
  commas: Commas,
  label: List<u8>,
  words: List<Word>,
  main: List<Word>,
  terms: List<Term>,
  notes: List<Note>,
}

spec fn Source.of(terms: [Term], notes: [Note], trie: Trie, commas: Commas, label: [u8]) -> Source {
  words = label_words(label)
  Source { trie, commas, label, words, main: main_words(terms, words), terms, notes }
}

// A name among the label's words counts for an entry only if no note has just a part of it.
spec fn Source.has_name(self, name: Piece) -> Bool {
  is_name(name, @trie, @commas, @label, @words) and every term in @terms {
    not (is_noted(term, @notes) and has_part_of(term, name, @words))
  }
}

// The term has one of the name's words, but not the whole name.
spec fn has_part_of(term: Term, name: Piece, words: [Word]) -> Bool {
  (name.start < term.start or term.end < name.end) and any n in term.first_word..term.end_word {
    words.get(n) is some(word) and covers(name, word)
  }
}

// Each of the numbers has a name with a word of these terms in it.
spec fn are_named(numbers: [u32], terms: [Term], source: Source) -> Bool {
  every number in numbers {
    any term in terms {
      any n in term.first_word..term.end_word { is_named(term, n, number, source) }
    }
  }
}

// Each of the term's words is in a name that has one of the numbers.
spec fn is_all_named(term: Term, numbers: [u32], source: Source) -> Bool {
  every n in term.first_word..term.end_word {
    any number in numbers { is_named(term, n, number, source) }
  }
}

// The label's word n, which is in this term, is in a name of the ingredient.
spec fn is_named(term: Term, n: Int, number: u32, source: Source) -> Bool {
  opaque
  word = source.words.get(n) else return false
  (any name: Piece {
    name.ingredient == number and covers(name, word) and source.has_name(name)
  })
    or (not term.is_aside
      and is_in_name(word, number, source.trie, source.commas, source.label, source.main))
}

// An entry's main words, as if its asides weren't there.
spec fn main_words(terms: [Term], words: [Word]) -> [Word] {
  last = terms.last() else return []
  earlier = main_words(terms[..terms.size - 1], words)
  if last.is_aside { return earlier }

  word = words.get(last.first_word) else return earlier
  earlier + [
    Word { ..word, follows_comma: last.before.has_comma or ends_in_comma(terms[..terms.size - 1]) },
  ]
}

// There's a comma after the last main word, or there's no such word.
spec fn ends_in_comma(terms: [Term]) -> Bool {
  last = terms.last() else return true
  last.is_aside and (last.before.has_comma or ends_in_comma(terms[..terms.size - 1]))
}
