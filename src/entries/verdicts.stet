// Gives an entry its notes and its verdict.

part of entries

fn Label.entry_of(self, terms: [Term], by_word: [Piece]) -> Entry {
  proved require are_in_a_row(terms, @scanner.label) and @is_scan(by_word)
  claim result.is_made_of(terms, @scanner.trie, @scanner.commas, @scanner.label)

  proof row_is_consecutive(terms, @scanner.label)
  if terms.all(term => term.is_aside) { return unknown_entry(terms) }

  if terms.any(term => not term.is_aside and by_word[term.first_word].ingredient is none) {
    number = @second_scan(terms)?.number else return unknown_entry(terms)
    tally = second_scan_tally(terms, by_word, number)
    proof second_scan_is_true(self, tally, terms, by_word, number)
    return @known_entry(terms, tally)
  }

  // The text can't say whether "Lanolin (alcohol free)" names Lanolin Alcohol.
  if terms.any(term => is_note_with_part_of_name(term, by_word)) { return unknown_entry(terms) }

  tally = first_scan_tally(terms, by_word)
  proof first_scan_is_true(self, tally, terms, by_word)
  @known_entry(terms, tally)
}

inline fn unknown_entry(terms: [Term]) -> Entry {
  Entry {
    start: terms[0].start,
    end: terms[terms.size - 1].end,
    verdict: :unknown,
    notes: [],
    may_contain: terms[0].before.follows_mark,
  }
}

inline fn Label.known_entry(self, terms: [Term], take tally: Tally) -> Entry {
  spec source = Source.of(terms, (old tally).notes, @scanner.trie, @scanner.commas, @scanner.label)

  proved require tally.is_true(terms, source) and any term in terms { not term.is_aside }
  claim result.is_made_of(terms, @scanner.trie, @scanner.commas, @scanner.label)

  verdict = tally.verdict()
  proof verdict_names_words(tally, verdict.numbers(), terms, source)
  Entry { ..unknown_entry(terms), verdict, notes: take tally.notes }
}

// Whether the term is an aside with a word in no name, and a name has words both inside and outside
// it.
fn is_note_with_part_of_name(term: Term, by_word: [Piece]) -> Bool {
  if not term.is_aside { return false }

  pieces = by_word[term.first_word..term.end_word]
  pieces.any(piece => piece.ingredient is none)
    and pieces.any(piece => piece.ingredient is not none and not is_inside(piece, term))
}

fn is_inside(piece: Piece, term: Term) -> Bool {
  term.start <= piece.start and piece.end <= term.end
}

inline fn first_scan_tally(terms: [Term], by_word: [Piece]) -> Tally {
  proved require are_consecutive(terms)
  claim result.has_counted(terms, by_word, none, word_count(terms))

  var tally = Tally {}
  for _at, term in terms {
    invariant tally.has_counted(terms, by_word, none, word_count(terms[.._at]))

    for n in term.first_word..term.end_word {
      invariant tally.has_counted(terms, by_word, none, n)

      tally.add_word(term, by_word[n].ingredient)
    }
  }

  tally
}

// The main words name the ingredient that the second scan found. A name from the first scan still
// counts only if it's wholly inside an aside.
fn second_scan_tally(terms: [Term], by_word: [Piece], number: u32) -> Tally {
  proved require are_consecutive(terms)
  claim result.has_counted(terms, by_word, number, word_count(terms))

  var tally = Tally {}
  for _at, term in terms {
    invariant tally.has_counted(terms, by_word, number, word_count(terms[.._at]))

    for n in term.first_word..term.end_word {
      invariant tally.has_counted(terms, by_word, number, n)

      enclosed = if is_inside(by_word[n], term) { by_word[n].ingredient } else { none }
      tally.add_word(term, if term.is_aside { enclosed } else { number })
    }
  }

  tally
}

// The ingredients and notes of an entry's words so far. Most entries have one ingredient, so
// `mixed` stays empty until a second comes. It then has them all in label order, perhaps with
// repeats.
type Tally { first: u32? = none, mixed: List<u32> = [], notes: List<Note> = [] }
  claim @mixed.is_empty() or (@first == @mixed[0] and @mixed.size >= 2 and @mixed[1] != @mixed[0])

// Counts one of a term's words. If it's in no name, the term is a note.
inline fn Tally.add_word(edit self, term: Term, ingredient: u32?) {
  claim every number: u32 {
    @has(number) == ((old self).has(number) or ingredient == number)
  }

  claim every note: Note {
    @notes.has(note)
      == ((old @notes).has(note)
        or (ingredient is none and note == Note { start: term.start, end: term.end }))
  }

  if ingredient is some(number) {
    @add_number(number)
  } else if @notes.last() != Note { start: term.start, end: term.end } {
    @notes.push(Note { start: term.start, end: term.end })
  }
}

inline fn Tally.add_number(edit self, number: u32) {
  first = @first else number
  @first = first
  if number == first { return }
  if @mixed.is_empty() { @mixed.push(first) }
  @mixed.push(number)
}

inline fn Tally.verdict(self) -> Verdict {
  claim result is not :unknown
    and every number: u32 { result.numbers().has(number) == @has(number) }
  claim if result is :mixed(all) {
    any number in all { number != all[0] }
  }

  first = @first else panic("a known entry has a name")
  if @mixed.is_empty() { :one(first) } else { :mixed(Set.of(@mixed).keys()) }
}
