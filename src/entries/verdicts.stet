// Gives an entry its notes and its verdict.

part of entries

fn Label.entry_of(self, terms: [Term], by_word: [Piece]) -> Entry {
  proved require are_in_a_row(terms, @scanner.label) and @is_scan(by_word)
  claim result.is_made_of(terms, @scanner.trie, @scanner.commas, @scanner.label)

  proof row_is_consecutive(terms, @scanner.label)
  if terms.all(term => term.is_aside) { return unknown_entry(terms) }

  if terms.any(term => not term.is_aside and by_word[term.first_word].ingredient is none) {
    number = @second_scan(terms)?.number else return unknown_entry(terms)
    pieces = after_second_scan(terms, by_word, number)
    entry = known_entry(terms, pieces)
    proof second_scan_makes_entry(self, entry, terms, by_word, number, pieces)
    return entry
  }

  // The text can't say whether "Lanolin (alcohol free)" names Lanolin Alcohol.
  if terms.any(term => is_note_with_part_of_name(term, by_word)) { return unknown_entry(terms) }

  entry = known_entry(terms, by_word[terms[0].first_word..terms[terms.size - 1].end_word])
  proof first_scan_makes_entry(self, entry, terms, by_word)
  entry
}

inline fn unknown_entry(terms: [Term]) -> Entry {
  Entry {
    start: terms[0].start,
    end: terms[terms.size - 1].end,
    verdict: :unknown,
    notes: [],
    may_contain: terms[0].before.follows_mark,
  }
}

// `pieces` has one for each of the entry's words, from whichever scan counts for that word.
inline fn known_entry(terms: [Term], pieces: [Piece]) -> Entry {
  proved require are_consecutive(terms)
  claim result.comes_from(terms, pieces)

  Entry { ..unknown_entry(terms), verdict: verdict_of(pieces), notes: notes_of(terms, pieces) }
}

fn verdict_of(pieces: [Piece]) -> Verdict {
  claim is_verdict_of(result, pieces)

  named = pieces.first_where(piece => piece.ingredient is not none)
  first = named?.ingredient else panic("a known entry has a name")
  if pieces.all(piece => piece.ingredient is none or piece.ingredient == first) {
    :one(first)
  } else {
    :mixed(Set.of(pieces.filter_map(piece => piece.ingredient)).keys())
  }
}

fn notes_of(terms: [Term], pieces: [Piece]) -> List<Note> {
  proved require are_consecutive(terms)
  claim are_notes_of(result, terms, pieces)

  var notes = List<Note>()
  for _at, term in terms {
    invariant are_asides(notes, terms)
    invariant every j, other in terms {
      is_noted(other, notes) == (j < _at and other.is_aside and lacks_name(other, terms, pieces))
    }

    first = terms[0].first_word
    if is_note(term, pieces[term.first_word - first..term.end_word - first]) {
      notes.push(Note { start: term.start, end: term.end })
    }
  }

  notes
}

// A note is an aside that has a word in no name. `pieces` has one for each of the term's words.
fn is_note(term: Term, pieces: [Piece]) -> Bool {
  term.is_aside and pieces.any(piece => piece.ingredient is none)
}

// Whether the term is a note, and a name of the first scan has words both inside and outside it.
fn is_note_with_part_of_name(term: Term, by_word: [Piece]) -> Bool {
  if not term.is_aside { return false }

  pieces = by_word[term.first_word..term.end_word]
  is_note(term, pieces)
    and pieces.any(piece => piece.ingredient is not none and not is_inside(piece, term))
}

fn is_inside(piece: Piece, term: Term) -> Bool {
  term.start <= piece.start and piece.end <= term.end
}
