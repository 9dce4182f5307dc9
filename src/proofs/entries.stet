// Why each word of a known entry is in a name.

part of entries

proof fn main_words_are_in_order(terms: [Term], words: [Word]) {
  spec main = main_words(terms, words)

  require are_in_order(words)
  require every j, term in terms {
    term.first_word < words.size and every i in 0..j { terms[i].first_word < term.first_word }
  }

  decreases terms.size

  claim are_in_order(main)
  claim every word in main {
    terms.last() is some(last) and word.end <= words[last.first_word].end
  }

  claim every term in terms {
    term.is_aside or any word in main {
      word.start == words[term.first_word].start and word.end == words[term.first_word].end
    }
  }

  if not terms.is_empty() { main_words_are_in_order(terms[..terms.size - 1], words) }
}

// Each term has the words that come after the last one's.
spec fn are_consecutive(terms: [Term]) -> Bool {
  every j, term in terms {
    term.first_word < term.end_word
      and (j == 0 or terms[j - 1].end_word == term.first_word)
      and every i in 0..j {
        terms[i].end_word <= term.first_word and terms[i].start < term.start
      }
  }
}

proof fn row_is_consecutive(terms: [Term], label: [u8]) {
  require are_in_a_row(terms, label), are_in_order(label_words(label))
  claim are_consecutive(terms)
}

spec fn Tally.has(self, number: u32) -> Bool { @first == number or @mixed.has(number) }

// The ingredient of the label's word n, which is in this term. `second` is what a second scan
// found, if there was one.
spec fn number_at(n: Int, term: Term, by_word: [Piece], second: u32?) -> u32? {
  piece = try by_word.get(n)
  if second is none { return piece.ingredient }
  if not term.is_aside { return second }
  if term.start <= piece.start and piece.end <= term.end { piece.ingredient } else { none }
}

// The tally is of the terms' words before the label's word `until`.
spec fn Tally.has_counted(self, terms: [Term], by_word: [Piece], second: u32?, until: Int) -> Bool {
  (every number: u32 {
    @has(number) == any term in terms {
      any n in term.first_word..term.end_word {
        n < until and number_at(n, term, by_word, second) == number
      }
    }
  })
    and every note: Note {
      @notes.has(note) == any term in terms {
        note == Note { start: term.start, end: term.end }
          and any n in term.first_word..term.end_word {
            n < until and number_at(n, term, by_word, second) is none
          }
      }
    }
}

// The tally's notes are asides, and each other word is in a name of one of its ingredients, each of
// which has such a name.
spec fn Tally.is_true(self, terms: [Term], source: Source) -> Bool {
  are_asides(@notes, terms)
    and (every number: u32 {
      if @has(number) {
        any term in terms {
          any n in term.first_word..term.end_word { is_named(term, n, number, source) }
        }
      }
    })
    and every term in terms {
      is_noted(term, @notes) or every n in term.first_word..term.end_word {
        any number: u32 { @has(number) and is_named(term, n, number, source) }
      }
    }
}

proof fn verdict_names_words(tally: Tally, numbers: [u32], terms: [Term], source: Source) {
  require tally.is_true(terms, source),
    every number: u32 { numbers.has(number) == tally.has(number) }
  claim every term in terms {
    is_noted(term, tally.notes) or is_all_named(term, numbers, source)
  }
}

proof fn names_make_tally_true(
  tally: Tally,
  terms: [Term],
  by_word: [Piece],
  second: u32?,
  source: Source,
) {
  require are_consecutive(terms), tally.has_counted(terms, by_word, second, word_count(terms))
  require every term in terms {
    every n in term.first_word..term.end_word {
      if number_at(n, term, by_word, second) is some(number) {
        is_named(term, n, number, source)
      } else {
        term.is_aside
      }
    }
  }

  claim tally.is_true(terms, source)
}

proof fn first_scan_is_true(label: Label, tally: Tally, terms: [Term], by_word: [Piece]) {
  spec source =
    Source.of(terms, tally.notes, label.scanner.trie, label.scanner.commas, label.scanner.label)

  require are_in_a_row(terms, source.label), are_consecutive(terms), label.is_scan(by_word)
  require tally.has_counted(terms, by_word, none, word_count(terms))
  require every term in terms {
    term.is_aside or by_word[term.first_word].ingredient is not none
  }

  require every term in terms {
    not (term.is_aside
      and (any n in term.first_word..term.end_word { by_word[n].ingredient is none })
      and shares_name(term, by_word))
  }

  claim tally.is_true(terms, source)

  prove every term in terms {
    not (is_noted(term, tally.notes) and shares_name(term, by_word))
  }

  prove every term in terms {
    every n in term.first_word..term.end_word {
      if by_word[n].ingredient is some(number) { is_named(term, n, number, source) }
    }
  } by {
    if by_word[n].ingredient is not none { unshared_name_counts(by_word[n], by_word, source) }
  }

  names_make_tally_true(tally, terms, by_word, none, source)
}

proof fn second_scan_is_true(
  label: Label,
  tally: Tally,
  terms: [Term],
  by_word: [Piece],
  number: u32,
) {
  spec source =
    Source.of(terms, tally.notes, label.scanner.trie, label.scanner.commas, label.scanner.label)

  require are_in_a_row(terms, source.label), are_consecutive(terms), label.is_scan(by_word)
  require tally.has_counted(terms, by_word, number, word_count(terms))
  require every term in terms {
    term.is_aside
      or is_in_name(
        source.words[term.first_word],
        number,
        source.trie,
        source.commas,
        source.label,
        source.main,
      )
  }

  claim tally.is_true(terms, source)

  prove every at, term in terms {
    every n in term.first_word..term.end_word {
      if number_at(n, term, by_word, number) is some(found) { is_named(term, n, found, source) }
    }
  } by {
    if term.is_aside and number_at(n, term, by_word, number) is not none {
      enclosed_name_counts(by_word[n], at, source)
    }
  }

  names_make_tally_true(tally, terms, by_word, number, source)
}

// A name of the first scan has words both inside and outside the term.
spec fn shares_name(term: Term, by_word: [Piece]) -> Bool {
  any n in term.first_word..term.end_word {
    by_word.get(n) is some(piece) and piece.ingredient is not none and not is_inside(piece, term)
  }
}

proof fn unshared_name_counts(name: Piece, by_word: [Piece], source: Source) {
  require name.ingredient is not none, by_word.has(name), are_shared(by_word, source.words)
  require is_name(name, source.trie, source.commas, source.label, source.words)
  require every term in source.terms {
    term.end_word <= by_word.size
      and not (is_noted(term, source.notes) and shares_name(term, by_word))
  }

  claim source.has_name(name)
}

proof fn enclosed_name_counts(name: Piece, at: Int, source: Source) {
  require source.words == label_words(source.label), are_in_order(source.words)
  require are_in_a_row(source.terms, source.label)
  require 0 <= at < source.terms.size, is_inside(name, source.terms[at])
  require is_name(name, source.trie, source.commas, source.label, source.words)
  claim source.has_name(name)
}
