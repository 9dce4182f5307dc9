// Why each word of a known entry is in a name.

part of entries

proof fn main_words_are_in_order(terms: [Term], words: [Word]) {
  spec main = main_words(terms, words)

  require are_in_order(words)
  require every j, term in terms {
    term.first_word < words.size and every i in 0..j { terms[i].first_word < term.first_word }
  }

  decreases terms.size

  claim are_in_order(main)
  claim every word in main {
    terms.last() is some(last) and word.end <= words[last.first_word].end
  }

  claim every term in terms {
    term.is_aside or any word in main {
      word.start == words[term.first_word].start and word.end == words[term.first_word].end
    }
  }

  if not terms.is_empty() { main_words_are_in_order(terms[..terms.size - 1], words) }
}

proof fn enclosed_name_counts(name: Piece, at: Int, source: Source) {
  require source.words == label_words(source.label), are_in_order(source.words)
  require are_in_a_row(source.terms, source.label)
  require 0 <= at < source.terms.size, is_inside(name, source.terms[at])
  require is_name(name, source.trie, source.commas, source.label, source.words)
  claim source.has_name(name)
}

spec fn are_consecutive(terms: [Term]) -> Bool {
  every j, term in terms {
    term.first_word < term.end_word
      and (j == 0 or terms[j - 1].end_word == term.first_word)
      and every i in 0..j {
        terms[i].end_word <= term.first_word and terms[i].start < term.start
      }
  }
}

spec fn first_word_of(terms: [Term]) -> Int { terms.first()?.first_word else 0 }

// What the entry's pieces say of the label's word n.
spec fn number_at(pieces: [Piece], terms: [Term], n: Int) -> u32? {
  pieces.get(n - first_word_of(terms))?.ingredient
}

spec fn number_after(term: Term, piece: Piece, number: u32) -> u32? {
  if not term.is_aside { return number }
  if term.start <= piece.start and piece.end <= term.end { piece.ingredient } else { none }
}

spec fn are_after_second_scan(
  pieces: [Piece],
  terms: [Term],
  by_word: [Piece],
  number: u32,
) -> Bool {
  pieces.size == word_count(terms) - first_word_of(terms) and every term in terms {
    every n in term.first_word..term.end_word {
      n < by_word.size and number_at(pieces, terms, n) == number_after(term, by_word[n], number)
    }
  }
}

spec fn is_verdict_of(verdict: Verdict, pieces: [Piece]) -> Bool {
  numbers = verdict.numbers()
  verdict is not :unknown
    and (every number in numbers {
      any piece in pieces { piece.ingredient == number }
    })
    and (every piece in pieces {
      if piece.ingredient is some(number) { numbers.has(number) }
    })
    and (verdict is :one(_) or any number in numbers { number != numbers[0] })
}

spec fn lacks_name(term: Term, terms: [Term], pieces: [Piece]) -> Bool {
  any n in term.first_word..term.end_word { number_at(pieces, terms, n) is none }
}

spec fn are_notes_of(notes: [Note], terms: [Term], pieces: [Piece]) -> Bool {
  are_asides(notes, terms) and every term in terms {
    is_noted(term, notes) == (term.is_aside and lacks_name(term, terms, pieces))
  }
}

spec fn Entry.comes_from(self, terms: [Term], pieces: [Piece]) -> Bool {
  terms.first()?.start == @start
    and terms.last()?.end == @end
    and is_verdict_of(@verdict, pieces)
    and are_notes_of(@notes, terms, pieces)
}

proof fn terms_have_every_word(terms: [Term]) {
  require are_consecutive(terms)
  decreases terms.size
  claim every n in first_word_of(terms)..word_count(terms) {
    any term in terms { term.first_word <= n < term.end_word }
  }

  if not terms.is_empty() { terms_have_every_word(terms[..terms.size - 1]) }
}

proof fn row_is_consecutive(terms: [Term], label: [u8]) {
  require are_in_a_row(terms, label), are_in_order(label_words(label))
  claim are_consecutive(terms)
}

// An entry is right if each piece that it comes from is a name that counts for it.
proof fn names_make_entry(label: Label, entry: Entry, terms: [Term], pieces: [Piece]) {
  spec source =
    Source.of(terms, entry.notes, label.scanner.trie, label.scanner.commas, label.scanner.label)

  require are_consecutive(terms), entry.comes_from(terms, pieces)
  require pieces.size == word_count(terms) - first_word_of(terms),
    any term in terms { not term.is_aside }
  require every term in terms {
    every n in term.first_word..term.end_word {
      if number_at(pieces, terms, n) is some(number) {
        is_named(term, n, number, source)
      } else {
        term.is_aside
      }
    }
  }

  claim entry.is_made_of(terms, label.scanner.trie, label.scanner.commas, label.scanner.label)

  numbers = entry.verdict.numbers()
  prove every at, piece in pieces {
    if piece.ingredient is some(number) { has_word_named(terms, number, source) }
  } by {
    n = first_word_of(terms) + at
    terms_have_every_word(terms)
    if terms.first_where(term => term.first_word <= n < term.end_word) is some(term)
        and piece.ingredient is some(number) {
      prove is_named(term, n, number, source)
    }
  }

  prove are_named(numbers, terms, source)
  prove every term in terms {
    every n in term.first_word..term.end_word {
      if number_at(pieces, terms, n) is some(number) { numbers.has(number) }
    }
  }
}

spec fn has_word_named(terms: [Term], number: u32, source: Source) -> Bool {
  any term in terms {
    any n in term.first_word..term.end_word { is_named(term, n, number, source) }
  }
}

proof fn first_scan_makes_entry(label: Label, entry: Entry, terms: [Term], by_word: [Piece]) {
  spec source =
    Source.of(terms, entry.notes, label.scanner.trie, label.scanner.commas, label.scanner.label)

  require are_in_a_row(terms, source.label),
    label.is_scan(by_word),
    any term in terms { not term.is_aside }
  require first_word_of(terms) <= word_count(terms) <= by_word.size

  spec pieces = by_word[first_word_of(terms)..word_count(terms)]

  require entry.comes_from(terms, pieces)
  require every term in terms {
    term.is_aside or by_word[term.first_word].ingredient is not none
  }

  require every term in terms {
    not (term.is_aside
      and (any n in term.first_word..term.end_word { by_word[n].ingredient is none })
      and shares_name(term, by_word))
  }

  claim entry.is_made_of(terms, label.scanner.trie, label.scanner.commas, label.scanner.label)

  row_is_consecutive(terms, source.label)
  prove every term in terms {
    not (is_noted(term, entry.notes) and shares_name(term, by_word))
  }

  prove every term in terms {
    every n in term.first_word..term.end_word {
      if by_word[n].ingredient is some(number) { is_named(term, n, number, source) }
    }
  } by {
    if by_word[n].ingredient is not none { unshared_name_counts(by_word[n], by_word, source) }
  }

  names_make_entry(label, entry, terms, pieces)
}

proof fn second_scan_makes_entry(
  label: Label,
  entry: Entry,
  terms: [Term],
  by_word: [Piece],
  number: u32,
  pieces: [Piece],
) {
  spec source =
    Source.of(terms, entry.notes, label.scanner.trie, label.scanner.commas, label.scanner.label)

  require are_in_a_row(terms, source.label),
    label.is_scan(by_word),
    any term in terms { not term.is_aside }
  require are_after_second_scan(pieces, terms, by_word, number)
  require entry.comes_from(terms, pieces)
  require every term in terms {
    term.is_aside
      or is_in_name(
        source.words[term.first_word],
        number,
        source.trie,
        source.commas,
        source.label,
        source.main,
      )
  }

  claim entry.is_made_of(terms, label.scanner.trie, label.scanner.commas, label.scanner.label)

  prove every at, term in terms {
    every n in term.first_word..term.end_word {
      if number_after(term, by_word[n], number) is some(found) { is_named(term, n, found, source) }
    }
  } by {
    if term.is_aside and number_after(term, by_word[n], number) is not none {
      enclosed_name_counts(by_word[n], at, source)
    }
  }

  names_make_entry(label, entry, terms, pieces)
}

// A name of the first scan has words both inside and outside the term.
spec fn shares_name(term: Term, by_word: [Piece]) -> Bool {
  any n in term.first_word..term.end_word {
    by_word.get(n) is some(piece) and piece.ingredient is not none and not is_inside(piece, term)
  }
}

proof fn unshared_name_counts(name: Piece, by_word: [Piece], source: Source) {
  require name.ingredient is not none, by_word.has(name), are_shared(by_word, source.words)
  require is_name(name, source.trie, source.commas, source.label, source.words)
  require every term in source.terms {
    term.end_word <= by_word.size
      and not (is_noted(term, source.notes) and shares_name(term, by_word))
  }

  claim source.has_name(name)
}
