// Gives an entry its notes and its verdict.

part of entries

fn Label.entry_of(self, terms: [Term], by_word: [Piece]) -> Entry {
  spec trie = @scanner.trie
  spec commas = @scanner.commas
  spec label = @scanner.label

  proved require are_in_a_row(terms, label) and @is_scan(by_word)
  claim result.is_made_of(terms, trie, commas, label)

  unknown = Entry {
    start: terms[0].start,
    end: terms[terms.size - 1].end,
    verdict: :unknown,
    notes: [],
    may_contain: terms[0].before.follows_mark,
  }

  if terms.all(term => term.is_aside) { return unknown }

  var rescanned: u32? = none
  if terms.any(term => not term.is_aside and by_word[term.first_word].ingredient is none) {
    rescanned = @second_scan(terms)?.number else return unknown
  }

  var notes = List<Note>()
  for _at, term in terms {
    invariant are_asides(notes, terms)
    invariant every j, other in terms {
      is_noted(other, notes) == (j < _at and is_note(other, by_word, rescanned))
    }

    invariant every j in 0.._at {
      rescanned is not none or not (is_noted(terms[j], notes) and shares_name(terms[j], by_word))
    }

    if not is_note(term, by_word, rescanned) { continue }

    // The text can't say whether "Lanolin (alcohol free)" names Lanolin Alcohol.
    if rescanned is none and shares_name(term, by_word) { return unknown }
    notes.push(Note { start: term.start, end: term.end })
  }

  spec source = Source.of(terms, notes, trie, commas, label)
  var numbers = List<u32>()
  for _at, term in terms {
    invariant are_named(numbers, terms, source)
    invariant every j in 0.._at {
      is_noted(terms[j], notes) or is_all_named(terms[j], numbers, source)
    }

    spec before = numbers
    for n in term.first_word..term.end_word {
      invariant are_named(numbers, terms, source)
      invariant every number in before { numbers.has(number) }
      invariant is_noted(term, notes) or every i in term.first_word..n {
        any number in numbers { is_named(term, i, number, source) }
      }

      if number_of(term, by_word[n], rescanned) is some(number) {
        prove is_named(term, n, number, source) by {
          if rescanned is none {
            unshared_name_counts(by_word[n], by_word, source)
          } else if term.is_aside {
            enclosed_name_counts(by_word[n], _at, source)
          }
        }

        numbers.push(number)
      }
    }
  }

  verdict = verdict_of(numbers)
  prove are_named(verdict.numbers(), terms, source)
  prove every term in terms {
    is_noted(term, notes) or is_all_named(term, verdict.numbers(), source)
  } by {
    if not is_noted(term, notes) {
      repeats_name_nothing(term, numbers, verdict.numbers(), source)
    }
  }

  Entry { ..unknown, verdict, notes }
}

// The number of the name that a word is in, given its term and its piece of the first scan. After
// a second scan, a name from the first counts only if it's wholly inside an aside.
fn number_of(term: Term, piece: Piece, rescanned: u32?) -> u32? {
  if rescanned is none { return piece.ingredient }
  if not term.is_aside { return rescanned }
  if is_inside(piece, term) { piece.ingredient } else { none }
}

fn is_note(term: Term, by_word: [Piece], rescanned: u32?) -> Bool {
  term.is_aside
    and any n in term.first_word..term.end_word { number_of(term, by_word[n], rescanned) is none }
}

// Whether a name of the first scan has words both inside and outside the term.
fn shares_name(term: Term, by_word: [Piece]) -> Bool {
  any n in term.first_word..term.end_word {
    by_word[n].ingredient is not none and not is_inside(by_word[n], term)
  }
}

fn is_inside(piece: Piece, term: Term) -> Bool {
  term.start <= piece.start and piece.end <= term.end
}

fn verdict_of(numbers: [u32]) -> Verdict {
  claim result is not :unknown
    and every number: u32 { result.numbers().has(number) == numbers.has(number) }
  claim if result is :mixed(all) {
    any number in all { number != all[0] }
  }

  first = numbers[0]
  if numbers.all(number => number == first) { :one(first) } else { :mixed(Set.of(numbers).keys()) }
}
