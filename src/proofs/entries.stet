// Why each word of a known entry is in a name.

part of entries

proof fn main_words_are_in_order(terms: [Term], words: [Word]) {
  spec main = main_words(terms, words)

  require are_in_order(words)
  require every j, term in terms {
    term.first_word < words.size and every i in 0..j { terms[i].first_word < term.first_word }
  }

  decreases terms.size

  claim are_in_order(main)
  claim every word in main {
    terms.last() is some(last) and word.end <= words[last.first_word].end
  }

  claim every term in terms {
    term.is_aside or any word in main {
      word.start == words[term.first_word].start and word.end == words[term.first_word].end
    }
  }

  if not terms.is_empty() { main_words_are_in_order(terms[..terms.size - 1], words) }
}

proof fn repeats_name_nothing(term: Term, numbers: [u32], kept: [u32], source: Source) {
  require is_all_named(term, numbers, source), every number in numbers { kept.has(number) }
  claim is_all_named(term, kept, source)
}

proof fn pieces_do_not_overlap(pieces: [Piece]) {
  require matching.are_apart(pieces)
  decreases pieces.size
  claim every j, piece in pieces {
    every i in 0..j { pieces[i].end <= piece.start }
  }

  if not pieces.is_empty() { pieces_do_not_overlap(pieces[..pieces.size - 1]) }
}

proof fn unshared_name_counts(name: Piece, by_word: [Piece], source: Source) {
  require name.ingredient is not none, by_word.has(name), are_shared(by_word, source.words)
  require is_name(name, source.trie, source.commas, source.label, source.words)
  require every term in source.terms {
    term.end_word <= by_word.size
      and not (is_noted(term, source.notes) and shares_name(term, by_word))
  }

  claim source.has_name(name)
}

proof fn enclosed_name_counts(name: Piece, at: Int, source: Source) {
  require source.words == label_words(source.label), are_in_order(source.words)
  require are_in_a_row(source.terms, source.label)
  require 0 <= at < source.terms.size, is_inside(name, source.terms[at])
  require is_name(name, source.trie, source.commas, source.label, source.words)
  claim source.has_name(name)
}
