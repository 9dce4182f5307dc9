// Why each word of a known entry is in a name.

part of entries

proof fn main_words_are_in_order(terms: [Term], words: [Word]) {
  spec main = main_words(terms, words)

  require are_in_order(words)
  require every j, term in terms {
    term.first_word < words.size and every i in 0..j { terms[i].first_word < term.first_word }
  }

  decreases terms.size

  claim are_in_order(main)
  claim every word in main {
    terms.last() is some(last) and word.end <= words[last.first_word].end
  }

  claim every term in terms {
    term.is_aside or any word in main {
      word.start == words[term.first_word].start and word.end == words[term.first_word].end
    }
  }

  if not terms.is_empty() { main_words_are_in_order(terms[..terms.size - 1], words) }
}

proof fn repeats_name_nothing(term: Term, numbers: [u32], kept: [u32], source: Source) {
  require is_all_named(term, numbers, source), every number in numbers { kept.has(number) }
  claim is_all_named(term, kept, source)
}
