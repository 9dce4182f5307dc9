// Scans an entry's main words alone, which finds a name that has asides between its words.

part of entries

// `seams` has one for each main word.
data SecondScan { number: u32, seams: List<Seam> }

// Returns none unless the main words are all in names of one ingredient. This goes by their tokens,
// since their text alone might be one to a line when the label isn't.
fn Label.second_scan(self, terms: [Term]) -> SecondScan? {
  spec trie = @scanner.trie
  spec commas = @scanner.commas
  spec label = @scanner.label
  spec words = label_words(label)

  proved require are_in_a_row(terms, label)
  claim if result?.number is some(number) {
    every term in terms {
      term.is_aside
        or is_in_name(words[term.first_word], number, trie, commas, label, main_words(terms, words))
    }
  }

  main = @main_tokens(terms)
  proof main_words_are_in_order(terms, words)
  scanner = Scanner.new(
    @scanner.trie,
    @scanner.commas,
    @scanner.label,
    main,
    proof_only(main_words(terms, words)),
  )
  seams = scanner.seams()
  if sole_ingredient(scanner.pieces(seams)) is some(number) { return SecondScan { number, seams } }

  // A longer name may have taken a word's fragments and led nowhere, so the words are tried whole.
  if not seams.has(:split) { return none }

  whole = made_whole(seams)
  SecondScan { number: try sole_ingredient(scanner.pieces(whole)), seams: whole }
}

// Returns the ingredient that every piece names, if there's one.
fn sole_ingredient(pieces: [Piece]) -> u32? {
  number = try pieces[0].ingredient
  if pieces.all(piece => piece.ingredient == number) { number } else { none }
}

fn Label.main_tokens(self, terms: [Term]) -> List<Token> {
  spec words = label_words(@scanner.label)

  claim stand_for(result, main_words(terms, words), @scanner.trie.vocabulary)

  var main = List<Token>(), follows_comma = true
  for _at, term in terms {
    invariant stand_for(main, main_words(terms[.._at], words), @scanner.trie.vocabulary)
    invariant follows_comma == ends_in_comma(terms[.._at])

    follows_comma |= term.before.has_comma
    if term.is_aside { continue }
    main.push(Token { ..@scanner.tokens[term.first_word], follows_comma })
    follows_comma = false
  }

  main
}
