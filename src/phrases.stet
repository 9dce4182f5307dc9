// Finds, adds and removes a dictionary's phrases in its trie, for the calls in ingredients.stet.

part of ingredients

fn Dictionary.tokens(self, text: Str) -> List<Token> { words.tokens(text, @trie.vocabulary) }

// The node that the first `word_count` words of a phrase lead to, and its hash.
data Path { node: NodeId, hash: Hash, word_count: Size }

// Follows a text's tokens as far as the trie has them.
inline fn Dictionary.path(self, tokens: [Token], _text: Str) -> Path {
  spec words = words_of(_text)

  proved require stand_for(tokens, words, @trie.vocabulary)
  claim result.follows(@trie, words)

  matching.prefetch_path(@trie, tokens)
  var path = Path { node: root, hash: root_hash, word_count: 0 }
  for at, token in tokens {
    invariant path.word_count == at and path.hash == phrase_of(words, at).hash()
    invariant @trie.node_of(phrase_of(words, at)) == path.node

    proof trie.one_more_word(words, at)
    prove @trie.is_step(path.node, token.key, phrase_of(words, at + 1))
    hash = edge_hash(path.hash, token.hash)
    node = @trie.child(path.node, token.key, hash) else {
      proof trie.dead_end(@trie, words, at + 1)
      break
    }

    path = Path { node, hash, word_count: at + 1 }
  }

  path
}

simd fn Dictionary.find(self, tokens: [Token], text: Str) -> NodeId? {
  proved require stand_for(tokens, words_of(text), @trie.vocabulary)
  claim result == @trie.node_of(phrase_in(text))

  path = @path(tokens, text)
  if path.word_count == tokens.size { path.node } else { none }
}

// Returns false, having changed nothing, if the trie has no room.
simd fn Dictionary.add_if_room(edit self, phrase: Str, ingredient: Ingredient) -> Bool
    fails Refusal {
  spec words = words_of(phrase)
  spec known = (old self).ingredient_of(phrase_in(phrase))

  claim if succeeds and result {
    @has_added(old self, words, ingredient)
  } else {
    identical(self, old self)
  }

  claim if succeeds and not result { (old @trie).lacks_room_for(words.size) }
  claim (fails :no_words) == words.is_empty()
  claim if known is some(other) and other != ingredient { fails :taken(other) }
  claim if fails :taken(other) { other != ingredient and known == other }
  claim never fails :full
  claim @trie.max_edges == old @trie.max_edges

  tokens = @tokens(phrase)
  proof trie.no_words_lead_to_root(@trie, words)
  if tokens.is_empty() { fail :no_words }

  path = @path(tokens, phrase)
  existing = if path.word_count == tokens.size { @trie.ingredient(path.node) } else { none }
  prove existing == known
  if existing is some(other) and other != ingredient { fail :taken(other) }
  if not @trie.has_room_for(tokens.size - path.word_count) { return false }

  node = extend(edit @trie, path, phrase, tokens)
  proof growing_keeps_commas(old @trie, @trie, @commas)
  spec extended = @trie
  @trie.set_ingredient(node, ingredient)
  proof growing_keeps_commas(extended, @trie, @commas)
  if existing is none { @size += 1 }

  if tokens[1..].any(token => token.follows_comma) {
    @allow_commas(node, tokens, proof_only(words))
  } else {
    prove every at in 1..words.size { not words[at].follows_comma } by {
      prove tokens[1..][at - 1] == tokens[at]
    }
  }

  true
}

// Adds nodes for the words that come after the path, and returns the whole phrase's node.
inline fn extend(edit into: Trie, path: Path, phrase: Str, tokens: [Token]) -> NodeId {
  spec words = words_of(phrase)

  proved require stand_for(tokens, words, into.vocabulary) and path.follows(into, words)
  claim into.node_of(phrase_in(phrase)) == result and into.has_grown_from(old into)
  claim every other: Phrase { into.ingredient_of(other) == (old into).ingredient_of(other) }

  proof reading.words_are_spelled(phrase, 0, true)
  var Path { node, hash, word_count } = path
  for at in word_count..tokens.size {
    invariant into.node_of(phrase_of(words, at)) == node and hash == phrase_of(words, at).hash()
    invariant every more in at + 1..words.size + 1 { into.node_of(phrase_of(words, more)) is none }
    invariant into.has_grown_from(old into) and into.vocabulary.has_keys_of(old into.vocabulary)

    token = tokens[at]
    prove token.stands_for(words[at], old into.vocabulary)
    word = if token.key == unknown_key {
      into.intern_spelling(spelling_of(phrase[token.start..token.end]))
    } else {
      into.intern(token.key, token.hash)
    }

    prove into.vocabulary.word(word) == words[at].spelling
    proof trie.one_more_word(words, at)
    prove into.has(node) and into.phrase(node) == phrase_of(words, at)
    hash = edge_hash(hash, token.hash)
    node = into.add_child(node, word, hash)
  }

  node
}

fn Dictionary.allow_commas(edit self, last: NodeId, tokens: [Token], words: ProofOnly<List<Word>>) {
  spec phrase = phrase_of(words, words.size)

  proved require @trie.node_of(phrase) == last and @ingredient_of(phrase) is not none
  proved require tokens.size == words.size
    and every at, token in tokens { token.follows_comma == words[at].follows_comma }
  claim @size == old @size and @trie.has_nodes_of(old @trie)
  claim every other: Phrase { @ingredient_of(other) == (old self).ingredient_of(other) }
  claim every other: Phrase {
    every count: Int {
      @allows_comma(other, count)
        == ((old self).allows_comma(other, count) or (other == phrase and has_comma(words, count)))
    }
  }

  var node = last
  for at in reverse 1..tokens.size {
    invariant are_marked(@trie, @commas) and @trie.has_nodes_of(old @trie)
    invariant @trie.has(node) and @trie.phrase(node) == phrase_of(words, at)
    invariant every other: Phrase {
      @trie.ingredient_of(other) == (old @trie).ingredient_of(other)
    }

    invariant every id: NodeId {
      every count: Int {
        @commas.has((id, count))
          == ((old @commas).has((id, count))
            or (id == last and count >= at and has_comma(words, count)))
      }
    }

    proof trie.one_more_word(words, at)
    proof trie.node_follows_parent(@trie, node)
    node = @trie.parent(node)
    if tokens[at].follows_comma {
      spec unmarked = @trie
      spec fewer = @commas
      @commas.add((last, at))
      @trie.mark_comma_after(node)
      proof growing_keeps_commas(unmarked, @trie, fewer)
      proof trie.first_words(words, words.size, at)
      prove @trie.is_marked(phrase.first(at)) and @trie.phrase(last) == phrase
      proof unfold are_marked(@trie, fewer)
      proof unfold are_marked(@trie, @commas)
    }
  }
}

inline fn Dictionary.forget(edit self, node: NodeId, word_count: Size) {
  spec phrase = (old @trie).phrase(node)

  proved require @trie.has(node)
    and @ingredient_of(phrase) is not none
    and word_count == phrase.size()
  claim @has_removed(old self, phrase) and @trie.has_nodes_of(old @trie)

  proof trie.no_words_lead_to_root(@trie, [])
  proof trie.nodes_are_phrases(@trie)
  proof unfold are_marked(@trie, @commas)
  @trie.set_ingredient(node, none)
  @size -= 1
  for at in 1..word_count {
    invariant every id: NodeId {
      every count: Int {
        @commas.has((id, count))
          == ((old @commas).has((id, count)) and not (id == node and count < at))
      }
    }

    _ = @commas.swap_remove((node, at))
  }

  proof unfold are_marked(@trie, @commas)
}

fn Dictionary.swept(self) -> Dictionary {
  claim result.trie.max_edges == @trie.max_edges
  claim result.size == @size and every phrase: Phrase { result.agrees_on(self, phrase) }

  (kept, new_ids) = @trie.swept()
  commas = Set.of(@commas.map(((node, at)) => (new_ids[Int(node)], at)))

  proof sweeping_keeps_commas(@trie, @commas, kept, commas, new_ids)
  Dictionary { trie: kept, commas, litter: 0, size: @size }
}

// The claims are written in these terms.

// The path goes as far along the words as the trie does.
spec fn Path.follows(self, within: Trie, words: [Word]) -> Bool {
  @word_count <= words.size
    and within.node_of(phrase_of(words, @word_count)) == @node
    and @hash == phrase_of(words, @word_count).hash()
    and every more in @word_count + 1..words.size + 1 {
      within.node_of(phrase_of(words, more)) is none
    }
}
