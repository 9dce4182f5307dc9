// Scans a label's words for entries, and joins a broken word's fragments where a name needs it.
//
// A hyphen at the end of a line may be the name's own, as in "Coco-Glucoside". Only the dictionary
// can tell, so this tries each hyphenation both ways.

part proofs/joining

import ./hyphens {
  is_broken, is_broken_before, is_later_fragment, letters_of, text_of, tokens_have_letters,
}
import ./id_table { Hash }
import ./marks { touches_may_contain }
import ./matching {
  Commas, Piece, allows_commas, are_apart, are_marked, covers, is_longest, is_whole_words,
  longest_count, named_by,
}
import ./reading { Word, are_in_order }
import ./spelling { spelled, spelling_of }
import ./trie { NodeId, Trie, edge_hash, root, root_hash }
import ./words { Token, stand_for }

// How a token stands to the one before. It's `apart` unless they're fragments of one broken word,
// and those are `split` until a name has them `joined`. At a side of "May contain" they start out
// `beside_mark`, which a name may join too, but which is otherwise the edge of a word.
pub type Seam = apart | split | beside_mark | joined

// A row of a label's words, with the dictionary to scan them by. The row is all of the label's
// words, or else one entry's main words.
pub type Scanner {
  pub readonly trie: read Trie,
  pub readonly commas: read Commas,
  pub readonly label: Str,
  pub readonly tokens: [Token],
  pub readonly words: ProofOnly<List<Word>>,
}
  claim stand_for(@tokens, @words, @trie.vocabulary) and are_in_order(@words)
  claim are_marked(@trie, @commas)

pub inline fn Scanner.new(
  trie: Trie,
  commas: Commas,
  label: Str,
  tokens: [Token],
  words: ProofOnly<List<Word>>,
) -> Scanner {
  proved require stand_for(tokens, words, trie.vocabulary)
    and are_in_order(words)
    and are_marked(trie, commas)

  Scanner { trie, commas, label, tokens, words }
}

// Returns what a scan would, if the label had had the joined words whole.
pub fn Scanner.pieces(self, seams: [Seam]) -> List<Piece> {
  proved require are_seams(seams, @label, @tokens)
  claim every word in @words {
    any piece in result { covers(piece, word) }
  }

  claim are_apart(result)
  claim every piece in result { is_true_to(piece, @trie, @commas, @label, @words) }

  if not seams.has(:joined) {
    found = matching.pieces(@trie, @commas, @tokens, @words)
    proof reading_gives_pieces(found, @trie, @commas, @label, @words, @words)
    return found
  }

  var joined = List<Token>(), first = 0
  joined.reserve(@tokens.size)
  spec var reading: List<Word> = []
  while first < @tokens.size {
    // The joined tokens stand for a reading of the words before `first`.
    invariant has_read(reading, @label, @words, first)
      and stand_for(joined, reading, @trie.vocabulary)

    var end = first + 1
    while end < @tokens.size and seams[end] == :joined { end += 1 }

    proof one_more_is_read(reading, @label, @words, first, end)
    joined.push(@joined_token(first, end))
    spec reading = reading + [joined_word(@label, @words[first..end])]
    first = end
  }

  found = matching.pieces(@trie, @commas, joined, proof_only(reading))
  proof reading_gives_pieces(found, @trie, @commas, @label, @words, reading)
  found
}

fn Scanner.joined_token(self, first: Size, end: Size) -> Token {
  proved require first < end <= @tokens.size
  claim result.stands_for(joined_word(@label, @words[first..end]), @trie.vocabulary)

  row = @tokens[first..end]
  if row.size == 1 { return row[0] }

  (key, hash) = @trie.vocabulary.identify(spelling_of(text_of(@label, row)))
  proof tokens_have_letters(@label, row, @words[first..end])
  Token { ..row[0], key, hash, end: row[row.size - 1].end }
}

// Returns each token's seam. The longest name settles those of the words that it has, and a broken
// word that's in no name is left in fragments.
pub fn Scanner.seams(self) -> List<Seam> {
  claim are_seams(result, @label, @tokens)

  if not any n in 1..@tokens.size { is_broken_before(@label, @tokens, n) } {
    return List.filled(@tokens.size, :apart)
  }

  var seams = List.filled_by(@tokens.size, n => @unjoined_seam(n)), at = 0
  while at < @tokens.size {
    name = @longest_name(at, seams)
    for step in name { seams[step.first + 1..step.end].fill(:joined) }

    // No name starts inside a word, so the rest of one that's in no name stays split.
    at = name.last()?.end else at + 1
    while seams.get(at) == :split { at += 1 }
  }

  seams
}

inline fn Scanner.unjoined_seam(self, n: Size) -> Seam {
  if not is_broken_before(@label, @tokens, n) { return :apart }
  if touches_may_contain(@label, @tokens, n) { :beside_mark } else { :split }
}

pub fn made_whole(seams: [Seam]) -> List<Seam> {
  seams.map(seam => if seam == :split { :joined } else { seam })
}

// The tokens from `first` up to `end` make one word, which leads to `node`. It's the last of the
// `word_count` words that do, and `hash` is its edge's.
data Step { first: Size, end: Size, word_count: Size, node: NodeId, hash: Hash }

// Returns the words of the longest name that starts at token `from`, and that doesn't end inside a
// broken word. No seam after that token is joined yet.
//
// Longer words are tried first, so they win a tie. Only steps that the trie has are followed, so
// the dictionary limits the search, however many ways there are to join the fragments.
fn Scanner.longest_name(self, from: Size, seams: [Seam]) -> List<Step> {
  claim are_joinable(result, seams)

  var best = List<Step>(), path = List<Step>(), untried = List<Step>()
  start = Step { first: from, end: from, word_count: 0, node: root, hash: root_hash }
  @add_steps(start, seams, edit untried)
  while untried.pop() is some(step) {
    invariant are_joinable(best, seams)
      and are_joinable(path, seams)
      and are_joinable(untried, seams)

    path.truncate(step.word_count - 1)
    path.push(step)
    if step.end > (best.last()?.end else 0)
        and seams.get(step.end) != :split
        and @trie.ingredient(step.node) is not none
        and allows_commas(@commas, step.node, path.map(word => @tokens[word.first])) {
      best = path
    }

    @add_steps(step, seams, edit untried)
  }

  best
}

// Adds each step that can follow the last, from the shortest word to the longest.
fn Scanner.add_steps(self, last: Step, seams: [Seam], edit untried: List<Step>) {
  claim if are_joinable(old untried, seams) { are_joinable(untried, seams) }

  first = last.end
  token = @tokens.get(first) else return
  var key = token.key, word_hash = token.hash, end = first + 1
  loop {
    invariant every n in first + 1..end { n < seams.size and seams[n] != :apart }

    hash = edge_hash(last.hash, word_hash)
    if @trie.child(last.node, key, hash) is some(node) {
      untried.push(Step { first, end, word_count: last.word_count + 1, node, hash })
    }

    if seams.get(end) is none | some(:apart) { return }

    end += 1
    spelling = spelling_of(text_of(@label, @tokens[first..end]))

    // No further fragment could make it a known word, and there may be a million of them.
    if spelling.size > @trie.vocabulary.most_chunks { return }
    (key, word_hash) = @trie.vocabulary.identify(spelling)
  }
}

// The claims are written in these terms.

// Each token has a seam, and only a later fragment of a broken word isn't apart.
pub spec fn are_seams(seams: [Seam], label: [u8], tokens: [Token]) -> Bool {
  seams.size == tokens.size
    and every n, seam in seams { seam == :apart or is_later_fragment(label, tokens, n) }
}

// Each step's tokens are fragments of one word.
spec fn are_joinable(steps: [Step], seams: [Seam]) -> Bool {
  every step in steps {
    every n in step.first + 1..step.end { n < seams.size and seams[n] != :apart }
  }
}

// The piece is the longest name at its first word, in some reading of these words.
pub spec fn is_name(piece: Piece, trie: Trie, commas: Commas, label: [u8], words: [Word]) -> Bool {
  opaque
  any reading: List<Word> {
    is_reading(reading, label, words) and any at in 0..reading.size {
      count = longest_count(trie, commas, reading[at..])
      count > 0
        and named_by(trie, commas, reading[at..], count) == piece.ingredient
        and reading[at].start == piece.start
        and reading[at + count - 1].end == piece.end
    }
  }
}

// The word is in a name of the ingredient.
pub spec fn is_in_name(
  word: Word,
  number: u32,
  trie: Trie,
  commas: Commas,
  label: [u8],
  words: [Word],
) -> Bool {
  opaque
  any name: Piece {
    name.ingredient == number and covers(name, word) and is_name(name, trie, commas, label, words)
  }
}

// No name starts at the word, in some reading of these words.
pub spec fn starts_no_name(
  word: Word,
  trie: Trie,
  commas: Commas,
  label: [u8],
  words: [Word],
) -> Bool {
  opaque
  any reading: List<Word> {
    is_reading(reading, label, words) and any at in 0..reading.size {
      holds(reading[at], word) and longest_count(trie, commas, reading[at..]) == 0
    }
  }
}

pub spec fn is_true_to(
  piece: Piece,
  trie: Trie,
  commas: Commas,
  label: [u8],
  words: [Word],
) -> Bool {
  every word in words {
    if covers(piece, word) { is_piece_of(piece, word, trie, commas, label, words) }
  }
}

pub spec fn is_piece_of(
  piece: Piece,
  word: Word,
  trie: Trie,
  commas: Commas,
  label: [u8],
  words: [Word],
) -> Bool {
  if piece.ingredient is not none {
    covers(piece, word) and is_name(piece, trie, commas, label, words)
  } else {
    starts_no_name(word, trie, commas, label, words)
  }
}

// A reading has all of the words in order, with some of the broken words' fragments joined. So
// where none is broken, the only reading is the words themselves.
spec fn is_reading(reading: [Word], label: [u8], words: [Word]) -> Bool {
  opaque
  are_in_order(reading)
    and (every whole in reading { is_made_from(whole, label, words) })
    and every word in words {
      any whole in reading { holds(whole, word) }
    }
}

spec fn holds(whole: Word, word: Word) -> Bool {
  whole.start <= word.start and word.end <= whole.end
}

// It's one of the words, or else fragments in a row of a broken one.
spec fn is_made_from(whole: Word, label: [u8], words: [Word]) -> Bool {
  opaque
  any first in 0..words.size {
    any end in first + 1..=words.size {
      whole == joined_word(label, words[first..end])
        and every n in first + 1..end { is_broken(label, words[n - 1], words[n]) }
    }
  }
}

spec fn joined_word(label: [u8], row: [Word]) -> Word {
  require not row.is_empty()

  if row.size == 1 { return row[0] }
  Word { ..row[0], end: row[row.size - 1].end, spelling: spelled(letters_of(label, row)) }
}
