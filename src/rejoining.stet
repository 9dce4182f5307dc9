// Reads a label again if the first scan left a word in fragments that's known when it's whole.
//
// That scan can't see past an aside. So it leaves "Water-melon (Citrullus Lanatus) Seed Oil" in
// fragments, which may then make names with their neighbors, even in another entry.

import ./entries {
  Entry, are_apart, are_entries_of, end_of_entry, entries_of, pieces_by_word, rescan,
}
import ./joining { Scanner, Seam, are_seams, made_whole }
import ./matching { Commas, Piece, are_marked }
import ./reading { are_in_order, label_words }
import ./terms { Term, are_terms, word_count }
import ./trie { Trie }
import ./words { Token, stand_for }

// The first reading of a label: its seams, the scan that they give, and that scan's entries.
pub data Draft { seams: List<Seam>, pieces: List<Piece>, entries: List<Entry> }

// Returns the draft's entries, with those that are in doubt read again. An entry is in doubt if
// it's unknown, or if a second scan would join some of its fragments.
pub fn mended(
  trie: Trie,
  commas: Commas,
  label: Str,
  terms: [Term],
  tokens: [Token],
  take draft: Draft,
) -> List<Entry> {
  spec words = label_words(label)

  proved require stand_for(tokens, words, trie.vocabulary)
    and are_in_order(words)
    and are_marked(trie, commas)
  proved require are_terms(terms, label) and word_count(terms) == words.size
  proved require are_seams(draft.seams, label, tokens)
    and are_entries_of(draft.entries, trie, commas, label)
  claim are_entries_of(result, trie, commas, label)

  if not draft.seams.has(:split) { return take draft.entries }

  // With every word whole, no fragment is in a name, and so none holds two entries together.
  scanner = Scanner.new(trie, commas, label, tokens, proof_only(words))
  whole = pieces_by_word(tokens, scanner.pieces(made_whole(draft.seams)))

  scanned = pieces_by_word(tokens, draft.pieces)
  entry_at = entries_by_word(tokens, draft.entries)
  var is_known = whole.map(piece => piece.ingredient is not none)
  var is_in_doubt = draft.entries.map(entry => entry.verdict == :unknown)
  var end = 0
  while end < terms.size {
    first = end
    end = end_of_entry(label, terms, tokens, whole, first)
    if not would_rejoin(trie, commas, label, terms[first..end], tokens, draft.seams) { continue }

    // A name that has all of the main words is the longest, so it leaves no doubt.
    main = main_word_numbers(terms[first..end])
    name = scanned[main[0]]
    is_longest = name.ingredient is not none and main.all(n => scanned[n] == name)
    for n in main {
      is_known[n] = true
      is_in_doubt[entry_at[n]] |= not is_longest
    }
  }

  seams = List.filled_by(tokens.size, n => {
    if draft.seams[n] == :split and is_known[n] { :joined } else { draft.seams[n] }
  })

  if seams == draft.seams { return take draft.entries }

  pieces = scanner.pieces(seams)
  spliced(draft.entries, is_in_doubt, entries_of(trie, commas, label, terms, tokens, pieces))
}

// Returns the number of the entry that each word is in.
fn entries_by_word(tokens: [Token], entries: [Entry]) -> List<Size> {
  var by_word = List<Size>(), at = 0
  by_word.reserve(tokens.size)
  for token in tokens {
    while entries[at].end < token.end { at += 1 }

    by_word.push(at)
  }

  by_word
}

fn main_word_numbers(terms: [Term]) -> List<Size> {
  terms.filter(term => not term.is_aside).map(term => term.first_word)
}

// Whether a second scan of these terms finds an ingredient, by joining fragments that are split.
fn would_rejoin(
  trie: Trie,
  commas: Commas,
  label: Str,
  terms: [Term],
  tokens: [Token],
  seams: [Seam],
) -> Bool {
  spec words = label_words(label)

  proved require stand_for(tokens, words, trie.vocabulary)
    and are_in_order(words)
    and are_marked(trie, commas)
  proved require every j, term in terms {
    term.first_word < words.size and every i in 0..j { terms[i].first_word < term.first_word }
  }

  if not terms.any(term => seams[term.first_word] == :split) { return false }

  again = rescan(trie, commas, label, terms, tokens, proof_only(words)) else return false
  any at, n in main_word_numbers(terms) { seams[n] == :split and again.seams[at] == :joined }
}

// Cuts both lists wherever both have an entry's end, and keeps each stretch of the first that has
// no entry in doubt. So mending one entry can't set off a change in the next, and so on.
fn spliced(first: [Entry], is_in_doubt: [Bool], again: [Entry]) -> List<Entry> {
  proved require are_apart(first) and are_apart(again)
  claim are_apart(result)
  claim every entry in result { first.has(entry) or again.has(entry) }
  claim every entry in first { is_kept_or_replaced(entry, result, again) }

  var kept = List<Entry>(), i = 0, j = 0
  while i < first.size {
    invariant j <= again.size and (i == 0) == (j == 0)
    invariant i == 0 or first[i - 1].end == again[j - 1].end
    invariant are_apart(kept) and every entry in kept { i > 0 and entry.end <= first[i - 1].end }

    // No entry of the first list is passed over unless its words are taken from the other.
    invariant every k in 0..i { is_kept_or_replaced(first[k], kept, again) }

    var last_i = i, last_j = j
    while first[last_i].end != again[last_j].end {
      if first[last_i].end < again[last_j].end { last_i += 1 } else { last_j += 1 }
    }

    kept.extend(
      if is_in_doubt[i..=last_i].has(true) { again[j..=last_j] } else { first[i..=last_i] }
    )
    (i, j) = (last_i + 1, last_j + 1)
  }

  kept
}

// The claims are written in these terms.

// Either the entry is kept, or each of the others that overlaps it is.
spec fn is_kept_or_replaced(entry: Entry, kept: [Entry], others: [Entry]) -> Bool {
  kept.has(entry) or every other in others {
    other.end <= entry.start or entry.end <= other.start or kept.has(other)
  }
}
