// Mends the entries in which the first scan left a word in fragments that's known when it's whole.
//
// That scan can't see past an aside. So it leaves "Water-melon (Citrullus Lanatus) Seed Oil" in
// fragments, which may then make names with their neighbors, even in another entry.

part of entries

// Returns the entries whose second scan succeeds by joining fragments that these seams leave split.
// They're parted by a scan with every word `whole`, so that no fragment holds two of them together.
fn Label.rejoined_entries(self, seams: [Seam], whole: [Piece]) -> List<Span> {
  var rejoined = List<Span>()
  for span in @parted(whole) {
    if @would_rejoin(@terms_in(span), seams) { rejoined.push(span) }
  }

  rejoined
}

fn Label.would_rejoin(self, terms: [Term], seams: [Seam]) -> Bool {
  proved require are_in_a_row(terms, @scanner.label)

  if not terms.any(term => seams[term.first_word] == :split) { return false }

  second = @second_scan(terms) else return false
  any at, n in main_word_numbers(terms) { seams[n] == :split and second.seams[at] == :joined }
}

// A word is known if it's in a name when every word is `whole`, or if it's a main word of one of
// the `rejoined` entries.
fn Label.with_known_words_joined(
  self,
  seams: [Seam],
  whole: [Piece],
  rejoined: [Span],
) -> List<Seam> {
  claim if are_seams(seams, @scanner.label, @scanner.tokens) {
    are_seams(result, @scanner.label, @scanner.tokens)
  }

  var is_known = whole.map(piece => piece.ingredient is not none)
  for span in rejoined {
    for term in @terms_in(span) { is_known[term.first_word] |= not term.is_aside }
  }

  List.filled_by(seams.size, n => if seams[n] == :split and is_known[n] {
    :joined
  } else {
    seams[n]
  })
}

// Says of each of the draft's entries whether it's in doubt. It is if it's unknown, or if it has a
// main word of one of the `rejoined` entries.
fn Label.doubts(self, draft: Draft, rejoined: [Span]) -> List<Bool> {
  var is_doubted = List.filled(@terms.size, false)
  for span in rejoined {
    if is_one_name(@terms_in(span), draft.by_word) { continue }
    for at in span.first..span.end { is_doubted[at] = not @terms[at].is_aside }
  }

  List.filled_by(draft.spans.size, at => {
    span = draft.spans[at]
    draft.entries[at].verdict == :unknown or is_doubted[span.first..span.end].has(true)
  })
}

// A name that has all of the main words is the longest, so it leaves no doubt.
fn is_one_name(terms: [Term], by_word: [Piece]) -> Bool {
  main = main_word_numbers(terms)
  name = by_word[main[0]]
  name.ingredient is not none and main.all(n => by_word[n] == name)
}

fn main_word_numbers(terms: [Term]) -> List<Size> {
  terms.filter(term => not term.is_aside).map(term => term.first_word)
}

// Cuts both lists wherever both have an entry's end, and keeps each stretch of the first that has
// no entry in doubt. So mending one entry can't set off a change in the next, and so on.
fn spliced(first: [Entry], is_in_doubt: [Bool], again: [Entry]) -> List<Entry> {
  proved require are_apart(first) and are_apart(again)
  claim are_apart(result)
  claim every entry in result { first.has(entry) or again.has(entry) }
  claim every entry in first { is_kept_or_replaced(entry, result, again) }

  var kept = List<Entry>(), i = 0, j = 0
  while i < first.size {
    invariant j <= again.size and (i == 0) == (j == 0)
    invariant i == 0 or first[i - 1].end == again[j - 1].end
    invariant are_apart(kept) and every entry in kept { i > 0 and entry.end <= first[i - 1].end }

    // No entry of the first list is passed over unless its words are taken from the other.
    invariant every k in 0..i { is_kept_or_replaced(first[k], kept, again) }

    var last_i = i, last_j = j
    while first[last_i].end != again[last_j].end {
      if first[last_i].end < again[last_j].end { last_i += 1 } else { last_j += 1 }
    }

    kept.extend(
      if is_in_doubt[i..=last_i].has(true) { again[j..=last_j] } else { first[i..=last_i] }
    )
    (i, j) = (last_i + 1, last_j + 1)
  }

  kept
}

// The claims are written in these terms.

// Either the entry is kept, or each of the others that overlaps it is.
spec fn is_kept_or_replaced(entry: Entry, kept: [Entry], others: [Entry]) -> Bool {
  kept.has(entry) or every other in others {
    other.end <= entry.start or entry.end <= other.start or kept.has(other)
  }
}
