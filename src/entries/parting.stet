// Says where a label's entries part, given the names that a scan has found.

part of entries

fn Label.parted(self, by_word: [Piece]) -> List<Span> {
  claim @are_spans(result) and end_of(result) == @terms.size

  var spans = List<Span>(), first = 0
  while first < @terms.size {
    invariant @are_spans(spans)
      and end_of(spans) == first
      and first <= @terms.size
      and @may_part_at(first)

    end = @end_of_entry(first, by_word)
    spans.push(Span { first, end })
    first = end
  }

  spans
}

// An entry is a part, and any parts after it that have only asides and are parted only by stops.
fn Label.end_of_entry(self, first: Size, by_word: [Piece]) -> Size {
  claim if first < @terms.size { first < result <= @terms.size }
  claim @may_part_at(result)

  var end = @end_of_part(first, by_word)
  while end < @terms.size and @terms[end].before.parting == :stop {
    next = @end_of_part(end, by_word)
    if not @terms[end..next].all(term => term.is_aside) { break }
    end = next
  }

  end
}

fn Label.end_of_part(self, first: Size, by_word: [Piece]) -> Size {
  claim if first < @terms.size { first < result <= @terms.size }
  claim @may_part_at(result)

  var end = first + 1
  while end < @terms.size and @parting_before(@terms[end], by_word) == :joined { end += 1 }

  end
}

// Nothing parts a name that the scan found, or a broken word.
fn Label.parting_before(self, term: Term, by_word: [Piece]) -> Parting {
  if term.before.parting == :joined { return :joined }

  piece = by_word[term.first_word]
  is_inside_name = piece.ingredient is not none and piece.start < term.start
  if is_inside_name or is_inside_word(@scanner.label, @scanner.tokens, term.first_word) {
    :joined
  } else {
    term.before.parting
  }
}
