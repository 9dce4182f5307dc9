// Reads a label as a row of terms, with the punctuation that's before each. A term is a main word
// or an aside. None of this depends on the dictionary.

import ./characters {
  char_at, ends_in_percent_sign, has_closing_before, has_opening_at, has_sign_before,
  is_between_characters, is_raised_digit, kind_at, kind_of, read_char,
}
import ./marks { end_of_may_contain }
import ./punctuation { sign_at }
import ./reading { Word, are_in_order, is_slice, label_words }
import ./words { Token }

// The strongest thing between two terms that would part two entries. A comma or a side of a
// may-contain mark is `firm`.
pub type Parting = joined | stop | firm

// `has_comma` is for whatever a scan counts as one, even if it parts no entries. `follows_mark` is
// true if a may-contain mark has ended, in this gap or anywhere before it.
pub data Gap { parting: Parting = :joined, has_comma: Bool = false, follows_mark: Bool = false }

// `start` and `end` are byte offsets. The term has the words from `first_word` up to `end_word`.
pub data Term {
  start: Size,
  end: Size,
  first_word: Size,
  end_word: Size,
  is_aside: Bool,
  before: Gap,
}

// A bracket that's still open, with the number of terms before it, and the gap since the last.
data Opening { start: Size, term_count: Size, before: Gap }

// `gap` is what has come since the last term. A bracket may never close, so what follows it is read
// as if it weren't there, and those terms are folded into one if it does. A term is folded only
// once, so deep brackets cost no more than shallow ones.
type Reader { terms: List<Term> = [], openings: List<Opening> = [], gap: Gap = Gap {} }

pub fn terms_of(label: Str, tokens: [Token], is_one_to_a_line: Bool) -> List<Term> {
  spec words = label_words(label)

  proved require tokens.size == words.size and every n, token in tokens {
    token.start == words[n].start
      and token.end == words[n].end
      and is_slice(label, token.start, token.end)
  }

  proved require are_in_order(words)
  claim are_terms(result, label) and word_count(result) == words.size

  var reader = Reader {}, from = 0, mark_first = 0, mark_end = 0
  reader.terms.reserve(tokens.size)
  for n, token in tokens {
    invariant from == (tokens.get(n - 1)?.end else 0) and reader.has_read(label, n, from)

    reader.read_gap(label, from, token.start, is_one_to_a_line)
    if end_of_may_contain(label, tokens, n) is some(end) {
      reader.gap.parting = :firm
      (mark_first, mark_end) = (n, end)
    }

    reader.add(Term {
      start: token.start,
      end: token.end,
      first_word: n,
      end_word: n + 1,
      is_aside: is_amount_or_footnote(label, token),
      before: reader.gap,
    })

    if n + 1 == mark_end { reader.end_mark(tokens[mark_first].start) }
    from = token.end
  }

  reader.read_gap(label, from, label.size, is_one_to_a_line)
  reader.terms
}

fn is_amount_or_footnote(label: Str, token: Token) -> Bool {
  claim result == is_aside_word(label, token.start, token.end)

  ends_in_percent_sign(label.bytes[..token.end]) or not any at in token.start..token.end {
    read_char(label, at) is some(c) and not is_raised_digit(c) and kind_of(c) != :invisible
  }
}

fn Reader.read_gap(edit self, label: Str, from: Size, to: Size, is_one_to_a_line: Bool) {
  spec count = word_count(old @terms)

  proved require from <= to and @has_read(label, count, from)
  claim @has_read(label, count, to)

  for at in from..to { @read_sign(label, at, is_one_to_a_line) }
}

fn Reader.read_sign(edit self, label: Str, at: Size, is_one_to_a_line: Bool) {
  spec count = word_count(old @terms)

  proved require @has_read(label, count, at)
  claim @has_read(label, count, at + 1)

  sign = sign_at(label, at, is_one_to_a_line) else return
  match sign {
    :comma | :divider => {
      @gap.parting = :firm
      @gap.has_comma = true
      if sign is :divider { @openings.clear() }
    }
    :digit_comma => @gap.has_comma = true
    :stop => if @gap.parting == :joined { @gap.parting = :stop }
    :mark => @end_mark(at)
    :opening => @openings.push(Opening { start: at, term_count: @terms.size, before: @gap })
    :closing(end) => @close(end)
  }
}

// A bracket that's still open from before the mark is mere punctuation, whether or not it closes.
fn Reader.end_mark(edit self, start: Size) {
  claim @terms == old @terms
  claim every opening in @openings { (old @openings).has(opening) }
  claim if are_nested(old @openings) { are_nested(@openings) }

  @gap.parting = :firm
  @gap.follows_mark = true
  @openings.retain(opening => opening.start > start)
}

fn Reader.close(edit self, end: Size) {
  Opening { start, term_count, before } = @openings.pop() else return
  if term_count == @terms.size { return }

  first_word = @terms[term_count].first_word
  end_word = @terms[@terms.size - 1].end_word
  @terms.truncate(term_count)
  @add(Term { start, end, first_word, end_word, is_aside: true, before })
}

fn Reader.add(edit self, term: Term) {
  @terms.push(term)
  @gap = Gap { follows_mark: @gap.follows_mark }
}

// The claims are written in these terms.

// The terms are in order and don't overlap, and each has the words that come after the last one's.
pub spec fn are_terms(terms: [Term], label: [u8]) -> Bool {
  every j, term in terms {
    is_term(term, label)
      and term.first_word == (terms.get(j - 1)?.end_word else 0)
      and every i in 0..j { terms[i].end <= term.start }
  }
}

pub spec fn word_count(terms: [Term]) -> Int { terms.last()?.end_word else 0 }

// A term is just one word, or else an aside that runs from an opening bracket to a closing one.
pub spec fn is_term(term: Term, label: [u8]) -> Bool {
  words = label_words(label)
  if not (term.first_word < term.end_word <= words.size) { return false }

  (first, last) = (words[term.first_word], words[term.end_word - 1])
  is_word =
    term.end_word == term.first_word + 1 and term.start == first.start and term.end == last.end
  is_slice(label, term.start, term.end)
    and term.start < term.end
    and term.start <= first.start
    and last.end <= term.end
    and ((is_word and term.is_aside == is_aside_word(label, term.start, term.end))
      or (term.is_aside
        and has_opening_at(label, term.start)
        and has_closing_before(label, term.end)))
}

// The word ends in a percent sign, or all that can be seen of it is raised digits.
spec fn is_aside_word(label: [u8], start: Int, end: Int) -> Bool {
  opaque
  has_sign_before(label, end) or every at in start..end {
    if char_at(label, at) is some(c) { is_raised_digit(c) or kind_at(label, at) == :invisible }
  }
}

// The reader has passed `count` words, and each character that starts before `at`.
spec fn Reader.has_read(self, label: [u8], count: Int, at: Int) -> Bool {
  are_terms(@terms, label)
    and word_count(@terms) == count
    and (every i in at..(@terms.last()?.end else 0) { not is_between_characters(label, i) })
    and are_nested(@openings)
    and every opening in @openings {
      opening.start < at and has_opening_at(label, opening.start) and opening.is_between(@terms)
    }
}

spec fn are_nested(openings: [Opening]) -> Bool {
  every j, inner in openings {
    every i in 0..j {
      openings[i].start < inner.start and openings[i].term_count <= inner.term_count
    }
  }
}

spec fn Opening.is_between(self, terms: [Term]) -> Bool {
  @term_count <= terms.size
    and (@term_count == 0 or terms[@term_count - 1].end <= @start)
    and (@term_count == terms.size or @start <= terms[@term_count].start)
}
