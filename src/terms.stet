// Reads a label as a row of terms, with the punctuation that's before each. A term is a main word
// or an aside. None of this depends on the dictionary.

import ./punctuation { sign_at }
import ./spelling { is_raised_digit, kind_of }
import ./words { Token }

// The strongest thing between two terms that would part two entries.
pub type Parting = joined | stop | comma

// `has_comma` is for whatever a scan counts as one, even if it parts no entries.
pub data Gap { parting: Parting = :joined, has_comma: Bool = false }

// `start` and `end` are byte offsets. The term has the words from `first_word` up to `end_word`.
pub data Term {
  start: Size,
  end: Size,
  first_word: Size,
  end_word: Size,
  is_aside: Bool,
  before: Gap,
}

// A bracket that's still open, with the number of terms before it, and the gap since the last.
data Opening { start: Size, term_count: Size, before: Gap }

// `gap` is what has come since the last term. A bracket may never close, so what follows it is read
// as if it weren't there, and those terms are folded into one if it does. A term is folded only
// once, so deep brackets cost no more than shallow ones.
type Reader { terms: List<Term> = [], openings: List<Opening> = [], gap: Gap = Gap {} }

pub fn terms_of(label: Str, tokens: [Token], is_one_to_a_line: Bool) -> List<Term> {
  var reader = Reader {}, from = 0
  for n, token in tokens {
    for at in from..token.start { reader.read_sign(label, at, is_one_to_a_line) }

    reader.add(Term {
      start: token.start,
      end: token.end,
      first_word: n,
      end_word: n + 1,
      is_aside: is_amount_or_footnote(label[token.start..token.end]),
      before: reader.gap,
    })

    from = token.end
  }

  for at in from..label.size { reader.read_sign(label, at, is_one_to_a_line) }

  reader.terms
}

fn is_amount_or_footnote(word: Str) -> Bool {
  word.ends_with("%")
    or word.ends_with("％")
    or word.chars.all(c => is_raised_digit(c) or kind_of(c) == :invisible)
}

fn Reader.read_sign(edit self, label: Str, at: Size, is_one_to_a_line: Bool) {
  sign = sign_at(label, at, is_one_to_a_line) else return
  match sign {
    :comma | :line_end => {
      @gap.parting = :comma
      @gap.has_comma = true
      if sign is :line_end { @openings.clear() }
    }
    :digit_comma => @gap.has_comma = true
    :stop => if @gap.parting == :joined { @gap.parting = :stop }
    :opening => @openings.push(Opening { start: at, term_count: @terms.size, before: @gap })
    :closing(end) => @close(end)
  }
}

fn Reader.close(edit self, end: Size) {
  Opening { start, term_count, before } = @openings.pop() else return
  if term_count == @terms.size { return }

  first_word = @terms[term_count].first_word
  end_word = @terms[@terms.size - 1].end_word
  @terms.truncate(term_count)
  @add(Term { start, end, first_word, end_word, is_aside: true, before })
}

fn Reader.add(edit self, term: Term) {
  @terms.push(term)
  @gap = Gap {}
}
