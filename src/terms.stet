// Reads a label as a row of terms, with the punctuation that's before each. A term is a main word
// or an aside. None of this depends on the dictionary.

import ./punctuation { sign_at }
import ./spelling { is_raised_digit, kind_of, spelling_of }
import ./vocabulary { Key }
import ./words { Token }

// The strongest thing between two terms that would part two entries. A comma or a side of a
// may-contain mark is `firm`.
pub type Parting = joined | stop | firm

// `has_comma` is for whatever a scan counts as one, even if it parts no entries. `follows_mark` is
// true if a may-contain mark has ended, in this gap or anywhere before it.
pub data Gap { parting: Parting = :joined, has_comma: Bool = false, follows_mark: Bool = false }

// `start` and `end` are byte offsets. The term has the words from `first_word` up to `end_word`.
pub data Term {
  start: Size,
  end: Size,
  first_word: Size,
  end_word: Size,
  is_aside: Bool,
  before: Gap,
}

// A bracket that's still open, with the number of terms before it, and the gap since the last.
data Opening { start: Size, term_count: Size, before: Gap }

// `gap` is what has come since the last term. A bracket may never close, so what follows it is read
// as if it weren't there, and those terms are folded into one if it does. A term is folded only
// once, so deep brackets cost no more than shallow ones.
type Reader { terms: List<Term> = [], openings: List<Opening> = [], gap: Gap = Gap {} }

pub fn terms_of(label: Str, tokens: [Token], is_one_to_a_line: Bool) -> List<Term> {
  var reader = Reader {}, from = 0
  for n, token in tokens {
    for at in from..token.start { reader.read_sign(label, at, is_one_to_a_line) }

    if starts_may_contain(tokens, n) { reader.gap.parting = :firm }
    reader.add(Term {
      start: token.start,
      end: token.end,
      first_word: n,
      end_word: n + 1,
      is_aside: is_amount_or_footnote(label[token.start..token.end]),
      before: reader.gap,
    })

    if n > 0 and starts_may_contain(tokens, n - 1) { reader.end_mark(tokens[n - 1].start) }
    from = token.end
  }

  for at in from..label.size { reader.read_sign(label, at, is_one_to_a_line) }

  reader.terms
}

// A short word's key is its spelling, whatever the dictionary.
const may_key: Key = spelling_of("May")[0]
const contain_key: Key = spelling_of("contain")[0]

fn starts_may_contain(tokens: [Token], n: Size) -> Bool {
  tokens[n].key == may_key
    and tokens.get(n + 1) is some(next)
    and next.key == contain_key
    and not next.follows_comma
}

fn is_amount_or_footnote(word: Str) -> Bool {
  word.ends_with("%")
    or word.ends_with("％")
    or word.chars.all(c => is_raised_digit(c) or kind_of(c) == :invisible)
}

fn Reader.read_sign(edit self, label: Str, at: Size, is_one_to_a_line: Bool) {
  sign = sign_at(label, at, is_one_to_a_line) else return
  match sign {
    :comma | :line_end => {
      @gap.parting = :firm
      @gap.has_comma = true
      if sign is :line_end { @openings.clear() }
    }
    :digit_comma => @gap.has_comma = true
    :stop => if @gap.parting == :joined { @gap.parting = :stop }
    :mark => @end_mark(at)
    :opening => @openings.push(Opening { start: at, term_count: @terms.size, before: @gap })
    :closing(end) => @close(end)
  }
}

// A bracket that's still open from before the mark is mere punctuation, whether or not it closes.
fn Reader.end_mark(edit self, start: Size) {
  @gap.parting = :firm
  @gap.follows_mark = true
  @openings.retain(opening => opening.start > start)
}

fn Reader.close(edit self, end: Size) {
  Opening { start, term_count, before } = @openings.pop() else return
  if term_count == @terms.size { return }

  first_word = @terms[term_count].first_word
  end_word = @terms[@terms.size - 1].end_word
  @terms.truncate(term_count)
  @add(Term { start, end, first_word, end_word, is_aside: true, before })
}

fn Reader.add(edit self, term: Term) {
  @terms.push(term)
  @gap = Gap { follows_mark: @gap.follows_mark }
}
