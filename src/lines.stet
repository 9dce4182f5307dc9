// Parts a label that has one ingredient to a line, as a spreadsheet's column has. Any other label
// may wrap a name, so its line breaks count for nothing.

import ./characters {
  has_divider_at, has_line_break_at, is_between_digits, is_divider, is_line_break,
  is_period_or_dash, is_space, kind_of, read_char,
}
import ./reading {
  commas_are_noted, has_comma_at, has_no_comma, has_pause_at, is_one_to_a_line,
  is_pause_inside_line, label_words, words_lose_nothing, words_of,
}
import ./words { Token }

// If the label is one to a line, this makes each line break and tab count as a comma. It returns
// whether they count, though for a label that has none, it may not trouble to find out.
pub fn part_lines(label: Str, edit tokens: [Token]) -> Bool {
  spec words = label_words(label)

  proved require have_places(tokens, label)
  claim every at, token in tokens {
    token == Token { ..(old tokens)[at], follows_comma: words[at].follows_comma }
  }

  claim if any at: Int { has_divider_at(label, at) } { result == is_one_to_a_line(label) }

  if has_comma(label, tokens) or not may_have_divider(label) { return false }
  for at in 1..tokens.size {
    if has_pause_between(label, tokens[at - 1].end, tokens[at].start) { return false }
  }

  // The label has passed both tests.
  prove is_one_to_a_line(label)
  for at in 1..tokens.size {
    invariant every n, token in tokens {
      token
        == if n < at {
          Token { ..(old tokens)[n], follows_comma: words[n].follows_comma }
        } else {
          (old tokens)[n]
        }
    }

    if any i in tokens[at - 1].end..tokens[at].start { is_divider_at(label, i) } {
      tokens[at].follows_comma = true
    }
  }

  true
}

// Every line break and tab ends in one of these bytes.
simd fn may_have_divider(label: Str) -> Bool {
  claim result or every at: Int { not has_divider_at(label, at) }

  label.bytes.any(byte => (byte <= '\r') | (byte == 0x85) | (byte == 0xa8) | (byte == 0xa9))
}

// Most labels have a comma within their first few words, and the tokens say where to look.
inline fn has_comma(label: Str, tokens: [Token]) -> Bool {
  proved require have_places(tokens, label)
  claim result != has_no_comma(label, label.size)

  proof words_lose_nothing(label, 0, true)
  proof commas_are_noted(label, 0, true)
  var from = 0
  for _at, token in tokens {
    invariant from == (tokens.get(_at - 1)?.end else 0) and has_no_comma(label, from)

    if token.follows_comma and any i in from..token.start { is_comma_at(label, i) } { return true }
    from = token.end
  }

  any i in from..label.size { is_comma_at(label, i) }
}

// Whether the gap between two words has a pause, and the words are on one line.
inline fn has_pause_between(label: Str, from: Size, to: Size) -> Bool {
  claim result == is_pause_inside_line(label, from, to)

  (any i in from..to { is_pause_at(label, i) })
    and not any i in from..to { is_line_break_at(label, i) }
}

// A "," between two digits is left out.
inline fn is_comma_at(label: Str, at: Size) -> Bool {
  claim result == has_comma_at(label, at)

  c = read_char(label, at) else return false
  kind_of(c) == :comma and not (c == ',' and is_between_digits(label, at))
}

// A pause is a period or a dash with a space after it.
inline fn is_pause_at(label: Str, at: Size) -> Bool {
  claim result == has_pause_at(label, at)

  c = read_char(label, at) else return false
  is_period_or_dash(c) and read_char(label, at + c.utf8_size()) is some(next) and is_space(next)
}

inline fn is_divider_at(label: Str, at: Size) -> Bool {
  claim result == has_divider_at(label, at)

  read_char(label, at) is some(c) and is_divider(c)
}

inline fn is_line_break_at(label: Str, at: Size) -> Bool {
  claim result == has_line_break_at(label, at)

  read_char(label, at) is some(c) and is_line_break(c)
}

// The tokens have the places and the commas of the label's words.
spec fn have_places(tokens: [Token], label: [u8]) -> Bool {
  words = words_of(label)
  tokens.size == words.size and every at, token in tokens {
    token.start == words[at].start
      and token.end == words[at].end
      and token.follows_comma == words[at].follows_comma
  }
}
