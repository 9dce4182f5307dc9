// Parts a label that has one ingredient to a line, as a spreadsheet's column has. Any other label
// may wrap a name, so its line breaks count for nothing.

import ./spelling { Kind, is_line_break, is_period_or_dash, is_space, kind_of }
import ./words { Token }

// If the label is one to a line, this makes each line break and tab count as a comma.
pub fn part_lines(label: Str, edit tokens: [Token]) {
  if has_comma(label, tokens) or not may_have_break(label) or has_stop_inside_line(label, tokens) {
    return
  }

  for at in 1..tokens.size {
    if any i in tokens[at - 1].end..tokens[at].start {
      is_line_break_at(label, i) or label[i] == '\t'
    } {
      tokens[at].follows_comma = true
    }
  }
}

// Every line break and tab ends in one of these bytes.
simd fn may_have_break(label: Str) -> Bool {
  label.bytes.any(byte => (byte <= '\r') | (byte == 0x85) | (byte == 0xa8) | (byte == 0xa9))
}

// Most labels have a comma within their first few words, and the tokens say where to look.
inline fn has_comma(label: Str, tokens: [Token]) -> Bool {
  var from = 0
  for token in tokens {
    if token.follows_comma and any i in from..token.start { is_comma_at(label, i) } { return true }
    from = token.end
  }

  any i in from..label.size { is_comma_at(label, i) }
}

fn has_stop_inside_line(label: Str, tokens: [Token]) -> Bool {
  any at in 1..tokens.size {
    (from, to) = (tokens[at - 1].end, tokens[at].start)
    (any i in from..to - 1 { is_stop_at(label, i) })
      and not any i in from..to { is_line_break_at(label, i) }
  }
}

// A "," between two digits is left out.
inline fn is_comma_at(label: Str, at: Size) -> Bool {
  (c, _) = label.bytes.decode_char(at) else return false
  kind_of(c) == :comma
    and not (c == ','
      and kind_of_byte(label, at - 1) == :digit
      and kind_of_byte(label, at + 1) == :digit)
}

// A stop is a period or a dash with a space after it.
inline fn is_stop_at(label: Str, at: Size) -> Bool {
  (c, size) = label.bytes.decode_char(at) else return false
  is_period_or_dash(c) and label.bytes.decode_char(at + size) is some((next, _)) and is_space(next)
}

inline fn is_line_break_at(label: Str, at: Size) -> Bool {
  label.bytes.decode_char(at) is some((c, _)) and is_line_break(c)
}

// The kind of the character that this byte is part of. There's a gap on each side of a text.
inline fn kind_of_byte(text: Str, at: Int) -> Kind {
  var start = at
  while text.get(start) is some(0x80..=0xbf) { start -= 1 }
  if text.bytes.decode_char(start) is some((c, _)) { kind_of(c) } else { :gap }
}
