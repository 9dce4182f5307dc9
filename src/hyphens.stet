// Finds the words of a label that are broken by a hyphen at the end of a line. A scan reads each
// piece of such a word as a word of its own.

import ./lines { kind_of_byte }
import ./spelling { is_line_break, is_space, read_char }
import ./words { Token }

// Whether token n is a later piece of a broken word. A line break that counts as a comma breaks no
// word, since no ingredient may run across it.
pub inline fn is_broken_before(label: Str, tokens: [Token], n: Size) -> Bool {
  if n == 0 { return false }

  // Nearly every gap is one byte or has a comma. With one branch for both, it's well predicted.
  (from, to) = (tokens[n - 1].end, tokens[n].start)
  (to - from > 1) & (not tokens[n].follows_comma) and is_word_break(label, from, to)
}

// Whether a gap is a hyphen and one line break, with a letter on each side.
fn is_word_break(label: Str, from: Size, to: Size) -> Bool {
  hyphen = read_char(label, from) else return false
  hyphen is '-' | '\u{2010}' | '\u{ad}'
    and next_line(label, from + hyphen.utf8_size()) == to
    and kind_of_byte(label, from - 1) == :letter
    and kind_of_byte(label, to) == :letter
}

// Skips one line break and the spaces on each side of it, or returns none if there's no line break.
fn next_line(label: Str, from: Size) -> Size? {
  at = skip_spaces(label, from)
  c = try read_char(label, at)
  if not is_line_break(c) { return none }

  size = if c == '\r' and label.get(at + 1) == '\n' { 2 } else { c.utf8_size() }
  skip_spaces(label, at + size)
}

fn skip_spaces(label: Str, from: Size) -> Size {
  var at = from
  while read_char(label, at) is some(c) and is_space(c) { at += c.utf8_size() }

  at
}
