// Finds the words of a label that are broken at the end of a line. A hyphenation, which is a hyphen
// and a line break, cuts such a word into fragments, and a scan reads each as a word of its own.

import ./characters {
  char_at, has_line_break_at, is_hyphen, is_line_break, is_space, kind_at, kind_of_byte, read_char,
}
import ./reading { Word }
import ./words { Token }

// Whether token n is a later fragment of a broken word. A line break that counts as a comma breaks
// no word, since no ingredient may run across it.
pub inline fn is_broken_before(label: Str, tokens: [Token], n: Size) -> Bool {
  claim result == is_later_fragment(label, tokens, n)

  if n == 0 { return false }

  // Nearly every gap is one byte or has a comma. With one branch for both, it's well predicted.
  (from, to) = (tokens[n - 1].end, tokens[n].start)
  (to - from > 1) & (not tokens[n].follows_comma) and is_hyphenation(label, from, to)
}

// Whether a gap is a hyphen and one line break, with a letter on each side.
fn is_hyphenation(label: Str, from: Size, to: Size) -> Bool {
  claim result == has_hyphenation(label, from, to)

  hyphen = read_char(label, from) else return false
  is_hyphen(hyphen)
    and next_line(label, from + hyphen.utf8_size()) == to
    and kind_of_byte(label, from - 1) == :letter
    and kind_of_byte(label, to) == :letter
}

// Skips one line break and the spaces on each side of it, or returns none if there's no line break.
fn next_line(label: Str, from: Size) -> Size? {
  at = skip_spaces(label, from)
  c = try read_char(label, at)
  if not is_line_break(c) { return none }

  size = if c == '\r' and label.get(at + 1) == '\n' { 2 } else { c.utf8_size() }
  skip_spaces(label, at + size)
}

fn skip_spaces(label: Str, from: Size) -> Size {
  claim result == end_of_spaces(label, from)

  var at = from
  while read_char(label, at) is some(c) and is_space(c) {
    invariant end_of_spaces(label, at) == end_of_spaces(label, from)

    at += c.utf8_size()
  }

  at
}

// The fragments are joined before they're spelled, since one may begin with the last one's accent.
pub fn text_of(label: Str, row: [Token]) -> Text {
  claim result.bytes == letters_of_tokens(label, row)

  var text = ""
  for token in row { text.add(label[token.start..token.end]) }

  text
}

// The claims are written in these terms.

// These are two fragments in a row of one broken word.
pub spec fn is_broken(label: [u8], one: Word, other: Word) -> Bool {
  not other.follows_comma and has_hyphenation(label, one.end, other.start)
}

pub spec fn is_later_fragment(label: [u8], tokens: [Token], n: Int) -> Bool {
  0 < n < tokens.size
    and not tokens[n].follows_comma
    and has_hyphenation(label, tokens[n - 1].end, tokens[n].start)
}

spec fn has_hyphenation(label: [u8], from: Int, to: Int) -> Bool {
  opaque

  claim if result { to - from > 1 }

  if char_at(label, from) is not some('-' | '\u{2010}' | '\u{ad}') { return false }

  line_end = end_of_spaces(label, from + utf8_width(label[from]))
  if not has_line_break_at(label, line_end) { return false }

  is_pair = char_at(label, line_end) == '\r' and label.get(line_end + 1) == '\n'
  line_start = line_end + if is_pair { 2 } else { utf8_width(label[line_end]) }
  end_of_spaces(label, line_start) == to
    and kind_at(label, from - 1) == :letter
    and kind_at(label, to) == :letter
}

spec fn end_of_spaces(label: [u8], at: Int) -> Int {
  opaque

  decreases label.size - at
  claim result >= at

  if char_at(label, at) is some(c) and is_space(c) {
    end_of_spaces(label, at + utf8_width(label[at]))
  } else {
    at
  }
}

pub spec fn letters_of(label: [u8], row: [Word]) -> [u8] {
  last = row.last() else return []
  letters_of(label, row[..row.size - 1]) + part_of(label, last.start, last.end)
}

spec fn part_of(label: [u8], start: Int, end: Int) -> [u8] {
  if 0 <= start <= end <= label.size { label[start..end] } else { [] }
}

pub spec fn letters_of_tokens(label: [u8], row: [Token]) -> [u8] {
  last = row.last() else return []
  letters_of_tokens(label, row[..row.size - 1]) + part_of(label, last.start, last.end)
}

pub proof fn tokens_have_letters(label: [u8], row: [Token], words: [Word]) {
  require row.size == words.size
  require every n, token in row { token.start == words[n].start and token.end == words[n].end }
  decreases row.size
  claim letters_of_tokens(label, row) == letters_of(label, words)

  if not row.is_empty() {
    tokens_have_letters(label, row[..row.size - 1], words[..words.size - 1])
  }
}
