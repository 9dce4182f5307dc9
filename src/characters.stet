// Says what kind each character is, and lists those that the rules name, such as spaces and dashes.
// src/words.stet has shortcuts that give the same kinds for common characters.

part proofs/characters

import unicode

// A word is a run of one of the first three kinds, so "CI77891" has the same words as "CI 77891".
// Numerals such as ² are kept apart from digits, or a footnote would turn "PEG-4²" into "PEG-42".
// A `comma` is any mark that parts the items of a list.
pub type Kind = letter | digit | numeral | comma | gap | invisible

pub inline fn kind_of(c: Char) -> Kind {
  claim result == kind_of_code(Int(c))

  look_up_kind(c)
}

// Returns the character that starts at this byte, if one does.
pub inline fn read_char(text: Str, at: Int) -> Char? {
  claim result == char_at(text, at)
  claim if result is some(c) {
    kind_of_code(Int(c)) == kind_at(text, at)
      and c.utf8_size() == utf8_width(text[at])
      and at + c.utf8_size() <= text.size
      and is_between_characters(text, at + c.utf8_size())
  }

  (c, _) = try text.bytes.decode_char(at)
  proof character_has_one_kind(text, at)
  c
}

// Returns the character that ends just before this byte, if one does.
pub inline fn char_before(text: Str, at: Size) -> Char? {
  claim result == char_with(text, at - 1)

  read_char(text, start_of_char(text, at - 1))
}

// The kind of the character that this byte is part of. There's a gap on each side of a text.
pub inline fn kind_of_byte(text: Str, at: Int) -> Kind {
  claim result == kind_at(text, at)

  if read_char(text, start_of_char(text, at)) is some(c) { kind_of(c) } else { :gap }
}

// Returns the first byte of the character that this byte is part of.
inline fn start_of_char(text: Str, at: Int) -> Int {
  var start = at
  while text.get(start) is some(0x80..=0xbf) { start -= 1 }

  start
}

// Whether an ASCII character has a digit directly on each side, as the comma of "1,2" does.
pub fn is_between_digits(text: Str, at: Size) -> Bool {
  kind_of_byte(text, at - 1) == :digit and kind_of_byte(text, at + 1) == :digit
}

inline fn look_up_kind(c: Char) -> Kind { common_kinds.get(Int(c)) else work_out_kind(c) }

// These reach past the alphabets, past the symbols, to the end of the Japanese kana.
const common_kinds: List<Kind> = List.filled_by(0x3100, code => work_out_kind(char_of(code)))

pub fn char_of(code: Int) -> Char { Char.of(u32(code)) else panic("surrogates come later") }

fn work_out_kind(c: Char) -> Kind {
  match c {
    '\u{200b}' => :gap  // The zero-width space is invisible, but it's there to part two words.
    '\u{20e3}' => :gap  // The frame of a keycap emoji would otherwise count as an accent.
    '\u{fffd}' => :letter  // This is what's left of a letter that was decoded wrongly.
    '\u{4e00}'..='\u{9fff}' => :letter  // These are the common Chinese characters.

    // Unicode calls these symbols, but they're letters in another shape. The first are the Chinese
    // radicals, which text from a PDF often has in place of characters such as 水. The others are
    // the outlined capitals.
    '\u{2e80}'..='\u{2fd5}' | '\u{1ccd6}'..='\u{1ccef}' => :letter
    _ if unicode.is_default_ignorable(c) => :invisible
    _ if unicode.is_punctuation_or_symbol(c) => if is_list_mark(c) { :comma } else { :gap }
    _ if c.is_space() => :gap
    else => match unicode.category(c) {
      :control => :gap
      :decimal_number => :digit
      :other_number => :numeral
      else => :letter
    }
  }
}

// If a list's mark is missing here, two ingredients can be taken for a third with no warning.
fn is_list_mark(c: Char) -> Bool {
  match c {
    // Commas. The last is a low quotation mark, which looks just like one.
    ',' | '，' | '﹐' | '︐' | '、' | '､' | '﹑' | '︑' | '\u{201a}' => true

    // Semicolons. The last is the Greek question mark, whose normal form is one.
    ';' | '；' | '﹔' | '︔' | '⁏' | '\u{37e}' => true

    // The commas and semicolons of other scripts, such as Arabic, and some old ones.
    '\u{60c}' | '\u{61b}' | '\u{55d}' | '\u{7f8}' | '\u{1363}' | '\u{1364}' | '\u{1802}' => true
    '\u{1808}' | '\u{2e32}' | '\u{2e34}' | '\u{2e35}' | '\u{2e41}' | '\u{2e49}' | '\u{2e4c}' => true
    '\u{a4fe}' | '\u{a60d}' | '\u{a6f5}' | '\u{a6f6}' | '\u{1144d}' | '\u{1145a}' => true
    '\u{16e97}' | '\u{1da87}' | '\u{1da89}' => true

    // Bars.
    '|' | '｜' | '¦' | '￤' | '‖' | '∣' | '│' | '￨' | '┃' | '║' | '❘' | '❙' | '❚' => true

    // Raised dots. The last is the Greek semicolon.
    '·' | '∙' | '⋅' | '‧' | '⸱' | '・' | '･' | '\u{387}' => true

    // Bullets, and the geometric shapes, such as ● and ▪.
    '•' | '‣' | '⁃' | '⁌' | '⁍' | '☙' | '❥' | '❧' | '⦁' | '⦾' | '⦿' => true
    '\u{25a0}'..='\u{25ff}' | '￭' | '￮' => true
    else => false
  }
}

// These are Unicode's space separators, and the zero-width space. A tab isn't one.
pub fn is_space(c: Char) -> Bool {
  c is ' ' | '\u{a0}' | '\u{1680}' | '\u{2000}'..='\u{200b}' | '\u{202f}' | '\u{205f}' | '\u{3000}'
}

pub fn is_line_break(c: Char) -> Bool { c is '\n'..='\r' | '\u{85}' | '\u{2028}' | '\u{2029}' }

// A divider counts as a comma in a label that's one to a line.
pub fn is_divider(c: Char) -> Bool { is_line_break(c) or c == '\t' }

pub fn is_white_space(c: Char) -> Bool { is_space(c) or is_divider(c) }

pub fn is_opening_bracket(c: Char) -> Bool { c is '(' | '[' | '（' }

pub fn is_closing_bracket(c: Char) -> Bool { c is ')' | ']' | '）' }

pub fn is_period_or_dash(c: Char) -> Bool { is_period(c) or is_dash(c) }

pub fn is_period(c: Char) -> Bool { c is '.' | '․' | '﹒' | '．' | '。' | '｡' | '︒' }

// These are all that Unicode lists as dashes, which includes hyphens and minus signs.
pub fn is_dash(c: Char) -> Bool {
  match c {
    '-' | '\u{58a}' | '\u{5be}' | '\u{1400}' | '\u{1806}' | '\u{2010}'..='\u{2015}' => true
    '\u{2053}' | '\u{207b}' | '\u{208b}' | '\u{2212}' | '\u{2e17}' | '\u{2e1a}' | '\u{2e3a}' => true
    '\u{2e3b}' | '\u{2e40}' | '\u{2e5d}' | '\u{301c}' | '\u{3030}' | '\u{30a0}' | '\u{fe31}' => true
    '\u{fe32}' | '\u{fe58}' | '\u{fe63}' | '\u{ff0d}' | '\u{10d6e}' | '\u{10ead}' => true
    else => false
  }
}

// These can break a word at the end of a line. The last is the soft hyphen.
pub fn is_hyphen(c: Char) -> Bool { c is '-' | '\u{2010}' | '\u{ad}' }

pub fn is_percent_sign(c: Char) -> Bool { c is '%' | '％' }

// A word that ends in one is an amount.
pub inline fn ends_in_percent_sign(text: [u8]) -> Bool {
  claim result == has_sign_before(text, text.size)

  text.ends_with("%") or text.ends_with("％")
}

pub fn is_raised_digit(c: Char) -> Bool { c is '⁰' | '¹' | '²' | '³' | '⁴'..='⁹' }

// Returns where a word of this kind ends, given that it has got as far as `from`. An invisible
// character, such as a soft hyphen, is part of the word only if the word goes on after it.
pub fn word_end(text: Str, from: Size, kind: Kind) -> Size {
  proved require is_between_characters(text, from) and from <= text.size
  claim result == end_of_word(text, kind, from, from) and is_between_characters(text, result)

  var end = if kind == :letter { text.bytes.skip(from, ascii_letters) } else { from }
  if kind == :digit { end = text.bytes.skip(from, ascii_digits) }

  proof run_is_passed(text, kind, kind, from, from, end)

  var at = end
  while text.bytes.decode_char(at) is some((c, size)) {
    invariant end <= at <= text.size
      and is_between_characters(text, at)
      and is_between_characters(text, end)
    invariant end_of_word(text, kind, end, at) == end_of_word(text, kind, from, from)

    next_kind = kind_of(c)
    proof character_has_one_kind(text, at)
    prove next_kind == kind_at(text, at)
    if next_kind != kind and next_kind != :invisible { break }
    proof run_is_passed(text, kind, next_kind, end, at, at + size)
    at += size
    if next_kind == kind { end = at }
  }

  end
}

const ascii_letters = ascii_set_where(byte => byte.is_letter())
const ascii_digits = ascii_set_where(byte => byte.is_digit())

// The claims are written in these terms.

// The kind of the character that this byte is part of. There's a gap on each side of a text.
pub spec fn kind_at(text: [u8], at: Int) -> Kind {
  opaque

  decreases at + 1

  if at < 0 or at >= text.size { return :gap }
  if is_continuation_byte(text, at) { return kind_at(text, at - 1) }
  if utf8_whole(text, at) { kind_of_code(utf8_point(text, at)) } else { :gap }
}

pub spec fn kind_of_code(code: Int) -> Kind {
  opaque
  if 0 <= code <= 0x10_ffff and Char.of(u32(code)) is some(c) {
    known_kind(c) else :gap
  } else {
    :gap
  }
}

// To a proof, this is none if the call doesn't return. So it needn't show that Unicode's functions
// do.
fn known_kind(c: Char) -> Kind? { look_up_kind(c) }

// The character that starts at this byte, if one does.
pub spec fn char_at(text: [u8], at: Int) -> Char? {
  if at < 0 or at >= text.size or not utf8_whole(text, at) { return none }

  code = utf8_point(text, at)
  if 0 <= code <= 0x10_ffff { Char.of(u32(code)) } else { none }
}

// The character that this byte is part of.
pub spec fn char_with(text: [u8], at: Int) -> Char? {
  opaque

  decreases at + 1

  if at >= 0 and is_continuation_byte(text, at) {
    char_with(text, at - 1)
  } else {
    char_at(text, at)
  }
}

pub spec fn has_line_break_at(text: [u8], at: Int) -> Bool {
  char_at(text, at) is some(c) and is_line_break(c)
}

// A divider is a line break or a tab.
pub spec fn has_divider_at(text: [u8], at: Int) -> Bool {
  has_line_break_at(text, at) or text.get(at) == '\t'
}

// These two list the brackets again, so that a claim would catch a slip in the lists above.
pub spec fn has_opening_at(text: [u8], at: Int) -> Bool {
  char_at(text, at) is some('(' | '[' | '（')
}

pub spec fn has_closing_before(text: [u8], end: Int) -> Bool {
  char_at(text, end - 1) is some(')' | ']') or char_at(text, end - 3) == '）'
}

pub spec fn is_between_characters(text: [u8], at: Int) -> Bool {
  not is_continuation_byte(text, at)
}

// Where a word of this kind ends, if it has got as far as `end`, and only invisible characters lie
// between there and `at`.
pub spec fn end_of_word(text: [u8], kind: Kind, end: Int, at: Int) -> Int {
  opaque

  decreases text.size - at
  claim result == end or (at < result <= text.size and kind_at(text, result - 1) == kind)
  claim if kind != :invisible and (end == at or kind_at(text, end) == :invisible) {
    result >= text.size or kind_at(text, result) != kind
  }

  if at >= text.size { return end }
  if kind_at(text, at) == kind { return end_of_word(text, kind, at + 1, at + 1) }
  if kind_at(text, at) == :invisible { end_of_word(text, kind, end, at + 1) } else { end }
}

// The bytes of % or ％ come just before `end`.
pub spec fn has_sign_before(text: [u8], end: Int) -> Bool {
  text.get(end - 1) == '%'
    or (text.get(end - 3) == 0xef and text.get(end - 2) == 0xbc and text.get(end - 1) == 0x85)
}

pub spec fn ascii_kind(byte: u8) -> Kind {
  match byte {
    'a'..='z' | 'A'..='Z' => :letter
    '0'..='9' => :digit
    ',' | ';' | '|' => :comma
    else => :gap
  }
}
