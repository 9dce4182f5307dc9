// Says what kind each character is, and gives each word the spelling by which it's compared.
//
// Phrases and labels both go through here, so this module decides which differences between them
// count. src/words.stet has shortcuts that give the same answers for common characters.

part proofs/spelling

import unicode
import ./vocabulary { Key, chunked, chunks_keep_byte, chunks_lose_no_byte, chunks_of, is_spelling }

// A word is a run of one of the first three kinds, so "CI77891" has the same words as "CI 77891".
// Numerals such as ² are kept apart from digits, or a footnote would turn "PEG-4²" into "PEG-42".
// A `comma` is any mark that parts the items of a list.
pub type Kind = letter | digit | numeral | comma | gap | invisible

pub inline fn kind_of(c: Char) -> Kind {
  claim result == kind_of_code(Int(c))

  look_up_kind(c)
}

// Returns the character that starts at this byte, if one does.
pub inline fn read_char(text: Str, at: Int) -> Char? {
  claim result == char_at(text, at)
  claim if result is some(c) {
    kind_of_code(Int(c)) == kind_at(text, at)
      and c.utf8_size() == utf8_width(text[at])
      and at + c.utf8_size() <= text.size
      and is_between_characters(text, at + c.utf8_size())
  }

  (c, _) = try text.bytes.decode_char(at)
  proof character_has_one_kind(text, at)
  c
}

// Returns the character that ends just before this byte, if one does.
pub inline fn char_before(text: Str, at: Size) -> Char? {
  claim result == char_with(text, at - 1)

  var start = at - 1
  while text.get(start) is some(0x80..=0xbf) { start -= 1 }

  read_char(text, start)
}

inline fn look_up_kind(c: Char) -> Kind { common_kinds.get(Int(c)) else work_out_kind(c) }

// These reach past the alphabets, past the symbols, to the end of the Japanese kana.
const common_kinds: List<Kind> = List.filled_by(0x3100, code => work_out_kind(char_of(code)))

fn char_of(code: Int) -> Char { Char.of(u32(code)) else panic("surrogates come later") }

fn work_out_kind(c: Char) -> Kind {
  match c {
    '\u{200b}' => :gap  // The zero-width space is invisible, but it's there to part two words.
    '\u{20e3}' => :gap  // The frame of a keycap emoji would otherwise count as an accent.
    '\u{fffd}' => :letter  // This is what's left of a letter that was decoded wrongly.
    '\u{4e00}'..='\u{9fff}' => :letter  // These are the common Chinese characters.

    // Unicode calls these symbols, but they're letters in another shape. The first are the Chinese
    // radicals, which text from a PDF often has in place of characters such as 水. The others are
    // the outlined capitals.
    '\u{2e80}'..='\u{2fd5}' | '\u{1ccd6}'..='\u{1ccef}' => :letter
    _ if unicode.is_default_ignorable(c) => :invisible
    _ if unicode.is_punctuation_or_symbol(c) => if is_list_mark(c) { :comma } else { :gap }
    _ if c.is_space() => :gap
    else => match unicode.category(c) {
      :control => :gap
      :decimal_number => :digit
      :other_number => :numeral
      else => :letter
    }
  }
}

// If a list's mark is missing here, two ingredients can be taken for a third with no warning.
fn is_list_mark(c: Char) -> Bool {
  match c {
    // Commas. The last is a low quotation mark, which looks just like one.
    ',' | '，' | '﹐' | '︐' | '、' | '､' | '﹑' | '︑' | '\u{201a}' => true

    // Semicolons. The last is the Greek question mark, whose normal form is one.
    ';' | '；' | '﹔' | '︔' | '⁏' | '\u{37e}' => true

    // The commas and semicolons of other scripts, such as Arabic, and some old ones.
    '\u{60c}' | '\u{61b}' | '\u{55d}' | '\u{7f8}' | '\u{1363}' | '\u{1364}' | '\u{1802}' => true
    '\u{1808}' | '\u{2e32}' | '\u{2e34}' | '\u{2e35}' | '\u{2e41}' | '\u{2e49}' | '\u{2e4c}' => true
    '\u{a4fe}' | '\u{a60d}' | '\u{a6f5}' | '\u{a6f6}' | '\u{1144d}' | '\u{1145a}' => true
    '\u{16e97}' | '\u{1da87}' | '\u{1da89}' => true

    // Bars.
    '|' | '｜' | '¦' | '￤' | '‖' | '∣' | '│' | '￨' | '┃' | '║' | '❘' | '❙' | '❚' => true

    // Raised dots. The last is the Greek semicolon.
    '·' | '∙' | '⋅' | '‧' | '⸱' | '・' | '･' | '\u{387}' => true

    // Bullets, and the geometric shapes, such as ● and ▪.
    '•' | '‣' | '⁃' | '⁌' | '⁍' | '☙' | '❥' | '❧' | '⦁' | '⦾' | '⦿' => true
    '\u{25a0}'..='\u{25ff}' | '￭' | '￮' => true
    else => false
  }
}

// These are Unicode's space separators, and the zero-width space. A tab isn't one.
pub fn is_space(c: Char) -> Bool {
  c is ' ' | '\u{a0}' | '\u{1680}' | '\u{2000}'..='\u{200b}' | '\u{202f}' | '\u{205f}' | '\u{3000}'
}

pub fn is_line_break(c: Char) -> Bool { c is '\n'..='\r' | '\u{85}' | '\u{2028}' | '\u{2029}' }

pub fn is_white_space(c: Char) -> Bool { is_space(c) or is_line_break(c) or c == '\t' }

pub fn is_opening_bracket(c: Char) -> Bool { c is '(' | '[' | '（' }

pub fn is_period_or_dash(c: Char) -> Bool { is_period(c) or is_dash(c) }

pub fn is_period(c: Char) -> Bool { c is '.' | '․' | '﹒' | '．' | '。' | '｡' | '︒' }

// These are all that Unicode lists as dashes, which includes hyphens and minus signs.
pub fn is_dash(c: Char) -> Bool {
  match c {
    '-' | '\u{58a}' | '\u{5be}' | '\u{1400}' | '\u{1806}' | '\u{2010}'..='\u{2015}' => true
    '\u{2053}' | '\u{207b}' | '\u{208b}' | '\u{2212}' | '\u{2e17}' | '\u{2e1a}' | '\u{2e3a}' => true
    '\u{2e3b}' | '\u{2e40}' | '\u{2e5d}' | '\u{301c}' | '\u{3030}' | '\u{30a0}' | '\u{fe31}' => true
    '\u{fe32}' | '\u{fe58}' | '\u{fe63}' | '\u{ff0d}' | '\u{10d6e}' | '\u{10ead}' => true
    else => false
  }
}

pub fn is_percent_sign(c: Char) -> Bool { c is '%' | '％' }

pub fn is_raised_digit(c: Char) -> Bool { c is '⁰' | '¹' | '²' | '³' | '⁴'..='⁹' }

// Returns where a word of this kind ends, given that it has got as far as `from`. An invisible
// character, such as a soft hyphen, is part of the word only if the word goes on after it.
pub fn word_end(text: Str, from: Size, kind: Kind) -> Size {
  proved require is_between_characters(text, from) and from <= text.size
  claim result == end_of_word(text, kind, from, from) and is_between_characters(text, result)

  var end = if kind == :letter { text.bytes.skip(from, ascii_letters) } else { from }
  if kind == :digit { end = text.bytes.skip(from, ascii_digits) }

  proof run_is_passed(text, kind, kind, from, from, end)

  var at = end
  while text.bytes.decode_char(at) is some((c, size)) {
    invariant end <= at <= text.size
      and is_between_characters(text, at)
      and is_between_characters(text, end)
    invariant end_of_word(text, kind, end, at) == end_of_word(text, kind, from, from)

    next_kind = kind_of(c)
    proof character_has_one_kind(text, at)
    prove next_kind == kind_at(text, at)
    if next_kind != kind and next_kind != :invisible { break }
    proof run_is_passed(text, kind, next_kind, end, at, at + size)
    at += size
    if next_kind == kind { end = at }
  }

  end
}

const ascii_letters = ascii_set_where(byte => byte.is_letter())
const ascii_digits = ascii_set_where(byte => byte.is_digit())

// Returns a word with its case and its Unicode form made uniform.
pub fn spelling_of(word: Str) -> List<Key> {
  claim result == spelled(word) and is_spelling(result)

  spelling = chunks_of(bytes_of(word))
  if spelling.is_empty() or (spelling.size == 1 and spelling[0].high >> 56 == 0) {
    panic("a spelling is never empty, and has no zero byte")
  }

  spelling
}

inline fn bytes_of(word: Str) -> List<u8> {
  claim if is_simple(word) { result == made_small(word) }
  claim if has_sign_before(word, word.size) { result.last() == '%' }

  if word.ends_with("%") or word.ends_with("％") { amount_bytes(word) } else { uniform_bytes(word) }
}

// An amount is spelled like "0.5%", whichever mark, spacing and sign it has, and even if it's
// ".5%".
fn amount_bytes(amount: Str) -> List<u8> {
  claim result.last() == '%'

  var number = if amount.starts_with(".") { "0" } else { "" }
  for c in amount.chars {
    if c is '.' | ',' { number.push('.') }
    if kind_of(c) == :digit { number.push_char(c) }
  }

  digits = if number.is_ascii() { number.into_bytes() } else { work_out_spelling(number) }
  digits + ['%']
}

inline fn uniform_bytes(word: Str) -> List<u8> {
  claim if is_simple(word) { result == made_small(word) }

  if word.is_ascii() { return word.lower_ascii().into_bytes() }

  var spelling = List<u8>()
  spelling.reserve(2 * word.size)
  for c in word.chars {
    invariant if is_simple(word) {
      spelling.size <= word.size
        and _rest == word[spelling.size..]
        and every at, byte in spelling { byte == word[at] | 0x20 }
    }

    spec done = spelling.size
    prove if is_simple(word) { done < word.size and is_between_characters(word, done) }
    proof if is_simple(word) { character_has_one_kind(word, done) }
    prove if is_simple(word) { Int(c) == utf8_point(word[done..], 0) }
    prove if is_simple(word) {
      utf8_whole(word, done)
        and Int(c) == utf8_point(word, done)
        and c.utf8_size() == utf8_width(word[done])
    }

    var bytes = common_spelling(c)
    prove if is_simple(word) {
      bytes == small_pair(word[done], word.bytes.get(done + 1) else 0)
    }

    if bytes == 0 { return work_out_spelling(word) }
    push_bytes(edit spelling, bytes)
  }

  spelling
}

inline fn push_bytes(edit spelling: List<u8>, packed: u32) {
  claim if 0 < packed < 0x100 { spelling == old spelling + [u8.wrap(packed)] }
  claim if 0x100 <= packed < 0x1_0000 {
    spelling == old spelling + [u8.wrap(packed), u8.wrap(packed >> 8)]
  }

  var bytes = packed
  while bytes != 0 {
    invariant if packed < 0x1_0000 {
      (bytes == packed and spelling == old spelling)
        or (bytes == packed >> 8 and spelling == old spelling + [u8.wrap(packed)])
        or (bytes == 0
          and packed >= 0x100
          and spelling == old spelling + [u8.wrap(packed), u8.wrap(packed >> 8)])
    }

    spelling.push(u8.wrap(bytes))
    bytes >>= 8
  }
}

inline fn common_spelling(c: Char) -> u32 {
  claim if Int(c) < 0x80 and is_simple_byte(u8.wrap(Int(c))) {
    result == small_pair(u8.wrap(Int(c)), 0)
  }

  claim if 0xc0 <= Int(c) <= 0xff and is_simple_byte(u8.wrap(Int(c) - 0x40)) {
    result == small_pair(latin_lead, u8.wrap(Int(c) - 0x40))
  }

  common_spellings.get(Int(c)) else 0
}

// Each character's own spelling, in little-endian order. It's 0 if that's too long, or may depend
// on the character before it, as a mark's does.
const common_spellings: List<u32> = List.filled_by(0x800, code => {
  text = "{char_of(code)}"
  spelling = work_out_spelling(text)
  is_mark = unicode.category(unicode.nfkd(text).char_list()[0]).label.starts_with("M")
  if is_mark or spelling.size > 4 { 0 } else { u32(spelling.load_le64_padded()) }
})

// The result is UTF-8, except for the letters that `is_latin_letter` accepts. Those are spelled
// with the bit 0x20 set in both of their bytes, which makes them small just as it does in ASCII.
// The two bytes then look like the start of a character of three, but no third byte ever follows.
fn work_out_spelling(word: Str) -> List<u8> {
  var visible = ""
  for c in word.chars {
    // A raised digit's normal form is a plain one, so it gets a mark that no other word has.
    if is_raised_digit(c) { visible.push('^') }
    if not unicode.is_default_ignorable(c) { visible.push_char(c) }
  }

  // Decomposing can uncover a capital, and folding can undo the normal form.
  var folded = unicode.nfkd(unicode.fold_full(unicode.nfkd(visible)))

  // Turkish pairs ı with I and i with İ. A label doesn't say its language, so all four are alike.
  if folded.contains("ı") { folded = folded.replace("ı", "i") }
  if folded.has(accent_lead) {
    folded = with_latin_letters_composed(folded.replace("i\u{307}", "i"))
  }

  var spelling = folded.into_bytes()
  for edit byte in spelling {
    if byte == latin_lead { byte |= 0x20 }
  }

  spelling
}

fn with_latin_letters_composed(decomposed: Str) -> Text {
  var text = "", last = ' '
  for c in decomposed.chars {
    if last is 'a'..='z' and unicode.compose_chars(last, c) is some(both) and Int(both) <= 0xff {
      _ = text.pop()
      last = both
    } else {
      last = c
    }

    text.push_char(last)
  }

  text
}

// The first byte of the accents from U+0300 to U+033F.
const accent_lead: u8 = 0xcc

// The first byte of the characters from U+00C0 to U+00FF.
const latin_lead: u8 = 0xc3

// Whether these bytes are one of the letters from À to ÿ. That leaves out × and ÷, and also ß,
// which is spelled "ss".
pub inline fn is_latin_letter(first: u8, second: u8) -> Bool {
  (first == latin_lead) & (second | 0x20 != 0xb7) & (second != 0x9f)
}

// The claims are written in these terms.

// The kind of the character that this byte is part of. There's a gap on each side of a text.
pub spec fn kind_at(text: [u8], at: Int) -> Kind {
  opaque

  decreases at + 1

  if at < 0 or at >= text.size { return :gap }
  if is_continuation_byte(text, at) { return kind_at(text, at - 1) }
  if utf8_whole(text, at) { kind_of_code(utf8_point(text, at)) } else { :gap }
}

pub spec fn kind_of_code(code: Int) -> Kind {
  opaque
  if 0 <= code <= 0x10_ffff and Char.of(u32(code)) is some(c) {
    known_kind(c) else :gap
  } else {
    :gap
  }
}

// The character that starts at this byte, if one does.
pub spec fn char_at(text: [u8], at: Int) -> Char? {
  if at < 0 or at >= text.size or not utf8_whole(text, at) { return none }

  code = utf8_point(text, at)
  if 0 <= code <= 0x10_ffff { Char.of(u32(code)) } else { none }
}

// The character that this byte is part of.
pub spec fn char_with(text: [u8], at: Int) -> Char? {
  opaque

  decreases at + 1

  if at >= 0 and is_continuation_byte(text, at) {
    char_with(text, at - 1)
  } else {
    char_at(text, at)
  }
}

pub spec fn has_line_break_at(text: [u8], at: Int) -> Bool {
  char_at(text, at) is some(c) and is_line_break(c)
}

// A divider is a line break or a tab.
pub spec fn has_divider_at(text: [u8], at: Int) -> Bool {
  has_line_break_at(text, at) or text.get(at) == '\t'
}

pub spec fn is_between_characters(text: [u8], at: Int) -> Bool {
  not is_continuation_byte(text, at)
}

// Where a word of this kind ends, if it has got as far as `end`, and only invisible characters lie
// between there and `at`.
pub spec fn end_of_word(text: [u8], kind: Kind, end: Int, at: Int) -> Int {
  opaque

  decreases text.size - at
  claim result == end or (at < result <= text.size and kind_at(text, result - 1) == kind)
  claim if kind != :invisible and (end == at or kind_at(text, end) == :invisible) {
    result >= text.size or kind_at(text, result) != kind
  }

  if at >= text.size { return end }
  if kind_at(text, at) == kind { return end_of_word(text, kind, at + 1, at + 1) }
  if kind_at(text, at) == :invisible { end_of_word(text, kind, end, at + 1) } else { end }
}

// What `spelling_of` returns. Of a word that isn't simple, the proofs know only that it always gets
// the same spelling.
pub spec fn spelled(word: [u8]) -> [Key] {
  opaque
  if is_simple(word) { return chunked(made_small(word)) }
  if word.size <= 1 << 48 and is_utf8(word) { chunked(known_bytes(word) else []) } else { [] }
}

// To a proof, these two are none if the call doesn't return. So it needn't show that Unicode's
// functions do.
fn known_kind(c: Char) -> Kind? { look_up_kind(c) }

fn known_bytes(word: Str) -> List<u8>? { bytes_of(word) }

// The bytes of % or ％ come just before `end`.
pub spec fn has_sign_before(text: [u8], end: Int) -> Bool {
  text.get(end - 1) == '%'
    or (text.get(end - 3) == 0xef and text.get(end - 2) == 0xbc and text.get(end - 1) == 0x85)
}

// The word has only ASCII letters and digits, and the letters that `is_latin_letter` accepts.
pub spec fn is_simple(word: [u8]) -> Bool {
  every byte in word { is_simple_byte(byte) }
}

pub spec fn is_simple_byte(byte: u8) -> Bool {
  byte is 'a'..='z' | 'A'..='Z' | '0'..='9'
    or byte == latin_lead
    or (0x80 <= byte < 0xc0 and byte is not (0x97 | 0x9f | 0xb7))
}

pub spec fn made_small(word: [u8]) -> [u8] { word.map(byte => byte | 0x20) }

// A simple character's one or two bytes, made small.
spec fn small_pair(first: u8, second: u8) -> u32 {
  if first < 0x80 { u32(first | 0x20) } else { u32(first | 0x20) | u32(second | 0x20) << 8 }
}

pub spec fn ascii_kind(byte: u8) -> Kind {
  match byte {
    'a'..='z' | 'A'..='Z' => :letter
    '0'..='9' => :digit
    ',' | ';' | '|' => :comma
    else => :gap
  }
}
