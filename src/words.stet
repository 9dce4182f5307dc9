// Splits text into words, and gives each word the spelling by which it's compared.
//
// Phrases and labels both go through here, so this module alone decides which differences between
// them count.

import unicode
import ./vocabulary { Key, chunks_of }

// `start` and `end` are byte offsets into the text.
pub data Word { start: Size, end: Size, follows_comma: Bool, spelling: Spelling }

// A word in UTF-8, with its case and its Unicode form made uniform. Nearly all words are short, and
// those can be hashed and compared as two numbers, with no allocation.
pub type Spelling = short(Packed) | long(Text)

// Up to 16 bytes in little-endian order, padded with zeros. No word has a zero byte of its own.
pub data Packed { low: u64, high: u64 }

// Returns the spelling in the form that the vocabulary takes.
pub fn Spelling.chunks(self) -> List<Key> {
  match self {
    :short(packed) => [packed.key()]
    :long(text) => chunks_of(text)
  }
}

pub inline fn Packed.key(self) -> Key { Key { low: padded(@low), high: padded(@high) } }

inline fn padded(half: u64) -> u64 {
  size = half.bit_width().round_up(8)
  if size == 64 { half } else { half | (u64.max_value() <<% size) }
}

const packed_size = 16

// A word is a run of one of the first three kinds, so "CI77891" has the same words as "CI 77891".
// Numerals such as ² are kept apart from digits, or a footnote would turn "PEG-4²" into "PEG-42".
// A `comma` is any mark that parts the items of a list.
type Kind = letter | digit | numeral | comma | gap | invisible

fn kind_of(c: Char) -> Kind {
  match c {
    ',' | '，' | '﹐' | '、' | '､' | '﹑' | '،' => :comma
    ';' | '；' | '﹔' | '؛' | '|' | '｜' | '•' | '●' | '·' => :comma
    '\u{200b}' => :gap     // The zero-width space is invisible, but it's there to part two words.
    '\u{fffd}' => :letter  // This is what's left of a letter that was decoded wrongly.
    _ if unicode.is_default_ignorable(c) => :invisible
    _ if c.is_space() or unicode.is_punctuation_or_symbol(c) => :gap
    else => match unicode.category(c) {
      :control => :gap
      :decimal_number => :digit
      :other_number => :numeral
      else => :letter
    }
  }
}

// An iterator over the words of a text.
pub type Words { pub readonly text: Str, pub readonly at: Size }

pub fn words(text: Str) -> Words { Words { text, at: 0 } }

pub fn word_list(text: Str) -> List<Word> { words(text).list() }

pub Words is Iterator {
  // This reads an ASCII word many bytes at a time, and leaves any other to `next_general`.
  inline fn next(edit self) -> Word? {
    claim @text == old @text
    claim if result is some(word) { old @at <= word.start < word.end <= @at <= @text.size }

    bytes = @text.bytes
    var start = @at, follows_comma = false
    loop {
      byte = try bytes.get(start)
      if byte.is_letter() or byte.is_digit() { break }
      if byte >= 0x80 { return @next_general() }
      follows_comma |= ascii_commas.has(byte)
      start += 1
    }

    is_letters = bytes[start].is_letter()
    (size, packed) = ascii_run(bytes[start..], is_letters)
    var end = start + size
    if size == packed_size {
      end = if is_letters { bytes.skip(end, letters) } else { bytes.skip(end, digits) }
    }

    // What follows may be more of the word, such as an accent.
    if bytes.get(end) is some(byte) and byte >= 0x80 { return @next_general() }

    @at = end
    spelling: Spelling = if end - start <= packed_size {
      :short(packed)
    } else {
      :long(@text[start..end].lower_ascii())
    }

    Word { start, end, follows_comma, spelling }
  }
}

const letters = ascii_set_where(byte => byte.is_letter())
const digits = ascii_set_where(byte => byte.is_digit())
const ascii_commas = ascii_set_where(byte => kind_of(Char(byte)) == :comma)

// Multiplying a byte by this repeats it eight times.
const each_byte: u64 = 0x0101_0101_0101_0101

// Returns the size and the spelling of the letters, or else the digits, that begin the first 16
// bytes.
inline fn ascii_run(bytes: [u8], is_letters: Bool) -> (Size, Packed) {
  claim result.0 <= bytes.size
  claim if bytes.size > 0 and is_in_run(bytes[0], is_letters) { result.0 > 0 }

  (low, high) = if bytes.size >= packed_size {
    (bytes.load_le64(0), bytes.load_le64(8))
  } else {
    (bytes.load_le64_padded(), bytes[min(bytes.size, 8)..].load_le64_padded())
  }

  leading_run(Packed { low, high }, is_letters)
}

inline fn leading_run(chunk: Packed, is_letters: Bool) -> (Size, Packed) {
  claim result.0 <= packed_size by bits
  claim every k in 0..16 {
    if k < result.0 {
      is_in_run(byte_of(chunk, k), is_letters)
        and byte_of(result.1, k) == byte_of(chunk, k).lower_ascii()
    } else {
      byte_of(result.1, k) == 0 and (k > result.0 or not is_in_run(byte_of(chunk, k), is_letters))
    }
  } by bits

  low_mask = run_mask(chunk.low, is_letters)
  high_mask = run_mask(chunk.high, is_letters) & (0 -% (low_mask >> 63))
  size = (low_mask.count_ones() + high_mask.count_ones()) / 8

  // This bit makes a letter small, and a digit has it already.
  small = 0x20 * each_byte
  (size, Packed { low: (chunk.low | small) & low_mask, high: (chunk.high | small) & high_mask })
}

// Returns 0xff for each of the letters, or else the digits, that begin eight little-endian bytes,
// and 0 for the rest.
inline fn run_mask(chunk: u64, is_letters: Bool) -> u64 {
  (first, last, small): (u64, u64, u64) = if is_letters { ('a', 'z', 0x20) } else { ('0', '9', 0) }

  // With its top bit cleared, a byte can't carry into the next. Each sum sets that bit again if the
  // byte has reached a bound.
  seven_bits = (chunk | (small * each_byte)) & (0x7f * each_byte)
  from_first = seven_bits + (0x80 - first) * each_byte
  past_last = seven_bits + (0x7f - last) * each_byte
  stops = (chunk | ~from_first | past_last) & (0x80 * each_byte)
  ((stops & (0 -% stops)) >> 7) -% 1
}

spec fn byte_of(chunk: Packed, k: Int) -> u8 {
  require 0 <= k < packed_size

  u8.wrap(if k < 8 { chunk.low >> (8 * k) } else { chunk.high >> (8 * (k - 8)) })
}

spec fn is_in_run(byte: u8, is_letters: Bool) -> Bool {
  if is_letters { byte is 'a'..='z' | 'A'..='Z' } else { byte is '0'..='9' }
}

fn Words.next_general(edit self) -> Word? {
  claim @text == old @text
  claim if result is some(word) { old @at <= word.start < word.end <= @at <= @text.size }

  var follows_comma = false
  while @text.bytes.decode_char(@at) is some((c, size)) {
    kind = kind_of(c)
    match kind {
      :letter | :digit | :numeral => {
        start = @at
        @at = word_end(@text, start + size, kind)
        return Word { start, end: @at, follows_comma, spelling: spelling_of(@text[start..@at]) }
      }
      :comma => follows_comma = true
      :gap | :invisible => {}
    }

    @at += size
  }

  none
}

// Returns where a word of this kind ends, given that it has got as far as `from`. An invisible
// character, such as a soft hyphen, is part of the word only if the word goes on after it.
fn word_end(text: Str, from: Size, kind: Kind) -> Size {
  var at = from, end = from
  while text.bytes.decode_char(at) is some((c, size)) {
    next_kind = kind_of(c)
    if next_kind != kind and next_kind != :invisible { break }
    at += size
    if next_kind == kind { end = at }
  }

  end
}

fn spelling_of(word: Str) -> Spelling {
  var visible = ""
  for c in word.chars {
    if not unicode.is_default_ignorable(c) { visible.push_char(c) }
  }

  // Decomposing can uncover a capital, and folding can undo the normal form.
  caseless = unicode.nfkd(unicode.fold_full(unicode.nfkd(visible)))

  // Turkish pairs ı with I and i with İ. A label doesn't say its language, so all four are alike.
  folded = caseless.replace("ı", "i").replace("i\u{307}", "i")
  if folded.size > packed_size { return :long(folded) }

  high_bytes = folded.bytes[min(folded.size, 8)..]
  :short(Packed { low: folded.bytes.load_le64_padded(), high: high_bytes.load_le64_padded() })
}
