// Says what kind each character is, and gives each word the spelling by which it's compared.
//
// Phrases and labels both go through here, so this module decides which differences between them
// count. src/words.stet has shortcuts that give the same answers for common characters.

import unicode
import ./vocabulary { Key, chunks_of }

// A word is a run of one of the first three kinds, so "CI77891" has the same words as "CI 77891".
// Numerals such as ² are kept apart from digits, or a footnote would turn "PEG-4²" into "PEG-42".
// A `comma` is any mark that parts the items of a list.
pub type Kind = letter | digit | numeral | comma | gap | invisible

pub inline fn kind_of(c: Char) -> Kind { common_kinds.get(Int(c)) else work_out_kind(c) }

// These reach past the alphabets, past the symbols, to the end of the Japanese kana.
const common_kinds: List<Kind> = List.filled_by(0x3100, code => work_out_kind(char_of(code)))

fn char_of(code: Int) -> Char { Char.of(u32(code)) else panic("surrogates come later") }

fn work_out_kind(c: Char) -> Kind {
  match c {
    ',' | '，' | '﹐' | '、' | '､' | '﹑' | '،' => :comma
    ';' | '；' | '﹔' | '؛' | '|' | '｜' | '•' | '●' | '·' => :comma
    '\u{200b}' => :gap  // The zero-width space is invisible, but it's there to part two words.
    '\u{fffd}' => :letter  // This is what's left of a letter that was decoded wrongly.
    '\u{4e00}'..='\u{9fff}' => :letter  // These are the common Chinese characters.
    _ if unicode.is_default_ignorable(c) => :invisible
    _ if c.is_space() or unicode.is_punctuation_or_symbol(c) => :gap
    else => match unicode.category(c) {
      :control => :gap
      :decimal_number => :digit
      :other_number => :numeral
      else => :letter
    }
  }
}

// Returns where a word of this kind ends, given that it has got as far as `from`. An invisible
// character, such as a soft hyphen, is part of the word only if the word goes on after it.
pub fn word_end(text: Str, from: Size, kind: Kind) -> Size {
  var end = if kind == :letter { text.bytes.skip(from, ascii_letters) } else { from }
  if kind == :digit { end = text.bytes.skip(from, ascii_digits) }

  var at = end
  while text.bytes.decode_char(at) is some((c, size)) {
    next_kind = kind_of(c)
    if next_kind != kind and next_kind != :invisible { break }
    at += size
    if next_kind == kind { end = at }
  }

  end
}

const ascii_letters = ascii_set_where(byte => byte.is_letter())
const ascii_digits = ascii_set_where(byte => byte.is_digit())

// Returns a word with its case and its Unicode form made uniform.
pub fn spelling_of(word: Str) -> List<Key> {
  if word.is_ascii() { return chunks_of(word.lower_ascii()) }

  var spelling = List<u8>()
  spelling.reserve(2 * word.size)
  for c in word.chars {
    var bytes = common_spellings.get(Int(c)) else 0
    if bytes == 0 { return chunks_of(work_out_spelling(word)) }
    while bytes != 0 {
      spelling.push(u8.wrap(bytes))
      bytes >>= 8
    }
  }

  chunks_of(spelling)
}

// Each character's own spelling, in little-endian order. It's 0 if that's too long, or may depend
// on the character before it, as a mark's does.
const common_spellings: List<u32> = List.filled_by(0x800, code => {
  text = "{char_of(code)}"
  spelling = work_out_spelling(text)
  is_mark = unicode.category(unicode.nfkd(text).char_list()[0]).label.starts_with("M")
  if is_mark or spelling.size > 4 { 0 } else { u32(spelling.load_le64_padded()) }
})

// The result is UTF-8, except for the letters that `is_latin_letter` accepts. Those are spelled
// with the bit 0x20 set in both of their bytes, which makes them small just as it does in ASCII.
// The two bytes then look like the start of a character of three, but no third byte ever follows.
fn work_out_spelling(word: Str) -> List<u8> {
  var visible = ""
  for c in word.chars {
    if not unicode.is_default_ignorable(c) { visible.push_char(c) }
  }

  // Decomposing can uncover a capital, and folding can undo the normal form.
  var folded = unicode.nfkd(unicode.fold_full(unicode.nfkd(visible)))

  // Turkish pairs ı with I and i with İ. A label doesn't say its language, so all four are alike.
  if folded.contains("ı") { folded = folded.replace("ı", "i") }
  if folded.has(accent_lead) {
    folded = with_latin_letters_composed(folded.replace("i\u{307}", "i"))
  }

  var spelling = folded.into_bytes()
  for edit byte in spelling {
    if byte == latin_lead { byte |= 0x20 }
  }

  spelling
}

fn with_latin_letters_composed(decomposed: Str) -> Text {
  var text = "", last = ' '
  for c in decomposed.chars {
    if last is 'a'..='z' and unicode.compose_chars(last, c) is some(both) and Int(both) <= 0xff {
      _ = text.pop()
      last = both
    } else {
      last = c
    }

    text.push_char(last)
  }

  text
}

// The first byte of the accents from U+0300 to U+033F.
const accent_lead: u8 = 0xcc

// The first byte of the characters from U+00C0 to U+00FF.
const latin_lead: u8 = 0xc3

// Whether these bytes are one of the letters from À to ÿ. That leaves out × and ÷, and also ß,
// which is spelled "ss".
pub inline fn is_latin_letter(first: u8, second: u8) -> Bool {
  (first == latin_lead) & (second | 0x20 != 0xb7) & (second != 0x9f)
}
