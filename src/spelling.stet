// Gives each word the spelling by which it's compared.
//
// Phrases and labels both go through here, so this module decides which differences between them
// count. src/words.stet has shortcuts that give the same answers for common characters.

part proofs/spelling

import unicode
import ./characters {
  char_of, character_has_one_kind, ends_in_percent_sign, has_sign_before, is_between_characters,
  is_raised_digit, kind_of,
}
import ./vocabulary { Key, chunked, chunks_keep_byte, chunks_lose_no_byte, chunks_of, is_spelling }

// Returns a word with its case and its Unicode form made uniform.
pub fn spelling_of(word: Str) -> List<Key> {
  claim result == spelled(word) and is_spelling(result)

  spelling = chunks_of(bytes_of(word))
  if spelling.is_empty() or (spelling.size == 1 and spelling[0].high >> 56 == 0) {
    panic("a spelling is never empty, and has no zero byte")
  }

  spelling
}

inline fn bytes_of(word: Str) -> List<u8> {
  claim if is_simple(word) { result == made_small(word) }
  claim if has_sign_before(word, word.size) { result.last() == '%' }

  if ends_in_percent_sign(word) { amount_bytes(word) } else { uniform_bytes(word) }
}

// An amount is spelled like "0.5%", whichever mark, spacing and sign it has, and even if it's
// ".5%".
fn amount_bytes(amount: Str) -> List<u8> {
  claim result.last() == '%'

  var number = if amount.starts_with(".") { "0" } else { "" }
  for c in amount.chars {
    if c is '.' | ',' { number.push('.') }
    if kind_of(c) == :digit { number.push_char(c) }
  }

  digits = if number.is_ascii() { number.into_bytes() } else { work_out_spelling(number) }
  digits + ['%']
}

inline fn uniform_bytes(word: Str) -> List<u8> {
  claim if is_simple(word) { result == made_small(word) }

  if word.is_ascii() { return word.lower_ascii().into_bytes() }

  var spelling = List<u8>()
  spelling.reserve(2 * word.size)
  for c in word.chars {
    invariant if is_simple(word) {
      spelling.size <= word.size
        and _rest == word[spelling.size..]
        and every at, byte in spelling { byte == word[at] | 0x20 }
    }

    spec done = spelling.size
    prove if is_simple(word) { done < word.size and is_between_characters(word, done) }
    proof if is_simple(word) { character_has_one_kind(word, done) }
    prove if is_simple(word) { Int(c) == utf8_point(word[done..], 0) }
    prove if is_simple(word) {
      utf8_whole(word, done)
        and Int(c) == utf8_point(word, done)
        and c.utf8_size() == utf8_width(word[done])
    }

    var bytes = common_spelling(c)
    prove if is_simple(word) {
      bytes == small_pair(word[done], word.bytes.get(done + 1) else 0)
    }

    if bytes == 0 { return work_out_spelling(word) }
    push_bytes(edit spelling, bytes)
  }

  spelling
}

inline fn push_bytes(edit spelling: List<u8>, packed: u32) {
  claim if 0 < packed < 0x100 { spelling == old spelling + [u8.wrap(packed)] }
  claim if 0x100 <= packed < 0x1_0000 {
    spelling == old spelling + [u8.wrap(packed), u8.wrap(packed >> 8)]
  }

  var bytes = packed
  while bytes != 0 {
    invariant if packed < 0x1_0000 {
      (bytes == packed and spelling == old spelling)
        or (bytes == packed >> 8 and spelling == old spelling + [u8.wrap(packed)])
        or (bytes == 0
          and packed >= 0x100
          and spelling == old spelling + [u8.wrap(packed), u8.wrap(packed >> 8)])
    }

    spelling.push(u8.wrap(bytes))
    bytes >>= 8
  }
}

inline fn common_spelling(c: Char) -> u32 {
  claim if Int(c) < 0x80 and is_simple_byte(u8.wrap(Int(c))) {
    result == small_pair(u8.wrap(Int(c)), 0)
  }

  claim if 0xc0 <= Int(c) <= 0xff and is_simple_byte(u8.wrap(Int(c) - 0x40)) {
    result == small_pair(latin_lead, u8.wrap(Int(c) - 0x40))
  }

  common_spellings.get(Int(c)) else 0
}

// Each character's own spelling, in little-endian order. It's 0 if that's too long, or may depend
// on the character before it, as a mark's does.
const common_spellings: List<u32> = List.filled_by(0x800, code => {
  text = "{char_of(code)}"
  spelling = work_out_spelling(text)
  is_mark = unicode.category(unicode.nfkd(text).char_list()[0]).label.starts_with("M")
  if is_mark or spelling.size > 4 { 0 } else { u32(spelling.load_le64_padded()) }
})

// The result is UTF-8, except for the letters that `is_latin_letter` accepts. Those are spelled
// with the bit 0x20 set in both of their bytes, which makes them small just as it does in ASCII.
// The two bytes then look like the start of a character of three, but no third byte ever follows.
fn work_out_spelling(word: Str) -> List<u8> {
  var visible = ""
  for c in word.chars {
    // A raised digit's normal form is a plain one, so it gets a mark that no other word has.
    if is_raised_digit(c) { visible.push('^') }
    if not unicode.is_default_ignorable(c) { visible.push_char(c) }
  }

  // Decomposing can uncover a capital, and folding can undo the normal form.
  var folded = unicode.nfkd(unicode.fold_full(unicode.nfkd(visible)))

  // Turkish pairs ı with I and i with İ. A label doesn't say its language, so all four are alike.
  if folded.contains("ı") { folded = folded.replace("ı", "i") }
  if folded.has(accent_lead) {
    folded = with_latin_letters_composed(folded.replace("i\u{307}", "i"))
  }

  var spelling = folded.into_bytes()
  for edit byte in spelling {
    if byte == latin_lead { byte |= 0x20 }
  }

  spelling
}

fn with_latin_letters_composed(decomposed: Str) -> Text {
  var text = "", last = ' '
  for c in decomposed.chars {
    if last is 'a'..='z' and unicode.compose_chars(last, c) is some(both) and Int(both) <= 0xff {
      _ = text.pop()
      last = both
    } else {
      last = c
    }

    text.push_char(last)
  }

  text
}

// The first byte of the accents from U+0300 to U+033F.
const accent_lead: u8 = 0xcc

// The first byte of the characters from U+00C0 to U+00FF.
const latin_lead: u8 = 0xc3

// Whether these bytes are one of the letters from À to ÿ. That leaves out × and ÷, and also ß,
// which is spelled "ss".
pub inline fn is_latin_letter(first: u8, second: u8) -> Bool {
  (first == latin_lead) & (second | 0x20 != 0xb7) & (second != 0x9f)
}

// The claims are written in these terms.

// What `spelling_of` returns. Of a word that isn't simple, the proofs know only that it always gets
// the same spelling.
pub spec fn spelled(word: [u8]) -> [Key] {
  opaque
  if is_simple(word) { return chunked(made_small(word)) }
  if word.size <= 1 << 48 and is_utf8(word) { chunked(known_bytes(word) else []) } else { [] }
}

// To a proof, this is none if the call doesn't return. So it needn't show that Unicode's functions
// do.
fn known_bytes(word: Str) -> List<u8>? { bytes_of(word) }

// The word has only ASCII letters and digits, and the letters that `is_latin_letter` accepts.
pub spec fn is_simple(word: [u8]) -> Bool {
  every byte in word { is_simple_byte(byte) }
}

pub spec fn is_simple_byte(byte: u8) -> Bool {
  byte is 'a'..='z' | 'A'..='Z' | '0'..='9'
    or byte == latin_lead
    or (0x80 <= byte < 0xc0 and byte is not (0x97 | 0x9f | 0xb7))
}

pub spec fn made_small(word: [u8]) -> [u8] { word.map(byte => byte | 0x20) }

// A simple character's one or two bytes, made small.
spec fn small_pair(first: u8, second: u8) -> u32 {
  if first < 0x80 { u32(first | 0x20) } else { u32(first | 0x20) | u32(second | 0x20) << 8 }
}
