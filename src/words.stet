// Splits text into words, 64 bytes at a time.

part proofs/classes

import masks { bitmask_x64, clear_first_set_bit, first_set_bit }
import ./id_table { Hash }
import ./reading { is_word }
import ./spelling {
  Kind, ascii_has_its_kind, ascii_kind, character_has_one_kind, is_between_characters,
  is_latin_letter, is_simple_byte, kind_at, kind_of, kind_of_code, latin_letters_are_letters,
  spelling_of, word_end,
}
import ./vocabulary { Key, Vocabulary, key_size }

// A word of a label or a phrase. `start` and `end` are byte offsets into the text. The start
// of the text counts as a comma.
pub data Token { key: Key, start: Size, end: Size, hash: Hash, follows_comma: Bool }

pub spec fn are_in_order(tokens: [Token]) -> Bool {
  every j, token in tokens {
    token.start < token.end and every i in 0..j { tokens[i].end <= token.start }
  }
}

const window_size = 64

// A key is loaded whole, even from a window's last byte.
const reach = window_size + key_size

// Where the reading has got to, which is never inside a word, and whether a comma has come since
// the last word.
data Place { at: Size, follows_comma: Bool }

pub simd fn tokens(text: Str, vocabulary: Vocabulary) -> List<Token> {
  tested claim are_in_order(result)
  tested claim every token in result { token.end <= text.size }

  // The processor is slow to see that a short text is read in order. What lies just past its end is
  // often the caller's next one, and a prefetch is harmless wherever it points.
  for ahead in 0..min(2 * text.size, 2048) by 64 { text.bytes.prefetch(ahead) }

  // The last windows are read from a padded copy.
  tail_start = max(text.size - reach, 0)
  var tail = [u8(0); 2 * reach]
  tail[..text.size - tail_start].copy_from(text.bytes[tail_start..])

  var found = List<Token>(), place = Place { at: 0, follows_comma: true }
  found.reserve(min(text.size, 2048) / 6 + 8)
  while place.at < text.size {
    invariant is_between_characters(text, place.at)

    window = if place.at < tail_start {
      text.bytes[place.at..]
    } else {
      tail[place.at - tail_start..]
    }

    next = read_window(window[..reach], text, place, vocabulary, edit found)
    place = if next.at > place.at {
      next
    } else {
      read_general(text, place, vocabulary, edit found)
    }
  }

  found
}

// Bit k of each mask is about byte k of a window. Only the first `size` bytes have been understood,
// and the masks have no bits past those.
data Classes { letters: u64, digits: u64, commas: u64, size: Size }

inline fn classify(window: [u8], _text: Str, _base: Size) -> Classes {
  require window.size == reach
  proved require is_window(window, _text, _base)
  claim result.describe(_text, _base)

  var letters = bitmask_x64(k => (window[k] | 0x20) -% 'a' < 26)
  digits = bitmask_x64(k => window[k] -% '0' < 10)
  var commas = bitmask_x64(k => (window[k] == ',') | (window[k] == ';') | (window[k] == '|'))

  // These are the first bytes of the characters that aren't ASCII.
  var leads = bitmask_x64(k => window[k] >= 0xc0)
  spec var from = 0
  proof ascii_is_classed(window, _text, _base, letters, digits, commas)
  while leads != 0 {
    invariant every k in 0..64 { has_bit(leads, k) == (k >= from and window[k] >= 0xc0) }
    invariant are_classed_until(window, _text, _base, letters, digits, commas, from)

    at = first_set_bit(leads)
    proof ascii_is_passed(window, _text, _base, letters, digits, commas, from, at)
    proof lead_starts_character(window, _text, _base, at)
    spec from = at + utf8_width(window[at])
    leads = clear_first_set_bit(leads)
    fits = at <= window_size - 4
    if fits and is_latin_letter(window[at], window[at + 1]) {
      proof latin_letter_is_classed(window, _text, _base, letters, digits, commas, at)
      letters |= u64(0b11) << at
      continue
    }

    (c, _) = window.decode_char(at) else panic("a text is UTF-8")
    kind = kind_of(c)
    prove kind == kind_at(_text, _base + at)
    if not fits or kind is not (:comma | :gap) {
      before = (u64(1) << at) - 1
      proof classes_are_cut(window, _text, _base, letters, digits, commas, at)
      return Classes {
        letters: letters & before,
        digits: digits & before,
        commas: commas & before,
        size: at,
      }
    }

    proof mark_is_classed(window, _text, _base, letters, digits, commas, at)
    commas |= u64(Int(kind == :comma)) << at
  }

  proof ascii_is_passed(window, _text, _base, letters, digits, commas, from, window_size)
  proof whole_window_is_classed(window, _text, _base, letters, digits, commas)
  Classes { letters, digits, commas, size: window_size }
}

// Adds the words that are seen to end inside the window, and returns where the next should begin.
inline fn read_window(
  window: [u8],
  text: Str,
  place: Place,
  vocabulary: Vocabulary,
  edit found: List<Token>,
) -> Place {
  require window.size == reach
  proved require is_window(window, text, place.at)

  Classes { letters, digits, commas, size } = classify(window, text, place.at)
  if size == 0 { return place }

  var starts = (letters & ~(letters <<% 1)) | (digits & ~(digits <<% 1))
  var lasts = (letters & ~(letters >> 1)) | (digits & ~(digits >> 1))

  // A word that reaches the last byte may go on, so it's left for the next window.
  last_byte = u64(1) << (size - 1)
  next = if lasts & last_byte == 0 { size } else { starts.bit_width() - 1 }
  lasts &= ~last_byte

  // Adding a comma's bit to a run of ones carries it as far as the next word's start. A comma that
  // came before the window is carried from bit 0, and one that no word follows is carried out.
  comma_bits = commas | u64(Int(place.follows_comma))
  after_commas = (~starts +% (comma_bits & ~starts)) | (comma_bits & starts)
  follows_comma = if next < size {
    (after_commas >> next) & 1 == 1
  } else {
    (~starts).checked_add(comma_bits & ~starts) is none
  }

  while lasts != 0 {
    start = first_set_bit(starts)
    end = first_set_bit(lasts) + 1
    starts = clear_first_set_bit(starts)
    lasts = clear_first_set_bit(lasts)
    (key, hash) = if end - start <= key_size {
      short = key_at(window, start, end - start)
      (short, short.hash())
    } else {
      identify_long(window, start, end, vocabulary)
    }

    found.push(Token {
      key,
      start: place.at + start,
      end: place.at + end,
      hash,
      follows_comma: (after_commas >> start) & 1 == 1,
    })
  }

  Place { at: place.at + next, follows_comma }
}

// What to OR into 16 bytes to get the key of a word of each size. The bit 0x20 makes a letter
// small, and a digit has it already.
const key_masks: List<Key> = List.filled_by(key_size + 1, size => {
  var mask = [u8(0xff); key_size]
  mask[..size].fill(0x20)
  Key { low: mask.load_le64(0), high: mask.load_le64(8) }
})

inline fn key_at(window: [u8], start: Int, size: Int) -> Key {
  mask = key_masks[size]
  Key { low: window.load_le64(start) | mask.low, high: window.load_le64(start + 8) | mask.high }
}

simd fn identify_long(window: [u8], start: Int, end: Int, vocabulary: Vocabulary) -> (Key, Hash) {
  var chunks = [Key { low: 0, high: 0 }; window_size / key_size], count = 0
  for at in start..end by key_size {
    chunks[count] = key_at(window, at, min(end - at, key_size))
    count += 1
  }

  vocabulary.identify(chunks[..count])
}

// Reads one character of any kind, or all of the word that it begins.
fn read_general(text: Str, place: Place, vocabulary: Vocabulary, edit found: List<Token>) -> Place {
  Place { at: start, follows_comma } = place
  (c, size) = text.bytes.decode_char(start) else panic("a place is never inside a character")
  kind = kind_of(c)
  match kind {
    :comma => Place { at: start + size, follows_comma: true }
    :gap | :invisible => Place { at: start + size, follows_comma }
    :letter | :digit | :numeral => {
      end = word_end(text, start + size, kind)
      (key, hash) = vocabulary.identify(spelling_of(text[start..end]))
      found.push(Token { key, start, end, hash, follows_comma })
      Place { at: end, follows_comma: false }
    }
  }
}
