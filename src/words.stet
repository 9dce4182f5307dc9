// Splits text into words, 64 bytes at a time.

part proofs/classes, proofs/window

import masks { bitmask_x64, clear_first_set_bit, first_set_bit }
import ./amounts { amount_end, amount_from, has_no_amount, look_ahead, short_amount_end }
import ./characters {
  Kind, ascii_has_its_kind, ascii_kind, character_has_one_kind, is_between_characters, kind_at,
  kind_of, kind_of_code, latin_letters_are_letters, run_is_passed, word_end,
}
import ./id_table { Hash }
import ./reading { Word, is_word, words_from, words_lose_nothing, words_of }
import ./spelling { is_latin_letter, is_simple_byte, made_small, spelled, spelling_of }
import ./vocabulary {
  Key, Vocabulary, chunk_at, chunked, is_short, key_size, padded_byte, word_hash,
}

// A word of a label or a phrase. `start` and `end` are byte offsets into the text. The start
// of the text counts as a comma.
pub data Token { key: Key, start: Size, end: Size, hash: Hash, follows_comma: Bool }

pub spec fn are_in_order(tokens: [Token]) -> Bool {
  every j, token in tokens {
    token.start < token.end and every i in 0..j { tokens[i].end <= token.start }
  }
}

// Each token has its word's place and comma, and the key and the hash of its spelling.
pub spec fn stand_for(tokens: [Token], words: [Word], vocabulary: Vocabulary) -> Bool {
  tokens.size == words.size
    and every at, token in tokens { token.stands_for(words[at], vocabulary) }
}

pub spec fn Token.stands_for(self, word: Word, vocabulary: Vocabulary) -> Bool {
  @start == word.start
    and @end == word.end
    and @follows_comma == word.follows_comma
    and vocabulary.identifies(@key, @hash, word.spelling)
}

const window_size = 64

// A key is loaded whole, even from a window's last byte.
const reach = window_size + key_size

// Where the reading has got to, which is never inside a word, and whether a comma has come since
// the last word.
data Place { at: Size, follows_comma: Bool }

pub simd fn tokens(text: Str, vocabulary: Vocabulary) -> List<Token> {
  claim stand_for(result, words_of(text), vocabulary)
  claim are_in_order(result)
  claim every token in result { token.end <= text.size }

  // The processor is slow to see that a short text is read in order. What lies just past its end is
  // often the caller's next one, and a prefetch is harmless wherever it points.
  for ahead in 0..min(2 * text.size, 2048) by 64 { text.bytes.prefetch(ahead) }

  // The last windows are read from a padded copy.
  tail_start = max(text.size - reach, 0)
  var tail = [u8(0); 2 * reach]
  tail[..text.size - tail_start].copy_from(text.bytes[tail_start..])

  var found = List<Token>(), place = Place { at: 0, follows_comma: true }
  found.reserve(min(text.size, 2048) / 6 + 8)

  // A window can't see whether a sign comes after its digits, so it stops short of any amount.
  var lookout = look_ahead(text, 0)
  while place.at < text.size {
    invariant has_no_amount(text, place.at, lookout?.start else text.size)
    invariant if lookout is some(ahead) { is_between_characters(text, ahead.start) }

    if lookout is some(passed) and passed.sign < place.at { lookout = look_ahead(text, place.at) }
    limit = if lookout is some(ahead) { max(ahead.start - place.at, 0) } else { window_size }
    window = if place.at < tail_start {
      text.bytes[place.at..]
    } else {
      tail[place.at - tail_start..]
    }

    next = read_window(window[..reach], limit, text, place, vocabulary, edit found)
    place = if next.at > place.at {
      next
    } else {
      read_general(text, place, vocabulary, edit found)
    }
  }

  proof words_lose_nothing(text, 0, true)
  found
}

// Bit k of each mask is about byte k of a window. Only the first `size` bytes have been understood,
// and the masks have no bits past those.
data Classes { letters: u64, digits: u64, commas: u64, size: Size }

inline fn Classes.cut(self, size: Size) -> Classes {
  if size >= @size { return self }

  before = (u64(1) << size) - 1
  Classes { letters: @letters & before, digits: @digits & before, commas: @commas & before, size }
}

inline fn classify(window: [u8], _text: Str, _base: Size) -> Classes {
  require window.size == reach
  proved require is_window(window, _text, _base)
  claim result.describe(_text, _base)

  var letters = bitmask_x64(k => (window[k] | 0x20) -% 'a' < 26)
  digits = bitmask_x64(k => window[k] -% '0' < 10)
  var commas = bitmask_x64(k => (window[k] == ',') | (window[k] == ';') | (window[k] == '|'))

  // These are the first bytes of the characters that aren't ASCII.
  var leads = bitmask_x64(k => window[k] >= 0xc0)
  spec var from = 0
  proof ascii_is_classed(window, _text, _base, letters, digits, commas)
  while leads != 0 {
    invariant every k in 0..64 { has_bit(leads, k) == (k >= from and window[k] >= 0xc0) }
    invariant are_classed_until(window, _text, _base, letters, digits, commas, from)

    at = first_set_bit(leads)
    proof ascii_is_passed(window, _text, _base, letters, digits, commas, from, at)
    proof lead_starts_character(window, _text, _base, at)
    spec from = at + utf8_width(window[at])
    leads = clear_first_set_bit(leads)
    fits = at <= window_size - 4
    if fits and is_latin_letter(window[at], window[at + 1]) {
      proof latin_letter_is_classed(window, _text, _base, letters, digits, commas, at)
      letters |= u64(0b11) << at
      continue
    }

    (c, _) = window.decode_char(at) else panic("a text is UTF-8")
    kind = kind_of(c)
    prove kind == kind_at(_text, _base + at)
    if not fits or kind is not (:comma | :gap) {
      proof classes_are_cut(window, _text, _base, letters, digits, commas, at)
      return Classes { letters, digits, commas, size: window_size }.cut(at)
    }

    proof mark_is_classed(window, _text, _base, letters, digits, commas, at)
    commas |= u64(Int(kind == :comma)) << at
  }

  proof ascii_is_passed(window, _text, _base, letters, digits, commas, from, window_size)
  Classes { letters, digits, commas, size: window_size }
}

// Adds the words that are seen to end inside the window's first `limit` bytes, and returns where
// the next window should begin.
inline fn read_window(
  window: [u8],
  limit: Size,
  text: Str,
  place: Place,
  vocabulary: Vocabulary,
  edit found: List<Token>,
) -> Place {
  require window.size == reach
  proved require is_window(window, text, place.at)
  proved require has_no_amount(text, place.at, place.at + limit)
  proved require limit == 0 or limit >= window_size or is_between_characters(text, place.at + limit)
  proved require has_read(found, place.rest(text), text, vocabulary)
  claim has_read(found, result.rest(text), text, vocabulary)
  claim (result.at > place.at or result == place) and is_between_characters(text, result.at)

  if limit == 0 { return place }

  classes = classify(window, text, place.at).cut(limit)
  Classes { letters, digits, commas, size } = classes
  if size == 0 { return place }

  var starts = (letters & ~(letters <<% 1)) | (digits & ~(digits <<% 1))
  var lasts = (letters & ~(letters >> 1)) | (digits & ~(digits >> 1))
  spec view = View { text, place, size, starts, lasts }
  proof masks_mark_edges(view, classes)

  // A word that reaches the last byte may go on, so it's left for the next window.
  last_byte = u64(1) << (size - 1)
  next = if lasts & last_byte == 0 { size } else { starts.bit_width() - 1 }
  proof last_byte_is_left(starts, lasts, size)
  lasts &= ~last_byte

  // Adding a comma's bit to a run of ones carries it as far as the next word's start. A comma that
  // came before the window is carried from bit 0, and one that no word follows is carried out.
  comma_bits = commas | u64(Int(place.follows_comma))
  after_commas = (~starts +% (comma_bits & ~starts)) | (comma_bits & starts)
  follows_comma = if next < size {
    (after_commas >> next) & 1 == 1
  } else {
    (~starts).checked_add(comma_bits & ~starts) is none
  }

  proof commas_are_carried(view, classes, comma_bits, after_commas)

  spec var from = 0
  while lasts != 0 {
    invariant every k in 0..64 {
      has_bit(starts, k) == (k >= from and has_bit(view.starts, k))
    }

    invariant every k in 0..64 {
      has_bit(lasts, k) == (from <= k < size - 1 and has_bit(view.lasts, k))
    }

    invariant has_read(found, view.rest(from), text, vocabulary)

    start = first_set_bit(starts)
    end = first_set_bit(lasts) + 1
    proof next_word_is_marked(view, from, start, end)
    proof word_is_simple(view, window, start, end)
    starts = clear_first_set_bit(starts)
    lasts = clear_first_set_bit(lasts)
    (key, hash) = identify_simple(window, start, end, vocabulary)
    token = Token {
      key,
      start: place.at + start,
      end: place.at + end,
      hash,
      follows_comma: (after_commas >> start) & 1 == 1,
    }

    proof token_is_read(found, token, view.word(start, end), view.rest(end), text, vocabulary)
    found.push(token)
    spec from = end
  }

  proof rest_is_left(view, from, next)
  Place { at: place.at + next, follows_comma }
}

// Returns the key and the hash of a word that the masks have found.
inline fn identify_simple(
  window: [u8],
  start: Int,
  end: Int,
  vocabulary: Vocabulary,
) -> (Key, Hash) {
  proved require 0 <= start < end < window_size and window.size == reach
  claim vocabulary.identifies(result.0, result.1, chunked(made_small(window[start..end])))

  if end - start > key_size { return identify_long(window, start, end, vocabulary) }

  short = key_at(window, start, end - start)
  proof short_key_is_spelling(short, made_small(window[start..end]))
  (short, short.hash())
}

// What to OR into 16 bytes to get the key of a word of each size. The bit 0x20 makes a letter
// small, and a digit has it already.
const key_masks: List<Key> = List.filled_by(key_size + 1, size => {
  var mask = [u8(0xff); key_size]
  mask[..size].fill(0x20)
  Key { low: mask.load_le64(0), high: mask.load_le64(8) }
})

inline fn key_at(window: [u8], start: Int, size: Int) -> Key {
  proved require 0 <= start and start + key_size <= window.size and 0 <= size <= key_size
  claim every k in 0..key_size {
    byte_of(result, k) == if k < size { window[start + k] | 0x20 } else { 0xff }
  }

  mask = key_masks[size]
  prove every k in 0..key_size {
    byte_of(mask, k) == if k < size { 0x20 } else { 0xff }
  }

  proof mask_is_applied(window, start, mask)
  Key { low: window.load_le64(start) | mask.low, high: window.load_le64(start + 8) | mask.high }
}

simd fn identify_long(window: [u8], start: Int, end: Int, vocabulary: Vocabulary) -> (Key, Hash) {
  spec small = made_small(window[start..end])

  proved require 0 <= start and start + key_size < end < window_size and window.size == reach
  claim vocabulary.identifies(result.0, result.1, chunked(small))

  var chunks = [Key { low: 0, high: 0 }; window_size / key_size], count = 0
  for at in start..end by key_size {
    invariant every i in 0..count { chunks[i] == chunk_at(small, i * key_size) }

    chunks[count] = key_at(window, at, min(end - at, key_size))
    proof bytes_make_chunk(chunks[count], small, count * key_size)
    count += 1
  }

  vocabulary.identify(chunks[..count])
}

// Reads one character of any kind, or all of the word that it begins.
fn read_general(text: Str, place: Place, vocabulary: Vocabulary, edit found: List<Token>) -> Place {
  proved require has_read(found, place.rest(text), text, vocabulary)
  claim has_read(found, result.rest(text), text, vocabulary)
    and is_between_characters(text, result.at)

  Place { at: start, follows_comma } = place
  (c, size) = text.bytes.decode_char(start) else panic("a place is never inside a character")
  kind = kind_of(c)
  proof character_has_one_kind(text, start)
  prove every i in start..start + size { kind_at(text, i) == kind }
  end = match kind {
    :letter | :digit | :numeral => {
      run_end = word_end(text, start + size, kind)
      proof run_is_passed(text, kind, kind, start + 1, start + 1, start + size)
      if kind == :digit { amount_end(text, run_end) else run_end } else { run_end }
    }
    :comma | :gap | :invisible => short_amount_end(text, start) else {
      proof marks_are_passed(text, kind, start, start + size, follows_comma)
      return Place { at: start + size, follows_comma: follows_comma or kind == :comma }
    }
  }

  (key, hash) = vocabulary.identify(spelling_of(text[start..end]))
  found.push(Token { key, start, end, hash, follows_comma })
  Place { at: end, follows_comma: false }
}
