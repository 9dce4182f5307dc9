// Why the tokens that come from a window's masks are the text's words.

part of words

// The words that are still to be read.
spec fn Place.rest(self, text: [u8]) -> [Word] { words_from(text, @at, @follows_comma) }

// The tokens stand for the text's first words, and `rest` is the others.
spec fn has_read(found: [Token], rest: [Word], text: [u8], vocabulary: Vocabulary) -> Bool {
  opaque
  words = words_of(text)
  found.size <= words.size
    and words[found.size..] == rest
    and every at, token in found { token.stands_for(words[at], vocabulary) }
}

proof fn token_is_read(
  found: [Token],
  token: Token,
  word: Word,
  rest: [Word],
  text: [u8],
  vocabulary: Vocabulary,
) {
  require has_read(found, [word] + rest, text, vocabulary), token.stands_for(word, vocabulary)
  claim has_read(found + [token], rest, text, vocabulary)
}

proof fn marks_are_passed(text: [u8], kind: Kind, from: Int, to: Int, follows_comma: Bool) {
  require 0 <= from < to <= text.size, not is_word(kind)
  require every i in from..to { kind_at(text, i) == kind and amount_from(text, i) is none }
  decreases to - from
  claim words_from(text, from, follows_comma)
    == words_from(text, to, follows_comma or kind == :comma)

  if from + 1 < to {
    marks_are_passed(text, kind, from + 1, to, follows_comma or kind == :comma)
  }
}

// The `size` bytes of a text that a window has understood, and the masks of its words' first and
// last bytes. Positions count from the window's start.
spec data View { text: List<u8>, place: Place, size: Int, starts: u64, lasts: u64 }

spec fn View.kind(self, k: Int) -> Kind { kind_at(@text, @place.at + k) }

// Whether a comma has come since the last word, just before this byte.
spec fn View.is_after_comma(self, k: Int) -> Bool {
  opaque

  decreases k

  if k <= 0 { return @place.follows_comma }
  not is_word(@kind(k - 1)) and (@kind(k - 1) == :comma or @is_after_comma(k - 1))
}

spec fn View.rest(self, k: Int) -> [Word] { words_from(@text, @place.at + k, @is_after_comma(k)) }

spec fn View.word(self, start: Int, end: Int) -> Word {
  require 0 <= start <= end <= @text.size - @place.at

  (from, to) = (@place.at + start, @place.at + end)
  Word {
    start: from,
    end: to,
    follows_comma: @is_after_comma(start),
    spelling: spelled(@text[from..to]),
  }
}

spec fn View.is_start(self, k: Int) -> Bool {
  k < @size and is_word(@kind(k)) and (k == 0 or @kind(k - 1) != @kind(k))
}

spec fn View.is_last(self, k: Int) -> Bool {
  k < @size and is_word(@kind(k)) and (k + 1 == @size or @kind(k + 1) != @kind(k))
}

spec fn View.is_marked(self) -> Bool {
  opaque

  claim if result { 0 < @size <= window_size }

  0 < @size <= window_size
    and is_between_characters(@text, @place.at)
    and is_between_characters(@text, @place.at + @size)
    and has_no_amount(@text, @place.at, @place.at + @size)
    and (every k in 0..64 { has_bit(@starts, k) == @is_start(k) })
    and (every k in 0..64 { has_bit(@lasts, k) == @is_last(k) })
    and every k in 0..@size {
      @kind(k) != :invisible
        and (not is_word(@kind(k)) or is_simple_byte(@text.get(@place.at + k) else 0))
    }
}

spec fn run_starts(mask: u64) -> u64 { mask & ~(mask <<% 1) }

spec fn run_lasts(mask: u64) -> u64 { mask & ~(mask >> 1) }

proof fn masks_mark_edges(view: View, classes: Classes) {
  require classes.describe(view.text, view.place.at), view.size == classes.size > 0
  require is_between_characters(view.text, view.place.at)
  require has_no_amount(view.text, view.place.at, view.place.at + view.size)
  require view.starts == run_starts(classes.letters) | run_starts(classes.digits)
  require view.lasts == run_lasts(classes.letters) | run_lasts(classes.digits)
  claim view.is_marked()
  claim view.rest(0) == view.place.rest(view.text)
}

proof fn last_byte_is_left(starts: u64, lasts: u64, size: Int) {
  require 0 < size <= 64

  spec last_byte = u64(u64(1) << (size - 1))
  claim (lasts & last_byte != 0) == has_bit(lasts, size - 1) by bits
  claim every k in 0..64 {
    has_bit(lasts & ~last_byte, k) == (has_bit(lasts, k) and k != size - 1)
  } by bits

  claim starts == 0 or has_bit(starts, starts.bit_width() - 1) by bits
  claim every k in 0..64 { k < starts.bit_width() or not has_bit(starts, k) } by bits
}

// The carries of the sum in `read_window`, with one for a comma before the window.
spec fn carries(starts: u64, comma_bits: u64) -> u64 {
  (~starts +% (comma_bits & ~starts)) ^ ~starts ^ (comma_bits & ~starts)
}

spec fn carries_into(starts: u64, comma_bits: u64, k: Int) -> Bool {
  opaque
  if k == 64 {
    ~starts + (comma_bits & ~starts) > u64.max_value()
  } else {
    has_bit(carries(starts, comma_bits), k)
  }
}

proof fn carry_moves_on(starts: u64, comma_bits: u64, k: Int) {
  require 0 <= k < 64

  spec is_pending = carries_into(starts, comma_bits, k) or has_bit(comma_bits, k)
  spec after_commas = (~starts +% (comma_bits & ~starts)) | (comma_bits & starts)
  claim not carries_into(starts, comma_bits, 0)
  claim carries_into(starts, comma_bits, k + 1) == (is_pending and not has_bit(starts, k))
  claim if has_bit(starts, k) { has_bit(after_commas, k) == is_pending }
}

spec fn View.has_commas(self, classes: Classes, comma_bits: u64) -> Bool {
  @is_marked()
    and classes.describe(@text, @place.at)
    and @size == classes.size
    and comma_bits == classes.commas | u64(Int(@place.follows_comma))
}

proof fn carry_is_comma(view: View, classes: Classes, comma_bits: u64, k: Int) {
  require view.has_commas(classes, comma_bits), 0 <= k < 64
  decreases k
  claim carries_into(view.starts, comma_bits, k + 1) == view.is_after_comma(min(k + 1, view.size))

  if k > 0 { carry_is_comma(view, classes, comma_bits, k - 1) }
  carry_moves_on(view.starts, comma_bits, k)
  comma_bit_is_comma(view, classes, comma_bits, k)
  prove has_bit(view.starts, k) == view.is_start(k)
}

proof fn comma_bit_is_comma(view: View, classes: Classes, comma_bits: u64, k: Int) {
  require view.has_commas(classes, comma_bits), 0 <= k < 64

  spec is_comma = k < view.size and view.kind(k) == :comma
  claim if has_bit(comma_bits, k) { is_comma or (k == 0 and view.place.follows_comma) }
  claim if not has_bit(comma_bits, k) and is_comma { k > 0 and view.kind(k - 1) == :comma }
  claim if k == 0 and view.place.follows_comma { has_bit(comma_bits, k) }
}

proof fn commas_are_carried(view: View, classes: Classes, comma_bits: u64, after_commas: u64) {
  spec starts = view.starts

  require view.has_commas(classes, comma_bits)
  require after_commas == (~starts +% (comma_bits & ~starts)) | (comma_bits & starts)

  claim every k in 0..64 {
    if has_bit(starts, k) { has_bit(after_commas, k) == view.is_after_comma(k) }
  } by {
    if k > 0 { carry_is_comma(view, classes, comma_bits, k - 1) }
    comma_bit_is_comma(view, classes, comma_bits, k)
  }

  claim (~starts + (comma_bits & ~starts) > u64.max_value()) == view.is_after_comma(view.size) by {
    carry_is_comma(view, classes, comma_bits, 63)
  }
}

// No word that began earlier goes on to this byte.
spec fn View.is_clear(self, k: Int) -> Bool {
  k == 0 or not is_word(@kind(k - 1)) or has_bit(@lasts, k - 1)
}

// Until a word starts, there's nothing to read.
proof fn gap_is_passed(view: View, from: Int, to: Int) {
  require view.is_marked(), 0 <= from <= to <= view.size, view.is_clear(from)
  require every k in from..to { not has_bit(view.starts, k) }
  decreases to - from
  claim view.rest(from) == view.rest(to)
  claim every k in from..to { not is_word(view.kind(k)) }

  if from == to { return }

  gap_is_passed(view, from + 1, to)
}

// A word goes on as far as the next last byte, and no other starts on the way.
proof fn word_goes_on(view: View, start: Int, last: Int) {
  require view.is_marked(), 0 <= start <= last < view.size, is_word(view.kind(start))
  require every k in start..last { not has_bit(view.lasts, k) }
  decreases last - start
  claim every k in start..last + 1 { view.kind(k) == view.kind(start) }
  claim every k in start + 1..last + 1 { not has_bit(view.starts, k) }

  if start == last { return }
  word_goes_on(view, start, last - 1)
}

// The next first byte and the next last byte are those of the next word.
proof fn next_word_is_marked(view: View, from: Int, start: Int, end: Int) {
  require view.is_marked(), 0 <= from < end < view.size, view.is_clear(from)
  require every k in from..start { not has_bit(view.starts, k) }
  require start == 64 or (from <= start and has_bit(view.starts, start))
  require has_bit(view.lasts, end - 1), every k in from..end - 1 { not has_bit(view.lasts, k) }
  claim start < end <= view.text.size - view.place.at
  claim every k in start..end { is_word(view.kind(k)) }
  claim every k in start + 1..end { not has_bit(view.starts, k) }
  claim view.rest(from) == [view.word(start, end)] + view.rest(end)

  gap_is_passed(view, from, min(start, end))
  word_goes_on(view, start, end - 1)
  base = view.place.at
  kind = view.kind(start)

  run_is_passed(view.text, kind, kind, base + start + 1, base + start + 1, base + end)
}

// After the last whole word, the next window starts at the word that's cut off, or else at the end.
proof fn rest_is_left(view: View, from: Int, next: Int) {
  require view.is_marked(), 0 <= from < view.size, view.is_clear(from)
  require every k in from..view.size - 1 { not has_bit(view.lasts, k) }
  require next
    == if has_bit(view.lasts, view.size - 1) { view.starts.bit_width() - 1 } else { view.size }
  claim from <= next <= view.size and (next == view.size or has_bit(view.starts, next))
  claim view.rest(from) == view.rest(next)
    and is_between_characters(view.text, view.place.at + next)
  claim view.is_after_comma(0) == view.place.follows_comma

  last = view.size - 1
  last_byte_is_left(view.starts, view.lasts, view.size)
  prove has_bit(view.lasts, last) == is_word(view.kind(last)) by { unfold view.is_marked() }

  prove every k in from..min(next, view.size) { not has_bit(view.starts, k) } by {
    word_goes_on(view, k, last)
  }

  if next < from { gap_is_passed(view, from, view.size) }
  gap_is_passed(view, from, next)
}

// A word that the masks find is spelled by making its bytes small.
proof fn word_is_simple(view: View, window: [u8], start: Int, end: Int) {
  require view.is_marked(), is_window(window, view.text, view.place.at)
  require 0 <= start < end < view.size, end <= view.text.size - view.place.at
  require every k in start..end { is_word(view.kind(k)) }
  claim view.word(start, end).spelling == chunked(made_small(window[start..end]))
}

spec fn byte_of(key: Key, k: Int) -> u8 {
  require 0 <= k < key_size

  if k < 8 { u8.wrap(key.low >> (8 * k)) } else { u8.wrap(key.high >> (8 * (k - 8))) }
}

proof fn mask_is_applied(window: [u8], start: Int, mask: Key) {
  require 0 <= start, start + key_size <= window.size

  spec key = Key {
    low: window.load_le64(start) | mask.low,
    high: window.load_le64(start + 8) | mask.high,
  }

  claim every k in 0..key_size { byte_of(key, k) == window[start + k] | byte_of(mask, k) }
}

proof fn bytes_make_chunk(key: Key, bytes: [u8], at: Int) {
  require every k in 0..key_size { byte_of(key, k) == padded_byte(bytes, at + k) }
  claim key == chunk_at(bytes, at)
}

proof fn short_key_is_spelling(key: Key, small: [u8]) {
  require 0 < small.size <= key_size, every byte in small { byte != 0 }
  require every k in 0..key_size { byte_of(key, k) == padded_byte(small, k) }
  claim chunked(small) == [key] and is_short(key) and word_hash([key]) == key.hash()
}
