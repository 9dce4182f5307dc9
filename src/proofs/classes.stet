// Why a window's masks say what kind each of its bytes is.

part of words

// The window has the text's bytes from `base` on, and then zeros.
spec fn is_window(window: [u8], text: [u8], base: Int) -> Bool {
  is_utf8(text)
    and 0 <= base
    and is_between_characters(text, base)
    and window.size == reach
    and every k, byte in window { byte == (text.get(base + k) else 0) }
}

// The masks are right for the first `size` bytes from `base` on, which are whole characters.
spec fn Classes.describe(self, text: [u8], base: Int) -> Bool {
  opaque
  @size <= window_size and is_between_characters(text, base + @size) and every k in 0..window_size {
    if k < @size {
      is_classed(text, base + k, has_bit(@letters, k), has_bit(@digits, k), has_bit(@commas, k))
    } else {
      not has_bit(@letters, k) and not has_bit(@digits, k) and not has_bit(@commas, k)
    }
  }
}

// A comma has a bit for its first byte alone.
spec fn is_classed(text: [u8], at: Int, is_letter: Bool, is_digit: Bool, is_comma: Bool) -> Bool {
  match kind_at(text, at) {
    :letter => is_letter and not is_digit and not is_comma and is_simple_byte(text.get(at) else 0)
    :digit => is_digit and not is_letter and not is_comma and is_simple_byte(text.get(at) else 0)
    :comma => is_comma == is_between_characters(text, at) and not is_letter and not is_digit
    :gap => not is_letter and not is_digit and not is_comma
    :numeral | :invisible => false
  }
}

// The masks are right for ASCII and for all that's before `from`, and have no other bits yet.
spec fn are_classed_until(
  window: [u8],
  text: [u8],
  base: Int,
  letters: u64,
  digits: u64,
  commas: u64,
  from: Int,
) -> Bool {
  opaque

  claim if result { 0 <= from <= window_size }

  0 <= from <= window_size
    and window.size == reach
    and is_between_characters(text, base + from)
    and every k in 0..window_size {
      if k < from or window[k] < 0x80 {
        is_classed(text, base + k, has_bit(letters, k), has_bit(digits, k), has_bit(commas, k))
      } else {
        not has_bit(letters, k) and not has_bit(digits, k) and not has_bit(commas, k)
      }
    }
}

proof fn ascii_is_classed(
  window: [u8],
  text: [u8],
  base: Int,
  letters: u64,
  digits: u64,
  commas: u64,
) {
  require is_window(window, text, base)
  require every k in 0..window_size { has_bit(letters, k) == ((window[k] | 0x20) -% 'a' < 26) }
  require every k in 0..window_size { has_bit(digits, k) == (window[k] -% '0' < 10) }
  require every k in 0..window_size { has_bit(commas, k) == (window[k] is ',' | ';' | '|') }
  claim are_classed_until(window, text, base, letters, digits, commas, 0)

  prove every k in 0..window_size {
    if window[k] < 0x80 { kind_at(text, base + k) == ascii_kind(window[k]) }
  } by {
    if base + k < text.size { ascii_has_its_kind(text, base + k) }
  }
}

// Up to the next first byte of a longer character, there's only ASCII.
proof fn ascii_is_passed(
  window: [u8],
  text: [u8],
  base: Int,
  letters: u64,
  digits: u64,
  commas: u64,
  from: Int,
  to: Int,
) {
  require is_window(window, text, base), from <= to <= window_size
  require are_classed_until(window, text, base, letters, digits, commas, from)
  require every k in from..to { window[k] < 0xc0 }
  decreases to - from
  claim are_classed_until(window, text, base, letters, digits, commas, to)

  if from == to { return }
  ascii_is_passed(window, text, base, letters, digits, commas, from + 1, to)
}

proof fn lead_starts_character(window: [u8], text: [u8], base: Int, at: Int) {
  require is_window(window, text, base), 0 <= at < window_size, window[at] >= 0xc0

  spec end = at + utf8_width(window[at])
  claim base + end <= text.size and is_between_characters(text, base + end)
  claim every k in at + 1..end { 0x80 <= window[k] < 0xc0 }
  claim utf8_whole(window, at)
  claim every k in at..end {
    kind_at(text, base + k) == kind_of_code(utf8_point(window, at))
  }
}

proof fn latin_letter_is_classed(
  window: [u8],
  text: [u8],
  base: Int,
  letters: u64,
  digits: u64,
  commas: u64,
  at: Int,
) {
  require is_window(window, text, base), 0 <= at <= window_size - 4
  require are_classed_until(window, text, base, letters, digits, commas, at)
  require is_latin_letter(window[at], window[at + 1])

  spec more = letters | u64(0b11) << at
  claim are_classed_until(window, text, base, more, digits, commas, at + 2)

  lead_starts_character(window, text, base, at)
  latin_letters_are_letters(utf8_point(window, at))
}

proof fn mark_is_classed(
  window: [u8],
  text: [u8],
  base: Int,
  letters: u64,
  digits: u64,
  commas: u64,
  at: Int,
) {
  require is_window(window, text, base), 0 <= at <= window_size - 4, window[at] >= 0xc0
  require are_classed_until(window, text, base, letters, digits, commas, at)
  require kind_at(text, base + at) is :comma | :gap

  spec is_comma = kind_at(text, base + at) == :comma
  spec more = commas | u64(Int(is_comma)) << at
  spec end = at + utf8_width(window[at])
  claim are_classed_until(window, text, base, letters, digits, more, end)

  lead_starts_character(window, text, base, at)
}

proof fn classes_are_cut(
  window: [u8],
  text: [u8],
  base: Int,
  letters: u64,
  digits: u64,
  commas: u64,
  at: Int,
) {
  require 0 <= at < window_size, are_classed_until(window, text, base, letters, digits, commas, at)

  spec before = (u64(1) << at) - 1
  spec cut = Classes {
    letters: letters & before,
    digits: digits & before,
    commas: commas & before,
    size: at,
  }

  claim cut.describe(text, base)
}
