// Why a window's masks say what kind each of its bytes is.

part of words

// The window has the text's bytes from `base` on, and then zeros.
spec fn is_window(window: [u8], text: [u8], base: Int) -> Bool {
  is_utf8(text)
    and 0 <= base
    and is_between_characters(text, base)
    and window.size == reach
    and every k, byte in window { byte == (text.get(base + k) else 0) }
}

// The masks are right for the first `size` bytes from `base` on, which are whole characters.
spec fn Classes.describe(self, text: [u8], base: Int) -> Bool {
  opaque
  @size <= window_size and is_between_characters(text, base + @size) and every k in 0..window_size {
    if k < @size {
      is_classed(text, base + k, has_bit(@letters, k), has_bit(@digits, k), has_bit(@commas, k))
    } else {
      not has_bit(@letters, k) and not has_bit(@digits, k) and not has_bit(@commas, k)
    }
  }
}

// A comma has a bit for its first byte alone.
spec fn is_classed(text: [u8], at: Int, is_letter: Bool, is_digit: Bool, is_comma: Bool) -> Bool {
  match kind_at(text, at) {
    :letter => is_letter and not is_digit and not is_comma and is_simple_byte(text.get(at) else 0)
    :digit => is_digit and not is_letter and not is_comma and is_simple_byte(text.get(at) else 0)
    :comma => is_comma == is_between_characters(text, at) and not is_letter and not is_digit
    :gap => not is_letter and not is_digit and not is_comma
    :numeral | :invisible => false
  }
}

// The masks are right for ASCII and for all that's before `from`, and have no other bits yet.
spec fn are_classed_until(
  window: [u8],
  text: [u8],
  base: Int,
  letters: u64,
  digits: u64,
  commas: u64,
  from: Int,
) -> Bool {
  opaque

  claim if result { 0 <= from <= window_size }

  0 <= from <= window_size
    and window.size == reach
    and is_between_characters(text, base + from)
    and every k in 0..window_size {
      if k < from or window[k] < 0x80 {
        is_classed(text, base + k, has_bit(letters, k), has_bit(digits, k), has_bit(commas, k))
      } else {
        not has_bit(letters, k) and not has_bit(digits, k) and not has_bit(commas, k)
      }
    }
}

proof fn ascii_is_classed(
  window: [u8],
  text: [u8],
  base: Int,
  letters: u64,
  digits: u64,
  commas: u64,
) {
  require is_window(window, text, base)
  require every k in 0..window_size { has_bit(letters, k) == ((window[k] | 0x20) -% 'a' < 26) }
  require every k in 0..window_size { has_bit(digits, k) == (window[k] -% '0' < 10) }
  require every k in 0..window_size { has_bit(commas, k) == (window[k] is ',' | ';' | '|') }
  claim are_classed_until(window, text, base, letters, digits, commas, 0)

  prove every byte: u8 {
    ((byte | 0x20) -% 'a' < 26) == (byte is 'a'..='z' | 'A'..='Z')
  }

  prove every byte: u8 { (byte -% '0' < 10) == (byte is '0'..='9') }
  prove every k in 0..window_size {
    if window[k] < 0x80 { kind_at(text, base + k) == ascii_kind(window[k]) }
  } by {
    if base + k < text.size {
      ascii_has_its_kind(text, base + k)
    } else {
      unfold kind_at(text, base + k)
    }
  }

  unfold are_classed_until(window, text, base, letters, digits, commas, 0)
}

// Up to the next first byte of a longer character, there's only ASCII.
proof fn ascii_is_passed(
  window: [u8],
  text: [u8],
  base: Int,
  letters: u64,
  digits: u64,
  commas: u64,
  from: Int,
  to: Int,
) {
  require is_window(window, text, base), from <= to <= window_size
  require are_classed_until(window, text, base, letters, digits, commas, from)
  require every k in from..to { window[k] < 0xc0 }
  decreases to - from
  claim are_classed_until(window, text, base, letters, digits, commas, to)

  if from == to { return }
  unfold are_classed_until(window, text, base, letters, digits, commas, from)
  unfold are_classed_until(window, text, base, letters, digits, commas, from + 1)
  prove window[from] < 0x80
  if base + from < text.size { character_has_one_kind(text, base + from) }
  ascii_is_passed(window, text, base, letters, digits, commas, from + 1, to)
}

proof fn lead_starts_character(window: [u8], text: [u8], base: Int, at: Int) {
  require is_window(window, text, base), 0 <= at < window_size, window[at] >= 0xc0

  spec end = at + utf8_width(window[at])
  claim base + end <= text.size and is_between_characters(text, base + end)
  claim every k in at + 1..end { 0x80 <= window[k] < 0xc0 }
  claim utf8_whole(window, at)
  claim every k in at..end {
    kind_at(text, base + k) == kind_of_code(utf8_point(window, at))
  }

  prove base + at < text.size and window[at] == text[base + at]
  character_has_one_kind(text, base + at)
  prove window[at + 1] == text[base + at + 1]
  prove if end > at + 2 { window[at + 2] == text[base + at + 2] }
  prove if end > at + 3 { window[at + 3] == text[base + at + 3] }
  prove utf8_whole(window, at) and utf8_point(window, at) == utf8_point(text, base + at)
}

proof fn latin_letter_is_classed(
  window: [u8],
  text: [u8],
  base: Int,
  letters: u64,
  digits: u64,
  commas: u64,
  at: Int,
) {
  require is_window(window, text, base), 0 <= at <= window_size - 4
  require are_classed_until(window, text, base, letters, digits, commas, at)
  require is_latin_letter(window[at], window[at + 1])

  spec more = letters | u64(0b11) << at
  claim are_classed_until(window, text, base, more, digits, commas, at + 2)

  lead_starts_character(window, text, base, at)
  prove window[at + 1] is not (0x97 | 0x9f | 0xb7)
  latin_letters_are_letters(utf8_point(window, at))
  prove kind_at(text, base + at) == :letter and kind_at(text, base + at + 1) == :letter
  prove every k in 0..64 {
    has_bit(more, k) == (has_bit(letters, k) or k == at or k == at + 1)
  } by bits

  unfold are_classed_until(window, text, base, letters, digits, commas, at)
  unfold are_classed_until(window, text, base, more, digits, commas, at + 2)
}

proof fn mark_is_classed(
  window: [u8],
  text: [u8],
  base: Int,
  letters: u64,
  digits: u64,
  commas: u64,
  at: Int,
) {
  require is_window(window, text, base), 0 <= at <= window_size - 4, window[at] >= 0xc0
  require are_classed_until(window, text, base, letters, digits, commas, at)
  require kind_at(text, base + at) is :comma | :gap

  spec is_comma = kind_at(text, base + at) == :comma
  spec more = commas | u64(Int(is_comma)) << at
  spec end = at + utf8_width(window[at])
  claim are_classed_until(window, text, base, letters, digits, more, end)

  lead_starts_character(window, text, base, at)
  prove every k in 0..64 {
    has_bit(more, k) == (has_bit(commas, k) or (k == at and is_comma))
  } by bits

  unfold are_classed_until(window, text, base, letters, digits, commas, at)
  prove every k in at..end {
    is_classed(text, base + k, has_bit(letters, k), has_bit(digits, k), has_bit(more, k))
  }

  unfold are_classed_until(window, text, base, letters, digits, more, end)
}

proof fn classes_are_cut(
  window: [u8],
  text: [u8],
  base: Int,
  letters: u64,
  digits: u64,
  commas: u64,
  at: Int,
) {
  require 0 <= at < window_size, are_classed_until(window, text, base, letters, digits, commas, at)

  spec before = (u64(1) << at) - 1
  spec cut = Classes {
    letters: letters & before,
    digits: digits & before,
    commas: commas & before,
    size: at,
  }

  claim cut.describe(text, base)

  low_bits_are_kept(letters, at)
  low_bits_are_kept(digits, at)
  low_bits_are_kept(commas, at)
  unfold are_classed_until(window, text, base, letters, digits, commas, at)
  unfold cut.describe(text, base)
}

proof fn low_bits_are_kept(mask: u64, count: Int) {
  require 0 <= count < 64
  claim every k in 0..64 {
    has_bit(mask & u64((u64(1) << count) - 1), k) == (has_bit(mask, k) and k < count)
  } by bits
}

proof fn whole_window_is_classed(
  window: [u8],
  text: [u8],
  base: Int,
  letters: u64,
  digits: u64,
  commas: u64,
) {
  require are_classed_until(window, text, base, letters, digits, commas, window_size)

  spec whole = Classes { letters, digits, commas, size: window_size }
  claim whole.describe(text, base)

  unfold are_classed_until(window, text, base, letters, digits, commas, window_size)
  unfold whole.describe(text, base)
}
