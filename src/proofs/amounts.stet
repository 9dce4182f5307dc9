// What an amount is made of, and so why a look ahead misses none.

part of amounts

spec fn may_start_amount(byte: u8) -> Bool { byte is '.' | '0'..='9' or byte >= 0xc0 }

spec fn is_letter_or_divider(text: [u8], at: Int) -> Bool {
  text.get(at) is some('a'..='z' | 'A'..='Z') or has_divider_at(text, at)
}

spec fn has_no_letter_or_divider(text: [u8], from: Int, to: Int) -> Bool {
  every at in from..to { not is_letter_or_divider(text, at) }
}

proof fn kinds_of_letter_and_divider(text: [u8], at: Int) {
  claim if is_letter_or_divider(text, at) { kind_at(text, at) is :letter | :gap }
}

proof fn digits_fit_amount(text: [u8], from: Int) {
  claim every at in from..end_of_word(text, :digit, from, from) {
    not is_letter_or_divider(text, at)
  } by {
    word_has_one_kind(text, :digit, from, from)
    kinds_of_letter_and_divider(text, at)
  }
}

proof fn padding_fits_amount(text: [u8], at: Int, has_spaces: Bool) {
  decreases text.size - at
  claim has_no_letter_or_divider(text, at, end_of_padding(text, at, has_spaces))

  if char_at(text, at) is none { return }
  padding_fits_amount(text, at + utf8_width(text[at]), has_spaces)
}

proof fn rest_fits_amount(text: [u8], whole: Int) {
  require 0 <= whole
  claim if end_of_amount(text, whole) is some(end) {
    has_no_letter_or_divider(text, whole, end) and has_sign_before(text, end)
  }

  mark = end_of_padding(text, whole, false)
  decimals = end_of_padding(text, mark + 1, false)
  padding_fits_amount(text, whole, false)
  digits_fit_amount(text, decimals)
}

pub proof fn amounts_end_in_signs(text: [u8]) {
  claim every start in 0..text.size {
    if amount_from(text, start) is some(end) {
      (may_start_amount(text[start]) or not is_between_characters(text, start))
        and has_no_letter_or_divider(text, start, end)
        and has_sign_before(text, end)
    }
  } by {
    if text[start] < 0x80 { ascii_has_its_kind(text, start) }
    digits_fit_amount(text, start + 1)

    // The rest starts at a leading period, or else after the first run of digits.
    rest_fits_amount(text, start)
    rest_fits_amount(text, end_of_word(text, :digit, start + 1, start + 1))
  }
}

// If a decimal mark comes next, then a sign doesn't.
proof fn mark_ends_padding(text: [u8], at: Int) {
  require text.get(end_of_padding(text, at, false)) is some('.' | ',')
  decreases text.size - at
  claim end_of_padding(text, at, true) == end_of_padding(text, at, false)

  if char_at(text, at) is not none and kind_at(text, at) == :invisible {
    mark_ends_padding(text, at + utf8_width(text[at]))
  }
}

proof fn spaces_are_passed(text: [u8], from: Int, sign: Int) {
  require 0 <= from <= sign < text.size,
    text[sign] == '%',
    every at in from..sign { text[at] == ' ' }
  decreases sign - from
  claim end_of_padding(text, from, true) == sign and end_of_padding(text, from, false) == from
  claim kind_at(text, from) == :gap

  if from < sign { spaces_are_passed(text, from + 1, sign) }
}

// The definition finds each amount that's written in ASCII.
pub proof fn ascii_amount_is_found(text: [u8], whole: Int) {
  claim if ascii_amount_goes_on(text, whole) { end_of_amount(text, whole) is not none }

  prove every number in whole..text.size {
    every sign in number..text.size {
      if is_ascii_rest(text, whole, number, sign) { end_of_amount(text, whole) is not none }
    }
  } by {
    ascii_rest_is_found(text, whole, number, sign)
  }
}

proof fn ascii_rest_is_found(text: [u8], whole: Int, number: Int, sign: Int) {
  claim if is_ascii_rest(text, whole, number, sign) { end_of_amount(text, whole) is not none }

  if not is_ascii_rest(text, whole, number, sign) { return }
  spaces_are_passed(text, number, sign)
  if number == whole { return }

  ascii_has_its_kind(text, whole)

  run_is_passed(text, :digit, :digit, whole + 1, whole + 1, number)
}
