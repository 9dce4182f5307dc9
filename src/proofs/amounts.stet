// Why a look ahead misses no amount.

part of amounts

spec fn may_start_amount(byte: u8) -> Bool { byte is '0'..='9' or byte >= 0xc0 }

spec fn has_no_letter(text: [u8], from: Int, to: Int) -> Bool {
  every at in from..to { text.get(at) is not some('a'..='z' | 'A'..='Z') }
}

proof fn digits_have_no_letter(text: [u8], from: Int) {
  require 0 <= from
  claim every at in from..end_of_word(text, :digit, from, from) {
    text.get(at) is not some('a'..='z' | 'A'..='Z')
  } by {
    word_has_one_kind(text, :digit, from, from)
    if text[at] < 0x80 { ascii_has_its_kind(text, at) }
  }
}

proof fn padding_has_no_letter(text: [u8], at: Int, has_spaces: Bool) {
  decreases text.size - at
  claim has_no_letter(text, at, end_of_padding(text, at, has_spaces))

  if char_at(text, at) is none { return }
  if text[at] < 0x80 { ascii_has_its_kind(text, at) }
  padding_has_no_letter(text, at + utf8_width(text[at]), has_spaces)
}

proof fn amount_has_no_letter(text: [u8], whole: Int) {
  require 0 <= whole
  claim if end_of_amount(text, whole) is some(end) {
    has_no_letter(text, whole, end) and has_sign_before(text, end)
  }

  mark = end_of_padding(text, whole, false)
  decimals = end_of_padding(text, mark + 1, false)
  padding_has_no_letter(text, whole, false)
  padding_has_no_letter(text, whole, true)
  padding_has_no_letter(text, mark + 1, false)
  digits_have_no_letter(text, decimals)
  padding_has_no_letter(text, end_of_word(text, :digit, decimals, decimals), true)
}

pub proof fn amounts_end_in_signs(text: [u8]) {
  claim every start in 0..text.size {
    if is_between_characters(text, start) and amount_from(text, start) is some(end) {
      may_start_amount(text[start])
        and has_no_letter(text, start, end)
        and has_sign_before(text, end)
    }
  } by {
    if text[start] < 0x80 { ascii_has_its_kind(text, start) }
    digits_have_no_letter(text, start + 1)
    amount_has_no_letter(text, end_of_word(text, :digit, start + 1, start + 1))
  }
}

// If a decimal mark comes next, then a sign doesn't.
proof fn mark_ends_padding(text: [u8], at: Int) {
  require text.get(end_of_padding(text, at, false)) is some('.' | ',')
  decreases text.size - at
  claim end_of_padding(text, at, true) == end_of_padding(text, at, false)

  if char_at(text, at) is not none and kind_at(text, at) == :invisible {
    mark_ends_padding(text, at + utf8_width(text[at]))
  }
}
