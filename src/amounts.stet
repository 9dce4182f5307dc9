// Finds the amounts in a text, such as "3%", "0,5 %" and ".5%". Each of them is one word.

part proofs/amounts

import ./characters {
  ascii_has_its_kind, char_at, char_before, char_with, end_of_word, ends_in_percent_sign,
  has_divider_at, has_sign_before, is_between_characters, is_opening_bracket, is_percent_sign,
  is_space, is_white_space, kind_at, kind_of, read_char, run_is_passed, word_end, word_has_one_kind,
}

// Returns where an amount ends, if one begins with a period at this byte.
pub fn short_amount_end(text: Str, start: Size) -> Size? {
  proved require is_between_characters(text, start) and start <= text.size
  claim result == if has_leading_period(text, start) { end_of_amount(text, start) } else { none }
  claim if result is some(end) { is_between_characters(text, end) }

  is_leading = text.get(start) == '.'
    and read_char(text, start + 1) is some(next)
    and kind_of(next) == :digit
    and may_precede_period(char_before(text, start))
  if not is_leading { return none }

  // The period is the decimal mark, and no digits come before it. So they end where it starts.
  amount_end(text, whole: start)
}

// Any other period may end an abbreviation or be one of a row, as in "Denat.5%" and "Urea....5%".
fn may_precede_period(before: Char?) -> Bool {
  c = before else return true
  is_white_space(c) or is_opening_bracket(c)
}

// Returns where an amount ends, if its digits before any decimal mark end at `whole`.
pub fn amount_end(text: Str, whole: Size) -> Size? {
  proved require is_between_characters(text, whole) and whole <= text.size
  claim result == end_of_amount(text, whole)
  claim if result is some(end) { is_between_characters(text, end) }

  var number = whole
  mark = skip_padding(text, whole, has_spaces: false)
  if text.get(mark) is some('.' | ',') {
    decimals = skip_padding(text, mark + 1, has_spaces: false)
    number = word_end(text, decimals, :digit)
    proof if number == decimals { mark_ends_padding(text, whole) }
    if number == decimals { return none }
  }

  sign = skip_padding(text, number, has_spaces: true)
  c = try read_char(text, sign)
  if is_percent_sign(c) { sign + c.utf8_size() } else { none }
}

// Skips invisible characters, which are ignored as they are in any word, and perhaps spaces.
fn skip_padding(text: Str, from: Size, has_spaces: Bool) -> Size {
  proved require is_between_characters(text, from) and from <= text.size
  claim result == end_of_padding(text, from, has_spaces) and is_between_characters(text, result)
  claim kind_at(text, result) != :invisible

  var at = from
  while read_char(text, at) is some(c) {
    invariant end_of_padding(text, at, has_spaces) == end_of_padding(text, from, has_spaces)

    if kind_of(c) != :invisible and not (has_spaces and is_space(c)) { break }
    at += c.utf8_size()
  }

  at
}

// The last byte of the next percent sign, and the first place before it where an amount could
// start.
pub data Lookout { start: Size, sign: Size }

// Returns none if there's no sign from `from` on, and so no amount.
pub inline fn look_ahead(text: Str, from: Size) -> Lookout? {
  proved require from <= text.size and is_between_characters(text, from)
  claim has_no_amount(text, from, result?.start else text.size)
  claim if result is some(ahead) { is_between_characters(text, ahead.start) }

  proof amounts_end_in_signs(text)
  sign = try find_sign(text, from)

  // An amount has no letter, and starts with a period or a digit, which needn't be ASCII.
  var start = sign
  for at in reverse from..sign {
    invariant start <= sign and every i in at..start { not may_start_amount(text[i]) }
    invariant start == sign or may_start_amount(text[start])

    if text[at].is_letter() { break }
    if text[at] is '.' | '0'..='9' or text[at] >= 0xc0 { start = at }
  }

  Lookout { start, sign }
}

// The last byte of ％ is 0x85. It's rarer than the first, which the full-width comma has too.
inline fn find_sign(text: Str, from: Size) -> Size? {
  proved require from <= text.size
  claim if result is some(sign) { from <= sign < text.size and has_sign_before(text, sign + 1) }
  claim every at in from..(result else text.size) { not has_sign_before(text, at + 1) }

  var at = from
  loop {
    invariant from <= at <= text.size and every i in from..at { not has_sign_before(text, i + 1) }

    at += try text.bytes[at..].find_where(byte => (byte == '%') | (byte == 0x85))
    if ends_in_percent_sign(text.bytes[..at + 1]) { return at }
    at += 1
  }
}

// The claims are written in these terms.

// Where an amount ends, if its digits before any decimal mark end at `whole`.
pub spec fn end_of_amount(text: [u8], whole: Int) -> Int? {
  opaque

  claim if result is some(end) { whole < end <= text.size }

  mark = end_of_padding(text, whole, false)
  decimals = end_of_padding(text, mark + 1, false)
  has_decimals = text.get(mark) is some('.' | ',') and kind_at(text, decimals) == :digit
  number = if has_decimals { end_of_word(text, :digit, decimals, decimals) } else { whole }
  sign = end_of_padding(text, number, true)
  if char_at(text, sign) is some(c) and is_percent_sign(c) {
    sign + utf8_width(text[sign])
  } else {
    none
  }
}

spec fn end_of_padding(text: [u8], at: Int, has_spaces: Bool) -> Int {
  opaque

  decreases text.size - at
  claim result == at or at < result <= text.size

  c = char_at(text, at) else return at
  if kind_at(text, at) != :invisible and not (has_spaces and is_space(c)) { return at }
  end_of_padding(text, at + utf8_width(text[at]), has_spaces)
}

// Where the amount that starts here ends, if there is one.
pub spec fn amount_from(text: [u8], start: Int) -> Int? {
  if has_leading_period(text, start) { return end_of_amount(text, start) }
  if kind_at(text, start) != :digit { return none }
  end_of_amount(text, end_of_word(text, :digit, start + 1, start + 1))
}

spec fn has_leading_period(text: [u8], at: Int) -> Bool {
  opaque

  claim if result { text.get(at) == '.' and kind_at(text, at) == :gap }

  text.get(at) == '.'
    and char_at(text, at + 1) is not none
    and kind_at(text, at + 1) == :digit
    and may_precede_period(char_with(text, at - 1))
}

// No amount starts at any character from `from` to `to`.
pub spec fn has_no_amount(text: [u8], from: Int, to: Int) -> Bool {
  every at in from..to {
    not is_between_characters(text, at) or amount_from(text, at) is none
  }
}

// An ASCII digit comes just before `at`, and then the rest of an amount. This doesn't use the
// definition above, so that a claim about it would catch a slip there.
pub spec fn ascii_amount_goes_on(text: [u8], at: Int) -> Bool {
  text.get(at - 1) is some('0'..='9') and any number in at..text.size {
    any sign in number..text.size { is_ascii_rest(text, at, number, sign) }
  }
}

spec fn is_ascii_rest(text: [u8], whole: Int, number: Int, sign: Int) -> Bool {
  0 <= whole <= number <= sign < text.size
    and (number == whole or (text[whole] is '.' | ',' and number > whole + 1))
    and (every at in whole + 1..number { text[at].is_digit() })
    and (every at in number..sign { text[at] == ' ' })
    and text[sign] == '%'
}
