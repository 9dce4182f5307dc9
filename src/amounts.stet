// Finds the amounts in a text, such as "3%" and "0,5 %". Each of them is one word.

import ./spelling { is_percent_sign, is_space, kind_of, word_end }

// Returns where an amount ends, if one begins with the run of digits that ends at `whole`.
pub fn amount_end(text: Str, whole: Size) -> Size? {
  var number = whole
  mark = skip_padding(text, whole, has_spaces: false)
  if text.get(mark) is some('.' | ',') {
    decimals = skip_padding(text, mark + 1, has_spaces: false)
    number = word_end(text, decimals, :digit)
    if number == decimals { return none }
  }

  sign = skip_padding(text, number, has_spaces: true)
  (c, size) = try text.bytes.decode_char(sign)
  if is_percent_sign(c) { sign + size } else { none }
}

// Skips invisible characters, which are ignored as they are in any word, and perhaps spaces.
fn skip_padding(text: Str, from: Size, has_spaces: Bool) -> Size {
  var at = from
  while text.bytes.decode_char(at) is some((c, size)) {
    if kind_of(c) != :invisible and not (has_spaces and is_space(c)) { break }
    at += size
  }

  at
}

// The last byte of the next percent sign, and the first place before it where an amount could
// start.
pub data Lookout { start: Size, sign: Size }

// Returns none if there's no sign from `from` on, and so no amount.
pub inline fn look_ahead(text: Str, from: Size) -> Lookout? {
  sign = try find_sign(text, from)

  // An amount has no letter, and starts with a digit, which needn't be ASCII.
  var start = sign
  for at in reverse from..sign {
    if text[at].is_letter() { break }
    if text[at].is_digit() or text[at] >= 0xc0 { start = at }
  }

  Lookout { start, sign }
}

// The last byte of ％ is 0x85. It's rarer than the first, which the full-width comma has too.
inline fn find_sign(text: Str, from: Size) -> Size? {
  var at = from
  loop {
    at += try text.bytes[at..].find_where(byte => (byte == '%') | (byte == 0x85))
    if text[at] == '%' or text.bytes[..at + 1].ends_with("％") { return at }
    at += 1
  }
}
