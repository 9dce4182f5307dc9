// Lemmas about which words are alike.

part of spelling

// Case doesn't hide a word of ASCII letters or digits, and no two such words are taken for one.
pub proof fn only_case_is_ignored(one: [u8], other: [u8]) {
  require every byte in one { byte.is_letter() or byte.is_digit() }
  require every byte in other { byte.is_letter() or byte.is_digit() }
  claim (spelled(one) == spelled(other))
    == (one.map(byte => byte.lower_ascii()) == other.map(byte => byte.lower_ascii()))

  prove made_small(one) == one.map(byte => byte.lower_ascii())
  prove made_small(other) == other.map(byte => byte.lower_ascii())

  if spelled(one) == spelled(other) { chunks_lose_no_byte(made_small(one), made_small(other)) }
}

// However an amount is written, it isn't taken for a word of ASCII digits.
pub proof fn amount_is_no_number(amount: [u8], number: [u8]) {
  require has_sign_before(amount, amount.size)
  require number.size > 0, every byte in number { byte.is_digit() }
  claim spelled(amount) != spelled(number)

  if amount.size <= 1 << 48
      and is_utf8(amount)
      and known_bytes(amount) is some(bytes)
      and spelled(amount) == spelled(number) {
    chunks_keep_byte(bytes, made_small(number), bytes.size - 1)
  }
}
