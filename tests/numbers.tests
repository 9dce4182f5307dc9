// Writes numbers in every way, and checks that two are alike just if they mean the same.

import ingredients { Dictionary }

type Digit = Int where 0 <= it <= 9
type Digits = List<Digit> where 1 <= it.size <= 20

table Style  | digits: Str {
  plain      | "0123456789"
  full_width | "０１２３４５６７８９"
  lowered    | "₀₁₂₃₄₅₆₇₈₉"
  raised     | "⁰¹²³⁴⁵⁶⁷⁸⁹"
}

fn Style.write(self, digits: [Digit]) -> Text {
  digits.map(digit => "{@digits.char_list()[digit]}").join("")
}

// Checks every call on two names that end in these numbers.
fn expect_alike(one: Str, other: Str, are_alike: Bool) {
  (phrase, label) = ("Ceramide {one}", "Ceramide{other}")
  var dictionary = Dictionary.new()
  dictionary.add(phrase, 1)
  expected: u32? = if are_alike { 1 } else { none }
  expect dictionary.scan(label).map(piece => (piece.start, piece.end, piece.ingredient))
    == [(0, label.size, expected)]
  expect dictionary.get(label) == expected and dictionary.remove(label) == expected
}

test "raised digits are alike only to the same raised digits" (digits: Digits, others: Digits) {
  (one, other) = (each(Style.all), each(Style.all))
  is_same_height = (one == :raised) == (other == :raised)
  expect_alike(one.write(digits), other.write(digits), is_same_height)
  expect_alike(one.write(digits), other.write(others), is_same_height and digits == others)
}
