// Writes numbers in every way, and checks that two are alike just if they mean the same.

import ingredients { Dictionary, Piece }

type Digit = Int where 0 <= it <= 9
type Digits = List<Digit> where 1 <= it.size <= 20

table Style  | digits: Str {
  plain      | "0123456789"
  full_width | "０１２３４５６７８９"
  lowered    | "₀₁₂₃₄₅₆₇₈₉"
  raised     | "⁰¹²³⁴⁵⁶⁷⁸⁹"
}

fn Style.write(self, digits: [Digit]) -> Text {
  digits.map(digit => "{@digits.char_list()[digit]}").join("")
}

// Checks every call on two names that end in these numbers.
fn expect_alike(one: Str, other: Str, are_alike: Bool) {
  (phrase, label) = ("Ceramide {one}", "Ceramide{other}")
  var dictionary = Dictionary.new()
  dictionary.add(phrase, 1)
  expected: u32? = if are_alike { 1 } else { none }
  expect dictionary.scan(label).map(piece => (piece.start, piece.end, piece.ingredient))
    == [(0, label.size, expected)]
  expect dictionary.get(label) == expected and dictionary.remove(label) == expected
}

test "raised digits are alike only to the same raised digits" (digits: Digits, others: Digits) {
  (one, other) = (each(Style.all), each(Style.all))
  is_same_height = (one == :raised) == (other == :raised)
  expect_alike(one.write(digits), other.write(digits), is_same_height)
  expect_alike(one.write(digits), other.write(others), is_same_height and digits == others)
}

// An invisible character, such as a word joiner, is ignored as it is in any word.
table Spacing | text: Str {
  tight       | ""
  space       | " "
  no_break    | "\u{a0}"
  narrow      | "\u{202f}"
  joined      | "\u{2060} \u{2060}"
  wide        | "                                                                      "
}

data Number { whole: Digits, decimals: Digits? }
data Form { is_full_width: Bool, has_comma: Bool, spacing: Spacing, has_wide_sign: Bool }

fn Form.number(self, number: Number) -> Text {
  style: Style = if @is_full_width { :full_width } else { :plain }
  decimals = number.decimals else return style.write(number.whole)
  "{style.write(number.whole)}{if @has_comma { "," } else { "." }}{style.write(decimals)}"
}

fn Form.amount(self, number: Number) -> Text {
  "{@number(number)}{@spacing.text}{if @has_wide_sign { "％" } else { "%" }}"
}

test "two amounts are alike just if they have the same digits on each side of the mark" (
  number: Number,
  one: Form,
  other: Form,
  drawn: Number,
) {
  decimals = copy (number.decimals else [])
  near = each(
    number,
    drawn,
    Number { ..number, decimals: none },
    Number { ..number, decimals: decimals.first_items(19) + [0] },
    Number { whole: (number.whole + decimals).first_items(20), decimals: none },
  )

  expect_alike(one.amount(number), other.amount(near), number == near)
}

test "an amount is never alike to a plain number" (number: Number, one: Form, other: Form) {
  plain = other.number(each(number, Number { ..number, decimals: none }))
  expect_alike(plain, one.amount(number), false)
  expect_alike(one.amount(number), plain, false)
}

type Offset = Int where 0 <= it < 140

test "an amount is one word wherever it stands" (number: Number, form: Form, offset: Offset) {
  amount = form.amount(number)
  var dictionary = Dictionary.new()
  dictionary.add(amount, 1)
  before = "{each(" ", "a, ", "7, ", "%", "b").repeat(offset)[..offset]} "
  label = "{before}{amount}{amount}{each("", "5", ",5", "%", " Aqua")}"
  found = dictionary.scan(label).filter(piece => piece.ingredient == 1)
  middle = before.size + amount.size
  expect found.map(piece => (piece.start, piece.end))
    == [(before.size, middle), (middle, middle + amount.size)]
}

test "an amount is the same without its leading zero, wherever it stands" (
  decimals: Digits,
  form: Form,
  offset: Offset,
) {
  amount = Form { ..form, has_comma: false }.amount(Number { whole: [0], decimals })
  short = amount[amount.find('.') else panic("it has a period")..]
  var dictionary = Dictionary.new()
  dictionary.add(form.amount(Number { whole: decimals, decimals: none }), 1)
  dictionary.add(short, 2)
  expect dictionary.get(form.amount(Number { whole: [0], decimals })) == 2

  filler = each(" ", "a, ", "7. ", "5%").repeat(offset)[..offset]
  before = "{filler}{each(" ", "\u{a0}", "\t", "\n", "(", "[", "（")}"
  piece = dictionary.scan("{before}{short}").last()
  expect piece == Piece { start: before.size, end: before.size + short.size, ingredient: 2 }
}
