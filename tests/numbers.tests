// Amounts, footnotes and plain numbers. After the examples, this writes numbers in every way, and
// checks that two are alike just if they mean the same.

import ingredients { Dictionary, Piece }
import ./dictionaries { lookalikes, numbered }
import ./helpers { dictionary_of, places, scanned, shown, shown_scan }

test "a footnote doesn't finish a name, but a lowered digit does" {
  var dictionary = numbered()
  expect shown_scan(dictionary, "Ceramide³") == "Ceramide³=?"
  expect shown_scan(dictionary, "Ceramide 3¹") == "Ceramide 3=6 | ¹=?"
  expect shown_scan(dictionary, "Vitamin B₁₂") == "Vitamin B₁₂=7"
  expect dictionary.get("Ceramide³") is none and dictionary.remove("Ceramide³") is none
  expect dictionary.size == 9
}

test "an amount doesn't finish or begin a name" {
  expect numbered().scan("Ceramide 3%, Aqua")
    == [Piece { start: 0, end: 11, ingredient: none }, Piece { start: 13, end: 17, ingredient: 4 }]
  label = each("Ceramide 3.5%", "Ceramide 3,5 %", "1,2% Hexanediol")
  expect shown_scan(numbered(), label) == "{label}=?"
}

test "an amount after a name is reported as unknown" {
  expect shown_scan(numbered(), "Ceramide 3 0.5%") == "Ceramide 3=6 | 0.5%=?"
  expect shown_scan(numbered(), "Ceramide 3, 5%") == "Ceramide 3=6 | 5%=?"
}

test "an amount is read from the left" {
  expect shown_scan(dictionary_of([("1", 1), ("1,2", 2), ("2.5%", 3), ("5%", 4)]), "1,2,5%")
    == "1=1 | 2,5%=3"
}

test "a name may have an amount" {
  expect numbered().scan("Retinol 0,5 %") == [Piece { start: 0, end: 13, ingredient: 9 }]
  label = each("Retinol 0.5", "Retinol 0.55%")
  expect shown_scan(numbered(), label) == "{label}=?"
}

test "a phrase with an amount isn't the phrase with that number" {
  var dictionary = numbered()
  expect dictionary.get("Ceramide 3%") is none and dictionary.remove("Ceramide 3%") is none
  expect dictionary.size == 9
  dictionary.add("Ceramide 3%", 10)
  expect shown_scan(dictionary, "Ceramide 3 %, Ceramide 3") == "Ceramide 3 %=10 | Ceramide 3=6"
}

test "an amount may start with its period" {
  label = "Retinol .5%, Urea .25 %"
  expect shown(lookalikes(), label) == "Retinol .5%=10 | Urea .25 %=8 <.25 %>"
  expect places(lookalikes(), label) == [(0, 11), (13, 23)]
  expect scanned(lookalikes(), label) == [(0, 11, 10), (13, 17, 8), (18, 23, none)]
  expect shown(lookalikes(), "Retinol (.5%)") == "Retinol (.5%)=10"
  expect shown(lookalikes(), ".5% Urea") == ".5% Urea=8 <.5%>"
}

test "a phrase's amount may start with its period too" {
  var known = lookalikes()
  expect known.get("Retinol .5%") == 10
  expect known.add("Retinol .5%", 9) fails :taken(10)
  expect known.remove("Retinol .5%") == 10 and known.get("Retinol 5%") == 9
}

test "any other period or comma is no part of an amount" {
  expect shown(lookalikes(), "Alcohol Denat.5%") == "Alcohol Denat.5%=5 <5%>"
  expect shown(lookalikes(), "Urea....5%") == "Urea....5%=8 <5%>"
  expect shown(lookalikes(), "Urea .5.5%") == "Urea .5.5%=8 <5.5%>"
  expect shown(lookalikes(), "Urea .5,5%") == "Urea .5,5%=8 <5,5%>"
  expect shown(lookalikes(), "Urea ,5%") == "Urea=8 | 5%=?"
  expect shown(lookalikes(), "Ceramide .1") == "Ceramide .1=6"

  name =
    each("Retinol . 5%", "Retinol .\u{ad}5%", "Retinol \u{ad}.5%", "Retinol ．5%", "Retinol <.5%")
  expect shown(lookalikes(), name) == "{name}=9"
}

type Digit = Int where 0 <= it <= 9
type Digits = List<Digit> where 1 <= it.size <= 20

table Style  | digits: Str {
  plain      | "0123456789"
  full_width | "０１２３４５６７８９"
  lowered    | "₀₁₂₃₄₅₆₇₈₉"
  raised     | "⁰¹²³⁴⁵⁶⁷⁸⁹"
}

fn Style.write(self, digits: [Digit]) -> Text {
  digits.map(digit => "{@digits.char_list()[digit]}").join("")
}

// Checks every call on two names that end in these numbers.
fn expect_alike(one: Str, other: Str, are_alike: Bool) {
  (phrase, label) = ("Ceramide {one}", "Ceramide{other}")
  var dictionary = Dictionary.new()
  dictionary.add(phrase, 1)
  expected: u32? = if are_alike { 1 } else { none }
  expect dictionary.scan(label).map(piece => (piece.start, piece.end, piece.ingredient))
    == [(0, label.size, expected)]
  expect dictionary.get(label) == expected and dictionary.remove(label) == expected
}

test "raised digits are alike only to the same raised digits" (digits: Digits, others: Digits) {
  (one, other) = (each(Style.all), each(Style.all))
  is_same_height = (one == :raised) == (other == :raised)
  expect_alike(one.write(digits), other.write(digits), is_same_height)
  expect_alike(one.write(digits), other.write(others), is_same_height and digits == others)
}

// An invisible character, such as a word joiner, is ignored as it is in any word.
table Spacing | text: Str {
  tight       | ""
  space       | " "
  no_break    | "\u{a0}"
  narrow      | "\u{202f}"
  joined      | "\u{2060} \u{2060}"
  wide        | "                                                                      "
}

data Number { whole: Digits, decimals: Digits? }
data Form { is_full_width: Bool, has_comma: Bool, spacing: Spacing, has_wide_sign: Bool }

fn Form.number(self, number: Number) -> Text {
  style: Style = if @is_full_width { :full_width } else { :plain }
  decimals = number.decimals else return style.write(number.whole)
  "{style.write(number.whole)}{if @has_comma { "," } else { "." }}{style.write(decimals)}"
}

fn Form.amount(self, number: Number) -> Text {
  "{@number(number)}{@spacing.text}{if @has_wide_sign { "％" } else { "%" }}"
}

test "two amounts are alike just if they have the same digits on each side of the mark" (
  number: Number,
  one: Form,
  other: Form,
  drawn: Number,
) {
  decimals = copy (number.decimals else [])
  near = each(
    number,
    drawn,
    Number { ..number, decimals: none },
    Number { ..number, decimals: decimals.first_items(19) + [0] },
    Number { whole: (number.whole + decimals).first_items(20), decimals: none },
  )

  expect_alike(one.amount(number), other.amount(near), number == near)
}

test "an amount is never alike to a plain number" (number: Number, one: Form, other: Form) {
  plain = other.number(each(number, Number { ..number, decimals: none }))
  expect_alike(plain, one.amount(number), false)
  expect_alike(one.amount(number), plain, false)
}

type Offset = Int where 0 <= it < 140

test "an amount is one word wherever it stands" (number: Number, form: Form, offset: Offset) {
  amount = form.amount(number)
  var dictionary = Dictionary.new()
  dictionary.add(amount, 1)
  before = "{each(" ", "a, ", "7, ", "%", "b").repeat(offset)[..offset]} "
  label = "{before}{amount}{amount}{each("", "5", ",5", "%", " Aqua")}"
  found = dictionary.scan(label).filter(piece => piece.ingredient == 1)
  middle = before.size + amount.size
  expect found.map(piece => (piece.start, piece.end))
    == [(before.size, middle), (middle, middle + amount.size)]
}

test "an amount is the same without its leading zero, wherever it stands" (
  decimals: Digits,
  form: Form,
  offset: Offset,
) {
  amount = Form { ..form, has_comma: false }.amount(Number { whole: [0], decimals })
  short = amount[amount.find('.') else panic("it has a period")..]
  var dictionary = Dictionary.new()
  dictionary.add(form.amount(Number { whole: decimals, decimals: none }), 1)
  dictionary.add(short, 2)
  expect dictionary.get(form.amount(Number { whole: [0], decimals })) == 2

  filler = each(" ", "a, ", "7. ", "5%").repeat(offset)[..offset]
  before = "{filler}{each(" ", "\u{a0}", "\t", "\n", "(", "[", "（")}"
  piece = dictionary.scan("{before}{short}").last()
  expect piece == Piece { start: before.size, end: before.size + short.size, ingredient: 2 }
}
