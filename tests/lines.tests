// Labels that are one to a line. After the examples, this writes such lists from names that would
// make others if they were joined.

import ingredients { Ingredient, Piece }
import ./dictionaries { everyday, numbered }
import ./helpers { dictionary_of, shown, shown_scan }

test "a list with one ingredient to a line isn't merged" {
  expect numbered().scan(each("Lanolin\nAlcohol\nAqua", "Lanolin\tAlcohol\tAqua")) == [
    Piece { start: 0, end: 7, ingredient: 1 },
    Piece { start: 8, end: 15, ingredient: 2 },
    Piece { start: 16, end: 20, ingredient: 4 },
  ]
}

test "its lines may begin with a dash, end with a period and have a comma between digits" {
  expect numbered().scan("- Lanolin\r\n- Alcohol Denat.\r\n- 1,2-Hexanediol") == [
    Piece { start: 2, end: 9, ingredient: 1 },
    Piece { start: 13, end: 26, ingredient: 8 },
    Piece { start: 31, end: 45, ingredient: 5 },
  ]
}

test "its lines may have amounts and footnotes" {
  expect shown_scan(numbered(), "Aqua 70,5%⏎Lanolin⏎Alcohol¹")
    == "Aqua=4 | 70,5%=? | Lanolin=1 | Alcohol=2 | ¹=?"
}

test "a name may be wrapped in a list that's parted by commas, periods or dashes" {
  label = each("Aqua, Lanolin⏎Alcohol", "Aqua. Lanolin⏎Alcohol.", "Aqua - Lanolin⏎Alcohol")
  expect shown_scan(numbered(), label) == "Aqua=4 | Lanolin⏎Alcohol=3"
}

test "a name runs across two lines if its phrase has a comma there" {
  dictionary = dictionary_of([("Alcohol", 1), ("Alcohol, Denat.", 2)])
  expect shown_scan(dictionary, "Alcohol⏎Denat.⏎Alcohol") == "Alcohol⏎Denat=2 | Alcohol=1"
}

test "a line break isn't a comma in a phrase that's added, looked up or removed" {
  var dictionary = numbered()
  expect dictionary.get("Lanolin\nAlcohol") == 3 and dictionary.remove("Lanolin\nAlcohol") == 3
  dictionary.add("Lanolin\nAlcohol", 3)
  expect shown_scan(dictionary, "Lanolin Alcohol") == "Lanolin Alcohol=3"
  expect dictionary.scan(each("Lanolin, Alcohol", "Lanolin\nAlcohol")).size == 2
}

test "entries part at the line breaks and tabs of a label that's one to a line" {
  expect shown(everyday(), "Lanolin⏎Alcohol\tMoon\r⏎Dust")
    == "Lanolin=4 | Alcohol=2 | Moon=? | Dust=?"
}

table Name        | text: Str {
  lanolin         | "Lanolin"
  alcohol         | "Alcohol"
  lanolin_alcohol | "Lanolin Alcohol"
  ceramide        | "Ceramide"
  ceramide_one    | "Ceramide-1"
  diol            | "1,2-Hexanediol"
  wide_diol       | "１,３-Butanediol"
  retinol         | "Retinol 0,5\u{a0}%"
  color           | "C.I.77491"
}

table Divider | text: Str {
  line_feed   | "\n"
  windows     | "\r\n"
  carriage    | "\r"
  vertical    | "\u{b}"
  form_feed   | "\u{c}"
  next_line   | "\u{85}"
  line        | "\u{2028}"
  paragraph   | "\u{2029}"
  tab         | "\t"
  cell        | ".\t"
  spaced      | " * \t "
  dashed      | " \n - "
  sentence    | ". \n\n– "
}

// Each of these shows that the list is parted in another way.
table Parting | text: Str {
  comma       | "Aqua,Mica"
  one_digit   | "Aqua 1,Mica"
  spaced      | "Aqua 1, 2"
  numerals    | "Aqua¹,²"
  semicolon   | "Aqua 1;2"
  bullet      | "• Aqua"
  trailing    | "Aqua,"
  period      | "Aqua. Mica"
  bracket     | "Aqua).\u{a0}(Mica"
  dash        | "Aqua– Mica"
  cells       | "Aqua\t- Mica"
}

fn numbers(label: Str) -> List<Ingredient?> {
  known = dictionary_of(Name.all.map(name => (name.text, u32(Int(name)))))
  known.scan(label).map(piece => piece.ingredient)
}

test "each line of a list gives just its own ingredient" (
  lines: List<(Divider, Name)>,
  last: Divider,
) {
  label = lines.map(((before, name)) => "{before.text}{name.text}").join("") + last.text
  expect numbers(label) == lines.map(((_, name)) => some(u32(Int(name))))
}

test "a line break is like a space in a list that's parted in another way" (
  lines: List<(Divider, Name)>,
  parting: Parting,
) {
  parted = lines.map(((before, name)) => "{before.text}{name.text}")
  joined = lines.map(((_, name)) => " {name.text}")
  at = each(0, lines.size / 2, lines.size)
  expect numbers("{parted[..at].join("")}\n{parting.text}\n{parted[at..].join("")}")
    == numbers("{joined[..at].join("")} {parting.text} {joined[at..].join("")}")
}
