// Writes lists with one name to a line, from names that would make others if they were joined.

import ingredients { Dictionary, Ingredient }

table Name        | text: Str {
  lanolin         | "Lanolin"
  alcohol         | "Alcohol"
  lanolin_alcohol | "Lanolin Alcohol"
  ceramide        | "Ceramide"
  ceramide_one    | "Ceramide-1"
  diol            | "1,2-Hexanediol"
  wide_diol       | "１,３-Butanediol"
  retinol         | "Retinol 0,5\u{a0}%"
  color           | "C.I.77491"
}

table Break | text: Str {
  line_feed | "\n"
  windows   | "\r\n"
  carriage  | "\r"
  vertical  | "\u{b}"
  form_feed | "\u{c}"
  next_line | "\u{85}"
  line      | "\u{2028}"
  paragraph | "\u{2029}"
  tab       | "\t"
  cell      | ".\t"
  spaced    | " * \t "
  dashed    | " \n - "
  sentence  | ". \n\n– "
}

// Each of these shows that the list is parted in another way.
table Parting | text: Str {
  comma       | "Aqua,Mica"
  one_digit   | "Aqua 1,Mica"
  spaced      | "Aqua 1, 2"
  numerals    | "Aqua¹,²"
  semicolon   | "Aqua 1;2"
  bullet      | "• Aqua"
  trailing    | "Aqua,"
  period      | "Aqua. Mica"
  bracket     | "Aqua).\u{a0}(Mica"
  dash        | "Aqua– Mica"
  cells       | "Aqua\t- Mica"
}

fn dictionary() -> Dictionary {
  var known = Dictionary.new()
  for name in Name.all { known.add(name.text, u32(Int(name))) }
  known
}

fn numbers(label: Str) -> List<Ingredient?> {
  dictionary().scan(label).map(piece => piece.ingredient)
}

test "each line of a list gives just its own ingredient" (lines: List<(Break, Name)>, last: Break) {
  label = lines.map(((before, name)) => "{before.text}{name.text}").join("") + last.text
  expect numbers(label) == lines.map(((_, name)) => some(u32(Int(name))))
}

test "a line break is like a space in a list that's parted in another way" (
  lines: List<(Break, Name)>,
  parting: Parting,
) {
  parted = lines.map(((before, name)) => "{before.text}{name.text}")
  joined = lines.map(((_, name)) => " {name.text}")
  at = each(0, lines.size / 2, lines.size)
  expect numbers("{parted[..at].join("")}\n{parting.text}\n{parted[at..].join("")}")
    == numbers("{joined[..at].join("")} {parting.text} {joined[at..].join("")}")
}
