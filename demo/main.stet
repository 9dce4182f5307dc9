// Prints the ingredients of each label that's given as an argument, or else of a sample label.

import ingredients { Dictionary, Ingredient }

// The numbers are made up. A real program would load them from its register.
const register: List<(Ingredient, List<Text>)> = [
  (1, ["Aqua", "Water", "Eau"]),
  (2, ["Glycerin", "Glycerol"]),
  (3, ["1,2-Hexanediol"]),
  (4, ["Castor Oil", "Ricinus Communis Seed Oil"]),
  (5, ["PEG-40 Hydrogenated Castor Oil"]),
  (6, ["Butyrospermum Parkii (Shea) Butter", "Shea Butter", "Beurre de Karité"]),
  (7, ["Titanium Dioxide", "CI 77891"]),
]

const sample =
  "AQUA, 1,2-hexanediol; Peg 40 hydrogenated castor-oil, Moon Dust, BEURRE DE KARITÉ*, CI77891"

fn print_label(dictionary: Dictionary, label: Str) {
  for piece in dictionary.scan(label) {
    number = if piece.ingredient is some(ingredient) { "#{ingredient}" } else { "unknown" }
    place = "{piece.start}..{piece.end}"
    Console.print("{number.pad_end(8)} {place.pad_end(8)} {label[piece.start..piece.end]}")
  }
}

fn main() {
  var dictionary = Dictionary.new()
  for (ingredient, names) in register {
    for name in names { dictionary.add(name, ingredient) }
  }

  labels = Env.args()
  if labels.is_empty() { print_label(dictionary, sample) }
  for label in labels { print_label(dictionary, label) }
}
