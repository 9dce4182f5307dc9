// The dictionaries that the examples share. A test may add `more` phrases of its own.

import ingredients { Dictionary, Ingredient }
import ./helpers { dictionary_of }

// Names from an ordinary label, with a few synonyms.
pub fn everyday(more: [(Str, Ingredient)] = []) -> Dictionary {
  dictionary_of(everyday_phrases + more)
}

const everyday_phrases: List<(Str, Ingredient)> = [
  ("Aqua", 1),
  ("Water", 1),
  ("Eau", 1),
  ("Alcohol", 2),
  ("Alcohol Denat.", 3),
  ("Lanolin", 4),
  ("Lanolin Alcohol", 5),
  ("1,2-Hexanediol", 6),
  ("Simmondsia Chinensis Seed Oil", 7),
  ("Jojoba Oil", 7),
  ("Zinc Oxide", 8),
  ("CI 77947", 8),
  ("Parfum", 9),
  ("Limonene", 10),
  ("CI 15850", 11),
  ("Mica", 12),
]

// Names that a label is likely to break at the end of a line.
pub fn long_names(more: [(Str, Ingredient)] = []) -> Dictionary {
  dictionary_of(long_phrases + more)
}

pub const long_phrases: List<(Str, Ingredient)> = [
  ("Aqua", 1),
  ("Phenoxyethanol", 2),
  ("Methylchloroisothiazolinone", 3),
  ("Simmondsia Chinensis Seed Oil", 4),
  ("Parfum", 5),
  ("Fragrance", 5),
  ("Limonene", 6),
  ("Ethanol", 7),
  ("Beurre de Karité", 8),
]

// Names that are easily taken for one another, and "May contain" as a heading.
pub fn lookalikes(more: [(Str, Ingredient)] = []) -> Dictionary {
  dictionary_of(lookalike_phrases + more)
}

const lookalike_phrases: List<(Str, Ingredient)> = [
  ("May contain", 0),
  ("Aqua", 1),
  ("Aqua (Water)", 1),
  ("Eau", 1),
  ("Lanolin", 2),
  ("Alcohol", 3),
  ("Lanolin Alcohol", 4),
  ("Alcohol Denat.", 5),
  ("Ceramide 1", 6),
  ("Butyrospermum Parkii Butter", 7),
  ("Shea Butter", 7),
  ("Urea", 8),
  ("Retinol 5%", 9),
  ("Retinol 0.5%", 10),
  ("Mica", 11),
  ("Talc", 12),
  ("Coconut", 13),
  ("Coconut Water", 14),
  ("Watermelon Seed Oil", 15),
  ("Lemon", 16),
  ("Tea Tree Oil", 17),
  ("Lemon Teatree Oil", 18),
]

// Names with digits or an amount, and two that make a third if their lines are merged.
pub fn numbered() -> Dictionary { dictionary_of(numbered_phrases) }

const numbered_phrases: List<(Str, Ingredient)> = [
  ("Lanolin", 1),
  ("Alcohol", 2),
  ("Lanolin Alcohol", 3),
  ("Aqua", 4),
  ("1,2-Hexanediol", 5),
  ("Ceramide 3", 6),
  ("Vitamin B12", 7),
  ("Alcohol Denat.", 8),
  ("Retinol 0.5%", 9),
]
