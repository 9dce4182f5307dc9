// Laws about several calls. This file is only here for its proofs, and users can't import it.

import ./ingredients { Dictionary, Ingredient, Piece }

// A phrase that was added is found whole, across any commas of its own. That stays so when another
// is added or removed, whether or not the tables then grow or are swept.
pub fn add_change_and_scan(
  edit dictionary: Dictionary,
  phrase: Str,
  ingredient: Ingredient,
  other: Str,
  other_ingredient: Ingredient,
  removed: Str,
) -> List<Piece> {
  claim if succeeds { result.size == 1 and result[0].ingredient == ingredient }

  dictionary.add(phrase, ingredient)
  dictionary.add(other, other_ingredient) catch _ {}
  if dictionary.get(removed) != ingredient { _ = dictionary.remove(removed) }

  // Neither change has touched the phrase or its commas.
  prove dictionary.knows(phrase, ingredient)
  dictionary.scan(phrase)
}
