// Laws about several calls. This file is only here for its proofs, and users can't import it.

import ./ingredients { Dictionary, Ingredient, Piece }
import ./src/reading { label_words, words_of }

// A phrase that was added is found whole, across any commas of its own. That stays so when another
// is added or removed, whether or not the tables then grow or are swept. The exception is a
// phrase with a line break or a tab between two words, where a scan may count that as a comma.
pub fn add_change_and_scan(
  edit dictionary: Dictionary,
  phrase: Str,
  ingredient: Ingredient,
  other: Str,
  other_ingredient: Ingredient,
  removed: Str,
) -> List<Piece> {
  spec is_unbroken = label_words(phrase) == words_of(phrase)

  claim if succeeds and is_unbroken { result.size == 1 and result[0].ingredient == ingredient }

  dictionary.add(phrase, ingredient)
  dictionary.add(other, other_ingredient) catch _ {}
  if dictionary.get(removed) != ingredient { _ = dictionary.remove(removed) }

  // Neither change has touched the phrase or its commas.
  prove if is_unbroken { dictionary.knows(phrase, ingredient) }
  dictionary.scan(phrase)
}
