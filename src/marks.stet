// Finds "May contain" among a label's words, even if they're broken. It's a mark whatever the
// dictionary has.

import ./hyphens {
  is_broken, is_broken_before, is_later_fragment, letters_of, text_of, tokens_have_letters,
}
import ./reading { label_words }
import ./spelling { spelled, spelling_of }
import ./vocabulary { Key }
import ./words { Token }

// A short word's key is its spelling, whatever the dictionary.
const first_keys = [spelling_of("M")[0], spelling_of("Ma")[0], spelling_of("May")[0]]

// A word has at most a fragment for each letter, and one for a dot above an i.
fn most_fragments(word: Str) -> Size { word.size + 1 }

// Returns the number of the token after "May contain", if that starts at token `first`.
pub inline fn end_of_may_contain(label: Str, tokens: [Token], first: Size) -> Size? {
  claim if result is some(end) and are_all_of(tokens, label) { is_may_contain(label, first, end) }

  if not first_keys.has(tokens[first].key) { return none }

  middle = try end_of_word(label, tokens, first, "May")
  if tokens.get(middle)?.follows_comma != false { return none }
  end_of_word(label, tokens, middle, "contain")
}

fn end_of_word(label: Str, tokens: [Token], first: Size, word: Str) -> Size? {
  claim if result is some(end) and are_all_of(tokens, label) { spells(label, first, end, word) }

  spelling = spelling_of(word)
  for last in first..min(first + most_fragments(word), tokens.size) {
    if last > first and not is_broken_before(label, tokens, last) { break }
    proof if are_all_of(tokens, label) {
      tokens_have_letters(label, tokens[first..last + 1], label_words(label)[first..last + 1])
    }

    if spelling_of(text_of(label, tokens[first..last + 1])) == spelling { return last + 1 }
  }

  none
}

// Whether token n is a later fragment of a broken word, and isn't at a side of "May contain". A
// word ends there, unless a name needs it to go on.
pub inline fn is_inside_word(label: Str, tokens: [Token], n: Size) -> Bool {
  claim if result { is_later_fragment(label, tokens, n) }
  claim if are_all_of(tokens, label) and is_inner_fragment(label, n) { result }

  is_broken_before(label, tokens, n) and not touches_may_contain(label, tokens, n)
}

// Whether "May contain" starts or ends just before token n.
pub fn touches_may_contain(label: Str, tokens: [Token], n: Size) -> Bool {
  claim if result and are_all_of(tokens, label) { is_side_of_may_contain(label, n) }

  earliest = max(n - most_fragments("Maycontain"), 0)
  end_of_may_contain(label, tokens, n) is not none
    or any first in earliest..n { end_of_may_contain(label, tokens, first) == n }
}

// The claims are written in these terms.

// The label's word n is a later fragment of a broken word, and isn't at a side of "May contain".
pub spec fn is_inner_fragment(label: [u8], n: Int) -> Bool {
  words = label_words(label)
  0 < n < words.size
    and is_broken(label, words[n - 1], words[n])
    and not is_side_of_may_contain(label, n)
}

spec fn is_side_of_may_contain(label: [u8], n: Int) -> Bool {
  opaque
  any other: Int {
    is_may_contain(label, n, other) or is_may_contain(label, other, n)
  }
}

spec fn is_may_contain(label: [u8], first: Int, end: Int) -> Bool {
  any middle in first..end {
    spells(label, first, middle, "May") and spells(label, middle, end, "contain")
  }
}

// The label's words from `first` up to `end` are this word, whole or broken.
spec fn spells(label: [u8], first: Int, end: Int, word: [u8]) -> Bool {
  words = label_words(label)
  0 <= first < end <= words.size
    and spelled(letters_of(label, words[first..end])) == spelled(word)
    and every n in first + 1..end { is_broken(label, words[n - 1], words[n]) }
}

// The tokens have the places and the commas of the label's words.
pub spec fn are_all_of(tokens: [Token], label: [u8]) -> Bool {
  words = label_words(label)
  tokens.size == words.size and every n, token in tokens {
    token.start == words[n].start
      and token.end == words[n].end
      and token.follows_comma == words[n].follows_comma
  }
}
