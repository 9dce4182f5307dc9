// Says what kind each character is, and gives each word the spelling by which it's compared.
//
// Phrases and labels both go through here, so this module decides which differences between them
// count. src/words.stet has shortcuts that give the same answers for common characters.

import unicode
import ./vocabulary { Key, chunks_of }

// A word is a run of one of the first three kinds, so "CI77891" has the same words as "CI 77891".
// Numerals such as ² are kept apart from digits, or a footnote would turn "PEG-4²" into "PEG-42".
// A `comma` is any mark that parts the items of a list.
pub type Kind = letter | digit | numeral | comma | gap | invisible

pub fn kind_of(c: Char) -> Kind {
  match c {
    ',' | '，' | '﹐' | '、' | '､' | '﹑' | '،' => :comma
    ';' | '；' | '﹔' | '؛' | '|' | '｜' | '•' | '●' | '·' => :comma
    '\u{200b}' => :gap     // The zero-width space is invisible, but it's there to part two words.
    '\u{fffd}' => :letter  // This is what's left of a letter that was decoded wrongly.
    _ if unicode.is_default_ignorable(c) => :invisible
    _ if c.is_space() or unicode.is_punctuation_or_symbol(c) => :gap
    else => match unicode.category(c) {
      :control => :gap
      :decimal_number => :digit
      :other_number => :numeral
      else => :letter
    }
  }
}

// Returns where a word of this kind ends, given that it has got as far as `from`. An invisible
// character, such as a soft hyphen, is part of the word only if the word goes on after it.
pub fn word_end(text: Str, from: Size, kind: Kind) -> Size {
  var at = from, end = from
  while text.bytes.decode_char(at) is some((c, size)) {
    next_kind = kind_of(c)
    if next_kind != kind and next_kind != :invisible { break }
    at += size
    if next_kind == kind { end = at }
  }

  end
}

// Returns a word in UTF-8, with its case and its Unicode form made uniform.
pub fn spelling_of(word: Str) -> List<Key> {
  if word.is_ascii() { return chunks_of(word.lower_ascii()) }

  var visible = ""
  for c in word.chars {
    if not unicode.is_default_ignorable(c) { visible.push_char(c) }
  }

  // Decomposing can uncover a capital, and folding can undo the normal form.
  caseless = unicode.nfkd(unicode.fold_full(unicode.nfkd(visible)))

  // Turkish pairs ı with I and i with İ. A label doesn't say its language, so all four are alike.
  chunks_of(caseless.replace("ı", "i").replace("i\u{307}", "i"))
}
