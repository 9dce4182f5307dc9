// Tries every Unicode character as a phrase, and panics at a wrong answer.

import ingredients { Dictionary, Piece }
import unicode

fn check(c: Char, holds: Bool, rule: Str) {
  if not holds { panic("U+{Int(c).hex(4)}: {rule}") }
}

fn try_character(edit dictionary: Dictionary, c: Char) {
  text = "{c}"
  if dictionary.scan(text).is_empty() {
    is_letter_or_digit = unicode.is_letter(c) or unicode.is_digit(c)
    check(c, not is_letter_or_digit or unicode.is_default_ignorable(c), "a word isn't dropped")
    return
  }

  dictionary.add(text, 1)
  found = [Piece { start: 0, end: text.size, ingredient: 1 }]
  check(c, dictionary.scan(text) == found, "a phrase is found")
  check(c, dictionary.get(unicode.nfd(text)) == 1, "a decomposed phrase is found")
  check(c, dictionary.get(unicode.lower(text)) == 1, "a phrase is found in small letters")
  check(c, dictionary.get(unicode.upper(text)) == 1, "a phrase is found in capitals")
  check(c, dictionary.remove(text) == 1, "a phrase can be removed")
}

fn main() {
  var dictionary = Dictionary.new()
  for code in 0..=0x10_ffff {
    if Char.of(u32(code)) is some(c) { try_character(edit dictionary, c) }
  }
}
