// Tries every Unicode character as a phrase and beside others, and panics at a wrong answer.

import ingredients { Dictionary, Piece, Refusal }
import unicode
import /tests/plain

fn check(c: Char, holds: Bool, rule: Str) {
  if not holds { panic("U+{Int(c).hex(4)}: {rule}") }
}

fn try_character(edit dictionary: Dictionary, c: Char) {
  text = "{c}"
  if dictionary.scan(text).is_empty() {
    is_letter_or_digit = unicode.is_letter(c) or unicode.is_digit(c)
    check(c, not is_letter_or_digit or unicode.is_default_ignorable(c), "a word isn't dropped")
    return
  }

  dictionary.add(text, 1)
  found = [Piece { start: 0, end: text.size, ingredient: 1 }]
  check(c, dictionary.scan(text) == found, "a phrase is found")
  check(c, dictionary.get(unicode.nfd(text)) == 1, "a decomposed phrase is found")
  check(c, dictionary.get(unicode.lower(text)) == 1, "a phrase is found in small letters")
  check(c, dictionary.get(unicode.upper(text)) == 1, "a phrase is found in capitals")
  check(c, dictionary.remove(text) == 1, "a phrase can be removed")
}

// Gives each new plain spelling a number, and expects the dictionary to tell just the same apart.
fn compare(edit dictionary: Dictionary, edit model: plain.Dictionary, text: Str) {
  number = u32(dictionary.size)
  var refusal: Refusal? = none
  dictionary.add(text, number) catch e { refusal = e }
  if refusal != model.add(text, number) or dictionary.scan(text) != model.scan(text) {
    panic("the plain version differs on {text}")
  }
}

fn compare_spellings() {
  var dictionary = Dictionary.new(), model = plain.Dictionary.new()
  for code in 0..0x2_0000 {
    c = Char.of(u32(code)) else continue
    compare(edit dictionary, edit model, "{c}")
    if code >= 0x3100 { continue }

    // Each is also written in two forms that take the general path.
    for text in ["{c}", "i{c}", "É{c}a", "{c}\u{301}", "{c}\u{323}", "ǘ{c}", "1{c}2"] {
      compare(edit dictionary, edit model, text)
      compare(edit dictionary, edit model, unicode.nfd(text))
      compare(edit dictionary, edit model, text.char_list().map(each => "{each}").join("\u{ad}"))
    }
  }
}

fn main() {
  compare_spellings()

  var dictionary = Dictionary.new()
  for code in 0..=0x10_ffff {
    if Char.of(u32(code)) is some(c) { try_character(edit dictionary, c) }
  }
}
