// Tries every Unicode character as a phrase and beside others, and panics at a wrong answer.

import ingredients { Dictionary, Piece, Refusal }
import unicode
import /tests/plain

fn check(c: Char, holds: Bool, rule: Str) {
  if holds { return }

  // A built program's panic doesn't print the values in its message.
  Console.print("U+{Int(c).hex(4)} breaks the rule that {rule}")
  panic("a character was misread")
}

fn characters_that_are(property: Str) -> List<Char> {
  ranges = unicode.property_ranges(property) else panic("Unicode has no property {property}")
  var found = List<Char>()
  for at in 0..ranges.size by 2 {
    for code in ranges[at]..=ranges[at + 1] {
      found.push(Char.of(u32(code)) else panic("a surrogate is {property}"))
    }
  }

  found
}

fn is_letter_or_digit(c: Char) -> Bool {
  (unicode.is_letter(c) or unicode.is_digit(c)) and not unicode.is_default_ignorable(c)
}

// These stand for letters, but they're signs beside a name, and not a way to write one.
fn is_sign(c: Char) -> Bool {
  match c {
    '₨' | '\u{fdfc}' => true  // Currencies.
    '\u{2100}'..='\u{214f}' => unicode.is_punctuation_or_symbol(c)  // Such as ™, ℃ and №.
    '\u{3196}'..='\u{319f}' => true  // Marks for reading classical Chinese.
    '\u{249c}'..='\u{24e9}' | '\u{1f110}'..='\u{1f2ff}' => true  // Enclosed, such as Ⓡ and 🈶.
    '\u{3200}'..='\u{33ff}' => true  // Enclosed or squared, such as ㈱ and ㎎.
    else => false
  }
}

fn try_character(edit dictionary: Dictionary, c: Char) {
  text = "{c}"
  normal = unicode.nfkc(text)
  if dictionary.scan(text).is_empty() {
    check(c, not is_letter_or_digit(c), "a word isn't dropped")
    stands_for_word = normal.char_list().any(is_letter_or_digit)
    check(c, not stands_for_word or is_sign(c), "another form of a word isn't dropped")
    return
  }

  dictionary.add(text, 1)
  found = [Piece { start: 0, end: text.size, ingredient: 1 }]
  check(c, dictionary.scan(text) == found, "a phrase is found")
  check(c, dictionary.get(unicode.nfd(text)) == 1, "a decomposed phrase is found")
  if normal.char_count() == 1 {
    check(c, dictionary.get(normal) == 1, "its normal form is found")
  }

  check(c, dictionary.get(unicode.lower(text)) == 1, "a phrase is found in small letters")
  check(c, dictionary.get(unicode.upper(text)) == 1, "a phrase is found in capitals")
  check(c, dictionary.remove(text) == 1, "a phrase can be removed")
}

// Gives each new plain spelling a number, and expects the dictionary to tell just the same apart.
fn compare(edit dictionary: Dictionary, edit model: plain.Dictionary, text: Str) {
  number = u32(dictionary.size)
  var refusal: Refusal? = none
  dictionary.add(text, number) catch e { refusal = e }
  if refusal != model.add(text, number) or dictionary.scan(text) != model.scan(text) {
    panic("the plain version differs on {text}")
  }
}

fn compare_spellings() {
  var dictionary = Dictionary.new(), model = plain.Dictionary.new()
  for code in 0..0x2_0000 {
    c = Char.of(u32(code)) else continue
    compare(edit dictionary, edit model, "{c}")
    if code >= 0x3100 { continue }

    // Each is also written in two forms that take the general path.
    for text in ["{c}", "i{c}", "É{c}a", "{c}\u{301}", "{c}\u{323}", "ǘ{c}", "1{c}2"] {
      compare(edit dictionary, edit model, text)
      compare(edit dictionary, edit model, unicode.nfd(text))
      compare(edit dictionary, edit model, text.char_list().map(each => "{each}").join("\u{ad}"))
    }
  }
}

fn main() {
  compare_spellings()

  var dictionary = Dictionary.new()
  for code in 0..=0x10_ffff {
    if Char.of(u32(code)) is some(c) { try_character(edit dictionary, c) }
  }

  for c in characters_that_are("Radical") {
    check(c, dictionary.scan("{c}").size == 1, "a Chinese radical isn't dropped")
  }
}
