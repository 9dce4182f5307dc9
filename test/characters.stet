// Tries every Unicode character as a phrase and beside others, and panics at a wrong answer.

import ingredients { Dictionary, Ingredient, Piece, Refusal }
import unicode
import /tests/plain

fn check(c: Char, holds: Bool, rule: Str) {
  if holds { return }

  // A built program's panic doesn't print the values in its message.
  Console.print("U+{Int(c).hex(4)} breaks the rule that {rule}")
  panic("a character was misread")
}

fn characters_that_are(property: Str) -> List<Char> {
  ranges = unicode.property_ranges(property) else panic("Unicode has no property {property}")
  var found = List<Char>()
  for at in 0..ranges.size by 2 {
    for code in ranges[at]..=ranges[at + 1] {
      found.push(Char.of(u32(code)) else panic("a surrogate is {property}"))
    }
  }

  found
}

fn is_letter_or_digit(c: Char) -> Bool {
  (unicode.is_letter(c) or unicode.is_digit(c)) and not unicode.is_default_ignorable(c)
}

// These stand for letters, but they're signs beside a name, and not a way to write one.
fn is_sign(c: Char) -> Bool {
  match c {
    '₨' | '\u{fdfc}' => true  // Currencies.
    '\u{2100}'..='\u{214f}' => unicode.is_punctuation_or_symbol(c)  // Such as ™, ℃ and №.
    '\u{3196}'..='\u{319f}' => true  // Marks for reading classical Chinese.
    '\u{249c}'..='\u{24e9}' | '\u{1f110}'..='\u{1f2ff}' => true  // Enclosed, such as Ⓡ and 🈶.
    '\u{3200}'..='\u{33ff}' => true  // Enclosed or squared, such as ㈱ and ㎎.
    else => false
  }
}

fn is_raised(c: Char) -> Bool { "⁰¹²³⁴⁵⁶⁷⁸⁹".char_list().has(c) }

// Unicode's rules for breaking lines always break at these, and only at these.
const line_breaks: List<Char> = "\n\u{b}\u{c}\r\u{85}\u{2028}\u{2029}".char_list()

fn is_divider(c: Char) -> Bool { c == '\t' or line_breaks.has(c) }

fn is_space(c: Char) -> Bool { unicode.category(c) == :space_separator or c == '\u{200b}' }

fn is_white(c: Char) -> Bool { is_space(c) or is_divider(c) }

fn is_period(c: Char) -> Bool { unicode.nfkc("{c}") is "." | "。" }

fn is_opening_bracket(c: Char) -> Bool { c is '(' | '[' | '（' }

fn try_character(edit dictionary: Dictionary, c: Char) {
  text = "{c}"
  normal = unicode.nfkc(text)
  if dictionary.scan(text).is_empty() {
    check(c, not is_letter_or_digit(c), "a word isn't dropped")
    stands_for_word = normal.char_list().any(is_letter_or_digit)
    check(c, not stands_for_word or is_sign(c), "another form of a word isn't dropped")
    return
  }

  dictionary.add(text, 1)
  found = [Piece { start: 0, end: text.size, ingredient: 1 }]
  check(c, dictionary.scan(text) == found, "a phrase is found")
  check(c, dictionary.get(unicode.nfd(text)) == 1, "a decomposed phrase is found")
  if normal.char_count() == 1 {
    is_found = dictionary.get(normal) == 1
    check(c, is_found != is_raised(c), "its normal form is found, unless it's a raised digit")
  }

  check(c, dictionary.get(unicode.lower(text)) == 1, "a phrase is found in small letters")
  check(c, dictionary.get(unicode.upper(text)) == 1, "a phrase is found in capitals")
  check(c, dictionary.remove(text) == 1, "a phrase can be removed")
}

// These come from the names in Unicode 14. They leave out a mark that has another normal form.
const named_marks: List<u32> = [
  // Punctuation whose name ends in COMMA or SEMICOLON.
  0x2c, 0x3b, 0x55d, 0x60c, 0x61b, 0x7f8, 0x1363, 0x1364, 0x1802, 0x1808, 0x204f, 0x2e32, 0x2e34,
  0x2e35, 0x2e41, 0x2e49, 0x2e4c, 0x3001, 0xa4fe, 0xa60d, 0xa6f5, 0xa6f6, 0x1144d, 0x1145a, 0x16e97,
  0x1da87, 0x1da89,

  // BULLET and MIDDLE DOT.
  0x2022, 0x2023, 0x2043, 0x204c, 0x204d, 0x2219, 0x25d8, 0x25e6, 0x2619, 0x2765, 0x2767, 0x29be,
  0x29bf, 0xb7, 0x2e31, 0x30fb,

  // A plain VERTICAL LINE or BAR.
  0x7c, 0xa6, 0x2016, 0x2502, 0x2503, 0x2551, 0x2758, 0x2759, 0x275a,
]

fn try_list_marks() {
  var dictionary = Dictionary.new()
  for number, phrase in ["Rose", "Water", "Rose Water"] { dictionary.add(phrase, u32(number)) }

  // Any of the geometric shapes, from ■ on, may be a bullet.
  for code in named_marks + List.filled_by(0x60, at => u32(0x25a0 + at)) {
    c = Char.of(code) else panic("a mark is a character")
    check(c, reading(dictionary, c) == [0, 1], "a list's mark keeps two ingredients apart")
  }

  for c in characters_that_are("Dash") + "/\\()[]（）.:'’′\"“”+±&*†°®™©".char_list() {
    check(c, reading(dictionary, c) == [2], "a name's punctuation doesn't hide it")
  }

  for code in 0..=0x10_ffff {
    c = Char.of(u32(code)) else continue
    [normal] = unicode.nfkc("{c}").char_list() else continue
    if normal == c or is_sign(c) { continue }
    check(c, reading(dictionary, c) == reading(dictionary, normal), "it's read as its normal form")
  }
}

fn reading(dictionary: Dictionary, between: Char) -> List<Ingredient?> {
  dictionary.scan("Rose {between} Water").map(piece => piece.ingredient)
}

// Every emoji is made of these characters. Only the digits and ℹ among them are words.
fn try_emoji() {
  var dictionary = Dictionary.new()
  dictionary.add("Aqua", 1)
  for c in characters_that_are("Emoji") + characters_that_are("Emoji_Component") {
    if is_letter_or_digit(c) { continue }

    size = c.utf8_size()
    found = [Piece { start: size, end: size + 4, ingredient: 1 }]
    check(c, dictionary.scan("{c}Aqua{c}") == found, "an emoji is no part of a word")
  }
}

// Only spaces and invisible characters may come between an amount's number and its sign. Only white
// space or an opening bracket may come before a period that starts one.
fn try_amounts() {
  var dictionary = Dictionary.new()
  dictionary.add("3%", 1)
  dictionary.add("0.3%", 2)
  for code in 0..=0x10_ffff {
    c = Char.of(u32(code)) else continue
    is_sign = c is '%' | '％'
    is_padding = is_space(c) or unicode.is_default_ignorable(c)
    check(c, (dictionary.get("3{c}") == 1) == is_sign, "just two signs end an amount")
    check(c, (dictionary.get("3{c}%") == 1) == (is_padding or is_sign), "an amount may have spaces")

    may_lead = is_white(c) or is_opening_bracket(c)
    check(c, (dictionary.get("* {c}3%") == 2) == (c == '.'), "just one period starts an amount")
    if dictionary.scan("{c}").is_empty() {
      check(c, (dictionary.get("{c}.3%") == 2) == may_lead, "its period follows what's listed")
    }
  }
}

fn try_lines() {
  var dictionary = Dictionary.new()
  for number, phrase in ["Rose", "Water", "Rose Water"] { dictionary.add(phrase, u32(number)) }

  dashes = Set.of(characters_that_are("Dash"))
  for code in 0..=0x10_ffff {
    c = Char.of(u32(code)) else continue
    if not dictionary.scan("{c}").is_empty() { continue }

    is_comma = is_split(dictionary, "Rose {c} Water,")
    is_period_or_dash = is_period(c) or dashes.has(c)
    if is_comma {
      check(c, not is_split(dictionary, "{c}Rose\nWater"), "a comma joins lines")
      continue
    }

    check(
      c,
      is_split(dictionary, "Rose {c} Water") == is_divider(c),
      "a line break or a tab parts a list",
    )
    check(
      c,
      is_split(dictionary, "a{c} Rose\nWater") != is_period_or_dash,
      "a period or a dash joins lines",
    )
    check(c, is_split(dictionary, "a.{c}*Rose\nWater") != is_space(c), "it needs a space after it")
    check(
      c,
      is_split(dictionary, "a{c}- Rose\nWater") == line_breaks.has(c),
      "a line may begin with one",
    )
  }
}

fn is_split(dictionary: Dictionary, label: Str) -> Bool {
  dictionary.scan(label).any(piece => piece.ingredient == 1)
}

fn try_entries() {
  var dictionary = Dictionary.new()
  for number, phrase in ["Rose", "Water", "Rose Water", "Aqua"] {
    dictionary.add(phrase, u32(number))
  }

  dashes = Set.of(characters_that_are("Dash"))
  for code in 0..=0x10_ffff {
    c = Char.of(u32(code)) else continue
    if not dictionary.scan("{c}").is_empty() {
      check(
        c,
        has_note(dictionary, "Aqua {c}") == is_raised(c),
        "just a raised digit is a footnote",
      )
      is_digit = unicode.category(c) == :decimal_number
      check(c, is_parted(dictionary, "{c}:{c} a") != is_digit, "a colon joins just two digits")
      continue
    }

    // The last comma keeps each label from being one to a line.
    always_parts = is_split(dictionary, "Rose {c} Water,") or c is ':' | '：' | '±'
    for (label, parts) in [
      ("a{c}b,", false),
      ("a{c} b,", is_period(c)),
      ("a {c} b,", is_period(c) or dashes.has(c)),
      ("a.{c}b,", is_white(c)),
      ("a{c}-{c}b,", is_white(c)),
    ] {
      check(c, is_parted(dictionary, label) == (always_parts or parts), "entries part as listed")
    }

    check(c, has_note(dictionary, "Aqua{c}b)") == is_opening_bracket(c), "three brackets open")
    is_closed = has_note(dictionary, "Aqua(b{c}")
    check(c, is_closed == (c is ')' | ']' | '）'), "three brackets close")
    is_flagged = dictionary.entries("+/{c}Aqua")[0].may_contain
    check(c, is_flagged == (dashes.has(c) or c == '±'), "a mark may have any dash")
  }
}

fn is_parted(dictionary: Dictionary, label: Str) -> Bool { dictionary.entries(label).size > 1 }

fn has_note(dictionary: Dictionary, label: Str) -> Bool {
  not dictionary.entries(label)[0].notes.is_empty()
}

// The last comma keeps each label from being one to a line.
fn try_broken_words() {
  var dictionary = Dictionary.new()
  dictionary.add("Aqua", 1)
  for code in 0..=0x10_ffff {
    c = Char.of(u32(code)) else continue
    if not dictionary.scan("{c}").is_empty() {
      try_broken_at(c)
      continue
    }

    for (label, is_joined) in [
      ("Aq{c}\nua,", c is '-' | '\u{2010}' | '\u{ad}'),
      ("Aq-{c}ua,", line_breaks.has(c)),
      ("Aq-{c}\nua,", is_space(c) or c == '\r'),
      ("Aq-\n{c}ua,", is_space(c)),
      ("Aq{c}-\nua,", false),
    ] {
      check(c, is_known(dictionary, label) == is_joined, "a word is broken as listed")
    }
  }
}

// Any letter may stand on either side of a hyphenation, but no digit or numeral may.
fn try_broken_at(c: Char) {
  is_number = unicode.category(c) is :decimal_number | :other_number
  word = if is_number { "{c}" } else { "e" }
  var dictionary = Dictionary.new()
  dictionary.add("{word}{c}{word}", 1)
  is_joined = is_known(dictionary, "{word}-\n{c}-\n{word},")
  check(c, is_joined != is_number, "just letters are joined")
}

fn is_known(dictionary: Dictionary, label: Str) -> Bool {
  dictionary.entries(label).map(entry => entry.verdict) == [:one(1)]
}

// Gives each new plain spelling a number, and expects the dictionary to tell just the same apart.
fn compare(edit dictionary: Dictionary, edit model: plain.Dictionary, text: Str) {
  number = u32(dictionary.size)
  var refusal: Refusal? = none
  dictionary.add(text, number) catch e { refusal = e }
  if refusal != model.add(text, number) or dictionary.scan(text) != model.scan(text) {
    panic("the plain version differs on {text}")
  }
}

fn compare_spellings() {
  var dictionary = Dictionary.new(), model = plain.Dictionary.new()
  for code in 0..0x2_0000 {
    c = Char.of(u32(code)) else continue
    compare(edit dictionary, edit model, "{c}")
    if code >= 0x3100 { continue }

    // Each is also written in two forms that take the general path.
    for text in ["{c}", "i{c}", "É{c}a", "{c}\u{301}", "{c}\u{323}", "ǘ{c}", "1{c}2"] {
      compare(edit dictionary, edit model, text)
      compare(edit dictionary, edit model, unicode.nfd(text))
      compare(edit dictionary, edit model, text.char_list().map(each => "{each}").join("\u{ad}"))
    }
  }
}

fn main() {
  compare_spellings()
  try_list_marks()
  try_emoji()
  try_amounts()
  try_lines()
  try_entries()
  try_broken_words()

  var dictionary = Dictionary.new()
  for code in 0..=0x10_ffff {
    if Char.of(u32(code)) is some(c) { try_character(edit dictionary, c) }
  }

  for c in characters_that_are("Radical") {
    check(c, dictionary.scan("{c}").size == 1, "a Chinese radical isn't dropped")
  }
}
