// The dictionary written as plainly as can be, for tests to compare the real one with. It reads a
// character at a time, keeps whole phrases in a Map, and shares no code with the package.

import ingredients { Ingredient, Piece, Refusal }
import unicode

pub type Kind = letter | digit | numeral | comma | gap | invisible

const list_marks: Set<Char> = Set.of(
  [
    ",，﹐︐、､﹑︑‚;；﹔︔⁏\u{37e}|｜¦￤‖∣│￨┃║❘❙❚·∙⋅‧⸱・･\u{387}•‣⁃⁌⁍☙❥❧⦁⦾⦿￭￮",
    "\u{55d}\u{60c}\u{61b}\u{7f8}\u{1363}\u{1364}\u{1802}\u{1808}\u{2e32}\u{2e34}\u{2e35}\u{2e41}",
    "\u{2e49}\u{2e4c}\u{a4fe}\u{a60d}\u{a6f5}\u{a6f6}\u{1144d}\u{1145a}\u{16e97}\u{1da87}\u{1da89}",
  ].join("").char_list()
)

pub fn kind_of(c: Char) -> Kind {
  match c {
    '\u{25a0}'..='\u{25ff}' => :comma
    _ if list_marks.has(c) => :comma
    '\u{200b}' | '\u{20e3}' => :gap
    '\u{fffd}' | '\u{2e80}'..='\u{2fd5}' | '\u{1ccd6}'..='\u{1ccef}' => :letter
    _ if unicode.is_default_ignorable(c) => :invisible
    _ if c.is_space() or unicode.is_punctuation_or_symbol(c) => :gap
    else => match unicode.category(c) {
      :control => :gap
      :decimal_number => :digit
      :other_number => :numeral
      else => :letter
    }
  }
}

pub data Word { start: Size, end: Size, follows_comma: Bool }

pub fn is_space(c: Char) -> Bool { unicode.category(c) == :space_separator or c == '\u{200b}' }

// Returns the size of the amount that a text begins with.
fn amount_size(text: Str) -> Size? {
  var shape = ""
  for (at, c) in unicode.char_indices(text) {
    part = match c {
      '%' | '％' => return if shape is "9" | "9 " | "9.9" | "9.9 " {
        at + c.utf8_size()
      } else {
        none
      }
      '.' | ',' => "."
      _ if kind_of(c) == :invisible => continue
      _ if kind_of(c) == :digit => "9"
      _ if is_space(c) => " "
      else => return none
    }

    if part == "." or not shape.ends_with(part) { shape.add(part) }
    if shape.size > "9.9 ".size { return none }
  }

  none
}

// Returns the size of the amount that starts here with a period, in place of "0.".
fn short_amount_size(text: Str, at: Size) -> Size? {
  if text[at] != '.' or text[at + 1..].char_list().first().map(kind_of) != :digit { return none }

  before = text[..at].char_list().last() else ' '
  if not (is_space(before) or is_among(before, "\t([（{line_breaks}")) { return none }
  amount_size("0{text[at..]}").map(size => size - 1)
}

pub fn words(text: Str) -> List<Word> {
  var found = List<Word>(), last_kind = Kind.gap, follows_comma = false
  for (at, c) in unicode.char_indices(text) {
    if at < (found.last()?.end else 0) { continue }

    kind = kind_of(c)
    is_number = kind == :digit and last_kind != :digit
    amount = if is_number { amount_size(text[at..]) } else { short_amount_size(text, at) }
    if amount is some(size) {
      found.push(Word { start: at, end: at + size, follows_comma })
      (last_kind, follows_comma) = (:gap, false)
      continue
    }

    match kind {
      :invisible => continue
      :comma => follows_comma = true
      :gap => {}
      :letter | :digit | :numeral => {
        if kind != last_kind { found.push(Word { start: at, end: at, follows_comma }) }
        found[found.size - 1].end = at + c.utf8_size()
        follows_comma = false
      }
    }

    last_kind = kind
  }

  found
}

pub const line_breaks = "\n\u{b}\u{c}\r\u{85}\u{2028}\u{2029}"
pub const periods = ".․﹒．。｡︒"
const dash_ranges: List<Int> = unicode.property_ranges("Dash") else panic("Unicode has dashes")

pub fn is_among(c: Char, set: Str) -> Bool { set.contains("{c}") }

pub fn is_dash(c: Char) -> Bool {
  dash_ranges.chunks(2).any(range => range[0] <= Int(c) <= range[1])
}

fn is_period_or_dash(c: Char) -> Bool { is_among(c, periods) or is_dash(c) }

pub fn is_one_to_a_line(label: Str) -> Bool {
  var is_in_word = List.filled(label.size, false)
  for word in words(label) { is_in_word[word.start..word.end].fill(true) }

  chars = label.char_list()
  var lines: List<Text> = [""], i = 0
  for (at, c) in unicode.char_indices(label) {
    if kind_of(c) == :comma and not is_in_word[at] {
      sides = [i - 1, i + 1].filter_map(side => chars.get(side).map(near => kind_of(near)))
      if c != ',' or sides != [:digit, :digit] { return false }
    }

    if is_among(c, line_breaks) { lines.push("") } else { lines[lines.size - 1].push_char(c) }
    i += 1
  }

  for line in lines {
    on_line = words(line)
    for n in 1..on_line.size {
      between = line[on_line[n - 1].end..on_line[n].start].char_list()
      if any k in 1..between.size { is_period_or_dash(between[k - 1]) and is_space(between[k]) } {
        return false
      }
    }
  }

  true
}

// In a label that's one to a line, each line break and tab counts as a comma.
fn label_words(label: Str) -> List<Word> {
  var found = words(label)
  if not is_one_to_a_line(label) { return found }

  for n in 1..found.size {
    between = label[found[n - 1].end..found[n].start].char_list()
    found[n].follows_comma |= between.any(c => c == '\t' or is_among(c, line_breaks))
  }

  found
}

pub fn spelling_of(word: Str) -> Text {
  var visible = if word.starts_with(".") { "0" } else { "" }
  for c in word.chars {
    if is_among(c, "⁰¹²³⁴⁵⁶⁷⁸⁹") {
      visible.add("<raised {c}>")
    } else if not unicode.is_default_ignorable(c) and not is_space(c) {
      visible.push_char(if c == ',' { '.' } else { c })
    }
  }

  caseless = unicode.nfkd(unicode.fold_full(unicode.nfkd(visible)))
  caseless.replace("ı", "i").replace("i\u{307}", "i")
}

fn spellings(text: Str) -> List<Text> {
  words(text).map(word => spelling_of(text[word.start..word.end]))
}

// `commas` has n if a comma may come after the phrase's first n words.
data Phrase { ingredient: Ingredient, commas: Set<Int> = Set() }

pub type Dictionary { phrases: Map<List<Text>, Phrase> = Map(), most_words: Size = 0 }

pub fn Dictionary.new() -> Dictionary { Dictionary {} }

pub fn Dictionary.size(self) -> Size { @phrases.size }

pub fn Dictionary.add(edit self, text: Str, ingredient: Ingredient) -> Refusal? {
  key = spellings(text)
  if key.is_empty() { return :no_words }

  @most_words = max(@most_words, key.size)
  edit phrase = @phrases.get_or_insert(key, Phrase { ingredient })
  if phrase.ingredient != ingredient { return :taken(phrase.ingredient) }
  for at, word in words(text) {
    if word.follows_comma { phrase.commas.add(at) }
  }

  none
}

pub fn Dictionary.get(self, text: Str) -> Ingredient? { @phrases.get(spellings(text))?.ingredient }

pub fn Dictionary.remove(edit self, text: Str) -> Ingredient? {
  @phrases.swap_remove(spellings(text))?.ingredient
}

pub fn Dictionary.scan(self, label: Str) -> List<Piece> {
  (found, spelled) = (label_words(label), spellings(label))
  var pieces = List<Piece>(), at = 0
  while at < found.size {
    var start = found[at].start, size = 1, ingredient: Ingredient? = none
    for n in 1..=min(@most_words, found.size - at) {
      phrase = @phrases.get(spelled[at..at + n]) else continue
      if every i in 1..n { not found[at + i].follows_comma or phrase.commas.has(i) } {
        (size, ingredient) = (n, phrase.ingredient)
      }
    }

    if ingredient is none
        and pieces.last() is some(Piece { start: earlier, ingredient: none, .. }) {
      start = earlier
      pieces.pop()
    }

    at += size
    pieces.push(Piece { start, end: found[at - 1].end, ingredient })
  }

  pieces
}
