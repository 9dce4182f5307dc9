// Says what the words of a text are, one byte at a time. Only claims use this: src/words.stet is
// proved to read the same words, and the dictionary's claims are about them.

import ./amounts { amount_from, amounts_end_in_signs, ascii_amount_goes_on, ascii_amount_is_found }
import ./characters {
  Kind, ascii_has_its_kind, char_at, divider_is_gap, end_of_word, has_divider_at, has_line_break_at,
  is_between_characters, is_period_or_dash, is_space, kind_at, word_has_one_kind,
}
import ./spelling { spelled }
import ./vocabulary { Key }

// `start` and `end` are byte offsets. The start of the text counts as a comma.
pub spec data Word { start: Int, end: Int, follows_comma: Bool, spelling: List<Key> }

pub spec fn words_of(text: [u8]) -> [Word] { words_from(text, 0, true) }

pub spec fn words_from(text: [u8], at: Int, follows_comma: Bool) -> [Word] {
  opaque

  decreases text.size - at

  if at < 0 or at >= text.size { return [] }

  kind = kind_at(text, at)
  if not starts_word(text, at) {
    return words_from(text, at + 1, follows_comma or kind == :comma)
  }

  end = end_of_word_from(text, at)
  [Word { start: at, end, follows_comma, spelling: spelled(text[at..end]) }]
    + words_from(text, end, false)
}

pub spec fn starts_word(text: [u8], at: Int) -> Bool {
  is_word(kind_at(text, at)) or amount_from(text, at) is not none
}

// A word is an amount, or else a run of one kind.
pub spec fn end_of_word_from(text: [u8], start: Int) -> Int {
  amount_from(text, start) else end_of_word(text, kind_at(text, start), start + 1, start + 1)
}

pub spec fn is_word(kind: Kind) -> Bool { kind is :letter | :digit | :numeral }

// The words as a scan takes them. If the label is one to a line, a divider counts as a comma.
pub spec fn label_words(label: [u8]) -> [Word] {
  opaque

  claim result.size == words_of(label).size
  claim every n, word in result { word == label_word(label, n) }

  range_list(0, words_of(label).size).map(n => label_word(label, n))
}

pub spec fn label_word(label: [u8], n: Int) -> Word {
  require 0 <= n < words_of(label).size

  words = words_of(label)
  follows_divider = n > 0
    and any at in words[n - 1].end..words[n].start { has_divider_at(label, at) }
  Word {
    ..words[n],
    follows_comma: words[n].follows_comma or (is_one_to_a_line(label) and follows_divider),
  }
}

pub spec fn is_one_to_a_line(label: [u8]) -> Bool {
  opaque
  words = words_of(label)
  has_no_comma(label, label.size) and every n in 1..words.size {
    not is_pause_inside_line(label, words[n - 1].end, words[n].start)
  }
}

// Any comma before `end` is between two digits, or inside a word, as an amount's is.
pub spec fn has_no_comma(label: [u8], end: Int) -> Bool {
  every at in 0..end {
    if has_comma_at(label, at) {
      any word in words_of(label) { word.start <= at < word.end }
    }
  }
}

pub spec fn has_comma_at(label: [u8], at: Int) -> Bool {
  char_at(label, at) is some(c)
    and kind_at(label, at) == :comma
    and not (c == ',' and kind_at(label, at - 1) == :digit and kind_at(label, at + 1) == :digit)
}

// The gap from `from` to `to` has a pause, and no line break.
pub spec fn is_pause_inside_line(label: [u8], from: Int, to: Int) -> Bool {
  (any at in from..to { has_pause_at(label, at) })
    and not any at in from..to { has_line_break_at(label, at) }
}

// A pause is a period or a dash with a space after it.
pub spec fn has_pause_at(label: [u8], at: Int) -> Bool {
  char_at(label, at) is some(c)
    and is_period_or_dash(c)
    and char_at(label, at + utf8_width(label[at])) is some(next)
    and is_space(next)
}

// No word is empty, and each ends before any later one starts.
pub spec fn are_in_order(words: [Word]) -> Bool {
  every j, word in words {
    word.start < word.end and every i in 0..j { words[i].end <= word.start }
  }
}

// The text can be sliced from `start` to `end`.
pub spec fn is_slice(text: [u8], start: Int, end: Int) -> Bool {
  0 <= start <= end <= text.size
    and is_between_characters(text, start)
    and is_between_characters(text, end)
}

// The words are in order and inside the text, and no letter, digit or numeral is left out of them.
pub proof fn words_lose_nothing(text: [u8], at: Int, follows_comma: Bool) {
  require 0 <= at <= text.size
  decreases text.size - at

  spec words = words_from(text, at, follows_comma)
  claim are_in_order(words)
  claim every word in words { at <= word.start and word.end <= text.size }
  claim every i in at..text.size {
    if is_word(kind_at(text, i)) {
      any word in words { word.start <= i < word.end }
    }
  }

  kind = kind_at(text, at)
  if at == text.size { return }
  if starts_word(text, at) {
    end = end_of_word_from(text, at)
    words_lose_nothing(text, end, false)
  } else {
    words_lose_nothing(text, at + 1, follows_comma or kind == :comma)
  }
}

// No word starts or ends inside a character.
pub proof fn words_are_slices(text: [u8], at: Int, follows_comma: Bool) {
  require is_utf8(text), 0 <= at <= text.size
  require is_between_characters(text, at) or not is_word(kind_at(text, at - 1))
  decreases text.size - at
  claim every word in words_from(text, at, follows_comma) { is_slice(text, word.start, word.end) }

  kind = kind_at(text, at)
  if at == text.size { return }
  if starts_word(text, at) {
    end = end_of_word_from(text, at)
    words_are_slices(text, end, false)
  } else {
    words_are_slices(text, at + 1, follows_comma or kind == :comma)
  }
}

pub proof fn words_are_spelled(text: [u8], at: Int, follows_comma: Bool) {
  require 0 <= at <= text.size
  decreases text.size - at
  claim every word in words_from(text, at, follows_comma) {
    0 <= word.start <= word.end <= text.size
      and word.spelling == spelled(text[word.start..word.end])
  }

  kind = kind_at(text, at)
  if at == text.size { return }
  if starts_word(text, at) {
    words_are_spelled(text, end_of_word_from(text, at), false)
  } else {
    words_are_spelled(text, at + 1, follows_comma or kind == :comma)
  }
}

// A word knows of any comma between it and the word before.
pub proof fn commas_are_noted(text: [u8], at: Int, follows_comma: Bool) {
  require 0 <= at <= text.size
  decreases text.size - at

  spec words = words_from(text, at, follows_comma)
  claim every n, word in words {
    word.follows_comma
      or (not (n == 0 and follows_comma)
        and every i in (words.get(n - 1)?.end else at)..word.start { kind_at(text, i) != :comma })
  }

  kind = kind_at(text, at)
  if at == text.size { return }
  if starts_word(text, at) {
    commas_are_noted(text, end_of_word_from(text, at), false)
  } else {
    commas_are_noted(text, at + 1, follows_comma or kind == :comma)
  }
}

pub proof fn words_end_in_place(text: [u8], at: Int, follows_comma: Bool) {
  require 0 <= at <= text.size
  decreases text.size - at
  claim every word in words_from(text, at, follows_comma) {
    ends_in_place(text, word.start, word.end)
  }

  kind = kind_at(text, at)
  if at == text.size { return }
  if starts_word(text, at) {
    word_ends_in_place(text, at)
    words_end_in_place(text, end_of_word_from(text, at), false)
  } else {
    words_end_in_place(text, at + 1, follows_comma or kind == :comma)
  }
}

// The word doesn't end inside an amount, or run across a line break or a tab.
pub spec fn ends_in_place(text: [u8], start: Int, end: Int) -> Bool {
  opaque
  not ascii_amount_goes_on(text, end) and every at in start..end { not has_divider_at(text, at) }
}

proof fn word_ends_in_place(text: [u8], start: Int) {
  require 0 <= start < text.size, starts_word(text, start)

  spec end = end_of_word_from(text, start)
  claim ends_in_place(text, start, end)

  amounts_end_in_signs(text)
  word_has_one_kind(text, kind_at(text, start), start + 1, start + 1)
  prove every at in start..end { not has_divider_at(text, at) } by {
    if has_divider_at(text, at) { divider_is_gap(text, at) }
  }

  if text[end - 1] < 0x80 { ascii_has_its_kind(text, end - 1) }
  ascii_amount_is_found(text, end)
}
