// Lemmas about the kinds of characters.

part of characters

// The shortcuts for ASCII agree with the table.
pub proof fn ascii_has_its_kind(text: [u8], at: Int) {
  require 0 <= at < text.size, text[at] < 0x80
  claim kind_at(text, at) == ascii_kind(text[at])
}

pub proof fn latin_letters_are_letters(code: Int) {
  require 0xc0 <= code <= 0xff, code != 0xd7, code != 0xf7
  claim kind_of_code(code) == :letter
}

pub proof fn character_has_one_kind(text: [u8], at: Int) {
  require is_utf8(text), 0 <= at < text.size, is_between_characters(text, at)

  spec end = at + utf8_width(text[at])
  claim utf8_whole(text, at) and end <= text.size and is_between_characters(text, end)
  claim every i in at..end { kind_at(text, i) == kind_of_code(utf8_point(text, at)) }
}

pub proof fn divider_is_gap(text: [u8], at: Int) {
  require has_divider_at(text, at)
  claim kind_at(text, at) == :gap
}

pub proof fn word_has_one_kind(text: [u8], kind: Kind, end: Int, at: Int) {
  require end <= at, every i in end..at { kind_at(text, i) == :invisible }
  decreases text.size - at
  claim every i in end..end_of_word(text, kind, end, at) {
    kind_at(text, i) == kind or kind_at(text, i) == :invisible
  }

  if at >= text.size { return }
  if kind_at(text, at) == kind { word_has_one_kind(text, kind, at + 1, at + 1) }
  if kind_at(text, at) == :invisible { word_has_one_kind(text, kind, end, at + 1) }
}

// A word takes in a run of its own kind, and looks past one that's invisible.
pub proof fn run_is_passed(text: [u8], kind: Kind, run: Kind, end: Int, from: Int, to: Int) {
  require from <= to <= text.size, run == kind or run == :invisible
  require every i in from..to { kind_at(text, i) == run }
  decreases to - from
  claim end_of_word(text, kind, end, from)
    == end_of_word(text, kind, if run == kind and from < to { to } else { end }, to)

  if from < to {
    run_is_passed(text, kind, run, if run == kind { from + 1 } else { end }, from + 1, to)
  }
}
