// A label's entries, worked out as plainly as can be from the rules, for tests to compare the real
// ones with. It finds each kind of thing in a pass of its own, and shares no code with the package.

import ingredients { Entry, Ingredient, Note, Verdict }
import unicode
import ./plain { Dictionary, is_among, is_dash, is_space, kind_of, line_breaks, periods }

data Span { start: Size, end: Size }

fn Span.holds(self, other: Span) -> Bool { @start <= other.start and other.end <= @end }

// A character that's in no word. Its neighbors are NUL at the ends of the label.
data Sign { span: Span, c: Char, before: Char, after: Char }

// A place where entries may part. A side of a mark is an empty span.
data Cut { span: Span, is_stop: Bool }

data Name { words: List<Span>, ingredient: Ingredient }

// `commas` has whatever a scan counts as one.
data Label { text: Text, words: List<Span>, signs: List<Sign>, commas: List<Span> }

fn read_label(text: Str) -> Label {
  words = plain.words(text).map(word => Span { start: word.start, end: word.end })
  is_one_to_a_line = plain.is_one_to_a_line(text)
  chars = "\u{0}{text}\u{0}".char_list()
  var signs = List<Sign>(), start = 0
  for i in 1..chars.size - 1 {
    span = Span { start, end: start + chars[i].utf8_size() }
    start = span.end
    if words.any(word => word.holds(span)) { continue }
    signs.push(Sign { span, c: chars[i], before: chars[i - 1], after: chars[i + 1] })
  }

  commas =
    signs.filter(sign => kind_of(sign.c) == :comma or (is_one_to_a_line and is_divider(sign.c)))
  Label { text, words, signs, commas: commas.map(sign => sign.span) }
}

fn is_divider(c: Char) -> Bool { c == '\t' or is_among(c, line_breaks) }

fn is_white(c: Char) -> Bool { is_space(c) or is_divider(c) }

fn Label.at(self, span: Span) -> Str { @text[span.start..span.end] }

fn Label.words_in(self, span: Span) -> List<Span> { @words.filter(word => span.holds(word)) }

fn Label.commas_between(self, one: Span, other: Span) -> List<Span> {
  @commas.filter(comma => one.end <= comma.start and comma.end <= other.start)
}

// Whether these words are two fragments in a row of one broken word.
fn Label.is_broken(self, one: Span, other: Span) -> Bool {
  around = @text[one.start..other.end].char_list()
  if kind_of(around[0]) != :letter or kind_of(around[around.size - 1]) != :letter { return false }

  gap = @text[one.end..other.start].replace("\r\n", "\n").char_list()
  [hyphen, line_break] = gap.filter(c => not is_space(c)) else return false
  gap[0] == hyphen
    and is_among(hyphen, "-\u{2010}\u{ad}")
    and is_among(line_break, line_breaks)
    and @commas_between(one, other).is_empty()
}

fn Label.marks(self) -> List<Span> {
  var marks = List<Span>()
  for sign in @signs {
    if sign.c == '±' { marks.push(sign.span) }
    if is_dash(sign.c) and @text[..sign.span.start].ends_with("+/") {
      marks.push(Span { start: sign.span.start - 2, end: sign.span.end })
    }
  }

  marks + @worded_marks(@with_commas(@words, []))
}

// Each "May contain" among these words.
fn Label.worded_marks(self, words: [Word]) -> List<Span> {
  var found = List<Span>()
  for middle in 1..words.size {
    for first in 0..middle {
      if words[middle].follows_comma or not @spell(words[first..middle], "may") { continue }

      for end in middle + 1..=words.size {
        if @spell(words[middle..end], "contain") {
          found.push(Span {
            start: words[first].fragments[0].start,
            end: words[end - 1].fragments[0].end,
          })
        }
      }
    }
  }

  found
}

// Whether these are the word, whole or broken.
fn Label.spell(self, words: [Word], spelling: Str) -> Bool {
  (every n in 1..words.size { @is_joinable(words, n) })
    and plain.spelling_of(words.map(word => "{@at(word.fragments[0])}").join("")) == spelling
}

fn Label.pairs(self) -> List<Span> {
  var pairs = List<Span>(), open = List<Size>()
  for sign in @signs {
    if is_among(sign.c, "([（") { open.push(sign.span.start) }
    if is_among(sign.c, ")]）") and open.pop() is some(start) {
      pairs.push(Span { start, end: sign.span.end })
    }

    if is_divider(sign.c) and @commas.has(sign.span) { open.clear() }
  }

  pairs
}

fn is_aside_word(word: Str) -> Bool {
  visible = word.char_list().filter(c => not unicode.is_default_ignorable(c))
  visible.any(c => is_among(c, "%％")) or visible.all(c => is_among(c, "⁰¹²³⁴⁵⁶⁷⁸⁹"))
}

fn Label.asides(self, marks: [Span]) -> List<Span> {
  pairs = @pairs().filter(pair => {
    not @words_in(pair).is_empty() and not marks.any(mark => pair.holds(mark))
  })

  all = pairs + @words.filter(word => is_aside_word(@at(word)))
  all.filter(aside => not all.any(outer => outer != aside and outer.holds(aside)))
}

fn Label.cuts(self, marks: [Span]) -> List<Cut> {
  var cuts = List<Cut>()
  for Sign { span, c, before, after } in @signs {
    if is_among(c, ",:") and kind_of(before) == :digit and kind_of(after) == :digit { continue }

    if @commas.has(span) { cuts.push(Cut { span, is_stop: false }) }
    if is_among(c, ":：")
        or (is_among(c, periods) and is_white(after))
        or (is_dash(c) and is_white(before) and is_white(after)) {
      cuts.push(Cut { span, is_stop: true })
    }
  }

  for mark in marks {
    for side in [mark.start, mark.end] {
      cuts.push(Cut { span: Span { start: side, end: side }, is_stop: false })
    }
  }

  cuts
}

fn cuts_between(cuts: [Cut], one: Span, other: Span) -> List<Cut> {
  cuts.filter(cut => one.end <= cut.span.start and cut.span.end <= other.start)
}

// Returns the words of each entry.
fn groups(words: [Span], asides: [Span], cuts: [Cut]) -> List<List<Span>> {
  var parts = List<List<Span>>()
  for n, word in words {
    if n == 0 or not cuts_between(cuts, words[n - 1], word).is_empty() { parts.push([]) }
    parts[parts.size - 1].push(word)
  }

  var found = List<List<Span>>()
  for part in parts {
    if found.last()?.last() is some(last)
        and part.all(word => asides.any(aside => aside.holds(word)))
        and cuts_between(cuts, last, part[0]).all(cut => cut.is_stop) {
      found[found.size - 1].extend(part)
    } else {
      found.push(part)
    }
  }

  found
}

// A word as a scan for entries is given it. It has several fragments if they've been joined.
data Word { fragments: List<Span>, follows_comma: Bool }

// Writes out the words with their commas, and scans that.
fn names_in(dictionary: Dictionary, label: Label, words: [Word]) -> List<Name> {
  var text = "", starts = List<Size>()
  for word in words {
    text.add(if word.follows_comma { "; " } else { " " })
    starts.push(text.size)
    for fragment in word.fragments { text.add(label.at(fragment)) }
  }

  var names = List<Name>()
  for found in dictionary.scan(text) {
    var name = Name { words: [], ingredient: found.ingredient else continue }
    for n, word in words {
      if found.start <= starts[n] < found.end { name.words.extend(word.fragments) }
    }

    names.push(name)
  }

  names
}

// Every way to join some of the broken words' fragments. Those that join one come first.
fn Label.readings(self, words: [Word]) -> List<List<Word>> {
  var all: List<List<Word>> = [[words[0]]]
  for n in 1..words.size {
    all = all.flat_map(earlier => {
      var joined = copy earlier
      joined[joined.size - 1].fragments.extend(words[n].fragments)
      if @is_joinable(words, n) { [joined, earlier + [words[n]]] } else { [earlier + [words[n]]] }
    })
  }

  all
}

fn Label.is_joinable(self, words: [Word], n: Int) -> Bool {
  0 < n < words.size and @is_broken(words[n - 1].fragments[0], words[n].fragments[0])
}

// A side of "May contain" is the edge of a word, even at a hyphenation.
fn Label.is_inside_word(self, words: [Word], n: Int) -> Bool {
  @is_joinable(words, n) and not @worded_marks(words).any(mark => {
    mark.start == words[n].fragments[0].start or mark.end == words[n - 1].fragments[0].end
  })
}

// Joins the fragments as the longest name at each place needs.
fn mended(dictionary: Dictionary, label: Label, words: [Word]) -> List<Word> {
  if not any n in 0..words.size { label.is_joinable(words, n) } { return copy words }

  var found = List<Word>(), at = 0
  while at < words.size {
    var best: List<Word> = [words[at]]
    for end in at + 1..=words.size {
      if label.is_inside_word(words, at) or label.is_inside_word(words, end) { continue }

      for reading in label.readings(words[at..end]) {
        if names_in(dictionary, label, reading).any(name => name.words.size == end - at) {
          best = reading
          break
        }
      }
    }

    found.extend(best)
    at += best.sum(word => word.fragments.size)
  }

  found
}

// Each of these words, with any comma since the one before that isn't in one of the asides.
fn Label.with_commas(self, words: [Span], asides: [Span]) -> List<Word> {
  List.filled_by(words.size, n => {
    commas = @commas_between(words[max(n - 1, 0)], words[n])
    follows_comma = commas.any(comma => not asides.any(aside => aside.holds(comma)))
    Word { fragments: [words[n]], follows_comma }
  })
}

// The fragments that this reading joins to the one before.
fn joins_in(reading: [Word]) -> List<Span> { reading.flat_map(word => copy word.fragments[1..]) }

// Returns the words with each of these fragments joined to the one before.
fn joined(words: [Word], joins: [Span]) -> List<Word> {
  var reading = List<Word>()
  for word in words {
    if joins.has(word.fragments[0]) {
      reading[reading.size - 1].fragments.extend(word.fragments)
    } else {
      reading.push(word)
    }
  }

  reading
}

fn Label.inner_fragments(self, words: [Word]) -> List<Span> {
  var found = List<Span>()
  for n, word in words {
    if @is_inside_word(words, n) { found.push(word.fragments[0]) }
  }

  found
}

fn main_of(words: [Span], asides: [Span]) -> List<Span> {
  words.filter(word => not asides.any(aside => aside.holds(word)))
}

// Returns a reading of an entry's main words in which they're all in names of one ingredient.
fn second_scan(dictionary: Dictionary, label: Label, main: [Span], asides: [Span]) -> List<Word>? {
  words = label.with_commas(main, asides)
  joins = joins_in(mended(dictionary, label, words))
  for reading in [joined(words, joins), joined(words, joins + label.inner_fragments(words))] {
    names = names_in(dictionary, label, reading)
    if names.sum(name => name.words.size) == main.size
        and names.all(name => name.ingredient == names[0].ingredient) {
      return reading
    }
  }

  none
}

// Returns an entry's names, or none if it's unknown.
fn names_of(
  dictionary: Dictionary,
  label: Label,
  words: [Span],
  asides: [Span],
  scanned: [Name],
) -> List<Name>? {
  main = main_of(words, asides)
  if main.is_empty() { return none }

  names = scanned.filter(name => name.words.all(word => words.has(word)))
  if main.all(word => is_named(word, names)) { return names }

  names_in(dictionary, label, try second_scan(dictionary, label, main, asides))
    + names.filter(name => asides.any(aside => name.words.all(word => aside.holds(word))))
}

fn is_named(word: Span, names: [Name]) -> Bool { names.any(name => name.words.has(word)) }

fn is_partly_in(note: Note, name: Name) -> Bool {
  inside = name.words.count(word => note.start <= word.start and word.end <= note.end)
  0 < inside < name.words.size
}

// Returns the words of each entry, given the names that the first scan found.
fn Label.parted(self, scanned: [Name]) -> List<List<Span>> {
  marks = @marks()
  asides = @asides(marks)
  var unparted = copy asides
  for name in scanned {
    unparted.push(Span { start: name.words[0].start, end: name.words[name.words.size - 1].end })
  }

  fragments = @with_commas(@words, [])
  for n in 1..@words.size {
    (one, other) = (@words[n - 1], @words[n])
    if @is_inside_word(fragments, n) { unparted.push(Span { start: one.start, end: other.end }) }
  }

  cuts = @cuts(marks).filter(cut => {
    not unparted.any(span => span.start < cut.span.end and cut.span.start < span.end)
  })

  groups(@words, asides, cuts)
}

pub fn entries(dictionary: Dictionary, text: Str) -> List<Entry> {
  label = read_label(text)
  words = label.with_commas(label.words, [])
  joins = joins_in(mended(dictionary, label, words))
  scanned = names_in(dictionary, label, joined(words, joins))
  draft = entries_with(dictionary, label, scanned)
  split = label.inner_fragments(words).filter(fragment => not joins.has(fragment))
  if split.is_empty() { return draft }

  // These are the words that are known when whole, and those that put their entries in doubt.
  whole = names_in(dictionary, label, joined(words, joins + split))
  asides = label.asides(label.marks())
  var known = label.words.filter(word => is_named(word, whole)), doubts = List<Span>()
  for group in label.parted(whole) {
    main = main_of(group, asides)
    if main.is_empty() { continue }

    reading = second_scan(dictionary, label, main, asides) else continue
    if not joins_in(reading).any(fragment => split.has(fragment)) { continue }
    known.extend(main)
    if not scanned.any(name => main.all(word => name.words.has(word))) { doubts.extend(main) }
  }

  settled = joined(words, joins + split.filter(fragment => known.has(fragment)))
  again = entries_with(dictionary, label, names_in(dictionary, label, settled))
  var found = List<Entry>(), start = 0
  for last in draft.filter(entry => again.any(other => other.end == entry.end)) {
    stretch = Span { start, end: last.end }
    is_in_doubt = doubts.any(word => stretch.holds(word))
      or entries_in(draft, stretch).any(entry => entry.verdict == :unknown)
    found.extend(entries_in(if is_in_doubt { again } else { draft }, stretch))
    start = last.end
  }

  found
}

fn entries_in(all: [Entry], stretch: Span) -> List<Entry> {
  all.filter(entry => stretch.holds(Span { start: entry.start, end: entry.end }))
}

fn entries_with(dictionary: Dictionary, label: Label, scanned: [Name]) -> List<Entry> {
  marks = label.marks()
  asides = label.asides(marks).sorted_by(aside => aside.start)
  label.parted(scanned).map(words => {
    own = asides.filter(aside => words.any(word => aside.holds(word)))
    start = (words + own).map(span => span.start).min() else panic("an entry has a word")
    end = (words + own).map(span => span.end).max() else panic("an entry has a word")
    may_contain = marks.any(mark => mark.end <= start)
    names = names_of(dictionary, label, words, own, scanned)
      else return Entry { start, end, verdict: :unknown, notes: [], may_contain }

    var numbers = List<Ingredient>()
    for name in names.sorted_by(name => name.words[0].start) {
      numbers.push_unique(name.ingredient)
    }

    notes = own
      .filter(aside => label.words_in(aside).any(word => not is_named(word, names)))
      .map(aside => Note { start: aside.start, end: aside.end })
    if notes.any(note => names.any(name => is_partly_in(note, name))) {
      return Entry { start, end, verdict: :unknown, notes: [], may_contain }
    }

    verdict: Verdict = if numbers.size == 1 { :one(numbers[0]) } else { :mixed(numbers) }
    Entry { start, end, verdict, notes, may_contain }
  })
}
